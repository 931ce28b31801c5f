import tasks
import server/scenarios
import ../share/counts { Counts }
import ./hospital { Hospital, hospital }
import ./main { play }
import ./notices { Notice }
import ./stores
import ./transfers

with scenarios

test "one find is matched to two lenders and to the storeroom, and each ward sees just its part" {
  play(() => {
    site = hospital()
    find = site.gloves.find(site.elm, :set_aside, 5, site.oak, "Under the sink")
    site.gloves.answer(site.oak, 2, "We lent two")
    oaks_view = site.gloves.shown_to(site.oak.nurse)
    site.gloves.ask(site.elm, find, site.ash)
    shown = site.gloves.shown_to(site.ash.nurse)
    expect shown.findings.is_empty()
    expect shown.questions.map(it => (copy it.finder.id, it.units, copy it.note, copy it.find_id))
      == [(site.elm.id, 3, "Under the sink", none)]

    site.gloves.answer(site.ash, 1, "We lent one")
    expect site.gloves.match_as_issued(site.elm, find, 3) fails e
      and e.message == "This find has only 2 unmatched."
    site.gloves.match_as_issued(site.elm, find, 2)
    expect site.gloves.counts_for(site.keeper).issued == 34
    expect [site.oak, site.ash].map(it => site.gloves.counts_for(it.nurse).outstanding) == [18, 11]
    expect site.gloves.counts_for(site.elm.nurse) == Counts { issued: 2, received: 3, set_aside: 5 }
    expect site.gloves.shown_to(site.oak.nurse) == oaks_view
    expect site.gloves.ask(site.elm, find, site.oak) fails e
      and e.message == "None of this find is unmatched."
  })
}

test "asking another ward ends the waiting question, and so does withdrawing the find" {
  play(() => {
    site = hospital()
    find = site.gloves.find(site.elm, :set_aside, 4)
    for asked_id in [copy site.elm.id, "nowhere"] {
      expect site.keeper.send(
        Server.matching.ask(site.gloves.seen(site.elm), find, asked_id)
      ) fails e and e.message == "Choose a ward other than the one that found them."
    }

    site.gloves.ask(site.elm, find, site.oak)
    site.gloves.ask(site.elm, find, site.ash)
    expect site.gloves.answer(site.oak, 4) fails e and e.message.contains("no longer being asked")
    site.elm.nurse.send(Server.finds.withdraw(site.gloves.seen(site.elm), find, "Another batch"))
    expect site.gloves.answer(site.ash, 4) fails e and e.message.contains("no longer being asked")
    expect site.gloves.counts_for(site.keeper) == Counts { issued: 32, outstanding: 32 }
    expect site.gloves.amend(Notice { product: "Gloves", batch: "G-7" }) fails e
      and e.message.contains("already reported on this batch")
  })
}

test "matching some as issued ends the question about all of them" {
  play(() => {
    site = hospital()
    find = site.gloves.find(site.elm, :used, 4, site.oak)
    site.gloves.match_as_issued(site.elm, find, 1)
    expect site.gloves.answer(site.oak, 3, "Three") fails e
      and e.message.contains("no longer being asked")
    expect site.gloves.counts_for(site.elm.nurse) == Counts { issued: 1, used: 1, unmatched: 3 }
  })
}

test "a waiting transfer holds up a find and a match, each in its own words, until it's declined" {
  play(() => {
    Hospital { keeper, oak, elm, gloves, .. } = hospital()
    find = gloves.find(elm, :set_aside, 3)
    loan = gloves.pass(oak, elm, 3)
    expect gloves.find(elm, :set_aside, 1) fails e
      and e.message == "Answer the transfer to your ward first. It may be the same boxes."
    expect gloves.match_as_issued(elm, find, 1) fails e
      and e.message == "This ward has a transfer to answer first. It may be the same boxes."

    gloves.ask(elm, find, oak)
    elm.nurse.send(Server.transfers.answer(loan, 0, "We've recorded them as a find"))
    gloves.answer(oak, 2, "We lent two")
    gloves.match_as_issued(elm, find, 1)
    expect gloves.counts_for(oak.nurse).outstanding == 18
    expect gloves.counts_for(elm.nurse) == Counts { issued: 1, received: 2, set_aside: 3 }
    expect gloves.counts_for(keeper)
      == Counts { issued: 33, received: 2, passed: 2, set_aside: 3, outstanding: 30 }
  })
}

test "no step with a find is saved from a screen that has missed another, or by a ward" {
  play(() => {
    site = hospital()
    find = site.gloves.find(site.elm, :set_aside, 3, site.oak)
    (seen, search) = (site.gloves.seen(site.elm), site.gloves.search(site.elm))
    deciding = [
      Server.matching.ask(seen, find, site.ash.id),
      Server.matching.as_issued(seen, find, 1, "Late"),
    ]
    for call in deciding {
      expect site.elm.nurse.send(call) fails e and e.kind is :forbidden
    }

    // Neither of these changes a count.
    if each(false, true) {
      site.gloves.answer(site.oak, 0, "Not ours")
    } else {
      site.gloves.ask(site.elm, find, site.oak)
    }

    for call in deciding {
      expect site.keeper.send(call) fails e and e.code == "changed_elsewhere"
    }

    expect site.elm.nurse.send(Server.finds.withdraw(seen, find, "Late")) fails e
      and e.code == "changed_elsewhere"
    expect site.elm.nurse.send(Server.finds.record(search, :used, 1, none)) fails e
      and e.code == "changed_elsewhere"
  })
}

test "of two colleagues' finds one is saved, and so is one of an answer and a match that cross" {
  play(() => {
    site = hospital()
    nurses = [copy site.elm.nurse, site.elm.colleague("eve").nurse]
    recording = Server.finds.record(site.gloves.search(site.elm), :set_aside, 3, site.oak.id)
    simulate(only: [], () => {
      refusals = tasks.map_index(2, i => {
        _ = nurses[i].send(recording) catch error { return copy error.code else error.message }
        ""
      })

      expect refusals.sorted() == ["", "changed_elsewhere"]
      find = copy site.gloves.shown_to(site.keeper).findings[0].id
      answering =
        Server.questions.answer(site.gloves.seen(site.oak), site.gloves.question_to(site.oak), 3)
      issuing = Server.matching.as_issued(site.gloves.seen(site.elm), find, 3, "Off the books")
      statuses = tasks.map_index(2, i => match i {
        0 => site.oak.nurse.post_call(answering).status()
        else => site.keeper.post_call(issuing).status()
      })

      lent = if statuses[0] == 200 { 3 } else { 0 }
      expect statuses.sorted() == [200, 400]
      expect site.gloves.counts_for(site.elm.nurse)
        == Counts { issued: 3 - lent, received: lent, set_aside: 3 }
      expect site.gloves.counts_for(site.oak.nurse).outstanding == 20 - lent
    })
  })
}

test "the largest find can be matched on top of an issue, which can then be corrected" {
  play(() => {
    site = hospital()
    site.gloves.match_as_issued(site.oak, site.gloves.find(site.oak, :used, 1_000_000), 1_000_000)
    expect site.gloves.counts_for(site.oak.nurse)
      == Counts { issued: 1_000_020, used: 1_000_000, outstanding: 20 }
    expect site.keeper.send(
      Server.stores.correct_issue(site.gloves.seen(site.oak), 0, "None")
    ) fails e and e.message == "Take off at most 1,000,000 at a time."
    site.keeper.send(
      Server.stores.correct_issue(site.gloves.seen(site.oak), 1_000_000, "Twenty fewer")
    )
  })
}
