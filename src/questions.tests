import server/scenarios
import ../share/counts { Counts }
import ./hospital { hospital }
import ./main { play }
import ./reports
import ./stores
import ./findings
import ./finds

with scenarios

test "found units that their lender agrees to are passed, received and set aside in one step" {
  play(() => {
    site = hospital()
    untouched = site.gloves.shown_to(site.ash.nurse)
    _ = site.gloves.find(site.elm, :set_aside, 3, site.oak)
    expect site.gloves.counts_for(site.keeper)
      == Counts { issued: 32, outstanding: 32, unmatched: 3 }

    site.gloves.answer(site.oak, 3)
    expect site.gloves.counts_for(site.oak.nurse)
      == Counts { issued: 20, passed: 3, outstanding: 17 }
    expect site.gloves.counts_for(site.elm.nurse) == Counts { received: 3, set_aside: 3 }
    expect site.gloves.counts_for(site.keeper)
      == Counts { issued: 32, received: 3, passed: 3, set_aside: 3, outstanding: 29 }
    expect site.gloves.answer(site.oak, 3) fails e and e.message.contains("already answered")

    // From then on they're like any others.
    site.keeper.send(Server.stores.confirm_return(site.gloves.seen(site.elm), 2))
    site.elm.nurse.send(
      Server.reports.take_back(site.gloves.seen(site.elm), :set_aside, 1, "Lost again")
    )
    expect site.gloves.counts_for(site.elm.nurse)
      == Counts { received: 3, returned: 2, outstanding: 1 }
    expect site.gloves.shown_to(site.ash.nurse) == untouched
  })
}

test "a lender can't agree to more than it has left, and naming it doesn't show how many that is" {
  play(() => {
    site = hospital()
    site.gloves.report(site.oak, :used, 16)
    _ = site.gloves.pass(site.oak, site.ash, 3)
    _ = site.gloves.find(site.elm, :used, 4, site.oak)
    expect site.gloves.answer(site.oak, 2, "Just two") fails e
      and e.message.starts_with("Only 1 unit is left to report.")
    site.gloves.answer(site.oak, 1, "Just one")
    expect site.gloves.counts_for(site.oak.nurse)
      == Counts { issued: 20, passed: 1, used: 16, outstanding: 3, offered: 3 }
    expect site.gloves.counts_for(site.elm.nurse) == Counts { received: 1, used: 1, unmatched: 3 }
  })
}

test "a lender can answer none while its transfer to the finder waits" {
  play(() => {
    site = hospital()
    find = site.gloves.find(site.elm, :set_aside, 3)
    _ = site.gloves.pass(site.oak, site.elm, 3)
    site.gloves.ask(site.elm, find, site.oak)
    site.gloves.answer(site.oak, 0, "We've passed them already")
    expect site.gloves.counts_for(site.oak.nurse)
      == Counts { issued: 20, outstanding: 20, offered: 3 }
  })
}

test "no other transfer holds up a lender, and none in another recall holds up a match" {
  play(() => {
    site = hospital()
    _ = site.open_masks().pass(site.oak, site.elm, 3)
    site.gloves.match_as_issued(site.elm, site.gloves.find(site.elm, :used, 1), 1)

    _ = site.gloves.find(site.elm, :set_aside, 3, site.oak)
    for (sender, receiver) in [(site.ash, site.elm), (site.ash, site.oak), (site.oak, site.ash)] {
      _ = site.gloves.pass(sender, receiver, 2)
    }

    site.gloves.answer(site.oak, 3)
    expect site.gloves.counts_for(site.elm.nurse)
      == Counts { issued: 1, received: 3, used: 1, set_aside: 3 }
  })
}

test "fewer than asked needs a reason, and more is refused" {
  own = each(0, 2)
  play(() => {
    site = hospital()
    _ = site.gloves.find(site.elm, :set_aside, 5, site.oak)
    expect site.gloves.answer(site.oak, 6, "Six") fails e
      and e.message == "You were only asked about 5."
    expect site.gloves.answer(site.oak, own, each("", " ")) fails e
      and e.message.contains("Say why")
    site.gloves.answer(site.oak, own, "That's all we lent")
    expect site.gloves.counts_for(site.elm.nurse)
      == Counts { received: own, set_aside: own, unmatched: 5 - own }
    expect site.gloves.shown_to(site.elm.nurse).history[0].note == "That's all we lent"
    expect site.oak.nurse.send(Server.findings.to_answer()).is_empty()
  })
}

test "only the asked ward answers, and not once the find is withdrawn" {
  play(() => {
    site = hospital()
    find = site.gloves.find(site.elm, :set_aside, 3, site.oak)
    id = site.gloves.question_to(site.oak)
    for person in [copy site.keeper, copy site.elm.nurse, copy site.ash.nurse] {
      expect person.send(Server.questions.answer(site.gloves.seen(site.oak), id, 3)) fails e
        and e.kind is :forbidden
    }

    for ward in [copy site.elm, copy site.ash] {
      expect ward.nurse.send(Server.questions.answer(site.gloves.seen(ward), id, 0, "No")) fails e
        and e.kind is :not_found
    }

    site.elm.nurse.send(Server.finds.withdraw(site.gloves.seen(site.elm), find, "Another batch"))
    expect site.gloves.answer(site.oak, 3) fails e and e.message.contains("no longer being asked")
  })
}

test "an answer is refused if the lender's figures have changed, but not if the finder's have" {
  play(() => {
    site = hospital()
    _ = site.gloves.find(site.ash, :set_aside, 3, site.oak)
    (id, early) = (site.gloves.question_to(site.oak), site.gloves.seen(site.oak))
    site.gloves.report(site.oak, :used, 3)
    expect site.oak.nurse.send(Server.questions.answer(early, id, 3)) fails e
      and e.code == "changed_elsewhere"
    later = site.gloves.seen(site.oak)
    site.gloves.report(site.ash, :used, 1)
    site.oak.nurse.send(Server.questions.answer(later, id, 3))
  })
}

test "an answer moves the units once, even if the server crashes or its disk fails" {
  play(() => {
    site = hospital()
    _ = site.gloves.find(site.elm, :set_aside, 5, site.oak)
    answering = Server.questions.answer(
      site.gloves.seen(site.oak),
      site.gloves.question_to(site.oak),
      3,
      "Three",
    )
    same_call = site.oak.nurse.with_header("idempotency-key", "first-answer")
    _ = simulate(() => same_call.post_call(answering))
    same_call.send(answering)
    expect site.gloves.counts_for(site.oak.nurse).outstanding == 17
    expect site.gloves.counts_for(site.elm.nurse)
      == Counts { received: 3, set_aside: 3, unmatched: 2 }
  })
}
