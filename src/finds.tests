import tasks
import server/scenarios
import ../share/counts { Counts }
import ./hospital { hospital }
import ./main { play }
import ./notices { Notice }
import ./transfers

with scenarios

test "found units change no count, and their finder can withdraw them once" {
  pile = each(Pile.all)
  play(() => {
    site = hospital()
    id = site.gloves.find(site.ash, pile, 4)
    expect site.gloves.counts_for(site.ash.nurse)
      == Counts { issued: 12, outstanding: 12, unmatched: 4 }
    expect site.gloves.counts_for(site.keeper)
      == Counts { issued: 32, outstanding: 32, unmatched: 4 }

    site.ash.nurse.send(Server.finds.withdraw(site.gloves.seen(site.ash), id, "Another batch"))
    expect site.gloves.counts_for(site.keeper) == Counts { issued: 32, outstanding: 32 }
    shown = site.gloves.shown_to(site.ash.nurse)
    expect shown.findings.map(it => (it.units, it.unmatched, it.withdrawn)) == [(4, 0, 4)]
    expect shown.history[0].note == "Another batch"
    expect site.ash.nurse.send(
      Server.finds.withdraw(site.gloves.seen(site.ash), id, "Again")
    ) fails e and e.message == "None of this find is unmatched."
  })
}

test "only a ward's own staff record or withdraw its finds" {
  play(() => {
    site = hospital()
    id = site.gloves.find(site.elm, :used, 2)
    for person in [copy site.keeper, copy site.oak.nurse] {
      expect person.send(Server.finds.record(site.gloves.search(site.elm), :used, 1, none)) fails e
        and e.kind is :forbidden
      expect person.send(Server.finds.withdraw(site.gloves.seen(site.elm), id, "No")) fails e
        and e.kind is :forbidden
    }

    expect site.oak.nurse.send(Server.finds.withdraw(site.gloves.seen(site.oak), id, "No")) fails e
      and e.kind is :not_found
  })
}

test "the lender has to be another ward that exists" {
  play(() => {
    site = hospital()
    lender_id: Text = each(copy site.elm.id, "nowhere", "")
    expect site.elm.nurse.send(
      Server.finds.record(site.gloves.search(site.elm), :used, 1, lender_id)
    ) fails e and e.message == "Choose the ward that lent them."
  })
}

test "a find isn't saved from a screen that shows another product or batch" {
  corrected =
    each(Notice { product: "Gloves", batch: "G-7" }, Notice { product: "Masks", batch: "G-1" })
  play(() => {
    site = hospital()
    recording = Server.finds.record(site.gloves.search(site.elm), :set_aside, 3, none)
    site.gloves.amend(corrected)
    expect site.elm.nurse.send(recording) fails e and e.code == "changed_elsewhere"
  })
}

test "a find fixes the batch, even if it's withdrawn" {
  play(() => {
    site = hospital()
    id = site.gloves.find(site.elm, :set_aside, 3)
    if each(false, true) {
      site.elm.nurse.send(Server.finds.withdraw(site.gloves.seen(site.elm), id, "A slip"))
    }

    expect site.gloves.amend(Notice { product: "Gloves", batch: "G-7" }) fails e
      and e.message.contains("already reported on this batch")
  })
}

test "closing with unmatched units needs a reason, and then no find changes" {
  play(() => {
    site = hospital()
    site.gloves.report(site.oak, :used, 20)
    site.gloves.report(site.ash, :used, 12)
    id = site.gloves.find(site.elm, :used, 2)
    expect site.gloves.close() fails e and e.message.contains("Say why")
    site.gloves.close("Nobody knows")
    expect site.gloves.find(site.elm, :used, 1) fails e and e.message.contains("has been closed")
    expect site.elm.nurse.send(
      Server.finds.withdraw(site.gloves.seen(site.elm), id, "A slip")
    ) fails e and e.message.contains("has been closed")
  })
}

// ## One loan, recorded once

test "a ward answers a transfer before it records a find, and a question before it passes any on" {
  play(() => {
    site = hospital()
    loan = site.gloves.pass(site.oak, site.elm, 3)
    for lender in [some(copy site.oak), some(copy site.ash), none] {
      expect site.gloves.find(site.elm, :set_aside, 2, lender) fails e
        and e.message.starts_with("Answer the transfer to your ward first.")
    }

    _ = site.gloves.find(site.oak, :used, 1)
    site.elm.nurse.send(Server.transfers.answer(loan, 3))
    _ = site.gloves.find(site.elm, :set_aside, 2, site.ash)
    expect site.gloves.counts_for(site.elm.nurse)
      == Counts { received: 3, outstanding: 3, unmatched: 2 }

    expect site.gloves.pass(site.ash, site.elm, 1) fails e
      and e.message.starts_with("Answer the question about that ward's find first.")
    _ = (site.gloves.pass(site.ash, site.oak, 1), site.gloves.pass(site.oak, site.elm, 2))
    _ = site.gloves.pass(site.elm, site.ash, 1)
    site.gloves.answer(site.ash, 0, "Not ours")
    _ = site.gloves.pass(site.ash, site.elm, 1)
  })
}

test "a transfer or a question in one recall holds nothing up in another" {
  play(() => {
    site = hospital()
    masks = site.open_masks()
    _ = site.gloves.find(site.elm, :used, 1, site.oak)
    _ = masks.pass(site.oak, site.elm, 1)
    find = site.gloves.find(site.elm, :used, 1)

    // Nor can a step be taken with another recall's figures.
    expect site.elm.nurse.send(Server.finds.withdraw(masks.seen(site.elm), find, "No")) fails e
      and e.kind is :not_found
    answering = Server.questions.answer(masks.seen(site.oak), site.gloves.question_to(site.oak), 1)
    expect site.oak.nurse.send(answering) fails e and e.kind is :not_found
  })
}

test "when both wards record one loan at once, just one of them is saved" {
  play(() => {
    site = hospital()
    passing = Server.transfers.pass(site.gloves.seen(site.oak), site.elm.id, 3)
    finding = Server.finds.record(site.gloves.search(site.elm), :set_aside, 3, site.oak.id)
    simulate(only: [], () => {
      statuses = tasks.map_index(2, i => match i {
        0 => site.oak.nurse.post_call(passing).status()
        else => site.elm.nurse.post_call(finding).status()
      })

      expect statuses.sorted() == [200, 400]
      counts = site.gloves.counts_for(site.keeper)
      expect (counts.offered, counts.unmatched) == if statuses[0] == 200 { (3, 0) } else { (0, 3) }
    })
  })
}
