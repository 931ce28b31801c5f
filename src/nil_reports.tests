import tasks
import server/scenarios { checkpoint, wait }
import ../share/counts { Counts }
import ./hospital { hospital, open_recall, staffed_ward }
import ./main { play }
import ./notices { Notice }
import ./stores
import ./transfers

with scenarios

test "saying that a ward has none adds a line to its history, and nothing else" {
  play(() => {
    site = hospital()
    yew = staffed_ward(site.keeper, "Yew", "yara")
    wait(1m)
    others = [copy yew.nurse, copy site.oak.nurse]
    before = others.map(it => site.gloves.shown_to(it))
    since = checkpoint()
    site.gloves.say_none(site.elm)
    expect site.gloves.who_said_none(site.elm) == "erin"
    lines = site.gloves.shown_to(site.elm.nurse).history
    expect lines.map(it => (it.event, copy it.author_address))
      == [(:nil_reported, "erin@example.com")]

    expect site.gloves.counts_for(site.keeper) == Counts { issued: 32, outstanding: 32 }
    expect site.gloves.shown_to(site.keeper).accounts.size == 2
    expect others.map(it => site.gloves.shown_to(it)) == before
    wait(1m)
    expect since.outgoing_calls("MAIL").is_empty()
    expect site.gloves.say_none(site.elm) fails e and e.message.contains("already said")
  })
}

test "a ward that isn't empty can't say that it has none, even with nothing left" {
  play(() => {
    site = hospital()
    refusal = "Your ward was issued some of this batch, or has received or found some."
    expect site.gloves.say_none(site.oak) fails e and e.message == refusal
    site.gloves.report(site.oak, :used, 20)
    expect site.gloves.say_none(site.oak) fails e and e.message == refusal

    site.elm.nurse.send(Server.transfers.answer(site.gloves.pass(site.ash, site.elm, 2), 2))
    site.ash.nurse.send(Server.transfers.answer(site.gloves.pass(site.elm, site.ash, 2), 2))
    expect site.gloves.say_none(site.elm) fails e and e.message == refusal
  })
}

test "only a ward's own staff say that it has none, or take that back" {
  play(() => {
    site = hospital()
    others = [copy site.keeper, staffed_ward(site.keeper, "Yew", "yara").nurse]
    for person in others {
      expect person.send(Server.nil_reports.make(site.gloves.search(site.elm))) fails e
        and e.kind is :forbidden
    }

    site.gloves.say_none(site.elm)
    for person in others {
      expect person.send(Server.nil_reports.take_back(site.gloves.seen(site.elm), "No")) fails e
        and e.kind is :forbidden
    }
  })
}

test "when two colleagues make a nil report at once, one is saved and the other is out of date" {
  play(() => {
    site = hospital()
    nurses = [copy site.elm.nurse, site.elm.colleague("eve").nurse]
    calls = [0, 1].map(_ => Server.nil_reports.make(site.gloves.search(site.elm)))
    simulate(only: [], () => {
      codes = tasks.map_index(2, i => {
        nurses[i].send(calls[i]) catch error { return error.code else "" }
        Text("saved")
      })

      expect codes.sorted() == ["changed_elsewhere", "saved"]
      expect site.gloves.who_said_none(site.elm) == if codes[0] == "saved" { "erin" } else { "eve" }
      expect site.gloves.seen(site.elm).value.revision == 1
    })
  })
}

test "a ward that's issued some as it says that it has none isn't left shown as having none" {
  play(() => {
    site = hospital()
    saying = Server.nil_reports.make(site.gloves.search(site.elm))
    simulate(only: [], () => {
      statuses = tasks.map_index(2, i => match i {
        0 => site.keeper.post_call(Server.stores.add_ward(site.gloves.id, site.elm.id, 5)).status()
        else => site.elm.nurse.post_call(saying).status()
      })

      expect statuses[0] == 200 and statuses[1] is 200 | 400
      expect site.gloves.who_said_none(site.elm) is none
    })
  })
}

test "a nil report isn't saved from a screen that shows another product or batch" {
  corrected =
    each(Notice { product: "Gloves", batch: "G-7" }, Notice { product: "Masks", batch: "G-1" })
  play(() => {
    site = hospital()
    saying = Server.nil_reports.make(site.gloves.search(site.elm))
    site.gloves.amend(corrected)
    expect site.elm.nurse.send(saying) fails e and e.code == "changed_elsewhere"
  })
}

test "a nil report ends when the batch is corrected, and doesn't come back with the old batch" {
  play(() => {
    site = hospital()
    yew = staffed_ward(site.keeper, "Yew", "yara")
    for ward in [copy site.elm, copy yew] { site.gloves.say_none(ward) }
    site.gloves.amend(Notice { product: "Gloves", batch: "G-7" })
    for ward in [copy site.elm, copy yew] {
      expect site.gloves.who_said_none(ward) is none
      lines = site.gloves.shown_to(ward.nurse).history
      expect lines.map(it => (it.event, copy it.note))
        == [(:nil_lapsed, "It was Gloves, batch G-1."), (:nil_reported, "")]
    }

    site.gloves.amend(Notice { product: "Gloves", batch: "G-1" })
    expect site.gloves.who_said_none(site.elm) is none
    site.gloves.say_none(site.elm)
  })
}

test "a nil report outlasts any edit of the notice that keeps the product and the batch" {
  edited = each(
    Notice { product: "Gloves", batch: "g-1" },
    Notice { product: "GLOVES", batch: "G-1" },
    Notice { product: "Gloves", batch: "G-1", advice: "Blue boxes", is_urgent: true },
  )

  play(() => {
    site = hospital()
    site.gloves.say_none(site.elm)
    site.gloves.amend(edited)
    expect site.gloves.who_said_none(site.elm) == "erin"
      and site.gloves.seen(site.elm).value.revision == 1
  })
}

test "a nil report is taken back with a reason, and not from a screen that has missed a line" {
  play(() => {
    site = hospital()
    expect site.gloves.take_back_none(site.elm) fails e and e.message.contains("isn't down as")
    saying = Server.nil_reports.make(site.gloves.search(site.elm))
    site.gloves.say_none(site.elm)
    taking_back = Server.nil_reports.take_back(site.gloves.seen(site.elm), "Late")
    site.gloves.take_back_none(site.elm)
    expect site.gloves.who_said_none(site.elm) is none
    line = copy site.gloves.shown_to(site.elm.nurse).history[0]
    expect (line.event, line.note) == (:nil_taken_back, "We missed a cupboard")

    expect site.elm.nurse.send(saying) fails e and e.code == "changed_elsewhere"
    site.gloves.say_none(site.elm)
    expect site.elm.nurse.send(taking_back) fails e and e.code == "changed_elsewhere"
  })
}

test "a transfer has to be answered before a nil report, and only ends one if some are acknowledged" {
  play(() => {
    site = hospital()
    loan = site.gloves.pass(site.oak, site.elm, 1)
    expect site.gloves.say_none(site.elm) fails e
      and e.message == "Answer the transfer to your ward first."
    site.oak.nurse.send(Server.transfers.withdraw(loan))
    site.gloves.say_none(site.elm)
    site.elm.nurse.send(
      Server.transfers.answer(site.gloves.pass(site.oak, site.elm, 3), 0, "Never came")
    )
    expect site.gloves.who_said_none(site.elm) == "erin"
    site.elm.nurse.send(Server.transfers.answer(site.gloves.pass(site.oak, site.elm, 2), 2))
    expect site.gloves.who_said_none(site.elm) is none
  })
}

test "a question neither holds up a nil report nor ends one" {
  play(() => {
    site = hospital()
    _ = site.gloves.find(site.oak, :used, 1, site.elm)
    site.gloves.say_none(site.elm)
    site.gloves.answer(site.elm, 0, "Not ours")
    expect site.gloves.who_said_none(site.elm) == "erin"
  })
}

test "a nil report is about one recall" {
  play(() => {
    site = hospital()
    masks = site.open_masks()
    loan = masks.pass(site.oak, site.elm, 1)
    site.gloves.say_none(site.elm)
    expect masks.who_said_none(site.elm) is none
    site.elm.nurse.send(Server.transfers.answer(loan, 1))
    expect site.gloves.who_said_none(site.elm) == "erin"

    gowns = open_recall(site.keeper, Notice { product: "Gowns", batch: "1" }, [(site.oak, 4)])
    gowns.amend(Notice { product: "Gowns", batch: "2" })
    expect site.gloves.who_said_none(site.elm) == "erin"
  })
}

test "a nil report isn't made or taken back in a closed recall, and isn't work when that's reopened" {
  play(() => {
    site = hospital()
    yew = staffed_ward(site.keeper, "Yew", "yara")
    site.gloves.say_none(site.elm)
    site.gloves.close("A drill")
    expect site.gloves.say_none(yew) fails e and e.message.contains("has been closed")
    expect site.gloves.take_back_none(site.elm) fails e and e.message.contains("has been closed")

    wait(1m)
    since = checkpoint()
    site.gloves.reopen()
    wait(1m)
    expect ["olga", "adam", "erin", "yara"].map(it => since.outgoing_calls("MAIL {it}@").size)
      == [1, 1, 0, 0]
    expect site.gloves.who_said_none(site.elm) == "erin"
  })
}
