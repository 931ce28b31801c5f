import tasks
import test_tabs { becomes_true, css, role, wait }
import server/scenarios { anonymous, checkpoint, last_as_reply }
import ../share/counts { Counts }
import ./account { joined, signed_in }
import ./hospital { Hospital, gloves_notice, hospital, masks_notice, open_recall }
import ./main { play }
import ./recalls
import ./reports
import ./stores
import ./transfers
import ./wards { add_ward }

with scenarios

// Returns why the recall can't be opened, or "" if it can.
fn refusal(site: Hospital, notice: Notice, issues: [Issue]) -> Text {
  _ = site.keeper.send(Server.notices.open(notice, issues)) catch error { return error.message }
  ""
}

test "each ward gets its own share of a recall, and the storeroom gets the sum" {
  play(() => {
    site = hospital()
    expect site.gloves.counts_for(site.oak.nurse) == Counts { issued: 20, outstanding: 20 }
    expect site.gloves.counts_for(site.ash.nurse) == Counts { issued: 12, outstanding: 12 }
    expect site.gloves.counts_for(site.elm.nurse) == Counts {}
    expect site.gloves.counts_for(site.keeper) == Counts { issued: 32, outstanding: 32 }
  })
}

test "strangers see no recall, and only a storekeeper opens one" {
  play(() => {
    site = hospital()
    expect joined("mal").send(Server.recalls.open()).is_empty()
    expect anonymous().send(Server.recalls.open()) fails e and e.kind is :signed_out
    opening = Server.notices.open(masks_notice, [Issue { ward_id: site.oak.id, units: 1 }])
    expect site.oak.nurse.send(opening) fails e and e.kind is :forbidden
  })
}

test "a recall that would miscount is refused, with the reason" {
  play(() => {
    site = hospital()
    oak = Issue { ward_id: site.oak.id, units: 5 }
    same_batch = Notice { product: "gloves ", batch: "g-1" }
    expect refusal(site, same_batch, [copy oak]).contains("already has a recall")
    expect refusal(site, masks_notice, [copy oak, copy oak]) == "Oak is listed twice."
    expect refusal(site, masks_notice, [Issue { ..oak, units: 0 }]).contains("at least one ward")
    expect refusal(site, masks_notice, []).contains("at least one ward")
    expect refusal(site, masks_notice, [Issue { ..oak, ward_id: storeroom }])
      == "There's no such ward."
    expect site.keeper.send(Server.recalls.open()).size == 1
  })
}

// These are what a batch number looks like when it's pasted from a supplier's letter.
test "a batch has one recall, whatever spaces and hyphens its number is written with" {
  batch: Batch = each("G\u{a0}-1", "G-\t1", "G-1\u{200b}", "\u{200e}G-1", "G\u{2011}1")
  play(() => {
    site = hospital()
    issues = [Issue { ward_id: site.oak.id, units: 20 }]
    expect refusal(site, Notice { product: "Gloves", batch }, issues)
      .contains("already has a recall")
  })
}

test "a deadline can be today, but not a day that has passed" {
  play(() => {
    site = hospital()
    issues = [Issue { ward_id: site.oak.id, units: 5 }]
    late = Notice { ..masks_notice, due: time.Date.parse("2027-02-27") }
    expect refusal(site, late, issues) == "That day has already passed."
    expect refusal(site, Notice { ..masks_notice, due: time.Date.parse("2027-03-01") }, issues)
      == ""
  })
}

// ## Through the page

test "a storekeeper opens a recall, and it appears on a ward's screen" with test_tabs {
  play(() => {
    site = hospital()
    (tab, oak) = (site.keeper.open_tab("/"), site.oak.nurse.open_tab("/"))
    tab.click("New recall")
    tab.type("Product", "Gloves")
    tab.type("Batch or lot number", "G-1")
    tab.click("Urgent: a risk to patients")
    tab.type("Ash", "0")
    tab.type("Elm", "1000")
    tab.type("Oak", "seven")
    tab.click("Open recall")
    expect tab.count(css(".issue-lines .field-error")) == 1
    tab.type("Oak", "7")
    expect tab.is_visible("1,007 units in all")
    tab.click("Open recall")
    expect tab.has_text(css(".field-error"), "This batch already has a recall.")
    tab.type("Product", "Masks")
    tab.click("Open recall")
    expect tab.texts(css("h1")) == ["Masks"]

    tab.visit("/")
    expect tab.texts(css(".headline"))
      == ["1,007 outstanding on 2 wards", "32 outstanding on 2 wards"]
    expect tab.texts(css(".stats dd")) == ["1,039", "0", "0", "2", "0"]
    expect becomes_true(15s, () => oak.texts(css("li h2")) == ["Masks", "Gloves"])
    expect oak.texts(css(".headline")) == ["7 to account for", "20 to account for"]
    expect oak.texts(css(".badge")) == ["Urgent"]
  })
}

test "the running total is what the recall is then opened with" with test_tabs {
  (typed, total) = each(("1,200", "1,207"), ("\u{ff15}", "12"), (" +5 ", "12"), ("", "7"))
  play(() => {
    tab = hospital().keeper.open_tab("/new-recall")
    tab.type("Product", "Masks")
    tab.type("Batch or lot number", "M-1")
    tab.type("Oak", "7")
    tab.type("Elm", "9")
    tab.type("Elm", typed)
    expect tab.texts(css("output")) == ["{total} units in all"]
    tab.click("Open recall")
    expect tab.texts(css(".balance .headline")) == ["{total} unexplained, of {total} units issued"]
  })
}

test "a half-entered recall is still there after going to add a ward" with test_tabs {
  play(() => {
    tab = hospital().keeper.open_tab("/new-recall")
    tab.type("Product", "Masks")
    tab.type("Batch or lot number", "M-1")
    tab.type("Elm", "7")
    tab.type("Oak", "3")
    tab.click("Wards")
    tab.type("Name", "Birch")
    tab.click("Add ward")
    tab.back()
    expect ["Product", "Birch", "Elm", "Oak"].map(it => tab.value(it)) == ["Masks", "", "7", "3"]
    tab.type("Birch", "1")
    expect tab.is_visible("11 units in all")
    tab.click("Open recall")
    expect tab.texts(css(".trail h3")) == ["Elm", "Oak", "Birch"]
    expect tab.texts(css(".trail .headline")) == ["7", "3", "1"]
  })
}

test "a recall turns overdue at midnight, but not for a ward that owes nothing" with test_tabs {
  play(() => {
    site = hospital()
    due_today = Notice { ..masks_notice, due: time.Date.parse("2027-03-01") }
    expect refusal(site, due_today, [Issue { ward_id: site.oak.id, units: 5 }]) == ""
    wait(14h)
    (oak, elm) = (site.oak.nurse.open_tab("/"), site.elm.nurse.open_tab("/"))
    expect oak.texts(css(".badge")) == ["Due today"]
    wait(61m)  // The page looks at the date once a minute.
    expect oak.texts(css(".badge")) == ["Overdue since Mar 1"]
    expect oak.texts(css(".stats dd")) == ["25", "0", "2", "1"]
    expect elm.texts(css(".badge")) == ["Due Mar 1"]
    expect elm.texts(css(".stats dd")) == ["0", "0", "2", "0"]
  })
}

test "a deadline in another year says which" with test_tabs {
  (due, days_later, badge) = each(
    ("2072-03-05", 0, "Due Mar 5, 2072"),
    ("2028-02-05", 0, "Due Feb 5, 2028"),
    ("2027-12-31", 0, "Due Dec 31"),
    ("2027-03-05", 366, "Overdue since Mar 5, 2027"),
  )

  play(() => {
    site = hospital()
    notice = Notice { ..masks_notice, due: time.Date.parse(due) }
    expect refusal(site, notice, [Issue { ward_id: site.oak.id, units: 5 }]) == ""
    scenarios.wait(24h * days_later)
    expect signed_in("olga").open_tab("/").texts(css(".badge")) == [badge]
  })
}

test "a notice can be edited after its deadline, but not into another batch's" with test_tabs {
  play(() => {
    site = hospital()
    due_today = Notice { ..masks_notice, due: time.Date.parse("2027-03-01") }
    masks = open_recall(site.keeper, due_today, [(site.oak, 5)])
    wait(72h)
    tab = masks.page_of(signed_in("admin"))
    tab.click("Edit notice")
    tab.type("Product", "Gloves")
    tab.type("Batch or lot number", "G-1")
    tab.click("Save")
    expect tab.has_text(css("dialog"), "This batch already has a recall.")
    tab.type("Batch or lot number", "G-2")
    tab.type("What's wrong, and what to do", "They tear.")
    tab.click("Save")
    expect tab.texts(css(".advice")) == ["They tear."] and tab.texts(css(".batch")) == ["G-2"]
    expect tab.is_visible("Overdue since Mar 1")
    expect tab.texts(css(".history .what"))[0] == "Notice edited"
  })
}

test "the notice's editor opens with what's saved, and not with an earlier draft" with test_tabs {
  closer = each("Cancel", "Save")
  play(() => {
    site = hospital()
    tab = site.gloves.page_of(site.keeper)
    tab.click("Edit notice")
    tab.type("Product", "Mittens")
    tab.click(closer)
    expect tab.count(css("dialog")) == 0
    site.gloves.amend(Notice { ..gloves_notice, batch: "G-7" })
    wait(15s)

    tab.click("Edit notice")
    expect (tab.value("Product"), tab.value("Batch or lot number")) == ("Gloves", "G-7")
    tab.type("Product", "Nitrile gloves")
    tab.click("Save")
    expect site.gloves.summary().notice == Notice { product: "Nitrile gloves", batch: "G-7" }
  })
}

test "until a ward reports, the batch can be changed, and each ward is told" with test_tabs {
  play(() => {
    site = hospital()
    site.keeper.send(Server.stores.correct_issue(site.gloves.seen(site.oak), 18, "A typo"))
    wait(1m)
    since = checkpoint()
    site.gloves.amend(Notice { ..gloves_notice, batch: "G-7" })
    wait(1m)

    for (ward, name) in [(site.oak, "olga"), (site.ash, "adam")] {
      tab = site.gloves.page_of(ward.nurse)
      expect tab.texts(css(".history .what"))[0] == "The product or batch was corrected"
      expect tab.texts(css(".history q"))[0] == "It was Gloves, batch G-1."
      expect last_as_reply(since.outgoing_calls("MAIL {name}@example.com")).body
        .contains("Gloves, batch G-7")
    }

    expect since.outgoing_calls("MAIL erin@").size == 1 and since.outgoing_calls("MAIL").size == 3
    expect site.gloves.page_of(site.keeper).texts(css(".history .what"))[..2]
      == ["Notice edited", "Oak: Correction: 2 fewer issued"]
  })
}

test "a report that was typed for one batch is stopped once if that's corrected" with test_tabs {
  play(() => {
    site = hospital()
    tab = site.gloves.page_of(site.oak.nurse)
    tab.click(role(:radio, "Used"))
    tab.type("How many", "20")
    site.gloves.amend(Notice { ..gloves_notice, batch: "G-7" })
    wait(15s)
    tab.click("Record")
    expect site.gloves.counts_for(site.keeper).used == 0
    expect tab.has_text(css(".form-error"), "changed")
  })
}

test "a number stays with its ward if another is added while it's being typed" with test_tabs {
  play(() => {
    site = hospital()
    tab = site.keeper.open_tab("/new-recall")
    tab.type("Product", "Masks")
    tab.type("Batch or lot number", "M-1")
    tab.type("Elm", "7")
    _ = add_ward(site.keeper, "Birch")
    expect becomes_true(15s, () => tab.is_visible("Birch"))
    expect (tab.value("Birch"), tab.value("Elm")) == ("", "7") and tab.is_visible("7 units in all")
    tab.click("Open recall")
    expect tab.texts(css(".trail h3")) == ["Elm"]
  })
}

// ## Changing the batch

const too_late =
  "A ward has already reported on this batch. Close this recall, and open one for the right batch."

test "what a ward set aside of one batch doesn't count for another" with test_tabs {
  play(() => {
    site = hospital()
    site.gloves.report(site.oak, :set_aside, 20)
    wait(1m)
    (since, shown) = (checkpoint(), site.gloves.shown_to(site.keeper))
    tab = site.gloves.page_of(site.keeper)
    tab.click("Edit notice")
    tab.type("Batch or lot number", "G-7")
    tab.type("What's wrong, and what to do", "They tear.")
    tab.click("Save")
    expect tab.texts(css(".field-error")) == [too_late]
    expect tab.attribute("Batch or lot number", "aria-invalid") == "true"
    wait(1m)
    expect site.gloves.shown_to(site.keeper) == shown
    expect since.outgoing_calls("MAIL").is_empty()

    site.oak.nurse.send(
      Server.reports.take_back(site.gloves.seen(site.oak), :set_aside, 20, "A slip")
    )
    expect site.gloves.amend(Notice { ..gloves_notice, batch: "G-7" }) fails e
      and e.message == too_late
    site.gloves.amend(Notice { ..gloves_notice, batch: "g-1" })
    site.gloves.amend(Notice { product: "Nitrile gloves", batch: "g-1" })
    expect site.gloves.summary().notice == Notice { product: "Nitrile gloves", batch: "g-1" }
  })
}

test "after a transfer, even a withdrawn one, the right batch needs a recall of its own" {
  play(() => {
    site = hospital()
    site.oak.nurse.send(Server.transfers.withdraw(site.gloves.pass(site.oak, site.elm, 3)))
    right = Notice { ..gloves_notice, batch: "G-7" }
    expect site.gloves.amend(right) fails e and e.message == too_late

    site.gloves.close("The wrong batch")
    expect refusal(site, right, [Issue { ward_id: site.oak.id, units: 20 }]) == ""
    expect site.oak.nurse.send(Server.recalls.open()).map(it => (it.notice, it.counts))
      == [(right, Counts { issued: 20, outstanding: 20 })]
  })
}

test "of a report and a change of batch that are sent at once, just one is saved" {
  play(() => {
    site = hospital()
    reporting = Server.reports.add(site.gloves.seen(site.oak), :set_aside, 20)
    amending = Server.notices.amend(site.gloves.id, Edit.of(gloves_notice, Notice {
      ..gloves_notice,
      batch: "G-7",
    }))

    simulate(only: [], () => {
      statuses = tasks.map_index(2, i => match i {
        0 => site.oak.nurse.post_call(reporting).status()
        else => site.keeper.post_call(amending).status()
      })

      expect statuses.sorted() == [200, 400]
      shown = site.gloves.summary()
      expect (shown.notice.batch, shown.counts.set_aside)
        == if statuses[0] == 200 { ("G-1", 20) } else { ("G-7", 0) }
    })
  })
}
