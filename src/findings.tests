import test_tabs { becomes_true, css, wait }
import server/scenarios
import ../share/counts { Counts }
import ./hospital { find_by_form, hospital }
import ./main { play }
import ./notices { Notice }
import ./transfers

with scenarios, test_tabs

test "a nurse records borrowed boxes, and their lender agrees on its first screen" {
  play(() => {
    site = hospital()
    elm = site.gloves.page_of(site.elm.nurse)
    find_by_form(elm, "set aside", 3, "Oak", "Under the sink")
    expect elm.texts(css(".unmatched")) == ["Found, not yet matched 3"]
    expect elm.texts(css(".sum dd")) == ["0", "0", "0", "0", "0", "0", "0"]
    expect elm.texts(css(".finds .what")) == ["Elm found 3 units, set aside"]
    expect elm.texts(css(".finds .leads li")) == ["Oak was asked about 3. Waiting for an answer."]
    expect elm.is_visible("Waiting for a match") and elm.count(css(".inbox")) == 0

    oak = site.oak.nurse.open_tab("/")
    expect oak.texts(css(".inbox .what"))
      == ["Elm found 3 units of Gloves, batch G-1. Were they yours?"]
    expect oak.texts(css(".inbox small"))
      == ["Under the sink · Your ward has 20 units left to report."]
    oak.click("Agree to 3 found by Elm")
    expect oak.texts(css(".headline")) == ["17 to account for"] and oak.count(css(".inbox")) == 0
    oak.click("Gloves")
    expect oak.texts(css(".sum dd")) == ["20", "0", "−3", "0", "0", "0", "17"]
    expect oak.texts(css(".history .what"))[0] == "3 passed on to Elm, which found them"
    expect oak.texts(css(".questions .what")) == ["Oak was asked about 3 units that Elm found"]
    expect not oak.received_text().contains("erin")

    expect becomes_true(15s, () => elm.texts(css(".finds .badge")) == ["3 matched as borrowed"])
    expect elm.texts(css(".sum dd")) == ["0", "+3", "0", "0", "−3", "0", "0"]
    expect elm.texts(css(".history .what")) == [
      "3 found set aside, agreed by Oak to be its own",
      "3 found set aside, and said to be from Oak",
    ]
    expect elm.texts(css(".history bdi")) == ["olga", "erin"]
      and elm.count(css(".finds button")) == 0
    expect not site.gloves.page_of(site.ash.nurse).screen().contains("Elm found")
  })
}

test "a lender answers two questions in a row, and the finder withdraws what's left of each" {
  play(() => {
    site = hospital()
    elm = site.gloves.page_of(site.elm.nurse)
    for units in [5, 2] { find_by_form(elm, "already used", units, "Oak") }
    oak = site.oak.nurse.open_tab(each("/", site.gloves.path()))
    for (asked, own) in [(5, 1), (2, 0)] {
      oak.click("Not all {asked} found by Elm")
      oak.type("Units that were yours", "{own}")
      oak.click("Send answer")
      expect oak.has_text(css("dialog"), "Say why the rest aren't yours.")
      oak.type("Why the rest weren't", "We counted twice")
      oak.click("Send answer")
      expect oak.count(css("dialog")) == 0
    }

    elm.reload()
    expect elm.texts(css(".finds .leads li")).map(it => Text(it.cut_text("Answered").0.trim()))
      == ["Oak was asked about 2. It agreed to none.", "Oak was asked about 5. It agreed to 1."]
    expect elm.texts(css(".finds .leads q")) == ["We counted twice", "We counted twice"]
    expect elm.texts(css(".history .what"))[0] == "2 found, which Oak says weren't its own"
    for units in [4, 2] {
      elm.click("Withdraw {units} found")
      elm.type("Reason", "Another batch")
      elm.click("Withdraw it")
    }

    expect elm.texts(css(".finds .badge"))
      == ["2 withdrawn", "1 matched as borrowed", "4 withdrawn"]
    expect elm.texts(css(".sum dd")) == ["0", "+1", "0", "−1", "0", "0", "0"]
  })
}

test "a find's lender is any other ward, or isn't known, and none is chosen by default" {
  play(() => {
    site = hospital()
    elm = site.gloves.page_of(site.elm.nurse)
    find_by_form(elm, "set aside", 4, "Choose a ward")
    expect elm.texts(css("dialog option")) == ["Choose a ward", "Ash", "Oak", "We don't know"]
    expect site.gloves.counts_for(site.keeper).unmatched == 0
    elm.type("Who lent them", "We don't know")
    elm.click("Record it")
    expect elm.texts(css(".history .what")) == ["4 found set aside, lender unknown"]
    expect site.gloves.shown_to(site.keeper).questions.is_empty()
  })
}

test "a find is stopped once if a colleague has recorded one, or the batch has been corrected" {
  is_corrected = each(false, true)
  play(() => {
    site = hospital()
    elm = site.gloves.page_of(site.elm.nurse)
    if is_corrected {
      site.gloves.amend(Notice { product: "Gloves", batch: "G-7" })
    } else {
      _ = site.gloves.find(site.elm, :set_aside, 3, site.oak)
    }

    wait(15s)
    before = site.gloves.counts_for(site.keeper)
    find_by_form(elm, "set aside", 3, "Oak")
    expect elm.has_text(css(".form-error"), "changed")
      and site.gloves.counts_for(site.keeper) == before
  })
}

test "an answer is stopped once if a colleague has reported meanwhile" {
  play(() => {
    site = hospital()
    _ = site.gloves.find(site.elm, :set_aside, 3, site.oak)
    oak = site.oak.nurse.open_tab("/")
    site.gloves.report(site.oak, :used, 3)
    wait(15s)
    oak.click("Agree to 3 found by Elm")
    expect site.gloves.counts_for(site.oak.nurse).passed == 0
    oak.click("Agree to 3 found by Elm")
    expect site.gloves.counts_for(site.oak.nurse).passed == 3
  })
}

test "beside a transfer to answer, a ward is reminded of its unmatched find" {
  play(() => {
    site = hospital()
    loan = site.gloves.pass(site.oak, site.elm, 3)
    elm = site.gloves.page_of(site.elm.nurse)
    expect elm.count(css(".reminder")) == 0
    find_by_form(elm, "set aside", 2, "Ash")
    expect elm.has_text(css("dialog"), "Answer the transfer to your ward first.")
    site.elm.nurse.send(Server.transfers.answer(loan, 3))

    _ = site.gloves.find(site.elm, :set_aside, 2, site.ash)
    _ = site.gloves.pass(site.oak, site.elm, 2)
    for path in ["/", site.gloves.path()] {
      expect site.elm.nurse.open_tab(path).texts(css(".inbox .reminder")) == [
        "Your ward has a find that isn't matched yet. If these are the same boxes, withdraw the find.",
      ]
    }

    site.gloves.answer(site.ash, 2)
    expect site.elm.nurse.open_tab("/").count(css(".reminder")) == 0
  })
}

test "a lender can't agree to a find until it has withdrawn its transfer to the finder" {
  play(() => {
    site = hospital()
    find = site.gloves.find(site.elm, :set_aside, 3)
    _ = site.gloves.pass(site.oak, site.elm, 3)
    expect site.gloves.match_as_issued(site.elm, find, 3) fails e
      and e.message.starts_with("This ward has a transfer to answer")
    site.gloves.ask(site.elm, find, site.oak)

    oak = site.gloves.page_of(site.oak.nurse)
    oak.click("Agree to 3 found by Elm")
    expect oak.screen()
      .contains("If they're the same boxes, withdraw it. Otherwise wait for its answer.")
    expect site.gloves.answer(site.oak, 1, "Just one") fails e and e.message.contains("withdraw it")
    expect site.elm.nurse.open_tab("/").count(css(".reminder")) == 1

    oak.click("Withdraw 3 to Elm")
    oak.click("Agree to 3 found by Elm")
    expect site.gloves.counts_for(site.oak.nurse)
      == Counts { issued: 20, passed: 3, outstanding: 17 }
    expect site.gloves.counts_for(site.elm.nurse) == Counts { received: 3, set_aside: 3 }
  })
}

// ## The storeroom

test "the storeroom sees a find apart from its counts, and the question under the asked ward" {
  play(() => {
    site = hospital()
    _ = site.gloves.find(site.elm, :set_aside, 3, site.oak, "Under the sink")
    tab = site.keeper.open_tab("/")
    expect tab.texts(css(".stats dt"))[2] == "Found, not yet matched"
    expect tab.texts(css(".stats dd")) == ["32", "0", "3", "1", "0"]
    expect tab.texts(css(".unmatched")) == ["Found, not yet matched 3"]
    tab.click("Gloves")
    expect tab.texts(css(".balance p"))
      == ["32 unexplained, of 32 units issued", "Found, not yet matched 3"]
    expect tab.texts(css(".trail h3")) == ["Oak", "Ash"]
    expect tab.texts(css(".trail > li:first-child .in-doubt"))
      == ["Asked about 3 that Elm found, and hasn't answered: Under the sink"]

    site.gloves.answer(site.oak, 3)
    tab.reload()
    expect tab.texts(css(".balance p"))
      == ["29 unexplained, of 32 units issued", "Found, not yet matched 0"]
    expect tab.count(css(".trail .in-doubt")) == 0
    tab.click("Confirm return from Elm")
    tab.click("Confirm")
    expect site.gloves.counts_for(site.elm.nurse).returned == 3
  })
}

test "the storekeeper asks a ward that has no counts, and then matches the units as issued" {
  play(() => {
    site = hospital()
    _ = site.gloves.find(site.ash, :used, 4)
    tab = site.gloves.page_of(site.keeper)
    tab.click("Ask about 4 found by Ash")
    expect tab.texts(css("dialog option")) == ["Choose a ward", "Elm", "Oak"]
    tab.type("Which ward", "Elm")
    tab.click("Ask")
    expect tab.texts(css(".trail h3")) == ["Oak", "Ash", "Elm"]
    expect tab.texts(css(".trail > li:last-child .in-doubt"))
      == ["Asked about 4 that Ash found, and hasn't answered"]
    elm_view = site.keeper.open_tab("{site.gloves.path()}/wards/{site.elm.id}")
    expect elm_view.texts(css(".questions .ending")) == ["Waiting for an answer."]

    tab.click("Match 4 as issued to Ash")
    tab.type("Units that it was issued", "3")
    tab.type("Reason", "A second delivery")
    tab.click("Match")
    expect tab.texts(css(".trail h3")) == ["Oak", "Ash"]
    expect tab.texts(css(".finds .badge")) == ["1 not yet matched", "3 matched as issued"]
    expect tab.texts(css(".finds .leads li")) == ["Elm was asked about 4. No longer asked."]
    expect tab.texts(css("tbody .figure"))[..8] == ["15", "0", "0", "3", "0", "0", "12", "1"]
    expect tab.texts(css(".history .what"))[..2] == [
      "Ash: 3 found already used, matched as issued by the storeroom",
      "Ash: Elm was asked about 4 found",
    ]
    expect site.gloves.page_of(site.elm.nurse).texts(css(".ending")) == ["No longer asked."]
  })
}

test "a storekeeper's match is stopped once if the lender has answered meanwhile" {
  is_open_already = each(true, false)
  play(() => {
    site = hospital()
    _ = site.gloves.find(site.elm, :set_aside, 3, site.oak)
    tab = site.gloves.page_of(site.keeper)
    if is_open_already { tab.click("Match 3 as issued to Elm") }
    site.gloves.answer(site.oak, 1, "Just one")
    wait(15s)
    if not is_open_already { tab.click("Match 2 as issued to Elm") }
    tab.type("Units that it was issued", "1")
    tab.type("Reason", "A second delivery")
    tab.click("Match")
    expect tab.has_text(css(".form-error"), "changed")
      and site.gloves.counts_for(site.elm.nurse).issued == 0
    tab.click("Match")
    elm = site.gloves.page_of(site.elm.nurse)
    expect elm.texts(css(".empty h2")) == ["Waiting for a match"]
    expect elm.is_visible("Send the 2 units that you've set aside back to the storeroom.")
  })
}

test "while found units are unmatched, the storeroom isn't told that every box is accounted for" {
  is_named = each(true, false)
  play(() => {
    site = hospital()
    site.gloves.report(site.oak, :used, 20)
    site.gloves.report(site.ash, :used, 12)
    _ = site.gloves.find(site.elm, :set_aside, 2, if is_named { site.oak } else { none })
    tab = site.gloves.page_of(site.keeper)
    expect tab.texts(css(".balance p"))
      == ["0 unexplained, of 32 units issued", "Found, not yet matched 2"]
    expect not tab.screen().contains("accounted for")
    expect tab.texts(css(".trail h3")) == if is_named { ["Oak"] } else { [] }
    tab.click("Download")
    expect tab.downloads()[0].text().replace(`"`, "").lines()[1..] == [
      "Ash,12,0,0,12,0,0,0,0",
      "Elm,0,0,0,0,0,0,0,2",
      "Oak,20,0,0,20,0,0,0,0",
      "All wards,32,0,0,32,0,0,0,2",
    ]

    tab.click("Close recall")
    expect tab.has_text(css("dialog"), "It also has 2 found, not yet matched.")
    tab.type("Reason", "Nobody knows")
    tab.click("Close it")
    expect tab.count(css(".finds > li")) == 1 and tab.count(css(".finds button")) == 0
    for ward in [copy site.oak, copy site.elm] {
      expect site.gloves.page_of(ward.nurse).count(css("main button")) == 0
    }

    expect site.oak.nurse.open_tab("/").count(css(".inbox")) == 0
  })
}
