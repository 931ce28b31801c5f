import test_tabs { BrowserTab, css }
import server/scenarios
import ../share/counts { Counts }
import ./hospital { hospital }
import ./main { play }
import ./reports
import ./transfers

with scenarios

test "a ward that was left out is added once, however many storekeepers notice" {
  play(() => {
    site = hospital()
    adding = Server.stores.add_ward(site.gloves.id, site.elm.id, 4)
    expect site.elm.nurse.send(adding) fails e and e.kind is :forbidden
    site.keeper.send(adding)
    expect site.keeper.send(adding) fails e and e.message.contains("Elm is already on this recall")
    expect site.gloves.counts_for(site.elm.nurse).outstanding == 4
  })
}

test "only units that a ward has set aside are returned, and the ward can't then take them back" {
  play(() => {
    site = hospital()
    site.gloves.report(site.oak, :set_aside, 5)
    returning = Server.stores.confirm_return(site.gloves.seen(site.oak), 4)
    expect site.oak.nurse.send(returning) fails e and e.kind is :forbidden
    expect site.keeper.send(Server.stores.confirm_return(site.gloves.seen(site.oak), 6)) fails e
      and e.message.contains("Only 5 units are set aside.")
    site.keeper.send(returning)
    expect site.keeper.send(returning) fails e and e.code == "changed_elsewhere"
    expect site.oak.nurse.send(
      Server.reports.take_back(site.gloves.seen(site.oak), :set_aside, 2, "Oops")
    ) fails e and e.message == "Only 1 unit is set aside."
  })
}

test "an issue can't be lowered past what the ward has reported or passed on" {
  play(() => {
    site = hospital()
    site.gloves.report(site.ash, :used, 3)
    _ = site.gloves.pass(site.ash, site.elm, 4)
    seen = site.gloves.seen(site.ash)
    expect site.keeper.send(Server.stores.correct_issue(seen, 6, "Typo")) fails e
      and e.message.contains("Only 5 units are left to take off.")
    expect site.keeper.send(Server.stores.correct_issue(seen, 12, "Typo")) fails e
      and e.message == "That's the number that it has already."
    site.keeper.send(Server.stores.correct_issue(seen, 7, "Typo"))
    expect site.gloves.counts_for(site.ash.nurse)
      == Counts { issued: 7, used: 3, outstanding: 4, offered: 4 }
  })
}

// ## Through the page

test "the storeroom's table has each ward's figures, and confirms a return" with test_tabs {
  play(() => {
    site = hospital()
    site.gloves.report(site.oak, :used, 1)
    site.gloves.report(site.oak, :set_aside, 6)
    site.elm.nurse.send(Server.transfers.answer(site.gloves.pass(site.oak, site.elm, 3), 3))
    tab = site.gloves.page_of(site.keeper)
    tab.click("Confirm return from Oak")
    expect tab.value("Units received") == "6"
    tab.type("Units received", "4")
    tab.click("Confirm")

    expect tab.texts(css("tbody a")) == ["Ash", "Elm", "Oak"]
    expect table_rows(tab) == ["12 0 0 0 0 0 12 0", "0 3 0 0 0 0 3 0", "20 0 3 1 2 4 10 0"]
    expect tab.texts(css(".balance .headline")) == ["25 unexplained, of 32 units issued"]
    expect tab.attribute(css(".balance .bar"), "aria-label")
      == "1 used, 4 returned, 2 set aside, 25 outstanding"
    expect tab.texts(css(".history .what"))[0] == "Oak: 4 returned to the storeroom"
    tab.click("Show all 9")
    expect tab.texts(css(".history .what"))[8] == "Recall opened"
  })
}

test "a return's dialog starts afresh after Cancel, and only closes once it's saved"
    with test_tabs {
  play(() => {
    site = hospital()
    site.gloves.report(site.oak, :set_aside, 4)
    (tab, before) = (site.gloves.page_of(site.keeper), site.gloves.summary())
    tab.click("Confirm return from Oak")
    expect tab.value("Units received") == "4"
    tab.type("Units received", "1")
    tab.type("Note", "One box")
    tab.click("Cancel")
    expect tab.count(css("dialog")) == 0 and site.gloves.summary() == before

    tab.click("Confirm return from Oak")
    expect (tab.value("Units received"), tab.value("Note")) == ("4", "")
    tab.type("Units received", "5")
    tab.click("Confirm")
    expect tab.has_text(css("dialog"), "Only 4 units are set aside.")
    tab.type("Units received", "1")
    tab.click("Confirm")
    expect tab.count(css("dialog")) == 0 and tab.is_visible("Return confirmed.")
    expect site.gloves.counts_for(site.oak.nurse)
      == Counts { issued: 20, returned: 1, set_aside: 3, outstanding: 16 }
  })
}

test "a storekeeper adds a ward, and corrects an issue and a return" with test_tabs {
  play(() => {
    site = hospital()
    site.gloves.report(site.ash, :set_aside, 5)
    site.keeper.send(Server.stores.confirm_return(site.gloves.seen(site.ash), 5))
    tab = site.gloves.page_of(site.keeper)
    tab.click("Add a ward")
    expect tab.texts(css("dialog option")) == ["Choose a ward", "Elm"]
    tab.type("Which ward", site.elm.id)
    tab.type("Units issued", "8")
    tab.click("Add")
    expect table_rows(tab)[1] == "8 0 0 0 0 0 8 0"

    tab.click(css("tbody a", text: "Ash"))
    tab.click("Correct what was issued")
    tab.type("Units issued in all", "15")
    tab.type("Reason", "A second delivery")
    tab.click("Save")
    tab.click("Take back a return")
    tab.type("How many to take back", "2")
    tab.type("Reason", "Those were Oak's")
    tab.click("Take back")
    expect tab.texts(css(".sum dd")) == ["15", "0", "0", "0", "−2", "−3", "10"]
    expect tab.count(css(".history li")) == 5
    expect site.oak.nurse.open_tab(tab.address())
      .is_visible("There's nothing to show for that ward.")
  })
}

test "the spreadsheet has a line for each ward, and their total" with test_tabs {
  play(() => {
    site = hospital()
    site.gloves.report(site.oak, :used, 1)
    site.gloves.report(site.oak, :set_aside, 6)
    site.keeper.send(Server.stores.confirm_return(site.gloves.seen(site.oak), 4))
    site.ash.nurse.send(Server.transfers.answer(site.gloves.pass(site.oak, site.ash, 3), 3))
    tab = site.gloves.page_of(site.keeper)
    tab.click("Download")
    file = copy tab.downloads()[0]
    expect file.name == "Gloves, batch G-1.csv" and file.body.starts_with("\u{feff}")
    expect file.text().replace(`"`, "").lines() == [
      "Ward,Issued,Received,Passed on,Used,Set aside,Returned,Outstanding,Found, not yet matched",
      "Ash,12,3,0,0,0,0,15,0",
      "Oak,20,0,3,1,2,4,10,0",
      "All wards,32,3,3,1,2,4,25,0",
    ]
  })
}

// Each has what was issued, received, passed on, used, set aside, returned, outstanding and
// unmatched.
fn table_rows(tab: BrowserTab) -> List<Text> {
  tab.texts(css("tbody .figure")).chunks(8).map(row => row.join(" "))
}
