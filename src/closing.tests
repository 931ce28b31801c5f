import calls { Edit }
import test_tabs { css }
import server/scenarios
import ./hospital { hospital }
import ./main { play }
import ./notices { Notice }
import ./stores
import ./transfers
import ./reports
import ./handovers

with scenarios, test_tabs

test "a recall is closed without a reason only when every unit is used or returned" {
  play(() => {
    site = hospital()
    site.gloves.report(site.oak, :used, 20)
    site.gloves.report(site.ash, :set_aside, 12)
    before_return = Seen.of(site.gloves.summary())
    expect site.keeper.send(Server.closing.close(before_return, " ")) fails e
      and e.message.contains("Say why")
    site.keeper.send(Server.stores.confirm_return(site.gloves.seen(site.ash), 12))
    expect site.keeper.send(Server.closing.close(before_return)) fails e
      and e.code == "changed_elsewhere"
    expect site.oak.nurse.send(Server.closing.close(Seen.of(site.gloves.summary()))) fails e
      and e.kind is :forbidden
    site.gloves.close()
    expect site.keeper.send(Server.recalls.open()).is_empty()
  })
}

test "nothing in a closed recall changes until it's reopened" {
  play(() => {
    site = hospital()
    site.gloves.report(site.oak, :set_aside, 2)
    (loan, seen) = (site.gloves.pass(site.oak, site.elm, 5), site.gloves.seen(site.oak))
    site.gloves.close("Time's up")
    attempts = [
      (copy site.oak.nurse, Server.reports.add(seen, :used, 1)),
      (copy site.oak.nurse, Server.transfers.withdraw(loan)),
      (copy site.elm.nurse, Server.transfers.answer(loan, 5)),
      (copy site.keeper, Server.stores.confirm_return(seen, 1)),
      (copy site.keeper, Server.stores.add_ward(site.gloves.id, site.elm.id, 1)),
    ]
    for (person, call) in attempts {
      expect person.send(call) fails e and e.message.contains("This recall has been closed.")
    }

    closed = Seen.of(site.gloves.summary())
    change = Edit.of(closed.value.notice, Notice { product: "Mittens", batch: "G-1" })
    expect site.keeper.send(Server.notices.amend(site.gloves.id, change)) fails e
      and e.message.contains("This recall has been closed.")
    expect site.elm.nurse.send(Server.handovers.to_answer()).is_empty()

    expect site.oak.nurse.send(Server.closing.reopen(closed)) fails e and e.kind is :forbidden
    site.keeper.send(Server.closing.reopen(closed))
    expect site.keeper.send(Server.closing.reopen(closed)) fails e
      and e.message == "This recall is already open."
    site.elm.nurse.send(Server.transfers.answer(loan, 5))
  })
}

test "a Close that arrives late doesn't undo a newer Reopen" {
  play(() => {
    site = hospital()
    tab = site.gloves.page_of(site.keeper)
    tab.click("Close recall")
    tab.type("Reason", "Time's up")
    tab.set_network(:late_request(5s))
    tab.click("Close it")
    site.gloves.close("Time's up")
    site.gloves.reopen()
    scenarios.wait(20s)
    expect site.keeper.send(Server.recalls.closed()).is_empty()
    expect tab.has_text(css("dialog .form-error"), "changed")
  })
}

test "missing units stay on a closed recall's record, and only the storeroom reads why" {
  play(() => {
    site = hospital()
    site.gloves.report(site.oak, :used, 3)
    site.gloves.report(site.oak, :set_aside, 2)
    _ = site.gloves.pass(site.oak, site.elm, 1)
    tab = site.gloves.page_of(site.keeper)
    tab.click("Close recall")
    expect tab.has_text(css("dialog"), "27 units unexplained, and 2 set aside but not returned")
    tab.type("Reason", "Ash lost a dozen")
    tab.click("Close it")
    expect tab.texts(css(".history q")) == ["Ash lost a dozen"]
    tab.click("Closed")
    expect tab.texts(css(".figure")) == ["3", "2", "0", "27"]

    oak = site.oak.nurse.open_tab("/")
    expect oak.is_visible("No batch is being recalled.")
    oak.click("Closed")
    expect oak.texts(css(".figure")) == ["3", "2", "0", "15"]
    oak.click("Gloves")
    expect oak.count(css("main button")) == 0 and not oak.received_text().contains("dozen")

    tab.click("Gloves")
    tab.click("Reopen")
    expect test_tabs.becomes_true(15s, () => oak.is_visible("Record"))
  })
}
