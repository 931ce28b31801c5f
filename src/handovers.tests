import test_tabs { becomes_true, css, role }
import server/scenarios
import ./hospital { hospital, report_by_form }
import ./main { play }
import ./transfers

with scenarios, test_tabs

test "borrowed units become the borrower's once it acknowledges them" {
  play(() => {
    site = hospital()
    (oak, elm) = (site.gloves.page_of(site.oak.nurse), site.elm.nurse.open_tab("/"))
    oak.click(role(:radio, "Passed on"))
    expect oak.texts(css("form option")) == ["Choose a ward", "Ash", "Elm"]
    oak.type("To which ward", site.elm.id)
    report_by_form(oak, "Passed on", 5)
    expect oak.texts(css(".headline")) == ["20 of 20 still to account for"]
    expect oak.is_visible("5 of these will move to another ward once it agrees.")
    expect oak.texts(css(".transfers .what")) == ["Oak → Elm: 5 units"]
      and oak.count(css(".inbox")) == 0

    expect becomes_true(15s, () => elm.count(css(".inbox li")) == 1)
    expect elm.texts(css(".inbox .what")) == ["Oak says it passed you 5 units of Gloves, batch G-1"]
    expect elm.texts(css(".headline")) == ["0 to account for"]
    elm.click("Acknowledge 5 from Oak")
    expect elm.texts(css(".headline")) == ["5 to account for"] and elm.count(css(".inbox")) == 0
    elm.click("Gloves")
    expect elm.texts(css(".sum dd")) == ["0", "+5", "0", "0", "0", "0", "5"]

    expect becomes_true(15s, () => oak.texts(css(".transfers .badge")) == ["Acknowledged"])
    expect oak.texts(css(".sum dd")) == ["20", "0", "−5", "0", "0", "0", "15"]
  })
}

test "a ward disputes two transfers and withdraws one, and sees only those it took part in" {
  play(() => {
    site = hospital()
    for units in [4, 2] { _ = site.gloves.pass(site.oak, site.ash, units) }
    _ = site.gloves.pass(site.oak, site.elm, 7)
    _ = site.gloves.pass(site.ash, site.elm, 1)
    ash = site.gloves.page_of(site.ash.nurse)
    for (recorded, got) in [(4, 3), (2, 0)] {
      ash.click("Dispute {recorded} from Oak")
      ash.type("Units that you got", "{got}")
      ash.click("Send answer")
      expect ash.has_text(css("dialog"), "Say why the number is different")
      ash.type("What happened", "We counted twice")
      ash.click("Send answer")
    }

    ash.click("Withdraw 1 to Elm")
    expect ash.texts(css(".transfers .what"))
      == ["Ash → Elm: 1 unit", "Oak → Ash: 2 units", "Oak → Ash: 4 units"]
    expect ash.texts(css(".transfers .badge")) == ["Withdrawn", "Declined", "Only 3 acknowledged"]
    expect ash.texts(css(".headline")) == ["15 of 15 still to account for"]

    oak = site.gloves.page_of(site.oak.nurse)
    expect oak.texts(css(".history .what"))[..3]
      == ["2 not acknowledged by Ash", "1 not acknowledged by Ash", "3 acknowledged by Ash"]
  })
}

test "someone who acknowledges a transfer as it's withdrawn is told so" {
  play(() => {
    site = hospital()
    id = site.gloves.pass(site.oak, site.elm, 5)
    elm = site.elm.nurse.open_tab("/")
    elm.set_network(:late_request(2s))
    elm.click("Acknowledge 5 from Oak")
    site.oak.nurse.send(Server.transfers.withdraw(id))
    expect becomes_true(15s, () => elm.has_text(css("body"), "Oak has withdrawn this transfer."))
    expect site.gloves.counts_for(site.elm.nurse).outstanding == 0
  })
}

test "each ward is offered only its own side of a waiting transfer" {
  play(() => {
    site = hospital()
    _ = site.gloves.pass(site.oak, site.ash, 5)
    (oak, ash) = (site.oak.nurse.open_tab("/"), site.gloves.page_of(site.ash.nurse))
    expect oak.count(css(".inbox")) == 0 and ash.count(css(".inbox li")) == 1
    oak.click("Gloves")
    expect oak.texts(css(".transfers button")) == ["Withdraw"]
    expect ash.texts(css(".transfers button")).is_empty()
    expect oak.attribute("How many", "placeholder") == "Up to 15"

    report_by_form(oak, "Used", 15)
    expect oak.is_visible("Waiting for an answer") and not oak.is_visible(role(:button, "Record"))
  })
}

test "the storeroom's view of a ward has its transfers both ways, and what it really got" {
  play(() => {
    site = hospital()
    site.ash.nurse.send(
      Server.transfers.answer(site.gloves.pass(site.oak, site.ash, 5), 3, "Three")
    )
    site.ash.nurse.send(Server.transfers.answer(site.gloves.pass(site.oak, site.ash, 2), 0, "None"))
    site.elm.nurse.send(Server.transfers.answer(site.gloves.pass(site.ash, site.elm, 1), 1))
    _ = site.gloves.pass(site.oak, site.elm, 4)
    tab = site.gloves.page_of(site.keeper)
    expect tab.texts(css(".trail h3")) == ["Oak", "Ash", "Elm"]
    expect tab.texts(css(".trail > li:nth-child(2) .leads li"))
      == ["Issued 12 units by the storeroom", "Acknowledged 3 from Oak"]

    tab.click(css(".trail a", text: "Ash"))
    expect tab.texts(css(".transfers .what"))
      == ["Ash → Elm: 1 unit", "Oak → Ash: 2 units", "Oak → Ash: 5 units"]
  })
}
