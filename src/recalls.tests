import test_tabs { becomes_true, css, wait }
import time
import server/scenarios
import ./account { joined }
import ./hospital { hospital, open_recall, report_by_form }
import ./main { play }
import ./people { id_of }
import ./transfers

with scenarios, test_tabs

test "a ward reads its own account of a recall, and no other ward's" {
  play(() => {
    site = hospital()
    tab = site.ash.nurse.open_tab("/")
    tab.click("Gloves")
    expect tab.texts(css(".headline")) == ["12 of 12 still to account for"]
    expect tab.count(css(".boxes .outstanding")) == 12
    expect tab.texts(css(".history .what")) == ["12 issued by the storeroom"]

    seen = site.gloves.shown_to(site.elm.nurse)
    expect seen.accounts.map(it => copy it.ward.details.name) == ["Elm"] and seen.history.is_empty()
    expect site.gloves.shown_to(site.keeper).accounts.size == 2
  })
}

test "a recall that can't be shown says why" {
  play(() => {
    site = hospital()
    expect site.oak.nurse.open_tab("/recalls/nothing").is_visible("There's no such recall.")
    stranger = site.gloves.page_of(joined("mal"))
    expect stranger.is_visible("Ask the storeroom to put you on a ward first.")
  })
}

test "the storeroom sees where the unexplained units were last known to be" {
  play(() => {
    site = hospital()
    site.elm.nurse.send(Server.transfers.answer(site.gloves.pass(site.oak, site.elm, 6), 6))
    site.ash.nurse.send(
      Server.transfers.answer(site.gloves.pass(site.oak, site.ash, 5), 1, "One box")
    )
    site.oak.nurse.send(Server.transfers.withdraw(site.gloves.pass(site.oak, site.ash, 1)))
    site.gloves.report(site.ash, :set_aside, 13)
    wait(2h)
    _ = site.gloves.pass(site.elm, site.ash, 2)
    wait(5m)

    tab = site.gloves.page_of(site.keeper)
    expect tab.texts(css(".trail h3")) == ["Oak", "Elm"]
    expect tab.texts(css(".trail .headline")) == ["13", "6"]
    expect tab.texts(css(".leads li")) == [
      "Issued 20 units by the storeroom",
      "Says it passed 5 to Ash, which denies getting 4: One box",
      "Acknowledged 6 from Oak",
      "Says it passed 2 to Ash, which hasn't answered",
    ]
    expect tab.texts(css(".last-report"))
      == ["olga reported 2 hours ago", "erin reported 5 minutes ago"]
  })
}

test "a silent ward is marked as such, until every box is accounted for" {
  play(() => {
    site = hospital()
    tab = site.gloves.page_of(site.keeper)
    expect tab.texts(css(".last-report")) == ["No report yet", "No report yet"]
    site.gloves.report(site.oak, :used, 20)
    site.gloves.report(site.ash, :set_aside, 12)
    expect becomes_true(15s, () => tab.is_visible("Every box is accounted for."))
  })
}

test "the storeroom is told when a ward has nobody to report for it" {
  play(() => {
    site = hospital()
    site.keeper.send(Server.people.set_disabled(id_of(site.keeper, "adam"), true))
    tab = site.gloves.page_of(site.keeper)
    expect tab.texts(css(".last-report")) == ["No report yet", "Nobody is on this ward to report"]
  })
}

test "the first screen puts what's pressing first, and adds up every open recall" {
  play(() => {
    site = hospital()
    for (notice, units) in [
      (Notice { product: "Sooner", batch: "1", due: time.Date.parse("2027-03-05") }, 1),
      (Notice { product: "Urgent", batch: "1", is_urgent: true }, 2),
      (Notice { product: "Later", batch: "1", due: time.Date.parse("2099-01-01") }, 4),
      (Notice { product: "Undated", batch: "1" }, 8),
    ] {
      _ = open_recall(site.keeper, notice, [(site.oak, units)])
    }

    site.gloves.report(site.oak, :used, 15)
    site.gloves.report(site.oak, :set_aside, 5)
    oak = site.oak.nurse.open_tab("/")
    expect oak.texts(css("li h2")) == ["Urgent", "Sooner", "Later", "Undated", "Gloves"]
    expect oak.texts(css(".stats dd")) == ["15", "5", "5", "0"]

    keeper = site.keeper.open_tab("/")
    expect keeper.texts(css(".stats dd")) == ["27", "5", "0", "5", "0"]
    expect keeper.texts(css(".headline"))[4] == "12 outstanding on 1 ward"
    expect keeper.texts(css(".legend b"))[16..] == ["15", "0", "5", "12"]
  })
}

test "the largest issue is drawn as a bar, in proportion" {
  play(() => {
    site = hospital()
    swabs =
      open_recall(site.keeper, Notice { product: "Swabs", batch: "1" }, [(site.oak, 1_000_000)])
    tab = swabs.page_of(site.oak.nurse)
    report_by_form(tab, "Used", 250_000)
    expect tab.texts(css(".headline")) == ["750,000 of 1,000,000 still to account for"]
    expect tab.count(css(".boxes")) == 0 and tab.count(css(".bar .segment")) == 2
    expect tab.attribute(css(".bar .used"), "style")?.contains("250000") == true
    expect tab.attribute(css(".bar .outstanding"), "style")?.contains("750000") == true
  })
}
