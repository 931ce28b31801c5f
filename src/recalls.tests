import test_tabs { css }
import server/scenarios
import ./account { joined }
import ./hospital { hospital }
import ./main { play }

with scenarios, test_tabs

test "a ward reads its own account of a recall, and no other ward's" {
  play(() => {
    site = hospital()
    tab = site.ash.nurse.open_tab("/")
    tab.click("Gloves")
    expect tab.texts(css(".headline")) == ["12 of 12 still to account for"]
    expect tab.count(css(".boxes .outstanding")) == 12
    expect tab.texts(css(".history .what")) == ["12 issued by the storeroom"]

    seen = site.elm.nurse.send(Server.recalls.one(site.gloves))
    expect seen.accounts.map(it => copy it.ward.details.name) == ["Elm"] and seen.history.is_empty()
    expect site.keeper.send(Server.recalls.one(site.gloves)).accounts.size == 2
  })
}

test "a recall that can't be shown says why" {
  play(() => {
    site = hospital()
    expect site.oak.nurse.open_tab("/recalls/nothing").is_visible("There's no such recall.")
    stranger = joined("mal").open_tab("/recalls/{site.gloves}")
    expect stranger.is_visible("Ask the storeroom to put you on a ward first.")
  })
}
