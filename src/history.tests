import test_tabs { BrowserTab, css, wait }
import server/scenarios
import ./account { joined }
import ./hospital { TestWard, hospital }
import ./main { play }
import ./people { id_of }
import ./transfers

with scenarios, test_tabs

// What each line says, and who wrote it.
fn signed_lines(tab: BrowserTab) -> List<Text> {
  (said, signed) = (tab.texts(css(".history .what")), tab.texts(css(".history small")))
  List.filled_by(said.size, i => "{said[i]} by {signed[i].cut_text(" · Mar").0}")
}

test "two accounts with one name are told apart, by whoever may see their lines" {
  play(() => {
    site = hospital()
    site.gloves.report(site.oak.colleague("second", shown_name: "olga"), :used, 2)
    site.gloves.report(site.oak, :used, 3)
    if each(false, true) {
      site.keeper.send(Server.people.set_disabled(id_of(site.keeper, "second"), true))
    }

    oak_lines: List<Text> = [
      "3 used by olga · olga@example.com",
      "2 used by olga · second@example.com",
      "20 issued by the storeroom by Admin · admin@example.com",
    ]
    expect signed_lines(site.gloves.page_of(site.oak.nurse)) == oak_lines
    expect signed_lines(site.keeper.open_tab("{site.gloves.path()}/wards/{site.oak.id}"))
      == oak_lines
    everyones = signed_lines(site.gloves.page_of(site.keeper))
    expect everyones[..2] == oak_lines[..2].map(it => "Oak: {it}")
    expect everyones.last() == "Recall opened by Admin · admin@example.com"

    ash = site.gloves.page_of(site.ash.nurse)
    expect signed_lines(ash) == ["12 issued by the storeroom by Admin · admin@example.com"]
    expect not ["olga@", "second@"].any(it => ash.received_text().contains(it))
  })
}

test "the sender of a transfer is shown which account answered it" {
  play(() => {
    site = hospital()
    loan = site.gloves.pass(site.oak, site.elm, 3)
    wait(1s)
    site.elm.nurse.send(Server.transfers.answer(loan, 3))
    expect signed_lines(site.gloves.page_of(site.oak.nurse))[0]
      == "3 acknowledged by Elm by erin · erin@example.com"
  })
}

test "someone who joined by themselves has their address on their lines" {
  play(() => {
    site = hospital()
    nia = joined("nia")
    site.move("nia", site.oak)
    site.gloves.report(TestWard { ..site.oak, nurse: nia }, :used, 2)
    expect site.gloves.shown_to(nia).history[0].author_address == "nia@example.com"
  })
}
