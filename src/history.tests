import calls { Edit }
import test_tabs { BrowserTab, css, wait }
import server/scenarios
import ./account { joined }
import ./hospital { TestWard, hospital }
import ./main { play }
import ./people { id_of, invited }
import ./transfers

with scenarios, test_tabs

// What each line says, and who wrote it.
fn signed_lines(tab: BrowserTab) -> List<Text> {
  (said, signed) = (tab.texts(css(".history .what")), tab.texts(css(".history small")))
  List.filled_by(said.size, i => "{said[i]} by {signed[i].cut_text(" · Mar").0}")
}

test "two accounts with one name are told apart, by whoever may see their lines" {
  play(() => {
    site = hospital()
    (second, second_id) = invited("second", ward_id: site.oak.id, shown_name: "olga")
    site.gloves.report(TestWard { ..site.oak, nurse: second }, :used, 2)
    site.gloves.report(site.oak, :used, 3)
    if each(false, true) {
      site.keeper.send(Server.people.set_disabled(second_id, true))
    }

    path: Text = "/recalls/{site.gloves.id}"
    oak_lines: List<Text> = [
      "3 used by olga · olga@example.com",
      "2 used by olga · second@example.com",
      "20 issued by the storeroom by Admin · admin@example.com",
    ]
    expect signed_lines(site.oak.nurse.open_tab(path)) == oak_lines
    expect signed_lines(site.keeper.open_tab("{path}/wards/{site.oak.id}")) == oak_lines
    everyones = signed_lines(site.keeper.open_tab(path))
    expect everyones[..2] == oak_lines[..2].map(it => "Oak: {it}")
    expect everyones.last() == "Recall opened by Admin · admin@example.com"

    ash = site.ash.nurse.open_tab(path)
    expect signed_lines(ash) == ["12 issued by the storeroom by Admin · admin@example.com"]
    expect not ["olga@", "second@"].any(it => ash.received_text().contains(it))
  })
}

test "the sender of a transfer is shown which account answered it" {
  play(() => {
    site = hospital()
    loan = site.gloves.pass(site.oak, site.elm, 3)
    wait(1s)
    site.elm.nurse.send(Server.transfers.answer(loan, 3))
    expect signed_lines(site.oak.nurse.open_tab("/recalls/{site.gloves.id}"))[0]
      == "3 acknowledged by Elm by erin · erin@example.com"
  })
}

test "someone who joined by themselves has their address on their lines" {
  play(() => {
    site = hospital()
    nia = joined("nia")
    placing = Edit.of(none, some(copy site.oak.id))
    _ = site.keeper.send(Server.people.place(id_of(site.keeper, "nia"), placing))
    site.gloves.report(TestWard { ..site.oak, nurse: nia }, :used, 2)
    expect site.gloves.shown_to(nia).history[0].author_address == "nia@example.com"
  })
}
