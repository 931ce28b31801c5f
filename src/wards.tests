import test_tabs { css }
import server/scenarios { TestClient, anonymous, checkpoint, wait }
import ./account { joined, mailed_code, signed_in }
import ./hospital { hospital }
import ./main { play }
import ./people
import ./reset
import ./stores

with scenarios, test_tabs

// Returns the new ward's id.
pub fn add_ward(storekeeper: TestClient, name: WardName) -> Text {
  storekeeper.send(Server.wards.add(Details { name }))
}

test "a storekeeper adds wards and edits one, and no two have the same name" {
  play(() => {
    tab = signed_in("admin").open_tab("/wards")
    expect tab.is_visible("There are no wards yet.")
    for name in ["Oak", "Ash", " oak"] {
      tab.type("Name", name)
      tab.click("Add ward")
    }

    expect tab.is_visible("There's already a ward with that name.")
    tab.click("Edit Oak")
    tab.type("Ward's name", "ASH")
    tab.click("Save")
    expect tab.has_text(css("dialog"), "There's already a ward with that name.")
    tab.type("Ward's name", "OAK")
    tab.type("Ward's phone", "4412")
    tab.click("Save")
    expect tab.texts(css("main li > div")) == ["Ash", "OAK 4412"]
    expect tab.texts(css(".badge")) == ["Nobody on it yet", "Nobody on it yet"]
  })
}

test "a no-break space doesn't make a ward's name a new one" {
  play(() => {
    admin = signed_in("admin")
    _ = add_ward(admin, "Ward 7")
    expect admin.send(Server.wards.add(Details { name: "Ward\u{a0}7" })) fails e
      and e.message == "There's already a ward with that name."
  })
}

test "someone who has only just joined can't list the wards, or add one" {
  play(() => {
    (_, ann) = (add_ward(signed_in("admin"), "Ash"), joined("ann"))
    expect ann.send(Server.wards.list()).is_empty()
    expect ann.send(Server.wards.add(Details { name: "Oak" })) fails e and e.kind is :forbidden
  })
}

// ## Whether anyone can report

const only_invited = "Invited, but nobody has joined"

// What the storeroom is told of Yew, in the list of wards and on this recall's trail.
fn told_of_yew(recall_id: Str) -> (List<Text>, List<Text>) {
  tab = signed_in("admin").open_tab("/wards")
  warnings = tab.texts(test_tabs.in_row("Yew", css(".badge")))
  tab.visit("/recalls/{recall_id}")
  (warnings, tab.texts(test_tabs.in_row("Yew", css(".last-report"))))
}

test "a ward that has only an invitation doesn't look as if it's just slow" {
  play(() => {
    site = hospital()
    yew = add_ward(site.keeper, "Yew")
    site.keeper.send(Server.stores.add_ward(site.gloves, yew, 5))
    inviting = Server.people.invite("Yara", "yara@example.com", :ward_staff, yew)
    first = checkpoint()
    site.keeper.send(inviting)
    expect told_of_yew(site.gloves) == ([only_invited], [only_invited])
    expect site.keeper.open_tab("/recalls/{site.gloves}").attribute(only_invited, "href")
      == "/people"

    wait(24h * 8)
    expect anonymous()
      .send(Server.reset.set_password(mailed_code("yara", first), "a-password")) fails _
    expect told_of_yew(site.gloves) == ([only_invited], [only_invited])

    (keeper, second) = (signed_in("admin"), checkpoint())
    keeper.send(inviting)
    left_open = keeper.open_tab("/recalls/{site.gloves}")
    anonymous().send(Server.reset.set_password(mailed_code("yara", second), "a-password"))
    expect told_of_yew(site.gloves) == ([], ["No report yet"])
    expect test_tabs.becomes_true(15s, () => not left_open.is_visible(only_invited))
  })
}
