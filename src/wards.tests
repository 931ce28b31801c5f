import test_tabs { css }
import server/scenarios { TestClient }
import ./account { joined, signed_in }
import ./main { play }

with scenarios, test_tabs

// Returns the new ward's id.
pub fn add_ward(storekeeper: TestClient, name: WardName) -> Text {
  storekeeper.send(Server.wards.add(Details { name }))
}

test "a storekeeper adds wards and edits one, and no two have the same name" {
  play(() => {
    tab = signed_in("admin").open_tab("/wards")
    expect tab.is_visible("There are no wards yet.")
    for name in ["Oak", "Ash", " oak"] {
      tab.type("Name", name)
      tab.click("Add ward")
    }

    expect tab.is_visible("There's already a ward with that name.")
    tab.click("Edit Oak")
    tab.type("Ward's name", "ASH")
    tab.click("Save")
    expect tab.has_text(css("dialog"), "There's already a ward with that name.")
    tab.type("Ward's name", "OAK")
    tab.type("Ward's phone", "4412")
    tab.click("Save")
    expect tab.texts(css("main li > div")) == ["Ash", "OAK 4412"]
    expect tab.texts(css(".badge")) == ["Nobody on it yet", "Nobody on it yet"]
  })
}

test "a no-break space doesn't make a ward's name a new one" {
  play(() => {
    admin = signed_in("admin")
    _ = add_ward(admin, "Ward 7")
    expect admin.send(Server.wards.add(Details { name: "Ward\u{a0}7" })) fails e
      and e.message == "There's already a ward with that name."
  })
}

test "someone who has only just joined can't list the wards, or add one" {
  play(() => {
    (_, ann) = (add_ward(signed_in("admin"), "Ash"), joined("ann"))
    expect ann.send(Server.wards.list()).is_empty()
    expect ann.send(Server.wards.add(Details { name: "Oak" })) fails e and e.kind is :forbidden
  })
}
