import test_tabs { css }
import server/scenarios { TestClient, anonymous, checkpoint, wait }
import ./account { joined, mailed_code, signed_in }
import ./hospital { Hospital, TestRecall, TestWard, hospital }
import ./main { play }
import ./people { id_of }
import ./reset
import ./stores
import ./transfers

with scenarios, test_tabs

// Returns the new ward's id.
pub fn add_ward(storekeeper: TestClient, name: WardName) -> Text {
  storekeeper.send(Server.wards.add(WardDetails { name }))
}

test "a storekeeper adds wards and edits one, and no two have the same name" {
  play(() => {
    tab = signed_in("admin").open_tab("/wards")
    expect tab.is_visible("There are no wards yet.")
    for name in ["Oak", "Ash", " oak"] {
      tab.type("Name", name)
      tab.click("Add ward")
    }

    expect tab.is_visible("There's already a ward with that name.")
    tab.click("Edit Oak")
    tab.type("Ward's name", "ASH")
    tab.click("Save")
    expect tab.has_text(css("dialog"), "There's already a ward with that name.")
    tab.type("Ward's name", "OAK")
    tab.type("Ward's phone", "4412")
    tab.click("Save")
    expect tab.texts(css("main li > div")) == ["Ash", "OAK 4412"]
    expect tab.texts(css(".badge")) == ["Nobody on it yet", "Nobody on it yet"]
  })
}

test "a ward's new name takes the place of its old one in transfers, questions and the history" {
  play(() => {
    Hospital { keeper, oak, ash, elm, gloves } = hospital()
    elm.nurse.send(Server.transfers.answer(gloves.pass(oak, elm, 3), 3))
    _ = gloves.find(ash, :used, 1, oak)
    renaming = Edit.of(WardDetails { name: "Oak" }, WardDetails { name: "Acorn" })
    _ = keeper.send(Server.wards.update(oak.id, renaming))

    erins = gloves.page_of(elm.nurse)
    expect erins.is_visible("Acorn → Elm: 3 units") and erins.is_visible("3 received from Acorn")
    expect gloves.page_of(ash.nurse).screen().contains("Acorn was asked about 1.")
    storeroom = gloves.page_of(keeper)
    expect storeroom.texts(css(".trail h3")) == ["Acorn", "Ash", "Elm"]
    expect not storeroom.screen().contains("Oak")
  })
}

test "a no-break space doesn't make a ward's name a new one" {
  play(() => {
    admin = signed_in("admin")
    _ = add_ward(admin, "Ward 7")
    expect admin.send(Server.wards.add(WardDetails { name: "Ward\u{a0}7" })) fails e
      and e.message == "There's already a ward with that name."
  })
}

test "someone who has only just joined can't list the wards, or add one" {
  play(() => {
    (_, ann) = (add_ward(signed_in("admin"), "Ash"), joined("ann"))
    expect ann.send(Server.wards.list()).is_empty()
    expect ann.send(Server.wards.staffing()).is_empty()
    expect ann.send(Server.wards.add(WardDetails { name: "Oak" })) fails e and e.kind is :forbidden
  })
}

// ## Whether anyone can report

const only_invited = "Invited, but nobody has joined"

// What the storeroom is told of Yew, in the list of wards and on this recall's trail.
fn told_of_yew(recall: TestRecall) -> (List<Text>, List<Text>) {
  tab = signed_in("admin").open_tab("/wards")
  warnings = tab.texts(test_tabs.in_row("Yew", css(".badge")))
  tab.visit(recall.path())
  (warnings, tab.texts(test_tabs.in_row("Yew", css(".last-report"))))
}

test "a ward that has only an invitation doesn't look as if it's just slow" {
  play(() => {
    site = hospital()
    yew = add_ward(site.keeper, "Yew")
    site.keeper.send(Server.stores.add_ward(site.gloves.id, yew, 5))
    inviting = Server.people.invite("Yara", "yara@example.com", :ward_staff, yew)
    first = checkpoint()
    site.keeper.send(inviting)
    expect told_of_yew(site.gloves) == ([only_invited], [only_invited])
    expect site.gloves.page_of(site.keeper).attribute(only_invited, "href") == "/people"

    wait(24h * 8)
    expect anonymous()
      .send(Server.reset.set_password(mailed_code("yara", first), "a-password")) fails _
    expect told_of_yew(site.gloves) == ([only_invited], [only_invited])

    (keeper, second) = (signed_in("admin"), checkpoint())
    keeper.send(inviting)
    left_open = site.gloves.page_of(keeper)
    anonymous().send(Server.reset.set_password(mailed_code("yara", second), "a-password"))
    expect told_of_yew(site.gloves) == ([], ["No report yet"])
    expect test_tabs.becomes_true(15s, () => not left_open.is_visible(only_invited))
  })
}

// What can become of someone who is invited to a ward.
type Fate = invited | expired | withdrawn | disabled_unjoined | joined | disabled | promoted | moved

fn invite_to_meet(site: Hospital, ward_id: Text, name: Str, fate: Fate) {
  (keeper, since) = (signed_in("admin"), checkpoint())
  keeper.send(Server.people.invite(name, "{name}@example.com", :ward_staff, ward_id))
  if fate is :joined | :disabled | :promoted | :moved {
    anonymous().send(Server.reset.set_password(mailed_code(name, since), "a-password"))
  }

  id = id_of(keeper, name)
  match fate {
    :invited | :joined => {}
    :expired => wait(24h * 8)
    :withdrawn => keeper.send(Server.people.withdraw(id))
    :disabled | :disabled_unjoined => keeper.send(Server.people.set_disabled(id, true))
    :promoted => keeper.send(Server.people.set_role(id, :storekeeper))
    :moved => _ = keeper.send(Server.people.place(id, Edit.of(some(ward_id), some(site.oak.id))))
  }
}

fn can_report_for(name: Str, ward_id: Str) -> Bool {
  reply = anonymous().post_call(Server.account.sign_in("{name}@example.com", "a-password"))
  reply.status() == 200 and signed_in(name).send(Server.account.me()).ward?.id == ward_id
}

test "the storeroom is warned of a ward exactly when nobody can sign in and report for it" {
  set_time_limit(5m)
  fates = [each(Fate.all), each(Fate.withdrawn, Fate.invited, Fate.joined)]
  has_reported = each(false, true)
  play(() => {
    site = hospital()
    yew = add_ward(site.keeper, "Yew")
    site.keeper.send(Server.stores.add_ward(site.gloves.id, yew, 5))
    if has_reported {
      (nurse, leaver_id) = people.invited("una", ward_id: yew)
      site.gloves.report(TestWard { id: yew, nurse }, :used, 1)
      site.keeper.send(Server.people.set_disabled(leaver_id, true))
    }

    invite_to_meet(site, yew, "yara", fates[0])
    invite_to_meet(site, yew, "yves", fates[1])

    (in_list, on_trail) = told_of_yew(site.gloves)
    if has_reported { expect on_trail[0].starts_with("una reported") }
    rest = on_trail[if has_reported { 1 } else { 0 }..]
    if can_report_for("yara", yew) or can_report_for("yves", yew) {
      expect in_list.is_empty() and rest == if has_reported { [] } else { ["No report yet"] }
    } else if fates.any(it => it is :invited | :expired) {
      expect in_list == [only_invited] and rest == [only_invited]
    } else {
      expect in_list == ["Nobody on it yet"] and rest == ["Nobody is on this ward to report"]
    }
  })
}
