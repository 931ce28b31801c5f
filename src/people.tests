import tasks
import test_tabs { becomes_true, css, open_tab }
import server/scenarios { TestClient, anonymous, checkpoint }
import ./account { join_by_form, mailed_code, signed_in }
import ./main { play }
import ./people
import ./reset
import ./roles { Role }
import ./wards { Staffing, add_ward }

// Returns someone whom the admin has invited, and their account's id.
pub fn invited(
  name: Str,
  role: Role = :ward_staff,
  ward_id: Text? = none,
  shown_name: Text? = none,
) -> (TestClient, Text) {
  (admin, since) = (signed_in("admin"), checkpoint())
  admin.send(Server.people.invite(shown_name else name, "{name}@example.com", role, ward_id))
  anonymous().send(Server.reset.set_password(mailed_code(name, since), "a-password"))
  (signed_in(name), id_of(admin, name))
}

pub fn id_of(staff: TestClient, name: Str) -> Text {
  everyone = staff.send(Server.people.list())
  copy (everyone.first_where(it => it.email == "{name}@example.com") else panic("not listed")).id
}

fn staffing(staff: TestClient) -> List<Staffing> { staff.send(Server.wards.staffing()).values() }

test "an admin invites a storekeeper, demotes them, and disables them" with scenarios, test_tabs {
  play(() => {
    (office, since) = (signed_in("admin").open_tab("/account"), checkpoint())
    office.click("People")
    office.click("Invite someone")
    office.type("Their name", "ann")
    office.type("Their email", "ann@example.com")
    office.type("Their role", "storekeeper")
    office.click("Invite")
    office.click("Invite someone")
    expect (office.value("Their name"), office.value("Their role")) == ("", "ward_staff")
    office.click("Cancel")
    anonymous().send(Server.reset.set_password(mailed_code("ann", since), "a-password"))

    ann = signed_in("ann")
    expect ann.send(Server.people.list()).size == 2
    office.click("Manage ann@example.com")
    office.click("Make ward staff")
    expect ann.send(Server.people.list()) fails e and e.kind is :forbidden
    office.click("Disable account")
    expect ann.send(Server.people.list()) fails e and e.kind is :signed_out
  })
}

test "a newcomer waits until a storekeeper puts them on a ward" with scenarios, test_tabs {
  play(() => {
    (admin, newcomer) = (signed_in("admin"), open_tab("/"))
    (_, oak) = (add_ward(admin, "Ash"), add_ward(admin, "Oak"))
    join_by_form(newcomer, "ann")
    expect newcomer.is_visible("You aren't on a ward yet")

    office = admin.open_tab("/people")
    expect office.is_visible("1 person is waiting to be put on a ward.")
    office.click("Manage ann@example.com")
    office.type("Their ward", oak)
    office.click("Save ward")
    expect office.texts(css("tbody .ward")) == ["Storeroom", "Oak"]
    expect not office.is_visible("1 person is waiting to be put on a ward.")
    expect becomes_true(15s, () => newcomer.texts(css("h1")) == ["Oak"])
  })
}

test "nobody picks their own ward, and a storekeeper is never on one" with scenarios {
  play(() => {
    (admin, (ann, id)) = (signed_in("admin"), invited("ann"))
    placing = Server.people.place(id, Edit.of(none, some(add_ward(admin, "Oak"))))
    expect ann.send(placing) fails e and e.kind is :forbidden
    expect admin.send(Server.people.place(id, Edit.of(none, some("nowhere")))) fails e
      and e.message == "There's no such ward."
    _ = admin.send(placing)
    admin.send(Server.people.set_role(id, :storekeeper))
    expect ann.send(Server.account.me()).ward is none
    expect admin.send(placing) fails e and e.message == "Only ward staff can be put on a ward."
  })
}

test "an invitation doesn't put a storekeeper or a disabled account on a ward" with scenarios {
  play(() => {
    admin = signed_in("admin")
    oak = add_ward(admin, "Oak")
    expect admin.send(Server.people.invite("ann", "ann@example.com", :storekeeper, oak)) fails e
      and e.message == "Only ward staff can be put on a ward."

    as_nurse = Server.people.invite("ann", "ann@example.com", :ward_staff, oak)
    admin.send(as_nurse)
    expect staffing(admin) == [:only_invited]
    admin.send(Server.people.invite("ann", "ann@example.com", :storekeeper))
    expect staffing(admin) == [:nobody]

    id = id_of(admin, "ann")
    admin.send(Server.people.set_disabled(id, true))
    expect admin.post_call(as_nurse).status() == 409
    expect admin.send(Server.people.place(id, Edit.of(none, some(copy oak)))) fails e
      and e.message == "Enable their account first."
    expect staffing(admin) == [:nobody]
  })
}

test "a withdrawn invitation frees its place on the ward" with scenarios {
  play(() => {
    admin = signed_in("admin")
    admin.send(Server.people.invite("ann", "ann@example.com", :ward_staff, add_ward(admin, "Oak")))
    expect staffing(admin) == [:only_invited]
    admin.send(Server.people.withdraw(id_of(admin, "ann")))
    expect staffing(admin) == [:nobody]
  })
}

test "someone who is placed as they're promoted or disabled ends up on no ward" with scenarios {
  is_promoted = each(true, false)
  play(() => {
    (admin, (_, id)) = (signed_in("admin"), invited("ann"))
    placing = Server.people.place(id, Edit.of(none, some(add_ward(admin, "Oak"))))
    leaving = if is_promoted {
      Server.people.set_role(id, :storekeeper)
    } else {
      Server.people.set_disabled(id, true)
    }

    simulate(only: [], () => {
      statuses = tasks.map_index(2, i => match i {
        0 => admin.post_call(placing).status()
        else => admin.post_call(leaving).status()
      })

      expect statuses[0] is 200 | 400 and statuses[1] == 200
      expect staffing(admin) == [:nobody]
    })
  })
}

test "a storekeeper can't give a role, or change their equals or an admin" with scenarios {
  play(() => {
    ((ann, _), _) = (invited("ann", :storekeeper), invited("bo", :storekeeper))
    inviting = Server.people.invite("cy", "cy@example.com", :storekeeper)
    expect ann.send(inviting) fails e and e.kind is :forbidden
    for person in ann.send(Server.people.list()) {
      expect ann.send(Server.people.set_disabled(person.id, true)) fails e and e.kind is :forbidden
    }
  })
}

test "an admin can disable another, even the first, but not themselves" with scenarios {
  play(() => {
    ((ann, ann_id), first) = (invited("ann", :admin), signed_in("admin"))
    ann.send(Server.people.set_disabled(id_of(ann, "admin"), true))
    expect first.send(Server.people.list()) fails e and e.kind is :signed_out
    expect ann.send(Server.people.set_disabled(ann_id, true)) fails e and e.kind is :forbidden
  })
}
