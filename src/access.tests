import calls { Edit, Seen }
import time
import server/access_test { Customer }
import server/scenarios { Reply, TestClient, anonymous }
import server/two_worlds
import ../share/counts { Counts }
import ./account { joined, signed_in }
import ./finds
import ./hospital { Hospital, TestRecall, TestWard, hospital, masks_notice, opening, staffed_ward }
import ./main { play }
import ./matching
import ./nil_reports
import ./notices { Issue, Notice }
import ./people { invited }
import ./questions
import ./recalls { Standing }
import ./reports
import ./stores
import ./tally { Pile }
import ./transfers
import ./wards { add_ward }

// This fails if a ward can see or change what's another's, or use what's only for storekeepers. It
// finds each export by itself.
test "each route keeps wards apart" with scenarios {
  set_time_limit(5m)
  access_test.run(play_with_recall, set_up_ward, [
    :shared("/_calls/account/join"),
    :shared("/_calls/reset/*"),
    :shared("/_calls/wards/list"),
    :shared("/_calls/wards/staffing"),
    :shared_input("POST /_calls/account/change_password", "new_password"),  // Any text may be one.
    // It lists every notice. The next test checks that it has no other ward's counts.
    :shared_reply("POST /_calls/recalls/closed"),
  ])
}

// Each of these plays a scene twice, changing only a secret, and fails if any route then sends an
// outsider something different.
test "a ward can't tell what another has used, set aside or returned" with scenarios {
  set_time_limit(5m)
  is_closed = each(false, true)
  two_worlds.run(play, worlds => {
    site = hospital()
    loan = site.gloves.pass(site.oak, site.ash, 4)
    site.ash.nurse.send(Server.transfers.answer(loan, 4))
    _ = worlds.secretly(
      owner: site.oak.nurse,
      outsiders: [copy site.ash.nurse, copy site.elm.nurse, anonymous()],
      () => {
        site.gloves.report(site.oak, :used, 7)
        site.gloves.report(site.oak, :set_aside, 9)
        site.keeper.post_call(Server.stores.confirm_return(site.gloves.seen(site.oak), 2))
      },
    )

    // A refusal mustn't say whether a guess at the other ward's figures was right.
    guess = Seen.of(Standing {
      recall_id: site.gloves.id,
      ward_id: site.oak.id,
      counts: Counts { issued: 20, passed: 4, outstanding: 16 },
      revision: 3,
    })

    for call in [
      Server.reports.add(guess, :used, 1),
      Server.reports.take_back(guess, :used, 1, "A guess"),
      Server.stores.confirm_return(guess, 1),
      Server.stores.take_back_return(guess, 1, "A guess"),
    ] {
      expect site.ash.nurse.send(call) fails e and e.kind is :forbidden
    }

    try_transfer(site, loan)
    if is_closed {
      site.gloves.close("{site.gloves.summary().counts.used} were used")
    }
  })
}

test "a ward can't tell what another was issued, or whether it was issued any" with scenarios {
  set_time_limit(5m)
  other_units = each(0, 40)
  two_worlds.run(play, worlds => {
    site = hospital()
    loan = site.gloves.pass(site.oak, site.ash, 4)
    _ = worlds.secretly_either(
      owner: site.oak.nurse,
      outsiders: [copy site.ash.nurse, copy site.elm.nurse, anonymous()],
      () => site.keeper.post_call(opening(masks_notice, [(site.oak, 9), (site.ash, 5)])),
      () => site.keeper.post_call(opening(masks_notice, [(site.oak, other_units), (site.ash, 5)])),
    )

    try_transfer(site, loan)
  })
}

test "a ward can't tell that the issue to its lender was corrected" with scenarios {
  set_time_limit(5m)
  two_worlds.run(play, worlds => {
    site = hospital()
    (loan, seen) = (site.gloves.pass(site.oak, site.ash, 4), site.gloves.seen(site.oak))
    _ = worlds.secretly_either(
      owner: site.oak.nurse,
      outsiders: [copy site.ash.nurse, copy site.elm.nurse],
      () => site.keeper.post_call(Server.stores.correct_issue(seen, 4, "A typo")),
      () => site.keeper.post_call(Server.stores.correct_issue(seen, 30, "A second delivery")),
    )

    try_transfer(site, loan)
  })
}

type Ending = waiting | withdrawn | declined | partly_accepted

// Elm has a transfer with each of the two, so that it's shown their names and some of their lines.
test "a ward can't tell how a transfer between two others was answered" with scenarios {
  set_time_limit(5m)
  ending = each(Ending.all)
  two_worlds.run(play, worlds => {
    site = hospital()
    site.elm.nurse.send(Server.transfers.answer(site.gloves.pass(site.oak, site.elm, 3), 3))
    _ = site.gloves.pass(site.elm, site.ash, 1)
    loan = site.gloves.pass(site.oak, site.ash, 6)
    _ = worlds.secretly_either(
      owner: site.oak.nurse,
      outsiders: [copy site.elm.nurse, anonymous()],
      () => site.ash.nurse.post_call(Server.transfers.answer(loan, 6)),
      () => match ending {
        :waiting => site.ash.nurse.post_call(Server.account.me())
        :withdrawn => site.oak.nurse.post_call(Server.transfers.withdraw(loan))
        :declined => site.ash.nurse.post_call(Server.transfers.answer(loan, 0, "Never came"))
        :partly_accepted => site.ash.nurse.post_call(Server.transfers.answer(loan, 2, "Just two"))
      },
    )

    try_transfer(site, loan)
  })
}

// Elm took no part in the loan, which is from Oak to Ash, and Ash can't withdraw it.
fn try_transfer(site: Hospital, loan: Str) {
  for call in [Server.transfers.withdraw(loan), Server.transfers.answer(loan, 1, "A guess")] {
    expect site.elm.nurse.send(call) fails e and e.kind is :not_found
  }

  expect site.ash.nurse.send(Server.transfers.withdraw(loan)) fails e and e.kind is :forbidden
}

test "a ward can't tell which way two others passed units, or how many" with scenarios {
  set_time_limit(5m)
  two_worlds.run(play, worlds => {
    site = hospital()
    (oak, ash) = (copy site.oak, copy site.ash)
    (from_oak, from_ash) = (site.gloves.seen(oak), site.gloves.seen(ash))
    _ = worlds.secretly_either(
      owner: site.keeper,
      outsiders: [copy site.elm.nurse, anonymous()],
      () => oak.nurse.post_call(Server.transfers.pass(from_oak, ash.id, 9)),
      () => ash.nurse.post_call(Server.transfers.pass(from_ash, oak.id, 2)),
    )
  })
}

test "naming a lender tells a ward nothing of what that has left" with scenarios {
  set_time_limit(5m)
  two_worlds.run(play, worlds => {
    site = hospital()
    _ = worlds.secretly(
      owner: site.oak.nurse,
      outsiders: [copy site.elm.nurse, anonymous()],
      () => site.oak.nurse.post_call(Server.reports.add(site.gloves.seen(site.oak), :used, 19)),
    )

    find = site.gloves.find(site.elm, :used, 4, site.oak)
    site.gloves.ask(site.elm, find, site.oak)
  })
}

test "a lender's answer tells it nothing of another ward's transfer to the finder" with scenarios {
  set_time_limit(5m)
  two_worlds.run(play, worlds => {
    site = hospital()
    _ = site.gloves.find(site.elm, :set_aside, 3, site.oak)
    passing = Server.transfers.pass(site.gloves.seen(site.ash), site.elm.id, 2)
    yew = staffed_ward(site.keeper, "Yew", "yara")
    _ = worlds.secretly(
      owner: site.ash.nurse,
      outsiders: [copy site.oak.nurse, copy yew.nurse, anonymous()],
      () => site.ash.nurse.post_call(passing),
    )

    site.gloves.answer(site.oak, 3)
    own_find = site.gloves.find(site.oak, :used, 1)
    site.oak.nurse.send(Server.finds.withdraw(site.gloves.seen(site.oak), own_find, "A slip"))
    site.gloves.report(site.oak, :used, 1)
    site.oak.nurse.send(Server.reports.take_back(site.gloves.seen(site.oak), :used, 1, "A slip"))
    site.gloves.say_none(yew)
    site.gloves.take_back_none(yew)
  })
}

// Ash is asked about three either way. Of five, Oak has agreed to two.
test "an asked ward can't tell what was found, who found it or who else was asked" with scenarios {
  set_time_limit(5m)
  two_worlds.run(play, worlds => {
    site = hospital()
    colleague = site.elm.colleague("eve")
    _ = worlds.secretly_either(
      owner: site.elm.nurse,
      outsiders: [copy site.ash.nurse, anonymous()],
      () => ask_ash_second(site, site.elm, :set_aside, oaks: 2),
      () => ask_ash_second(site, colleague, :used, oaks: 0),
    )

    site.gloves.answer(site.ash, 1, "Just one")
  })
}

fn ask_ash_second(site: Hospital, finder: TestWard, pile: Pile, oaks: Int) -> Reply {
  find = site.gloves.find(finder, pile, 3 + oaks, site.oak, "Under the sink")
  site.gloves.answer(site.oak, oaks, "We lent {oaks}")
  site.keeper.post_call(Server.matching.ask(site.gloves.seen(site.elm), find, site.ash.id))
}

test "an asked ward can't tell what became of the find" with scenarios {
  set_time_limit(5m)
  (has_answered, is_withdrawn) = (each(false, true), each(false, true))
  two_worlds.run(play, worlds => {
    site = hospital()
    find = site.gloves.find(site.elm, :set_aside, 5, site.oak)
    if has_answered { site.gloves.answer(site.oak, 2, "Just two") }
    seen = site.gloves.seen(site.elm)
    _ = worlds.secretly_either(
      owner: site.elm.nurse,
      outsiders: [copy site.oak.nurse, anonymous()],
      () => site.keeper.post_call(Server.matching.as_issued(seen, find, 3, "Off the books")),
      () => if is_withdrawn {
        site.elm.nurse.post_call(Server.finds.withdraw(seen, find, "A slip"))
      } else {
        site.keeper.post_call(Server.matching.ask(seen, find, site.ash.id))
      },
    )

    expect site.gloves.answer(site.oak, 1, "Late") fails e and e.kind is :invalid
  })
}

test "a ward can't tell what two others have found of each other's" with scenarios {
  set_time_limit(5m)
  two_worlds.run(play, worlds => {
    site = hospital()
    site.gloves.report(site.ash, :used, 2)
    own_find = site.gloves.find(site.ash, :used, 1)
    yew = staffed_ward(site.keeper, "Yew", "yara")
    _ = worlds.secretly(
      owner: site.elm.nurse,
      outsiders: [copy site.ash.nurse, copy yew.nurse, anonymous()],
      () => {
        _ = site.gloves.find(site.elm, :set_aside, 3, site.oak)
        site.oak.nurse.post_call(
          Server.questions.answer(site.gloves.seen(site.oak), site.gloves.question_to(site.oak), 3)
        )
      },
    )

    site.ash.nurse.send(Server.finds.withdraw(site.gloves.seen(site.ash), own_find, "A slip"))
    site.ash.nurse.send(Server.reports.take_back(site.gloves.seen(site.ash), :used, 1, "A slip"))
    site.gloves.say_none(yew)
    site.gloves.take_back_none(yew)
  })
}

type NilState = unsaid | said | taken_back

// Yew is empty too, so it goes on to say that it has none, and to take that back.
test "a ward can't tell whether another has said that it has none" with scenarios {
  set_time_limit(5m)
  (other, is_closed) =
    each((NilState.unsaid, false), (NilState.unsaid, true), (NilState.taken_back, false))
  two_worlds.run(play, worlds => {
    site = hospital()
    yew = staffed_ward(site.keeper, "Yew", "yara")
    (saying, taking_back) = (
      Server.nil_reports.make(site.gloves.search(site.elm)),
      Server.nil_reports.take_back(site.gloves.seen(site.elm), "A guess"),
    )
    _ = worlds.secretly_either(
      owner: site.elm.nurse,
      outsiders: [copy yew.nurse, copy site.oak.nurse, anonymous()],
      () => bring_elm_to(site, :said),
      () => bring_elm_to(site, other),
    )

    for call in [saying, taking_back] {
      expect yew.nurse.send(call) fails e and e.kind is :forbidden
    }

    site.gloves.say_none(yew)
    site.gloves.take_back_none(yew)
    loan = site.gloves.pass(site.oak, site.elm, 1)
    for call in [Server.transfers.withdraw(loan), Server.transfers.answer(loan, 1)] {
      expect yew.nurse.send(call) fails e and e.kind is :not_found
    }

    expect site.oak.nurse.send(Server.transfers.answer(loan, 1)) fails e and e.kind is :forbidden
    site.oak.nurse.send(Server.transfers.withdraw(loan))
    if is_closed { site.gloves.close("A drill") }
  })
}

fn bring_elm_to(site: Hospital, nil_state: NilState) -> Reply {
  if nil_state is not :unsaid { site.gloves.say_none(site.elm) }
  if nil_state is :taken_back { site.gloves.take_back_none(site.elm) }
  site.elm.nurse.post_call(Server.account.me())
}

test "a ward can't tell which account wrote another's line" with scenarios {
  set_time_limit(5m)
  two_worlds.run(play, worlds => {
    site = hospital()
    loan = site.gloves.pass(site.oak, site.ash, 4)
    namesake = site.oak.colleague("second", shown_name: "olga").nurse
    reporting = Server.reports.add(site.gloves.seen(site.oak), :used, 2)
    _ = worlds.secretly_either(
      owner: site.keeper,
      outsiders: [copy site.ash.nurse, copy site.elm.nurse, anonymous()],
      () => site.oak.nurse.post_call(reporting),
      () => namesake.post_call(reporting),
    )

    try_transfer(site, loan)
  })
}

test "only a storekeeper can tell the address of someone who has written nothing" with scenarios {
  set_time_limit(5m)
  two_worlds.run(play, worlds => {
    (admin, (bo, _)) = (signed_in("admin"), invited("bo"))
    _ = worlds.secretly_either(
      owner: admin,
      outsiders: [bo, anonymous()],
      () => admin.post_call(Server.people.invite("Ann", "ann@example.com", :ward_staff)),
      () => admin.post_call(Server.people.invite("Ann", "amy@example.com", :ward_staff)),
    )

    for outsider in [copy bo, anonymous()] {
      expect outsider.post_call(opening(masks_notice, [])).status() is 401 | 403
    }
  })
}

// List what a lower role may use after `except`, so that a route that's added later is refused too.
const only_for_admins = """
  /_calls/people/* except /_calls/people/list /_calls/people/invite /_calls/people/withdraw
  /_calls/people/set_disabled /_calls/people/place
  """

// Both wards take part in the same recalls, since that's where their counts could get mixed.
fn play_with_recall(scene: fn()) {
  play(() => {
    admin = signed_in("admin")
    issue = Issue { ward_id: add_ward(admin, "Theatre"), units: 5 }
    for product in ["Gowns", "Gloves"] {
      _ = admin.send(Server.notices.open(Notice { product, batch: "G-1" }, [issue]))
    }

    scene()
  })
}

// This is called for each of two wards, on one server. If the test can't make an export work, it
// prints a line to add here, and a release waits for that.
fn set_up_ward(name: Str) -> Customer {
  (signed_out, admin) = (joined("old-{name}"), signed_in("admin"))
  expect signed_out.post("/_calls/sign_out", "").status() == 204
  ((clerk, _), (leaver, leaver_id)) =
    (invited("clerk-{name}", :storekeeper), invited("left-{name}", :storekeeper))

  // Every ward may read the wards' names, so `name` is kept out of this one's.
  number = admin.send(Server.wards.list()).size
  ward_id = add_ward(admin, "Ward {number}")
  ((nurse, _), (_, newcomer_id)) = (invited(name, ward_id: ward_id), invited("new-{name}"))
  ward = TestWard { id: ward_id, nurse }
  open = admin.send(Server.recalls.open()).map(it => TestRecall { id: it.id, keeper: admin })
  (newest, older) = (open[0], open[1])

  // The list of open recalls has no private text, so each ward gets a number of its own.
  admin.send(Server.stores.add_ward(newest.id, ward_id, 777_000 + number))
  nurse.send(Server.reports.add(newest.seen(ward), :set_aside, 3, "found by {name}"))
  nurse.send(Server.reports.take_back(newest.seen(ward), :set_aside, 1, "{name} slipped"))
  across = staffed_ward(admin, "Annex {number}", "across-from-{name}")
  borrow_and_lend(newest, name, ward)
  open_and_close(admin, ward_id, number)

  // Each of these only works once, so they come last, when the others can try them first. No
  // transfer is waiting in the older recall, which would hold up a find.
  admin.send(Server.stores.add_ward(older.id, ward_id, 888_000 + number))
  find_and_be_asked(older, name, ward, across)
  newest.say_none(across)
  across.nurse.send(Server.nil_reports.take_back(newest.seen(across), "{name} missed a shelf"))
  newest.say_none(across)
  admin.send(Server.stores.confirm_return(newest.seen(ward), 2))
  admin.send(Server.stores.take_back_return(newest.seen(ward), 1, "miscounted"))
  _ = admin.send(Server.people.place(newcomer_id, Edit.of(none, some(copy ward_id))))

  Customer {
    people: [nurse, across.nurse],
    staff: [copy admin, copy clerk],  // They may see every ward's data.
    staff_only: [
      "/_calls/people/*", "/_calls/notices/*", "/_calls/stores/*", "/_calls/closing/*",
      "/_calls/matching/*", "/_calls/wards/add", "/_calls/wards/update",
    ],
    refused: [(signed_out, "/_calls/account/me"), (clerk, only_for_admins)],
    leavers: [(leaver, admin.new_call(Server.people.set_disabled(leaver_id, true)))],
  }
}

// Leaves transfers to and from a neighbor of this ward's own, both settled and waiting.
fn borrow_and_lend(recall: TestRecall, name: Str, ward: TestWard) {
  admin = recall.keeper
  neighbor = staffed_ward(admin, "Ward {admin.send(Server.wards.list()).size}", "next-to-{name}")
  admin.send(Server.stores.add_ward(recall.id, neighbor.id, 4))
  lent = [1, 2].map(units => {
    ward.nurse.send(Server.transfers.pass(recall.seen(ward), neighbor.id, units, "by {name}"))
  })

  borrowed = [1, 2].map(units => recall.pass(neighbor, ward, units))
  ward.nurse.send(Server.transfers.withdraw(lent[0]))
  ward.nurse.send(Server.transfers.answer(borrowed[0], 1))
}

// Leaves finds and questions, both settled and waiting, between this ward and another neighbor.
fn find_and_be_asked(recall: TestRecall, name: Str, ward: TestWard, neighbor: TestWard) {
  for units in [1, 2] { _ = recall.find(neighbor, :used, units, ward, "for {name}") }
  recall.answer(ward, 1, "{name} lent one")
  ids = [3, 4].map(units => recall.find(ward, :set_aside, units, none, "seen by {name}"))
  ward.nurse.send(Server.finds.withdraw(recall.seen(ward), ids[0], "{name} misread it"))
  recall.match_as_issued(ward, ids[1], 1)
  recall.ask(ward, ids[1], neighbor)
}

fn open_and_close(admin: TestClient, ward_id: Str, number: Int) {
  issues = [
    Issue { ward_id, units: 3 },
    Issue { ward_id: add_ward(admin, "Clinic {number}"), units: 2 },
  ]
  notice = Notice { product: "Masks", batch: "M-{number}", due: time.Date.parse("2099-01-01") }
  TestRecall { id: admin.send(Server.notices.open(notice, issues)), keeper: admin }.close("A drill")
}
