import calls { Edit, Seen }
import time
import server/access_test { Customer }
import server/scenarios { Reply, TestClient, anonymous }
import server/two_worlds
import ../share/counts { Counts }
import ./account { joined, signed_in }
import ./closing
import ./finds
import ./hospital { Hospital, TestWard, hospital, staffed_ward }
import ./main { play }
import ./matching
import ./nil_reports
import ./notices { Issue, Notice }
import ./people { invited }
import ./questions
import ./recalls { Standing }
import ./reports
import ./stores
import ./tally { Pile, UnitsOrZero }
import ./transfers
import ./wards { add_ward }

// This fails if a ward can see or change what's another's, or use what's only for storekeepers. It
// finds each export by itself.
test "each route keeps wards apart" with scenarios {
  set_time_limit(5m)
  access_test.run(play_with_recall, set_up_ward, [
    :shared("/_calls/account/join"),
    :shared("/_calls/reset/*"),
    :shared("/_calls/wards/list"),
    :shared("/_calls/wards/staffing"),
    :shared_input("POST /_calls/account/change_password", "new_password"),  // Any text may be one.
    // It lists every notice. The next test checks that it has no other ward's counts.
    :shared_reply("POST /_calls/recalls/closed"),
  ])
}

// Each of these plays a scene twice, changing only a secret, and fails if any route then sends an
// outsider something different.
test "a ward can't tell what another has used, set aside or returned" with scenarios {
  set_time_limit(5m)
  is_closed = each(false, true)
  two_worlds.run(play, worlds => {
    site = hospital()
    loan = site.pass(site.oak, site.ash, 4)
    site.ash.nurse.send(Server.transfers.answer(loan, 4))
    _ = worlds.secretly(
      owner: site.oak.nurse,
      outsiders: [copy site.ash.nurse, copy site.elm.nurse, anonymous()],
      () => {
        site.report(site.oak, :used, 7)
        site.report(site.oak, :set_aside, 9)
        site.keeper.post_call(Server.stores.confirm_return(site.seen(site.oak), 2))
      },
    )

    // A refusal mustn't say whether a guess at the other ward's figures was right.
    guess = Seen.of(Standing {
      recall_id: site.gloves,
      ward_id: site.oak.id,
      counts: Counts { issued: 20, passed: 4, outstanding: 16 },
      revision: 3,
    })

    for call in [
      Server.reports.add(guess, :used, 1),
      Server.reports.take_back(guess, :used, 1, "A guess"),
      Server.stores.confirm_return(guess, 1),
      Server.stores.take_back_return(guess, 1, "A guess"),
    ] {
      expect site.ash.nurse.send(call) fails e and e.kind is :forbidden
    }

    try_transfer(site, loan)
    if is_closed {
      summary = site.keeper.send(Server.recalls.one(site.gloves)).summary
      site.keeper.send(Server.closing.close(Seen.of(summary), "{summary.counts.used} were used"))
    }
  })
}

test "a ward can't tell what another was issued, or whether it was issued any" with scenarios {
  set_time_limit(5m)
  other_units = each(0, 40)
  two_worlds.run(play, worlds => {
    site = hospital()
    loan = site.pass(site.oak, site.ash, 4)
    _ = worlds.secretly_either(
      owner: site.oak.nurse,
      outsiders: [copy site.ash.nurse, copy site.elm.nurse, anonymous()],
      () => open_masks(site, oak_units: 9),
      () => open_masks(site, oak_units: other_units),
    )

    try_transfer(site, loan)
  })
}

fn open_masks(site: Hospital, oak_units: UnitsOrZero) -> Reply {
  issues = [
    Issue { ward_id: site.oak.id, units: oak_units },
    Issue { ward_id: site.ash.id, units: 5 },
  ]
  site.keeper.post_call(Server.notices.open(Notice { product: "Masks", batch: "M-1" }, issues))
}

test "a ward can't tell that the issue to its lender was corrected" with scenarios {
  set_time_limit(5m)
  two_worlds.run(play, worlds => {
    site = hospital()
    (loan, seen) = (site.pass(site.oak, site.ash, 4), site.seen(site.oak))
    _ = worlds.secretly_either(
      owner: site.oak.nurse,
      outsiders: [copy site.ash.nurse, copy site.elm.nurse],
      () => site.keeper.post_call(Server.stores.correct_issue(seen, 4, "A typo")),
      () => site.keeper.post_call(Server.stores.correct_issue(seen, 30, "A second delivery")),
    )

    try_transfer(site, loan)
  })
}

type Ending = waiting | withdrawn | declined | partly_accepted

// Elm has a transfer with each of the two, so that it's shown their names and some of their lines.
test "a ward can't tell how a transfer between two others was answered" with scenarios {
  set_time_limit(5m)
  ending = each(Ending.all)
  two_worlds.run(play, worlds => {
    site = hospital()
    site.elm.nurse.send(Server.transfers.answer(site.pass(site.oak, site.elm, 3), 3))
    _ = site.pass(site.elm, site.ash, 1)
    loan = site.pass(site.oak, site.ash, 6)
    _ = worlds.secretly_either(
      owner: site.oak.nurse,
      outsiders: [copy site.elm.nurse, anonymous()],
      () => site.ash.nurse.post_call(Server.transfers.answer(loan, 6)),
      () => match ending {
        :waiting => site.ash.nurse.post_call(Server.account.me())
        :withdrawn => site.oak.nurse.post_call(Server.transfers.withdraw(loan))
        :declined => site.ash.nurse.post_call(Server.transfers.answer(loan, 0, "Never came"))
        :partly_accepted => site.ash.nurse.post_call(Server.transfers.answer(loan, 2, "Just two"))
      },
    )

    try_transfer(site, loan)
  })
}

// Elm took no part in the loan, which is from Oak to Ash, and Ash can't withdraw it.
fn try_transfer(site: Hospital, loan: Str) {
  for call in [Server.transfers.withdraw(loan), Server.transfers.answer(loan, 1, "A guess")] {
    expect site.elm.nurse.send(call) fails e and e.kind is :not_found
  }

  expect site.ash.nurse.send(Server.transfers.withdraw(loan)) fails e and e.kind is :forbidden
}

test "a ward can't tell which way two others passed units, or how many" with scenarios {
  set_time_limit(5m)
  two_worlds.run(play, worlds => {
    site = hospital()
    (oak, ash) = (copy site.oak, copy site.ash)
    (from_oak, from_ash) = (site.seen(oak), site.seen(ash))
    _ = worlds.secretly_either(
      owner: site.keeper,
      outsiders: [copy site.elm.nurse, anonymous()],
      () => oak.nurse.post_call(Server.transfers.pass(from_oak, ash.id, 9)),
      () => ash.nurse.post_call(Server.transfers.pass(from_ash, oak.id, 2)),
    )
  })
}

test "naming a lender tells a ward nothing of what that has left" with scenarios {
  set_time_limit(5m)
  two_worlds.run(play, worlds => {
    site = hospital()
    _ = worlds.secretly(
      owner: site.oak.nurse,
      outsiders: [copy site.elm.nurse, anonymous()],
      () => site.oak.nurse.post_call(Server.reports.add(site.seen(site.oak), :used, 19)),
    )

    find = site.find(site.elm, :used, 4, site.oak)
    site.ask(site.elm, find, site.oak)
  })
}

test "a lender's answer tells it nothing of another ward's transfer to the finder" with scenarios {
  set_time_limit(5m)
  two_worlds.run(play, worlds => {
    site = hospital()
    _ = site.find(site.elm, :set_aside, 3, site.oak)
    passing = Server.transfers.pass(site.seen(site.ash), site.elm.id, 2)
    yew = staffed_ward(site.keeper, "Yew", "yara")
    _ = worlds.secretly(
      owner: site.ash.nurse,
      outsiders: [copy site.oak.nurse, copy yew.nurse, anonymous()],
      () => site.ash.nurse.post_call(passing),
    )

    site.answer(site.oak, 3)
    own_find = site.find(site.oak, :used, 1)
    site.oak.nurse.send(Server.finds.withdraw(site.seen(site.oak), own_find, "A slip"))
    site.report(site.oak, :used, 1)
    site.oak.nurse.send(Server.reports.take_back(site.seen(site.oak), :used, 1, "A slip"))
    site.say_none(yew)
    site.take_back_none(yew)
  })
}

// Ash is asked about three either way. Of five, Oak has agreed to two.
test "an asked ward can't tell what was found, who found it or who else was asked" with scenarios {
  set_time_limit(5m)
  two_worlds.run(play, worlds => {
    site = hospital()
    colleague = TestWard { ..site.elm, nurse: invited("eve", ward_id: site.elm.id).0 }
    _ = worlds.secretly_either(
      owner: site.elm.nurse,
      outsiders: [copy site.ash.nurse, anonymous()],
      () => ask_ash_second(site, site.elm, :set_aside, oaks: 2),
      () => ask_ash_second(site, colleague, :used, oaks: 0),
    )

    site.answer(site.ash, 1, "Just one")
  })
}

fn ask_ash_second(site: Hospital, finder: TestWard, pile: Pile, oaks: Int) -> Reply {
  find = site.find(finder, pile, 3 + oaks, site.oak, "Under the sink")
  site.answer(site.oak, oaks, "We lent {oaks}")
  site.keeper.post_call(Server.matching.ask(site.seen(site.elm), find, site.ash.id))
}

test "an asked ward can't tell what became of the find" with scenarios {
  set_time_limit(5m)
  (has_answered, is_withdrawn) = (each(false, true), each(false, true))
  two_worlds.run(play, worlds => {
    site = hospital()
    find = site.find(site.elm, :set_aside, 5, site.oak)
    if has_answered { site.answer(site.oak, 2, "Just two") }
    seen = site.seen(site.elm)
    _ = worlds.secretly_either(
      owner: site.elm.nurse,
      outsiders: [copy site.oak.nurse, anonymous()],
      () => site.keeper.post_call(Server.matching.as_issued(seen, find, 3, "Off the books")),
      () => if is_withdrawn {
        site.elm.nurse.post_call(Server.finds.withdraw(seen, find, "A slip"))
      } else {
        site.keeper.post_call(Server.matching.ask(seen, find, site.ash.id))
      },
    )

    expect site.answer(site.oak, 1, "Late") fails e and e.kind is :invalid
  })
}

test "a ward can't tell what two others have found of each other's" with scenarios {
  set_time_limit(5m)
  two_worlds.run(play, worlds => {
    site = hospital()
    site.report(site.ash, :used, 2)
    own_find = site.find(site.ash, :used, 1)
    yew = staffed_ward(site.keeper, "Yew", "yara")
    _ = worlds.secretly(
      owner: site.elm.nurse,
      outsiders: [copy site.ash.nurse, copy yew.nurse, anonymous()],
      () => {
        _ = site.find(site.elm, :set_aside, 3, site.oak)
        site.oak.nurse.post_call(
          Server.questions.answer(site.seen(site.oak), site.question_to(site.oak), 3)
        )
      },
    )

    site.ash.nurse.send(Server.finds.withdraw(site.seen(site.ash), own_find, "A slip"))
    site.ash.nurse.send(Server.reports.take_back(site.seen(site.ash), :used, 1, "A slip"))
    site.say_none(yew)
    site.take_back_none(yew)
  })
}

type Word = unsaid | said | taken_back

// Yew is empty too, so it goes on to say that it has none, and to take that back.
test "a ward can't tell whether another has said that it has none" with scenarios {
  set_time_limit(5m)
  (other, is_closed) = each((Word.unsaid, false), (Word.unsaid, true), (Word.taken_back, false))
  two_worlds.run(play, worlds => {
    site = hospital()
    yew = staffed_ward(site.keeper, "Yew", "yara")
    (saying, taking_back) = (
      Server.nil_reports.make(site.search(site.elm)),
      Server.nil_reports.take_back(site.seen(site.elm), "A guess"),
    )
    _ = worlds.secretly_either(
      owner: site.elm.nurse,
      outsiders: [copy yew.nurse, copy site.oak.nurse, anonymous()],
      () => give_word(site, :said),
      () => give_word(site, other),
    )

    for call in [saying, taking_back] {
      expect yew.nurse.send(call) fails e and e.kind is :forbidden
    }

    site.say_none(yew)
    site.take_back_none(yew)
    loan = site.pass(site.oak, site.elm, 1)
    for call in [Server.transfers.withdraw(loan), Server.transfers.answer(loan, 1)] {
      expect yew.nurse.send(call) fails e and e.kind is :not_found
    }

    expect site.oak.nurse.send(Server.transfers.answer(loan, 1)) fails e and e.kind is :forbidden
    site.oak.nurse.send(Server.transfers.withdraw(loan))
    if is_closed {
      site.keeper.send(Server.closing.close(Seen.of(site.summary()), "A drill"))
    }
  })
}

fn give_word(site: Hospital, word: Word) -> Reply {
  if word is not :unsaid { site.say_none(site.elm) }
  if word is :taken_back { site.take_back_none(site.elm) }
  site.elm.nurse.post_call(Server.account.me())
}

test "a ward can't tell which account wrote another's line" with scenarios {
  set_time_limit(5m)
  two_worlds.run(play, worlds => {
    site = hospital()
    loan = site.pass(site.oak, site.ash, 4)
    (namesake, _) = invited("second", ward_id: site.oak.id, shown_name: "olga")
    reporting = Server.reports.add(site.seen(site.oak), :used, 2)
    _ = worlds.secretly_either(
      owner: site.keeper,
      outsiders: [copy site.ash.nurse, copy site.elm.nurse, anonymous()],
      () => site.oak.nurse.post_call(reporting),
      () => namesake.post_call(reporting),
    )

    try_transfer(site, loan)
  })
}

test "only a storekeeper can tell the address of someone who has written nothing" with scenarios {
  set_time_limit(5m)
  two_worlds.run(play, worlds => {
    (admin, (bo, _)) = (signed_in("admin"), invited("bo"))
    _ = worlds.secretly_either(
      owner: admin,
      outsiders: [bo, anonymous()],
      () => admin.post_call(Server.people.invite("Ann", "ann@example.com", :ward_staff)),
      () => admin.post_call(Server.people.invite("Ann", "amy@example.com", :ward_staff)),
    )

    opening = Server.notices.open(Notice { product: "Masks", batch: "M-1" }, [])
    for outsider in [copy bo, anonymous()] {
      expect outsider.post_call(opening).status() is 401 | 403
    }
  })
}

// List what a lower role may use after `except`, so that a route that's added later is refused too.
const only_for_admins = """
  /_calls/people/* except /_calls/people/list /_calls/people/invite /_calls/people/withdraw
  /_calls/people/set_disabled /_calls/people/place
  """

// Both wards take part in the same recalls, since that's where their counts could get mixed.
fn play_with_recall(scene: fn()) {
  play(() => {
    admin = signed_in("admin")
    issue = Issue { ward_id: add_ward(admin, "Theatre"), units: 5 }
    for product in ["Gowns", "Gloves"] {
      _ = admin.send(Server.notices.open(Notice { product, batch: "G-1" }, [issue]))
    }

    scene()
  })
}

// This is called for each of two wards, on one server. If the test can't make an export work, it
// prints a line to add here, and a release waits for that.
fn set_up_ward(name: Str) -> Customer {
  (signed_out, admin) = (joined("old-{name}"), signed_in("admin"))
  expect signed_out.post("/_calls/sign_out", "").status() == 204
  ((clerk, _), (leaver, leaver_id)) =
    (invited("clerk-{name}", :storekeeper), invited("left-{name}", :storekeeper))

  // Every ward may read the wards' names, so `name` is kept out of this one's.
  number = admin.send(Server.wards.list()).size
  ward_id = add_ward(admin, "Ward {number}")
  ((nurse, _), (_, newcomer_id)) = (invited(name, ward_id: ward_id), invited("new-{name}"))
  recall_id = copy admin.send(Server.recalls.open())[0].id

  // The list of open recalls has no private text, so each ward gets a number of its own.
  admin.send(Server.stores.add_ward(recall_id, ward_id, 777_000 + number))
  nurse.send(Server.reports.add(standing_of(nurse, recall_id), :set_aside, 3, "found by {name}"))
  nurse.send(
    Server.reports.take_back(standing_of(nurse, recall_id), :set_aside, 1, "{name} slipped")
  )
  across = staffed_ward(admin, "Annex {number}", "across-from-{name}")
  borrow_and_lend(admin, name, nurse, ward_id, recall_id)
  open_and_close(admin, ward_id, number)

  // Each of these only works once, so they come last, when the others can try them first.
  find_and_be_asked(admin, name, TestWard { id: ward_id, nurse }, across, number)
  gloves = Hospital { keeper: admin, oak: across, ash: across, elm: across, gloves: recall_id }
  gloves.say_none(across)
  across.nurse.send(Server.nil_reports.take_back(gloves.seen(across), "{name} missed a shelf"))
  gloves.say_none(across)
  admin.send(Server.stores.confirm_return(standing_of(nurse, recall_id), 2))
  admin.send(Server.stores.take_back_return(standing_of(nurse, recall_id), 1, "miscounted"))
  _ = admin.send(Server.people.place(newcomer_id, Edit.of(none, some(copy ward_id))))

  Customer {
    people: [nurse, across.nurse],
    staff: [copy admin, copy clerk],  // They may see every ward's data.
    staff_only: [
      "/_calls/people/*", "/_calls/notices/*", "/_calls/stores/*", "/_calls/closing/*",
      "/_calls/matching/*", "/_calls/wards/add", "/_calls/wards/update",
    ],
    refused: [(signed_out, "/_calls/account/me"), (clerk, only_for_admins)],
    leavers: [(leaver, admin.new_call(Server.people.set_disabled(leaver_id, true)))],
  }
}

// Leaves transfers to and from a neighbor of this ward's own, both settled and waiting.
fn borrow_and_lend(admin: TestClient, name: Str, nurse: TestClient, ward_id: Str, recall_id: Str) {
  neighbor = staffed_ward(admin, "Ward {admin.send(Server.wards.list()).size}", "next-to-{name}")
  admin.send(Server.stores.add_ward(recall_id, neighbor.id, 4))
  lent = [1, 2].map(units => {
    nurse.send(
      Server.transfers.pass(standing_of(nurse, recall_id), neighbor.id, units, "by {name}")
    )
  })

  borrowed = [1, 2].map(units => {
    neighbor.nurse.send(
      Server.transfers.pass(standing_of(neighbor.nurse, recall_id), ward_id, units)
    )
  })

  nurse.send(Server.transfers.withdraw(lent[0]))
  nurse.send(Server.transfers.answer(borrowed[0], 1))
}

// Leaves finds and questions, both settled and waiting, between this ward and another neighbor.
// This is in the recall of gowns, where no transfer is waiting.
fn find_and_be_asked(
  admin: TestClient,
  name: Str,
  ward: TestWard,
  neighbor: TestWard,
  number: Int,
) {
  id = copy admin.send(Server.recalls.open())[1].id
  admin.send(Server.stores.add_ward(id, ward.id, 888_000 + number))
  site = Hospital { keeper: admin, oak: ward, ash: neighbor, elm: neighbor, gloves: id }
  for units in [1, 2] { _ = site.find(neighbor, :used, units, ward, "for {name}") }
  site.answer(ward, 1, "{name} lent one")
  ids = [3, 4].map(units => site.find(ward, :set_aside, units, none, "seen by {name}"))
  ward.nurse.send(Server.finds.withdraw(site.seen(ward), ids[0], "{name} misread it"))
  site.match_as_issued(ward, ids[1], 1)
  site.ask(ward, ids[1], neighbor)
}

fn open_and_close(admin: TestClient, ward_id: Str, number: Int) {
  issues = [
    Issue { ward_id, units: 3 },
    Issue { ward_id: add_ward(admin, "Clinic {number}"), units: 2 },
  ]
  notice = Notice { product: "Masks", batch: "M-{number}", due: time.Date.parse("2099-01-01") }
  id = admin.send(Server.notices.open(notice, issues))
  admin.send(Server.closing.close(Seen.of(admin.send(Server.recalls.one(id)).summary), "A drill"))
}

fn standing_of(nurse: TestClient, recall_id: Str) -> Seen<Standing> {
  Seen.of(nurse.send(Server.recalls.one(recall_id)).accounts[0].standing)
}
