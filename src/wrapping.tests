// Whatever a person typed has to be readable on a narrow screen. These run in Chromium.
import test_tabs { BrowserTab, css }
import server/scenarios { TestClient }
import ./account { signed_in }
import ./hospital {
  Hospital, TestRecall, TestWard, find_by_form, have_none_button, hospital, masks_notice,
  open_recall, staffed_ward,
}
import ./main { play }
import ./notices { Notice }
import ./people { invited }
import ./reports
import ./transfers
import ./wards { WardDetails, add_ward }
import ./matching

with scenarios, test_tabs

test "a long product name can be read on a phone" {
  play(() => {
    site = hospital()
    site.gloves.amend(Notice { product: "Hydrochlorothiazide/Amlodipine/Valsartan", batch: "G-1" })
    tab = site.gloves.page_of(site.oak.nurse)
    tab.resize(390, 800)
    expect not tab.overflows_horizontally(css("html, h1"))
  })
}

test "a find with the longest note is recorded on a phone, and can be read on one" {
  play(() => {
    site = hospital()
    masks = site.open_masks()
    masks.amend(Notice { ..masks_notice, batch: "M-3" })
    elm = masks.page_of(site.elm.nurse)
    elm.resize(390, 800)
    find_by_form(elm, "set aside", 2, "Oak", word(300))
    for person in [copy site.elm.nurse, copy site.oak.nurse, copy site.keeper] {
      tab = person.open_tab("/")
      tab.resize(390, 800)
      expect_fits(tab)
      tab.click("Masks")
      expect tab.has_text(css("main"), word(300))
      expect_fits(tab)
    }
  })
}

test "sixty more wards with the longest names fit on a phone, where a ward says that it has none" {
  set_time_limit(5m)
  play(() => {
    site = hospital()
    _ = staffed_ward(site.keeper, "Yew", "yara")
    for i in 0..60 {
      _ = add_ward(site.keeper, word(38) + "{Char(65 + u8(i / 8))}{Char(65 + u8(i % 8))}")
    }

    (storeroom, elm) = (site.gloves.page_of(site.keeper), site.gloves.page_of(site.elm.nurse))
    for tab in [copy storeroom, copy elm] {
      tab.resize(390, 800)
      expect_fits(tab)
    }

    expect storeroom.texts(css(".yet-to-say h2")) == ["Yet to say (62)"]
    elm.click(have_none_button)
    expect elm.is_visible("Elm has looked, and has none")
    expect_fits(elm)
  })
}

// One word, of the widest letter.
fn word(size: Int) -> Text { "W".repeat(size) }

// An address has room for 64 letters before its @, so that's as long as a test's name can be.
fn wordy_ward(keeper: TestClient, letter: Str) -> TestWard {
  id = keeper.send(Server.wards.add(WardDetails { name: word(39) + letter, phone: word(30) }))
  TestWard { id, nurse: invited("w".repeat(63) + letter, ward_id: id).0 }
}

fn open_wordy_recall(keeper: TestClient, ward: TestWard, letter: Str) -> TestRecall {
  notice = Notice { product: word(100), batch: word(39) + letter, advice: word(1_000) }
  open_recall(keeper, notice, [(ward, 20)])
}

// Every text is one word, as long as it may be, even the name of the gloves. Oak has a transfer in
// each state, and one to answer. It has a find that's partly matched, and a question to answer. Elm
// has said that it has none.
fn wordy_hospital() -> Hospital {
  keeper = signed_in("admin")
  (oak, ash, elm) = (wordy_ward(keeper, "a"), wordy_ward(keeper, "b"), wordy_ward(keeper, "c"))
  yew = keeper.send(Server.wards.add(WardDetails { name: word(40) }))
  keeper.send(Server.people.invite(word(100), "yara@example.com", :ward_staff, yew))
  open_wordy_recall(keeper, oak, "a").close(word(300))

  site = Hospital { keeper, oak, ash, elm, gloves: open_wordy_recall(keeper, oak, "b") }
  site.gloves.say_none(elm)
  oak.nurse.send(Server.reports.add(site.gloves.seen(oak), :set_aside, 2, word(300)))
  pass = Server.transfers.pass(site.gloves.seen(oak), ash.id, 5, word(300))
  ash.nurse.send(Server.transfers.answer(oak.nurse.send(pass), 4, word(300)))
  find = site.gloves.find(oak, :used, 3, ash, word(300))
  site.gloves.answer(ash, 0, word(300))
  keeper.send(Server.matching.as_issued(site.gloves.seen(oak), find, 1, word(300)))
  _ = oak.nurse.send(Server.transfers.pass(site.gloves.seen(oak), elm.id, 1, word(300)))
  _ = ash.nurse.send(Server.transfers.pass(site.gloves.seen(ash), oak.id, 1, word(300)))
  site.gloves.ask(oak, find, elm)
  _ = site.gloves.find(ash, :set_aside, 7, oak, word(300))
  site
}

// The page, and each kind of element that holds text. Fields and tables scroll by themselves.
const must_fit = "html, nav, dialog, :is(h1, h2, h3, p, li, small, label, .card):not(.sr-only)"

fn expect_fits(tab: BrowserTab) { expect not tab.overflows_horizontally(css(must_fit)) }

fn expect_dialog_fits(tab: BrowserTab, button: Str) {
  tab.click(button)
  expect tab.count(css("dialog")) == 1
  expect_fits(tab)
  tab.press("escape")
}

test "the longest texts fit on each of a ward's screens" {
  set_time_limit(5m)
  width = each(390, 800, 1280)
  play(() => {
    site = wordy_hospital()
    tab = site.oak.nurse.open_tab("/")
    tab.resize(width, 800)
    for path in ["/", "/closed", "/account", site.gloves.path()] {
      tab.visit(path)
      expect_fits(tab)
    }

    expect tab.texts(css("h1")) == [word(100)]
    expect not tab.bounding_box("Your account").overlaps(tab.bounding_box(css("main")))
    tab.click(test_tabs.role(:radio, "Passed on"))
    expect_fits(tab)
    expect_dialog_fits(tab, "Dispute 1 from {word(39)}b")
    for button in ["Record a find", "Withdraw 2 found", "Not all 7 found by {word(39)}b"] {
      expect_dialog_fits(tab, button)
    }
  })
}

test "the longest texts fit on the screens of a ward that has none" {
  set_time_limit(5m)
  width = each(390, 800, 1280)
  play(() => {
    site = wordy_hospital()
    tab = site.elm.nurse.open_tab("/")
    tab.resize(width, 800)
    for path in ["/", site.gloves.path()] {
      tab.visit(path)
      expect tab.count(css(".said-by")) == 1
      expect_fits(tab)
    }

    expect_dialog_fits(tab, "Take that back")
    tab.click("Take that back")
    expect tab.bounding_box(css("dialog")).x > 0.0
  })
}

test "the longest texts fit on each of the storeroom's screens" {
  set_time_limit(5m)
  width = each(390, 800, 1280)
  play(() => {
    site = wordy_hospital()
    oak: Text = "{word(39)}a"
    tab = site.keeper.open_tab("/")
    tab.resize(width, 800)
    screens: List<(Text, List<Text>)> = [
      ("/", []),
      ("/closed", []),
      ("/new-recall", []),
      ("/wards", ["Edit {oak}"]),
      (
        "/people",
        ["Invite someone", "Manage yara@example.com", "Manage {"w".repeat(63)}a@example.com"],
      ),
      ("{site.gloves.path()}/wards/{site.oak.id}", ["Correct what was issued"]),
      (
        site.gloves.path(),
        [
          "Edit notice",
          "Add a ward",
          "Confirm return from {oak}",
          "Ask about 2 found by {oak}",
          "Match 2 as issued to {oak}",
        ],
      ),
    ]

    for (path, buttons) in screens {
      tab.visit(path)
      expect_fits(tab)
      for button in buttons { expect_dialog_fits(tab, button) }
    }

    expect tab.texts(css("h1")) == [word(100)]

    // Oak's 14 isn't broken in two to make room for its name, so it's as high as Ash's 4.
    expect tab.texts(css(".trail .headline")) == ["14", "4", "0"]
    figures = tab.bounding_boxes(css(".trail .headline"))
    expect figures[0].height == figures[1].height
  })
}
