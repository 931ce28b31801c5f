// Scenes run the real main on a simulated network, disk and clock.
import error
import test_tabs { BrowserTab }
import server/scenarios
import ./account { joined }  // so that stet eval has it
import ./hospital { hospital }

// Starts the server and runs a scene. Put any settings that the server needs here, as in "LIMIT=5".
pub fn play(scene: fn()) {
  play_after(() => {}, scene)
}

// `prepare` runs on the server's disk, just before it starts.
pub fn play_after(prepare: concurrent fn() fails error.Error | settings.Invalid, scene: fn()) {
  given: [Str] = [
    "ADMIN_EMAIL=admin@example.com",
    "ADMIN_PASSWORD=a-password",
    "SMTP={scenarios.mail_relay_address("smtp")}",
    "MAIL_FROM=app@example.com",
    "SITE_URL=https://app.example",
  ]

  scenarios.run(() => {
    prepare()
    main()
  }, settings: given, scene)
}

// Stet puts typing back by itself, unless a field's handler does something that it can't repeat.
test "each form that isn't in a dialog is as it was after a reload or Back"
    with scenarios, test_tabs {
  is_reloaded = each(true, false)
  play(() => {
    site = hospital()
    recall = site.keeper.open_tab("/new-recall")
    recall.click("Urgent: a risk to patients")
    expect_kept(recall, is_reloaded, [("Product", "Masks"), ("Elm", "1200"), ("Oak", "3")])
    expect_kept(site.keeper.open_tab("/wards"), is_reloaded, [("Name", "Birch")])

    report = site.gloves.page_of(site.oak.nurse)
    report.click(test_tabs.role(:radio, "Passed on"))
    expect_kept(report, is_reloaded, [("To which ward", site.elm.id), ("How many", "5")])
  })
}

fn expect_kept(tab: BrowserTab, is_reloaded: Bool, entries: [(Str, Str)]) {
  for (field, text) in entries { tab.type(field, text) }
  shown = tab.screen()
  if is_reloaded {
    tab.reload()
  } else {
    tab.click("Closed")
    tab.back()
  }

  expect tab.screen() == shown
}
