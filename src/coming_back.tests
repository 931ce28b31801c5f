// Someone begins an entry, and comes back to it later.
import test_tabs { BrowserTab, css, role, wait }
import server/scenarios { TestClient }
import ../share/counts { Counts }
import ./account { sign_in_by_form, signed_in }
import ./hospital {
  Hospital, TestRecall, TestWard, find_by_form, have_none_button, hospital, out_of_date,
  report_by_form, staffed_ward,
}
import ./main { play }
import ./notices { Notice }
import ./people { invited }
import ./stores
import ./finds
import ./reports

with scenarios, test_tabs

const new_batch = Notice { product: "Gloves", batch: "G-2" }
const new_product = Notice { product: "Syringes", batch: "G-1" }

type Absence = stays | hidden | back | link | reload | closed_tab | new_session

// `name` is the person whose tab this is. Returns the tab that they come back to.
fn while_away(tab: BrowserTab, name: Str, absence: Absence, meanwhile: fn()) -> BrowserTab {
  path = tab.address()
  match absence {
    :stays | :reload => {}
    :hidden => tab.hide()
    :back | :link if tab.count(css("dialog")) > 0 => tab.visit("/")
    :back | :link => tab.click("Open recalls")
    :closed_tab => tab.close()
    :new_session => {
      tab.press("shift")  // A page that nobody has touched may be loaded afresh instead.
      end_session(name)
    }
  }

  wait(15s)
  meanwhile()
  wait(15s)
  match absence {
    :stays => {}
    :hidden => tab.show()
    :back => tab.back()
    :link => tab.click(css("h2 a"))
    :reload => tab.reload()
    :closed_tab => return test_tabs.open_tab(path, browser: name)
    :new_session => sign_in_by_form(tab, name, "b-password")
  }

  wait(2s)
  tab
}

fn end_session(name: Str) {
  signed_in(name).send(Server.account.change_password("a-password", "b-password"))
}

// ## A half-typed report

fn begin_report(site: Hospital, fate: Str) -> BrowserTab {
  tab = site.gloves.page_of(site.oak.nurse)
  tab.click(role(:radio, fate))
  if fate == "Passed on" { tab.type("To which ward", "Elm") }
  tab.type("How many", "5")
  tab
}

fn expect_stopped_or_gone(tab: BrowserTab) {
  if tab.value("How many") == "" { return }
  tab.click("Record")
  expect tab.screen().contains(out_of_date)
}

test "a report that Olga comes back to isn't saved if Ona has reported the same boxes" {
  (absence, is_passing) = (each(Absence.all), each(false, true))
  play(() => {
    site = hospital()
    ona = site.oak.colleague("ona")
    begun = begin_report(site, if is_passing { "Passed on" } else { "Set aside" })
    tab = while_away(begun, "olga", absence, () => {
      if is_passing {
        _ = site.gloves.pass(ona, site.elm, 5)
      } else {
        site.gloves.report(ona, :set_aside, 5)
      }
    })

    expect_stopped_or_gone(tab)
    expect site.gloves.counts_for(ona.nurse)
      == if is_passing {
        Counts { issued: 20, outstanding: 20, offered: 5 }
      } else {
        Counts { issued: 20, set_aside: 5, outstanding: 15 }
      }
  })
}

test "a report that Olga comes back to isn't saved if the batch has been corrected" {
  absence = each(Absence.all)
  play(() => {
    site = hospital()
    begun = begin_report(site, "Set aside")
    tab = while_away(begun, "olga", absence, () => site.gloves.amend(new_batch))

    expect_stopped_or_gone(tab)
    expect site.gloves.counts_for(site.keeper) == Counts { issued: 32, outstanding: 32 }
  })
}

test "a report that Olga comes back to is there, and one press saves it, if nothing has changed" {
  absence = each(Absence.all)
  play(() => {
    site = hospital()
    begun = begin_report(site, "Set aside")
    tab = while_away(begun, "olga", absence, () => site.gloves.report(site.ash, :used, 1))
    tab.click("Record")
    expect site.gloves.counts_for(site.keeper).set_aside == 5
  })
}

test "a half-typed report is stopped once by its author's own acknowledgement, and stays" {
  play(() => {
    site = hospital()
    _ = site.gloves.pass(site.ash, site.oak, 2)
    tab = begin_report(site, "Set aside")
    tab.click("Acknowledge 2 from Ash")
    Entry.report.expect_press(site, tab, true)
    expect tab.value("How many") == "5"
    Entry.report.expect_press(site, tab, false)
    expect site.gloves.counts_for(site.oak.nurse)
      == Counts { issued: 20, received: 2, set_aside: 5, outstanding: 17 }
  })
}

// ## Every entry

// Each form that changes Oak's record, or the recall's.
table Entry        | opener: Str                | field: Str                 | accept: Str {
  report           | "Set aside"                | "How many"                 | "Record"
  correction       | "Correct a mistake"        | "How many to take back"    | "Take back"
  find             | "Record a find"            | "Units found"              | "Record it"
  withdrawal       | "Withdraw 3 found"         | "Reason"                   | "Withdraw it"
  answer           | "Not all 1 found by Ash"   | "Units that were yours"    | "Send answer"
  bring_back       | "Confirm return from Oak"  | "Units received"           | "Confirm"
  take_back_return | "Take back a return"       | "How many to take back"    | "Take back"
  correct_issue    | "Correct what was issued"  | "Units issued in all"      | "Save"
  ask              | "Ask about 3 found by Oak" | "Which ward"               | "Ask"
  match_as_issued  | "Match 3 as issued to Oak" | "Units that it was issued" | "Match"
  close            | "Close recall"             | "Reason"                   | "Close it"
}

fn Entry.is_wards(self) -> Bool {
  self is :report | :correction | :find | :withdrawal | :answer
}

// Oak has something for each entry to be about. Its nurse is Ona, and `olga` is her colleague.
fn busy_hospital() -> (Hospital, TestClient) {
  first = hospital()
  keeper = invited("sam", :storekeeper).0
  site = Hospital {
    ..first,
    keeper,
    gloves: TestRecall { ..first.gloves, keeper },
    oak: first.oak.colleague("ona"),
  }

  site.gloves.report(site.oak, :set_aside, 4)
  site.keeper.send(Server.stores.confirm_return(site.gloves.seen(site.oak), 2))
  _ = site.gloves.find(site.oak, :used, 3)
  _ = site.gloves.find(site.ash, :used, 1, site.oak)
  (site, first.oak.nurse)
}

fn Entry.begin(self, site: Hospital, author: TestClient) -> BrowserTab {
  is_in_detail = self is :bring_back | :take_back_return | :correct_issue
  tab = author.open_tab(
    "{site.gloves.path()}{if is_in_detail { "/wards/{site.oak.id}" } else { "" }}"
  )
  @fill_in(tab)
  tab
}

fn Entry.fill_in(self, tab: BrowserTab) {
  tab.click(if self is :report { role(:radio, @opener) } else { @opener })
  tab.type(@field, match self {
    :ask => "Elm"
    :correct_issue => "30"
    else => "1"
  })

  if self is :find {
    tab.click(role(:radio, "They're set aside"))
    tab.type("Who lent them", "We don't know")
  }

  if tab.count("Reason") == 1 { tab.type("Reason", "A recount") }
}

// Presses once. That has to save the entry, unless it's out of date.
fn Entry.expect_press(self, site: Hospital, tab: BrowserTab, is_out_of_date: Bool) {
  lines = site.gloves.summary().revision
  tab.click(@accept)
  expect (site.gloves.summary().revision == lines) == is_out_of_date
  expect tab.screen().contains(out_of_date) == is_out_of_date
  wait(2s)
}

type Change = nothing | report | product

fn Change.make(self, site: Hospital) {
  match self {
    :nothing => {}
    :report => site.gloves.report(site.oak, :used, 1)
    :product => site.gloves.amend(new_product)
  }
}

test "whatever the entry and the absence, one press saves it exactly if nothing has changed" {
  set_time_limit(5m)
  (entry, absence, change) = (each(Entry.all), each(Absence.all), each(Change.all))
  play(() => {
    (site, olga) = busy_hospital()
    (name, author) = if entry.is_wards() { ("olga", olga) } else { ("admin", signed_in("admin")) }
    tab = while_away(entry.begin(site, author), name, absence, () => change.make(site))
    if tab.count(entry.field) == 0 or tab.value(entry.field) == "" {
      // Leaving the page closes a dialog.
      expect absence is :back | :link | :reload | :closed_tab
      expect entry is not :report or change is not :nothing
      return
    }

    if change is not :nothing { entry.expect_press(site, tab, true) }
    entry.expect_press(site, tab, false)
  })
}

test "whatever the entry, a save that never arrives hides no change from the next press" {
  set_time_limit(5m)
  (entry, change) = (each(Entry.all), each(Change.nothing, Change.report))
  play(() => {
    (site, olga) = busy_hospital()
    tab = entry.begin(site, if entry.is_wards() { olga } else { signed_in("admin") })
    tab.set_network(:lost_request(1_000))
    tab.click(entry.accept)
    change.make(site)
    wait(1m)
    tab.set_network(:ok)
    wait(1m)
    if change is not :nothing { entry.expect_press(site, tab, true) }
    entry.expect_press(site, tab, false)
  })
}

test "a dialog outlasts its button, and is stopped as out of date before it's refused" {
  play(() => {
    site = hospital()
    ona = site.oak.colleague("ona")
    site.gloves.report(ona, :set_aside, 4)
    tab = site.gloves.page_of(site.oak.nurse)
    tab.click("Correct a mistake")
    tab.type("How many to take back", "4")
    tab.type("Reason", "A slip")
    ona.nurse.send(Server.reports.take_back(site.gloves.seen(ona), :set_aside, 4, "Mine"))
    wait(15s)
    expect tab.count(css("button", text: "Correct a mistake")) == 0
    expect (tab.value("How many to take back"), tab.value("Reason")) == ("4", "A slip")

    Entry.correction.expect_press(site, tab, true)
    tab.click("Take back")
    expect tab.has_text(css("dialog"), "No units are set aside.")
    expect site.gloves.counts_for(ona.nurse) == Counts { issued: 20, outstanding: 20 }
  })
}

// Stet takes whatever comes with the answer to a save for the person's own doing, and forgets an
// old change once they've decided on something else.
type Distraction = ended_session | outage | overtaken | acknowledging | late_answer

test "no other save hides a colleague's report from someone who has begun theirs" {
  distraction = each(Distraction.all)
  play(() => {
    site = hospital()
    ona = site.oak.colleague("ona")
    _ = site.gloves.pass(site.ash, ona, 2)
    tab = begin_report(site, "Set aside")
    if distraction is not :late_answer { tab.set_network(:offline) }
    site.gloves.report(ona, :set_aside, 5)
    match distraction {
      :ended_session => {
        end_session("olga")
        tab.click("Record")
        tab.set_network(:ok)
        wait(15s)
        sign_in_by_form(tab, "olga", "b-password")
      }
      :overtaken => {
        tab.click("Record")
        tab.set_network(:ok)
      }
      :outage => {
        tab.click("Record")
        wait(1m)
        tab.set_network(:ok)
      }
      :acknowledging => {
        tab.click("Acknowledge 2 from Ash")
        tab.set_network(:ok)
      }
      :late_answer => {
        _ = site.gloves.find(site.elm, :used, 1, ona)
        wait(15m)
        tab.click("Agree to 1 found by Elm")
      }
    }

    wait(15s)
    if distraction is :overtaken {
      expect tab.screen().contains(out_of_date)
    } else {
      Entry.report.expect_press(site, tab, true)
    }

    Entry.report.expect_press(site, tab, false)
  })
}

test "a report that's begun after a change comes back, and one that's begun before it doesn't" {
  absence = each(Absence.back, Absence.link)
  (is_own, is_stopped) = each((false, false), (true, false), (true, true))
  play(() => {
    site = hospital()
    begun = site.gloves.page_of(site.oak.nurse)
    if is_stopped {
      begun.click(role(:radio, "Used"))
      site.gloves.report(site.oak, :used, 1)
      wait(2s)
      report_by_form(begun, "Used", 1)
      wait(2s)
    }

    if is_own { report_by_form(begun, "Used", 1) } else { site.gloves.report(site.oak, :used, 1) }
    wait(2s)
    begun.click(role(:radio, "Set aside"))
    begun.type("How many", "5")
    tab = while_away(begun, "olga", absence, () => { _ = site.gloves.pass(site.ash, site.oak, 1) })
    expect tab.value("How many") == "5"

    site.gloves.report(site.oak, :set_aside, 5)
    wait(2s)
    expect while_away(tab, "olga", absence, () => {}).value("How many") == ""
  })
}

// ## A search

// What may happen on Erin's page while she searches. Each leaves Elm empty, and the recall open.
type Happening = eve_speaks | eve_finds | issued | reopened | new_batch | new_product | moved

// `number` makes each new name different.
fn Happening.play(self, site: Hospital, eve: TestWard, edit erins_ward: TestWard, number: Int) {
  notice = site.gloves.summary().notice
  match self {
    :eve_speaks => if site.gloves.who_said_none(eve) is not none {
      site.gloves.take_back_none(eve)
    } else {
      site.gloves.say_none(eve)
    }
    :eve_finds => {
      find = site.gloves.find(eve, :used, 1)
      wait(2s)
      eve.nurse.send(Server.finds.withdraw(site.gloves.seen(eve), find, "A slip"))
    }
    :issued => {
      site.keeper.send(Server.stores.add_ward(site.gloves.id, eve.id, 5))
      wait(2s)
      site.keeper.send(Server.stores.correct_issue(site.gloves.seen(eve), 0, "The wrong ward"))
    }
    :reopened => {
      site.gloves.close("A slip")
      wait(2s)
      site.gloves.reopen()
    }
    // This is refused once there has been a find.
    :new_batch => site.gloves.amend(Notice { ..notice, batch: "B-{number}" }) catch e {
      expect e.message.contains("already reported")
    }
    :moved => {
      erins_ward = staffed_ward(site.keeper, "Ward {number}", "nurse-{number}")
      site.move("erin", erins_ward)
    }
    :new_product => site.gloves.amend(Notice { ..notice, product: "Product {number}" })
  }

  wait(2s)
}

// Presses until it's saved, which takes a second press exactly if the first is out of date.
fn expect_said(site: Hospital, ward: TestWard, tab: BrowserTab, is_out_of_date: Bool) {
  if is_out_of_date {
    tab.click(have_none_button)
    expect site.gloves.who_said_none(ward) is none and tab.screen().contains(out_of_date)
    wait(2s)
  }

  tab.click(have_none_button)
  expect site.gloves.who_said_none(ward) is not none
}

test "whatever happens during a search, one press says that there's none exactly if nothing has changed" {
  set_time_limit(5m)
  happenings = [each(Happening.all), each(Happening.all)]
  absence = each(Absence.stays, Absence.hidden, Absence.new_session)
  play(() => {
    site = hospital()
    eve = site.elm.colleague("eve")
    searched = site.gloves.search(eve).value
    begun = site.gloves.page_of(site.elm.nurse)
    var now_on = copy eve
    tab = while_away(begun, "erin", absence, () => {
      for number, happening in happenings { happening.play(site, eve, edit now_on, number) }
      if site.gloves.who_said_none(eve) is not none { site.gloves.take_back_none(eve) }
    })

    expect_said(site, now_on, tab, now_on.id != eve.id or site.gloves.search(eve).value != searched)
  })
}

// The first is for a button that the change itself has brought.
type Cover = eves_nil_report | own_save | late_answer

test "nothing else on the page hides a corrected batch from someone who is searching" {
  cover = each(Cover.all)
  play(() => {
    site = hospital()
    eve = site.elm.colleague("eve")
    if cover is :eves_nil_report { site.gloves.say_none(eve) }
    tab = site.gloves.page_of(site.elm.nurse)
    if cover is :own_save {
      _ = site.gloves.pass(site.oak, eve, 2)
      wait(2s)
      tab.click("Dispute 2 from Oak")
      tab.type("Units that you got", "0")
      tab.type("What happened", "Never came")
      tab.set_network(:offline)
    }

    // A transfer has fixed the batch, but the product can still be corrected.
    site.gloves.amend(if cover is :own_save { new_product } else { new_batch })
    wait(2s)
    match cover {
      :eves_nil_report => {}
      :own_save => {
        tab.click("Send answer")
        tab.set_network(:ok)
      }
      :late_answer => {
        _ = site.gloves.find(site.oak, :used, 1, eve)
        wait(15m)
        tab.click("Not all 1 found by Oak")
        tab.type("Units that were yours", "0")
        tab.type("Why the rest weren't", "We never had any")
        tab.click("Send answer")
      }
    }

    wait(15s)
    expect_said(site, eve, tab, true)
  })
}

test "a search is still for the batch that it began with after a look at another screen" {
  absence = each(Absence.back, Absence.link)
  play(() => {
    site = hospital()
    begun = site.gloves.page_of(site.elm.nurse)
    tab = while_away(begun, "erin", absence, () => site.gloves.amend(new_batch))
    expect_said(site, site.elm, while_away(tab, "erin", absence, () => {}), true)
  })
}

test "a tab keeps each recall's search apart" {
  play(() => {
    site = hospital()
    masks = site.open_masks()
    tab = site.elm.nurse.open_tab("/")
    for product in ["Gloves", "Masks"] {
      tab.click(product)
      tab.click("Open recalls")
    }

    site.gloves.amend(new_batch)
    wait(15s)
    tab.click("Masks")
    tab.click(have_none_button)
    expect masks.who_said_none(site.elm) == "erin"
    tab.click("Open recalls")
    tab.click("Gloves")
    expect_said(site, site.elm, tab, true)
  })
}

test "a reload begins a new search, for the batch that the page then shows" {
  play(() => {
    site = hospital()
    begun = site.gloves.page_of(site.elm.nurse)
    tab = while_away(begun, "erin", :reload, () => site.gloves.amend(new_batch))
    expect tab.texts(css(".batch")) == ["G-2"]
    expect_said(site, site.elm, tab, false)
  })
}

test "a search isn't put out of date by the searcher's own find, or her own nil report" {
  play(() => {
    site = hospital()
    tab = site.gloves.page_of(site.elm.nurse)
    find_by_form(tab, "set aside", 2, "Oak")
    for (opener, accept) in [
      ("Withdraw 2 found", "Withdraw it"), ("Take that back", "Take it back"),
    ] {
      tab.click(opener)
      tab.type("Reason", "A slip")
      tab.click(accept)
      expect_said(site, site.elm, tab, false)
    }
  })
}

// ## A move

// Oak and Ash have the same figures, so only the ward's name tells the two pages apart.
test "someone who is moved while they count or search saves nothing for the new ward unwarned" {
  (entry, absence) = (each(Entry.report, Entry.find), each(Absence.all))
  is_begun = each(true, false)
  play(() => {
    site = hospital()
    for (ward, units) in [(site.oak, 30), (site.ash, 30)] {
      site.keeper.send(Server.stores.correct_issue(site.gloves.seen(ward), units, "A recount"))
    }

    first = site.gloves.page_of(site.oak.nurse)
    if is_begun { entry.fill_in(first) }
    tab = while_away(first, "olga", absence, () => site.move("olga", site.ash))
    expect tab.count(entry.field) == 0 or tab.value(entry.field) == ""

    // A page that's loaded afresh counts as read, and `while_away` loads one to leave a dialog. So
    // do the figures that a link leads to.
    is_read = absence is :reload | :closed_tab
      or (absence is :back | :link and (entry is :report or is_begun))
    entry.fill_in(tab)
    if not is_read { entry.expect_press(site, tab, true) }
    entry.expect_press(site, tab, false)
  })
}

test "a nurse who is taken off her ward mid-search, and then put on another, is stopped once" {
  absence = each(Absence.stays, Absence.hidden)
  play(() => {
    site = hospital()
    fir = staffed_ward(site.keeper, "Fir", "fay")
    tab = while_away(site.gloves.page_of(site.elm.nurse), "erin", absence, () => {
      site.move("erin", none)
      wait(15s)
      site.move("erin", fir)
    })

    expect_said(site, fir, tab, true)
  })
}
