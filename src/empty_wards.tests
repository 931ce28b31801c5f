import test_tabs { BrowserTab, becomes_true, css, wait }
import server/scenarios
import ./hospital { Hospital, TestWard, have_none_button, hospital, out_of_date, staffed_ward }
import ./main { play }
import ./notices { Notice }
import ./stores
import ./finds
import ./transfers
import ./wards { add_ward }
import ./people

with scenarios, test_tabs

// A scene starts just after nine, so this is who said it two hours in.
const erin_at_eleven = "erin · Mar 1, 2027, 11:00 AM"

fn is_asked_to_look(tab: BrowserTab) -> Bool { tab.screen().contains("that you've borrowed") }

// ## The ward's screens

test "a ward that has looked is shown who said so and when, in place of the request to look" {
  play(() => {
    site = hospital()
    wait(2h)
    elm = site.elm.nurse.open_tab("/")
    expect is_asked_to_look(elm)
    elm.click("Gloves")
    expect is_asked_to_look(elm)
    elm.click(have_none_button)
    expect not is_asked_to_look(elm) and not elm.is_visible(have_none_button)
    expect elm.texts(css(".history .what")) == ["Looked, and had none"]
    expect elm.has_text(css(".history small"), "erin@example.com")

    wait(1h)
    for path in [site.gloves.path(), "/"] {
      elm.visit(path)
      expect elm.texts(css(".said-by")) == [erin_at_eleven] and not is_asked_to_look(elm)
    }
  })
}

test "a ward that was issued some has no button for a nil report, even once it has used them all" {
  play(() => {
    site = hospital()
    expect not site.gloves.page_of(site.oak.nurse).is_visible(have_none_button)
    site.gloves.report(site.oak, :used, 20)
    expect not site.gloves.page_of(site.oak.nurse).is_visible(have_none_button)
  })
}

test "a ward takes back its nil report with a reason, and can make another" {
  play(() => {
    site = hospital()
    elm = site.gloves.page_of(site.elm.nurse)
    elm.click(have_none_button)
    elm.click("Take that back")
    elm.type("Reason", each("", " "))
    elm.click("Take it back")
    expect elm.count(css("dialog")) == 1 and site.gloves.seen(site.elm).value.revision == 1
    elm.type("Reason", "We missed a cupboard")
    elm.click("Take it back")
    expect is_asked_to_look(elm) and elm.count(css("dialog, .said-by")) == 0
    expect elm.texts(css(".history q")) == ["We missed a cupboard"]
    elm.click(have_none_button)
    expect elm.texts(css(".history .what"))
      == ["Looked, and had none", "Took back that it had none", "Looked, and had none"]
  })
}

test "the button for a nil report says why it's refused" {
  play(() => {
    site = hospital()
    elm = site.gloves.page_of(site.elm.nurse)
    site.gloves.amend(Notice { product: "Gloves", batch: "G-7" })
    _ = site.gloves.pass(site.oak, site.elm, 1)
    wait(15s)
    elm.click(have_none_button)
    expect elm.screen().contains("changed")
    elm.click(have_none_button)
    expect elm.screen().contains("Answer the transfer to your ward first.")
    expect site.gloves.seen(site.elm).value.revision == 0
  })
}

test "a nil report is stopped once if a colleague's has come and gone meanwhile" {
  is_corrected = each(true, false)
  play(() => {
    site = hospital()
    eve = site.elm.colleague("eve")
    elm = site.gloves.page_of(site.elm.nurse)
    site.gloves.say_none(eve)
    wait(15s)
    if is_corrected {
      site.gloves.amend(Notice { product: "Gloves", batch: "G-2" })
    } else {
      site.gloves.take_back_none(eve)
    }

    wait(15s)
    elm.click(have_none_button)
    _ = expect_groups(site, [], ["Elm"])
    expect elm.screen().contains(out_of_date)
    elm.click(have_none_button)
    _ = expect_groups(site, ["Elm"], [])
  })
}

test "a nurse who is moved while she searches is shown her new ward, and is stopped once" {
  is_hidden = each(false, true)
  play(() => {
    site = hospital()
    fir = TestWard { id: add_ward(site.keeper, "Fir"), nurse: site.elm.nurse }
    tab = site.gloves.page_of(site.elm.nurse)
    tab.resize(390, 800)
    first_request = tab.texts(css(".empty h2"))
    if is_hidden { tab.hide() }
    site.move("erin", fir)
    wait(15s)
    if is_hidden { tab.show() }
    wait(2s)

    tab.click(have_none_button)
    _ = expect_groups(site, [], ["Elm", "Fir"])
    expect tab.screen().contains(out_of_date)
    expect first_request == ["None of this batch is down to Elm"]
    expect tab.is_visible("None of this batch is down to Fir")
    expect fir.nurse.open_tab("/").screen().contains("None of this batch is down to Fir.")

    tab.click(have_none_button)
    _ = expect_groups(site, ["Fir"], ["Elm"])
    expect tab.is_visible("Fir has looked, and has none")
    expect fir.nurse.open_tab("/").screen().contains("Fir has looked, and has none.")
  })
}

test "a ward is told when it has to look again, for a corrected batch" {
  play(() => {
    site = hospital()
    site.gloves.say_none(site.elm)
    site.gloves.amend(Notice { product: "Gloves", batch: "G-7" })
    elm = site.gloves.page_of(site.elm.nurse)
    expect elm.is_visible(have_none_button) and is_asked_to_look(site.elm.nurse.open_tab("/"))
    expect elm.texts(css(".history .what"))[0]
      == "Asked to look again, since the product or batch was corrected"
  })
}

test "a closed recall shows that a ward has looked, and has neither button" {
  has_looked = each(false, true)
  play(() => {
    site = hospital()
    wait(2h)
    if has_looked { site.gloves.say_none(site.elm) }
    site.gloves.close("A drill")
    elm = site.gloves.page_of(site.elm.nurse)
    expect elm.texts(css(".said-by")) == if has_looked { [erin_at_eleven] } else { [] }
    expect elm.count(css("main button")) == 0
  })
}

// ## The storeroom's page

fn with_yew() -> (Hospital, TestWard) {
  site = hospital()
  yew = staffed_ward(site.keeper, "Yew", "yara")
  (site, yew)
}

// Opens the page, and checks both groups and their counts.
fn expect_groups(site: Hospital, looked: List<Text>, yet_to_say: List<Text>) -> BrowserTab {
  tab = site.gloves.page_of(site.keeper)
  expect tab.texts(css(".have-looked h2, .yet-to-say h2"))
    == ["Looked, and have none ({looked.size})", "Yet to say ({yet_to_say.size})"]
  expect tab.texts(css(".have-looked b")) == looked
  expect tab.texts(css(".yet-to-say b")) == yet_to_say
  tab
}

fn screens_of(site: Hospital, ward: TestWard) -> (Text, Text) {
  (ward.nurse.open_tab("/").screen(), site.gloves.page_of(ward.nurse).screen())
}

test "the storeroom sees a ward move to those that have looked, and other wards see nothing" {
  play(() => {
    (site, yew) = with_yew()
    wait(2h)
    tab = expect_groups(site, [], ["Elm", "Yew"])
    others = [yew, copy site.oak]
    before = others.map(it => screens_of(site, it))
    site.gloves.page_of(site.elm.nurse).click(have_none_button)
    expect becomes_true(15s, () => tab.texts(css(".have-looked .said-by")) == [erin_at_eleven])
    _ = expect_groups(site, ["Elm"], ["Yew"])
    expect tab.texts(css(".balance .headline")) == ["32 unexplained, of 32 units issued"]
    expect tab.texts(css(".history .what"))[0] == "Elm: Looked, and had none"
    expect others.map(it => screens_of(site, it)) == before
  })
}

test "a ward stays among those that have looked until it acknowledges some" {
  play(() => {
    (site, _) = with_yew()
    site.gloves.say_none(site.elm)
    loan = site.gloves.pass(site.oak, site.elm, 3)
    _ = expect_groups(site, ["Elm"], ["Yew"])
    site.elm.nurse.send(Server.transfers.answer(loan, 0, "Never came"))
    _ = expect_groups(site, ["Elm"], ["Yew"])
    site.elm.nurse.send(Server.transfers.answer(site.gloves.pass(site.oak, site.elm, 2), 2))
    tab = expect_groups(site, [], ["Yew"])
    expect tab.texts(css(".trail h3")) == ["Oak", "Ash", "Elm"]
    expect tab.texts(css(".trail .headline")) == ["18", "12", "2"]
  })
}

test "a ward that has passed back all that it received is in neither group" {
  play(() => {
    site = hospital()
    for (sender, receiver) in [(site.oak, site.elm), (site.elm, site.oak)] {
      receiver.nurse.send(Server.transfers.answer(site.gloves.pass(sender, receiver, 2), 2))
    }

    expect [site.oak, site.elm].map(it => site.gloves.counts_for(it.nurse).outstanding) == [20, 0]
    expect not site.gloves.page_of(site.elm.nurse).is_visible(have_none_button)
    _ = expect_groups(site, [], [])
  })
}

test "a ward that finds some and withdraws the find has to make its nil report again" {
  play(() => {
    (site, _) = with_yew()
    site.gloves.say_none(site.elm)
    find = site.gloves.find(site.elm, :set_aside, 2)
    _ = expect_groups(site, [], ["Yew"])
    site.elm.nurse.send(Server.finds.withdraw(site.gloves.seen(site.elm), find, "Another batch"))
    _ = expect_groups(site, [], ["Elm", "Yew"])
    elm = site.gloves.page_of(site.elm.nurse)
    elm.click(have_none_button)
    _ = expect_groups(site, ["Elm"], ["Yew"])
    expect elm.count(css(".history li")) == 4
  })
}

test "a ward is yet to say once its issue is corrected to none, or its nil report is taken back" {
  play(() => {
    (site, yew) = with_yew()
    site.gloves.say_none(yew)
    site.keeper.send(Server.stores.add_ward(site.gloves.id, yew.id, 5))
    _ = expect_groups(site, [], ["Elm"])
    site.keeper.send(Server.stores.correct_issue(site.gloves.seen(yew), 0, "The wrong ward"))
    site.gloves.say_none(site.elm)
    _ = expect_groups(site, ["Elm"], ["Yew"])
    site.gloves.take_back_none(site.elm)
    _ = expect_groups(site, [], ["Elm", "Yew"])
  })
}

test "a ward is yet to say again for another product, but not for another spelling" {
  play(() => {
    site = hospital()
    site.gloves.say_none(site.elm)
    site.gloves.report(site.oak, :set_aside, 4)
    for batch in ["G-1", "g-1"] { site.gloves.amend(Notice { product: "GLOVES", batch }) }
    _ = expect_groups(site, ["Elm"], [])

    for product in ["Syringes", "Gloves"] {
      site.gloves.amend(Notice { product, batch: "g-1" })
      _ = expect_groups(site, [], ["Elm"])
      elm = site.gloves.page_of(site.elm.nurse)
      expect elm.texts(css(".history .what"))
        == ["Asked to look again, since the product or batch was corrected", "Looked, and had none"]
      expect elm.texts(css(".history q")) == ["It was GLOVES, batch g-1."]
      expect site.gloves.counts_for(site.oak.nurse).set_aside == 4
    }
  })
}

test "a closed recall only lists those that have looked, and a ward with nobody to say is marked" {
  play(() => {
    (site, _) = with_yew()
    site.gloves.say_none(site.elm)
    site.gloves.close("A drill")
    closed = site.gloves.page_of(site.keeper)
    expect closed.texts(css(".have-looked b")) == ["Elm"]
    expect not closed.screen().contains("Yet to say") and not closed.screen().contains("Yew")

    site.gloves.reopen()
    (_, birch) = (add_ward(site.keeper, "Fir"), add_ward(site.keeper, "birch"))
    site.keeper.send(Server.people.invite("Bea", "bea@example.com", :ward_staff, birch))
    tab = expect_groups(site, ["Elm"], ["birch", "Fir", "Yew"])
    marks =
      ["birch", "Fir", "Yew"].map(it => tab.texts(test_tabs.in_row(it, css("a[href='/people']"))))
    expect marks == [["Invited, but nobody has joined"], ["Nobody is on this ward to report"], []]
  })
}
