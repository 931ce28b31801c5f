import calls { Seen }
import test_tabs { BrowserTab, css, wait }
import server/scenarios
import ./closing
import ./hospital { Hospital, TestWard, hospital }
import ./main { play }
import ./notices { Notice }
import ./people { invited }

with scenarios, test_tabs

const say_none = "We've looked, and have none"

// A scene starts just after nine, so this is who said it two hours in.
const erin_at_eleven = "erin · Mar 1, 2027, 11:00 AM"

fn page_of(site: Hospital, ward: TestWard) -> BrowserTab {
  ward.nurse.open_tab("/recalls/{site.gloves}")
}

fn is_asked_to_look(tab: BrowserTab) -> Bool { tab.screen().contains("that you've borrowed") }

// ## The ward's screens

test "a ward that has looked is shown who said so and when, in place of the request to look" {
  play(() => {
    site = hospital()
    wait(2h)
    elm = site.elm.nurse.open_tab("/")
    expect is_asked_to_look(elm)
    elm.click("Gloves")
    expect is_asked_to_look(elm)
    elm.click(say_none)
    expect not is_asked_to_look(elm) and not elm.is_visible(say_none)
    expect elm.texts(css(".history .what")) == ["Looked, and had none"]
    expect elm.has_text(css(".history small"), "erin@example.com")

    wait(1h)
    for path in [Text("/recalls/{site.gloves}"), "/"] {
      elm.visit(path)
      expect elm.texts(css(".said-by")) == [erin_at_eleven] and not is_asked_to_look(elm)
    }
  })
}

test "a ward that was issued some has no button, even once it has used them all" {
  play(() => {
    site = hospital()
    expect not page_of(site, site.oak).is_visible(say_none)
    site.report(site.oak, :used, 20)
    expect not page_of(site, site.oak).is_visible(say_none)
  })
}

test "a ward takes it back with a reason, and can say it again" {
  play(() => {
    site = hospital()
    elm = page_of(site, site.elm)
    elm.click(say_none)
    elm.click("Take that back")
    elm.type("Reason", each("", " "))
    elm.click("Take it back")
    expect elm.count(css("dialog")) == 1 and site.seen(site.elm).value.revision == 1
    elm.type("Reason", "We missed a cupboard")
    elm.click("Take it back")
    expect is_asked_to_look(elm) and elm.count(css("dialog, .said-by")) == 0
    expect elm.texts(css(".history q")) == ["We missed a cupboard"]
    elm.click(say_none)
    expect elm.texts(css(".history .what"))
      == ["Looked, and had none", "Took back that it had none", "Looked, and had none"]
  })
}

test "the button says why it's refused" {
  play(() => {
    site = hospital()
    elm = page_of(site, site.elm)
    site.amend(Notice { product: "Gloves", batch: "G-7" })
    _ = site.pass(site.oak, site.elm, 1)
    wait(15s)
    elm.click(say_none)
    expect elm.screen().contains("changed")
    elm.click(say_none)
    expect elm.screen().contains("Answer the transfer to your ward first.")
    expect site.seen(site.elm).value.revision == 0
  })
}

test "a ward is told when it has to look again, for a corrected batch" {
  play(() => {
    site = hospital()
    site.say_none(site.elm)
    site.amend(Notice { product: "Gloves", batch: "G-7" })
    elm = page_of(site, site.elm)
    expect elm.is_visible(say_none) and is_asked_to_look(site.elm.nurse.open_tab("/"))
    expect elm.texts(css(".history .what"))[0]
      == "Asked to look again, since the batch was corrected"
  })
}

test "a closed recall shows that a ward has looked, and has neither button" {
  has_looked = each(false, true)
  play(() => {
    site = hospital()
    wait(2h)
    if has_looked { site.say_none(site.elm) }
    site.keeper.send(Server.closing.close(Seen.of(site.summary()), "A drill"))
    elm = page_of(site, site.elm)
    expect elm.texts(css(".said-by")) == if has_looked { [erin_at_eleven] } else { [] }
    expect elm.count(css("main button")) == 0
  })
}
