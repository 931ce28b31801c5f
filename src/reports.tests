import tasks
import test_tabs { css }
import server/scenarios { kill, start, wait }
import ../share/counts { Counts }
import ./account { joined }
import ./hospital { hospital, report_by_form }
import ./main { play }

with scenarios, test_tabs

test "a ward reports its units, corrects a mistake, and reads back each figure" {
  play(() => {
    site = hospital()
    tab = site.gloves.page_of(site.oak.nurse)
    report_by_form(tab, "Used", 7)
    report_by_form(tab, "Set aside", 4)
    tab.click("Correct a mistake")
    tab.type("They were counted as", "used")
    tab.type("How many to take back", "8")
    tab.type("Reason", "Another batch")
    tab.click("Take back")
    expect tab.is_visible("Only 7 units are counted as used.")
    tab.type("How many to take back", "2")
    tab.click("Take back")

    expect tab.texts(css(".headline")) == ["11 of 20 still to account for"]
    expect tab.texts(css(".sum dd")) == ["20", "0", "0", "−5", "−4", "0", "11"]
    expect tab.texts(css(".legend b")) == ["5", "0", "4", "11"]
    boxes = [".used", ".set-aside", ".outstanding"].map(pile => tab.count(css(".boxes {pile}")))
    expect boxes == [5, 4, 11]
    expect tab.texts(css(".history .what"))
      == ["Correction: 2 fewer used", "4 set aside", "7 used", "20 issued by the storeroom"]
    expect tab.texts(css(".history q")) == ["Another batch"]
  })
}

test "a ward can report all that it has, and no more" {
  play(() => {
    site = hospital()
    tab = site.gloves.page_of(site.ash.nurse)
    report_by_form(tab, "Set aside", 0)
    expect tab.is_visible("Enter a whole number from 1 to 1,000,000.")
    report_by_form(tab, "Set aside", 13)
    expect tab.has_text(css(".field-error"), "Only 12 units are left to report.")
    report_by_form(tab, "Set aside", 12)
    expect tab.is_visible("Every box is accounted for")
    expect tab.is_visible("Send the 12 units that you've set aside back to the storeroom.")
  })
}

test "nobody reports for a ward but the people who are on it now" {
  play(() => {
    site = hospital()
    reporting = Server.reports.add(site.gloves.seen(site.oak), :used, 1)
    site.move("olga", site.elm)
    for person in [copy site.ash.nurse, copy site.keeper, joined("mal"), copy site.oak.nurse] {
      expect person.send(reporting) fails e
        and e.message == "Only that ward's own staff can do that."
    }
  })
}

test "when three colleagues report the same boxes at once, they're counted once" {
  play(() => {
    site = hospital()
    nurses = ["ona", "oli", "ove"].map(name => site.oak.colleague(name).nurse)
    reporting = Server.reports.add(site.gloves.seen(site.oak), :set_aside, 5)
    simulate(only: [], () => {
      replies = tasks.map_index(nurses.size, i => nurses[i].post_call(reporting))
      expect replies.count(reply => reply.status() == 200) == 1
      expect site.gloves.counts_for(site.keeper).set_aside == 5
    })
  })
}

test "a report is stopped once if a colleague's has just come in" {
  play(() => {
    site = hospital()
    tab = site.gloves.page_of(site.oak.nurse)
    tab.click(test_tabs.role(:radio, "Set aside"))
    tab.type("How many", "5")
    site.gloves.report(site.oak, :set_aside, 5)
    wait(15s)
    tab.click("Record")
    expect tab.has_text(css(".form-error"), "changed")
    expect site.gloves.counts_for(site.keeper).set_aside == 5
    tab.click("Record")
    expect site.gloves.counts_for(site.keeper).set_aside == 10
  })
}

test "a report is saved once whatever the network does, and lasts through a restart" {
  play(() => {
    site = hospital()
    tab = site.gloves.page_of(site.oak.nurse)
    tab.set_network(each(:lost_request(1), :lost_reply(1), :repeat(5s)))
    report_by_form(tab, "Used", 3)
    wait(45s)
    expect tab.value("How many") == ""
    kill()
    start([])
    expect site.gloves.counts_for(site.oak.nurse) == Counts { issued: 20, used: 3, outstanding: 17 }
  })
}
