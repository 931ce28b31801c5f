// Someone begins an entry, and comes back to it later.
import test_tabs { BrowserTab, role, wait }
import server/scenarios
import ../share/counts { Counts }
import ./account { sign_in_by_form, signed_in }
import ./hospital { Hospital, TestWard, hospital }
import ./main { play }
import ./notices { Notice }
import ./people { invited }

with scenarios, test_tabs

const out_of_date = "this has changed since you opened it"

type Absence = back | link | reload | new_session

// `name` is the person whose tab this is.
fn while_away(tab: BrowserTab, name: Str, absence: Absence, meanwhile: fn()) {
  match absence {
    :back | :link => tab.click("Open recalls")
    :reload => {}
    :new_session => signed_in(name).send(Server.account.change_password("a-password", "b-password"))
  }

  wait(15s)
  meanwhile()
  wait(15s)
  match absence {
    :back => tab.back()
    :link => tab.click("Gloves")
    :reload => tab.reload()
    :new_session => sign_in_by_form(tab, name, "b-password")
  }

  wait(2s)
}

fn begin_report(site: Hospital, fate: Str) -> BrowserTab {
  tab = site.oak.nurse.open_tab("/recalls/{site.gloves}")
  tab.click(role(:radio, fate))
  if fate == "Passed on" { tab.type("To which ward", "Elm") }
  tab.type("How many", "5")
  tab
}

fn expect_stopped_or_gone(tab: BrowserTab) {
  if tab.value("How many") == "" { return }
  tab.click("Record")
  expect tab.screen().contains(out_of_date)
}

test "a report that Olga comes back to isn't saved if Ona has reported the same boxes" {
  (absence, is_passing) = (each(Absence.all), each(false, true))
  play(() => {
    site = hospital()
    ona = TestWard { ..site.oak, nurse: invited("ona", ward_id: site.oak.id).0 }
    tab = begin_report(site, if is_passing { "Passed on" } else { "Set aside" })
    while_away(tab, "olga", absence, () => {
      if is_passing { _ = site.pass(ona, site.elm, 5) } else { site.report(ona, :set_aside, 5) }
    })

    expect_stopped_or_gone(tab)
    expect site.counts_for(ona.nurse)
      == if is_passing {
        Counts { issued: 20, outstanding: 20, offered: 5 }
      } else {
        Counts { issued: 20, set_aside: 5, outstanding: 15 }
      }
  })
}

test "nor is it saved if the batch has been corrected" {
  absence = each(Absence.all)
  play(() => {
    site = hospital()
    tab = begin_report(site, "Set aside")
    while_away(tab, "olga", absence, () => site.amend(Notice { product: "Gloves", batch: "G-2" }))
    expect_stopped_or_gone(tab)
    expect site.counts_for(site.keeper) == Counts { issued: 32, outstanding: 32 }
  })
}

test "if nothing has changed, it's there and one press saves it" {
  absence = each(Absence.all)
  play(() => {
    site = hospital()
    tab = begin_report(site, "Set aside")
    while_away(tab, "olga", absence, () => site.report(site.ash, :used, 1))
    tab.click("Record")
    expect site.counts_for(site.keeper).set_aside == 5
  })
}
