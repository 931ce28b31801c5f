// Follows the example in README.md, press by press.
import test_tabs { BrowserTab, css, open_tab, role }
import server/scenarios { checkpoint }
import ./account { mailed_code, sign_in_by_form }
import ./hospital { report_by_form }
import ./main { play }

with scenarios, test_tabs

fn open_gloves_as(tab: BrowserTab, name: Str) {
  tab.click("Sign out")
  sign_in_by_form(tab, name, "a-password")
  tab.click("Gloves")
}

test "the README's example takes a recall through a loan and a return to its close" {
  play(() => {
    (tab, since) = (open_tab("/"), checkpoint())
    sign_in_by_form(tab, "admin", "a-password")
    tab.click("Wards")
    for ward in ["Oak", "Ash"] {
      tab.type("Name", ward)
      tab.click("Add ward")
    }

    tab.click("People")
    for (name, ward) in [("olga", "Oak"), ("adam", "Ash")] {
      tab.click("Invite someone")
      tab.type("Their name", name)
      tab.type("Their email", "{name}@example.com")
      tab.type("Their ward", ward)
      tab.click("Invite")
    }

    tab.click("Open recalls")
    tab.click("New recall")
    codes = ["olga", "adam"].map(name => mailed_code(name, since))
    for (field, text) in [
      ("Product", "Gloves"),
      ("Batch or lot number", "G-1"),
      ("Oak", "20"),
      ("Ash", "12"),
    ] {
      tab.type(field, text)
    }

    tab.click("Open recall")
    expect tab.texts(css(".balance .headline")) == ["32 unexplained, of 32 units issued"]
    for code in codes {
      tab.visit("/reset#{code}")
      tab.type("Password", "a-password")
      tab.click("Set password")
      tab.click("Sign in with it")
    }

    sign_in_by_form(tab, "olga", "a-password")
    tab.click("Gloves")
    report_by_form(tab, "Used", 15)
    tab.click(role(:radio, "Passed on"))
    tab.type("To which ward", "Ash")
    report_by_form(tab, "Passed on", 5)
    expect tab.texts(css(".headline")) == ["5 of 20 still to account for"]

    open_gloves_as(tab, "adam")
    tab.click("Acknowledge 5 from Oak")
    expect tab.texts(css(".headline")) == ["17 of 17 still to account for"]
    report_by_form(tab, "Set aside", 17)

    open_gloves_as(tab, "admin")
    expect tab.texts(css(".balance .headline")) == ["0 unexplained, of 32 units issued"]
    for button in ["Confirm return from Ash", "Confirm", "Close recall", "Close it", "Closed"] {
      tab.click(button)
    }

    expect tab.texts(css(".figure")) == ["15", "0", "17", "0"]
  })
}
