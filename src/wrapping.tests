// Whatever a person typed has to be readable on a narrow screen. These run in Chromium.
import test_tabs { BrowserTab, css }
import server/scenarios
import ./hospital { hospital }
import ./main { play }
import ./notices { Notice }

with scenarios, test_tabs

test "a long product name can be read on a phone" {
  play(() => {
    site = hospital()
    site.amend(Notice { product: "Hydrochlorothiazide/Amlodipine/Valsartan", batch: "G-1" })
    tab = site.oak.nurse.open_tab("/recalls/{site.gloves}")
    tab.resize(390, 800)
    expect not tab.overflows_horizontally(css("html, h1"))
  })
}
