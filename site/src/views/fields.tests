import test_tabs { BrowserTab, css }
import ./helpers { figures, open_new_page }

with test_tabs

const availability = "Availability, %"

fn today_at_75() -> BrowserTab {
  tab = open_new_page()
  tab.type(availability, "75")
  tab.press("tab")
  tab
}

test "Ctrl+Z in a field brings back the trip that a version replaced, and not the availability" {
  tab = today_at_75()
  tab.click("Open Flat out")
  tab.click("1. Load time")
  tab.press("ctrl+z")
  expect figures(tab)[..2] == ["540 t/h", "147.4 s"] and tab.value(availability) == "75"
  tab.press("ctrl+shift+z")
  expect figures(tab)[..2] == ["600 t/h", "130.0 s"] and tab.value(availability) == "75"
  tab.click(css("h1"))
  tab.reload()
  expect figures(tab)[0] == "600 t/h" and tab.value(availability) == "75"
}

test "one Ctrl+Z too many after an edit does nothing" {
  tab = today_at_75()
  tab.type("4. Accelerate time", "15")
  tab.press("tab")
  expect figures(tab)[1] == "148.0 s"
  tab.press("ctrl+z")
  expect tab.value("4. Accelerate time") == "14.0" and figures(tab)[1] == "147.4 s"
  for _ in 0..3 { tab.press("ctrl+z") }
  tab.click(css("h1"))
  expect tab.value(availability) == "75" and figures(tab)[0] == "540 t/h"
}
