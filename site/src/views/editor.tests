import test_tabs { css }
import ./helpers { cautions, cruise_time, enter, faults, figures, line, open_old_today }

with test_tabs

test "a new zone refuses the trip once its limit is lowered, until it's moved or removed" {
  tab = open_old_today()
  tab.click("Shaft and limits")
  tab.click("Add a zone")
  expect faults(tab) == []

  enter(tab, "Zone 5 name", " Wet ground ")
  enter(tab, "Zone 5 name", "  ")
  enter(tab, "Zone 5 limit", "12")
  expect faults(tab) == [
    "Too fast in Wet ground. Stage 7 runs the rising skip at 14.00 m/s at a depth of 500 m, where the limit is 12.00 m/s.",
    "Too fast in Wet ground. Stage 7 runs the descending skip at 14.00 m/s at a depth of 400 m, where the limit is 12.00 m/s.",
  ]
  expect tab.count(css(".zone-row.broken")) == 1

  enter(tab, "Zone 5 from", "800")
  expect faults(tab).size == 2

  // The rising skip is now clear of it, and the descending one is once it starts at 900 m.
  enter(tab, "Zone 5 to", "900")
  expect faults(tab).size == 1
  enter(tab, "Zone 5 from", "900")
  expect faults(tab) == []

  enter(tab, "Zone 5 limit", "5")
  tab.click("Remove Wet ground")
  expect faults(tab) == [] and tab.count(css(".zone-row")) == 4
}

test "a lower top speed refuses the cruise" {
  tab = open_old_today()
  tab.click("Shaft and limits")
  enter(tab, "Top speed, m/s", "13.99")
  expect faults(tab)[0].starts_with("Too fast in Open shaft.")
}

test "moving the pocket resizes the cruise, and leaves the zones where they are" {
  tab = open_old_today()
  tab.click("Shaft and limits")
  enter(tab, "Loading pocket's depth, m", "1050")
  expect tab.texts(css(".fault strong"))
    == ["Too fast in Worn guides.", "Too fast in Loading pocket."]

  enter(tab, "Loading pocket's depth, m", "860")
  expect faults(tab) == [] and tab.is_visible("The skip never passes through this zone.")
  tab.click("Stages")
  expect cruise_time(tab) == "22.5"
}

test "there's room for twelve zones" {
  tab = open_old_today()
  tab.click("Shaft and limits")
  for _ in 0..8 { tab.click("Add a zone") }
  expect tab.is_disabled("Add a zone") and tab.count(css(".zone-row")) == 12
}

test "the hoist's masses reach the output and the pull" {
  tab = open_old_today()
  tab.click("Hoist")
  enter(tab, "Ore in each trip, t", "20.5")
  enter(tab, "Empty skip, t", "10")
  enter(tab, "Mass, kg/m", "25")
  enter(tab, "Wheel and motor, t", "42.5")
  expect figures(tab)[0] == "533 t/h"

  // That's 221.2 kN for the ore, and 135 t at 9.5 / 13.5 m/s².
  expect line(tab, ".pull-chart .line")["25"].round() == 316.0
}

test "the hoist's ratings and rope reach the warnings" {
  tab = open_old_today()
  tab.click("Hoist")
  enter(tab, "Rated pull, kN", "155")
  enter(tab, "Peak pull, kN", "465")
  enter(tab, "Bounce allowed, mm", "126")
  expect figures(tab)[2] == "380%" and cautions(tab).size == 3

  (field, entry) = each(("Stiffness EA, MN", "4000"), ("Damping, % of critical", "30"))
  enter(tab, field, entry)
  expect cautions(tab).size == 2
}

test "an old hoist is allowed 1.20 m/s², and can be allowed from 0.10 to 10.00" {
  tab = open_old_today()
  tab.click("Hoist")
  field = "Allowed acceleration, m/s²"
  for (entry, kept) in [("0.09", "1.20"), ("0.10", "0.10"), ("10.01", "0.10"), ("10.00", "10.00")] {
    enter(tab, field, entry)
    tab.click("4×")
    expect tab.value(field) == kept
  }
}
