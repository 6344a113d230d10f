import test_tabs { BrowserTab, css }
import ../rules/shaft { Zone }
import ./helpers {
  cruise_time, enter, faults, figures, open_new_page, open_old_today, open_plain_trip,
}

with test_tabs

fn one_skip_zones(tab: BrowserTab) -> List<Text> { tab.texts(css(".verdict .one-skip")) }

fn choices(tab: BrowserTab) -> List<Text> { [1, 2, 3, 4].map(n => tab.value("Zone {n} binds")) }

test "the opening mine's zones bind both skips, so the verdict names none" {
  tab = open_new_page()
  tab.click("Shaft and limits")
  expect choices(tab) == ["both", "both", "both", "both"]
  expect tab.is_visible("Accepted.") and one_skip_zones(tab) == []
}

test "Old Today's zones open as rising only, and the verdict says so" {
  tab = open_old_today()
  tab.click("Shaft and limits")
  expect choices(tab) == ["rising", "rising", "rising", "rising"]
  expect figures(tab)[..2] == ["780 t/h", "137.5 s"]
  expect one_skip_zones(tab)
    == ["For the rising skip only: Dump scrolls, Collar, Worn guides, Loading pocket."]

  tab.type("Zone 2 binds", "Both skips")
  tab.type("Zone 4 binds", "Descending only")
  tab.reload()
  expect one_skip_zones(tab) == [
    "For the rising skip only: Dump scrolls, Worn guides.",
    "For the descending skip only: Loading pocket.",
  ]
}

test "Old Today is refused once the worn guides bind both skips, until that's undone" {
  tab = open_old_today()
  tab.click("Shaft and limits")
  tab.type("Zone 3 binds", "Both skips")
  expect faults(tab) == [
    "Too fast in Worn guides. Stage 7 runs the descending skip at 14.00 m/s at a depth of 700 m, where the limit is 10.00 m/s.",
  ]
  tab.click("Save version")
  expect tab.is_visible("Only an accepted trip can be saved.") and tab.count(css("dialog")) == 0
  tab.click("Undo")
  expect tab.is_visible("Accepted.") and tab.value("Zone 3 binds") == "rising"
}

test "a new zone binds the descending skip, which may leave it at just its limit" {
  tab = open_plain_trip()
  expect figures(tab)[..2] == ["780 t/h", "135.0 s"]
  tab.click("Shaft and limits")
  tab.click("Add a zone")
  for (field, entry) in [("from", "0"), ("to", "32"), ("limit", "8")] {
    enter(tab, "Zone 1 {field}", entry)
  }

  expect tab.value("Zone 1 binds") == "both" and tab.is_visible("Accepted.")

  enter(tab, "Zone 1 to", "32.1")
  expect faults(tab) == [
    "Too fast in New zone. Stage 2 runs the descending skip at 8.02 m/s at a depth of 32.1 m, where the limit is 8.00 m/s.",
  ]
  tab.type("Zone 1 binds", "Rising only")
  expect tab.is_visible("Accepted.")
}

test "a zone that both skips break gives a reason for each" {
  tab = open_plain_trip([Zone { id: 1, name: "Top", from: 0, to: 32, limit: 5, binds: :both }])
  expect faults(tab) == [
    "Too fast in Top. Stage 4 runs the rising skip at 5.66 m/s at a depth of 32 m, where the limit is 5.00 m/s.",
    "Too fast in Top. Stage 2 runs the descending skip at 8.00 m/s at a depth of 32 m, where the limit is 5.00 m/s.",
  ]
}

test "a zone for the descending skip lets the rising one by" {
  tab = open_plain_trip([
    Zone { id: 1, name: "Foot", from: 936, to: 1000, limit: 8, binds: :descending },
  ])
  expect tab.is_visible("Accepted.")
    and one_skip_zones(tab) == ["For the descending skip only: Foot."]
  tab.click("Shaft and limits")
  enter(tab, "Zone 1 from", "935.9")
  expect faults(tab) == [
    "Too fast in Foot. Stage 4 runs the descending skip at 8.01 m/s at a depth of 935.9 m, where the limit is 8.00 m/s.",
  ]
}

test "a new zone refuses the trip once its limit is lowered, until it's moved or removed" {
  tab = open_old_today()
  tab.click("Shaft and limits")
  tab.click("Add a zone")
  expect faults(tab) == []

  enter(tab, "Zone 5 name", " Wet ground ")
  enter(tab, "Zone 5 name", "  ")
  enter(tab, "Zone 5 limit", "12")
  expect faults(tab) == [
    "Too fast in Wet ground. Stage 7 runs the rising skip at 14.00 m/s at a depth of 500 m, where the limit is 12.00 m/s.",
    "Too fast in Wet ground. Stage 7 runs the descending skip at 14.00 m/s at a depth of 400 m, where the limit is 12.00 m/s.",
  ]
  expect tab.count(css(".zone-row.broken")) == 1

  enter(tab, "Zone 5 from", "800")
  expect faults(tab).size == 2

  // The rising skip is now clear of it, and the descending one is once it starts at 900 m.
  enter(tab, "Zone 5 to", "900")
  expect faults(tab).size == 1
  enter(tab, "Zone 5 from", "900")
  expect faults(tab) == []

  enter(tab, "Zone 5 limit", "5")
  tab.click("Remove Wet ground")
  expect faults(tab) == [] and tab.count(css(".zone-row")) == 4
}

test "a lower top speed refuses the cruise" {
  tab = open_old_today()
  tab.click("Shaft and limits")
  enter(tab, "Top speed, m/s", "13.99")
  expect faults(tab)[0].starts_with("Too fast in Open shaft.")
}

test "moving the pocket resizes the cruise, and leaves the zones where they are" {
  tab = open_old_today()
  tab.click("Shaft and limits")
  enter(tab, "Loading pocket's depth, m", "1050")
  expect tab.texts(css(".fault strong"))
    == ["Too fast in Worn guides.", "Too fast in Loading pocket."]

  enter(tab, "Loading pocket's depth, m", "860")
  expect faults(tab) == [] and tab.is_visible("The skip never passes through this zone.")
  tab.click("Stages")
  expect cruise_time(tab) == "22.5"
}

test "there's room for twelve zones" {
  tab = open_old_today()
  tab.click("Shaft and limits")
  for _ in 0..8 { tab.click("Add a zone") }
  expect tab.is_disabled("Add a zone") and tab.count(css(".zone-row")) == 12
}

test "the top speed is named with no arrow, even beside a zone that's just like it" {
  tab = open_new_page()
  tab.click("Shaft and limits")
  enter(tab, "Top speed, m/s", "13.99")
  reason = "Too fast in Open shaft."
  expect tab.texts(css(".fault strong")) == [reason]
  expect tab.texts(css(".limit-name.broken")) == ["Open shaft"]
  expect tab.texts(css(".zone.broken text")) == ["Open shaft"]

  tab.click("Add a zone")
  for (field, entry) in [("name", "Open shaft"), ("from", "0"), ("to", "1000")] {
    enter(tab, "Zone 5 {field}", entry)
  }

  tab.type("Zone 5 binds", "Rising only")
  expect tab.value("Zone 5 limit") == "13.99"
    and tab.texts(css(".fault strong")) == [reason, reason]
  expect tab.texts(css(".limit-name.broken")) == ["Open shaft ↑", "Open shaft"]
  expect tab.texts(css(".zone.broken text")) == ["Open shaft ↑ only", "Open shaft"]
}
