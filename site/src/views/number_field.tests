import test_tabs { BrowserTab, css }
import ./helpers { availability_field, enter, figures, open_new_page, open_today_at }

with test_tabs

test "Ctrl+Z in a field brings back the trip that a version replaced, and not the availability" {
  tab = open_today_at(75)
  tab.click("Open Flat out")
  tab.click("1. Load time")
  tab.press("ctrl+z")
  expect figures(tab)[..2] == ["540 t/h", "147.4 s"] and tab.value(availability_field) == "75"
  tab.press("ctrl+shift+z")
  expect figures(tab)[..2] == ["600 t/h", "130.0 s"] and tab.value(availability_field) == "75"
  tab.click(css("h1"))
  tab.reload()
  expect figures(tab)[0] == "600 t/h" and tab.value(availability_field) == "75"
}

test "one Ctrl+Z too many after an edit does nothing" {
  tab = open_today_at(75)
  tab.type("4. Accelerate time", "15")
  tab.press("tab")
  expect figures(tab)[1] == "148.0 s"
  tab.press("ctrl+z")
  expect tab.value("4. Accelerate time") == "14.0" and figures(tab)[1] == "147.4 s"
  for _ in 0..3 { tab.press("ctrl+z") }
  tab.click(css("h1"))
  expect tab.value(availability_field) == "75" and figures(tab)[0] == "540 t/h"
}

const focused = css("input[type='number']:focus")

// Tabs to each of a sheet's number fields, or to the availability for "". So a field that's added
// later is tried too.
fn in_each_number_field(tab: BrowserTab, sheet: Str, visit: fn()) {
  if sheet == "" {
    tab.focus(availability_field)
    return visit()
  }

  tab.click(sheet)
  for _ in 0..tab.count(css(".sheet input[type='number']")) {
    tab.press("tab")
    while tab.count(focused) == 0 { tab.press("tab") }
    visit()
  }
}

test "in every number field, the keys undo and redo the trip, once any typing is taken back" {
  set_time_limit(240s)
  tab = open_today_at(75)
  tab.press_in("End of 1. Load", "right")
  in_each_number_field(tab, each("", "Stages", "Shaft and limits", "Hoist"), () => {
    entered = tab.value(focused)
    tab.type(focused, "11")
    tab.press("ctrl+z")
    expect tab.value(focused) == entered and figures(tab)[..2] == ["540 t/h", "147.5 s"]
    tab.press("ctrl+z")
    expect figures(tab)[1] == "147.4 s" and tab.is_disabled("Undo")
    tab.press("ctrl+shift+z")
    expect figures(tab)[1] == "147.5 s" and tab.value(focused) == entered
  })
}

type Place = title | own_field | stage_field | zone_name | version_name | help

test "wherever the focus is, no key for undo or redo changes an availability that's entered" {
  set_time_limit(240s)
  tab = open_new_page()
  for percent in ["50", "75"] { enter(tab, availability_field, percent) }
  match Place.all[each(0..Place.all.size)] {
    :title => tab.click(css("h1"))
    :own_field => {}
    :stage_field => tab.click("1. Load time")
    :zone_name => for target in ["Shaft and limits", "Zone 1 name"] { tab.click(target) }
    :version_name => tab.click("Save version")
    :help => tab.click("How it works")
  }

  for key in ["ctrl+z", "ctrl+z", "ctrl+y", "ctrl+shift+z", "ctrl+z", "escape"] {
    tab.press(key)
    expect tab.value(availability_field) == "75"
  }

  tab.click(css("h1"))
  expect tab.value(availability_field) == "75" and tab.stored(:local, "availability") == "75"
}

test "Ctrl+Z takes back typing that wouldn't be taken, with no complaint" {
  set_time_limit(120s)
  tab = open_new_page()
  enter(tab, "1. Load time", "11")
  for key in each("0 0", "backspace backspace").split(' ') { tab.press(key) }
  tab.press("ctrl+z")
  expect tab.value("1. Load time") == "11" and tab.count(css("input:invalid")) == 0
  tab.click(css("h1"))
  expect figures(tab)[1] == "146.4 s" and not tab.is_visible("Dismiss")
}

test "after an entry is turned away, Ctrl+Z does just what the Undo button does" {
  set_time_limit(120s)
  tab = open_new_page()
  enter(tab, "1. Load time", "11")
  enter(tab, "13. Dump time", "301")
  expect tab.is_visible("Dismiss")
  if each(true, false) { tab.press("ctrl+z") } else { tab.click("Undo") }
  expect figures(tab)[1] == "147.4 s" and tab.value("13. Dump time") == "10.0"
}

test "with typing that isn't entered, Ctrl+Shift+Z does just what the Redo button does" {
  set_time_limit(120s)
  tab = open_new_page()
  enter(tab, "1. Load time", "11")
  tab.click("Undo")
  (typed, cycle) = each(("8", "145.4 s"), ("301", "146.4 s"))
  tab.type("13. Dump time", typed)
  if each(true, false) { tab.press("ctrl+shift+z") } else { tab.click("Redo") }
  expect figures(tab)[1] == cycle and tab.is_disabled("Redo")
  expect tab.value("1. Load time") == if typed == "301" { "11.0" } else { "12.0" }
}

test "a good number is taken with an extra 0" {
  set_time_limit(120s)
  tab = open_new_page()
  enter(tab, "1. Load time", "12.50")
  expect figures(tab)[1] == "147.9 s"
  tab.click("Hoist")
  enter(tab, "Ore in each trip, t", "28.50")
  expect figures(tab)[0] == "684 t/h"

  for (sheet, field, typed, kept) in [
    ("Stages", "4. Accelerate easing", "1.50", "1.5"),
    ("Shaft and limits", "Zone 3 to", "950.00", "950.0"),
    ("Shaft and limits", "Zone 2 limit", "8.500", "8.50"),
    ("Hoist", "Rated pull, kN", "300.0", "300"),
    ("Hoist", availability_field, "75.0", "75"),
    ("Stages", "1. Load time", "12.55", "12.5"),
    ("Stages", availability_field, "75.5", "75"),
    ("Stages", availability_field, "101.0", "75"),
  ] {
    tab.click(sheet)
    tab.type(field, typed)
    tab.click(css("h1"))
    expect tab.value(field) == kept
  }
}

fn stored(tab: BrowserTab) -> List<Text?> {
  ["draft", "availability"].map(key => tab.stored(:local, key))
}

test "in every number field, zeros at the end make no difference, and a finer digit still does" {
  set_time_limit(240s)
  tab = open_today_at(75)
  in_each_number_field(tab, each("", "Stages", "Shaft and limits", "Hoist"), () => {
    // An arrow key gives a number that's good for this field, and what entering it should do.
    tab.press("up")
    (good, with_good) = (tab.value(focused), stored(tab))
    tab.press("down")
    without = stored(tab)
    padded = "{good}{if good.has('.') { "" } else { "." }}00000000000000000000"

    enter(tab, focused, "{padded}1")
    expect stored(tab) == without and without != with_good
    enter(tab, focused, padded)
    expect stored(tab) == with_good and tab.count(css("input:invalid")) == 0
  })
}

// A stage's title changes with its speed, so this field is found by its place.
const first_speed = css(".stages > li:first-child input.speed")

// Each has a field, one step below its range, the range's two ends, and one step above it.
table ranges_on(sheet: Str) -> List<(Text, Text)> {
  "Stages"           => [
    ("1. Load time", "0 0.1 300 300.1"),
    ("14. Changeover time", "-0.1 0 300 300.1"),
    ("4. Accelerate easing", "-0.1 0 300 300.1"),
    (first_speed, "-0.01 0 30 30.01"),
  ]
  "Shaft and limits" => [
    ("Loading pocket's depth, m", "19.9 20 4000 4000.1"),
    ("Zone 1 from", "-0.1 0 4000 4000.1"),
    ("Zone 1 to", "-0.1 0 4000 4000.1"),
    ("Top speed, m/s", "0.09 0.1 30 30.01"),
    ("Zone 1 limit", "0.09 0.1 30 30.01"),
  ]
  else               => [
    ("Ore in each trip, t", "0.9 1 1000 1000.1"),
    ("Empty skip, t", "0.9 1 1000 1000.1"),
    ("Wheel and motor, t", "0.9 1 1000 1000.1"),
    ("Mass, kg/m", "0 0.1 500 500.1"),
    ("Damping, % of critical", "-0.1 0 50 50.1"),
    ("Stiffness EA, MN", "0 1 10000 10001"),
    ("Bounce allowed, mm", "0 1 10000 10001"),
    ("Rated pull, kN", "0 1 10000 10001"),
    ("Peak pull, kN", "0 1 10000 10001"),
  ]
}

test "each field takes both ends of its range, and turns away one step beyond either" {
  set_time_limit(240s)
  tab = open_new_page()
  sheet = each("Stages", "Shaft and limits", "Hoist")
  tab.click(sheet)
  for (field, numbers) in ranges_on(sheet) {
    [below, least, most, above] = numbers.split(' ').list() else panic("there are four")
    expect tab.attribute(field, "min") == least and tab.attribute(field, "max") == most
    for (end, beyond) in [(most, above), (least, below)] {
      before = stored(tab)
      enter(tab, field, end)
      taken = stored(tab)
      enter(tab, field, beyond)
      tab.press("tab")
      expect taken != before and stored(tab) == taken
      expect tab.value(field).to_float() == end.to_float()
    }
  }
}
