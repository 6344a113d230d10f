import test_tabs { BrowserTab, css }
import ./helpers {
  availability_field, cells, enter, faults, figures, open_new_page, open_old_today, open_today_at,
  save_as, style,
}

with test_tabs

test "it starts at 100, with nothing stored or with what an earlier release stored" {
  is_new = each(true, false)
  tab = if is_new { open_new_page() } else { open_old_today() }
  expect tab.value(availability_field) == "100"
  expect cells(tab, 2) == if is_new { ["810", "750", "720"] } else { ["900", "810", "780"] }
}

// 2700 s fit 20, 18 and 18 of the examples' trips, and 1800 s fit 13, 12 and 12.
test "it changes the whole trips and the tonnes, and no other figure" {
  tab = open_new_page()
  others = [5, 6, 7, 8, 9].map(column => cells(tab, column))
  enter(tab, availability_field, "75")
  expect figures(tab) == ["540 t/h", "147.4 s", "96%", "119 mm"]
  expect tab.texts(css(".output .detail")) == ["18 trips of 30 t"]
  expect tab.is_visible("Accepted.") and tab.is_disabled("Undo")
  expect cells(tab, 2) == ["600", "540", "540"] and cells(tab, 3) == ["+60", "±0", "±0"]
  expect cells(tab, 4) == ["20", "18", "18"]
  expect [5, 6, 7, 8, 9].map(column => cells(tab, column)) == others

  enter(tab, availability_field, "50")
  expect figures(tab)[0] == "360 t/h" and cells(tab, 2) == ["390", "360", "360"]
  enter(tab, availability_field, "100")
  expect figures(tab)[0] == "720 t/h" and cells(tab, 2) == ["810", "750", "720"]
}

test "a version that's saved at one availability is shown at whichever applies" {
  tab = open_today_at(75)
  tab.click("Hoist")
  enter(tab, "Ore in each trip, t", "28")
  expect figures(tab)[0] == "504 t/h" and tab.texts(css(".output .change")) == ["−36 vs Today"]
  save_as(tab, "Light")
  expect [2, 3].map(column => cells(tab, column)[3]) == ["504", "−36"]
  enter(tab, availability_field, "100")
  expect [2, 3].map(column => cells(tab, column)[3]) == ["672", "−48"]
}

test "it isn't unsaved work, earns no badge, and outlasts opening a version and a reload" {
  tab = open_today_at(80)
  tab.click("Open Tuned to the rope")
  for _ in 0..2 {
    expect tab.count(css("dialog")) == 0 and tab.count(css(".versions .badge")) == 0
    expect tab.value(availability_field) == "80" and figures(tab)[..2] == ["600 t/h", "143.0 s"]
    tab.reload()
  }
}

test "Undo and Redo leave it alone" {
  tab = open_new_page()
  enter(tab, "1. Load time", "11")
  enter(tab, availability_field, "75")
  tab.click("Undo")
  expect tab.value(availability_field) == "75" and figures(tab)[..2] == ["540 t/h", "147.4 s"]
  enter(tab, availability_field, "50")
  tab.click("Redo")
  expect tab.value(availability_field) == "50" and figures(tab)[..2] == ["360 t/h", "146.4 s"]
}

test "only a whole number from 10 to 100 is taken" {
  tab = open_today_at(75)
  for entry in ["9", "101", "85.5", ""] {
    enter(tab, availability_field, entry)
    tab.click("4×")
    expect tab.value(availability_field) == "75" and figures(tab)[0] == "540 t/h"
  }

  for (entry, output) in [("10", "60 t/h"), ("100", "720 t/h")] {
    enter(tab, availability_field, entry)
    expect figures(tab)[0] == output
  }
}

test "a trip is refused just as it is at 100" {
  tab = open_today_at(75)
  enter(tab, "4. Accelerate time", "10")
  reasons = faults(tab)
  expect figures(tab)[0] == "Refused"
  expect tab.texts(css(".fault strong")).has("Too fast in Collar.")
  expect tab.texts(css(".fault strong")).has("Too fast in Worn guides.")
  enter(tab, availability_field, "100")
  expect faults(tab) == reasons
}

test "if what's kept can't be read, it's 100, and nothing else is lost" {
  set_time_limit(120s)
  tab = open_today_at(75)
  enter(tab, "1. Load time", "11")
  save_as(tab, "Trial")
  for damaged in ["", "9", "101", "85.5", "null", `"75"`, `{`] {
    tab.store(:local, "availability", damaged)
    tab.reload()
    expect tab.value(availability_field) == "100" and figures(tab)[..2] == ["720 t/h", "146.4 s"]
    expect cells(tab, 2) == ["810", "750", "720", "720"]
  }

  enter(tab, availability_field, "50")
  tab.reload()
  expect tab.value(availability_field) == "50"
}

test "two tabs share it, and it doesn't cost either of them an Undo" {
  (first, second) = (open_new_page(), open_new_page())
  enter(first, "1. Load time", "11")
  enter(second, availability_field, "75")
  expect first.value(availability_field) == "75"
    and figures(first)[0] == "540 t/h"
    and first.is_enabled("Undo")
}

fn mentions(tab: BrowserTab) -> List<Text> {
  tab.texts(css(".output .availability, #versions hgroup strong")).map(text => Text(text.trim()))
}

test "below 100, the output and the table say what it is, even with no output and no versions" {
  tab = open_today_at(99)
  said: List<Text> = ["99% availability", "Every version is at 99% availability."]
  expect mentions(tab) == said and tab.has_text(css(".versions thead"), "Tonnes per hour at 99%")
  enter(tab, availability_field, "100")
  expect mentions(tab) == [] and not tab.has_text(css(".versions thead"), "%")

  enter(tab, availability_field, "99")
  enter(tab, "4. Accelerate time", "10")
  for name in tab.texts(css(".versions .name")) { tab.press_in("Delete {name}", "enter") }
  expect figures(tab)[0] == "Refused" and mentions(tab) == said
}

// 18 trips take 2653.2 s of the 2700, and 19 need a cycle of 142.1 s.
test "cutting what the page says gains a trip in the available time, and a tenth less doesn't" {
  tab = open_today_at(75)
  expect tab.texts(css(".next")) == [
    "At 75% availability, an hour fits 18 whole trips, with 46.8 s left over. Cut 5.3 s from the cycle to fit one more.",
  ]
  expect style(tab, css(".hour > div")).contains("98.27%")
  enter(tab, "1. Load time", "6.8")
  expect figures(tab)[..2] == ["540 t/h", "142.2 s"]
  enter(tab, "1. Load time", "6.7")
  expect figures(tab)[..2] == ["570 t/h", "142.1 s"]
}

test "a trip that's longer than the available time is accepted and saved, with 0 t/h" {
  tab = open_today_at(10)
  enter(tab, "1. Load time", "230")
  expect figures(tab)[..2] == ["0 t/h", "365.4 s"] and tab.is_visible("Accepted.")
  expect tab.has_text(css(".next"), "fits 0 whole trips, with 360.0 s left over. Cut 5.4 s")
  expect tab.count(css(".hour > div")) == 0

  save_as(tab, "Slow")
  expect cells(tab, 2) == ["60", "60", "60", "0"] and cells(tab, 3)[3] == "−60"
  for name in tab.texts(css(".versions .name"))[..3] { tab.press_in("Delete {name}", "enter") }
  expect cells(tab, 2) == ["0"] and tab.count(css(".tonnage .bar > span")) == 0
}

// Chromium rounds each box to a 64th of a pixel, so two lines and a box of two lines differ by
// that.
fn figures_height(tab: BrowserTab) -> F64 { tab.bounding_box(css(".figures")).height.round() }

test "below 100 the page fits any screen, and a refusal doesn't move the chart under the figures" {
  set_time_limit(120s)
  tab = open_today_at(75)
  for width in [360, 800, 1280] {
    tab.resize(width, 800)
    expect not tab.overflows_horizontally(css("html, .availability"))
    height = figures_height(tab)
    for (entry, time) in [("4. Accelerate time", "10"), ("5. Hold time", "200")] {
      enter(tab, entry, time)
      expect figures(tab)[0] == "Refused" and figures_height(tab) == height
      tab.click("Undo")
    }
  }
}
