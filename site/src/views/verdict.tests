import test_tabs { BrowserTab, css }
import ./helpers {
  cautions, enter, faults, figures, open_new_page, open_old_today, pick, save_as, style,
}

with test_tabs

// The heating and the bounce are from a separate integration, in steps of a millisecond. It gave
// 94.8% and 126.99 mm.
test "Old Today is accepted, with its figures" {
  tab = open_old_today()
  expect figures(tab) == ["780 t/h", "137.5 s", "95%", "127 mm"]
  expect tab.texts(css(".figures .detail"))
    == ["26 trips of 30 t", "25.0 s at rest", "max 100", "max 150"]
  expect tab.is_visible("Accepted.") and cautions(tab) == []
  expect style(tab, css(".hour > div")).contains("99.31%")
  expect style(tab, css(".figures > :nth-child(3) .bar > span")).contains("63%")
}

test "cutting what the page says gains a trip, and a tenth less gains nothing" {
  tab = open_old_today()
  expect tab.texts(css(".next")) == [
    "An hour fits 26 whole trips, with 25.0 s left over. Cut 4.2 s from the cycle to fit one more.",
  ]
  enter(tab, "11. Dump time", "5.9")
  expect figures(tab)[..2] == ["780 t/h", "133.4 s"]
  enter(tab, "12. Changeover time", "2.9")
  expect figures(tab)[..2] == ["810 t/h", "133.3 s"]
}

test "retiming that slips a fast stretch into a slow zone is refused" {
  tab = open_old_today()
  enter(tab, "5. Hold time", "22.4")
  expect faults(tab) == []

  enter(tab, "5. Hold time", "22.3")
  expect faults(tab)[0].contains("10.01 m/s")

  enter(tab, "5. Hold time", "20")
  expect faults(tab) == [
    "Too fast in Worn guides. Stage 6 runs the rising skip at 11.25 m/s at a depth of 700 m, where the limit is 10.00 m/s.",
  ]
  expect figures(tab)[0] == "Refused" and not tab.is_visible("Accepted.")
  expect tab.texts(css(".speeding strong")) == ["6. Accelerate"]
  expect tab.texts(css(".zone.broken text")) == ["Worn guides ↑ only"]
}

test "a trip that doesn't stop is refused" {
  tab = open_old_today()
  pick(tab, "10. Brake", "Remove")
  expect faults(tab)
    == ["Doesn't stop. The last stage ends at 0.80 m/s. Finish with a change of speed to 0."]
}

test "a trip that misses the dumping level says by how much" {
  tab = open_old_today()
  enter(tab, "5. Hold time", "70")
  expect faults(tab)[0].contains("ends 15.2 m above")

  // That's 776 m to the end of the hold, and then 35 m, 8 m and 7.2 m.
  enter(tab, "6. Accelerate speed", "0")
  expect faults(tab)[0].contains("ends 173.8 m below")
}

test "a harsh trip is accepted with warnings" {
  tab = open_old_today()
  enter(tab, "6. Accelerate easing", "0")
  enter(tab, "6. Accelerate time", "0.5")
  expect tab.is_visible("Accepted.") and tab.count(css(".figures .over")) == 2

  // The pull is 323.7 kN for the ore, and 200.88 t at 8 m/s².
  expect cautions(tab) == [
    "Stage 6 reaches 8.00 m/s², where 1.20 m/s² is allowed.",
    "Trip after trip, the motor would overheat.",
    "It needs a pull of 1931 kN, and the motor's peak is 560 kN.",
    "The rising skip would bounce more than the 150 mm allowed.",
  ]
}

test "a stop that could slip the ropes is accepted, with a warning" {
  tab = open_old_today()
  enter(tab, "10. Brake time", "0.2")
  expect tab.is_visible("Accepted.") and figures(tab)[..2] == ["780 t/h", "135.8 s"]
  expect cautions(tab) == [
    "Stage 10 reaches 4.00 m/s², where 1.20 m/s² is allowed.",
    "The descending skip would bounce more than the 150 mm allowed.",
  ]
}

test "the warning names the steepest stage, and the earliest on a tie, even in a refused trip" {
  tab = open_old_today()
  enter(tab, "2. Accelerate time", "0.3")
  enter(tab, "10. Brake time", "0.4")
  expect cautions(tab)[0].starts_with("Stage 10 reaches 2.00 m/s²")
  enter(tab, "2. Accelerate speed", "0.6")
  expect cautions(tab)[0].starts_with("Stage 2 reaches 2.00 m/s²")
  enter(tab, "5. Hold time", "10")
  expect faults(tab).size == 1
  expect cautions(tab) == ["Stage 2 reaches 2.00 m/s², where 1.20 m/s² is allowed."]
}

test "the verdict starts at the top of its panel, however tall that is" {
  tab = open_old_today()
  tab.resize(1440, 900)
  for _ in 0..3 { pick(tab, "1. Load", "Add a wait below") }
  panel = tab.bounding_box(css(".verdict"))
  expect panel.height > 200.0 and tab.bounding_box(css(".verdict .success")).y - panel.y < 20.0
}

// The bounces below were worked out by a separate model of the ropes, which isn't in this project,
// so they may be 3 mm either way.
fn bounce_is_about(tab: BrowserTab, millimeters: Int) -> Bool {
  shown = figures(tab)[3].replace(" mm", "").to_int() else panic("that isn't a bounce")
  (shown - millimeters).abs() <= 3
}

const descending_warning = "The descending skip would bounce more than the 150 mm allowed."

test "a hard last stop bounces the descending skip, in the editor and as a version" {
  tab = open_new_page()
  enter(tab, "12. Brake time", "0.7")
  expect figures(tab)[..2] == ["720 t/h", "146.1 s"] and bounce_is_about(tab, 181)
  expect tab.is_visible("Accepted.") and cautions(tab) == [descending_warning]

  save_as(tab, "Hard stop")
  expect tab.texts(css(".versions .name"))[2] == "Hard stop"
  expect tab.texts(css(".versions tr:nth-child(3) .warning")) == [figures(tab)[3]]

  enter(tab, "12. Brake time", "1.0")
  expect bounce_is_about(tab, 147) and cautions(tab) == []
  enter(tab, "12. Brake time", "1.5")
  expect figures(tab)[3] == "119 mm"
}

test "a tuned trip with a hard last stop is warned of, and one as quick without it is clean" {
  tab = open_new_page()
  tab.click("Open Tuned to the rope")
  enter(tab, "6. Accelerate speed", "15.95")
  for (leg, time) in [("6. Accelerate", "7.6"), ("11. Creep", "4.7"), ("12. Brake", "0.9")] {
    enter(tab, "{leg} time", time)
  }

  expect figures(tab)[..2] == ["780 t/h", "138.4 s"] and bounce_is_about(tab, 194)
  expect cautions(tab) == [descending_warning]

  for (leg, time) in [("3. Creep", "4.6"), ("11. Creep", "4.5"), ("12. Brake", "1.5")] {
    enter(tab, "{leg} time", time)
  }

  expect figures(tab)[..2] == ["780 t/h", "138.4 s"] and bounce_is_about(tab, 81)
  expect cautions(tab) == []
}

// The pull is 323.7 kN for the ore, and 200.88 t at 1.2 m/s².
test "easing doesn't hide a pull that's over the motor's peak" {
  tab = open_new_page()
  (time, easing) = each(("0.5", "0"), ("1.0", "0.5"))
  enter(tab, "2. Accelerate speed", "0.60")
  enter(tab, "2. Accelerate time", time)
  enter(tab, "2. Accelerate easing", easing)
  tab.click("Hoist")
  enter(tab, "Bounce allowed, mm", "300")
  expect cautions(tab) == ["It needs a pull of 565 kN, and the motor's peak is 560 kN."]
  if time == "1.0" { expect figures(tab)[1..3] == ["146.3 s", "96%"] }

  enter(tab, "Peak pull, kN", "565")
  expect tab.is_visible("Accepted.") and cautions(tab) == []
}
