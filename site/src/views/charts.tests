import test_tabs { BrowserTab, css }
import ../rules/old_mine { old_today }
import ../rules/shaft { Binding, SpeedLimit, Zone }
import ../rules/units { Depth, Meters }
import ./helpers {
  any_overlap, enter, faults, line, open_new_page, open_old_today, open_plain_trip, store_draft,
  style,
}

with test_tabs

test "each chart draws its own measure, and follows an edit" {
  tab = open_old_today()
  speed = line(tab, ".speed-chart .line")
  expect ["5", "16", "25", "40", "80", "120", "130"].map(time => speed[time])
    == [0.0, 0.5, 5.25, 10.0, 14.0, 0.8, 0.0]

  // In stage 4, 200.88 t gain 9.5 m/s in 14 - 0.5 s.
  pull = line(tab, ".pull-chart .line")
  expect ["5", "25", "80", "130"].map(time => pull[time].round()) == [0.0, 465.0, 324.0, 0.0]
  expect tab.is_visible("Peak 466, RMS 302. Dashes mark the rated 310")

  bounce = line(tab, ".bounce-chart .line.rising").values()
  expect bounce.all(mm => mm.abs() <= 127.0) and bounce.any(mm => mm.abs() > 126.0)

  enter(tab, "6. Accelerate speed", "15")
  expect line(tab, ".speed-chart .line")["80"] == 15.0
}

test "the bounce chart draws both skips, and says which is which" {
  tab = open_new_page()
  enter(tab, "12. Brake time", "0.7")
  expect tab.texts(css(".skip-key")) == ["Rising ↑ 119", "Descending ↓ 182"]

  // Loading sets off only the rising skip, and the last stop ends at 133.1 s.
  (rising, descending) = (line(tab, ".bounce.rising"), line(tab, ".bounce.descending"))
  expect rising["5"] != 0.0 and descending["5"] == 0.0
  expect rising.values().all(mm => mm.abs() <= 119.0)
  expect descending.any(
    (time, mm) => mm.abs() > 178.0 and time.to_float() is some(at) and at >= 133.1
  )
}

test "a limit is shaded while the skip is in its zone, wherever retiming puts that" {
  tab = open_old_today()

  // The hold starts at 32 s, 64 m short of the worn guides, which are 160 m long.
  expect tab.attribute(css(".limit[y='10']"), "x") == "38.4"
  enter(tab, "1. Load time", "7")
  expect tab.attribute(css(".limit[y='10']"), "x") == "33.4"
  expect tab.count(css(".limit.broken")) == 0
  enter(tab, "5. Hold time", "20")
  expect tab.attribute(css(".limit.broken"), "y") == "10"
}

test "a click on a chart shows that moment" {
  tab = open_old_today()
  tab.click(css(".bounce-chart svg"))
  expect tab.texts(css(".readings dt"))[0] == "7. Cruise"
}

test "the stages' colors and the axes' labels are in their places" {
  tab = open_old_today()
  cruise = line(tab, ".area.phase-cruise").keys()
  expect cruise[..2] == ["62", "62.1"] and cruise.last() == "94.5"

  // The chart is 140 s wide, and 17.92 m/s high.
  expect style(tab, css(".speed-chart .mark", text: "10")).contains("top: 44.19")
  expect style(tab, css(".time-axis span", text: "100 s")).contains("left: 71.42")
  expect tab.texts(css(".speed-chart .mark")) == ["0", "5", "10", "15"]
}

test "a zone that's passed between two ticks is shaded too" {
  tab = open_old_today()
  tab.click("Shaft and limits")
  tab.click("Add a zone")
  enter(tab, "Zone 5 from", "499.5")
  enter(tab, "Zone 5 limit", "5")
  expect tab.count(css(".limit.broken")) == 2 and tab.count(css(".limit[width='0']")) == 0
}

test "a zone of any length can be seen on the speed chart, if the skip passes through it" {
  set_time_limit(120s)
  tab = open_old_today()
  tab.resize(each(360, 1280), 800)
  shade = css(".limit[y='0.1']")

  // These are the times at which Old Today's skip is at each depth.
  for (depth, time) in [(Meters(999), 15.0), (924, 32.0), (500, 69.86), (470, 72.0), (4, 118.5)] {
    for length in [Meters(0), 0.1, 1, 4] {
      show_zone(tab, depth - length, depth)
      start = tab.attribute(shade, "x")?.to_float() else panic("it has no place")
      expect (start - time).abs() < 0.11 and tab.bounding_box(shade).width >= 1.0
    }
  }

  show_zone(tab, 1100, 1200)
  expect tab.attribute(shade, "width") == "0"
}

fn show_zone(tab: BrowserTab, from: Depth, to: Depth) {
  var study = old_today()
  study.shaft.zones = [Zone { id: 1, name: "Slow", from, to, limit: 0.1 }]
  store_draft(tab, study)
}

test "the amber covers each skip's time in a zone that binds it, and is red if that skip is over" {
  binds = Binding.all[each(0..3)]
  tab = open_plain_trip([Zone { id: 1, name: "Top", from: 8, to: 32, limit: 7, binds }])
  expect tab.count(css(".limit[y='7']")) == if binds == :both { 2 } else { 1 }

  // The descending skip is there from 4 s to 8 s after it starts, and reaches 8 m/s.
  expect tab.count(css(".limit.broken")) == if binds == :rising { 0 } else { 1 }
  if binds != :rising {
    expect tab.attribute(css(".limit.broken[x='14']"), "width") == "4.1"
  }

  // The rising one is there from 11.3 s to 5.7 s before it stops, at 125 s.
  if binds != :descending {
    expect tab.attribute(css(".limit[y='7'][x='113.7']"), "width") == "5.7"
  }
}

test "an overshoot draws no amber for the descending skip below the pocket" {
  zone = Zone { id: 1, name: "Sump", from: 1010, to: 1050, limit: 7, binds: :descending }
  tab = open_plain_trip([zone])
  enter(tab, "4. Brake time", "220")
  expect tab.is_visible("Overshoots.") and tab.attribute(css(".limit[y='7']"), "width") == "0"
}

test "a band's name says whose it is, and is clear of the other skip's" {
  tab = open_new_page()
  tab.resize(each(360, 1280), 800)
  expect tab.texts(css(".limit-name"))
      .filter(name => name.starts_with("Worn"))
      .map(name => name.ends_with("↑"))
    == [true, false]
  expect not any_overlap(tab, css(".limit-name"))
}

test "the zones that an overshoot rushes through are named" {
  tab = open_old_today()
  enter(tab, "5. Hold time", "80")
  for name in ["Collar", "Dump scrolls"] { expect tab.has_text(css(".limit-names"), name) }
}

// Both skips break each of these. Some are close together, some are at the ends of the travel, and
// one's limit is near the top of the chart.
const broken_zones: List<(Depth, Depth, SpeedLimit)> = [
  (1, 1, 0.1), (2, 3, 0.1), (300, 300, 5), (300, 310, 9), (400, 700, 5), (500, 500, 15.8),
  (999, 999, 1),
]

test "every broken limit is named in both plots, whole and clear of the others, however narrow" {
  set_time_limit(120s)
  zones = List.filled_by(broken_zones.size, i => {
    (from, to, limit) = broken_zones[i]
    Zone { id: i + 1, name: "Bad joint {i}", from, to, limit, binds: :both }
  })

  tab = open_plain_trip(zones)
  tab.resize(each(360, 1280), 800)
  enter(tab, "2. Accelerate speed", "16.1")
  expect faults(tab).size == 2 * zones.size + 1

  for name in zones.map(zone => zone.name) + ["Open shaft"] {
    bands = if name == "Open shaft" { 1 } else { 2 }
    expect tab.texts(css(".limit-name")).count(text => text.starts_with(name)) == bands
    expect tab.texts(css(".zone text")).count(text => text == name) == 1
  }

  expect not any_overlap(tab, css(".limit-name")) and not any_overlap(tab, css(".zone text"))
  expect not tab.overflows_horizontally(css(".limit-names, .limit-name"))
  plot = tab.bounding_box(css(".speed-chart .plot"))
  for box in tab.bounding_boxes(css(".limit-name")) {
    expect box.y + box.height <= plot.y + plot.height
  }
}

test "the pull's line stays below its peak in a stage that's all easing" {
  tab = open_new_page()
  for (field, entry) in [("speed", "0.60"), ("time", "1.0"), ("easing", "0.5")] {
    enter(tab, "2. Accelerate {field}", entry)
  }

  expect tab.has_text(css(".pull-chart figcaption"), "Peak 565,")
  expect line(tab, ".pull-chart .line").values().map(pull => pull.round().to_int_clamped()).max()
    == 541
}
