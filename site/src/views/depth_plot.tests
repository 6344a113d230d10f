import test_tabs { css }
import ./helpers { any_overlap, enter, open_new_page, open_old_today }

with test_tabs

test "an overshoot's line is clear of the title" {
  tab = open_old_today()
  enter(tab, "5. Hold time", "80")
  expect not tab.bounding_box(css(".by-depth.rising"))
    .overlaps(tab.bounding_box(css("text.heading")))
}

test "however far a trip goes, all that's plotted is below the headings and inside the picture" {
  set_time_limit(120s)
  tab = open_old_today()
  tab.resize(each(360, 1280), 800)
  for time in ["23", "70", "73", "80", "300"] {
    enter(tab, "5. Hold time", time)
    tab.type("Time in the cycle", tab.attribute("Time in the cycle", "max") else "")
    picture = tab.bounding_box(css(".preview > svg"))
    for heading in tab.bounding_boxes(css(".heading")) {
      for drawn in tab.bounding_boxes(css(".by-depth, .marker, .other-marker, .zone")) {
        expect drawn.y > heading.y + heading.height
        expect drawn.y + drawn.height < picture.y + picture.height
      }
    }
  }
}

test "each skip has its own line, and its own marker" {
  tab = open_old_today()
  expect tab.texts(css(".key")) == ["Rising ↑", "Descending ↓"]

  // At 40 s the speed is 10 m/s, with the rising skip 156 m up and the other 156 m down.
  tab.type("Time in the cycle", "400")
  (rising, descending) = (css(".by-depth.rising"), css(".by-depth.descending"))
  expect tab.attribute(rising, "points")?.contains(" 263.5,540 ") == true
  expect tab.attribute(descending, "points")?.contains(" 263.5,196 ") == true
  expect tab.attribute(css(".marker"), "cy") == "540"
  expect tab.attribute(css(".other-marker"), "cy") == "196"
}

test "a zone that binds one skip says which, however thin it is" {
  tab = open_old_today()
  tab.click("Shaft and limits")
  tab.type("Zone 2 binds", "Both skips")
  tab.type("Zone 4 binds", "Descending only")
  expect tab.texts(css(".zone text"))
    == ["Dump scrolls ↑ only", "Collar", "Worn guides ↑ only", "Loading pocket ↓ only"]
  expect not any_overlap(tab, css(".zone text"))
}

test "every zone is named, however thin, clear of the others and inside the picture" {
  tab = open_new_page()
  tab.resize(each(360, 1280), 800)
  expect tab.texts(css(".zone text")) == ["Dump scrolls", "Collar", "Worn guides", "Loading pocket"]
  expect not any_overlap(tab, css(".zone text"))
  picture = tab.bounding_box(css(".preview > svg"))
  for name in tab.bounding_boxes(css(".zone text")) {
    expect name.y + name.height < picture.y + picture.height
  }
}
