import test_tabs { css }
import ./helpers { enter, open_page }

with test_tabs

test "an overshoot's line is clear of the title" {
  tab = open_page()
  enter(tab, "5. Hold time", "80")
  expect not tab.bounding_box(css(".by-depth")).overlaps(tab.bounding_box(css(".heading")))
}

test "however far a trip goes, all that's plotted is below the headings and inside the picture" {
  set_time_limit(120s)
  tab = open_page()
  tab.resize(each(360, 1280), 800)
  for time in ["23", "70", "73", "80", "300"] {
    enter(tab, "5. Hold time", time)
    tab.type("Time in the cycle", tab.attribute("Time in the cycle", "max") else "")
    picture = tab.bounding_box(css(".preview > svg"))
    for heading in tab.bounding_boxes(css(".heading")) {
      for drawn in tab.bounding_boxes(css(".by-depth, .marker, .zone")) {
        expect drawn.y > heading.y + heading.height
        expect drawn.y + drawn.height < picture.y + picture.height
      }
    }
  }
}
