import test_tabs { css }
import ./helpers { enter, open_page }

with test_tabs

test "an overshoot's line is clear of the title" {
  tab = open_page()
  enter(tab, "5. Hold time", "80")
  expect not tab.bounding_box(css(".by-depth")).overlaps(tab.bounding_box(css(".heading")))
}
