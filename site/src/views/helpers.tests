// Steps that the page tests share.
import json
import test_tabs { BoundingBox, BrowserTab, css, open_blank_tab }
import ../rules/example
import ../rules/old_mine { stored_draft, stored_versions }
import ../rules/plan { Plan, numbered, ramp }
import ../rules/shaft { Shaft, Zone }
import ../rules/study { Study }

// Opens Old Today and its versions, as the first release stored them, unless another tab has stored
// something. Most figures in the tests were worked out by hand for those. With reduced motion the
// preview starts paused, so that a test doesn't pay for its frames.
pub fn open_old_today(is_playing: Bool = false) -> BrowserTab {
  tab = open_blank_tab()
  for (key, text) in [("draft", stored_draft), ("versions", stored_versions)] {
    if tab.stored(:local, key) is none { tab.store(:local, key, text) }
  }

  if not is_playing { tab.set_reduced_motion(true) }
  tab.visit("/")
  tab
}

// Opens the examples, as a browser with nothing stored does.
pub fn open_new_page() -> BrowserTab {
  tab = open_blank_tab()
  tab.set_reduced_motion(true)
  tab.visit("/")
  tab
}

pub const availability_field = "Availability, %"

// Opens the examples, and enters this availability.
pub fn open_today_at(percent: Int) -> BrowserTab {
  tab = open_new_page()
  tab.type(availability_field, "{percent}")
  tab.press("tab")
  tab
}

// The skips gain 1 m/s² for the first 50 m, and lose 0.5 m/s² for the last 100 m.
pub fn open_plain_trip(zones: List<Zone> = []) -> BrowserTab {
  stages = numbered([ramp(10, 10), :cruise, ramp(0, 20)])
  plan = Plan { loading: 10, stages, dumping: 10, changeover: 0 }
  open_study(Study { ..example.today, plan, shaft: Shaft { depth: 1000, top_speed: 16, zones } })
}

pub fn open_study(study: Study) -> BrowserTab {
  tab = open_new_page()
  store_draft(tab, study)
  tab
}

// The trip that's being edited, as the browser keeps it.
pub fn draft_text(tab: BrowserTab) -> Text { stored_text(tab, "draft") }

// The page hears of this as of another tab's edit.
pub fn store_draft(tab: BrowserTab, study: Study) { tab.store(:local, "draft", json.encode(study)) }

// A tab that's frozen doesn't hear of the change.
pub fn rewrite_draft(tab: BrowserTab, from: Str, to: Str, is_heard: Bool = true) {
  tab.store(:local, "draft", rewritten(draft_text(tab), from, to), is_heard)
}

pub fn rewrite_versions(tab: BrowserTab, from: Str, to: Str) {
  tab.store(:local, "versions", rewritten(stored_text(tab, "versions"), from, to))
}

fn stored_text(tab: BrowserTab, key: Str) -> Text {
  tab.stored(:local, key) else panic("nothing has been kept")
}

fn rewritten(text: Str, from: Str, to: Str) -> Text {
  if not text.contains(from) { panic("there's nothing to rewrite") }
  text.replace(from, to)
}

pub fn enter(tab: BrowserTab, field: Str, text: Str) {
  tab.type(field, text)
  tab.press("enter")
}

pub fn pick(tab: BrowserTab, leg: Str, item: Str) {
  tab.click("More for {leg}")
  tab.click(item)
}

pub fn cruise_time(tab: BrowserTab) -> Text { tab.texts(css(".fitted"))[0] }

// The output, the cycle time, the heating and the bounce.
pub fn figures(tab: BrowserTab) -> List<Text> { tab.texts(css(".figures .value")) }

// A column of the table of versions.
pub fn cells(tab: BrowserTab, column: Int) -> List<Text> {
  tab.texts(css(".versions tbody tr:has(.name) > :nth-child({column})"))
}

pub fn save_as(tab: BrowserTab, name: Str) {
  tab.click("Save version")
  enter(tab, css("dialog input"), name)
}

pub fn faults(tab: BrowserTab) -> List<Text> { tab.texts(css(".fault")) }

pub fn cautions(tab: BrowserTab) -> List<Text> { tab.texts(css(".caution")) }

// The value that a line in a chart has at each time.
pub fn line(tab: BrowserTab, selector: Str) -> Map<Text, F64> {
  points = tab.attribute(css(selector), "points") else panic("that isn't a line")
  Map.of(points.split(' ').list(), point => {
    (time, value) = point.cut(',')
    (Text(time), value?.to_float() else panic("that isn't a point"))
  })
}

pub fn style(tab: BrowserTab, target: Str) -> Text { tab.attribute(target, "style") else "" }

// Whether any two of these are drawn over one another, by more than a rounding.
pub fn any_overlap(tab: BrowserTab, target: Str) -> Bool {
  boxes = tab.bounding_boxes(target).map(box => {
    BoundingBox { x: box.x + 0.5, y: box.y + 0.5, width: box.width - 1.0, height: box.height - 1.0 }
  })

  for i, box in boxes {
    if boxes[..i].any(other => other.overlaps(box)) { return true }
  }

  false
}
