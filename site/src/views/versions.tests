import json
import test_tabs { BrowserTab, css, wait }
import ../rules/old_mine { old_today }
import ./helpers {
  cells, draft_text, enter, figures, line, open_new_page, open_old_today, rewrite_draft,
  rewrite_versions, save_as, store_draft, style,
}

with test_tabs

fn names(tab: BrowserTab) -> List<Text> { tab.texts(css(".versions .name")) }

// The heating and the pull were worked out separately, and estimate.tests checks the bounces.
test "the old examples are ranked by tonnes per hour" {
  tab = open_old_today()
  expect names(tab) == ["Flat out", "Tuned to the rope", "Today"]
  expect cells(tab, 2) == ["900", "810", "780"]
  expect cells(tab, 4) == ["30", "27", "26"]
  expect cells(tab, 5) == ["118.0 s", "132.4 s", "137.5 s"]
  expect cells(tab, 6) == ["101%", "95%", "95%"]
  expect cells(tab, 7) == ["220 mm", "63 mm", "127 mm"]
  expect cells(tab, 8) == ["588 kN", "502 kN", "466 kN"]
  expect cells(tab, 9) == ["1.32 m/s²", "0.89 m/s²", "0.71 m/s²"]
  expect tab.texts(css(".reading.warning")) == ["101%", "220 mm", "588 kN", "1.32 m/s²"]
  expect style(tab, css("tbody tr:nth-child(2) .bar > span")).contains(" 90%")
}

// By hand, the cruises are 222.05 m and 228.81 m at 14 m/s, and 294.3 m at 16 m/s.
test "of the opening examples, tuning gains a trip and halves the bounce, and flat out strains" {
  tab = open_new_page()
  expect names(tab) == ["Flat out", "Tuned to the rope", "Today"]
  expect cells(tab, 2) == ["810", "750", "720"]
  expect cells(tab, 5) == ["130.0 s", "143.0 s", "147.4 s"]
  expect cells(tab, 7) == ["210 mm", "63 mm", "119 mm"]
  expect tab.texts(css(".reading.warning")) == ["102%", "210 mm", "626 kN", "1.50 m/s²"]
}

test "a saved version takes its place by tonnes and then by time, and doesn't follow later edits" {
  tab = open_old_today()
  enter(tab, "11. Dump time", "9")
  save_as(tab, " Quick dump ")
  tab.click("Hoist")
  enter(tab, "Ore in each trip, t", "33")
  save_as(tab, "")
  tab.reload()
  expect names(tab) == ["Flat out", "Version 5", "Tuned to the rope", "Quick dump", "Today"]
  expect cells(tab, 2) == ["900", "858", "810", "780", "780"]
}

test "tonnes are ranked as numbers, whatever their digits, and to the tenth" {
  tab = open_old_today()
  tab.click("Hoist")
  for payload in ["3.7", "40", "34.6"] {
    enter(tab, "Ore in each trip, t", payload)
    save_as(tab, "{payload} t")
  }

  expect names(tab) == ["40 t", "Flat out", "34.6 t", "Tuned to the rope", "Today", "3.7 t"]
  expect cells(tab, 2) == ["1040", "900", "899.6", "810", "780", "96.2"]
}

test "a refused trip isn't saved, even if the entry that spoils it was still being typed" {
  tab = open_old_today()
  tab.type("5. Hold time", "20")
  tab.click("Save version")
  expect tab.is_visible("Only an accepted trip can be saved.") and tab.count(css("dialog")) == 0
}

test "a version's steepest acceleration is marked if it's over what its own hoist allows" {
  tab = open_old_today()
  enter(tab, "10. Brake time", "0.2")
  save_as(tab, "Hard stop")
  tab.click("Hoist")
  enter(tab, "Allowed acceleration, m/s²", "4")
  save_as(tab, "New linings")
  expect names(tab)[2..4] == ["Hard stop", "New linings"]
  expect cells(tab, 9)[2..4] == ["4.00 m/s²", "4.00 m/s²"]
  expect tab.texts(css("tr:has(> :nth-child(9) .warning) .name")) == ["Flat out", "Hard stop"]
}

test "a name can't be used twice" {
  tab = open_old_today()
  save_as(tab, "Today")
  expect tab.is_visible("Another version has that name.")
  tab.click("Cancel")
  expect names(tab).size == 3
}

test "opening a version can be undone" {
  tab = open_old_today()
  enter(tab, "11. Dump time", "9")
  tab.click("Open Flat out")
  tab.click("Replace")
  expect figures(tab) == ["900 t/h", "118.0 s", "101%", "220 mm"]
    and tab.is_disabled("Open Flat out")
  tab.click("Undo")
  expect figures(tab)[1] == "136.5 s"
}

test "a deleted version can be put back, even once its name has been taken" {
  tab = open_old_today()
  tab.click("Delete Flat out")
  save_as(tab, "Flat out")
  tab.click("Put it back")
  expect names(tab) == ["Flat out (restored)", "Tuned to the rope", "Today", "Flat out"]
}

test "with every version deleted, the table says what to do" {
  tab = open_old_today()
  for name in names(tab) { tab.click("Delete {name}") }
  tab.reload()
  expect tab.is_visible("There are none. Shape a trip, and press Save version.")
}

test "two tabs that are naming a version at once both keep theirs" {
  (first, second) = (open_old_today(), open_old_today())
  first.click("Save version")
  second.click("Save version")
  first.click("Save")
  second.click("Save")
  expect names(first)[3..] == ["Version 4", "Version 5"]
}

test "a version that was made too fast in storage has no output" {
  tab = open_old_today()
  tab.click("Delete Tuned to the rope")
  rewrite_versions(tab, `"to":16.00`, `"to":17.00`)
  expect names(tab) == ["Today", "Flat out"] and cells(tab, 2) == ["780", "Refused"]
}

test "a stored count that's too low doesn't give a new version the id of an old one" {
  tab = open_old_today()
  tab.click("Delete Tuned to the rope")
  rewrite_versions(tab, `"next_id":4`, `"next_id":1`)
  save_as(tab, "Trial")
  tab.press_in("Delete Trial", "enter")  // A toast is in the pointer's way.
  expect names(tab) == ["Flat out", "Today"]
}

test "stored versions that share an id and a name are both kept, and told apart" {
  tab = open_old_today()
  tab.click("Delete Tuned to the rope")
  rewrite_versions(tab, `"id":3,"name":"Flat out"`, `"id":1,"name":"Today"`)
  expect names(tab) == ["Today (restored)", "Today"] and cells(tab, 3) == ["+120", "±0"]
  tab.click("Delete Today")
  tab.reload()
  expect names(tab) == ["Today (restored)"] and cells(tab, 2) == ["900"]
}

test "a version can be put back after the storage has been cleared, before or after the next save" {
  tab = open_old_today()
  save_as(tab, "First")
  tab.click("Delete First")
  tab.store(:local, "versions", none)
  if each(true, false) {
    tab.click("Put it back")
    save_as(tab, "Second")
  } else {
    save_as(tab, "Second")
    tab.click("Put it back")
  }

  tab.click("Delete Second")
  expect names(tab) == ["Flat out", "First", "Tuned to the rope", "Today"]
}

test "the trip and the versions are compared with the chosen version" {
  tab = open_old_today()
  tab.click("Open Tuned to the rope")
  expect cells(tab, 3) == ["+120", "+30", "±0"]
  expect tab.texts(css(".change"))
    == ["+30 vs Today", "−5.1 vs Today", "±0 vs Today", "−64 vs Today"]

  tab.type("Compare with", "Flat out")
  expect cells(tab, 3) == ["±0", "−90", "−120"]
  expect tab.texts(css(".change strong")) == ["−90", "+14.4", "−6", "−157"]
  expect line(tab, ".baseline")["70"] == 16.0

  if each(true, false) { tab.click("Delete Flat out") } else { tab.type("Compare with", "Nothing") }
  expect tab.count(css(".change")) == 0 and tab.count(css(".baseline")) == 0
}

test "a version with other limits or another hoist says so" {
  tab = open_old_today()
  tab.click("Shaft and limits")
  tab.click("Remove Worn guides")
  save_as(tab, "New guides")
  tab.click("Hoist")
  enter(tab, "Ore in each trip, t", "33")
  save_as(tab, "New skips too")
  expect tab.texts(css(".badge"))
    == ["Other shaft or limits", "Other hoist", "Other shaft or limits"]
}

test "a look at a version doesn't cost her the mine that she entered" {
  tab = open_old_today()
  tab.click("Shaft and limits")
  enter(tab, "Loading pocket's depth, m", "1050")
  tab.click("Open Flat out")
  tab.reload()
  tab.click("Shaft and limits")
  expect tab.value("Loading pocket's depth, m") == "1050.0"
}

// Each kind of work that no version holds.
type Work = stage | refused_stage | limit | zone_name | hoist | deleted_version

fn Work.make(self, tab: BrowserTab) {
  if self is :limit | :zone_name { tab.click("Shaft and limits") }
  if self is :hoist { tab.click("Hoist") }
  match self {
    :stage => enter(tab, "4. Accelerate easing", "2")
    :refused_stage => enter(tab, "5. Hold time", "20")
    :limit => enter(tab, "Zone 3 limit", "11")
    :zone_name => enter(tab, "Zone 3 name", "Wet ground")
    :hoist => enter(tab, "Peak pull, kN", "600")
    :deleted_version => {
      tab.click("Open Tuned to the rope")
      tab.press_in("Delete Tuned to the rope", "enter")
    }
  }
}

test "no control among the versions replaces unsaved work, unless she agrees" {
  set_time_limit(180s)
  tab = open_old_today()
  Work.all[each(0..Work.all.size)].make(tab)
  work = draft_text(tab)

  tab.type("Compare with", "Flat out")
  for name in names(tab) {
    for button in ["Open {name}", "Delete {name}"] {
      tab.press_in(button, "enter")
      tab.press("escape")
      expect draft_text(tab) == work
    }
  }
}

test "opening an older version doesn't lift a new speed limit unnoticed" {
  tab = open_old_today()
  tab.click("Shaft and limits")
  enter(tab, "Top speed, m/s", "14")
  save_as(tab, "Derated")
  tab.click("Stages")
  tab.press_in("Open Flat out", "enter")
  expect tab.screen().contains("Opened “Flat out”, which changes the shaft or its limits.")
}

test "a version with looser limits is still marked once the baseline has gone" {
  tab = open_old_today()
  tab.click("Shaft and limits")
  enter(tab, "Top speed, m/s", "14")
  save_as(tab, "Derated")
  tab.press_in("Delete Today", "enter")
  expect tab.texts(css("tr:has(.badge) .name")) == ["Flat out", "Tuned to the rope"]
}

// Each copy has a 7 as the last digit of one of the numbers in this JSON, other than an id.
fn with_each_number_changed(text: Str) -> List<Text> {
  var copies = List<Text>()
  for end in 1..text.size {
    if text[..end - 1].ends_with(`"id":`) { continue }
    if text[end - 1].is_digit() and text[end] is ',' | '}' {
      copies.push("{text[..end - 1]}7{text[end..]}")
    }
  }

  copies
}

test "a difference in any entry for the shaft or the hoist is marked, and is told on opening" {
  set_time_limit(240s)
  tab = open_old_today()
  (part, badge, news) = each(
    (json.encode(old_today().shaft), "Other shaft or limits", "the shaft or its limits"),
    (json.encode(old_today().hoist), "Other hoist", "the hoist"),
  )
  tab.type("Compare with", "Nothing")
  tab.press_in("Open Flat out", "enter")
  expect tab.count(css(".badge")) == 0 and not tab.screen().contains("which changes")

  for changed in with_each_number_changed(part) {
    wait(1m)  // The last toast goes.
    store_draft(tab, old_today())
    rewrite_draft(tab, part, changed)
    expect tab.texts(css(".badge")) == [badge, badge, badge]
    tab.click("Open Today")
    tab.click("Replace")
    expect tab.screen().contains("Opened “Today”, which changes {news}.")
  }
}

test "a tab that missed another's unsaved work still asks before replacing it" {
  tab = open_old_today()
  rewrite_draft(tab, `"hold":8.0`, `"hold":9.0`, is_heard: false)
  work = draft_text(tab)
  tab.click("Open Flat out")
  tab.click("Cancel")
  expect draft_text(tab) == work
}

test "one version that can't be read doesn't take the others with it" {
  tab = open_old_today()
  save_as(tab, "Trial")
  rewrite_versions(tab, `"to":16.00`, `"to":31.00`)
  damaged = tab.stored(:local, "versions")
  tab.reload()
  expect names(tab) == ["Tuned to the rope", "Today", "Trial"] and cells(tab, 3)[0] == "+30"
  expect tab.texts(css(".alert"))
    == ["Some of the saved versions' data couldn't be read. These are the ones that could."]

  // The next save leaves it out, but what was stored is set aside first.
  tab.type("Compare with", "Trial")
  expect tab.count(css(".alert")) == 0
  tab.reload()
  expect names(tab) == ["Tuned to the rope", "Today", "Trial"]
  tab.click("Delete Today")
  expect tab.stored(:local, "versions.replaced") == damaged
}

test "stored versions that aren't a list give way to the examples, with a notice" {
  tab = open_old_today()
  tab.store(:local, "versions", "[")
  expect names(tab).size == 3 and tab.has_text(css(".alert"), "these are the examples")
}

test "damage to any stored field costs only the version that it's in" {
  set_time_limit(240s)
  study = json.encode(old_today())

  // Each piece comes with the versions that outlast its damage. The space before a colon spares the
  // list itself.
  pieces = [
    ("A B", `{"next_id":3,"baseline":1,`),
    ("B", `"versions" : [{"id":1,"name":"A","study":` + study + `},`),
    ("A", `{"id":2,"name":"B","study":` + study + `}]}`),
  ]

  tab = open_old_today()
  sound = pieces.map(piece => piece.1).join("")
  for (left, piece) in pieces {
    for at in 0..piece.size {
      if not piece[..at].ends_with(`":`) { continue }
      wrong = if piece[..at].ends_with(`"is_locked":`) { "1" } else { "true" }
      damaged = piece[..at] + wrong + `,"was":` + piece[at..]
      tab.store(:local, "versions", sound.replace(piece, damaged))
      expect names(tab).join(" ") == left
      expect tab.count(css(".alert")) == 1
    }
  }
}

test "the page says that a version is saved only if it outlasts a reload" {
  tab = open_old_today()
  is_full = each(true, false)
  tab.set_storage_full(is_full)
  save_as(tab, "Trial")
  is_said_saved = tab.is_visible("Saved “Trial”.")
  expect tab.screen().contains("“Trial” couldn't be stored") == is_full
  tab.reload()
  expect is_said_saved == names(tab).has("Trial") and is_said_saved != is_full
}

test "spaces that don't show can't make a name that's taken into a new one" {
  tab = open_old_today()
  save_as(tab, each("Flat  out", "Flat\u{a0}out", "Today\u{a0}", "\u{3000}Today"))
  expect tab.is_visible("Another version has that name.")
}

test "sorting by bounce goes by the skip that bounces more, and sorting again reverses it" {
  tab = open_new_page()
  enter(tab, "12. Brake time", "0.7")
  save_as(tab, "Hard stop")
  heading = css(".versions th button", text: "Bounce")
  tab.press_in(heading, "enter")
  expect names(tab) == ["Tuned to the rope", "Today", "Hard stop", "Flat out"]
  expect cells(tab, 7) == ["63 mm", "119 mm", "182 mm", "210 mm"]
  tab.press_in(heading, "enter")
  expect names(tab) == ["Flat out", "Hard stop", "Today", "Tuned to the rope"]
}

test "sorting by the steepest stage goes by its acceleration" {
  tab = open_new_page()
  enter(tab, "12. Brake time", "0.7")
  save_as(tab, "Hard stop")
  tab.press_in(css(".versions th button", text: "Steepest"), "enter")
  expect cells(tab, 9) == ["0.71 m/s²", "0.86 m/s²", "1.15 m/s²", "1.50 m/s²"]
}
