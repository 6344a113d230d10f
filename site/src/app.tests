import test_tabs { css }
import ./views/helpers {
  cruise_time, enter, faults, figures, open_new_page, open_old_today, rewrite_draft,
}

with test_tabs

test "edits can be undone and redone, by the buttons or the keys" {
  tab = open_old_today()
  expect tab.is_disabled("Undo")
  enter(tab, "5. Hold time", "30")
  enter(tab, "6. Accelerate speed", "16")
  tab.click("Undo")
  expect cruise_time(tab) == "27.5" and tab.value("6. Accelerate speed") == "14.00"
  tab.press("ctrl+z")
  expect cruise_time(tab) == "32.5" and tab.is_disabled("Undo")
  tab.click("Redo")
  tab.press("ctrl+shift+z")
  expect cruise_time(tab) == "22.4" and tab.is_disabled("Redo")
}

test "the trip outlasts a reload, even if it's refused" {
  tab = open_old_today()
  enter(tab, "5. Hold time", "20")
  tab.reload()
  expect tab.value("5. Hold time") == "20.0" and figures(tab)[0] == "Refused"
}

test "two tabs edit one trip, and neither can undo the other's work" {
  (first, second) = (open_old_today(), open_old_today())
  enter(first, "1. Load time", "10")
  enter(second, "11. Dump time", "9")
  expect figures(first)[1] == "134.5 s" and first.is_disabled("Undo")
}

test "a damaged trip gives way to the example, with a notice" {
  set_time_limit(120s)
  tab = open_old_today()
  enter(tab, "1. Load time", "10")
  (sound, damaged) = each(
    (`"cruise"`, `{"hold":1}`),
    (`"id":2,"name"`, `"id":1,"name"`),
    (`"id":2,"name"`, `"id":0,"name"`),
    ("23.0", "0"),
  )
  rewrite_draft(tab, sound, damaged)
  tab.reload()
  expect figures(tab)[1] == "147.4 s" and tab.has_text(css(".alert"), "couldn't be read")
}

test "editing goes on when the browser's storage is full" {
  tab = open_old_today()
  tab.set_storage_full(true)
  enter(tab, "1. Load time", "10")
  enter(tab, "11. Dump time", "9")
  expect figures(tab)[1] == "134.5 s"
  tab.press_in("Open Flat out", "enter")
  tab.click("Cancel")
  tab.click("Undo")
  expect figures(tab)[1] == "135.5 s"
}

test "the help opens, and Escape closes it" {
  tab = open_old_today()
  tab.click("How it works")
  expect tab.has_text(css("dialog"), "with 10% more for friction")
  expect tab.texts(css("dialog h3"))[5..8] == ["Find the seconds", "Locks", "Availability"]
  tab.press("escape")
  expect tab.count(css("dialog")) == 0
}

test "the page fits a phone, a tablet and a laptop" {
  tab = open_old_today()
  for width in [360, 800, 1280] {
    tab.resize(width, 800)
    expect not tab.overflows_horizontally(css("html"))
  }
}

test "on a phone, a refusal shows beside the fields" {
  tab = open_old_today()
  tab.resize(390, 800)
  expect tab.is_visible("Accepted: 780 t/h, 137.5 s")
  enter(tab, "5. Hold time", "20")
  expect tab.is_visible("Refused: Too fast in Worn guides")
}

test "on a phone, a trip that's too steep isn't called accepted without a warning" {
  tab = open_old_today()
  tab.resize(390, 800)
  enter(tab, "10. Brake time", "0.2")
  expect tab.texts(css(".gist")) == ["Accepted: 780 t/h, 135.8 s. Stage 10 is too steep."]
}

test "the hardest jolt that can be entered is still judged exactly" {
  tab = open_old_today()
  enter(tab, "2. Accelerate speed", "30")
  enter(tab, "2. Accelerate time", "0.1")
  tab.click("Shaft and limits")
  enter(tab, "Zone 4 from", "999")

  // A meter up at 300 m/s², the speed is the root of 600.
  expect faults(tab).any(fault => fault.contains("24.50 m/s at a depth of 999 m"))
}

test "a crawl is refused, and the preview copes when it's undone" {
  set_time_limit(120s)
  tab = open_old_today()
  enter(tab, "6. Accelerate speed", "0.01")
  expect figures(tab)[..2] == ["Refused", "17.9 h"]
  tab.type("Time in the cycle", "35999")
  tab.click("Undo")
  expect tab.texts(css(".readings dd")) == ["137.4 s", "0.0 m", "0.0 m/s"]
}

test "random use never breaks the page" {
  set_time_limit(180s)
  open_new_page().run_random_steps(120)
}

test "a tab that missed another's edit doesn't erase it, whatever it does next" {
  set_time_limit(120s)
  tab = open_old_today()
  enter(tab, "1. Load time", "10")
  enter(tab, "1. Load time", "11")
  tab.click("Undo")
  rewrite_draft(tab, `"hold":8.0`, `"hold":9.0`, is_heard: false)

  step = each("type", "nudge", "reorder", "Undo", "Redo")
  match step {
    "type" => enter(tab, "11. Dump time", "10.1")
    "nudge" => tab.press_in("End of 11. Dump", "right")
    "reorder" => {
      tab.focus("Move 5. Hold")
      for key in ["space", "down", "space"] { tab.press(key) }
    }
    else => tab.click(step)
  }

  expect tab.value("9. Creep time") == "9.0"
  expect (tab.value("11. Dump time") == "10.1") == (step is "type" | "nudge")
  expect tab.is_visible("6. Hold") == (step == "reorder")

  while tab.is_enabled("Undo") { tab.click("Undo") }
  tab.reload()
  expect ["1. Load", "5. Hold", "9. Creep", "11. Dump"].map(leg => tab.value("{leg} time"))
    == ["10.0", "23.0", "9.0", "10.0"]
}
