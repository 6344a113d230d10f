import test_tabs { BrowserTab, css }
import ./helpers {
  cautions, cruise_time, enter, faults, figures, open_new_page, open_old_today, open_plain_trip,
  pick,
}

with test_tabs

test "each leg shows where it is in the shaft" {
  expect open_old_today().texts(css(".leg .title small")) == [
    "at 1000 m", "1000 → 999.5 m", "999.5 → 997.5 m", "997.5 → 924 m", "924 → 694 m", "694 → 610 m",
    "610 → 155.2 m", "155.2 → 7.2 m", "7.2 → 0.8 m", "0.8 → 0 m", "at 0 m", "until the next load",
  ]
}

test "the cruise is resized as the stages are edited" {
  tab = open_old_today()
  expect cruise_time(tab) == "32.5"

  // 70 m more at the lower speed leave 384.8 m.
  enter(tab, "5. Hold time", "30")
  expect cruise_time(tab) == "27.5"

  // The ramps on either side take 27 m more.
  enter(tab, "6. Accelerate speed", "16")
  expect cruise_time(tab) == "22.4"
}

test "an entry that's out of range or isn't a number changes nothing, and says why" {
  tab = open_old_today()
  for entry in ["0", "-3", "301", "", "2.55"] {
    enter(tab, "5. Hold time", entry)
    expect cruise_time(tab) == "32.5"
    if entry == "301" { expect tab.screen().contains("less than or equal to 300") }
    tab.click("4×")
    expect tab.value("5. Hold time") == "23.0"
  }
}

test "a stage can be added and removed" {
  tab = open_old_today()
  pick(tab, "5. Hold", "Add a change of speed below")
  expect tab.value("6. Hold speed") == "10.00" and cruise_time(tab) == "31.1"
  pick(tab, "1. Load", "Add a wait below")
  expect tab.value("2. Wait time") == "2.0"
  pick(tab, "7. Hold", "Remove")
  expect cruise_time(tab) == "32.5" and tab.count(css(".leg")) == 13
}

test "a stage can be moved, and then runs at the speed of its new place" {
  tab = open_old_today()
  tab.focus(css(".stages > li:nth-child(4) > button"))
  for key in ["space", "down", "space"] { tab.press(key) }
  expect tab.value("6. Hold time") == "23.0" and cruise_time(tab) == "26.0"
  expect tab.texts(css(".speeding strong")) == ["5. Accelerate", "6. Hold"]
}

test "easing can be matched to the rope, and says when it doesn't fit" {
  tab = open_old_today()
  pick(tab, "2. Accelerate", "Ease for one swing of the rope (2.6 s)")
  expect tab.value("2. Accelerate easing") == "2.6" and cruise_time(tab) == "32.5"
  expect tab.texts(css(".remark")) == ["Only 1.0 s of easing fits at each end."]
  enter(tab, "2. Accelerate easing", "1")
  expect tab.count(css(".remark")) == 0

  // Where the braking starts, 90.8 t hang on 2254 kN/m.
  pick(tab, "8. Brake", "Ease for one swing of the rope (1.3 s)")
  expect tab.value("8. Brake easing") == "1.3"
}

test "every stage that's over a limit is marked, and one that's at the limit isn't" {
  tab = open_old_today()
  enter(tab, "5. Hold time", "10")
  expect faults(tab) is [reason]
    and reason.starts_with("Too fast in Worn guides.")
    and reason.contains("the rising skip")
  expect tab.texts(css(".speeding strong")) == ["6. Accelerate", "7. Cruise"]
  expect tab.texts(css(".speeding .title small")) == ["too fast", "too fast"]
}

test "the stages in which the descending skip is over a limit are marked too" {
  tab = open_old_today()
  tab.click("Shaft and limits")
  tab.type("Zone 3 binds", "Both skips")
  tab.click("Stages")
  expect tab.texts(css(".speeding strong")) == ["7. Cruise", "8. Brake"]
}

fn steepest(tab: BrowserTab) -> List<Text> { tab.texts(css(".steepest")) }

test "each change of speed shows its steepest acceleration, and is marked if that's too much" {
  tab = open_old_today()
  expect steepest(tab) == ["0.25", "0.71", "0.62", "0.68", "0.40"].map(it => "steepest {it} m/s²")
  expect tab.count(css(".leg.steep")) == 0

  enter(tab, "2. Accelerate time", "0.4")
  enter(tab, "10. Brake time", "0.2")
  expect tab.texts(css(".steep strong")) == ["2. Accelerate", "10. Brake"]
  expect tab.texts(css(".steep .steepest")) == ["too steep: 1.25 m/s²", "too steep: 4.00 m/s²"]
}

test "easing steepens a stage by as much of it as fits, and just what's allowed passes" {
  tab = open_plain_trip()
  warning = "Stage 2 reaches 1.25 m/s², where 1.20 m/s² is allowed."
  expect steepest(tab) == ["steepest 1.00 m/s²", "steepest 0.50 m/s²"]
  expect not tab.has_text(css(".verdict"), "m/s²")

  enter(tab, "2. Accelerate easing", "2")
  expect steepest(tab)[0] == "too steep: 1.25 m/s²" and cautions(tab).has(warning)
  expect figures(tab)[1] == "135.0 s"

  tab.click("Hoist")
  enter(tab, "Allowed acceleration, m/s²", "1.25")
  tab.click("Stages")
  expect steepest(tab)[0] == "steepest 1.25 m/s²" and not tab.has_text(css(".verdict"), "m/s²")

  enter(tab, "2. Accelerate easing", "9")
  expect steepest(tab)[0] == "too steep: 2.00 m/s²" and figures(tab)[..2] == ["780 t/h", "135.0 s"]
}

fn locked(tab: BrowserTab) -> List<Text> { tab.texts(css(".locked strong")) }

test "any stage can be locked, which changes no figure, and it can still be edited" {
  tab = open_new_page()
  expect tab.count(css(".lock")) == 11 and locked(tab) == []
  for leg in ["4. Accelerate", "7. Cruise", "11. Creep"] { tab.click("Lock {leg}") }
  expect figures(tab) == ["720 t/h", "147.4 s", "96%", "119 mm"]
  expect tab.attribute("Lock 7. Cruise", "aria-pressed") == "true"

  enter(tab, "4. Accelerate easing", "1.5")
  enter(tab, "11. Creep time", "7")
  tab.press_in("End of 11. Creep", "right")
  expect tab.value("11. Creep time") == "7.1" and tab.value("4. Accelerate easing") == "1.5"
  expect locked(tab) == ["4. Accelerate", "7. Cruise", "11. Creep"]
  tab.click("Lock 7. Cruise")
  expect locked(tab) == ["4. Accelerate", "11. Creep"]
}

test "a lock moves with its stage, is undone like any edit, and isn't given to a new stage" {
  tab = open_old_today()
  tab.click("Lock 5. Hold")
  tab.focus("Move 5. Hold")
  for key in ["space", "down", "space"] { tab.press(key) }
  pick(tab, "6. Hold", "Add a hold below")
  expect locked(tab) == ["6. Hold"]

  for _ in 0..2 { tab.click("Undo") }
  expect locked(tab) == ["5. Hold"]
  tab.click("Undo")
  expect locked(tab) == [] and tab.is_disabled("Undo")
  tab.click("Redo")
  expect locked(tab) == ["5. Hold"]
}

test "locks are kept with the trip and with each version" {
  tab = open_new_page()
  for leg in ["7. Cruise", "11. Creep"] { tab.click("Lock {leg}") }
  tab.click("Save version")
  enter(tab, "Name", "Locked")
  tab.reload()
  expect locked(tab) == ["7. Cruise", "11. Creep"]
  tab.press_in("Open Today", "enter")
  expect locked(tab) == []
  tab.press_in("Open Locked", "enter")
  expect locked(tab) == ["7. Cruise", "11. Creep"]
}

test "easing for one swing goes by the rising skip's rope, and can add to the other's bounce" {
  tab = open_new_page()
  expect tab.texts(css(".skip-key")) == ["Rising ↑ 119", "Descending ↓ 62"]
  pick(tab, "12. Brake", "Ease for one swing of the rope (0.6 s)")
  expect tab.texts(css(".skip-key")) == ["Rising ↑ 119", "Descending ↓ 82"]
  expect figures(tab)[3] == "119 mm"
}
