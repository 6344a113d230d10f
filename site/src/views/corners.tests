import json
import random
import test_tabs { BoundingBox, BrowserTab, css }
import ../rules/corners { corners_of }
import ../rules/edits
import ../rules/example
import ../rules/old_mine { old_today }
import ../rules/plan { Plan }
import ../rules/study { Study, analyze }
import ../rules/units { Seconds }
import ./helpers {
  draft_text, enter, figures, open_new_page, open_old_today, pick, rewrite_draft, store_draft,
}

with test_tabs

const plot = css(".speed-chart .plot")

// Old Today's chart is 140 s wide, and 17.92 m/s high.
fn place(tab: BrowserTab, seconds: F64, speed: F64) -> (F64, F64) {
  box = tab.bounding_box(plot)
  (box.width * seconds / 140.0, box.height * (1.0 - speed / 17.92))
}

fn move_to(tab: BrowserTab, seconds: F64, speed: F64) {
  (x, y) = place(tab, seconds, speed)
  tab.point_at(plot, x, y)
}

fn hold_at(seconds: F64, speed: F64) -> BrowserTab {
  tab = open_old_today()
  tab.resize(1800, 1000)
  move_to(tab, seconds, speed)
  tab.pointer_down()
  tab
}

test "a drag shows its effect as it goes, and is undone in one step" {
  tab = hold_at(62.0, 14.0)
  move_to(tab, 64.0, 17.0)
  expect figures(tab)[0] == "Refused"
  move_to(tab, 67.0, 15.0)
  tab.pointer_up()
  move_to(tab, 80.0, 5.0)
  expect (tab.value("6. Accelerate time"), tab.value("6. Accelerate speed")) == ("12.0", "15.00")

  tab.click("Undo")
  expect figures(tab)[1] == "137.5 s" and tab.is_disabled("Undo")
}

test "a slightly unsteady hand changes only the time" {
  tab = hold_at(32.0, 10.0)
  move_to(tab, 36.0, 10.25)
  tab.pointer_up()
  expect (tab.value("4. Accelerate time"), tab.value("4. Accelerate speed")) == ("18.0", "10.00")
}

test "dragging the end of the cruise retimes the braking, and the corner follows the pointer" {
  tab = hold_at(94.5, 14.0)
  move_to(tab, 90.8, 12.0)
  tab.pointer_up()
  expect (tab.value("8. Brake time"), tab.value("8. Brake speed")) == ("27.0", "0.80")
  expect tab.texts(css(".fitted")) == ["28.8"]
}

test "Escape abandons a drag" {
  tab = hold_at(62.0, 14.0)
  move_to(tab, 70.0, 14.0)
  tab.press("escape")
  move_to(tab, 75.0, 14.0)
  tab.pointer_up()
  expect figures(tab)[1] == "137.5 s" and tab.is_disabled("Undo")
}

test "a touch that's interrupted changes nothing" {
  tab = open_old_today()
  (x, y) = place(tab, 62.0, 14.0)
  tab.finger_down(plot, x, y)
  tab.finger_move(plot, x + 40.0, y)
  expect figures(tab)[1] != "137.5 s"
  tab.cancel_touch()
  expect figures(tab)[1] == "137.5 s"
}

test "the arrow keys move a corner, and stop at the end of its range" {
  tab = open_old_today()
  for key in ["right", "shift+right", "up"] { tab.press_in("End of 6. Accelerate", key) }
  expect (tab.value("6. Accelerate time"), tab.value("6. Accelerate speed")) == ("8.1", "14.10")
  for _ in 0..5 { tab.press_in("End of 3. Creep", "shift+left") }
  expect tab.value("3. Creep time") == "0.1"
}

test "a corner after the cruise follows the pointer too, though the cruise shrinks" {
  tab = hold_at(114.5, 0.8)
  move_to(tab, 117.8, 0.8)
  tab.pointer_up()
  expect tab.value("8. Brake time") == "27.0" and figures(tab)[1] == "140.8 s"
}

test "a speed that has just been typed outlasts a sideways drag of its corner" {
  tab = open_old_today()
  tab.resize(1800, 1000)
  tab.type("6. Accelerate speed", "13")
  move_to(tab, 62.0, 14.0)
  tab.pointer_down()
  move_to(tab, 67.0, 14.0)
  tab.pointer_up()
  tab.reload()
  expect (tab.value("6. Accelerate time"), tab.value("6. Accelerate speed")) == ("12.0", "13.00")
}

type Timing = just_before | in_another_tab | undone_meanwhile

test "a drag adds its own move to a stage, however that stage has just been changed" {
  set_time_limit(180s)
  (timing, field) = (Timing.all[each(0..Timing.all.size)], each("time", "speed"))
  tab = open_old_today()
  tab.resize(1800, 1000)
  if timing is not :in_another_tab { tab.type("6. Accelerate {field}", "13") }
  if timing is :undone_meanwhile {
    tab.press("enter")
    enter(tab, "6. Accelerate {field}", if field == "time" { "7" } else { "14" })
  }

  move_to(tab, 62.0, 14.0)
  tab.pointer_down()
  move_to(tab, 67.0, 15.0)
  if timing is :in_another_tab {
    (usual, entered) = if field == "time" { (":7.0", ":13.0") } else { (":14.00", ":13.00") }
    rewrite_draft(tab, usual, entered)
  }

  if timing is :undone_meanwhile { tab.press("ctrl+z") }
  tab.pointer_up()

  // The drag was by 5 s and 1 m/s.
  expect (tab.value("6. Accelerate time"), tab.value("6. Accelerate speed"))
    == if field == "time" { ("18.0", "15.00") } else { ("12.0", "14.00") }
}

test "a drag doesn't stick once its stage has been undone" {
  tab = open_old_today()
  tab.resize(1800, 1000)
  pick(tab, "5. Hold", "Add a hold below")
  move_to(tab, 57.0, 10.0)
  tab.pointer_down()
  move_to(tab, 60.0, 10.0)
  tab.press("ctrl+z")
  move_to(tab, 60.0, 25.0)
  tab.pointer_up()
  tab.click("Redo")
  expect tab.value("6. Hold time") == "2.0"
}

test "once the button is up, the page shows what's kept, whatever became of the held corner" {
  set_time_limit(120s)
  tab = hold_at(94.5, 14.0)
  move_to(tab, 90.0, 14.0)

  // The corner is the start of the braking, which is removed, moved, or no longer after the cruise.
  var study = old_today()
  stages = copy study.plan.stages
  study.plan.stages = each(
    stages[..6] + stages[7..],
    stages[6..7] + stages[..6] + stages[7..],
    stages[..4] + stages[5..6] + stages[4..5] + stages[6..],
    stages[..1] + stages[5..7] + stages[1..5] + stages[7..],
  )
  store_draft(tab, study)
  move_to(tab, 90.0, 25.0)
  tab.pointer_up()

  shown = figures(tab)
  expect tab.count(css(".corners.dragging")) == 0
  tab.reload()
  expect figures(tab) == shown
}

// Where an element's middle is in the plot.
fn middle_of(tab: BrowserTab, box: BoundingBox) -> (F64, F64) {
  origin = tab.bounding_box(plot)
  (box.x + box.width / 2.0 - origin.x, box.y + box.height / 2.0 - origin.y)
}

fn kept_plan(tab: BrowserTab) -> Plan {
  json.try_decode<Study>(draft_text(tab))?.plan else panic("it can't be read")
}

// Whether the trip is Today, but for the time of the leg that has this title.
fn is_only_retimed(tab: BrowserTab, title: Str) -> Bool {
  leg = analyze(example.today).legs.first_where(it => it.title() == title) else panic("no such leg")
  var plan = kept_plan(tab)
  if plan == example.today.plan { return false }
  edits.set_time(edit plan, leg.part, Seconds.units(leg.ticks))
  plan == example.today.plan
}

test "dragging the middle of a corner retimes its own stage, though the next is close by" {
  set_time_limit(240s)
  tab = open_new_page()
  tab.resize(each(390, 1280, 1440, 1920), 900)
  drags = [("1. Load", -8.0), ("11. Creep", -8.0), ("2. Accelerate", 8.0), ("12. Brake", 8.0)]
  for (title, right) in drags {
    before = tab.value("{title} time").to_float() else panic("that isn't a time")
    (x, y) = middle_of(tab, tab.bounding_box("End of {title}"))
    tab.point_at(plot, x, y)
    tab.pointer_down()
    tab.point_at(plot, x + right, y)
    tab.pointer_up()
    expect is_only_retimed(tab, title)
    expect tab.value("{title} time").to_float() is some(after) and (after - before) * right > 0.0
    tab.press("ctrl+z")
  }
}

// The browser's own layout says which corner is nearest, so this shares no sums with the page.
test "a press near any corner takes the nearest, whose stage the label names" {
  set_time_limit(240s)
  tab = open_new_page()
  (width, is_finger) = each((390, true), (390, false), (900, true), (1440, false))
  tab.resize(width, 900)
  corners = corners_of(analyze(example.today).legs)
  middles = tab.bounding_boxes(css(".corner")).map(box => middle_of(tab, box))
  var rng = random.new(width)
  for middle in middles + middles {
    (x, y) = (middle.0 + 14.0 * rng.float() - 7.0, middle.1 + 14.0 * rng.float() - 7.0)
    distances = middles.map(it => (it.0 - x).hypot(it.1 - y))
    nearest = distances.sorted()

    // The browser may round a point that's halfway between two corners either way.
    if nearest[1] - nearest[0] < 0.1 { continue }
    corner = corners[distances.find(nearest[0]) else panic("it's one of them")]
    label = "{corner.leg.title()}: {Seconds.units(corner.leg.ticks)} s"

    if is_finger {
      tab.finger_down(plot, x, y)
      expect tab.texts(css(".corner span")) == [label]
      tab.finger_move(plot, x - 20.0, y)
      tab.finger_up()
    } else {
      tab.point_at(plot, x, y)
      expect tab.texts(css(".corner span")) == [label]
      tab.pointer_down()
      tab.point_at(plot, x - 20.0, y)
      expect tab.texts(css(".corner span")) is [shown] and shown.starts_with(corner.leg.title())
      tab.pointer_up()

      // So the arrow keys go on with the same corner.
      expect tab.is_focused(corner.name())
    }

    expect is_only_retimed(tab, corner.leg.title())
    tab.press("ctrl+z")
  }
}

test "a press takes the corner that she saw, though her typing moves it as she presses" {
  tab = open_new_page()
  tab.resize(1440, 900)
  (x, y) = middle_of(tab, tab.bounding_box("End of 2. Accelerate"))
  tab.type("1. Load time", "14")
  tab.point_at(plot, x, y)
  tab.pointer_down()
  tab.point_at(plot, x + 8.0, y)
  tab.pointer_up()
  expect kept_plan(tab).loading == 14 and tab.value("2. Accelerate time") != "2.0"
}

test "a tap gives the nearest corner the focus, for the arrow keys" {
  tab = open_new_page()
  tab.resize(390, 900)
  (x, y) = middle_of(tab, tab.bounding_box("End of 1. Load"))
  tab.finger_down(plot, x, y)
  tab.finger_up()
  tab.press("left")
  expect is_only_retimed(tab, "1. Load")
}

test "the corner at a stage's start changes its time, and no speed" {
  tab = open_new_page()
  for key in ["shift+left", "up"] { tab.press_in("Start of 8. Brake", key) }
  expect is_only_retimed(tab, "8. Brake")
  expect tab.value("8. Brake time") == "8.0" and figures(tab)[1] == "147.6 s"
}
