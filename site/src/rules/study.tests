import ./example
import ./helpers { open_shaft, plan_of }
import ./old_mine { old_today }
import ./plan { Move, Ramp, Stage, ramp }
import ./shaft { Binding, SpeedLimit, Zone }
import ./units { Depth, ShaftDepth, in_meters }

test "Old Today's timetable is the one that's worked out by hand" {
  analysis = analyze(old_today())
  expect analysis.legs.map(leg => (leg.title(), leg.end(), in_meters(leg.top))) == [
    ("1. Load", 120, 0.0),
    ("2. Accelerate", 140, 0.5),
    ("3. Creep", 180, 2.5),
    ("4. Accelerate", 320, 76.0),
    ("5. Hold", 550, 306.0),
    ("6. Accelerate", 620, 390.0),
    ("7. Cruise", 945, 844.8),
    ("8. Brake", 1145, 992.8),
    ("9. Creep", 1225, 999.2),
    ("10. Brake", 1245, 1000.0),
    ("11. Dump", 1345, 1000.0),
    ("12. Changeover", 1375, 1000.0),
  ]
  expect analysis.cycle == 1375 and analysis.estimate.frames.size == 1375
  expect analysis.output(100) == Output { trips: 26, tonnes: 780, spare: 250, to_next: 42 }
}

test "a refused trip has a timetable, but no output" {
  plan = plan_of([:hold(5), :cruise, ramp(1, 2)])
  analysis = analyze(Study { ..example.today, plan, shaft: open_shaft })
  expect analysis.legs.map(leg => leg.phase)
    == [:load, :wait, :cruise, :accelerate, :dump, :changeover]
  expect analysis.output(100) is none and analysis.faults.size == 2
}

// The preview is worked out apart from the proved checks, so this compares the two.
test "any plan can be analyzed, and an accepted one's preview keeps the rules too" (
  start: Ramp,
  finish: Ramp,
  depth: ShaftDepth,
  from: Depth,
  to: Depth,
  limit: SpeedLimit,
  binds: Binding,
) {
  set_time_limit(120s)
  plan = plan_of([:ramp(start), :cruise, :ramp(Ramp { ..finish, to: 0 })])
  zone = Zone { id: 1, name: "Slow", from, to, limit, binds }
  analysis =
    analyze(Study { ..example.today, plan, shaft: Shaft { depth, top_speed: 30, zones: [zone] } })
  expect analysis.legs.sum(leg => leg.ticks) == analysis.cycle
  if analysis.trip is none { return }

  frames = analysis.estimate.frames
  expect frames.size == analysis.cycle
  expect frames.last() is some(last) and last.speed == 0.0 and last.height == F64(depth)
  (entry, exit) = (F64(depth - zone.deep_end()), F64(depth - zone.shallow_end()))
  for frame in frames.filter(it => it.speed > F64(limit)) {
    if binds != :descending { expect not (entry < frame.height < exit) }
    if binds != :rising {
      expect not (F64(zone.shallow_end()) < frame.height < F64(zone.deep_end()))
    }
  }
}

test "locking any stage of any example changes nothing in its analysis" {
  study = example.first_shelf.versions[each(0..3)].study
  id = each(1..=11)
  var locked = copy study
  locked.plan.stages = study.plan.stages.map(stage => Stage { ..stage, is_locked: stage.id == id })
  expect analyze(locked) == analyze(study)
}
