import ./study { analyze }

// The descending skip is as far below the dumping level as the rising one is above the pocket.
test "each example is accepted, and its preview takes neither skip through a zone too fast" {
  study = first_shelf.versions[each(0..3)].study
  analysis = analyze(study)
  expect analysis.output(100) is not none
  for zone in study.shaft.zones {
    for frame in analysis.estimate.frames {
      for depth in [1000.0 - frame.height, frame.height] {
        if F64(zone.from) <= depth <= F64(zone.to) { expect frame.speed <= F64(zone.limit) }
      }
    }
  }
}

test "the opening mine's zones bind both skips" {
  zones = first_shelf.versions[each(0..3)].study.shaft.zones
  expect zones.size == 4 and zones.all(zone => zone.binds == :both)
}

test "the tuned example eases each large change of speed for one period of the rising skip's rope" {
  study = first_shelf.versions[1].study
  legs = analyze(study).legs
  for at in [2, 4, 6, 8] {
    expect study.plan.stages[at].move is :ramp(change)
      and change.easing == study.rising_rope_period(legs[at + 1])
  }
}

// The descending skips' figures were worked out by a separate model of the ropes, which isn't in
// this project, so they may be 3 mm either way.
test "each example's peak bounce is its rising skip's" {
  (at, rising, descending) = each((0, 119, 62), (1, 63, 44), (2, 210, 150))
  strain = analyze(first_shelf.versions[at].study).strain
  expect strain.bounce.value == rising and strain.skip_bounces.skip_with_larger() == :rising
  expect (strain.skip_bounces.descending - descending).abs() <= 3
}
