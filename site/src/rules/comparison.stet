// The figures by which versions are compared.
import fields
import ./output { Availability }
import ./shelf { Version }
import ./strain { Strain }
import ./study { analyze }
import ./trip { judge, planned_cycle }
import ./units { Seconds, Tonnes }

pub data Summary {
  key id: Int,
  name: Text,
  tonnes: Tonnes?,
  trips: Int?,
  cycle: Seconds,
  strain: Strain,
}

pub Summary is fields.Fields

// A version that was tampered with in storage may be refused, and then has no output.
pub fn summary_of(version: Version, availability: Availability) -> Summary {
  spec study = version.study
  spec is_accepted = judge(study.plan, study.shaft) is :accepted(_)
  claim result.id == version.id and result.name == version.name
  claim result.cycle.units == planned_cycle(study.plan, study.shaft.depth)
  claim result.strain == analyze(study).strain
  spec steepest = analyze(study).steepest.acceleration
  claim result.strain.acceleration.value == steepest.units
  claim result.strain.acceleration.limit == study.hoist.allowed_acceleration.units
  claim result.strain.acceleration.is_over() == (steepest > study.hoist.allowed_acceleration)
  claim (result.trips is not none) == is_accepted and (result.tonnes is not none) == is_accepted

  // A version's row and an offer's column show what the editor does for the same study.
  claim result.trips == analyze(study).output(availability)?.trips
  claim result.tonnes == analyze(study).output(availability)?.tonnes

  // A row's own figures agree: its trips all end within the available time, one more wouldn't, and
  // each delivers one payload. A hundredth of an hour is written out, so as not to share the
  // code's.
  spec available = Seconds(36).units * availability
  claim if result.trips is some(trips) and result.tonnes is some(tonnes) {
    trips * result.cycle.units <= available < (trips + 1) * result.cycle.units
      and tonnes.units == trips * study.hoist.payload.units
  }

  analysis = analyze(version.study)
  output = analysis.output(availability)
  Summary {
    id: version.id,
    name: version.name,
    tonnes: output?.tonnes,
    trips: output?.trips,
    cycle: Seconds.units(analysis.cycle),
    strain: analysis.strain,
  }
}

// A version never shows more tonnes than one that's as quick and carries as much.
pub proof fn worse_never_ranks_higher(better: Version, worse: Version, availability: Availability) {
  require summary_of(better, availability).cycle <= summary_of(worse, availability).cycle
  require better.study.hoist.payload >= worse.study.hoist.payload
  claim if summary_of(better, availability).tonnes is some(more)
      and summary_of(worse, availability).tonnes is some(fewer) {
    fewer <= more
  }

  // It makes no more trips, and carries no more in each.
  if summary_of(better, availability).trips is some(many)
      and summary_of(worse, availability).trips is some(few) {
    prove 0 <= few <= many
    scaling_keeps_order(few, many, better.study.hoist.payload.units)
    scaling_keeps_order(worse.study.hoist.payload.units, better.study.hoist.payload.units, few)
  }
}

// A lower availability never shows more ore, and changes no figure but the trips and the tonnes.
pub proof fn less_time_never_lifts_more(
  version: Version,
  lower: Availability,
  higher: Availability,
) {
  require lower <= higher

  spec low = summary_of(version, lower)
  spec high = summary_of(version, higher)
  claim low == Summary { ..high, trips: low.trips, tonnes: low.tonnes }
  claim (low.tonnes is none) == (high.tonnes is none)
  claim if low.tonnes is some(fewer) and high.tonnes is some(more) { 0 <= fewer <= more }
}

// She's never promised more than the hoist could lift if it ran for all of its available time, even
// counting the part of a trip at the end. At 100%, an accepted trip always delivers a load.
pub proof fn never_promises_too_much(version: Version, availability: Availability) {
  spec row = summary_of(version, availability)
  spec payload = version.study.hoist.payload
  claim if row.tonnes is some(tonnes) {
    100 * tonnes.units * row.cycle.units <= availability * Seconds(3600).units * payload.units
      and (if availability == 100 { tonnes >= payload })
  }
}
