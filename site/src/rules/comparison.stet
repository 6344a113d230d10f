// The figures by which versions are compared.
import fields
import ./shelf { Version }
import ./strain { Strain }
import ./study { analyze }
import ./units { Seconds, Tonnes }

pub data Summary {
  key id: Int,
  name: Text,
  tonnes: Tonnes?,
  trips: Int?,
  cycle: Seconds,
  strain: Strain,
}

pub Summary is fields.Fields

// A version that was tampered with in storage may be refused, and then has no output.
pub fn summary_of(version: Version) -> Summary {
  analysis = analyze(version.study)
  Summary {
    id: version.id,
    name: version.name,
    tonnes: analysis.output?.tonnes,
    trips: analysis.output?.trips,
    cycle: Seconds.units(analysis.cycle),
    strain: analysis.strain,
  }
}
