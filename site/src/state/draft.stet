// The study that's being edited.
import ../rules/edits
import ../rules/example
import ../rules/plan { Part, Ramp }
import ../rules/study { Study, analyze }

pub var current: Study = example.today
pub live analysis = analyze(@current)

pub fn change(make_change: fn(edit Study)) { make_change(edit @current) }

pub fn change_ramp(part: Part, make_change: fn(edit Ramp)) {
  change(it => edits.change_ramp(edit it.plan, part, make_change))
}
