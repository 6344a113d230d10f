// The study that's being edited.
import ../rules/example
import ../rules/study { Study, analyze }

pub var current: Study = example.today
pub live analysis = analyze(@current)
