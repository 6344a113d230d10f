// The study that's being edited. It's kept in the browser, and each change can be undone.
import storage
import extra/undo
import ../rules/edits { Nudge }
import ../rules/example
import ../rules/plan { Part, Ramp }
import ../rules/study { Study, analyze }
import ./availability

var history = undo.History<Study>.new()

// Undo mustn't erase what another tab has done.
live kept = storage.slot("draft", example.today, on.outside_change: @history.clear())

// What a drag has got to. It's shown, but isn't kept until the drag ends.
var trial: Nudge? = none

pub live current = with_trial(@kept.value)
pub live analysis = analyze(@current)
pub live output = @analysis.output(availability.percent)
pub live is_unreadable = @kept.is_unreadable
pub live can_undo = @history.can_undo()
pub live can_redo = @history.can_redo()

fn with_trial(take study: Study) -> Study {
  if @trial is some(nudge) { edits.apply(edit study.plan, nudge) }
  study
}

// A frozen tab misses the others' edits, so `current` may be behind what's kept.
pub fn catch_up() { @kept.read_again() }

pub fn try_out(nudge: Nudge?) { @trial = nudge }

pub fn keep_trial() {
  if @trial.take() is some(nudge) { change(it => edits.apply(edit it.plan, nudge)) }
}

pub fn change(make_change: pure fn(edit Study)) {
  before = @kept.change(it => {
    unchanged = copy it
    make_change(edit it)
    unchanged
  })

  if before != @kept.value { @history.record(before) }
}

pub fn change_ramp(part: Part, make_change: pure fn(edit Ramp)) {
  change(it => edits.change_ramp(edit it.plan, part, make_change))
}

pub fn step_back() {
  var study = copy @kept.value
  if @history.undo(edit study) { step_to(study) }
}

pub fn step_forward() {
  var study = copy @kept.value
  if @history.redo(edit study) { step_to(study) }
}

// If this tab has missed another's edit, its history has no say.
fn step_to(study: Study) {
  seen = copy @kept.value
  @kept.change(it => if it == seen { it = study })
}
