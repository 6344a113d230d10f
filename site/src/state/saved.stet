// The saved versions, which are kept in the browser.
import storage
import widgets/dialog
import widgets/toasts
import ../rules/comparison { summary_of }
import ../rules/example
import ../rules/salvage { salvage }
import ../rules/study { analyze }
import ./availability
import ./draft

live kept = storage.slot("versions", example.first_shelf, from_text: salvage)

// This reads the same text strictly, just to tell whether any of it had to be left out.
live whole = storage.slot("versions", example.first_shelf)

pub live shelf = @kept.value
pub live summaries = @shelf.versions.map(version => summary_of(version, availability.percent))
pub live is_unreadable = @kept.is_unreadable
pub live is_damaged = @whole.is_unreadable
pub live is_stored = not @kept.has_failed

pub live baseline = @shelf.versions.first_where(version => version.id == @shelf.baseline)
pub live baseline_analysis = @baseline.map(version => analyze(version.study))
pub live baseline_output = @baseline_analysis?.output(availability.percent)

pub fn compare_with(id: Int?) { @kept.change(it => it.compare_with(id)) }

pub fn save_draft(name: Str) -> Bool {
  study = draft.current
  @kept.change(it => it.save(name, study))
}

// Undo doesn't outlast the page, so a draft that no version holds is only replaced by consent.
fn may_replace_draft(name: Str) -> Bool {
  draft.catch_up()
  @kept.read_again()
  if @shelf.versions.any(version => version.study == draft.current) { return true }
  await dialog.confirm(
    "Replace your unsaved work with “{name}”?",
    detail: "No version has the stages, locks, shaft and hoist that you're editing. Undo can bring them back, but not once this page is closed or reloaded.",
    accept: "Replace",
    is_destructive: true,
  )
}

pub action open(id: Int) {
  skip if running

  version = @shelf.find(id) else return
  if not await may_replace_draft(version.name) { return }
  (had, opened) = (copy draft.current, version.study)
  draft.change(it => it = opened)
  if other_changes(opened.shaft != had.shaft, opened.hoist != had.hoist) is some(changes) {
    toasts.show(
      "Opened “{version.name}”, which changes {changes}. Undo brings back what you had.",
      kind: :warning,
      duration: 15s,
    )
  } else {
    toasts.show("Opened “{version.name}”. Undo brings back the trip that you had.")
  }

  Window.scroll_into_view("top")
}

// These are on tabs that she may not look at, and a trip is judged by whichever limits it has.
table other_changes(in_shaft: Bool, in_hoist: Bool) -> Str? {
  true  | true  => "the hoist, and the shaft or its limits"
  true  | false => "the shaft or its limits"
  false | true  => "the hoist"
  false | false => none
}

pub action delete(id: Int) {
  overlap if running

  version = @shelf.find(id) else return
  @kept.change(it => it.remove(id))
  if await toasts.show_with_button("Deleted “{version.name}”.", "Put it back") {
    @kept.change(it => it.put_back(version))
  }
}
