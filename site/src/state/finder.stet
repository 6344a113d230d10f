// The search for offers, which runs in a worker so that the page stays usable.
import worker
import ../rules/offers { Offer }
import ../rules/output { full_availability }
import ../rules/search { Findings, search }
import ../rules/study { Study }
import ./draft

pub type Progress = idle | searching | done(Findings) | failed_to_start

// The study that was searched, and what has come of it.
var asked: Study? = none
var answer = Progress.idle

pub live progress = if @asked == draft.current { @answer } else { Progress.idle }

pub fn start() {
  draft.catch_up()
  @asked = draft.current
  @answer = :searching
}

pub fn cancel() {
  @asked = none
  @answer = :idle
}

// Stopping this ends its worker.
task find {
  run while @progress == :searching
  restart on @asked

  study = copy @asked else return
  found = await worker.run(() => search(study, full_availability))
  @answer = if found is some(findings) { :done(findings) } else { :failed_to_start }
}

// Offers that have gone don't come back if the edit is undone.
task forget_after_an_edit {
  restart on draft.current

  if @asked != draft.current { cancel() }
}

// If this tab has missed another's edit, the offer is for a trip that has gone.
pub fn use(offer: Offer) {
  searched = copy @asked
  draft.change(it => if it == searched { it = offer.study })
}
