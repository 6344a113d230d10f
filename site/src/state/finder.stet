// The search for offers, which runs in a worker so that the page stays usable.
import worker
import ../rules/offers { Offer }
import ../rules/output { Availability }
import ../rules/search { Findings, search }
import ../rules/study { Study }
import ./availability
import ./draft

pub type Progress = idle | searching | done(Findings) | failed_to_start

// Offers are only good for the study and the availability that they were found for.
data Question { study: Study, availability: Availability }

live question = Question { study: draft.current, availability: availability.percent }

// What was searched, and what has come of it.
var asked: Question? = none
var answer = Progress.idle

pub live progress = if @asked == @question { @answer } else { Progress.idle }

pub fn start() {
  draft.catch_up()
  @asked = @question
  @answer = :searching
}

pub fn cancel() {
  @asked = none
  @answer = :idle
}

// Stopping this ends its worker.
task find {
  run while @progress == :searching
  restart on @asked

  searched = copy @asked else return
  found = await worker.run(() => search(searched.study, searched.availability))
  @answer = if found is some(findings) { :done(findings) } else { :failed_to_start }
}

// Offers that have gone don't come back if the edit is undone.
task forget_after_an_edit {
  restart on @question

  if @asked != @question { cancel() }
}

// If this tab has missed another's edit, the offer is for a trip that has gone.
pub fn use(offer: Offer) {
  searched = copy @asked?.study
  draft.change(it => if it == searched { it = offer.study })
}
