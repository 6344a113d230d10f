// Everything that can be edited, in three tabs.
import widgets/tabs
import ../state/draft
import ./format
import ./limits { Limits }
import ./machine { Machine }
import ./stages { Stages }
import ./verdict { headline }

table Sheet | label: Str {
  stages    | "Stages"
  limits    | "Shaft and limits"
  machine   | "Hoist"
}

pub view Editor() {
  var sheet = Sheet.stages
  live is_too_steep = draft.analysis.warnings().has(:acceleration)

  <section class="panel" aria-label="Editor">
    <tabs.Tabs
      id="sheets"
      aria-label="What to edit"
      items={Sheet.all}
      selected={@sheet}
      on.select={@sheet = value}
    >
      view label(item) { {item.label} }
    </tabs.Tabs>
    <tabs.Panel id="sheets" class="sheet">
      match @sheet {
        :stages => <Stages/>
        :limits => <Limits/>
        :machine => <Machine/>
      }
    </tabs.Panel>
    if draft.output is some(output) {
      <p class="gist {if @is_too_steep { "warning" } else { "success" }}">
        "Accepted: {format.tonnes(output.tonnes)} t/h, {format.seconds(draft.analysis.cycle)}"
        if @is_too_steep { ". Stage {draft.analysis.steepest.number} is too steep." }
      </p>
    } else {
      <p class="gist danger">"Refused: {headline(draft.analysis.faults[0])}"</p>
    }
  </section>
}
