// Everything that can be edited, in three tabs.
import widgets/tabs
import ./limits { Limits }
import ./machine { Machine }
import ./stages { Stages }

table Sheet | label: Str {
  stages    | "Stages"
  limits    | "Shaft and limits"
  machine   | "Hoist"
}

pub view Editor() {
  var sheet = Sheet.stages

  <section class="panel" aria-label="Editor">
    <tabs.Tabs
      id="sheets"
      aria-label="What to edit"
      items={Sheet.all}
      selected={@sheet}
      on.select={@sheet = value}
    >
      view label(item) { {item.label} }
    </tabs.Tabs>
    <tabs.Panel id="sheets" class="sheet">
      match @sheet {
        :stages => <Stages/>
        :limits => <Limits/>
        :machine => <Machine/>
      }
    </tabs.Panel>
  </section>
}
