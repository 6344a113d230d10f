import icons { Icon }
import site
import widgets/dialog
import widgets/shortcuts { Command }
import widgets/toasts
import widgets/tooltips
import ./state/draft
import ./state/playback
import ./views/availability { AvailabilityField }
import ./views/charts { Charts }
import ./views/corners
import ./views/editor { Editor }
import ./views/figures { Figures }
import ./views/help { HelpButton }
import ./views/number_field { redo_keys, undo_keys }
import ./views/preview { Preview }
import ./views/saving { SaveButton }
import ./views/verdict { Verdict }
import ./views/versions { Versions }

// The search takes less than half as long as Wasm.
const config = site.Config { wasm: ["site/src/rules/search"] }

type Action = undo | redo | play | cancel_drag

const commands: List<Command<Action>> = [
  Command { id: :undo, label: "Undo", keys: undo_keys },
  Command { id: :redo, label: "Redo", keys: redo_keys },
  Command { id: :play, label: "Play or pause", keys: "p" },
  Command { id: :cancel_drag, label: "Cancel a drag", keys: "escape" },
]

fn perform(chosen: Action) {
  match chosen {
    :undo => draft.step_back()
    :redo => draft.step_forward()
    :play => playback.toggle()
    :cancel_drag => corners.cancel_drag()
  }
}

view Page() {
  var listener = shortcuts.Listener()

  <main on.keydown={if @listener.press(event, commands) is some(chosen) { perform(chosen) }}>
    <Header/>
    if draft.is_unreadable {
      <p class="alert warning">
        "The trip that this browser kept couldn't be read, so this is the example."
      </p>
    }
    <div class="bench">
      <div class="picture"><Preview/></div>
      <div class="results">
        <Figures/>
        <Charts/>
        <Verdict/>
      </div>
      <div class="editor"><Editor/></div>
    </div>
    <Versions/>
    <dialog.ConfirmDialog/>
    <toasts.ToastList/>
    <tooltips.Tooltips/>
  </main>
}

view Header() {
  <header id="top">
    <hgroup>
      <h1>"Mine Hoist Trip Shaper"</h1>
      <p>"Take seconds off a lift, and see what they cost the motor and the rope."</p>
    </hgroup>
    <AvailabilityField/>
    <div class="row">
      <button
        class="ghost icon"
        aria-label="Undo"
        data-tip="Undo"
        disabled={not draft.can_undo}
        on.click={draft.step_back()}
      >
        <Icon name={icons.undo_2}/>
      </button>
      <button
        class="ghost icon"
        aria-label="Redo"
        data-tip="Redo"
        disabled={not draft.can_redo}
        on.click={draft.step_forward()}
      >
        <Icon name={icons.redo_2}/>
      </button>
      <HelpButton><shortcuts.Sheet commands={commands}/></HelpButton>
      <SaveButton/>
    </div>
  </header>
}
