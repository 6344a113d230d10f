// The button that saves the trip as a version, and the dialog that asks for its name.
import icons { Icon }
import unicode
import widgets/dialog { Dialog }
import widgets/toasts
import ../rules/shelf { Refusal }
import ../state/draft
import ../state/saved

pub view SaveButton() {
  var is_naming = false

  fn ask() {
    if draft.output is none {
      return toasts.show(Refusal.not_accepted.reason, kind: :warning)
    }

    @is_naming = true
  }

  <button class="primary" on.click={ask()}><Icon name={icons.bookmark_plus}/>"Save version"</button>
  if @is_naming { <NameDialog on.close={@is_naming = false}/> }
}

view NameDialog(on.close) {
  var typed = ""

  // The page shows any run of spaces as one, so names mustn't differ only in those.
  live tidied = unicode.words(@typed).join(" ")
  live name = if @tidied.is_empty() { saved.shelf.unused_name() } else { @tidied }
  live refusal = saved.shelf.refusal(@name, draft.current)

  fn save() {
    chosen = @name
    if not saved.save_draft(chosen) { return }
    if saved.is_stored {
      toasts.show("Saved “{chosen}”.", kind: :success)
    } else {
      toasts.show(
        "“{chosen}” couldn't be stored, and may be lost when this page is closed.",
        kind: :error,
        duration: 0s,
      )
    }

    on.close()
    Window.scroll_into_view("versions")
  }

  <Dialog aria-label="Save this version" on.close={on.close()}>
    <form on.submit={save()}>
      <h2>"Save this version"</h2>
      <label>
        "Name"
        <input autofocus maxlength="60" placeholder={@name} value={edit @typed}/>
      </label>
      if @refusal is some(refusal) {
        <small class="danger" role="alert">{refusal.reason}</small>
      } else {
        <small class="muted">"Its stages, shaft and hoist are kept in this browser."</small>
      }
      <footer>
        <button type="button" on.click={on.close()}>"Cancel"</button>
        <button class="primary" disabled={@refusal is not none}>"Save"</button>
      </footer>
    </form>
  </Dialog>
}
