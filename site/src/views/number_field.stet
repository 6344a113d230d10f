// The field for any number. Its caller gives it a value, as for an input, and the range of its
// type.
import browser
import widgets/shortcuts { Keys }
import ../rules/ranges { Range }
import ../state/draft

pub const undo_keys: Keys = "mod+z"
pub const redo_keys: Keys = "mod+shift+z"

pub view LabeledField(label: Str, range: Range, ...input) {
  <label>{label} <NumberField range={range} .../></label>
}

pub view NumberField(range: Range, ...input) {
  // What the field held before she began typing, until that typing is entered.
  var before_typing: Text? = none

  // The browser's own undo goes to the last field that was typed in, wherever the focus is, and
  // even if that typing has been entered. So it's never allowed here.
  fn begin_edit(handle: EventHandle) {
    edit_event = browser.event_of(handle)?.as<InputEvent>() else panic("it's an input event")
    if edit_event.input_type.starts_with("history") { return edit_event.prevent_default() }
    if @before_typing is none { @before_typing = field_of(handle).value }
  }

  // The caller's handler runs next, and turns away a number with more decimals than its type has.
  fn enter(field: HTMLInputElement) {
    @before_typing = none
    tidied = without_extra_zeros(field.value, range.places)
    if tidied != field.value { field.value = tidied }
  }

  fn press(event: KeyEvent) {
    keys = shortcuts.keys_of(event)
    if keys != undo_keys and keys != redo_keys { return }
    event.prevent_default()
    field = field_of(event.handle)
    if keys == redo_keys and not draft.can_redo { return }
    if keys == undo_keys and @before_typing.take() is some(text) and text != field.value {
      field.value = text
      return
    }

    // A press of either button leaves the field first, which enters or drops what's in it.
    if @before_typing is not none or not field.validity.valid {
      field.blur()
      await next_draw()
      field.focus()
    }

    if keys == undo_keys { draft.step_back() } else { draft.step_forward() }
  }

  <input
    type="number"
    min={range.text(range.least)}
    max={range.text(range.most)}
    step={range.text(1)}
    on.beforeinput={begin_edit(event.handle)}
    on.change={enter(field_of(event.handle))}
    on.blur={@before_typing = none}
    on.keydown={await press(event)}
    ...
  />
}

// Leaves off the zeros at the end of a number's decimals, but for those in its first `places`.
fn without_extra_zeros(typed: Str, places: Int) -> Text {
  point = typed.find('.') else return typed
  exponent = typed.find_in(ascii_set("eE")) else typed.size
  var end = exponent
  while end > point + 1 + places and typed[end - 1] == '0' { end -= 1 }
  if end == point + 1 { end = point }
  typed[..end] + typed[exponent..]
}

expect ["12.500", "12.00", "12.550", "100", "1.000e10"].map(typed => without_extra_zeros(typed, 1))
  == ["12.5", "12.0", "12.55", "100", "1.0e10"]

expect without_extra_zeros("100.00", 0) == "100"

fn field_of(handle: EventHandle) -> HTMLInputElement {
  browser.event_of(handle)?.target?.as<HTMLInputElement>() else panic("it's a field's event")
}
