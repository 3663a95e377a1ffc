// The dialog in which a form is filled in.
import bytes { Bytes, encode_to, try_decode }
import extra/term_ui as ui
import extra/tui { Event, Key, Mods, Style }
import ./app { App }
import ./editors { Editor }
import ./form { Field, Form, Invalid }
import ./plan { Refusal }

// The first thing that's typed in a field replaces what it held, as in a spreadsheet. So does the
// first after a refusal.
type Typing { replaces: Bool = true }
Typing is Bytes

pub fn show(edit app: App) {
  edit editor = app.editor else return
  var is_done = false, is_canceled = false
  title = editor.title()
  ui.dialog("form", title, width: :fixed(66), () => {
    is_done = fields(edit editor) or ui.is_pressed(:enter)
    is_canceled = ui.is_pressed(:escape)
    ui.label("Tab next field   Enter done   Esc cancel", style: Style { dim: true })
  })

  if is_canceled { app.editor = none }
  if is_done { submit(edit app) }
}

fn submit(edit app: App) {
  app.submit() catch e {
    edit editor = app.editor else panic("a form that's refused stays open")
    match e {
      Refusal(refusal) => editor.error = refusal.message
      Invalid(invalid) => {
        editor.error = invalid.message
        ui.focus(invalid.field.name)
      }
    }
  }
}

// Returns true when Enter is pressed in one of them.
fn fields(edit editor: Editor) -> Bool {
  var is_done = false, hint = ""

  // In a short terminal only the fields scroll, so a hint or an error is always in view.
  ui.scroll(
    "fields",
    takes_focus: false,
    height: :fit,
    () => for field in editor.fields() {
      has_focus = ui.has_focus(field.name)
      ui.row(gap: 1, () => {
        style = if has_focus { ui.theme().focus } else { Style {} }
        ui.label(label(editor.form, field), style: style, width: :fixed(24))
        if input(edit editor.form, field) { is_done = true }
      })

      if has_focus {
        hint = field.hint
        replace_on_typing(edit editor, field)
      }
    },
  )

  ui.separator()
  if editor.error.is_empty() {
    ui.column(height: :fixed(2), () => ui.text(hint))
  } else {
    ui.text(editor.error, style: ui.theme().error)
  }

  is_done
}

fn label(form: Form, field: Field) -> Text {
  match field.kind {
    :length => "{field.label} ({form.units.length_symbol})"
    :weight => "{field.label} ({form.units.weight_symbol})"
    :words | :choice => field.label
  }
}

fn input(edit form: Form, field: Field) -> Bool {
  if field.kind is :choice {
    var option = form.choice(field)
    ui.tabs(field.name, field.choices(), edit option)
    form.choose(field, option)
    return false
  }

  var text: Text = form.text(field)
  is_done = ui.text_input(field.name, edit text)
  form.set(field, text)
  is_done
}

fn replace_on_typing(edit editor: Editor, field: Field) {
  ui.with_state(
    "typing",
    field.name,
    Typing {},
    try_decode<Typing>,
    encode_to<Typing>,
    (edit typing) => {
      ui.intercept_keys(event => {
        // An Alt key that isn't for the text does nothing, and doesn't even clear a refusal.
        action = action_in(field, event)
        if action is :other and event is :key(_, mods) and mods.has_alt { return true }

        if not editor.error.is_empty() { typing.replaces = true }
        editor.error.clear()
        if typing.replaces and action is :types { editor.form.set(field, "") }
        if action is not :other { typing.replaces = false }
        false
      })
    },
  )
}

// What an event does to a field's text. One that `:corrects` edits the text that's there, or moves
// the cursor in it.
type Action = types | corrects | other

fn action_in(field: Field, event: Event) -> Action {
  if field.kind is :choice { return :other }
  match event {
    :key(key, mods) => key_action(key, mods)
    :paste(_) => :types
    else => :other
  }
}

// These are the keys that a `ui.text_input` of one row takes.
table key_action(key: Key, mods: Mods) -> Action {
  :char(_)                           | :plain                            => :types
  :char(' ')                         | :shift                            => :types
  :home or :end or :delete           | :plain                            => :corrects
  :left or :right                    | :plain or :ctrl or :alt           => :corrects
  :backspace                         | :plain or :shift or :ctrl or :alt => :corrects
  :char('a' | 'b' | 'e' | 'f')       | :ctrl                             => :corrects
  :char('h' | 'k' | 'u' | 'w' | 'y') | :ctrl                             => :corrects
  :char('b' | 'd' | 'f')             | :alt                              => :corrects
  :char('_' | '/' | '?')             | :ctrl                             => :corrects
  :char('_')                         | :ctrl_alt                         => :corrects
  _                                  | _                                 => :other
}
