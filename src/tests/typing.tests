// Which keys replace a field's text, which correct it, and which do nothing.
import extra/term_ui as ui
import extra/tui { Event, Key, Mods }
import ../form { Field }
import ../plan { Wall }
import ../test_helpers/keys { down, left }
import ../test_helpers/samples { one_sawtooth }
import ../test_helpers/session { Run, after }

// Ctrl-S, Ctrl-L, Insert and F2.
const stray_keys: List<Str> = ["\x13", "\x0c", "\x1b[2~", "\x1bOQ"]

// Each key, by itself and with every mix of Shift, Alt and Ctrl.
fn every_key() -> List<Event> {
  moving: List<Key> = [:tab, :up, :down, :left, :right, :home, :end, :page_up, :page_down]
  others: List<Key> = [:enter, :escape, :backspace, :insert, :delete, :function(2)]
  chars = "abcdefghijklmnopqrstuvwxyzBGW1é _/?![".char_list().map(char => Key.char(char))
  keys = moving + others + chars
  Mods.all
    .filter(mods => not mods.has_super)
    .flat_map(mods => keys.map(key => Event.key(key, mods)))
}

// What one of the library's inputs holds after these keys, the event and a 5, outside any form.
fn in_bare_input(text: Str, keys: Str, event: Event?) -> Text {
  var value: Text = text, session = ui.Session.new((80, 24))
  session.send_keys(keys)
  if event is some(sent) { session.send_event(sent) }
  session.send_keys("5")
  _ = session.render((edit provider) => with ui.View = edit provider {
    _ = ui.text_input("bare", edit value)
  })

  value
}

// Tries it on an input that has text on both sides of its cursor, and something to put back, to
// undo and to redo.
fn is_for_editing(event: Event) -> Bool {
  keys = "\x17x\x1f{left.repeat(4)}"
  in_bare_input("one two three", keys, event) != in_bare_input("one two three", keys, none)
}

// The text of the field that has the focus, unless the form has closed.
fn Run.focused_text(self) -> Text? {
  (try @app.editor).form.text(try Field.from_name(try @session.focused_name()))
}

test "typing in a field replaces its value, unless it's being corrected" {
  run = after("W5000\t\x7f\x7f50{down}7.5\r")
  expect run.app.plan.wall == Wall { width: 5000, height: 2450, weight_limit: 7.5 }
  expect run.app.editor is none
}

test "after a stray key, typing still replaces a drop" {
  run = after("\r\t\t\t\t\t{each(stray_keys)}5\r", one_sawtooth())
  expect run.app.plan.pictures[0].frame.drop == 5
  expect run.lists("[ ] Drill 1200 mm across 1545 mm up no stud")
}

test "after Backspace or End, typing corrects a drop" {
  (key, drop) = each(("\x7f", 25), ("\x1b[F", 205))
  expect after("\r\t\t\t\t\t{key}5\r", one_sawtooth()).app.plan.pictures[0].frame.drop == drop
}

test "after a stray key, typing still replaces a width that was refused" {
  run = after("c\tX\r{each(stray_keys)}200\r", one_sawtooth())
  expect run.app.plan.pictures[0].caption?.width == 200
}

test "the first thing typed replaces a field's text, unless a key for editing came before it" {
  // A field that's just been entered, one that's been come back to, and two that were refused.
  (keys, start, typed) = each(
    ("\r\t", "500", ""),
    ("c\t7{"\t".repeat(7)}", "", "7"),
    ("c\tX\r", "", "X"),
    ("/Okafor\r", "", "Okafor"),
  )

  for event in every_key() {
    var run = after(keys)
    run.send(event)
    if run.app.editor is none or run.session.has_quit() { continue }
    run.press("5")
    expected = if event is :key(:char(_), :plain | :shift) and is_for_editing(event) {
      in_bare_input("", "", event)
    } else if is_for_editing(event) {
      in_bare_input(start, typed, event)
    } else {
      "5"
    }

    expect (event, run.focused_text()) == (event, some(expected))
  }
}

test "a key that leaves the focus where it is doesn't end a correction" {
  for event in every_key() {
    var run = after("\r\t\x7f")
    run.send(event)
    if run.session.focused_name() != "width" or run.session.has_quit() { continue }
    run.press("5")
    expect (event, run.focused_text()) == (event, some(in_bare_input("500", "\x7f", event)))
  }
}

test "an Alt key that isn't for editing leaves a refused form just as it is" {
  for event in every_key() {
    if event is not :key(_, mods) or not mods.has_alt or is_for_editing(event) { continue }
    var run = after("c\tX\r")
    (shown, editor) = (copy run.screen, copy run.app.editor)
    run.send(event)
    expect run.screen == shown and run.app.editor == editor
  }
}
