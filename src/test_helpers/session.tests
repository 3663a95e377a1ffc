// Runs the view with no terminal and no files, for the tests of keys, forms and the screen.
import extra/term_ui as ui
import extra/tui { Event }
import ../app { App }
import ../plan { Plan }
import ../report
import ../view
import ./list_model { unpadded }
import ./samples { corners, two_pictures }

pub data Run { app: App, session: ui.Session, screen: Text = "" }

pub fn Run.press(edit self, keys: Str) {
  @session.send_keys(keys)
  @screen =
    @session.render((edit provider) => with ui.View = edit provider { view.show(edit @app) }).text()
}

pub fn Run.send(edit self, event: Event) {
  @session.send_event(event)
  @press("")
}

// Opens the plan on a screen of 80 by 24, and types the keys.
pub fn after(keys: Str, plan: Plan = two_pictures()) -> Run {
  var run = Run { app: App.new(plan), session: ui.Session.new((80, 24)) }
  run.press(keys)
  run
}

// What's inside the dialog's border, as one line, so that it doesn't matter where text was wrapped.
pub fn Run.dialog_text(self) -> Text {
  rows = @screen.lines().map(line => line.char_list())
  top = rows.find_where(row => row.has('╭')) else panic("there's no dialog")
  first = rows[top].find('╭') else panic("it has a left corner")
  last = rows[top].find('╮') else panic("it has a right corner")
  var text = ""
  for row in rows[top + 1..] {
    if row.has('╰') { break }
    for char in row[first + 1..last] { text.push_char(char) }
  }

  text.words().list().join(" ")
}

// Whether the drilling list has this line, but for its padding.
pub fn Run.lists(self, line: Str) -> Bool {
  unpadded(report.drilling_list(@app.plan).join("\n").lines()).has(line)
}

pub fn Run.corners(self) -> List<(Int, Int)> { corners(@app.plan) }
