// A Session runs the view with no terminal.
import ./samples { picture_at, wall_with }

const back_tab = "\x1b[Z"

type Run { app: App, session: ui.Session, screen: Text = "" }

fn Run.press(edit self, keys: Str) {
  @session.send_keys(keys, uses_alt: false)
  @screen =
    @session.render((edit provider) => with ui.View = edit provider { show(edit @app) }).text()
}

fn after(keys: Str, plan: Plan = two_pictures()) -> Run {
  var run = Run { app: App.new(plan), session: ui.Session.new((80, 24)) }
  run.press(keys)
  run
}

fn two_pictures() -> Plan {
  wall_with([picture_at(2000, 1200), picture_at(3000, 1000, number: 2)])
}

test "the screen shows the wall, and the holes of the selected picture" {
  screen = after("").screen
  expect screen.contains("Wall 4000 x 2400 mm") and screen.contains("2 pictures")
  expect screen.contains("2250 mm across      1570 mm up")
}

test "Tab goes through the pictures, the areas and the studs, and round again" {
  expect after("\t").screen.contains("#2 Rossi family")
  expect after("\t\t").screen.contains("Centered 250 mm across and 1150 mm up")
  expect after(back_tab).screen.contains("Centered 1400 mm across")
  expect after("\t".repeat(5)).app.selected == :picture(0)
}

test "zoom stops at both ends" {
  expect after("--+").screen.contains("zoom x2") and after("+".repeat(9)).app.zoom == 5
}

test "a screen of any size can be drawn" (columns: u8, rows: u8) {
  var run = after("")
  run.session.resize((Int(columns), Int(rows)))
  run.press("\t")
}
