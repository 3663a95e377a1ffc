// Runs the real main on a simulated machine, for the tests of files, signals and the terminal.
import json
import extra/tui
import server/scenarios { HostProcess, becomes_true, read_file, start_command }
import ../main
import ../plan { Plan }

// Runs the scene on a machine that has this in wall.json.
pub fn with_file(contents: Str, scene: fn()) {
  files: List<(Str, [u8])> = [("wall.json", contents), ("/home/ana/.profile", "")]
  scenarios.run(main.main, autostart: false, settings: ["HOME=/home/ana"], files: files, scene)
}

pub fn with_plan(plan: Plan, scene: fn()) { with_file(json.encode(plan), scene) }

pub fn screen(process: HostProcess, columns: Int = 80) -> Text {
  var pane = tui.Pane.new(columns, 24, 0)
  _ = pane.push(process.terminal_output().bytes)
  pane.frame(0).text()
}

// Types the keys, and waits for the screen to show the text.
pub fn press(process: HostProcess, keys: Str, expected: Str) {
  process.type_text(keys)
  expect becomes_true(2s, () => screen(process).contains(expected))
}

pub fn open_screen(arguments: Str) -> HostProcess {
  process = start_command(arguments, has_terminal: true)
  press(process, "", "quit")
  process
}

// Opens the file, types the keys and quits.
pub fn edit_file(keys: Str) {
  process = open_screen("wall.json")
  process.type_text("{keys}q")
  expect process.wait_for_exit(1s) == 0
}

// What it printed after the screen had closed.
pub fn printout(process: HostProcess) -> Text {
  (_, printed) = process.terminal_output().cut_text("\x1b[?1049l")
  printed else panic("the screen is still open")
}

// The left and bottom edges of the first frame in wall.json.
pub fn saved_corner() -> (Int, Int) {
  picture = json.decode<Plan>(read_file("wall.json") else panic("it's gone")).pictures[0]
  (picture.left, picture.bottom)
}
