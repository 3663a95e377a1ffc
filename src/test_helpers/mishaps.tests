// What can happen to a plan's file during a run, how the run can end, and where the plan then is.
import json
import server/scenarios { HostProcess, read_file }
import ../plan { Plan }
import ./samples { one_picture, picture_from_corner, wall_with_switch }

pub type Mishap = changed | damaged | denied | removed

// A file that's been removed is just saved again.
pub type Blockage = Mishap where it != :removed

pub fn spoil_file(mishap: Mishap) {
  match mishap {
    :changed =>
      scenarios.write_file("wall.json", json.encode(one_picture()).replace("Rossi", "Bianchi"))
    :damaged => scenarios.write_file("wall.json", "shopping list")
    :denied => scenarios.main_host().edit_disk(disk => disk.denied = ["wall.json"])
    :removed => scenarios.remove_file("wall.json")
  }
}

pub type Closing = q | print | ctrl_c | end_of_input | term | hup | quit

pub fn close(process: HostProcess, closing: Closing) {
  match closing {
    :q => process.type_text("q")
    :print => process.type_text("lp")
    :ctrl_c => process.type_text("\x03")
    :end_of_input => process.close_input()
    :term => process.signal(:term)
    :hup => process.signal(:hup)
    :quit => process.signal(:quit)
  }

  expect process.wait_for_exit(5s) is not none
}

pub type PauseMs = Int where 0 <= it <= 600

pub const rescue_folder = "/home/ana/.picture-wall"

// The names of the files in the rescue folder, but for the hidden ones of a save that's under way.
pub fn rescue_files() -> List<Text> {
  scenarios.main_host()
    .edit_disk(disk => disk.files.keys())
    .filter_map(path => path.strip_prefix("{rescue_folder}/").map(name => "{name}"))
    .filter(name => not name.starts_with("."))
}

// Whether the plan's own file or a rescue file holds just this plan.
pub fn is_kept(plan: Plan) -> Bool {
  paths = rescue_files().map(name => "{rescue_folder}/{name}") + ["wall.json"]
  paths.any(path => read_file(path) is some(text) and json.try_decode<Plan>(text) == plan)
}

pub type Moves = Int where 1 <= it <= 3

// What `one_picture` becomes after this many presses of Up.
pub fn moved_up(steps: Moves) -> Plan {
  wall_with_switch([picture_from_corner(2000, 1200 + 50 * steps)])
}
