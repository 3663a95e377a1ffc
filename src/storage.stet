// The file that holds a plan.
import io
import json
import ./plan { Plan, Refusal, is_sound }

// Returns none if there's no such file yet.
pub fn load(path: Path) -> Plan? {
  claim if succeeds and result is some(plan) { is_sound(plan) }

  bytes = io.read(path) catch e {
    if e.reason is :missing { return none }
    fail Refusal { message: "can't read the plan: {e}" }
  }

  loaded = json.decode_saved<Plan>(bytes) catch e {
    fail Refusal { message: "that file doesn't hold a valid plan: {e}" }
  }

  loaded.check() catch refusal {
    fail Refusal { message: "that file doesn't hold a valid plan: {refusal.message}" }
  }

  loaded
}

// What this run knows of its file.
pub type Saver {
  // The plan that the file is known to hold.
  saved: Plan?,
  // What this run last read or wrote, and whatever it has tried to write since, because a save that
  // fails may still have replaced the file.
  own_versions: List<Frozen<Plan>>,
  // A new plan has no file until it's first saved.
  has_had_file: Bool,
}

pub fn Saver.new(loaded: Plan?) -> Saver {
  Saver {
    saved: loaded,
    own_versions: if loaded is some(plan) { [Frozen.of(plan)] } else { [] },
    has_had_file: loaded is not none,
  }
}

pub fn Saver.is_saved(self, plan: Plan) -> Bool { @saved is some(saved) and saved == plan }

pub type Contents = own | other | missing | unreadable

pub fn Saver.look_at(self, path: Path) -> Contents {
  stat = (io.stat(path) catch _ { return :unreadable }) else return :missing

  // Reading a named pipe would freeze the screen.
  if stat.kind is not :file { return :unreadable }
  bytes = io.read(path) catch _ { return :unreadable }
  if @is_own_file(bytes) { :own } else { :other }
}

// Whether something else has changed or removed the file. If it can't be read, that may be so.
pub fn Saver.is_out_of_date(self, path: Path) -> Bool {
  match @look_at(path) {
    :own => false
    :missing => @has_had_file
    :other | :unreadable => true
  }
}

// Replaces the file all at once, unless someone else has changed it.
pub fn Saver.save(edit self, path: Path, plan: Plan) {
  // It never writes a plan that `load` would refuse as unsound.
  proved require is_sound(plan)

  // A plan counts as saved only once it has been written, so a save that fails is tried again.
  claim @is_saved(plan) == succeeds
  claim if succeeds { io.update returned _ }

  @saved = none
  if not @is_own(plan) { @own_versions.push(Frozen.of(plan)) }
  io.update(path, wait: 1s, contents => {
    if contents is some(bytes) and not @is_own_file(bytes) {
      fail Refusal { message: "another program has changed the file" }
    }

    "{json.pretty(json.encode(plan))}\n".into_bytes()
  }) catch io.Error(e) {
    fail Refusal { message: "{e}" }
  }

  self = Saver.new(plan)
}

fn Saver.is_own(self, plan: Plan) -> Bool { @own_versions.has(Frozen.of(plan)) }

fn Saver.is_own_file(self, bytes: [u8]) -> Bool {
  held = json.decode_saved<Plan>(bytes) catch _ { return false }
  @is_own(held)
}
