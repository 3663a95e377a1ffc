// Where a plan goes when it can't be saved in its own file.
import clock { random_id }
import io
import settings
import time
import ./plan { Plan, Refusal, is_sound }
import ./storage { Saver }

// One run's rescue file. Neither it nor its folder is made until it's needed.
pub type Rescue { name: Text, saver: Saver }

// The time helps the installer to find the file, and the rest sets it apart from other runs'.
pub fn Rescue.new() -> Rescue {
  now = Clock.now()
  clock = time.time_of_day(now)
  stamp = "{time.date(now)}-{clock.hour.zero_pad(2)}{clock.minute.zero_pad(2)}"
  Rescue { name: "{stamp}-{random_id(1 << 32).hex(8)}.json", saver: Saver.new(none) }
}

pub type Rescued = kept(name: Text, path: Text) | failed(reason: Text)

// Makes the file hold this plan, if it can.
pub fn Rescue.keep(edit self, plan: Plan) -> Rescued {
  proved require is_sound(plan)

  // A plan counts as rescued only once it has been written.
  claim if result is :kept(_, _) {
    @saver.is_saved(plan) and ((old @saver).is_saved(plan) or Saver.save returned _)
  }

  path = @write(plan) catch refusal { return :failed(refusal.message) }
  :kept(@name, path.display())
}

fn Rescue.write(edit self, plan: Plan) -> Path {
  proved require is_sound(plan)

  folder = rescue_folder()
  found = @saver.look_at("{folder}/{@name}")

  // The installer may have opened the file in another run, and be working on it there.
  if found is :other { self = Rescue.new() }

  path: Path = "{folder}/{@name}"
  if found is not :own or not @saver.is_saved(plan) {
    io.make_folders(folder) catch e { fail Refusal { message: "{e}" } }
    @saver.save(path, plan)
  }

  path
}

fn rescue_folder() -> Path {
  folder = settings.path("HOME/.picture-wall") catch e { fail Refusal { message: "{e}" } }
  folder else fail Refusal { message: "HOME isn't set" }
}

// The whole path might not fit on the screen, so there it's written as a shell would take it.
pub fn Rescued.message(self, is_on_screen: Bool = false) -> Text {
  match self {
    :kept(name, _) if is_on_screen => "Rescue file: ~/.picture-wall/{name}"
    :kept(_, path) => "Rescue file: {path}"
    :failed(reason) => "The rescue file can't be written either: {reason}"
  }
}
