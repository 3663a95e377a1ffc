// picture-wall FILE [--list] [--inches]
//
// Arranges pictures on a wall, and prints where to drill for their hooks.
import cli
import io
import json
import screen_io { ScreenIo }
import system
import terminal
import extra/term_ui as ui
import ./app { App }
import ./plan { Plan, Refusal }
import ./report
import ./rescue { Rescue, Rescued }
import ./storage { Saver }
import ./view

// The only way to change a file is to replace it whole, and only the Saver does that.
claim never uses files except [files.read, io.update, io.make_folders]
claim never uses files except [files.read, Saver.save, io.make_folders]

// No save goes round the one that rescues the plan if it fails.
claim never uses Saver.save except [save, Rescue.keep]

// Arranges pictures on a wall, and keeps the plan in FILE.
data Options {
  file: cli.File,
  list: Bool,    // print the drilling list, and don't open the screen
  inches: Bool,  // start a new plan in inches and pounds, and not millimetres and kilograms
}

Options is cli.Cli { file as "FILE" }

// The exit code for a list that was printed, but has a picture that isn't safe to hang.
const not_ready: u8 = 3

// How long the program has to finish after a signal such as SIGTERM.
const time_to_stop = 5s

const save_interval = 250ms
const watch_interval = 500ms

type State {
  app: App,
  saver: Saver,
  rescue: Rescue,
  // Why the last save failed, if it did.
  save_error: Text? = none,
  // What became of a plan that isn't in its own file.
  rescued: Rescued? = none,
  is_out_of_date: Bool = false,
}

fn save(path: Path, edit state: State) {
  // The plan is in its own file, or else a rescue was tried.
  claim state.saver.is_saved(state.app.plan)
    or any Rescue.keep(_, kept) returned _ { kept == state.app.plan }

  // Only a save that has failed leads to a rescue here.
  claim before Rescue.keep(_, _) { Saver.save failed }

  (state.save_error, state.rescued) = (none, none)
  state.saver.save(path, state.app.plan) catch refusal {
    state.save_error = refusal.message
    state.rescued = state.rescue.keep(state.app.plan)
  }
}

// After a failure the installer can go on working, and the save is tried again.
fn autosave(path: Path, edit state: State) {
  if state.save_error is some(reason) { view.alarm("NOT SAVED: {reason}") }
  if state.rescued is some(rescued) { view.wrapped_alarm(rescued.message(is_on_screen: true)) }
  if not state.saver.is_saved(state.app.plan) and ui.every("save", save_interval) {
    save(path, edit state)
  }
}

fn watch_file(path: Path, edit state: State) {
  if state.is_out_of_date {
    view.wrapped_alarm("Another program has changed or removed the file. Holes may be out of date.")
  }

  if ui.every("watch", watch_interval) { state.is_out_of_date = state.saver.is_out_of_date(path) }
}

// `opened` is what the file held when the run started.
fn save_at_exit(path: Path, opened: Plan?, edit state: State) {
  if not state.saver.is_saved(state.app.plan) {
    save(path, edit state)
  } else if state.saver.is_out_of_date(path) and not is_superseded(path, opened, state) {
    state.rescued = state.rescue.keep(state.app.plan)
  }
}

// A plan that this run hasn't changed needs no rescue if its file has a newer version.
fn is_superseded(path: Path, opened: Plan?, state: State) -> Bool {
  if opened != state.app.plan or state.saver.look_at(path) is not :other { return false }
  held = storage.load(path) catch _ { return false }
  held is not none
}

// Takes over the terminal, runs the view until it ends, and then puts the terminal back.
fn run_on_screen(path: Path, opened: Plan?, edit state: State) -> ui.Ending {
  options = ui.Options { uses_mouse: false }
  (ending, received) = terminal.full_screen(time_to_stop, screen => with ScreenIo = screen.io() {
    ended = ui.run(
      edit state,
      options,
      (edit draft, edit provider) => with ui.View = edit provider {
        view.show(edit draft.app)
        autosave(path, edit draft)
        watch_file(path, edit draft)
      },
    )

    // Signals are still caught here, and a terminal that has gone can't get in the way.
    as_cleanup(() => save_at_exit(path, opened, edit state))
    ended
  })

  // If a signal stopped the program, it exits by that signal once main has returned.
  if received is some(signal) { Signals.exit_with_signal(signal) }
  ending
}

// Names any rescue file. A plan that couldn't be saved is printed too, and then this fails.
fn report_unsaved(state: State) {
  if state.save_error is not none { Console.print(json.encode(state.app.plan)) }
  if state.rescued is some(rescued) { io.print_error("picture-wall: {rescued.message()}") }
  if state.save_error is some(reason) {
    fail Refusal { message: "can't save the plan, so it's printed above: {reason}" }
  }
}

fn print_list(plan: Plan) -> u8 {
  // The exit code is 0 exactly when every picture can be hung safely.
  claim result == if report.can_all_be_hung(plan) { 0 } else { 3 }
  claim io.printed() == report.drilling_list(plan).flat_map(line => "{line}\n".bytes)

  for line in report.drilling_list(plan) { Console.print(line) }
  if report.is_ready(plan) { 0 } else { not_ready }
}

fn run(options: Options) -> u8 {
  // Nothing is saved over a file that was refused, or by --list.
  claim before Saver.save(_, _, _) { storage.load returned _ and not options.list }

  // A list is only printed for the plan that the file held when it was last read.
  claim before print_list(listed) { last storage.load returned some(held) and held == listed }

  path = options.file.path()
  loaded = storage.load(path)
  if options.inches and loaded?.units == :metric {
    fail Refusal { message: "that plan is in millimetres, and --inches is only for a new one" }
  }

  if options.list {
    return print_list(loaded else fail Refusal { message: "there's no such plan" })
  }

  var app = App.new(loaded else Plan.new(if options.inches { :imperial } else { :metric }))
  if loaded is none { app.open(:wall) }
  var state = State { app, saver: Saver.new(loaded), rescue: Rescue.new() }
  ending = run_on_screen(path, loaded, edit state) catch e {
    fail Refusal { message: "can't use the terminal: {e}" }
  }

  report_unsaved(state)
  if ending is :interrupted { return 130 }  // as a shell reports Ctrl-C
  if not state.app.wants_printout { return 0 }

  // The file may have changed since the screen last looked.
  if storage.load(path) != state.app.plan {
    fail Refusal { message: "another program has changed the file, so the list isn't printed" }
  }

  print_list(state.app.plan)
}

fn main() -> u8 {
  options = cli.read<Options>("picture-wall") catch e { return cli.report(e) }
  run(options) catch refusal {
    io.report(1, "picture-wall: {system.unquoted_line(refusal.message)}")
  }
}
