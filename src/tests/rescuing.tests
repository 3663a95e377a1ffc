// Keeping a plan in a rescue file, when it isn't in its own.
import json
import server/scenarios { becomes_true, read_file, run_command }
import ../main
import ../plan { Plan }
import ../test_helpers/keys { right, up }
import ../test_helpers/machine {
  open_screen, press, printout, saved_corner, screen, with_file, with_plan,
}
import ../test_helpers/mishaps {
  Blockage, Closing, Mishap, Moves, PauseMs, close, is_kept, moved_up, rescue_files, rescue_folder,
  spoil_file,
}
import ../test_helpers/samples { one_picture }

const add_okafor = "pOkafor\t400\t300\t2\t{right}{right}\t20\t0\t3000\t1350\r"

// Adds a picture after another program has changed the file, and then closes the terminal. Returns
// the name of the new rescue file.
fn lose_a_save() -> Text {
  scenarios.write_file("wall.json", json.encode(one_picture()))
  (process, earlier) = (open_screen("wall.json"), rescue_files())
  renamed = json.encode(one_picture()).replace("Rossi", "Bianchi")
  scenarios.write_file("wall.json", renamed)
  press(process, add_okafor, "NOT SAVED")
  scenarios.wait(2s)
  shown = screen(process)
  process.signal(:hup)
  expect process.wait_for_exit(5s) == 129 and read_file("wall.json") == renamed

  added = rescue_files().filter(name => not earlier.has(name))
  expect added.size == 1
  expect shown.contains("NOT SAVED") and shown.contains(".picture-wall/{added[0]}")
  listed = run_command("{rescue_folder}/{added[0]} --list").stdout
  expect listed.contains("#1 Rossi family") and listed.contains("#2 Okafor")
  added[0]
}

test "work that can't be saved outlasts the terminal, in a new rescue file each run"
    with scenarios {
  with_file("", () => {
    first = "{rescue_folder}/{lose_a_save()}"
    contents = read_file(first)
    _ = lose_a_save()
    expect rescue_files().size == 2 and read_file(first) == contents
  })
}

test "whatever stops a save, and however and whenever it's closed, the last plan is kept" (
  mishap: Blockage,
  closing: Closing,
  moves: Moves,
  pause: PauseMs,
) with scenarios {
  with_plan(one_picture(), () => {
    process = open_screen("wall.json")
    spoil_file(mishap)
    for step in 1..=moves {
      press(process, up, "{1570 + 50 * step} mm up")
      scenarios.wait(Duration.from_ms(pause))
    }

    close(process, closing)
    expect is_kept(moved_up(moves)) and rescue_files().size == 1
    expect printout(process).contains("{rescue_folder}/{rescue_files()[0]}")
    expect printout(process).contains(json.encode(moved_up(moves)))
    expect process.exit_code() == match closing {
      :q | :print | :ctrl_c | :end_of_input => 1
      :term => 143
      :hup => 129
      :quit => 131
    }
  })
}

test "each change that can't be saved is kept within two seconds" (mishap: Blockage)
    with scenarios {
  with_plan(one_picture(), () => {
    process = open_screen("wall.json")
    spoil_file(mishap)
    for step in 1..=3 {
      process.type_text(up)
      expect becomes_true(2s, () => is_kept(moved_up(step)))
    }
  })
}

test "a run whose saves all succeed makes no rescue folder" (closing: Closing) with scenarios {
  with_plan(one_picture(), () => {
    (file, keys) = each(("wall.json", up), ("new.json", "\r"))
    process = open_screen(file)
    process.type_text(keys)
    scenarios.wait(1s)
    close(process, closing)
    expect not scenarios.main_host().edit_disk(disk => disk.is_folder(rescue_folder))
  })
}

test "a rescue that fails is shown and tried again, and its file stays" with scenarios {
  with_plan(one_picture(), () => {
    process = open_screen("wall.json")
    scenarios.main_host().edit_disk(disk => disk.denied = ["wall.json", rescue_folder])
    press(process, up, "The rescue file can't be written either")
    scenarios.main_host().edit_disk(disk => disk.denied = ["wall.json"])
    press(process, "", "Rescue file: ~/.picture-wall/")
    scenarios.main_host().edit_disk(disk => disk.denied = [])
    expect becomes_true(1s, () => not screen(process).contains("Rescue file"))
    close(process, :q)
    expect process.exit_code() == 0 and saved_corner() == (2000, 1250) and rescue_files().size == 1
  })
}

test "with no home folder, a plan that can't be saved is still printed" with scenarios {
  scenarios.run(
    main.main,
    autostart: false,
    files: [("wall.json", json.encode(one_picture()))],
    () => {
      process = open_screen("wall.json")
      spoil_file(:damaged)
      press(process, up, "The rescue file can't be written either: HOME isn't set")
      close(process, :q)
      expect process.exit_code() == 1 and printout(process).contains(json.encode(moved_up(1)))
      expect printout(process).contains("HOME isn't set")
    },
  )
}

test "two runs that can't save at the same time each have a rescue file" with scenarios {
  with_plan(one_picture(), () => {
    (first, second) = (open_screen("wall.json"), open_screen("wall.json"))
    spoil_file(:damaged)
    first.type_text("{up}q")
    second.type_text("{up}{up}q")
    expect first.wait_for_exit(5s) == 1 and second.wait_for_exit(5s) == 1
    expect is_kept(moved_up(1)) and is_kept(moved_up(2)) and rescue_files().size == 2
  })
}

test "whatever fails, a rescue file that's named holds the plan" with scenarios {
  with_plan(one_picture(), () => {
    process = open_screen("wall.json")
    spoil_file(:damaged)

    // A signal could otherwise come before the move. No save is due yet.
    process.type_text(up)
    scenarios.wait(50ms)
    expect screen(process).contains("1620 mm up") and rescue_files().is_empty()
    simulate(() => {
      process.type_text("q")
      _ = process.wait_for_exit(1m)
    })

    expect is_kept(moved_up(1)) or not process.terminal_output().contains("Rescue file")
  })
}

test "a saved plan isn't lost when its file is removed before the program is closed"
    with scenarios {
  with_plan(one_picture(), () => {
    process = open_screen("wall.json")
    process.type_text(up)
    expect becomes_true(1s, () => saved_corner() == (2000, 1250))
    spoil_file(:removed)
    close(process, :hup)
    expect is_kept(moved_up(1))
  })
}

test "whatever happens to the file after the last save, closing keeps the plan" (
  mishap: Mishap,
  closing: Closing,
  has_moved: Bool,
) with scenarios {
  with_plan(one_picture(), () => {
    process = open_screen("wall.json")
    if has_moved { process.type_text(up) }
    scenarios.wait(1s)
    plan = json.decode<Plan>(read_file("wall.json") else panic("it's gone"))
    spoil_file(mishap)
    spoiled = read_file("wall.json")
    close(process, closing)
    expect read_file("wall.json") == spoiled and not printout(process).contains(json.encode(plan))
    if closing is :q { expect process.exit_code() == 0 }

    // A run that only looked at a plan needn't keep it once the file has a newer version.
    if mishap is :changed and not has_moved {
      expect rescue_files().is_empty()
    } else {
      expect is_kept(plan) and printout(process).contains("{rescue_folder}/{rescue_files()[0]}")
    }
  })
}

test "a rescue file that's been removed or changed isn't trusted, or overwritten" (closing: Closing)
    with scenarios {
  with_plan(one_picture(), () => {
    process = open_screen("wall.json")
    spoil_file(:damaged)
    press(process, up, "Rescue file")
    path = "{rescue_folder}/{rescue_files()[0]}"
    is_changed = each(true, false)
    if is_changed {
      scenarios.write_file(path, json.encode(one_picture()))
    } else {
      scenarios.remove_file(path)
    }

    close(process, closing)
    expect is_kept(moved_up(1))
    expect if is_changed {
      read_file(path) == json.encode(one_picture())
    } else {
      read_file(path) is not none
    }
  })
}
