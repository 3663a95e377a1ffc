// What a run says and prints once something else has changed or removed its file.
import json
import server/scenarios { becomes_true, read_file }
import ../plan { Plan }
import ../test_helpers/keys { up }
import ../test_helpers/machine { open_screen, press, printout, screen, with_file, with_plan }
import ../test_helpers/mishaps { Mishap, PauseMs, rescue_files, spoil_file }
import ../test_helpers/samples { one_picture }

const stale_warning = "Another program has changed or removed the file. Holes may be out of date."

test "the screen warns by itself when another run enters a pipe" with scenarios {
  with_plan(one_picture(), () => {
    (first, second) = (open_screen("wall.json"), open_screen("wall.json"))
    second.type_text("nPipe\t20\t2400\t2000\t1200\r")
    expect becomes_true(1s, () => read_file("wall.json") != json.encode(one_picture()))
    expect json.decode<Plan>(read_file("wall.json") else "").areas[1].clearance == 50
    expect becomes_true(2s, () => screen(first).contains(stale_warning))
    scenarios.wait(2s)
    expect not second.terminal_output().contains("out of date")
  })
}

test "whatever happens to the file, every page warns in time, until it's put back" (
  mishap: Mishap,
  pause: PauseMs,
) with scenarios {
  set_time_limit(120s)
  keys = each("", up, "l", "?", "p")
  with_plan(one_picture(), () => {
    process = open_screen("wall.json")
    process.type_text(keys)
    scenarios.wait(1s + Duration.from_ms(pause))
    (contents, shown) = (read_file("wall.json") else panic("it's gone"), screen(process))
    expect not process.terminal_output().contains("out of date")

    spoil_file(mishap)
    spoiled = read_file("wall.json")
    expect becomes_true(2s, () => screen(process).contains(stale_warning))
    expect read_file("wall.json") == spoiled

    // Nothing was reloaded, so the screen is then just as it was.
    scenarios.main_host().edit_disk(disk => disk.denied = [])
    scenarios.write_file("wall.json", contents)
    expect becomes_true(2s, () => screen(process) == shown)
  })
}

test "the warning shows beside a failed save's, even under the tallest form" with scenarios {
  with_plan(one_picture(), () => {
    process = open_screen("wall.json")
    spoil_file(:changed)
    press(process, "{up}p", "NOT SAVED")
    press(process, "", stale_warning)
    expect screen(process).contains("NOT SAVED: another program has changed the file")
    expect screen(process).contains("Rescue file: ~/.picture-wall/{rescue_files()[0]}")
  })
}

test "a narrow terminal shows the whole warning, and the rescue file's name" with scenarios {
  with_plan(one_picture(), () => {
    process = open_screen("wall.json")
    process.resize(50, 24)
    spoil_file(:changed)
    process.type_text(up)
    scenarios.wait(2s)
    shown = screen(process, 50).words().list().join(" ")
    expect shown.contains(stale_warning) and shown.contains(rescue_files()[0])
  })
}

test "a new plan's file is only missed once it has been saved" with scenarios {
  with_file("", () => {
    (unsaved, saved) = (open_screen("nowhere/new.json"), open_screen("new.json"))
    scenarios.wait(2s)
    expect screen(unsaved).contains("NOT SAVED")
    for process in [unsaved, saved] { expect not process.terminal_output().contains("out of date") }
    scenarios.remove_file("new.json")
    press(saved, "", stale_warning)
  })
}

test "p doesn't print a hole over a pipe that another run has entered meanwhile" with scenarios {
  with_plan(one_picture(), () => {
    (stale, other) = (open_screen("wall.json"), open_screen("wall.json"))
    other.type_text("nWater pipe\t20\t2400\t2250\t1200\rq")
    expect other.wait_for_exit(1s) == 0
    contents = read_file("wall.json")

    stale.type_text("lp")
    expect stale.wait_for_exit(1s) == 1 and read_file("wall.json") == contents
    expect printout(stale).contains("another program has changed the file")
    expect not printout(stale).contains("Drill")
  })
}

test "p prints nothing if the file has been damaged or removed meanwhile" with scenarios {
  with_plan(one_picture(), () => {
    process = open_screen("wall.json")
    if each(true, false) {
      scenarios.write_file("wall.json", "shopping list")
    } else {
      scenarios.main_host().edit_disk(disk => _ = disk.files.swap_remove("wall.json"))
    }

    process.type_text("lp")
    expect process.wait_for_exit(1s) == 1 and not printout(process).contains("Drill")
  })
}
