// Saving a plan in its own file.
import json
import server/scenarios { becomes_true, read_file, run_command, start_command }
import ../plan { Picture, Plan }
import ../test_helpers/keys { right, up }
import ../test_helpers/machine { edit_file, open_screen, press, saved_corner, screen, with_plan }
import ../test_helpers/samples { one_picture, sawtooth_centered, wall_with_ten_studs }

test "the last move is saved however the program ends" with scenarios {
  with_plan(one_picture(), () => {
    process = open_screen("wall.json")
    press(process, up, "1620 mm up")
    match each(0..4) {
      0 => process.type_text("q")
      1 => process.type_text("\x03")
      2 => process.signal(:term)
      else => process.signal(:hup)
    }

    expect process.wait_for_exit(1s) is not none and saved_corner() == (2000, 1250)
  })
}

test "a move is saved within a moment, without quitting" with scenarios {
  with_plan(one_picture(), () => {
    press(open_screen("wall.json"), up, "1620 mm up")
    expect becomes_true(500ms, () => saved_corner() == (2000, 1250))
  })
}

test "a direction mark in a name is printed as U+FFFD, but saved whole" with scenarios {
  picture = Picture { ..sawtooth_centered(1200), name: "Levi\u{200f}" }
  with_plan(wall_with_ten_studs([picture]), () => {
    expect run_command("wall.json --list").stdout.contains("#1 Levi\u{fffd}: 400 x 300 mm")
    edit_file(up)
    saved = json.decode<Plan>(read_file("wall.json") else panic("it's gone"))
    expect saved.pictures == [Picture { ..picture, bottom: 1300 }]
  })
}

test "of two runs that change a plan at once, one saves and the other prints" with scenarios {
  with_plan(one_picture(), () => {
    (first, second) = (open_screen("wall.json"), open_screen("wall.json"))
    first.type_text("{up}q")
    second.type_text("{right}q")
    expect first.wait_for_exit(5s) is not none and second.wait_for_exit(5s) is not none

    (winner, saved, loser, printed) = if first.exit_code() == 0 {
      (first, (2000, 1250), second, `"left":2050`)
    } else {
      (second, (2050, 1200), first, `"bottom":1250`)
    }

    expect winner.exit_code() == 0 and saved_corner() == saved
    expect loser.exit_code() == 1 and loser.terminal_output().contains(printed)
  })
}

test "a full disk is shown, and the save is made when there's room" with scenarios {
  with_plan(one_picture(), () => {
    process = open_screen("wall.json")
    scenarios.main_host().edit_disk(disk => disk.free_bytes = 0)
    press(process, up, "NOT SAVED")
    expect saved_corner() == (2000, 1200)
    scenarios.main_host().edit_disk(disk => disk.free_bytes = 1 << 20)
    expect becomes_true(1s, () => not screen(process).contains("NOT SAVED"))
    expect saved_corner() == (2000, 1250)
  })
}

test "whatever fails, the file holds the old plan or the new one" with scenarios {
  with_plan(one_picture(), () => {
    var exit_code: Int? = none
    simulate(() => {
      process = start_command("wall.json", has_terminal: true)
      process.type_text("{up}q")
      exit_code = process.wait_for_exit(1m)
    })

    expect saved_corner() == (2000, 1250) or (exit_code != 0 and saved_corner() == (2000, 1200))
  })
}
