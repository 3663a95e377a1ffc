// Saving a plan in its own file.
import server/scenarios { becomes_true, start_command }
import ../test_helpers/keys { right, up }
import ../test_helpers/machine { open_screen, press, saved_corner, screen, with_plan }
import ../test_helpers/samples { one_picture }

test "the last move is saved however the program ends" with scenarios {
  with_plan(one_picture(), () => {
    process = open_screen("wall.json")
    press(process, up, "1620 mm up")
    match each(0..4) {
      0 => process.type_text("q")
      1 => process.type_text("\x03")
      2 => process.signal(:term)
      else => process.signal(:hup)
    }

    expect process.wait_for_exit(1s) is not none and saved_corner() == (2000, 1250)
  })
}

test "a move is saved within a moment, without quitting" with scenarios {
  with_plan(one_picture(), () => {
    press(open_screen("wall.json"), up, "1620 mm up")
    expect becomes_true(500ms, () => saved_corner() == (2000, 1250))
  })
}

test "of two runs that change a plan at once, one saves and the other prints" with scenarios {
  with_plan(one_picture(), () => {
    (first, second) = (open_screen("wall.json"), open_screen("wall.json"))
    first.type_text("{up}q")
    second.type_text("{right}q")
    expect first.wait_for_exit(5s) is not none and second.wait_for_exit(5s) is not none

    (winner, saved, loser, printed) = if first.exit_code() == 0 {
      (first, (2000, 1250), second, `"left":2050`)
    } else {
      (second, (2050, 1200), first, `"bottom":1250`)
    }

    expect winner.exit_code() == 0 and saved_corner() == saved
    expect loser.exit_code() == 1 and loser.terminal_output().contains(printed)
  })
}

test "a full disk is shown, and the save is made when there's room" with scenarios {
  with_plan(one_picture(), () => {
    process = open_screen("wall.json")
    scenarios.main_host().edit_disk(disk => disk.free_bytes = 0)
    press(process, up, "NOT SAVED")
    expect saved_corner() == (2000, 1200)
    scenarios.main_host().edit_disk(disk => disk.free_bytes = 1 << 20)
    expect becomes_true(1s, () => not screen(process).contains("NOT SAVED"))
    expect saved_corner() == (2000, 1250)
  })
}

test "whatever fails, the file holds the old plan or the new one" with scenarios {
  with_plan(one_picture(), () => {
    var exit_code: Int? = none
    simulate(() => {
      process = start_command("wall.json", has_terminal: true)
      process.type_text("{up}q")
      exit_code = process.wait_for_exit(1m)
    })

    expect saved_corner() == (2000, 1250) or (exit_code != 0 and saved_corner() == (2000, 1200))
  })
}
