// The command line, the exit codes and the printout. The other subjects are in src/tests.
import server/scenarios { CommandResult, run_command }
import ./test_helpers/keys { up }
import ./test_helpers/list_model { crowded_wall, expected_printout, unpadded }
import ./test_helpers/machine {
  open_screen, press, printout, saved_corner, screen, with_file, with_plan,
}
import ./test_helpers/samples { one_picture, picture_from_corner, wall_with_switch }

test "the first wall in README.md is printed as shown there" with scenarios {
  with_file("", () => {
    process = open_screen("hall.json")
    press(process, "\rs200\t\t400\rpRossi family\t700\t500\t12\t\t150\t600\t630\t0\t25\r", "HEAVY")
    process.type_text("tc\rlp")
    expect process.wait_for_exit(1s) == 0
    expect printout(process).replace("\r", "").trim().ends_with("""
      DRILLING LIST for a wall of 4000 x 2400 mm
      Face the wall. Measure across from its left corner, and up from the floor.
      1 picture, 1 hole.

      #1 Rossi family: 700 x 500 mm, 12 kg, wire rises 96 mm
        [ ] Drill             1800 mm across      1671 mm up   stud
        Frame's top left      1450 mm across      1700 mm up
        Caption top left      1725 mm across      1150 mm up   Rossi family
      """)
  })
}

test "--list prints the holes" with scenarios {
  with_plan(one_picture(), () => {
    printed = run_command("wall.json --list")
    expect printed.exit_code == 0 and printed.stdout.contains("2250 mm across      1570 mm up")
  })
}

test "--list exits with 3 if a picture isn't safe to hang" with scenarios {
  with_plan(wall_with_switch([picture_from_corner(0, 800)]), () => {
    printed = run_command("wall.json --list")
    expect printed.exit_code == 3 and printed.stdout.contains("DO NOT DRILL")
  })
}

test "--list prints what a slow model does, with its exit code" (seed: u64) with scenarios {
  plan = crowded_wall(seed)
  with_plan(plan, () => {
    (printed, expected) = (run_command("wall.json --list"), expected_printout(plan))
    expect unpadded(printed.stdout.lines()) == expected.lines
    expect printed.exit_code == expected.exit_code and printed.stderr == ""
  })
}

test "--list needs a plan" with scenarios {
  with_file("", () => {
    expect run_command("other.json --list")
      == CommandResult { exit_code: 1, stderr: "picture-wall: there's no such plan\n" }
  })
}

test "q is a success, and Ctrl-C isn't" with scenarios {
  (key, exit_code) = each(("q", 0), ("\x03", 130))
  with_plan(one_picture(), () => {
    process = open_screen("wall.json")
    process.type_text(key)
    expect process.wait_for_exit(1s) == exit_code
  })
}

test "the terminal is put back after SIGTERM" with scenarios {
  with_plan(one_picture(), () => {
    process = open_screen("wall.json")
    process.signal(:term)
    expect process.wait_for_exit(1s) == 143 and process.terminal_output().contains("\x1b[?1049l")
  })
}

test "it says so if there's no terminal" with scenarios {
  with_plan(one_picture(), () => {
    refused = run_command("wall.json")
    expect refused.exit_code == 1 and refused.stderr.contains("can't use the terminal")
  })
}

test "--inches starts a plan in inches, but can't convert one" with scenarios {
  with_plan(one_picture(), () => {
    expect screen(open_screen("new.json --inches")).contains("Wall 160 x 96 in")
    expect run_command(each("wall.json --inches", "wall.json --inches --list")).stderr
      .contains("is in millimetres")
  })
}

test "p on the list prints it after the screen has closed" with scenarios {
  with_plan(one_picture(), () => {
    process = open_screen("wall.json")
    process.type_text("{up}lp")
    expect process.wait_for_exit(1s) == 0 and saved_corner() == (2000, 1250)
    expect printout(process).contains("2250 mm across      1620 mm up")
  })
}

test "p on the list exits with 3 if a picture is heavy and misses the studs" with scenarios {
  with_plan(wall_with_switch([picture_from_corner(2000, 1200, weight: 20)]), () => {
    process = open_screen("wall.json")
    process.type_text("lp")
    expect process.wait_for_exit(1s) == 3
  })
}
