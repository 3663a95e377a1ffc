// These tests run the real main on a simulated machine.
import server/scenarios { CommandResult, HostProcess, read_file, run_command }
import ./caption { Caption, Side }
import ./frame { Cleat }
import ./plan { Group, Picture, Spacing, Stud }
import ./test_helpers/keys { escape, right, up }
import ./test_helpers/list_model { crowded_wall, expected_printout, unpadded }
import ./test_helpers/listing { Listing, hole, listing_of, listing_of_file }
import ./test_helpers/machine {
  edit_file, open_screen, press, printout, saved_corner, screen, with_file, with_plan,
}
import ./test_helpers/samples {
  cleat_centered, one_picture, one_sawtooth, picture_from_corner, plaque, plaque_centered,
  row_of_three, sawtooth_centered, upright, wall_with_studs, wall_with_switch, wall_with_ten_studs,
}

test "--list prints the holes" with scenarios {
  with_plan(one_picture(), () => {
    printed = run_command("wall.json --list")
    expect printed.exit_code == 0 and printed.stdout.contains("2250 mm across      1570 mm up")
  })
}

test "--list exits with 3 if a picture isn't safe to hang" with scenarios {
  with_plan(wall_with_switch([picture_from_corner(0, 800)]), () => {
    printed = run_command("wall.json --list")
    expect printed.exit_code == 3 and printed.stdout.contains("DO NOT DRILL")
  })
}

const heavy_hook = "HEAVY: over 10 kg, and not every hook meets a stud."

test "a hook meets a stud only 10 mm or more inside it, and is clear of it 10 mm outside"
    with scenarios {
  (across, material) = each(
    (991, "stud"),
    (1009, "stud"),
    (990, "stud edge"),
    (1010, "stud edge"),
    (1018, "stud edge"),
    (1019, "stud edge"),
    (972, "stud edge"),
    (1028, "stud edge"),
    (971, "no stud"),
    (1029, "no stud"),
  )

  is_heavy = each(true, false)
  plan = wall_with_studs([(1000, 38)], [sawtooth_centered(across, if is_heavy { 40 } else { 2 })])
  holes: List<Text> = [hole(across, 1530, material)]
  expect listing_of(plan)
    == if is_heavy and material != "stud" {
      Listing { flags: [heavy_hook], holes, exit_code: 3 }
    } else {
      Listing { holes }
    }
}

test "in inches, a stud's edge reaches 3/8 inside and outside it" with scenarios {
  (sixteenths, across, material) = each(
    (262, "16 3/8", "stud"),
    (263, "16 7/16", "stud edge"),
    (268, "16 3/4", "stud edge"),
    (273, "17 1/16", "stud edge"),
    (274, "17 1/8", "no stud"),
  )
  plan = Plan {
    ..wall_with_studs([(256, 24)], [sawtooth_centered(sixteenths, 40)]),
    units: :imperial,
  }

  holes: List<Text> = ["{across} in across 95 5/8 in up {material}"]
  expect listing_of(plan)
    == if material != "stud" {
      Listing { flags: [heavy_hook.replace("kg", "lb")], holes, exit_code: 3 }
    } else {
      Listing { holes }
    }
}

const doubled_stud: List<(Int, Int)> = [(1181, 38), (1219, 38)]

test "the seam of a doubled stud is a stud's edge" with scenarios {
  plan = wall_with_studs(doubled_stud, [sawtooth_centered(1200)])
  expect listing_of(plan) == Listing { holes: [hole(1200, 1530, "stud edge")] }
}

// A light frame on a cleat, whose screws are 1515 up.
fn light_cleat_centered(center: Int, width: Int, length: Int) -> Picture {
  var picture = sawtooth_centered(center)
  (picture.left, picture.frame.width) = (center - width / 2, width)
  picture.frame.hardware = :cleat(Cleat { length, screws_below: 15 })
  picture
}

test "a cleat's screws keep 10 mm from a stud, unless they meet it" with scenarios {
  (length, first, second) = each(
    (410, screw(1029, "no stud", 34, 1515), screw(1371, "no stud", 376, 1515)),
    (422, screw(1009, "stud", 20, 1515), screw(1391, "stud", 402, 1515)),
  )

  plan = wall_with_ten_studs([light_cleat_centered(1200, 500, length)])
  expect listing_of(plan) == Listing { holes: [first, second] }
}

test "a cleat isn't screwed into the seam of a doubled stud" with scenarios {
  plan = wall_with_studs(doubled_stud, [light_cleat_centered(1225, 100, 100)])
  reason = "DO NOT DRILL: the cleat's left side is all on studs' edges."
  expect listing_of(plan) == Listing { flags: [reason], holes: [], exit_code: 3 }
}

fn screw(across: Int, material: Str, along: Int, height: Int = 1575) -> Text {
  hole(across, height, "{material}, {along} mm along")
}

const heavy_screw = "HEAVY: over 10 kg, and not every screw meets a stud."
const no_longer_cleat = "No longer cleat that fits the frame would clear that here."

fn flagged_heavy(holes: [Text], advice: Str = no_longer_cleat) -> Listing {
  Listing { flags: [heavy_screw, advice], holes, exit_code: 3 }
}

test "a cleat is screwed to the studs that it crosses" with scenarios {
  expect listing_of(wall_with_ten_studs([cleat_centered(1200)]))
    == Listing { holes: [screw(1000, "stud", 100), screw(1400, "stud", 500)] }
}

test "a cleat's screws follow its picture" with scenarios {
  (center, first, along, second_along) = each((1250, 1000, 50, 450), (1285, 1007, 22, 415))
  expect listing_of(wall_with_ten_studs([cleat_centered(center)]))
    == Listing { holes: [screw(first, "stud", along), screw(1400, "stud", second_along)] }
}

test "a long cleat crosses three studs" with scenarios {
  var wide = cleat_centered(1400)
  (wide.frame.width, wide.left) = (1000, 900)
  wide.frame.hardware = :cleat(Cleat { length: 900, screws_below: 15 })
  holes = [screw(1000, "stud", 50), screw(1400, "stud", 450), screw(1800, "stud", 850)]
  expect listing_of(wall_with_ten_studs([wide])) == Listing { holes }
}

test "a cleat on one stud has the same holes, flagged or not" with scenarios {
  holes = [screw(1120, "no stud", 20), screw(1400, "stud", 300), screw(1680, "no stud", 580)]
  expect listing_of(wall_with_ten_studs([cleat_centered(1400)])) == flagged_heavy(holes)
  expect listing_of(wall_with_ten_studs([cleat_centered(1400, weight: 5)])) == Listing { holes }
}

test "the cleat that's advised clears the flag, and one that's 1 mm shorter doesn't"
    with scenarios {
  advice = "The shortest cleat that would clear that here is 621 mm."
  (length, expected) = each(
    (600, flagged_heavy([screw(1029, "no stud", 29), screw(1400, "stud", 400)], advice)),
    (620, flagged_heavy([screw(1029, "no stud", 39), screw(1400, "stud", 410)], advice)),
    (621, Listing { holes: [screw(1009, "stud", 20), screw(1400, "stud", 411)] }),
  )

  expect listing_of(wall_with_ten_studs([cleat_centered(1300, length)])) == expected
}

test "a pipe moves a cleat's screw" with scenarios {
  (center, expected) = each(
    (940, Listing { holes: [screw(1005, "stud", 105), screw(1400, "stud", 500)] }),
    (1000, flagged_heavy([screw(920, "no stud", 20), screw(1400, "stud", 500)])),
  )

  plan = Plan {
    ..wall_with_ten_studs([cleat_centered(1200)]),
    areas: [upright("Pipe", center, 20)],
  }

  expect listing_of(plan) == expected
}

test "a panel over one side of a cleat takes away all of its holes" with scenarios {
  plan = Plan {
    ..wall_with_ten_studs([cleat_centered(1200)]),
    areas: [upright("Panel", 1050, 300)],
  }

  reason = "DO NOT DRILL: no screw fits the cleat's left side (Panel is in the way)."
  expect listing_of(plan)
    == Listing { flags: [reason, heavy_screw, no_longer_cleat], holes: [], exit_code: 3 }
}

test "a cleat is screwed at its ends to a backing board, or to a wall with no studs"
    with scenarios {
  var plan = wall_with_ten_studs([cleat_centered(1200)])
  plan.studs.push(Stud { center: 1200, width: 800 })
  expect listing_of(plan) == Listing { holes: [screw(920, "stud", 20), screw(1480, "stud", 580)] }
  plan.studs.clear()
  expect listing_of(plan) == flagged_heavy([screw(920, "no stud", 20), screw(1480, "no stud", 580)])
}

fn screw_in_plaque(across: Int, material: Str = "no stud", height: Int = 1150) -> Text {
  hole(across, height, "{material}, caption")
}

// The list for the frame that's centered 1200 across, with its plaque below it.
fn usual_listing() -> Listing {
  Listing { holes: [hole(1200, 1530, "no stud"), screw_in_plaque(1140), screw_in_plaque(1260)] }
}

test "a caption's screws are half its height below its top, rounded down" with scenarios {
  caption = Caption { ..plaque(), height: each(100, 101) }
  with_plan(wall_with_ten_studs([plaque_centered(1200, caption: caption)]), () => {
    expect listing_of_file() == usual_listing()
    lines = unpadded(run_command("wall.json --list").stdout.lines())
    expect lines.has("Caption top left 1125 mm across 1200 mm up 1911")
  })
}

test "a caption's screws follow its picture" with scenarios {
  (center, first, second) = each(
    (1060, screw_in_plaque(1000, "stud"), screw_in_plaque(1120)),
    (1075, screw_in_plaque(1015, "stud edge"), screw_in_plaque(1135)),
    (1088, screw_in_plaque(1028, "stud edge"), screw_in_plaque(1148)),
  )
  with_plan(wall_with_ten_studs([plaque_centered(1200)]), () => {
    edit_file("m{center}\r")
    expect listing_of_file() == Listing { holes: [hole(center, 1530, "no stud"), first, second] }
  })
}

test "a caption's screws follow its side, and aren't hooks that show" with scenarios {
  (side, first, second, height) =
    each((Side.right, 1465, 1585, 1400), (Side.above, 1140, 1260, 1650))
  screws = [first, second].map(across => screw_in_plaque(across, height: height))
  expect listing_of(wall_with_ten_studs([plaque_centered(1200, caption: plaque(side))]))
    == Listing { holes: [hole(1200, 1530, "no stud")] + screws }
}

test "a heavy frame's caption needs no studs" with scenarios {
  with_plan(wall_with_ten_studs([plaque_centered(1400, 25)]), () => {
    expect listing_of_file()
      == Listing { holes: [hole(1400, 1530, "stud"), screw_in_plaque(1340), screw_in_plaque(1460)] }
    press(open_screen("wall.json"), "t", "already on studs")
  })
}

test "a caption's screw in a stud doesn't clear the heavy flag, or stop t" with scenarios {
  with_plan(wall_with_ten_studs([plaque_centered(1060, 25)]), () => {
    before = listing_of_file()
    expect before.exit_code == 3 and before.flags.any(flag => flag.starts_with("HEAVY"))
    edit_file("t")
    expect saved_corner() == (800, 1250)
    expect listing_of_file()
      == Listing { holes: [hole(1000, 1530, "stud"), screw_in_plaque(940), screw_in_plaque(1060)] }
  })
}

test "t takes no account of a pipe behind a caption's screw, but the list does" with scenarios {
  plan = Plan {
    ..wall_with_ten_studs([plaque_centered(1060, 25)]),
    areas: [upright("Pipe", 880, 20)],
  }

  with_plan(plan, () => {
    edit_file("t")
    expect saved_corner() == (800, 1250)
    reason = "DO NOT DRILL for the caption: a screw is in a no-drill area (Pipe)."
    expect listing_of_file()
      == Listing { flags: [reason], holes: [hole(1000, 1530, "stud")], exit_code: 3 }
  })
}

test "a caption's screws are the same after quitting and opening the plan again" with scenarios {
  var plan = wall_with_ten_studs([plaque_centered(1200)])
  plan.pictures[0].caption = none
  with_plan(plan, () => {
    process = open_screen("wall.json")
    process.type_text("c1911\t150\t100\t\t50\t0\t{right}\t15\rlp")
    expect process.wait_for_exit(1s) == 0
    expect printout(process).replace("\r", "").ends_with(run_command("wall.json --list").stdout)
    expect listing_of_file() == usual_listing()
    press(open_screen("wall.json"), "", "1260 mm across      1150 mm up   no stud, caption")
  })
}

test "--list prints what a slow model does, with its exit code" (seed: u64) with scenarios {
  plan = crowded_wall(seed)
  with_plan(plan, () => {
    (printed, expected) = (run_command("wall.json --list"), expected_printout(plan))
    expect unpadded(printed.stdout.lines()) == expected.lines
    expect printed.exit_code == expected.exit_code and printed.stderr == ""
  })
}

test "--list needs a plan" with scenarios {
  with_file("", () => {
    expect run_command("other.json --list")
      == CommandResult { exit_code: 1, stderr: "picture-wall: there's no such plan\n" }
  })
}

test "q is a success, and Ctrl-C isn't" with scenarios {
  (key, exit_code) = each(("q", 0), ("\x03", 130))
  with_plan(one_picture(), () => {
    process = open_screen("wall.json")
    process.type_text(key)
    expect process.wait_for_exit(1s) == exit_code
  })
}

test "Alt-Backspace in a name doesn't lose the picture" with scenarios {
  with_plan(one_sawtooth(), () => {
    process = open_screen("wall.json")
    press(process, "\r{escape}\x7fMax Marquez\r", "#1 Rossi Max Marquez: 400 x 300 mm")
    expect process.wait_for_exit(1s) is none and saved_corner() == (1000, 1250)
  })
}

test "Alt-B and Alt-Left leave a form open, and Esc by itself cancels it" with scenarios {
  with_plan(one_sawtooth(), () => {
    process = open_screen("wall.json")
    press(process, "\rMarquez{escape}{each("b", "{escape}[D")}Max ", "Max Marquez")
    expect screen(process).contains("Esc cancel")
    process.type_text(escape)
    expect process.wait_for_exit(1s) is none and not screen(process).contains("Esc cancel")
    expect read_file("wall.json") == json.encode(one_sawtooth())
  })
}

test "on the wall, Alt-X and Alt-Q do nothing" with scenarios {
  with_plan(one_sawtooth(), () => {
    process = open_screen("wall.json")
    process.type_text("{escape}{each("x", "q")}")
    expect process.wait_for_exit(1s) is none
      and read_file("wall.json") == json.encode(one_sawtooth())
  })
}

// What a terminal sends for each key but Esc, without Alt.
fn key_codes() -> List<Text> {
  ascii = List.filled_by(128, code => "{Char(u8(code))}").filter(code => code != escape)
  named = "[A [B [C [D [F [H [Z [2~ [3~ [5~ [6~ [15~ [24~ [1;2A [1;5D OA OD OP OQ"
  ascii + ["é"] + named.words().map(code => "{escape}{code}")
}

// Most terminals send Alt as an Esc before the key, and some as a number inside it.
fn alt_codes() -> List<Text> {
  inside = "[1;3A [1;3B [1;3C [1;3D [1;4D [1;3F [3;3~ [6;3~ [13;3u [27;3u"
  key_codes().map(code => "{escape}{code}") + inside.words().map(code => "{escape}{code}")
}

// Types one key, and pauses as a person would.
fn tap(process: HostProcess, code: Str) {
  process.type_text(code)
  expect process.wait_for_exit(100ms) is none
}

test "outside a field's text, no Alt key does anything" with scenarios {
  plan = json.encode(
    wall_with_switch(
      List.filled_by(7, at => sawtooth_centered(500 + 500 * at, number: u32(at + 1)))
    )
  )
  with_file(plan, () => {
    process = open_screen("wall.json")
    tap(process, each(" ", "l\x1b[B", "?", "\r\t\t\t\t"))
    shown = screen(process)
    for code in alt_codes() {
      tap(process, code)
      expect screen(process) == shown
    }

    expect read_file("wall.json") == plan
  })
}

test "without Enter or Esc a form stays open, and nothing that's typed runs as a command" (
  form: u8,
  choices: List<u16>,
) with scenarios {
  forms = ["\r", "p", "c", "m", "g", "s", "w", "n", "W", "/"]

  // Ctrl-C ends the program, and Ctrl-Z stops it.
  codes = alt_codes() + key_codes().filter(code => not ["\r", "\x03", "\x1a"].has(code))
  plan = json.encode(row_of_three())
  with_file(plan, () => {
    process = open_screen("wall.json")
    tap(process, forms[form % forms.size])
    for choice in choices.first_items(30) {
      tap(process, codes[choice % codes.size])
      expect screen(process).contains("Esc cancel")
    }

    process.type_text("\x03")
    expect process.wait_for_exit(1s) == 130 and read_file("wall.json") == plan
  })
}

test "the terminal is put back after SIGTERM" with scenarios {
  with_plan(one_picture(), () => {
    process = open_screen("wall.json")
    process.signal(:term)
    expect process.wait_for_exit(1s) == 143 and process.terminal_output().contains("\x1b[?1049l")
  })
}

test "it says so if there's no terminal" with scenarios {
  with_plan(one_picture(), () => {
    refused = run_command("wall.json")
    expect refused.exit_code == 1 and refused.stderr.contains("can't use the terminal")
  })
}

test "--inches starts a plan in inches, but can't convert one" with scenarios {
  with_plan(one_picture(), () => {
    expect screen(open_screen("new.json --inches")).contains("Wall 160 x 96 in")
    expect run_command(each("wall.json --inches", "wall.json --inches --list")).stderr
      .contains("is in millimetres")
  })
}

test "p on the list prints it after the screen has closed" with scenarios {
  with_plan(one_picture(), () => {
    process = open_screen("wall.json")
    process.type_text("{up}lp")
    expect process.wait_for_exit(1s) == 0 and saved_corner() == (2000, 1250)
    expect printout(process).contains("2250 mm across      1620 mm up")
  })
}

test "p on the list exits with 3 if a picture is heavy and misses the studs" with scenarios {
  with_plan(wall_with_switch([picture_from_corner(2000, 1200, weight: 20)]), () => {
    process = open_screen("wall.json")
    process.type_text("lp")
    expect process.wait_for_exit(1s) == 3
  })
}

test "a row of heavy frames goes onto cleats without moving, and is saved that way" with scenarios {
  var plan = wall_with_ten_studs(List.filled_by(3, at => cleat_centered(1200 + 780 * at)))
  for at in 0..3 {
    edit picture = plan.pictures[at]
    (picture.number, picture.frame.hardware) = (u32(at + 1), :sawtooth)
    picture.caption = Caption {
      text: "1911",
      width: 150,
      height: 100,
      side: :below,
      gap: 50,
      slide: 0,
    }

    picture.group = Group {
      id: 1,
      spacing: Spacing { direction: :row, gap: 80, alignment: :centers },
    }
  }

  with_plan(plan, () => {
    before = run_command("wall.json --list").stdout
    expect before.count("HEAVY") == 3
    process = open_screen("wall.json")
    process.type_text("{"\r\t\t\t\t{right}\t60\t600\t15\r\t".repeat(3)}lp")
    expect process.wait_for_exit(1s) == 0

    list = run_command("wall.json --list").stdout
    expect not list.contains("!") and printout(process).replace("\r", "").ends_with(list)
    expect lines_with(list, "[ ] Drill").map(line => line.words().get(3) else "")
      == ["1000", "1400", "1800", "2200", "2600", "3000"]
    for corner in ["Frame's top left", "Caption top left"] {
      expect lines_with(list, corner) == lines_with(before, corner)
    }
  })
}

fn lines_with(list: Str, part: Str) -> List<Str> {
  list.lines().filter(line => line.contains(part))
}
