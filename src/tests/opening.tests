// Opening a plan: files that the program really saved, and files that it has to refuse.
import json
import server/scenarios { read_file, run_command }
import ../plan { Plan }
import ../test_helpers/machine { open_screen, press, with_file, with_plan }
import ../test_helpers/samples {
  cleat_centered, one_picture, picture_from_corner, plaque_centered, row_of_three, wall_with_studs,
  wall_with_switch, wall_with_ten_studs,
}

// The built program saved these, the first before there were cleats. They have every part of the
// format, for the tests of damaged input.
const saved_hall: [u8] = embed "golden/hall.json"
const saved_cleat: [u8] = embed "golden/cleat.json"
const saved_plaque: [u8] = embed "golden/plaque.json"

// Expects the file to be refused, with or without --list, and to be left as it was. Returns why.
fn refusal_of(contents: Str) -> Text {
  var stderr = ""
  with_file(contents, () => {
    refused = run_command(each("wall.json", "wall.json --list"))
    expect refused.exit_code == 1 and refused.stdout == "" and read_file("wall.json") == contents
    stderr = refused.stderr
  })

  lead = "picture-wall: that file doesn't hold a valid plan: "
  expect stderr.starts_with(lead) and stderr.ends_with("\n")
  stderr.trim_prefix(lead).trim_suffix("\n")
}

test "a plan that was really saved is listed" with scenarios {
  with_file(saved_hall.utf8_lossy(), () => {
    printed = run_command("wall.json --list")
    expect printed.exit_code == 0 and printed.stdout.contains("1150 mm up   Naples, 1911")
    expect printed.stdout.lines().filter(line => line.contains("[ ] Drill")) == [
      "  [ ] Drill             1000 mm across      1671 mm up   stud",
      "  [ ] Drill             1850 mm across      1540 mm up   no stud",
      "  [ ] Drill             2150 mm across      1540 mm up   no stud",
      "  [ ] Drill             2400 mm across      1580 mm up   no stud",
    ]
  })
}

test "a cleat that was really saved is read back" {
  expect json.decode_saved<Plan>(saved_cleat)
    == wall_with_studs([(1000, 38), (1400, 38)], [cleat_centered(1200)])
}

test "a caption with screws that was really saved is read back" {
  expect json.decode_saved<Plan>(saved_plaque) == wall_with_studs([], [plaque_centered(1200)])
}

test "a file with an even group opens" with scenarios {
  with_plan(row_of_three(), () => press(open_screen("wall.json"), "", "group of 3"))
}

test "a file that's damaged or impossible is refused" with scenarios {
  (good, bad, message) = each(
    ("\{", "", "must be JSON"),
    (`"length":400`, `"length":320`, "a wire must be longer than its span"),
    (`"drop":150`, `"drop":401`, "the hardware must be on the frame"),
    (`"left":2000`, `"left":3999`, "#1 Rossi family would be off the wall"),
    (`"drop"`, `"tilt":1,"drop"`, "a newer one may have saved it"),
  )

  expect refusal_of(json.encode(one_picture()).replace(good, bad)).contains(message)
}

test "a file with an impossible cleat is refused" with scenarios {
  (good, bad, message) = each(
    (`"length":600`, `"length":99`, "The cleat of #1 Rossi family is under 100 mm."),
    (`"length":600`, `"length":701`, "the hardware must be on the frame"),
    (`"screws_below":15`, `"screws_below":0`, "screws_below"),
    (`"screws_below":15`, `"screws_below":440`, "above the frame's bottom edge"),
    (`"hook_offset":0`, `"hook_offset":1`, "it has no hook offset"),
  )

  expect refusal_of(json.encode(wall_with_ten_studs([cleat_centered(1200)])).replace(good, bad))
    .contains(message)
}

test "a file with impossible screws in a caption is refused" with scenarios {
  (good, bad, message) = each(
    (`"screws_from_ends":15`, `"screws_from_ends":0`, "screws_from_ends"),
    (`"screws_from_ends":15`, `"screws_from_ends":-15`, "screws_from_ends"),
    (`"screws_from_ends":15`, `"screws_from_ends":75`, "less than half its width"),
    (`"width":150`, `"width":30`, "less than half its width"),
  )

  expect refusal_of(json.encode(wall_with_ten_studs([plaque_centered(1200)])).replace(good, bad))
    .contains(message)
}

test "a file with two pictures of the same number is refused" with scenarios {
  plan = wall_with_switch([picture_from_corner(2000, 1200), picture_from_corner(3000, 1200)])
  expect refusal_of(json.encode(plan)) == "Two pictures have the number 1."
}

test "a file with an uneven group is refused" with scenarios {
  var plan = row_of_three()
  if each(true, false) { plan.pictures[1].left += 1 } else { plan.pictures[1].bottom += 1 }
  expect refusal_of(json.encode(plan)) == "The group that has #1 Rossi family isn't evenly spaced."
}
