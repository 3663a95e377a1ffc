import ./test_helpers/list_model { cleated_wall, crowded_wall, expected_printout, unpadded }
import ./plan { Picture }
import ./test_helpers/samples {
  cleat_centered, picture_from_corner, plaque_centered, upright, wall_with_switch,
  wall_with_ten_studs,
}

test "the list has every picture, with its holes or the reason that it has none" {
  plan = wall_with_switch([
    picture_from_corner(2000, 1200),
    picture_from_corner(550, 1500, :d_rings(400), 20, number: 2),
    picture_from_corner(0, 800, :sawtooth, number: 3),
  ])

  expect drilling_list(plan).join("\n") == """
    DRILLING LIST for a wall of 4000 x 2400 mm
    Face the wall. Measure across from its left corner, and up from the floor.
    3 pictures, 3 holes.
    ! Pictures that can't be drilled for: 1
    ! Heavy pictures that miss the studs: 1

    #1 Rossi family: 500 x 400 mm, 2 kg, wire rises 120 mm
      [ ] Drill             2250 mm across      1570 mm up   no stud
      Frame's top left      2000 mm across      1600 mm up

    #2 Rossi family: 500 x 400 mm, 20 kg, D-rings
      ! HEAVY: over 10 kg, and not every hook meets a stud.
      [ ] Drill              600 mm across      1750 mm up   no stud
      [ ] Drill             1000 mm across      1750 mm up   stud
      Frame's top left       550 mm across      1900 mm up

    #3 Rossi family: 500 x 400 mm, 2 kg, sawtooth
      ! DO NOT DRILL: a hook would be in a no-drill area (Light switch).
      ! It or its caption covers a switch or outlet (Light switch).
      Frame's top left         0 mm across      1200 mm up
    """
}

test "a cleat's screws are listed with their places along the bar, and then its corner" {
  expect drilling_list(wall_with_ten_studs([cleat_centered(1200)]))[2..].join("\n") == """
    1 picture, 2 holes.

    #1 Rossi family: 700 x 500 mm, 25 kg, cleat 600 mm
      [ ] Drill             1000 mm across      1575 mm up   stud, 100 mm along
      [ ] Drill             1400 mm across      1575 mm up   stud, 500 mm along
      Cleat's top left       900 mm across      1590 mm up
      Frame's top left       850 mm across      1650 mm up
    """
}

test "a caption's screws are listed after its corner, and count as holes" {
  expect drilling_list(wall_with_ten_studs([plaque_centered(1060)]))[2..].join("\n") == """
    1 picture, 3 holes.

    #1 Rossi family: 400 x 300 mm, 2 kg, sawtooth
      [ ] Drill             1060 mm across      1530 mm up   no stud
      Frame's top left       860 mm across      1550 mm up
      Caption top left       985 mm across      1200 mm up   1911
      [ ] Drill             1000 mm across      1150 mm up   stud, caption
      [ ] Drill             1120 mm across      1150 mm up   no stud, caption
    """
}

test "a pipe behind either of a caption's screws takes away both, but not the frame's hole" {
  plan = Plan {
    ..wall_with_ten_studs([plaque_centered(1200)]),
    areas: [upright("Pipe", each(1080, 1320), 20)],
  }

  expect not is_ready(plan) and drilling_list(plan)[2..].join("\n") == """
    1 picture, 1 hole.
    ! Captions that can't be drilled for: 1

    #1 Rossi family: 400 x 300 mm, 2 kg, sawtooth
      ! DO NOT DRILL for the caption: a screw is in a no-drill area (Pipe).
      [ ] Drill             1200 mm across      1530 mm up   no stud
      Frame's top left      1000 mm across      1550 mm up
      Caption top left      1125 mm across      1200 mm up   1911
    """
}

test "a caption may cross a no-drill area, if its screws miss it" {
  plan = Plan {
    ..wall_with_ten_studs([plaque_centered(1200)]),
    areas: [upright("Pipe", each(1079, 1321), 20)],
  }

  expect is_ready(plan) and drilling_list(plan)[2] == "1 picture, 3 holes."
}

test "a caption that's partly off the wall keeps its holes, until a screw is off it too" {
  (bottom, holes, is_blocked) = each((101, "3 holes", false), (100, "1 hole", true))
  plan = wall_with_ten_studs([Picture { ..plaque_centered(1200), bottom }])
  list = drilling_list(plan)
  expect list[2] == "1 picture, {holes}." and list.has("  ! Its caption is off the wall.")
  expect list.has("  ! DO NOT DRILL for the caption: a screw is off the wall.") == is_blocked
  expect is_ready(plan) != is_blocked
}

test "a frame that can't be drilled for gets no holes for its caption either" {
  plan = Plan { ..wall_with_ten_studs([plaque_centered(1200)]), areas: [upright("Cable", 1200, 2)] }
  expect drilling_list(plan)[2..5]
    == ["1 picture, 0 holes.", "! Pictures that can't be drilled for: 1", ""]
  expect not drilling_list(plan).any(line => line.contains("[ ] Drill"))
}

test "a plan in inches is listed in inches" {
  plan = Plan { ..wall_with_switch([picture_from_corner(2001, 1200)]), units: :imperial }
  expect entry(plan, 0)[1] == "  [ ] Drill        140 11/16 in across    98 1/8 in up   no stud"
}

test "a plan is ready unless a picture is blocked or needs studs" {
  expect is_ready(wall_with_switch())
    and is_ready(wall_with_switch([picture_from_corner(750, 1200, weight: 20)]))
  expect not is_ready(wall_with_switch([
    each(picture_from_corner(0, 800), picture_from_corner(2000, 1200, weight: 20)),
  ]))
}

test "a name can't add a line to the list" {
  var picture = picture_from_corner(2000, 1200)
  picture.name = "a\n  [ ] Drill\x1b[2J"
  expect not drilling_list(wall_with_switch([picture]))
    .any(line => line.has('\n') or line.has('\x1b'))
}

test "each picture is listed with the holes that were decided on" (drawn: Plan) {
  var expected = List<Text>()
  for picture in drawn.pictures {
    for hole in drilling.hanging(drawn, picture).holes + drilling.caption_holes(drawn, picture) {
      expected.push("{drawn.units.length(hole.x)} across {drawn.units.length(hole.y)} up")
    }
  }

  lines = drilling_list(drawn)
  listed = lines.filter(line => line.starts_with("  [ ] Drill"))
  expect lines.count(line => line.starts_with("#")) == drawn.pictures.size
  expect listed.size == expected.size
  for at, line in listed {
    expect line.words().list().join(" ").contains("Drill {expected[at]}")
  }
}

// Returns the lines that were compared.
fn compare_with_model(plan: Plan) -> List<Text> {
  expected = expected_printout(plan)
  expect unpadded(drilling_list(plan).join("\n").lines()) == expected.lines
  expect is_ready(plan) == (expected.exit_code == 0)
  expected.lines
}

test "the whole list agrees with a slow model" (seed: u64) {
  _ = compare_with_model(crowded_wall(seed))
}

test "so does a list of cleats" (seed: u64) { _ = compare_with_model(cleated_wall(seed)) }

test "the model's walls reach every kind of line, many times" {
  var lines = List<Text>()
  for seed in 0..500 { lines.append(compare_with_model(crowded_wall(u64(seed)))) }

  kinds = [
    "would be off the wall",
    "in a no-drill area",
    "HEAVY",
    "up stud edge",
    "up no stud",
    "will show",
    "caption is off",
    "covers a switch",
    "more.",
    "Caption top left -",
    "/16 in",
    "up stud, caption",
    "up stud edge, caption",
    "up no stud, caption",
    "caption: a screw is off the wall",
    "caption: a screw is in a no-drill area",
  ]

  for kind in kinds { expect lines.count(line => line.contains(kind)) >= 10 }
  expect lines.count(line => line.ends_with("up stud")) >= 10
}

test "the model's cleats reach every kind of line, many times" {
  var lines = List<Text>()
  for seed in 0..2000 { lines.append(compare_with_model(cleated_wall(u64(seed)))) }

  kinds = [
    "left side (Area",
    "right side (Area",
    "left side is all on",
    "right side is all on",
    "The shortest cleat",
    "No longer cleat",
    "up stud, 20 mm along",
    "up no stud, 3/4 in along",
    "/16 in along",
    "up no stud, caption",
    "for the caption",
  ]

  for kind in kinds { expect lines.count(line => line.contains(kind)) >= 10 }
}
