import ./list_model { cleated_wall, crowded_wall, expected_printout, unpadded }
import ./samples { cleated_at, framed_wall, picture_at, wall_with }

test "the list has every picture, with its holes or the reason that it has none" {
  plan = wall_with([
    picture_at(2000, 1200),
    picture_at(550, 1500, :d_rings(400), 20, number: 2),
    picture_at(0, 800, :sawtooth, number: 3),
  ])

  expect drilling_list(plan).join("\n") == """
    DRILLING LIST for a wall of 4000 x 2400 mm
    Face the wall. Measure across from its left corner, and up from the floor.
    3 pictures, 3 holes.
    ! Pictures that can't be drilled for: 1
    ! Heavy pictures that miss the studs: 1

    #1 Rossi family: 500 x 400 mm, 2 kg, wire rises 120 mm
      [ ] Drill             2250 mm across      1570 mm up   no stud
      Frame's top left      2000 mm across      1600 mm up

    #2 Rossi family: 500 x 400 mm, 20 kg, D-rings
      ! HEAVY: over 10 kg, and not every hook meets a stud.
      [ ] Drill              600 mm across      1750 mm up   no stud
      [ ] Drill             1000 mm across      1750 mm up   stud
      Frame's top left       550 mm across      1900 mm up

    #3 Rossi family: 500 x 400 mm, 2 kg, sawtooth
      ! DO NOT DRILL: a hook would be in a no-drill area (Light switch).
      ! It or its caption covers a switch or outlet (Light switch).
      Frame's top left         0 mm across      1200 mm up
    """
}

test "a cleat's screws are listed with their places along the bar, and then its corner" {
  expect drilling_list(framed_wall([cleated_at(1200)]))[2..].join("\n") == """
    1 picture, 2 holes.

    #1 Rossi family: 700 x 500 mm, 25 kg, cleat 600 mm
      [ ] Drill             1000 mm across      1575 mm up   stud, 100 mm along
      [ ] Drill             1400 mm across      1575 mm up   stud, 500 mm along
      Cleat's top left       900 mm across      1590 mm up
      Frame's top left       850 mm across      1650 mm up
    """
}

test "a plan in inches is listed in inches" {
  plan = Plan { ..wall_with([picture_at(2001, 1200)]), units: :imperial }
  expect entry(plan, 0)[1] == "  [ ] Drill        140 11/16 in across    98 1/8 in up   no stud"
}

test "a plan is ready unless a picture is blocked or needs studs" {
  expect is_ready(wall_with([])) and is_ready(wall_with([picture_at(750, 1200, weight: 20)]))
  expect not is_ready(wall_with([each(picture_at(0, 800), picture_at(2000, 1200, weight: 20))]))
}

test "a name can't add a line to the list" {
  var picture = picture_at(2000, 1200)
  picture.name = "a\n  [ ] Drill\x1b[2J"
  expect not drilling_list(wall_with([picture])).any(line => line.has('\n') or line.has('\x1b'))
}

test "each picture is listed with the holes that were decided on" (drawn: Plan) {
  var expected = List<Text>()
  for picture in drawn.pictures {
    for hole in drilling.hanging(drawn, picture).holes {
      expected.push("{drawn.units.length(hole.x)} across {drawn.units.length(hole.y)} up")
    }
  }

  lines = drilling_list(drawn)
  listed = lines.filter(line => line.starts_with("  [ ] Drill"))
  expect lines.count(line => line.starts_with("#")) == drawn.pictures.size
  expect listed.size == expected.size
  for at, line in listed {
    expect line.words().list().join(" ").contains("Drill {expected[at]}")
  }
}

// Returns the lines that were compared.
fn compare_with_model(plan: Plan) -> List<Text> {
  expected = expected_printout(plan)
  expect unpadded(drilling_list(plan).join("\n").lines()) == expected.lines
  expect is_ready(plan) == (expected.exit_code == 0)
  expected.lines
}

test "the whole list agrees with a slow model" (seed: u64) {
  _ = compare_with_model(crowded_wall(seed))
}

test "so does a list of cleats" (seed: u64) { _ = compare_with_model(cleated_wall(seed)) }

test "the model's walls reach every kind of line, many times" {
  var lines = List<Text>()
  for seed in 0..500 { lines.append(compare_with_model(crowded_wall(u64(seed)))) }

  kinds = [
    "would be off the wall",
    "in a no-drill area",
    "HEAVY",
    "up stud edge",
    "up no stud",
    "will show",
    "caption is off",
    "covers a switch",
    "more.",
    "Caption top left -",
    "/16 in",
  ]

  for kind in kinds { expect lines.count(line => line.contains(kind)) >= 10 }
  expect lines.count(line => line.ends_with("up stud")) >= 10
}

test "the model's cleats reach every kind of line, many times" {
  var lines = List<Text>()
  for seed in 0..2000 { lines.append(compare_with_model(cleated_wall(u64(seed)))) }

  kinds = [
    "left side (Area",
    "right side (Area",
    "left side is all on",
    "right side is all on",
    "The shortest cleat",
    "No longer cleat",
    "up stud, 20 mm along",
    "up no stud, 3/4 in along",
    "/16 in along",
  ]

  for kind in kinds { expect lines.count(line => line.contains(kind)) >= 10 }
}
