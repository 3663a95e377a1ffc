// Whether a hook meets a stud, and sliding a picture onto studs with `t`.
import server/scenarios
import ../plan { Plan }
import ../test_helpers/listing { Listing, hole, listing_of }
import ../test_helpers/machine { screen }
import ../test_helpers/samples {
  doubled_stud, picture_from_corner, sawtooth_centered, wall_with_studs, wall_with_switch,
}
import ../test_helpers/session { after }
import ../units { Length }

const heavy_hook = "HEAVY: over 10 kg, and not every hook meets a stud."

fn on_backing_board(across: Length) -> Plan {
  wall_with_studs([(1300, 600), (1800, 38)], [sawtooth_centered(across, 40)])
}

test "a hook meets a stud only 10 mm or more inside it, and is clear of it 10 mm outside"
    with scenarios {
  (across, material) = each(
    (991, "stud"),
    (1009, "stud"),
    (990, "stud edge"),
    (1010, "stud edge"),
    (1018, "stud edge"),
    (1019, "stud edge"),
    (972, "stud edge"),
    (1028, "stud edge"),
    (971, "no stud"),
    (1029, "no stud"),
  )

  is_heavy = each(true, false)
  plan = wall_with_studs([(1000, 38)], [sawtooth_centered(across, if is_heavy { 40 } else { 2 })])
  holes: List<Text> = [hole(across, 1530, material)]
  expect listing_of(plan)
    == if is_heavy and material != "stud" {
      Listing { flags: [heavy_hook], holes, exit_code: 3 }
    } else {
      Listing { holes }
    }
}

test "in inches, a stud's edge reaches 3/8 inside and outside it" with scenarios {
  (sixteenths, across, material) = each(
    (262, "16 3/8", "stud"),
    (263, "16 7/16", "stud edge"),
    (268, "16 3/4", "stud edge"),
    (273, "17 1/16", "stud edge"),
    (274, "17 1/8", "no stud"),
  )
  plan = Plan {
    ..wall_with_studs([(256, 24)], [sawtooth_centered(sixteenths, 40)]),
    units: :imperial,
  }

  holes: List<Text> = ["{across} in across 95 5/8 in up {material}"]
  expect listing_of(plan)
    == if material != "stud" {
      Listing { flags: [heavy_hook.replace("kg", "lb")], holes, exit_code: 3 }
    } else {
      Listing { holes }
    }
}

test "the seam of a doubled stud is a stud's edge" with scenarios {
  plan = wall_with_studs(doubled_stud, [sawtooth_centered(1200)])
  expect listing_of(plan) == Listing { holes: [hole(1200, 1530, "stud edge")] }
}

test "a hook at a stud's edge isn't drawn as one in a stud" {
  (across, mark) = each((1009, "●"), (1010, "○"))
  expect after("", wall_with_studs([(1000, 38)], [sawtooth_centered(across)])).screen.contains(mark)
}

test "t slides a heavy picture onto studs, or says that it can't" {
  screen = after("t", wall_with_switch([picture_from_corner(2000, 1200, weight: 20)])).screen
  expect screen.contains("1400 mm across      1570 mm up   stud") and not screen.contains("HEAVY")
  expect after("t", wall_with_switch([picture_from_corner(2000, 1200, :d_rings(300))])).screen
    .contains("No place")
  expect after(" \tt").screen.contains("Select one of the marked pictures")
}

test "t keeps both hooks 10 mm inside their studs, or is refused" {
  plan = wall_with_switch([picture_from_corner(1000, 1200, :d_rings(418), 15)])
  run = after("t", plan)
  expect run.corners() == [(950, 1200)] and not run.screen.contains("HEAVY")
  for across in [991, 1409] {
    expect run.screen.contains(" {across} mm across      1450 mm up   stud\n")
  }

  too_wide = wall_with_switch([picture_from_corner(1000, 1200, :d_rings(419), 15)])
  refused = after("t", too_wide)
  expect refused.screen.contains("No place") and refused.app.plan == too_wide
}

test "t leaves a hook on a good backing board, with nothing to undo" {
  var run = after("t", on_backing_board(1580))
  expect run.app.plan == on_backing_board(1580) and run.screen.contains("already on studs")
  run.press("u")
  expect run.screen.contains("nothing to undo")
}

test "t still moves a hook that's in a stud, but in a no-drill area" {
  run = after("t", wall_with_studs([(1000, 38), (1400, 38)], [sawtooth_centered(1000)]))
  expect run.screen.contains("already on studs")
  piped = after("nPipe\t20\t2400\t1000\t1200\r/1\rt", run.app.plan)
  expect piped.app.plan.pictures == [sawtooth_centered(1400)]
}

test "t takes a hook off a backing board's edge" {
  var run = after("", on_backing_board(1595))
  expect run.screen.contains("stud edge")
  run.press("t")
  expect run.app.plan == on_backing_board(1800)
}
