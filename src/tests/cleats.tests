// Hanging a frame on a cleat: entering one, its screws in the list, and sliding it with `t`.
import server/scenarios { run_command }
import ../caption { Caption }
import ../frame { Cleat }
import ../plan { Group, Picture, Plan, Spacing, Stud }
import ../test_helpers/keys { back_tab, left, right }
import ../test_helpers/listing { Listing, hole, listing_of }
import ../test_helpers/machine { open_screen, printout, with_plan }
import ../test_helpers/samples {
  cleat_centered, doubled_stud, picture_from_corner, sawtooth_centered, upright, wall_with_studs,
  wall_with_ten_studs,
}
import ../test_helpers/session { Run, after }
import ../units { Weight }

fn after_cleat(length: Str, screws_below: Str) -> Run {
  keys =
    "pRossi family\t700\t500\t25\t{right.repeat(3)}\t60\t{length}\t{screws_below}\t1200\t1400\r"
  after(keys, wall_with_ten_studs())
}

// A light frame on a cleat, whose screws are 1515 up.
fn light_cleat_centered(center: Int, width: Int, length: Int) -> Picture {
  var picture = sawtooth_centered(center)
  (picture.left, picture.frame.width) = (center - width / 2, width)
  picture.frame.hardware = :cleat(Cleat { length, screws_below: 15 })
  picture
}

fn screw(across: Int, material: Str, along: Int, height: Int = 1575) -> Text {
  hole(across, height, "{material}, {along} mm along")
}

const heavy_screw = "HEAVY: over 10 kg, and not every screw meets a stud."
const no_longer_cleat = "No longer cleat that fits the frame would clear that here."

fn flagged_heavy(holes: [Text], advice: Str = no_longer_cleat) -> Listing {
  Listing { flags: [heavy_screw, advice], holes, exit_code: 3 }
}

fn lines_with(list: Str, part: Str) -> List<Str> {
  list.lines().filter(line => line.contains(part))
}

test "a cleat is the last choice, and asks for its own measurements" {
  form = after("p\t\t\t\t{right.repeat(3)}\t").dialog_text()
  expect form.contains(
    "sawtooth cleat Drop from top (mm) Cleat length (mm) Screws below top (mm) Center"
  )
  expect form.contains("the top of a cleat's wall bar.") and not form.contains("Hook offset")
  expect after_cleat("600", "15").app.plan == wall_with_ten_studs([cleat_centered(1200)])
}

test "a cleat at the ends of its limits is taken" {
  (length, screws_below) = each(("100", "15"), ("700", "15"), ("600", "1"), ("600", "439"))
  expect after_cleat(length, screws_below).app.plan.pictures.size == 1
}

test "a cleat past its limits is refused with the reason, and the form stays open" {
  (length, screws_below, reason) = each(
    ("99", "15", "Cleat length: it must be at least 100 mm."),
    ("701", "15", "Cleat length: it can't be more than the frame's width."),
    ("600", "0", "Screws below top: it must be more than 0."),
    ("600", "440", "Screws below top: added to the drop, it must be less than the frame's height."),
  )

  run = after_cleat(length, screws_below)
  expect run.dialog_text().contains(reason) and run.app.plan == wall_with_ten_studs()
}

test "a frame can't be made too narrow or too short for its cleat" {
  (keys, reason) = each(("\r\t599\r", "the frame's width"), ("\r\t\t75\r", "the frame's height"))
  run = after(keys, wall_with_ten_studs([cleat_centered(1200)]))
  expect run.dialog_text().contains(reason)
    and run.app.plan == wall_with_ten_studs([cleat_centered(1200)])
}

test "in inches, the shortest cleat is 4" {
  run = after("pRossi\t30\t20\t50\t{right.repeat(3)}\t2\t3 15/16\t1/2\r", Plan.new(:imperial))
  expect run.dialog_text().contains("Cleat length: it must be at least 4 in.")
  expect after("pRossi\t30\t20\t50\t{right.repeat(3)}\t2\t4\t1/2\r", Plan.new(:imperial)).screen
    .contains("cleat 4 in")
}

test "a frame that leaves its cleat has to be given a hook offset" {
  run = after("\r\t\t\t\t{left}\t20\r", wall_with_ten_studs([cleat_centered(1200)]))
  expect run.dialog_text().contains("Hook offset: type whole millimetres")
}

test "a cleat is screwed to the studs that it crosses" with scenarios {
  expect listing_of(wall_with_ten_studs([cleat_centered(1200)]))
    == Listing { holes: [screw(1000, "stud", 100), screw(1400, "stud", 500)] }
}

test "a cleat's screws follow its picture" with scenarios {
  (center, first, along, second_along) = each((1250, 1000, 50, 450), (1285, 1007, 22, 415))
  expect listing_of(wall_with_ten_studs([cleat_centered(center)]))
    == Listing { holes: [screw(first, "stud", along), screw(1400, "stud", second_along)] }
}

test "a long cleat crosses three studs" with scenarios {
  var wide = cleat_centered(1400)
  (wide.frame.width, wide.left) = (1000, 900)
  wide.frame.hardware = :cleat(Cleat { length: 900, screws_below: 15 })
  holes = [screw(1000, "stud", 50), screw(1400, "stud", 450), screw(1800, "stud", 850)]
  expect listing_of(wall_with_ten_studs([wide])) == Listing { holes }
}

test "a cleat's screws keep 10 mm from a stud, unless they meet it" with scenarios {
  (length, first, second) = each(
    (410, screw(1029, "no stud", 34, 1515), screw(1371, "no stud", 376, 1515)),
    (422, screw(1009, "stud", 20, 1515), screw(1391, "stud", 402, 1515)),
  )

  plan = wall_with_ten_studs([light_cleat_centered(1200, 500, length)])
  expect listing_of(plan) == Listing { holes: [first, second] }
}

test "a cleat isn't screwed into the seam of a doubled stud" with scenarios {
  plan = wall_with_studs(doubled_stud, [light_cleat_centered(1225, 100, 100)])
  reason = "DO NOT DRILL: the cleat's left side is all on studs' edges."
  expect listing_of(plan) == Listing { flags: [reason], holes: [], exit_code: 3 }
}

test "a cleat on one stud has the same holes, flagged or not" with scenarios {
  holes = [screw(1120, "no stud", 20), screw(1400, "stud", 300), screw(1680, "no stud", 580)]
  expect listing_of(wall_with_ten_studs([cleat_centered(1400)])) == flagged_heavy(holes)
  expect listing_of(wall_with_ten_studs([cleat_centered(1400, weight: 5)])) == Listing { holes }
}

test "the cleat that's advised clears the flag, and one that's 1 mm shorter doesn't"
    with scenarios {
  advice = "The shortest cleat that would clear that here is 621 mm."
  (length, expected) = each(
    (600, flagged_heavy([screw(1029, "no stud", 29), screw(1400, "stud", 400)], advice)),
    (620, flagged_heavy([screw(1029, "no stud", 39), screw(1400, "stud", 410)], advice)),
    (621, Listing { holes: [screw(1009, "stud", 20), screw(1400, "stud", 411)] }),
  )

  expect listing_of(wall_with_ten_studs([cleat_centered(1300, length)])) == expected
}

test "a pipe moves a cleat's screw" with scenarios {
  (center, expected) = each(
    (940, Listing { holes: [screw(1005, "stud", 105), screw(1400, "stud", 500)] }),
    (1000, flagged_heavy([screw(920, "no stud", 20), screw(1400, "stud", 500)])),
  )

  plan = Plan {
    ..wall_with_ten_studs([cleat_centered(1200)]),
    areas: [upright("Pipe", center, 20)],
  }

  expect listing_of(plan) == expected
}

test "a panel over one side of a cleat takes away all of its holes" with scenarios {
  plan = Plan {
    ..wall_with_ten_studs([cleat_centered(1200)]),
    areas: [upright("Panel", 1050, 300)],
  }

  reason = "DO NOT DRILL: no screw fits the cleat's left side (Panel is in the way)."
  expect listing_of(plan)
    == Listing { flags: [reason, heavy_screw, no_longer_cleat], holes: [], exit_code: 3 }
}

test "a cleat is screwed at its ends to a backing board, or to a wall with no studs"
    with scenarios {
  var plan = wall_with_ten_studs([cleat_centered(1200)])
  plan.studs.push(Stud { center: 1200, width: 800 })
  expect listing_of(plan) == Listing { holes: [screw(920, "stud", 20), screw(1480, "stud", 580)] }
  plan.studs.clear()
  expect listing_of(plan) == flagged_heavy([screw(920, "no stud", 20), screw(1480, "no stud", 580)])
}

test "t leaves a cleat whose screws all meet studs, with nothing to undo" {
  var run = after("t", wall_with_ten_studs([cleat_centered(1200)]))
  expect run.app.plan == wall_with_ten_studs([cleat_centered(1200)])
    and run.screen.contains("already on studs")
  run.press("u")
  expect run.screen.contains("nothing to undo")
}

test "t slides a cleat the least distance, to the left on a tie, however light it is" {
  weight: Weight = each(25, 5)
  run = after("t", wall_with_ten_studs([cleat_centered(1400, weight: weight)]))
  expect run.app.plan == wall_with_ten_studs([cleat_centered(1289, weight: weight)])
  expect run.screen.contains("1009 mm across") and run.screen.contains("1400 mm across")
}

test "t slides a cleat clear of a no-drill area" {
  plan = Plan {
    ..wall_with_ten_studs([cleat_centered(1200)]),
    areas: [upright("Panel", 1050, 300)],
  }

  expect after("t", plan).app.plan.pictures == [cleat_centered(1511)]
}

test "t takes the marked pictures along with a cleat, and keeps them on the wall" {
  plan = wall_with_ten_studs([cleat_centered(1400), picture_from_corner(110, 0, number: 2)])
  expect after("\t {back_tab} t", plan).corners() == [(1161, 1150), (221, 0)]
}

test "t is refused for a cleat on a wall with no studs" {
  plan = wall_with_studs([], [cleat_centered(1200)])
  run = after("t", plan)
  expect run.app.plan == plan and run.screen.contains("puts each of its screws on a stud")
}

test "a cleat in inches is placed, advised on and slid" {
  var run = after("W144\t96\t20\rs16\t\t16\r", Plan.new(:imperial))
  run.press("pRossi\t30\t20\t50\t{right.repeat(3)}\t2\t24\t1/2\t40\t57\r")
  expect run.lists("Cleat's top left 28 in across 65 in up")
  expect run.lists("[ ] Drill 32 in across 64 1/2 in up stud, 4 in along")
  expect run.lists("[ ] Drill 48 in across 64 1/2 in up stud, 20 in along")

  run.press("m44\r")
  expect run.lists("[ ] Drill 33 1/8 in across 64 1/2 in up no stud, 1 1/8 in along")
  expect run.lists("[ ] Drill 48 in across 64 1/2 in up stud, 16 in along")
  expect run.screen.contains("would clear that here is 24 11/16 in.")

  run.press("t")
  expect run.app.plan.pictures[0].outline().center().x == 43 * 16 + 10
  expect run.lists("[ ] Drill 32 3/8 in across 64 1/2 in up stud, 3/4 in along")
  expect run.lists("[ ] Drill 48 in across 64 1/2 in up stud, 16 3/8 in along")
  expect run.lists("1 picture, 2 holes.") and not run.screen.contains("HEAVY")
}

test "a row of heavy frames goes onto cleats without moving, and is saved that way" with scenarios {
  var plan = wall_with_ten_studs(List.filled_by(3, at => cleat_centered(1200 + 780 * at)))
  for at in 0..3 {
    edit picture = plan.pictures[at]
    (picture.number, picture.frame.hardware) = (u32(at + 1), :sawtooth)
    picture.caption = Caption {
      text: "1911",
      width: 150,
      height: 100,
      side: :below,
      gap: 50,
      slide: 0,
    }

    picture.group = Group {
      id: 1,
      spacing: Spacing { direction: :row, gap: 80, alignment: :centers },
    }
  }

  with_plan(plan, () => {
    before = run_command("wall.json --list").stdout
    expect before.count("HEAVY") == 3
    process = open_screen("wall.json")
    process.type_text("{"\r\t\t\t\t{right}\t60\t600\t15\r\t".repeat(3)}lp")
    expect process.wait_for_exit(1s) == 0

    list = run_command("wall.json --list").stdout
    expect not list.contains("!") and printout(process).replace("\r", "").ends_with(list)
    expect lines_with(list, "[ ] Drill").map(line => line.words().get(3) else "")
      == ["1000", "1400", "1800", "2200", "2600", "3000"]
    for corner in ["Frame's top left", "Caption top left"] {
      expect lines_with(list, corner) == lines_with(before, corner)
    }
  })
}
