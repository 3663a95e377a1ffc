// Captions: entering one, how it follows its picture, and its screws in the list.
import server/scenarios { run_command }
import ../caption { Caption, Side }
import ../frame { Frame }
import ../plan { Picture, Plan }
import ../test_helpers/keys { back_tab, left, right, up }
import ../test_helpers/list_model { unpadded }
import ../test_helpers/listing { Listing, hole, listing_of, listing_of_file }
import ../test_helpers/machine { edit_file, open_screen, press, printout, saved_corner, with_plan }
import ../test_helpers/samples {
  plaque, plaque_centered, two_pictures, upright, wall_with_ten_studs,
}
import ../test_helpers/session { Run, after }

fn after_screws(from_ends: Str) -> Run {
  after("c1911{back_tab}{right}\t{from_ends}\r", wall_with_ten_studs([
    Picture { ..plaque_centered(1200), caption: none },
  ]))
}

const past_the_middle = "Screws from ends: it must be less than half the caption's width."

fn screw_in_plaque(across: Int, material: Str = "no stud", height: Int = 1150) -> Text {
  hole(across, height, "{material}, caption")
}

// The list for the frame that's centered 1200 across, with its plaque below it.
fn usual_listing() -> Listing {
  Listing { holes: [hole(1200, 1530, "no stud"), screw_in_plaque(1140), screw_in_plaque(1260)] }
}

test "a caption travels with its picture, and stays through an edit" {
  var run = after("cNaples, 1911\r")
  expect run.screen.contains("2175 mm across      1150 mm up   Naples, 1911")
  expect run.screen.contains("≡")
  run.press("{right}{up}")
  expect run.screen.contains("2225 mm across      1200 mm up   Naples, 1911")
  run.press("\r\t\t500\r")
  expect run.screen.contains("2225 mm across      1150 mm up   Naples, 1911")
}

test "a caption can change sides, and a blank one is removed" {
  var run = after("c\t\t\t{right}\t\t-150\r")
  expect run.screen.contains("2550 mm across      1300 mm up   Rossi family")
  run.press("c\x15\r")
  expect run.app.plan == two_pictures()
}

test "a caption starts with adhesive, and choosing screws asks where they are" {
  var run = after("c")
  expect run.dialog_text().contains("Fixed by adhesive screws")
  expect not run.dialog_text().contains("Screws from ends")
  run.press("{back_tab}{right}\t")
  expect run.dialog_text().contains("Fixed by adhesive screws Screws from ends (mm) ─")
  expect run.dialog_text().contains("From each end of the caption to the center of its screw.")
}

test "a caption's screws are taken up to the ends of their limits" {
  screws_from_ends = each(1, 15, 74)
  run = after_screws("{screws_from_ends}")
  expect run.app.editor is none
  expect run.app.plan.pictures
    == [plaque_centered(1200, caption: Caption { ..plaque(), screws_from_ends })]
}

test "a caption's screws past their limits are refused with the reason, and the form stays open" {
  (from_ends, reason) = each(
    ("0", "Screws from ends: it must be more than 0."),
    ("-15", "Screws from ends: it must be more than 0."),
    ("75", past_the_middle),
    ("", "Screws from ends: type whole millimetres"),
  )

  run = after_screws(from_ends)
  expect run.dialog_text().contains(reason) and run.app.plan.pictures[0].caption is none
}

test "a caption can't be made too narrow for its screws, unless it's stuck on instead" {
  plan = wall_with_ten_studs([plaque_centered(1200)])
  expect after("c\t31\r", plan).app.plan.pictures[0].caption == Caption { ..plaque(), width: 31 }
  var run = after("c\t30\r", plan)
  expect run.dialog_text().contains(past_the_middle) and run.app.plan == plan
  run.press("{back_tab}{left}\r")
  expect run.app.plan.pictures[0].caption
    == Caption { ..plaque(), width: 30, screws_from_ends: none }
}

test "adhesive takes a caption's holes away, and u brings them back" {
  var run = after("c{back_tab}{back_tab}{left}\r", wall_with_ten_studs([plaque_centered(1200)]))
  expect run.lists("1 picture, 1 hole.") and not run.screen.contains(", caption")
  run.press("u")
  expect run.lists("1 picture, 3 holes.") and run.screen.count("1150 mm up   no stud, caption") == 2
}

test "a caption in inches is screwed on in inches" {
  var run = after("W144\t96\r", Plan.new(:imperial))
  run.press("pRossi\t16\t12\t2\t{right}{right}\t1\t0\t40\t57\r")
  run.press("c\t6\t4\t\t2\t\t{right}\t1/2\r")
  for across in ["37 1/2", "42 1/2"] {
    expect run.lists("[ ] Drill {across} in across 47 in up no stud, caption")
  }
}

test "a caption's screws are half its height below its top, rounded down" with scenarios {
  caption = Caption { ..plaque(), height: each(100, 101) }
  with_plan(wall_with_ten_studs([plaque_centered(1200, caption: caption)]), () => {
    expect listing_of_file() == usual_listing()
    lines = unpadded(run_command("wall.json --list").stdout.lines())
    expect lines.has("Caption top left 1125 mm across 1200 mm up 1911")
  })
}

test "a caption's screws follow its picture" with scenarios {
  (center, first, second) = each(
    (1060, screw_in_plaque(1000, "stud"), screw_in_plaque(1120)),
    (1075, screw_in_plaque(1015, "stud edge"), screw_in_plaque(1135)),
    (1088, screw_in_plaque(1028, "stud edge"), screw_in_plaque(1148)),
  )
  with_plan(wall_with_ten_studs([plaque_centered(1200)]), () => {
    edit_file("m{center}\r")
    expect listing_of_file() == Listing { holes: [hole(center, 1530, "no stud"), first, second] }
  })
}

test "a caption's screws follow its side, and aren't hooks that show" with scenarios {
  (side, first, second, height) =
    each((Side.right, 1465, 1585, 1400), (Side.above, 1140, 1260, 1650))
  screws = [first, second].map(across => screw_in_plaque(across, height: height))
  expect listing_of(wall_with_ten_studs([plaque_centered(1200, caption: plaque(side))]))
    == Listing { holes: [hole(1200, 1530, "no stud")] + screws }
}

test "a hole that a hook and a caption's screw share is listed twice" with scenarios {
  var picture = plaque_centered(1200, caption: Caption { ..plaque(:above), gap: 0 })
  picture.frame = Frame { ..picture.frame, hardware: :d_rings(120), drop: 0, hook_offset: 50 }
  hooks = [1140, 1260].map(across => hole(across, 1600, "no stud"))
  screws = [1140, 1260].map(across => screw_in_plaque(across, height: 1600))
  expect listing_of(wall_with_ten_studs([picture]))
    == Listing { flags: ["A hook will show above the frame."], holes: hooks + screws }
}

test "a caption over a switch keeps its holes, with a warning, if its screws are clear"
    with scenarios {
  picture = plaque_centered(1200, caption: Caption { ..plaque(), width: 300 })
  run = after("w\t\t\t1200\t1150\r", wall_with_ten_studs([picture]))
  expect listing_of(run.app.plan) == Listing {
    flags: ["It or its caption covers a switch or outlet (Switch)."],
    holes: [hole(1200, 1530, "no stud"), screw_in_plaque(1065), screw_in_plaque(1335)],
  }
}

test "a heavy frame's caption needs no studs" with scenarios {
  with_plan(wall_with_ten_studs([plaque_centered(1400, 25)]), () => {
    expect listing_of_file()
      == Listing { holes: [hole(1400, 1530, "stud"), screw_in_plaque(1340), screw_in_plaque(1460)] }
    press(open_screen("wall.json"), "t", "already on studs")
  })
}

test "a caption's screw in a stud doesn't clear the heavy flag, or stop t" with scenarios {
  with_plan(wall_with_ten_studs([plaque_centered(1060, 25)]), () => {
    before = listing_of_file()
    expect before.exit_code == 3 and before.flags.any(flag => flag.starts_with("HEAVY"))
    edit_file("t")
    expect saved_corner() == (800, 1250)
    expect listing_of_file()
      == Listing { holes: [hole(1000, 1530, "stud"), screw_in_plaque(940), screw_in_plaque(1060)] }
  })
}

test "t takes no account of a pipe behind a caption's screw, but the list does" with scenarios {
  plan = Plan {
    ..wall_with_ten_studs([plaque_centered(1060, 25)]),
    areas: [upright("Pipe", 880, 20)],
  }

  with_plan(plan, () => {
    edit_file("t")
    expect saved_corner() == (800, 1250)
    reason = "DO NOT DRILL for the caption: a screw is in a no-drill area (Pipe)."
    expect listing_of_file()
      == Listing { flags: [reason], holes: [hole(1000, 1530, "stud")], exit_code: 3 }
  })
}

test "a caption's screws are the same after quitting and opening the plan again" with scenarios {
  var plan = wall_with_ten_studs([plaque_centered(1200)])
  plan.pictures[0].caption = none
  with_plan(plan, () => {
    process = open_screen("wall.json")
    process.type_text("c1911\t150\t100\t\t50\t0\t{right}\t15\rlp")
    expect process.wait_for_exit(1s) == 0
    expect printout(process).replace("\r", "").ends_with(run_command("wall.json --list").stdout)
    expect listing_of_file() == usual_listing()
    press(open_screen("wall.json"), "", "1260 mm across      1150 mm up   no stud, caption")
  })
}
