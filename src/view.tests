// The screen's header and pages, and choosing what it shows. The other subjects are in src/tests.
import ./test_helpers/keys { back_tab, escape, right }
import ./test_helpers/samples { one_sawtooth, picture_from_corner, wall_with_switch }
import ./test_helpers/session { after }

fn header_of(plan: Plan, keys: Str) -> Text { after(keys, plan).screen.lines()[0] }

test "the screen shows the wall, and the holes of the selected picture" {
  screen = after("").screen
  expect screen.contains("Wall 4000 x 2400 mm") and screen.contains("2 pictures")
  expect screen.contains("2250 mm across      1570 mm up")
}

test "Tab goes through the pictures, the areas and the studs, and round again" {
  expect after("\t").screen.contains("#2 Rossi family")
  expect after("\t\t").screen.contains("Centered 250 mm across and 1150 mm up")
  expect after(back_tab).screen.contains("Centered 1400 mm across")
  expect after("\t".repeat(5)).app.selected == :picture(0)
}

test "zoom stops at both ends" {
  expect after("--+").screen.contains("zoom x2") and after("+".repeat(9)).app.zoom == 5
}

test "= zooms in as + does" {
  expect header_of(one_sawtooth(), "=").contains("zoom x2")
  expect after("=", one_sawtooth()).screen == after("+", one_sawtooth()).screen
}

test "at 80 columns the header shows the zoom, and cuts nothing short" {
  var plan = wall_with_switch(List.filled_by(12, at => {
    picture_from_corner(at * 500, 1200, weight: 20, number: u32(at + 1))
  }))

  (plan.wall.width, plan.studs) = (12_000, [])
  grouped = "{" \t".repeat(12)}g\r+++++"
  expect header_of(plan, "+")
    == " Wall 12000 x 2400 mm  12 pictures  12 flagged  step 50 mm  zoom x2"
  expect header_of(plan, "{grouped}]")
    == " Wall 12000 x 2400 mm 12 pictures 12 flagged step 250 mm group of 12 zoom x32"

  (plan.units, plan.wall.width, plan.wall.height) = (:imperial, 12_015, 2415)
  expect header_of(plan, "{grouped}[[")
    == " 12 pictures 12 flagged step 1/16 in group of 12 zoom x32"
}

test "a screen of any size can be drawn" (columns: u8, rows: u8) {
  var run = after("")
  run.session.resize((Int(columns), Int(rows)))
  run.press("\t")
}

test "the drilling list can be read on the screen, to its end" {
  plan = wall_with_switch(
    List.filled_by(7, at => picture_from_corner(at * 500, 1500, number: u32(at + 1)))
  )
  var run = after("l", plan)
  expect run.screen.contains("DRILLING LIST") and not run.screen.contains("#7")
  run.press("\x1b[F")
  expect run.screen.contains("3250 mm across")
  run.press("{right}{escape}")
  expect run.app.page is :wall and run.app.plan == plan
}

test "the help fits a small terminal" {
  screen = after("?").screen
  for line in commands.help.lines() { expect screen.contains(line) }
}

test "the flagged pictures are counted, and ! goes round them" {
  plan = wall_with_switch([
    picture_from_corner(0, 800),
    picture_from_corner(2000, 1200),
    picture_from_corner(3000, 0, weight: 20),
  ])
  expect after("", plan).screen.contains("2 flagged")
  expect after("!", plan).app.selected == :picture(2)
  expect after("!!", plan).app.selected == :picture(0)
  expect after("!").screen.contains("No picture has a problem.")
}
