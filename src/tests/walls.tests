// Entering and correcting the wall, its studs and its no-drill areas.
import ../plan { Plan }
import ../test_helpers/keys { back_tab, right }
import ../test_helpers/samples { picture_from_corner, two_pictures, wall_with_switch }
import ../test_helpers/session { after }

test "the wall can't shrink past a picture" {
  run = after("W3400\r")
  expect run.screen.contains("#2 Rossi family would be off the wall.")
  expect run.app.plan == two_pictures()
}

test "studs are added singly, or in a run to the right corner" {
  run = after("s200\rs400\t\t1200\r", Plan.new(:metric))
  expect run.app.plan.studs.map(stud => stud.center) == [200, 400, 1600, 2800, 4000]
  expect after("s400\t\t16\r").screen.contains("it must be more than a stud's width")
  expect after("s4001\r").screen.contains("The stud at 4001 mm would be off the wall.")
}

test "a stud that's corrected can take a heavy frame's flag away" {
  var run = after("", wall_with_switch([picture_from_corner(1200, 1200, weight: 20)]))
  expect run.screen.contains("HEAVY")
  run.press("{back_tab}\r1450\r\t")
  expect run.screen.contains("1570 mm up   stud") and not run.screen.contains("HEAVY")
}

test "a pipe that's found later takes away the holes over it" {
  var run = after("nWater pipe\t20\t2400\t2250\t1200\r")
  expect run.app.selected == :area(1)
  run.press("\t\t\t")
  expect run.screen.contains("no-drill area (Water pipe)") and not run.screen.contains("[ ] Drill")
  run.press(right)
  expect not run.screen.contains("[ ] Drill")
  run.press(right)
  expect run.screen.contains("2350 mm across      1570 mm up")
}

test "a new area's clearance starts at 50 mm or 2 in, and can be changed" {
  (start, offered) = each((Plan.new(:metric), "50 mm"), (Plan.new(:imperial), "2 in"))
  keys = "{each("n", "w")}Pipe\t2\t20\t100\t50"
  expect after("{keys}\r", start).screen.contains("within {offered} of it")
  expect after("{keys}\t0\r", start).app.plan.areas[0].clearance == 0
}

test "a switch has a usual size, and can be edited" {
  run = after("w\t\t\t8\t48\r\rOutlet\r", Plan.new(:imperial))
  expect run.screen.contains("Outlet: 2 3/4 x 4 1/2 in")
  expect run.screen.contains("Centered 8 in across and 48 in up")
  expect run.app.plan.areas[0].kind is :switch
}
