// Moving things with the arrow keys, singly or marked together, and undoing that.
import ../report
import ../test_helpers/keys { escape, left, right, shift_down, up }
import ../test_helpers/samples { row_of_three, sawtooth_centered, two_pictures, wall_with_studs }
import ../test_helpers/session { after }

test "an arrow moves the selection by a step, or with Shift by a tick" {
  run = after("{right}]{up}[[{left}{shift_down}")
  expect run.corners() == [(2040, 1449), (3000, 1000)]
  expect run.screen.contains("2290 mm across      1819 mm up") and run.screen.contains("step 10 mm")
}

test "marked pictures move together until Esc" {
  var run = after(" \t {up}")
  expect run.corners() == [(2000, 1250), (3000, 1050)] and run.screen.contains("2 marked")
  run.press(escape)
  run.press(up)
  expect run.corners() == [(2000, 1250), (3000, 1100)]
}

test "a switch moves by itself, if no picture is marked" {
  run = after("\t\t{right}")
  expect run.app.plan.areas[0].left == 250 and run.app.plan.pictures == two_pictures().pictures
}

test "a marked picture takes its group along, whatever is selected" {
  (arrow, x, y) = each((right, 50, 0), (shift_down, 0, -1))
  run = after(" {"\t".repeat(each(0..6))}{arrow}", row_of_three())
  expect run.corners() == [1000, 1600, 2200].map(start => (start + x, 1200 + y))
  expect run.app.plan.studs == row_of_three().studs and run.app.plan.areas == row_of_three().areas
}

test "the arrows move the marked pictures after Tab has gone on to a stud" {
  plan =
    wall_with_studs([(1000, 38)], [sawtooth_centered(500), sawtooth_centered(1500, 40, number: 2)])
  var run = after(" \t \t{right.repeat(10)}", plan)
  expect run.app.plan.studs[0].center == 1000
  list = report.drilling_list(run.app.plan).join("\n")
  expect list.contains("1000 mm across      1530 mm up   stud\n")
  expect list.contains(
    "meets a stud.\n  [ ] Drill             2000 mm across      1530 mm up   no stud"
  )

  run.press(escape)
  run.press(right)
  expect run.app.plan.studs[0].center == 1050
}

test "a run of moves is undone as one, and can be redone" {
  var run = after("{up}{up}\t{up}{right}u")
  expect run.corners() == [(2000, 1300), (3000, 1000)]
  run.press("uu")
  expect run.app.plan == two_pictures() and run.screen.contains("nothing to undo")
  run.press("rr")
  expect run.corners() == [(2000, 1300), (3050, 1050)]
  run.press("u{left}r")
  expect run.screen.contains("nothing to redo")
}
