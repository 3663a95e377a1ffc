import ./test_helpers/samples { corners, picture_from_corner, wall_with_switch }

test "pictures stop together when the first reaches an edge" {
  var plan = wall_with_switch([
    picture_from_corner(30, 100),
    picture_from_corner(1000, 1990),
    picture_from_corner(2000, 0),
  ])
  nudge_pictures(edit plan, [0, 1], Point { x: -50, y: 50 })
  expect corners(plan) == [(0, 110), (970, 2000), (2000, 0)]
}

test "a stud moves only sideways" {
  var plan = wall_with_switch()
  nudge_stud(edit plan, 1, Point { x: 6, y: 50 })
  expect plan.studs.map(stud => stud.center) == [1000, 1406]
}

test "no nudge takes anything off the wall" (x: i16, y: i16) {
  var plan = wall_with_switch([picture_from_corner(2000, 1200)])
  shift = Point { x: Int(x), y: Int(y) }
  nudge_pictures(edit plan, [0], shift)
  nudge_area(edit plan, 0, shift)
  for index in 0..plan.studs.size { nudge_stud(edit plan, index, shift) }
  expect plan.check() succeeds
}
