import ./test_helpers/samples { picture_from_corner, wall_with_switch }

test "a frame may touch the edges of the wall, but not pass them" {
  wall_with_switch([picture_from_corner(0, 0), picture_from_corner(3500, 2000, number: 2)]).check()
  expect wall_with_switch([each(picture_from_corner(3501, 0), picture_from_corner(0, 2001))])
    .check() fails Refusal { message: "#1 Rossi family would be off the wall." }
}

test "a wall can't be too small for its studs or switches" {
  var plan = wall_with_switch()
  plan.wall.width = 1399
  expect plan.check() fails Refusal { message: "The stud at 1400 mm would be off the wall." }
  plan.wall.height = 1199
  expect plan.check() fails Refusal { message: "Light switch would be off the wall." }
}

test "a stud meets a hook only if there's room for its margins" {
  middle = Point { x: 1000, y: 0 }
  expect Stud { center: 1000, width: 20 }.meets(:metric, middle)
  expect not Stud { center: 1000, width: 19 }.meets(:metric, middle)
}

test "a stud is near the holes that are in it, or less than 10 mm from it" {
  stud = Stud { center: 1000, width: 38 }
  expect stud.is_near(:metric, Point { x: each(972, 982, 1000, 1018, 1028), y: 0 })
  expect not stud.is_near(:metric, Point { x: each(971, 1029), y: 0 })
}

test "two pictures can't have the same number" {
  plan =
    wall_with_switch([7, 2, 7].map(number => picture_from_corner(2000, 1200, number: u32(number))))
  expect plan.check() fails Refusal { message: "Two pictures have the number 7." }
}
