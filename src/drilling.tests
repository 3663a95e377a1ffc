import ./frame { Wire }
import ./test_helpers/samples {
  cleat_centered, picture_from_corner, upright, wall_with_switch, wall_with_ten_studs,
}

test "a light frame can hang anywhere that's clear" {
  expect hanging(wall_with_switch(), picture_from_corner(2000, 1200))
    == Hanging { holes: [Point { x: 2250, y: 1570 }], blockage: none, needs_studs: false }
}

test "a frame at the limit isn't above it" {
  expect not hanging(wall_with_switch(), picture_from_corner(2000, 1200, weight: 10)).needs_studs
  expect hanging(wall_with_switch(), picture_from_corner(2000, 1200, weight: 10.01)).needs_studs
}

test "a heavy frame needs a stud for each hook" {
  expect not hanging(
    wall_with_switch(),
    picture_from_corner(950, 1200, :d_rings(400), 20),
  ).needs_studs
  expect hanging(
    wall_with_switch(),
    picture_from_corner(each(550, 1350), 1200, :d_rings(400), 20),
  ).needs_studs
}

test "a wall with no studs can't take a heavy frame" {
  expect hanging(
    Plan { ..wall_with_switch(), studs: [] },
    picture_from_corner(750, 1200, weight: 20),
  ).needs_studs
}

test "a hole on the edge of a switch's clearance is blocked" {
  expect hanging(wall_with_switch(), picture_from_corner(100, each(680, 880))).blockage
    == :hook(:area("Light switch"))
  expect hanging(wall_with_switch(), picture_from_corner(100, each(679, 881))).blockage is none
  expect hanging(wall_with_switch(), picture_from_corner(101, 880)).blockage is none
}

test "one blocked hole holds back both" {
  expect hanging(wall_with_switch(), picture_from_corner(200, 900, :d_rings(400))).holes.is_empty()
}

test "a stud doesn't make a no-drill area safe" {
  var plan = wall_with_switch()
  plan.studs[0].center = 250
  expect hanging(plan, picture_from_corner(0, 800, weight: 20)).holes.is_empty()
}

test "a long wire can put the hook through the ceiling" {
  picture = picture_from_corner(2000, 2000, :wire(Wire { span: 320, length: 600 }))
  expect hanging(wall_with_switch(), picture).blockage == :hook(:edge_of_wall)
}

test "a heavy frame on a cleat is flagged unless it has screws and they all meet studs" {
  holes: List<Point> = [Point { x: 1000, y: 1575 }, Point { x: 1400, y: 1575 }]
  expect hanging(wall_with_ten_studs(), cleat_centered(1200))
    == Hanging { holes, blockage: none, needs_studs: false }
  expect hanging(wall_with_ten_studs(), cleat_centered(each(1300, 1400))).needs_studs
  expect not hanging(wall_with_ten_studs(), cleat_centered(1400, weight: 10)).needs_studs

  blocked = hanging(
    Plan { ..wall_with_ten_studs(), areas: [upright("Panel", 1050, 300)] },
    cleat_centered(1200),
  )
  expect blocked.holes.is_empty() and blocked.blockage is not none and blocked.needs_studs
}
