import ./frame { Wire }
import ./samples { bare_wall, cleated_at, framed_wall, picture_at, upright }

test "a light frame can hang anywhere that's clear" {
  expect hanging(bare_wall(), picture_at(2000, 1200))
    == Hanging { holes: [Point { x: 2250, y: 1570 }], obstacle: none, needs_studs: false }
}

test "a frame at the limit isn't above it" {
  expect not hanging(bare_wall(), picture_at(2000, 1200, weight: 10)).needs_studs
  expect hanging(bare_wall(), picture_at(2000, 1200, weight: 10.01)).needs_studs
}

test "a heavy frame needs a stud for each hook" {
  expect not hanging(bare_wall(), picture_at(950, 1200, :d_rings(400), 20)).needs_studs
  expect hanging(bare_wall(), picture_at(each(550, 1350), 1200, :d_rings(400), 20)).needs_studs
}

test "a wall with no studs can't take a heavy frame" {
  expect hanging(Plan { ..bare_wall(), studs: [] }, picture_at(750, 1200, weight: 20)).needs_studs
}

test "a hole on the edge of a switch's clearance is blocked" {
  expect hanging(bare_wall(), picture_at(100, each(680, 880))).obstacle == :area("Light switch")
  expect hanging(bare_wall(), picture_at(100, each(679, 881))).obstacle is none
  expect hanging(bare_wall(), picture_at(101, 880)).obstacle is none
}

test "one blocked hole holds back both" {
  expect hanging(bare_wall(), picture_at(200, 900, :d_rings(400))).holes.is_empty()
}

test "a stud doesn't make a no-drill area safe" {
  var plan = bare_wall()
  plan.studs[0].center = 250
  expect hanging(plan, picture_at(0, 800, weight: 20)).holes.is_empty()
}

test "a long wire can put the hook through the ceiling" {
  picture = picture_at(2000, 2000, :wire(Wire { span: 320, length: 600 }))
  expect hanging(bare_wall(), picture).obstacle == :edge_of_wall
}

test "a heavy frame on a cleat is flagged unless it has screws and they all meet studs" {
  holes: List<Point> = [Point { x: 1000, y: 1575 }, Point { x: 1400, y: 1575 }]
  expect hanging(framed_wall(), cleated_at(1200))
    == Hanging { holes, obstacle: none, needs_studs: false }
  expect hanging(framed_wall(), cleated_at(each(1300, 1400))).needs_studs
  expect not hanging(framed_wall(), cleated_at(1400, weight: 10)).needs_studs

  blocked =
    hanging(Plan { ..framed_wall(), areas: [upright("Panel", 1050, 300)] }, cleated_at(1200))
  expect blocked.holes.is_empty() and blocked.obstacle is not none and blocked.needs_studs
}
