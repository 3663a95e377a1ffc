import ./test_helpers/samples { upright, wall_with_studs, wall_with_ten_studs }

fn bar_at(center: Int, length: Int = 600) -> Bar {
  left = center - length.ceil_div(2)
  Bar { left, right: left + length, top: 1590, center, screws_up: 1575 }
}

fn screws_at(across: [Int]) -> Fixing { :screws(across.map(x => Point { x, y: 1575 })) }

test "each stud that the bar crosses gets a screw, in the middle of what's usable" {
  expect fixing(wall_with_ten_studs(), bar_at(each(1200, 1250))) == screws_at([1000, 1400])
  expect fixing(wall_with_ten_studs(), bar_at(1285)) == screws_at([1007, 1400])
  expect fixing(wall_with_ten_studs(), bar_at(1286)) == screws_at([1007, 1400])
  expect fixing(wall_with_ten_studs(), bar_at(1400, 900)) == screws_at([1000, 1400, 1800])
}

test "a side with no screw gets one as far out as it can, but not at a stud's edge" {
  expect fixing(wall_with_ten_studs(), bar_at(1400)) == screws_at([1120, 1400, 1680])
  expect fixing(wall_with_ten_studs(), bar_at(1300)) == screws_at([1029, 1400])
  expect fixing(wall_with_ten_studs(), bar_at(1300, 620)) == screws_at([1029, 1400])
  expect fixing(wall_with_ten_studs(), bar_at(1300, 621)) == screws_at([1009, 1400])
}

test "a screw keeps away from a narrow stud that's beyond the bar's spots" {
  expect fixing(wall_with_studs([(912, 4), (1488, 3)]), bar_at(1200)) == screws_at([924, 1476])
}

test "a side begins 20 mm from the center" {
  expect fixing(wall_with_ten_studs(), bar_at(1420)) == screws_at([1400, 1700])
  expect fixing(wall_with_ten_studs(), bar_at(1419)) == screws_at([1139, 1400, 1699])
  expect fixing(wall_with_ten_studs(), bar_at(1380)) == screws_at([1100, 1400])
  expect fixing(wall_with_ten_studs(), bar_at(1381)) == screws_at([1101, 1400, 1661])
}

test "wood whose ends are 100 mm apart gets a screw at each" {
  expect fixing(wall_with_studs([(1000, 120)]), bar_at(1200)) == screws_at([950, 1050, 1480])
  expect fixing(wall_with_studs([(1000, 119)]), bar_at(1200)) == screws_at([1000, 1480])
}

test "studs that overlap are one run" {
  var plan = wall_with_ten_studs()
  plan.studs.push(Stud { center: 1000, width: 38 })
  expect fixing(plan, bar_at(1200)) == screws_at([1000, 1400])
  plan.studs.push(Stud { center: 1200, width: 800 })
  expect fixing(plan, bar_at(1200)) == screws_at([920, 1480])
}

test "the screws keep out of no-drill areas, at their own height only" {
  (center, left) = each((940, 1005), (1000, 920))
  var plan = Plan { ..wall_with_ten_studs(), areas: [upright("Pipe", center, 20)] }
  plan.areas[0].height = 1525
  expect fixing(plan, bar_at(1200)) == screws_at([left, 1400])
  plan.areas[0].height = 1524
  expect fixing(plan, bar_at(1200)) == screws_at([1000, 1400])
}

test "a side with no usable spot is given, the left first, with an area that's over it" {
  areas = [upright("Duct", 1350, 300), upright("Panel", 1050, 300)]
  expect fixing(Plan { ..wall_with_ten_studs(), areas }, bar_at(1200))
    == :blocked(NoSpot { side: :left, area: "Duct" })
  expect fixing(
    Plan { ..wall_with_ten_studs(), areas: [upright("Pipe", 500, 20), areas[0]] },
    bar_at(1200),
  ) == :blocked(NoSpot { side: :right, area: "Duct" })
}

test "a side can be all on a stud's edge" {
  expect fixing(wall_with_studs([(1225, 19)]), bar_at(1200, 100))
    == :blocked(NoSpot { side: :right, area: none })
}

const either_way = Run { first: -800, last: 800 }

test "a bar slides the least distance that puts its screws in studs, to the left on a tie" {
  expect least_shift(wall_with_ten_studs(), bar_at(1400), either_way) == -111
  expect least_shift(wall_with_ten_studs(), bar_at(1401), either_way) == 110
  expect least_shift(wall_with_ten_studs(), bar_at(1200), either_way) == 0
}

test "a bar slides only as far as it may, and round a no-drill area" {
  expect least_shift(wall_with_ten_studs(), bar_at(1400), Run { first: -110, last: 111 }) == 111
  expect least_shift(wall_with_ten_studs(), bar_at(1400), Run { first: -110, last: 110 }) is none
  plan = Plan { ..wall_with_ten_studs(), areas: [upright("Panel", 1050, 300)] }
  expect least_shift(plan, bar_at(1200), either_way) == 311
}

test "no slide helps a bar that's too short to cross two studs" {
  expect least_shift(wall_with_ten_studs(), bar_at(1400, 421), either_way) is none
  expect least_shift(wall_with_ten_studs(), bar_at(1400, 422), either_way) == -200
}
