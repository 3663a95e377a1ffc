import ./test_helpers/samples { corners, picture_from_corner, wall_with_switch }

const row = Spacing { direction: :row, gap: 100, alignment: :centers }

// From left to right these are the second, the third and the first.
fn three_sizes() -> Plan {
  var plan = wall_with_switch([
    picture_from_corner(3000, 1000),
    picture_from_corner(500, 1400),
    picture_from_corner(1500, 1200),
  ])
  (plan.pictures[0].frame.width, plan.pictures[0].frame.height) = (700, 600)
  plan.pictures[2].frame.width = 400
  plan
}

fn grouped(spacing: Spacing) -> Plan {
  var plan = three_sizes()
  make_group(edit plan, [0, 1, 2], spacing)
  plan
}

test "a row keeps its order and its middle" {
  expect corners(grouped(row)) == [(2300, 1100), (1200, 1200), (1800, 1200)]
  expect corners(grouped(Spacing { ..row, alignment: :high_edges }))
    == [(2300, 1200), (1200, 1400), (1800, 1400)]
}

test "a row that's turned into a column starts at the top" {
  var plan = grouped(row)
  make_group(edit plan, [0, 1, 2], Spacing { direction: :column, gap: 50, alignment: :low_edges })
  expect corners(plan) == [(1200, 650), (1200, 1750), (1200, 1300)]
}

test "a row slides to fit the wall, and is refused if it can't" {
  expect corners(grouped(Spacing { ..row, gap: 1200 })) == [(3300, 1100), (0, 1200), (1700, 1200)]
  expect grouped(Spacing { ..row, gap: 1201 }) fails Refusal {
    message: "They would need 4002 mm, and the wall has less.",
  }
}

test "a frame that's widened pushes its neighbors apart" {
  var plan = grouped(row), wider = copy plan.pictures[2]
  (wider.left, wider.frame.width) = (1700, 600)
  replace_picture(edit plan, 2, wider, :kept)
  expect corners(plan) == [(2400, 1100), (1100, 1200), (1700, 1200)]
}

test "a group closes up when a picture leaves, and ends when one is left" {
  var plan = grouped(row)
  leave_group(edit plan, 2)
  expect corners(plan)[..2] == [(2050, 1100), (1450, 1200)]
  expect with_their_groups(plan, [0]) == [0, 1]
  leave_group(edit plan, 1)
  expect plan.pictures.all(picture => picture.group is none)
}

test "two groups with the same spacing stay apart" {
  var plan = wall_with_switch(List.filled_by(4, at => picture_from_corner(at * 1000, 1000)))
  make_group(edit plan, [0, 1], row)
  make_group(edit plan, [2, 3], row)
  expect with_their_groups(plan, [3]) == [2, 3]
}

test "grouping one member of a group takes in the rest" {
  var plan = wall_with_switch(List.filled_by(3, at => picture_from_corner(at * 1000, 1000)))
  make_group(edit plan, [0, 1], row)
  make_group(edit plan, [1, 2], row)
  expect with_their_groups(plan, [2]) == [0, 1, 2]
  expect corners(plan) == [(500, 1000), (1100, 1000), (1700, 1000)]
}

test "a frame can be widened until its neighbor reaches the corner" {
  var plan = grouped(row), wider = copy plan.pictures[2]
  (wider.left, wider.frame.width) = (600, 1600)
  replace_picture(edit plan, 2, wider, :kept)
  expect corners(plan) == [(2300, 1100), (0, 1200), (600, 1200)]
  expect replace_picture(edit plan, 2, Picture { ..wider, left: 599 }, :kept) fails Refusal { .. }
}
