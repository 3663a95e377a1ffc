import ./caption { Caption }
import ./frame { Wire }
import ./test_helpers/samples {
  cleat_centered, picture_from_corner, upright, wall_with_studs, wall_with_switch,
  wall_with_ten_studs,
}

fn captioned(take picture: Picture) -> Picture {
  caption = Caption { text: "1911", width: 100, height: 60, side: :below, gap: 30, slide: 0 }
  Picture { ..picture, caption }
}

test "frames may touch, but not overlap" {
  expect problems(
    wall_with_switch([picture_from_corner(2000, 1200), picture_from_corner(2500, 1200)]),
    0,
  ).is_empty()
  plan = wall_with_switch([
    picture_from_corner(2000, 1200),
    picture_from_corner(2499, 1200),
    picture_from_corner(2000, 1599),
  ])
  expect problems(plan, 0).map(problem => problem.message(plan, plan.pictures[0]))
    == ["It or its caption overlaps #1 Rossi family, and 1 more."]
}

test "a caption over another frame flags both pictures" {
  plan =
    wall_with_switch([captioned(picture_from_corner(2000, 1200)), picture_from_corner(2000, 750)])
  expect problems(plan, each(0, 1)) == [:overlaps("#1 Rossi family", 0)]
}

test "a caption can be off the wall, or over a switch" {
  expect problems(wall_with_switch([captioned(picture_from_corner(2000, 89))]), 0)
    == [:caption_off_wall]
  expect problems(wall_with_switch([captioned(picture_from_corner(0, 1250))]), 0)
    == [:covers_switch("Light switch")]
}

test "a frame may cover a pipe, if its hooks miss it" {
  var plan = wall_with_switch([picture_from_corner(0, 1100)])
  expect problems(plan, 0) == [:covers_switch("Light switch")]
  plan.areas[0].kind = :hidden
  expect problems(plan, 0).is_empty()
}

test "a slack wire lifts its hook into view" {
  slack = picture_from_corner(2000, 1200, :wire(Wire { span: 320, length: 440 }))
  expect problems(wall_with_switch([slack]), 0) == [:hook_shows]
}

fn messages(plan: Plan) -> List<Text> {
  problems(plan, 0).map(problem => problem.message(plan, plan.pictures[0]))
}

const heavy = "HEAVY: over 10 kg, and not every screw meets a stud."
const no_cleat = "No longer cleat that fits the frame would clear that here."

test "under a cleat's heavy flag is the shortest one that would clear it" {
  (center, shortest) = each((1300, 621), (1339, 699), (1061, 700))
  expect messages(wall_with_ten_studs([cleat_centered(center)]))
    == [heavy, "The shortest cleat that would clear that here is {shortest} mm."]
  expect messages(wall_with_ten_studs([cleat_centered(center, shortest)])).is_empty()
}

test "no cleat is offered that's wider than its frame, or for a light frame" {
  expect messages(wall_with_ten_studs([cleat_centered(each(1340, 1400), each(600, 700))]))
    == [heavy, no_cleat]
  expect messages(wall_with_ten_studs([cleat_centered(1300, weight: 5)])).is_empty()
}

test "a cleat with no holes gives the side, and what's in the way" {
  plan = Plan {
    ..wall_with_ten_studs([cleat_centered(1200)]),
    areas: [upright("Panel", 1050, 300)],
  }

  expect messages(plan)
    == ["DO NOT DRILL: no screw fits the cleat's left side (Panel is in the way).", heavy, no_cleat]
  expect messages(wall_with_studs([(1225, 19)], [cleat_centered(1200, 100, 5)]))
    == ["DO NOT DRILL: the cleat's right side is all on studs' edges."]
}
