import ./caption { Caption }
import ./frame { Wire }
import ./samples { picture_at, wall_with }

fn captioned(take picture: Picture) -> Picture {
  caption = Caption { text: "1911", width: 100, height: 60, side: :below, gap: 30, slide: 0 }
  Picture { ..picture, caption }
}

test "frames may touch, but not overlap" {
  expect problems(wall_with([picture_at(2000, 1200), picture_at(2500, 1200)]), 0).is_empty()
  plan = wall_with([picture_at(2000, 1200), picture_at(2499, 1200), picture_at(2000, 1599)])
  expect problems(plan, 0).map(problem => problem.message(plan, plan.pictures[0]))
    == ["It or its caption overlaps #1 Rossi family, and 1 more."]
}

test "a caption over another frame flags both pictures" {
  plan = wall_with([captioned(picture_at(2000, 1200)), picture_at(2000, 750)])
  expect problems(plan, each(0, 1)) == [:overlaps("#1 Rossi family", 0)]
}

test "a caption can be off the wall, or over a switch" {
  expect problems(wall_with([captioned(picture_at(2000, 89))]), 0) == [:caption_off_wall]
  expect problems(wall_with([captioned(picture_at(0, 1250))]), 0)
    == [:covers_switch("Light switch")]
}

test "a frame may cover a pipe, if its hooks miss it" {
  var plan = wall_with([picture_at(0, 1100)])
  expect problems(plan, 0) == [:covers_switch("Light switch")]
  plan.areas[0].kind = :hidden
  expect problems(plan, 0).is_empty()
}

test "a slack wire lifts its hook into view" {
  slack = picture_at(2000, 1200, :wire(Wire { span: 320, length: 440 }))
  expect problems(wall_with([slack]), 0) == [:hook_shows]
}
