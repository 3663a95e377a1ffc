import ./test_helpers/samples { picture_from_corner }
import ./units { Units }

test "a form that's left alone gives back the same caption" (units: Units, drawn: Caption) {
  // Blank text would remove it.
  caption = Caption { ..drawn, text: "1911" }
  var form = Form(units)
  fill(edit form, Picture { ..picture_from_corner(2000, 1200), caption })
  expect read(form) == caption
}
