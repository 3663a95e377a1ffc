import ./form { Invalid }
import ./test_helpers/samples { picture_from_corner, wall_with_switch }
import ./units { Units }

fn added(form: Form) -> List<Picture> {
  var plan = wall_with_switch()
  add(form, edit plan)
  plan.pictures
}

test "a form that's left alone gives back the same picture" (units: Units, drawn: Picture) {
  // A form refuses a blank name, a center that's past the largest wall and a cleat that's too short
  // for its units. Captions and groups have forms of their own.
  picture = Picture { ..drawn, name: "Rossi", caption: none, group: none }
  center = picture.outline().center()
  var form = Form(units)
  picture_form.fill(edit form, picture)
  shortest = if units is :metric { 100 } else { 4 * 16 }
  is_too_short = picture.frame.hardware is :cleat(cleat) and cleat.length < shortest
  if max(center.x, center.y) > 1_000_000 or is_too_short {
    expect added(form) fails Invalid { .. }
  } else {
    expect added(form) == [Picture { ..picture, number: 1 }]
    var plan = wall_with_switch([picture])
    update(form, edit plan, 0)
    expect plan.pictures == [picture]
  }
}

test "an impossible measurement is refused, by its field" {
  (field, typed) = each(
    (Field.name, " "),
    (Field.width, "0"),
    (Field.weight, ""),
    (Field.drop, "401"),
    (Field.span, "501"),
    (Field.wire_length, "320"),
    (Field.spread, "321"),
    (Field.hook_offset, "-1"),
    (Field.across, "249"),
  )

  var form = Form(:metric)
  picture_form.fill(edit form, picture_from_corner(2000, 1200))
  form.set(field, typed)
  refused: Field? = {
    _ = added(form)
    none
  } catch e {
    e.field
  }

  expect refused == field
}
