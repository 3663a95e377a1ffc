// Puts the picture that a form describes on the wall.
import ./form { Field, Form }
import ./groups { Line }
import ./picture_form
import ./plan { Picture, Plan }
import ./units { Length }

pub fn add(form: Form, edit plan: Plan) {
  (name, frame) = picture_form.read(form)
  (left, bottom) = form.corner(frame.width, frame.height)
  plan.pictures.push(Picture { number: plan.unused_number(), name, frame, left, bottom })
}

// Applies the form to the picture at `index`, and has the rest of its group make room.
pub fn update(form: Form, edit plan: Plan, index: Size) {
  was = plan.pictures[index]
  (direction, center) = (was.group?.spacing.direction, was.outline().center())
  (name, frame) = picture_form.read(form)
  var picture = Picture { ..was, name, frame }, line = Line.kept
  if direction == :column {
    typed = changed_edge(form, :across, center.x, frame.width)
    (picture.left, line) = groups.place_across(plan, index, picture, typed)
  } else {
    picture.left = form.edge(:across, frame.width)
  }

  if direction == :row {
    typed = changed_edge(form, :up, center.y, frame.height)
    (picture.bottom, line) = groups.place_across(plan, index, picture, typed)
  } else {
    picture.bottom = form.edge(:up, frame.height)
  }

  groups.replace_picture(edit plan, index, picture, line)
}

// The low edge that a center gives, unless it's the one that the form started with.
fn changed_edge(form: Form, center: Field, shown: Int, size: Length) -> Length? {
  if form.length(center) == shown { none } else { form.edge(center, size) }
}
