// What each form asks for, how it's filled in at first, and what it does to the plan.
import unicode
import ./arranging
import ./caption_form
import ./evenness { are_even, has_whole_groups, size_of, start_of, turned }
import ./form { Field, Form, invalid }
import ./geometry { Point }
import ./group_form
import ./groups
import ./picture_edits
import ./picture_form
import ./plan { AreaKind, Direction, Item, Picture, Plan, has_distinct_numbers, is_sound }
import ./wall_forms

pub type Subject =
  | wall
  | new_picture
  | new_area(AreaKind)
  | new_studs
  | existing(Item)
  | caption(picture: Size)
  | spacing(pictures: List<Size>)
  | place(pictures: List<Size>)
  | find

pub data Editor { subject: Subject, form: Form, error: Text = "" }

pub fn Editor.new(plan: Plan, take subject: Subject) -> Editor {
  claim result.subject == subject

  var form = Form(plan.units)
  match subject {
    :wall => wall_forms.fill_wall(edit form, plan.wall)
    :new_picture => picture_form.fill_new(edit form, plan)
    :new_area(kind) => wall_forms.fill_new_area(edit form, plan, kind)
    :new_studs => form.set_length(:width, wall_forms.usual_stud_width(plan.units))
    :existing(:picture(index)) => picture_form.fill(edit form, plan.pictures[index])
    :existing(:area(index)) => wall_forms.fill_area(edit form, plan.areas[index])
    :existing(:stud(index)) => wall_forms.fill_stud(edit form, plan.studs[index])
    :caption(index) => caption_form.fill(edit form, plan.pictures[index])
    :spacing(chosen) => group_form.fill(edit form, plan, chosen)
    :place(chosen) => form.set_center(arranging.bounds(plan, chosen).center())
    :find => {}
  }

  Editor { subject, form }
}

pub fn Editor.title(self) -> Text {
  match @subject {
    :wall => "Wall"
    :new_picture => "New picture"
    :new_area(:switch) => "New switch or outlet"
    :new_area(:hidden) => "New no-drill area"
    :new_studs => "New studs"
    :existing(:picture(_)) => "Picture"
    :existing(:area(_)) => "No-drill area"
    :existing(:stud(_)) => "Stud"
    :caption(_) => "Caption"
    :spacing(chosen) => "Space {chosen.size} pictures evenly"
    :place(chosen) => "Move {chosen.size.with_noun("picture", "pictures")} to"
    :find => "Find a picture"
  }
}

pub fn Editor.fields(self) -> List<Field> {
  match @subject {
    :wall => [:wall_width, :wall_height, :weight_limit]
    :new_picture | :existing(:picture(_)) => picture_form.fields(@form)
    :new_area(_) | :existing(:area(_)) => [:name, :width, :height, :across, :up, :clearance]
    :new_studs => [:across, :width, :repeat]
    :existing(:stud(_)) => [:across, :width]
    :caption(_) => caption_form.fields(@form)
    :spacing(_) => group_form.fields(@form)
    :place(_) => [:across, :up]
    :find => [:search]
  }
}

// What a form that's been applied asks of the screen.
pub data Outcome {
  select: Item? = none,
  // Marks that were left over would take the arrow keys from what has just been made.
  clears_marks: Bool = false,
  notice: Text = "",
}

pub fn Editor.apply(self, edit plan: Plan, selected: Item?) -> Outcome {
  spec was = (old plan).pictures

  // No form but a caption's own loses or changes a caption, and none renumbers a picture.
  claim if succeeds and is_sound(old plan) {
    plan.pictures.size >= was.size and every i in 0..was.size {
      plan.pictures[i].number == was[i].number
        and (plan.pictures[i].caption == was[i].caption or @subject == :caption(i))
    }
  }

  // No form makes a group uneven or repeats a number, so the plan's check doesn't refuse it for
  // that.
  claim if succeeds and is_sound(old plan) and moves_whole_groups(@subject, was) {
    are_even(plan.pictures) and has_distinct_numbers(plan.pictures)
  }

  // Editing a picture only moves the rest of its group, and only as it has to.
  claim if succeeds and is_sound(old plan) and @subject is :existing(:picture(index)) {
    index < was.size and plan.pictures.size == was.size and every i in 0..was.size {
      i == index or is_spared(@form, was[index], plan.pictures[index], was[i], plan.pictures[i])
    }
  }

  match @subject {
    :wall => plan.wall = wall_forms.read_wall(@form)
    :new_picture => {
      picture_edits.add(@form, edit plan)
      return Outcome { select: :picture(plan.pictures.size - 1), clears_marks: true }
    }
    :new_area(kind) => {
      plan.areas.push(wall_forms.read_area(@form, kind))
      return Outcome { select: :area(plan.areas.size - 1) }
    }
    :new_studs => {
      first = plan.studs.size
      plan.studs.append(wall_forms.read_studs(@form, plan.wall))
      return Outcome { select: :stud(first) }
    }
    :existing(:picture(index)) => {
      before = copy plan.pictures
      picture_edits.update(@form, edit plan, index)
      return Outcome { notice: others_moved(before, plan.pictures, index) }
    }
    :existing(:area(index)) =>
      plan.areas[index] = wall_forms.read_area(@form, plan.areas[index].kind)
    :existing(:stud(index)) => plan.studs[index] = wall_forms.read_stud(@form)
    :caption(index) => plan.pictures[index].caption = caption_form.read(@form)
    :find => return Outcome { select: :picture(find_picture(plan, @form.words(:search))) }
    :spacing(chosen) => {
      groups.make_group(edit plan, chosen, group_form.read(@form))
      member = chosen.first_where(index => selected == :picture(index)) else chosen[0]
      return Outcome { select: :picture(member), clears_marks: true }
    }
    :place(chosen) => {
      center = arranging.bounds(plan, chosen).center()
      shift = Point { x: @form.length(:across) - center.x, y: @form.length(:up) - center.y }
      arranging.move_pictures(edit plan, chosen, shift)
    }
  }

  Outcome {}
}

// Their holes may have been drilled already.
fn others_moved(before: [Picture], after: [Picture], edited: Size) -> Text {
  var moved = 0
  for index, picture in after {
    if index != edited and picture.outline() != before[index].outline() { moved += 1 }
  }

  if moved == 0 {
    ""
  } else {
    "{moved.with_noun("other picture", "other pictures")} moved."
  }
}

spec fn moves_whole_groups(subject: Subject, pictures: [Picture]) -> Bool {
  if subject is :place(chosen) { has_whole_groups(pictures, chosen) } else { true }
}

// Says that when the form made `was` into `edited`, another picture went from `before` to `after`
// only for good reason. It leaves their group's line only for a new center across that line, and
// moves along it only for a new center or size along it.
spec fn is_spared(
  form: Form,
  was: Picture,
  edited: Picture,
  before: Picture,
  after: Picture,
) -> Bool {
  group = was.group else return after == before
  (along, across) = (group.spacing.direction, turned(group.spacing.direction))
  if before.group != group { return after == before }
  (if shows_center(form, was, across) { start_of(after, across) == start_of(before, across) })
    and if shows_center(form, was, along) and size_of(edited, along) == size_of(was, along) {
      start_of(after, along) == start_of(before, along)
    }
}

spec fn shows_center(form: Form, picture: Picture, direction: Direction) -> Bool {
  form.units.parse_length(form.text(if direction is :row { :across } else { :up })) is some(typed)
    and typed == start_of(picture, direction) + size_of(picture, direction) / 2
}

// A number comes before a name, since names often have years in them.
fn find_picture(plan: Plan, search: Str) -> Size {
  key = unicode.name_key(search)
  plan.pictures.find_where(picture => "{picture.number}" == search.trim_prefix("#"))
    else plan.pictures.find_where(picture => unicode.name_key(picture.name).contains(key))
    else fail invalid(:search, "no picture matches")
}
