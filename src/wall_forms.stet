// The forms for the wall itself, its studs and its no-drill areas.
import ./form { Form, invalid }
import ./plan { Area, AreaKind, Plan, Stud, Wall }
import ./units { Length, Units, ticks_per_inch }

pub fn fill_wall(edit form: Form, wall: Wall) {
  form.set_length(:wall_width, wall.width)
  form.set_length(:wall_height, wall.height)
  form.set_weight(:weight_limit, wall.weight_limit)
}

pub fn read_wall(form: Form) -> Wall {
  Wall {
    width: form.positive_length(:wall_width),
    height: form.positive_length(:wall_height),
    weight_limit: form.weight(:weight_limit),
  }
}

// The width of a two-by-four's edge.
pub table usual_stud_width(units: Units) -> Length {
  :metric   => 38
  :imperial => ticks_per_inch * 3 / 2
}

pub fn fill_stud(edit form: Form, stud: Stud) {
  form.set_length(:across, stud.center)
  form.set_length(:width, stud.width)
}

pub fn read_stud(form: Form) -> Stud {
  Stud { center: form.length(:across), width: form.positive_length(:width) }
}

// One stud, or a run of them as far as the right corner.
pub fn read_studs(form: Form, wall: Wall) -> List<Stud> {
  first = read_stud(form)
  if form.text(:repeat).is_blank() { return [first] }

  spacing = form.length(:repeat)
  if spacing <= first.width { fail invalid(:repeat, "it must be more than a stud's width") }

  var studs: List<Stud> = [first], center = first.center + spacing
  while center <= wall.width {
    studs.push(Stud { ..first, center })
    center += spacing
  }

  studs
}

table usual_clearance(units: Units) -> Length {
  :metric   => 50
  :imperial => 2 * ticks_per_inch
}

// A switch starts with the size of an ordinary plate.
pub fn fill_new_area(edit form: Form, plan: Plan, kind: AreaKind) {
  form.set_length(:clearance, usual_clearance(plan.units))
  if kind is :switch {
    (width, height) = match plan.units {
      :metric => (86, 86)
      :imperial => (ticks_per_inch * 11 / 4, ticks_per_inch * 9 / 2)  // 2 3/4 by 4 1/2 in
    }

    form.set(:name, "Switch")
    form.set_length(:width, width)
    form.set_length(:height, height)
  }
}

pub fn fill_area(edit form: Form, area: Area) {
  form.set(:name, area.name)
  form.set_length(:width, area.width)
  form.set_length(:height, area.height)
  form.set_center(area.outline().center())
  form.set_length(:clearance, area.clearance)
}

pub fn read_area(form: Form, kind: AreaKind) -> Area {
  name = form.words(:name)
  width = form.positive_length(:width)
  height = form.positive_length(:height)
  (left, bottom) = form.corner(width, height)
  Area { name, kind, left, bottom, width, height, clearance: form.length(:clearance) }
}
