// The drilling list, as it's printed.
import printf
import ./drilling { can_be_drilled, can_drill_for_caption, is_borne_by_studs }
import ./frame { Bar, Frame }
import ./geometry { Point }
import ./plan { Plan }
import ./review
import ./units { Units }
import ./wall_terms { is_hollow_at, is_in_wood, is_near_edge_at }

pub fn drilling_list(plan: Plan) -> List<Text> {
  // No line of any picture's entry is left out.
  claim every i in 0..plan.pictures.size {
    every line in entry(plan, i) { result.has(printf.replace_control_chars(line)) }
  }

  // It has nothing else but the heading and blank lines.
  claim every printed in result {
    any line: Text {
      printed == printf.replace_control_chars(line) and belongs(plan, line)
    }
  }

  var lines = heading(plan)
  for index in 0..plan.pictures.size {
    invariant every i in 0..index {
      every line in entry(plan, i) { lines.has(line) }
    }

    invariant every line in lines { belongs(plan, line) }

    lines.push("")
    lines.append(entry(plan, index))
  }

  // A name in a file that was edited by hand could otherwise pass for a line of the list.
  lines.map(line => printf.replace_control_chars(line))
}

// Whether every picture can be hung safely from the list.
pub fn is_ready(plan: Plan) -> Bool {
  claim result == can_all_be_hung(plan)

  plan.pictures.all(picture => {
    hanging = drilling.hanging(plan, picture)
    hanging.blockage is none
      and not hanging.needs_studs
      and drilling.caption_obstacle(plan, picture) is none
  })
}

fn heading(plan: Plan) -> List<Text> {
  hangings = plan.pictures.map(picture => drilling.hanging(plan, picture))
  holes = hangings.sum(hanging => hanging.holes.size)
    + plan.pictures.sum(picture => drilling.caption_holes(plan, picture).size)
  blocked = hangings.count(hanging => hanging.blockage is not none)
  captions = plan.pictures.count(picture => drilling.caption_obstacle(plan, picture) is not none)
  heavy = hangings.count(hanging => hanging.needs_studs)
  var lines: List<Text> = [
    "DRILLING LIST for a wall of {size(plan.units, plan.wall.width, plan.wall.height)}",
    "Face the wall. Measure across from its left corner, and up from the floor.",
    "{hangings.size.with_noun("picture", "pictures")}, {holes.with_noun("hole", "holes")}.",
  ]

  if blocked > 0 {
    lines.push("! Pictures that can't be drilled for: {blocked}")
  }

  if captions > 0 {
    lines.push("! Captions that can't be drilled for: {captions}")
  }

  if heavy > 0 { lines.push("! Heavy pictures that miss the studs: {heavy}") }
  lines
}

// One picture's part of the list.
pub fn entry(plan: Plan, index: Size) -> List<Text> {
  require index < plan.pictures.size
  spec shown = plan.pictures[index]
  spec holes = drilling.hanging(plan, shown).holes
  spec caption_holes = drilling.caption_holes(plan, shown)
  spec problems = review.problems(plan, index)

  // It's headed by that picture's number and name.
  claim result[0].starts_with("#{shown.number} {shown.name}: ")

  // Under its title it has a line for each problem, each hole, any cleat, the frame, any
  // caption and each of the caption's holes.
  spec after_holes = 1 + problems.size + holes.size
  spec at_frame = after_holes + if shown.bar() is none { 0 } else { 1 }
  claim result.size == at_frame + if shown.caption is none { 1 } else { 2 + caption_holes.size }
  claim every i in 0..problems.size { result[1 + i] == "  ! {problems[i].message(plan, shown)}" }
  claim every i in 0..holes.size {
    result[1 + problems.size + i] == hole_line(plan, shown.bar(), holes[i])
  }

  claim if shown.bar() is some(fixed) {
    corner = Point { x: fixed.left, y: shown.bottom + shown.frame.height - shown.frame.drop }
    result[after_holes] == "  Cleat's top left {place(plan.units, corner)}"
  }

  claim {
    corner = Point { x: shown.left, y: shown.bottom + shown.frame.height }
    result[at_frame] == "  Frame's top left {place(plan.units, corner)}"
  }

  claim if shown.caption is some(caption) and shown.caption_outline() is some(rect) {
    corner = Point { x: rect.left, y: rect.top }
    result[at_frame + 1] == "  Caption top left {place(plan.units, corner)}   {caption.text}"
  }

  claim every i in 0..caption_holes.size {
    result[at_frame + 2 + i] == "{drill_line(plan, caption_holes[i])}, caption"
  }

  picture = plan.pictures[index]
  outline = picture.outline()
  var lines: List<Text> = ["{picture.title()}: {describe(plan.units, picture.frame)}"]
  for problem in review.problems(plan, index) { lines.push("  ! {problem.message(plan, picture)}") }
  bar = picture.bar()
  lines.append(drilling.hanging(plan, picture).holes.map(hole => hole_line(plan, bar, hole)))
  if bar is some(Bar { left, top, .. }) {
    lines.push("  Cleat's top left {place(plan.units, Point { x: left, y: top })}")
  }

  lines.push("  Frame's top left {place(plan.units, outline.top_left())}")
  if picture.caption is some(caption) {
    corner = caption.outline(outline).top_left()
    lines.push("  Caption top left {place(plan.units, corner)}   {caption.text}")
    for hole in drilling.caption_holes(plan, picture) {
      lines.push("{drill_line(plan, hole)}, caption")
    }
  }

  lines
}

// A screw's line says where it is on its bar, which can then be drilled on the bench.
fn hole_line(plan: Plan, bar: Bar?, hole: Point) -> Text {
  claim if bar is some(fixed) {
    result == "{drill_line(plan, hole)}, {plan.units.length(hole.x - fixed.left)} along"
  } else {
    result == drill_line(plan, hole)
  }

  match bar {
    some(Bar { left, .. }) => "{drill_line(plan, hole)}, {plan.units.length(hole.x - left)} along"
    none => drill_line(plan, hole)
  }
}

fn drill_line(plan: Plan, hole: Point) -> Text {
  claim if is_in_wood(plan, hole) {
    result == "  [ ] Drill        {place(plan.units, hole)}   stud"
  } else if is_near_edge_at(plan, hole.x) {
    result == "  [ ] Drill        {place(plan.units, hole)}   stud edge"
  } else {
    result == "  [ ] Drill        {place(plan.units, hole)}   no stud"
  }

  // An anchor that goes where the list says "no stud" meets no wood.
  claim if result == "  [ ] Drill        {place(plan.units, hole)}   no stud" {
    is_hollow_at(plan, hole.x)
  }

  material = match drilling.material_at(plan, hole) {
    :stud => "stud"
    :stud_edge => "stud edge"
    :no_stud => "no stud"
  }

  "  [ ] Drill        {place(plan.units, hole)}   {material}"
}

fn describe(units: Units, frame: Frame) -> Text {
  hardware = match frame.hardware {
    :wire(wire) => "wire rises {units.length(wire.rise())}"
    :d_rings(_) => "D-rings"
    :sawtooth => "sawtooth"
    :cleat(cleat) => "cleat {units.length(cleat.length)}"
  }

  "{size(units, frame.width, frame.height)}, {units.weight(frame.weight)}, {hardware}"
}

pub fn size(units: Units, width: Int, height: Int) -> Text {
  "{units.number(width)} x {units.length(height)}"
}

fn place(units: Units, point: Point) -> Text {
  "{units.length(point.x).pad_start(12)} across {units.length(point.y).pad_start(12)} up"
}

// The claims' terms.

pub spec fn can_all_be_hung(plan: Plan) -> Bool {
  every picture in plan.pictures {
    can_be_drilled(plan, picture)
      and can_drill_for_caption(plan, picture)
      and (picture.frame.weight <= plan.wall.weight_limit or is_borne_by_studs(plan, picture))
  }
}

spec fn belongs(plan: Plan, line: Str) -> Bool {
  line == ""
    or heading(plan).has(line)
    or any i in 0..plan.pictures.size { entry(plan, i).has(line) }
}
