// Rows and columns of evenly spaced pictures. A function that fails may have done part of its work,
// so callers work on a copy of the plan.
part group_terms, proofs/groups

import ./arranging
import ./evenness {
  are_even, are_in_line, comes_after, comes_next, gap_between, has_whole_groups, is_in_place,
  size_of, start_of, turned,
}
import ./geometry { Rect }
import ./plan {
  Alignment, Direction, Group, Picture, Plan, Refusal, Spacing, Wall, fits_its_wall,
  has_no_short_cleat, is_on_wall, is_sound, off_wall,
}
import ./units { Length, max_length }

// Where a group's edges or centers line up once it's laid out. On a line that's kept, its members
// only move along.
pub type Line = kept | at(Int)

// Where something starts and how long it is, in one direction.
type Extent { low: Int, size: Int }

fn along(rect: Rect, direction: Direction) -> Extent {
  match direction {
    :row => Extent { low: rect.left, size: rect.right - rect.left }
    :column => Extent { low: rect.bottom, size: rect.top - rect.bottom }
  }
}

fn crosswise(rect: Rect, direction: Direction) -> Extent {
  along(rect, if direction is :row { :column } else { :row })
}

// The edge or center that lines up with its neighbors'.
fn Extent.line(self, alignment: Alignment) -> Int {
  match alignment {
    :centers => @low + @size / 2
    :low_edges => @low
    :high_edges => @low + @size
  }
}

// Where the low edge of something of this size is, when it's on the line.
fn low_edge_for(size: Int, alignment: Alignment, line: Int) -> Int {
  line - Extent { low: 0, size }.line(alignment)
}

// Returns these pictures along with the rest of their groups, each once.
pub fn with_their_groups(plan: Plan, pictures: [Size]) -> List<Size> {
  claim every i in 0..plan.pictures.size { result.has(i) == goes_with(plan, pictures, i) }
  claim has_whole_groups(plan.pictures, result)
  claim every i in result { i < plan.pictures.size }
  claim has_no_repeats(result)

  given = Set.of(pictures)
  groups = Set.of(pictures.filter_map(index => plan.pictures[index].group))
  var found = List<Size>()
  for index, picture in plan.pictures {
    if given.has(index) or (picture.group is some(group) and groups.has(group)) {
      found.push(index)
    }
  }

  found
}

// Makes one group of the chosen pictures and the rest of their groups, in the order that they're
// drawn in and about where they are.
pub fn make_group(edit plan: Plan, chosen: [Size], spacing: Spacing) {
  require not chosen.is_empty()
  spec members = with_their_groups(old plan, chosen)

  // They become one group with this spacing, and nothing else changes.
  claim if succeeds { is_regrouped(old plan, plan, members, spacing) }

  // It's refused only if the wall is too short. Otherwise every group is even, and on the wall.
  claim if is_sound(old plan) {
    succeeds == is_long_enough(old plan, members, spacing) and (fails or is_sound(plan))
  }

  space_evenly(edit plan, with_their_groups(plan, chosen), spacing)
}

fn space_evenly(edit plan: Plan, chosen: [Size], spacing: Spacing) {
  require not chosen.is_empty()
  proved require has_no_repeats(chosen)
  spec was = (old plan).pictures
  claim if succeeds { is_regrouped(old plan, plan, chosen, spacing) }
  claim if fits_its_wall(old plan) {
    succeeds == is_long_enough(old plan, chosen, spacing) and (fails or fits_its_wall(plan))
  }

  claim if succeeds and is_even_without(was, chosen) { are_even(plan.pictures) }

  around = arranging.bounds(plan, chosen)
  length = length_with_gaps(plan, chosen, spacing) - spacing.gap
  room = along(plan.wall.outline(), spacing.direction).size - length
  if room < 0 {
    fail Refusal { message: "They would need {plan.units.length(length)}, and the wall has less." }
  }

  start = (along(around, spacing.direction).line(:centers) - length / 2).clamp(0, room)
  line = crosswise(around, spacing.direction).line(spacing.alignment)
  order = in_order(plan, chosen, spacing.direction)
  prove span_of(was, order, spacing) == span_of(was, chosen, spacing)
  proof spans_grow(was, order, spacing)
  line_up(edit plan, order, spacing, start, :at(line))
  prove if fits_its_wall(old plan) { fits_its_wall(plan) }
  set_group(edit plan, chosen, Group { id: plan.unused_group_id(), spacing })
  prove is_run(plan.pictures, order, spacing)
  prove if is_even_without(was, chosen) { are_even(plan.pictures) } by {
    others_stay_even(was, plan.pictures, chosen)
    run_is_even(plan.pictures, order, spacing)
  }
}

fn set_group(edit plan: Plan, chosen: [Size], group: Group?) {
  spec was = (old plan).pictures
  claim identical(plan, Plan { ..old plan, pictures: plan.pictures })
  claim plan.pictures.size == was.size
  claim every i in 0..was.size {
    plan.pictures[i] == if chosen.has(i) { Picture { ..was[i], group } } else { was[i] }
  }

  for index in chosen { plan.pictures[index].group = group }
}

pub fn ungroup(edit plan: Plan, chosen: [Size]) {
  spec was = (old plan).pictures
  claim identical(plan, Plan { ..old plan, pictures: plan.pictures })
  claim plan.pictures.size == was.size
  claim every i in 0..was.size {
    plan.pictures[i] == if chosen.has(i) { Picture { ..was[i], group: none } } else { was[i] }
  }

  // The groups that are left stay even.
  claim if is_even_without(was, chosen) { are_even(plan.pictures) }

  set_group(edit plan, chosen, none)
}

// Decides where the member at `index` goes across its group's line once it's `resized`, and what
// becomes of that line. It stays on the line unless a low edge was typed for it, and if that takes
// it off the line, the line follows. Returns its low edge and the line.
pub fn place_across(
  plan: Plan,
  index: Size,
  resized: Picture,
  typed_edge: Length?,
) -> (Length, Line) {
  require index < plan.pictures.size

  claim if succeeds and typed_edge is some(typed) { result.0 == typed }
  claim if succeeds and typed_edge is none { result.1 is :kept }
  claim if succeeds and are_even(plan.pictures) and plan.pictures[index].group is some(group) {
    every edited: Picture {
      if edited.frame == resized.frame
          and start_of(edited, turned(group.spacing.direction)) == result.0 {
        result.1 == new_line(plan.pictures, group, edited)
      }
    }
  }

  group = plan.pictures[index].group else panic("only a group has a line")
  size = crosswise(resized.outline(), group.spacing.direction).size
  on_line = low_edge_on_line(plan, index, group, size)
  low = typed_edge else Length.of(on_line) else fail off_wall(resized.title())
  (
    low,
    if low == on_line { :kept } else { :at(Extent { low, size }.line(group.spacing.alignment)) },
  )
}

// Where the low edge of the group's member at `index` has to be, if it's given this size across the
// line, for the group to keep that line.
fn low_edge_on_line(plan: Plan, index: Size, group: Group, size: Int) -> Int {
  require index < plan.pictures.size

  claim if are_even(plan.pictures) and plan.pictures[index].group == group {
    every edited: Picture {
      if size_of(edited, turned(group.spacing.direction)) == size {
        keeps_line(plan.pictures, group, edited)
          == (start_of(edited, turned(group.spacing.direction)) == result)
      }
    }
  }

  Spacing { direction, alignment, .. } = group.spacing
  line = crosswise(plan.pictures[index].outline(), direction).line(alignment)
  low = low_edge_for(size, alignment, line)
  if alignment is not :centers { return low }

  // Centers need only be within half a tick, so a file's may have been rounded the other way.
  for picture in plan.pictures {
    if picture.group != group { continue }
    other = crosswise(picture.outline(), direction)
    half_ticks = (2 * low + size) - (2 * other.low + other.size)
    if half_ticks.abs() > 1 { return low - half_ticks.sign() }
  }

  low
}

// Puts `picture` in place of the one at `index`, and spaces the rest of its group around it, on the
// line that `place_across` gave.
pub fn replace_picture(edit plan: Plan, index: Size, picture: Picture, line: Line) {
  require index < plan.pictures.size
  proved require if is_sound(plan) and picture.group is some(group) {
    line == new_line(plan.pictures, group, picture)
  }

  spec was = (old plan).pictures
  spec is_edit =
    is_sound(old plan) and picture.group == was[index].group and picture.number == was[index].number

  // The picture is just as it was entered, its group makes room for it, and every group is even.
  claim if is_edit and succeeds {
    is_respaced(old plan, plan, index, picture) and are_even(plan.pictures)
  }

  // It's refused, here or by the plan's check, only if a frame would be off the wall or its cleat
  // is too short.
  claim if is_edit {
    (succeeds and is_sound(plan))
      == (can_respace(old plan, index, picture) and has_no_short_cleat(picture, (old plan).units))
  }

  spacing = picture.group?.spacing else {
    plan.pictures[index] = picture
    return
  }

  order = in_order(plan, with_their_groups(plan, [index]), spacing.direction)
  at = order.find(index) else panic("a picture is in its own group")
  prove if is_edit { is_run(was, order, spacing) } by { even_is_run(was, order, spacing) }
  prove if is_edit { are_at_spans(was, order, spacing) } by { run_is_at_spans(was, order, spacing) }
  outline = picture.outline()
  plan.pictures[index] = picture
  start = along(outline, spacing.direction).low - length_with_gaps(plan, order[..at], spacing)
  spec edited = plan.pictures
  prove if is_edit {
    every k in 0..order.size {
      start + span_of(edited, order[..k], spacing)
        == respaced_start(was[order[k]], was[index], picture, spacing.direction)
    }
  } by {
    spans_shift(was, edited, order, at, spacing)
  }

  line_up(edit plan, order, spacing, start, line)
  prove if is_edit { are_even(plan.pictures) } by {
    others_stay_even(was, plan.pictures, order)
    run_is_even(plan.pictures, order, spacing)
  }
}

// Takes a picture out of its group, whose other members close the gap.
pub fn leave_group(edit plan: Plan, index: Size) {
  require index < plan.pictures.size

  // It's never refused, and every group is even afterward.
  claim if is_sound(old plan) {
    succeeds and is_sound(plan) and has_left(old plan, plan, index)
  }

  spec was = plan.pictures
  spec was_sound = is_sound(plan)
  spacing = plan.pictures[index].group?.spacing else return
  members = with_their_groups(plan, [index])
  others = members.filter(other => other != index)
  prove has_no_repeats(others)
  prove every i: Size { others.has(i) == (members.has(i) and i != index) }
  prove if was_sound { is_long_enough(plan, members, spacing) } by {
    even_group_fits(plan, members, spacing)
  }

  plan.pictures[index].group = none
  prove span_of(plan.pictures, others, spacing) <= span_of(was, members, spacing)
  prove if was_sound { is_even_without(plan.pictures, others) } by {
    others_stay_even(was, plan.pictures, members)
  }

  if others.size < 2 {
    ungroup(edit plan, others)
  } else {
    space_evenly(edit plan, others, spacing)
  }
}

// A row runs to the right and a column upward. Ties are settled in reading order, so that a row
// that's turned into a column has its first picture on top.
fn in_order(plan: Plan, chosen: [Size], direction: Direction) -> List<Size> {
  proved require has_no_repeats(chosen)
  claim is_permutation(result, chosen) and has_no_repeats(result)
  claim every i: Size { result.has(i) == chosen.has(i) }
  claim is_by_middles(plan.pictures, result, direction)

  chosen.sorted_by(index => {
    center = plan.pictures[index].outline().center()
    if direction is :row {
      (center.x, -center.y, Int(index))
    } else {
      (center.y, -center.x, -index)
    }
  })
}

fn length_with_gaps(plan: Plan, members: [Size], spacing: Spacing) -> Int {
  proved require every i in members { i < plan.pictures.size }
  claim result == span_of(plan.pictures, members, spacing)

  members.sum(index => along(plan.pictures[index].outline(), spacing.direction).size + spacing.gap)
}

// Places the pictures one after another from `start`, with their edges or centers on `line`.
fn line_up(edit plan: Plan, order: [Size], spacing: Spacing, start: Int, line: Line) {
  proved require has_no_repeats(order)
  proved require every i in order { i < plan.pictures.size }
  spec was = (old plan).pictures
  claim identical(plan, Plan { ..old plan, pictures: plan.pictures })
  claim plan.pictures.size == was.size
  claim every i in 0..was.size { order.has(i) or plan.pictures[i] == was[i] }
  claim if succeeds {
    every at in 0..order.size {
      is_placed(
        was[order[at]],
        plan.pictures[order[at]],
        spacing,
        start + span_of(was, order[..at], spacing),
        line,
      )
    }
  }

  claim if succeeds and (line is :at(_) or are_all_in_line(was, order, spacing)) {
    is_run(plan.pictures, order, spacing)
  }

  claim succeeds == every at in 0..order.size {
    can_place(was[order[at]], spacing, start + span_of(was, order[..at], spacing), line)
  }

  proof spans_grow(was, order, spacing)
  var next = start
  for at, index in order {
    invariant next == start + span_of(was, order[..at], spacing)
    invariant every i in 0..was.size { order[..at].has(i) or plan.pictures[i] == was[i] }

    plan.pictures[index] = placed(plan.pictures[index], spacing, next, line)
    next += along(plan.pictures[index].outline(), spacing.direction).size + spacing.gap
  }
}

fn placed(picture: Picture, spacing: Spacing, start: Int, line: Line) -> Picture {
  claim succeeds == can_place(picture, spacing, start, line)
  claim if succeeds { is_placed(picture, result, spacing, start, line) }

  Extent { low, size } = crosswise(picture.outline(), spacing.direction)
  low_edge = if line is :at(at) { low_edge_for(size, spacing.alignment, at) } else { low }
  (x, y) = if spacing.direction is :row { (start, low_edge) } else { (low_edge, start) }
  left = Length.of(x) else fail off_wall(picture.title())
  bottom = Length.of(y) else fail off_wall(picture.title())
  Picture { ..picture, left, bottom }
}
