// Rows and columns of evenly spaced pictures. A function that fails may have done part of its work,
// so callers work on a copy of the plan.
import ./arranging
import ./evenness { has_whole_groups }
import ./geometry { Rect }
import ./plan { Alignment, Direction, Group, Picture, Plan, Refusal, Spacing, off_wall }
import ./units { Length }

// Where something starts and how long it is, in one direction.
type Extent { low: Int, size: Int }

fn along(rect: Rect, direction: Direction) -> Extent {
  match direction {
    :row => Extent { low: rect.left, size: rect.right - rect.left }
    :column => Extent { low: rect.bottom, size: rect.top - rect.bottom }
  }
}

fn crosswise(rect: Rect, direction: Direction) -> Extent {
  along(rect, if direction is :row { :column } else { :row })
}

// The edge or center that lines up with its neighbors'.
fn Extent.line(self, alignment: Alignment) -> Int {
  match alignment {
    :centers => @low + @size / 2
    :low_edges => @low
    :high_edges => @low + @size
  }
}

// Returns these pictures along with the rest of their groups, each once.
pub fn with_their_groups(plan: Plan, pictures: [Size]) -> List<Size> {
  claim every i in 0..plan.pictures.size { result.has(i) == goes_with(plan, pictures, i) }
  claim has_whole_groups(plan.pictures, result)
  claim every i in result { i < plan.pictures.size }
  claim has_no_repeats(result)

  given = Set.of(pictures)
  groups = Set.of(pictures.filter_map(index => plan.pictures[index].group))
  var found = List<Size>()
  for index, picture in plan.pictures {
    if given.has(index) or (picture.group is some(group) and groups.has(group)) {
      found.push(index)
    }
  }

  found
}

// Says that the picture at `index` is one of `given`, or is in a group with one of them.
pub spec fn goes_with(plan: Plan, given: [Size], index: Size) -> Bool {
  group = plan.pictures.get(index)?.group
  given.has(index)
    or (group is not none and any i in given { plan.pictures.get(i)?.group == group })
}

pub spec fn has_no_repeats(positions: [Size]) -> Bool {
  every j in 0..positions.size {
    every i in 0..j { positions[i] != positions[j] }
  }
}

// Makes the chosen pictures a group, in the order that they're drawn in and about where they are.
pub fn make_group(edit plan: Plan, chosen: [Size], spacing: Spacing) {
  require not chosen.is_empty()

  around = arranging.bounds(plan, chosen)
  length = length_with_gaps(plan, chosen, spacing) - spacing.gap
  room = along(plan.wall.outline(), spacing.direction).size - length
  if room < 0 {
    fail Refusal { message: "They would need {plan.units.length(length)}, and the wall has less." }
  }

  start = (along(around, spacing.direction).line(:centers) - length / 2).clamp(0, room)
  line = crosswise(around, spacing.direction).line(spacing.alignment)
  line_up(edit plan, in_order(plan, chosen, spacing.direction), spacing, start, line)

  group = Group { id: plan.unused_group_id(), spacing }
  for index in chosen { plan.pictures[index].group = group }
}

pub fn ungroup(edit plan: Plan, chosen: [Size]) {
  for index in chosen { plan.pictures[index].group = none }
}

// Puts `picture` in place of the one at `index`, and spaces the rest of its group around it.
pub fn replace_picture(edit plan: Plan, index: Size, take picture: Picture) {
  spacing = picture.group?.spacing else {
    plan.pictures[index] = picture
    return
  }

  order = in_order(plan, with_their_groups(plan, [index]), spacing.direction)
  at = order.find(index) else panic("a picture is in its own group")
  outline = picture.outline()
  plan.pictures[index] = picture
  start = along(outline, spacing.direction).low - length_with_gaps(plan, order[..at], spacing)
  line = crosswise(outline, spacing.direction).line(spacing.alignment)
  line_up(edit plan, order, spacing, start, line)
}

// Takes a picture out of its group, whose other members close the gap.
pub fn leave_group(edit plan: Plan, index: Size) {
  spacing = plan.pictures[index].group?.spacing else return
  others = with_their_groups(plan, [index]).filter(other => other != index)
  plan.pictures[index].group = none
  if others.size < 2 { ungroup(edit plan, others) } else { make_group(edit plan, others, spacing) }
}

// A row runs to the right and a column upward. Ties are settled in reading order, so that a row
// that's turned into a column has its first picture on top.
fn in_order(plan: Plan, chosen: [Size], direction: Direction) -> List<Size> {
  chosen.sorted_by(index => {
    center = plan.pictures[index].outline().center()
    if direction is :row {
      (center.x, -center.y, Int(index))
    } else {
      (center.y, -center.x, -index)
    }
  })
}

fn length_with_gaps(plan: Plan, members: [Size], spacing: Spacing) -> Int {
  members.sum(index => along(plan.pictures[index].outline(), spacing.direction).size + spacing.gap)
}

// Places the pictures one after another from `start`, with their edges or centers on `line`.
fn line_up(edit plan: Plan, order: [Size], spacing: Spacing, start: Int, line: Int) {
  placed = lined_up(order.map(index => plan.pictures[index]), spacing, start, line)
  for at, picture in take placed { plan.pictures[order[at]] = picture }
}

fn lined_up(pictures: [Picture], spacing: Spacing, start: Int, line: Int) -> List<Picture> {
  // Each picture is the same gap from the one before it, and in line with it.
  claim if succeeds {
    every i in 1..result.size { follows(result[i - 1], result[i], spacing) }
  }

  // Only their places change.
  claim if succeeds {
    result.size == pictures.size and every i in 0..result.size {
      result[i] == Picture { ..pictures[i], left: result[i].left, bottom: result[i].bottom }
    }
  }

  var placed = List<Picture>(), next = start
  for picture in pictures {
    size = crosswise(picture.outline(), spacing.direction).size
    side = line - Extent { low: 0, size }.line(spacing.alignment)
    (x, y) = if spacing.direction is :row { (next, side) } else { (side, next) }
    left = Length.of(x) else fail off_wall(picture.title())
    bottom = Length.of(y) else fail off_wall(picture.title())
    placed.push(Picture { ..picture, left, bottom })
    next += along(picture.outline(), spacing.direction).size + spacing.gap
  }

  placed
}

spec fn follows(a: Picture, b: Picture, spacing: Spacing) -> Bool {
  match spacing.direction {
    :row => b.left - (a.left + a.frame.width) == spacing.gap
      and is_in_line(a.bottom, a.frame.height, b.bottom, b.frame.height, spacing.alignment)
    :column => b.bottom - (a.bottom + a.frame.height) == spacing.gap
      and is_in_line(a.left, a.frame.width, b.left, b.frame.width, spacing.alignment)
  }
}

// Centers may be half a tick apart, if one size is odd.
spec fn is_in_line(a: Int, a_size: Int, b: Int, b_size: Int, alignment: Alignment) -> Bool {
  match alignment {
    :centers => -1 <= (2 * a + a_size) - (2 * b + b_size) <= 1
    :low_edges => a == b
    :high_edges => a + a_size == b + b_size
  }
}
