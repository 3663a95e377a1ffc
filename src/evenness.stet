// What it means for a plan's groups to be evenly spaced, and the test of it.
import ./geometry { Rect }
import ./plan { Direction, Picture, Spacing }

// Returns the position of a picture that's out of place in its group, if any is.
pub fn first_uneven(pictures: [Picture]) -> Size? {
  claim (result is none) == are_even(pictures)
  claim if result is some(index) { index < pictures.size }

  for index in 0..pictures.size {
    if not keeps_its_place(pictures, index) { return index }
  }

  none
}

fn keeps_its_place(pictures: [Picture], index: Size) -> Bool {
  require index < pictures.size
  claim result == is_in_place(pictures, index)

  group = pictures[index].group else return true
  own = as_in_row(pictures[index], group.spacing.direction)
  gap = group.spacing.gap
  var is_last = true, has_next = false
  for at, picture in pictures {
    invariant every j in 0..at { j == index or are_spaced(pictures[index], pictures[j]) }
    invariant is_last == not any j in 0..at { comes_after(pictures[index], pictures[j]) }
    invariant has_next == any j in 0..at { comes_next(pictures[index], pictures[j]) }

    if at == index or picture.group?.id != group.id { continue }

    other = as_in_row(picture, group.spacing.direction)
    is_apart = own.right + gap <= other.left or other.right + gap <= own.left
    is_aligned = match group.spacing.alignment {
      :centers => ((own.bottom + own.top) - (other.bottom + other.top)).abs() <= 1
      :low_edges => own.bottom == other.bottom
      :high_edges => own.top == other.top
    }

    if not (picture.group == group and is_apart and is_aligned) { return false }
    if other.left > own.left { is_last = false }
    if other.left == own.right + gap { has_next = true }
  }

  is_last or has_next
}

// A column is a row with its axes swapped.
fn as_in_row(picture: Picture, direction: Direction) -> Rect {
  rect = picture.outline()
  match direction {
    :row => rect
    :column => Rect { left: rect.bottom, bottom: rect.left, right: rect.top, top: rect.right }
  }
}

// The claims' terms, which are written from the measurements and share no helper with the code.

pub spec fn are_even(pictures: [Picture]) -> Bool {
  every i in 0..pictures.size { is_in_place(pictures, i) }
}

// Says that each group has all of its members among `chosen`, or none of them.
pub spec fn has_whole_groups(pictures: [Picture], chosen: [Size]) -> Bool {
  every i in 0..pictures.size {
    every j in 0..pictures.size {
      if pictures[i].group is not none and pictures[i].group == pictures[j].group {
        chosen.has(i) == chosen.has(j)
      }
    }
  }
}

// No other member of its group is out of line with it, or closer than the gap. And unless it's the
// last, one of them starts exactly the gap after it.
pub spec fn is_in_place(pictures: [Picture], i: Int) -> Bool {
  0 <= i < pictures.size
    and (every j in 0..pictures.size { j == i or are_spaced(pictures[i], pictures[j]) })
    and (not (any j in 0..pictures.size { comes_after(pictures[i], pictures[j]) })
      or any j in 0..pictures.size { comes_next(pictures[i], pictures[j]) })
}

pub spec fn are_spaced(a: Picture, b: Picture) -> Bool {
  group = a.group else return true
  if b.group?.id != group.id { return true }
  b.group == group
    and are_in_line(a, b, group.spacing)
    and (gap_between(a, b, group.spacing.direction) >= group.spacing.gap
      or gap_between(b, a, group.spacing.direction) >= group.spacing.gap)
}

pub spec fn comes_after(a: Picture, b: Picture) -> Bool {
  a.group is some(group)
    and b.group == group
    and start_of(b, group.spacing.direction) > start_of(a, group.spacing.direction)
}

pub spec fn comes_next(a: Picture, b: Picture) -> Bool {
  a.group is some(group)
    and b.group == group
    and gap_between(a, b, group.spacing.direction) == group.spacing.gap
}

// From the end of `a` to the start of `b`.
pub spec fn gap_between(a: Picture, b: Picture, direction: Direction) -> Int {
  start_of(b, direction) - (start_of(a, direction) + size_of(a, direction))
}

pub spec fn start_of(picture: Picture, direction: Direction) -> Int {
  if direction is :row { picture.left } else { picture.bottom }
}

pub spec fn size_of(picture: Picture, direction: Direction) -> Int {
  if direction is :row { picture.frame.width } else { picture.frame.height }
}

pub spec fn turned(direction: Direction) -> Direction {
  if direction is :row { :column } else { :row }
}

// Centers may be half a tick apart, if one size is odd.
pub spec fn are_in_line(a: Picture, b: Picture, spacing: Spacing) -> Bool {
  across = turned(spacing.direction)
  low = start_of(a, across) - start_of(b, across)
  high = low + size_of(a, across) - size_of(b, across)
  match spacing.alignment {
    :centers => -1 <= low + high <= 1
    :low_edges => low == 0
    :high_edges => high == 0
  }
}
