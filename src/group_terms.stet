// The terms of the claims about groups. They share no helper with the code.
part of groups

// Says that the picture at `index` is one of `given`, or is in a group with one of them.
pub spec fn goes_with(plan: Plan, given: [Size], index: Size) -> Bool {
  group = plan.pictures.get(index)?.group
  given.has(index)
    or (group is not none and any i in given { plan.pictures.get(i)?.group == group })
}

pub spec fn has_no_repeats(positions: [Size]) -> Bool {
  every j in 0..positions.size {
    every i in 0..j { positions[i] != positions[j] }
  }
}

// The length that these pictures take up, with a gap after each.
pub spec fn span_of(pictures: [Picture], members: [Size], spacing: Spacing) -> Int {
  members.sum(i => room_for(pictures, i, spacing))
}

spec fn room_for(pictures: [Picture], i: Int, spacing: Spacing) -> Int {
  if 0 <= i < pictures.size { size_of(pictures[i], spacing.direction) + spacing.gap } else { 0 }
}

// Where a picture's low edge is when it's on `line`.
spec fn low_edge_at(picture: Picture, spacing: Spacing, line: Int) -> Int {
  size = size_of(picture, turned(spacing.direction))
  match spacing.alignment {
    :centers => line - size / 2
    :low_edges => line
    :high_edges => line - size
  }
}

// On a line that's kept, it stays where it is.
spec fn new_low_edge(picture: Picture, spacing: Spacing, line: Line) -> Int {
  if line is :at(at) {
    low_edge_at(picture, spacing, at)
  } else {
    start_of(picture, turned(spacing.direction))
  }
}

spec fn can_place(picture: Picture, spacing: Spacing, start: Int, line: Line) -> Bool {
  0 <= start <= max_length and 0 <= new_low_edge(picture, spacing, line) <= max_length
}

spec fn is_placed(
  before: Picture,
  after: Picture,
  spacing: Spacing,
  start: Int,
  line: Line,
) -> Bool {
  after == Picture { ..before, left: after.left, bottom: after.bottom }
    and start_of(after, spacing.direction) == start
    and start_of(after, turned(spacing.direction)) == new_low_edge(before, spacing, line)
}

spec fn middle_of(pictures: [Picture], i: Int, direction: Direction) -> Int {
  picture = pictures.get(i) else return 0
  start_of(picture, direction) + size_of(picture, direction) / 2
}

spec fn is_by_middles(pictures: [Picture], order: [Size], direction: Direction) -> Bool {
  every b in 0..order.size {
    every a in 0..b {
      middle_of(pictures, order[a], direction) <= middle_of(pictures, order[b], direction)
    }
  }
}

spec fn is_long_enough(plan: Plan, members: [Size], spacing: Spacing) -> Bool {
  span_of(plan.pictures, members, spacing) - spacing.gap <= length_of(plan.wall, spacing.direction)
}

spec fn length_of(wall: Wall, direction: Direction) -> Int {
  if direction is :row { wall.width } else { wall.height }
}

// Says that `members`, and no other picture, now have one group with this spacing, that they're in
// the order that their middles were in, and that nothing else has changed but their places.
spec fn is_regrouped(before: Plan, after: Plan, members: [Size], spacing: Spacing) -> Bool {
  (was, now) = (before.pictures, after.pictures)
  only_members_differ(before, after, members)
    and (every i in 0..now.size {
      if members.has(i) {
        now[i].group?.spacing == spacing
          and every j in 0..now.size { members.has(j) == (now[j].group == now[i].group) }
      }
    })
    and keeps_order(was, now, members, spacing.direction)
}

spec fn only_members_differ(before: Plan, after: Plan, members: [Size]) -> Bool {
  (was, now) = (before.pictures, after.pictures)
  identical(after, Plan { ..before, pictures: after.pictures })
    and now.size == was.size
    and every i in 0..now.size {
      now[i]
        == if members.has(i) {
          Picture { ..was[i], left: now[i].left, bottom: now[i].bottom, group: now[i].group }
        } else {
          was[i]
        }
    }
}

spec fn keeps_order(was: [Picture], now: [Picture], members: [Size], direction: Direction) -> Bool {
  every i in members {
    every j in members {
      if middle_of(was, i, direction) < middle_of(was, j, direction) {
        middle_of(now, i, direction) < middle_of(now, j, direction)
      }
    }
  }
}

// Says that the pictures in `order` are in line, and each is the gap after the one before.
spec fn is_run(pictures: [Picture], order: [Size], spacing: Spacing) -> Bool {
  (every i in order { i < pictures.size }) and every b in 0..order.size {
    every a in 0..b {
      gap = gap_between(pictures[order[a]], pictures[order[b]], spacing.direction)
      are_in_line(pictures[order[a]], pictures[order[b]], spacing)
        and if b == a + 1 { gap == spacing.gap } else { gap >= spacing.gap }
    }
  }
}

spec fn are_all_in_line(pictures: [Picture], members: [Size], spacing: Spacing) -> Bool {
  (every i in members { i < pictures.size }) and every i in members {
    every j in members { are_in_line(pictures[i], pictures[j], spacing) }
  }
}

spec fn is_even_without(pictures: [Picture], members: [Size]) -> Bool {
  has_whole_groups(pictures, members)
    and every i in 0..pictures.size { members.has(i) or is_in_place(pictures, i) }
}

// Says that no picture outside `members` has the group id of one inside.
spec fn stands_apart(pictures: [Picture], members: [Size]) -> Bool {
  every i in 0..pictures.size {
    every j in 0..pictures.size {
      if members.has(i) and not members.has(j) and pictures[i].group is some(group) {
        pictures[j].group?.id != group.id
      }
    }
  }
}

// Says that the picture at `index` is now `edited`, and that the rest of its group has made room.
spec fn is_respaced(before: Plan, after: Plan, index: Size, edited: Picture) -> Bool {
  (was, now) = (before.pictures, after.pictures)
  identical(after, Plan { ..before, pictures: after.pictures })
    and index < was.size
    and now.size == was.size
    and now[index] == edited
    and every i in 0..now.size {
      i == index
        or if edited.group is some(group) and was[i].group == group {
          start = respaced_start(was[i], was[index], edited, group.spacing.direction)
          is_placed(was[i], now[i], group.spacing, start, new_line(was, group, edited))
        } else {
          now[i] == was[i]
        }
    }
}

// Says that `edited`, and the rest of its group once they had made room, would be on the wall.
spec fn can_respace(plan: Plan, index: Size, edited: Picture) -> Bool {
  was = plan.pictures
  index < was.size and is_on_wall(edited, plan.wall) and every i in 0..was.size {
    if i != index and edited.group is some(group) and was[i].group == group {
      (direction, across) = (group.spacing.direction, turned(group.spacing.direction))
      start = respaced_start(was[i], was[index], edited, direction)
      low_edge = new_low_edge(was[i], group.spacing, new_line(was, group, edited))
      0 <= start <= length_of(plan.wall, direction) - size_of(was[i], direction)
        and 0 <= low_edge <= length_of(plan.wall, across) - size_of(was[i], across)
    }
  }
}

// When a picture is edited, the members before it go as far as its start did, and the members after
// it as far as its end.
spec fn respaced_start(
  member: Picture,
  was: Picture,
  edited: Picture,
  direction: Direction,
) -> Int {
  start = start_of(member, direction)
  shift = start_of(edited, direction) - start_of(was, direction)
  growth = size_of(edited, direction) - size_of(was, direction)
  if start > start_of(was, direction) { start + shift + growth } else { start + shift }
}

spec fn line_of(picture: Picture, spacing: Spacing) -> Int {
  start_of(picture, turned(spacing.direction)) - low_edge_at(picture, spacing, 0)
}

// Says that `edited` is on the line that one of the group's members was on, and in line with them
// all.
spec fn keeps_line(was: [Picture], group: Group, edited: Picture) -> Bool {
  (any member in was {
    member.group == group and line_of(member, group.spacing) == line_of(edited, group.spacing)
  })
    and every member in was {
      member.group != group or are_in_line(member, edited, group.spacing)
    }
}

// The line that an edit takes its group to, unless it keeps the one that it had.
spec fn new_line(was: [Picture], group: Group, edited: Picture) -> Line {
  if keeps_line(was, group, edited) { :kept } else { :at(line_of(edited, group.spacing)) }
}

// Says that the picture at `index` is in no group, and that the rest of the one that it was in are
// still a group, unless just one is left.
spec fn has_left(before: Plan, after: Plan, index: Size) -> Bool {
  (was, now) = (before.pictures, after.pictures)
  identical(after, Plan { ..before, pictures: after.pictures })
    and index < was.size
    and now.size == was.size
    and now[index] == Picture { ..was[index], group: none }
    and every i in 0..now.size {
      i == index
        or if stays_behind(was, index, i) {
          now[i]
              == Picture { ..was[i], left: now[i].left, bottom: now[i].bottom, group: now[i].group }
            and every j in 0..now.size {
              if j != i and stays_behind(was, index, j) {
                now[i].group == now[j].group and now[i].group?.spacing == was[i].group?.spacing
              }
            }
        } else {
          now[i] == was[i]
        }
    }
}

spec fn stays_behind(pictures: [Picture], leaving: Int, i: Int) -> Bool {
  i != leaving and pictures.get(leaving)?.group is some(group) and pictures.get(i)?.group == group
}
