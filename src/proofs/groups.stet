// Lemmas for the claims about groups.
part of groups

// Each picture's place starts where the one before it ends, and so after all the earlier ones.
proof fn spans_grow(pictures: [Picture], order: [Size], spacing: Spacing) {
  claim every a in 0..order.size {
    0 <= span_of(pictures, order[..a], spacing)
      and span_of(pictures, order[..a], spacing) + room_for(pictures, order[a], spacing)
        <= span_of(pictures, order, spacing)
  }

  claim every b in 0..order.size {
    every a in 0..b {
      end = span_of(pictures, order[..a], spacing) + room_for(pictures, order[a], spacing)
      start = span_of(pictures, order[..b], spacing)
      if b == a + 1 { end == start } else { end <= start }
    }
  }
}

proof fn others_stay_even(was: [Picture], now: [Picture], members: [Size]) {
  require now.size == was.size, is_even_without(was, members), stands_apart(now, members)
  require every i in 0..now.size { members.has(i) or now[i] == was[i] }
  claim every i in 0..now.size { members.has(i) or is_in_place(now, i) }
}

proof fn run_is_even(pictures: [Picture], order: [Size], spacing: Spacing) {
  require is_run(pictures, order, spacing), stands_apart(pictures, order)
  require every i in order {
    pictures[i].group?.spacing == spacing and pictures[i].group == pictures[order[0]].group
  }

  claim every i in order { is_in_place(pictures, i) }
}

// In a group that's even, the order of the middles is the order of the run.
proof fn even_is_run(pictures: [Picture], order: [Size], spacing: Spacing) {
  require are_even(pictures), has_no_repeats(order), has_whole_groups(pictures, order)
  require every i in order { i < pictures.size }
  require every i in order {
    pictures[i].group?.spacing == spacing and pictures[i].group == pictures[order[0]].group
  }

  require is_by_middles(pictures, order, spacing.direction)
  claim is_run(pictures, order, spacing)

  prove every b in 0..order.size {
    every a in 0..b {
      are_in_line(pictures[order[a]], pictures[order[b]], spacing)
        and gap_between(pictures[order[a]], pictures[order[b]], spacing.direction) >= spacing.gap
    }
  }

  prove every b in 1..order.size {
    gap_between(pictures[order[b - 1]], pictures[order[b]], spacing.direction) == spacing.gap
  } by {
    prove every j in 0..pictures.size {
      if comes_next(pictures[order[b - 1]], pictures[j]) { j == order[b] }
    } by {
      prove order.has(j)
    }
  }
}

spec fn are_at_spans(pictures: [Picture], order: [Size], spacing: Spacing) -> Bool {
  (every i in order { i < pictures.size }) and every k in 0..order.size {
    start_of(pictures[order[k]], spacing.direction)
      == start_of(pictures[order[0]], spacing.direction) + span_of(pictures, order[..k], spacing)
  }
}

proof fn run_is_at_spans(pictures: [Picture], order: [Size], spacing: Spacing) {
  require is_run(pictures, order, spacing)
  claim are_at_spans(pictures, order, spacing)
}

// Resizing one picture shifts the places of those that come after it.
proof fn spans_shift(was: [Picture], now: [Picture], order: [Size], at: Size, spacing: Spacing) {
  require has_no_repeats(order), at < order.size, now.size == was.size
  require every i in 0..was.size { i == order[at] or now[i] == was[i] }
  claim every k in 0..=order.size {
    growth = room_for(now, order[at], spacing) - room_for(was, order[at], spacing)
    span_of(now, order[..k], spacing)
      == span_of(was, order[..k], spacing) + if k > at { growth } else { 0 }
  }
}

// A group that's even and on the wall is no longer than the wall.
proof fn even_group_fits(plan: Plan, members: [Size], spacing: Spacing) {
  require is_sound(plan), has_no_repeats(members), has_whole_groups(plan.pictures, members)
  require every i in members { i < plan.pictures.size }
  require members.size > 0
  require every i in members {
    plan.pictures[i].group?.spacing == spacing
      and plan.pictures[i].group == plan.pictures[members[0]].group
  }

  claim is_long_enough(plan, members, spacing)

  order = members.sorted_by(i => middle_of(plan.pictures, i, spacing.direction))
  prove is_permutation(order, members)
  prove has_no_repeats(order)
  prove every i: Size { order.has(i) == members.has(i) }
  even_is_run(plan.pictures, order, spacing)
  run_is_at_spans(plan.pictures, order, spacing)
  last = order.size - 1
  prove span_of(plan.pictures, order, spacing)
    == span_of(plan.pictures, order[..last], spacing)
      + room_for(plan.pictures, order[last], spacing)
}
