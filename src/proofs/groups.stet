// Lemmas for the claims about groups.
part of groups

// Each picture's place starts where the one before it ends, and so after all the earlier ones.
proof fn spans_grow(pictures: [Picture], order: [Size], spacing: Spacing) {
  claim every a in 0..order.size {
    0 <= span_of(pictures, order[..a], spacing)
      and span_of(pictures, order[..a], spacing) + room_for(pictures, order[a], spacing)
        <= span_of(pictures, order, spacing)
  }

  claim every b in 0..order.size {
    every a in 0..b {
      end = span_of(pictures, order[..a], spacing) + room_for(pictures, order[a], spacing)
      start = span_of(pictures, order[..b], spacing)
      if b == a + 1 { end == start } else { end <= start }
    }
  }
}

proof fn others_stay_even(was: [Picture], now: [Picture], members: [Size]) {
  require now.size == was.size, is_even_without(was, members), stands_apart(now, members)
  require every i in 0..now.size { members.has(i) or now[i] == was[i] }
  claim every i in 0..now.size { members.has(i) or is_in_place(now, i) }
}

proof fn run_is_even(pictures: [Picture], order: [Size], spacing: Spacing) {
  require is_run(pictures, order, spacing), stands_apart(pictures, order)
  require every i in order {
    pictures[i].group?.spacing == spacing and pictures[i].group == pictures[order[0]].group
  }

  claim every i in order { is_in_place(pictures, i) }
}
