// The terms of the claims about a cleat's screws. They're written from the rules, a spot at a time,
// and share no helper with the code.
part of screws

// It's 20 mm, or 12 sixteenths (3/4 in).
spec fn inset(units: Units) -> Int {
  if units is :metric { 20 } else { 12 }
}

pub spec fn is_on_bar(units: Units, bar: Bar, x: Int) -> Bool {
  x - bar.left >= inset(units) and bar.right - x >= inset(units)
}

pub spec fn is_on_side(units: Units, bar: Bar, side: Side, x: Int) -> Bool {
  is_on_bar(units, bar, x) and match side {
    :left => bar.center - x >= inset(units)
    :right => x - bar.center >= inset(units)
  }
}

spec fn is_further_out(side: Side, x: Int, than: Int) -> Bool {
  if side is :left { x < than } else { x > than }
}

// Says that it may be drilled, and wouldn't be listed as "stud edge".
spec fn is_open(plan: Plan, x: Int, y: Int) -> Bool {
  is_safe_at(plan, x, y) and (is_wood_at(plan, x) or not is_near_edge_at(plan, x))
}

spec fn is_usable(plan: Plan, bar: Bar, x: Int) -> Bool {
  is_on_bar(plan.units, bar, x) and is_open(plan, x, bar.screws_up)
}

spec fn is_usable_wood(plan: Plan, bar: Bar, x: Int) -> Bool {
  is_usable(plan, bar, x) and is_wood_at(plan, x)
}

spec fn is_run_of_wood(plan: Plan, bar: Bar, first: Int, last: Int) -> Bool {
  first <= last
    and (every x in first..=last { is_usable_wood(plan, bar, x) })
    and not is_usable_wood(plan, bar, first - 1)
    and not is_usable_wood(plan, bar, last + 1)
}

// A run whose ends are 100 mm, or 64 sixteenths (4 in), apart takes a screw at each.
spec fn is_screw_of_run(units: Units, first: Int, last: Int, x: Int) -> Bool {
  wide = if units is :metric { 100 } else { 64 }
  if last - first >= wide { x == first or x == last } else { 0 <= first + last - 2 * x <= 1 }
}

spec fn is_stud_screw(plan: Plan, bar: Bar, x: Int) -> Bool {
  any first: Int {
    any last: Int {
      is_run_of_wood(plan, bar, first, last) and is_screw_of_run(plan.units, first, last, x)
    }
  }
}

// Says that it's the outermost usable spot of a side that no run gives a screw.
spec fn is_side_screw(plan: Plan, bar: Bar, side: Side, x: Int) -> Bool {
  is_on_side(plan.units, bar, side, x) and is_usable(plan, bar, x) and every other: Int {
    if is_on_side(plan.units, bar, side, other) {
      not is_stud_screw(plan, bar, other)
        and not (is_usable(plan, bar, other) and is_further_out(side, other, x))
    }
  }
}

spec fn is_screw(plan: Plan, bar: Bar, x: Int) -> Bool {
  is_stud_screw(plan, bar, x)
    or is_side_screw(plan, bar, :left, x)
    or is_side_screw(plan, bar, :right, x)
}

// Says that the holes are just the screws that the rules give, once each and from left to right.
pub spec fn are_screws_of(plan: Plan, bar: Bar, holes: [Point]) -> Bool {
  (every x: Int {
    is_screw(plan, bar, x) == any hole in holes { hole.x == x }
  })
    and (every hole in holes { hole.y == bar.screws_up })
    and every i in 1..holes.size { holes[i - 1].x < holes[i].x }
}

spec fn has_spot(plan: Plan, bar: Bar, side: Side) -> Bool {
  any x: Int {
    is_on_side(plan.units, bar, side, x) and is_usable(plan, bar, x)
  }
}

pub spec fn has_screws(plan: Plan, bar: Bar) -> Bool {
  has_spot(plan, bar, :left) and has_spot(plan, bar, :right)
}

// Says that it has screws, and that they all meet studs.
pub spec fn is_held(plan: Plan, bar: Bar) -> Bool {
  has_screws(plan, bar) and every x: Int {
    if is_screw(plan, bar, x) { is_wood_at(plan, x) }
  }
}

// Says that it's the first side with no usable spot, and names an area that's over it, if any is.
pub spec fn is_true_of(plan: Plan, bar: Bar, no_spot: NoSpot) -> Bool {
  side = no_spot.side
  not has_spot(plan, bar, side)
    and (side is :left or has_spot(plan, bar, :left))
    and match no_spot.area {
      some(name) => any area in plan.areas {
        area.name == name and is_over(area, plan.units, bar, side)
      }
      none => every area in plan.areas { not is_over(area, plan.units, bar, side) }
    }
}

spec fn is_over(area: Area, units: Units, bar: Bar, side: Side) -> Bool {
  any x: Int {
    is_on_side(units, bar, side, x) and not is_clear_of(area, x, bar.screws_up)
  }
}

// Says that the strip is right about these spots.
spec fn describes(strip: Strip, plan: Plan, y: Int, first: Int, last: Int) -> Bool {
  are_apart(strip.usable) and are_apart(strip.wood) and every x in first..=last {
    is_in(strip.usable, x) == is_open(plan, x, y)
      and is_in(strip.wood, x) == (is_safe_at(plan, x, y) and is_wood_at(plan, x))
  }
}

spec fn describes_bar(strip: Strip, plan: Plan, bar: Bar) -> Bool {
  describes(strip, plan, bar.screws_up, bar.left + inset(plan.units), bar.right - inset(plan.units))
}
