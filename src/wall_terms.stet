// The claims' terms for what's at a spot on the wall. They're written from the measurements, and
// share no helper with the code. A plan in inches counts sixteenths, so 3/8 in is 6.
import ./geometry { Point }
import ./plan { Area, Plan, Stud }
import ./units { Units }

pub spec fn is_safe(plan: Plan, hole: Point) -> Bool { is_safe_at(plan, hole.x, hole.y) }

pub spec fn is_safe_at(plan: Plan, x: Int, y: Int) -> Bool {
  0 < x < plan.wall.width
    and 0 < y < plan.wall.height
    and every area in plan.areas { is_clear_of(area, x, y) }
}

pub spec fn is_clear_of(area: Area, x: Int, y: Int) -> Bool {
  area.left - x > area.clearance
    or x - (area.left + area.width) > area.clearance
    or area.bottom - y > area.clearance
    or y - (area.bottom + area.height) > area.clearance
}

pub spec fn is_in_wood(plan: Plan, hole: Point) -> Bool { is_wood_at(plan, hole.x) }

pub spec fn is_wood_at(plan: Plan, x: Int) -> Bool {
  any stud in plan.studs { is_in_stud(plan.units, stud, x) }
}

// Says that there's at least 10 mm, or 3/8 in, of the stud on each side.
pub spec fn is_in_stud(units: Units, stud: Stud, x: Int) -> Bool {
  wood = if units is :metric { 10 } else { 6 }
  2 * (x - wood) >= 2 * stud.center - stud.width and 2 * (x + wood) <= 2 * stud.center + stud.width
}

// Says that it's less than 10 mm, or 3/8 in, from an edge of a stud, inside or outside it.
pub spec fn is_near_edge_at(plan: Plan, x: Int) -> Bool {
  near = if plan.units is :metric { 10 } else { 6 }
  any stud in plan.studs {
    (2 * x - (2 * stud.center - stud.width)).abs() < 2 * near
      or (2 * x - (2 * stud.center + stud.width)).abs() < 2 * near
  }
}

// Says that an anchor would have 10 mm, or 3/8 in, with no wood on each side.
pub spec fn is_hollow_at(plan: Plan, x: Int) -> Bool {
  room = if plan.units is :metric { 10 } else { 6 }
  every stud in plan.studs {
    2 * (x + room) <= 2 * stud.center - stud.width or 2 * (x - room) >= 2 * stud.center + stud.width
  }
}
