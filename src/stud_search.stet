// Finds how far to slide a picture so that its hooks or screws meet studs.
import ./arranging
import ./drilling { can_be_drilled, is_borne_by_studs }
import ./geometry { Point }
import ./plan { Picture, Plan, Stud }
import ./runs { Run }
import ./screws { is_held, pictures_dont_matter }
import ./units { SignedLength, Units, max_length }
import ./wall_terms { is_in_stud, is_safe_at }

// The sideways shifts that put the hole in the stud.
fn shifts_onto(units: Units, stud: Stud, hole: Point) -> Run {
  claim every x: Int { result.has(x) == is_in_stud(units, stud, hole.x + x) }

  reach = stud.reach(units)
  Run { first: stud.center - reach - hole.x, last: stud.center + reach - hole.x }
}

// Returns the shift that puts each hook or screw of the picture at `index` in a stud. All of
// `moving` has to stay on the wall.
pub fn nearest_shift(plan: Plan, index: Size, moving: [Size]) -> Int? {
  require index < plan.pictures.size
  spec slid = plan.pictures[index]

  // The shift leaves each hook or screw in a stud and clear of no-drill areas, and the frames on
  // the wall.
  claim if result is some(x) {
    -max_length <= x <= max_length and suits(plan, slid, x) and stay_on_wall(plan, moving, x)
  }

  // It's none only if no shift would.
  claim if result is none {
    every x: SignedLength { not (suits(plan, slid, x) and stay_on_wall(plan, moving, x)) }
  }

  // For a cleat no other shift is less, or as little and to the left.
  claim if slid.bar() is not none and result is some(least) {
    every x: SignedLength {
      if suits(plan, slid, x) and stay_on_wall(plan, moving, x) {
        least.abs() < x.abs() or least == x or least == -x.abs()
      }
    }
  }

  around = arranging.bounds(plan, moving)
  on_wall = Run { first: -around.left, last: plan.wall.width - around.right }

  // The frames are on the wall just when the rectangle around them is.
  prove every x: SignedLength { on_wall.has(x) == stay_on_wall(plan, moving, x) }

  picture = plan.pictures[index]
  match picture.bar() {
    some(bar) => screws.least_shift(plan, bar, on_wall)
    none => shift_for_hooks(plan, picture.hooks(), on_wall)
  }
}

// The shift to the nearest studs that can take both hooks, or the only one, with the hooks as far
// from the studs' edges as they can be.
fn shift_for_hooks(plan: Plan, holes: [Point], on_wall: Run) -> Int? {
  proved require 1 <= holes.size <= 2

  claim if result is some(x) { on_wall.has(x) and takes_hooks(plan, holes, x) }
  claim if result is none {
    every x in on_wall.first..=on_wall.last { not takes_hooks(plan, holes, x) }
  }

  var candidates = List<Int>()
  for i, first in plan.studs {
    invariant every x in candidates { on_wall.has(x) and takes_hooks(plan, holes, x) }

    invariant if candidates.is_empty() {
      every a in 0..i {
        every last in plan.studs { is_ruled_out(plan, holes, plan.studs[a], last, on_wall) }
      }
    }

    on_first = shifts_onto(plan.units, first, holes[0])
    for last in plan.studs {
      on_studs = on_first.shared_with(shifts_onto(plan.units, last, holes[holes.size - 1]))
      if best_of(plan, holes, on_studs, on_wall) is some(shift) { candidates.push(shift) }
    }
  }

  candidates.min_by(shift => shift.abs())
}

// The shift nearest the middle of `on_studs` that's on the wall and clear of no-drill areas.
fn best_of(plan: Plan, holes: [Point], on_studs: Run, on_wall: Run) -> Int? {
  spec low = max(on_studs.first, on_wall.first)
  spec high = min(on_studs.last, on_wall.last)
  claim if result is some(x) { low <= x <= high and are_clear(plan, holes, x) }
  claim if result is none {
    every x in low..=high { not are_clear(plan, holes, x) }
  }

  allowed = on_studs.shared_with(on_wall)
  middle = (on_studs.first + on_studs.last).floor_div(2)
  var best: Int? = none
  for shift in allowed.first..=allowed.last {
    if best is some(found) and (found - middle).abs() <= (shift - middle).abs() { break }
    if holes.all(hole => drilling.obstacle_at(plan, Point { ..hole, x: hole.x + shift }) is none) {
      best = shift
    }
  }

  best
}

// A picture that's moved by a shift that suits it ends up on studs.
pub proof fn suits_once_moved(was: Plan, now: Plan, index: Size, x: SignedLength) {
  require was.units == now.units,
    was.wall == now.wall,
    was.studs == now.studs,
    was.areas == now.areas
  require index < was.pictures.size, index < now.pictures.size, suits(was, was.pictures[index], x)
  require now.pictures[index].frame == was.pictures[index].frame
  require now.pictures[index].bottom == was.pictures[index].bottom
  require now.pictures[index].left == was.pictures[index].left + x

  claim can_be_drilled(now, now.pictures[index]) and is_borne_by_studs(now, now.pictures[index])

  if was.pictures[index].bar() is some(bar) {
    prove now.pictures[index].bar() == bar.shifted(x)
    pictures_dont_matter(was, now, bar.shifted(x))
  }
}

// The claims' terms.

spec fn suits(plan: Plan, picture: Picture, x: SignedLength) -> Bool {
  match picture.bar() {
    some(bar) => is_held(plan, bar.shifted(x))
    none => takes_hooks(plan, picture.hooks(), x)
  }
}

spec fn takes_hooks(plan: Plan, holes: [Point], x: Int) -> Bool {
  are_clear(plan, holes, x) and every hole in holes {
    any stud in plan.studs { is_in_stud(plan.units, stud, hole.x + x) }
  }
}

spec fn are_clear(plan: Plan, holes: [Point], x: Int) -> Bool {
  every hole in holes { is_safe_at(plan, hole.x + x, hole.y) }
}

spec fn stay_on_wall(plan: Plan, moving: [Size], x: Int) -> Bool {
  every i in moving {
    plan.pictures.get(i) is some(picture)
      and 0 <= picture.left + x <= plan.wall.width - picture.frame.width
  }
}

// Says that no shift puts the first and last hooks in these two studs, clear of no-drill areas.
spec fn is_ruled_out(plan: Plan, holes: [Point], first: Stud, last: Stud, shifts: Run) -> Bool {
  holes.size > 0 and every x in shifts.first..=shifts.last {
    not (is_in_stud(plan.units, first, holes[0].x + x)
      and is_in_stud(plan.units, last, holes[holes.size - 1].x + x)
      and are_clear(plan, holes, x))
  }
}
