// Finds how far to slide a picture so that its hooks meet studs.
import ./arranging
import ./drilling
import ./geometry { Point }
import ./plan { Plan, Stud }

// The sideways shifts from `low` to `high`, which are none if `low` is greater.
type Shifts { low: Int, high: Int }

fn Shifts.shared_with(self, other: Shifts) -> Shifts {
  Shifts { low: max(@low, other.low), high: min(@high, other.high) }
}

fn shifts_onto(stud: Stud, hole: Point) -> Shifts {
  reach = (stud.width - 1) / 2
  Shifts { low: stud.center - reach - hole.x, high: stud.center + reach - hole.x }
}

// Returns the shift to the nearest studs that can take every hook of the picture at `index`, with
// the hooks as far from the studs' edges as they can be. All of `moving` has to stay on the wall.
pub fn nearest_shift(plan: Plan, index: Size, moving: [Size]) -> Int? {
  holes = plan.pictures[index].holes()
  around = arranging.bounds(plan, moving)
  on_wall = Shifts { low: -around.left, high: plan.wall.width - around.right }
  var candidates = List<Int>()
  for first in plan.studs {
    for last in plan.studs {
      on_studs = shifts_onto(first, holes[0]).shared_with(shifts_onto(last, holes[holes.size - 1]))
      if best_of(plan, holes, on_studs, on_wall) is some(shift) { candidates.push(shift) }
    }
  }

  candidates.min_by(shift => shift.abs())
}

// The shift nearest the middle of `on_studs` that's on the wall and clear of no-drill areas.
fn best_of(plan: Plan, holes: [Point], on_studs: Shifts, on_wall: Shifts) -> Int? {
  allowed = on_studs.shared_with(on_wall)
  middle = (on_studs.low + on_studs.high).floor_div(2)
  var best: Int? = none
  for shift in allowed.low..=allowed.high {
    if best is some(found) and (found - middle).abs() <= (shift - middle).abs() { break }
    if holes.all(hole => drilling.obstacle_at(plan, Point { ..hole, x: hole.x + shift }) is none) {
      best = shift
    }
  }

  best
}
