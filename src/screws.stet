// Places the screws that hold a cleat's bar to the wall.
import ./frame { Bar, Cleat }
import ./geometry { Point }
import ./plan { Picture, Plan, Stud }
import ./runs { Run, first_within, last_within, uncovered }
import ./units { Length, Units }

pub type Side = left | right

// A side that has no usable spot, and the name of a no-drill area that's in the way, if one is.
pub data NoSpot { side: Side, area: Text? }

// The screws go from left to right.
pub type Fixing = screws(List<Point>) | blocked(NoSpot)

// How far a screw stays from the bar's ends, and how far from the center each side begins.
table margin(units: Units) -> Length {
  :metric   => 20
  :imperial => 12
}

// A run of wood whose ends are this far apart takes a screw at each of them.
table wide_run(units: Units) -> Length {
  :metric   => 100
  :imperial => 64
}

pub fn fixing(plan: Plan, bar: Bar) -> Fixing {
  strip = Strip.new(plan, bar.screws_up, spots(plan.units, bar))
  left = strip.outer_screw(bar, :left) else return :blocked(no_spot(plan, bar, :left))
  right = strip.outer_screw(bar, :right) else return :blocked(no_spot(plan, bar, :right))
  var across: List<Int> = [left]
  for run in strip.wood {
    Run { first, last } = screws_in(plan.units, run)
    if left < first < right { across.push(first) }
    if first < last and left < last < right { across.push(last) }
  }

  across.push(right)
  :screws(across.map(x => Point { x, y: bar.screws_up }))
}

fn no_spot(plan: Plan, bar: Bar, side: Side) -> NoSpot {
  on_side = side_spots(plan.units, bar, side)
  area = plan.areas.first_where(area => {
    rect = area.no_drill()
    rect.bottom <= bar.screws_up <= rect.top
      and max(rect.left, on_side.first) <= min(rect.right, on_side.last)
  })

  NoSpot { side, area: area?.name }
}

// The least of `shifts` that leaves the bar with screws that all meet studs, to the left on a tie.
pub fn least_shift(plan: Plan, bar: Bar, shifts: Run) -> Int? {
  swept = Run { first: bar.left + shifts.first, last: bar.right + shifts.last }
  strip = Strip.new(plan, bar.screws_up, swept)
  for distance in 0..=max(-shifts.first, shifts.last) {
    if shifts.has(-distance) and strip.holds(bar.shifted(-distance)) { return -distance }
    if shifts.has(distance) and strip.holds(bar.shifted(distance)) { return distance }
  }

  none
}

// The shortest cleat that's longer than this one, fits the frame, and has screws that all meet
// studs. One that's longer still needn't have, so each length is tried.
pub fn shortest_longer(plan: Plan, picture: Picture, cleat: Cleat) -> Int? {
  Picture { frame, left, bottom, .. } = picture
  behind = Run { first: left, last: left + frame.width }
  strip = Strip.new(plan, frame.bar(cleat, left, bottom).screws_up, behind)
  for length in cleat.length + 1..=frame.width {
    if strip.holds(frame.bar(Cleat { ..cleat, length }, left, bottom)) { return length }
  }

  none
}

// The spots that are far enough from the bar's ends.
fn spots(units: Units, bar: Bar) -> Run {
  Run { first: bar.left + margin(units), last: bar.right - margin(units) }
}

fn side_spots(units: Units, bar: Bar, side: Side) -> Run {
  match side {
    :left => Run { ..spots(units, bar), last: bar.center - margin(units) }
    :right => Run { ..spots(units, bar), first: bar.center + margin(units) }
  }
}

// The first and last screws in a run of wood, which are the same if it takes only one.
fn screws_in(units: Units, wood: Run) -> Run {
  if wood.last - wood.first >= wide_run(units) { return wood }
  middle = (wood.first + wood.last).floor_div(2)
  Run { first: middle, last: middle }
}

// Part of a level line across the wall: its spots that may be drilled and aren't at a stud's edge,
// and those of them that meet studs.
type Strip { units: Units, usable: List<Run>, wood: List<Run> }

fn Strip.new(plan: Plan, y: Int, within: Run) -> Strip {
  studs = plan.studs.filter(stud => {
    stud.center - stud.width <= within.last and within.first <= stud.center + stud.width
  })

  reaches = studs.map(stud => around(stud, stud.reach(plan.units)))
  plaster = uncovered(within, studs.map(stud => around(stud, (stud.width - 1) / 2)))
  edges = uncovered(within, plaster + reaches)
  forbidden = forbidden_runs(plan, y, within)
  Strip {
    units: plan.units,
    usable: uncovered(within, edges + forbidden),
    wood: uncovered(within, uncovered(within, reaches) + forbidden),
  }
}

fn around(stud: Stud, distance: Int) -> Run {
  Run { first: stud.center - distance, last: stud.center + distance }
}

// The spots at this height that are in a no-drill area or off the wall.
fn forbidden_runs(plan: Plan, y: Int, within: Run) -> List<Run> {
  if not (0 < y < plan.wall.height) { return [within] }
  off_wall = uncovered(within, [Run { first: 1, last: plan.wall.width - 1 }])
  off_wall + plan.areas.filter_map(area => {
    rect = area.no_drill()
    if rect.bottom <= y <= rect.top { Run { first: rect.left, last: rect.right } } else { none }
  })
}

// The screw that's furthest out on this side, which is none if it has no usable spot.
fn Strip.outer_screw(self, bar: Bar, side: Side) -> Int? {
  (on_bar, on_side) = (spots(@units, bar), side_spots(@units, bar, side))
  (in_wood, outermost) = match side {
    :left => (
      first_within(@wood, on_bar).map(run => screws_in(@units, run).first),
      first_within(@usable, on_side)?.first,
    )
    :right => (
      last_within(@wood, on_bar).map(run => screws_in(@units, run).last),
      last_within(@usable, on_side)?.last,
    )
  }

  if in_wood is some(x) and on_side.has(x) { x } else { outermost }
}

// Whether the bar has screws, and they all meet studs. Any between the outer two always do.
fn Strip.holds(self, bar: Bar) -> Bool { @holds_side(bar, :left) and @holds_side(bar, :right) }

fn Strip.holds_side(self, bar: Bar, side: Side) -> Bool {
  x = @outer_screw(bar, side) else return false
  first_within(@wood, Run { first: x, last: x }) is not none
}
