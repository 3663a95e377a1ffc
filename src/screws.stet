// Places the screws that hold a cleat's bar to the wall.
part screw_terms, proofs/screws

import ./frame { Bar, Cleat }
import ./geometry { Point }
import ./plan { Area, Picture, Plan, Stud }
import ./runs { Run, are_apart, first_within, is_in, last_within, uncovered }
import ./units { Length, Units, ticks_per_inch }
import ./wall_terms { is_clear_of, is_hollow_at, is_near_edge_at, is_safe_at, is_wood_at }

pub type Side = left | right

// A side that has no usable spot, and the name of a no-drill area that's in the way, if one is.
pub data NoSpot { side: Side, area: Text? }

// The screws go from left to right.
pub type Fixing = screws(List<Point>) | blocked(NoSpot)

// How far a screw stays from the bar's ends, and how far from the center each side begins.
table margin(units: Units) -> Length {
  :metric   => 20
  :imperial => ticks_per_inch * 3 / 4
}

// A run of wood whose ends are this far apart takes a screw at each of them.
table wide_run(units: Units) -> Length {
  :metric   => 100
  :imperial => 4 * ticks_per_inch
}

pub fn fixing(plan: Plan, bar: Bar) -> Fixing {
  claim (result is :screws(_)) == has_screws(plan, bar)
  claim if result is :blocked(reason) { is_true_of(plan, bar, reason) }

  claim if result is :screws(holes) { are_screws_of(plan, bar, holes) }

  // They're level, on both sides, away from the ends and safe to drill.
  claim if result is :screws(holes) {
    holes.size >= 2
      and is_on_side(plan.units, bar, :left, holes[0].x)
      and is_on_side(plan.units, bar, :right, holes[holes.size - 1].x)
      and every hole in holes { hole.y == bar.screws_up and is_usable(plan, bar, hole.x) }
  }

  strip = Strip.new(plan, bar.screws_up, spots(plan.units, bar))
  left = strip.outer_screw(plan, bar, :left) else return :blocked(no_spot(plan, bar, :left))
  right = strip.outer_screw(plan, bar, :right) else return :blocked(no_spot(plan, bar, :right))
  between = strip.stud_screws(plan, bar).filter(x => left < x < right)
  across = [left] + between + [right]
  prove every x: Int { across.has(x) == is_screw(plan, bar, x) }
  prove every x in across { is_usable(plan, bar, x) }
  prove every i in 1..across.size { across[i - 1] < across[i] }
  :screws(across.map(x => Point { x, y: bar.screws_up }))
}

fn no_spot(plan: Plan, bar: Bar, side: Side) -> NoSpot {
  claim if not has_spot(plan, bar, side) and (side is :left or has_spot(plan, bar, :left)) {
    is_true_of(plan, bar, result)
  }

  on_side = side_spots(plan.units, bar, side)
  area = plan.areas.first_where(area => {
    rect = area.no_drill()
    rect.bottom <= bar.screws_up <= rect.top
      and max(rect.left, on_side.first) <= min(rect.right, on_side.last)
  })

  prove if area is some(found) {
    x = max(found.left - found.clearance, on_side.first)
    is_on_side(plan.units, bar, side, x) and not is_clear_of(found, x, bar.screws_up)
  }

  NoSpot { side, area: area?.name }
}

// The least of `shifts` that leaves the bar with screws that all meet studs, to the left on a tie.
pub fn least_shift(plan: Plan, bar: Bar, shifts: Run) -> Int? {
  claim if result is some(x) { shifts.has(x) and is_held(plan, bar.shifted(x)) }
  claim every x in shifts.first..=shifts.last {
    if is_held(plan, bar.shifted(x)) {
      result is some(least) and (least.abs() < x.abs() or least == x or least == -x.abs())
    }
  }

  swept = Run { first: bar.left + shifts.first, last: bar.right + shifts.last }
  strip = Strip.new(plan, bar.screws_up, swept)
  for distance in 0..=max(-shifts.first, shifts.last) {
    if shifts.has(-distance) and strip.holds(plan, bar.shifted(-distance)) { return -distance }
    if shifts.has(distance) and strip.holds(plan, bar.shifted(distance)) { return distance }
  }

  none
}

// The shortest cleat that's longer than this one, fits the frame, and has screws that all meet
// studs. One that's longer still needn't have, so each length is tried.
pub fn shortest_longer(plan: Plan, picture: Picture, cleat: Cleat) -> Int? {
  claim if result is some(length) {
    cleat.length < length <= picture.frame.width
      and is_held(plan, picture.frame.bar(Cleat { ..cleat, length }, picture.left, picture.bottom))
  }

  claim every length in cleat.length + 1..=picture.frame.width {
    if is_held(plan, picture.frame.bar(Cleat { ..cleat, length }, picture.left, picture.bottom)) {
      result is some(shortest) and shortest <= length
    }
  }

  Picture { frame, left, bottom, .. } = picture
  behind = Run { first: left, last: left + frame.width }
  strip = Strip.new(plan, frame.bar(cleat, left, bottom).screws_up, behind)
  for length in cleat.length + 1..=frame.width {
    if strip.holds(plan, frame.bar(Cleat { ..cleat, length }, left, bottom)) { return length }
  }

  none
}

// The spots that are far enough from the bar's ends.
fn spots(units: Units, bar: Bar) -> Run {
  Run { first: bar.left + margin(units), last: bar.right - margin(units) }
}

fn side_spots(units: Units, bar: Bar, side: Side) -> Run {
  match side {
    :left => Run { ..spots(units, bar), last: bar.center - margin(units) }
    :right => Run { ..spots(units, bar), first: bar.center + margin(units) }
  }
}

// The first and last screws in a run of wood, which are the same if it takes only one.
fn screws_in(units: Units, wood: Run) -> Run {
  if wood.last - wood.first >= wide_run(units) { return wood }
  middle = (wood.first + wood.last).floor_div(2)
  Run { first: middle, last: middle }
}

// Part of a level line across the wall: its spots that may be drilled and aren't at a stud's edge,
// and those of them that meet studs.
type Strip { usable: List<Run>, wood: List<Run> }

fn Strip.new(plan: Plan, y: Int, within: Run) -> Strip {
  claim describes(result, plan, y, within.first, within.last)
  claim every x: Int {
    if is_in(result.wood, x) { within.has(x) }
  }

  studs = plan.studs.filter(stud => {
    near = around(stud, stud.outer_reach(plan.units))
    near.first <= within.last and within.first <= near.last
  })

  reaches = studs.map(stud => around(stud, stud.reach(plan.units)))
  plaster = uncovered(within, studs.map(stud => around(stud, stud.outer_reach(plan.units))))
  prove every x in within.first..=within.last { is_in(reaches, x) == is_wood_at(plan, x) }
  prove every x in within.first..=within.last { is_in(plaster, x) == is_hollow_at(plan, x) }
  prove every x: Int {
    is_wood_at(plan, x) or is_near_edge_at(plan, x) != is_hollow_at(plan, x)
  }

  edges = uncovered(within, plaster + reaches)
  forbidden = forbidden_runs(plan, y, within)
  Strip {
    usable: uncovered(within, edges + forbidden),
    wood: uncovered(within, uncovered(within, reaches) + forbidden),
  }
}

fn around(stud: Stud, distance: Int) -> Run {
  Run { first: stud.center - distance, last: stud.center + distance }
}

// The spots at this height that are in a no-drill area or off the wall.
fn forbidden_runs(plan: Plan, y: Int, within: Run) -> List<Run> {
  claim every x in within.first..=within.last { is_in(result, x) == not is_safe_at(plan, x, y) }

  if not (0 < y < plan.wall.height) { return [within] }
  off_wall = uncovered(within, [Run { first: 1, last: plan.wall.width - 1 }])
  off_wall + plan.areas.filter_map(area => {
    rect = area.no_drill()
    if rect.bottom <= y <= rect.top { Run { first: rect.left, last: rect.right } } else { none }
  })
}

// The screw that's furthest out on this side, which is none if it has no usable spot.
fn Strip.outer_screw(self, plan: Plan, bar: Bar, side: Side) -> Int? {
  proved require describes_bar(self, plan, bar)

  claim (result is not none) == has_spot(plan, bar, side)
  claim if result is some(x) {
    is_on_side(plan.units, bar, side, x)
      and is_usable(plan, bar, x)
      and (is_stud_screw(plan, bar, x) or is_side_screw(plan, bar, side, x))
      and every other: Int {
        not (is_stud_screw(plan, bar, other) and is_further_out(side, other, x))
      }
  }

  on_side = side_spots(plan.units, bar, side)
  proof stud_screws_are_in_wood(plan, bar)
  if @outer_stud_screw(plan, bar, side) is some(x) and on_side.has(x) { return x }
  match side {
    :left => first_within(@usable, on_side)?.first
    :right => last_within(@usable, on_side)?.last
  }
}

// Of the screws that the runs of wood take, the one that's furthest toward this side.
fn Strip.outer_stud_screw(self, plan: Plan, bar: Bar, side: Side) -> Int? {
  proved require describes_bar(self, plan, bar)

  claim if result is some(x) { is_stud_screw(plan, bar, x) }
  claim every other: Int {
    if is_stud_screw(plan, bar, other) { result is some(x) and not is_further_out(side, other, x) }
  }

  on_bar = spots(plan.units, bar)
  run = try if side is :left { first_within(@wood, on_bar) } else { last_within(@wood, on_bar) }
  proof screws_of_run(plan, bar, run.first, run.last)
  Run { first, last } = screws_in(plan.units, run)
  if side is :left { first } else { last }
}

// The screws that the runs of wood take, from left to right. The strip mustn't go past the bar's
// spots.
fn Strip.stud_screws(self, plan: Plan, bar: Bar) -> List<Int> {
  proved require describes_bar(self, plan, bar)
  proved require every x: Int {
    if is_in(@wood, x) { is_on_bar(plan.units, bar, x) }
  }

  claim every x: Int { result.has(x) == is_stud_screw(plan, bar, x) }
  claim every j in 0..result.size {
    every i in 0..j { result[i] < result[j] }
  }

  proof stud_screws_are_in_wood(plan, bar)
  var across = List<Int>()
  for at, run in @wood {
    invariant every x in across {
      is_stud_screw(plan, bar, x) and at > 0 and x <= @wood[at - 1].last
    }

    invariant every i in 0..at {
      every x in @wood[i].first..=@wood[i].last {
        if is_stud_screw(plan, bar, x) { across.has(x) }
      }
    }

    proof screws_of_run(plan, bar, run.first, run.last)
    Run { first, last } = screws_in(plan.units, run)
    across.push(first)
    if last != first { across.push(last) }
  }

  across
}

// Whether the bar has screws, and they all meet studs. Any between the outer two always do.
fn Strip.holds(self, plan: Plan, bar: Bar) -> Bool {
  proved require describes_bar(self, plan, bar)

  claim result == is_held(plan, bar)

  left = @outer_screw(plan, bar, :left) else return false
  right = @outer_screw(plan, bar, :right) else return false
  @has_wood_at(left) and @has_wood_at(right)
}

fn Strip.has_wood_at(self, x: Int) -> Bool {
  proved require are_apart(@wood)

  claim result == is_in(@wood, x)

  first_within(@wood, Run { first: x, last: x }) is not none
}
