// Decides what each hole meets, and whether each picture may be hung where it's drawn. Every hole
// that the installer is told to drill comes from `hanging` or `caption_holes`.
import ./caption { is_screwed_at }
import ./frame { hangs_at }
import ./geometry { Point }
import ./plan { Picture, Plan }
import ./screws { NoSpot, are_screws_of, has_screws, is_held, is_on_bar, is_on_side, is_true_of }
import ./wall_terms { is_clear_of, is_hollow_at, is_in_wood, is_safe }

// What a hole goes into.
pub type Material = stud | stud_edge | no_stud

// Why a hole may not be drilled.
pub type Obstacle = edge_of_wall | area(name: Text)

// Why a frame has no holes.
pub type Blockage = hook(Obstacle) | no_spot(NoSpot)

pub data Hanging {
  // If one hole is blocked, there are none, since a frame can't hang on half of its hooks.
  holes: List<Point>,
  blockage: Blockage?,
  needs_studs: Bool,
}

pub fn hanging(plan: Plan, picture: Picture) -> Hanging {
  // No hole is in a no-drill area or off the wall.
  claim every hole in result.holes { is_safe(plan, hole) }

  // A picture is held back only if it has to be, and then there's a reason to give.
  claim (result.blockage is none) == can_be_drilled(plan, picture)
  claim result.holes.is_empty() == (result.blockage is not none)

  // The reason is true of one of its hooks, or of that side of its cleat.
  claim if result.blockage is some(blockage) {
    match picture.bar() {
      some(bar) => blockage is :no_spot(reason) and is_true_of(plan, bar, reason)
      none => blockage is :hook(obstacle)
        and any hole in picture.hooks() { is_in_the_way(plan, obstacle, hole) }
    }
  }

  // The holes put the top edge at its drawn height.
  claim result.holes.is_empty() or match picture.bar() {
    some(bar) => are_screws_of(plan, bar, result.holes)
    none => hangs_at(picture.frame, picture.left, picture.outline().top, result.holes)
  }

  // A cleat's screws are level, on both sides of the frame's center and away from the bar's ends.
  claim if picture.bar() is some(bar) and not result.holes.is_empty() {
    is_on_side(plan.units, bar, :left, result.holes[0].x)
      and is_on_side(plan.units, bar, :right, result.holes[result.holes.size - 1].x)
      and every hole in result.holes {
        hole.y == bar.screws_up and is_on_bar(plan.units, bar, hole.x)
      }
  }

  // Each of a cleat's screws is well into a stud, or well clear of them all.
  claim if picture.bar() is not none {
    every hole in result.holes { is_in_wood(plan, hole) or is_hollow_at(plan, hole.x) }
  }

  // A heavy frame is flagged unless its hooks or screws meet studs, and no other frame is.
  claim result.needs_studs
    == (picture.frame.weight > plan.wall.weight_limit and not is_borne_by_studs(plan, picture))

  // Nothing heavy is left on plaster without a flag.
  claim if picture.frame.weight > plan.wall.weight_limit and not result.needs_studs {
    every hole in result.holes { is_in_wood(plan, hole) }
  }

  Wanted { holes, blockage } = wanted(plan, picture)
  needs_studs = is_heavy(plan, picture) and not are_in_studs(plan, holes)
  Hanging { holes: if blockage is none { holes } else { [] }, blockage, needs_studs }
}

// The holes that a frame's hardware calls for, and any reason that they may not be drilled. A cleat
// that has no spot for a screw calls for none.
type Wanted { holes: List<Point>, blockage: Blockage? }

fn wanted(plan: Plan, picture: Picture) -> Wanted {
  claim (result.blockage is none) == can_be_drilled(plan, picture)
  claim is_borne_by_studs(plan, picture)
    == (result.holes.size > 0 and every hole in result.holes { is_in_wood(plan, hole) })

  if picture.bar() is some(bar) {
    return match screws.fixing(plan, bar) {
      :screws(holes) => Wanted { holes, blockage: none }
      :blocked(no_spot) => Wanted { holes: [], blockage: :no_spot(no_spot) }
    }
  }

  holes = picture.hooks()
  obstacle = first_obstacle(plan, holes) else return Wanted { holes, blockage: none }
  Wanted { holes, blockage: :hook(obstacle) }
}

// Whether there are holes, and each of them meets a stud.
fn are_in_studs(plan: Plan, holes: [Point]) -> Bool {
  claim result == (holes.size > 0 and every hole in holes { is_in_wood(plan, hole) })

  not holes.is_empty() and holes.all(hole => meets_stud(plan, hole))
}

// Where to drill for the picture's caption. These screws bear none of the frame's weight, so they
// have no part in its Hanging.
pub fn caption_holes(plan: Plan, picture: Picture) -> List<Point> {
  // No hole is in a no-drill area or off the wall.
  claim every hole in result { is_safe(plan, hole) }

  // A caption with screws is held back only if it or its frame has to be.
  claim (not result.is_empty())
    == (picture.caption?.screws_from_ends is not none
      and can_drill_for_caption(plan, picture)
      and can_be_drilled(plan, picture))

  // The holes put it level, and just where it's drawn.
  claim result.is_empty() or match (picture.caption, picture.caption_outline()) {
    (some(caption), some(place)) => is_screwed_at(caption, place, result)
    else => false
  }

  holes = picture.caption_screws()
  if holes.is_empty() or caption_obstacle(plan, picture) is not none { return [] }

  // A frame that's blocked has to move, and would leave its caption's holes behind.
  if hanging(plan, picture).blockage is none { holes } else { [] }
}

pub fn caption_obstacle(plan: Plan, picture: Picture) -> Obstacle? {
  claim (result is none) == can_drill_for_caption(plan, picture)
  claim if result is some(obstacle) {
    any hole in picture.caption_screws() { is_in_the_way(plan, obstacle, hole) }
  }

  first_obstacle(plan, picture.caption_screws())
}

fn first_obstacle(plan: Plan, holes: [Point]) -> Obstacle? {
  for hole in holes {
    if obstacle_at(plan, hole) is some(obstacle) { return obstacle }
  }

  none
}

pub fn is_heavy(plan: Plan, picture: Picture) -> Bool {
  picture.frame.weight > plan.wall.weight_limit
}

// Whether it can be drilled for, and each hook or screw meets a stud.
pub fn is_on_studs(plan: Plan, picture: Picture) -> Bool {
  claim result == (can_be_drilled(plan, picture) and is_borne_by_studs(plan, picture))

  Wanted { holes, blockage } = wanted(plan, picture)
  blockage is none and are_in_studs(plan, holes)
}

pub fn material_at(plan: Plan, hole: Point) -> Material {
  claim (result is :stud) == is_in_wood(plan, hole)
  claim (result is :no_stud) == is_hollow_at(plan, hole.x)

  if meets_stud(plan, hole) { return :stud }
  if plan.studs.any(stud => stud.is_near(plan.units, hole)) { :stud_edge } else { :no_stud }
}

pub fn meets_stud(plan: Plan, hole: Point) -> Bool {
  claim result == is_in_wood(plan, hole)

  plan.studs.any(stud => stud.meets(plan.units, hole))
}

pub fn obstacle_at(plan: Plan, hole: Point) -> Obstacle? {
  claim (result is none) == is_safe(plan, hole)
  claim if result is some(obstacle) { is_in_the_way(plan, obstacle, hole) }

  if not plan.wall.outline().grown(-1).has(hole) { return :edge_of_wall }
  area = try plan.areas.first_where(area => area.no_drill().has(hole))
  :area(area.name)
}

// The claims' terms, which are written from the measurements and share no helper with the code.

pub spec fn can_be_drilled(plan: Plan, picture: Picture) -> Bool {
  match picture.bar() {
    some(bar) => has_screws(plan, bar)
    none => every hole in picture.hooks() { is_safe(plan, hole) }
  }
}

pub spec fn can_drill_for_caption(plan: Plan, picture: Picture) -> Bool {
  every hole in picture.caption_screws() { is_safe(plan, hole) }
}

pub spec fn is_borne_by_studs(plan: Plan, picture: Picture) -> Bool {
  match picture.bar() {
    some(bar) => is_held(plan, bar)
    none => every hole in picture.hooks() { is_in_wood(plan, hole) }
  }
}

spec fn is_in_the_way(plan: Plan, obstacle: Obstacle, hole: Point) -> Bool {
  match obstacle {
    :edge_of_wall => not (0 < hole.x < plan.wall.width and 0 < hole.y < plan.wall.height)
    :area(name) => any area in plan.areas {
      area.name == name and not is_clear_of(area, hole.x, hole.y)
    }
  }
}
