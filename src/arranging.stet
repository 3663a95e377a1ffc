// Moves things about on the wall. A function that fails may have done part of its work, so callers
// work on a copy of the plan.
import ./evenness { are_even, has_whole_groups }
import ./geometry { Point, Rect }
import ./plan { Picture, Plan, Wall, is_sound, off_wall }
import ./units { Length }

// Moves the pictures at the `chosen` positions in the plan.
pub fn move_pictures(edit plan: Plan, chosen: [Size], shift: Point) {
  // They all move by the same amount, and nothing else changes.
  claim identical(plan, Plan { ..old plan, pictures: plan.pictures })
  claim plan.pictures.size == (old plan).pictures.size
  claim if succeeds {
    have_moved((old plan).pictures, plan.pictures, chosen, shift)
  }

  // A move that stays on the wall is made, and groups that move whole stay even.
  claim if can_move(old plan, chosen, shift) { succeeds }
  claim if succeeds and is_sound(old plan) and has_whole_groups((old plan).pictures, chosen) {
    are_even(plan.pictures) and is_sound(plan) == can_move(old plan, chosen, shift)
  }

  for index in 0..plan.pictures.size {
    if chosen.has(index) { plan.pictures[index] = moved(plan.pictures[index], shift) }
  }
}

// Says that the chosen frames would all be on the wall after the move.
pub spec fn can_move(plan: Plan, chosen: [Size], shift: Point) -> Bool {
  every i in 0..plan.pictures.size {
    if chosen.has(i) { has_room(plan.pictures[i], plan.wall, shift.x, shift.y) }
  }
}

spec fn has_room(picture: Picture, wall: Wall, x: Int, y: Int) -> Bool {
  0 <= picture.left + x <= wall.width - picture.frame.width
    and 0 <= picture.bottom + y <= wall.height - picture.frame.height
}

pub spec fn have_moved(before: [Picture], after: [Picture], chosen: [Size], shift: Point) -> Bool {
  after.size == before.size and every i in 0..after.size {
    if chosen.has(i) { has_moved(before[i], after[i], shift) } else { after[i] == before[i] }
  }
}

spec fn has_moved(before: Picture, after: Picture, shift: Point) -> Bool {
  after.left == before.left + shift.x
    and after.bottom == before.bottom + shift.y
    and after == Picture { ..before, left: after.left, bottom: after.bottom }
}

// A caption and its screws move just as far as its picture does.
pub proof fn caption_travels(before: Picture, after: Picture, shift: Point) {
  require has_moved(before, after, shift)

  claim match (before.caption_outline(), after.caption_outline()) {
    (none, none) => true
    (some(was), some(now)) => now.left == was.left + shift.x
      and now.right == was.right + shift.x
      and now.bottom == was.bottom + shift.y
      and now.top == was.top + shift.y
    else => false
  }

  claim {
    (was, now) = (before.caption_screws(), after.caption_screws())
    now.size == was.size and every i in 0..now.size {
      now[i].x == was[i].x + shift.x and now[i].y == was[i].y + shift.y
    }
  }
}

fn moved(picture: Picture, shift: Point) -> Picture {
  left = Length.of(picture.left + shift.x) else fail off_wall(picture.title())
  bottom = Length.of(picture.bottom + shift.y) else fail off_wall(picture.title())
  Picture { ..picture, left, bottom }
}

// The smallest rectangle around the chosen frames.
pub fn bounds(plan: Plan, chosen: [Size]) -> Rect {
  require not chosen.is_empty()

  claim every i in chosen {
    i < plan.pictures.size and result.encloses(plan.pictures[i].outline())
  }

  claim any i in chosen { plan.pictures[i].left == result.left }
  claim any i in chosen { plan.pictures[i].bottom == result.bottom }
  claim any i in chosen { plan.pictures[i].outline().right == result.right }
  claim any i in chosen { plan.pictures[i].outline().top == result.top }

  var around = plan.pictures[chosen[0]].outline()
  for index in chosen { around = around.joined(plan.pictures[index].outline()) }
  around
}

// Moves the pictures together, until one of them reaches an edge of the wall.
pub fn nudge_pictures(edit plan: Plan, chosen: [Size], shift: Point) {
  require not chosen.is_empty()

  // It's never refused, and goes the whole way if there's room.
  claim if is_sound(old plan) and has_whole_groups((old plan).pictures, chosen) {
    succeeds and is_sound(plan)
  }

  claim if can_move(old plan, chosen, shift) {
    succeeds and have_moved((old plan).pictures, plan.pictures, chosen, shift)
  }

  move_pictures(edit plan, chosen, within_wall(plan, bounds(plan, chosen), shift))
}

// Moves a no-drill area, as far as the edge of the wall.
pub fn nudge_area(edit plan: Plan, index: Size, shift: Point) {
  claim if is_sound(old plan) { is_sound(plan) }

  allowed = within_wall(plan, plan.outline(:area(index)), shift)
  plan.areas[index].left += allowed.x
  plan.areas[index].bottom += allowed.y
}

// Moves a stud sideways, as far as the corner.
pub fn nudge_stud(edit plan: Plan, index: Size, shift: Point) {
  claim if is_sound(old plan) { is_sound(plan) }

  plan.studs[index].center += within_wall(plan, plan.outline(:stud(index)), shift).x
}

// The shift that's nearest to this one and leaves `outline` on the wall.
fn within_wall(plan: Plan, outline: Rect, shift: Point) -> Point {
  Point {
    x: shift.x.clamp(-outline.left, plan.wall.width - outline.right),
    y: shift.y.clamp(-outline.bottom, plan.wall.height - outline.top),
  }
}
