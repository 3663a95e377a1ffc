// Moves things about on the wall. A function that fails may have done part of its work, so callers
// work on a copy of the plan.
import ./geometry { Point, Rect }
import ./plan { Item, Picture, Plan, off_wall }
import ./units { Length }

// Moves the pictures at the `chosen` positions in the plan.
pub fn move_pictures(edit plan: Plan, chosen: [Size], shift: Point) {
  // They all move by the same amount, and nothing else changes.
  claim identical(plan, Plan { ..old plan, pictures: plan.pictures })
  claim plan.pictures.size == (old plan).pictures.size
  claim if succeeds {
    every i in 0..plan.pictures.size {
      if chosen.has(i) {
        has_moved((old plan).pictures[i], plan.pictures[i], shift)
      } else {
        plan.pictures[i] == (old plan).pictures[i]
      }
    }
  }

  for index in 0..plan.pictures.size {
    if chosen.has(index) { plan.pictures[index] = moved(plan.pictures[index], shift) }
  }
}

spec fn has_moved(before: Picture, after: Picture, shift: Point) -> Bool {
  after.left == before.left + shift.x
    and after.bottom == before.bottom + shift.y
    and after == Picture { ..before, left: after.left, bottom: after.bottom }
}

// A caption moves just as far as its picture does.
pub proof fn caption_travels(before: Picture, after: Picture, shift: Point) {
  require has_moved(before, after, shift)

  claim match (before.caption_outline(), after.caption_outline()) {
    (none, none) => true
    (some(was), some(now)) => now.left == was.left + shift.x
      and now.right == was.right + shift.x
      and now.bottom == was.bottom + shift.y
      and now.top == was.top + shift.y
    else => false
  }
}

fn moved(picture: Picture, shift: Point) -> Picture {
  left = Length.of(picture.left + shift.x) else fail off_wall(picture.title())
  bottom = Length.of(picture.bottom + shift.y) else fail off_wall(picture.title())
  Picture { ..picture, left, bottom }
}

// The smallest rectangle around the chosen frames.
pub fn bounds(plan: Plan, chosen: [Size]) -> Rect {
  require not chosen.is_empty()

  var around = plan.pictures[chosen[0]].outline()
  for index in chosen { around = around.joined(plan.pictures[index].outline()) }
  around
}

// Moves the pictures together, until one of them reaches an edge of the wall.
pub fn nudge_pictures(edit plan: Plan, chosen: [Size], shift: Point) {
  require not chosen.is_empty()

  move_pictures(edit plan, chosen, within_wall(plan, bounds(plan, chosen), shift))
}

// Moves one thing, as far as the edge of the wall.
pub fn nudge(edit plan: Plan, item: Item, shift: Point) {
  allowed = within_wall(plan, plan.outline(item), shift)
  match item {
    :picture(index) => move_pictures(edit plan, [index], allowed)
    :area(index) => {
      plan.areas[index].left += allowed.x
      plan.areas[index].bottom += allowed.y
    }
    :stud(index) => plan.studs[index].center += allowed.x
  }
}

// The shift that's nearest to this one and leaves `outline` on the wall.
fn within_wall(plan: Plan, outline: Rect, shift: Point) -> Point {
  Point {
    x: shift.x.clamp(-outline.left, plan.wall.width - outline.right),
    y: shift.y.clamp(-outline.bottom, plan.wall.height - outline.top),
  }
}
