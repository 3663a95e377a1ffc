// Random gestures, after each of which groups are even and captions are with their pictures.
import random
import ../geometry { Point }
import ../plan { Group, Plan }
import ../test_helpers/keys { back_tab, down, escape, left, right, shift_down, up }
import ../test_helpers/samples { picture_from_corner, wall_with_switch }
import ../test_helpers/session { after }

// Each of these leaves no form open, whether or not it's refused.
const gestures: List<Str> = [
  "\t",
  back_tab,
  " ",
  " \t \t",
  up,
  down,
  left,
  right,
  shift_down,
  "]]",
  "t",
  "G",
  "x",
  "u",
  "r",
  "!",
  "g61\r{escape}",
  "g0\t{right}\t{right}\r{escape}",
  "g\t\t{right}{right}\r{escape}",
  " \t \t g35\r{escape}",
  "m400\t1100\r{escape}",
  "c\r{escape}",
  "\r\t651\t333\r{escape}",
  "pNew\t301\t451\t30\t\t90\t250\t300\t100\t20\r{escape}",
  "nPipe\t900\t2400\t2000\t1200\r{escape}",
  "W3600\r{escape}",
]

// The gaps between a group's frames.
fn gaps_in(plan: Plan, group: Group) -> List<Int> {
  spans = plan.pictures
    .filter(picture => picture.group == group)
    .map(picture => {
      match group.spacing.direction {
        :row => (Int(picture.left), picture.left + picture.frame.width)
        :column => (Int(picture.bottom), picture.bottom + picture.frame.height)
      }
    })
    .sorted()

  List.filled_by(spans.size - 1, at => spans[at + 1].0 - spans[at].1)
}

// Twice each frame's edge or center that should line up with the rest of its group.
fn lines_in(plan: Plan, group: Group) -> List<Int> {
  plan.pictures.filter(picture => picture.group == group).map(picture => {
    (low, size) = match group.spacing.direction {
      :row => (Int(picture.bottom), Int(picture.frame.height))
      :column => (Int(picture.left), Int(picture.frame.width))
    }

    match group.spacing.alignment {
      :centers => 2 * low + size
      :low_edges => 2 * low
      :high_edges => 2 * (low + size)
    }
  })
}

fn expect_even_groups(plan: Plan) {
  for group in plan.pictures.filter_map(picture => picture.group) {
    gaps = gaps_in(plan, group)
    expect not gaps.is_empty() and gaps.all(gap => gap == group.spacing.gap)
    lines = lines_in(plan, group).sorted()
    expect lines[lines.size - 1] - lines[0] <= 1
  }
}

// A frame that has kept its size and its caption has that caption, and any screws, in the same
// place beside it.
fn expect_captions_to_travel(before: Plan, now: Plan) {
  for was in before.pictures {
    picture = now.pictures.first_where(picture => picture.number == was.number) else continue
    from = was.caption_outline() else continue
    expect picture.caption == was.caption
    if picture.frame == was.frame and picture.caption_outline() is some(to) {
      expect to.left - from.left == picture.left - was.left
      expect to.bottom - from.bottom == picture.bottom - was.bottom
      expect picture.caption_screws() == was.caption_screws().map(screw => {
        Point { x: screw.x + picture.left - was.left, y: screw.y + picture.bottom - was.bottom }
      })
    }
  }
}

fn edit_at_random(choices: [u8]) {
  start = wall_with_switch(
    List.filled_by(4, at => picture_from_corner(at * 900, 900 + at * 70, number: u32(at + 1)))
  )
  var run = after("c{back_tab}{right}\t15\r \tc\r g\r", start)
  expect run.app.plan.pictures.map(picture => picture.caption_screws().size) == [2, 0, 0, 0]
  for choice in choices {
    (before, gesture) = (copy run.app.plan, gestures[choice % gestures.size])
    run.press(gesture.trim_suffix(escape))

    // The plan's check would hide a bad layout by refusing it, so that mustn't happen either.
    expect not run.screen.contains("evenly spaced") and not run.screen.contains("have the number")
    if gesture.ends_with(escape) { run.press(escape) }

    plan = run.app.plan
    expect plan.check() succeeds
    expect Set.of(plan.pictures.map(picture => picture.number)).size == plan.pictures.size
    expect_even_groups(plan)
    if gesture != "u" { expect_captions_to_travel(before, plan) }
  }

  while not run.screen.contains("nothing to undo") { run.press("u") }
  expect run.app.plan == start
}

test "whatever is done, groups stay even and on the wall, and it can all be undone" (
  choices: List<u8>,
) {
  edit_at_random(choices.first_items(40))
}

// Generated lists are mostly short, and a large group takes several gestures to build.
test "groups stay even in long sessions too" {
  var rng = random.new(u64(each(0..20)))
  edit_at_random(List.filled_by(60, _ => u8(rng.below(gestures.size))))
}
