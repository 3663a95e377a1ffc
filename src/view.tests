// A Session runs the view with no terminal.
import random
import ./plan { Alignment, Group, Picture, Spacing }
import ./test_helpers/keys { back_tab, down, escape, left, right, shift_down, up }
import ./test_helpers/samples {
  one_sawtooth, picture_from_corner, sawtooth_centered, two_pictures, wall_with_switch,
  wall_with_ten_studs,
}
import ./test_helpers/session { Run, after }
import ./units { Length }

test "the screen shows the wall, and the holes of the selected picture" {
  screen = after("").screen
  expect screen.contains("Wall 4000 x 2400 mm") and screen.contains("2 pictures")
  expect screen.contains("2250 mm across      1570 mm up")
}

test "Tab goes through the pictures, the areas and the studs, and round again" {
  expect after("\t").screen.contains("#2 Rossi family")
  expect after("\t\t").screen.contains("Centered 250 mm across and 1150 mm up")
  expect after(back_tab).screen.contains("Centered 1400 mm across")
  expect after("\t".repeat(5)).app.selected == :picture(0)
}

test "zoom stops at both ends" {
  expect after("--+").screen.contains("zoom x2") and after("+".repeat(9)).app.zoom == 5
}

fn header_of(plan: Plan, keys: Str) -> Text { after(keys, plan).screen.lines()[0] }

test "at 80 columns the header shows the zoom, and cuts nothing short" {
  var plan = wall_with_switch(List.filled_by(12, at => {
    picture_from_corner(at * 500, 1200, weight: 20, number: u32(at + 1))
  }))

  (plan.wall.width, plan.studs) = (12_000, [])
  grouped = "{" \t".repeat(12)}g\r+++++"
  expect header_of(plan, "+")
    == " Wall 12000 x 2400 mm  12 pictures  12 flagged  step 50 mm  zoom x2"
  expect header_of(plan, "{grouped}]")
    == " Wall 12000 x 2400 mm 12 pictures 12 flagged step 250 mm group of 12 zoom x32"

  (plan.units, plan.wall.width, plan.wall.height) = (:imperial, 12_015, 2415)
  expect header_of(plan, "{grouped}[[")
    == " 12 pictures 12 flagged step 1/16 in group of 12 zoom x32"
}

test "a screen of any size can be drawn" (columns: u8, rows: u8) {
  var run = after("")
  run.session.resize((Int(columns), Int(rows)))
  run.press("\t")
}

test "marked pictures become a group, which moves as one until it's ungrouped" {
  var run = after(" \t g60\r")
  expect run.corners() == [(2220, 1100), (2780, 1100)] and run.screen.contains("group of 2")
  run.press("{right}\t\t\t\t{up}")
  expect run.corners() == [(2270, 1150), (2830, 1150)]
  run.press("G{left}")
  expect run.corners() == [(2220, 1150), (2830, 1150)]
}

test "marked pictures can be grouped after Tab has gone on past the last of them" {
  run = after(" \t \tg60\r")
  expect run.corners() == [(2220, 1100), (2780, 1100)] and run.screen.contains("group of 2")
}

test "a group can be made a column, and centered on a spot" {
  run = after(" \t g60\rg\t{right}\rm1200\t1500\r")
  expect run.corners() == [(950, 1530), (950, 1070)]
}

test "a group needs two pictures, and can't be placed off the wall" {
  expect after("g").screen.contains("Mark two or more pictures")
  run = after(" \t m3500\r")
  expect run.screen.contains("would be off the wall") and run.app.plan == two_pictures()
}

test "a group stays even when a frame in it is resized" {
  expect after(" \t g60\r\r\t700\r").corners() == [(2120, 1100), (2680, 1100)]
}

// Its frames are centered 700, 1200 and 1700 across.
fn sawtooth_row(alignment: Alignment, bottom: Length = 1250) -> Plan {
  group = Group { id: 1, spacing: Spacing { direction: :row, gap: 100, alignment } }
  wall_with_ten_studs(List.filled_by(3, at => Picture {
    ..sawtooth_centered(700 + 500 * at, number: u32(at + 1)),
    bottom,
    group,
  }))
}

// Its left edges are 1000 across.
fn sawtooth_column() -> Plan {
  group = Group { id: 1, spacing: Spacing { direction: :column, gap: 100, alignment: :low_edges } }
  wall_with_ten_studs(List.filled_by(2, at => Picture {
    ..sawtooth_centered(1200, number: u32(at + 1)),
    bottom: 1250 - 400 * at,
    group,
  }))
}

fn Run.hooks(self) -> List<(Int, Int)> {
  @app.plan.pictures.flat_map(picture => picture.hooks()).map(hook => (hook.x, hook.y))
}

const make_400_high = "\r\t\t400\r"

test "correcting a height in a row leaves the other hooks where they were" {
  (alignment, first) =
    each((Alignment.low_edges, 1630), (Alignment.high_edges, 1530), (Alignment.centers, 1580))
  run = after(make_400_high, sawtooth_row(alignment))
  expect run.hooks() == [(700, first), (1200, 1530), (1700, 1530)]
  expect run.app.editor is none and not run.screen.contains("moved")
}

test "a frame that's in no group keeps its center when its height is corrected" {
  expect after(make_400_high, one_sawtooth()).hooks() == [(1200, 1580)]
}

test "an edit that moves other pictures says how many, and is undone whole" {
  (keys, hooks) = each(
    ("\r\t\t400{back_tab.repeat(3)}1500\r", [(700, 1680), (1200, 1580), (1700, 1580)]),
    ("\r\t500\r", [(700, 1530), (1250, 1530), (1750, 1530)]),
  )

  var run = after(keys, sawtooth_row(:low_edges))
  expect run.hooks() == hooks and run.screen.contains("2 other pictures moved.")
  run.press("u")
  expect run.app.plan == sawtooth_row(:low_edges) and not run.screen.contains("moved")
}

test "a frame grows from its row's line, even next to the floor" {
  expect after(make_400_high, sawtooth_row(:low_edges, 20)).hooks()
    == [(700, 400), (1200, 300), (1700, 300)]
}

test "a frame that would grow off the wall from its row's line is refused" {
  plan =
    each(sawtooth_row(:low_edges, 2050), sawtooth_row(:high_edges, 99), sawtooth_row(:centers, 49))
  run = after(make_400_high, plan)
  expect run.app.plan == plan
    and run.dialog_text().contains("#1 Rossi family would be off the wall.")
}

test "correcting a width in a column leaves the other hook where it was" {
  expect after("\r\t500\r", sawtooth_column()).hooks() == [(1250, 1530), (1200, 1130)]
}

test "a column follows a center that's typed" {
  run = after("\r\t500{back_tab.repeat(3)}1300\r", sawtooth_column())
  expect run.hooks() == [(1300, 1530), (1250, 1130)]
    and run.screen.contains("1 other picture moved.")
}

test "the drilling list can be read on the screen, to its end" {
  plan = wall_with_switch(
    List.filled_by(7, at => picture_from_corner(at * 500, 1500, number: u32(at + 1)))
  )
  var run = after("l", plan)
  expect run.screen.contains("DRILLING LIST") and not run.screen.contains("#7")
  run.press("\x1b[F")
  expect run.screen.contains("3250 mm across")
  run.press("{right}{escape}")
  expect run.app.page is :wall and run.app.plan == plan
}

test "the help fits a small terminal" {
  screen = after("?").screen
  for line in commands.help.lines() { expect screen.contains(line) }
}

test "the flagged pictures are counted, and ! goes round them" {
  plan = wall_with_switch([
    picture_from_corner(0, 800),
    picture_from_corner(2000, 1200),
    picture_from_corner(3000, 0, weight: 20),
  ])
  expect after("", plan).screen.contains("2 flagged")
  expect after("!", plan).app.selected == :picture(2)
  expect after("!!", plan).app.selected == :picture(0)
  expect after("!").screen.contains("No picture has a problem.")
}

// Each of these leaves no form open, whether or not it's refused.
const gestures: List<Str> = [
  "\t",
  back_tab,
  " ",
  " \t \t",
  up,
  down,
  left,
  right,
  shift_down,
  "]]",
  "t",
  "G",
  "x",
  "u",
  "r",
  "!",
  "g61\r{escape}",
  "g0\t{right}\t{right}\r{escape}",
  "g\t\t{right}{right}\r{escape}",
  " \t \t g35\r{escape}",
  "m400\t1100\r{escape}",
  "c\r{escape}",
  "\r\t651\t333\r{escape}",
  "pNew\t301\t451\t30\t\t90\t250\t300\t100\t20\r{escape}",
  "nPipe\t900\t2400\t2000\t1200\r{escape}",
  "W3600\r{escape}",
]

// The gaps between a group's frames.
fn gaps_in(plan: Plan, group: Group) -> List<Int> {
  spans = plan.pictures
    .filter(picture => picture.group == group)
    .map(picture => {
      match group.spacing.direction {
        :row => (Int(picture.left), picture.left + picture.frame.width)
        :column => (Int(picture.bottom), picture.bottom + picture.frame.height)
      }
    })
    .sorted()

  List.filled_by(spans.size - 1, at => spans[at + 1].0 - spans[at].1)
}

// Twice each frame's edge or center that should line up with the rest of its group.
fn lines_in(plan: Plan, group: Group) -> List<Int> {
  plan.pictures.filter(picture => picture.group == group).map(picture => {
    (low, size) = match group.spacing.direction {
      :row => (Int(picture.bottom), Int(picture.frame.height))
      :column => (Int(picture.left), Int(picture.frame.width))
    }

    match group.spacing.alignment {
      :centers => 2 * low + size
      :low_edges => 2 * low
      :high_edges => 2 * (low + size)
    }
  })
}

fn expect_even_groups(plan: Plan) {
  for group in plan.pictures.filter_map(picture => picture.group) {
    gaps = gaps_in(plan, group)
    expect not gaps.is_empty() and gaps.all(gap => gap == group.spacing.gap)
    lines = lines_in(plan, group).sorted()
    expect lines[lines.size - 1] - lines[0] <= 1
  }
}

// A frame that has kept its size and its caption has that caption, and any screws, in the same
// place beside it.
fn expect_captions_to_travel(before: Plan, now: Plan) {
  for was in before.pictures {
    picture = now.pictures.first_where(picture => picture.number == was.number) else continue
    from = was.caption_outline() else continue
    expect picture.caption == was.caption
    if picture.frame == was.frame and picture.caption_outline() is some(to) {
      expect to.left - from.left == picture.left - was.left
      expect to.bottom - from.bottom == picture.bottom - was.bottom
      expect picture.caption_screws() == was.caption_screws().map(screw => {
        Point { x: screw.x + picture.left - was.left, y: screw.y + picture.bottom - was.bottom }
      })
    }
  }
}

fn edit_at_random(choices: [u8]) {
  start = wall_with_switch(
    List.filled_by(4, at => picture_from_corner(at * 900, 900 + at * 70, number: u32(at + 1)))
  )
  var run = after("c{back_tab}{right}\t15\r \tc\r g\r", start)
  expect run.app.plan.pictures.map(picture => picture.caption_screws().size) == [2, 0, 0, 0]
  for choice in choices {
    (before, gesture) = (copy run.app.plan, gestures[choice % gestures.size])
    run.press(gesture.trim_suffix(escape))

    // The plan's check would hide a bad layout by refusing it, so that mustn't happen either.
    expect not run.screen.contains("evenly spaced") and not run.screen.contains("have the number")
    if gesture.ends_with(escape) { run.press(escape) }

    plan = run.app.plan
    expect plan.check() succeeds
    expect Set.of(plan.pictures.map(picture => picture.number)).size == plan.pictures.size
    expect_even_groups(plan)
    if gesture != "u" { expect_captions_to_travel(before, plan) }
  }

  while not run.screen.contains("nothing to undo") { run.press("u") }
  expect run.app.plan == start
}

test "whatever is done, groups stay even and on the wall, and it can all be undone" (
  choices: List<u8>,
) {
  edit_at_random(choices.first_items(40))
}

// Generated lists are mostly short, and a large group takes several gestures to build.
test "groups stay even in long sessions too" {
  var rng = random.new(u64(each(0..20)))
  edit_at_random(List.filled_by(60, _ => u8(rng.below(gestures.size))))
}
