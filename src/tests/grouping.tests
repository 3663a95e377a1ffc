// Rows and columns: making one, moving it, and editing one of its members.
import ../plan { Alignment, Group, Picture, Plan, Spacing }
import ../test_helpers/keys { back_tab, delete, left, right, up }
import ../test_helpers/samples {
  one_sawtooth, sawtooth_centered, two_pictures, wall_with_ten_studs,
}
import ../test_helpers/session { Run, after }
import ../units { Length }

// Its frames are centered 700, 1200 and 1700 across.
fn sawtooth_row(alignment: Alignment, bottom: Length = 1250) -> Plan {
  group = Group { id: 1, spacing: Spacing { direction: :row, gap: 100, alignment } }
  wall_with_ten_studs(List.filled_by(3, at => Picture {
    ..sawtooth_centered(700 + 500 * at, number: u32(at + 1)),
    bottom,
    group,
  }))
}

// Its left edges are 1000 across.
fn sawtooth_column() -> Plan {
  group = Group { id: 1, spacing: Spacing { direction: :column, gap: 100, alignment: :low_edges } }
  wall_with_ten_studs(List.filled_by(2, at => Picture {
    ..sawtooth_centered(1200, number: u32(at + 1)),
    bottom: 1250 - 400 * at,
    group,
  }))
}

// #1 and #2 are one row, and #3 and #4 are another.
fn two_rows() -> Plan {
  spacing = Spacing { direction: :row, gap: 100, alignment: :centers }
  centers = [500, 1000, 2000, 2500]
  wall_with_ten_studs(List.filled_by(4, at => Picture {
    ..sawtooth_centered(centers[at], number: u32(at + 1)),
    group: Group { id: u32(1 + at / 2), spacing },
  }))
}

fn Run.hooks(self) -> List<(Int, Int)> {
  @app.plan.pictures.flat_map(picture => picture.hooks()).map(hook => (hook.x, hook.y))
}

const make_400_high = "\r\t\t400\r"

test "marked pictures become a group, which moves as one until it's ungrouped" {
  var run = after(" \t g60\r")
  expect run.corners() == [(2220, 1100), (2780, 1100)] and run.screen.contains("group of 2")
  run.press("{right}\t\t\t\t{up}")
  expect run.corners() == [(2270, 1150), (2830, 1150)]
  run.press("G{left}")
  expect run.corners() == [(2220, 1150), (2830, 1150)]
}

test "marked pictures can be grouped after Tab has gone on past the last of them" {
  run = after(" \t \tg60\r")
  expect run.corners() == [(2220, 1100), (2780, 1100)] and run.screen.contains("group of 2")
}

test "a group can be made a column, and centered on a spot" {
  run = after(" \t g60\rg\t{right}\rm1200\t1500\r")
  expect run.corners() == [(950, 1530), (950, 1070)]
}

test "a group needs two pictures, and can't be placed off the wall" {
  expect after("g").screen.contains("Mark two or more pictures")
  run = after(" \t m3500\r")
  expect run.screen.contains("would be off the wall") and run.app.plan == two_pictures()
}

test "G ungroups the marked picture's group, and not the selected one's" {
  run = after(" \t\tG", two_rows())
  expect run.app.plan.pictures.map(picture => picture.group?.id) == [none, none, 2, 2]
}

test "x and Delete remove the selected picture, and not the marked one" {
  run = after(" \t\t{each("x", delete)}", two_rows())
  expect run.app.plan.pictures.map(picture => picture.number) == [1, 2, 4]
  expect run.app.marked.is_empty() and run.hooks() == [(500, 1530), (1000, 1530), (2500, 1530)]
}

test "a group stays even when a frame in it is resized" {
  expect after(" \t g60\r\r\t700\r").corners() == [(2120, 1100), (2680, 1100)]
}

test "correcting a height in a row leaves the other hooks where they were" {
  (alignment, first) =
    each((Alignment.low_edges, 1630), (Alignment.high_edges, 1530), (Alignment.centers, 1580))
  run = after(make_400_high, sawtooth_row(alignment))
  expect run.hooks() == [(700, first), (1200, 1530), (1700, 1530)]
  expect run.app.editor is none and not run.screen.contains("moved")
}

test "a frame that's in no group keeps its center when its height is corrected" {
  expect after(make_400_high, one_sawtooth()).hooks() == [(1200, 1580)]
}

test "an edit that moves other pictures says how many, and is undone whole" {
  (keys, hooks) = each(
    ("\r\t\t400{back_tab.repeat(3)}1500\r", [(700, 1680), (1200, 1580), (1700, 1580)]),
    ("\r\t500\r", [(700, 1530), (1250, 1530), (1750, 1530)]),
  )

  var run = after(keys, sawtooth_row(:low_edges))
  expect run.hooks() == hooks and run.screen.contains("2 other pictures moved.")
  run.press("u")
  expect run.app.plan == sawtooth_row(:low_edges) and not run.screen.contains("moved")
}

test "a frame grows from its row's line, even next to the floor" {
  expect after(make_400_high, sawtooth_row(:low_edges, 20)).hooks()
    == [(700, 400), (1200, 300), (1700, 300)]
}

test "a frame that would grow off the wall from its row's line is refused" {
  plan =
    each(sawtooth_row(:low_edges, 2050), sawtooth_row(:high_edges, 99), sawtooth_row(:centers, 49))
  run = after(make_400_high, plan)
  expect run.app.plan == plan
    and run.dialog_text().contains("#1 Rossi family would be off the wall.")
}

test "correcting a width in a column leaves the other hook where it was" {
  expect after("\r\t500\r", sawtooth_column()).hooks() == [(1250, 1530), (1200, 1130)]
}

test "a column follows a center that's typed" {
  run = after("\r\t500{back_tab.repeat(3)}1300\r", sawtooth_column())
  expect run.hooks() == [(1300, 1530), (1250, 1130)]
    and run.screen.contains("1 other picture moved.")
}
