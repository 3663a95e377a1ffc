// A Session runs the view with no terminal.
import random
import ./form { Field }
import ./frame { Cleat, Hardware, Wire }
import ./plan { Alignment, Group, Picture, Spacing }
import ./test_helpers/keys { back_tab, down, escape, left, right, shift_down, up }
import ./test_helpers/samples {
  cleat_centered, one_sawtooth, picture_from_corner, row_of_three, sawtooth_centered, two_pictures,
  wall_with_studs, wall_with_switch, wall_with_ten_studs,
}
import ./test_helpers/session { Run, after }
import ./units { Length }

test "the screen shows the wall, and the holes of the selected picture" {
  screen = after("").screen
  expect screen.contains("Wall 4000 x 2400 mm") and screen.contains("2 pictures")
  expect screen.contains("2250 mm across      1570 mm up")
}

test "Tab goes through the pictures, the areas and the studs, and round again" {
  expect after("\t").screen.contains("#2 Rossi family")
  expect after("\t\t").screen.contains("Centered 250 mm across and 1150 mm up")
  expect after(back_tab).screen.contains("Centered 1400 mm across")
  expect after("\t".repeat(5)).app.selected == :picture(0)
}

test "zoom stops at both ends" {
  expect after("--+").screen.contains("zoom x2") and after("+".repeat(9)).app.zoom == 5
}

fn header_of(plan: Plan, keys: Str) -> Text { after(keys, plan).screen.lines()[0] }

test "at 80 columns the header shows the zoom, and cuts nothing short" {
  var plan = wall_with_switch(List.filled_by(12, at => {
    picture_from_corner(at * 500, 1200, weight: 20, number: u32(at + 1))
  }))

  (plan.wall.width, plan.studs) = (12_000, [])
  grouped = "{" \t".repeat(12)}g\r+++++"
  expect header_of(plan, "+")
    == " Wall 12000 x 2400 mm  12 pictures  12 flagged  step 50 mm  zoom x2"
  expect header_of(plan, "{grouped}]")
    == " Wall 12000 x 2400 mm 12 pictures 12 flagged step 250 mm group of 12 zoom x32"

  (plan.units, plan.wall.width, plan.wall.height) = (:imperial, 12_015, 2415)
  expect header_of(plan, "{grouped}[[")
    == " 12 pictures 12 flagged step 1/16 in group of 12 zoom x32"
}

test "a screen of any size can be drawn" (columns: u8, rows: u8) {
  var run = after("")
  run.session.resize((Int(columns), Int(rows)))
  run.press("\t")
}

test "an arrow moves the selection by a step, or with Shift by a tick" {
  run = after("{right}]{up}[[{left}{shift_down}")
  expect run.corners() == [(2040, 1449), (3000, 1000)]
  expect run.screen.contains("2290 mm across      1819 mm up") and run.screen.contains("step 10 mm")
}

test "marked pictures move together until Esc" {
  var run = after(" \t {up}")
  expect run.corners() == [(2000, 1250), (3000, 1050)] and run.screen.contains("2 marked")
  run.press(escape)
  run.press(up)
  expect run.corners() == [(2000, 1250), (3000, 1100)]
}

test "a switch moves by itself, if no picture is marked" {
  run = after("\t\t{right}")
  expect run.app.plan.areas[0].left == 250 and run.app.plan.pictures == two_pictures().pictures
}

test "a marked picture takes its group along, whatever is selected" {
  (arrow, x, y) = each((right, 50, 0), (shift_down, 0, -1))
  run = after(" {"\t".repeat(each(0..6))}{arrow}", row_of_three())
  expect run.corners() == [1000, 1600, 2200].map(start => (start + x, 1200 + y))
  expect run.app.plan.studs == row_of_three().studs and run.app.plan.areas == row_of_three().areas
}

test "the arrows move the marked pictures after Tab has gone on to a stud" {
  plan =
    wall_with_studs([(1000, 38)], [sawtooth_centered(500), sawtooth_centered(1500, 40, number: 2)])
  var run = after(" \t \t{right.repeat(10)}", plan)
  expect run.app.plan.studs[0].center == 1000
  list = report.drilling_list(run.app.plan).join("\n")
  expect list.contains("1000 mm across      1530 mm up   stud\n")
  expect list.contains(
    "meets a stud.\n  [ ] Drill             2000 mm across      1530 mm up   no stud"
  )

  run.press(escape)
  run.press(right)
  expect run.app.plan.studs[0].center == 1050
}

test "a run of moves is undone as one, and can be redone" {
  var run = after("{up}{up}\t{up}{right}u")
  expect run.corners() == [(2000, 1300), (3000, 1000)]
  run.press("uu")
  expect run.app.plan == two_pictures() and run.screen.contains("nothing to undo")
  run.press("rr")
  expect run.corners() == [(2000, 1300), (3050, 1050)]
  run.press("u{left}r")
  expect run.screen.contains("nothing to redo")
}

test "the wall can't shrink past a picture" {
  run = after("W3400\r")
  expect run.screen.contains("#2 Rossi family would be off the wall.")
  expect run.app.plan == two_pictures()
}

test "a picture is entered, and its hole is shown" {
  run = after("pNguyễn family\t700\t500\t3.5\t\t450\t600\t1000\t\t25\t1350\t1450\r")
  expect run.screen.contains("#3 Nguyễn family: 700 x 500 mm, 3.5 kg, wire rises 400 mm")
  expect run.screen.contains("1350 mm across      1675 mm up")
}

test "choosing D-rings drops the questions about wire" {
  var run = after("pOkafor\t700\t500\t3\t{right}")
  expect run.screen.contains("Span") and not run.screen.contains("Wire length")
  run.press("\t100\t600\t0\r")
  expect run.app.plan.pictures[2].hooks()
    == [Point { x: 1700, y: 1600 }, Point { x: 2300, y: 1600 }]
}

// A 700 by 500 frame on a wire, whose hook is 1621 up.
fn one_wire() -> Plan {
  var picture = cleat_centered(1200, weight: 2)
  picture.frame.hardware = :wire(Wire { span: 600, length: 630 })
  (picture.frame.drop, picture.frame.hook_offset) = (150, 25)
  wall_with_ten_studs([picture])
}

const to_hangs_by = "\r\t\t\t\t"

test "a wire's drop isn't taken for a cleat's" {
  var run = after("{to_hangs_by}{right.repeat(3)}", one_wire())
  expect run.dialog_text().contains("Drop from top (mm) Cleat length")
  run.press("\t\t600\t15\r")
  expect run.dialog_text().contains("Drop from top: type") and run.app.plan == one_wire()
  run.press("60\r")
  expect run.app.plan == wall_with_ten_studs([cleat_centered(1200, weight: 2)])
  expect run.lists("[ ] Drill 1000 mm across 1575 mm up stud, 100 mm along")
  expect run.lists("[ ] Drill 1400 mm across 1575 mm up stud, 500 mm along")
}

test "D-rings start with none of a wire's measurements" {
  expect after("{to_hangs_by}{right}", one_wire())
    .dialog_text()
    .contains("Drop from top (mm) Span (mm) Hook offset (mm) Center across (mm) 1200")
}

test "going back to a wire brings back its own drop" {
  run = after("{to_hangs_by}{right.repeat(3)}\t60{back_tab}{left.repeat(3)}\r", one_wire())
  expect run.app.editor is none and run.app.plan == one_wire()
  expect run.lists("[ ] Drill 1200 mm across 1621 mm up no stud")
}

const each_hardware: List<Hardware> = [
  :wire(Wire { span: 320, length: 400, spread: 100 }),
  :d_rings(300),
  :sawtooth,
  :cleat(Cleat { length: 450, screws_below: 15 }),
]

const of_the_picture: List<Field> = [:name, :width, :height, :weight, :across, :up]

fn Run.texts(self) -> List<(Field, Text)> {
  editor = @app.editor else panic("a form is open")
  editor.fields()
    .filter(field => field is not :hardware)
    .map(field => (field, "{editor.form.text(field)}"))
}

fn Run.tab_to(edit self, field: Field) {
  while @session.focused_name() != field.name { @press("\t") }
}

// Each step chooses some hardware, and then types in one of the fields.
test "a measurement is only shown for the hardware that it was entered for" (
  start: u8,
  is_new: Bool,
  steps: List<(u8, u8)>,
) {
  plan = wall_with_switch([picture_from_corner(2000, 1200, each_hardware[start % 4])])
  var run = after(if is_new { "p" } else { "\r" }, plan)
  var chosen = if is_new { 0 } else { Int(start % 4) }
  var own = List.filled(4, Map.of_pairs([(Field.spread, Text("0"))]))
  own[chosen] = Map.of_pairs(run.texts())
  var common = Map.of_pairs(run.texts().filter(((field, _)) => of_the_picture.has(field)))
  for at, (hardware, pick) in steps.first_items(8) {
    run.tab_to(:hardware)
    while chosen != hardware % 4 {
      (arrow, step) = if chosen < hardware % 4 { (right, 1) } else { (left, -1) }
      run.press(arrow)
      chosen += step
    }

    texts = run.texts()
    for (field, text) in texts {
      expect text == (common.get(field) else own[chosen].get(field) else "")
    }

    (field, typed) = (texts[pick % texts.size].0, "{901 + at}")
    run.tab_to(field)
    run.press(typed)
    if common.has(field) { common[field] = typed } else { own[chosen][field] = typed }
  }
}

test "Enter edits the selected picture, which keeps its center" {
  run = after("\r\t600\r")
  expect run.corners() == [(1950, 1200), (3000, 1000)] and run.app.plan.pictures[0].number == 1
}

test "removing a picture keeps the others' numbers, and can be undone" {
  var run = after(" x")
  expect run.screen.contains("#2 Rossi family") and run.app.marked.is_empty()
  run.press("xxxxx\t{up}")
  expect run.app.plan.items().is_empty() and run.app.selected is none
  run.press("uuuuu")
  expect run.app.plan == two_pictures() and run.app.selected == :picture(0)
}

test "studs are added singly, or in a run to the right corner" {
  run = after("s200\rs400\t\t1200\r", Plan.new(:metric))
  expect run.app.plan.studs.map(stud => stud.center) == [200, 400, 1600, 2800, 4000]
  expect after("s400\t\t16\r").screen.contains("it must be more than a stud's width")
  expect after("s4001\r").screen.contains("The stud at 4001 mm would be off the wall.")
}

test "a stud that's corrected can take a heavy frame's flag away" {
  var run = after("", wall_with_switch([picture_from_corner(1200, 1200, weight: 20)]))
  expect run.screen.contains("HEAVY")
  run.press("{back_tab}\r1450\r\t")
  expect run.screen.contains("1570 mm up   stud") and not run.screen.contains("HEAVY")
}

test "a pipe that's found later takes away the holes over it" {
  var run = after("nWater pipe\t20\t2400\t2250\t1200\r")
  expect run.app.selected == :area(1)
  run.press("\t\t\t")
  expect run.screen.contains("no-drill area (Water pipe)") and not run.screen.contains("[ ] Drill")
  run.press(right)
  expect not run.screen.contains("[ ] Drill")
  run.press(right)
  expect run.screen.contains("2350 mm across      1570 mm up")
}

test "a new area's clearance starts at 50 mm or 2 in, and can be changed" {
  (start, offered) = each((Plan.new(:metric), "50 mm"), (Plan.new(:imperial), "2 in"))
  keys = "{each("n", "w")}Pipe\t2\t20\t100\t50"
  expect after("{keys}\r", start).screen.contains("within {offered} of it")
  expect after("{keys}\t0\r", start).app.plan.areas[0].clearance == 0
}

test "a switch has a usual size, and can be edited" {
  run = after("w\t\t\t8\t48\r\rOutlet\r", Plan.new(:imperial))
  expect run.screen.contains("Outlet: 2 3/4 x 4 1/2 in")
  expect run.screen.contains("Centered 8 in across and 48 in up")
  expect run.app.plan.areas[0].kind is :switch
}

test "marked pictures become a group, which moves as one until it's ungrouped" {
  var run = after(" \t g60\r")
  expect run.corners() == [(2220, 1100), (2780, 1100)] and run.screen.contains("group of 2")
  run.press("{right}\t\t\t\t{up}")
  expect run.corners() == [(2270, 1150), (2830, 1150)]
  run.press("G{left}")
  expect run.corners() == [(2220, 1150), (2830, 1150)]
}

test "marked pictures can be grouped after Tab has gone on past the last of them" {
  run = after(" \t \tg60\r")
  expect run.corners() == [(2220, 1100), (2780, 1100)] and run.screen.contains("group of 2")
}

test "a group can be made a column, and centered on a spot" {
  run = after(" \t g60\rg\t{right}\rm1200\t1500\r")
  expect run.corners() == [(950, 1530), (950, 1070)]
}

test "a group needs two pictures, and can't be placed off the wall" {
  expect after("g").screen.contains("Mark two or more pictures")
  run = after(" \t m3500\r")
  expect run.screen.contains("would be off the wall") and run.app.plan == two_pictures()
}

test "a group stays even when a frame in it is resized" {
  expect after(" \t g60\r\r\t700\r").corners() == [(2120, 1100), (2680, 1100)]
}

// Its frames are centered 700, 1200 and 1700 across.
fn sawtooth_row(alignment: Alignment, bottom: Length = 1250) -> Plan {
  group = Group { id: 1, spacing: Spacing { direction: :row, gap: 100, alignment } }
  wall_with_ten_studs(List.filled_by(3, at => Picture {
    ..sawtooth_centered(700 + 500 * at, number: u32(at + 1)),
    bottom,
    group,
  }))
}

// Its left edges are 1000 across.
fn sawtooth_column() -> Plan {
  group = Group { id: 1, spacing: Spacing { direction: :column, gap: 100, alignment: :low_edges } }
  wall_with_ten_studs(List.filled_by(2, at => Picture {
    ..sawtooth_centered(1200, number: u32(at + 1)),
    bottom: 1250 - 400 * at,
    group,
  }))
}

fn Run.hooks(self) -> List<(Int, Int)> {
  @app.plan.pictures.flat_map(picture => picture.hooks()).map(hook => (hook.x, hook.y))
}

const make_400_high = "\r\t\t400\r"

test "correcting a height in a row leaves the other hooks where they were" {
  (alignment, first) =
    each((Alignment.low_edges, 1630), (Alignment.high_edges, 1530), (Alignment.centers, 1580))
  run = after(make_400_high, sawtooth_row(alignment))
  expect run.hooks() == [(700, first), (1200, 1530), (1700, 1530)]
  expect run.app.editor is none and not run.screen.contains("moved")
}

test "a frame that's in no group keeps its center when its height is corrected" {
  expect after(make_400_high, one_sawtooth()).hooks() == [(1200, 1580)]
}

test "an edit that moves other pictures says how many, and is undone whole" {
  (keys, hooks) = each(
    ("\r\t\t400{back_tab.repeat(3)}1500\r", [(700, 1680), (1200, 1580), (1700, 1580)]),
    ("\r\t500\r", [(700, 1530), (1250, 1530), (1750, 1530)]),
  )

  var run = after(keys, sawtooth_row(:low_edges))
  expect run.hooks() == hooks and run.screen.contains("2 other pictures moved.")
  run.press("u")
  expect run.app.plan == sawtooth_row(:low_edges) and not run.screen.contains("moved")
}

test "a frame grows from its row's line, even next to the floor" {
  expect after(make_400_high, sawtooth_row(:low_edges, 20)).hooks()
    == [(700, 400), (1200, 300), (1700, 300)]
}

test "a frame that would grow off the wall from its row's line is refused" {
  plan =
    each(sawtooth_row(:low_edges, 2050), sawtooth_row(:high_edges, 99), sawtooth_row(:centers, 49))
  run = after(make_400_high, plan)
  expect run.app.plan == plan
    and run.dialog_text().contains("#1 Rossi family would be off the wall.")
}

test "correcting a width in a column leaves the other hook where it was" {
  expect after("\r\t500\r", sawtooth_column()).hooks() == [(1250, 1530), (1200, 1130)]
}

test "a column follows a center that's typed" {
  run = after("\r\t500{back_tab.repeat(3)}1300\r", sawtooth_column())
  expect run.hooks() == [(1300, 1530), (1250, 1130)]
    and run.screen.contains("1 other picture moved.")
}

test "the drilling list can be read on the screen, to its end" {
  plan = wall_with_switch(
    List.filled_by(7, at => picture_from_corner(at * 500, 1500, number: u32(at + 1)))
  )
  var run = after("l", plan)
  expect run.screen.contains("DRILLING LIST") and not run.screen.contains("#7")
  run.press("\x1b[F")
  expect run.screen.contains("3250 mm across")
  run.press("{right}{escape}")
  expect run.app.page is :wall and run.app.plan == plan
}

test "the help fits a small terminal" {
  screen = after("?").screen
  for line in commands.help.lines() { expect screen.contains(line) }
}

test "a picture is found by its number, or by part of its name" {
  var plan = two_pictures()
  (plan.pictures[0].name, plan.pictures[1].name) = ("Rossi, 1921", "Nguyễn family")
  expect after(each("/2\r", "/#2\r", "/NGUYỄN\r"), plan).app.selected == :picture(1)
  expect after("\t/1921\r", plan).app.selected == :picture(0)
  expect after("/Okafor\r", plan).screen.contains("no picture matches")
}

test "the flagged pictures are counted, and ! goes round them" {
  plan = wall_with_switch([
    picture_from_corner(0, 800),
    picture_from_corner(2000, 1200),
    picture_from_corner(3000, 0, weight: 20),
  ])
  expect after("", plan).screen.contains("2 flagged")
  expect after("!", plan).app.selected == :picture(2)
  expect after("!!", plan).app.selected == :picture(0)
  expect after("!").screen.contains("No picture has a problem.")
}

// Each of these leaves no form open, whether or not it's refused.
const gestures: List<Str> = [
  "\t",
  back_tab,
  " ",
  " \t \t",
  up,
  down,
  left,
  right,
  shift_down,
  "]]",
  "t",
  "G",
  "x",
  "u",
  "r",
  "!",
  "g61\r{escape}",
  "g0\t{right}\t{right}\r{escape}",
  "g\t\t{right}{right}\r{escape}",
  " \t \t g35\r{escape}",
  "m400\t1100\r{escape}",
  "c\r{escape}",
  "\r\t651\t333\r{escape}",
  "pNew\t301\t451\t30\t\t90\t250\t300\t100\t20\r{escape}",
  "nPipe\t900\t2400\t2000\t1200\r{escape}",
  "W3600\r{escape}",
]

// The gaps between a group's frames.
fn gaps_in(plan: Plan, group: Group) -> List<Int> {
  spans = plan.pictures
    .filter(picture => picture.group == group)
    .map(picture => {
      match group.spacing.direction {
        :row => (Int(picture.left), picture.left + picture.frame.width)
        :column => (Int(picture.bottom), picture.bottom + picture.frame.height)
      }
    })
    .sorted()

  List.filled_by(spans.size - 1, at => spans[at + 1].0 - spans[at].1)
}

// Twice each frame's edge or center that should line up with the rest of its group.
fn lines_in(plan: Plan, group: Group) -> List<Int> {
  plan.pictures.filter(picture => picture.group == group).map(picture => {
    (low, size) = match group.spacing.direction {
      :row => (Int(picture.bottom), Int(picture.frame.height))
      :column => (Int(picture.left), Int(picture.frame.width))
    }

    match group.spacing.alignment {
      :centers => 2 * low + size
      :low_edges => 2 * low
      :high_edges => 2 * (low + size)
    }
  })
}

fn expect_even_groups(plan: Plan) {
  for group in plan.pictures.filter_map(picture => picture.group) {
    gaps = gaps_in(plan, group)
    expect not gaps.is_empty() and gaps.all(gap => gap == group.spacing.gap)
    lines = lines_in(plan, group).sorted()
    expect lines[lines.size - 1] - lines[0] <= 1
  }
}

// A frame that has kept its size and its caption has that caption, and any screws, in the same
// place beside it.
fn expect_captions_to_travel(before: Plan, now: Plan) {
  for was in before.pictures {
    picture = now.pictures.first_where(picture => picture.number == was.number) else continue
    from = was.caption_outline() else continue
    expect picture.caption == was.caption
    if picture.frame == was.frame and picture.caption_outline() is some(to) {
      expect to.left - from.left == picture.left - was.left
      expect to.bottom - from.bottom == picture.bottom - was.bottom
      expect picture.caption_screws() == was.caption_screws().map(screw => {
        Point { x: screw.x + picture.left - was.left, y: screw.y + picture.bottom - was.bottom }
      })
    }
  }
}

fn edit_at_random(choices: [u8]) {
  start = wall_with_switch(
    List.filled_by(4, at => picture_from_corner(at * 900, 900 + at * 70, number: u32(at + 1)))
  )
  var run = after("c{back_tab}{right}\t15\r \tc\r g\r", start)
  expect run.app.plan.pictures.map(picture => picture.caption_screws().size) == [2, 0, 0, 0]
  for choice in choices {
    (before, gesture) = (copy run.app.plan, gestures[choice % gestures.size])
    run.press(gesture.trim_suffix(escape))

    // The plan's check would hide a bad layout by refusing it, so that mustn't happen either.
    expect not run.screen.contains("evenly spaced") and not run.screen.contains("have the number")
    if gesture.ends_with(escape) { run.press(escape) }

    plan = run.app.plan
    expect plan.check() succeeds
    expect Set.of(plan.pictures.map(picture => picture.number)).size == plan.pictures.size
    expect_even_groups(plan)
    if gesture != "u" { expect_captions_to_travel(before, plan) }
  }

  while not run.screen.contains("nothing to undo") { run.press("u") }
  expect run.app.plan == start
}

test "whatever is done, groups stay even and on the wall, and it can all be undone" (
  choices: List<u8>,
) {
  edit_at_random(choices.first_items(40))
}

// Generated lists are mostly short, and a large group takes several gestures to build.
test "groups stay even in long sessions too" {
  var rng = random.new(u64(each(0..20)))
  edit_at_random(List.filled_by(60, _ => u8(rng.below(gestures.size))))
}
