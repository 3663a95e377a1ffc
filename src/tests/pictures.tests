// Entering, editing, finding and removing a picture, and choosing its hardware.
import ../form { Field }
import ../frame { Cleat, Hardware, Wire }
import ../geometry { Point }
import ../plan { Plan }
import ../report
import ../test_helpers/keys { back_tab, left, right, up }
import ../test_helpers/machine { press }
import ../test_helpers/samples {
  cleat_centered, picture_from_corner, sawtooth_centered, two_pictures, wall_with_switch,
  wall_with_ten_studs,
}
import ../test_helpers/session { Run, after }

// A 700 by 500 frame on a wire, whose hook is 1621 up.
fn one_wire() -> Plan {
  var picture = cleat_centered(1200, weight: 2)
  picture.frame.hardware = :wire(Wire { span: 600, length: 630 })
  (picture.frame.drop, picture.frame.hook_offset) = (150, 25)
  wall_with_ten_studs([picture])
}

fn three_sawtooths() -> Plan {
  wall_with_ten_studs(
    List.filled_by(3, at => sawtooth_centered(700 + 500 * at, number: u32(at + 1)))
  )
}

const to_hangs_by = "\r\t\t\t\t"

const each_hardware: List<Hardware> = [
  :wire(Wire { span: 320, length: 400, spread: 100 }),
  :d_rings(300),
  :sawtooth,
  :cleat(Cleat { length: 450, screws_below: 15 }),
]

const of_the_picture: List<Field> = [:name, :width, :height, :weight, :across, :up]

fn Run.texts(self) -> List<(Field, Text)> {
  editor = @app.editor else panic("a form is open")
  editor.fields()
    .filter(field => field is not :hardware)
    .map(field => (field, "{editor.form.text(field)}"))
}

fn Run.tab_to(edit self, field: Field) {
  while @session.focused_name() != field.name { @press("\t") }
}

test "a picture is entered, and its hole is shown" {
  run = after("pNguyễn family\t700\t500\t3.5\t\t450\t600\t1000\t\t25\t1350\t1450\r")
  expect run.screen.contains("#3 Nguyễn family: 700 x 500 mm, 3.5 kg, wire rises 400 mm")
  expect run.screen.contains("1350 mm across      1675 mm up")
}

test "Enter edits the selected picture, which keeps its center" {
  run = after("\r\t600\r")
  expect run.corners() == [(1950, 1200), (3000, 1000)] and run.app.plan.pictures[0].number == 1
}

test "removing a picture keeps the others' numbers, and can be undone" {
  var run = after(" x")
  expect run.screen.contains("#2 Rossi family") and run.app.marked.is_empty()
  run.press("xxxxx\t{up}")
  expect run.app.plan.items().is_empty() and run.app.selected is none
  run.press("uuuuu")
  expect run.app.plan == two_pictures() and run.app.selected == :picture(0)
}

test "a new picture takes the lowest free number, and is listed last" {
  run = after("\txpOkafor\t400\t300\t2\t{right}{right}\t20\t0\t3000\t1400\r", three_sawtooths())
  titles = report.drilling_list(run.app.plan).filter(line => line.starts_with("#"))
  expect titles.map(title => title.cut(':').0)
    == ["#1 Rossi family", "#3 Rossi family", "#2 Okafor"]
}

test "a picture is found by its number, or by part of its name" {
  var plan = two_pictures()
  (plan.pictures[0].name, plan.pictures[1].name) = ("Rossi, 1921", "Nguyễn family")
  expect after(each("/2\r", "/#2\r", "/NGUYỄN\r"), plan).app.selected == :picture(1)
  expect after("\t/1921\r", plan).app.selected == :picture(0)
  expect after("/Okafor\r", plan).screen.contains("no picture matches")
}

test "a search finds only the first match, and needs a name's exact accents" {
  var plan = three_sawtooths()
  plan.pictures[2].name = "Nguyễn family"
  expect after(each("\t/Rossi\r", "\t/Rossi\r/Rossi\r"), plan).app.selected == :picture(0)
  expect after("\t/Nguyen\r", plan).dialog_text().contains("no picture matches")
}

test "choosing D-rings drops the questions about wire" {
  var run = after("pOkafor\t700\t500\t3\t{right}")
  expect run.screen.contains("Span") and not run.screen.contains("Wire length")
  run.press("\t100\t600\t0\r")
  expect run.app.plan.pictures[2].hooks()
    == [Point { x: 1700, y: 1600 }, Point { x: 2300, y: 1600 }]
}

test "a wire's drop isn't taken for a cleat's" {
  var run = after("{to_hangs_by}{right.repeat(3)}", one_wire())
  expect run.dialog_text().contains("Drop from top (mm) Cleat length")
  run.press("\t\t600\t15\r")
  expect run.dialog_text().contains("Drop from top: type") and run.app.plan == one_wire()
  run.press("60\r")
  expect run.app.plan == wall_with_ten_studs([cleat_centered(1200, weight: 2)])
  expect run.lists("[ ] Drill 1000 mm across 1575 mm up stud, 100 mm along")
  expect run.lists("[ ] Drill 1400 mm across 1575 mm up stud, 500 mm along")
}

test "D-rings start with none of a wire's measurements" {
  expect after("{to_hangs_by}{right}", one_wire())
    .dialog_text()
    .contains("Drop from top (mm) Span (mm) Hook offset (mm) Center across (mm) 1200")
}

test "going back to a wire brings back its own drop" {
  run = after("{to_hangs_by}{right.repeat(3)}\t60{back_tab}{left.repeat(3)}\r", one_wire())
  expect run.app.editor is none and run.app.plan == one_wire()
  expect run.lists("[ ] Drill 1200 mm across 1621 mm up no stud")
}

// Each step chooses some hardware, and then types in one of the fields.
test "a measurement is only shown for the hardware that it was entered for" (
  start: u8,
  is_new: Bool,
  steps: List<(u8, u8)>,
) {
  plan = wall_with_switch([picture_from_corner(2000, 1200, each_hardware[start % 4])])
  var run = after(if is_new { "p" } else { "\r" }, plan)
  var chosen = if is_new { 0 } else { Int(start % 4) }
  var own = List.filled(4, Map.of_pairs([(Field.spread, Text("0"))]))
  own[chosen] = Map.of_pairs(run.texts())
  var common = Map.of_pairs(run.texts().filter(((field, _)) => of_the_picture.has(field)))
  for at, (hardware, pick) in steps.first_items(8) {
    run.tab_to(:hardware)
    while chosen != hardware % 4 {
      (arrow, step) = if chosen < hardware % 4 { (right, 1) } else { (left, -1) }
      run.press(arrow)
      chosen += step
    }

    texts = run.texts()
    for (field, text) in texts {
      expect text == (common.get(field) else own[chosen].get(field) else "")
    }

    (field, typed) = (texts[pick % texts.size].0, "{901 + at}")
    run.tab_to(field)
    run.press(typed)
    if common.has(field) { common[field] = typed } else { own[chosen][field] = typed }
  }
}
