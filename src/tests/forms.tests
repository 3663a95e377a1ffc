// What every form does: its hints, the lengths that it reads, and how it refuses them.
import ../plan { Plan }
import ../test_helpers/keys { back_tab, escape, right, up }
import ../test_helpers/samples { two_pictures }
import ../test_helpers/session { Run, after }

fn after_drop(typed: Str) -> Run {
  after("pRossi\t16\t12\t2\t{right}{right}\t{typed}\t0\r", Plan.new(:imperial))
}

type Columns = Int where 40 <= it <= 200
type Rows = Int where 12 <= it <= 60
type NameWords = Int where 1 <= it <= 20

// Keys that get each form refused, and the label of the field that then has the focus.
const refusals: List<(Str, Str)> = [
  ("p\r", "Name"),
  ("\r\t\t\t\t\t\t\t1\t\t\r", "Wire length"),
  ("\r{back_tab}2399\r", "Center up"),
  ("c{back_tab}{back_tab}x\r", "Slide"),
  ("c{back_tab}{right}\t75\r", "Screws from ends"),
  ("m3999\r", "Center across"),
  (" \t g4000\r", "Gap"),
  ("W2000\r", "Width"),
  ("w\r", "Center across"),
  ("s1\t\t1\r", "Repeat every"),
  ("/Okafor\r", "Number or name"),
]

test "the hints for the wall's size speak of the room, and a frame's of its edges" {
  expect after("W").dialog_text().contains("From the left corner to the right corner.")
  expect after("W\t").dialog_text().contains("From the floor to the ceiling.")
  expect after("p\t").dialog_text().contains("From outer edge to outer edge.")
}

test "a form keeps the wall's keys, and Esc drops what was typed" {
  run = after("Wq{up}{escape}")
  expect run.app.plan == two_pictures() and run.app.editor is none and not run.session.has_quit()
}

test "a bad value is explained, and gets the focus" {
  var run = after("W\t2.4\t\r")
  expect run.screen.contains("Height: type whole millimetres, such as 450.")
  run.press("2500\r")
  expect run.app.plan.wall.height == 2500
}

test "a fraction whose top isn't less than its bottom is refused, with advice" {
  run = after_drop(each("11/2", "13/8", "16/16", "1 3/2"))
  expect run.app.editor is not none and run.app.plan.pictures.is_empty()
  expect run.dialog_text().contains("A fraction's top must be less than its bottom")
  expect run.dialog_text().contains("1 1/2")
}

test "a whole number and a fraction are read apart only if they're typed apart" {
  (typed, sixteenths) = each(("1 1/2", 24), ("1-1/2", 24), ("1.5", 24), ("11/16", 11))
  expect after_drop(typed).app.plan.pictures[0].frame.drop == sixteenths
}

test "a short terminal still shows why a picture was refused" {
  var run = after("")
  run.session.resize((80, 14))
  run.press("pRossi\t700\t500\t12\t\t150\t600\t630\t\t25\t3900\r")
  expect run.screen.contains("#3 Rossi would be off the wall.")
}

test "a refused form shows the whole reason, and the field that has the focus" (
  columns: Columns,
  rows: Rows,
  name_words: NameWords,
) {
  (keys, focused) = each(refusals)
  var plan = two_pictures()
  plan.pictures[0].name = "Rossi ".repeat(name_words).trim()
  var run = after("", plan)
  run.session.resize((columns, rows))
  run.press(keys)
  reason = run.app.editor?.error else panic("the form wasn't refused")
  expect not reason.is_empty() and run.dialog_text().contains(reason)
  expect run.dialog_text().contains("{focused} ")
}

test "typing after a refusal replaces the value that was refused" {
  var run = after("s200\t\t16\r", Plan.new(:metric))
  expect run.screen.contains("it must be more than a stud's width")
  run.press("400\r")
  expect run.app.plan.studs.map(stud => Int(stud.center))
    == List.filled_by(10, at => 200 + 400 * at)
}

test "after any refusal the first thing typed replaces the field's text, unless it's corrected" {
  (keys, focused) = each(refusals)
  var run = after("{keys}{each("", "\r")}")
  refused = copy (run.app.editor else panic("the form wasn't refused"))
  field = refused.fields().first_where(field => field.label == focused) else panic("it's shown")
  was = refused.form.text(field)
  (typed, expected) = each(
    ("75", "75"),
    ("\x1b[200~7\x1b[201~5", "75"),
    ("\x7f5", "{was.first_bytes(max(was.size - 1, 0))}5"),
  )

  run.press(typed)
  expect run.app.editor is some(editor) and editor.form.text(field) == expected
}
