// Reads what `--list` prints for a plan of one picture, so that a test can compare all of it at
// once.
import server/scenarios { run_command }
import ../plan { Plan }
import ./list_model { unpadded }
import ./machine { with_plan }

// A flag is a line of the entry that begins with "! ", and a hole is one that begins with
// "[ ] Drill ". They're kept without those, or any padding.
pub data Listing { flags: List<Text> = [], holes: List<Text>, exit_code: Int = 0 }

pub fn listing_of(plan: Plan) -> Listing {
  var listing: Listing? = none
  with_plan(plan, () => listing = listing_of_file())
  listing else panic("the scene has run")
}

// Lists wall.json, in a scene that's under way.
pub fn listing_of_file() -> Listing {
  printed = run_command("wall.json --list")
  (top, some(rest)) = printed.stdout.cut_text("\n\n") else panic("it has no entry")
  (heading, entry) = (top.lines(), unpadded(rest.lines()))
  holes = lines_after("[ ] Drill ", entry)

  // The heading agrees with the entry, and a caption's holes come last, after its corner.
  expect heading[2] == "1 picture, {holes.size.with_noun("hole", "holes")}."
  expect top.contains("!") == (printed.exit_code == 3)
  if entry.find_where(line => line.ends_with(", caption")) is some(at) {
    expect entry[at - 1].starts_with("Caption top left") and at == entry.size - 2
  }

  Listing { flags: lines_after("! ", entry), holes, exit_code: printed.exit_code }
}

fn lines_after(prefix: Str, lines: [Text]) -> List<Text> {
  lines.filter_map(line => line.strip_prefix(prefix).map(rest => "{rest}"))
}

pub fn hole(across: Int, height: Int, remarks: Str) -> Text {
  "{across} mm across {height} mm up {remarks}"
}
