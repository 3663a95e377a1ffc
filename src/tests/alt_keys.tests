// Alt keys as a terminal sends them, which mustn't be taken for Esc and a command.
import json
import server/scenarios { HostProcess, read_file }
import ../test_helpers/keys { escape }
import ../test_helpers/machine { open_screen, press, saved_corner, screen, with_file, with_plan }
import ../test_helpers/samples { one_sawtooth, row_of_three, sawtooth_centered, wall_with_switch }

// What a terminal sends for each key but Esc, without Alt.
fn key_codes() -> List<Text> {
  ascii = List.filled_by(128, code => "{Char(u8(code))}").filter(code => code != escape)
  named = "[A [B [C [D [F [H [Z [2~ [3~ [5~ [6~ [15~ [24~ [1;2A [1;5D OA OD OP OQ"
  ascii + ["é"] + named.words().map(code => "{escape}{code}")
}

// Most terminals send Alt as an Esc before the key, and some as a number inside it.
fn alt_codes() -> List<Text> {
  inside = "[1;3A [1;3B [1;3C [1;3D [1;4D [1;3F [3;3~ [6;3~ [13;3u [27;3u"
  key_codes().map(code => "{escape}{code}") + inside.words().map(code => "{escape}{code}")
}

// Types one key, and pauses as a person would.
fn tap(process: HostProcess, code: Str) {
  process.type_text(code)
  expect process.wait_for_exit(100ms) is none
}

test "Alt-Backspace in a name doesn't lose the picture" with scenarios {
  with_plan(one_sawtooth(), () => {
    process = open_screen("wall.json")
    press(process, "\r{escape}\x7fMax Marquez\r", "#1 Rossi Max Marquez: 400 x 300 mm")
    expect process.wait_for_exit(1s) is none and saved_corner() == (1000, 1250)
  })
}

test "Alt-B and Alt-Left leave a form open, and Esc by itself cancels it" with scenarios {
  with_plan(one_sawtooth(), () => {
    process = open_screen("wall.json")
    press(process, "\rMarquez{escape}{each("b", "{escape}[D")}Max ", "Max Marquez")
    expect screen(process).contains("Esc cancel")
    process.type_text(escape)
    expect process.wait_for_exit(1s) is none and not screen(process).contains("Esc cancel")
    expect read_file("wall.json") == json.encode(one_sawtooth())
  })
}

test "on the wall, Alt-X and Alt-Q do nothing" with scenarios {
  with_plan(one_sawtooth(), () => {
    process = open_screen("wall.json")
    process.type_text("{escape}{each("x", "q")}")
    expect process.wait_for_exit(1s) is none
      and read_file("wall.json") == json.encode(one_sawtooth())
  })
}

test "outside a field's text, no Alt key does anything" with scenarios {
  plan = json.encode(
    wall_with_switch(
      List.filled_by(7, at => sawtooth_centered(500 + 500 * at, number: u32(at + 1)))
    )
  )
  with_file(plan, () => {
    process = open_screen("wall.json")
    tap(process, each(" ", "l\x1b[B", "?", "\r\t\t\t\t"))
    shown = screen(process)
    for code in alt_codes() {
      tap(process, code)
      expect screen(process) == shown
    }

    expect read_file("wall.json") == plan
  })
}

test "without Enter or Esc a form stays open, and nothing that's typed runs as a command" (
  form: u8,
  choices: List<u16>,
) with scenarios {
  forms = ["\r", "p", "c", "m", "g", "s", "w", "n", "W", "/"]

  // Ctrl-C ends the program, and Ctrl-Z stops it.
  codes = alt_codes() + key_codes().filter(code => not ["\r", "\x03", "\x1a"].has(code))
  plan = json.encode(row_of_three())
  with_file(plan, () => {
    process = open_screen("wall.json")
    tap(process, forms[form % forms.size])
    for choice in choices.first_items(30) {
      tap(process, codes[choice % codes.size])
      expect screen(process).contains("Esc cancel")
    }

    process.type_text("\x03")
    expect process.wait_for_exit(1s) == 130 and read_file("wall.json") == plan
  })
}
