import ./test_helpers/samples {
  cleat_centered, picture_from_corner, plaque_centered, upright, wall_with_switch,
  wall_with_ten_studs,
}

fn drawn(plan: Plan, focus: Focus = Focus {}, size: (Int, Int) = (57, 17)) -> Text {
  var screen = Frame.new(size)
  draw(edit screen, plan, focus)
  screen.text()
}

fn three_pictures() -> Plan {
  wall_with_switch([
    picture_from_corner(2500, 1200),
    picture_from_corner(950, 1500, :d_rings(400), 20, number: 2),
    picture_from_corner(0, 800, number: 3),
  ])
}

test "the wall is drawn to scale" {
  expect drawn(three_pictures(), Focus { selected: :picture(0) }).lines() == [
    "      ┌─────────────────────────────────────────────────┐",
    "      │           ┆    ┆                                │",
    "      │           ┆    ┆                                │",
    " 2000 │           ┌─────┐                               │",
    "      │           ●    ●│                               │",
    "      │           │     │            ┏━━━━━┓            │",
    " 1500 │           └2────┘            ┃  ○  ┃            │",
    "      │           ┆    ┆             ┃     ┃            │",
    "      ┌──×──┐     ┆    ┆             ┗1━━━━┛            │",
    " 1000 │     │     ┆    ┆                                │",
    "      └3!───┘     ┆    ┆                                │",
    "      │           ┆    ┆                                │",
    "  500 │           ┆    ┆                                │",
    "      │           ┆    ┆                                │",
    "      │           ┆    ┆                                │",
    "    0 └─────────────────────────────────────────────────┘",
    "      ╵0          ╵1000        ╵2000       ╵3000",
  ]
}

test "zooming in shows the selection, with its name" {
  zoomed = drawn(three_pictures(), Focus { selected: :picture(1), zoom: 2 })
  expect zoomed.contains(" 1500              ┗2 Rossi family━━━━━━━━━━┛")
  expect zoomed.contains("┊┆┊") and not zoomed.contains("3!")
}

test "a cleat's bar is drawn, with its screws" {
  zoomed =
    drawn(wall_with_ten_studs([cleat_centered(1400)]), Focus { selected: :picture(0), zoom: 2 })
  expect zoomed.contains("┃ ═○═════════════●═════════════○═  ┃")
  expect drawn(wall_with_ten_studs([cleat_centered(1200)])).contains("═●════●═")
}

test "a cleat with no holes is crossed out on the side that has no spot" {
  (center, bar) = each((1050, "×═══════"), (1350, "═══════×"))
  screen = drawn(Plan {
    ..wall_with_ten_studs([cleat_centered(1200)]),
    areas: [upright("Panel", center, 300)],
  })

  expect screen.contains(bar) and not screen.contains("●")
}

test "a caption's screws are drawn as hooks are" {
  (pipe, caption) = each((2000, "●≡≡≡≡≡○"), (1170, "●≡≡≡≡≡×"))
  plan = Plan { ..wall_with_ten_studs([plaque_centered(1060)]), areas: [upright("Pipe", pipe, 20)] }
  expect drawn(plan, Focus { selected: :picture(0), zoom: 2 }, (57, 24)).contains(caption)
}

test "a frame's label makes way for its caption's screws" {
  (center, edge) = each((1400, "1─○─○┘"), (1060, "1!●○─┘"))
  expect drawn(wall_with_ten_studs([plaque_centered(center, 25)]), size: (80, 16)).contains(edge)
}

test "a switch is drawn inside its clearance" {
  expect drawn(wall_with_switch(), Focus { selected: :area(0), zoom: 2 }).contains("░░░▓▓▓▓▓▓░░")
}

test "any plan can be drawn at any size" (plan: Plan, zoom: Zoom, columns: u8, rows: u8) {
  _ = drawn(plan, Focus { selected: plan.items().first(), zoom }, (Int(columns), Int(rows) / 4))
}
