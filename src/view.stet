// What the screen shows, and what each key does.
import extra/term_ui as ui
import extra/tui { Style }
import ./app { App }
import ./drawing { Focus }
import ./plan { Item, Plan }
import ./report

// The details take this many rows whatever is selected, so that the drawing keeps its scale.
const detail_rows = 6

// This runs again after every key or timer, so change the state only inside a handler.
pub fn show(edit app: App) {
  header(app)
  focus = Focus { selected: app.selected, zoom: app.zoom }
  ui.canvas((edit screen) => drawing.draw(edit screen, app.plan, focus))
  ui.column(height: :fixed(detail_rows), () => {
    if app.selected is some(item) { details(app.plan, item) }
  })

  ui.key_help()
  wall_keys(edit app)
}

fn header(app: App) {
  plan = app.plan
  ui.row(gap: 3, style: Style { reverse: true }, () => {
    ui.label(" Wall {report.size(plan.units, plan.wall.width, plan.wall.height)}")
    ui.label(plan.pictures.size.with_noun("picture", "pictures"))
    if app.zoom > 0 { ui.label("zoom x{1 << app.zoom}") }
    ui.spacer()
  })
}

fn details(plan: Plan, item: Item) {
  for at, line in detail_lines(plan, item) {
    ui.label(line, style: Style { ..line_style(line), bold: at == 0 })
  }
}

fn line_style(line: Str) -> Style {
  Style { color: if line.trim_start().starts_with("!") { :red } else { :usual } }
}

fn detail_lines(plan: Plan, item: Item) -> List<Text> {
  units = plan.units
  match item {
    :picture(index) => report.entry(plan, index)
    :area(index) => {
      area = plan.areas[index]
      center = area.outline().center()
      [
        "{area.name}: {report.size(units, area.width, area.height)}",
        "  Centered {units.length(center.x)} across and {units.length(center.y)} up",
        "  No drilling in it, or within {units.length(area.clearance)} of it",
      ]
    }
    :stud(index) => {
      stud = plan.studs[index]
      ["Stud: {units.length(stud.width)} wide", "  Centered {units.length(stud.center)} across"]
    }
  }
}

fn wall_keys(edit app: App) {
  if ui.is_pressed(:tab, help: "select") { app.select_next(1) }
  if ui.is_pressed(:tab, mods: :shift) { app.select_next(-1) }
  if ui.is_pressed(:char('+')) or ui.is_pressed(:char('=')) { app.zoom_by(1) }
  if ui.is_pressed(:char('-')) { app.zoom_by(-1) }
  if ui.is_pressed(:char('q'), help: "quit") { ui.quit() }
}
