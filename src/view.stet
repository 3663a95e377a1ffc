// What the screen shows, and what each key does.
import extra/term_ui as ui
import extra/tui { Style }
import ./app { App }
import ./commands { Command, command_for }
import ./drawing { Focus }
import ./form_view
import ./geometry { Point }
import ./plan { Item, Plan }
import ./report
import ./review

// The details take this many rows whatever is selected, so that the drawing keeps its scale.
const detail_rows = 6

const key_summary = "? help  p picture  Tab select  ←↑↓→ move  Enter edit  l list  u undo  q quit"

// This runs again after every key or timer, so change the state only inside a handler.
pub fn show(edit app: App) {
  header(app)
  match app.page {
    :wall => wall_page(edit app)
    :list => {
      text_page(edit app, report.drilling_list(app.plan), "p print and quit  ")
      if ui.is_pressed(:char('p')) {
        app.wants_printout = true
        ui.quit()
      }
    }
    :help => text_page(edit app, commands.help.lines().map(line => "{line}"))
  }
}

fn text_page(edit app: App, lines: [Text], own_keys: Str = "") {
  ui.scroll_list("lines", lines.size, at => ui.text(lines[at], style: line_style(lines[at])))
  ui.label("{own_keys}↑↓ scroll  Esc back", style: Style { dim: true })
  if ui.is_pressed(:escape) or ui.is_pressed(:char('q')) { app.page = :wall }
}

fn wall_page(edit app: App) {
  // Whatever would move along with the selection is shaded.
  chosen = app.chosen()
  shaded = if chosen.size > 1 { chosen } else { app.marked }
  focus = Focus { selected: app.selected, shaded: Set.of(shaded), zoom: app.zoom }
  ui.canvas((edit screen) => drawing.draw(edit screen, app.plan, focus))
  ui.column(height: :fixed(detail_rows), () => {
    if app.selected is some(item) {
      details(app.plan, item)
    } else {
      ui.text("The wall is bare. Press s to add studs, w for a switch, or p for a picture.")
    }
  })

  status_line(app)
  if app.editor is none { wall_keys(edit app) } else { form_view.show(edit app) }
}

// In a narrow terminal its parts close up, and then the first ones give way.
fn header(app: App) {
  parts = header_parts(app)
  ui.with_size(height: :fixed(1), (columns, _) => {
    gap = if header_width(parts, 2) <= columns { 2 } else { 1 }
    var first = 0
    while first < parts.size - 1 and header_width(parts[first..], gap) > columns { first += 1 }
    ui.row(gap: gap, style: Style { reverse: true }, () => {
      for at, part in parts[first..] {
        ui.label(if at == 0 { " {part.text}" } else { part.text }, style: part.style)
      }
    })
  })
}

type HeaderPart { text: Text, style: Style = Style {} }

fn header_width(parts: [HeaderPart], gap: Size) -> Int {
  1 + parts.sum(part => part.text.size) + gap * (parts.size - 1)
}

fn header_parts(app: App) -> List<HeaderPart> {
  plan = app.plan
  var parts: List<HeaderPart> = [
    HeaderPart { text: "Wall {report.size(plan.units, plan.wall.width, plan.wall.height)}" },
    HeaderPart { text: plan.pictures.size.with_noun("picture", "pictures") },
  ]

  flagged = review.flagged(plan).size
  if flagged > 0 {
    parts.push(HeaderPart { text: "{flagged} flagged", style: Style { color: :red, bold: true } })
  }

  parts.push(HeaderPart { text: "step {plan.units.length(app.step_length())}" })
  if not app.marked.is_empty() {
    parts.push(HeaderPart { text: "{app.marked.size} marked" })
  } else if app.chosen().size > 1 {
    parts.push(HeaderPart { text: "group of {app.chosen().size}" })
  }

  if app.zoom > 0 { parts.push(HeaderPart { text: "zoom x{1 << app.zoom}" }) }
  parts
}

fn details(plan: Plan, item: Item) {
  for at, line in detail_lines(plan, item) {
    ui.label(line, style: Style { ..line_style(line), bold: at == 0 })
  }
}

fn line_style(line: Str) -> Style {
  Style { color: if line.starts_with("! ") or line.starts_with("  ! ") { :red } else { :usual } }
}

fn detail_lines(plan: Plan, item: Item) -> List<Text> {
  units = plan.units
  match item {
    :picture(index) => report.entry(plan, index)
    :area(index) => {
      area = plan.areas[index]
      center = area.outline().center()
      [
        "{area.name}: {report.size(units, area.width, area.height)}",
        "  Centered {units.length(center.x)} across and {units.length(center.y)} up",
        "  No drilling in it, or within {units.length(area.clearance)} of it",
      ]
    }
    :stud(index) => {
      stud = plan.studs[index]
      ["Stud: {units.length(stud.width)} wide", "  Centered {units.length(stud.center)} across"]
    }
  }
}

fn status_line(app: App) {
  if app.notice.is_empty() {
    ui.label(key_summary, style: Style { dim: true })
  } else {
    ui.label(app.notice, style: Style { color: :yellow, bold: true })
  }
}

const alarm_style = Style { color: :red, reverse: true }

pub fn alarm(message: Str) { ui.label(message, style: alarm_style) }

// For one whose end matters too, in a narrow terminal.
pub fn wrapped_alarm(message: Str) { ui.text(message, style: alarm_style) }

fn wall_keys(edit app: App) {
  ui.on_event(event => {
    :key(key, mods) = event else return false
    command = command_for(key, mods) else return false
    app.notice.clear()
    perform(edit app, command) catch refusal { app.notice = refusal.message }
    true
  })
}

fn perform(edit app: App, command: Command) {
  match command {
    :select(direction) => app.select_next(direction)
    :select_flagged => app.select_flagged()
    :step(x, y) => app.nudge(Point { x: x * app.step_length(), y: y * app.step_length() })
    :tick(x, y) => app.nudge(Point { x, y })
    :resize_step(by) => app.change_step(by)
    :zoom(levels) => app.zoom_by(levels)
    :open(subject) => app.open(subject)
    :edit_selected => app.edit_selected()
    :edit_caption => app.edit_caption()
    :edit_place => app.edit_place()
    :edit_spacing => app.edit_spacing()
    :ungroup => app.ungroup()
    :slide_to_studs => app.slide_to_studs()
    :remove => app.remove_selected()
    :mark => app.toggle_mark()
    :clear_marks => app.clear_marks()
    :undo => app.undo()
    :redo => app.redo()
    :show(page) => app.page = page
    :quit => ui.quit()
  }
}
