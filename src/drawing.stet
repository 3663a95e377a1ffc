// Draws the wall to scale, in a terminal's cells.
import unicode
import extra/tui { Frame, Style }
import ./drilling
import ./frame { Bar }
import ./geometry { Point, Rect }
import ./plan { Item, Picture, Plan }
import ./review
import ./screws { NoSpot }
import ./units { Units, ticks_per_inch }

// Each level doubles the size of the drawing. At 0 the whole wall is in view.
pub type Zoom = Int where 0 <= it <= 5

pub data Focus { selected: Item? = none, shaded: Set<Size> = Set(), zoom: Zoom = 0 }

// The room for the heights, to the left of the wall.
const ruler_width = 6

const faint = Style { dim: true }
const highlight = Style { color: :cyan, bold: true }
const forbidden = Style { color: :red, bold: true }

// Which part of the wall is shown. A cell is about twice as tall as it's wide, so a row covers
// twice as many ticks as a column. `origin` is the bottom left corner of the bottom left cell.
type Viewport { origin: Point, ticks_per_column: Int, columns: Int, rows: Int }

// The first and last columns and rows that something covers. Rows count from the top.
type Cells { left: Int, top: Int, right: Int, bottom: Int }

pub fn draw(edit screen: Frame, plan: Plan, focus: Focus) {
  (columns, rows) = (screen.columns - ruler_width, screen.rows - 1)
  if columns < 2 or rows < 2 { return }

  view = viewport(plan, focus, columns, rows)
  var canvas = Frame.new((columns, rows))
  for index, stud in plan.studs {
    style = if focus.selected == :stud(index) {
      highlight
    } else {
      Style { color: :yellow, dim: true }
    }

    half = (stud.width - 1) / 2
    wood = view.cells(plan.outline(:stud(index)).grown(half))
    line = view.cells(plan.outline(:stud(index)))
    if wood.right - wood.left >= 2 {
      fill(edit canvas, Cells { ..line, left: wood.left, right: wood.right }, "┊", style)
    }

    fill(edit canvas, line, "┆", style)
  }

  draw_box(edit canvas, view.cells(plan.wall.outline()), faint)
  for index, area in plan.areas {
    style = if focus.selected == :area(index) { highlight } else { Style { color: :red } }
    fill(edit canvas, view.cells(area.no_drill()), "░", style)
    if area.kind is :switch { fill(edit canvas, view.cells(area.outline()), "▓", style) }
  }

  for index, picture in plan.pictures {
    if picture.caption_outline() is some(outline) {
      style = if focus.selected == :picture(index) { highlight } else { Style {} }
      fill(edit canvas, view.cells(outline), "≡", style)
    }
  }

  // The selected picture goes on top.
  order = List.filled_by(plan.pictures.size, index => index)
  for index in order.sorted_by(index => focus.selected == :picture(index)) {
    draw_picture(edit canvas, view, plan, index, focus)
  }

  screen.put_frame(ruler_width, 0, canvas)
  draw_rulers(edit screen, view, plan)
}

// A wall that's too large to show whole is centered on the selection.
fn viewport(plan: Plan, focus: Focus, columns: Int, rows: Int) -> Viewport {
  wall = plan.wall
  whole = max((wall.width + 1).ceil_div(columns), (wall.height + 1).ceil_div(2 * rows))
  scale = whole.ceil_div(1 << focus.zoom)
  target = if focus.selected is some(item) { plan.outline(item) } else { wall.outline() }
  origin = Point {
    x: first_shown(target.center().x, columns * scale, wall.width),
    y: first_shown(target.center().y, rows * 2 * scale, wall.height),
  }

  Viewport { origin, ticks_per_column: scale, columns, rows }
}

fn first_shown(center: Int, shown: Int, length: Int) -> Int {
  (center - shown / 2).clamp(0, max(length + 1 - shown, 0))
}

fn Viewport.column(self, x: Int) -> Int { (x - @origin.x).floor_div(@ticks_per_column) }

fn Viewport.row(self, y: Int) -> Int {
  @rows - 1 - (y - @origin.y).floor_div(2 * @ticks_per_column)
}

fn Viewport.cells(self, rect: Rect) -> Cells {
  Cells {
    left: @column(rect.left),
    top: @row(rect.top),
    right: @column(rect.right),
    bottom: @row(rect.bottom),
  }
}

fn draw_picture(edit canvas: Frame, view: Viewport, plan: Plan, index: Size, focus: Focus) {
  picture = plan.pictures[index]
  is_selected = focus.selected == :picture(index)
  worst = review.problems(plan, index).first()
  style = Style {
    color: match worst {
      some(:blocked(_) | :caption_blocked(_) | :needs_studs) => :red
      some(_) => :magenta
      none => if is_selected { :cyan } else { :usual }
    },
    bold: is_selected,
  }

  cells = view.cells(picture.outline())
  fill(edit canvas, cells, if focus.shaded.has(index) { "·" } else { " " }, highlight)
  draw_box(edit canvas, cells, style, is_thick: is_selected)

  // A caption's screws often share a row with the frame's bottom edge, where its label goes.
  caption_screws = picture.caption_screws()
  is_crowded = caption_screws.any(screw => {
    view.row(screw.y) == cells.bottom and cells.left < view.column(screw.x) < cells.right
  })

  // The number is always shown whole, even if it takes the place of a corner.
  tag = "{picture.number}{if worst is none { "" } else { "!" }}"
  room = if is_crowded { 0 } else { cells.right - cells.left - 1 }
  label = if room >= tag.size + 5 { unicode.truncate("{tag} {picture.name}", room) } else { tag }
  column = if room >= tag.size { cells.left + 1 } else { cells.left }
  draw_holes(edit canvas, view, plan, picture.hooks() + caption_screws)
  if picture.bar() is some(bar) { draw_cleat(edit canvas, view, plan, bar, style) }
  canvas.put(column, cells.bottom, label, Style { ..style, reverse: is_selected })
}

// The bar is drawn from its top edge down to its screws.
fn draw_cleat(edit canvas: Frame, view: Viewport, plan: Plan, bar: Bar, style: Style) {
  cells = view.cells(Rect { left: bar.left, bottom: bar.screws_up, right: bar.right, top: bar.top })
  fill(edit canvas, cells, "═", style)
  match screws.fixing(plan, bar) {
    :screws(holes) => draw_holes(edit canvas, view, plan, holes)
    :blocked(NoSpot { side, .. }) =>
      canvas.put(if side is :left { cells.left } else { cells.right }, cells.bottom, "×", forbidden)
  }
}

fn draw_holes(edit canvas: Frame, view: Viewport, plan: Plan, holes: [Point]) {
  for hole in holes {
    (mark, style) = if drilling.obstacle_at(plan, hole) is not none {
      ("×", forbidden)
    } else if drilling.meets_stud(plan, hole) {
      ("●", Style { color: :green })
    } else {
      ("○", Style {})
    }

    canvas.put(view.column(hole.x), view.row(hole.y), mark, style)
  }
}

fn fill(edit canvas: Frame, cells: Cells, glyph: Str, style: Style) {
  (left, right) = (max(cells.left, 0), min(cells.right, canvas.columns - 1))
  if left > right { return }
  line = glyph.repeat(right - left + 1)
  for row in max(cells.top, 0)..=min(cells.bottom, canvas.rows - 1) {
    canvas.put(left, row, line, style)
  }
}

fn draw_box(edit canvas: Frame, cells: Cells, style: Style, is_thick: Bool = false) {
  (across, down) = if is_thick { ("━", "┃") } else { ("─", "│") }
  corners = if is_thick { ["┏", "┓", "┗", "┛"] } else { ["┌", "┐", "└", "┘"] }
  for left in [cells.left, cells.right] {
    fill(edit canvas, Cells { ..cells, left, right: left }, down, style)
  }

  for top in [cells.top, cells.bottom] {
    fill(edit canvas, Cells { ..cells, top, bottom: top }, across, style)
  }

  if cells.left == cells.right or cells.top == cells.bottom { return }
  canvas.put(cells.left, cells.top, corners[0], style)
  canvas.put(cells.right, cells.top, corners[1], style)
  canvas.put(cells.left, cells.bottom, corners[2], style)
  canvas.put(cells.right, cells.bottom, corners[3], style)
}

fn draw_rulers(edit screen: Frame, view: Viewport, plan: Plan) {
  across = ruler_step(plan.units, 8 * view.ticks_per_column)
  for count in 0..=plan.wall.width / across {
    column = view.column(count * across)
    number = plan.units.number(count * across)

    // A number that was cut off would read as a smaller one.
    if 0 <= column < view.columns - number.size {
      screen.put(ruler_width + column, view.rows, "╵{number}", faint)
    }
  }

  up = ruler_step(plan.units, 5 * view.ticks_per_column)
  for count in 0..=plan.wall.height / up {
    row = view.row(count * up)
    if 0 <= row < view.rows {
      screen.put(0, row, plan.units.number(count * up).pad_start(ruler_width - 1), faint)
    }
  }
}

// The smallest round length that's at least this many ticks.
fn ruler_step(units: Units, at_least: Int) -> Int {
  inch = ticks_per_inch
  steps = match units {
    :metric => [10, 20, 50, 100, 200, 500]
    :imperial => [inch, 2 * inch, 3 * inch, 4 * inch, 6 * inch, 12 * inch]
  }

  steps.first_where(step => step >= at_least) else at_least.round_up(steps[5])
}
