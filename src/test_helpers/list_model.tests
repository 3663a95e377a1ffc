// Random walls, and a slow model of their drilling lists. The model is written from the rules, and
// calls none of the program's code.
import random
import ../caption { Caption, Side }
import ../frame { Cleat, Frame, Hardware, Wire }
import ../plan { Area, Picture, Plan, Stud, Wall }
import ../units { Units, Weight }

const weights: List<Weight> = [0.5, 9.99, 10, 10.01, 25]

// It's tiny and crowded, so that hooks often land on the edges of studs, areas and the wall.
pub fn crowded_wall(seed: u64) -> Plan {
  var rng = random.new(seed)
  wall = Wall { width: 60, height: 40, weight_limit: 10 }
  var plan = Plan { units: Units.all[rng.below(2)], wall }
  for _ in 0..rng.below(7) {
    plan.studs.push(Stud { center: rng.below(61), width: 1 + rng.below(32) })
  }

  for at in 0..rng.below(4) {
    plan.areas.push(Area {
      name: "Area {at}",
      kind: if rng.below(2) == 0 { :switch } else { :hidden },
      left: rng.below(46),
      bottom: rng.below(26),
      width: 1 + rng.below(15),
      height: 1 + rng.below(15),
      clearance: rng.below(4),
    })
  }

  for at in 0..rng.below(5) {
    plan.pictures.push(random_picture(edit rng, u32(9 - 2 * at)))
  }

  plan
}

fn random_picture(edit rng: random.Rng, number: u32) -> Picture {
  (width, height) = (1 + rng.below(20), 1 + rng.below(15))
  span = 1 + rng.below(width)
  hardware: Hardware = match rng.below(4) {
    0 => :sawtooth
    1 => :d_rings(span)
    2 => :wire(Wire { span, length: span + 1 + rng.below(12) })
    else => :wire(Wire { span, length: span + 1 + rng.below(12), spread: 1 + rng.below(span) })
  }

  (weight, drop) = (weights[rng.below(weights.size)], rng.below(height + 1))
  Picture {
    number,
    name: "Family {number}",
    frame: Frame { width, height, weight, hardware, drop, hook_offset: rng.below(4) },
    left: rng.below(61 - width),
    bottom: rng.below(41 - height),
    caption: random_caption(edit rng, number),
  }
}

fn random_caption(edit rng: random.Rng, number: u32) -> Caption? {
  if rng.below(3) == 0 { return none }
  width = 1 + rng.below(9)
  has_screws = width > 2 and rng.below(3) > 0
  Caption {
    text: "Ellis Island {number}",
    width,
    height: 1 + rng.below(4),
    side: Side.all[rng.below(4)],
    gap: rng.below(4),
    slide: rng.below(9) - 4,
    screws_from_ends: if has_screws { 1 + rng.below((width - 1) / 2) } else { none },
  }
}

// A long, low wall for cleats. Its studs are often narrow or overlapping, and some are boards.
pub fn cleated_wall(seed: u64) -> Plan {
  var rng = random.new(seed)
  wall = Wall { width: 300, height: 12, weight_limit: 10 }
  var plan = Plan { units: Units.all[rng.below(2)], wall }
  widest = [20, 40, 160][rng.below(3)]
  for _ in 0..rng.below(20) {
    width = 1 + rng.below(if rng.below(4) == 0 { widest } else { min(widest, 40) })
    plan.studs.push(Stud { center: rng.below(301), width })
  }

  for at in 0..rng.below(4) {
    plan.areas.push(Area {
      name: "Area {at}",
      kind: :hidden,
      left: rng.below(251),
      bottom: rng.below(7),
      width: 1 + rng.below(50),
      height: 1 + rng.below(6),
      clearance: rng.below(4),
    })
  }

  for at in 0..1 + rng.below(2) {
    length = in_ticks(plan, 100, 4.0) + rng.below([3, 80][rng.below(2)])
    (width, height) = (length + rng.below(50), 2 + rng.below(6))
    screws_below = 1 + rng.below(height - 1)
    frame = Frame {
      width,
      height,
      weight: weights[rng.below(weights.size)],
      hardware: :cleat(Cleat { length, screws_below }),
      drop: rng.below(height - screws_below),
      hook_offset: 0,
    }

    (left, bottom) = (rng.below(301 - width), rng.below(13 - height))
    caption = random_caption(edit rng, u32(at + 1))
    plan.pictures.push(Picture {
      number: u32(at + 1),
      name: "Family",
      frame,
      left,
      bottom,
      caption,
    })
  }

  plan
}

// The model doesn't pad its columns.
pub fn unpadded(lines: [Str]) -> List<Text> { lines.map(line => line.words().list().join(" ")) }

pub data Printout { lines: List<Text>, exit_code: Int }

pub fn expected_printout(plan: Plan) -> Printout {
  var entries = List<Text>()
  for picture in plan.pictures { entries.append([""] + expected_entry(plan, picture)) }

  holes = entries.count(line => line.starts_with("[ ] Drill"))
  blocked = entries.count(line => line.starts_with("! DO NOT DRILL:"))
  captions = entries.count(line => line.starts_with("! DO NOT DRILL for the caption:"))
  heavy = entries.count(line => line.starts_with("! HEAVY"))
  var lines: List<Text> = [
    "DRILLING LIST for a wall of {number(plan, plan.wall.width)} x {length(plan, plan.wall.height)}",
    "Face the wall. Measure across from its left corner, and up from the floor.",
    "{plan.pictures.size.with_noun("picture", "pictures")}, {holes.with_noun("hole", "holes")}.",
  ]

  if blocked > 0 {
    lines.push("! Pictures that can't be drilled for: {blocked}")
  }

  if captions > 0 {
    lines.push("! Captions that can't be drilled for: {captions}")
  }

  if heavy > 0 { lines.push("! Heavy pictures that miss the studs: {heavy}") }
  Printout { lines: lines + entries, exit_code: if blocked + captions + heavy > 0 { 3 } else { 0 } }
}

fn expected_entry(plan: Plan, picture: Picture) -> List<Text> {
  frame = picture.frame
  fixed = match frame.hardware {
    :wire(wire) => on_hooks(
      plan,
      picture,
      "wire rises {length(plan, rise_of(wire))}",
      wire.spread,
      rise_of(wire),
    )
    :d_rings(span) => on_hooks(plan, picture, "D-rings", span, 0)
    :sawtooth => on_hooks(plan, picture, "sawtooth", 0, 0)
    :cleat(cleat) => on_cleat(plan, picture, cleat)
  }

  size = "{number(plan, frame.width)} x {length(plan, frame.height)}"
  title = "#{picture.number} {picture.name}: {size}, {weight(plan, frame.weight)}, {fixed.hardware}"
  var stops = fixed.flags.filter(flag => flag.starts_with("! DO NOT DRILL"))
  other_flags = fixed.flags.filter(flag => not flag.starts_with("! DO NOT DRILL"))
  screws = caption_screws(picture)
  if screws.filter_map(((x, y)) => reason_not_to_drill(plan, x, y)).first() is some(reason) {
    stops.push("! DO NOT DRILL for the caption: a screw is {reason}.")
  }

  var lines = [title] + stops + other_flags + warnings(plan, picture) + fixed.places
  lines.push("Frame's top left {spot(plan, picture.left, picture.bottom + frame.height)}")
  if picture.caption is some(caption) {
    (left, bottom) = caption_corner(picture, caption)
    lines.push("Caption top left {spot(plan, left, bottom + caption.height)} {caption.text}")
  }

  if stops.is_empty() {
    for (x, y) in screws {
      lines.push("[ ] Drill {spot(plan, x, y)} {material(plan, x)}, caption")
    }
  }

  lines
}

// The parts of an entry that depend on its hardware.
type Fixed { hardware: Text, flags: List<Text>, places: List<Text> }

fn on_hooks(plan: Plan, picture: Picture, hardware: Str, apart: Int, rise: Int) -> Fixed {
  frame = picture.frame
  top = picture.bottom + frame.height
  y = top - frame.drop + rise + frame.hook_offset
  first = (2 * picture.left + frame.width - apart) / 2
  hooks: List<Int> = if apart == 0 { [first] } else { [first, first + apart] }

  var flags = List<Text>(), places = List<Text>()
  reasons = hooks.filter_map(x => reason_not_to_drill(plan, x, y))
  if reasons.first() is some(reason) { flags.push("! DO NOT DRILL: a hook would be {reason}.") }
  if frame.weight > plan.wall.weight_limit and hooks.any(x => material(plan, x) != "stud") {
    limit = weight(plan, plan.wall.weight_limit)
    flags.push("! HEAVY: over {limit}, and not every hook meets a stud.")
  }

  if reasons.is_empty() and y > top { flags.push("! A hook will show above the frame.") }
  if reasons.is_empty() {
    for x in hooks {
      places.push("[ ] Drill {spot(plan, x, y)} {material(plan, x)}")
    }
  }

  Fixed { hardware, flags, places }
}

fn on_cleat(plan: Plan, picture: Picture, cleat: Cleat) -> Fixed {
  frame = picture.frame
  (start, top) = (bar_start(picture, cleat), picture.bottom + frame.height - frame.drop)
  var flags = List<Text>(), places = List<Text>()
  match screws_for(plan, picture, cleat) {
    :at(screws) => for x in screws {
      along = "{material(plan, x)}, {length(plan, x - start)} along"
      places.push("[ ] Drill {spot(plan, x, top - cleat.screws_below)} {along}")
    }
    :nowhere(reason) => flags.push("! DO NOT DRILL: {reason}.")
  }

  if frame.weight > plan.wall.weight_limit and not is_screwed_to_studs(plan, picture, cleat) {
    limit = weight(plan, plan.wall.weight_limit)
    flags.push("! HEAVY: over {limit}, and not every screw meets a stud.")
    longer = List
      .filled_by(frame.width - cleat.length, at => cleat.length + 1 + at)
      .first_where(longer => is_screwed_to_studs(plan, picture, Cleat { ..cleat, length: longer }))
    flags.push(match longer {
      some(enough) => "! The shortest cleat that would clear that here is {length(plan, enough)}."
      none => "! No longer cleat that fits the frame would clear that here."
    })
  }

  places.push("Cleat's top left {spot(plan, start, top)}")
  Fixed { hardware: "cleat {length(plan, cleat.length)}", flags, places }
}

fn bar_start(picture: Picture, cleat: Cleat) -> Int {
  (2 * picture.left + picture.frame.width - cleat.length) / 2
}

pub fn is_screwed_to_studs(plan: Plan, picture: Picture, cleat: Cleat) -> Bool {
  screws_for(plan, picture, cleat) is :at(screws) and screws.all(x => material(plan, x) == "stud")
}

type Screws = at(List<Int>) | nowhere(reason: Text)

// Goes along the bar a tick at a time.
fn screws_for(plan: Plan, picture: Picture, cleat: Cleat) -> Screws {
  (frame, inset) = (picture.frame, in_ticks(plan, 20, 0.75))
  y = picture.bottom + frame.height - frame.drop - cleat.screws_below
  spots = List.filled_by(cleat.length - 2 * inset + 1, at => bar_start(picture, cleat) + inset + at)
  usable = spots.filter(x => {
    reason_not_to_drill(plan, x, y) is none and material(plan, x) != "stud edge"
  })

  var screws = List<Int>()
  wood = Set.of(usable.filter(x => material(plan, x) == "stud"))
  for first in usable.filter(x => wood.has(x) and not wood.has(x - 1)) {
    var last = first
    while wood.has(last + 1) { last += 1 }
    if last - first >= in_ticks(plan, 100, 4.0) {
      screws.append([first, last])
    } else {
      screws.push((first + last) / 2)
    }
  }

  center = picture.left + frame.width / 2
  for (side, outward) in [("left", -1), ("right", 1)] {
    on_side = spots.filter(x => (x - center) * outward >= inset)
    outermost = usable.filter(x => on_side.has(x)).max_by(x => x * outward) else {
      area = plan.areas.first_where(area => on_side.any(x => is_in_area(area, x, y)))
        else return :nowhere("the cleat's {side} side is all on studs' edges")
      return :nowhere("no screw fits the cleat's {side} side ({area.name} is in the way)")
    }

    if not screws.any(x => on_side.has(x)) { screws.push(outermost) }
  }

  :at(screws.sorted())
}

fn in_ticks(plan: Plan, millimetres: Int, inches: F64) -> Int {
  if plan.units is :metric {
    millimetres
  } else {
    (inches * 16.0).to_int() else panic("it's small")
  }
}

// Lowers the frame a tick at a time, while the wire would reach half a tick further.
fn rise_of(wire: Wire) -> Int {
  run = F64(wire.span - wire.spread) / 2.0
  leg = F64(wire.length - wire.spread) / 2.0
  var rise = 0
  while (F64(rise) + 0.5).powi(2) + run * run <= leg * leg { rise += 1 }
  rise
}

fn material(plan: Plan, x: Int) -> Str {
  depths = plan.studs.map(stud => F64(stud.width) / 2.0 - F64(x - stud.center).abs())
  enough = if plan.units is :metric { 10.0 } else { 16.0 * 3.0 / 8.0 }
  if depths.any(depth => depth >= enough) { return "stud" }
  if depths.any(depth => depth > -enough) { "stud edge" } else { "no stud" }
}

fn reason_not_to_drill(plan: Plan, x: Int, y: Int) -> Text? {
  if x <= 0 or x >= plan.wall.width or y <= 0 or y >= plan.wall.height { return "off the wall" }
  area = try plan.areas.first_where(area => is_in_area(area, x, y))
  "in a no-drill area ({area.name})"
}

fn is_in_area(area: Area, x: Int, y: Int) -> Bool {
  across = max(area.left - x, x - area.left - area.width)
  up = max(area.bottom - y, y - area.bottom - area.height)
  max(across, up) <= area.clearance
}

fn caption_corner(picture: Picture, caption: Caption) -> (Int, Int) {
  frame = picture.frame
  x = picture.left + frame.width / 2 - caption.width / 2 + caption.slide
  y = picture.bottom + frame.height / 2 - caption.height / 2 + caption.slide
  match caption.side {
    :below => (x, picture.bottom - caption.gap - caption.height)
    :above => (x, picture.bottom + frame.height + caption.gap)
    :left => (picture.left - caption.gap - caption.width, y)
    :right => (picture.left + frame.width + caption.gap, y)
  }
}

fn caption_screws(picture: Picture) -> List<(Int, Int)> {
  caption = picture.caption else return []
  from_ends = caption.screws_from_ends else return []
  (left, bottom) = caption_corner(picture, caption)
  y = bottom + caption.height.ceil_div(2)
  [(left + from_ends, y), (left + caption.width - from_ends, y)]
}

fn warnings(plan: Plan, picture: Picture) -> List<Text> {
  var lines = List<Text>()
  own = Set.of(squares_under(picture))
  if own.any(((x, y)) => not (0 <= x < plan.wall.width and 0 <= y < plan.wall.height)) {
    lines.push("! Its caption is off the wall.")
  }

  for area in plan.areas.filter(area => area.kind is :switch) {
    if squares(area.left, area.bottom, area.width, area.height).any(square => own.has(square)) {
      lines.push("! It or its caption covers a switch or outlet ({area.name}).")
    }
  }

  overlapped = plan.pictures.filter(other => {
    other.number != picture.number and squares_under(other).any(square => own.has(square))
  })

  if overlapped.first() is some(other) {
    more = if overlapped.size > 1 { ", and {overlapped.size - 1} more" } else { "" }
    lines.push("! It or its caption overlaps #{other.number} {other.name}{more}.")
  }

  lines
}

fn squares_under(picture: Picture) -> List<(Int, Int)> {
  frame = squares(picture.left, picture.bottom, picture.frame.width, picture.frame.height)
  caption = picture.caption else return frame
  (left, bottom) = caption_corner(picture, caption)
  frame + squares(left, bottom, caption.width, caption.height)
}

// The squares of one tick that a rectangle covers.
fn squares(left: Int, bottom: Int, width: Int, height: Int) -> List<(Int, Int)> {
  List.filled_by(width * height, at => (left + at % width, bottom + at / width))
}

fn spot(plan: Plan, x: Int, y: Int) -> Text { "{length(plan, x)} across {length(plan, y)} up" }

const sixteenths = "1/16 1/8 3/16 1/4 5/16 3/8 7/16 1/2 9/16 5/8 11/16 3/4 13/16 7/8 15/16"

fn number(plan: Plan, ticks: Int) -> Text {
  if plan.units is :metric { return "{ticks}" }
  if ticks < 0 { return "-{number(plan, -ticks)}" }
  if ticks % 16 == 0 { return "{ticks / 16}" }
  fraction = sixteenths.words().list()[ticks % 16 - 1]
  if ticks < 16 { "{fraction}" } else { "{ticks / 16} {fraction}" }
}

fn length(plan: Plan, ticks: Int) -> Text {
  "{number(plan, ticks)} {if plan.units is :metric { "mm" } else { "in" }}"
}

fn weight(plan: Plan, amount: Weight) -> Text {
  "{amount.text().without_trailing_zeros()} {if plan.units is :metric { "kg" } else { "lb" }}"
}
