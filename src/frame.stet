// A frame, its hanging hardware, and where that puts its holes.
import json { Json }
import ./geometry { Point, Rect }
import ./units { Length, PositiveLength, Units, Weight, ticks_per_inch }

// A wire between two anchors on the back of the frame, over one hook or two.
pub data Wire {
  span: PositiveLength,    // from one anchor to the other
  length: PositiveLength,  // along the wire, between the anchors
  spread: Length = 0,      // from one hook to the other, or 0 for a single hook
} where span < length and spread <= span, "a wire must be longer than its span, and cover its hooks"

// A level bar behind the frame, which is screwed to whichever studs it crosses.
pub data Cleat {
  length: PositiveLength,
  screws_below: PositiveLength,  // from the bar's top edge down to its screws
}

pub table shortest_cleat(units: Units) -> Length {
  :metric   => 100
  :imperial => 4 * ticks_per_inch
}

// All hardware is centered on the frame.
pub type Hardware =
  | wire(Wire)
  | d_rings(span: PositiveLength)
  | sawtooth  // or anything else that hangs from one fixed point, such as a keyhole
  | cleat(Cleat)

pub data Frame {
  width: PositiveLength,
  height: PositiveLength,
  weight: Weight,
  hardware: Hardware,
  // From the top edge down to the wire's anchors, to where the rings or the sawtooth bear, or to
  // the top of the cleat's bar on the wall.
  drop: Length,
  // How far a hook's nail or screw is above the place where the wire or ring rests on it.
  hook_offset: Length,
}
  where drop <= height and hardware.span() <= width, "the hardware must be on the frame",
    hardware is not :cleat(cleat) or (drop + cleat.screws_below < height and hook_offset == 0),
    "a cleat's screws must be above the frame's bottom edge, and it has no hook offset"

pub Frame is Json

// Where a cleat's bar is on the wall. `center` is its frame's, and `screws_up` is the height of its
// screws.
pub data Bar { left: Int, right: Int, top: Int, center: Int, screws_up: Int }
  where left <= center <= right

pub fn Bar.shifted(self, x: Int) -> Bar {
  Bar { ..self, left: @left + x, right: @right + x, center: @center + x }
}

pub fn Hardware.span(self) -> Length {
  match self {
    :wire(wire) => wire.span
    :d_rings(span) => span
    :sawtooth => 0
    :cleat(cleat) => cleat.length
  }
}

// The distance between the hooks, which is 0 unless there are two.
pub fn Hardware.spread(self) -> Length {
  match self {
    :wire(wire) => wire.spread
    :d_rings(span) => span
    :sawtooth | :cleat(_) => 0
  }
}

// What goes in each of its holes.
pub fn Hardware.fastener(self) -> Str {
  if self is :cleat(_) { "screw" } else { "hook" }
}

// How far above its anchors the taut wire rests on its hooks, to the nearest tick.
pub fn Wire.rise(self) -> Length {
  claim is_taut(self, @spread, result)

  // Each sloping leg is the hypotenuse of a right triangle. These are twice its sides, to keep
  // them whole.
  legs = @length - @spread
  runs = @span - @spread
  ((legs * legs - runs * runs).isqrt() + 1) / 2
}

// Says that with hooks `apart` from each other and `climb` above the anchors, the wire would reach
// if the frame were half a tick higher, and wouldn't if it were half a tick lower.
spec fn is_taut(wire: Wire, apart: Int, climb: Int) -> Bool {
  legs = wire.length - apart
  runs = wire.span - apart
  climb > 0
    and (2 * climb - 1) * (2 * climb - 1) + runs * runs <= legs * legs
    and (2 * climb + 1) * (2 * climb + 1) + runs * runs > legs * legs
}

// The frame's outline when its bottom left corner is at (left, bottom).
pub fn Frame.outline(self, left: Int, bottom: Int) -> Rect {
  Rect { left, bottom, right: left + @width, top: bottom + @height }
}

// Where this cleat's bar goes, for the frame to hang with its bottom left corner there.
pub fn Frame.bar(self, cleat: Cleat, left: Length, bottom: Length) -> Bar {
  claim if cleat.length <= @width { hangs_on(self, cleat, left, bottom + @height, result) }

  start = left + (@width - cleat.length) / 2
  top = bottom + @height - @drop
  Bar {
    left: start,
    right: start + cleat.length,
    top,
    center: @outline(left, bottom).center().x,
    screws_up: top - cleat.screws_below,
  }
}

// Where to drill for hooks, from left to right, for the frame to hang with its bottom left corner
// there. A cleat has none. Its screws depend on the wall, and are placed in screws.stet.
pub fn Frame.hooks(self, left: Length, bottom: Length) -> List<Point> {
  claim if @hardware is :cleat(_) {
    result.is_empty()
  } else {
    hangs_at(self, left, bottom + @height, result)
  }

  if @hardware is :cleat(_) { return [] }
  rise = if @hardware is :wire(wire) { wire.rise() } else { 0 }
  y = bottom + @height - @drop + rise + @hook_offset
  spread = @hardware.spread()
  x = left + (@width - spread) / 2
  if spread == 0 { [Point { x, y }] } else { [Point { x, y }, Point { x: x + spread, y }] }
}

// Says that a frame on hooks in these holes hangs level, with its left and top edges at these
// places to within half a tick. It works from the holes back to the frame.
pub spec fn hangs_at(frame: Frame, left: Int, top: Int, holes: [Point]) -> Bool {
  if not (1 <= holes.size <= 2) { return false }
  (first, last) = (holes[0], holes[holes.size - 1])
  apart = last.x - first.x
  climb = (first.y - frame.hook_offset) - (top - frame.drop)
  off_center = (first.x + last.x) - (2 * left + frame.width)
  first.y == last.y
    and -1 <= off_center <= 1
    and (holes.size == 1) == (apart == 0)
    and match frame.hardware {
      :wire(wire) => apart == wire.spread and is_taut(wire, apart, climb)
      :d_rings(span) => apart == span and climb == 0
      :sawtooth => apart == 0 and climb == 0
      :cleat(_) => false
    }
}

// Says that a frame on this bar has its left and top edges at these places, with the bar centered
// to within half a tick, and with its screws where the cleat has them. It works from the bar back
// to the frame.
pub spec fn hangs_on(frame: Frame, cleat: Cleat, left: Int, top: Int, bar: Bar) -> Bool {
  bar.right - bar.left == cleat.length
    and 0 <= (2 * left + frame.width) - (bar.left + bar.right) <= 1
    and 0 <= (2 * left + frame.width) - 2 * bar.center <= 1
    and bar.top + frame.drop == top
    and bar.screws_up + cleat.screws_below == bar.top
}
