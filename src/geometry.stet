// Places on the wall. `x` is measured from the left corner and `y` up from the floor, in ticks.

pub data Point { x: Int, y: Int }

pub data Rect { left: Int, bottom: Int, right: Int, top: Int }

// A point on an edge counts as inside.
pub fn Rect.has(self, point: Point) -> Bool {
  @left <= point.x <= @right and @bottom <= point.y <= @top
}

pub fn Rect.encloses(self, inner: Rect) -> Bool {
  @left <= inner.left and inner.right <= @right and @bottom <= inner.bottom and inner.top <= @top
}

// Rectangles that only touch don't overlap.
pub fn Rect.overlaps(self, other: Rect) -> Bool {
  @left < other.right and other.left < @right and @bottom < other.top and other.bottom < @top
}

pub fn Rect.top_left(self) -> Point { Point { x: @left, y: @top } }

// If a size is odd, this is half a tick to the left of the true center, or below it.
pub fn Rect.center(self) -> Point {
  Point { x: @left + (@right - @left) / 2, y: @bottom + (@top - @bottom) / 2 }
}

pub fn Rect.grown(self, margin: Int) -> Rect {
  Rect {
    left: @left - margin,
    bottom: @bottom - margin,
    right: @right + margin,
    top: @top + margin,
  }
}

// The smallest rectangle around both.
pub fn Rect.joined(self, other: Rect) -> Rect {
  Rect {
    left: min(@left, other.left),
    bottom: min(@bottom, other.bottom),
    right: max(@right, other.right),
    top: max(@top, other.top),
  }
}
