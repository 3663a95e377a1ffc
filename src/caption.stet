// A picture's caption. It has no position of its own, only a place beside its frame, so it can't
// be left behind. It's stuck on, and needs no holes.
import ./geometry { Rect }
import ./units { Length, PositiveLength, SignedLength }

pub type Side = below | right | left | above

pub data Caption {
  text: Text,
  width: PositiveLength,
  height: PositiveLength,
  side: Side,
  gap: Length,
  // How far it is from the middle of that side, to the right or upward.
  slide: SignedLength,
}

pub fn Caption.outline(self, frame: Rect) -> Rect {
  center = frame.center()
  left = match @side {
    :below | :above => center.x - @width / 2 + @slide
    :right => frame.right + @gap
    :left => frame.left - @gap - @width
  }

  bottom = match @side {
    :right | :left => center.y - @height / 2 + @slide
    :above => frame.top + @gap
    :below => frame.bottom - @gap - @height
  }

  Rect { left, bottom, right: left + @width, top: bottom + @height }
}

test "a caption keeps its gap on each side, and slides along it" {
  frame = Rect { left: 1000, bottom: 1000, right: 1500, top: 1400 }
  (side, left, bottom) = each(
    (Side.below, 1210, 910),
    (Side.above, 1210, 1430),
    (Side.right, 1530, 1180),
    (Side.left, 870, 1180),
  )

  caption = Caption { text: "1911", width: 100, height: 60, side, gap: 30, slide: 10 }
  expect caption.outline(frame) == Rect { left, bottom, right: left + 100, top: bottom + 60 }
}
