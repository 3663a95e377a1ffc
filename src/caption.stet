// A picture's caption. It has no position of its own, only a place beside its frame, so it can't
// be left behind. It's stuck on, or has a screw near each end.
import ./geometry { Point, Rect }
import ./units { Length, PositiveLength, SignedLength }

pub type Side = below | right | left | above

pub data Caption {
  text: Text,
  width: PositiveLength,
  height: PositiveLength,
  side: Side,
  gap: Length,
  // How far it is from the middle of that side, to the right or upward.
  slide: SignedLength,
  // From each end to the center of its screw. It's none if the caption is stuck on.
  screws_from_ends: PositiveLength? = none,
}
  where screws_from_ends is not some(inset) or 2 * inset < width,
    "a caption's screws must be less than half its width from its ends"

pub fn Caption.outline(self, frame: Rect) -> Rect {
  claim if frame.left <= frame.right and frame.bottom <= frame.top {
    is_beside(self, frame, result)
  }

  // It's never stuck over its own picture.
  claim not result.overlaps(frame)

  center = frame.center()
  left = match @side {
    :below | :above => center.x - @width / 2 + @slide
    :right => frame.right + @gap
    :left => frame.left - @gap - @width
  }

  bottom = match @side {
    :right | :left => center.y - @height / 2 + @slide
    :above => frame.top + @gap
    :below => frame.bottom - @gap - @height
  }

  Rect { left, bottom, right: left + @width, top: bottom + @height }
}

// Where its screws go, from left to right.
pub fn Caption.screws(self, frame: Rect) -> List<Point> {
  claim result.is_empty() == (@screws_from_ends is none)
  claim result.is_empty() or is_screwed_at(self, @outline(frame), result)

  // No screw goes through its own picture, or misses the caption's ends.
  claim every screw in result {
    not frame.grown(-1).has(screw) and @outline(frame).left < screw.x < @outline(frame).right
  }

  inset = @screws_from_ends else return []
  place = @outline(frame)
  y = place.top - @height / 2
  [Point { x: place.left + inset, y }, Point { x: place.right - inset, y }]
}

// Says that a caption that's screwed to these holes is level, and covers just `place`. It works
// from the holes back to the caption.
pub spec fn is_screwed_at(caption: Caption, place: Rect, holes: [Point]) -> Bool {
  inset = caption.screws_from_ends else return false
  holes.size == 2
    and holes[0].y == holes[1].y
    and holes[0].x < holes[1].x
    and holes[0].x - inset == place.left
    and holes[1].x + inset == place.right
    and 0 <= caption.height - 2 * (place.top - holes[0].y) <= 1
}

// Says that `place` has the caption's size, and is on its side of the frame, at its gap and slide.
pub spec fn is_beside(caption: Caption, frame: Rect, place: Rect) -> Bool {
  // These are twice the distances between the centers, which may be half a tick out.
  across = (place.left + place.right) - (frame.left + frame.right)
  up = (place.bottom + place.top) - (frame.bottom + frame.top)
  (gap, slide) = match caption.side {
    :below => (frame.bottom - place.top, across)
    :above => (place.bottom - frame.top, across)
    :left => (frame.left - place.right, up)
    :right => (place.left - frame.right, up)
  }

  place.right - place.left == caption.width
    and place.top - place.bottom == caption.height
    and gap == caption.gap
    and -1 <= slide - 2 * caption.slide <= 1
}

test "a caption keeps its gap on each side, and slides along it" {
  frame = Rect { left: 1000, bottom: 1000, right: 1500, top: 1400 }
  (side, left, bottom) = each(
    (Side.below, 1210, 910),
    (Side.above, 1210, 1430),
    (Side.right, 1530, 1180),
    (Side.left, 870, 1180),
  )

  caption = Caption { text: "1911", width: 100, height: 60, side, gap: 30, slide: 10 }
  expect caption.outline(frame) == Rect { left, bottom, right: left + 100, top: bottom + 60 }
}

test "an odd height leaves the screws nearer the top, and an odd width lets them be a tick apart" {
  frame = Rect { left: 1000, bottom: 1250, right: 1400, top: 1550 }
  stuck = Caption { text: "1911", width: 151, height: 101, side: :below, gap: 50, slide: 0 }
  expect stuck.screws(frame).is_empty()
  expect Caption { ..stuck, screws_from_ends: 75 }.screws(frame)
    == [Point { x: 1200, y: 1150 }, Point { x: 1201, y: 1150 }]
}
