// What the installer should be told about each picture, on the screen and in the drilling list.
import ./drilling { Blockage, Obstacle }
import ./frame { Cleat }
import ./geometry { Rect }
import ./plan { Picture, Plan }
import ./screws { NoSpot }

pub type Problem =
  | blocked(Blockage)
  | caption_blocked(Obstacle)
  | needs_studs
  // Says what length would do. That takes a search, so it's left until the message is wanted.
  | cleat_advice(Cleat)
  | hook_shows
  | caption_off_wall
  | covers_switch(name: Text)
  | overlaps(first: Text, others: Size)

// The most serious come first.
pub fn problems(plan: Plan, index: Size) -> List<Problem> {
  require index < plan.pictures.size
  spec decided = drilling.hanging(plan, plan.pictures[index])

  // It passes on the reason for having no holes and the heavy flag, and invents neither.
  claim every blockage: Blockage {
    result.has(:blocked(blockage)) == (decided.blockage == blockage)
  }

  claim result.has(:needs_studs) == decided.needs_studs

  // It does the same for a caption's reason.
  claim every obstacle: Obstacle {
    result.has(:caption_blocked(obstacle))
      == (drilling.caption_obstacle(plan, plan.pictures[index]) == obstacle)
  }

  // A cleat gets advice just when it has that flag.
  claim every cleat: Cleat {
    result.has(:cleat_advice(cleat))
      == (decided.needs_studs and plan.pictures[index].frame.hardware == :cleat(cleat))
  }

  picture = plan.pictures[index]
  hanging = drilling.hanging(plan, picture)
  var found = List<Problem>()
  if hanging.blockage is some(blockage) { found.push(:blocked(blockage)) }
  if drilling.caption_obstacle(plan, picture) is some(obstacle) {
    found.push(:caption_blocked(obstacle))
  }

  if hanging.needs_studs {
    found.push(:needs_studs)
    if picture.frame.hardware is :cleat(cleat) { found.push(:cleat_advice(cleat)) }
  }

  if hanging.holes.any(hole => hole.y > picture.outline().top) { found.push(:hook_shows) }
  if picture.caption_outline() is some(caption) and not plan.wall.outline().encloses(caption) {
    found.push(:caption_off_wall)
  }

  own = footprint(picture)
  for area in plan.areas {
    if area.kind is :switch and own.covers(area.outline()) { found.push(:covers_switch(area.name)) }
  }

  overlapped = overlapped_by(plan.pictures, index)
  if overlapped.first() is some(first) {
    found.push(:overlaps(plan.pictures[first].title(), overlapped.size - 1))
  }

  found
}

// The other pictures that this one or its caption overlaps.
fn overlapped_by(pictures: [Picture], index: Size) -> List<Size> {
  own = footprint(pictures[index])
  var found = List<Size>()
  for at, other in pictures {
    if own.overlaps(footprint(other)) and at != index { found.push(at) }
  }

  found
}

// The pictures that have any problem.
pub fn flagged(plan: Plan) -> List<Size> {
  var found = List<Size>()
  for index in 0..plan.pictures.size {
    if not problems(plan, index).is_empty() { found.push(index) }
  }

  found
}

// The parts of the wall that a picture takes up.
type Footprint { frame: Rect, caption: Rect? }

fn footprint(picture: Picture) -> Footprint {
  Footprint { frame: picture.outline(), caption: picture.caption_outline() }
}

fn Footprint.covers(self, rect: Rect) -> Bool {
  @frame.overlaps(rect) or (@caption is some(caption) and caption.overlaps(rect))
}

fn Footprint.overlaps(self, other: Footprint) -> Bool {
  @covers(other.frame) or (other.caption is some(caption) and @covers(caption))
}

pub fn Problem.message(self, plan: Plan, picture: Picture) -> Text {
  match self {
    :blocked(:hook(:edge_of_wall)) => "DO NOT DRILL: a hook would be off the wall."
    :blocked(:hook(:area(name))) => "DO NOT DRILL: a hook would be in a no-drill area ({name})."
    :blocked(:no_spot(NoSpot { side, area: some(name) })) =>
      "DO NOT DRILL: no screw fits the cleat's {side.name} side ({name} is in the way)."
    :blocked(:no_spot(NoSpot { side, area: none })) =>
      "DO NOT DRILL: the cleat's {side.name} side is all on studs' edges."
    :caption_blocked(:edge_of_wall) => "DO NOT DRILL for the caption: a screw is off the wall."
    :caption_blocked(:area(name)) =>
      "DO NOT DRILL for the caption: a screw is in a no-drill area ({name})."
    :needs_studs => {
      limit = plan.units.weight(plan.wall.weight_limit)
      "HEAVY: over {limit}, and not every {picture.frame.hardware.fastener()} meets a stud."
    }
    :cleat_advice(cleat) => match screws.shortest_longer(plan, picture, cleat) {
      some(length) =>
        "The shortest cleat that would clear that here is {plan.units.length(length)}."
      none => "No longer cleat that fits the frame would clear that here."
    }
    :hook_shows => "A hook will show above the frame."
    :caption_off_wall => "Its caption is off the wall."
    :covers_switch(name) => "It or its caption covers a switch or outlet ({name})."
    :overlaps(first, 0) => "It or its caption overlaps {first}."
    :overlaps(first, others) => "It or its caption overlaps {first}, and {others} more."
  }
}
