// Everything that the installer has drawn: the wall, what's in it and what hangs on it.
import json { Json }
import ./caption { Caption, is_beside, is_screwed_at }
import ./evenness { are_even }
import ./frame { Bar, Frame, hangs_on, shortest_cleat }
import ./geometry { Point, Rect }
import ./units { Length, PositiveLength, Units, Weight, ticks_per_inch }

// A frame that weighs more than `weight_limit` needs studs.
pub data Wall { width: PositiveLength, height: PositiveLength, weight_limit: Weight }

// A stud runs from the floor to the ceiling.
pub data Stud { center: Length, width: PositiveLength }

// A switch has to stay within reach, but a picture may cover a pipe or a cable.
pub type AreaKind = switch | hidden

// Something that mustn't be drilled, nor may the wall within `clearance` of it.
pub data Area {
  name: Text,
  kind: AreaKind,
  left: Length,
  bottom: Length,
  width: PositiveLength,
  height: PositiveLength,
  clearance: Length,
}

pub type Direction = row | column

// The low edges are the bottoms in a row, and the left edges in a column.
pub type Alignment = centers | low_edges | high_edges

pub data Spacing { direction: Direction, gap: Length, alignment: Alignment }

// The pictures that have the same Group stay evenly spaced, and move as one.
pub data Group { id: u32, spacing: Spacing }

// `number` stays the same when other pictures are removed, so it can be written on the frame.
pub data Picture {
  number: u32,
  name: Text,
  frame: Frame,
  left: Length,
  bottom: Length,
  caption: Caption? = none,
  group: Group? = none,
}

pub data Plan {
  units: Units,
  wall: Wall,
  studs: List<Stud> = [],
  areas: List<Area> = [],
  pictures: List<Picture> = [],
}

pub Plan is Json { is_saved = true }

// Something that can be selected, by its position in one of the plan's lists.
pub type Item = picture(Size) | area(Size) | stud(Size)

// Why a change can't be made, in the installer's words.
pub data Refusal { message: Text }

// An empty wall of an ordinary size, for the installer to correct.
pub fn Plan.new(units: Units) -> Plan {
  wall = match units {
    :metric => Wall { width: 4000, height: 2400, weight_limit: 10 }
    :imperial => Wall { width: 160 * ticks_per_inch, height: 96 * ticks_per_inch, weight_limit: 20 }
  }

  Plan { units, wall }
}

pub fn Wall.outline(self) -> Rect { Rect { left: 0, bottom: 0, right: @width, top: @height } }

// Any nearer to a stud's edge, a screw inside it would break out, and a plaster anchor outside it
// would meet wood.
table stud_margin(units: Units) -> Length {
  :metric   => 10
  :imperial => ticks_per_inch * 3 / 8
}

// How far from its center a hook may be. It's negative if the stud is too narrow for one.
pub fn Stud.reach(self, units: Units) -> Int { @width / 2 - stud_margin(units) }

pub fn Stud.meets(self, units: Units, hole: Point) -> Bool {
  (hole.x - @center).abs() <= @reach(units)
}

// How far from its center a hole is still in it, or too near it for a plaster anchor.
pub fn Stud.outer_reach(self, units: Units) -> Int { (@width - 1) / 2 + stud_margin(units) }

pub fn Stud.is_near(self, units: Units, hole: Point) -> Bool {
  (hole.x - @center).abs() <= @outer_reach(units)
}

pub fn Area.outline(self) -> Rect {
  Rect { left: @left, bottom: @bottom, right: @left + @width, top: @bottom + @height }
}

pub fn Area.no_drill(self) -> Rect { @outline().grown(@clearance) }

pub fn Picture.outline(self) -> Rect {
  claim result.left == @left and result.right == @left + @frame.width
  claim result.bottom == @bottom and result.top == @bottom + @frame.height

  @frame.outline(@left, @bottom)
}

pub fn Picture.caption_outline(self) -> Rect? {
  // A caption is beside its frame, wherever that is.
  claim match (@caption, result) {
    (some(caption), some(place)) => is_beside(caption, @outline(), place)
    (none, none) => true
    else => false
  }

  (try @caption).outline(@outline())
}

pub fn Picture.caption_screws(self) -> List<Point> {
  claim result.is_empty() == (@caption?.screws_from_ends is none)
  claim if not result.is_empty() {
    @caption is some(caption)
      and @caption_outline() is some(place)
      and is_screwed_at(caption, place, result)
  }

  if @caption is some(caption) { caption.screws(@outline()) } else { [] }
}

pub fn Picture.hooks(self) -> List<Point> { @frame.hooks(@left, @bottom) }

// It's none unless the picture hangs by a cleat.
pub fn Picture.bar(self) -> Bar? {
  claim match (@frame.hardware, result) {
    (:cleat(cleat), some(bar)) => hangs_on(@frame, cleat, @left, @bottom + @frame.height, bar)
    (:cleat(_), none) => false
    (_, bar) => bar is none
  }

  :cleat(cleat) = @frame.hardware else return none
  @frame.bar(cleat, @left, @bottom)
}

pub fn Picture.title(self) -> Text { "#{@number} {@name}" }

pub fn Plan.items(self) -> List<Item> {
  List.filled_by(@pictures.size, index => Item.picture(index))
    + List.filled_by(@areas.size, index => Item.area(index))
    + List.filled_by(@studs.size, index => Item.stud(index))
}

pub fn Plan.unused_number(self) -> u32 {
  claim every picture in @pictures { picture.number != result }

  first_unused(@pictures.map(picture => picture.number))
}

pub fn Plan.unused_group_id(self) -> u32 {
  claim every picture in @pictures { picture.group?.id != result }

  first_unused(@pictures.filter_map(picture => picture.group?.id))
}

fn first_unused(numbers: [u32]) -> u32 {
  claim not numbers.has(result)

  used = Set.of(numbers)
  var number: u32 = 1
  while used.has(number) { number += 1 }
  number
}

pub fn Plan.remove(edit self, item: Item) {
  // A picture has to leave its group first.
  claim if is_sound(old self) {
    is_sound(self) or (item is :picture(index) and (old @pictures).get(index)?.group is not none)
  }

  match item {
    :picture(index) => _ = @pictures.remove(index)
    :area(index) => _ = @areas.remove(index)
    :stud(index) => _ = @studs.remove(index)
  }
}

// A stud is just its center line.
pub fn Plan.outline(self, item: Item) -> Rect {
  match item {
    :picture(index) => @pictures[index].outline()
    :area(index) => @areas[index].outline()
    :stud(index) => {
      x = @studs[index].center
      Rect { left: x, bottom: 0, right: x, top: @wall.height }
    }
  }
}

// Refuses a plan that has something off the wall, too short a cleat, two pictures with one number
// or an uneven group.
pub fn Plan.check(self) {
  claim succeeds == is_sound(self)

  wall = @wall.outline()
  if @pictures.first_where(picture => not wall.encloses(picture.outline())) is some(picture) {
    fail off_wall(picture.title())
  }

  if @areas.first_where(area => not wall.encloses(area.outline())) is some(area) {
    fail off_wall(area.name)
  }

  if @studs.first_where(stud => stud.center > @wall.width) is some(stud) {
    fail off_wall("The stud at {@units.length(stud.center)}")
  }

  shortest = shortest_cleat(@units)
  for picture in @pictures {
    if picture.frame.hardware is :cleat(cleat) and cleat.length < shortest {
      fail Refusal { message: "The cleat of {picture.title()} is under {@units.length(shortest)}." }
    }
  }

  if repeated_number(@pictures) is some(number) {
    fail Refusal { message: "Two pictures have the number {number}." }
  }

  if evenness.first_uneven(@pictures) is some(index) {
    fail Refusal { message: "The group that has {@pictures[index].title()} isn't evenly spaced." }
  }
}

fn repeated_number(pictures: [Picture]) -> u32? {
  claim (result is none) == has_distinct_numbers(pictures)

  var seen = Set<u32>()
  for at, picture in pictures {
    invariant every number: u32 {
      seen.has(number) == any i in 0..at { pictures[i].number == number }
    }

    if seen.has(picture.number) { return picture.number }
    seen.add(picture.number)
  }

  none
}

pub fn off_wall(what: Str) -> Refusal { Refusal { message: "{what} would be off the wall." } }

// The claims' terms, which are written from the measurements and share no helper with the code.

pub spec fn is_sound(plan: Plan) -> Bool {
  fits_its_wall(plan)
    and (every picture in plan.pictures { has_no_short_cleat(picture, plan.units) })
    and has_distinct_numbers(plan.pictures)
    and are_even(plan.pictures)
}

// Says that any cleat is at least 100 mm, or 64 sixteenths (4 in), long.
pub spec fn has_no_short_cleat(picture: Picture, units: Units) -> Bool {
  shortest = if units is :metric { 100 } else { 64 }
  picture.frame.hardware is not :cleat(cleat) or cleat.length >= shortest
}

pub spec fn fits_its_wall(plan: Plan) -> Bool {
  (every picture in plan.pictures { is_on_wall(picture, plan.wall) })
    and (every area in plan.areas {
      area.left + area.width <= plan.wall.width and area.bottom + area.height <= plan.wall.height
    })
    and (every stud in plan.studs { stud.center <= plan.wall.width })
}

pub spec fn is_on_wall(picture: Picture, wall: Wall) -> Bool {
  picture.left + picture.frame.width <= wall.width
    and picture.bottom + picture.frame.height <= wall.height
}

pub spec fn has_distinct_numbers(pictures: [Picture]) -> Bool {
  every j in 0..pictures.size {
    every i in 0..j { pictures[i].number != pictures[j].number }
  }
}
