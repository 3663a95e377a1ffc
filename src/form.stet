// A form's text as it's typed, and the values that can be read from it.
import unicode
import ./caption { Side }
import ./geometry { Point }
import ./plan { Direction }
import ./units { Length, PositiveLength, SignedLength, Units, Weight, weight_number }

pub type Kind = words | length | weight | choice

pub table Field    | label: Str         | kind: Kind | hint: Str {
  name             | "Name"             | :words     | "What the drilling list calls it."
  width            | "Width"            | :length    | "From outer edge to outer edge."
  height           | "Height"           | :length    | "From outer edge to outer edge."
  wall_width       | "Width"            | :length    | "From the left corner to the right corner."
  wall_height      | "Height"           | :length    | "From the floor to the ceiling."
  across           | "Center across"    | :length    | "From the wall's left corner to its center."
  up               | "Center up"        | :length    | "From the floor to its center."
  weight_limit     | "Weight limit"     | :weight    | "A heavier frame needs a stud for each hook or screw."
  repeat           | "Repeat every"     | :length    | "Center to center, up to the right corner. Blank for one."
  clearance        | "Clearance"        | :length    | "No drilling within this distance of it."
  weight           | "Weight"           | :weight    | "With its glass and backing."
  hardware         | "Hangs by"         | :choice    | "Left and Right choose. A keyhole counts as a sawtooth."
  drop             | "Drop from top"    | :length    | drop_hint
  span             | "Span"             | :length    | "Straight across, between the anchors or the D-rings."
  wire_length      | "Wire length"      | :length    | "Along the wire, from one anchor to the other."
  spread           | "Between hooks"    | :length    | "0 for one hook, or the distance between two."
  hook_offset      | "Hook offset"      | :length    | hook_offset_hint
  cleat_length     | "Cleat length"     | :length    | "The bar on the wall, from end to end."
  screws_below     | "Screws below top" | :length    | "From the bar's top edge down to its screws."
  caption          | "Text"             | :words     | "Ctrl-U clears it. Leave it blank to have no caption."
  side             | "Side"             | :choice    | "Left and Right choose."
  gap              | "Gap"              | :length    | "From edge to edge."
  slide            | "Slide"            | :length    | "From the middle of that side, to the right or up. It may be negative."
  fixed_by         | "Fixed by"         | :choice    | "Left and Right choose."
  screws_from_ends | "Screws from ends" | :length    | "From each end of the caption to the center of its screw."
  search           | "Number or name"   | :words     | "Any part of the name will do."
  direction        | "Arrange in a"     | :choice    | "Left and Right choose."
  row_alignment    | "Line up their"    | :choice    | "Left and Right choose."
  column_alignment | "Line up their"    | :choice    | "Left and Right choose."
}

const drop_hint = "From the frame's top down to the wire's anchors, to where rings or a sawtooth "
  + "rest, or to the top of a cleat's wall bar."

const hook_offset_hint = "How far the hook's nail is above the place that the frame hangs from. "
  + "It's 0 for a bare nail or screw."

// The options of a `:choice` field.
pub fn Field.choices(self) -> List<Str> {
  match self {
    :hardware => HardwareKind.all.map(kind => kind.label)
    :side => Side.all.map(side => side.name)
    :fixed_by => FixedBy.all.map(fixed_by => fixed_by.name)
    :direction => Direction.all.map(direction => direction.name)
    :row_alignment => ["centers", "bottoms", "tops"]
    :column_alignment => ["centers", "left edges", "right edges"]
    else => []
  }
}

pub table HardwareKind | label: Str {
  wire                 | "wire"
  d_rings              | "D-rings"
  sawtooth             | "sawtooth"
  cleat                | "cleat"
}

pub type FixedBy = adhesive | screws

pub data Invalid { field: Field, message: Text }

// Where a field's text is kept. Each kind of hardware has its own measurements, since a drop or a
// span that was taken for one is wrong for another.
type Slot { field: Field, hardware: HardwareKind? }

table measures_hardware(field: Field) -> Bool {
  :drop or :span or :hook_offset => true
  :wire_length or :spread        => true
  :cleat_length or :screws_below => true
  else                           => false
}

pub type Form { pub readonly units: Units, texts: Map<Slot, Text>, choices: Map<Field, Size> }

pub fn Form.new(units: Units) -> Form { Form { units, texts: Map(), choices: Map() } }

fn Form.slot(self, field: Field) -> Slot {
  Slot { field, hardware: if measures_hardware(field) { @hardware_kind() } else { none } }
}

// A field that hasn't been set is blank.
pub fn Form.text(self, field: Field) -> Str { @texts.get(@slot(field)) else "" }

pub fn Form.set(edit self, field: Field, text: Str) { @texts[@slot(field)] = text }

// A choice starts at its first option.
pub fn Form.choice(self, field: Field) -> Size { @choices.get(field) else 0 }

pub fn Form.choose(edit self, field: Field, option: Size) { @choices[field] = option }

pub fn Form.hardware_kind(self) -> HardwareKind { HardwareKind.all[@choice(:hardware)] }

pub fn Form.set_length(edit self, field: Field, ticks: Int) { @set(field, @units.number(ticks)) }

pub fn Form.set_weight(edit self, field: Field, weight: Weight) {
  @set(field, weight_number(weight))
}

pub fn invalid(field: Field, complaint: Str) -> Invalid {
  Invalid { field, message: "{field.label}: {complaint}." }
}

pub fn Form.words(self, field: Field) -> Text {
  words = unicode.trim(@text(field))
  if words.is_empty() { fail invalid(field, "it can't be blank") }
  words
}

pub fn Form.signed_length(self, field: Field) -> SignedLength {
  typed = @text(field)
  more = if @units is :imperial and typed.has('/') { fraction_advice } else { "" }
  @units.parse_length(typed) else fail invalid(field, "type {@units.length_advice}{more}")
}

const fraction_advice =
  ". A fraction's top must be less than its bottom, so write one and a half as 1 1/2"

pub fn Form.length(self, field: Field) -> Length {
  Length.of(@signed_length(field)) else fail invalid(field, "it can't be negative")
}

pub fn Form.positive_length(self, field: Field) -> PositiveLength {
  PositiveLength.of(@signed_length(field)) else fail invalid(field, "it must be more than 0")
}

pub fn Form.weight(self, field: Field) -> Weight {
  @units.parse_weight(@text(field))
    else fail invalid(field, "type a weight in {@units.weight_symbol}, such as 2.5")
}

// Reads the center of something of this size, and returns its left and bottom edges.
pub fn Form.corner(self, width: Length, height: Length) -> (Length, Length) {
  (@edge(:across, width), @edge(:up, height))
}

pub fn Form.edge(self, center: Field, size: Length) -> Length {
  Length.of(@length(center) - size / 2) else fail invalid(center, "that puts an edge off the wall")
}

pub fn Form.set_center(edit self, center: Point) {
  @set_length(:across, center.x)
  @set_length(:up, center.y)
}
