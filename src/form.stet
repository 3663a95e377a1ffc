// A form's text as it's typed, and the values that can be read from it.
import ./units { Length, PositiveLength, SignedLength, Units, Weight, weight_number }

pub type Kind = words | length | weight

pub table Field | label: Str     | kind: Kind | hint: Str {
  width         | "Width"        | :length    | "From edge to edge."
  height        | "Height"       | :length    | "From edge to edge."
  weight_limit  | "Weight limit" | :weight    | "A heavier frame is flagged unless its hooks meet studs."
}

pub data Invalid { field: Field, message: Text }

pub type Form { pub readonly units: Units, texts: Map<Field, Text> }

pub fn Form.new(units: Units) -> Form { Form { units, texts: Map() } }

// A field that hasn't been set is blank.
pub fn Form.text(self, field: Field) -> Str { @texts.get(field) else "" }

pub fn Form.set(edit self, field: Field, text: Str) { @texts[field] = text }

pub fn Form.set_length(edit self, field: Field, ticks: Int) { @set(field, @units.number(ticks)) }

pub fn Form.set_weight(edit self, field: Field, weight: Weight) {
  @set(field, weight_number(weight))
}

pub fn invalid(field: Field, complaint: Str) -> Invalid {
  Invalid { field, message: "{field.label}: {complaint}." }
}

pub fn Form.signed_length(self, field: Field) -> SignedLength {
  @units.parse_length(@text(field)) else fail invalid(field, "type {@units.length_advice}")
}

pub fn Form.length(self, field: Field) -> Length {
  Length.of(@signed_length(field)) else fail invalid(field, "it can't be negative")
}

pub fn Form.positive_length(self, field: Field) -> PositiveLength {
  PositiveLength.of(@signed_length(field)) else fail invalid(field, "it must be more than 0")
}

pub fn Form.weight(self, field: Field) -> Weight {
  @units.parse_weight(@text(field))
    else fail invalid(field, "type a weight in {@units.weight_symbol}, such as 2.5")
}
