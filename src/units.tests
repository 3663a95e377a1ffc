test "millimetres are whole numbers" {
  expect Units.metric.parse_length(each("450", " 450 ", "450mm", "450 mm")) == 450
  expect Units.metric.parse_length("-20") == -20
  expect Units.metric.parse_length(each("", "-", "--4", "4.5", "4 5", "45cm", "1000001")) is none
}

test "inches can be typed as they're read off a tape" {
  expect Units.imperial.parse_length(each("17 3/4", "17-3/4", "17.75", `17 12/16"`, "17.75 in"))
    == 284
  expect Units.imperial.parse_length(each("1/2", ".5", "0.5")) == 8
  expect Units.imperial.parse_length("-1 1/2") == -24
}

test "inches that aren't on the tape are refused, and not rounded" {
  expect Units.imperial.parse_length(each("1/3", "1/32", "0.1", "0.06251")) is none
  expect Units.imperial.parse_length(each("1/0", "/2", "1 2 3/4", "--1/2", "--1", "62501")) is none
}

test "inches are shown in lowest terms" {
  expect [0, 1, 8, 16, 284, -24].map(ticks => Units.imperial.number(ticks))
    == ["0", "1/16", "1/2", "1", "17 3/4", "-1 1/2"]
}

test "a length reads back as it's shown" (units: Units, ticks: SignedLength) {
  expect units.parse_length(units.number(ticks)) == ticks
  expect units.parse_length(units.length(ticks)) == ticks
}

test "a weight reads back as it's shown" (units: Units, weight: Weight) {
  expect units.parse_weight(units.weight(weight)) == weight
}

test "a weight has two places at most, and isn't negative" {
  expect Units.metric.parse_weight(each("", "-1", "1.005", "3 lb")) is none
}

test "no typing makes a parser panic" (units: Units, typed: Text) {
  _ = units.parse_length(typed)
  _ = units.parse_weight(typed)
}

type Inches = Int where 0 <= it <= 64

test "a fraction is read only if it's less than an inch, and on the tape" (whole: Inches?) {
  (prefix, inches) = if whole is some(n) { ("{n}{each(" ", "-")}", Int(n)) } else { ("", 0) }
  for bottom in 0..=32 {
    for top in 0..=64 {
      marks = List.filled_by(16, mark => mark)
      mark = marks.first_where(mark => bottom > 0 and mark * bottom == top * 16)
      expect Units.imperial.parse_length("{prefix}{top}/{bottom}")
        == mark.map(sixteenths => 16 * inches + sixteenths)
    }
  }
}
