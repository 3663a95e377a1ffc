fn frame_with(hardware: Hardware) -> Frame {
  Frame { width: 700, height: 500, weight: 3, hardware, drop: 450, hook_offset: 25 }
}

test "a wire on one hook makes two right triangles" {
  wire = Wire { span: 600, length: 1000 }
  expect wire.rise() == 400
  expect frame_with(:wire(wire)).hooks(1000, 1200) == [Point { x: 1350, y: 1675 }]
}

test "a second hook lowers the wire" {
  wire = Wire { span: 600, length: 700, spread: 300 }
  expect Wire { ..wire, spread: 0 }.rise() == 180 and wire.rise() == 132
  expect frame_with(:wire(wire)).hooks(1000, 1200)
    == [Point { x: 1200, y: 1407 }, Point { x: 1500, y: 1407 }]
}

test "hooks right above the anchors leave the wire's ends upright" {
  expect Wire { span: 600, length: 700, spread: 600 }.rise() == 50
}

test "D-rings and a sawtooth don't rise" {
  expect frame_with(:d_rings(600)).hooks(1000, 1200)
    == [Point { x: 1050, y: 1275 }, Point { x: 1650, y: 1275 }]
  expect frame_with(:sawtooth).hooks(1000, 1200) == [Point { x: 1350, y: 1275 }]
}

test "the longest wire doesn't overflow" {
  expect Wire { span: 1, length: 1_000_000 }.rise() == 500_000
}

test "the rise agrees with trigonometry" (span: u16, slack: u16, spread: u16) {
  wire = Wire {
    span: Int(spread) + Int(span) + 1,
    length: Int(spread) + Int(span) + Int(slack) + 2,
    spread: Int(spread),
  }

  leg = F64(wire.length - wire.spread) / 2.0
  angle = (F64(wire.span - wire.spread) / 2.0 / leg).acos()
  expect (F64(wire.rise()) - leg * angle.sin()).abs() < 0.5001
}
