// Plans and pictures that several modules' tests share. Every wall is 4000 by 2400 mm with a limit
// of 10 kg, and every picture is called Rossi family.
import ../caption { Caption, Side }
import ../frame { Cleat, Frame, Hardware, Wire }
import ../plan { Area, Group, Picture, Plan, Spacing, Stud, Wall }
import ../units { Length, PositiveLength, Weight }

// Its studs have these centers and widths.
pub fn wall_with_studs(studs: [(Int, Int)], pictures: [Picture] = []) -> Plan {
  Plan {
    units: :metric,
    wall: Wall { width: 4000, height: 2400, weight_limit: 10 },
    studs: studs.map(((center, width)) => Stud { center, width }),
    pictures,
  }
}

// Their seam is 1200 across.
pub const doubled_stud: List<(Int, Int)> = [(1181, 38), (1219, 38)]

// Its studs are at 200 and every 400 after it.
pub fn wall_with_ten_studs(pictures: [Picture] = []) -> Plan {
  wall_with_studs(List.filled_by(10, at => (200 + 400 * at, 38)), pictures)
}

// Its switch keeps drills out of the square from (150, 1050) to (350, 1250), and it has studs at
// 1000 and 1400.
pub fn wall_with_switch(pictures: [Picture] = []) -> Plan {
  switch = Area {
    name: "Light switch",
    kind: :switch,
    left: 200,
    bottom: 1100,
    width: 100,
    height: 100,
    clearance: 50,
  }

  Plan { ..wall_with_studs([(1000, 38), (1400, 38)], pictures), areas: [switch] }
}

// A no-drill area from the floor to the ceiling, with a clearance of 50.
pub fn upright(name: Str, center: Length, width: PositiveLength) -> Area {
  left = center - width / 2
  Area { name, kind: :hidden, left, bottom: 0, width, height: 2400, clearance: 50 }
}

// It rises 120, so its hole is 30 below the top edge.
const one_hook_wire = Hardware.wire(Wire { span: 320, length: 400 })

// A 500 by 400 frame, whose hardware is 150 below its top edge.
pub fn picture_from_corner(
  left: Length,
  bottom: Length,
  hardware: Hardware = one_hook_wire,
  weight: Weight = 2,
  number: u32 = 1,
) -> Picture {
  frame = Frame { width: 500, height: 400, weight, hardware, drop: 150, hook_offset: 0 }
  Picture { number, name: "Rossi family", frame, left, bottom }
}

// A 400 by 300 frame that's centered 1400 up. Its hook is 1530 up.
pub fn sawtooth_centered(across: Length, weight: Weight = 2, number: u32 = 1) -> Picture {
  frame = Frame { width: 400, height: 300, weight, hardware: :sawtooth, drop: 20, hook_offset: 0 }
  Picture { number, name: "Rossi family", frame, left: across - 200, bottom: 1250 }
}

// A 150 by 100 caption, whose screws are 15 from its ends.
pub fn plaque(side: Side = :below) -> Caption {
  Caption { text: "1911", width: 150, height: 100, side, gap: 50, slide: 0, screws_from_ends: 15 }
}

// The frame on a sawtooth, with a plaque. Screws below it are 1150 up.
pub fn plaque_centered(across: Length, weight: Weight = 2, caption: Caption = plaque()) -> Picture {
  Picture { ..sawtooth_centered(across, weight), caption }
}

// A 700 by 500 frame that's centered 1400 up. Its cleat's screws are 1575 up.
pub fn cleat_centered(
  across: Length,
  length: PositiveLength = 600,
  weight: Weight = 25,
) -> Picture {
  hardware = Hardware.cleat(Cleat { length, screws_below: 15 })
  frame = Frame { width: 700, height: 500, weight, hardware, drop: 60, hook_offset: 0 }
  Picture { number: 1, name: "Rossi family", frame, left: across - 350, bottom: 1150 }
}

// A group whose frames start at 1000, 1600 and 2200.
pub fn row_of_three() -> Plan {
  group = Group { id: 1, spacing: Spacing { direction: :row, gap: 100, alignment: :centers } }
  wall_with_switch(List.filled_by(3, at => {
    Picture { ..picture_from_corner(1000 + at * 600, 1200, number: u32(at + 1)), group }
  }))
}

pub fn one_sawtooth() -> Plan { wall_with_ten_studs([sawtooth_centered(1200)]) }

// Its hook is 2250 across and 1570 up.
pub fn one_picture() -> Plan { wall_with_switch([picture_from_corner(2000, 1200)]) }

pub fn two_pictures() -> Plan {
  wall_with_switch([picture_from_corner(2000, 1200), picture_from_corner(3000, 1000, number: 2)])
}

// Each frame's left and bottom edges.
pub fn corners(plan: Plan) -> List<(Int, Int)> {
  plan.pictures.map(picture => (Int(picture.left), Int(picture.bottom)))
}
