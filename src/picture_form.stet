// The form for a picture's frame, hardware and place.
import ./form { Field, Form, HardwareKind, invalid }
import ./frame { Cleat, Frame, Hardware, Wire, shortest_cleat }
import ./geometry { Point }
import ./plan { Picture, Plan }
import ./units { Length, PositiveLength, ticks_per_inch }

pub fn fields(form: Form) -> List<Field> {
  frame: List<Field> = [:name, :width, :height, :weight, :hardware, :drop]
  hardware: List<Field> = match form.hardware_kind() {
    :wire => [:span, :wire_length, :spread, :hook_offset]
    :d_rings => [:span, :hook_offset]
    :sawtooth => [:hook_offset]
    :cleat => [:cleat_length, :screws_below]
  }

  frame + hardware + [:across, :up]
}

// The measurements start blank, since a guess that was left in would put a hole in the wrong place.
// A wire starts on one hook.
fn start_hardware(edit form: Form) {
  form.choose(:hardware, Int(HardwareKind.wire))
  form.set_length(:spread, 0)
}

pub fn fill_new(edit form: Form, plan: Plan) {
  eye_level = match plan.units {
    :metric => 1450
    :imperial => 57 * ticks_per_inch
  }

  start_hardware(edit form)
  form.set_center(Point { x: plan.wall.width / 2, y: min(eye_level, plan.wall.height * 2 / 3) })
}

pub fn fill(edit form: Form, picture: Picture) {
  frame = picture.frame
  form.set(:name, picture.name)
  form.set_length(:width, frame.width)
  form.set_length(:height, frame.height)
  form.set_weight(:weight, frame.weight)
  form.set_center(picture.outline().center())
  start_hardware(edit form)

  // The hardware has to be chosen before its measurements are set.
  form.choose(:hardware, Int(kind_of(frame.hardware)))
  form.set_length(:drop, frame.drop)
  if frame.hardware is not :cleat(_) { form.set_length(:hook_offset, frame.hook_offset) }
  match frame.hardware {
    :wire(wire) => {
      form.set_length(:span, wire.span)
      form.set_length(:wire_length, wire.length)
      form.set_length(:spread, wire.spread)
    }
    :d_rings(span) => form.set_length(:span, span)
    :sawtooth => {}
    :cleat(cleat) => {
      form.set_length(:cleat_length, cleat.length)
      form.set_length(:screws_below, cleat.screws_below)
    }
  }
}

table kind_of(hardware: Hardware) -> HardwareKind {
  :wire(_)    => :wire
  :d_rings(_) => :d_rings
  :sawtooth   => :sawtooth
  :cleat(_)   => :cleat
}

// Returns the name and the frame. The center is left for picture_edits.stet, since what it means
// depends on the picture's group. The fields are read in the order that they're shown, so the first
// mistake is the one reported.
pub fn read(form: Form) -> (Text, Frame) { (form.words(:name), read_frame(form)) }

fn read_frame(form: Form) -> Frame {
  width = form.positive_length(:width)
  height = form.positive_length(:height)
  weight = form.weight(:weight)
  drop = form.length(:drop)
  if drop > height {
    fail invalid(:drop, "it can't be more than the frame's height")
  }

  hardware = read_hardware(form, width, height - drop)
  hook_offset = if hardware is :cleat(_) { 0 } else { form.length(:hook_offset) }
  Frame { width, height, weight, hardware, drop, hook_offset }
}

// `depth` is how much of the frame is below the drop.
fn read_hardware(form: Form, width: Length, depth: Length) -> Hardware {
  match form.hardware_kind() {
    :wire => :wire(read_wire(form, read_span(form, width)))
    :d_rings => :d_rings(read_span(form, width))
    :sawtooth => :sawtooth
    :cleat => :cleat(read_cleat(form, width, depth))
  }
}

fn read_span(form: Form, width: Length) -> PositiveLength {
  span = form.positive_length(:span)
  if span > width {
    fail invalid(:span, "it can't be more than the frame's width")
  }

  span
}

fn read_wire(form: Form, span: PositiveLength) -> Wire {
  length = form.positive_length(:wire_length)
  if length <= span { fail invalid(:wire_length, "it must be more than the span") }

  spread = form.length(:spread)
  if spread > span { fail invalid(:spread, "it can't be more than the span") }
  Wire { span, length, spread }
}

fn read_cleat(form: Form, width: Length, depth: Length) -> Cleat {
  (length, shortest) = (form.signed_length(:cleat_length), shortest_cleat(form.units))
  if length < shortest {
    fail invalid(:cleat_length, "it must be at least {form.units.length(shortest)}")
  }

  if length > width {
    fail invalid(:cleat_length, "it can't be more than the frame's width")
  }

  screws_below = form.positive_length(:screws_below)
  if screws_below >= depth {
    fail invalid(:screws_below, "added to the drop, it must be less than the frame's height")
  }

  Cleat { length, screws_below }
}
