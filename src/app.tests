// Random edits to a member of a group, against a model that's written from the rules.
import random
import ./form { Field }
import ./frame { Frame }
import ./plan { Alignment, Direction, Group, Picture, Spacing, Wall }
import ./test_helpers/samples { sawtooth_centered }

// A frame's place and size, as if its group were a row.
type Member { start: Int, length: Int, low_edge: Int, size: Int }

const room = 40

fn Member.picture(self, number: Size, spacing: Spacing) -> Picture {
  (left, width, bottom, height) = match spacing.direction {
    :row => (@start, @length, @low_edge, @size)
    :column => (@low_edge, @size, @start, @length)
  }

  frame = Frame { width, height, weight: 2, hardware: :sawtooth, drop: 0, hook_offset: 0 }
  Picture {
    ..sawtooth_centered(1200, number: u32(number)),
    frame,
    left,
    bottom,
    group: Group { id: 1, spacing },
  }
}

fn plan_of(members: [Member], spacing: Spacing) -> Plan {
  pictures = List.filled_by(members.size, at => members[at].picture(at + 1, spacing))
  Plan { units: :metric, wall: Wall { width: room, height: room, weight_limit: 10 }, pictures }
}

// From a frame's low edge to its group's line. The program rounds an odd frame's center down, but
// a file may have it rounded up.
fn to_line(size: Int, alignment: Alignment, rounds_up: Bool = false) -> Int {
  match alignment {
    :centers => if rounds_up { size.ceil_div(2) } else { size / 2 }
    :low_edges => 0
    :high_edges => size
  }
}

test "an edit keeps its group's line unless a center is typed, and counts the others that move" {
  var rng = random.new(u64(each(0..300)))
  spacing = Spacing {
    direction: each(Direction.all),
    gap: rng.below(3),
    alignment: each(Alignment.all),
  }

  (alignment, line, rounds_up) = (spacing.alignment, 8 + rng.below(24), rng.below(3) == 0)

  // The first two are odd and even across the line, so that it's clear how they were rounded.
  var was = List<Member>(), start = rng.below(5)
  for at in 0..2 + rng.below(3) {
    (length, size) = (1 + rng.below(7), 2 + 2 * rng.below(4) - at % 2)
    was.push(Member { start, length, low_edge: line - to_line(size, alignment, rounds_up), size })
    start += length + spacing.gap
  }

  index = rng.below(was.size)
  own = was[index]
  (length, size) =
    (if rng.below(2) == 0 { own.length } else { 1 + rng.below(12) }, 1 + rng.below(24))
  slide = if rng.below(4) == 0 { rng.below(5) - 2 } else { 0 }
  lift = if rng.below(4) == 0 and not rounds_up { rng.below(5) - 2 } else { 0 }
  (along, across) = (own.start + own.length / 2 + slide, own.low_edge + own.size / 2 + lift)

  var now = copy was
  (now[index].length, now[index].size) = (length, size)
  now[index].start = along - length / 2
  for at in index + 1..now.size {
    now[at].start = now[at - 1].start + now[at - 1].length + spacing.gap
  }

  for at in reverse 0..index {
    now[at].start = now[at + 1].start - spacing.gap - now[at].length
  }

  new_line = if lift == 0 { line } else { across - size / 2 + to_line(size, alignment) }
  for edit member in now {
    member.low_edge = new_line - to_line(member.size, alignment, rounds_up)
  }

  before = plan_of(was, spacing)
  expect before.check() succeeds
  var app = App.new(before)
  app.open(:existing(:picture(index)))
  edit editor = app.editor else panic("it was just opened")
  typed = if spacing.direction is :row {
    [length, size, along, across]
  } else {
    [size, length, across, along]
  }

  for at, field in [Field.width, :height, :across, :up] { editor.form.set_length(field, typed[at]) }

  fits = now.all(member => {
    0 <= member.start <= room - member.length and 0 <= member.low_edge <= room - member.size
  })

  if not fits {
    expect app.submit() fails _
    expect app.plan == before
    return
  }

  app.submit()
  expect app.plan == plan_of(now, spacing)
  moved = List.filled_by(now.size, at => at != index and now[at] != was[at]).count(it_did => it_did)
  expect app.notice
    == ["", "1 other picture moved.", "2 other pictures moved.", "3 other pictures moved."][moved]
}
