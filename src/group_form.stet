// The form for spacing pictures evenly.
import ./form { Field, Form }
import ./plan { Alignment, Direction, Plan, Spacing }
import ./units { ticks_per_inch }

fn direction(form: Form) -> Direction { Direction.all[form.choice(:direction)] }

fn alignment_field(direction: Direction) -> Field {
  match direction {
    :row => :row_alignment
    :column => :column_alignment
  }
}

pub fn fields(form: Form) -> List<Field> { [:gap, :direction, alignment_field(direction(form))] }

// Starts with the spacing that one of them already has, if any does.
pub fn fill(edit form: Form, plan: Plan, chosen: [Size]) {
  gap = match plan.units {
    :metric => 100
    :imperial => 4 * ticks_per_inch
  }

  spacing = chosen.filter_map(index => plan.pictures[index].group?.spacing).first()
    else Spacing { direction: :row, gap, alignment: :centers }

  form.set_length(:gap, spacing.gap)
  form.choose(:direction, Int(spacing.direction))
  form.choose(alignment_field(spacing.direction), Int(spacing.alignment))
}

pub fn read(form: Form) -> Spacing {
  Spacing {
    direction: direction(form),
    gap: form.length(:gap),
    alignment: Alignment.all[form.choice(alignment_field(direction(form)))],
  }
}

// The options of the form's choices are in the order of the cases.
expect Field.row_alignment.choices()[Int(Alignment.high_edges)] == "tops"
expect Field.column_alignment.choices()[Int(Alignment.low_edges)] == "left edges"
