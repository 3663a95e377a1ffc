// What each form asks for, how it's filled in at first, and what it does to the plan.
import ./form { Field, Form }
import ./plan { Item, Plan, Wall }

pub type Subject = | wall

pub data Editor { subject: Subject, form: Form, error: Text = "" }

pub fn Editor.new(plan: Plan, subject: Subject) -> Editor {
  var form = Form(plan.units)
  match subject {
    :wall => fill_wall(edit form, plan.wall)
  }

  Editor { subject, form }
}

pub fn Editor.title(self) -> Text {
  match @subject {
    :wall => "Wall"
  }
}

pub fn Editor.fields(self) -> List<Field> {
  match @subject {
    :wall => [:width, :height, :weight_limit]
  }
}

// Returns what to select, if the form has added something.
pub fn Editor.apply(self, edit plan: Plan) -> Item? {
  match @subject {
    :wall => plan.wall = read_wall(@form)
  }

  none
}

fn fill_wall(edit form: Form, wall: Wall) {
  form.set_length(:width, wall.width)
  form.set_length(:height, wall.height)
  form.set_weight(:weight_limit, wall.weight_limit)
}

fn read_wall(form: Form) -> Wall {
  Wall {
    width: form.positive_length(:width),
    height: form.positive_length(:height),
    weight_limit: form.weight(:weight_limit),
  }
}
