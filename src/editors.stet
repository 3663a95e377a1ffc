// What each form asks for, how it's filled in at first, and what it does to the plan.
import ./form { Field, Form }
import ./picture_form
import ./plan { Item, Plan, Wall }

// A position of none is for something new.
pub type Subject = wall | picture(Size?)

pub data Editor { subject: Subject, form: Form, error: Text = "" }

pub fn Editor.new(plan: Plan, subject: Subject) -> Editor {
  var form = Form(plan.units)
  match subject {
    :wall => fill_wall(edit form, plan.wall)
    :picture(none) => picture_form.fill_new(edit form, plan)
    :picture(some(index)) => picture_form.fill(edit form, plan.pictures[index])
  }

  Editor { subject, form }
}

pub fn Editor.title(self) -> Text {
  match @subject {
    :wall => "Wall"
    :picture(none) => "New picture"
    :picture(some(_)) => "Picture"
  }
}

pub fn Editor.fields(self) -> List<Field> {
  match @subject {
    :wall => [:width, :height, :weight_limit]
    :picture(_) => picture_form.fields(@form)
  }
}

// Returns what to select, if the form has added something.
pub fn Editor.apply(self, edit plan: Plan) -> Item? {
  match @subject {
    :wall => plan.wall = read_wall(@form)
    :picture(none) => {
      plan.pictures.push(picture_form.read(@form, plan.unused_number()))
      return :picture(plan.pictures.size - 1)
    }
    :picture(some(index)) =>
      plan.pictures[index] = picture_form.read(@form, plan.pictures[index].number)
  }

  none
}

fn fill_wall(edit form: Form, wall: Wall) {
  form.set_length(:width, wall.width)
  form.set_length(:height, wall.height)
  form.set_weight(:weight_limit, wall.weight_limit)
}

fn read_wall(form: Form) -> Wall {
  Wall {
    width: form.positive_length(:width),
    height: form.positive_length(:height),
    weight_limit: form.weight(:weight_limit),
  }
}
