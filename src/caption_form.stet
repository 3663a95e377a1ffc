// The form for a picture's caption.
import ./caption { Caption, Side }
import ./form { Field, Form }
import ./plan { Picture }

pub const fields: List<Field> = [:caption, :width, :height, :side, :gap, :slide]

pub fn fill(edit form: Form, picture: Picture) {
  (width, height, gap) = match form.units {
    :metric => (150, 100, 50)
    :imperial => (96, 64, 32)
  }

  caption = picture.caption
    else Caption { text: picture.name, width, height, side: :below, gap, slide: 0 }

  form.set(:caption, caption.text)
  form.set_length(:width, caption.width)
  form.set_length(:height, caption.height)
  form.choose(:side, Int(caption.side))
  form.set_length(:gap, caption.gap)
  form.set_length(:slide, caption.slide)
}

pub fn read(form: Form) -> Caption? {
  if form.text(:caption).is_blank() { return none }
  Caption {
    text: form.words(:caption),
    width: form.positive_length(:width),
    height: form.positive_length(:height),
    side: Side.all[form.choice(:side)],
    gap: form.length(:gap),
    slide: form.signed_length(:slide),
  }
}
