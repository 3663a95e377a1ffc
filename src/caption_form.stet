// The form for a picture's caption.
import ./caption { Caption, Side }
import ./form { Field, FixedBy, Form, invalid }
import ./plan { Picture }
import ./units { PositiveLength, ticks_per_inch }

fn has_screws(form: Form) -> Bool { FixedBy.all[form.choice(:fixed_by)] is :screws }

pub fn fields(form: Form) -> List<Field> {
  shown: List<Field> = [:caption, :width, :height, :side, :gap, :slide, :fixed_by]
  if has_screws(form) { shown + [:screws_from_ends] } else { shown }
}

pub fn fill(edit form: Form, picture: Picture) {
  (width, height, gap) = match form.units {
    :metric => (150, 100, 50)
    :imperial => (6 * ticks_per_inch, 4 * ticks_per_inch, 2 * ticks_per_inch)
  }

  caption = picture.caption
    else Caption { text: picture.name, width, height, side: :below, gap, slide: 0 }

  form.set(:caption, caption.text)
  form.set_length(:width, caption.width)
  form.set_length(:height, caption.height)
  form.choose(:side, Int(caption.side))
  form.set_length(:gap, caption.gap)
  form.set_length(:slide, caption.slide)
  if caption.screws_from_ends is some(inset) {
    form.choose(:fixed_by, Int(FixedBy.screws))
    form.set_length(:screws_from_ends, inset)
  }
}

pub fn read(form: Form) -> Caption? {
  if form.text(:caption).is_blank() { return none }
  text = form.words(:caption)
  width = form.positive_length(:width)
  Caption {
    text,
    width,
    height: form.positive_length(:height),
    side: Side.all[form.choice(:side)],
    gap: form.length(:gap),
    slide: form.signed_length(:slide),
    screws_from_ends: if has_screws(form) { read_inset(form, width) } else { none },
  }
}

fn read_inset(form: Form, width: PositiveLength) -> PositiveLength {
  inset = form.positive_length(:screws_from_ends)
  if 2 * inset >= width {
    fail invalid(:screws_from_ends, "it must be less than half the caption's width")
  }

  inset
}
