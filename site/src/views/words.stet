// The grocer's sentences.
import ../rules/day { Outcome }
import ../rules/shape { Form }

pub fn title_of(form: Form, is_part_sold: Bool) -> Text {
  if is_part_sold { "{form.title}, partly sold" } else { form.title }
}

pub fn miss_of(outcome: Outcome) -> Text {
  miss = outcome.guess - outcome.total()
  if miss == 0 {
    "Exactly right!"
  } else if miss < 0 {
    "{-miss} too few"
  } else {
    "{miss} too many"
  }
}
