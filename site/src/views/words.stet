// The grocer's sentences.
import ../rules/day { Outcome }
import ../rules/habit { Habit, Reading }
import ../rules/market { Market }
import ../rules/shape { Form }

pub fn name_of(market: Market) -> Text { "{market.kind.word} {market.number}" }

pub fn title_of(form: Form, is_part_sold: Bool) -> Text {
  if is_part_sold { "{form.title}, partly sold" } else { form.title }
}

pub fn miss_of(outcome: Outcome) -> Text {
  miss = outcome.guess - outcome.total()
  if miss == 0 {
    "Exactly right!"
  } else if miss < 0 {
    "{-miss} too few"
  } else {
    "{miss} too many"
  }
}

pub table verdict_of(habit: Habit) -> Str {
  :skin      => "You count the skin"
  :outgrown  => "The inside outgrows you"
  :short     => "You sell the inside short"
  :whole     => "You see right through them"
  :scattered => "Some high, some low"
  :over      => "You imagine extra fruit"
}

pub fn evidence_of(reading: Reading) -> Text {
  if reading.habit == :outgrown {
    "You allow for {reading.small}% of the hidden fruit in the smaller stacks, but {share(reading.large)} of it in the larger ones."
  } else {
    "Your typical guess allows for {share(reading.overall)} of the hidden fruit. {advice_for(reading.habit)}"
  }
}

fn share(percent: Int) -> Text {
  if percent <= 0 { "none" } else { "{percent}%" }
}

table advice_for(habit: Habit) -> Str {
  :skin or :outgrown or :short => "A pyramid twice as tall holds about seven times as much."
  :whole                       => "The grocer would hire you."
  :scattered                   => "Your misses cancel out, but they're wide."
  :over                        => "A pyramid fills only about a third of its box."
}

pub fn fooled_by(forms: [Form]) -> Text {
  names = forms.map(form => form.title)
  match names.size {
    0 => "No shape fools you more than another"
    1 => "Fools you most: {names[0]}"
    else => "Fool you most: {names[..names.size - 1].join(", ")} and {names[names.size - 1]}"
  }
}

// What a screen reader calls the chart.
pub fn chart_in_words(outcomes: [Outcome]) -> Text {
  if outcomes.is_empty() { return "An empty chart" }
  rounds = outcomes.map(it => "{it.guess} for {it.total()}, with {it.seen} in view")
  "You guessed {rounds.join("; ")}"
}
