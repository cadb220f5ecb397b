// The panel beside the stall, which says what's happening and takes the player's guess.
import ../game/moves
import ../game/on_show
import ../game/today
import ../rules/day { Guess, Outcome }
import ../rules/market { round_count }
import ./closing { Closing }
import ./in_sight
import ./tally { LayerSum, Tally }
import ./words

// It's kept out here so that it outlasts a visit to the back room.
var guess: Guess? = none

task clear_guess {
  restart on today.day

  @guess = none
}

pub view Panel() {
  <section class="card panel" aria-label="Your turn" tabindex="-1">
    match today.phase {
      :waiting if today.is_closed => <Closing/>
      :waiting => if today.day.outcomes.is_empty() { <Welcome/> } else { <WelcomeBack/> }
      :looking | :paused | :guessing => <Question key={(today.market, today.day.outcomes.size)}/>
      :counting | :counted => if today.day.outcomes.last() is some(outcome) {
        <Answer outcome={outcome}/>
      }
    }
  </section>
}

view Welcome() {
  <h2>"How many oranges?"</h2>
  <p>
    "You get five seconds with each of the grocer's ten stacks. Guess how many oranges it holds, "
    <em>"including all those you can't see"</em> ". Then watch it come apart."
  </p>
  if today.market.kind == :wholesale {
    <p>
      "At a wholesale market the stacks come in any order of size, and the ledger tracks these days."
    </p>
  }
  <p class="muted">
    "No tricks: every stack is solid, and any fruit that's been sold leaves a gap you can see."
  </p>
  <button class="primary" autofocus on.click={moves.go_on()}>"Show the first stack"</button>
}

view WelcomeBack() {
  <h2>"Welcome back"</h2>
  <p>"You've guessed at {today.day.outcomes.size} of the grocer's {round_count} stacks."</p>
  <button class="primary" autofocus on.click={moves.go_on()}>
    "Show stack {today.day.outcomes.size + 1}"
  </button>
}

view StackHeading(number: Int) {
  <hgroup>
    <p class="eyebrow">"Stack {number} of {round_count}"</p>
    <h2>{words.title_of(on_show.exhibit.shape.form, on_show.exhibit.sold > 0)}</h2>
  </hgroup>
}

view Question() {
  // The field takes the focus as a look begins or resumes. A phone's keyboard would cover the
  // stack, so there it waits for the shutter.
  var has_keyboard = not Window.matches_media("(pointer: coarse)")

  <StackHeading number={today.day.outcomes.size + 1}/>
  <p role="status">
    if today.phase == :guessing { "Time's up. Count the inside too." } else { "Have a good look." }
  </p>
  <form id={in_sight.form_id} on.submit={if @guess is some(number) { moves.make_guess(number) }}>
    <label>
      "How many oranges?"
      <input
        inputmode="numeric"
        autocomplete="off"
        required
        value={edit @guess}
        autofocus={today.phase == :guessing or (@has_keyboard and today.phase == :looking)}
      />
    </label>
    <button class="primary">"Count them"</button>
  </form>
}

view Answer(outcome: Outcome) {
  <StackHeading number={today.day.outcomes.size}/>
  <dl class="figures">
    <Tally counts={on_show.counts}/>
    <div class="guess"><dt>"Your guess"</dt><dd>{outcome.guess}</dd></div>
  </dl>
  <LayerSum counts={on_show.counts}/>

  // Skip is at the other end from the buttons before and after it, so a double click hits only one.
  <footer>
    if today.phase == :counting {
      <button class="ghost" autofocus on.click={moves.finish_count()}>"Skip the count"</button>
    }
    <p class="result" role="status">
      if today.phase == :counted {
        <strong>{words.miss_of(outcome)}</strong> " "
        <span class="muted">"+{outcome.points().with_noun("point", "points")}"</span>
      }
    </p>
    if today.phase == :counted {
      <button class="primary" autofocus on.click={moves.go_on()}>
        if today.day.round() is none { "See your day" } else { "Next stack" }
      </button>
    }
  </footer>
}
