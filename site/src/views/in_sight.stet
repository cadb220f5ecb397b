// Keeps the stack in sight in a small window, since there's no second look. Its styles are the
// section of style.css that names this file. The parts work together like this.
//
// 1. As a look or a count begins, and as a count ends, `show_stall` scrolls to the stall.
// 2. A browser scrolls to whatever is typed, and the field may be far down the page. So during a
//    look the stage is `.pinned` to the top of the window.
// 3. Pinning is no use if the stall is taller than the window, so `--stage-limit` caps its width.
//    The stall is 5 by 4. Beside the panel it can take the window's whole height, which makes it
//    125dvh wide. Above the panel it's always held to 72dvh, which is nearly three fifths of that
//    height, and leaves the rest for the panel.
// 4. A pinned stage is always in view, so scrolling to it does nothing, though it may be over the
//    panel. The empty `#stage-top` stays at the stage's own place, and is scrolled to first.
// 5. Once the shutter is down the stage is let go, and `show_field` scrolls to the guess.
import ../game/today

// The panel gives this id to the form that takes a guess.
pub const form_id = "guess-form"

pub view StageInSight(children: view()) {
  // The player may have scrolled down to the chart, or their keyboard may have. So may the focus,
  // as it moves to the next button at the end of a count.
  task show_stall {
    run while today.is_moving or today.phase == :counted
    restart on today.phase

    await next_draw()
    Window.scroll_into_view("stage-top")
    Window.scroll_into_view("stage")
  }

  task show_field {
    run while today.phase == :guessing

    await next_draw()
    Window.scroll_into_view(form_id)
  }

  <div id="stage-top"></div>
  <div id="stage" class="stage" class.pinned={today.phase == :looking}>children()</div>
}
