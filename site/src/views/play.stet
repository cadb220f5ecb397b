// The game's screen: the stall, and the panel beside it.
import ../game
import ../scene/timeline { Pose }
import ./closing { Receipt }
import ./panel { Panel }
import ./pile { Pile }
import ./progress { Progress }
import ./scrubber { Scrubber }
import ./stall { Countdown, Shutter, Stall }
import ./words

// Once a stack has been counted, the player can wind its count back and forth. This is kept out
// here so that it outlasts a visit to the back room.
var percent_apart = 100

task reset_slider {
  restart on game.day

  @percent_apart = 100
}

pub view Play() {
  task keep_time {
    run while game.is_moving

    game.start_clock()

    // The time since the last frame counts too, or each break would add a frame to the look.
    on_exit(() => game.tick())
    loop {
      _ = await Window.next_frame()
      game.advance()
    }
  }

  // On a small screen the player may have scrolled down to the chart, or their keyboard may have.
  // So may the focus, as it moves to the next button at the end of a count.
  task show_stall {
    run while game.is_moving or game.phase == :counted
    restart on game.phase

    await next_draw()

    // A pinned stage is always in view, but may be over the panel, so this goes to its own place.
    Window.scroll_into_view("stage-top")
    Window.scroll_into_view("stage")
  }

  task show_field {
    run while game.phase == :guessing

    await next_draw()
    Window.scroll_into_view("guess-form")
  }

  <div class="workspace" class.closed={game.is_closed}>
    if game.is_closed {
      <Receipt outcomes={game.day.outcomes} is_replay={game.is_replay}/>
    } else {
      <Stage/>
    }
    <div class="sidebar"><Panel/><Progress kind={game.today.kind} outcomes={game.revealed}/></div>
  </div>
}

view Stage() {
  live title = words.title_of(game.exhibit.shape.form, game.exhibit.sold > 0)
  live pose = match game.phase {
    :counting => timeline.pose_at(game.seconds, game.exhibit.slices.size)
    :counted => timeline.pose_by_percent(@percent_apart, game.exhibit.slices.size)
    else => Pose {}
  }

  live shutter = match game.phase {
    :looking => timeline.shutter_in_look(game.seconds)
    :paused | :guessing => 1.0
    :counting => timeline.shutter_in_count(game.seconds)
    else => 0.0
  }

  live is_shut = game.phase is :paused | :guessing
  live sign = if game.phase is :looking | :paused and game.seconds < 1.0 {
    "Ready?"
  } else {
    "How many?"
  }

  <div id="stage-top"></div>
  <div id="stage" class="stage" class.pinned={game.phase == :looking}>
    <Stall label={if @is_shut { "The stall, with its shutter down" } else { "Oranges: {@title}" }}>
      if not @is_shut { <Pile exhibit={game.exhibit} pose={@pose}/> }
      if game.phase == :looking { <Countdown left={timeline.look_left(game.seconds)}/> }
      if @shutter > 0.0 { <Shutter closed={@shutter} sign={@sign}/> }
    </Stall>
    if game.phase == :counted { <Scrubber percent={edit @percent_apart}/> }
  </div>
}
