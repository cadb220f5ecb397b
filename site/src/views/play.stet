// The game's screen: the stall, and the panel beside it.
import ../game/clock
import ../game/moves
import ../game/on_show
import ../game/today
import ../scene/timeline { Pose }
import ./closing { Receipt }
import ./in_sight { StageInSight }
import ./panel { Panel }
import ./pile { Pile }
import ./progress { Progress }
import ./scrubber { Scrubber }
import ./stall { Countdown, Shutter, Stall }
import ./words

// Once a stack has been counted, the player can wind its count back and forth. This is kept out
// here so that it outlasts a visit to the back room.
var percent_apart = 100

task reset_slider {
  restart on today.day

  @percent_apart = 100
}

pub view Play() {
  task keep_time {
    run while today.is_moving

    clock.start()

    // The time since the last frame counts too, or each break would add a frame to the look.
    on_exit(() => clock.tick())
    loop {
      _ = await Window.next_frame()
      moves.advance()
    }
  }

  <div class="workspace" class.closed={today.is_closed}>
    if today.is_closed {
      <Receipt outcomes={today.day.outcomes} is_replay={today.is_replay}/>
    } else {
      <Stage/>
    }
    <div class="sidebar">
      <Panel/><Progress kind={today.market.kind} outcomes={today.revealed}/>
    </div>
  </div>
}

view Stage() {
  live title = words.title_of(on_show.exhibit.shape.form, on_show.exhibit.sold > 0)
  live pose = match today.phase {
    :counting => timeline.pose_at(clock.seconds, on_show.exhibit.slices.size)
    :counted => timeline.pose_by_percent(@percent_apart, on_show.exhibit.slices.size)
    else => Pose {}
  }

  live shutter = match today.phase {
    :looking => timeline.shutter_in_look(clock.seconds)
    :paused | :guessing => 1.0
    :counting => timeline.shutter_in_count(clock.seconds)
    else => 0.0
  }

  live is_shut = today.phase is :paused | :guessing
  live sign = if today.phase is :looking | :paused and clock.seconds < 1.0 {
    "Ready?"
  } else {
    "How many?"
  }

  <StageInSight>
    <Stall label={if @is_shut { "The stall, with its shutter down" } else { "Oranges: {@title}" }}>
      if not @is_shut { <Pile exhibit={on_show.exhibit} pose={@pose}/> }
      if today.phase == :looking { <Countdown left={timeline.look_left(clock.seconds)}/> }
      if @shutter > 0.0 { <Shutter closed={@shutter} sign={@sign}/> }
    </Stall>
    if today.phase == :counted { <Scrubber percent={edit @percent_apart}/> }
  </StageInSight>
}
