// The game's screen: the stall, and the panel beside it.
import ../game
import ../scene/timeline
import ./panel { Panel }
import ./pile { Pile }
import ./stall { Countdown, Shutter, Stall }
import ./words

pub view Play() {
  task keep_time {
    run while game.is_moving

    var last_frame = await Window.next_frame()
    loop {
      now = await Window.next_frame()

      // A hidden tab gets no frames. That gap counts as a short one, so the look isn't lost.
      game.advance(min(now - last_frame, 250.0) / 1000.0)
      last_frame = now
    }
  }

  <div class="workspace">
    <Stage/>
    <div class="sidebar"><Panel/></div>
  </div>
}

view Stage() {
  live title = words.title_of(game.exhibit.shape.form, game.exhibit.sold > 0)
  live shutter = match game.phase {
    :looking => timeline.shutter_in_look(game.seconds)
    :guessing => 1.0
    :counting => timeline.shutter_in_count(game.seconds)
    else => 0.0
  }

  live is_guessing = game.phase == :guessing

  <Stall
    label={if @is_guessing { "The stall, with its shutter down" } else { "Oranges: {@title}" }}
  >
    if not @is_guessing { <Pile exhibit={game.exhibit} pose={game.pose}/> }
    if game.phase == :looking { <Countdown left={timeline.look_left(game.seconds)}/> }
    if @shutter > 0.0 {
      <Shutter
        closed={@shutter}
        sign={if game.phase == :looking and game.seconds < 1.0 { "Ready?" } else { "How many?" }}
      />
    }
  </Stall>
}
