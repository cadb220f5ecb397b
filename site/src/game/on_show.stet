// The stack that's on the stall, and how far its count has got.
import ../rules/dealer
import ../rules/shape { Shape }
import ../rules/stack { Stack }
import ../scene/exhibit { Exhibit }
import ../scene/timeline
import ./clock
import ./today

// Its market and its round. They stay the same from the look to the end of the count.
live dealt = match today.phase {
  :waiting => none
  :looking | :paused | :guessing => some((today.market, today.day.outcomes.size))
  :counting | :counted => some((today.market, today.day.outcomes.size - 1))
}

// Between rounds there's a stack for show, which is never asked about.
pub live exhibit = Exhibit(match @dealt {
  some((market, round)) => dealer.stack_for(market, round)
  none => Stack(Shape { form: :square, side: 6 })
})

internal live count_length = timeline.count_length(@exhibit.slices.size)

// The layers that have been counted so far, from the top down.
pub live counts = @exhibit.counted_in(timeline.pose_at(clock.seconds, @exhibit.slices.size))
