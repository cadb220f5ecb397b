// Customers help themselves to a stack. This file only says which oranges they'd like, and
// `Stack.sell` decides which they may have.
import random { Rng }
import ./stack { Stack }

pub type Percent = Int where 0 <= it <= 100

// Sells that percentage of the stack, rounded down. With the same random numbers, a larger
// percentage sells the same oranges and then some more.
pub fn serve(edit stack: Stack, percent: Percent, edit rng: Rng) {
  claim stack.oranges.size == old stack.oranges.size - old stack.oranges.size * percent / 100
  claim stack.shape == old stack.shape

  keep = stack.oranges.size - stack.oranges.size * percent / 100

  // The day's customers crowd one side of the table. They take from the top, and from near them.
  side = (150.0 * rng.float() - 20.0).to_radians()
  var wishes = stack.oranges.map(place => {
    at = stack.packing().center(place)
    nearness = at.x * side.cos() + at.y * side.sin()
    (place, at.z + 0.5 * nearness + 1.6 * rng.float())
  })

  wishes.sort_by(((_, appeal)) => -appeal)
  while stack.oranges.size > keep {
    sold = wishes.find_where(((place, _)) => stack.sell(place))
      else panic("nothing rests on the top layer's front orange, and nothing hides it")
    wishes.remove(sold)
  }
}
