// A lemma about a wholesale market's stacks.
part of wholesale

spec fn is_whole(stack: Stack) -> Bool {
  stack.oranges.size == stack.shape.size_of_layers(stack.shape.side)
}

// The limits that are about a day's ten stacks together.
pub proof fn keeps_its_limits(number: MarketNumber, stacks: [Stack]) {
  require stacks.size == 10
  require every round, stack in stacks {
    stack_for(number, round) returns _ and identical(stack, stack_for(number, round))
  }

  claim every form: Form { stacks.count(stack => stack.shape.form == form) == 2 }
  claim every stack in stacks[..4] { is_whole(stack) and not stack.shape.form.is_in_corner() }
  claim stacks.count(stack => not is_whole(stack)) == 3
  claim every i in 0..10 {
    every j in 0..i { stacks[i].oranges.size != stacks[j].oranges.size }
  }

  claim stacks.count(stack => stack.oranges.size < 100) >= 2
  claim stacks.count(stack => stack.oranges.size > 600) >= 2

  spec lots = lots_for(number)
  prove every round, stack in stacks {
    stack.shape == lots[round].shape
      and stack.oranges.size == lots[round].size()
      and is_whole(stack) == (lots[round].sold == 0)
  }

  prove identical(stacks.map(stack => stack.shape.form), lots.map(lot => lot.shape.form))
  prove identical(stacks.map(stack => not is_whole(stack)), lots.map(lot => lot.sold > 0))

  spec sizes = stacks.map(stack => stack.oranges.size)
  prove identical(sizes, lots.map(lot => lot.size()))
  prove is_varied(sizes)
  prove sizes.count(size => size < 100) == stacks.count(stack => stack.oranges.size < 100)
  prove sizes.count(size => size > 600) == stacks.count(stack => stack.oranges.size > 600)
}
