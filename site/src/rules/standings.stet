// How the player does at each shape in the ledger's entries, and which shapes fool them most.
import ./habit { is_middle, median }
import ./ledger { Entry }
import ./shape { Form }

// How the player does at one shape, sold or whole. `points` and `share` are medians.
pub data Standing { form: Form, stacks: Int, points: Int, share: Int }

// It's none if no stack of that shape was guessed.
pub fn standing_at(form: Form, entries: [Entry]) -> Standing? {
  spec guessed = entries.flat_map(entry => entry.marks).filter(mark => mark.form == form)
  claim (result is none) == guessed.is_empty()
  claim if result is some(standing) {
    standing.form == form
      and standing.stacks == guessed.size
      and is_middle(standing.points, guessed.map(mark => mark.points))
      and is_middle(standing.share, guessed.map(mark => mark.share))
  }

  marks = entries.flat_map(entry => entry.marks).filter(mark => mark.form == form)
  if marks.is_empty() { return none }
  Standing {
    form,
    stacks: marks.size,
    points: median(marks.map(mark => mark.points)),
    share: median(marks.map(mark => mark.share)),
  }
}

// The shapes that fool the player most. There are none if they all tie.
pub fn most_fooling(standings: [Standing]) -> List<Standing> {
  claim every it: Standing {
    result.has(it)
      == (standings.has(it)
        and standings.all(other => other.points >= it.points)
        and standings.any(other => other.points > it.points))
  }

  lowest = standings.map(it => it.points).min() else return []
  if standings.all(it => it.points == lowest) { return [] }
  standings.filter(it => it.points == lowest)
}
