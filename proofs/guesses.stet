// Why a guess and an unsure answer come to the same clues.

import /core/answers { Answer }
import /core/clues { Clue, sum_up }
import /core/guide { Guide }
import /rules

pub proof fn guess_gives_the_same_clues(
  guide: Guide,
  said: [Answer],
  other: [Answer],
  at: Int,
  clues: [Clue],
  other_clues: [Clue],
) {
  require rules.owns_up_to_a_guess(guide, said, other, at)
  require sum_up(guide, clues, said), sum_up(guide, other_clues, other)
  claim clues == other_clues

  // Each answer gives the same clue in both conversations, so the lists have the same clues.
  prove every place in 0..said.size {
    every clue: Clue {
      clue.is_from(guide, said, place) == clue.is_from(guide, other, place)
    }
  }

  order_tells(clues, other_clues, clues.size)
}

spec fn is_in_trait_order(clues: [Clue]) -> Bool {
  every at in 0..clues.size {
    every before in 0..at { clues[before].trait < clues[at].trait }
  }
}

// Two lists that have the same clues, in the order of their traits, begin alike.
proof fn order_tells(one: [Clue], other: [Clue], count: Int) {
  require is_in_trait_order(one), is_in_trait_order(other), 0 <= count <= one.size
  require every clue in one { other.has(clue) }, every clue in other { one.has(clue) }
  claim count <= other.size and every at in 0..count { one[at] == other[at] }

  if count > 0 { order_tells(one, other, count - 1) }
}
