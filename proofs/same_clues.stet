// When two conversations come to the same clues.

import /core/allowed { has_one_form }
import /core/answers { Answer }
import /core/clues { Clue, same_values_agree, sum_up }
import /core/guide { Guide }
import /rules

pub proof fn alike_answers_agree(guide: Guide, clue: Clue, one: Answer, other: Answer) {
  require one.trait == other.trait, rules.are_alike(guide, one, other)
  claim clue.allowed.is_of(guide, one) == clue.allowed.is_of(guide, other)
  claim if clue.trait == one.trait and clue.allowed.is_of(guide, one) {
    clue.agrees_with(guide, one) and clue.agrees_with(guide, other)
  }

  if clue.trait == one.trait and clue.allowed.is_of(guide, one) {
    same_values_agree(guide, clue, one)
  }
}

// If each answer gives the same clue in both conversations, the lists of clues are the same.
pub proof fn lists_follow(
  guide: Guide,
  said: [Answer],
  other: [Answer],
  clues: [Clue],
  other_clues: [Clue],
) {
  require sum_up(guide, clues, said), sum_up(guide, other_clues, other), said.size == other.size
  require every place in 0..said.size {
    every clue: Clue {
      clue.is_from(guide, said, place) == clue.is_from(guide, other, place)
    }
  }

  claim clues == other_clues

  prove every clue in clues { other_clues.has(clue) } by {
    is_listed(guide, other, other_clues, clue)
  }

  order_tells(clues, other_clues, clues.size)
}

// An answer has only one clue.
proof fn is_listed(guide: Guide, said: [Answer], clues: [Clue], clue: Clue) {
  require sum_up(guide, clues, said), any place in 0..said.size { clue.is_from(guide, said, place) }
  claim clues.has(clue)

  prove every place in 0..said.size {
    every listed in clues {
      if clue.is_from(guide, said, place) and listed.is_from(guide, said, place) { listed == clue }
    }
  } by {
    has_one_form(guide, said[place], listed.allowed, clue.allowed)
  }
}

spec fn is_in_trait_order(clues: [Clue]) -> Bool {
  every at in 0..clues.size {
    every before in 0..at { clues[before].trait < clues[at].trait }
  }
}

// Two lists that have the same clues, in the order of their traits, begin alike.
proof fn order_tells(one: [Clue], other: [Clue], count: Int) {
  require is_in_trait_order(one), is_in_trait_order(other), 0 <= count <= one.size
  require every clue in one { other.has(clue) }, every clue in other { one.has(clue) }
  claim count <= other.size and every at in 0..count { one[at] == other[at] }

  if count > 0 { order_tells(one, other, count - 1) }
}
