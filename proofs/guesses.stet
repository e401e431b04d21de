// Why a guess and an unsure answer come to the same clues.

import /core/answers { Answer }
import /core/clues { Clue, sum_up }
import /core/guide { Guide }
import /rules
import ./same_clues { alike_answers_agree, lists_follow }

pub proof fn guess_gives_the_same_clues(
  guide: Guide,
  said: [Answer],
  other: [Answer],
  at: Int,
  clues: [Clue],
  other_clues: [Clue],
) {
  require rules.owns_up_to_a_guess(guide, said, other, at)
  require sum_up(guide, clues, said), sum_up(guide, other_clues, other)
  claim clues == other_clues

  prove every place in 0..said.size {
    every clue: Clue {
      clue.is_from(guide, said, place) == clue.is_from(guide, other, place)
    }
  } by {
    guess_gives_the_same_clue(guide, said, other, at, place, clue)
  }

  lists_follow(guide, said, other, clues, other_clues)
}

proof fn guess_gives_the_same_clue(
  guide: Guide,
  said: [Answer],
  other: [Answer],
  at: Int,
  place: Int,
  clue: Clue,
) {
  require rules.owns_up_to_a_guess(guide, said, other, at), 0 <= place < said.size
  claim clue.is_from(guide, said, place) == clue.is_from(guide, other, place)

  alike_answers_agree(guide, clue, said[place], other[place])
  if place != at and rules.stands(said, place) {
    prove rules.is_guess(guide, said, place) == rules.is_guess(guide, other, place)
  }
}
