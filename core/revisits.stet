// Chooses which answer to go back to.

import /rules
import ./answers { Answer }
import ./clues { Clue, are_clues_for, has_sure_misfit, sum_up }
import ./guide { Guide }
import ./questions { Field, has_reason, is_worth_putting }
import ./ranks { Rank }

// Returns whether every species is at odds with something that the volunteer is sure of.
pub fn is_contradictory(guide: Guide, clues: [Clue]) -> Bool {
  proved require are_clues_for(guide, clues)
  claim result == every species in 0..guide.species.size { has_sure_misfit(guide, clues, species) }

  every species in 0..guide.species.size {
    clues.any(clue => clue.firmness != :unsure and not clue.fits(guide, species))
  }
}

// Returns an answer to go back to that doesn't fit the leader. Of several, it's the one about the
// trait that's hardest to observe, since that's the likeliest to be wrong.
pub fn contradiction(guide: Guide, clues: [Clue], leader: Rank) -> Clue? {
  proved require are_clues_for(guide, clues), leader.is_for(guide)
  claim if result is some(clue) { guide.has_trait(clue.trait) and clue.can_revisit }
  claim every said: [Answer] {
    if sum_up(guide, clues, said) and result is some(clue) {
      rules.quotes_a_mismatch(guide, said, clue.quote(), leader.species)
    }
  }

  claim every said: [Answer] {
    if sum_up(guide, clues, said) {
      (result is not none) == rules.has_unchecked_mismatch(guide, said, leader.species)
    }
  }

  odd = clues.filter(clue => clue.can_revisit and not clue.fits(guide, leader.species))
  prove every clue in clues {
    if clue.can_revisit and not clue.fits(guide, leader.species) { not odd.is_empty() }
  }

  odd.min_by(clue => guide.traits[clue.trait].ease)
}

// Returns an answer to go back to whose trait could part the contenders. Even one that fits them
// all may be a slip that hides a difference. Of several, it's the one that counts against the most.
pub fn deciding_clue(guide: Guide, clues: [Clue], field: Field) -> Clue? {
  proved require are_clues_for(guide, clues), field.is_for(guide)
  claim if result is some(clue) { guide.has_trait(clue.trait) and clue.can_revisit }
  claim if result is some(clue) { has_reason(guide, field, clue.trait, is_new: false) }
  claim every said: [Answer] {
    if sum_up(guide, clues, said) and result is some(clue) {
      rules.quotes_unchecked(guide, said, clue.quote())
    }
  }

  claim every said: [Answer] {
    if sum_up(guide, clues, said) and result is none {
      every at in 0..said.size {
        not (rules.is_unchecked(guide, said, at)
          and has_reason(guide, field, said[at].trait, is_new: false))
      }
    }
  }

  var deciding = List<Clue>()
  for at, clue in clues {
    invariant every kept in deciding {
      kept.can_revisit and clues.has(kept) and has_reason(guide, field, kept.trait, is_new: false)
    }

    invariant deciding.is_empty() == every earlier in 0..at {
      not (clues[earlier].can_revisit
        and has_reason(guide, field, clues[earlier].trait, is_new: false))
    }

    if clue.can_revisit and is_worth_putting(guide, field, clue.trait, is_new: false) {
      deciding.push(clue)
    }
  }

  deciding.max_by(clue => field.all.sum(rank => if clue.fits(guide, rank.species) {
    0.0
  } else {
    rank.share
  }))
}
