// Chooses which answer to go back to.

import /rules
import ./answers { Answer }
import ./clues { Clue, are_clues_for, are_drawn_from, cover }
import ./guide { Guide }
import ./questions { tells_apart }
import ./ranks { Rank, are_ranks_for }

// A third time settles which of two different answers was the slip.
const most_times_asked = 3

// Returns whether every species is at odds with something that the volunteer is sure of.
pub fn is_contradictory(guide: Guide, clues: [Clue]) -> Bool {
  proved require are_clues_for(guide, clues)
  claim result == every species in 0..guide.species.size { has_sure_misfit(guide, clues, species) }

  every species in 0..guide.species.size {
    clues.any(clue => clue.firmness != :unsure and not clue.fits(guide, species))
  }
}

pub proof fn contradictory_as_said(guide: Guide, said: [Answer], clues: [Clue]) {
  require are_clues_for(guide, clues), are_drawn_from(clues, said), cover(guide, clues, said)
  require every answer in said { guide.has_trait(answer.trait) }
  claim is_contradictory(guide, clues) == rules.fits_no_species(guide, said)

  prove every species in 0..guide.species.size {
    has_sure_misfit(guide, clues, species) == rules.mismatches_a_sure_answer(guide, said, species)
  }
}

spec fn has_sure_misfit(guide: Guide, clues: [Clue], species: Int) -> Bool {
  any clue in clues {
    clue.firmness != :unsure and not rules.shows(guide, species, clue.trait, clue.value)
  }
}

// Returns an answer to go back to that doesn't fit the leader. Of several, it's the one about the
// trait that's hardest to observe, since that's the likeliest to be wrong.
pub fn contradiction(guide: Guide, answers: [Answer], clues: [Clue], leader: Rank) -> Clue? {
  proved require are_clues_for(guide, clues), leader.is_for(guide)
  claim if result is some(clue) { guide.has_trait(clue.trait) and can_revisit(answers, clue) }
  claim if result is some(clue) { clues.has(clue) and not clue.fits(guide, leader.species) }
  claim if result is none {
    every clue in clues {
      clue.fits(guide, leader.species) or not can_revisit(answers, clue)
    }
  }

  odd = clues.filter(clue => can_revisit(answers, clue) and not clue.fits(guide, leader.species))
  odd.min_by(clue => guide.traits[clue.trait].ease)
}

// Returns an answer to go back to whose trait could part the contenders. Even one that fits them
// all may be a slip that hides a difference. Of several, it's the one that counts against the most.
pub fn deciding_clue(guide: Guide, answers: [Answer], clues: [Clue], field: [Rank]) -> Clue? {
  proved require are_clues_for(guide, clues), are_ranks_for(guide, field)
  claim if result is some(clue) { guide.has_trait(clue.trait) and can_revisit(answers, clue) }

  deciding =
    clues.filter(clue => can_revisit(answers, clue) and tells_apart(guide, field, clue.trait))
  deciding.max_by(clue => field.sum(rank => if clue.fits(guide, rank.species) {
    0.0
  } else {
    rank.share
  }))
}

// A volunteer who has owned up to being unsure isn't pressed into being sure.
fn can_revisit(answers: [Answer], clue: Clue) -> Bool {
  clue.firmness == :sure and answers.count(answer => answer.trait == clue.trait) < most_times_asked
}
