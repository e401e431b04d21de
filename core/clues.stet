// Boils the answers down to at most one clue for each trait, and weighs those against a species.

import /rules
import ./answers { Answer }
import ./guide { Guide }

// A clue's points count against each species that doesn't fit it.
pub table Firmness | points: Int {
  unsure           | 1
  sure             | 2
  confirmed        | 3
}

pub data Clue { trait: Int, value: Int, firmness: Firmness }

pub spec fn are_clues_for(guide: Guide, clues: [Clue]) -> Bool {
  every clue in clues { guide.has_trait(clue.trait) }
}

// Whether the clue is no more than what the volunteer said.
spec fn Clue.is_backed_by(self, said: [Answer]) -> Bool {
  any at in 0..said.size {
    rules.stands(said, at) and said[at].trait == @trait and match @firmness {
      :unsure => said[at].reply == :unsure(@value)
      :sure => said[at].reply == :sure(@value)
      :confirmed => said[at].reply == :sure(@value) and any before in 0..at {
        said[before].trait == @trait and said[before].reply == :sure(@value)
      }
    }
  }
}

pub spec fn are_drawn_from(clues: [Clue], said: [Answer]) -> Bool {
  every at in 0..clues.size {
    clues[at].is_backed_by(said) and every before in 0..at { clues[before].trait < clues[at].trait }
  }
}

// Returns the clues in the order of their traits.
pub fn gather(guide: Guide, answers: [Answer]) -> List<Clue> {
  claim are_clues_for(guide, result)
  claim are_drawn_from(result, answers)

  var found = List<Clue>()
  for trait in 0..guide.traits.size {
    if clue_about(trait, answers) is some(clue) { found.push(clue) }
  }

  found
}

// The latest answer stands. It's confirmed if the volunteer has been sure of it twice.
fn clue_about(trait: Int, answers: [Answer]) -> Clue? {
  claim if result is some(clue) { clue.trait == trait and clue.is_backed_by(answers) }

  latest = try answers.find_last_where(answer => answer.trait == trait)
  match answers[latest].reply {
    :not_seen => none
    :unsure(value) => Clue { trait, value, firmness: :unsure }
    :sure(value) => {
      is_repeat =
        answers[..latest].any(answer => answer.trait == trait and answer.reply == :sure(value))
      Clue { trait, value, firmness: if is_repeat { :confirmed } else { :sure } }
    }
  }
}

pub fn Clue.fits(self, guide: Guide, species: Int) -> Bool {
  proved require guide.has_species(species), guide.has_trait(@trait)

  guide.can_show(species, @trait, @value)
}

spec fn is_misfit(guide: Guide, clue: Clue, species: Int) -> Bool {
  not rules.shows(guide, species, clue.trait, clue.value)
}

pub spec fn has_two_misfits(guide: Guide, clues: [Clue], species: Int) -> Bool {
  any at in 0..clues.size {
    any before in 0..at {
      is_misfit(guide, clues[before], species) and is_misfit(guide, clues[at], species)
    }
  }
}

// Returns the points that count against a species.
pub fn doubt(guide: Guide, clues: [Clue], species: Int) -> Int {
  proved require guide.has_species(species), are_clues_for(guide, clues)
  claim result >= 0
  claim if result == 3 {
    has_two_misfits(guide, clues, species) or any clue in clues {
      is_misfit(guide, clue, species) and clue.firmness == :confirmed
    }
  }

  claim if result >= 4 { has_two_misfits(guide, clues, species) }

  var total = 0
  for at, clue in clues {
    invariant total == 0 or has_two_misfits(guide, clues, species) or any before in 0..at {
      is_misfit(guide, clues[before], species) and total == clues[before].firmness.points
    }

    if not clue.fits(guide, species) { total += clue.firmness.points }
  }

  total
}
