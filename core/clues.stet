// Boils the answers down to at most one clue for each trait, and weighs those against a species.

import ./answers { Answer }
import ./guide { Guide }

// A clue's points count against each species that doesn't fit it.
pub table Firmness | points: Int {
  unsure           | 1
  sure             | 2
  confirmed        | 3
}

pub data Clue { trait: Int, value: Int, firmness: Firmness }

pub spec fn are_clues_for(guide: Guide, clues: [Clue]) -> Bool {
  every clue in clues { guide.has_trait(clue.trait) }
}

// Returns the clues in the order of their traits.
pub fn gather(guide: Guide, answers: [Answer]) -> List<Clue> {
  claim are_clues_for(guide, result)

  var found = List<Clue>()
  for trait in 0..guide.traits.size {
    if clue_about(trait, answers) is some(clue) { found.push(clue) }
  }

  found
}

// The latest answer stands. It's confirmed if the volunteer has been sure of it twice.
fn clue_about(trait: Int, answers: [Answer]) -> Clue? {
  latest = try answers.last_where(answer => answer.trait == trait)
  match latest.reply {
    :not_seen => none
    :unsure(value) => Clue { trait, value, firmness: :unsure }
    :sure(value) => {
      times = answers.count(answer => answer.trait == trait and answer.reply == :sure(value))
      Clue { trait, value, firmness: if times >= 2 { :confirmed } else { :sure } }
    }
  }
}

pub fn Clue.fits(self, guide: Guide, species: Int) -> Bool {
  proved require guide.has_species(species), guide.has_trait(@trait)

  guide.can_show(species, @trait, @value)
}

// Returns the points that count against a species.
pub fn doubt(guide: Guide, clues: [Clue], species: Int) -> Int {
  proved require guide.has_species(species), are_clues_for(guide, clues)
  claim result >= 0

  var total = 0
  for clue in clues {
    if not clue.fits(guide, species) { total += clue.firmness.points }
  }

  total
}
