// Boils the answers down to at most one clue for each trait, and weighs those against a species.

import /rules
import ./answers { Answer }
import ./guide { Guide }
import ./quotes { Quote }

// A clue's points count against each species that doesn't fit it.
pub table Firmness | points: Int {
  unsure           | 1
  sure             | 2
  confirmed        | 3
}

// What the latest answer about a trait comes to. The id is that answer's.
pub data Clue { id: Int, trait: Int, value: Int, firmness: Firmness }

pub fn Clue.quote(self) -> Quote {
  Quote { trait: @trait, value: @value, firmness: @firmness, id: @id }
}

pub spec fn are_clues_for(guide: Guide, clues: [Clue]) -> Bool {
  every clue in clues { guide.has_trait(clue.trait) }
}

// Whether the clue says just what this answer does, and the answer stands.
pub spec fn Clue.is_from(self, said: [Answer], at: Int) -> Bool {
  rules.stands(said, at) and said[at].id == @id and said[at].trait == @trait and match @firmness {
    :unsure => said[at].reply.value() == @value and not rules.counts_as_sure(said, at)
    :sure => said[at].reply == :sure(@value) and rules.is_unchecked(said, at)
    :confirmed => said[at].reply == :sure(@value) and rules.is_repeated(said, at)
  }
}

spec fn Clue.is_backed_by(self, said: [Answer]) -> Bool {
  any at in 0..said.size { @is_from(said, at) }
}

pub spec fn are_drawn_from(clues: [Clue], said: [Answer]) -> Bool {
  every at in 0..clues.size {
    clues[at].is_backed_by(said) and every before in 0..at { clues[before].trait < clues[at].trait }
  }
}

// Whether each answer that stands and gives a value has its clue.
spec fn cover(guide: Guide, clues: [Clue], said: [Answer]) -> Bool {
  every at in 0..said.size {
    if rules.stands(said, at) and guide.has_trait(said[at].trait) and said[at].reply != :not_seen {
      any clue in clues { clue.is_from(said, at) }
    }
  }
}

// Whether the clues say all that the answers do, and no more.
pub spec fn sum_up(guide: Guide, clues: [Clue], said: [Answer]) -> Bool {
  opaque
  are_drawn_from(clues, said)
    and cover(guide, clues, said)
    and every answer in said { guide.has_trait(answer.trait) }
}

pub spec fn has_fit(guide: Guide, clues: [Clue], species: Int) -> Bool {
  any clue in clues { not is_misfit(guide, clue, species) }
}

pub spec fn has_sure_misfit(guide: Guide, clues: [Clue], species: Int) -> Bool {
  any clue in clues { clue.firmness != :unsure and is_misfit(guide, clue, species) }
}

pub spec fn has_separator(guide: Guide, clues: [Clue], species: Int, other: Int) -> Bool {
  any clue in clues {
    clue.firmness != :unsure
      and not is_misfit(guide, clue, species)
      and is_misfit(guide, clue, other)
      and rules.can_mismatch(guide, species, clue.trait)
  }
}

// What the code asks of the clues is what the rules ask of the answers.
pub proof fn clues_agree(guide: Guide, clues: [Clue], said: [Answer]) {
  require sum_up(guide, clues, said)
  claim every species: Int {
    has_fit(guide, clues, species) == rules.is_supported(guide, said, species)
  }

  claim every species: Int {
    has_sure_misfit(guide, clues, species) == rules.mismatches_a_sure_answer(guide, said, species)
  }

  claim every species: Int {
    every other: Int {
      has_separator(guide, clues, species, other) == rules.is_separated(guide, said, species, other)
    }
  }
}

// Returns the clues in the order of their traits.
pub fn gather(guide: Guide, answers: [Answer]) -> List<Clue> {
  claim are_clues_for(guide, result)
  claim are_drawn_from(result, answers)
  claim cover(guide, result, answers)
  claim all_doubts(guide, result) == rules.all_points(guide, answers)
  claim every species: Int {
    total_points(guide, result, species) == rules.points(guide, answers, species)
  }

  var found = List<Clue>()
  for trait in 0..guide.traits.size {
    invariant every at in 0..answers.size {
      if rules.stands(answers, at)
          and 0 <= answers[at].trait < trait
          and answers[at].reply != :not_seen {
        any clue in found { clue.is_from(answers, at) }
      }
    }

    invariant every species: Int {
      total_points(guide, found, species)
        == range_list(0, trait).sum(earlier => rules.points_about(guide, answers, earlier, species))
    }

    if clue_about(trait, answers) is some(clue) { found.push(clue) }
  }

  found
}

// The latest answer stands. It's confirmed if the volunteer has been sure of it twice. Short of
// that, it's only a guess if they've been sure of two other values.
fn clue_about(trait: Int, answers: [Answer]) -> Clue? {
  claim if result is some(clue) { clue.trait == trait and clue.is_backed_by(answers) }

  latest = try answers.find_last_where(answer => answer.trait == trait)
  id = answers[latest].id
  match answers[latest].reply {
    :not_seen => none
    :unsure(value) => Clue { id, trait, value, firmness: :unsure }
    :sure(value) => {
      is_repeat =
        answers[..latest].any(answer => answer.trait == trait and answer.reply == :sure(value))
      if is_repeat { return Clue { id, trait, value, firmness: :confirmed } }
      Clue {
        id,
        trait,
        value,
        firmness: if wavers(answers, trait, value) { :unsure } else { :sure },
      }
    }
  }
}

fn wavers(answers: [Answer], trait: Int, value: Int) -> Bool {
  claim result == rules.wavers(answers, trait, value)

  other = answers.first_where(answer => disputes(answer, trait, value)) else return false
  answers.any(answer => disputes(answer, trait, value) and answer.reply != other.reply)
}

fn disputes(answer: Answer, trait: Int, value: Int) -> Bool {
  answer.trait == trait and answer.reply is :sure(other) and other != value
}

pub fn Clue.fits(self, guide: Guide, species: Int) -> Bool {
  proved require guide.has_species(species), guide.has_trait(@trait)

  guide.can_show(species, @trait, @value)
}

spec fn is_misfit(guide: Guide, clue: Clue, species: Int) -> Bool {
  not rules.shows(guide, species, clue.trait, clue.value)
}

pub spec fn total_points(guide: Guide, clues: [Clue], species: Int) -> Int {
  clues.sum(clue => if is_misfit(guide, clue, species) { clue.firmness.points } else { 0 })
}

pub spec fn all_doubts(guide: Guide, clues: [Clue]) -> [Int] {
  range_list(0, guide.species.size).map(species => total_points(guide, clues, species))
}

pub spec fn has_two_misfits(guide: Guide, clues: [Clue], species: Int) -> Bool {
  any at in 0..clues.size {
    any before in 0..at {
      is_misfit(guide, clues[before], species) and is_misfit(guide, clues[at], species)
    }
  }
}

// Returns the points that count against a species.
pub fn doubt(guide: Guide, clues: [Clue], species: Int) -> Int {
  proved require guide.has_species(species), are_clues_for(guide, clues)
  claim result >= 0
  claim result == total_points(guide, clues, species)
  claim if result == 3 {
    has_two_misfits(guide, clues, species) or any clue in clues {
      is_misfit(guide, clue, species) and clue.firmness == :confirmed
    }
  }

  claim if result >= 4 { has_two_misfits(guide, clues, species) }

  var total = 0
  for at, clue in clues {
    invariant total == total_points(guide, clues[..at], species)

    // Until there's a second misfit, the total is one clue's points.
    invariant total == 0 or has_two_misfits(guide, clues, species) or any before in 0..at {
      is_misfit(guide, clues[before], species) and total == clues[before].firmness.points
    }

    if not clue.fits(guide, species) { total += clue.firmness.points }
  }

  total
}
