// Boils the answers down to at most one clue for each trait, and weighs those against a species.

import /rules
import ./allowed { Allowed, allowed_by }
import ./answers { Answer }
import ./firmness { Firmness, judge }
import ./guide { Guide }
import ./quotes { Quote, several_values }

// What the latest answer about a trait comes to. The id is that answer's.
pub data Clue {
  id: Int,
  trait: Int,
  allowed: Allowed,
  firmness: Firmness,
  // Whether it's worth putting to the volunteer again.
  can_revisit: Bool,
}

pub fn Clue.quote(self) -> Quote {
  value = if @allowed is :only(only) { only } else { several_values }
  Quote { trait: @trait, value, firmness: @firmness, id: @id }
}

pub spec fn are_clues_for(guide: Guide, clues: [Clue]) -> Bool {
  every clue in clues { guide.has_trait(clue.trait) }
}

// What follows from a clue's allowing the values that an answer does.
pub spec fn Clue.agrees_with(self, guide: Guide, answer: Answer) -> Bool {
  answer.reply != :not_seen
    and rules.is_quoted_value(guide, answer, @quote().value)
    and (every species: Int {
      is_misfit(guide, self, species) == rules.mismatches(guide, answer, species)
    })
    and every species: Int {
      fits_throughout(guide, self, species) == rules.fits_throughout(guide, answer, species)
    }
}

pub proof fn same_values_agree(guide: Guide, clue: Clue, answer: Answer) {
  require clue.trait == answer.trait, clue.allowed.is_of(guide, answer)
  claim clue.agrees_with(guide, answer)

  match clue.allowed {
    :only(value) => prove rules.allows(guide, answer, value)
    :several(marks) => prove every value in 0..marks.size {
      marks[value] == rules.allows(guide, answer, value)
    }
  }
}

// Whether the clue says just what this answer does, and the answer stands.
pub spec fn Clue.is_from(self, guide: Guide, said: [Answer], at: Int) -> Bool {
  rules.stands(said, at)
    and said[at].id == @id
    and said[at].trait == @trait
    and @allowed.is_of(guide, said[at])
    and @agrees_with(guide, said[at])
    and @can_revisit == rules.is_unchecked(guide, said, at)
    and @firmness.is_of(guide, said, at)
}

spec fn Clue.is_backed_by(self, guide: Guide, said: [Answer]) -> Bool {
  any at in 0..said.size { @is_from(guide, said, at) }
}

pub spec fn are_drawn_from(guide: Guide, clues: [Clue], said: [Answer]) -> Bool {
  every at in 0..clues.size {
    clues[at].is_backed_by(guide, said)
      and every before in 0..at { clues[before].trait < clues[at].trait }
  }
}

// Whether each answer that stands, and whose trait was seen, has its clue.
spec fn cover(guide: Guide, clues: [Clue], said: [Answer]) -> Bool {
  every at in 0..said.size {
    if rules.stands(said, at) and guide.has_trait(said[at].trait) and said[at].reply != :not_seen {
      any clue in clues { clue.is_from(guide, said, at) }
    }
  }
}

// Whether the clues say all that the answers do, and no more.
pub spec fn sum_up(guide: Guide, clues: [Clue], said: [Answer]) -> Bool {
  opaque
  are_drawn_from(guide, clues, said)
    and cover(guide, clues, said)
    and every answer in said { guide.has_trait(answer.trait) }
}

pub spec fn has_fit(guide: Guide, clues: [Clue], species: Int) -> Bool {
  any clue in clues { not is_misfit(guide, clue, species) }
}

pub spec fn has_sure_misfit(guide: Guide, clues: [Clue], species: Int) -> Bool {
  any clue in clues { clue.firmness != :unsure and is_misfit(guide, clue, species) }
}

pub spec fn has_confirmed_misfit(guide: Guide, clues: [Clue], species: Int) -> Bool {
  any clue in clues {
    clue.firmness == :confirmed and is_misfit(guide, clue, species)
  }
}

// Whether the clue is sure evidence of something that the species shows, and might not have.
pub spec fn is_sighting(guide: Guide, clue: Clue, species: Int) -> Bool {
  clue.firmness != :unsure
    and fits_throughout(guide, clue, species)
    and rules.can_mismatch(guide, species, clue.trait)
}

pub spec fn has_separator(guide: Guide, clues: [Clue], species: Int, other: Int) -> Bool {
  any clue in clues {
    is_sighting(guide, clue, species) and is_misfit(guide, clue, other)
  }
}

pub spec fn speaks_for(guide: Guide, clue: Clue, rarity: Int, common: Int) -> Bool {
  is_sighting(guide, clue, rarity) and not rules.can_mismatch(guide, common, clue.trait)
}

pub spec fn two_clues_speak_for(guide: Guide, clues: [Clue], rarity: Int, common: Int) -> Bool {
  opaque
  any at in 0..clues.size {
    speaks_for(guide, clues[at], rarity, common)
      and any before in 0..at { speaks_for(guide, clues[before], rarity, common) }
  }
}

pub proof fn two_clues_are_two_traits(guide: Guide, clues: [Clue], said: [Answer]) {
  require sum_up(guide, clues, said)
  claim every rarity: Int {
    every common: Int {
      two_clues_speak_for(guide, clues, rarity, common)
        == rules.two_traits_speak_for(guide, said, rarity, common)
    }
  }
}

// What the code asks of the clues is what the rules ask of the answers.
pub proof fn clues_agree(guide: Guide, clues: [Clue], said: [Answer]) {
  require sum_up(guide, clues, said)
  claim every species: Int {
    has_fit(guide, clues, species) == rules.is_supported(guide, said, species)
  }

  claim every species: Int {
    has_sure_misfit(guide, clues, species) == rules.mismatches_a_sure_answer(guide, said, species)
  }

  claim every species: Int {
    every other: Int {
      has_separator(guide, clues, species, other) == rules.is_separated(guide, said, species, other)
    }
  }
}

// Returns the clues in the order of their traits.
pub fn gather(guide: Guide, answers: [Answer]) -> List<Clue> {
  proved require every answer in answers { rules.is_valid_answer(guide, answer) }
  claim are_clues_for(guide, result)
  claim are_drawn_from(guide, result, answers)
  claim cover(guide, result, answers)
  claim all_points(guide, result) == rules.all_points(guide, answers)
  claim every species: Int {
    total_points(guide, result, species) == rules.points(guide, answers, species)
  }

  var found = List<Clue>()
  found.reserve(min(answers.size, guide.traits.size))
  for trait in 0..guide.traits.size {
    invariant every at in 0..answers.size {
      if rules.stands(answers, at)
          and 0 <= answers[at].trait < trait
          and answers[at].reply != :not_seen {
        any clue in found { clue.is_from(guide, answers, at) }
      }
    }

    invariant every species: Int {
      total_points(guide, found, species)
        == range_list(0, trait).sum(earlier => rules.points_about(guide, answers, earlier, species))
    }

    if clue_about(guide, trait, answers) is some(clue) { found.push(clue) }
  }

  found
}

// Only the latest answer about a trait stands.
fn clue_about(guide: Guide, trait: Int, answers: [Answer]) -> Clue? {
  proved require every answer in answers { rules.is_valid_answer(guide, answer) }
  claim if result is some(clue) { clue.trait == trait and clue.is_backed_by(guide, answers) }

  at = try answers.find_last_where(answer => answer.trait == trait)
  if answers[at].reply is :not_seen { return none }
  allowed = allowed_by(guide, answers[at])
  (firmness, can_revisit) = judge(guide, answers, at, allowed)
  clue = Clue { id: answers[at].id, trait, allowed, firmness, can_revisit }
  proof same_values_agree(guide, clue, answers[at])
  clue
}

pub fn Clue.fits(self, guide: Guide, species: Int) -> Bool {
  proved require guide.has_species(species), guide.has_trait(@trait)

  claim result == not is_misfit(guide, self, species)

  @allowed.has_any(guide.species[species].shows[@trait])
}

pub fn Clue.is_sighting_of(self, guide: Guide, species: Int) -> Bool {
  proved require guide.has_species(species), guide.has_trait(@trait)
  claim result == is_sighting(guide, self, species)

  @firmness != :unsure
    and not guide.lists_every_value(species, @trait)
    and @allowed.is_among(guide.species[species].shows[@trait])
}

spec fn fits_throughout(guide: Guide, clue: Clue, species: Int) -> Bool {
  opaque
  every value: Int {
    if clue.allowed.has(value) { rules.shows(guide, species, clue.trait, value) }
  }
}

spec fn is_misfit(guide: Guide, clue: Clue, species: Int) -> Bool {
  opaque
  every value: Int {
    not (clue.allowed.has(value) and rules.shows(guide, species, clue.trait, value))
  }
}

pub spec fn total_points(guide: Guide, clues: [Clue], species: Int) -> Int {
  clues.sum(clue => if is_misfit(guide, clue, species) { clue.firmness.points } else { 0 })
}

pub spec fn all_points(guide: Guide, clues: [Clue]) -> [Int] {
  range_list(0, guide.species.size).map(species => total_points(guide, clues, species))
}

pub spec fn has_two_misfits(guide: Guide, clues: [Clue], species: Int) -> Bool {
  any at in 0..clues.size {
    any before in 0..at {
      is_misfit(guide, clues[before], species) and is_misfit(guide, clues[at], species)
    }
  }
}

// Returns the points that count against a species.
pub fn points_against(guide: Guide, clues: [Clue], species: Int) -> Int {
  proved require guide.has_species(species), are_clues_for(guide, clues)
  claim result >= 0
  claim result == total_points(guide, clues, species)
  claim if result == 3 {
    has_two_misfits(guide, clues, species) or any clue in clues {
      is_misfit(guide, clue, species) and clue.firmness == :confirmed
    }
  }

  claim if result >= 4 { has_two_misfits(guide, clues, species) }

  var total = 0
  for at, clue in clues {
    invariant total == total_points(guide, clues[..at], species)

    // Until there's a second misfit, the total is one clue's points.
    invariant total == 0 or has_two_misfits(guide, clues, species) or any before in 0..at {
      is_misfit(guide, clues[before], species) and total == clues[before].firmness.points
    }

    if not clue.fits(guide, species) { total += clue.firmness.points }
  }

  total
}
