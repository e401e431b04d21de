// Chooses what to ask next.

import ./answers { Answer }
import ./clues { Clue, are_clues_for }
import ./guide { Guide }
import ./ranks { Rank, are_ranks_for }
import ./verdicts { is_supported, is_well_clear, recording_share }

// Scores this close are a tie. Rounding gives even a trait that reveals nothing a tiny score, of
// either sign, which would otherwise choose the question.
const score_tolerance = 1e-9

// Returns the species that are still worth asking about, with the leader first: the likeliest ones,
// and any that the leader isn't well clear of. Without those, a rarity would never be noticed.
pub fn contenders(guide: Guide, clues: [Clue], ranks: [Rank]) -> List<Rank> {
  proved require are_clues_for(guide, clues), are_ranks_for(guide, ranks)
  claim are_ranks_for(guide, result)

  leader = ranks[0]
  var found: List<Rank> = [leader], share_above = leader.share
  for rival in ranks[1..] {
    if share_above < recording_share or not is_well_clear(guide, clues, leader, rival) {
      found.push(rival)
    }

    share_above += rival.share
  }

  found
}

// Returns the new trait that's expected to reveal the most, allowing for the chance that the
// volunteer didn't see it, or none if no new trait would help.
pub fn best_question(guide: Guide, answers: [Answer], clues: [Clue], field: [Rank]) -> Int? {
  proved require are_clues_for(guide, clues), are_ranks_for(guide, field)
  claim if result is some(trait) {
    guide.has_trait(trait) and every answer in answers { answer.trait != trait }
  }

  leader = field[0]
  if leader.is_eliminated { return none }
  needs_support = not is_supported(guide, clues, leader)

  var useful = List<Int>()
  for trait in 0..guide.traits.size {
    is_new = not answers.any(answer => answer.trait == trait)
    if is_new and (needs_support or tells_apart(guide, field, trait)) { useful.push(trait) }
  }

  // The key is worked out once for each trait, since it reads every contender.
  scored = useful.map(trait => {
    ease = guide.traits[trait].ease
    (trait, F64(ease) * information(guide, field, trait), ease)
  })

  (_, top_score, _) = try scored.max_by(((_, score, _)) => score)
  best = try scored.max_by(((_, score, ease)) => (score >= top_score - score_tolerance, ease))
  best.0
}

pub fn tells_apart(guide: Guide, field: [Rank], trait: Int) -> Bool {
  proved require are_ranks_for(guide, field), guide.has_trait(trait)

  leaders = Set.of(guide.species[field[0].species].shows[trait])
  field.any(rival => {
    values = guide.species[rival.species].shows[trait]
    values.size != leaders.size or values.any(value => not leaders.has(value))
  })
}

// Returns the mutual information between the answer and the species: how hard the answer is to
// predict, less the part of that which only comes from a species varying.
fn information(guide: Guide, field: [Rank], trait: Int) -> F64 {
  proved require are_ranks_for(guide, field), guide.has_trait(trait)

  total = field.sum(rank => rank.share)
  var chances = List.filled(guide.traits[trait].value_count, 0.0), variation = 0.0
  for rank in field {
    values = guide.species[rank.species].shows[trait]
    chance = rank.share / total
    for value in values { chances[value] += chance / F64(values.size) }
    if values.size > 1 { variation += chance * F64(values.size).ln() }
  }

  chances.sum(chance => if chance > 0.0 { -chance * chance.ln() } else { 0.0 }) - variation
}
