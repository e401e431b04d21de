// Chooses what to ask next.

part specs/questions

import /proofs/reasons { sizes_tell_apart }
import /rules
import ./field { Field }
import ./findings { Finding, are_findings_for }
import ./guide { Guide }
import ./ranks { Rank, are_ranks_for }
import ./weighing { is_supported, is_supported_spec }

// Scores this close are a tie. Rounding gives even a trait that reveals nothing a tiny score, of
// either sign, which would otherwise choose the question.
const score_tolerance = 1e-9

// Returns the new trait that's expected to reveal the most, allowing for the chance that the
// volunteer didn't see it, or none if no new trait would help.
pub fn best_question(guide: Guide, asked: [Int], findings: [Finding], field: Field) -> Int? {
  proved require are_findings_for(guide, findings), field.is_for(guide)
  claim if result is some(trait) { guide.has_trait(trait) and not asked.has(trait) }
  claim if result is some(trait) {
    is_worth_asking_spec(guide, field, trait)
      or not is_supported_spec(guide, findings, field.leader.species)
  }

  claim (result is not none) == has_question(guide, asked, findings, field)

  leader = field.leader
  if leader.is_eliminated { return none }
  needs_support = not is_supported(guide, findings, leader.species)

  var useful = List<Int>()
  for trait in 0..guide.traits.size {
    invariant every kept in useful { needs_support or is_worth_asking_spec(guide, field, kept) }

    invariant useful.is_empty() == every earlier in 0..trait {
      asked.has(earlier) or not (needs_support or is_worth_asking_spec(guide, field, earlier))
    }

    if not asked.has(trait) and (needs_support or is_worth_asking(guide, field, trait)) {
      useful.push(trait)
    }
  }

  // The key is worked out once for each trait, since it reads every contender.
  scored = useful.map(trait => {
    ease = guide.traits[trait].ease
    (trait, F64(ease) * information(guide, field.contenders, trait), ease)
  })

  (_, top_score, _) = try scored.max_by(((_, score, _)) => score)
  best = try scored.max_by(((_, score, ease)) => (score >= top_score - score_tolerance, ease))
  best.0
}

// A new answer could show that a little-known rarity fits better, so long as it has no more points
// than the leader.
fn is_worth_asking(guide: Guide, field: Field, trait: Int) -> Bool {
  proved require field.is_for(guide), guide.has_trait(trait)
  claim result == is_worth_asking_spec(guide, field, trait)

  proof sizes_tell_apart(guide, field.leader.species, trait)
  leaders = Set.of(guide.species[field.leader.species].shows[trait])
  field.rivals_in(guide, trait).any(
    rival => differs(guide.species[rival.species].shows[trait], leaders)
      and (is_common_or_known(guide, rival, trait) or rival.doubt <= field.leader.doubt)
  )
}

pub fn is_worth_confirming(guide: Guide, field: Field, trait: Int) -> Bool {
  proved require field.is_for(guide), guide.has_trait(trait)
  claim result == is_worth_confirming_spec(guide, field, trait)

  proof sizes_tell_apart(guide, field.leader.species, trait)
  leaders = Set.of(guide.species[field.leader.species].shows[trait])
  field.rivals_in(guide, trait).any(
    rival => differs(guide.species[rival.species].shows[trait], leaders)
      and is_common_or_known(guide, rival, trait)
  )
}

// Returns whether a rival's values of a trait differ from the leader's.
fn differs(values: [Int], leaders: Set<Int>) -> Bool {
  values.size != leaders.size or values.any(value => not leaders.has(value))
}

// Any other rival is a little-known rarity, against which no answer about this trait can count.
fn is_common_or_known(guide: Guide, rival: Rank, trait: Int) -> Bool {
  proved require rival.is_for(guide), guide.has_trait(trait)

  not rival.is_rare or not guide.lists_every_value(rival.species, trait)
}

// Returns the mutual information between the answer and the species: how hard the answer is to
// predict, less the part of that which only comes from a species varying.
fn information(guide: Guide, ranks: [Rank], trait: Int) -> F64 {
  proved require are_ranks_for(guide, ranks), guide.has_trait(trait)

  total = ranks.sum(rank => rank.share)
  var chances = List.filled(guide.traits[trait].value_count, 0.0), variation = 0.0
  for rank in ranks {
    values = guide.species[rank.species].shows[trait]
    chance = rank.share / total
    for value in values { chances[value] += chance / F64(values.size) }
    if values.size > 1 { variation += chance * F64(values.size).ln() }
  }

  chances.sum(chance => if chance > 0.0 { -chance * chance.ln() } else { 0.0 }) - variation
}
