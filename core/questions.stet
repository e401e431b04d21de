// Chooses what to ask next.

import /rules
import ./answers { Answer }
import ./field { Field, holds_close_rivals }
import ./findings { Finding, are_findings_for, are_gathered_from }
import ./guide { Guide }
import ./ranks { Rank, are_ranks_for }
import ./weighing { is_supported, is_supported_spec }

// Scores this close are a tie. Rounding gives even a trait that reveals nothing a tiny score, of
// either sign, which would otherwise choose the question.
const score_tolerance = 1e-9

pub spec fn has_reason(guide: Guide, field: Field, trait: Int, is_new: Bool) -> Bool {
  opaque
  any rival in field.rivals_in_spec(guide, trait) {
    rules.is_a_reason(guide, field.leader, rival, trait, is_new)
  }
}

spec fn has_question(guide: Guide, asked: [Int], findings: [Finding], field: Field) -> Bool {
  opaque
  not field.leader.is_eliminated and any trait in 0..guide.traits.size {
    not asked.has(trait)
      and (has_reason(guide, field, trait, is_new: true)
        or not is_supported_spec(guide, findings, field.leader.species))
  }
}

// If a trait could part the leader from a close rival, a contender is a reason to put it.
pub proof fn no_rival_is_missed(
  guide: Guide,
  said: [Answer],
  findings: [Finding],
  ranks: [Rank],
  field: Field,
) {
  require are_gathered_from(guide, findings, said),
    holds_close_rivals(guide, findings, ranks, field)
  claim every trait: Int {
    every is_new: Bool {
      if rules.could_part(guide, said, ranks, trait, is_new) {
        has_reason(guide, field, trait, is_new)
      }
    }
  }

  claim if rules.has_useful_question(guide, said, ranks) {
    has_question(guide, said.map(answer => answer.trait), findings, field)
  }
}

// A contender that's a reason to put a trait is a species in the ranking.
pub proof fn no_reason_is_made_up(guide: Guide, findings: [Finding], ranks: [Rank], field: Field) {
  require holds_close_rivals(guide, findings, ranks, field), field.is_drawn_from(ranks)
  claim every trait: Int {
    every is_new: Bool {
      if has_reason(guide, field, trait, is_new) {
        any rival in ranks { rules.is_a_reason(guide, ranks[0], rival, trait, is_new) }
      }
    }
  }
}

// Returns the new trait that's expected to reveal the most, allowing for the chance that the
// volunteer didn't see it, or none if no new trait would help.
pub fn best_question(guide: Guide, asked: [Int], findings: [Finding], field: Field) -> Int? {
  proved require are_findings_for(guide, findings), field.is_for(guide)
  claim if result is some(trait) { guide.has_trait(trait) and not asked.has(trait) }
  claim if result is some(trait) {
    has_reason(guide, field, trait, is_new: true)
      or not is_supported_spec(guide, findings, field.leader.species)
  }

  claim (result is not none) == has_question(guide, asked, findings, field)

  leader = field.leader
  if leader.is_eliminated { return none }
  needs_support = not is_supported(guide, findings, leader.species)

  var useful = List<Int>()
  for trait in 0..guide.traits.size {
    invariant every kept in useful {
      needs_support or has_reason(guide, field, kept, is_new: true)
    }

    invariant useful.is_empty() == every earlier in 0..trait {
      not (not asked.has(earlier)
        and (has_reason(guide, field, earlier, is_new: true) or needs_support))
    }

    is_new = not asked.has(trait)
    if is_new and (needs_support or is_worth_putting(guide, field, trait, is_new)) {
      useful.push(trait)
    }
  }

  // The key is worked out once for each trait, since it reads every contender.
  scored = useful.map(trait => {
    ease = guide.traits[trait].ease
    (trait, F64(ease) * information(guide, field.contenders, trait), ease)
  })

  (_, top_score, _) = try scored.max_by(((_, score, _)) => score)
  best = try scored.max_by(((_, score, ease)) => (score >= top_score - score_tolerance, ease))
  best.0
}

// Returns whether a contender is a reason to ask about a new trait, or else to confirm an answered
// one.
pub fn is_worth_putting(guide: Guide, field: Field, trait: Int, is_new: Bool) -> Bool {
  proved require field.is_for(guide), guide.has_trait(trait)
  claim result == has_reason(guide, field, trait, is_new)

  rivals = field.rivals_in(guide, trait)
  prove every rival in rivals {
    values = guide.species[rival.species].shows[trait]
    own = guide.species[field.leader.species].shows[trait]
    rules.differ(guide, field.leader.species, rival.species, trait)
      == (values.size != own.size or any value in values { not own.has(value) })
  } by {
    sizes_tell(guide, field.leader.species, rival.species, trait)
  }

  leaders = Set.of(guide.species[field.leader.species].shows[trait])
  rivals.any(rival => {
    values = guide.species[rival.species].shows[trait]
    differs = values.size != leaders.size or values.any(value => not leaders.has(value))
    differs and not is_passed_over(guide, field.leader, rival, trait, is_new)
  })
}

// No answer can count against a rarity that lists every value. While it has no more points than the
// leader, a new one could still show that it fits better.
fn is_passed_over(guide: Guide, leader: Rank, rival: Rank, trait: Int, is_new: Bool) -> Bool {
  proved require rival.is_for(guide), guide.has_trait(trait)

  rival.is_rare
    and guide.lists_every_value(rival.species, trait)
    and not (is_new and rival.doubt <= leader.doubt)
}

// A list of values has no repeats, so one that's within another and as long has the same values.
proof fn sizes_tell(guide: Guide, leader: Int, rival: Int, trait: Int) {
  require guide.has_species(leader), guide.has_species(rival), guide.has_trait(trait)

  spec own = guide.species[leader].shows[trait]
  spec values = guide.species[rival].shows[trait]
  claim rules.differ(guide, leader, rival, trait)
    == (values.size != own.size or any value in values { not own.has(value) })

  if every value in values { own.has(value) } { pigeonhole(values, value => value, own) }
  if every value in own { values.has(value) } { pigeonhole(own, value => value, values) }
}

// Returns the mutual information between the answer and the species: how hard the answer is to
// predict, less the part of that which only comes from a species varying.
fn information(guide: Guide, ranks: [Rank], trait: Int) -> F64 {
  proved require are_ranks_for(guide, ranks), guide.has_trait(trait)

  total = ranks.sum(rank => rank.share)
  var chances = List.filled(guide.traits[trait].value_count, 0.0), variation = 0.0
  for rank in ranks {
    values = guide.species[rank.species].shows[trait]
    chance = rank.share / total
    for value in values { chances[value] += chance / F64(values.size) }
    if values.size > 1 { variation += chance * F64(values.size).ln() }
  }

  chances.sum(chance => if chance > 0.0 { -chance * chance.ln() } else { 0.0 }) - variation
}
