// Chooses what to ask next.

import /rules
import ./answers { Answer }
import ./clues { Clue, are_clues_for, has_fit, sum_up }
import ./guide { Guide }
import ./ranks { Rank, are_ranks_for }
import ./verdicts { group_share, is_far_ahead, is_supported, is_well_clear, recording_share }

// Scores this close are a tie. Rounding gives even a trait that reveals nothing a tiny score, of
// either sign, which would otherwise choose the question.
const score_tolerance = 1e-9

// Returns the species that are still worth asking about, with the leader first: the likeliest ones,
// and any that the leader isn't well clear of. Without those, a rarity would never be noticed.
pub fn contenders(guide: Guide, clues: [Clue], ranks: [Rank]) -> List<Rank> {
  proved require are_clues_for(guide, clues), are_ranks_for(guide, ranks)
  claim are_ranks_for(guide, result)
  claim holds_close_rivals(guide, clues, ranks, result)

  leader = ranks[0]
  enough = share_to_cover(guide, ranks)
  var found: List<Rank> = [leader], share_above = leader.share
  for rival in ranks[1..] {
    if share_above < enough or not is_well_clear(guide, clues, leader, rival) { found.push(rival) }

    share_above += rival.share
  }

  found
}

// Returns the share that the contenders have to hold between them. If the leader or one of its
// groups falls short of being recorded, then ruling out all the rest mustn't be enough to lift it
// there, or a question about them could have settled the bird.
fn share_to_cover(guide: Guide, ranks: [Rank]) -> F64 {
  proved require are_ranks_for(guide, ranks)

  leader = ranks[0]
  var shares = guide.species[leader.species].groups.map(group => group_share(guide, ranks, group))
  shares.push(leader.share)

  var enough = recording_share
  for share in shares {
    if share < recording_share { enough = max(enough, share / recording_share) }
  }

  enough
}

spec fn holds_close_rivals(guide: Guide, clues: [Clue], ranks: [Rank], field: [Rank]) -> Bool {
  ranks.size > 0 and field.size > 0 and identical(field[0], ranks[0]) and every rival in ranks {
    is_far_ahead(guide, clues, ranks[0], rival)
      or any kept in field { kept.species == rival.species }
  }
}

pub spec fn has_difference(guide: Guide, field: [Rank], trait: Int) -> Bool {
  opaque
  any rival in field { rules.differ(guide, field[0].species, rival.species, trait) }
}

spec fn has_question(guide: Guide, said: [Answer], clues: [Clue], field: [Rank]) -> Bool {
  opaque
  field.size > 0 and not field[0].is_eliminated and any trait in 0..guide.traits.size {
    (every answer in said { answer.trait != trait })
      and (has_difference(guide, field, trait) or not has_fit(guide, clues, field[0].species))
  }
}

// A trait that could part the leader from a close rival is one in which the contenders differ.
pub proof fn no_rival_is_missed(
  guide: Guide,
  said: [Answer],
  clues: [Clue],
  ranks: [Rank],
  field: [Rank],
) {
  require sum_up(guide, clues, said), holds_close_rivals(guide, clues, ranks, field)
  claim every trait: Int {
    if rules.could_part(guide, said, ranks, trait) { has_difference(guide, field, trait) }
  }

  claim if rules.has_useful_question(guide, said, ranks) { has_question(guide, said, clues, field) }
}

// Returns the new trait that's expected to reveal the most, allowing for the chance that the
// volunteer didn't see it, or none if no new trait would help.
pub fn best_question(guide: Guide, answers: [Answer], clues: [Clue], field: [Rank]) -> Int? {
  proved require are_clues_for(guide, clues), are_ranks_for(guide, field)
  claim if result is some(trait) {
    guide.has_trait(trait) and every answer in answers { answer.trait != trait }
  }

  claim (result is not none) == has_question(guide, answers, clues, field)

  leader = field[0]
  if leader.is_eliminated { return none }
  needs_support = not is_supported(guide, clues, leader)

  var useful = List<Int>()
  for trait in 0..guide.traits.size {
    invariant useful.is_empty() == every earlier in 0..trait {
      not ((every answer in answers { answer.trait != earlier })
        and (has_difference(guide, field, earlier) or needs_support))
    }

    is_new = not answers.any(answer => answer.trait == trait)
    if is_new and (needs_support or tells_apart(guide, field, trait)) { useful.push(trait) }
  }

  // The key is worked out once for each trait, since it reads every contender.
  scored = useful.map(trait => {
    ease = guide.traits[trait].ease
    (trait, F64(ease) * information(guide, field, trait), ease)
  })

  (_, top_score, _) = try scored.max_by(((_, score, _)) => score)
  best = try scored.max_by(((_, score, ease)) => (score >= top_score - score_tolerance, ease))
  best.0
}

pub fn tells_apart(guide: Guide, field: [Rank], trait: Int) -> Bool {
  proved require are_ranks_for(guide, field), guide.has_trait(trait)
  claim result == has_difference(guide, field, trait)

  prove every rival in field {
    values = guide.species[rival.species].shows[trait]
    own = guide.species[field[0].species].shows[trait]
    rules.differ(guide, field[0].species, rival.species, trait)
      == (values.size != own.size or any value in values { not own.has(value) })
  } by {
    sizes_tell(guide, field[0].species, rival.species, trait)
  }

  leaders = Set.of(guide.species[field[0].species].shows[trait])
  field.any(rival => {
    values = guide.species[rival.species].shows[trait]
    values.size != leaders.size or values.any(value => not leaders.has(value))
  })
}

// A list of values has no repeats, so one that's within another and as long has the same values.
proof fn sizes_tell(guide: Guide, leader: Int, rival: Int, trait: Int) {
  require guide.has_species(leader), guide.has_species(rival), guide.has_trait(trait)

  spec own = guide.species[leader].shows[trait]
  spec values = guide.species[rival].shows[trait]
  claim rules.differ(guide, leader, rival, trait)
    == (values.size != own.size or any value in values { not own.has(value) })

  if every value in values { own.has(value) } { pigeonhole(values, value => value, own) }
  if every value in own { values.has(value) } { pigeonhole(own, value => value, values) }
}

// Returns the mutual information between the answer and the species: how hard the answer is to
// predict, less the part of that which only comes from a species varying.
fn information(guide: Guide, field: [Rank], trait: Int) -> F64 {
  proved require are_ranks_for(guide, field), guide.has_trait(trait)

  total = field.sum(rank => rank.share)
  var chances = List.filled(guide.traits[trait].value_count, 0.0), variation = 0.0
  for rank in field {
    values = guide.species[rank.species].shows[trait]
    chance = rank.share / total
    for value in values { chances[value] += chance / F64(values.size) }
    if values.size > 1 { variation += chance * F64(values.size).ln() }
  }

  chances.sum(chance => if chance > 0.0 { -chance * chance.ln() } else { 0.0 }) - variation
}
