// Decides what the findings so far are enough to record.

part specs/verdicts

import /proofs/agreement { grounds_agree }
import /rules
import ./answers { Answer }
import ./findings { Finding, are_findings_for, are_gathered_from }
import ./guide { Guide }
import ./ranks { Rank, are_ranks_for }
import ./weighing {
  can_separate, can_separate_spec, is_separated_spec, is_supported, mismatches, mismatches_a_repeat,
  speaks_for_spec, two_traits_speak_for_spec,
}

// A case that holds a number names the species.
pub type PhotoReason = too_uncertain | possible_rarity(Int) | no_match

pub type Verdict = record_species(Int) | record_group(Int) | request_photo(PhotoReason)

// The least chance that a species or a group needs in order to be recorded. It's 90%, with room for
// the rounding in a sum of chances.
pub const recording_chance = 0.9 - 1e-12

// A lead in points that one slip can't make. It takes two findings, or a repeat.
const safe_lead = 3

// A lead that no one finding can make, even if it's a repeat.
const rarity_lead = 4

// The first ending that applies is the verdict.
pub fn decide(guide: Guide, findings: [Finding], ranks: [Rank]) -> Verdict {
  proved require are_findings_for(guide, findings), are_ranks_for(guide, ranks)
  claim every said: [Answer] {
    if are_gathered_from(guide, findings, said) { rules.has_grounds(guide, said, ranks, result) }
  }

  proof grounds_agree(guide, findings, ranks)
  leader = ranks[0]
  if leader.is_eliminated { return :request_photo(:no_match) }

  // The season alone is never a reason to record anything.
  if not is_supported(guide, findings, leader.species) { return :request_photo(:too_uncertain) }
  if is_clear(guide, findings, ranks, leader) {
    // A volunteer who insists on something that a rarity never shows may have an escape or a
    // hybrid.
    if leader.is_rare and mismatches_a_repeat(guide, findings, leader.species) {
      return :request_photo(:possible_rarity(leader.species))
    }

    return :record_species(leader.species)
  }

  // This comes before the groups, so that a rarity is neither lost in one nor let in by one.
  if suspected_rarity(guide, findings, ranks) is some(species) {
    return :request_photo(:possible_rarity(species))
  }

  group = narrowest_group(guide, ranks, leader) else return :request_photo(:too_uncertain)
  :record_group(group)
}

// Returns whether the leader is likely enough, and beats each rival.
fn is_clear(guide: Guide, findings: [Finding], ranks: [Rank], leader: Rank) -> Bool {
  proved require are_findings_for(guide, findings),
    are_ranks_for(guide, ranks),
    leader.is_for(guide)
  claim result == is_clear_spec(guide, findings, ranks, leader)

  separators = separators_of(guide, findings, leader)
  leader.share >= recording_chance
    and ranks.all(
      rival => rival.species == leader.species or beats(guide, findings, separators, leader, rival)
    )
}

fn beats(
  guide: Guide,
  findings: [Finding],
  separators: [Finding],
  leader: Rank,
  rival: Rank,
) -> Bool {
  proved require are_findings_for(guide, findings)
  proved require are_separators(guide, separators, leader),
    leader.is_for(guide),
    rival.is_for(guide)

  // A common bird needn't be told apart from a rarity, as long as it fits no worse.
  if rival.is_rare and not leader.is_rare { return not fits_better(guide, findings, rival, leader) }
  is_far_ahead(guide, separators, leader, rival)
}

// No answer gives points to a species that lists every value. So with equal points, a rarity fits
// better if it was seen in two traits for which the common species does.
fn fits_better(guide: Guide, findings: [Finding], rarity: Rank, common: Rank) -> Bool {
  proved require are_findings_for(guide, findings), rarity.is_for(guide), common.is_for(guide)
  claim result == fits_better_spec(guide, findings, rarity, common)

  if rarity.doubt != common.doubt { return rarity.doubt < common.doubt }

  var is_second = false
  for at, finding in findings {
    invariant is_second == any before in 0..at {
      speaks_for_spec(guide, findings[before], rarity.species, common.species)
    }

    if guide.lists_every_value(common.species, finding.trait)
        and can_separate(guide, finding, rarity.species) {
      if is_second { return true }
      is_second = true
    }
  }

  false
}

// Returns whether the findings alone, whatever the likelihoods, put the leader safely ahead.
pub fn is_far_ahead(guide: Guide, separators: [Finding], leader: Rank, rival: Rank) -> Bool {
  proved require are_separators(guide, separators, leader),
    leader.is_for(guide),
    rival.is_for(guide)
  claim result == is_far_ahead_spec(guide, separators, leader, rival)

  has_lead(leader, rival)
    and (not leader.is_rare or separators.any(finding => mismatches(guide, finding, rival.species)))
}

// Returns whether the leader is enough points ahead.
pub fn has_lead(leader: Rank, rival: Rank) -> Bool {
  proved require leader.doubt >= 0, rival.doubt >= 0
  claim result == rules.has_lead(leader, rival)

  rival.doubt - leader.doubt >= if leader.is_rare { rarity_lead } else { safe_lead }
}

// Returns the findings that separate a leading rarity from any species that they don't fit. They're
// found once for all its rivals, since a rough answer may allow thousands of values.
pub fn separators_of(guide: Guide, findings: [Finding], leader: Rank) -> List<Finding> {
  proved require are_findings_for(guide, findings), leader.is_for(guide)
  claim are_separators(guide, result, leader)
  claim every rival: Rank {
    is_far_ahead_spec(guide, result, leader, rival)
      == is_far_ahead_spec(guide, findings, leader, rival)
  }

  if not leader.is_rare { return [] }
  findings.filter(finding => can_separate(guide, finding, leader.species))
}

// Returns the likeliest rarity that fits the findings better than any common species does.
fn suspected_rarity(guide: Guide, findings: [Finding], ranks: [Rank]) -> Int? {
  proved require are_findings_for(guide, findings), are_ranks_for(guide, ranks)
  claim (result is not none) == any rank in ranks { is_suspect_spec(guide, findings, ranks, rank) }
  claim if result is some(species) {
    any rank in ranks {
      rank.species == species and is_suspect_spec(guide, findings, ranks, rank)
    }
  }

  commons = ranks.filter(rank => not rank.is_rare)
  toughest = toughest_of(guide, findings, commons)

  // Trying the toughest first saves comparing each rarity with each common species.
  suspect = try ranks.first_where(
    rank => rank.is_rare
      and (toughest is not some(common) or fits_better(guide, findings, rank, common))
      and commons.all(common => fits_better(guide, findings, rank, common))
  )
  suspect.species
}

// Of the species that have the fewest points, returns the one that the most findings could count
// against.
fn toughest_of(guide: Guide, findings: [Finding], ranks: [Rank]) -> Rank? {
  proved require are_findings_for(guide, findings), every rank in ranks { rank.is_for(guide) }
  claim if result is some(toughest) {
    any rank in ranks { identical(rank, toughest) }
  }

  best = try ranks.min_by(rank => rank.doubt)
  closest = ranks.filter(rank => rank.doubt == best.doubt)
  closest.min_by(
    rank => findings.count(finding => guide.lists_every_value(rank.species, finding.trait))
  )
}

fn narrowest_group(guide: Guide, ranks: [Rank], leader: Rank) -> Int? {
  proved require are_ranks_for(guide, ranks), leader.is_for(guide)
  claim if result is some(group) {
    rules.is_in(guide, leader.species, group) and rules.is_clear_group(guide, ranks, group)
  }

  claim if result is none {
    every group: Int {
      not (rules.is_in(guide, leader.species, group) and rules.is_clear_group(guide, ranks, group))
    }
  }

  safe = guide.species[leader.species].groups.filter(group => is_clear_group(guide, ranks, group))
  group = try safe.min_by(group => guide.species.count(bird => bird.groups.has(group)))
  group
}

// A group has to be likely, and to hold each common species that one slip could have set back.
fn is_clear_group(guide: Guide, ranks: [Rank], group: Int) -> Bool {
  proved require are_ranks_for(guide, ranks)
  claim result == rules.is_clear_group(guide, ranks, group)

  best = ranks.min_by(rank => rank.doubt) else panic("a guide has a species")
  group_chance(guide, ranks, group) >= recording_chance
    and ranks.all(
      rank => guide.is_in(rank.species, group)
        or rank.is_rare
        or rank.doubt - best.doubt >= safe_lead
    )
}

pub fn group_chance(guide: Guide, ranks: [Rank], group: Int) -> F64 {
  proved require are_ranks_for(guide, ranks)

  ranks.sum(rank => if guide.is_in(rank.species, group) { rank.share } else { 0.0 })
}
