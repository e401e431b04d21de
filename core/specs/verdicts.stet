// What the code in verdicts.stet is checked against. A function `x` there claims to equal `x_spec`,
// which says of the findings what `rules.x` says of the answers.

part of verdicts

pub spec fn is_clear_spec(guide: Guide, findings: [Finding], ranks: [Rank], leader: Rank) -> Bool {
  rules.is_likely_enough(leader.share) and every rival in ranks {
    rival.species == leader.species
      or if rival.is_rare and not leader.is_rare {
        not fits_better_spec(guide, findings, rival, leader)
      } else {
        is_far_ahead_spec(guide, findings, leader, rival)
      }
  }
}

pub spec fn fits_better_spec(
  guide: Guide,
  findings: [Finding],
  rarity: Rank,
  common: Rank,
) -> Bool {
  rarity.doubt < common.doubt
    or (rarity.doubt == common.doubt
      and two_traits_speak_for_spec(guide, findings, rarity.species, common.species))
}

pub spec fn is_far_ahead_spec(
  guide: Guide,
  findings: [Finding],
  leader: Rank,
  rival: Rank,
) -> Bool {
  if leader.is_rare {
    rival.doubt >= leader.doubt + 4
      and is_separated_spec(guide, findings, leader.species, rival.species)
  } else {
    rival.doubt >= leader.doubt + 3
  }
}

// Whether each of these findings can separate the leader from another species.
pub spec fn are_separators(guide: Guide, findings: [Finding], leader: Rank) -> Bool {
  are_findings_for(guide, findings)
    and every finding in findings { can_separate_spec(guide, finding, leader.species) }
}

pub spec fn is_suspect_spec(
  guide: Guide,
  findings: [Finding],
  ranks: [Rank],
  suspect: Rank,
) -> Bool {
  suspect.is_rare and every rank in ranks {
    rank.is_rare or fits_better_spec(guide, findings, suspect, rank)
  }
}
