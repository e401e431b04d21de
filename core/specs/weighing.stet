// What the code in weighing.stet is checked against. Each `x_spec` says of the findings what
// `rules.x`, if there is one, says of the answers.

part of weighing

pub spec fn mismatches_spec(guide: Guide, finding: Finding, species: Int) -> Bool {
  opaque
  every value: Int {
    not (finding.allowed.has(value) and rules.shows(guide, species, finding.trait, value))
  }
}

pub spec fn fits_throughout_spec(guide: Guide, finding: Finding, species: Int) -> Bool {
  opaque
  every value: Int {
    if finding.allowed.has(value) { rules.shows(guide, species, finding.trait, value) }
  }
}

pub spec fn points_spec(guide: Guide, findings: [Finding], species: Int) -> Int {
  findings.sum(finding => if mismatches_spec(guide, finding, species) {
    finding.firmness.points
  } else {
    0
  })
}

pub spec fn all_points_spec(guide: Guide, findings: [Finding]) -> [Int] {
  range_list(0, guide.species.size).map(species => points_spec(guide, findings, species))
}

pub spec fn mismatches_two_traits_spec(guide: Guide, findings: [Finding], species: Int) -> Bool {
  any at in 0..findings.size {
    any before in 0..at {
      mismatches_spec(guide, findings[before], species)
        and mismatches_spec(guide, findings[at], species)
    }
  }
}

pub spec fn is_supported_spec(guide: Guide, findings: [Finding], species: Int) -> Bool {
  any finding in findings { not mismatches_spec(guide, finding, species) }
}

pub spec fn mismatches_a_sure_answer_spec(guide: Guide, findings: [Finding], species: Int) -> Bool {
  any finding in findings {
    finding.firmness != :unsure and mismatches_spec(guide, finding, species)
  }
}

pub spec fn mismatches_a_repeat_spec(guide: Guide, findings: [Finding], species: Int) -> Bool {
  any finding in findings {
    finding.firmness == :confirmed and mismatches_spec(guide, finding, species)
  }
}

// Whether the finding is sure evidence of something that the species shows, and might not have.
pub spec fn can_separate_spec(guide: Guide, finding: Finding, species: Int) -> Bool {
  finding.firmness != :unsure
    and fits_throughout_spec(guide, finding, species)
    and rules.can_mismatch(guide, species, finding.trait)
}

pub spec fn is_separated_spec(guide: Guide, findings: [Finding], species: Int, other: Int) -> Bool {
  any finding in findings {
    can_separate_spec(guide, finding, species) and mismatches_spec(guide, finding, other)
  }
}

pub spec fn speaks_for_spec(guide: Guide, finding: Finding, rarity: Int, common: Int) -> Bool {
  can_separate_spec(guide, finding, rarity) and not rules.can_mismatch(guide, common, finding.trait)
}

pub spec fn two_traits_speak_for_spec(
  guide: Guide,
  findings: [Finding],
  rarity: Int,
  common: Int,
) -> Bool {
  opaque
  any at in 0..findings.size {
    speaks_for_spec(guide, findings[at], rarity, common)
      and any before in 0..at { speaks_for_spec(guide, findings[before], rarity, common) }
  }
}
