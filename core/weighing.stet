// Weighs the findings against a species.

part specs/weighing

import /rules
import ./findings { Finding, are_findings_for }
import ./guide { Guide }

pub fn mismatches(guide: Guide, finding: Finding, species: Int) -> Bool {
  proved require guide.has_species(species), guide.has_trait(finding.trait)
  claim result == mismatches_spec(guide, finding, species)

  not finding.allowed.has_any(guide.species[species].shows[finding.trait])
}

// Returns whether the finding separates this species from any other that it doesn't fit.
pub fn can_separate(guide: Guide, finding: Finding, species: Int) -> Bool {
  proved require guide.has_species(species), guide.has_trait(finding.trait)
  claim result == can_separate_spec(guide, finding, species)

  finding.firmness != :unsure
    and not guide.lists_every_value(species, finding.trait)
    and finding.allowed.is_among(guide.species[species].shows[finding.trait])
}

// Returns the points that count against a species.
pub fn points_against(guide: Guide, findings: [Finding], species: Int) -> Int {
  proved require guide.has_species(species), are_findings_for(guide, findings)
  claim result >= 0
  claim result == points_spec(guide, findings, species)
  claim if result == 3 {
    mismatches_two_traits_spec(guide, findings, species) or any finding in findings {
      mismatches_spec(guide, finding, species) and finding.firmness == :confirmed
    }
  }

  claim if result >= 4 { mismatches_two_traits_spec(guide, findings, species) }

  var total = 0
  for at, finding in findings {
    // Until there's a second mismatch, the total is one finding's points.
    invariant total == 0
      or mismatches_two_traits_spec(guide, findings, species)
      or any before in 0..at {
        mismatches_spec(guide, findings[before], species)
          and total == findings[before].firmness.points
      }

    if mismatches(guide, finding, species) { total += finding.firmness.points }
  }

  total
}

// Returns whether any finding fits the species.
pub fn is_supported(guide: Guide, findings: [Finding], species: Int) -> Bool {
  proved require guide.has_species(species), are_findings_for(guide, findings)
  claim result == is_supported_spec(guide, findings, species)

  findings.any(finding => not mismatches(guide, finding, species))
}

pub fn mismatches_a_repeat(guide: Guide, findings: [Finding], species: Int) -> Bool {
  proved require guide.has_species(species), are_findings_for(guide, findings)
  claim result == mismatches_a_repeat_spec(guide, findings, species)

  findings.any(finding => finding.firmness == :confirmed and mismatches(guide, finding, species))
}
