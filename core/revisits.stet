// Chooses which answer to go back to.

import /rules
import ./answers { Answer }
import ./field { Field }
import ./findings { Finding, are_findings_for, are_gathered_from }
import ./guide { Guide }
import ./questions { is_worth_confirming, is_worth_confirming_spec }
import ./ranks { Rank }
import ./weighing { mismatches, mismatches_a_sure_answer_spec }

// Returns whether every species is at odds with something that the volunteer is sure of.
pub fn fits_no_species(guide: Guide, findings: [Finding]) -> Bool {
  proved require are_findings_for(guide, findings)
  claim result == every species in 0..guide.species.size {
    mismatches_a_sure_answer_spec(guide, findings, species)
  }

  every species in 0..guide.species.size {
    findings.any(finding => finding.firmness != :unsure and mismatches(guide, finding, species))
  }
}

// Returns an answer to go back to that doesn't fit the leader. Of several, it's the one about the
// trait that's hardest to observe, since that's the likeliest to be wrong.
pub fn contradiction(guide: Guide, findings: [Finding], leader: Rank) -> Finding? {
  proved require are_findings_for(guide, findings), leader.is_for(guide)
  claim if result is some(finding) { guide.has_trait(finding.trait) and finding.can_revisit }
  claim every said: [Answer] {
    if are_gathered_from(guide, findings, said) and result is some(finding) {
      rules.quotes_a_mismatch(guide, said, finding.quote(), leader.species)
    }
  }

  claim every said: [Answer] {
    if are_gathered_from(guide, findings, said) {
      (result is not none) == rules.has_unchecked_mismatch(guide, said, leader.species)
    }
  }

  odd = findings.filter(
    finding => finding.can_revisit and mismatches(guide, finding, leader.species)
  )
  prove every finding in findings {
    if finding.can_revisit and mismatches(guide, finding, leader.species) { not odd.is_empty() }
  }

  odd.min_by(finding => guide.traits[finding.trait].ease)
}

// Returns an answer to go back to whose trait could part the contenders. Even one that fits them
// all may be a slip that hides a difference. Of several, it's the one that counts against the most.
pub fn deciding_finding(guide: Guide, findings: [Finding], field: Field) -> Finding? {
  proved require are_findings_for(guide, findings), field.is_for(guide)
  claim if result is some(finding) { guide.has_trait(finding.trait) and finding.can_revisit }
  claim if result is some(finding) { is_worth_confirming_spec(guide, field, finding.trait) }
  claim every said: [Answer] {
    if are_gathered_from(guide, findings, said) and result is some(finding) {
      rules.quotes_unchecked(guide, said, finding.quote())
    }
  }

  claim every said: [Answer] {
    if are_gathered_from(guide, findings, said) and result is none {
      every at in 0..said.size {
        not (rules.is_unchecked(guide, said, at)
          and is_worth_confirming_spec(guide, field, said[at].trait))
      }
    }
  }

  var deciding = List<Finding>()
  for at, finding in findings {
    invariant every kept in deciding {
      kept.can_revisit and findings.has(kept) and is_worth_confirming_spec(guide, field, kept.trait)
    }

    invariant deciding.is_empty() == every earlier in 0..at {
      not (findings[earlier].can_revisit
        and is_worth_confirming_spec(guide, field, findings[earlier].trait))
    }

    if finding.can_revisit and is_worth_confirming(guide, field, finding.trait) {
      deciding.push(finding)
    }
  }

  deciding.max_by(
    finding => field.contenders.sum(rank => if mismatches(guide, finding, rank.species) {
      rank.share
    } else {
      0.0
    })
  )
}
