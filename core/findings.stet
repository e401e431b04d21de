// Boils the answers down to at most one finding for each trait.

part specs/findings

import /proofs/agreement { same_values_agree }
import /rules
import ./allowed { Allowed, allowed_by }
import ./answers { Answer }
import ./firmness { Firmness, judge }
import ./guide { Guide }
import ./quotes { Quote, several_values }
import ./weighing { all_points_spec, fits_throughout_spec, mismatches_spec, points_spec }

// What the latest answer about a trait comes to. The id is that answer's.
pub data Finding {
  id: Int,
  trait: Int,
  allowed: Allowed,
  firmness: Firmness,
  // Whether it's worth putting to the volunteer again.
  can_revisit: Bool,
}

pub fn Finding.quote(self) -> Quote {
  value = if @allowed is :only(only) { only } else { several_values }
  Quote { trait: @trait, value, firmness: @firmness, id: @id }
}

// Returns the findings in the order of their traits.
pub fn gather(guide: Guide, answers: [Answer]) -> List<Finding> {
  proved require every answer in answers { rules.is_valid_answer(guide, answer) }
  claim are_findings_for(guide, result)
  claim are_backed_by(guide, result, answers)
  claim are_complete_for(guide, result, answers)
  claim all_points_spec(guide, result) == rules.all_points(guide, answers)
  claim every species: Int {
    points_spec(guide, result, species) == rules.points(guide, answers, species)
  }

  var found = List<Finding>()
  found.reserve(min(answers.size, guide.traits.size))
  for trait in 0..guide.traits.size {
    invariant every at in 0..answers.size {
      if rules.stands(answers, at)
          and 0 <= answers[at].trait < trait
          and answers[at].reply != :not_seen {
        any finding in found { finding.is_from(guide, answers, at) }
      }
    }

    invariant every species: Int {
      points_spec(guide, found, species)
        == range_list(0, trait).sum(earlier => rules.points_about(guide, answers, earlier, species))
    }

    if finding_about(guide, trait, answers) is some(finding) { found.push(finding) }
  }

  found
}

// Only the latest answer about a trait stands.
fn finding_about(guide: Guide, trait: Int, answers: [Answer]) -> Finding? {
  proved require every answer in answers { rules.is_valid_answer(guide, answer) }
  claim if result is some(finding) {
    finding.trait == trait and finding.is_backed_by(guide, answers)
  }

  at = try answers.find_last_where(answer => answer.trait == trait)
  if answers[at].reply is :not_seen { return none }
  allowed = allowed_by(guide, answers[at])
  (firmness, can_revisit) = judge(guide, answers, at, allowed)
  finding = Finding { id: answers[at].id, trait, allowed, firmness, can_revisit }

  // It allows what the answer does, so it fits the same species.
  proof same_values_agree(guide, finding, answers[at])
  finding
}
