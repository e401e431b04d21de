// Boils the answers down to at most one finding for each trait.

import /rules
import ./allowed { Allowed, allowed_by }
import ./answers { Answer }
import ./firmness { Firmness, judge }
import ./guide { Guide }
import ./quotes { Quote, several_values }
import ./weighing {
  all_points_spec, fits_throughout_spec, is_separated_spec, is_supported_spec,
  mismatches_a_sure_answer_spec, mismatches_spec, points_spec, two_traits_speak_for_spec,
}

// What the latest answer about a trait comes to. The id is that answer's.
pub data Finding {
  id: Int,
  trait: Int,
  allowed: Allowed,
  firmness: Firmness,
  // Whether it's worth putting to the volunteer again.
  can_revisit: Bool,
}

pub fn Finding.quote(self) -> Quote {
  value = if @allowed is :only(only) { only } else { several_values }
  Quote { trait: @trait, value, firmness: @firmness, id: @id }
}

pub spec fn are_findings_for(guide: Guide, findings: [Finding]) -> Bool {
  every finding in findings { guide.has_trait(finding.trait) }
}

// What follows from a finding's allowing the values that an answer does.
pub spec fn Finding.agrees_with(self, guide: Guide, answer: Answer) -> Bool {
  answer.reply != :not_seen
    and rules.is_quoted_value(guide, answer, @quote().value)
    and (every species: Int {
      mismatches_spec(guide, self, species) == rules.mismatches(guide, answer, species)
    })
    and every species: Int {
      fits_throughout_spec(guide, self, species) == rules.fits_throughout(guide, answer, species)
    }
}

pub proof fn same_values_agree(guide: Guide, finding: Finding, answer: Answer) {
  require finding.trait == answer.trait, finding.allowed.is_of(guide, answer)
  claim finding.agrees_with(guide, answer)

  match finding.allowed {
    :only(value) => prove rules.allows(guide, answer, value)
    :several(marks) => prove every value in 0..marks.size {
      marks[value] == rules.allows(guide, answer, value)
    }
  }
}

// Whether the finding says just what this answer does, and the answer stands.
pub spec fn Finding.is_from(self, guide: Guide, said: [Answer], at: Int) -> Bool {
  rules.stands(said, at)
    and said[at].id == @id
    and said[at].trait == @trait
    and @allowed.is_of(guide, said[at])
    and @agrees_with(guide, said[at])
    and @can_revisit == rules.is_unchecked(guide, said, at)
    and @firmness.is_of(guide, said, at)
}

spec fn Finding.is_backed_by(self, guide: Guide, said: [Answer]) -> Bool {
  any at in 0..said.size { @is_from(guide, said, at) }
}

pub spec fn are_backed_by(guide: Guide, findings: [Finding], said: [Answer]) -> Bool {
  every at in 0..findings.size {
    findings[at].is_backed_by(guide, said)
      and every before in 0..at { findings[before].trait < findings[at].trait }
  }
}

// Whether each answer that stands, and whose trait was seen, has its finding.
spec fn are_complete_for(guide: Guide, findings: [Finding], said: [Answer]) -> Bool {
  every at in 0..said.size {
    if rules.stands(said, at) and guide.has_trait(said[at].trait) and said[at].reply != :not_seen {
      any finding in findings { finding.is_from(guide, said, at) }
    }
  }
}

// Whether the findings say all that the answers do, and no more.
pub spec fn are_gathered_from(guide: Guide, findings: [Finding], said: [Answer]) -> Bool {
  opaque
  are_backed_by(guide, findings, said)
    and are_complete_for(guide, findings, said)
    and every answer in said { guide.has_trait(answer.trait) }
}

pub proof fn two_findings_are_two_traits(guide: Guide, findings: [Finding], said: [Answer]) {
  require are_gathered_from(guide, findings, said)
  claim every rarity: Int {
    every common: Int {
      two_traits_speak_for_spec(guide, findings, rarity, common)
        == rules.two_traits_speak_for(guide, said, rarity, common)
    }
  }
}

// What the code asks of the findings is what the rules ask of the answers.
pub proof fn findings_agree(guide: Guide, findings: [Finding], said: [Answer]) {
  require are_gathered_from(guide, findings, said)
  claim every species: Int {
    is_supported_spec(guide, findings, species) == rules.is_supported(guide, said, species)
  }

  claim every species: Int {
    mismatches_a_sure_answer_spec(guide, findings, species)
      == rules.mismatches_a_sure_answer(guide, said, species)
  }

  claim every species: Int {
    every other: Int {
      is_separated_spec(guide, findings, species, other)
        == rules.is_separated(guide, said, species, other)
    }
  }
}

// Returns the findings in the order of their traits.
pub fn gather(guide: Guide, answers: [Answer]) -> List<Finding> {
  proved require every answer in answers { rules.is_valid_answer(guide, answer) }
  claim are_findings_for(guide, result)
  claim are_backed_by(guide, result, answers)
  claim are_complete_for(guide, result, answers)
  claim all_points_spec(guide, result) == rules.all_points(guide, answers)
  claim every species: Int {
    points_spec(guide, result, species) == rules.points(guide, answers, species)
  }

  var found = List<Finding>()
  found.reserve(min(answers.size, guide.traits.size))
  for trait in 0..guide.traits.size {
    invariant every at in 0..answers.size {
      if rules.stands(answers, at)
          and 0 <= answers[at].trait < trait
          and answers[at].reply != :not_seen {
        any finding in found { finding.is_from(guide, answers, at) }
      }
    }

    invariant every species: Int {
      points_spec(guide, found, species)
        == range_list(0, trait).sum(earlier => rules.points_about(guide, answers, earlier, species))
    }

    if finding_about(guide, trait, answers) is some(finding) { found.push(finding) }
  }

  found
}

// Only the latest answer about a trait stands.
fn finding_about(guide: Guide, trait: Int, answers: [Answer]) -> Finding? {
  proved require every answer in answers { rules.is_valid_answer(guide, answer) }
  claim if result is some(finding) {
    finding.trait == trait and finding.is_backed_by(guide, answers)
  }

  at = try answers.find_last_where(answer => answer.trait == trait)
  if answers[at].reply is :not_seen { return none }
  allowed = allowed_by(guide, answers[at])
  (firmness, can_revisit) = judge(guide, answers, at, allowed)
  finding = Finding { id: answers[at].id, trait, allowed, firmness, can_revisit }
  proof same_values_agree(guide, finding, answers[at])
  finding
}
