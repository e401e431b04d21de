// What the code in findings.stet is checked against: how a finding has to match its answer.

part of findings

pub spec fn are_findings_for(guide: Guide, findings: [Finding]) -> Bool {
  every finding in findings { guide.has_trait(finding.trait) }
}

// What follows from a finding's allowing the values that an answer does.
pub spec fn Finding.agrees_with(self, guide: Guide, answer: Answer) -> Bool {
  answer.reply != :not_seen
    and rules.is_quoted_value(guide, answer, @quote().value)
    and (every species: Int {
      mismatches_spec(guide, self, species) == rules.mismatches(guide, answer, species)
    })
    and every species: Int {
      fits_throughout_spec(guide, self, species) == rules.fits_throughout(guide, answer, species)
    }
}

// Whether the finding says just what this answer does, and the answer stands.
pub spec fn Finding.is_from(self, guide: Guide, said: [Answer], at: Int) -> Bool {
  rules.stands(said, at)
    and said[at].id == @id
    and said[at].trait == @trait
    and @allowed.is_of(guide, said[at])
    and @agrees_with(guide, said[at])
    and @can_revisit == rules.is_unchecked(guide, said, at)
    and @firmness.is_of(guide, said, at)
}

spec fn Finding.is_backed_by(self, guide: Guide, said: [Answer]) -> Bool {
  any at in 0..said.size { @is_from(guide, said, at) }
}

// Whether each finding comes from an answer, and they're in the order of their traits.
spec fn are_backed_by(guide: Guide, findings: [Finding], said: [Answer]) -> Bool {
  every at in 0..findings.size {
    findings[at].is_backed_by(guide, said)
      and every before in 0..at { findings[before].trait < findings[at].trait }
  }
}

// Whether each answer that stands, and whose trait was seen, has its finding.
spec fn are_complete_for(guide: Guide, findings: [Finding], said: [Answer]) -> Bool {
  every at in 0..said.size {
    if rules.stands(said, at) and guide.has_trait(said[at].trait) and said[at].reply != :not_seen {
      any finding in findings { finding.is_from(guide, said, at) }
    }
  }
}

// Whether the findings say all that the answers do, and no more.
pub spec fn are_gathered_from(guide: Guide, findings: [Finding], said: [Answer]) -> Bool {
  opaque
  are_backed_by(guide, findings, said)
    and are_complete_for(guide, findings, said)
    and every answer in said { guide.has_trait(answer.trait) }
}
