// When two conversations come to the same findings.

import /core/allowed { has_one_form }
import /core/answers { Answer }
import /core/findings { Finding, are_gathered_from }
import /core/guide { Guide }
import /rules
import ./agreement { same_values_agree }

pub proof fn alike_answers_agree(guide: Guide, finding: Finding, one: Answer, other: Answer) {
  require one.trait == other.trait, rules.are_alike(guide, one, other)
  claim finding.allowed.is_of(guide, one) == finding.allowed.is_of(guide, other)
  claim if finding.trait == one.trait and finding.allowed.is_of(guide, one) {
    finding.agrees_with(guide, one) and finding.agrees_with(guide, other)
  }

  if finding.trait == one.trait and finding.allowed.is_of(guide, one) {
    same_values_agree(guide, finding, one)
  }
}

// If each answer gives the same finding in both conversations, the lists of findings are the same.
pub proof fn lists_follow(
  guide: Guide,
  said: [Answer],
  other: [Answer],
  findings: [Finding],
  other_findings: [Finding],
) {
  require are_gathered_from(guide, findings, said),
    are_gathered_from(guide, other_findings, other),
    said.size == other.size
  require every place in 0..said.size {
    every finding: Finding {
      finding.is_from(guide, said, place) == finding.is_from(guide, other, place)
    }
  }

  claim findings == other_findings

  prove every finding in findings { other_findings.has(finding) } by {
    is_listed(guide, other, other_findings, finding)
  }

  order_tells(findings, other_findings, findings.size)
}

// An answer has only one finding.
proof fn is_listed(guide: Guide, said: [Answer], findings: [Finding], finding: Finding) {
  require are_gathered_from(guide, findings, said),
    any place in 0..said.size { finding.is_from(guide, said, place) }
  claim findings.has(finding)

  prove every place in 0..said.size {
    every listed in findings {
      if finding.is_from(guide, said, place) and listed.is_from(guide, said, place) {
        listed == finding
      }
    }
  } by {
    has_one_form(guide, said[place], listed.allowed, finding.allowed)
  }
}

spec fn is_in_trait_order(findings: [Finding]) -> Bool {
  every at in 0..findings.size {
    every before in 0..at { findings[before].trait < findings[at].trait }
  }
}

// Two lists that have the same findings, in the order of their traits, begin alike.
proof fn order_tells(one: [Finding], other: [Finding], count: Int) {
  require is_in_trait_order(one), is_in_trait_order(other), 0 <= count <= one.size
  require every finding in one { other.has(finding) }, every finding in other { one.has(finding) }
  claim count <= other.size and every at in 0..count { one[at] == other[at] }

  if count > 0 { order_tells(one, other, count - 1) }
}
