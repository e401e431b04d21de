// Why a guess and an unsure answer come to the same findings.

import /core/answers { Answer }
import /core/findings { Finding, are_gathered_from }
import /core/guide { Guide }
import /rules
import ./same_findings { alike_answers_agree, lists_follow }

pub proof fn guess_gives_the_same_findings(
  guide: Guide,
  said: [Answer],
  other: [Answer],
  at: Int,
  findings: [Finding],
  other_findings: [Finding],
) {
  require rules.owns_up_to_a_guess(guide, said, other, at)
  require are_gathered_from(guide, findings, said), are_gathered_from(guide, other_findings, other)
  claim findings == other_findings

  prove every place in 0..said.size {
    every finding: Finding {
      finding.is_from(guide, said, place) == finding.is_from(guide, other, place)
    }
  } by {
    guess_gives_the_same_finding(guide, said, other, at, place, finding)
  }

  lists_follow(guide, said, other, findings, other_findings)
}

proof fn guess_gives_the_same_finding(
  guide: Guide,
  said: [Answer],
  other: [Answer],
  at: Int,
  place: Int,
  finding: Finding,
) {
  require rules.owns_up_to_a_guess(guide, said, other, at), 0 <= place < said.size
  claim finding.is_from(guide, said, place) == finding.is_from(guide, other, place)

  alike_answers_agree(guide, finding, said[place], other[place])
  if place != at and rules.stands(said, place) {
    prove rules.is_guess(guide, said, place) == rules.is_guess(guide, other, place)
  }
}
