// Why answers that allow the same values come to the same findings.

import /core/answers { Answer }
import /core/findings { Finding, are_gathered_from }
import /core/guide { Guide }
import /rules
import ./same_findings { alike_answers_agree, lists_follow }

pub proof fn rewording_gives_the_same_findings(
  guide: Guide,
  said: [Answer],
  other: [Answer],
  findings: [Finding],
  other_findings: [Finding],
) {
  require rules.is_reworded(guide, said, other)
  require are_gathered_from(guide, findings, said), are_gathered_from(guide, other_findings, other)
  claim findings == other_findings

  prove every at in 0..said.size {
    every finding: Finding {
      finding.is_from(guide, said, at) == finding.is_from(guide, other, at)
    }
  } by {
    history_is_the_same(guide, said, other, at)
    alike_answers_agree(guide, finding, said[at], other[at])
  }

  lists_follow(guide, said, other, findings, other_findings)
}

proof fn history_is_the_same(guide: Guide, said: [Answer], other: [Answer], at: Int) {
  require rules.is_reworded(guide, said, other), 0 <= at < said.size
  claim rules.stands(said, at) == rules.stands(other, at)
  claim rules.is_repeat(guide, said, at) == rules.is_repeat(guide, other, at)
  claim rules.follows_two(guide, said, at) == rules.follows_two(guide, other, at)
  claim rules.is_guess(guide, said, at) == rules.is_guess(guide, other, at)

  prove every before in 0..at {
    rules.is_sure_before(said, before, at) == rules.is_sure_before(other, before, at)
      and rules.is_within(guide, said[before], said[at])
        == rules.is_within(guide, other[before], other[at])
      and rules.are_apart(guide, said[before], said[at])
        == rules.are_apart(guide, other[before], other[at])
  }

  prove every first in 0..at {
    every second in 0..at {
      rules.are_alike(guide, said[first], said[second])
        == rules.are_alike(guide, other[first], other[second])
    }
  }
}
