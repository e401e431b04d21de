// Why each `x_spec` says of the findings just what `rules.x` says of the answers.

import /core/answers { Answer }
import /core/findings { Finding, are_gathered_from }
import /core/guide { Guide }
import /core/ranks { Rank }
import /core/verdicts { is_clear_spec, is_suspect_spec }
import /core/weighing {
  is_separated_spec, is_supported_spec, mismatches_a_repeat_spec, mismatches_a_sure_answer_spec,
  two_traits_speak_for_spec,
}
import /rules

pub proof fn same_values_agree(guide: Guide, finding: Finding, answer: Answer) {
  require finding.trait == answer.trait, finding.allowed.is_of(guide, answer)
  claim finding.agrees_with(guide, answer)

  match finding.allowed {
    :only(value) => prove rules.allows(guide, answer, value)
    :several(marks) => prove every value in 0..marks.size {
      marks[value] == rules.allows(guide, answer, value)
    }
  }
}

pub proof fn findings_agree(guide: Guide, findings: [Finding], said: [Answer]) {
  require are_gathered_from(guide, findings, said)
  claim every species: Int {
    is_supported_spec(guide, findings, species) == rules.is_supported(guide, said, species)
  }

  claim every species: Int {
    mismatches_a_sure_answer_spec(guide, findings, species)
      == rules.mismatches_a_sure_answer(guide, said, species)
  }

  claim every species: Int {
    every other: Int {
      is_separated_spec(guide, findings, species, other)
        == rules.is_separated(guide, said, species, other)
    }
  }
}

proof fn two_findings_are_two_traits(guide: Guide, findings: [Finding], said: [Answer]) {
  require are_gathered_from(guide, findings, said)
  claim every rarity: Int {
    every common: Int {
      two_traits_speak_for_spec(guide, findings, rarity, common)
        == rules.two_traits_speak_for(guide, said, rarity, common)
    }
  }
}

// Whatever answers the findings were gathered from, they give the same grounds for a verdict.
pub proof fn grounds_agree(guide: Guide, findings: [Finding], ranks: [Rank]) {
  require ranks.size > 0

  spec leader = ranks[0]
  claim every said: [Answer] {
    if are_gathered_from(guide, findings, said) {
      is_supported_spec(guide, findings, leader.species)
          == rules.is_supported(guide, said, leader.species)
        and mismatches_a_repeat_spec(guide, findings, leader.species)
          == rules.mismatches_a_repeat(guide, said, leader.species)
        and is_clear_spec(guide, findings, ranks, leader)
          == rules.is_clear(guide, said, ranks, leader)
        and every rank in ranks {
          is_suspect_spec(guide, findings, ranks, rank)
            == rules.is_suspect(guide, said, ranks, rank)
        }
    }
  } by {
    if are_gathered_from(guide, findings, said) {
      findings_agree(guide, findings, said)
      two_findings_are_two_traits(guide, findings, said)
    }
  }
}
