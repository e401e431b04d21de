// Why the contenders are a reason to put a trait just when the rules call for it.

import /core/answers { Answer }
import /core/field { Field, holds_close_rivals }
import /core/findings { Finding, are_gathered_from }
import /core/guide { Guide }
import /core/questions { has_question, is_worth_asking_spec, is_worth_confirming_spec }
import /core/ranks { Rank }
import /rules

// If a trait could part the leader from a close rival, a contender is a reason to put it.
pub proof fn no_rival_is_missed(
  guide: Guide,
  said: [Answer],
  findings: [Finding],
  ranks: [Rank],
  field: Field,
) {
  require are_gathered_from(guide, findings, said)
  require holds_close_rivals(guide, findings, ranks, field)
  claim every trait: Int {
    if rules.needs_asking(guide, said, ranks, trait) { is_worth_asking_spec(guide, field, trait) }
  }

  claim every trait: Int {
    if rules.needs_confirming(guide, said, ranks, trait) {
      is_worth_confirming_spec(guide, field, trait)
    }
  }

  claim if rules.has_useful_question(guide, said, ranks) {
    has_question(guide, said.map(answer => answer.trait), findings, field)
  }
}

// A contender that's a reason to put a trait is a species in the ranking.
pub proof fn no_reason_is_made_up(guide: Guide, findings: [Finding], ranks: [Rank], field: Field) {
  require holds_close_rivals(guide, findings, ranks, field), field.is_drawn_from(ranks)
  claim every trait: Int {
    if is_worth_asking_spec(guide, field, trait) {
      any rival in ranks { rules.is_a_reason_to_ask(guide, ranks[0], rival, trait) }
    }
  }

  claim every trait: Int {
    if is_worth_confirming_spec(guide, field, trait) {
      any rival in ranks { rules.is_a_reason_to_confirm(guide, ranks[0], rival, trait) }
    }
  }
}

// A list of values has no repeats, so one that's within another and as long has the same values.
pub proof fn sizes_tell_apart(guide: Guide, leader: Int, trait: Int) {
  require guide.has_species(leader), guide.has_trait(trait)

  spec own = guide.species[leader].shows[trait]
  claim every rival in 0..guide.species.size {
    values = guide.species[rival].shows[trait]
    rules.differ(guide, leader, rival, trait)
      == (values.size != own.size or any value in values { not own.has(value) })
  } by {
    spec values = guide.species[rival].shows[trait]
    if every value in values { own.has(value) } { pigeonhole(values, value => value, own) }
    if every value in own { values.has(value) } { pigeonhole(own, value => value, values) }
  }
}
