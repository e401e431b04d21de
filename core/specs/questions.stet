// What the code in questions.stet is checked against.

part of questions

pub spec fn is_worth_asking_spec(guide: Guide, field: Field, trait: Int) -> Bool {
  opaque
  any rival in field.rivals_in_spec(guide, trait) {
    rules.is_a_reason_to_ask(guide, field.leader, rival, trait)
  }
}

pub spec fn is_worth_confirming_spec(guide: Guide, field: Field, trait: Int) -> Bool {
  opaque
  any rival in field.rivals_in_spec(guide, trait) {
    rules.is_a_reason_to_confirm(guide, field.leader, rival, trait)
  }
}

pub spec fn has_question(guide: Guide, asked: [Int], findings: [Finding], field: Field) -> Bool {
  opaque
  not field.leader.is_eliminated and any trait in 0..guide.traits.size {
    not asked.has(trait)
      and (is_worth_asking_spec(guide, field, trait)
        or not is_supported_spec(guide, findings, field.leader.species))
  }
}
