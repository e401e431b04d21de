// A rule that takes several calls to state.

import ./birdid { add_answer, ranking, withdraw_answer }
import ./core/answers { Answer, Conversation }
import ./core/guide { Guide }

// One volunteer gives an answer, carries on, and then withdraws it. Another never gives it.
pub fn withdrawal_leaves_no_trace(
  guide: Guide,
  start: Conversation,
  regretted: Answer,
  later: [Answer],
) -> ProofOnly<Bool> {
  claim if succeeds { result }

  var withdrawn = copy start, never_given = copy start
  add_answer(guide, edit withdrawn, regretted)
  for answer in later {
    invariant withdrawn.answers.any(kept => kept.id == regretted.id)
    invariant withdrawn.answers.filter(kept => kept.id != regretted.id) == never_given.answers

    add_answer(guide, edit withdrawn, answer)
    add_answer(guide, edit never_given, answer)
  }

  withdraw_answer(edit withdrawn, regretted.id)
  one = ranking(guide, withdrawn)
  other = ranking(guide, never_given)
  proof_only(identical(one, other))
}
