// Rules that take several calls to state.

import ./birdid { add_answer, next_step, ranking, verdict, withdraw_answer }
import ./core/answers { Answer, Conversation, Reply }
import ./core/findings { gather }
import ./core/guide { Guide }
import ./proofs/full_answers { full_answers_suspect_no_more }
import ./proofs/guesses { guess_gives_the_same_findings }
import ./proofs/rewording { rewording_gives_the_same_findings }
import ./rules

// One volunteer gives an answer, carries on, and then withdraws it. Another never gives it.
pub fn withdrawal_leaves_no_trace(
  guide: Guide,
  start: Conversation,
  regretted: Answer,
  later: [Answer],
) -> ProofOnly<Bool> {
  claim if succeeds { result }

  var withdrawn = copy start, never_given = copy start
  add_answer(guide, edit withdrawn, regretted)
  for answer in later {
    invariant withdrawn.answers.any(kept => kept.id == regretted.id)
    invariant withdrawn.answers.filter(kept => kept.id != regretted.id) == never_given.answers

    add_answer(guide, edit withdrawn, answer)
    add_answer(guide, edit never_given, answer)
  }

  withdraw_answer(edit withdrawn, regretted.id)
  one = ranking(guide, withdrawn)
  other = ranking(guide, never_given)
  proof_only(identical(one, other))
}

// One volunteer gives a guess as their latest answer about a trait. Another says all the same
// things, but is unsure of that one.
pub proof fn guess_counts_as_unsure(
  guide: Guide,
  guessed: Conversation,
  owned_up: Conversation,
  at: Int,
) {
  require guessed.season == owned_up.season, guessed.limit == owned_up.limit
  require rules.owns_up_to_a_guess(guide, guessed.answers, owned_up.answers, at)
  require rules.is_valid(guide, guessed)
  claim identical(ranking(guide, guessed), ranking(guide, owned_up))
  claim verdict(guide, guessed) == verdict(guide, owned_up)
  claim next_step(guide, guessed) == next_step(guide, owned_up)

  spec findings = gather(guide, guessed.answers)
  spec other_findings = gather(guide, owned_up.answers)
  guess_gives_the_same_findings(
    guide, guessed.answers, owned_up.answers, at, findings, other_findings,
  )
  prove guessed.answers.map(answer => answer.trait) == owned_up.answers.map(answer => answer.trait)
}

// Two volunteers give the same answers, but may word any of them differently.
pub proof fn wording_is_ignored(guide: Guide, talk: Conversation, reworded: Conversation) {
  require talk.season == reworded.season, talk.limit == reworded.limit
  require rules.is_reworded(guide, talk.answers, reworded.answers)
  require rules.is_valid(guide, talk), rules.is_valid(guide, reworded)
  claim identical(ranking(guide, talk), ranking(guide, reworded))
  claim verdict(guide, talk) == verdict(guide, reworded)
  claim next_step(guide, talk) == next_step(guide, reworded)

  spec findings = gather(guide, talk.answers)
  spec other_findings = gather(guide, reworded.answers)
  rewording_gives_the_same_findings(guide, talk.answers, reworded.answers, findings, other_findings)
  prove talk.answers.map(answer => answer.trait) == reworded.answers.map(answer => answer.trait)
}

// Two volunteers give the same answers. One has no limit, and the other has any that's allowed.
pub proof fn limit_only_cuts_short(guide: Guide, unlimited: Conversation, limited: Conversation) {
  require limited.season == unlimited.season, limited.answers == unlimited.answers
  require unlimited.limit == 0, limited.limit >= 0, rules.is_valid(guide, unlimited)
  claim rules.is_valid(guide, limited)
  claim identical(ranking(guide, limited), ranking(guide, unlimited))
  claim verdict(guide, limited) == verdict(guide, unlimited)
  claim if rules.has_time(limited) { next_step(guide, limited) == next_step(guide, unlimited) }

  // A limit never prolongs an interview.
  claim if next_step(guide, unlimited) is :conclude(_) {
    next_step(guide, limited) == next_step(guide, unlimited)
  }
}

// Two volunteers truly describe the same bird. One has no limit, and stops when the interview ends.
// The other says it all twice, and may answer any other questions too.
pub proof fn stopping_misses_no_rarity(
  guide: Guide,
  talk: Conversation,
  full: Conversation,
  bird: Int,
) {
  require talk.season == full.season, talk.limit == 0
  require rules.is_valid(guide, talk), rules.is_valid(guide, full)
  require rules.are_given_in_full(talk.answers, full.answers)
  require guide.has_species(bird), rules.describe(guide, full.answers, bird)
  claim if next_step(guide, talk) is :conclude(ending)
      and verdict(guide, full) is :request_photo(:possible_rarity(_)) {
    ending is :request_photo(_)
  }

  if next_step(guide, talk) is :conclude(ending) {
    full_answers_suspect_no_more(
      guide,
      talk,
      full,
      bird,
      ranking(guide, talk),
      ranking(guide, full),
      ending,
      verdict(guide, full),
    )
  }
}

// A server follows the steps from any conversation, and counts its questions about one trait. There
// are at most three, whatever the replies and their ids, so the interview ends.
pub fn times_asked(
  guide: Guide,
  start: Conversation,
  replies: [(Int, Reply)],
  watched: Int,
) -> Int {
  claim if succeeds { result <= 3 }

  var talk = copy start, count = 0
  for (id, reply) in replies {
    // Whatever the reply, it leaves fewer asks for its own trait, and no more for any other.
    invariant count + rules.asks_left(guide, talk.answers, watched) <= 3

    trait = next_step(guide, talk).trait() else break
    answer = Answer { id, trait, reply }
    add_answer(guide, edit talk, answer)
    if trait == watched { count += 1 }
  }

  count
}
