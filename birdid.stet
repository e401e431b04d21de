// Interviews a volunteer about an unfamiliar bird.

must not panic

import ./core/answers { Answer, Conversation, Problem }
import ./core/field { Field, field_of }
import ./core/findings { gather }
import ./core/guide { Guide }
import ./core/questions { best_question }
import ./core/quotes { Quote }
import ./core/ranks { Rank, rank_all }
import ./core/revisits { contradiction, deciding_finding, fits_no_species }
import ./core/verdicts { Verdict, decide }
import ./proofs/agreement { findings_agree }
import ./proofs/chances { survivors_keep_their_place }
import ./proofs/endings {
  certain_bird_is_recorded, group_holds_a_best_fit, no_rarity_is_lost, rarity_is_guarded,
  repeats_share_a_mistake, slip_is_survived,
}
import ./proofs/reasons { no_reason_is_made_up, no_rival_is_missed }
import ./rules

pub type Step =
  // Ask about this trait, for the first time.
  | ask(Int)
  // Ask about this answer's trait again, because it doesn't fit the leading species.
  | revisit(Quote)
  // Ask about this answer's trait again, because the verdict may turn on it.
  | confirm(Quote)
  // No more questions would help, or the limit has been reached.
  | conclude(Verdict)

// Returns the trait to ask about, or none if the interview is over.
export fn Step.trait(self) -> Int? {
  claim (result is none) == (self is :conclude(_))

  match self {
    :ask(trait) => trait
    :revisit(quote) | :confirm(quote) => quote.trait
    :conclude(_) => none
  }
}

// Adds an answer about any trait, whether or not it was asked for. It overrides earlier answers
// about that trait, which stay in the conversation in case this one is withdrawn. From C, the
// answer mustn't point into the conversation's own list.
export fn add_answer(guide: Guide, edit conversation: Conversation, answer: Answer) fails Problem {
  claim terminates
  claim succeeds
    == (rules.is_valid(guide, old conversation)
      and rules.is_valid_answer(guide, answer)
      and every earlier in old conversation.answers { earlier.id != answer.id })
  claim conversation.season == old conversation.season
  claim conversation.limit == old conversation.limit
  claim if succeeds { conversation.answers == old conversation.answers + [answer] }
  claim if fails { conversation == old conversation }

  conversation.check(guide)
  answer.check(guide)
  if conversation.has_id(answer.id) { fail :repeated_id(answer.id) }
  conversation.answers.push(answer)
}

// Takes back any one answer, as if it had never been given.
export fn withdraw_answer(edit conversation: Conversation, id: Int) fails Problem {
  claim terminates
  claim succeeds == (old conversation.answers).any(answer => answer.id == id)
  claim conversation.season == old conversation.season
  claim conversation.limit == old conversation.limit
  claim conversation.answers == (old conversation.answers).filter(answer => answer.id != id)

  if not conversation.has_id(id) { fail :unknown_id(id) }
  conversation.answers.retain(answer => answer.id != id)
}

// Returns a copy that shares nothing with the original, even of a conversation that would be
// refused. From C, free it with `birdid_drop_Conversation`.
export fn copy_conversation(conversation: Conversation) -> Conversation {
  claim terminates
  claim result == conversation

  conversation
}

// Returns every species: first those still in the running, from the likeliest down, and then the
// eliminated ones.
export fn ranking(guide: Guide, conversation: Conversation) -> List<Rank> fails Problem {
  claim terminates
  claim succeeds == rules.is_valid(guide, conversation)
  claim if succeeds {
    result.size == guide.species.size and every species in 0..guide.species.size {
      any rank in result { rank.species == species }
    }
  }

  claim if succeeds {
    every rank in result { rules.is_true_rank(guide, conversation, rank) }
  }

  claim if succeeds { rules.is_in_order(result) }

  // Answers about one trait never eliminate a species.
  claim if succeeds {
    every rank in result {
      if rank.is_eliminated {
        rules.mismatches_two_traits(guide, conversation.answers, rank.species)
      }
    }
  }

  claim if succeeds { rules.forgives_one_trait(guide, conversation, result) }

  conversation.check(guide)
  ranks = rank_all(guide, conversation.season, gather(guide, conversation.answers))
  proof survivors_keep_their_place(guide, conversation, ranks)
  ranks
}

// Returns what to do if there will be no more answers, as when the volunteer leaves early. A rarity
// that the answers so far don't mark out can be recorded as a common species.
export fn verdict(guide: Guide, conversation: Conversation) -> Verdict fails Problem {
  claim terminates
  claim succeeds == rules.is_valid(guide, conversation)
  claim if succeeds { rules.guards_rarities(guide, conversation, result) }
  claim if succeeds { rules.heeds_repeats(guide, conversation, result) }
  claim if succeeds {
    rules.keeps_rarities_out_of_groups(guide, conversation, result)
  }

  claim if succeeds { rules.loses_no_rarity(guide, conversation, result) }
  claim if succeeds { rules.survives_a_slip(guide, conversation, result) }

  // It records whatever it can, so it can't keep the rules above by asking for a photograph.
  claim if succeeds {
    rules.has_grounds(guide, conversation.answers, ranking(guide, conversation), result)
  }

  claim if succeeds { rules.records_a_certain_bird(guide, conversation, result) }

  conversation.check(guide)
  findings = gather(guide, conversation.answers)
  ranks = rank_all(guide, conversation.season, findings)

  // Three points take two mismatches, which is why one slip can't make a safe lead.
  proof repeats_share_a_mistake(guide, conversation.answers)
  prove every rank in ranks {
    if rank.doubt >= 3 {
      rules.mismatches_twice(guide, conversation.answers, rank.species)
    }
  }

  ending = decide(guide, findings, ranks)
  prove identical(ranks, ranking(guide, conversation))
  proof rarity_is_guarded(guide, conversation, ranks, ending)
  proof slip_is_survived(guide, conversation, ranks, ending)
  proof certain_bird_is_recorded(guide, conversation, ranks, ending)
  proof group_holds_a_best_fit(guide, conversation, ranks, ending)
  proof no_rarity_is_lost(guide, conversation, ranks, ending)
  ending
}

// Returns what the server should do next. It changes nothing, so it gives the same step until an
// answer is added or withdrawn, or the limit is changed. At the limit it concludes, once any answer
// against the leading species has been revisited.
export fn next_step(guide: Guide, conversation: Conversation) -> Step fails Problem {
  claim terminates
  claim succeeds == rules.is_valid(guide, conversation)
  claim if succeeds and result is :conclude(ending) { ending == verdict(guide, conversation) }

  // proved.stet goes on from here to show that an interview which follows the steps ends.
  claim if succeeds and result.trait() is some(trait) {
    0 <= trait < guide.traits.size and rules.asks_left(guide, conversation.answers, trait) > 0
  }

  claim if succeeds {
    rules.revisits_contradictions(
      guide,
      conversation.answers,
      ranking(guide, conversation)[0],
      result,
    )
  }

  claim if succeeds and rules.has_time(conversation) {
    rules.asks_enough(guide, conversation.answers, ranking(guide, conversation), result)
  }

  claim if succeeds {
    rules.asks_for_a_reason(guide, conversation.answers, ranking(guide, conversation), result)
  }

  claim if succeeds and not rules.has_time(conversation) { result is :revisit(_) | :conclude(_) }

  conversation.check(guide)
  said = conversation.answers

  // The step is chosen from just these two, so it can't depend on how an answer was worded.
  asked = said.map(answer => answer.trait)
  findings = gather(guide, said)

  ranks = rank_all(guide, conversation.season, findings)
  odd = contradiction(guide, findings, ranks[0])
  proof findings_agree(guide, findings, said)
  prove identical(ranks, ranking(guide, conversation))

  // At the limit no species is worth a question, so nothing is asked or confirmed.
  in_play: Field? = if conversation.is_at_limit() { none } else { field_of(guide, findings, ranks) }
  proof if in_play is some(field) {
    no_rival_is_missed(guide, said, findings, ranks, field)
    no_reason_is_made_up(guide, findings, ranks, field)
  }

  // An answer against the leader may be right if a less likely species fits everything, so only
  // then does its revisit wait for the new questions.
  can_wait = odd is none or not fits_no_species(guide, findings)

  // The first step that applies is the next.
  if in_play is some(field)
      and can_wait
      and best_question(guide, asked, findings, field) is some(trait) {
    return :ask(trait)
  }

  if odd is some(finding) { return :revisit(finding.quote()) }
  if in_play is some(field) and deciding_finding(guide, findings, field) is some(finding) {
    return :confirm(finding.quote())
  }

  :conclude(decide(guide, findings, ranks))
}
