// What has to be asked, or gone back to, before an interview ends.

part of rules

// Whether the volunteer has no limit, or hasn't reached it. Every answer counts.
pub spec fn has_time(conversation: Conversation) -> Bool {
  conversation.limit == 0 or conversation.answers.size < conversation.limit
}

pub spec fn times_answered(said: [Answer], trait: Int) -> Int {
  said.count(answer => answer.trait == trait)
}

// Whether this is a sure answer that stands, and that's worth putting to the volunteer again. It
// isn't if they've repeated it, or it's their third different sure answer.
pub spec fn is_unchecked(guide: Guide, said: [Answer], at: Int) -> Bool {
  stands(said, at)
    and is_sure(said[at])
    and not is_repeat(guide, said, at)
    and not follows_two(guide, said, at)
}

// The most times that a trait can still be asked about.
pub spec fn asks_left(guide: Guide, said: [Answer], trait: Int) -> Int {
  claim 0 <= result <= 3

  at = said.find_last_where(answer => answer.trait == trait) else return 3
  if not is_unchecked(guide, said, at) { return 0 }
  if any earlier in said[..at] { earlier.trait == trait and is_sure(earlier) } { 1 } else { 2 }
}

pub spec fn has_unchecked_mismatch(guide: Guide, said: [Answer], species: Int) -> Bool {
  any at in 0..said.size {
    is_unchecked(guide, said, at) and mismatches(guide, said[at], species)
  }
}

pub spec fn mismatches_a_sure_answer(guide: Guide, said: [Answer], species: Int) -> Bool {
  any at in 0..said.size {
    stands(said, at) and counts_as_sure(guide, said, at) and mismatches(guide, said[at], species)
  }
}

// Whether every species mismatches something that the volunteer is still sure of.
pub spec fn fits_no_species(guide: Guide, said: [Answer]) -> Bool {
  every species in 0..guide.species.size { mismatches_a_sure_answer(guide, said, species) }
}

// An unchecked answer against the leader is revisited. Only a new question may come first, and only
// while some species fits all the sure answers.
pub spec fn revisits_contradictions(
  guide: Guide,
  said: [Answer],
  leader: Rank,
  step: Step,
) -> Bool {
  match step {
    :revisit(quote) => quotes_a_mismatch(guide, said, quote, leader.species)
    :ask(_) =>
      not (has_unchecked_mismatch(guide, said, leader.species) and fits_no_species(guide, said))
    :confirm(_) | :conclude(_) => not has_unchecked_mismatch(guide, said, leader.species)
  }
}

// Whether this is the one value that the answer allows, or is -1 and the answer allows several.
pub spec fn is_quoted_value(guide: Guide, answer: Answer, value: Int) -> Bool {
  opaque
  if value == -1 {
    any one: Int {
      allows(guide, answer, one)
        and any other: Int { other != one and allows(guide, answer, other) }
    }
  } else {
    every other: Int { allows(guide, answer, other) == (other == value) }
  }
}

// Whether this is a true quote of the answer at this place, which is unchecked.
pub spec fn is_unchecked_quote(guide: Guide, said: [Answer], at: Int, quote: Quote) -> Bool {
  is_unchecked(guide, said, at)
    and said[at].id == quote.id
    and said[at].trait == quote.trait
    and is_quoted_value(guide, said[at], quote.value)
}

pub spec fn quotes_unchecked(guide: Guide, said: [Answer], quote: Quote) -> Bool {
  any at in 0..said.size { is_unchecked_quote(guide, said, at, quote) }
}

pub spec fn quotes_a_mismatch(guide: Guide, said: [Answer], quote: Quote, species: Int) -> Bool {
  any at in 0..said.size {
    is_unchecked_quote(guide, said, at, quote) and mismatches(guide, said[at], species)
  }
}

pub spec fn differ(guide: Guide, species: Int, other: Int, trait: Int) -> Bool {
  any value: Int {
    shows(guide, species, trait, value) != shows(guide, other, trait, value)
  }
}

// No answer counts against a rarity that lists every value, so it's no reason to confirm one.
pub spec fn is_a_reason_to_confirm(guide: Guide, leader: Rank, rival: Rank, trait: Int) -> Bool {
  differ(guide, leader.species, rival.species, trait)
    and (not rival.is_rare or can_mismatch(guide, rival.species, trait))
}

// Such a rarity is still a reason to ask while it has no more points than the leader, since a new
// answer may count against the leader.
pub spec fn is_a_reason_to_ask(guide: Guide, leader: Rank, rival: Rank, trait: Int) -> Bool {
  differ(guide, leader.species, rival.species, trait)
    and (not rival.is_rare
      or can_mismatch(guide, rival.species, trait)
      or rival.doubt <= leader.doubt)
}

// Whether the leader isn't far ahead of this rival. If all that it lacks is a separating answer,
// the trait has to be one that can give that.
pub spec fn is_close_in(
  guide: Guide,
  said: [Answer],
  leader: Rank,
  rival: Rank,
  trait: Int,
) -> Bool {
  not is_far_ahead(guide, said, leader, rival)
    and (not has_lead(leader, rival) or can_mismatch(guide, leader.species, trait))
}

pub spec fn needs_asking(guide: Guide, said: [Answer], ranks: [Rank], trait: Int) -> Bool {
  any rival in ranks {
    is_close_in(guide, said, ranks[0], rival, trait)
      and is_a_reason_to_ask(guide, ranks[0], rival, trait)
  }
}

pub spec fn needs_confirming(guide: Guide, said: [Answer], ranks: [Rank], trait: Int) -> Bool {
  any rival in ranks {
    is_close_in(guide, said, ranks[0], rival, trait)
      and is_a_reason_to_confirm(guide, ranks[0], rival, trait)
  }
}

// Whether a trait that has no answer yet could part the leader from a close rival, or give it its
// first support.
pub spec fn has_useful_question(guide: Guide, said: [Answer], ranks: [Rank]) -> Bool {
  ranks.size > 0 and not ranks[0].is_eliminated and any trait in 0..guide.traits.size {
    times_answered(said, trait) == 0
      and (needs_asking(guide, said, ranks, trait)
        or not is_supported(guide, said, ranks[0].species))
  }
}

// A useful question comes before all but an outright contradiction, and the interview doesn't end
// while the leader's place may turn on an unchecked answer.
pub spec fn asks_enough(guide: Guide, said: [Answer], ranks: [Rank], step: Step) -> Bool {
  match step {
    :ask(trait) => times_answered(said, trait) == 0 and any rank in ranks { not rank.is_eliminated }
    :revisit(_) => fits_no_species(guide, said) or not has_useful_question(guide, said, ranks)
    :confirm(quote) =>
      quotes_unchecked(guide, said, quote) and not has_useful_question(guide, said, ranks)
    :conclude(_) => not has_useful_question(guide, said, ranks) and every at in 0..said.size {
      not (is_unchecked(guide, said, at) and needs_confirming(guide, said, ranks, said[at].trait))
    }
  }
}

// Nothing is asked or confirmed unless some species is a reason to, or the leader has no support
// yet.
pub spec fn asks_for_a_reason(guide: Guide, said: [Answer], ranks: [Rank], step: Step) -> Bool {
  leader = ranks.first() else return false
  match step {
    :ask(trait) => not is_supported(guide, said, leader.species)
      or any rival in ranks { is_a_reason_to_ask(guide, leader, rival, trait) }
    :confirm(quote) => any rival in ranks {
      is_a_reason_to_confirm(guide, leader, rival, quote.trait)
    }
    :revisit(_) | :conclude(_) => true
  }
}

// Whether every answer about a trait gives the same reply.
pub spec fn is_steady(said: [Answer]) -> Bool {
  every one in said {
    every other in said { one.trait != other.trait or one.reply == other.reply }
  }
}

// Whether the full answers say all that these do, and perhaps more, and say everything twice.
pub spec fn are_given_in_full(said: [Answer], full: [Answer]) -> Bool {
  is_steady(full)
    and (every answer in said {
      any same in full { same.trait == answer.trait and same.reply == answer.reply }
    })
    and every at in 0..full.size {
      not stands(full, at) or any before in 0..at { full[before].trait == full[at].trait }
    }
}

// Whether every answer is true of this species.
pub spec fn describe(guide: Guide, said: [Answer], species: Int) -> Bool {
  every answer in said { not mismatches(guide, answer, species) }
}
