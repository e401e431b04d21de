// The words that the library's claims are written in. They read only the table, the answers and a
// call's result, and call none of the code that they judge. Some also take the ranking, which
// `is_true_rank` and `is_in_order` tie to the table and the answers.

part rules/endings, rules/ranking, rules/steps

import ./birdid { Step }
import ./core/answers { Answer, Conversation }
import ./core/guide { Guide, Table }
import ./core/quotes { Quote }
import ./core/ranks { Rank }
import ./core/verdicts { Verdict }

pub spec fn is_valid_table(source: Table) -> Bool {
  source.species.size >= 1
    and source.season_count >= 1
    and source.rare_below >= 1
    and (every asked in source.traits { asked.value_count >= 1 and 1 <= asked.ease <= 100 })
    and every bird in source.species {
      bird.likelihoods.size == source.season_count
        and (every likelihood in bird.likelihoods { likelihood >= 0 })
        and bird.shows.size == source.traits.size
        and every trait in 0..source.traits.size {
          are_valid_values(bird.shows[trait], source.traits[trait].value_count)
        }
    }
}

// Whether these are some of a trait's values, once each.
pub spec fn are_valid_values(values: [Int], value_count: Int) -> Bool {
  values.size >= 1 and every at in 0..values.size {
    0 <= values[at] < value_count and every before in 0..at { values[before] != values[at] }
  }
}

// A rough answer also has to leave a value out.
pub spec fn is_valid_list(values: [Int], value_count: Int) -> Bool {
  are_valid_values(values, value_count) and any value in 0..value_count { not values.has(value) }
}

pub spec fn is_valid_answer(guide: Guide, answer: Answer) -> Bool {
  0 <= answer.trait < guide.traits.size and match answer.reply {
    :sure(value) | :unsure(value) => 0 <= value < guide.traits[answer.trait].value_count
    :sure_one_of(values)
      | :unsure_one_of(values)
      | :sure_none_of(values)
      | :unsure_none_of(values) => is_valid_list(values, guide.traits[answer.trait].value_count)
    :not_seen => true
  }
}

pub spec fn is_valid(guide: Guide, conversation: Conversation) -> Bool {
  said = conversation.answers
  0 <= conversation.season < guide.season_count
    and conversation.limit >= 0
    and every at in 0..said.size {
      is_valid_answer(guide, said[at]) and every before in 0..at { said[before].id != said[at].id }
    }
}

pub spec fn shows(guide: Guide, species: Int, trait: Int, value: Int) -> Bool {
  guide.species.get(species) is some(bird)
    and bird.shows.get(trait) is some(values)
    and values.has(value)
}

pub spec fn is_sure(answer: Answer) -> Bool {
  answer.reply is :sure(_) | :sure_one_of(_) | :sure_none_of(_)
}

// Whether the answer leaves this value of its trait possible. One that wasn't seen allows nothing.
pub spec fn allows(guide: Guide, answer: Answer, value: Int) -> Bool {
  guide.traits.get(answer.trait) is some(asked)
    and 0 <= value < asked.value_count
    and match answer.reply {
      :sure(given) | :unsure(given) => value == given
      :sure_one_of(values) | :unsure_one_of(values) => values.has(value)
      :sure_none_of(values) | :unsure_none_of(values) => not values.has(value)
      :not_seen => false
    }
}

// Whether two answers allow the same values.
pub spec fn are_alike(guide: Guide, one: Answer, other: Answer) -> Bool {
  every value: Int { allows(guide, one, value) == allows(guide, other, value) }
}

// Whether the other answer allows every value that the one does.
pub spec fn is_within(guide: Guide, one: Answer, other: Answer) -> Bool {
  every value: Int {
    if allows(guide, one, value) { allows(guide, other, value) }
  }
}

// Whether two answers share no value.
pub spec fn are_apart(guide: Guide, one: Answer, other: Answer) -> Bool {
  every value: Int {
    not (allows(guide, one, value) and allows(guide, other, value))
  }
}

// Whether the trait was seen, surely or not, and the species shows nothing that the answer allows.
pub spec fn mismatches(guide: Guide, answer: Answer, species: Int) -> Bool {
  opaque
  answer.reply != :not_seen and every value: Int {
    not (allows(guide, answer, value) and shows(guide, species, answer.trait, value))
  }
}

// Whether the species shows every value that the answer allows.
pub spec fn fits_throughout(guide: Guide, answer: Answer, species: Int) -> Bool {
  opaque
  every value: Int {
    if allows(guide, answer, value) { shows(guide, species, answer.trait, value) }
  }
}

// An answer that has since been corrected doesn't count.
pub spec fn mismatches_two_traits(guide: Guide, said: [Answer], species: Int) -> Bool {
  any first in 0..said.size {
    any second in 0..said.size {
      said[first].trait != said[second].trait
        and stands(said, first)
        and stands(said, second)
        and mismatches(guide, said[first], species)
        and mismatches(guide, said[second], species)
    }
  }
}

// Whether this is the volunteer's last word on its trait.
pub spec fn stands(said: [Answer], at: Int) -> Bool {
  0 <= at < said.size and every later in at + 1..said.size { said[later].trait != said[at].trait }
}

// Whether the answer at `before` is a sure one about the same trait, and came earlier.
pub spec fn is_sure_before(said: [Answer], before: Int, at: Int) -> Bool {
  0 <= before < at < said.size and said[before].trait == said[at].trait and is_sure(said[before])
}

// Whether this answer is sure, and allows every value that some earlier sure one did.
pub spec fn is_repeat(guide: Guide, said: [Answer], at: Int) -> Bool {
  opaque
  any before in 0..at {
    is_sure_before(said, before, at)
      and is_sure(said[at])
      and is_within(guide, said[before], said[at])
  }
}

// Whether the volunteer had already given two different sure answers about this one's trait.
pub spec fn follows_two(guide: Guide, said: [Answer], at: Int) -> Bool {
  opaque
  any first in 0..at {
    is_sure_before(said, first, at) and any second in 0..at {
      is_sure_before(said, second, at) and not are_alike(guide, said[first], said[second])
    }
  }
}

// Whether this answer is sure, isn't a repeat, and shares no value with each of two different sure
// ones that came before it.
pub spec fn is_guess(guide: Guide, said: [Answer], at: Int) -> Bool {
  opaque
  not is_repeat(guide, said, at) and any first in 0..at {
    is_sure_before(said, first, at)
      and is_sure(said[at])
      and are_apart(guide, said[first], said[at])
      and any second in 0..at {
        is_sure_before(said, second, at)
          and are_apart(guide, said[second], said[at])
          and not are_alike(guide, said[first], said[second])
      }
  }
}

// Whether this answer counts as sure. A guess doesn't.
pub spec fn counts_as_sure(guide: Guide, said: [Answer], at: Int) -> Bool {
  0 <= at < said.size and is_sure(said[at]) and not is_guess(guide, said, at)
}

pub spec fn is_rare(guide: Guide, species: Int, season: Int) -> Bool {
  guide.species.get(species) is some(bird)
    and bird.likelihoods.get(season) is some(likelihood)
    and likelihood < guide.rare_below
}

// Whether some answer about this trait wouldn't fit the species.
pub spec fn can_mismatch(guide: Guide, species: Int, trait: Int) -> Bool {
  guide.traits.get(trait) is some(asked)
    and any value in 0..asked.value_count { not shows(guide, species, trait, value) }
}

// Whether the volunteer is still sure of something that one species shows and the other doesn't,
// whichever allowed value was the true one, in a trait where another answer would have counted
// against the first.
pub spec fn is_separated(guide: Guide, said: [Answer], species: Int, other: Int) -> Bool {
  any at in 0..said.size {
    stands(said, at)
      and counts_as_sure(guide, said, at)
      and fits_throughout(guide, said[at], species)
      and mismatches(guide, said[at], other)
      and can_mismatch(guide, species, said[at].trait)
  }
}

// Whether the volunteer is still sure of something that a rarity is known to show, whichever
// allowed value was the true one, in a trait where any answer would have fitted the common species.
pub spec fn speaks_for(guide: Guide, said: [Answer], at: Int, rarity: Int, common: Int) -> Bool {
  stands(said, at)
    and counts_as_sure(guide, said, at)
    and fits_throughout(guide, said[at], rarity)
    and can_mismatch(guide, rarity, said[at].trait)
    and not can_mismatch(guide, common, said[at].trait)
}

pub spec fn two_traits_speak_for(guide: Guide, said: [Answer], rarity: Int, common: Int) -> Bool {
  opaque
  any first in 0..said.size {
    any second in 0..said.size {
      said[first].trait != said[second].trait
        and speaks_for(guide, said, first, rarity, common)
        and speaks_for(guide, said, second, rarity, common)
    }
  }
}

// Whether an answer that stands, sure or not, allows a value that the species shows.
pub spec fn is_supported(guide: Guide, said: [Answer], species: Int) -> Bool {
  any at in 0..said.size {
    stands(said, at) and said[at].reply != :not_seen and not mismatches(guide, said[at], species)
  }
}

pub spec fn has_lead(leader: Rank, rival: Rank) -> Bool {
  rival.doubt >= leader.doubt + if leader.is_rare { 4 } else { 3 }
}

// Whether the answers alone put the leader safely ahead of a rival. A rarity needs more.
pub spec fn is_far_ahead(guide: Guide, said: [Answer], leader: Rank, rival: Rank) -> Bool {
  has_lead(leader, rival)
    and (not leader.is_rare or is_separated(guide, said, leader.species, rival.species))
}
