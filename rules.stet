// The words that the library's claims are written in. They read only the table, the answers and a
// call's result, and call none of the code that they judge. Some also take the ranking, which
// `is_true_rank` and `is_in_order` tie to the table and the answers.

part rules/endings, rules/ranking, rules/steps

import ./birdid { Step }
import ./core/answers { Answer, Conversation }
import ./core/guide { Guide, Table }
import ./core/quotes { Quote }
import ./core/ranks { Rank }
import ./core/verdicts { Verdict }

pub spec fn is_valid_table(source: Table) -> Bool {
  source.species.size >= 1
    and source.season_count >= 1
    and source.rare_below >= 1
    and (every asked in source.traits { asked.value_count >= 1 and 1 <= asked.ease <= 100 })
    and every bird in source.species {
      bird.likelihoods.size == source.season_count
        and (every likelihood in bird.likelihoods { likelihood >= 0 })
        and bird.shows.size == source.traits.size
        and every trait in 0..source.traits.size {
          are_valid_values(bird.shows[trait], source.traits[trait].value_count)
        }
    }
}

// Whether these are some of a trait's values, once each.
pub spec fn are_valid_values(values: [Int], value_count: Int) -> Bool {
  values.size >= 1 and every at in 0..values.size {
    0 <= values[at] < value_count and every before in 0..at { values[before] != values[at] }
  }
}

pub spec fn is_valid_answer(guide: Guide, answer: Answer) -> Bool {
  0 <= answer.trait < guide.traits.size and match answer.reply {
    :sure(value) | :unsure(value) => 0 <= value < guide.traits[answer.trait].value_count
    :not_seen => true
  }
}

pub spec fn is_valid(guide: Guide, conversation: Conversation) -> Bool {
  said = conversation.answers
  0 <= conversation.season < guide.season_count and every at in 0..said.size {
    is_valid_answer(guide, said[at]) and every before in 0..at { said[before].id != said[at].id }
  }
}

pub spec fn shows(guide: Guide, species: Int, trait: Int, value: Int) -> Bool {
  guide.species.get(species) is some(bird)
    and bird.shows.get(trait) is some(values)
    and values.has(value)
}

// Whether the answer gives a value, surely or not, that the species never shows.
pub spec fn mismatches(guide: Guide, answer: Answer, species: Int) -> Bool {
  match answer.reply {
    :sure(value) | :unsure(value) => not shows(guide, species, answer.trait, value)
    :not_seen => false
  }
}

// An answer that has since been corrected doesn't count.
pub spec fn mismatches_two_traits(guide: Guide, said: [Answer], species: Int) -> Bool {
  any first in 0..said.size {
    any second in 0..said.size {
      said[first].trait != said[second].trait
        and stands(said, first)
        and stands(said, second)
        and mismatches(guide, said[first], species)
        and mismatches(guide, said[second], species)
    }
  }
}

// Whether this is the volunteer's last word on its trait.
pub spec fn stands(said: [Answer], at: Int) -> Bool {
  0 <= at < said.size and every later in at + 1..said.size { said[later].trait != said[at].trait }
}

// Whether the volunteer had already given this same reply about its trait.
pub spec fn is_repeated(said: [Answer], at: Int) -> Bool {
  0 <= at < said.size and any before in 0..at {
    said[before].trait == said[at].trait and said[before].reply == said[at].reply
  }
}

// Whether the volunteer was sure that the trait had some value other than this one.
pub spec fn is_sure_of_another(answer: Answer, trait: Int, value: Int) -> Bool {
  answer.trait == trait and answer.reply is :sure(other) and other != value
}

// Whether the volunteer has been sure of two values of the trait besides this one.
pub spec fn wavers(said: [Answer], trait: Int, value: Int) -> Bool {
  any first in said {
    is_sure_of_another(first, trait, value) and any second in said {
      is_sure_of_another(second, trait, value) and second.reply != first.reply
    }
  }
}

// Whether this answer counts as sure. It doesn't if the volunteer has wavered, and not repeated it.
pub spec fn counts_as_sure(said: [Answer], at: Int) -> Bool {
  0 <= at < said.size
    and said[at].reply is :sure(value)
    and (is_repeated(said, at) or not wavers(said, said[at].trait, value))
}

pub spec fn is_rare(guide: Guide, species: Int, season: Int) -> Bool {
  guide.species.get(species) is some(bird)
    and bird.likelihoods.get(season) is some(likelihood)
    and likelihood < guide.rare_below
}

// Whether some answer about this trait wouldn't fit the species.
pub spec fn can_mismatch(guide: Guide, species: Int, trait: Int) -> Bool {
  guide.traits.get(trait) is some(asked)
    and any value in 0..asked.value_count { not shows(guide, species, trait, value) }
}

// Whether the volunteer is still sure of something that one species shows and the other doesn't, in
// a trait where another answer would have counted against the first.
pub spec fn is_separated(guide: Guide, said: [Answer], species: Int, other: Int) -> Bool {
  any at in 0..said.size {
    stands(said, at)
      and counts_as_sure(said, at)
      and said[at].reply is :sure(value)
      and shows(guide, species, said[at].trait, value)
      and not shows(guide, other, said[at].trait, value)
      and can_mismatch(guide, species, said[at].trait)
  }
}

// Whether an answer that stands, sure or not, gives a value that the species shows.
pub spec fn is_supported(guide: Guide, said: [Answer], species: Int) -> Bool {
  any at in 0..said.size {
    stands(said, at) and said[at].reply != :not_seen and not mismatches(guide, said[at], species)
  }
}

pub spec fn has_lead(leader: Rank, rival: Rank) -> Bool {
  rival.doubt >= leader.doubt + if leader.is_rare { 4 } else { 3 }
}

// Whether the answers alone put the leader safely ahead of a rival. A rarity needs more.
pub spec fn is_far_ahead(guide: Guide, said: [Answer], leader: Rank, rival: Rank) -> Bool {
  has_lead(leader, rival)
    and (not leader.is_rare or is_separated(guide, said, leader.species, rival.species))
}
