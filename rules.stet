// The words that the library's claims are written in. They read only the table and the answers as
// the caller gave them, and call none of the code that they judge.

import ./core/answers { Answer, Conversation }
import ./core/guide { Guide }

pub spec fn is_valid_answer(guide: Guide, answer: Answer) -> Bool {
  0 <= answer.trait < guide.traits.size and match answer.reply {
    :sure(value) | :unsure(value) => 0 <= value < guide.traits[answer.trait].value_count
    :not_seen => true
  }
}

pub spec fn is_valid(guide: Guide, conversation: Conversation) -> Bool {
  said = conversation.answers
  0 <= conversation.season < guide.season_count and every at in 0..said.size {
    is_valid_answer(guide, said[at]) and every before in 0..at { said[before].id != said[at].id }
  }
}

pub spec fn shows(guide: Guide, species: Int, trait: Int, value: Int) -> Bool {
  guide.species.get(species) is some(bird)
    and bird.shows.get(trait) is some(values)
    and values.has(value)
}

// Whether the answer gives a value, surely or not, that the species never shows.
pub spec fn mismatches(guide: Guide, answer: Answer, species: Int) -> Bool {
  match answer.reply {
    :sure(value) | :unsure(value) => not shows(guide, species, answer.trait, value)
    :not_seen => false
  }
}

pub spec fn mismatches_two_traits(guide: Guide, said: [Answer], species: Int) -> Bool {
  any first in 0..said.size {
    any second in 0..said.size {
      said[first].trait != said[second].trait
        and mismatches(guide, said[first], species)
        and mismatches(guide, said[second], species)
    }
  }
}

// Whether this is the volunteer's last word on its trait.
pub spec fn stands(said: [Answer], at: Int) -> Bool {
  0 <= at < said.size and every later in at + 1..said.size { said[later].trait != said[at].trait }
}
