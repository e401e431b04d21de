// The words that the library's claims are written in. They read only the table and the answers as
// the caller gave them, and call none of the code that they judge.

import ./core/answers { Answer, Conversation }
import ./core/guide { Guide }

pub spec fn is_valid_answer(guide: Guide, answer: Answer) -> Bool {
  0 <= answer.trait < guide.traits.size and match answer.reply {
    :sure(value) | :unsure(value) => 0 <= value < guide.traits[answer.trait].value_count
    :not_seen => true
  }
}

pub spec fn is_valid(guide: Guide, conversation: Conversation) -> Bool {
  said = conversation.answers
  0 <= conversation.season < guide.season_count and every at in 0..said.size {
    is_valid_answer(guide, said[at]) and every before in 0..at { said[before].id != said[at].id }
  }
}
