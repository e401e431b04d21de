// Plays the server's part, for tests that simulate a volunteer.

import /birdid { add_answer, next_step }
import /core/answers { Answer, Conversation, Reply }
import /core/guide { Guide }
import /core/verdicts { Verdict }

// Runs an interview to its end. `reply` is given the question's number and its trait.
pub fn interview(
  guide: Guide,
  season: Int,
  reply: fn(Int, Int) -> Reply,
) -> (Conversation, Verdict) {
  var talk = Conversation { season, answers: [] }
  loop {
    trait = match next_step(guide, talk) {
      :ask(new) => new
      :revisit(quote) | :confirm(quote) => quote.trait
      :conclude(ending) => return (talk, ending)
    }

    id = talk.answers.size
    expect id < 3 * guide.traits.size
    add_answer(guide, edit talk, Answer { id, trait, reply: reply(id, trait) })
  }
}
