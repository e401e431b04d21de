// A sure answer from a volunteer who keeps changing their mind is taken as unsure.

import random
import /birdid { next_step, ranking, verdict }
import /core/answers { Reply }
import /core/guide { Guide }
import ./birds { told }
import ./worlds { random_conversation, random_table, trait_count }

test "a third sure value that isn't repeated does just what an unsure answer would" {
  var rng = random.new(6)
  for _ in 0..5000 {
    source = random_table(edit rng)
    guide = Guide.new(source)
    talk = random_conversation(edit rng, source)
    replies = talk.answers.map(answer => (answer.trait, answer.reply))
    trait = rng.below(trait_count)
    value = rng.below(3)

    // The other two values come anywhere before it, among any answers that don't repeat it.
    split = rng.below(replies.size + 1)
    var before = replies[..split].filter(said => said != (trait, Reply.sure(value)))
    for other in [(value + 1) % 3, (value + 2) % 3] {
      before.insert(rng.below(before.size + 1), (trait, :sure(other)))
    }

    after = replies[split..].filter(((about, _)) => about != trait)
    guessed = told(talk.season, before + [(trait, Reply.sure(value))] + after)
    owned_up = told(talk.season, before + [(trait, Reply.unsure(value))] + after)
    expect ranking(guide, guessed) == ranking(guide, owned_up)
    expect verdict(guide, guessed) == verdict(guide, owned_up)
    expect next_step(guide, guessed) == next_step(guide, owned_up)
  }
}
