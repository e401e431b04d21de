// A sure answer from a volunteer who keeps changing their mind is taken as unsure.

import random
import /birdid { next_step, ranking, verdict }
import /core/answers { Reply }
import /core/guide { Guide, Table, Trait }
import ./birds { species, told }
import ./worlds { random_conversation, random_table, rare_below, trait_count }

test "a third sure value that isn't repeated does just what an unsure answer would" {
  var rng = random.new(6)
  for _ in 0..5000 {
    source = random_table(edit rng)
    guide = Guide.new(source)
    talk = random_conversation(edit rng, source, :plain)
    replies = talk.answers.map(answer => (answer.trait, answer.reply))
    trait = rng.below(trait_count)
    value = rng.below(3)

    // The other two values come anywhere before it, among any answers that don't repeat it.
    split = rng.below(replies.size + 1)
    var before = replies[..split].filter(said => said != (trait, Reply.sure(value)))
    for other in [(value + 1) % 3, (value + 2) % 3] {
      before.insert(rng.below(before.size + 1), (trait, :sure(other)))
    }

    after = replies[split..].filter(((about, _)) => about != trait)
    guessed = told(talk.season, before + [(trait, Reply.sure(value))] + after)
    owned_up = told(talk.season, before + [(trait, Reply.unsure(value))] + after)
    expect ranking(guide, guessed) == ranking(guide, owned_up)
    expect verdict(guide, guessed) == verdict(guide, owned_up)
    expect next_step(guide, guessed) == next_step(guide, owned_up)
  }
}

test "a rough answer is a guess if it shares nothing with each of two different sure ones" {
  guide = Guide.new(Table {
    traits: [Trait { value_count: 7, ease: 50 }],
    species: [species([[6]], [50], [])],
    season_count: 1,
    rare_below: 1,
  })

  (earlier, points): (List<Reply>, Int) = each(
    ([Reply.sure(2), :sure_one_of([2, 3])], 1),
    ([:sure(2), :sure_none_of([0, 1]), :sure_one_of([1, 4])], 1),
    ([:sure(2), :sure(3), :sure_one_of([0, 1, 4])], 1),
    ([:sure(2), :sure_one_of([1, 3])], 2),
    ([:sure_one_of([2, 3]), :sure_none_of([0, 1, 4, 5, 6])], 2),
    ([:sure(2), :unsure_one_of([3, 4])], 2),
    ([:sure(2), :sure(3), :unsure(0)], 1),
    ([:sure(1), :sure(2), :sure(3)], 3),
  )
  replies = earlier + [Reply.sure_one_of([0, 1])]
  expect ranking(guide, told(0, replies.map(reply => (0, reply))))[0].doubt == points
}
