import /birdid { next_step }
import /core/answers { Reply }
import /core/guide { Guide }
import /core/quotes { Quote, several_values }
import ./birds {
  back, bill, crow, eye, gulls, ice_gull, legs, moor_gull, pier_gull, repeated, sample_table, size,
  some_gull, step_after, summer, sure, told, unsure, winter,
}

fn said(trait: Int, value: Int, id: Int) -> Quote { Quote { trait, value, firmness: :sure, id } }

// No species is both small and crow-backed, and the crow is the likeliest of those that come close.
fn tiny_crow() -> List<(Int, Reply)> { sure(back, 2) + sure(size, 0) }

test "answers that no species fits are revisited at once" {
  expect step_after(summer, tiny_crow()) == :revisit(said(size, 0, id: 1))
}

test "a rough answer is revisited too, and one that allows one value is quoted as that value" {
  seen = repeated(size, 2) + repeated(legs, 2) + repeated(bill, 2)
  expect step_after(summer, seen + [(back, Reply.sure_none_of([2]))])
    == :revisit(said(back, several_values, id: 6))
  expect step_after(summer, seen + [(back, Reply.sure_none_of([2, 0]))])
    == :revisit(said(back, 1, id: 6))
}

test "a slip that's corrected or given up no longer counts" {
  correction = each(Reply.sure(1), Reply.not_seen)
  replies = tiny_crow() + [(size, correction)] + sure(legs, 2)
  expect step_after(summer, replies) == :conclude(:record_species(crow))
}

test "a changed answer that doesn't fit the leader is revisited, but only once" {
  changed = repeated(back, 2) + repeated(legs, 2) + sure(size, 1) + sure(size, 0)
  expect step_after(summer, changed) == :revisit(said(size, 0, id: 5))
  expect step_after(summer, changed + sure(size, 0)) == :conclude(:record_species(crow))
}

test "a hunch that turns into a sure answer against the leader is revisited" {
  first = each(Reply.unsure(0), Reply.not_seen)
  replies = repeated(back, 2) + repeated(legs, 2) + [(size, first)] + sure(size, 0)
  expect step_after(summer, replies) == :revisit(said(size, 0, id: 5))
}

test "a slip is revisited, though hunches or a repeat came before it" {
  seen = some_gull() + repeated(legs, 0) + repeated(bill, 0)
  earlier = each(repeated(eye, 0), unsure(eye, 0) + unsure(eye, 0), unsure(eye, 0) + sure(eye, 0))
  slipped = seen + earlier + sure(eye, 2)
  expect step_after(winter, slipped) == :revisit(said(eye, 2, id: 7 + earlier.size))
  expect step_after(winter, slipped + repeated(eye, 0)) == :conclude(:record_species(pier_gull))
}

test "if the volunteer stands by one side of a contradiction, the other is revisited" {
  expect step_after(summer, tiny_crow() + sure(size, 0)) == :revisit(said(back, 2, id: 0))
}

test "of two odd answers, the one that's harder to observe is revisited first" {
  replies = repeated(back, 2) + repeated(legs, 2) + sure(size, 0) + sure(eye, 1)
  expect step_after(summer, replies) == :revisit(said(eye, 1, id: 5))
}

test "an answer that only a rarity fits leads to more questions, and is then revisited" {
  seen = some_gull() + repeated(legs, 0) + sure(bill, 1)
  expect step_after(winter, seen) == :ask(eye)

  no_more = seen + [(eye, Reply.not_seen)]
  expect step_after(winter, no_more) == :revisit(said(bill, 1, id: 5))
  expect step_after(winter, no_more + sure(bill, 1))
    == :conclude(:request_photo(:possible_rarity(ice_gull)))
}

test "only a sure answer against that rarity brings the revisit ahead of the questions" {
  seen = some_gull() + sure(bill, 1)
  expect step_after(winter, seen + unsure(eye, 0)) == :ask(legs)
  expect step_after(winter, seen + sure(eye, 0)) == :revisit(said(bill, 1, id: 3))
}

fn yellow_legged() -> List<(Int, Reply)> {
  some_gull() + sure(bill, 0) + sure(eye, 0) + sure(legs, 1)
}

test "the one answer that parts two look-alikes is confirmed" {
  expect step_after(summer, yellow_legged()) == :confirm(said(legs, 1, id: 5))
  expect step_after(summer, yellow_legged() + sure(legs, 1))
    == :conclude(:record_species(moor_gull))
}

test "a changed answer is asked a third time, and no more" {
  changed = yellow_legged() + sure(legs, 0)
  expect step_after(summer, changed) == :confirm(said(legs, 0, id: 6))
  expect step_after(summer, changed + sure(legs, 1)) == :conclude(:record_species(moor_gull))

  guessed = changed + sure(legs, 2) + sure(back, 0) + sure(size, 2) + sure(bill, 0) + sure(eye, 0)
  expect step_after(summer, guessed) == :conclude(:record_group(gulls))
}

test "an unsure answer isn't revisited" {
  replies = some_gull() + repeated(bill, 0) + repeated(eye, 0) + unsure(legs, 1)
  expect step_after(summer, replies) == :conclude(:record_group(gulls))
}

test "once every species is eliminated for good, it asks nothing new" {
  replies = repeated(size, 0) + repeated(back, 2) + repeated(legs, 1) + repeated(bill, 1)
  expect step_after(summer, replies) == :conclude(:request_photo(:no_match))
}

test "a slip that fits both look-alikes is gone back to as well" {
  var source = sample_table()
  source.species[moor_gull].shows[legs] = [0, 1]
  talk = told(summer, yellow_legged() + sure(legs, 0) + sure(bill, 0) + sure(eye, 0))
  expect next_step(Guide.new(source), talk) == :confirm(said(legs, 0, id: 6))
}
