// A rarity is only separated from another species by a trait that could have told against it.

import /birdid { Step, add_answer, next_step, ranking, verdict, withdraw_answer }
import /core/answers { Answer, Reply }
import /core/guide { Guide, Table, Trait }
import ./birds { repeated, species, sure, told }

const legs = 0
const bill = 1
const back = 2

const plain = 0
const stray = 1

// Stray is rare, and all that's known of it is its back.
fn stray_table() -> Table {
  Table {
    traits: List.filled(3, Trait { value_count: 3, ease: 50 }),
    species: [species([[0], [0], [0]], [100], []), species([[0, 1, 2], [0, 1, 2], [1]], [5], [])],
    season_count: 1,
    rare_below: 10,
  }
}

fn not_plain() -> List<(Int, Reply)> { repeated(legs, 1) + repeated(bill, 1) }

test "traits for which a rarity lists every value give points, but don't get it recorded" {
  guide = Guide.new(stray_table())
  talk = told(0, not_plain())
  expect verdict(guide, talk) == :request_photo(:possible_rarity(stray))
  expect next_step(guide, talk) == :ask(back)
  expect ranking(guide, talk)
      .map(rank => (rank.species, rank.doubt, (100.0 * rank.share).to_fixed(1), rank.is_eliminated))
    == [(stray, 0, "99.5", false), (plain, 6, "0.5", true)]
}

test "a sure answer about a known trait records it, until that's withdrawn" {
  guide = Guide.new(stray_table())
  var talk = told(0, not_plain())
  add_answer(guide, edit talk, Answer { id: 9, trait: back, reply: :sure(1) })
  expect next_step(guide, talk) == :conclude(:record_species(stray))

  withdraw_answer(edit talk, 9)
  expect verdict(guide, talk) == :request_photo(:possible_rarity(stray))
  expect next_step(guide, talk) == :ask(back)
  expect ranking(guide, talk) == ranking(guide, told(0, not_plain()))
}

test "if its known trait wasn't seen for sure, a photograph is requested" {
  talk = told(0, not_plain() + [(back, each(Reply.unsure(1), Reply.not_seen))])
  expect next_step(Guide.new(stray_table()), talk)
    == :conclude(:request_photo(:possible_rarity(stray)))
}

test "a trait that lacks just one value separates a rarity" {
  var source = stray_table()
  source.species[stray].shows[legs] = [1, 2]
  expect next_step(Guide.new(source), told(0, not_plain())) == :conclude(:record_species(stray))
}

test "a little-known species that's common is recorded" {
  var source = stray_table()
  source.species[stray].likelihoods = [50]
  expect next_step(Guide.new(source), told(0, not_plain())) == :conclude(:record_species(stray))
}

test "once a rarity has its lead, only a trait that could separate it is asked or confirmed" {
  var source = stray_table()
  for _ in 0..30 {
    source.traits.push(Trait { value_count: 3, ease: 100 })
    source.species[plain].shows.push([0])
    source.species[stray].shows.push([0, 1, 2])
  }

  guide = Guide.new(source)
  seen = sure(legs, 1) + sure(bill, 1)
  expect next_step(guide, told(0, seen)) == :ask(back)
  expect next_step(guide, told(0, seen + [(back, Reply.not_seen)]))
    == :conclude(:request_photo(:possible_rarity(stray)))
}

test "a trait that can't separate a rarity is still asked for its points" {
  guide = Guide.new(stray_table())
  seen = repeated(back, 1) + [(legs, Reply.not_seen)]
  expect next_step(guide, told(0, seen)) == :ask(bill)
  expect next_step(guide, told(0, seen + sure(bill, 1))) == :conclude(:record_species(stray))
}

test "a rough answer separates a rarity only if it can show every value that's allowed" {
  var source = stray_table()
  talk = told(0, not_plain() + [(back, each(Reply.sure_none_of([0]), :sure_one_of([1, 2])))])
  expect verdict(Guide.new(source), talk) == :request_photo(:possible_rarity(stray))

  source.species[stray].shows[back] = [2, 1]
  expect verdict(Guide.new(source), talk) == :record_species(stray)
}

test "a rough answer's points count toward a rarity's lead" {
  guide = Guide.new(stray_table())
  seen = repeated(back, 1)
  expect verdict(guide, told(0, seen)) == :request_photo(:possible_rarity(stray))
  expect verdict(guide, told(0, seen + [(legs, Reply.sure_none_of([0]))])) == :record_species(stray)
}
