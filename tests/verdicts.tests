import /birdid { ranking, verdict }
import /core/answers { Reply }
import /core/guide { Guide, Table, Trait }
import /core/verdicts { Verdict }
import ./birds {
  back, bill, crow, eye, ghost_gull, gulls, ice_gull, legs, moor_gull, pier_gull, reed_warbler,
  repeated, sample_guide, sample_table, size, some_gull, songbirds, species, summer, sure, told,
  unsure, warblers, winter,
}

fn verdict_on(season: Int, replies: [(Int, Reply)]) -> Verdict {
  verdict(sample_guide(), told(season, replies))
}

test "a common species takes two findings against each rival, or a repeat" {
  expect verdict_on(summer, sure(back, 2)) == :request_photo(:too_uncertain)
  expect verdict_on(summer, repeated(back, 2)) == :record_species(crow)
  expect verdict_on(summer, sure(back, 2) + unsure(legs, 2)) == :record_species(crow)
}

test "enough unsure answers record a common species" {
  expect verdict_on(summer, unsure(back, 2) + unsure(legs, 2) + unsure(size, 1))
    == :record_species(crow)
}

test "one mistaken answer is tolerated, even if it's repeated" {
  replies = repeated(size, 0) + repeated(back, 2) + repeated(legs, 2)
  expect verdict_on(summer, replies) == :record_species(crow)
}

test "look-alikes are recorded as their group until they're told apart" {
  expect verdict_on(summer, some_gull()) == :record_group(gulls)
  expect verdict_on(summer, some_gull() + sure(legs, 1)) == :record_group(gulls)
  expect verdict_on(summer, some_gull() + repeated(legs, 1)) == :record_species(moor_gull)
}

test "the narrowest safe group is chosen" {
  expect verdict_on(summer, sure(size, 0) + sure(back, 1)) == :record_group(warblers)
  expect verdict_on(summer, repeated(bill, 2)) == :record_group(songbirds)
}

test "a group isn't recorded on one answer, however likely it is" {
  expect verdict_on(summer, sure(bill, 2)) == :request_photo(:too_uncertain)
}

test "a rarity that fits no better doesn't hold up a common species" {
  expect verdict_on(winter, some_gull() + repeated(legs, 0)) == :record_species(pier_gull)
}

test "a rarity that fits better needs a photograph, though the common species is likelier" {
  replies = some_gull() + repeated(legs, 0) + unsure(bill, 1)
  expect ranking(sample_guide(), told(winter, replies))[0].share > 0.9
  expect verdict_on(winter, replies) == :request_photo(:possible_rarity(ice_gull))
}

test "the rarer a species is, the more it takes" {
  seen = some_gull() + repeated(legs, 0) + sure(bill, 1) + sure(eye, 1)
  expect verdict_on(winter, seen) == :request_photo(:possible_rarity(ice_gull))

  checked = seen + sure(bill, 1) + sure(eye, 1)
  expect verdict_on(winter, checked) == :record_species(ice_gull)
  expect verdict_on(summer, checked) == :request_photo(:possible_rarity(ice_gull))
}

test "one trait never makes a rarity, even one that's barely rare" {
  var source = sample_table()
  source.rare_below = 400
  source.species[ghost_gull].likelihoods[winter] = 399
  talk = told(winter, some_gull() + repeated(legs, 0) + repeated(eye, 2))
  expect ranking(Guide.new(source), talk)[0].share > 0.9
  expect verdict(Guide.new(source), talk) == :request_photo(:possible_rarity(ghost_gull))
}

test "unsure answers never make a rarity, however many there are" {
  guide = Guide.new(Table {
    traits: List.filled(20, Trait { value_count: 2, ease: 50 }),
    species: [species(List.filled(20, [0]), [10], []), species(List.filled(20, [1]), [9], [])],
    season_count: 1,
    rare_below: 10,
  })

  hunches = List.filled_by(20, trait => (trait, Reply.unsure(1)))
  expect verdict(guide, told(0, hunches)) == :request_photo(:possible_rarity(1))
  expect verdict(guide, told(0, hunches + sure(0, 1))) == :record_species(1)
}

test "a group of rarities isn't a way around the rule" {
  replies = repeated(size, 0) + repeated(back, 1) + repeated(bill, 2) + repeated(legs, 0)
  expect verdict_on(winter, replies) == :request_photo(:possible_rarity(reed_warbler))
}

test "a bird that's like nothing in the table needs a photograph" {
  replies = sure(size, 0) + sure(back, 2) + sure(legs, 1) + sure(bill, 1)
  expect verdict_on(summer, replies) == :request_photo(:no_match)
}

test "nothing is recorded from the season alone" {
  var source = sample_table()
  source.species.truncate(1)
  expect verdict(Guide.new(source), told(summer, [])) == :request_photo(:too_uncertain)
  expect verdict(Guide.new(source), told(summer, sure(size, 0))) == :request_photo(:too_uncertain)
  expect verdict(Guide.new(source), told(summer, sure(size, 2))) == :record_species(pier_gull)
}

test "a bad conversation gets no verdict" {
  expect verdict(sample_guide(), told(2, [])) fails :unknown_season
}

test "a group with exactly 90% is recorded, though its chances add up to a little less" {
  guide = Guide.new(Table {
    traits: [Trait { value_count: 1, ease: 50 }],
    species: [
      species([[0]], [160], [1]),
      species([[0]], [9], []),
      species([[0]], [9], []),
      species([[0]], [2], [1]),
    ],
    season_count: 1,
    rare_below: 10,
  })

  expect verdict(guide, told(0, sure(0, 0))) == :record_group(1)
}
