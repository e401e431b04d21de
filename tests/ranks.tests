import /birdid { add_answer, ranking, withdraw_answer }
import /core/answers { Answer, Reply }
import /core/guide { Guide, Table, Trait }
import /core/ranks { Rank }
import ./birds {
  back, bill, crow, eye, ghost_gull, ice_gull, legs, moor_gull, pier_gull, reed_warbler,
  sample_guide, sedge_warbler, size, species, summer, told, winter,
}

fn order(season: Int, replies: [(Int, Reply)]) -> List<Int> {
  ranking(sample_guide(), told(season, replies)).map(rank => rank.species)
}

fn rank_of(bird: Int, season: Int, replies: [(Int, Reply)]) -> Rank {
  ranks = ranking(sample_guide(), told(season, replies))
  ranks.first_where(rank => rank.species == bird) else panic("every species is ranked")
}

test "with no answers, the season decides, and a tie keeps the table's order" {
  expect order(summer, [])
    == [crow, pier_gull, moor_gull, reed_warbler, sedge_warbler, ghost_gull, ice_gull]
  expect order(winter, [])
    == [pier_gull, crow, moor_gull, ice_gull, ghost_gull, reed_warbler, sedge_warbler]
}

test "a summer bird is a rarity in winter, but isn't ruled out" {
  expect not rank_of(reed_warbler, summer, []).is_rare
  stray = rank_of(reed_warbler, winter, [])
  expect stray.is_rare and not stray.is_eliminated and stray.share == 0.5 / 2112.0
}

test "a firmer mismatch counts for more, but one trait never eliminates" {
  expect rank_of(crow, summer, [(back, :not_seen)]).doubt == 0
  expect rank_of(crow, summer, [(back, :unsure(0))]).doubt == 1
  expect rank_of(crow, summer, [(back, :sure(0))]).doubt == 2

  insisted = rank_of(crow, summer, List.filled(each(2, 9), (back, Reply.sure(0))))
  expect insisted.doubt == 3 and not insisted.is_eliminated
}

test "two sure mismatches eliminate a species, which then ranks below even a rarity" {
  replies: List<(Int, Reply)> = [(bill, :sure(1)), (eye, :sure(1))]
  expect rank_of(pier_gull, summer, replies).is_eliminated
  expect rank_of(pier_gull, summer, replies).share > rank_of(ice_gull, summer, replies).share
  expect order(summer, replies)[..2] == [ice_gull, crow]
}

test "a species that varies fits each of its values" {
  expect rank_of(crow, summer, [(size, :sure(each(1, 2)))]).doubt == 0
}

test "a rough answer fits a species that can show any value that it allows" {
  expect rank_of(crow, summer, [(size, each(Reply.sure_one_of([0, 1]), :sure_none_of([1])))]).doubt
    == 0
  expect rank_of(crow, summer, [
    (back, each(Reply.unsure_one_of([0, 1]), :unsure_none_of([2]))),
  ]).doubt == 1
  expect rank_of(crow, summer, [(back, each(Reply.sure_one_of([0, 1]), :sure_none_of([2])))]).doubt
    == 2
}

test "answers that allow the same values are the same answer" {
  expect rank_of(crow, summer, [(back, :sure_one_of([1, 0])), (back, :sure_none_of([2]))]).doubt
    == 3
  expect rank_of(crow, summer, [
    (back, :sure(0)),
    (back, each(Reply.sure_one_of([0]), :sure_none_of([2, 1]))),
  ]).doubt == 3
}

test "the latest answer about a trait stands" {
  expect rank_of(crow, summer, [(legs, :sure(0)), (legs, :sure(2))]).doubt == 0
  expect rank_of(crow, summer, [(legs, :sure(0)), (legs, :not_seen)]).doubt == 0
  expect rank_of(crow, summer, [(legs, :sure(0)), (legs, :unsure(0))]).doubt == 1
  expect rank_of(crow, summer, [(legs, :unsure(0)), (legs, :sure(0))]).doubt == 2
  expect rank_of(crow, summer, [(legs, :sure(0)), (legs, :sure(2)), (legs, :sure(0))]).doubt == 3
}

test "withdrawing a correction brings back the answer that it overrode" {
  guide = sample_guide()
  var talk = told(summer, [(legs, :sure(0))])
  before = ranking(guide, talk)
  add_answer(guide, edit talk, Answer { id: 1, trait: legs, reply: :sure(1) })
  expect ranking(guide, talk) != before
  withdraw_answer(edit talk, 1)
  expect ranking(guide, talk) == before
}

test "withdrawing the first of two like answers leaves the other unrepeated" {
  var talk = told(summer, [(legs, :sure(1)), (size, :sure(2)), (legs, :sure(1))])
  withdraw_answer(edit talk, 0)
  without = told(summer, [(size, :sure(2)), (legs, :sure(1))])
  expect ranking(sample_guide(), talk) == ranking(sample_guide(), without)
}

test "chances survive the largest likelihoods and hundreds of mismatches" {
  extreme = species(List.filled(600, [0]), [Int.max_value()], [])
  traits = List.filled(600, Trait { value_count: 2, ease: 50 })
  guide = Guide.new(Table { traits, species: [extreme, extreme], season_count: 1, rare_below: 1 })
  talk = told(0, List.filled_by(600, trait => (trait, Reply.sure(1))))
  expect ranking(guide, talk).map(rank => rank.share) == [0.5, 0.5]
}

test "a bad conversation isn't ranked" {
  expect ranking(sample_guide(), told(summer, [(legs, :sure(3))])) fails :unknown_value(0)
}
