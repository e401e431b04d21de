import /birdid { add_answer, withdraw_answer }
import /core/answers { Answer, Problem, Reply }
import /core/guide { Guide, Table, Trait }
import ./birds { back, legs, sample_guide, size, species, summer, told }

test "answers are kept in order, even those about one trait" {
  var talk = told(summer, [])
  add_answer(sample_guide(), edit talk, Answer { id: 0, trait: legs, reply: :sure(2) })
  add_answer(sample_guide(), edit talk, Answer { id: 1, trait: size, reply: :not_seen })
  add_answer(sample_guide(), edit talk, Answer { id: 2, trait: legs, reply: :unsure(0) })
  expect talk == told(summer, [(legs, :sure(2)), (size, :not_seen), (legs, :unsure(0))])
}

test "an answer that the table has no place for is refused, and changes nothing" {
  var talk = told(summer, [(legs, :sure(1))])
  stray = Answer { id: 7, trait: each(-1, 5), reply: :not_seen }
  expect add_answer(sample_guide(), edit talk, stray) fails :unknown_trait(7)

  odd = Answer { id: 8, trait: back, reply: each(Reply.sure(3), Reply.unsure(-1)) }
  expect add_answer(sample_guide(), edit talk, odd) fails :unknown_value(8)
  expect talk == told(summer, [(legs, :sure(1))])
}

test "an answer that's delivered twice is refused" {
  var talk = told(summer, [(legs, :sure(1))])
  expect add_answer(sample_guide(), edit talk, talk.answers[0]) fails :repeated_id(0)
  expect talk.answers.size == 1
}

test "a conversation that the server built is checked too" {
  expect told(each(-1, 2), []).check(sample_guide()) fails :unknown_season
  expect told(summer, [(legs, :sure(1)), (9, :sure(1))]).check(sample_guide()) fails :unknown_trait(
    1
  )

  var talk = told(summer, [(legs, :sure(1)), (size, :sure(1))])
  talk.answers[1].id = 0
  expect talk.check(sample_guide()) fails :repeated_id(0)
}

test "a negative limit is reported after a bad season, and before a bad answer" {
  var talk = told(summer, [(9, :sure(1))])
  talk.limit = each(-1, Int.min_value())
  expect talk.check(sample_guide()) fails :negative_limit
  talk.season = 2
  expect talk.check(sample_guide()) fails :unknown_season
}

test "any answer can be withdrawn, once" {
  var talk = told(summer, [(legs, :sure(1)), (size, :sure(2)), (legs, :sure(1))])
  withdraw_answer(edit talk, 1)
  expect talk.answers.map(answer => answer.id) == [0, 2]
  expect withdraw_answer(edit talk, 1) fails :unknown_id(1)
  expect talk.answers.size == 2
}

test "a list has to have some of its trait's values, once each, but not all" {
  (values, problem) = each(
    (List<Int>(), Problem.bad_list(8)),
    ([0, 0], :bad_list(8)),
    ([2, 0, 1], :bad_list(8)),
    ([0, 3], :unknown_value(8)),
    ([0, -1], :unknown_value(8)),
  )
  reply = each(
    Reply.sure_one_of(values),
    :unsure_one_of(values),
    :sure_none_of(values),
    :unsure_none_of(values),
  )

  var talk = told(summer, [(legs, :sure_none_of([1]))])
  expect add_answer(sample_guide(), edit talk, Answer { id: 8, trait: back, reply }) fails problem
  expect talk == told(summer, [(legs, :sure_none_of([1]))])
}

test "a trait of one value takes a plain answer, but no list" {
  guide = Guide.new(Table {
    traits: [Trait { value_count: 1, ease: 50 }],
    species: [species([[0]], [5], [])],
    season_count: 1,
    rare_below: 1,
  })

  told(0, [(0, :sure(0))]).check(guide)
  expect told(0, [(0, each(Reply.sure_one_of([0]), :sure_none_of([0])))])
    .check(guide) fails :bad_list(0)
}
