import /birdid { Step, next_step }
import /core/answers { Reply }
import /core/guide { Guide, Species, Table, Trait }
import ./birds {
  back, bill, crow, eye, legs, pier_gull, repeated, sample_guide, sample_table, size, some_gull,
  species, step_after, summer, sure, told, warblers, winter,
}

// Returns the first question about four equally likely species, given each trait's ease and the
// values that each species shows for it.
fn first_question(columns: [(Int, List<List<Int>>)]) -> Step {
  guide = Guide.new(Table {
    traits: columns.map(((ease, _)) => Trait { value_count: 4, ease }),
    species: List.filled_by(4, bird => species(columns.map(((_, shows)) => shows[bird]), [5], [])),
    season_count: 1,
    rare_below: 1,
  })

  next_step(guide, told(0, []))
}

const all_differ: List<List<Int>> = [[0], [1], [2], [3]]
const halves: List<List<Int>> = [[0], [0], [1], [1]]
const all_alike: List<List<Int>> = [[0, 1], [1, 0], [0, 1], [1, 0]]
const mostly_overlap: List<List<Int>> = [[0, 1, 2], [1, 2, 3], [0, 2, 3], [0, 1, 3]]

test "of two traits that are as easy, the more revealing is asked" {
  expect first_question([(50, halves), (50, all_differ)]) == :ask(1)
}

test "a trait that reveals half as much has to be over twice as easy" {
  expect first_question([(40, all_differ), (79, halves)]) == :ask(0)
  expect first_question([(40, all_differ), (81, halves)]) == :ask(1)
}

test "variation within a species reveals nothing" {
  expect first_question([(100, all_alike), (1, halves)]) == :ask(1)
  expect first_question([(50, mostly_overlap), (50, halves)]) == :ask(1)
}

test "the question is the one that parts the species which are likely in this season" {
  // The first trait only picks out the first species, and the second trait the last.
  guide = Guide.new(Table {
    traits: List.filled(2, Trait { value_count: 2, ease: 50 }),
    species: [
      species([[1], [0]], [100, 1], []),
      species([[0], [0]], [100, 100], []),
      species([[0], [1]], [1, 100], []),
    ],
    season_count: 2,
    rare_below: 1,
  })

  expect next_step(guide, told(summer, [])) == :ask(0)
  expect next_step(guide, told(winter, [])) == :ask(1)
}

test "a tie goes to the earlier trait" {
  expect first_question([(50, halves), (50, halves)]) == :ask(0)
}

test "a tie goes to the easier trait" {
  expect first_question([(40, all_differ), (80, halves)]) == :ask(1)
}

test "of traits that reveal nothing, the easier is asked, however their scores round" {
  twin = species([[2], [2, 0]], [10], [])
  guide = Guide.new(Table {
    traits: [3, 72].map(ease => Trait { value_count: 3, ease }),
    species: [twin, Species { ..twin, likelihoods: [each(1..60)] }],
    season_count: 1,
    rare_below: 1,
  })

  expect next_step(guide, told(0, [])) == :ask(1)
}

test "a trait that wasn't seen isn't asked again" {
  expect step_after(summer, []) == :ask(back)
  expect step_after(summer, [(back, :not_seen)]) == :ask(size)
}

test "it stops as soon as the leader is well clear" {
  expect step_after(summer, sure(back, 2) + sure(legs, 2)) == :conclude(:record_species(crow))
}

test "it asks nothing more about species that the table can't tell apart" {
  expect step_after(summer, sure(back, 1) + sure(size, 0)) == :conclude(:record_group(warblers))
}

test "it checks for a rare look-alike before it records a common species" {
  seen = some_gull() + repeated(legs, 0)
  expect step_after(winter, seen) == :ask(bill)
  expect step_after(winter, seen + [(bill, Reply.not_seen)]) == :ask(eye)

  unchecked = seen + [(bill, Reply.not_seen), (eye, Reply.not_seen)]
  expect step_after(winter, unchecked) == :conclude(:record_species(pier_gull))
}

// Returns a guide to these birds, which show 1 for every trait, and to two far likelier ones. Both
// differ from them in the first two traits, and only the less likely one in the third.
fn beside_two_likelier(birds: [Species]) -> Guide {
  likelier = [species([[0], [0], [1]], [3600], []), species([[0], [0], [0]], [3000], [])]
  Guide.new(Table {
    traits: List.filled(3, Trait { value_count: 2, ease: 50 }),
    species: birds + likelier,
    season_count: 1,
    rare_below: 10,
  })
}

test "it asks for more if that could bring a rarity up to 90%" {
  guide = beside_two_likelier([species([[1], [1], [1]], [9], [])])
  seen = repeated(0, 1) + repeated(1, 1)
  expect next_step(guide, told(0, seen)) == :ask(2)
  expect next_step(guide, told(0, seen + sure(2, 1))) == :conclude(:record_species(0))
}

test "it asks for more if that could bring a group up to 90%" {
  guide = beside_two_likelier(List.filled(2, species([[1], [1], [1]], [300], [warblers])))
  seen = repeated(0, 1) + [(1, Reply.not_seen)]
  expect next_step(guide, told(0, seen)) == :ask(2)
  expect next_step(guide, told(0, seen + sure(2, 1))) == :conclude(:record_group(warblers))
}

test "even with one species, it asks until something fits" {
  var source = sample_table()
  source.species.truncate(1)
  guide = Guide.new(source)
  expect next_step(guide, told(summer, [])) == :ask(size)
  expect next_step(guide, told(summer, [(size, :not_seen)])) == :ask(back)
  expect next_step(guide, told(summer, sure(back, 0))) == :conclude(:record_species(pier_gull))
}

test "with no traits, all that it can do is ask for a photograph" {
  expect first_question([]) == :conclude(:request_photo(:too_uncertain))
}

test "a bad conversation has no next step" {
  expect next_step(sample_guide(), told(summer, sure(5, 0))) fails :unknown_trait(0)
}
