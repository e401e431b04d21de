import /core/guide { Guide, Table, Trait }
import ./birds { sample_table }

test "a guide keeps the table that it was given" {
  source = sample_table()
  made = Guide.new(source)
  expect made.traits == source.traits and made.species == source.species
  expect made.season_count == 2 and made.rare_below == 10
}

test "a table needs species, seasons and a threshold for rarity" {
  expect Guide.new(Table { ..sample_table(), species: [] }) fails :no_species
  expect Guide.new(Table { ..sample_table(), season_count: each(0, -1) }) fails :no_seasons
  expect Guide.new(Table { ..sample_table(), rare_below: each(0, -1) }) fails :bad_rare_below
}

test "a trait needs values, and an ease that's a percentage" {
  var source = sample_table()
  source.traits[3] = each(
    Trait { value_count: 0, ease: 50 },
    Trait { value_count: 3, ease: 0 },
    Trait { value_count: 3, ease: 101 },
  )
  expect Guide.new(source) fails :bad_trait(3)
}

test "a species lists some of each trait's values, once each" {
  bad_lists: List<List<Int>> = [[], [3], [-1], [0, 3], [1, 1]]
  var source = sample_table()
  source.species[2].shows[4] = bad_lists[each(0..bad_lists.size)]
  expect Guide.new(source) fails :bad_shows(2)
}

test "a species can't leave out a trait, or add one" {
  var source = sample_table()
  if each(true, false) {
    source.species[6].shows.truncate(4)
  } else {
    source.species[6].shows.push([0])
  }

  expect Guide.new(source) fails :bad_shows(6)
}

test "a species has a likelihood for each season" {
  bad_lists: List<List<Int>> = [[], [5], [5, 5, 5], [5, -1]]
  var source = sample_table()
  source.species[1].likelihoods = bad_lists[each(0..bad_lists.size)]
  expect Guide.new(source) fails :bad_likelihoods(1)
}
