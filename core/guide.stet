// The count's table of species, and the checks that it has to pass.
//
// Species, traits, values and seasons are numbered from 0. Their names and the wording of the
// questions stay with the caller.

import /rules

// Something that a volunteer can be asked about, such as the color of the legs.
pub data Trait {
  // How many values there are to choose from.
  value_count: u16,
  // How easy it is to observe, as the percentage of volunteers who can answer, from 1 to 100.
  ease: Int,
}

pub data Species {
  // For each trait, the values that this species can show. There are several if it varies.
  shows: List<List<Int>>,
  // For each season, how often it's seen, such as reports in 10,000 visits. The scale matters,
  // because 0 counts as 0.5 on every scale.
  likelihoods: List<Int>,
  // The broader groups that it belongs to, by any numbers that the caller likes.
  groups: List<Int>,
}

pub data Table {
  traits: List<Trait>,
  species: List<Species>,
  season_count: Int,
  // A species is rare in a season if its likelihood is below this.
  rare_below: Int,
}

// What's wrong with a table. A case that holds a number names the trait or the species.
pub type BadTable =
  | no_species
  | no_seasons
  | bad_rare_below
  | bad_trait(Int)
  | bad_shows(Int)
  | bad_likelihoods(Int)

BadTable is Shown {
  fn text(self) -> Text {
    match self {
      :no_species => "the table has no species"
      :no_seasons => "the table has no seasons"
      :bad_rare_below => "rare_below must be at least 1"
      :bad_trait(at) => "trait {at} needs at least one value, and an ease from 1 to 100"
      :bad_shows(at) => "species {at} must list, for each trait, some of its values, once each"
      :bad_likelihoods(at) => "species {at} needs a likelihood of 0 or more for each season"
    }
  }
}

// A table that has passed its checks. It never changes, so threads can share one.
pub type Guide {
  pub readonly traits: List<Trait>,
  pub readonly species: List<Species>,
  pub readonly season_count: Int,
  pub readonly rare_below: Int,
}
  claim not @species.is_empty()
  claim every bird in @species {
    bird.shows.size == @traits.size and bird.likelihoods.size == @season_count
  }
  claim every bird in @species {
    every trait in 0..@traits.size {
      rules.are_valid_values(bird.shows[trait], @traits[trait].value_count)
    }
  }

// Checks a table, and makes a guide that has its own copy of it.
export fn Guide.new(source: Table) -> Guide fails BadTable {
  claim terminates
  claim succeeds == rules.is_valid_table(source)
  claim if succeeds {
    source == Table {
      traits: result.traits,
      species: result.species,
      season_count: result.season_count,
      rare_below: result.rare_below,
    }
  }

  Table { traits, species, season_count, rare_below } = source
  if species.is_empty() { fail :no_species }
  if season_count < 1 { fail :no_seasons }

  // C leaves a forgotten field 0, which would silently make nothing rare.
  if rare_below < 1 { fail :bad_rare_below }

  if traits.find_where(asked => not asked.is_valid()) is some(at) { fail :bad_trait(at) }
  if species.find_where(bird => not bird.has_valid_shows(traits)) is some(at) {
    fail :bad_shows(at)
  }

  if species.find_where(bird => not bird.has_valid_likelihoods(season_count)) is some(at) {
    fail :bad_likelihoods(at)
  }

  Guide { traits, species, season_count, rare_below }
}

pub fn Trait.has_value(self, value: Int) -> Bool { 0 <= value < @value_count }

fn Trait.is_valid(self) -> Bool { @value_count >= 1 and 1 <= @ease <= 100 }

fn Species.has_valid_shows(self, traits: [Trait]) -> Bool {
  @shows.size == traits.size
    and every at in 0..traits.size { traits[at].are_valid_values(@shows[at]) }
}

// With no values, a species would mismatch every answer. A repeat is probably a typo for another
// value, and would skew the choice of questions.
pub fn Trait.are_valid_values(self, values: [Int]) -> Bool {
  claim result == rules.are_valid_values(values, @value_count)

  not values.is_empty()
    and values.all(value => @has_value(value))
    and (values.size == 1 or Set.of(values).size == values.size)
}

// Returns whether a valid list has every one of the trait's values.
pub fn Trait.is_covered_by(self, values: [Int]) -> Bool {
  proved require rules.are_valid_values(values, @value_count)
  claim result == every value in 0..@value_count { values.has(value) }

  proof size_tells(values, @value_count)
  values.size == @value_count
}

fn Species.has_valid_likelihoods(self, season_count: Int) -> Bool {
  @likelihoods.size == season_count and @likelihoods.all(likelihood => likelihood >= 0)
}

pub fn Guide.has_species(self, species: Int) -> Bool { 0 <= species < @species.size }
pub fn Guide.has_trait(self, trait: Int) -> Bool { 0 <= trait < @traits.size }
pub fn Guide.has_season(self, season: Int) -> Bool { 0 <= season < @season_count }

pub fn Guide.is_rare(self, species: Int, season: Int) -> Bool {
  proved require @has_species(species), @has_season(season)

  @species[species].likelihoods[season] < @rare_below
}

// Returns whether any answer about this trait fits the species, because it varies or isn't known.
pub fn Guide.lists_every_value(self, species: Int, trait: Int) -> Bool {
  proved require @has_species(species), @has_trait(trait)
  claim result == not rules.can_mismatch(self, species, trait)

  @traits[trait].is_covered_by(@species[species].shows[trait])
}

// A list of values has no repeats, so it has them all just if it's as long as their count.
proof fn size_tells(values: [Int], count: Int) {
  require rules.are_valid_values(values, count)
  claim (values.size == count) == every value in 0..count { values.has(value) }

  pigeonhole_in_range(values, value => value, 0, count)
  if every value in 0..count { values.has(value) } {
    pigeonhole(range_list(0, count), value => value, values)
  }
}

pub fn Guide.is_in(self, species: Int, group: Int) -> Bool {
  proved require @has_species(species)

  @species[species].groups.has(group)
}
