// Small tables and conversations, for tests with generated inputs.

import random
import /core/answers { Conversation, Reply }
import /core/guide { Species, Table, Trait }
import ./birds { told }

pub const trait_count = 5
pub const rare_below = 10

// Returns a table of up to three seasons, whose species are often close variations of the one
// before.
pub fn random_table(edit rng: random.Rng) -> Table {
  season_count = 1 + rng.below(3)
  var species = List<Species>()
  for _ in 0..1 + rng.below(7) {
    var shows = List.filled_by(trait_count, _ => random_values(edit rng))
    if species.last() is some(relative) and rng.below(3) > 0 {
      shows = relative.shows
      for _ in 0..rng.below(4) { shows[rng.below(trait_count)] = random_values(edit rng) }
    }

    species.push(Species {
      shows,
      likelihoods: List.filled_by(season_count, _ => [0, 5, 9, 10, 10, 40, 40, 700][rng.below(8)]),
      groups: [rng.below(3), 10 + rng.below(2)],
    })
  }

  traits = List.filled_by(trait_count, _ => Trait { value_count: 3, ease: 1 + rng.below(100) })
  Table { traits, species, season_count, rare_below }
}

// Returns a table that lists every value for about half of the traits of a species that can be
// rare.
pub fn little_known_table(edit rng: random.Rng) -> Table {
  var source = random_table(edit rng)
  for edit bird in source.species {
    if bird.likelihoods.all(likelihood => likelihood >= rare_below) { continue }
    for edit values in bird.shows {
      if rng.below(2) == 0 { values = [0, 1, 2] }
    }
  }

  source
}

fn random_values(edit rng: random.Rng) -> List<Int> {
  value = rng.below(3)
  match rng.below(12) {
    0 | 1 => [value, (value + 1) % 3]
    2 => [value, (value + 1) % 3, (value + 2) % 3]
    else => [value]
  }
}

// Returns up to 12 answers about one of the species.
pub fn random_conversation(edit rng: random.Rng, source: Table) -> Conversation {
  bird = source.species[rng.below(source.species.size)]
  season = rng.below(source.season_count)
  replies = List.filled_by(rng.below(13), _ => {
    trait = rng.below(trait_count)
    (trait, random_reply(edit rng, bird, trait))
  })

  told(season, replies)
}

// Returns a reply about a bird, which is sometimes unsure and sometimes wrong.
pub fn random_reply(edit rng: random.Rng, bird: Species, trait: Int) -> Reply {
  value = if rng.below(5) == 0 { rng.below(3) } else { bird.shows[trait][0] }
  match rng.below(8) {
    0 => :not_seen
    1 | 2 => :unsure(value)
    else => :sure(value)
  }
}
