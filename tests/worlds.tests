// Small tables and conversations, for tests with generated inputs.

import random
import /core/answers { Conversation, Reply }
import /core/guide { Species, Table, Trait }
import ./birds { told }

pub const trait_count = 5
pub const rare_below = 10

// Which species may be little known, and list every value of some traits.
pub type Gaps = nowhere | in_rarities | anywhere

pub table Wording | most_answers: Int {
  plain           | 12
  rough           | 20
}

// Returns a table of up to three seasons, whose species are often close variations of the one
// before.
pub fn random_table(edit rng: random.Rng, gaps: Gaps = :nowhere, value_count: u16 = 3) -> Table {
  season_count = 1 + rng.below(3)
  var species = List<Species>()
  for _ in 0..1 + rng.below(7) {
    var shows = List.filled_by(trait_count, _ => random_values(edit rng, value_count))
    if species.last() is some(relative) and rng.below(3) > 0 {
      shows = relative.shows
      for _ in 0..rng.below(4) {
        shows[rng.below(trait_count)] = random_values(edit rng, value_count)
      }
    }

    species.push(Species {
      shows,
      likelihoods: List.filled_by(season_count, _ => [0, 5, 9, 10, 10, 40, 40, 700][rng.below(8)]),
      groups: [rng.below(3), 10 + rng.below(2)],
    })
  }

  traits = List.filled_by(trait_count, _ => Trait { value_count, ease: 1 + rng.below(100) })
  for edit bird in species {
    can_be_rare = bird.likelihoods.any(likelihood => likelihood < rare_below)
    (unknown, out_of) = match gaps {
      :anywhere => (rng.below(5), 5)
      :in_rarities if can_be_rare => (1, 2)
      :in_rarities | :nowhere => continue
    }

    for edit values in bird.shows {
      if rng.below(out_of) < unknown { values = all_values(value_count) }
    }
  }

  Table { traits, species, season_count, rare_below }
}

// Returns a table whose traits have three to five values, which leaves room for rough answers.
pub fn roomy_table(edit rng: random.Rng) -> Table {
  value_count = u16(3 + rng.below(3))
  gaps: Gaps = if rng.below(3) == 0 { :in_rarities } else { :nowhere }
  random_table(edit rng, gaps, value_count)
}

pub fn all_values(value_count: Int) -> List<Int> { List.filled_by(value_count, value => value) }

fn random_values(edit rng: random.Rng, value_count: Int) -> List<Int> {
  value = rng.below(value_count)
  match rng.below(12) {
    0 | 1 => [value, (value + 1) % value_count]
    2 => [value, (value + 1) % value_count, (value + 2) % value_count]
    else => [value]
  }
}

// Returns some answers about one of the species.
pub fn random_conversation(edit rng: random.Rng, source: Table, wording: Wording) -> Conversation {
  bird = source.species[rng.below(source.species.size)]
  season = rng.below(source.season_count)
  replies = List.filled_by(rng.below(wording.most_answers + 1), _ => {
    trait = rng.below(trait_count)
    (trait, random_reply(edit rng, source, bird, trait, wording))
  })

  told(season, replies)
}

// Returns a reply about a bird, which is sometimes unsure and sometimes wrong.
pub fn random_reply(
  edit rng: random.Rng,
  source: Table,
  bird: Species,
  trait: Int,
  wording: Wording,
) -> Reply {
  match wording {
    :plain => plain_reply(edit rng, bird, trait)
    :rough => rough_reply(edit rng, source, bird, trait)
  }
}

fn plain_reply(edit rng: random.Rng, bird: Species, trait: Int) -> Reply {
  value = if rng.below(5) == 0 { rng.below(3) } else { bird.shows[trait][0] }
  match rng.below(8) {
    0 => :not_seen
    1 | 2 => :unsure(value)
    else => :sure(value)
  }
}

fn rough_reply(edit rng: random.Rng, source: Table, bird: Species, trait: Int) -> Reply {
  if rng.below(10) == 0 { return :not_seen }
  value_count = source.traits[trait].value_count
  seen = if rng.below(4) == 0 { rng.below(value_count) } else { bird.shows[trait][0] }
  worded(edit rng, blurred(edit rng, seen, value_count), value_count, is_sure: rng.below(6) > 0)
}

// Returns this value and perhaps some others, but never all of them.
pub fn blurred(edit rng: random.Rng, seen: Int, value_count: Int) -> List<Int> {
  var others = all_values(value_count).filter(value => value != seen)
  rng.shuffle(edit others)
  [seen] + others[..if rng.below(3) == 0 { 0 } else { rng.below(others.size) }]
}

// Returns a reply that allows these values, in any form and order.
pub fn worded(edit rng: random.Rng, allowed: [Int], value_count: Int, is_sure: Bool) -> Reply {
  if allowed is [value] and rng.below(2) == 0 {
    return if is_sure { :sure(value) } else { :unsure(value) }
  }

  is_one_of = rng.below(2) == 0
  var listed = all_values(value_count).filter(value => allowed.has(value) == is_one_of)
  rng.shuffle(edit listed)
  match (is_sure, is_one_of) {
    (true, true) => :sure_one_of(listed)
    (true, false) => :sure_none_of(listed)
    (false, true) => :unsure_one_of(listed)
    (false, false) => :unsure_none_of(listed)
  }
}

// An answer with the values that it allows spelled out, in order. One that wasn't seen has none.
pub data Said { id: Int, trait: Int, values: List<Int>, is_sure: Bool }

pub fn spelled_out(source: Table, talk: Conversation) -> List<Said> {
  talk.answers.map(answer => {
    all = all_values(source.traits[answer.trait].value_count)
    values: List<Int> = match answer.reply {
      :not_seen => []
      :sure(value) | :unsure(value) => [value]
      :sure_one_of(listed) | :unsure_one_of(listed) => listed.sorted()
      :sure_none_of(listed) | :unsure_none_of(listed) => all.filter(value => not listed.has(value))
    }

    is_sure = answer.reply is :sure(_) | :sure_one_of(_) | :sure_none_of(_)
    Said { id: answer.id, trait: answer.trait, values, is_sure }
  })
}
