// Runs whole interviews with simulated volunteers.

import random
import /birdid { ranking, verdict }
import /core/answers { Reply }
import /core/guide { Guide, Table }
import /core/verdicts { Verdict }
import ./birds { told }
import ./volunteers { interview }
import ./worlds { all_values, blurred, random_table, rare_below, trait_count, worded }

// Returns whether this species differs from each other one in some trait.
fn is_distinct(source: Table, bird: Int) -> Bool {
  every other in 0..source.species.size {
    other == bird or any trait in 0..trait_count {
      not source.species[other].shows[trait].has(source.species[bird].shows[trait][0])
    }
  }
}

test "a common bird that can be told apart is picked out, wherever one slip falls" {
  var rng = random.new(2), recorded = 0
  for _ in 0..300 {
    source = random_table(edit rng)
    guide = Guide.new(source)
    season = rng.below(source.season_count)
    for bird, species in source.species {
      if species.likelihoods[season] < rare_below or not is_distinct(source, bird) { continue }
      for slip in 0..3 * trait_count {
        (talk, ending) = interview(guide, season, (id, trait) => {
          seen = species.shows[trait][0]
          :sure(if id == slip { (seen + 1 + rng.below(2)) % 3 } else { seen })
        })

        // The answers always pick it out, but much likelier look-alikes can keep it under 90%.
        ranks = ranking(guide, talk)
        truth =
          ranks.first_where(rank => rank.species == bird) else panic("every species is ranked")
        expect ranks.all(rank => rank.species == bird or rank.doubt >= truth.doubt + 3)
        expect (ending == :record_species(bird)) == (truth.share >= 0.9)
        if ending == :record_species(bird) { recorded += 1 }
      }
    }
  }

  expect recorded > 3000
}

// Returns how many species a verdict leaves open. A photograph says less than any group does.
fn breadth(source: Table, ending: Verdict) -> Int {
  match ending {
    :record_species(_) => 0
    :record_group(group) => source.species.count(bird => bird.groups.has(group))
    :request_photo(_) => source.species.size + 1
  }
}

// Returns a true reply about a trait with these values, from someone who may not have seen it well.
fn true_reply(edit rng: random.Rng, values: [Int]) -> Reply {
  value = values[rng.below(values.size)]
  match rng.below(8) {
    0 => :not_seen
    1 => :unsure(value)
    else => :sure(value)
  }
}

test "an interview records as much as asking every question twice would" {
  var rng = random.new(4), recorded = 0
  for round in 0..12_000 {
    var source = match round / 4000 {
      0 => random_table(edit rng)
      1 => random_table(edit rng, :in_rarities)
      else => random_table(edit rng, :anywhere)
    }

    // A wide spread leaves many birds close to 90%, where the last question matters.
    for edit bird in source.species { bird.likelihoods[0] = rng.below(4.pow(1 + rng.below(6))) }

    guide = Guide.new(source)
    for bird in source.species {
      known = List.filled_by(trait_count, trait => (trait, true_reply(edit rng, bird.shows[trait])))
      (_, ending) = interview(guide, 0, (_, trait) => known[trait].1)
      best = verdict(guide, told(0, known + known))
      expect breadth(source, ending) <= breadth(source, best)
      if best is :record_species(_) {
        expect ending == best
        recorded += 1
      }
    }
  }

  expect recorded > 3000
}

test "nothing is recorded where answering every question twice would suspect a rarity" {
  var rng = random.new(14), suspected = 0
  for _ in 0..10_000 {
    value_count = u16(3 + rng.below(3))
    var source = random_table(edit rng, :anywhere, value_count)
    for edit bird in source.species { bird.likelihoods[0] = rng.below(4.pow(1 + rng.below(6))) }

    guide = Guide.new(source)
    for bird in source.species {
      known = List.filled_by(trait_count, trait => {
        values = bird.shows[trait]
        allowed = blurred(edit rng, values[rng.below(values.size)], value_count)
        rough = worded(edit rng, allowed, value_count, is_sure: rng.below(6) > 0)
        (trait, if rng.below(3) == 0 { rough } else { true_reply(edit rng, values) })
      })

      if verdict(guide, told(0, known + known)) is :request_photo(:possible_rarity(_)) {
        (_, ending) = interview(guide, 0, (_, trait) => known[trait].1)
        expect ending is :request_photo(_)
        suspected += 1
      }
    }
  }

  expect suspected > 3000
}

test "a mistake that the volunteer insists on never eliminates the bird, or makes a false rarity" (
  seed: u32,
) {
  var rng = random.new(seed)
  source = random_table(edit rng)
  guide = Guide.new(source)
  season = rng.below(source.season_count)
  for bird, species in source.species {
    for mistaken in 0..trait_count {
      (talk, ending) = interview(
        guide,
        season,
        (_, trait) => :sure((species.shows[trait][0] + Int(trait == mistaken)) % 3),
      )
      expect ranking(guide, talk).any(rank => rank.species == bird and not rank.is_eliminated)
      if ending is :record_species(recorded) and recorded != bird {
        expect source.species[recorded].likelihoods[season] >= rare_below
      }
    }
  }
}

test "a bird that's unlike a rarity in all that's known of it is never recorded as that rarity" {
  var rng = random.new(5), suspected = 0
  for _ in 0..3000 {
    source = random_table(edit rng, :in_rarities)
    guide = Guide.new(source)
    for rarity, species in source.species {
      if species.likelihoods[0] >= rare_below or source.species.size == 1 { continue }

      // It's an escape, which the table needn't have.
      seen = species.shows.map(
        values => [0, 1, 2].first_where(value => not values.has(value)) else rng.below(3)
      )
      (_, ending) = interview(guide, 0, (_, trait) => :sure(seen[trait]))
      expect ending != :record_species(rarity)
      if ending == :request_photo(:possible_rarity(rarity)) { suspected += 1 }
    }
  }

  expect suspected > 100
}

test "a well-described rarity is never recorded as a common species that merely could look like it" {
  var rng = random.new(13), rivaled = 0
  for _ in 0..5000 {
    source = random_table(edit rng, :anywhere)
    guide = Guide.new(source)
    commons = source.species.filter(bird => bird.likelihoods[0] >= rare_below)
    for rarity in source.species {
      if rarity.likelihoods[0] >= rare_below { continue }

      // Each common species that could be this bird lists every value for two of its known traits.
      seen = rarity.shows.map(values => values[rng.below(values.size)])
      rivals =
        commons.filter(bird => every trait in 0..trait_count { bird.shows[trait].has(seen[trait]) })
      known = all_values(trait_count).filter(trait => rarity.shows[trait].size < 3)
      if rivals.any(bird => known.count(trait => bird.shows[trait].size == 3) < 2) { continue }

      (_, ending) = interview(guide, 0, (_, trait) => :sure(seen[trait]))
      expect ending is not :record_group(_)
      if ending is :record_species(recorded) { expect source.species[recorded] == rarity }
      if not rivals.is_empty() { rivaled += 1 }
    }
  }

  expect rivaled > 300
}

test "whatever is answered, it ends, with no sure answer against the leader left unchecked" (
  seed: u32,
) {
  var rng = random.new(seed)
  source = random_table(edit rng)
  guide = Guide.new(source)
  season = rng.below(source.season_count)
  (talk, ending) = interview(guide, season, (_, _) => match rng.below(6) {
    0 => :not_seen
    1 => :unsure(rng.below(3))
    else => :sure(rng.below(3))
  })

  expect ending == verdict(guide, talk)
  leader = source.species[ranking(guide, talk)[0].species]
  for trait in 0..trait_count {
    replies = talk.answers.filter(answer => answer.trait == trait).map(answer => answer.reply)
    expect replies.size <= 3
    if replies.last() is some(:sure(value)) and not leader.shows[trait].has(value) {
      expect replies.size == 3 or replies == [Reply.sure(value), Reply.sure(value)]
    }
  }
}
