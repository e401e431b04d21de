// What the ranking has to say, and what it has to forgive.

part of rules

// The points that the last word on a trait counts against a species.
pub spec fn points_about(guide: Guide, said: [Answer], trait: Int, species: Int) -> Int {
  at = said.find_last_where(answer => answer.trait == trait) else return 0
  if not mismatches(guide, said[at], species) { return 0 }
  if not counts_as_sure(guide, said, at) { 1 } else if is_repeat(guide, said, at) { 3 } else { 2 }
}

pub spec fn points(guide: Guide, said: [Answer], species: Int) -> Int {
  claim result >= 0

  range_list(0, guide.traits.size).sum(trait => points_about(guide, said, trait, species))
}

// Each point divides a species' odds by 4.
pub spec fn odds(against: Int) -> F64 {
  claim 0.0 <= result <= 1.0

  if against <= 0 { 1.0 } else { odds(against - 1) * 0.25 }
}

pub spec fn likelihood(guide: Guide, season: Int, species: Int) -> F64 {
  claim 0.5 <= result <= 1e19

  bird = guide.species.get(species) else return 0.5
  max(F64(bird.likelihoods.get(season) else 0), 0.5)
}

pub spec fn all_points(guide: Guide, said: [Answer]) -> [Int] {
  range_list(0, guide.species.size).map(species => points(guide, said, species))
}

pub spec fn least(numbers: [Int]) -> Int {
  claim every number in numbers { result <= number }
  claim numbers.size == 0 or any number in numbers { result == number }

  last = numbers.last() else return 0
  if numbers.size == 1 { last } else { min(least(numbers[..numbers.size - 1]), last) }
}

// `points` has the points against each species, which count from those of the best fit.
pub spec fn weight(guide: Guide, season: Int, points: [Int], species: Int) -> F64 {
  claim 0.0 <= result <= 1e19

  likelihood(guide, season, species) * odds((points.get(species) else 0) - least(points))
}

// The weight of the first `count` species.
pub spec fn total_weight(guide: Guide, season: Int, points: [Int], count: Int) -> F64 {
  if count <= 0 { return 0.0 }
  total_weight(guide, season, points, count - 1) + weight(guide, season, points, count - 1)
}

pub spec fn chance(guide: Guide, season: Int, points: [Int], species: Int) -> F64 {
  weight(guide, season, points, species) / total_weight(guide, season, points, points.size)
}

// Whether a line of the ranking says what the table and the answers do about its species.
pub spec fn is_true_rank(guide: Guide, conversation: Conversation, rank: Rank) -> Bool {
  0 <= rank.species < guide.species.size
    and rank.doubt == points(guide, conversation.answers, rank.species)
    and rank.is_rare == is_rare(guide, rank.species, conversation.season)
    and rank.is_eliminated == (rank.doubt >= 4)
    and identical(
      rank.share,
      chance(guide, conversation.season, all_points(guide, conversation.answers), rank.species),
    )
}

// Whether the ranking has a true line for each species.
pub spec fn lists_every_species(guide: Guide, conversation: Conversation, ranks: [Rank]) -> Bool {
  (every rank in ranks { is_true_rank(guide, conversation, rank) })
    and every species in 0..guide.species.size {
      any rank in ranks { rank.species == species }
    }
}

// Those still in the running come first, and then the likelier, the better fit, and the earlier in
// the table.
pub spec fn goes_before(one: Rank, other: Rank) -> Bool {
  if one.is_eliminated != other.is_eliminated { return other.is_eliminated }
  if one.share != other.share { return one.share > other.share }
  if one.doubt != other.doubt { return one.doubt < other.doubt }
  one.species < other.species
}

pub spec fn is_in_order(ranks: [Rank]) -> Bool {
  every at in 0..ranks.size {
    every before in 0..at { goes_before(ranks[before], ranks[at]) }
  }
}

// The likelihood of the first `count` species.
pub spec fn total_likelihood(guide: Guide, season: Int, count: Int) -> F64 {
  if count <= 0 { return 0.0 }
  total_likelihood(guide, season, count - 1) + likelihood(guide, season, count - 1)
}

// Whether a species' chance is over 0, and at least a 64th of what it was before any answer. The
// factor has room for rounding.
pub spec fn keeps_a_chance(guide: Guide, season: Int, species: Int, kept: F64) -> Bool {
  opaque
  kept > 0.0
    and kept * 64.001
      >= likelihood(guide, season, species) / total_likelihood(guide, season, guide.species.size)
}

pub spec fn is_far_less_likely(guide: Guide, season: Int, species: Int, other: Int) -> Bool {
  opaque
  likelihood(guide, season, species) * 64.001 < likelihood(guide, season, other)
}

// A species that mismatches answers about just one trait keeps a real chance, and stays ahead of
// each that's eliminated or far less likely in the season.
pub spec fn forgives_one_trait(guide: Guide, conversation: Conversation, ranks: [Rank]) -> Bool {
  season = conversation.season
  every at in 0..ranks.size {
    bird = ranks[at].species
    mismatches_two_traits(guide, conversation.answers, bird)
      or (keeps_a_chance(guide, season, bird, ranks[at].share) and every before in 0..at {
        not ranks[before].is_eliminated
          and not is_far_less_likely(guide, season, ranks[before].species, bird)
      })
  }
}

// Whether the last word on a trait is a guess, and the other answers differ from these only in
// being unsure of it.
pub spec fn owns_up_to_a_guess(guide: Guide, said: [Answer], other: [Answer], at: Int) -> Bool {
  stands(said, at)
    and is_guess(guide, said, at)
    and other.size == said.size
    and other[at].id == said[at].id
    and other[at].trait == said[at].trait
    and (match said[at].reply {
      :sure(value) => other[at].reply == :unsure(value)
      :sure_one_of(values) => other[at].reply == :unsure_one_of(values)
      :sure_none_of(values) => other[at].reply == :unsure_none_of(values)
      else => false
    })
    and every place in 0..said.size { place == at or other[place] == said[place] }
}

// Whether the answers differ only in their wording: each is as sure, and allows the same values.
pub spec fn is_reworded(guide: Guide, said: [Answer], other: [Answer]) -> Bool {
  other.size == said.size and every at in 0..said.size {
    other[at].id == said[at].id
      and other[at].trait == said[at].trait
      and is_sure(other[at]) == is_sure(said[at])
      and are_alike(guide, said[at], other[at])
  }
}
