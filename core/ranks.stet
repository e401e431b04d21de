// Ranks the species by how likely each is, given the season and the clues.

import /rules
import /proofs/chances { chance_is_a_fraction }
import ./clues { Clue, all_doubts, are_clues_for, doubt }
import ./guide { Guide }

// This is more than any one clue is worth.
const eliminating_doubt = 4

// Each point of doubt multiplies a species' odds by this. As a power of two, it keeps ties exact.
const odds_per_point = 0.25

// A species that the table never expects in a season can still turn up.
const least_likelihood = 0.5

// How one species stands.
pub data Rank {
  species: Int,
  // The points against it: 1 for each mismatch that's unsure, 2 if it's sure and 3 if confirmed.
  doubt: Int,
  // Its chance of being the bird, from 0 to 1, if the bird is in the table at all.
  share: F64,
  // Whether it's rare in the conversation's season.
  is_rare: Bool,
  // Whether it has 4 or more points against it. If so, it can't be recorded.
  is_eliminated: Bool,
}

pub spec fn Rank.is_for(self, guide: Guide) -> Bool { guide.has_species(@species) and @doubt >= 0 }

pub spec fn are_ranks_for(guide: Guide, ranks: [Rank]) -> Bool {
  ranks.size > 0 and every rank in ranks { rank.is_for(guide) }
}

// Returns every species: first those still in the running, from the likeliest down, and then the
// eliminated ones. A tie goes to the better fit, and then to the earlier place in the table.
pub fn rank_all(guide: Guide, season: Int, clues: [Clue]) -> List<Rank> {
  proved require guide.has_season(season), are_clues_for(guide, clues)
  claim are_ranks_for(guide, result)
  claim result.size == guide.species.size
  claim rules.is_in_order(result)
  claim every species in 0..guide.species.size {
    any rank in result { rank.species == species }
  }

  claim every rank in result {
    rank.doubt == doubt(guide, clues, rank.species)
      and rank.is_rare == guide.is_rare(rank.species, season)
      and rank.is_eliminated == (rank.doubt >= eliminating_doubt)
      and identical(rank.share, rules.chance(guide, season, all_doubts(guide, clues), rank.species))
  }

  doubts = List.filled_by(guide.species.size, species => doubt(guide, clues, species))
  prove doubts == all_doubts(guide, clues)
  chances = shares(guide, season, doubts)

  var ranks = List.filled_by(guide.species.size, species => Rank {
    species,
    doubt: doubts[species],
    share: chances[species],
    is_rare: guide.is_rare(species, season),
    is_eliminated: doubts[species] >= eliminating_doubt,
  })

  ranks.sort_by(rank => (rank.is_eliminated, -rank.share, rank.doubt))
  ranks
}

fn shares(guide: Guide, season: Int, doubts: [Int]) -> List<F64> {
  proved require guide.has_season(season), doubts.size == guide.species.size
  proved require every points in doubts { points >= 0 }
  claim result.size == doubts.size
  claim every share in result { 0.0 <= share <= 1.0 }
  claim every species in 0..doubts.size {
    identical(result[species], rules.chance(guide, season, doubts, species))
  }

  // Doubt is measured from the best fit, so that the weights can't all underflow to zero.
  least = doubts.min() else panic("a guide has a species")
  weights = List.filled_by(doubts.size, species => {
    likelihood = max(F64(guide.species[species].likelihoods[season]), least_likelihood)
    likelihood * odds(doubts[species] - least)
  })

  total = weights.sum()
  prove identical(total, rules.total_weight(guide, season, doubts, doubts.size))
  prove every species in 0..doubts.size {
    0.0 <= rules.chance(guide, season, doubts, species) <= 1.0
  } by {
    chance_is_a_fraction(guide, season, doubts, species)
  }

  weights.map(weight => weight / total)
}

// This is `powi` written out, so that proofs can follow it.
fn odds(points: Int) -> F64 {
  claim identical(result, rules.odds(points))

  var product = 1.0
  for done in 0..points {
    invariant identical(product, rules.odds(done))

    product *= odds_per_point
  }

  product
}
