// Ranks the species by how likely each is, given the season and the findings.

import /proofs/chances { chance_is_a_fraction }
import /rules
import ./findings { Finding, are_findings_for }
import ./guide { Guide }
import ./weighing { all_points_spec, points_against }

// This is more than any one finding is worth.
const eliminating_points = 4

// Each point multiplies a species' odds by this. As a power of two, it keeps ties exact.
const odds_per_point = 0.25

// A species that the table never expects in a season can still turn up.
const least_likelihood = 0.5

// How one species stands. The C interface fixes the names `doubt` and `share`, for what are called
// points and chance everywhere else.
pub data Rank {
  species: Int,
  // The points against it: 1 for each mismatch that's unsure, 2 if it's sure and 3 for a repeat.
  doubt: Int,
  // Its chance of being the bird, from 0 to 1, if the bird is in the table at all.
  share: F64,
  // Whether it's rare in the conversation's season.
  is_rare: Bool,
  // Whether it has 4 or more points against it. If so, it can't be recorded.
  is_eliminated: Bool,
}

pub spec fn Rank.is_for(self, guide: Guide) -> Bool { guide.has_species(@species) and @doubt >= 0 }

pub spec fn are_ranks_for(guide: Guide, ranks: [Rank]) -> Bool {
  ranks.size > 0 and every rank in ranks { rank.is_for(guide) }
}

// Returns every species: first those still in the running, from the likeliest down, and then the
// eliminated ones. A tie goes to the better fit, and then to the earlier place in the table.
pub fn rank_all(guide: Guide, season: Int, findings: [Finding]) -> List<Rank> {
  proved require guide.has_season(season), are_findings_for(guide, findings)
  claim are_ranks_for(guide, result)
  claim result.size == guide.species.size
  claim rules.is_in_order(result)
  claim every species in 0..guide.species.size {
    any rank in result { rank.species == species }
  }

  claim every rank in result {
    rank.doubt == points_against(guide, findings, rank.species)
      and rank.is_rare == guide.is_rare(rank.species, season)
      and rank.is_eliminated == (rank.doubt >= eliminating_points)
      and identical(
        rank.share,
        rules.chance(guide, season, all_points_spec(guide, findings), rank.species),
      )
  }

  points = List.filled_by(guide.species.size, species => points_against(guide, findings, species))
  prove points == all_points_spec(guide, findings)
  chances = chances_of(guide, season, points)

  var ranks = List.filled_by(guide.species.size, species => Rank {
    species,
    doubt: points[species],
    share: chances[species],
    is_rare: guide.is_rare(species, season),
    is_eliminated: points[species] >= eliminating_points,
  })

  ranks.sort_by(rank => (rank.is_eliminated, -rank.share, rank.doubt))
  ranks
}

fn chances_of(guide: Guide, season: Int, points: [Int]) -> List<F64> {
  proved require guide.has_season(season), points.size == guide.species.size
  proved require every total in points { total >= 0 }
  claim result.size == points.size
  claim every chance in result { 0.0 <= chance <= 1.0 }
  claim every species in 0..points.size {
    identical(result[species], rules.chance(guide, season, points, species))
  }

  // Points are counted from the best fit, so that the weights can't all underflow to zero.
  least = points.min() else panic("a guide has a species")
  weights = List.filled_by(points.size, species => {
    likelihood = max(F64(guide.species[species].likelihoods[season]), least_likelihood)
    likelihood * odds(points[species] - least)
  })

  total = weights.sum()
  prove identical(total, rules.total_weight(guide, season, points, points.size))
  prove every species in 0..points.size {
    0.0 <= rules.chance(guide, season, points, species) <= 1.0
  } by {
    chance_is_a_fraction(guide, season, points, species)
  }

  weights.map(weight => weight / total)
}

// This is `powi` written out, so that proofs can follow it.
fn odds(points: Int) -> F64 {
  claim identical(result, rules.odds(points))

  var product = 1.0
  for done in 0..points {
    invariant identical(product, rules.odds(done))

    product *= odds_per_point
  }

  product
}
