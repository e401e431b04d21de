// Lemmas about the species' chances, which allow for rounding.

import /core/guide { Guide }
import /rules { chance, least, total_weight, weight }

// No list in code is longer than this.
const most_species = 1 << 48

pub proof fn chance_is_a_fraction(guide: Guide, season: Int, doubts: [Int], species: Int) {
  require 0 <= species < doubts.size <= most_species
  claim 0.0 <= chance(guide, season, doubts, species) <= 1.0

  total_is_in_range(guide, season, doubts)
}

proof fn total_is_in_range(guide: Guide, season: Int, doubts: [Int]) {
  require 1 <= doubts.size <= most_species

  spec total = total_weight(guide, season, doubts, doubts.size)
  claim 0.5 <= total <= 1e37
  claim every species in 0..doubts.size { weight(guide, season, doubts, species) <= total }

  total_holds_each(guide, season, doubts, doubts.size)
  if doubts.find(least(doubts)) is some(best) { prove weight(guide, season, doubts, best) >= 0.5 }
}

proof fn total_holds_each(guide: Guide, season: Int, doubts: [Int], count: Int) {
  require 0 <= count <= most_species

  spec total = total_weight(guide, season, doubts, count)
  claim 0.0 <= total <= F64(count) * 2e19
  claim every species in 0..count { weight(guide, season, doubts, species) <= total }

  if count > 0 {
    total_holds_each(guide, season, doubts, count - 1)
    sum_is_in_range(
      total_weight(guide, season, doubts, count - 1),
      weight(guide, season, doubts, count - 1),
      count,
    )
  }
}

proof fn sum_is_in_range(so_far: F64, next: F64, count: Int) {
  require 1 <= count <= most_species, 0.0 <= so_far <= F64(count - 1) * 2e19, 0.0 <= next <= 1e19
  claim so_far <= so_far + next and next <= so_far + next
  claim so_far + next <= F64(count) * 2e19
}
