// Lemmas about the species' chances, which allow for rounding.

import /core/answers { Conversation }
import /core/guide { Guide }
import /core/ranks { Rank }
import /rules {
  chance, is_far_less_likely, keeps_a_chance, least, likelihood, odds, total_likelihood,
  total_weight, weight,
}

// No list in code is longer than this.
const most_species = 1 << 48

pub proof fn chance_is_a_fraction(guide: Guide, season: Int, doubts: [Int], species: Int) {
  require 0 <= species < doubts.size <= most_species
  claim 0.0 <= chance(guide, season, doubts, species) <= 1.0

  total_is_in_range(guide, season, doubts)
}

proof fn total_is_in_range(guide: Guide, season: Int, doubts: [Int]) {
  require 1 <= doubts.size <= most_species

  spec total = total_weight(guide, season, doubts, doubts.size)
  claim 0.5 <= total <= 1e37
  claim every species in 0..doubts.size { weight(guide, season, doubts, species) <= total }

  total_holds_each(guide, season, doubts, doubts.size)
  if doubts.find(least(doubts)) is some(best) { prove weight(guide, season, doubts, best) >= 0.5 }
}

proof fn total_holds_each(guide: Guide, season: Int, doubts: [Int], count: Int) {
  require 0 <= count <= most_species

  spec total = total_weight(guide, season, doubts, count)
  claim 0.0 <= total <= F64(count) * 2e19
  claim every species in 0..count { weight(guide, season, doubts, species) <= total }

  if count > 0 {
    total_holds_each(guide, season, doubts, count - 1)
    sum_is_in_range(
      total_weight(guide, season, doubts, count - 1),
      weight(guide, season, doubts, count - 1),
      count,
    )
  }
}

proof fn sum_is_in_range(so_far: F64, next: F64, count: Int) {
  require 1 <= count <= most_species, 0.0 <= so_far <= F64(count - 1) * 2e19, 0.0 <= next <= 1e19
  claim so_far <= so_far + next and next <= so_far + next
  claim so_far + next <= F64(count) * 2e19
}

pub proof fn survivors_keep_their_place(guide: Guide, conversation: Conversation, ranks: [Rank]) {
  require guide.species.size <= most_species, rules.is_in_order(ranks)
  require every rank in ranks { rules.is_true_rank(guide, conversation, rank) }
  require every rank in ranks {
    if rank.is_eliminated {
      rules.mismatches_two_traits(guide, conversation.answers, rank.species)
    }
  }

  claim rules.forgives_one_trait(guide, conversation, ranks)

  spec season = conversation.season
  spec doubts = rules.all_points(guide, conversation.answers)
  prove every rank in ranks {
    if not rank.is_eliminated { keeps_a_chance(guide, season, rank.species, rank.share) }
  } by {
    survivor_keeps_a_chance(guide, season, doubts, rank.species)
  }

  prove every rank in ranks {
    every other in ranks {
      if not rank.is_eliminated and is_far_less_likely(guide, season, other.species, rank.species) {
        other.share < rank.share
      }
    }
  } by {
    survivor_stays_ahead(guide, season, doubts, rank.species, other.species)
  }
}

// Three points leave a 64th of the weight.
proof fn survivor_keeps_weight(guide: Guide, season: Int, doubts: [Int], species: Int) {
  require 0 <= species < doubts.size, doubts[species] <= 3, every doubt in doubts { doubt >= 0 }
  claim weight(guide, season, doubts, species) * 64.0001 >= likelihood(guide, season, species)

  prove odds(doubts[species] - least(doubts)) >= 0.015625
}

proof fn survivor_keeps_a_chance(guide: Guide, season: Int, doubts: [Int], species: Int) {
  require doubts.size == guide.species.size, doubts.size <= most_species
  require 0 <= species < doubts.size, doubts[species] <= 3, every doubt in doubts { doubt >= 0 }
  claim keeps_a_chance(guide, season, species, chance(guide, season, doubts, species))

  survivor_keeps_weight(guide, season, doubts, species)
  total_is_in_range(guide, season, doubts)
  answers_add_no_weight(guide, season, doubts, doubts.size)
  quotient_keeps_a_64th(
    weight(guide, season, doubts, species),
    total_weight(guide, season, doubts, doubts.size),
    likelihood(guide, season, species),
    total_likelihood(guide, season, doubts.size),
  )
}

proof fn quotient_keeps_a_64th(part: F64, total: F64, first_part: F64, first_total: F64) {
  require 0.5 <= first_part <= 1e19, 0.0 <= part <= 1e19, part * 64.0001 >= first_part
  require 0.5 <= total <= first_total <= 1e37
  claim part / total > 0.0
  claim part / total * 64.001 >= first_part / first_total

  prove part >= 0.007
  prove first_part / first_total <= first_part / total
  prove part / total * 64.001 >= first_part / total
}

proof fn survivor_stays_ahead(guide: Guide, season: Int, doubts: [Int], species: Int, other: Int) {
  require doubts.size <= most_species, is_far_less_likely(guide, season, other, species)
  require 0 <= species < doubts.size, doubts[species] <= 3, every doubt in doubts { doubt >= 0 }
  claim chance(guide, season, doubts, other) < chance(guide, season, doubts, species)

  survivor_keeps_weight(guide, season, doubts, species)
  total_is_in_range(guide, season, doubts)
  prove weight(guide, season, doubts, other) <= likelihood(guide, season, other)
  quotient_stays_ahead(
    weight(guide, season, doubts, species),
    weight(guide, season, doubts, other),
    total_weight(guide, season, doubts, doubts.size),
  )
}

proof fn quotient_stays_ahead(part: F64, smaller: F64, total: F64) {
  require 0.007 <= part <= 1e19, 0.0 <= smaller <= part * 0.99999, 0.5 <= total <= 1e37
  claim smaller / total < part / total
}

proof fn answers_add_no_weight(guide: Guide, season: Int, doubts: [Int], count: Int) {
  require 0 <= count <= most_species
  claim 0.0 <= total_weight(guide, season, doubts, count) <= total_likelihood(guide, season, count)
  claim total_likelihood(guide, season, count) <= F64(count) * 2e19

  if count > 0 {
    answers_add_no_weight(guide, season, doubts, count - 1)
    prove weight(guide, season, doubts, count - 1) <= likelihood(guide, season, count - 1)
    sum_is_monotonic(
      total_weight(guide, season, doubts, count - 1),
      weight(guide, season, doubts, count - 1),
      total_likelihood(guide, season, count - 1),
      likelihood(guide, season, count - 1),
    )
    sum_is_in_range(
      total_likelihood(guide, season, count - 1),
      likelihood(guide, season, count - 1),
      count,
    )
  }
}

proof fn sum_is_monotonic(a: F64, b: F64, larger_a: F64, larger_b: F64) {
  require 0.0 <= a <= larger_a <= 1e37, 0.0 <= b <= larger_b <= 1e19
  claim 0.0 <= a + b <= larger_a + larger_b
}
