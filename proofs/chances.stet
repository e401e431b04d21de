// Lemmas about the species' chances, which allow for rounding.

import /core/answers { Conversation }
import /core/guide { Guide }
import /core/ranks { Rank }
import /rules {
  chance, is_far_less_likely, keeps_a_chance, least, likelihood, odds, total_likelihood,
  total_weight, weight,
}

// No list in code is longer than this.
pub const most_species = 1 << 48

pub proof fn chance_is_a_fraction(guide: Guide, season: Int, points: [Int], species: Int) {
  require 0 <= species < points.size <= most_species
  claim 0.0 <= chance(guide, season, points, species) <= 1.0

  total_is_in_range(guide, season, points)
}

proof fn total_is_in_range(guide: Guide, season: Int, points: [Int]) {
  require 1 <= points.size <= most_species

  spec total = total_weight(guide, season, points, points.size)
  claim 0.5 <= total <= 1e37
  claim every species in 0..points.size { weight(guide, season, points, species) <= total }

  total_holds_each(guide, season, points, points.size)
  if points.find(least(points)) is some(best) { prove weight(guide, season, points, best) >= 0.5 }
}

proof fn total_holds_each(guide: Guide, season: Int, points: [Int], count: Int) {
  require 0 <= count <= most_species

  spec total = total_weight(guide, season, points, count)
  claim 0.0 <= total <= F64(count) * 2e19
  claim every species in 0..count { weight(guide, season, points, species) <= total }

  if count > 0 {
    total_holds_each(guide, season, points, count - 1)
    sum_is_in_range(
      total_weight(guide, season, points, count - 1),
      weight(guide, season, points, count - 1),
      count,
    )
  }
}

proof fn sum_is_in_range(so_far: F64, next: F64, count: Int) {
  require 1 <= count <= most_species, 0.0 <= so_far <= F64(count - 1) * 2e19, 0.0 <= next <= 1e19
  claim so_far <= so_far + next and next <= so_far + next
  claim so_far + next <= F64(count) * 2e19
}

pub proof fn survivors_keep_their_place(guide: Guide, conversation: Conversation, ranks: [Rank]) {
  require guide.species.size <= most_species, rules.is_in_order(ranks)
  require every rank in ranks { rules.is_true_rank(guide, conversation, rank) }
  require every rank in ranks {
    if rank.is_eliminated {
      rules.mismatches_two_traits(guide, conversation.answers, rank.species)
    }
  }

  claim rules.forgives_one_trait(guide, conversation, ranks)

  spec season = conversation.season
  spec points = rules.all_points(guide, conversation.answers)
  prove every rank in ranks {
    if not rank.is_eliminated { keeps_a_chance(guide, season, rank.species, rank.share) }
  } by {
    survivor_keeps_a_chance(guide, season, points, rank.species)
  }

  prove every rank in ranks {
    every other in ranks {
      if not rank.is_eliminated and is_far_less_likely(guide, season, other.species, rank.species) {
        other.share < rank.share
      }
    }
  } by {
    survivor_stays_ahead(guide, season, points, rank.species, other.species)
  }
}

// Three points leave a 64th of the weight.
proof fn survivor_keeps_weight(guide: Guide, season: Int, points: [Int], species: Int) {
  require 0 <= species < points.size, points[species] <= 3, every own in points { own >= 0 }
  claim weight(guide, season, points, species) * 64.0001 >= likelihood(guide, season, species)

  prove odds(points[species] - least(points)) >= 0.015625
}

proof fn survivor_keeps_a_chance(guide: Guide, season: Int, points: [Int], species: Int) {
  require points.size == guide.species.size, points.size <= most_species
  require 0 <= species < points.size, points[species] <= 3, every own in points { own >= 0 }
  claim keeps_a_chance(guide, season, species, chance(guide, season, points, species))

  survivor_keeps_weight(guide, season, points, species)
  total_is_in_range(guide, season, points)
  answers_add_no_weight(guide, season, points, points.size)
  quotient_keeps_a_64th(
    weight(guide, season, points, species),
    total_weight(guide, season, points, points.size),
    likelihood(guide, season, species),
    total_likelihood(guide, season, points.size),
  )
}

proof fn quotient_keeps_a_64th(part: F64, total: F64, first_part: F64, first_total: F64) {
  require 0.5 <= first_part <= 1e19, 0.0 <= part <= 1e19, part * 64.0001 >= first_part
  require 0.5 <= total <= first_total <= 1e37
  claim part / total > 0.0
  claim part / total * 64.001 >= first_part / first_total
}

proof fn survivor_stays_ahead(guide: Guide, season: Int, points: [Int], species: Int, other: Int) {
  require points.size <= most_species, is_far_less_likely(guide, season, other, species)
  require 0 <= species < points.size, points[species] <= 3, every own in points { own >= 0 }
  claim chance(guide, season, points, other) < chance(guide, season, points, species)

  survivor_keeps_weight(guide, season, points, species)
  total_is_in_range(guide, season, points)

  // Dividing both weights by the total can't round the gap away.
  quotient_stays_ahead(
    weight(guide, season, points, species),
    weight(guide, season, points, other),
    total_weight(guide, season, points, points.size),
  )
}

proof fn quotient_stays_ahead(part: F64, smaller: F64, total: F64) {
  require 0.007 <= part <= 1e19, 0.0 <= smaller <= part * 0.99999, 0.5 <= total <= 1e37
  claim smaller / total < part / total
}

proof fn answers_add_no_weight(guide: Guide, season: Int, points: [Int], count: Int) {
  require 0 <= count <= most_species
  claim 0.0 <= total_weight(guide, season, points, count) <= total_likelihood(guide, season, count)
  claim total_likelihood(guide, season, count) <= F64(count) * 2e19

  if count > 0 {
    answers_add_no_weight(guide, season, points, count - 1)
    sum_is_monotonic(
      total_weight(guide, season, points, count - 1),
      weight(guide, season, points, count - 1),
      total_likelihood(guide, season, count - 1),
      likelihood(guide, season, count - 1),
    )
    sum_is_in_range(
      total_likelihood(guide, season, count - 1),
      likelihood(guide, season, count - 1),
      count,
    )
  }
}

proof fn sum_is_monotonic(a: F64, b: F64, larger_a: F64, larger_b: F64) {
  require 0.0 <= a <= larger_a <= 1e37, 0.0 <= b <= larger_b <= 1e19
  claim 0.0 <= a + b <= larger_a + larger_b
}

pub proof fn outweighing_makes_likely(guide: Guide, season: Int, points: [Int], bird: Int) {
  require points.size == guide.species.size, 0 <= bird < points.size <= 1_000_000_000
  require every rival in 0..points.size {
    rival == bird
      or (points[rival] >= points[bird]
        and rules.is_outweighed(guide, season, bird, rival, points[rival] - points[bird]))
  }

  claim chance(guide, season, points, bird) >= 0.9
  claim every rival in 0..points.size {
    rival == bird or chance(guide, season, points, rival) < chance(guide, season, points, bird)
  }

  spec own = likelihood(guide, season, bird)
  spec cap = own / (10.0 * F64(points.size))
  spec total = total_weight(guide, season, points, points.size)
  prove least(points) == points[bird]
  prove weight(guide, season, points, bird) == own
  prove every rival in 0..points.size {
    rival == bird or weight(guide, season, points, rival) <= cap
  }

  cap_is_small(own, points.size)
  rivals_add_little(guide, season, points, bird, cap, points.size)
  total_is_in_range(guide, season, points)
  quotient_is_likely(weight(guide, season, points, bird), total, cap, points.size)
  prove every rival in 0..points.size {
    if rival != bird {
      chance(guide, season, points, rival) < chance(guide, season, points, bird)
    }
  } by {
    quotient_stays_ahead(
      weight(guide, season, points, bird),
      weight(guide, season, points, rival),
      total,
    )
  }
}

proof fn cap_is_small(own: F64, count: Int) {
  require 0.5 <= own <= 1e19, 1 <= count <= 1_000_000_000

  spec cap = own / (10.0 * F64(count))
  claim own * 1e-11 <= cap <= own * 0.11
  claim F64(count) * cap <= own * 0.1001
}

proof fn quotient_is_likely(own: F64, total: F64, cap: F64, count: Int) {
  require 0.5 <= own <= 1e19, 1 <= count <= 1_000_000_000, own * 1e-11 <= cap <= own
  require F64(count) * cap <= own * 0.1001, 0.5 <= total <= own + F64(count) * cap * 1.01
  claim own / total >= 0.9
}

// Each rival adds at most its cap to the total, and a hundredth of that for rounding.
proof fn rivals_add_little(
  guide: Guide,
  season: Int,
  points: [Int],
  bird: Int,
  cap: F64,
  count: Int,
) {
  spec own = weight(guide, season, points, bird)

  require 0 <= count <= 1_000_000_000, bird >= 0, own >= 0.5, own * 1e-11 <= cap <= own
  require every rival in 0..count { rival == bird or weight(guide, season, points, rival) <= cap }

  claim 0.0
    <= total_weight(guide, season, points, count)
    <= (if bird < count { own } else { 0.0 }) + F64(count) * cap * 1.01

  if count > 0 {
    rivals_add_little(guide, season, points, bird, cap, count - 1)
    spec so_far = total_weight(guide, season, points, count - 1)
    if bird == count - 1 {
      bird_adds_itself(so_far, own, cap, count)
    } else {
      rival_adds_little(
        so_far,
        weight(guide, season, points, count - 1),
        if bird < count { own } else { 0.0 },
        cap,
        count,
      )
    }
  }
}

proof fn bird_adds_itself(so_far: F64, own: F64, cap: F64, count: Int) {
  require 1 <= count <= 1_000_000_000, 0.5 <= own <= 1e19, own * 1e-11 <= cap <= own
  require 0.0 <= so_far <= 0.0 + F64(count - 1) * cap * 1.01
  claim 0.0 <= so_far + own <= own + F64(count) * cap * 1.01
}

proof fn rival_adds_little(so_far: F64, next: F64, own: F64, cap: F64, count: Int) {
  require 1 <= count <= 1_000_000_000, 0.0 <= own <= 1e19, own * 1e-11 <= cap, 1e-12 <= cap <= 1e19
  require 0.0 <= next <= cap, 0.0 <= so_far <= own + F64(count - 1) * cap * 1.01
  claim 0.0 <= so_far + next <= own + F64(count) * cap * 1.01
}

// More points against its rivals never lower the chance of a species that has none.
pub proof fn chance_only_grows(guide: Guide, season: Int, points: [Int], more: [Int], bird: Int) {
  require 0 <= bird < points.size <= most_species, more.size == points.size, more[bird] == 0
  require every species in 0..points.size { 0 <= points[species] <= more[species] }
  claim chance(guide, season, points, bird) <= chance(guide, season, more, bird)

  prove least(points) == 0 and least(more) == 0
  prove every species in 0..points.size {
    weight(guide, season, more, species) <= weight(guide, season, points, species)
  } by {
    odds_only_fall(points[species], more[species])
  }

  total_only_falls(guide, season, points, more, points.size)
  total_is_in_range(guide, season, points)
  total_is_in_range(guide, season, more)
  quotient_is_monotonic(
    weight(guide, season, points, bird),
    total_weight(guide, season, more, points.size),
    total_weight(guide, season, points, points.size),
  )
}

proof fn odds_only_fall(points: Int, more: Int) {
  require 0 <= points <= more
  claim odds(more) <= odds(points)

  if more > points { odds_only_fall(points, more - 1) }
}

proof fn quotient_is_monotonic(part: F64, smaller: F64, larger: F64) {
  require 0.0 <= part <= 1e19, 0.5 <= smaller <= larger <= 1e37
  claim part / larger <= part / smaller
}

proof fn total_only_falls(guide: Guide, season: Int, points: [Int], more: [Int], count: Int) {
  require 0 <= count <= most_species
  require every species in 0..count {
    weight(guide, season, more, species) <= weight(guide, season, points, species)
  }

  claim 0.0
    <= total_weight(guide, season, more, count)
    <= total_weight(guide, season, points, count)

  if count > 0 {
    total_only_falls(guide, season, points, more, count - 1)
    total_holds_each(guide, season, points, count - 1)
    sum_is_monotonic(
      total_weight(guide, season, more, count - 1),
      weight(guide, season, more, count - 1),
      total_weight(guide, season, points, count - 1),
      weight(guide, season, points, count - 1),
    )
  }
}
