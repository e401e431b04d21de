// The words that the library's claims are written in. They read only the table and the answers as
// the caller gave them, and call none of the code that they judge.

import ./birdid { Step }
import ./core/answers { Answer, Conversation }
import ./core/clues { Clue }
import ./core/guide { Guide, Table }
import ./core/ranks { Rank }
import ./core/verdicts { Verdict }

pub spec fn is_valid_table(source: Table) -> Bool {
  source.species.size >= 1
    and source.season_count >= 1
    and source.rare_below >= 1
    and (every asked in source.traits { asked.value_count >= 1 and 1 <= asked.ease <= 100 })
    and every bird in source.species {
      bird.likelihoods.size == source.season_count
        and (every likelihood in bird.likelihoods { likelihood >= 0 })
        and bird.shows.size == source.traits.size
        and every trait in 0..source.traits.size {
          are_valid_values(bird.shows[trait], source.traits[trait].value_count)
        }
    }
}

// Whether these are some of a trait's values, once each.
pub spec fn are_valid_values(values: [Int], value_count: Int) -> Bool {
  values.size >= 1 and every at in 0..values.size {
    0 <= values[at] < value_count and every before in 0..at { values[before] != values[at] }
  }
}

pub spec fn is_valid_answer(guide: Guide, answer: Answer) -> Bool {
  0 <= answer.trait < guide.traits.size and match answer.reply {
    :sure(value) | :unsure(value) => 0 <= value < guide.traits[answer.trait].value_count
    :not_seen => true
  }
}

pub spec fn is_valid(guide: Guide, conversation: Conversation) -> Bool {
  said = conversation.answers
  0 <= conversation.season < guide.season_count and every at in 0..said.size {
    is_valid_answer(guide, said[at]) and every before in 0..at { said[before].id != said[at].id }
  }
}

pub spec fn shows(guide: Guide, species: Int, trait: Int, value: Int) -> Bool {
  guide.species.get(species) is some(bird)
    and bird.shows.get(trait) is some(values)
    and values.has(value)
}

// Whether the answer gives a value, surely or not, that the species never shows.
pub spec fn mismatches(guide: Guide, answer: Answer, species: Int) -> Bool {
  match answer.reply {
    :sure(value) | :unsure(value) => not shows(guide, species, answer.trait, value)
    :not_seen => false
  }
}

pub spec fn mismatches_two_traits(guide: Guide, said: [Answer], species: Int) -> Bool {
  any first in 0..said.size {
    any second in 0..said.size {
      said[first].trait != said[second].trait
        and mismatches(guide, said[first], species)
        and mismatches(guide, said[second], species)
    }
  }
}

// Whether this is the volunteer's last word on its trait.
pub spec fn stands(said: [Answer], at: Int) -> Bool {
  0 <= at < said.size and every later in at + 1..said.size { said[later].trait != said[at].trait }
}

// Whether the volunteer had already given this same reply about its trait.
pub spec fn is_repeated(said: [Answer], at: Int) -> Bool {
  0 <= at < said.size and any before in 0..at {
    said[before].trait == said[at].trait and said[before].reply == said[at].reply
  }
}

// The points that the last word on a trait counts against a species.
pub spec fn points_about(guide: Guide, said: [Answer], trait: Int, species: Int) -> Int {
  at = said.find_last_where(answer => answer.trait == trait) else return 0
  if not mismatches(guide, said[at], species) { return 0 }
  if said[at].reply is :unsure(_) { 1 } else if is_repeated(said, at) { 3 } else { 2 }
}

pub spec fn points(guide: Guide, said: [Answer], species: Int) -> Int {
  claim result >= 0

  range_list(0, guide.traits.size).sum(trait => points_about(guide, said, trait, species))
}

pub spec fn is_rare(guide: Guide, species: Int, season: Int) -> Bool {
  guide.species.get(species) is some(bird)
    and bird.likelihoods.get(season) is some(likelihood)
    and likelihood < guide.rare_below
}

// Whether the volunteer is still sure of something that one species shows and the other doesn't.
pub spec fn is_separated(guide: Guide, said: [Answer], species: Int, other: Int) -> Bool {
  any at in 0..said.size {
    stands(said, at)
      and said[at].reply is :sure(value)
      and shows(guide, species, said[at].trait, value)
      and not shows(guide, other, said[at].trait, value)
  }
}

// Each point divides a species' odds by 4.
pub spec fn odds(against: Int) -> F64 {
  claim 0.0 <= result <= 1.0

  if against <= 0 { 1.0 } else { odds(against - 1) * 0.25 }
}

pub spec fn likelihood(guide: Guide, season: Int, species: Int) -> F64 {
  claim 0.5 <= result <= 1e19

  bird = guide.species.get(species) else return 0.5
  max(F64(bird.likelihoods.get(season) else 0), 0.5)
}

pub spec fn all_points(guide: Guide, said: [Answer]) -> [Int] {
  range_list(0, guide.species.size).map(species => points(guide, said, species))
}

pub spec fn least(numbers: [Int]) -> Int {
  claim every number in numbers { result <= number }
  claim numbers.size == 0 or any number in numbers { result == number }

  last = numbers.last() else return 0
  if numbers.size == 1 { last } else { min(least(numbers[..numbers.size - 1]), last) }
}

// `doubts` has the points against each species, which count from those of the best fit.
pub spec fn weight(guide: Guide, season: Int, doubts: [Int], species: Int) -> F64 {
  claim 0.0 <= result <= 1e19

  likelihood(guide, season, species) * odds((doubts.get(species) else 0) - least(doubts))
}

// The weight of the first `count` species.
pub spec fn total_weight(guide: Guide, season: Int, doubts: [Int], count: Int) -> F64 {
  if count <= 0 { return 0.0 }
  total_weight(guide, season, doubts, count - 1) + weight(guide, season, doubts, count - 1)
}

pub spec fn chance(guide: Guide, season: Int, doubts: [Int], species: Int) -> F64 {
  weight(guide, season, doubts, species) / total_weight(guide, season, doubts, doubts.size)
}

// Whether a line of the ranking says what the table and the answers do about its species.
pub spec fn is_true_rank(guide: Guide, conversation: Conversation, rank: Rank) -> Bool {
  0 <= rank.species < guide.species.size
    and rank.doubt == points(guide, conversation.answers, rank.species)
    and rank.is_rare == is_rare(guide, rank.species, conversation.season)
    and rank.is_eliminated == (rank.doubt >= 4)
    and identical(
      rank.share,
      chance(guide, conversation.season, all_points(guide, conversation.answers), rank.species),
    )
}

// Whether the ranking has a true line for each species.
pub spec fn lists_every_species(guide: Guide, conversation: Conversation, ranks: [Rank]) -> Bool {
  (every rank in ranks { is_true_rank(guide, conversation, rank) })
    and every species in 0..guide.species.size {
      any rank in ranks { rank.species == species }
    }
}

// Those still in the running come first, and then the likelier, the better fit, and the earlier in
// the table.
pub spec fn goes_before(one: Rank, other: Rank) -> Bool {
  if one.is_eliminated != other.is_eliminated { return other.is_eliminated }
  if one.share != other.share { return one.share > other.share }
  if one.doubt != other.doubt { return one.doubt < other.doubt }
  one.species < other.species
}

pub spec fn is_in_order(ranks: [Rank]) -> Bool {
  every at in 0..ranks.size {
    every before in 0..at { goes_before(ranks[before], ranks[at]) }
  }
}

// The likelihood of the first `count` species.
pub spec fn total_likelihood(guide: Guide, season: Int, count: Int) -> F64 {
  if count <= 0 { return 0.0 }
  total_likelihood(guide, season, count - 1) + likelihood(guide, season, count - 1)
}

// Whether a share is over 0, and at least a 64th of the species' chance before any answer. The
// factor has room for rounding.
pub spec fn keeps_a_chance(guide: Guide, season: Int, species: Int, share: F64) -> Bool {
  opaque
  share > 0.0
    and share * 64.001
      >= likelihood(guide, season, species) / total_likelihood(guide, season, guide.species.size)
}

pub spec fn is_far_less_likely(guide: Guide, season: Int, species: Int, other: Int) -> Bool {
  opaque
  likelihood(guide, season, species) * 64.001 < likelihood(guide, season, other)
}

// A species that mismatches answers about just one trait keeps a real chance, and stays ahead of
// each that's eliminated or far less likely in the season.
pub spec fn forgives_one_trait(guide: Guide, conversation: Conversation, ranks: [Rank]) -> Bool {
  season = conversation.season
  every at in 0..ranks.size {
    bird = ranks[at].species
    mismatches_two_traits(guide, conversation.answers, bird)
      or (keeps_a_chance(guide, season, bird, ranks[at].share) and every before in 0..at {
        not ranks[before].is_eliminated
          and not is_far_less_likely(guide, season, ranks[before].species, bird)
      })
  }
}

// A rarity is only recorded if a sure answer separates it from each other species, and that species
// mismatches answers about two traits. So no one mistake makes a rarity, even if it's repeated.
pub spec fn guards_rarities(guide: Guide, conversation: Conversation, ending: Verdict) -> Bool {
  if ending is :record_species(recorded) and is_rare(guide, recorded, conversation.season) {
    every other in 0..guide.species.size {
      if other != recorded {
        is_separated(guide, conversation.answers, recorded, other)
          and mismatches_two_traits(guide, conversation.answers, other)
      }
    }
  } else {
    true
  }
}

pub spec fn mismatches_twice(guide: Guide, said: [Answer], species: Int) -> Bool {
  any first in 0..said.size {
    any second in 0..said.size {
      first != second
        and mismatches(guide, said[first], species)
        and mismatches(guide, said[second], species)
    }
  }
}

// Whichever common species the bird really was, if at most one answer about it was wrong, then
// what's recorded is true.
pub spec fn survives_a_slip(guide: Guide, conversation: Conversation, ending: Verdict) -> Bool {
  every bird in 0..guide.species.size {
    is_rare(guide, bird, conversation.season)
      or mismatches_twice(guide, conversation.answers, bird)
      or match ending {
        :record_species(recorded) => recorded == bird
        :record_group(group) => guide.species[bird].groups.has(group)
        :request_photo(_) => true
      }
  }
}

pub spec fn times_answered(said: [Answer], trait: Int) -> Int {
  said.count(answer => answer.trait == trait)
}

// Whether this is a sure answer that stands, and that the volunteer has neither repeated nor given
// as the third about its trait.
pub spec fn is_unchecked(said: [Answer], at: Int) -> Bool {
  stands(said, at)
    and said[at].reply is :sure(_)
    and not is_repeated(said, at)
    and times_answered(said, said[at].trait) < 3
}

pub spec fn has_unchecked_mismatch(guide: Guide, said: [Answer], species: Int) -> Bool {
  any at in 0..said.size {
    is_unchecked(said, at) and mismatches(guide, said[at], species)
  }
}

pub spec fn mismatches_a_sure_answer(guide: Guide, said: [Answer], species: Int) -> Bool {
  any at in 0..said.size {
    stands(said, at) and said[at].reply is :sure(_) and mismatches(guide, said[at], species)
  }
}

// Whether every species mismatches something that the volunteer is still sure of.
pub spec fn fits_no_species(guide: Guide, said: [Answer]) -> Bool {
  every species in 0..guide.species.size { mismatches_a_sure_answer(guide, said, species) }
}

// An unchecked answer against the leader is revisited. Only a new question may come first, and only
// while some species fits all the sure answers.
pub spec fn revisits_contradictions(
  guide: Guide,
  said: [Answer],
  leader: Rank,
  step: Step,
) -> Bool {
  match step {
    :revisit(clue) => quotes_a_mismatch(guide, said, clue, leader.species)
    :ask(_) =>
      not (has_unchecked_mismatch(guide, said, leader.species) and fits_no_species(guide, said))
    :confirm(_) | :conclude(_) => not has_unchecked_mismatch(guide, said, leader.species)
  }
}

// Whether the clue quotes this answer, which is unchecked.
pub spec fn is_unchecked_clue(said: [Answer], at: Int, clue: Clue) -> Bool {
  is_unchecked(said, at) and said[at].trait == clue.trait and said[at].reply == :sure(clue.value)
}

pub spec fn quotes_unchecked(said: [Answer], clue: Clue) -> Bool {
  any at in 0..said.size { is_unchecked_clue(said, at, clue) }
}

pub spec fn quotes_a_mismatch(guide: Guide, said: [Answer], clue: Clue, species: Int) -> Bool {
  quotes_unchecked(said, clue) and not shows(guide, species, clue.trait, clue.value)
}

// Whether an answer that stands, sure or not, gives a value that the species shows.
pub spec fn is_supported(guide: Guide, said: [Answer], species: Int) -> Bool {
  any at in 0..said.size {
    stands(said, at) and said[at].reply != :not_seen and not mismatches(guide, said[at], species)
  }
}

// Whether the answers alone put the leader safely ahead of a rival. A rarity needs more.
pub spec fn is_far_ahead(guide: Guide, said: [Answer], leader: Rank, rival: Rank) -> Bool {
  if leader.is_rare {
    rival.doubt >= leader.doubt + 4 and is_separated(guide, said, leader.species, rival.species)
  } else {
    rival.doubt >= leader.doubt + 3
  }
}

pub spec fn differ(guide: Guide, species: Int, other: Int, trait: Int) -> Bool {
  any value: Int {
    shows(guide, species, trait, value) != shows(guide, other, trait, value)
  }
}

// Whether the leader differs in this trait from a species that it isn't far ahead of.
pub spec fn could_part(guide: Guide, said: [Answer], ranks: [Rank], trait: Int) -> Bool {
  any rival in ranks {
    not is_far_ahead(guide, said, ranks[0], rival)
      and differ(guide, ranks[0].species, rival.species, trait)
  }
}

// Whether a trait that has no answer yet could part the leader from a close rival, or give it its
// first support.
pub spec fn has_useful_question(guide: Guide, said: [Answer], ranks: [Rank]) -> Bool {
  ranks.size > 0 and not ranks[0].is_eliminated and any trait in 0..guide.traits.size {
    times_answered(said, trait) == 0
      and (could_part(guide, said, ranks, trait) or not is_supported(guide, said, ranks[0].species))
  }
}

// A useful question comes before all but an outright contradiction, and the interview doesn't end
// while the leader's place may turn on an unchecked answer.
pub spec fn asks_enough(guide: Guide, said: [Answer], ranks: [Rank], step: Step) -> Bool {
  match step {
    :ask(trait) => times_answered(said, trait) == 0 and any rank in ranks { not rank.is_eliminated }
    :revisit(_) => fits_no_species(guide, said) or not has_useful_question(guide, said, ranks)
    :confirm(clue) => quotes_unchecked(said, clue) and not has_useful_question(guide, said, ranks)
    :conclude(_) => not has_useful_question(guide, said, ranks) and every at in 0..said.size {
      not (is_unchecked(said, at) and could_part(guide, said, ranks, said[at].trait))
    }
  }
}

// It's 90%, with room for rounding.
pub spec fn is_likely_enough(share: F64) -> Bool { share >= 0.9 - 1e-12 }

// Whether the leader is likely enough, and far ahead of each rival. A common species only has to
// fit no worse than a rarity.
pub spec fn is_clear(guide: Guide, said: [Answer], ranks: [Rank], leader: Rank) -> Bool {
  is_likely_enough(leader.share) and every rival in ranks {
    rival.species == leader.species
      or if rival.is_rare and not leader.is_rare {
        rival.doubt >= leader.doubt
      } else {
        is_far_ahead(guide, said, leader, rival)
      }
  }
}

// Whether this is a rarity that fits better than every common species.
pub spec fn is_suspect(ranks: [Rank], suspect: Rank) -> Bool {
  suspect.is_rare and every rank in ranks { rank.is_rare or rank.doubt > suspect.doubt }
}

pub spec fn is_in(guide: Guide, species: Int, group: Int) -> Bool {
  guide.species.get(species) is some(bird) and bird.groups.has(group)
}

// Whether a group is likely enough, and holds each common species that's close to the best fit.
pub spec fn is_clear_group(guide: Guide, ranks: [Rank], group: Int) -> Bool {
  opaque
  is_likely_enough(ranks.sum(rank => if is_in(guide, rank.species, group) {
    rank.share
  } else {
    0.0
  }))
    and every rank in ranks {
      is_in(guide, rank.species, group)
        or rank.is_rare
        or any best in ranks { rank.doubt >= best.doubt + 3 }
    }
}

// Each ending has its own grounds, so a photograph is only requested if nothing can be recorded.
pub spec fn has_grounds(guide: Guide, said: [Answer], ranks: [Rank], ending: Verdict) -> Bool {
  leader = ranks.first() else return false
  if leader.is_eliminated { return ending == :request_photo(:no_match) }
  if not is_supported(guide, said, leader.species) {
    return ending == :request_photo(:too_uncertain)
  }

  if is_clear(guide, said, ranks, leader) { return ending == :record_species(leader.species) }
  if any rank in ranks { is_suspect(ranks, rank) } {
    return ending is :request_photo(:possible_rarity(species))
      and any rank in ranks { rank.species == species and is_suspect(ranks, rank) }
  }

  if ending is :record_group(group) {
    return is_in(guide, leader.species, group) and is_clear_group(guide, ranks, group)
  }

  ending == :request_photo(:too_uncertain) and every group: Int {
    not (is_in(guide, leader.species, group) and is_clear_group(guide, ranks, group))
  }
}

// Whether a rival is so many points behind that, among n species, it has under a 10n-th of the
// bird's odds. Enough points do that for any likelihoods.
pub spec fn is_outweighed(guide: Guide, season: Int, bird: Int, rival: Int, lead: Int) -> Bool {
  opaque
  likelihood(guide, season, rival) * odds(lead)
    <= likelihood(guide, season, bird) / (10.0 * F64(guide.species.size))
}

// Whether the answers leave no real doubt about the bird, though one trait may be mistaken.
pub spec fn is_beyond_doubt(guide: Guide, conversation: Conversation, bird: Int) -> Bool {
  said = conversation.answers
  is_supported(guide, said, bird)
    and not mismatches_two_traits(guide, said, bird)
    and every rival in 0..guide.species.size {
      lead = points(guide, said, rival) - points(guide, said, bird)
      rival == bird
        or (is_outweighed(guide, conversation.season, bird, rival, lead)
          and if is_rare(guide, bird, conversation.season) {
            lead >= 4 and is_separated(guide, said, bird, rival)
          } else {
            lead >= 3
          })
    }
}

// A bird that's beyond doubt is recorded. This doesn't go by the ranking, and past a billion
// species it would have to allow for more rounding.
pub spec fn records_a_certain_bird(
  guide: Guide,
  conversation: Conversation,
  ending: Verdict,
) -> Bool {
  guide.species.size > 1_000_000_000 or every bird in 0..guide.species.size {
    if is_beyond_doubt(guide, conversation, bird) { ending == :record_species(bird) }
  }
}

// A group is only recorded if it holds a common species that fits as well as any, so a rarity can't
// get in as a group of its own.
pub spec fn keeps_rarities_out_of_groups(
  guide: Guide,
  conversation: Conversation,
  ending: Verdict,
) -> Bool {
  :record_group(group) = ending else return true
  said = conversation.answers
  any bird in 0..guide.species.size {
    is_in(guide, bird, group)
      and not is_rare(guide, bird, conversation.season)
      and every other in 0..guide.species.size {
        points(guide, said, bird) <= points(guide, said, other)
      }
  }
}
