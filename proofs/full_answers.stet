// Why a true interview that has ended has heard all that could raise a suspicion of a rarity.

import /core/answers { Answer, Conversation }
import /core/guide { Guide }
import /core/ranks { Rank }
import /core/verdicts { Verdict }
import /rules { are_given_in_full, describe, points }
import ./chances { chance_only_grows, most_species }

// Whether both conversations are true of the bird, and the second gives the first in full.
spec fn are_true_accounts(guide: Guide, said: [Answer], full: [Answer], bird: Int) -> Bool {
  are_given_in_full(said, full)
    and describe(guide, full, bird)
    and every answer in full { rules.is_valid_answer(guide, answer) }
}

// Whether the species that have no points all show the same, in each trait that wasn't asked.
spec fn best_fits_agree(guide: Guide, said: [Answer]) -> Bool {
  every trait in 0..guide.traits.size {
    (any answer in said { answer.trait == trait }) or every one in 0..guide.species.size {
      every other in 0..guide.species.size {
        not (points(guide, said, one) == 0
          and points(guide, said, other) == 0
          and rules.differ(guide, one, other, trait))
      }
    }
  }
}

pub proof fn full_answers_suspect_no_more(
  guide: Guide,
  talk: Conversation,
  full: Conversation,
  bird: Int,
  ranks: [Rank],
  full_ranks: [Rank],
  ending: Verdict,
  full_ending: Verdict,
) {
  require talk.season == full.season, 0 <= bird < guide.species.size <= most_species
  require are_true_accounts(guide, talk.answers, full.answers, bird)
  require rules.lists_every_species(guide, talk, ranks), rules.is_in_order(ranks)
  require rules.lists_every_species(guide, full, full_ranks), rules.is_in_order(full_ranks)
  require not rules.has_useful_question(guide, talk.answers, ranks)
  require rules.has_grounds(guide, talk.answers, ranks, ending),
    rules.loses_no_rarity(guide, talk, ending)
  require rules.has_grounds(guide, full.answers, full_ranks, full_ending)
  claim if full_ending is :request_photo(:possible_rarity(_)) { ending is :request_photo(_) }

  if ending is :record_species(recorded) and rules.is_rare(guide, recorded, talk.season) {
    recorded_rarity_stays(guide, talk, full, bird, ranks, full_ranks)
  } else if ending is not :request_photo(_) {
    all_differences_are_asked(guide, talk, ranks)
    no_rarity_is_suspected(guide, talk, full, bird, full_ranks)
  }
}

// Each of two species that have no points is a reason to ask, so the leader is like them both.
proof fn all_differences_are_asked(guide: Guide, talk: Conversation, ranks: [Rank]) {
  require rules.lists_every_species(guide, talk, ranks), ranks.size > 0, not ranks[0].is_eliminated
  require not rules.has_useful_question(guide, talk.answers, ranks)
  claim best_fits_agree(guide, talk.answers)

  prove every trait in 0..guide.traits.size {
    every rank in ranks {
      if rules.times_answered(talk.answers, trait) == 0 and rank.doubt == 0 {
        not rules.differ(guide, ranks[0].species, rank.species, trait)
      }
    }
  }
}

spec fn is_explained_away(guide: Guide, talk: Conversation, rarity: Int) -> Bool {
  any common in 0..guide.species.size { rules.explains_away(guide, talk, common, rarity) }
}

proof fn no_rarity_is_suspected(
  guide: Guide,
  talk: Conversation,
  full: Conversation,
  bird: Int,
  full_ranks: [Rank],
) {
  require talk.season == full.season, 0 <= bird < guide.species.size
  require are_true_accounts(guide, talk.answers, full.answers, bird),
    best_fits_agree(guide, talk.answers)
  require rules.lists_every_species(guide, full, full_ranks)
  require every rarity in 0..guide.species.size {
    if rules.is_rare(guide, rarity, talk.season) { is_explained_away(guide, talk, rarity) }
  }

  claim every rank in full_ranks { not rules.is_suspect(guide, full.answers, full_ranks, rank) }

  best_fits_stay(guide, talk.answers, full.answers, bird)

  // The bird is common, or is explained away by one that is. Only a rarity with no points could fit
  // better.
  prove any rank in full_ranks { not rank.is_rare and rank.doubt == 0 }
  prove every rank in full_ranks {
    every common in 0..guide.species.size {
      if rank.doubt == 0 and rules.explains_away(guide, talk, common, rank.species) {
        points(guide, full.answers, common) == 0
          and not rules.two_traits_speak_for(guide, full.answers, rank.species, common)
      }
    }
  } by {
    nothing_more_speaks(guide, talk.answers, full.answers, bird, rank.species, common)
  }
}

proof fn best_fits_stay(guide: Guide, said: [Answer], full: [Answer], bird: Int) {
  require 0 <= bird < guide.species.size,
    are_true_accounts(guide, said, full, bird),
    best_fits_agree(guide, said)
  claim points(guide, said, bird) == 0
  claim every species in 0..guide.species.size {
    (points(guide, said, species) == 0) == (points(guide, full, species) == 0)
  } by {
    best_fit_stays(guide, said, full, bird, species)
  }

  points_only_grow(guide, said, full, bird)
}

proof fn best_fit_stays(guide: Guide, said: [Answer], full: [Answer], bird: Int, species: Int) {
  require 0 <= bird < guide.species.size, 0 <= species < guide.species.size
  require are_true_accounts(guide, said, full, bird), best_fits_agree(guide, said)
  claim (points(guide, said, species) == 0) == (points(guide, full, species) == 0)

  points_only_grow(guide, said, full, bird)
  no_points_is_no_mismatch(guide, full, bird)
  no_points_is_no_mismatch(guide, said, species)
  prove every answer in full {
    if points(guide, said, species) == 0 { not rules.mismatches(guide, answer, species) }
  } by {
    if said.find_where(given => given.trait == answer.trait) is some(at) {
      // The trait was asked, and got the same reply.
      same_reply_is_the_same(guide, said[at], answer)
    } else if points(guide, said, species) == 0 {
      // The trait wasn't asked, so this species shows just what the bird does.
      prove not rules.differ(guide, bird, species, answer.trait)
    }
  }
}

// A trait that speaks for one best fit against another is one in which they differ, so it was
// asked.
proof fn nothing_more_speaks(
  guide: Guide,
  said: [Answer],
  full: [Answer],
  bird: Int,
  rarity: Int,
  common: Int,
) {
  require 0 <= rarity < guide.species.size, 0 <= common < guide.species.size
  require are_true_accounts(guide, said, full, bird), best_fits_agree(guide, said)
  require points(guide, said, rarity) == 0, points(guide, said, common) == 0
  claim if rules.two_traits_speak_for(guide, full, rarity, common) {
    rules.two_traits_speak_for(guide, said, rarity, common)
  }

  prove every at in 0..full.size {
    if rules.speaks_for(guide, full, at, rarity, common) {
      any place in 0..said.size {
        said[place].trait == full[at].trait and rules.speaks_for(guide, said, place, rarity, common)
      }
    }
  } by {
    if said.find_last_where(given => given.trait == full[at].trait) is some(place) {
      nobody_steady_guesses(guide, said, place)
    }
  }
}

// A rarity that's recorded is the bird, and more true answers only widen its lead.
proof fn recorded_rarity_stays(
  guide: Guide,
  talk: Conversation,
  full: Conversation,
  bird: Int,
  ranks: [Rank],
  full_ranks: [Rank],
) {
  require talk.season == full.season, 0 <= bird < guide.species.size <= most_species
  require are_true_accounts(guide, talk.answers, full.answers, bird)
  require rules.lists_every_species(guide, talk, ranks), ranks.size > 0
  require rules.lists_every_species(guide, full, full_ranks), rules.is_in_order(full_ranks)
  require ranks[0].is_rare, rules.is_clear(guide, talk.answers, ranks, ranks[0])
  claim full_ranks[0].species == bird
    and rules.is_clear(guide, full.answers, full_ranks, full_ranks[0])

  prove every species: Int {
    points(guide, talk.answers, species) <= points(guide, full.answers, species)
  } by {
    points_only_grow(guide, talk.answers, full.answers, species)
  }

  no_points_is_no_mismatch(guide, full.answers, bird)
  prove ranks[0].species == bird
  prove every rival in 0..guide.species.size {
    if rival != bird {
      points(guide, full.answers, rival) >= 4
        and rules.is_separated(guide, full.answers, bird, rival)
    }
  } by {
    separation_stays(guide, talk.answers, full.answers, bird, rival)
  }

  prove full_ranks[0].species == bird
  chance_only_grows(
    guide,
    talk.season,
    rules.all_points(guide, talk.answers),
    rules.all_points(guide, full.answers),
    bird,
  )
}

proof fn separation_stays(guide: Guide, said: [Answer], full: [Answer], bird: Int, rival: Int) {
  require are_given_in_full(said, full)
  claim if rules.is_separated(guide, said, bird, rival) {
    rules.is_separated(guide, full, bird, rival)
  }

  prove every answer in said {
    if rules.is_sure(answer)
        and rules.fits_throughout(guide, answer, bird)
        and rules.mismatches(guide, answer, rival)
        and rules.can_mismatch(guide, bird, answer.trait) {
      rules.is_separated(guide, full, bird, rival)
    }
  } by {
    if full.find_last_where(same => same.trait == answer.trait) is some(at) {
      same_reply_is_the_same(guide, answer, full[at])
      nobody_steady_guesses(guide, full, at)
    }
  }
}

proof fn points_only_grow(guide: Guide, said: [Answer], full: [Answer], species: Int) {
  require are_given_in_full(said, full)
  claim points(guide, said, species) <= points(guide, full, species)

  prove every trait: Int {
    rules.points_about(guide, said, trait, species)
      <= rules.points_about(guide, full, trait, species)
  }
}

proof fn no_points_is_no_mismatch(guide: Guide, said: [Answer], species: Int) {
  require rules.is_steady(said), every answer in said { 0 <= answer.trait < guide.traits.size }
  claim (points(guide, said, species) == 0) == describe(guide, said, species)

  sum_holds_each(guide, said, species, guide.traits.size)
  prove every answer in said {
    if rules.mismatches(guide, answer, species) {
      rules.points_about(guide, said, answer.trait, species) > 0
    }
  }
}

proof fn sum_holds_each(guide: Guide, said: [Answer], species: Int, count: Int) {
  require count >= 0

  spec total = range_list(0, count).sum(trait => rules.points_about(guide, said, trait, species))
  claim total >= 0
  claim every trait in 0..count { rules.points_about(guide, said, trait, species) <= total }

  if count > 0 { sum_holds_each(guide, said, species, count - 1) }
}

proof fn nobody_steady_guesses(guide: Guide, said: [Answer], at: Int) {
  require rules.is_steady(said), 0 <= at < said.size
  claim rules.counts_as_sure(guide, said, at) == rules.is_sure(said[at])
}

proof fn same_reply_is_the_same(guide: Guide, one: Answer, other: Answer) {
  require one.trait == other.trait, one.reply == other.reply
  claim every species: Int {
    rules.mismatches(guide, one, species) == rules.mismatches(guide, other, species)
      and rules.fits_throughout(guide, one, species) == rules.fits_throughout(guide, other, species)
  }
}
