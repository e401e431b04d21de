// When each verdict has to be given, and what must never be recorded.

part of rules

// A rarity is only recorded if a sure answer separates it from each other species, and that species
// mismatches answers about two traits. So no one mistake makes a rarity, even if it's repeated.
pub spec fn guards_rarities(guide: Guide, conversation: Conversation, ending: Verdict) -> Bool {
  if ending is :record_species(recorded) and is_rare(guide, recorded, conversation.season) {
    every other in 0..guide.species.size {
      if other != recorded {
        is_separated(guide, conversation.answers, recorded, other)
          and mismatches_two_traits(guide, conversation.answers, other)
      }
    }
  } else {
    true
  }
}

// Whether the last word on some trait is a repeat that doesn't fit the species.
pub spec fn mismatches_a_repeat(guide: Guide, said: [Answer], species: Int) -> Bool {
  any at in 0..said.size {
    stands(said, at) and is_repeat(guide, said, at) and mismatches(guide, said[at], species)
  }
}

// A rarity is never recorded while the volunteer insists on something that it doesn't show.
pub spec fn heeds_repeats(guide: Guide, conversation: Conversation, ending: Verdict) -> Bool {
  :record_species(recorded) = ending else return true
  not (is_rare(guide, recorded, conversation.season)
    and mismatches_a_repeat(guide, conversation.answers, recorded))
}

// Whether two answers that stand are against the species, or one that repeats an earlier sure
// answer which was against it too. So widening a true answer can never pass for a second slip.
pub spec fn mismatches_twice(guide: Guide, said: [Answer], species: Int) -> Bool {
  mismatches_two_traits(guide, said, species) or any at in 0..said.size {
    stands(said, at)
      and is_repeat(guide, said, at)
      and mismatches(guide, said[at], species)
      and any before in 0..at {
        is_sure_before(said, before, at) and mismatches(guide, said[before], species)
      }
  }
}

// Whichever common species the bird really was, if at most one wrong answer is left uncorrected,
// then what's recorded is true.
pub spec fn survives_a_slip(guide: Guide, conversation: Conversation, ending: Verdict) -> Bool {
  every bird in 0..guide.species.size {
    is_rare(guide, bird, conversation.season)
      or mismatches_twice(guide, conversation.answers, bird)
      or match ending {
        :record_species(recorded) => recorded == bird
        :record_group(group) => guide.species[bird].groups.has(group)
        :request_photo(_) => true
      }
  }
}

// It's 90%, with room for rounding.
pub spec fn is_likely_enough(chance: F64) -> Bool { chance >= 0.9 - 1e-12 }

// Whether a rarity has fewer points than a common species, or as many and two traits that speak for
// it.
pub spec fn fits_better(guide: Guide, said: [Answer], rarity: Rank, common: Rank) -> Bool {
  rarity.doubt < common.doubt
    or (rarity.doubt == common.doubt
      and two_traits_speak_for(guide, said, rarity.species, common.species))
}

// Whether the leader is likely enough, and far ahead of each rival. A common species only has to
// fit no worse than a rarity.
pub spec fn is_clear(guide: Guide, said: [Answer], ranks: [Rank], leader: Rank) -> Bool {
  is_likely_enough(leader.share) and every rival in ranks {
    rival.species == leader.species
      or if rival.is_rare and not leader.is_rare {
        not fits_better(guide, said, rival, leader)
      } else {
        is_far_ahead(guide, said, leader, rival)
      }
  }
}

// Whether this is a rarity that fits better than every common species.
pub spec fn is_suspect(guide: Guide, said: [Answer], ranks: [Rank], suspect: Rank) -> Bool {
  suspect.is_rare
    and every rank in ranks { rank.is_rare or fits_better(guide, said, suspect, rank) }
}

pub spec fn is_in(guide: Guide, species: Int, group: Int) -> Bool {
  guide.species.get(species) is some(bird) and bird.groups.has(group)
}

// Whether a group is likely enough, and holds each common species that's close to the best fit.
pub spec fn is_clear_group(guide: Guide, ranks: [Rank], group: Int) -> Bool {
  opaque
  is_likely_enough(ranks.sum(rank => if is_in(guide, rank.species, group) {
    rank.share
  } else {
    0.0
  }))
    and every rank in ranks {
      is_in(guide, rank.species, group)
        or rank.is_rare
        or any best in ranks { rank.doubt >= best.doubt + 3 }
    }
}

// What a species that's clear of its rivals gets. Only a common one is forgiven a repeat.
pub spec fn is_ending_for(
  guide: Guide,
  said: [Answer],
  bird: Int,
  is_rarity: Bool,
  ending: Verdict,
) -> Bool {
  if is_rarity and mismatches_a_repeat(guide, said, bird) {
    ending == :request_photo(:possible_rarity(bird))
  } else {
    ending == :record_species(bird)
  }
}

// Each ending has its own grounds, so a photograph is only requested if nothing can be recorded.
pub spec fn has_grounds(guide: Guide, said: [Answer], ranks: [Rank], ending: Verdict) -> Bool {
  leader = ranks.first() else return false
  if leader.is_eliminated { return ending == :request_photo(:no_match) }
  if not is_supported(guide, said, leader.species) {
    return ending == :request_photo(:too_uncertain)
  }

  if is_clear(guide, said, ranks, leader) {
    return is_ending_for(guide, said, leader.species, leader.is_rare, ending)
  }

  if any rank in ranks { is_suspect(guide, said, ranks, rank) } {
    return ending is :request_photo(:possible_rarity(species)) and any rank in ranks {
      rank.species == species and is_suspect(guide, said, ranks, rank)
    }
  }

  if ending is :record_group(group) {
    return is_in(guide, leader.species, group) and is_clear_group(guide, ranks, group)
  }

  ending == :request_photo(:too_uncertain) and every group: Int {
    not (is_in(guide, leader.species, group) and is_clear_group(guide, ranks, group))
  }
}

// Whether a rival is so many points behind that, among n species, it has under a 10n-th of the
// bird's odds. Enough points do that for any likelihoods.
pub spec fn is_outweighed(guide: Guide, season: Int, bird: Int, rival: Int, lead: Int) -> Bool {
  opaque
  likelihood(guide, season, rival) * odds(lead)
    <= likelihood(guide, season, bird) / (10.0 * F64(guide.species.size))
}

// Whether the answers leave no real doubt about the bird, though one trait may be mistaken.
pub spec fn is_beyond_doubt(guide: Guide, conversation: Conversation, bird: Int) -> Bool {
  said = conversation.answers
  is_supported(guide, said, bird)
    and not mismatches_two_traits(guide, said, bird)
    and every rival in 0..guide.species.size {
      lead = points(guide, said, rival) - points(guide, said, bird)
      rival == bird
        or (is_outweighed(guide, conversation.season, bird, rival, lead)
          and if is_rare(guide, bird, conversation.season) {
            lead >= 4 and is_separated(guide, said, bird, rival)
          } else {
            lead >= 3
          })
    }
}

// A bird that's beyond doubt is recorded, unless it's a rarity that mismatches a repeat. This
// doesn't go by the ranking, and past a billion species it would have to allow for more rounding.
pub spec fn records_a_certain_bird(
  guide: Guide,
  conversation: Conversation,
  ending: Verdict,
) -> Bool {
  guide.species.size > 1_000_000_000 or every bird in 0..guide.species.size {
    if is_beyond_doubt(guide, conversation, bird) {
      is_ending_for(
        guide,
        conversation.answers,
        bird,
        is_rare(guide, bird, conversation.season),
        ending,
      )
    }
  }
}

// Whether this is a common species that accounts for the answers as well as the rarity does.
pub spec fn explains_away(
  guide: Guide,
  conversation: Conversation,
  bird: Int,
  rarity: Int,
) -> Bool {
  said = conversation.answers
  lead = points(guide, said, rarity) - points(guide, said, bird)
  not is_rare(guide, bird, conversation.season)
    and (lead > 0 or lead == 0 and not two_traits_speak_for(guide, said, rarity, bird))
}

// A rarity is never lost in the record of a common species, or of a group, that it fits better
// than.
pub spec fn loses_no_rarity(guide: Guide, conversation: Conversation, ending: Verdict) -> Bool {
  every rarity in 0..guide.species.size {
    not is_rare(guide, rarity, conversation.season) or match ending {
      :record_species(recorded) => is_rare(guide, recorded, conversation.season)
        or explains_away(guide, conversation, recorded, rarity)
      :record_group(group) => any bird in 0..guide.species.size {
        is_in(guide, bird, group) and explains_away(guide, conversation, bird, rarity)
      }
      :request_photo(_) => true
    }
  }
}

// A group is only recorded if it holds a common species that fits as well as any, so a rarity can't
// get in as a group of its own.
pub spec fn keeps_rarities_out_of_groups(
  guide: Guide,
  conversation: Conversation,
  ending: Verdict,
) -> Bool {
  :record_group(group) = ending else return true
  said = conversation.answers
  any bird in 0..guide.species.size {
    is_in(guide, bird, group)
      and not is_rare(guide, bird, conversation.season)
      and every other in 0..guide.species.size {
        points(guide, said, bird) <= points(guide, said, other)
      }
  }
}
