// Lemmas for the verdict's claims, most of which follow from its having grounds in a true ranking.

import /core/answers { Answer, Conversation }
import /core/guide { Guide }
import /core/ranks { Rank }
import /core/verdicts { Verdict }
import /rules
import ./chances { outweighing_makes_likely }

pub proof fn rarity_is_guarded(
  guide: Guide,
  conversation: Conversation,
  ranks: [Rank],
  ending: Verdict,
) {
  require rules.lists_every_species(guide, conversation, ranks)
  require every rank in ranks {
    if rank.is_eliminated {
      rules.mismatches_two_traits(guide, conversation.answers, rank.species)
    }
  }

  require rules.has_grounds(guide, conversation.answers, ranks, ending)
  claim rules.guards_rarities(guide, conversation, ending)
}

pub proof fn slip_is_survived(
  guide: Guide,
  conversation: Conversation,
  ranks: [Rank],
  ending: Verdict,
) {
  require rules.lists_every_species(guide, conversation, ranks)
  require every rank in ranks {
    if rank.doubt >= 3 {
      rules.mismatches_twice(guide, conversation.answers, rank.species)
    }
  }

  require rules.has_grounds(guide, conversation.answers, ranks, ending)
  claim rules.survives_a_slip(guide, conversation, ending)
}

pub proof fn group_holds_a_best_fit(
  guide: Guide,
  conversation: Conversation,
  ranks: [Rank],
  ending: Verdict,
) {
  require rules.lists_every_species(guide, conversation, ranks)
  require rules.has_grounds(guide, conversation.answers, ranks, ending)
  claim rules.keeps_rarities_out_of_groups(guide, conversation, ending)

  if ending is :record_group(group) {
    spec fewest = rules.least(ranks.map(rank => rank.doubt))
    prove every rank in ranks { fewest <= rank.doubt }

    // No rarity is suspected, so a common species is among the best fits.
    prove any rank in ranks { rank.doubt == fewest and not rank.is_rare }

    prove every other in 0..guide.species.size {
      fewest <= rules.points(guide, conversation.answers, other)
    }
  }
}

pub proof fn no_rarity_is_lost(
  guide: Guide,
  conversation: Conversation,
  ranks: [Rank],
  ending: Verdict,
) {
  require rules.lists_every_species(guide, conversation, ranks)
  require rules.has_grounds(guide, conversation.answers, ranks, ending)
  claim rules.loses_no_rarity(guide, conversation, ending)

  // No rarity is suspected, so one of the group's common species explains each away.
  if ending is :record_group(group) {
    group_holds_a_best_fit(guide, conversation, ranks, ending)
    prove every rank in ranks {
      not rules.is_suspect(guide, conversation.answers, ranks, rank)
    }
  }
}

pub proof fn certain_bird_is_recorded(
  guide: Guide,
  conversation: Conversation,
  ranks: [Rank],
  ending: Verdict,
) {
  require rules.lists_every_species(guide, conversation, ranks), rules.is_in_order(ranks)
  require every rank in ranks {
    if rank.is_eliminated {
      rules.mismatches_two_traits(guide, conversation.answers, rank.species)
    }
  }

  require rules.has_grounds(guide, conversation.answers, ranks, ending)
  claim rules.records_a_certain_bird(guide, conversation, ending)

  prove every rank in ranks {
    if guide.species.size <= 1_000_000_000
        and rules.is_beyond_doubt(guide, conversation, rank.species) {
      rules.is_ending_for(guide, conversation.answers, rank.species, rank.is_rare, ending)
    }
  } by {
    spec points = rules.all_points(guide, conversation.answers)
    outweighing_makes_likely(guide, conversation.season, points, rank.species)

    // It's the likeliest species and isn't eliminated, so it leads.
    prove ranks[0].species == rank.species
  }
}

// A repeat takes in all of an earlier answer, so if it's wrong, that one was too.
pub proof fn repeats_share_a_mistake(guide: Guide, said: [Answer]) {
  claim every at in 0..said.size {
    every species: Int {
      if rules.is_repeat(guide, said, at) and rules.mismatches(guide, said[at], species) {
        any before in 0..at {
          rules.is_sure_before(said, before, at) and rules.mismatches(guide, said[before], species)
        }
      }
    }
  }
}
