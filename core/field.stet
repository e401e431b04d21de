// Picks out the species that are still worth asking about.

part specs/field

import /rules
import ./findings { Finding, are_findings_for }
import ./guide { Guide }
import ./ranks { Rank, are_ranks_for }
import ./verdicts {
  group_chance, has_lead, is_far_ahead, is_far_ahead_spec, recording_chance, separators_of,
}

pub data Field {
  leader: Rank,
  // The leader is one of these.
  contenders: List<Rank>,
  // The contenders, less those from which a leading rarity needs no more points, only separating.
  close: List<Rank>,
}

// Returns the likeliest species, and any that the leader isn't far ahead of. Without those, a
// rarity would never be noticed.
pub fn field_of(guide: Guide, findings: [Finding], ranks: [Rank]) -> Field {
  proved require are_findings_for(guide, findings), are_ranks_for(guide, ranks)
  claim result.is_for(guide)
  claim holds_close_rivals(guide, findings, ranks, result)
  claim result.is_drawn_from(ranks)

  leader = ranks[0]
  enough = chance_to_cover(guide, ranks)
  separators = separators_of(guide, findings, leader)
  var contenders: List<Rank> = [leader], close: List<Rank> = [leader], chance_above = leader.share
  for rival in ranks[1..] {
    if chance_above < enough or not is_far_ahead(guide, separators, leader, rival) {
      contenders.push(rival)
    }

    if chance_above < enough or not has_lead(leader, rival) { close.push(rival) }

    chance_above += rival.share
  }

  Field { leader, contenders, close }
}

// Returns the chance that the contenders have to hold between them. If the leader or one of its
// groups falls short of being recorded, then ruling out all the rest mustn't be enough to lift it
// there, or a question about them could have settled the bird.
fn chance_to_cover(guide: Guide, ranks: [Rank]) -> F64 {
  proved require are_ranks_for(guide, ranks)

  leader = ranks[0]
  var chances = guide.species[leader.species].groups.map(group => group_chance(guide, ranks, group))
  chances.push(leader.share)

  var enough = recording_chance
  for chance in chances {
    if chance < recording_chance { enough = max(enough, chance / recording_chance) }
  }

  enough
}

// Returns the contenders that an answer about this trait could bear on. A trait that can't separate
// the leader is only worth putting for its points.
pub fn Field.rivals_in(self, guide: Guide, trait: Int) -> [Rank] {
  proved require @is_for(guide), guide.has_trait(trait)
  claim identical(result, @rivals_in_spec(guide, trait))

  if guide.lists_every_value(@leader.species, trait) { @close } else { @contenders }
}
