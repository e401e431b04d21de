// What the code in field.stet is checked against.

part of field

pub spec fn Field.is_for(self, guide: Guide) -> Bool {
  @leader.is_for(guide) and are_ranks_for(guide, @contenders) and are_ranks_for(guide, @close)
}

pub spec fn Field.is_drawn_from(self, ranks: [Rank]) -> Bool {
  (every kept in @contenders {
    any rank in ranks { identical(rank, kept) }
  })
    and every kept in @close {
      any rank in ranks { identical(rank, kept) }
    }
}

pub spec fn holds_close_rivals(
  guide: Guide,
  findings: [Finding],
  ranks: [Rank],
  field: Field,
) -> Bool {
  ranks.size > 0
    and field.is_for(guide)
    and identical(field.leader, ranks[0])
    and identical(field.contenders[0], ranks[0])
    and identical(field.close[0], ranks[0])
    and (every rival in ranks {
      is_far_ahead_spec(guide, findings, ranks[0], rival)
        or any kept in field.contenders { identical(kept, rival) }
    })
    and every rival in ranks {
      rules.has_lead(ranks[0], rival) or any kept in field.close { identical(kept, rival) }
    }
}

pub spec fn Field.rivals_in_spec(self, guide: Guide, trait: Int) -> [Rank] {
  if rules.can_mismatch(guide, @leader.species, trait) { @contenders } else { @close }
}
