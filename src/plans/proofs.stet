// Hints for the prover, for those of `make`'s claims that need them. None of it runs, and it's safe
// to skip.
part of plans

// Whether each side has just the records that the division sends it.
spec fn has_shares_of(plan: Plan, divided: Division, items: Catalog) -> Bool {
  every id: Int {
    plan.collective.has(id) == (items.has(id) and divided.is_on(id, :collective))
      and plan.studio.has(id) == (items.has(id) and divided.is_on(id, :studio))
  }
}

// This serves each claim about a plan that has no blockers. Once the contests are assigned, no
// record is undecided, so no cut was left out for that.
proof fn nothing_is_undecided(divided: Division, items: Catalog, assignments: Map<Int, Side>) {
  require catalog.is_well_formed(items) and divided.decides_all_but_contests(items, assignments)

  spec is_assigned = divided.contested.all(id => assignments.has(id))
  claim if is_assigned {
    every id, _ in items {
      divided.places.get(id) is some(place) and place != :undecided
    }
  }

  claim if is_assigned {
    every cut: Cut {
      if shares.refers(items, cut.record, cut.relation, cut.target) {
        items.has(cut.target) and divided.places.get(cut.target) != some(:undecided)
      }
    }
  }
}

// This serves `keeps_assets`.
proof fn only_assigned_licenses_are_lost(
  plan: Plan,
  divided: Division,
  items: Catalog,
  proposal: Proposal,
) {
  require catalog.is_well_formed(items) and has_shares_of(plan, divided, items)
  require divided.keeps_assets(items, proposal.placements)
  require divided.follows_assignments(items, proposal.assignments)
  claim if divided.contested.all(id => proposal.assignments.has(id)) {
    plan.keeps_assets(items, proposal)
  }

  prove every _, item in items {
    every asset in item.assets { items.has(asset) }
  }
}

// This serves `marks_the_affected_records` and `is_settled`, which speak of the outline's contests,
// where the code uses the division's.
proof fn contests_mark_their_records(
  outline: Outline,
  divided: Division,
  items: Catalog,
  assignments: Map<Int, Side>,
) {
  require divided.follows_assignments(items, assignments)
  require every id: Int {
    outline.contested.any(contest => contest.id == id) == divided.contested.has(id)
  }

  claim every id in divided.contested { division.subject_of(items, id) == id }
  claim every id in divided.contested { outline.contested.any(contest => contest.id == id) }
  claim every contest in outline.contested { divided.contested.has(contest.id) }
}

// This serves `is_settled`. The division lists an unfit placement just if the plan has one.
proof fn unfit_placements_are_found(
  plan: Plan,
  divided: Division,
  items: Catalog,
  placements: Placements,
) {
  require catalog.is_well_formed(items) and divided.follows_placements(items, placements)
  require has_shares_of(plan, divided, items)
  claim divided.unfit.is_empty()
    == every id, placement in placements { not is_unfit(plan, items, id, placement) }

  prove every id, placement in placements {
    divided.unfit.has(id) == is_unfit(plan, items, id, placement)
  }

  prove every id in divided.unfit { placements.has(id) }
}

// This is the invariant of the loop in `contests`.
spec fn is_keyed_by_id(found: Map<Int, Contest>, ids: [Int]) -> Bool {
  (every id in ids { found.has(id) })
    and every id, contest in found { contest.id == id and ids.has(id) }
}
