// What `make` claims of each plan, and the terms that those claims use. None of it runs.
part of plans

// ## Terms

pub spec fn Plan.share(self, side: Side) -> Catalog {
  if side == :collective { @collective } else { @studio }
}

// Whether that side keeps the record, which had that reference and no longer does.
spec fn is_lost(cut: Cut, items: Catalog, plan: Plan) -> Bool {
  plan.share(cut.side).has(cut.record)
    and shares.refers(items, cut.record, cut.relation, cut.target)
    and not shares.refers(plan.share(cut.side), cut.record, cut.relation, cut.target)
}

spec fn keeps_what_it_uses(
  items: Catalog,
  share: Catalog,
  proposal: Proposal,
  other: Side,
) -> Bool {
  every id, item in items {
    every asset in item.assets {
      if share.has(id) and not share.has(asset) {
        is_placed_with_only(proposal, asset, other)
          or (items.get(asset) is some(lost)
            and division.cannot_be_copied(lost)
            and proposal.assignments.get(asset) == some(other))
      }
    }
  }
}

spec fn is_placed_with_only(proposal: Proposal, id: Int, side: Side) -> Bool {
  (proposal.placements.get(id), side) is (some(:collective), :collective) | (some(:studio), :studio)
}

// Whether just the sides that `place` names get the record.
spec fn Plan.sends(self, id: Int, place: Place) -> Bool {
  @collective.has(id) == (place is :collective | :both)
    and @studio.has(id) == (place is :studio | :both)
}

// Whether a placement would part a comment from its record, or copy a license that can't be copied.
spec fn is_unfit(plan: Plan, items: Catalog, id: Int, placement: Placement) -> Bool {
  subject = division.subject_of(items, id)
  items.get(id) is some(item)
    and if item.kind == :comment {
      (placement != :studio and not plan.collective.has(subject))
        or (placement != :collective and not plan.studio.has(subject))
    } else {
      placement == :both and division.cannot_be_copied(item)
    }
}

// Whether the clients and members who leave are all there, and the owner stays.
spec fn terms_fit(terms: Terms, items: Catalog, people: [Person], owner: Uuid) -> Bool {
  (every id in terms.clients { items.get(id) is some(item) and item.kind == :client })
    and (every id in terms.members { people.any(person => person.id == id) })
    and not terms.members.has(owner)
}

spec fn is_entry_for(entry: Entry, item: Item) -> Bool {
  entry.kind == item.kind and entry.name == item.name and entry.version == item.version
}

// A record is affected if it doesn't simply stay, if it's placed, if it loses a reference, or if
// it's a contested license or a comment on one.
spec fn is_affected_by(outline: Outline, entry: Entry, item: Item) -> Bool {
  entry.goes_to != :collective
    or entry.placed is not none
    or outline.cuts.any(cut => cut.record == entry.id)
    or outline.contested.any(contest => {
      contest.id == entry.id or (item.kind == :comment and item.parent == some(contest.id))
    })
}

// The selected clients, without any that has gone.
spec fn leaving_clients(items: Catalog, proposal: Proposal) -> [Int] {
  proposal.terms.clients.keys().filter(id => catalog.is_client(items, id))
}

// ## What each side gets

// A side that has a record has all that's in it, whoever else uses that, unless it's placed with
// the other.
spec fn Plan.keeps_contents(self, items: Catalog, proposal: Proposal) -> Bool {
  every id, item in items {
    if item.parent is some(parent) {
      (if @collective.has(parent) {
        @collective.has(id) or is_placed_with_only(proposal, id, :studio)
      })
        and (if @studio.has(parent) {
          @studio.has(id) or is_placed_with_only(proposal, id, :collective)
        })
    }
  }
}

// No side has a comment without the record that it's on.
spec fn Plan.keeps_comments_with_their_records(self, items: Catalog) -> Bool {
  every side: Side {
    every id, item in items {
      if item.kind == :comment and item.parent is some(parent) and @share(side).has(id) {
        @share(side).has(parent)
      }
    }
  }
}

// The studio gets the selected clients, and the collective gets the others.
spec fn Plan.sends_just_the_selected_clients(self, items: Catalog, proposal: Proposal) -> Bool {
  every id, item in items {
    if item.kind == :client {
      @studio.has(id) == proposal.terms.clients.has(id)
        and @collective.has(id) != proposal.terms.clients.has(id)
    }
  }
}

// The studio gets nothing that its clients' work, and what's placed with it, could do without.
spec fn Plan.gives_the_studio_nothing_extra(self, items: Catalog, proposal: Proposal) -> Bool {
  every work: Set<Int> {
    if (every id in proposal.terms.clients { work.has(id) })
        and division.is_self_sufficient(items, proposal.placements, :studio, work) {
      every id, _ in @studio { work.has(id) }
    }
  }
}

// What only the leavers need is moved, and not copied.
spec fn Plan.moves_what_only_leavers_need(self, items: Catalog, proposal: Proposal) -> Bool {
  every id, _ in items {
    if not division.stayers_need(items, leaving_clients(items, proposal), proposal.placements, id) {
      @studio.has(id) and not @collective.has(id)
    }
  }
}

// ## What the outline says

// It's for this proposal and this owner, so that no other's approvals fit it. It has the count of
// the leavers' edits, so that no approval from before one fits it either.
spec fn Plan.is_for(self, proposal: Proposal, owner: Uuid) -> Bool {
  @outline.id == proposal.id
    and @outline.owner == owner
    and @outline.lead == proposal.terms.lead
    and @outline.studio_name == proposal.terms.studio_name
    and @outline.leaver_edits == proposal.leaver_edits
}

// It lists everyone, and sends just the named members to the studio.
spec fn Plan.lists_every_member(self, people: [Person], proposal: Proposal) -> Bool {
  @outline.members.size == people.size and every at, seat in @outline.members {
    seat.id == people[at].id
      and seat.role == people[at].role
      and (seat.goes_to == :studio) == proposal.terms.members.has(seat.id)
  }
}

// It lists every record, and says truly where it goes and where it's placed.
spec fn Plan.lists_every_record(self, items: Catalog, proposal: Proposal) -> Bool {
  @outline.records.map(entry => entry.id) == items.keys() and every entry in @outline.records {
    @sends(entry.id, entry.goes_to) and entry.placed == proposal.placements.get(entry.id)
  }
}

// It has each record as it is now, and says whether the split affects it.
spec fn Plan.marks_the_affected_records(self, items: Catalog) -> Bool {
  every entry in @outline.records {
    items.get(entry.id) is some(item)
      and is_entry_for(entry, item)
      and entry.is_affected == is_affected_by(@outline, entry, item)
  }
}

// The contested licenses are just those that both sides need and that can't be copied.
spec fn Plan.contests_just_what_both_need(self, items: Catalog, proposal: Proposal) -> Bool {
  leaving = leaving_clients(items, proposal)
  every id, item in items {
    @outline.contested.any(contest => contest.id == id)
      == (division.cannot_be_copied(item)
        and division.leavers_need(items, leaving, proposal.placements, id)
        and division.stayers_need(items, leaving, proposal.placements, id))
  }
}

// Each cut is a reference that its side loses.
spec fn Plan.lists_only_lost_references(self, items: Catalog) -> Bool {
  every cut in @outline.cuts { is_lost(cut, items, self) }
}

// Whether the terms fit, no placement is unfit, and each contested license has been assigned.
spec fn Plan.is_settled(
  self,
  items: Catalog,
  proposal: Proposal,
  people: [Person],
  owner: Uuid,
) -> Bool {
  terms_fit(proposal.terms, items, people, owner)
    and (every id, placement in proposal.placements { not is_unfit(self, items, id, placement) })
    and @outline.contested.all(contest => proposal.assignments.has(contest.id))
}

// ## Once it has no blockers

spec fn Plan.loses_no_record(self, items: Catalog) -> Bool {
  every id, _ in items { @collective.has(id) or @studio.has(id) }
}

// A license that can't be copied is on exactly one side.
spec fn Plan.has_each_uncopyable_license_once(self, items: Catalog) -> Bool {
  every id, item in items {
    if division.cannot_be_copied(item) { @collective.has(id) != @studio.has(id) }
  }
}

// Each placed record is on just the sides that it was placed with.
spec fn Plan.follows_placements(self, proposal: Proposal) -> Bool {
  every id, placement in proposal.placements { @sends(id, placement) }
}

// A side only loses what it uses if that was placed with the other, or is a license that was
// assigned to the other.
spec fn Plan.keeps_assets(self, items: Catalog, proposal: Proposal) -> Bool {
  keeps_what_it_uses(items, @collective, proposal, :studio)
    and keeps_what_it_uses(items, @studio, proposal, :collective)
}

// Every reference that a side loses is among the cuts.
spec fn Plan.lists_every_lost_reference(self, items: Catalog) -> Bool {
  every cut: Cut {
    if is_lost(cut, items, self) { @outline.cuts.has(cut) }
  }
}
