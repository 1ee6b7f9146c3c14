// What `divide` claims of each division, and the terms that those claims use. None of it runs.
part of division

// ## Terms

// A license can only be copied if it says so. The database doesn't let one leave that unsaid, but a
// proof can't see that, so the claims cover such a license too. `Item.is_exclusive` is the code's
// own test, which they don't share.
pub spec fn cannot_be_copied(item: Item) -> Bool {
  item.kind == :license and item.is_copyable != some(true)
}

// Whether the record is placed with the other side alone.
pub spec fn is_withheld(placements: Placements, id: Int, side: Side) -> Bool {
  placements.get(id) is some(placement) and not placement.includes(side)
}

// Whether its own placement makes `side` need the record. A comment's changes nobody's needs, and
// nor does `both` for a license that can't be copied.
pub spec fn is_given(items: Catalog, placements: Placements, id: Int, side: Side) -> Bool {
  placements.get(id) is some(placement)
    and placement.includes(side)
    and items.get(id) is some(item)
    and item.kind != :comment
    and not (placement == :both and cannot_be_copied(item))
}

// Whether the record's placement keeps `side` from needing it.
pub spec fn is_barred(items: Catalog, placements: Placements, id: Int, side: Side) -> Bool {
  is_withheld(placements, id, side) and items.get(id) is some(item) and item.kind != :comment
}

// Whether `work` has what's placed with `side`, all that's in its records and all that they use,
// apart from what's placed with the other side alone.
pub spec fn is_self_sufficient(
  items: Catalog,
  placements: Placements,
  side: Side,
  work: Set<Int>,
) -> Bool {
  every id, item in items {
    (if is_given(items, placements, id, side) { work.has(id) })
      and (if item.parent is some(parent) and work.has(parent) {
        work.has(id) or is_barred(items, placements, id, side)
      })
      and (if work.has(id) {
        every asset in item.assets { work.has(asset) or is_barred(items, placements, asset, side) }
      })
  }
}

// Whether the studio, with the `clients` who leave, can't do without the record.
pub spec fn leavers_need(items: Catalog, clients: [Int], placements: Placements, id: Int) -> Bool {
  opaque
  every work: Set<Int> {
    if clients.all(client => work.has(client))
        and is_self_sufficient(items, placements, :studio, work) {
      work.has(id)
    }
  }
}

// The same, for all the work that the leavers don't need, including what no client uses.
pub spec fn stayers_need(items: Catalog, clients: [Int], placements: Placements, id: Int) -> Bool {
  opaque
  every work: Set<Int> {
    if has_the_rest(items, clients, placements, work)
        and is_self_sufficient(items, placements, :collective, work) {
      work.has(id)
    }
  }
}

pub spec fn has_the_rest(
  items: Catalog,
  clients: [Int],
  placements: Placements,
  work: Set<Int>,
) -> Bool {
  every id, _ in items { work.has(id) or leavers_need(items, clients, placements, id) }
}

// ## Rules

// Every record has a place, and only a contested license leaves one undecided.
pub spec fn Division.decides_all_but_contests(
  self,
  items: Catalog,
  assignments: Map<Int, Side>,
) -> Bool {
  (every id, _ in items { @places.has(id) }) and every id, _ in items {
    if @places.get(id) == some(:undecided) {
      @contested.has(subject_of(items, id)) and not assignments.has(subject_of(items, id))
    }
  }
}

// A license that can't be copied never is.
pub spec fn Division.copies_no_uncopyable_license(self, items: Catalog) -> Bool {
  every id, item in items {
    if cannot_be_copied(item) { @places.get(id) != some(:both) }
  }
}

// Only a license that can't be copied is contested, and it goes where it's assigned.
pub spec fn Division.follows_assignments(
  self,
  items: Catalog,
  assignments: Map<Int, Side>,
) -> Bool {
  every id in @contested {
    items.get(id) is some(item)
      and cannot_be_copied(item)
      and if assignments.get(id) is some(side) {
        @is_on(id, side)
      } else {
        @places.get(id) == some(:undecided)
      }
  }
}

// The selected clients leave, and the others stay.
pub spec fn Division.sends_just_the_selected_clients(self, items: Catalog, clients: [Int]) -> Bool {
  every id, item in items {
    if item.kind == :client {
      @places.get(id) == some(if clients.has(id) { Place.studio } else { Place.collective })
    }
  }
}

// A placed record goes where it's placed, unless that's unfit. Only two kinds of placement are.
pub spec fn Division.follows_placements(self, items: Catalog, placements: Placements) -> Bool {
  @lists_the_misplaced(placements) and every id, placement in placements {
    items.get(id) is some(item)
      and @unfit.has(id)
        == if item.kind == :comment {
          (placement.includes(:collective) and not @is_on(subject_of(items, id), :collective))
            or (placement.includes(:studio) and not @is_on(subject_of(items, id), :studio))
        } else {
          placement == :both and cannot_be_copied(item)
        }
  }
}

// Whether `unfit` has just the placed records that go anywhere else.
pub spec fn Division.lists_the_misplaced(self, placements: Placements) -> Bool {
  every id: Int {
    @unfit.has(id) == (placements.get(id) is some(placement) and @places.get(id) != some(placement))
  }
}

// A comment is never parted from the record that it's on.
pub spec fn Division.keeps_comments_with_their_records(self, items: Catalog) -> Bool {
  every side: Side {
    every id, _ in items {
      if @is_on(id, side) { @is_on(subject_of(items, id), side) }
    }
  }
}

// A side that has a record has all that's in it, but for what's placed with the other alone.
pub spec fn Division.keeps_contents(self, items: Catalog, placements: Placements) -> Bool {
  every side: Side {
    every id, item in items {
      if item.parent is some(parent) and @is_on(parent, side) {
        @is_on(id, side) or is_withheld(placements, id, side)
      }
    }
  }
}

// A side that has a record has all that it uses, but for contested licenses and what's placed with
// the other alone.
pub spec fn Division.keeps_assets(self, items: Catalog, placements: Placements) -> Bool {
  every side: Side {
    every id, item in items {
      every asset in item.assets {
        if @is_on(id, side) {
          @is_on(asset, side) or @contested.has(asset) or is_withheld(placements, asset, side)
        }
      }
    }
  }
}

// The studio gets nothing that its clients, and what's placed with it, could do without.
pub spec fn Division.gives_the_studio_nothing_extra(
  self,
  items: Catalog,
  clients: [Int],
  placements: Placements,
) -> Bool {
  every work: Set<Int> {
    if clients.all(id => work.has(id)) and is_self_sufficient(items, placements, :studio, work) {
      every id, _ in items {
        if not work.has(id) { @places.get(id) == some(:collective) }
      }
    }
  }
}

// What only the leavers need is moved, and not copied.
pub spec fn Division.moves_what_only_leavers_need(
  self,
  items: Catalog,
  clients: [Int],
  placements: Placements,
) -> Bool {
  every id, _ in items {
    if not stayers_need(items, clients, placements, id) { @places.get(id) == some(:studio) }
  }
}

// The contested licenses are just those that both sides need and that can't be copied.
pub spec fn Division.contests_just_what_both_need(
  self,
  items: Catalog,
  clients: [Int],
  placements: Placements,
) -> Bool {
  every id, item in items {
    @contested.has(id)
      == (cannot_be_copied(item)
        and leavers_need(items, clients, placements, id)
        and stayers_need(items, clients, placements, id))
  }
}
