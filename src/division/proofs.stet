// Hints for the prover, for those of `divide`'s claims that need them. None of it runs, and it's
// safe to skip.
part of division

// Whether these are the places that `places_of` gives.
spec fn are_places_for(
  places: Map<Int, Place>,
  items: Catalog,
  demand: Demand,
  assignments: Map<Int, Side>,
  placements: Placements,
) -> Bool {
  every id, _ in items {
    places.get(id) == some(
      narrowed(place_of(items, demand, assignments, subject_of(items, id)), placements.get(id))
    )
  }
}

// This serves `sends_just_the_selected_clients`. Nothing contains or uses a client, so only one
// side needs it.
proof fn clients_are_needed_once(
  divided: Division,
  items: Catalog,
  clients: [Int],
  demand: Demand,
  assignments: Map<Int, Side>,
  placements: Placements,
) {
  require catalog.is_well_formed(items) and can_place(items, placements)
  require are_places_for(divided.places, items, demand, assignments, placements)
  require every id, _ in items {
    if not placements.has(id) and every from: Int { not brings(items, from, id) } {
      demand.studio.has(id) == clients.has(id) and demand.collective.has(id) != clients.has(id)
    }
  }

  claim divided.sends_just_the_selected_clients(items, clients)
}

// This serves `moves_what_only_leavers_need`.
proof fn unneeded_records_move(
  divided: Division,
  items: Catalog,
  clients: [Int],
  demand: Demand,
  assignments: Map<Int, Side>,
  placements: Placements,
) {
  require catalog.is_well_formed(items)
    and is_self_sufficient(items, placements, :collective, demand.collective)
  require every id, _ in items { demand.studio.has(id) or demand.collective.has(id) }
  require every id, _ in items {
    demand.collective.has(id) == stayers_need(items, clients, placements, id)
  }

  require are_places_for(divided.places, items, demand, assignments, placements)
  claim divided.moves_what_only_leavers_need(items, clients, placements)

  // If the collective needs a record, it needs the comments on it.
  prove every id, _ in items {
    items.has(subject_of(items, id))
      and (demand.collective.has(id) or not demand.collective.has(subject_of(items, id)))
  }
}

// This serves the four claims that it repeats.
proof fn needs_keep_records_together(
  divided: Division,
  items: Catalog,
  demand: Demand,
  assignments: Map<Int, Side>,
  placements: Placements,
) {
  // This much is known of the records, of the sides' needs, and of how they were divided.
  require catalog.is_well_formed(items) and can_place(items, placements)
  require is_self_sufficient(items, placements, :studio, demand.studio)
  require is_self_sufficient(items, placements, :collective, demand.collective)
  require every id, _ in items { demand.studio.has(id) or demand.collective.has(id) }
  require every id, _ in items {
    (if is_barred(items, placements, id, :studio) { not demand.studio.has(id) })
      and (if is_barred(items, placements, id, :collective) { not demand.collective.has(id) })
  }

  require are_places_for(divided.places, items, demand, assignments, placements)
  require every id, _ in items { divided.contested.has(id) == is_contested(items, demand, id) }
  require divided.lists_the_misplaced(placements)

  claim divided.follows_placements(items, placements)
  claim divided.keeps_comments_with_their_records(items)
  claim divided.keeps_contents(items, placements)
  claim divided.keeps_assets(items, placements)

  // This serves all four. The sides' needs alone decide the place of any record but a comment.
  prove every id, item in items {
    if item.kind != :comment {
      divided.places.get(id) == some(place_of(items, demand, assignments, id))
    }
  }

  // This serves the first three. Nothing is in a comment, so a comment's record isn't one.
  prove every _, item in items {
    if item.parent is some(parent) {
      items.get(parent) is some(holder) and holder.kind != :comment
    }
  }

  // This serves `keeps_assets`. A comment uses nothing, and nothing uses one.
  prove every _, item in items {
    every asset in item.assets {
      item.kind != :comment and items.get(asset) is some(used) and used.kind != :comment
    }
  }
}
