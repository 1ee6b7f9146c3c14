// Decides which records move to the studio, stay with the collective, or get copied.
part division/rules, division/proofs

import graph
import json { Json }
import sql { Row }
import ./catalog { Catalog, Item }

pub type Side = collective | studio
pub Side is Json
pub Side is Row

// Where a record ends up. Only a contested license and its comments can be undecided.
pub type Place = collective | studio | both | undecided
pub Place is Json
pub Place is Row

pub table Place.includes(self, side: Side) -> Bool {
  :both       | _           => true
  :collective | :collective => true
  :studio     | :studio     => true
  _           | _           => false
}

// Where the sides have said that a record is to go.
pub type Placement = Place where it != :undecided

// Each placed record's, by its id.
pub type Placements = Map<Int, Placement>

// Whether each placed record is there, and isn't a client.
pub fn can_place(items: Catalog, placements: Placements) -> Bool {
  every id, _ in placements { items.get(id) is some(item) and item.kind != :client }
}

pub data Division {
  places: Map<Int, Place>,
  contested: List<Int>,  // The licenses that both sides use and that can't be copied.
  unfit: List<Int>,      // The placed records that can't go where they're placed.
}

pub fn Division.is_on(self, id: Int, side: Side) -> Bool {
  @places.get(id) is some(place) and place.includes(side)
}

// `clients` are the ones who leave. An assignment only counts while its license is contested. The
// claims are spelled out in division/rules.stet.
pub fn divide(
  items: Catalog,
  clients: [Int],
  assignments: Map<Int, Side>,
  placements: Placements,
) -> Division {
  require catalog.is_well_formed(items)
  require clients.all(id => catalog.is_client(items, id))
  require can_place(items, placements)
  claim result.decides_all_but_contests(items, assignments)
  claim result.copies_no_uncopyable_license(items)
  claim result.follows_assignments(items, assignments)
  claim result.sends_just_the_selected_clients(items, clients)
  claim result.follows_placements(items, placements)
  claim result.keeps_comments_with_their_records(items)
  claim result.keeps_contents(items, placements)
  claim result.keeps_assets(items, placements)
  claim result.gives_the_studio_nothing_extra(items, clients, placements)
  claim result.moves_what_only_leavers_need(items, clients, placements)
  claim result.contests_just_what_both_need(items, clients, placements)

  demand = find_demand(items, clients, placements)
  places = places_of(items, demand, assignments, placements)
  contested = items.keys().filter(id => is_contested(items, demand, id))
  divided = Division { places, contested, unfit: misplaced(items, places, placements) }

  // These hints are in division/proofs.stet, which says which claims each serves.
  proof {
    clients_are_needed_once(divided, items, clients, demand, assignments, placements)
    unneeded_records_move(divided, items, clients, demand, assignments, placements)
    needs_keep_records_together(divided, items, demand, assignments, placements)
  }

  divided
}

fn places_of(
  items: Catalog,
  demand: Demand,
  assignments: Map<Int, Side>,
  placements: Placements,
) -> Map<Int, Place> {
  claim are_places_for(result, items, demand, assignments, placements)

  var places = Map<Int, Place>()
  for id, _ in items {
    invariant every done, _ in items {
      _rest.has(done)
        or places.get(done) == some(
          narrowed(
            place_of(items, demand, assignments, subject_of(items, done)),
            placements.get(done),
          )
        )
    }

    places[id] =
      narrowed(place_of(items, demand, assignments, subject_of(items, id)), placements.get(id))
  }

  places
}

// The placed records that go anywhere else.
fn misplaced(items: Catalog, places: Map<Int, Place>, placements: Placements) -> List<Int> {
  proved require every id, _ in placements { items.has(id) }
  claim every id: Int {
    result.has(id) == (placements.get(id) is some(placement) and places.get(id) != some(placement))
  }

  items.keys().filter(id => placements.get(id) is some(placement) and places[id] != placement)
}

// A comment can be kept to one side if its subject goes to both. Any other placement that fits has
// had its effect already, on what the sides need.
fn narrowed(place: Place, placement: Placement?) -> Place {
  if place == :both and placement is some(chosen) { chosen } else { place }
}

// A comment follows the record that it's on. Any other record is its own subject.
pub fn subject_of(items: Catalog, id: Int) -> Int {
  if items.get(id) is some(item) and item.kind == :comment and item.parent is some(parent) {
    return parent
  }

  id
}

// The records that each side needs.
data Demand { collective: Set<Int>, studio: Set<Int> }

// The studio needs its clients and what's placed with it, and all that those lead to. The
// collective needs the rest and what's placed with it, and all that those lead to, so what nobody
// uses stays.
fn find_demand(items: Catalog, clients: [Int], placements: Placements) -> Demand {
  proved require clients.all(id => not placements.has(id))
  claim every id in clients { result.studio.has(id) }
  claim every id, _ in items { result.studio.has(id) or result.collective.has(id) }
  claim is_self_sufficient(items, placements, :studio, result.studio)
    and is_self_sufficient(items, placements, :collective, result.collective)
  claim every id, _ in items {
    (if is_barred(items, placements, id, :studio) { not result.studio.has(id) })
      and (if is_barred(items, placements, id, :collective) { not result.collective.has(id) })
  }

  claim every work: Set<Int> {
    if clients.all(id => work.has(id)) and is_self_sufficient(items, placements, :studio, work) {
      every id in result.studio { work.has(id) }
    }
  }

  claim every id, _ in items {
    result.studio.has(id) == leavers_need(items, clients, placements, id)
  }

  claim every id, _ in items {
    result.collective.has(id) == stayers_need(items, clients, placements, id)
  }

  // A record that isn't placed, and that no other brings along, is on one side only.
  claim every id, _ in items {
    if not placements.has(id) and every from: Int { not brings(items, from, id) } {
      result.studio.has(id) == clients.has(id) and result.collective.has(id) != clients.has(id)
    }
  }

  needs = direct_needs(items)
  studio = work_of(:studio, clients, items, placements, needs)
  rest = items.keys().filter(id => not studio.has(id))
  collective = work_of(:collective, rest, items, placements, needs)

  prove every id, _ in items {
    studio.has(id) == leavers_need(items, clients, placements, id)
  }

  prove has_the_rest(items, clients, placements, collective)
  prove every work: Set<Int> {
    if has_the_rest(items, clients, placements, work)
        and is_self_sufficient(items, placements, :collective, work) {
      rest.all(id => work.has(id)) and every id in collective { work.has(id) }
    }
  }

  Demand { collective, studio }
}

// All that `side` needs, if it begins with `starts` and what's placed with it.
fn work_of(
  side: Side,
  starts: [Int],
  items: Catalog,
  placements: Placements,
  needs: Map<Int, List<Int>>,
) -> Set<Int> {
  proved require every from: Int, to: Int { has_edge(needs, from, to) == brings(items, from, to) }
  claim starts.all(id => result.has(id)) and is_self_sufficient(items, placements, side, result)
  claim every id in result {
    starts.has(id)
      or is_given(items, placements, id, side)
      or (not is_barred(items, placements, id, side) and any from: Int { brings(items, from, id) })
  }

  claim every work: Set<Int> {
    if starts.all(id => work.has(id)) and is_self_sufficient(items, placements, side, work) {
      every id in result { work.has(id) }
    }
  }

  placed = placements.keys().filter(id => changes_needs(items[id], placements[id]))
  given = placed.filter(id => placements[id].includes(side))
  barred = Set.of(placed.filter(id => not placements[id].includes(side)))
  prove every id: Int {
    placed.has(id) == (placements.has(id) and changes_needs(items[id], placements[id]))
  }

  prove every id: Int { given.has(id) == is_given(items, placements, id, side) }
  prove every id: Int { barred.has(id) == is_barred(items, placements, id, side) }
  prove every id: Int {
    (given + starts).has(id) == (given.has(id) or starts.has(id))
  }

  prove every work: Set<Int> {
    if is_self_sufficient(items, placements, side, work) {
      is_closed(needs, barred, work) and given.all(id => work.has(id))
    }
  }

  follow(needs, given + starts, barred)
}

// Placing a comment moves nothing else, and an unfit license is treated as if it were unplaced.
fn changes_needs(item: Item, placement: Placement) -> Bool {
  item.kind != :comment and not (item.is_exclusive() and placement == :both)
}

spec fn brings(items: Catalog, from: Int, to: Int) -> Bool {
  (items.get(from) is some(user) and user.assets.has(to))
    or (items.get(to) is some(child) and child.parent == some(from))
}

spec fn has_edge(needs: Map<Int, List<Int>>, from: Int, to: Int) -> Bool {
  needs.get(from) is some(targets) and targets.has(to)
}

spec fn is_closed(needs: Map<Int, List<Int>>, barred: Set<Int>, set: Set<Int>) -> Bool {
  every from: Int, to: Int {
    if set.has(from) and has_edge(needs, from, to) { set.has(to) or barred.has(to) }
  }
}

// For each record, those that are in it and those that it uses.
fn direct_needs(items: Catalog) -> Map<Int, List<Int>> {
  claim every from: Int, to: Int { has_edge(result, from, to) == brings(items, from, to) }

  var needs = Map<Int, List<Int>>()
  for id, item in items {
    invariant every from: Int, to: Int {
      if has_edge(needs, from, to) { brings(items, from, to) }
    }

    invariant every from: Int, to: Int {
      if items.get(from) is some(user) and user.assets.has(to) and not _rest.has(from) {
        has_edge(needs, from, to)
      }
    }

    invariant every from: Int, to: Int {
      if items.get(to) is some(child) and child.parent == some(from) and not _rest.has(to) {
        has_edge(needs, from, to)
      }
    }

    needs.get_or_insert(id, []).extend(item.assets)
    if item.parent is some(parent) { needs.get_or_insert(parent, []).push(id) }
  }

  needs
}

// `starts` and all that they lead to, without entering a record that's `barred`.
fn follow(needs: Map<Int, List<Int>>, starts: [Int], barred: Set<Int>) -> Set<Int> {
  claim starts.all(id => result.has(id)) and is_closed(needs, barred, result)
  claim every id in result {
    starts.has(id) or (not barred.has(id) and any from: Int { has_edge(needs, from, id) })
  }

  claim every other: Set<Int> {
    if starts.all(id => other.has(id)) and is_closed(needs, barred, other) {
      every id in result { other.has(id) }
    }
  }

  graph.reachable(starts, id => (needs.get(id) else []).filter(next => not barred.has(next)))
}

fn is_contested(items: Catalog, demand: Demand, id: Int) -> Bool {
  item = items.get(id) else return false
  item.is_exclusive() and demand.collective.has(id) and demand.studio.has(id)
}

fn place_of(items: Catalog, demand: Demand, assignments: Map<Int, Side>, id: Int) -> Place {
  if not demand.studio.has(id) { return :collective }
  if not demand.collective.has(id) { return :studio }
  if not is_contested(items, demand, id) { return :both }
  match assignments.get(id) {
    some(:collective) => :collective
    some(:studio) => :studio
    none => :undecided
  }
}
