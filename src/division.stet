// Decides which records move to the studio, stay with the collective, or get copied.
import graph
import json { Json }
import sql { Row }
import ./catalog { Catalog, Item }

pub type Side = collective | studio
pub Side is Json
pub Side is Row

// Where a record ends up. Only a contested license and its comments can be undecided.
pub type Place = collective | studio | both | undecided
pub Place is Json
pub Place is Row

pub table Place.includes(self, side: Side) -> Bool {
  :both       | _           => true
  :collective | :collective => true
  :studio     | :studio     => true
  _           | _           => false
}

// Where the sides have said that a record is to go.
pub type Placement = Place where it != :undecided

// Each placed record's, by its id.
pub type Placements = Map<Int, Placement>

// Whether each placed record is there, and isn't a client.
pub fn can_place(items: Catalog, placements: Placements) -> Bool {
  every id, _ in placements { items.get(id) is some(item) and item.kind != :client }
}

pub data Division {
  places: Map<Int, Place>,
  contested: List<Int>,  // The licenses that both sides use and that can't be copied.
  unfit: List<Int>,      // The placed records that can't go where they're placed.
}

pub fn Division.is_on(self, id: Int, side: Side) -> Bool {
  @places.get(id) is some(place) and place.includes(side)
}

// Whether the record is placed with the other side alone.
pub spec fn is_withheld(placements: Placements, id: Int, side: Side) -> Bool {
  placements.get(id) is some(placement) and not placement.includes(side)
}

// Whether its own placement makes `side` need the record. A comment's changes nobody's needs, and
// nor does `both` for a license that can't be copied.
pub spec fn is_given(items: Catalog, placements: Placements, id: Int, side: Side) -> Bool {
  placements.get(id) is some(placement)
    and placement.includes(side)
    and items.get(id) is some(item)
    and item.kind != :comment
    and not (placement == :both and item.kind == :license and item.is_copyable != some(true))
}

// Whether the record's placement keeps `side` from needing it.
pub spec fn is_barred(items: Catalog, placements: Placements, id: Int, side: Side) -> Bool {
  is_withheld(placements, id, side) and items.get(id) is some(item) and item.kind != :comment
}

// Whether `work` has what's placed with `side`, all that's in its records and all that they use,
// apart from what's placed with the other side alone.
pub spec fn is_self_sufficient(
  items: Catalog,
  placements: Placements,
  side: Side,
  work: Set<Int>,
) -> Bool {
  every id, item in items {
    (if is_given(items, placements, id, side) { work.has(id) })
      and (if item.parent is some(parent) and work.has(parent) {
        work.has(id) or is_barred(items, placements, id, side)
      })
      and (if work.has(id) {
        every asset in item.assets { work.has(asset) or is_barred(items, placements, asset, side) }
      })
  }
}

// Whether the studio, with the `clients` who leave, can't do without the record.
pub spec fn leavers_need(items: Catalog, clients: [Int], placements: Placements, id: Int) -> Bool {
  opaque
  every work: Set<Int> {
    if clients.all(client => work.has(client))
        and is_self_sufficient(items, placements, :studio, work) {
      work.has(id)
    }
  }
}

// The same, for all the work that the leavers don't need, including what no client uses.
pub spec fn stayers_need(items: Catalog, clients: [Int], placements: Placements, id: Int) -> Bool {
  opaque
  every work: Set<Int> {
    if has_the_rest(items, clients, placements, work)
        and is_self_sufficient(items, placements, :collective, work) {
      work.has(id)
    }
  }
}

pub spec fn has_the_rest(
  items: Catalog,
  clients: [Int],
  placements: Placements,
  work: Set<Int>,
) -> Bool {
  every id, _ in items { work.has(id) or leavers_need(items, clients, placements, id) }
}

// `clients` are the ones who leave. An assignment only counts while its license is contested.
pub fn divide(
  items: Catalog,
  clients: [Int],
  assignments: Map<Int, Side>,
  placements: Placements,
) -> Division {
  require catalog.is_well_formed(items)
  require clients.all(id => catalog.is_client(items, id))
  require can_place(items, placements)

  // Every record has a place, and only a contested license leaves one undecided.
  claim every id, _ in items { result.places.has(id) }
  claim every id, _ in items {
    if result.places[id] == :undecided {
      result.contested.has(subject_of(items, id)) and not assignments.has(subject_of(items, id))
    }
  }

  // A license that can't be copied never is. If it's contested, it goes where it's assigned.
  claim every id, item in items {
    if item.kind == :license and item.is_copyable == some(false) { result.places[id] != :both }
  }

  claim every id in result.contested {
    items.get(id) is some(item) and item.kind == :license and item.is_copyable != some(true)
  }

  claim every id in result.contested {
    if assignments.get(id) is some(side) {
      result.is_on(id, side)
    } else {
      result.places.get(id) == some(:undecided)
    }
  }

  // The selected clients leave, and the others stay.
  claim every id, item in items {
    if item.kind == :client {
      result.places[id] == if clients.has(id) { Place.studio } else { Place.collective }
    }
  }

  // A placed record goes where it's placed, unless that's unfit. Only two kinds of placement are.
  claim every id: Int {
    result.unfit.has(id)
      == (placements.get(id) is some(placement) and result.places[id] != placement)
  }

  claim every id, placement in placements {
    result.unfit.has(id)
      == if items[id].kind == :comment {
        (placement.includes(:collective) and not result.is_on(subject_of(items, id), :collective))
          or (placement.includes(:studio) and not result.is_on(subject_of(items, id), :studio))
      } else {
        placement == :both and items[id].kind == :license and items[id].is_copyable != some(true)
      }
  }

  // A comment is never parted from the record that it's on.
  claim every side: Side {
    every id, _ in items {
      if result.is_on(id, side) { result.is_on(subject_of(items, id), side) }
    }
  }

  // A side that has a record has all that's in it, and all that it uses but contested licenses.
  // What's placed with the other side alone is an exception to both.
  claim every side: Side {
    every id, item in items {
      if item.parent is some(parent) and result.is_on(parent, side) {
        result.is_on(id, side) or is_withheld(placements, id, side)
      }
    }
  }

  claim every side: Side {
    every id, item in items {
      every asset in item.assets {
        if result.is_on(id, side) {
          result.is_on(asset, side)
            or result.contested.has(asset)
            or is_withheld(placements, asset, side)
        }
      }
    }
  }

  // The studio gets nothing that its clients, and what's placed with it, could do without.
  claim every work: Set<Int> {
    if clients.all(id => work.has(id)) and is_self_sufficient(items, placements, :studio, work) {
      every id, _ in items {
        if not work.has(id) { result.places[id] == :collective }
      }
    }
  }

  // What only the leavers need moves, and a license is only contested if both sides need it.
  claim every id, _ in items {
    if not stayers_need(items, clients, placements, id) { result.places[id] == :studio }
  }

  claim every id, item in items {
    result.contested.has(id)
      == (item.kind == :license
        and item.is_copyable != some(true)
        and leavers_need(items, clients, placements, id)
        and stayers_need(items, clients, placements, id))
  }

  demand = find_demand(items, clients, placements)
  prove every id, item in items {
    every asset in item.assets {
      subject_of(items, id) == id and items.has(asset) and subject_of(items, asset) == asset
    }
  }

  // Nothing is in a comment, and a side that needs a record needs its comments.
  prove every _, item in items {
    if item.parent is some(parent) { items.has(parent) and subject_of(items, parent) == parent }
  }

  prove every id, item in items {
    if item.kind == :comment {
      every side: Side { not is_barred(items, placements, id, side) }
    }
  }

  prove every id, _ in items {
    items.has(subject_of(items, id))
      and (demand.collective.has(id) or not demand.collective.has(subject_of(items, id)))
  }

  // What the sides need puts a record where it's placed, unless it's a comment or that's unfit.
  prove every id, placement in placements {
    if items[id].kind != :comment {
      if placement == :both and items[id].is_exclusive() {
        place_of(items, demand, assignments, id) != :both
      } else {
        place_of(items, demand, assignments, id) == placement
      }
    }
  }

  var places = Map<Int, Place>()
  for id, _ in items {
    invariant every done, _ in items {
      _rest.has(done)
        or places.get(done) == some(
          narrowed(
            place_of(items, demand, assignments, subject_of(items, done)),
            placements.get(done),
          )
        )
    }

    places[id] =
      narrowed(place_of(items, demand, assignments, subject_of(items, id)), placements.get(id))
  }

  prove every id, item in items {
    if item.kind != :comment { places[id] == place_of(items, demand, assignments, id) }
  }

  prove every id, item in items {
    if item.kind == :comment and item.parent is some(parent) {
      items[parent].kind != :comment and places[id] == narrowed(places[parent], placements.get(id))
    }
  }

  prove every id, item in items {
    if item.kind != :comment {
      (if places[id].includes(:studio) { demand.studio.has(id) })
        and (if places[id].includes(:collective) { demand.collective.has(id) })
        and (if demand.studio.has(id) {
          places[id].includes(:studio) or is_contested(items, demand, id)
        })
        and (if demand.collective.has(id) {
          places[id].includes(:collective) or is_contested(items, demand, id)
        })
    }
  }

  prove every side: Side {
    every id, item in items {
      if item.parent is some(parent) and places[parent].includes(side) {
        places[id].includes(side) or is_withheld(placements, id, side)
      }
    }
  }

  contested = items.keys().filter(id => is_contested(items, demand, id))
  unfit =
    items.keys().filter(id => placements.get(id) is some(placement) and places[id] != placement)
  prove every id, placement in placements {
    items.has(id) and unfit.has(id) == (places[id] != placement)
  }

  Division { places, contested, unfit }
}

// A comment can be kept to one side if its subject goes to both. Any other placement that fits has
// had its effect already, on what the sides need.
fn narrowed(place: Place, placement: Placement?) -> Place {
  if place == :both and placement is some(chosen) { chosen } else { place }
}

// A comment follows the record that it's on. Any other record is its own subject.
pub fn subject_of(items: Catalog, id: Int) -> Int {
  if items.get(id) is some(item) and item.kind == :comment and item.parent is some(parent) {
    return parent
  }

  id
}

// The records that each side needs.
data Demand { collective: Set<Int>, studio: Set<Int> }

// The studio needs its clients and what's placed with it, and all that those lead to. The
// collective needs the rest and what's placed with it, and all that those lead to, so what nobody
// uses stays.
fn find_demand(items: Catalog, clients: [Int], placements: Placements) -> Demand {
  proved require clients.all(id => not placements.has(id))
  claim every id in clients { result.studio.has(id) }
  claim every id, _ in items { result.studio.has(id) or result.collective.has(id) }
  claim is_self_sufficient(items, placements, :studio, result.studio)
    and is_self_sufficient(items, placements, :collective, result.collective)
  claim every id, _ in items {
    (if is_barred(items, placements, id, :studio) { not result.studio.has(id) })
      and (if is_barred(items, placements, id, :collective) { not result.collective.has(id) })
  }

  claim every work: Set<Int> {
    if clients.all(id => work.has(id)) and is_self_sufficient(items, placements, :studio, work) {
      every id in result.studio { work.has(id) }
    }
  }

  claim every id, _ in items {
    result.studio.has(id) == leavers_need(items, clients, placements, id)
  }

  claim every id, _ in items {
    result.collective.has(id) == stayers_need(items, clients, placements, id)
  }

  // A record that isn't placed, and that no other brings along, is on one side only.
  claim every id, _ in items {
    if not placements.has(id) and every from: Int { not brings(items, from, id) } {
      result.studio.has(id) == clients.has(id) and result.collective.has(id) != clients.has(id)
    }
  }

  needs = direct_needs(items)
  studio = work_of(:studio, clients, items, placements, needs)
  rest = items.keys().filter(id => not studio.has(id))
  collective = work_of(:collective, rest, items, placements, needs)

  prove every id, _ in items {
    studio.has(id) == leavers_need(items, clients, placements, id)
  }

  prove has_the_rest(items, clients, placements, collective)
  prove every work: Set<Int> {
    if has_the_rest(items, clients, placements, work)
        and is_self_sufficient(items, placements, :collective, work) {
      rest.all(id => work.has(id)) and every id in collective { work.has(id) }
    }
  }

  Demand { collective, studio }
}

// All that `side` needs, if it begins with `starts` and what's placed with it.
fn work_of(
  side: Side,
  starts: [Int],
  items: Catalog,
  placements: Placements,
  needs: Map<Int, List<Int>>,
) -> Set<Int> {
  proved require every from: Int, to: Int { has_edge(needs, from, to) == brings(items, from, to) }
  claim starts.all(id => result.has(id)) and is_self_sufficient(items, placements, side, result)
  claim every id in result {
    starts.has(id)
      or is_given(items, placements, id, side)
      or (not is_barred(items, placements, id, side) and any from: Int { brings(items, from, id) })
  }

  claim every work: Set<Int> {
    if starts.all(id => work.has(id)) and is_self_sufficient(items, placements, side, work) {
      every id in result { work.has(id) }
    }
  }

  placed = placements.keys().filter(id => changes_needs(items[id], placements[id]))
  given = placed.filter(id => placements[id].includes(side))
  barred = Set.of(placed.filter(id => not placements[id].includes(side)))
  prove every id: Int {
    placed.has(id) == (placements.has(id) and changes_needs(items[id], placements[id]))
  }

  prove every id: Int { given.has(id) == is_given(items, placements, id, side) }
  prove every id: Int { barred.has(id) == is_barred(items, placements, id, side) }
  prove every id: Int {
    (given + starts).has(id) == (given.has(id) or starts.has(id))
  }

  prove every work: Set<Int> {
    if is_self_sufficient(items, placements, side, work) {
      is_closed(needs, barred, work) and given.all(id => work.has(id))
    }
  }

  follow(needs, given + starts, barred)
}

// Placing a comment moves nothing else, and an unfit license is treated as if it were unplaced.
fn changes_needs(item: Item, placement: Placement) -> Bool {
  item.kind != :comment and not (item.is_exclusive() and placement == :both)
}

spec fn brings(items: Catalog, from: Int, to: Int) -> Bool {
  (items.get(from) is some(user) and user.assets.has(to))
    or (items.get(to) is some(child) and child.parent == some(from))
}

spec fn has_edge(needs: Map<Int, List<Int>>, from: Int, to: Int) -> Bool {
  needs.get(from) is some(targets) and targets.has(to)
}

spec fn is_closed(needs: Map<Int, List<Int>>, barred: Set<Int>, set: Set<Int>) -> Bool {
  every from: Int, to: Int {
    if set.has(from) and has_edge(needs, from, to) { set.has(to) or barred.has(to) }
  }
}

// For each record, those that are in it and those that it uses.
fn direct_needs(items: Catalog) -> Map<Int, List<Int>> {
  claim every from: Int, to: Int { has_edge(result, from, to) == brings(items, from, to) }

  var needs = Map<Int, List<Int>>()
  for id, item in items {
    invariant every from: Int, to: Int {
      if has_edge(needs, from, to) { brings(items, from, to) }
    }

    invariant every from: Int, to: Int {
      if items.get(from) is some(user) and user.assets.has(to) and not _rest.has(from) {
        has_edge(needs, from, to)
      }
    }

    invariant every from: Int, to: Int {
      if items.get(to) is some(child) and child.parent == some(from) and not _rest.has(to) {
        has_edge(needs, from, to)
      }
    }

    needs.get_or_insert(id, []).extend(item.assets)
    if item.parent is some(parent) { needs.get_or_insert(parent, []).push(id) }
  }

  needs
}

// `starts` and all that they lead to, without entering a record that's `barred`.
fn follow(needs: Map<Int, List<Int>>, starts: [Int], barred: Set<Int>) -> Set<Int> {
  claim starts.all(id => result.has(id)) and is_closed(needs, barred, result)
  claim every id in result {
    starts.has(id) or (not barred.has(id) and any from: Int { has_edge(needs, from, id) })
  }

  claim every other: Set<Int> {
    if starts.all(id => other.has(id)) and is_closed(needs, barred, other) {
      every id in result { other.has(id) }
    }
  }

  graph.reachable(starts, id => (needs.get(id) else []).filter(next => not barred.has(next)))
}

fn is_contested(items: Catalog, demand: Demand, id: Int) -> Bool {
  item = items.get(id) else return false
  item.is_exclusive() and demand.collective.has(id) and demand.studio.has(id)
}

fn place_of(items: Catalog, demand: Demand, assignments: Map<Int, Side>, id: Int) -> Place {
  if not demand.studio.has(id) { return :collective }
  if not demand.collective.has(id) { return :studio }
  if not is_contested(items, demand, id) { return :both }
  match assignments.get(id) {
    some(:collective) => :collective
    some(:studio) => :studio
    none => :undecided
  }
}
