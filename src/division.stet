// Decides which records move to the studio, stay with the collective, or get copied.
import graph
import json { Json }
import sql { Row }
import ./catalog { Catalog, Item }

pub type Side = collective | studio
pub Side is Json
pub Side is Row

// Where a record ends up. Only a contested license and its comments can be undecided.
pub type Place = collective | studio | both | undecided
pub Place is Json

pub table Place.includes(self, side: Side) -> Bool {
  :both       | _           => true
  :collective | :collective => true
  :studio     | :studio     => true
  _           | _           => false
}

pub data Division {
  places: Map<Int, Place>,
  contested: List<Int>,  // The licenses that both sides use and that can't be copied.
}

pub fn Division.is_on(self, id: Int, side: Side) -> Bool {
  @places.get(id) is some(place) and place.includes(side)
}

// Whether `work` has all that's in its records, and all that they use.
pub spec fn is_self_sufficient(items: Catalog, work: Set<Int>) -> Bool {
  every id, item in items {
    (if item.parent is some(parent) and work.has(parent) { work.has(id) })
      and (if work.has(id) {
        every asset in item.assets { work.has(asset) }
      })
  }
}

// Whether the work of the `clients` who leave can't do without the record.
pub spec fn leavers_need(items: Catalog, clients: [Int], id: Int) -> Bool {
  opaque
  every work: Set<Int> {
    if clients.all(client => work.has(client)) and is_self_sufficient(items, work) { work.has(id) }
  }
}

// The same, for all the work that the leavers don't need, including what no client uses.
pub spec fn stayers_need(items: Catalog, clients: [Int], id: Int) -> Bool {
  opaque
  every work: Set<Int> {
    if has_the_rest(items, clients, work) and is_self_sufficient(items, work) { work.has(id) }
  }
}

pub spec fn has_the_rest(items: Catalog, clients: [Int], work: Set<Int>) -> Bool {
  every id, _ in items { work.has(id) or leavers_need(items, clients, id) }
}

// `clients` are the ones who leave. An assignment only counts while its license is contested.
pub fn divide(items: Catalog, clients: [Int], assignments: Map<Int, Side>) -> Division {
  require catalog.is_well_formed(items)
  require clients.all(id => catalog.is_client(items, id))

  // Every record has a place, and only a contested license leaves one undecided.
  claim every id, _ in items { result.places.has(id) }
  claim every id, _ in items {
    if result.places[id] == :undecided {
      result.contested.has(subject_of(items, id)) and not assignments.has(subject_of(items, id))
    }
  }

  // A license that can't be copied never is. If it's contested, it goes where it's assigned.
  claim every id, item in items {
    if item.kind == :license and item.is_copyable == some(false) { result.places[id] != :both }
  }

  claim every id in result.contested {
    items.get(id) is some(item) and item.kind == :license and item.is_copyable != some(true)
  }

  claim every id in result.contested {
    if assignments.get(id) is some(side) {
      result.is_on(id, side)
    } else {
      result.places.get(id) == some(:undecided)
    }
  }

  // The selected clients leave, and the others stay.
  claim every id, item in items {
    if item.kind == :client {
      result.places[id] == if clients.has(id) { Place.studio } else { Place.collective }
    }
  }

  // A side that has a record has all that's in it, and all that it uses but contested licenses.
  claim every side: Side {
    every id, item in items {
      if item.parent is some(parent) and result.is_on(parent, side) { result.is_on(id, side) }
    }
  }

  claim every side: Side {
    every id, item in items {
      every asset in item.assets {
        if result.is_on(id, side) { result.is_on(asset, side) or result.contested.has(asset) }
      }
    }
  }

  // The studio gets nothing that its clients' work could do without.
  claim every work: Set<Int> {
    if clients.all(id => work.has(id)) and is_self_sufficient(items, work) {
      every id, _ in items {
        if not work.has(id) { result.places[id] == :collective }
      }
    }
  }

  // What only the leavers need moves, and a license is only contested if both sides need it.
  claim every id, _ in items {
    if not stayers_need(items, clients, id) { result.places[id] == :studio }
  }

  claim every id, item in items {
    result.contested.has(id)
      == (item.kind == :license
        and item.is_copyable != some(true)
        and leavers_need(items, clients, id)
        and stayers_need(items, clients, id))
  }

  demand = find_demand(items, clients)
  prove every id, item in items {
    every asset in item.assets {
      subject_of(items, id) == id and items.has(asset) and subject_of(items, asset) == asset
    }
  }

  // Nothing is in a comment, and a side that needs a record needs its comments.
  prove every _, item in items {
    if item.parent is some(parent) { items.has(parent) and subject_of(items, parent) == parent }
  }

  prove every id, _ in items {
    items.has(subject_of(items, id))
      and (demand.collective.has(id) or not demand.collective.has(subject_of(items, id)))
  }

  var places = Map<Int, Place>()
  for id, _ in items {
    invariant every done, _ in items {
      _rest.has(done)
        or places.get(done) == some(place_of(items, demand, assignments, subject_of(items, done)))
    }

    places[id] = place_of(items, demand, assignments, subject_of(items, id))
  }

  Division { places, contested: items.keys().filter(id => is_contested(items, demand, id)) }
}

// A comment goes wherever the record that it's on goes. Any other record is its own subject.
pub fn subject_of(items: Catalog, id: Int) -> Int {
  if items.get(id) is some(item) and item.kind == :comment and item.parent is some(parent) {
    return parent
  }

  id
}

// The records that each side needs.
data Demand { collective: Set<Int>, studio: Set<Int> }

// The studio needs its clients, and all that they lead to. The collective needs the rest, and all
// that the rest leads to, so what nobody uses stays.
fn find_demand(items: Catalog, clients: [Int]) -> Demand {
  claim every id in clients { result.studio.has(id) }
  claim every id, _ in items { result.studio.has(id) or result.collective.has(id) }
  claim is_self_sufficient(items, result.studio) and is_self_sufficient(items, result.collective)
  claim every work: Set<Int> {
    if clients.all(id => work.has(id)) and is_self_sufficient(items, work) {
      every id in result.studio { work.has(id) }
    }
  }

  claim every id, _ in items { result.studio.has(id) == leavers_need(items, clients, id) }
  claim every id, _ in items {
    result.collective.has(id) == stayers_need(items, clients, id)
  }

  // A record that no other brings along is on one side only.
  claim every id, _ in items {
    if every from: Int { not brings(items, from, id) } {
      result.studio.has(id) == clients.has(id) and result.collective.has(id) != clients.has(id)
    }
  }

  needs = direct_needs(items)
  studio = follow(needs, clients)
  rest = items.keys().filter(id => not studio.has(id))
  collective = follow(needs, rest)
  prove every work: Set<Int> {
    if is_self_sufficient(items, work) { is_closed(needs, work) }
  }

  prove every id, _ in items { studio.has(id) == leavers_need(items, clients, id) }
  prove has_the_rest(items, clients, collective)
  prove every work: Set<Int> {
    if has_the_rest(items, clients, work) and is_self_sufficient(items, work) {
      rest.all(id => work.has(id)) and every id in collective { work.has(id) }
    }
  }

  Demand { collective, studio }
}

spec fn brings(items: Catalog, from: Int, to: Int) -> Bool {
  (items.get(from) is some(user) and user.assets.has(to))
    or (items.get(to) is some(child) and child.parent == some(from))
}

spec fn has_edge(needs: Map<Int, List<Int>>, from: Int, to: Int) -> Bool {
  needs.get(from) is some(targets) and targets.has(to)
}

spec fn is_closed(needs: Map<Int, List<Int>>, set: Set<Int>) -> Bool {
  every from: Int, to: Int {
    if set.has(from) and has_edge(needs, from, to) { set.has(to) }
  }
}

// For each record, those that are in it and those that it uses.
fn direct_needs(items: Catalog) -> Map<Int, List<Int>> {
  claim every from: Int, to: Int { has_edge(result, from, to) == brings(items, from, to) }

  var needs = Map<Int, List<Int>>()
  for id, item in items {
    invariant every from: Int, to: Int {
      if has_edge(needs, from, to) { brings(items, from, to) }
    }

    invariant every from: Int, to: Int {
      if items.get(from) is some(user) and user.assets.has(to) and not _rest.has(from) {
        has_edge(needs, from, to)
      }
    }

    invariant every from: Int, to: Int {
      if items.get(to) is some(child) and child.parent == some(from) and not _rest.has(to) {
        has_edge(needs, from, to)
      }
    }

    needs.get_or_insert(id, []).extend(item.assets)
    if item.parent is some(parent) { needs.get_or_insert(parent, []).push(id) }
  }

  needs
}

fn follow(needs: Map<Int, List<Int>>, starts: [Int]) -> Set<Int> {
  claim starts.all(id => result.has(id)) and is_closed(needs, result)
  claim every id in result {
    starts.has(id) or any from: Int { has_edge(needs, from, id) }
  }

  claim every other: Set<Int> {
    if starts.all(id => other.has(id)) and is_closed(needs, other) {
      every id in result { other.has(id) }
    }
  }

  graph.reachable(starts, id => needs.get(id) else [])
}

fn is_contested(items: Catalog, demand: Demand, id: Int) -> Bool {
  item = items.get(id) else return false
  item.is_exclusive() and demand.collective.has(id) and demand.studio.has(id)
}

fn place_of(items: Catalog, demand: Demand, assignments: Map<Int, Side>, id: Int) -> Place {
  if not demand.studio.has(id) { return :collective }
  if not demand.collective.has(id) { return :studio }
  if not is_contested(items, demand, id) { return :both }
  match assignments.get(id) {
    some(:collective) => :collective
    some(:studio) => :studio
    none => :undecided
  }
}
