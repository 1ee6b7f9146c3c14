// Decides which records move to the studio, stay with the collective, or get copied.
import graph
import json { Json }
import sql { Row }
import ./catalog { Catalog, Item }

pub type Side = collective | studio
pub Side is Json
pub Side is Row

// Where a record ends up. Only a contested license and its comments can be undecided.
pub type Place = collective | studio | both | undecided
pub Place is Json

pub table Place.includes(self, side: Side) -> Bool {
  :both       | _           => true
  :collective | :collective => true
  :studio     | :studio     => true
  _           | _           => false
}

pub data Division {
  places: Map<Int, Place>,
  contested: List<Int>,  // The licenses that both sides use and that can't be copied.
}

// `clients` are the ones who leave. An assignment only counts while its license is contested.
pub fn divide(items: Catalog, clients: [Int], assignments: Map<Int, Side>) -> Division {
  demand = find_demand(items, clients)
  var places = Map<Int, Place>()
  for id, _ in items {
    places[id] = place_of(items, demand, assignments, subject_of(items, id))
  }

  Division { places, contested: items.keys().filter(id => is_contested(items, demand, id)) }
}

// A comment goes wherever the record that it's on goes. Any other record is its own subject.
pub fn subject_of(items: Catalog, id: Int) -> Int {
  if items.get(id) is some(item) and item.kind == :comment and item.parent is some(parent) {
    return parent
  }

  id
}

// The records that each side needs.
data Demand { collective: Set<Int>, studio: Set<Int> }

// The studio needs its clients, and all that they lead to. The collective needs the rest, and all
// that the rest leads to, so what nobody uses stays.
fn find_demand(items: Catalog, clients: [Int]) -> Demand {
  needs = direct_needs(items)
  studio = follow(needs, clients)
  collective = follow(needs, items.keys().filter(id => not studio.has(id)))
  Demand { collective, studio }
}

// For each record, those that are in it and those that it uses.
fn direct_needs(items: Catalog) -> Map<Int, List<Int>> {
  var needs = Map<Int, List<Int>>()
  for id, item in items {
    needs.get_or_insert(id, []).extend(item.assets)
    if item.parent is some(parent) { needs.get_or_insert(parent, []).push(id) }
  }

  needs
}

fn follow(needs: Map<Int, List<Int>>, starts: [Int]) -> Set<Int> {
  graph.reachable(starts, id => needs.get(id) else [])
}

fn is_contested(items: Catalog, demand: Demand, id: Int) -> Bool {
  item = items.get(id) else return false
  item.is_exclusive() and demand.collective.has(id) and demand.studio.has(id)
}

fn place_of(items: Catalog, demand: Demand, assignments: Map<Int, Side>, id: Int) -> Place {
  if not demand.studio.has(id) { return :collective }
  if not demand.collective.has(id) { return :studio }
  if not is_contested(items, demand, id) { return :both }
  match assignments.get(id) {
    some(:collective) => :collective
    some(:studio) => :studio
    none => :undecided
  }
}
