import ./kinds { Kind }

fn numbered(items: [Item]) -> Catalog {
  var all = Catalog()
  for id, item in items { all[id] = item }
  all
}

fn license(is_copyable: Bool) -> Item { Item { kind: :license, is_copyable } }

// Client 0 leaves, with project 2. Client 1 stays, with project 3. The rest are numbered from 4.
fn two_clients(leaving_uses: List<Int>, staying_uses: List<Int>, rest: List<Item>) -> Catalog {
  first: List<Item> = [
    Item { kind: :client },
    Item { kind: :client },
    Item { kind: :project, parent: 0, assets: leaving_uses },
    Item { kind: :project, parent: 1, assets: staying_uses },
  ]

  numbered(first + rest)
}

fn places_of_rest(
  items: Catalog,
  assignments: Map<Int, Side> = Map(),
  placements: Placements = Map(),
) -> List<Place> {
  places = divide(items, [0], assignments, placements).places.values()
  expect places[..4] == [:studio, :collective, :studio, :collective]
  copy places[4..]
}

test "what only the leavers use moves, what both use is copied, and what nobody uses stays" {
  items = two_clients([4, 5], [5, 6], List.filled(4, Item { kind: :template }))
  expect places_of_rest(items) == [:studio, :both, :collective, :collective]
}

test "a file is copied if the other side uses it, and so is what it needs" {
  items = two_clients(
    [],
    [4],
    [
      Item { kind: :file, parent: 2, assets: [5] },
      license(true),
      Item { kind: :comment, parent: 4 },
    ],
  )

  expect places_of_rest(items) == [:both, :both, :both]
}

test "templates that use each other move together" {
  loop_of_two: List<Item> = [
    Item { kind: :template, assets: [5] },
    Item { kind: :template, assets: [4] },
  ]
  expect places_of_rest(two_clients([4], [], loop_of_two)) == [:studio, :studio]
  expect places_of_rest(two_clients([], [], loop_of_two)) == [:collective, :collective]
}

test "a license in a shared template is contested, and its comment follows its assignment" {
  items = two_clients(
    [4],
    [4],
    [Item { kind: :template, assets: [5] }, license(false), Item { kind: :comment, parent: 5 }],
  )

  expect divide(items, [0], Map(), Map()).contested == [5]
  expect places_of_rest(items) == [:both, :undecided, :undecided]
  expect places_of_rest(items, Map.of_pairs([(5, Side.studio)])) == [:both, :studio, :studio]
}

test "an assignment can't take a license from the only side that uses it" {
  items = two_clients([4], [5], [license(false), license(false)])
  assignments = Map.of_pairs([(4, Side.collective), (5, Side.studio)])
  expect places_of_rest(items, assignments) == [:studio, :collective]
}

// ## Placements

fn placing(pairs: List<(Int, Placement)>) -> Placements { Map.of_pairs(pairs) }

// The leavers use file 4, which is in the collective's project, and uses templates 5 and 6. They
// use 6 directly too. Comment 7 is on the file.
fn shared_file() -> Catalog {
  two_clients(
    [4, 6],
    [],
    [
      Item { kind: :file, parent: 3, assets: [5, 6] },
      Item { kind: :template },
      Item { kind: :template },
      Item { kind: :comment, parent: 4 },
    ],
  )
}

test "a side doesn't follow what's placed with the other, but keeps what it needs some other way" {
  items = shared_file()
  expect places_of_rest(items) == [:both, :both, :both, :both]
  expect places_of_rest(items, placements: placing([(4, :collective)]))
    == [:collective, :collective, :both, :collective]
  expect places_of_rest(items, placements: placing([(4, :studio)]))
    == [:studio, :studio, :studio, :studio]
}

test "a placed comment moves nothing else, and is unfit for a side that lacks its record" {
  items = shared_file()
  expect places_of_rest(items, placements: placing([(7, :studio)]))
    == [:both, :both, :both, :studio]

  divided = divide(items, [0], Map(), placing([(4, :collective), (7, each(:studio, :both))]))
  expect divided.places[4] == :collective and divided.places[7] == :collective
  expect divided.unfit == [7]
}

test "placing a template can start a contest, and placing the license ends it" {
  items = two_clients([], [], [Item { kind: :template, assets: [5] }, license(false)])
  assignments = Map.of_pairs([(5, Side.studio)])
  expect places_of_rest(items, Map(), placing([(4, :both)])) == [:both, :undecided]
  expect places_of_rest(items, assignments, placing([(4, :both)])) == [:both, :studio]

  divided = divide(items, [0], assignments, placing([(4, :both), (5, :collective)]))
  expect divided.places[5] == :collective and divided.contested == []
}

test "a license that can't be copied ignores a placement with both, which is unfit" {
  items = two_clients([4, 5], [5], List.filled(3, license(false)))
  placements = placing([(4, :both), (5, :both), (6, :both)])
  expect places_of_rest(items, Map(), placements) == [:studio, :undecided, :collective]
  expect divide(items, [0], Map(), placements).unfit == [4, 5, 6]
}

// ## Against a slow model

type Slot = Int where 0 <= it < 10

data Draft {
  kind: Kind,
  parent: Slot,
  assets: [Slot; 3],
  is_copyable: Bool,
  assigned: Side?,
  placed: Placement?,
}

// Keeps the references that the routes would accept.
fn drafted(drafts: [Draft; 8]) -> Catalog {
  kind_at = [Kind.client, :client] + drafts.map(draft => draft.kind)
  var items = numbered([Item { kind: :client }, Item { kind: :client }])
  for at, draft in drafts {
    id = at + 2
    assets: List<Int> = draft.assets.map(slot => Int(slot))
    items[id] = Item {
      kind: draft.kind,
      parent: if kinds.can_be_in(draft.kind, kind_at[draft.parent]) {
        draft.parent
      } else if draft.kind == :comment {
        0
      } else {
        none
      },
      assets: assets.filter(used => used != id and kinds.can_use(draft.kind, kind_at[used])),
      is_copyable: if draft.kind == :license { draft.is_copyable } else { none },
    }
  }

  // So that both sides have work, each client uses what one of the drafts does.
  for client in 0..2 {
    assets: List<Int> = drafts[client].assets.map(slot => Int(slot))
    items[client].assets = assets.filter(used => kinds.can_use(:client, kind_at[used]))
  }

  items
}

// What a side needs, if it begins with `starts`. `alone` is a placement with just that side.
fn model_work(items: Catalog, placed: Placements, alone: Place, starts: [Int]) -> Set<Int> {
  var work = Set.of(starts)
  for _ in 0..items.size {
    for id, item in items {
      is_needed = if placed.get(id) is some(place) {
        place == alone or place == :both
      } else {
        (item.parent is some(parent) and work.has(parent))
          or work.any(user => items[user].assets.has(id))
      }

      if is_needed { work.add(id) }
    }
  }

  work
}

fn model_place(
  items: Catalog,
  assignments: Map<Int, Side>,
  placements: Placements,
  id: Int,
) -> Place {
  item = items[id]
  if placements.get(id) is some(place) and not model_is_unfit(items, assignments, placements, id) {
    return place
  }

  if item.kind == :comment and item.parent is some(parent) {
    return model_place(items, assignments, placements, parent)
  }

  var placed = copy placements
  placed.retain((other, _) => {
    items[other].kind != :comment and not model_is_unfit(items, assignments, placements, other)
  })

  theirs = model_work(items, placed, :studio, [0])
  ours = model_work(items, placed, :collective, items.keys().filter(other => not theirs.has(other)))
  if not (theirs.has(id) and ours.has(id)) {
    return if theirs.has(id) { :studio } else { :collective }
  }

  if item.is_copyable != some(false) { return :both }
  side = assignments.get(id) else return :undecided
  if side == :studio { :studio } else { :collective }
}

fn model_is_unfit(
  items: Catalog,
  assignments: Map<Int, Side>,
  placements: Placements,
  id: Int,
) -> Bool {
  place = placements.get(id) else return false
  item = items[id]
  if item.kind == :comment and item.parent is some(parent) {
    parent_place = model_place(items, assignments, placements, parent)
    return Side.all.any(side => place.includes(side) and not parent_place.includes(side))
  }

  place == :both and item.is_copyable == some(false)
}

test "the division agrees with a slow model" (drafts: [Draft; 8]) {
  items = drafted(drafts)
  var assignments = Map<Int, Side>(), drafted_placements = Placements()
  for at, draft in drafts {
    if draft.assigned is some(side) { assignments[at + 2] = side }
    if draft.placed is some(place) and draft.kind != :client { drafted_placements[at + 2] = place }
  }

  for placements in [Placements(), drafted_placements] {
    division = divide(items, [0], assignments, placements)
    for id, item in items {
      expect division.places[id] == model_place(items, assignments, placements, id)
      expect division.contested.has(id)
        == (item.kind == :license and model_place(items, Map(), placements, id) == :undecided)
      expect division.unfit.has(id) == model_is_unfit(items, assignments, placements, id)
    }
  }
}
