import ./kinds { Kind }

fn numbered(items: [Item]) -> Catalog {
  var all = Catalog()
  for id, item in items { all[id] = item }
  all
}

fn license(is_copyable: Bool) -> Item { Item { kind: :license, is_copyable } }

// Client 0 leaves, with project 2. Client 1 stays, with project 3. The rest are numbered from 4.
fn two_clients(leaving_uses: List<Int>, staying_uses: List<Int>, rest: List<Item>) -> Catalog {
  first: List<Item> = [
    Item { kind: :client },
    Item { kind: :client },
    Item { kind: :project, parent: 0, assets: leaving_uses },
    Item { kind: :project, parent: 1, assets: staying_uses },
  ]

  numbered(first + rest)
}

fn places_of_rest(items: Catalog, assignments: Map<Int, Side> = Map()) -> List<Place> {
  places = divide(items, [0], assignments).places.values()
  expect places[..4] == [:studio, :collective, :studio, :collective]
  copy places[4..]
}

test "what only the leavers use moves, what both use is copied, and what nobody uses stays" {
  items = two_clients([4, 5], [5, 6], List.filled(4, Item { kind: :template }))
  expect places_of_rest(items) == [:studio, :both, :collective, :collective]
}

test "a file is copied if the other side uses it, and so is what it needs" {
  items = two_clients(
    [],
    [4],
    [
      Item { kind: :file, parent: 2, assets: [5] },
      license(true),
      Item { kind: :comment, parent: 4 },
    ],
  )

  expect places_of_rest(items) == [:both, :both, :both]
}

test "templates that use each other move together" {
  loop_of_two: List<Item> = [
    Item { kind: :template, assets: [5] },
    Item { kind: :template, assets: [4] },
  ]
  expect places_of_rest(two_clients([4], [], loop_of_two)) == [:studio, :studio]
  expect places_of_rest(two_clients([], [], loop_of_two)) == [:collective, :collective]
}

test "a license in a shared template is contested, and its comment follows its assignment" {
  items = two_clients(
    [4],
    [4],
    [Item { kind: :template, assets: [5] }, license(false), Item { kind: :comment, parent: 5 }],
  )

  expect divide(items, [0], Map()).contested == [5]
  expect places_of_rest(items) == [:both, :undecided, :undecided]
  expect places_of_rest(items, Map.of_pairs([(5, Side.studio)])) == [:both, :studio, :studio]
}

test "an assignment can't take a license from the only side that uses it" {
  items = two_clients([4], [5], [license(false), license(false)])
  assignments = Map.of_pairs([(4, Side.collective), (5, Side.studio)])
  expect places_of_rest(items, assignments) == [:studio, :collective]
}

// ## Against a slow model

type Slot = Int where 0 <= it < 10
data Draft { kind: Kind, parent: Slot, assets: [Slot; 3], is_copyable: Bool, assigned: Side? }

// Keeps the references that the routes would accept.
fn drafted(drafts: [Draft; 8]) -> Catalog {
  kind_at = [Kind.client, :client] + drafts.map(draft => draft.kind)
  var items = numbered([Item { kind: :client }, Item { kind: :client }])
  for at, draft in drafts {
    id = at + 2
    assets: List<Int> = draft.assets.map(slot => Int(slot))
    items[id] = Item {
      kind: draft.kind,
      parent: if kinds.can_be_in(draft.kind, kind_at[draft.parent]) {
        draft.parent
      } else if draft.kind == :comment {
        0
      } else {
        none
      },
      assets: assets.filter(used => used != id and kinds.can_use(draft.kind, kind_at[used])),
      is_copyable: if draft.kind == :license { draft.is_copyable } else { none },
    }
  }

  // So that both sides have work, each client uses what one of the drafts does.
  for client in 0..2 {
    assets: List<Int> = drafts[client].assets.map(slot => Int(slot))
    items[client].assets = assets.filter(used => kinds.can_use(:client, kind_at[used]))
  }

  items
}

fn model_work(items: Catalog, starts: [Int]) -> Set<Int> {
  var work = Set.of(starts)
  for _ in 0..items.size {
    for id, item in items {
      if item.parent is some(parent) and work.has(parent) { work.add(id) }
      if work.has(id) { work.extend(item.assets) }
    }
  }

  work
}

fn model_place(items: Catalog, assignments: Map<Int, Side>, id: Int) -> Place {
  item = items[id]
  if item.kind == :comment and item.parent is some(parent) {
    return model_place(items, assignments, parent)
  }

  theirs = model_work(items, [0])
  ours = model_work(items, items.keys().filter(other => not theirs.has(other)))
  if not (theirs.has(id) and ours.has(id)) {
    return if theirs.has(id) { :studio } else { :collective }
  }

  if item.is_copyable != some(false) { return :both }
  side = assignments.get(id) else return :undecided
  if side == :studio { :studio } else { :collective }
}

test "the division agrees with a slow model" (drafts: [Draft; 8]) {
  items = drafted(drafts)
  var assignments = Map<Int, Side>()
  for at, draft in drafts {
    if draft.assigned is some(side) { assignments[at + 2] = side }
  }

  division = divide(items, [0], assignments)
  for id, item in items {
    expect division.places[id] == model_place(items, assignments, id)
    expect division.contested.has(id)
      == (item.kind == :license and model_place(items, Map(), id) == :undecided)
  }
}
