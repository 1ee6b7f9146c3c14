const ann = Person { id: Uuid { high: 0, low: 1 }, name: "ann", role: :admin }
const bo = Person { id: Uuid { high: 0, low: 2 }, name: "bo", role: :member }

// Bo leaves with client 1. Both clients use license 3.
fn two_clients() -> Catalog {
  Map.of_pairs([
    (1, Item { kind: :client, assets: [3] }),
    (2, Item { kind: :client, assets: [3] }),
    (3, Item { kind: :license, name: "Font", is_copyable: false }),
  ])
}

fn bo_leaves(license_goes_to: Side?) -> Proposal {
  var assignments = Map<Int, Side>()
  if license_goes_to is some(side) { assignments[3] = side }
  terms = Terms {
    studio_name: "Bo & Co",
    clients: Set.of([1]),
    members: Set.of([bo.id]),
    lead: bo.id,
  }

  Proposal { id: uuid.nil, terms, assignments, placements: Map() }
}

test "a contested license is listed, and blocks the plan until it's assigned" {
  open = make(bo_leaves(none), two_clients(), [ann, bo], ann.id).outline
  expect open.members.map(seat => seat.goes_to) == [:collective, :studio]
  expect open.records.map(entry => entry.goes_to) == [:studio, :collective, :undecided]
  expect open.contested == [Contest { id: 3, name: "Font", used_by: [1, 2], assigned_to: none }]
  expect open.blockers == [:unassigned_license(OfRecord { id: 3 })] and open.cuts == []

  settled = make(bo_leaves(:studio), two_clients(), [ann, bo], ann.id).outline
  expect settled.blockers == [] and settled.contested[0].assigned_to == :studio
  expect settled.cuts == [Cut { side: :collective, record: 2, relation: :asset, target: 3 }]
}

test "a plan is blocked if a client or a member has gone, or the owner would leave" {
  var items = two_clients()
  _ = items.swap_remove(1)
  expect make(bo_leaves(none), items, [ann, bo], ann.id).outline.blockers
    == [:missing_client(OfRecord { id: 1 })]
  expect make(bo_leaves(:studio), two_clients(), [ann], ann.id).outline.blockers
    == [:missing_member(OfMember { id: bo.id })]

  admins = [ann, Person { ..bo, role: :admin }]
  expect make(bo_leaves(:studio), two_clients(), admins, bo.id).outline.blockers == [:owner_leaves]
}

fn plan_placing(id: Int, placement: Placement) -> Plan {
  var proposal = bo_leaves(none), items = two_clients()
  proposal.placements[id] = placement
  items[4] = Item { kind: :comment, parent: 3 }
  items[5] = Item { kind: :template }
  make(proposal, items, [ann, bo], ann.id)
}

test "a license that's placed with one side isn't contested, and the other side's use is cut" {
  outline = plan_placing(3, :collective).outline
  expect outline.contested == [] and outline.blockers == []
  expect outline.cuts == [Cut { side: :studio, record: 1, relation: :asset, target: 3 }]
  expect outline.records.map(entry => entry.placed) == [none, none, :collective, none, none]
  expect outline.records.map(entry => entry.is_affected) == [true, false, true, false, false]
}

test "a comment on an undecided license can't be placed anywhere, nor the license with both" {
  (id, placement) = each((3, Place.both), (4, Place.collective), (4, Place.studio), (4, Place.both))
  outline = plan_placing(id, placement).outline
  expect outline.blockers
    == [:unfit_placement(OfRecord { id }), :unassigned_license(OfRecord { id: 3 })]
  expect outline.records[id - 1].goes_to == :undecided
    and outline.records[id - 1].placed == placement
}
