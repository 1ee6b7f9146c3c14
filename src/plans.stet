// A plan says what a proposed split would do to the workspace as it is now.
part plans/fingerprints, plans/rules, plans/proofs

import codec
import json { Json }
import sha256
import sql { Row }
import uuid { Uuid }
import ./access { Role }
import ./catalog { Catalog, Item }
import ./division { Division, Place, Placement, Placements, Side }
import ./kinds { Kind }
import ./names { Name }
import ./roster { Person }
import ./shares { Cut }

// The clients and members who leave. The lead is the member who speaks for the studio.
pub data Terms is Json, Row { studio_name: Name, clients: Set<Int>, members: Set<Uuid>, lead: Uuid }

pub data Proposal {
  id: Uuid,
  terms: Terms,
  assignments: Map<Int, Side>,
  placements: Placements,
  // How often someone who was then to leave has changed a record. It's none until one does, and
  // never 0 (see `Outline`).
  leaver_edits: Int? = none,
}

pub data Seat is Json { id: Uuid, name: Text, role: Role, goes_to: Side }

// What the plan does with one record.
pub data Entry is Json {
  id: Int,
  kind: Kind,
  name: Text?,
  version: Int,  // It goes up with each edit.
  goes_to: Place,
  placed: Placement?,
  // Whether it's placed, or the split moves, copies, alters or has to settle it.
  is_affected: Bool,
}

// A license that the two sides have to settle.
pub data Contest is Json { id: Int, name: Text?, used_by: List<Int>, assigned_to: Side? }

pub data OfRecord { id: Int }
pub data OfMember { id: Uuid }

// A reason that the split can't go ahead. A client or a member may have gone since it was proposed.
pub type Blocker =
  | unassigned_license(OfRecord)
  | unfit_placement(OfRecord)
  | missing_client(OfRecord)
  | missing_member(OfMember)
  | owner_leaves

pub Blocker is Json { tag = :member("reason") }

// What the two sides approve. Its JSON is what's fingerprinted (see plans/fingerprints.stet), and
// isn't sent to anyone. What people read is in views.stet.
//
// Fingerprints are stored with approvals, so changing the name or the order of any field in here
// would end the approvals that stand at an upgrade. A none is left out of the JSON, which is why
// `leaver_edits` is none and not 0, and why an entry's `placed` has no case for "unplaced". A plan
// that has neither is then written just as it was before they were added.
pub data Outline is Json {
  id: Uuid,
  studio_name: Text,
  owner: Uuid,
  lead: Uuid,
  members: List<Seat>,
  records: List<Entry>,
  contested: List<Contest>,
  cuts: List<Cut>,
  blockers: List<Blocker>,
  // A leaver's edit may change nothing above, so this is what gives the plan a new fingerprint.
  leaver_edits: Int?,
}

// The lead speaks for the studio, and the owner for the collective. If they're the same person, the
// plan is blocked.
pub fn Outline.speaks_for(self, account: Uuid) -> Side? {
  if account == @lead { :studio } else if account == @owner { :collective } else { none }
}

pub type Plan {
  pub readonly outline: Outline,
  pub readonly fingerprint: Text,
  pub readonly collective: Catalog,
  pub readonly studio: Catalog,
}
  // Unless it's blocked, the collective keeps its owner.
  claim if @outline.blockers.is_empty() {
    every seat in @outline.members { seat.id != @outline.owner or seat.goes_to == :collective }
  }

// The claims are spelled out in plans/rules.stet.
pub fn make(proposal: Proposal, items: Catalog, people: [Person], owner: Uuid) -> Plan {
  require catalog.is_well_formed(items)
  require division.can_place(items, proposal.placements)

  // These are about what each side gets.
  claim shares.is_self_contained(result.collective) and shares.is_self_contained(result.studio)
  claim result.keeps_contents(items, proposal)
  claim result.keeps_comments_with_their_records(items)
  claim result.sends_just_the_selected_clients(items, proposal)
  claim result.gives_the_studio_nothing_extra(items, proposal)
  claim result.moves_what_only_leavers_need(items, proposal)

  // These are about what the outline says.
  claim result.is_for(proposal, owner)
  claim result.lists_every_member(people, proposal)
  claim result.lists_every_record(items, proposal)
  claim result.marks_the_affected_records(items)
  claim result.contests_just_what_both_need(items, proposal)
  claim result.lists_only_lost_references(items)
  claim result.outline.blockers.is_empty() == result.is_settled(items, proposal, people, owner)
  claim result.fingerprint == fingerprint_of(result.outline)

  // These only hold once it can be carried out.
  spec is_ready = result.outline.blockers.is_empty()
  claim if is_ready { result.loses_no_record(items) }
  claim if is_ready { result.has_each_uncopyable_license_once(items) }
  claim if is_ready { result.follows_placements(proposal) }
  claim if is_ready { result.keeps_assets(items, proposal) }
  claim if is_ready { result.lists_every_lost_reference(items) }

  terms = proposal.terms
  clients = terms.clients.keys().filter(id => catalog.is_client(items, id))
  divided = division.divide(items, clients, proposal.assignments, proposal.placements)
  collective = shares.share_of(items, divided, :collective)
  studio = shares.share_of(items, divided, :studio)
  cuts = known_cuts(items, divided, collective, studio)
  outline = Outline {
    id: proposal.id,
    studio_name: terms.studio_name,
    owner,
    lead: terms.lead,
    members: people.map(person => seat_of(person, terms)),
    records: entries(items, divided, cuts, proposal.placements),
    contested: contests(items, divided, proposal.assignments),
    cuts,
    blockers: terms_blockers(terms, items, people, owner)
      + placement_blockers(divided)
      + license_blockers(divided, proposal.assignments),
    leaver_edits: proposal.leaver_edits,
  }

  plan = Plan { fingerprint: fingerprint_of(outline), outline, collective, studio }

  // These hints are in plans/proofs.stet, which says which claims each serves.
  proof {
    nothing_is_undecided(divided, items, proposal.assignments)
    only_assigned_licenses_are_lost(plan, divided, items, proposal)
    contests_mark_their_records(plan.outline, divided, items, proposal.assignments)
    unfit_placements_are_found(plan, divided, items, proposal.placements)
  }

  plan
}

// Which side loses an unassigned license isn't known yet, so its cuts are left out.
fn known_cuts(
  items: Catalog,
  divided: Division,
  collective: Catalog,
  studio: Catalog,
) -> List<Cut> {
  claim every cut in result {
    shares.is_cut_off(cut, items, if cut.side == :collective { collective } else { studio })
  }

  claim every cut: Cut {
    if shares.is_cut_off(cut, items, if cut.side == :collective { collective } else { studio })
        and divided.places.get(cut.target) != some(:undecided) {
      result.has(cut)
    }
  }

  cuts = shares.cuts(items, collective, :collective) + shares.cuts(items, studio, :studio)
  cuts.filter(cut => divided.places[cut.target] != :undecided)
}

fn seat_of(person: Person, terms: Terms) -> Seat {
  goes_to = if terms.members.has(person.id) { Side.studio } else { Side.collective }
  Seat { id: person.id, name: person.name, role: person.role, goes_to }
}

fn entries(items: Catalog, divided: Division, cuts: [Cut], placements: Placements) -> List<Entry> {
  claim result.map(entry => entry.id) == items.keys()
  claim every entry in result {
    items.get(entry.id) is some(item)
      and is_entry_for(entry, item)
      and divided.places.get(entry.id) == some(entry.goes_to)
      and entry.placed == placements.get(entry.id)
  }

  claim every entry in result {
    entry.is_affected
      == (entry.goes_to != :collective
        or entry.placed is not none
        or cuts.any(cut => cut.record == entry.id)
        or divided.contested.has(division.subject_of(items, entry.id)))
  }

  contested = Set.of(divided.contested)
  altered = Set.of(cuts.map(cut => cut.record))
  items.map((id, item) => Entry {
    id,
    kind: item.kind,
    name: item.name,
    version: item.version,
    goes_to: divided.places[id],
    placed: placements.get(id),
    is_affected: divided.places[id] != :collective
      or placements.has(id)
      or altered.has(id)
      or contested.has(division.subject_of(items, id)),
  })
}

fn contests(items: Catalog, divided: Division, assignments: Map<Int, Side>) -> List<Contest> {
  claim every id: Int {
    result.any(contest => contest.id == id) == divided.contested.has(id)
  }

  var found = Map.of(divided.contested, id => {
    (id, Contest { id, name: items[id].name, used_by: [], assigned_to: assignments.get(id) })
  })

  for id, item in items {
    invariant is_keyed_by_id(found, divided.contested)

    for asset in item.assets {
      if edit found.get(asset) is some(contest) { contest.used_by.push(id) }
    }
  }

  found.values()
}

// There's one for each unfit placement.
fn placement_blockers(divided: Division) -> List<Blocker> {
  claim result.is_empty() == divided.unfit.is_empty()

  divided.unfit.map(id => Blocker.unfit_placement(OfRecord { id }))
}

// There's one for each contested license that has yet to be assigned.
fn license_blockers(divided: Division, assignments: Map<Int, Side>) -> List<Blocker> {
  claim result.is_empty() == divided.contested.all(id => assignments.has(id))

  divided.contested
    .filter(id => not assignments.has(id))
    .map(id => Blocker.unassigned_license(OfRecord { id }))
}

// There's one for each way in which the terms don't fit the workspace.
fn terms_blockers(terms: Terms, items: Catalog, people: [Person], owner: Uuid) -> List<Blocker> {
  claim result.is_empty() == terms_fit(terms, items, people, owner)

  var found = List<Blocker>()
  for id in terms.clients {
    if not catalog.is_client(items, id) { found.push(:missing_client(OfRecord { id })) }
  }

  for id in terms.members {
    if not people.any(person => person.id == id) { found.push(:missing_member(OfMember { id })) }
  }

  if terms.members.has(owner) { found.push(:owner_leaves) }
  found
}
