// A plan says what a proposed split would do to the workspace as it is now.
part fingerprints

import codec
import json { Json }
import sha256
import sql { Row }
import uuid { Uuid }
import ./access { Role }
import ./catalog { Catalog, Item }
import ./division { Division, Place, Placement, Placements, Side }
import ./kinds { Kind }
import ./names { Name }
import ./roster { Person }
import ./shares { Cut }

// The clients and members who leave. The lead is the member who speaks for the studio.
pub data Terms is Json, Row { studio_name: Name, clients: Set<Int>, members: Set<Uuid>, lead: Uuid }

pub data Proposal {
  id: Uuid,
  terms: Terms,
  assignments: Map<Int, Side>,
  placements: Placements,
  // How often someone who was then to leave has changed a record. It's none until one does, and
  // never 0 (see `Outline`).
  leaver_edits: Int? = none,
}

pub data Seat is Json { id: Uuid, name: Text, role: Role, goes_to: Side }

// What the plan does with one record.
pub data Entry is Json {
  id: Int,
  kind: Kind,
  name: Text?,
  version: Int,  // It goes up with each edit.
  goes_to: Place,
  placed: Placement?,
  // Whether it's placed, or the split moves, copies, alters or has to settle it.
  is_affected: Bool,
}

// A license that the two sides have to settle.
pub data Contest is Json { id: Int, name: Text?, used_by: List<Int>, assigned_to: Side? }

pub data OfRecord { id: Int }
pub data OfMember { id: Uuid }

// A reason that the split can't go ahead. A client or a member may have gone since it was proposed.
pub type Blocker =
  | unassigned_license(OfRecord)
  | unfit_placement(OfRecord)
  | missing_client(OfRecord)
  | missing_member(OfMember)
  | owner_leaves

pub Blocker is Json { tag = :member("reason") }

// What the two sides approve. Its JSON is what's fingerprinted (see `relevant_text`), and isn't
// sent to anyone. What people read is in views.stet.
//
// Fingerprints are stored with approvals, so changing the name or the order of any field in here
// would end the approvals that stand at an upgrade. A none is left out of the JSON, which is why
// `leaver_edits` is none and not 0, and why an entry's `placed` has no case for "unplaced". A plan
// that has neither is then written just as it was before they were added.
pub data Outline is Json {
  id: Uuid,
  studio_name: Text,
  owner: Uuid,
  lead: Uuid,
  members: List<Seat>,
  records: List<Entry>,
  contested: List<Contest>,
  cuts: List<Cut>,
  blockers: List<Blocker>,
  // A leaver's edit may change nothing above, so this is what gives the plan a new fingerprint.
  leaver_edits: Int?,
}

// The lead speaks for the studio, and the owner for the collective. If they're the same person, the
// plan is blocked.
pub fn Outline.speaks_for(self, account: Uuid) -> Side? {
  if account == @lead { :studio } else if account == @owner { :collective } else { none }
}

pub type Plan {
  pub readonly outline: Outline,
  pub readonly fingerprint: Text,
  pub readonly collective: Catalog,
  pub readonly studio: Catalog,
}
  // Unless it's blocked, the collective keeps its owner.
  claim if @outline.blockers.is_empty() {
    every seat in @outline.members { seat.id != @outline.owner or seat.goes_to == :collective }
  }

pub spec fn Plan.share(self, side: Side) -> Catalog {
  if side == :collective { @collective } else { @studio }
}

// Whether that side keeps the record, which had that reference and no longer does.
spec fn is_lost(cut: Cut, items: Catalog, plan: Plan) -> Bool {
  plan.share(cut.side).has(cut.record)
    and shares.refers(items, cut.record, cut.relation, cut.target)
    and not shares.refers(plan.share(cut.side), cut.record, cut.relation, cut.target)
}

spec fn keeps_what_it_uses(
  items: Catalog,
  share: Catalog,
  proposal: Proposal,
  other: Side,
) -> Bool {
  every id, item in items {
    every asset in item.assets {
      if share.has(id) and not share.has(asset) {
        is_placed_with_only(proposal, asset, other)
          or (items.get(asset) is some(lost)
            and lost.kind == :license
            and lost.is_copyable != some(true)
            and proposal.assignments.get(asset) == some(other))
      }
    }
  }
}

spec fn is_placed_with_only(proposal: Proposal, id: Int, side: Side) -> Bool {
  (proposal.placements.get(id), side) is (some(:collective), :collective) | (some(:studio), :studio)
}

// Whether just the sides that `place` names get the record.
spec fn Plan.sends(self, id: Int, place: Place) -> Bool {
  @collective.has(id) == (place is :collective | :both)
    and @studio.has(id) == (place is :studio | :both)
}

// Whether a placement would part a comment from its record, or copy a license that can't be copied.
spec fn is_unfit(plan: Plan, items: Catalog, id: Int, placement: Placement) -> Bool {
  subject = division.subject_of(items, id)
  items.get(id) is some(item)
    and if item.kind == :comment {
      (placement != :studio and not plan.collective.has(subject))
        or (placement != :collective and not plan.studio.has(subject))
    } else {
      placement == :both and item.kind == :license and item.is_copyable != some(true)
    }
}

// Whether the clients and members who leave are all there, and the owner stays.
spec fn terms_fit(terms: Terms, items: Catalog, people: [Person], owner: Uuid) -> Bool {
  (every id in terms.clients { items.get(id) is some(item) and item.kind == :client })
    and (every id in terms.members { people.any(person => person.id == id) })
    and not terms.members.has(owner)
}

spec fn is_entry_for(entry: Entry, item: Item) -> Bool {
  entry.kind == item.kind and entry.name == item.name and entry.version == item.version
}

// A record is affected if it doesn't simply stay, if it's placed, if it loses a reference, or if
// it's a contested license or a comment on one.
spec fn is_affected_by(outline: Outline, entry: Entry, item: Item) -> Bool {
  entry.goes_to != :collective
    or entry.placed is not none
    or outline.cuts.any(cut => cut.record == entry.id)
    or outline.contested.any(contest => {
      contest.id == entry.id or (item.kind == :comment and item.parent == some(contest.id))
    })
}

pub fn make(proposal: Proposal, items: Catalog, people: [Person], owner: Uuid) -> Plan {
  require catalog.is_well_formed(items)
  require division.can_place(items, proposal.placements)

  // Neither side refers to anything that it doesn't have.
  claim shares.is_self_contained(result.collective) and shares.is_self_contained(result.studio)

  // Unless it's blocked, no record is lost, and a license that can't be copied is on one side.
  claim if result.outline.blockers.is_empty() {
    every id, item in items {
      (result.collective.has(id) or result.studio.has(id))
        and (if item.kind == :license and item.is_copyable == some(false) {
          result.collective.has(id) != result.studio.has(id)
        })
    }
  }

  // Unless it's blocked, each placed record is on just the sides that it was placed with.
  claim if result.outline.blockers.is_empty() {
    every id, placement in proposal.placements { result.sends(id, placement) }
  }

  // A side that has a record has all that's in it, whoever else uses that, unless it's placed with
  // the other. No side has a comment without the record that it's on.
  claim every id, item in items {
    if item.parent is some(parent) {
      (if result.collective.has(parent) {
        result.collective.has(id) or is_placed_with_only(proposal, id, :studio)
      })
        and (if result.studio.has(parent) {
          result.studio.has(id) or is_placed_with_only(proposal, id, :collective)
        })
    }
  }

  claim every side: Side {
    every id, item in items {
      if item.kind == :comment and item.parent is some(parent) and result.share(side).has(id) {
        result.share(side).has(parent)
      }
    }
  }

  // Unless it's blocked, a side only loses what it uses if that was placed with the other, or is a
  // license that was assigned to the other.
  claim if result.outline.blockers.is_empty() {
    keeps_what_it_uses(items, result.collective, proposal, :studio)
      and keeps_what_it_uses(items, result.studio, proposal, :collective)
  }

  // The studio gets the selected clients and no others, and nothing that their work, and what's
  // placed with it, could do without.
  claim every id, item in items {
    if item.kind == :client {
      result.studio.has(id) == proposal.terms.clients.has(id)
        and result.collective.has(id) != proposal.terms.clients.has(id)
    }
  }

  claim every work: Set<Int> {
    if (every id in proposal.terms.clients { work.has(id) })
        and division.is_self_sufficient(items, proposal.placements, :studio, work) {
      every id, _ in result.studio { work.has(id) }
    }
  }

  // What only their work needs is moved, and not copied. The contested licenses are just those that
  // both sides need and that can't be copied.
  spec leaving = proposal.terms.clients.keys().filter(id => catalog.is_client(items, id))
  claim every id, _ in items {
    if not division.stayers_need(items, leaving, proposal.placements, id) {
      result.studio.has(id) and not result.collective.has(id)
    }
  }

  claim every id, item in items {
    result.outline.contested.any(contest => contest.id == id)
      == (item.kind == :license
        and item.is_copyable != some(true)
        and division.leavers_need(items, leaving, proposal.placements, id)
        and division.stayers_need(items, leaving, proposal.placements, id))
  }

  // The outline lists every record, and says truly where it goes and where it's placed.
  claim result.outline.records.map(entry => entry.id) == items.keys()
  claim every entry in result.outline.records {
    result.sends(entry.id, entry.goes_to) and entry.placed == proposal.placements.get(entry.id)
  }

  // Each cut is a reference that its side loses. Unless it's blocked, every such loss is listed.
  claim every cut in result.outline.cuts { is_lost(cut, items, result) }
  claim if result.outline.blockers.is_empty() {
    every cut: Cut {
      if is_lost(cut, items, result) { result.outline.cuts.has(cut) }
    }
  }

  // The fingerprint is this outline's, which has each record as it is now, and says whether the
  // split affects it.
  claim result.fingerprint == fingerprint_of(result.outline)
  claim every entry in result.outline.records {
    items.get(entry.id) is some(item)
      and is_entry_for(entry, item)
      and entry.is_affected == is_affected_by(result.outline, entry, item)
  }

  // It's for this proposal and this owner, so that no other's approvals fit it.
  claim result.outline.id == proposal.id
    and result.outline.owner == owner
    and result.outline.lead == proposal.terms.lead
    and result.outline.studio_name == proposal.terms.studio_name

  // It has the count of the leavers' edits, so that no approval from before one fits it either.
  claim result.outline.leaver_edits == proposal.leaver_edits

  // It lists everyone, and sends just the named members to the studio.
  claim result.outline.members.size == people.size and every at, seat in result.outline.members {
    seat.id == people[at].id
      and seat.role == people[at].role
      and (seat.goes_to == :studio) == proposal.terms.members.has(seat.id)
  }

  // It's blocked just when the terms don't fit, a placement is unfit, or a contested license has
  // yet to be assigned.
  claim result.outline.blockers.is_empty()
    == (terms_fit(proposal.terms, items, people, owner)
      and (every id, placement in proposal.placements {
        not is_unfit(result, items, id, placement)
      })
      and result.outline.contested.all(contest => proposal.assignments.has(contest.id)))

  terms = proposal.terms
  clients = terms.clients.keys().filter(id => catalog.is_client(items, id))
  divided = division.divide(items, clients, proposal.assignments, proposal.placements)
  collective = shares.share_of(items, divided, :collective)
  studio = shares.share_of(items, divided, :studio)

  // Which side loses an unassigned license isn't known yet.
  cuts = (shares.cuts(items, collective, :collective) + shares.cuts(items, studio, :studio)).filter(
    cut => divided.places[cut.target] != :undecided
  )

  outline = Outline {
    id: proposal.id,
    studio_name: terms.studio_name,
    owner,
    lead: terms.lead,
    members: people.map(person => seat_of(person, terms)),
    records: entries(items, divided, cuts, proposal.placements),
    contested: contests(items, divided, proposal.assignments),
    cuts,
    blockers: flaws(terms, items, people, owner)
      + unfit(divided)
      + unassigned(divided, proposal.assignments),
    leaver_edits: proposal.leaver_edits,
  }

  prove if outline.blockers.is_empty() {
    every id in divided.contested { proposal.assignments.has(id) }
  }

  prove every _, item in items {
    every asset in item.assets { items.has(asset) }
  }

  prove if outline.blockers.is_empty() {
    every id, _ in items { divided.places[id] != :undecided }
  }

  prove every cut: Cut {
    if shares.refers(items, cut.record, cut.relation, cut.target) { items.has(cut.target) }
  }

  // Without blockers, no cut was left out for being undecided.
  prove if outline.blockers.is_empty() {
    every cut: Cut {
      if shares.refers(items, cut.record, cut.relation, cut.target) {
        items.has(cut.target) and divided.places[cut.target] != :undecided
      }
    }
  }

  prove every id in divided.contested { division.subject_of(items, id) == id }
  prove every id in divided.contested { outline.contested.any(contest => contest.id == id) }
  prove every contest in outline.contested { divided.contested.has(contest.id) }

  plan = Plan { fingerprint: fingerprint_of(outline), outline, collective, studio }
  prove every id, placement in proposal.placements {
    divided.unfit.has(id) == is_unfit(plan, items, id, placement)
  }

  prove every id in divided.unfit { proposal.placements.has(id) }
  prove if divided.unfit.first() is some(id) {
    divided.unfit.has(id)
      and proposal.placements.has(id)
      and is_unfit(plan, items, id, proposal.placements[id])
  }

  prove divided.unfit.is_empty()
    == every id, placement in proposal.placements { not is_unfit(plan, items, id, placement) }
  plan
}

fn seat_of(person: Person, terms: Terms) -> Seat {
  goes_to = if terms.members.has(person.id) { Side.studio } else { Side.collective }
  Seat { id: person.id, name: person.name, role: person.role, goes_to }
}

fn entries(items: Catalog, divided: Division, cuts: [Cut], placements: Placements) -> List<Entry> {
  claim every entry in result {
    items.get(entry.id) is some(item)
      and is_entry_for(entry, item)
      and entry.placed == placements.get(entry.id)
  }

  claim every entry in result {
    entry.is_affected
      == (entry.goes_to != :collective
        or entry.placed is not none
        or cuts.any(cut => cut.record == entry.id)
        or divided.contested.has(division.subject_of(items, entry.id)))
  }

  contested = Set.of(divided.contested)
  altered = Set.of(cuts.map(cut => cut.record))
  items.map((id, item) => Entry {
    id,
    kind: item.kind,
    name: item.name,
    version: item.version,
    goes_to: divided.places[id],
    placed: placements.get(id),
    is_affected: divided.places[id] != :collective
      or placements.has(id)
      or altered.has(id)
      or contested.has(division.subject_of(items, id)),
  })
}

fn contests(items: Catalog, divided: Division, assignments: Map<Int, Side>) -> List<Contest> {
  claim every id: Int {
    result.any(contest => contest.id == id) == divided.contested.has(id)
  }

  var found = Map.of(divided.contested, id => {
    (id, Contest { id, name: items[id].name, used_by: [], assigned_to: assignments.get(id) })
  })

  for id, item in items {
    invariant is_keyed_by_id(found, divided.contested)

    for asset in item.assets {
      if edit found.get(asset) is some(contest) { contest.used_by.push(id) }
    }
  }

  found.values()
}

spec fn is_keyed_by_id(found: Map<Int, Contest>, ids: [Int]) -> Bool {
  (every id in ids { found.has(id) })
    and every id, contest in found { contest.id == id and ids.has(id) }
}

fn unfit(divided: Division) -> List<Blocker> {
  claim result.is_empty() == divided.unfit.is_empty()

  divided.unfit.map(id => Blocker.unfit_placement(OfRecord { id }))
}

fn unassigned(divided: Division, assignments: Map<Int, Side>) -> List<Blocker> {
  claim result.is_empty() == divided.contested.all(id => assignments.has(id))

  divided.contested
    .filter(id => not assignments.has(id))
    .map(id => Blocker.unassigned_license(OfRecord { id }))
}

// The ways in which the terms don't fit the workspace.
fn flaws(terms: Terms, items: Catalog, people: [Person], owner: Uuid) -> List<Blocker> {
  claim result.is_empty() == terms_fit(terms, items, people, owner)

  var found = List<Blocker>()
  for id in terms.clients {
    if not catalog.is_client(items, id) { found.push(:missing_client(OfRecord { id })) }
  }

  for id in terms.members {
    if not people.any(person => person.id == id) { found.push(:missing_member(OfMember { id })) }
  }

  if terms.members.has(owner) { found.push(:owner_leaves) }
  found
}
