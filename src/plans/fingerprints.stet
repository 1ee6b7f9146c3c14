// An approval is for a plan's fingerprint. This has what that covers, and the proofs of it.
part of plans

// This decides which edits are relevant. It covers all of the outline but the unaffected records,
// so that those who stay can go on with the collective's own work.
fn relevant_text(outline: Outline) -> Text {
  json.encode(Outline { ..outline, records: outline.records.filter(entry => entry.is_affected) })
}

fn fingerprint_of(outline: Outline) -> Text { codec.hex(sha256.sha256(relevant_text(outline))) }

spec fn is_same_split(a: Outline, b: Outline) -> Bool {
  a.id == b.id
    and a.studio_name == b.studio_name
    and a.owner == b.owner
    and a.lead == b.lead
    and a.members == b.members
    and a.contested == b.contested
    and a.cuts == b.cuts
    and a.blockers == b.blockers
    and a.leaver_edits == b.leaver_edits
    and a.records.filter(entry => entry.is_affected) == b.records.filter(entry => entry.is_affected)
}

// Two plans have the same fingerprint just if they're the same split, unless SHA-256 collides.
pub proof fn fingerprint_is_exact(a: Outline, b: Outline) {
  claim if is_same_split(a, b) { fingerprint_of(a) == fingerprint_of(b) }
  claim if fingerprint_of(a) == fingerprint_of(b) {
    sha256.sha256(relevant_text(a)) == sha256.sha256(relevant_text(b))
  }

  claim if relevant_text(a) == relevant_text(b) {
    json.try_decode<Outline>(relevant_text(a)) is not none and is_same_split(a, b)
  }
}

// Whatever one plan gives the studio or takes from the collective, another that's the same split
// treats alike, at the same version. So no record moves or is copied except as it was approved.
// Nothing calls this, since it's only here to be proved.
pub fn approval_binds(
  proposals: [Proposal; 2],
  items: [Catalog; 2],
  people: [List<Person>; 2],
  owners: [Uuid; 2],
) -> ProofOnly<Bool> {
  require catalog.is_well_formed(items[0]) and catalog.is_well_formed(items[1])
  require division.can_place(items[0], proposals[0].placements)
  require division.can_place(items[1], proposals[1].placements)
  claim result

  a = make(proposals[0], items[0], people[0], owners[0])
  b = make(proposals[1], items[1], people[1], owners[1])
  prove every id, _ in items[0] { a.outline.records.map(entry => entry.id).has(id) }
  prove every id, _ in items[0] {
    any entry in a.outline.records { entry.id == id }
  }

  prove if is_same_split(a.outline, b.outline) {
    every entry in a.outline.records {
      if entry.is_affected {
        a.outline.records.filter(each => each.is_affected).has(entry)
          and b.outline.records.has(entry)
      }
    }
  }

  spec is_treated_alike = every id, item in items[0] {
    if a.studio.has(id) or not a.collective.has(id) {
      items[1].get(id) is some(same)
        and same.version == item.version
        and b.studio.has(id) == a.studio.has(id)
        and b.collective.has(id) == a.collective.has(id)
    }
  }

  proof_only(not is_same_split(a.outline, b.outline) or is_treated_alike)
}

// Every placement of one plan is in another that's the same split, and so the two have the same
// placements. This too is only here to be proved.
pub fn approval_binds_placements(
  proposals: [Proposal; 2],
  items: [Catalog; 2],
  people: [List<Person>; 2],
  owners: [Uuid; 2],
  id: Int,
) -> ProofOnly<Bool> {
  require catalog.is_well_formed(items[0]) and catalog.is_well_formed(items[1])
  require division.can_place(items[0], proposals[0].placements)
  require division.can_place(items[1], proposals[1].placements)
  require proposals[0].placements.has(id)
  claim result

  a = make(proposals[0], items[0], people[0], owners[0]).outline
  b = make(proposals[1], items[1], people[1], owners[1]).outline
  prove items[0].has(id) and a.records.map(entry => entry.id).has(id)
  prove any entry in a.records { entry.id == id }
  entry = a.records.first_where(each => each.id == id) else panic("a plan lists every record")
  prove entry.placed == proposals[0].placements.get(id) and entry.is_affected
  prove a.records.filter(each => each.is_affected).has(entry)
  prove if is_same_split(a, b) { b.records.has(entry) }

  proof_only(
    not is_same_split(a, b) or proposals[1].placements.get(id) == proposals[0].placements.get(id)
  )
}
