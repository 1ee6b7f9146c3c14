// A plan as people read it. That isn't quite the outline that's fingerprinted (see plans.Outline):
// - It has the unaffected records, so that everyone can see where everything goes.
// - It has the comments' excerpts. A comment can't be edited, so its id already stands for its
//   text.
// - It doesn't have the count of the leavers' edits, which is only there to change the fingerprint.
import json { Json }
import uuid { Uuid }
import ./approvals { Approval }
import ./division { Place, Placement }
import ./excerpts { Excerpts }
import ./kinds { Kind }
import ./plans { Blocker, Contest, Entry, Plan, Seat }
import ./shares { Cut }

pub data PlanView is Json {
  fingerprint: Text,
  approvals: List<Approval>,
  id: Uuid,
  studio_name: Text,
  owner: Uuid,
  lead: Uuid,
  members: List<Seat>,
  records: List<EntryView>,
  contested: List<Contest>,
  cuts: List<Cut>,
  blockers: List<Blocker>,
}

pub fn of_plan(plan: Plan, given: [Approval], found: Excerpts) -> PlanView {
  outline = plan.outline
  PlanView {
    fingerprint: plan.fingerprint,
    approvals: given,
    id: outline.id,
    studio_name: outline.studio_name,
    owner: outline.owner,
    lead: outline.lead,
    members: outline.members,
    records: outline.records.map(entry => with_excerpt(entry, found)),
    contested: outline.contested,
    cuts: outline.cuts,
    blockers: outline.blockers,
  }
}

// An entry as a plan or a report shows it.
pub data EntryView is Json {
  id: Int,
  kind: Kind,
  name: Text?,
  excerpt: Text?,  // How a comment begins.
  version: Int,
  goes_to: Place,
  placed: Placement?,
  is_affected: Bool,
}

// Whether it says just what the entry does, apart from any excerpt.
pub spec fn EntryView.repeats(self, entry: Entry) -> Bool {
  entry == Entry {
    id: @id,
    kind: @kind,
    name: @name,
    version: @version,
    goes_to: @goes_to,
    placed: @placed,
    is_affected: @is_affected,
  }
}

pub fn without_excerpt(entry: Entry) -> EntryView {
  claim result.repeats(entry) and result.excerpt is none

  Entry { id, kind, name, version, goes_to, placed, is_affected } = entry
  EntryView { id, kind, name, excerpt: none, version, goes_to, placed, is_affected }
}

// Only a comment gets one.
pub fn with_excerpt(entry: Entry, found: Excerpts) -> EntryView {
  claim result.repeats(entry)
  claim (result.excerpt is not none) == (entry.kind == :comment)
  claim if entry.kind == :comment { result.excerpt == found.get(entry.id) }

  var view = without_excerpt(entry)
  if entry.kind == :comment { view.excerpt = found[entry.id] }
  view
}
