// Generated edits and changes, before and after an approval, judged by a model of what's relevant.
import json { Json }
import keys
import server/scenarios { Reply }
import /src/access { Role }
import /src/division { Placement, Placements, Side }
import /src/kinds { Kind }
import /src/main { fake_keys, with_server }
import /src/plans { Contest, Seat }
import /src/shares { Cut }
import /src/views { EntryView }
import ./helpers/desks { Desk, Record, add_person, excerpts_in, list_at, placed_in, sent_to }
import ./helpers/stories { Story, story }

with scenarios
with Keys, keys.KeyChecks = fake_keys()

// ## Edits to records

// One of the workspace's records, by its position.
type Slot = Int where 0 <= it < 12

type Edit =
  | add(Kind, Slot)
  | reword(Slot)
  | move(Slot, Slot)
  | use(Slot, Slot)
  | drop_uses(Slot)
  | set_copyable(Slot, Bool)
  | delete(Slot)

type Edits = List<Edit> where it.size <= 8

fn at(records: [Record], slot: Slot) -> Record { records[slot % records.size] }

// The server may refuse an edit. Acme is never deleted, so that there's a split to make.
fn Story.try_edit(self, editor: Desk, change: Edit) {
  records = editor.records()
  reply = match change {
    :add(kind, slot) => {
      body = json.object()
        .put("kind", kind)
        .put("name", if kind == :comment { none } else { some("New") })
        .put("body", "new, after record {records[records.size - 1].id}. ".repeat(slot + 1))
        .put("is_copyable", if kind == :license { some(false) } else { none })
        .put(
          "parent",
          if kinds.can_be_in(kind, at(records, slot).kind) {
            some(at(records, slot).id)
          } else {
            none
          },
        )
      editor.post_record(body.finish())
    }
    :reword(slot) => editor.patch(
      at(records, slot).id,
      json.object().put("body", "{at(records, slot).body}!").finish(),
    )
    :move(slot, to) =>
      editor.patch(at(records, slot).id, json.object().put("parent", at(records, to).id).finish())
    :use(slot, used) =>
      editor.set_assets(at(records, slot).id, at(records, slot).assets + [at(records, used).id])
    :drop_uses(slot) => editor.set_assets(at(records, slot).id, [])
    :set_copyable(slot, to) =>
      editor.patch(at(records, slot).id, json.object().put("is_copyable", to).finish())
    :delete(slot) => if at(records, slot).id == @acme {
      return
    } else {
      editor.delete(at(records, slot).id)
    }
  }

  expect reply.status() is 200 | 201 | 204 | 400 | 409
    or (reply.status() == 403
      and change is :set_copyable(_, _)
      and editor.owner() != editor.person.id)
}

// The records that `ids` names, with only their references to each other.
fn narrowed(records: [Record], ids: Set<Int>) -> List<Record> {
  records.filter(record => ids.has(record.id)).map(record => Record {
    ..record,
    parent: if record.parent is some(id) and ids.has(id) { id } else { none },
    assets: record.assets.filter(id => ids.has(id)),
  })
}

// ## Other changes

// A change to anything but a record. Ann always stays, and Bo always leaves.
type Change =
  | invite
  | join
  | set_dees_role(Role)
  | remove_cy
  | toggle_cy      // Whether Cy leaves.
  | toggle_zenith  // Whether Zenith does.
  | switch_lead    // Between Bo and Dee.
  | switch_owner   // Between Ann and Dee. Ann names herself if Dee leaves.
  | rename_studio
  | repeat_terms
  | reopen
  | assign(Slot, Side)
  | place(Slot, Placement?)

data Terms is Json { studio_name: Text, clients: Set<Int>, members: Set<Text>, lead: Text }

// The open split's terms, without any client or member that has gone.
fn Desk.terms(self) -> Terms {
  plan = @get("/split")
  clients = list_at<EntryView>(plan, "records")
    .filter(entry => entry.kind == :client and entry.goes_to == :studio)
  leavers = list_at<Seat>(plan, "members").filter(seat => seat.goes_to == :studio)
  Terms {
    studio_name: plan.text_at("studio_name"),
    clients: Set.of(clients.map(entry => entry.id)),
    members: Set.of(leavers.map(seat => "{seat.id}")),
    lead: plan.text_at("lead"),
  }
}

fn Desk.put_terms(self, terms: Terms) -> Reply { @call("PUT", "/split", json.encode(terms)) }

fn toggled<T: Key + Copy + Owned>(set: Set<T>, take item: T) -> Set<T> {
  one = Set.of([item])
  set.union(one).difference(set.intersection(one))
}

// The server may refuse one that names a client, a member or a contest that has gone.
fn Story.try_change(self, change: Change) {
  (terms, owner) = (@ann.terms(), @speaker(:collective))
  dee_owns = owner.person.id == @dee.person.id
  reply = match change {
    :invite => @ann.invite(add_person("guest"))
    :join => {
      newcomer = add_person("newcomer")
      newcomer.accept(@ann.invite(newcomer))
    }
    :set_dees_role(:member) if dee_owns => {
      expect @ann.set_role(@dee.person, "member").status() == 409
      return
    }
    :set_dees_role(role) => @ann.set_role(@dee.person, role.name)
    :remove_cy => @ann.call("DELETE", "/members/{@cy.person.id}")
    :toggle_cy => @ann.put_terms(Terms { ..terms, members: toggled(terms.members, @cy.person.id) })
    :toggle_zenith => @ann.put_terms(Terms { ..terms, clients: toggled(terms.clients, @zenith) })
    :switch_lead => @ann.put_terms(Terms {
      ..terms,
      members: toggled(terms.members, @dee.person.id),
      lead: if terms.lead == @bo.person.id { @dee.person.id } else { @bo.person.id },
    })
    :switch_owner => owner.hand_over(
      if dee_owns or terms.members.has(@dee.person.id) { @ann.person } else { @dee.person }
    )
    :rename_studio => @ann.put_terms(Terms { ..terms, studio_name: "{terms.studio_name}!" })
    :repeat_terms => @ann.put_terms(terms)
    :reopen => {
      expect @ann.call("DELETE", "/split").status() == 204
      @ann.put_terms(terms)
    }
    :assign(slot, side) => {
      contests = list_at<Contest>(@ann.get("/split"), "contested")
      owner.assign(
        if contests.is_empty() { @font } else { contests[slot % contests.size].id },
        side,
      )
    }
    :place(slot, placement) => return owner.try_placing(at(owner.records(), slot), placement)
  }

  expect reply.status() is 200 | 201 | 204 | 400 | 404
}

// Expects that record's placement to change, if it's allowed, and no other.
fn Desk.try_placing(self, record: Record, placement: Placement?) {
  var expected = @placements()
  reply = @place([record.id], if placement is some(place) { "{place}" } else { "default" })
  is_refused = record.kind == :client or (placement == :both and record.is_copyable == some(false))
  expect reply.status() == if is_refused { 400 } else { 204 }
  if not is_refused {
    _ = expected.swap_remove(record.id)
    if placement is some(place) { expected[record.id] = place }
  }

  expect @placements() == expected
}

// ## A model of approvals and of the split

// All that NOTES.md calls relevant to an approval, but for a leaver's edits. It has whole records,
// and makes no use of the server's versions, its `is_affected` or its fingerprint.
data Stakes {
  split: Text,
  terms: Terms,
  members: Text,
  placements: Placements,
  contested: List<Contest>,
  affected: List<Record>,
  ours: Set<Int>,  // The affected records that the collective keeps.
  theirs: Set<Int>,
}

fn Desk.stakes(self) -> Stakes {
  plan = @get("/split")
  (staying, copied) = (sent_to(plan, :collective), sent_to(plan, :both))
  contested = list_at<Contest>(plan, "contested")
  (kept, placements) = (staying.union(copied), placed_in(plan))
  affected = @records().filter(record => {
    not staying.has(record.id)
      or placements.has(record.id)
      or not record.assets.all(id => kept.has(id))
      or (record.parent is some(parent) and not kept.has(parent))
      or contested.any(contest => contest.id == record.id or record.parent == some(contest.id))
  })

  Stakes {
    split: plan.text_at("id"),
    terms: @terms(),
    members: @get("/members").body,
    placements,
    contested,
    ours: kept.intersection(Set.of(affected.map(record => record.id))),
    theirs: sent_to(plan, :studio).union(copied),
    affected,
  }
}

fn Story.speaker(self, side: Side) -> Desk {
  if side == :collective {
    return if @ann.owner() == @ann.person.id { @ann } else { @dee }
  }

  if @ann.terms().lead == @bo.person.id { @bo } else { @dee }
}

// Clears the blockers, giving unassigned licenses to `side` and removing unfit placements, and
// returns what `first` then approves.
fn Story.settle_and_approve(self, side: Side, first: Side) -> Stakes {
  expect @ann.put_terms(@ann.terms()).status() == 204
  speaker = @speaker(first)
  for contest in list_at<Contest>(speaker.get("/split"), "contested") {
    if contest.assigned_to is none { expect speaker.assign(contest.id, side).status() == 204 }
  }

  for blocker in speaker.blockers() {
    if blocker is :unfit_placement(record) {
      expect speaker.place([record.id], "default").status() == 204
    }
  }

  expect speaker.approve().text_at("state") == "awaiting_other_side"
  speaker.stakes()
}

// Expects the approval to stand just if nothing relevant has changed, and renews it otherwise.
fn Story.check_approval(
  self,
  edit approved: Stakes,
  side: Side,
  first: Side,
  by_leaver: Bool = false,
) {
  is_unchanged = not by_leaver and @ann.stakes() == approved
  expect @ann.approval_count() == if is_unchanged { 1 } else { 0 }
  if not is_unchanged { approved = @settle_and_approve(side, first) }
}

fn Story.check_fingerprint(self, edit seen: Set<Text>, outdated: Set<Text>) {
  fingerprint = @ann.fingerprint()
  expect not outdated.has(fingerprint)
  seen.add(fingerprint)
}

// The references that `kept` has lost, of those in `before`.
fn lost_references(before: [Record], kept: [Record], side: Side) -> List<Cut> {
  var lost = List<Cut>()
  for now in kept {
    was = before.first_where(record => record.id == now.id) else panic("a record was made up")
    if was.parent is some(target) and now.parent is none {
      lost.push(Cut { side, record: now.id, relation: :parent, target })
    }

    for target in was.assets.filter(id => not now.assets.has(id)) {
      lost.push(Cut { side, record: now.id, relation: :asset, target })
    }
  }

  lost
}

fn openings(records: [Record]) -> Map<Int, Text> {
  comments = records.filter(record => record.kind == :comment)
  Map.of(comments, comment => (comment.id, copy comment.body.first_chars(80)))
}

// Who makes an edit. The owner always stays and Bo always leaves, but the terms decide for the
// rest.
type Editor = owner | bo | cy | dee

// Ann stands in for Cy once he's been removed.
fn Story.desk_of(self, editor: Editor) -> Desk {
  match editor {
    :owner => @speaker(:collective)
    :bo => @bo
    :cy => if @ann.member_ids().has(@cy.person.id) { @cy } else { @ann }
    :dee => @dee
  }
}

// Makes the edit, and returns whether that was a leaver changing any record.
fn Story.is_changed_by_leaver(self, editor: Desk, change: Edit) -> Bool {
  before = @ann.records()
  @try_edit(editor, change)
  @ann.records() != before and @ann.terms().members.has(editor.person.id)
}

type Round = (Editor, Edit, Change?)
type Rounds = List<Round> where it.size <= 8
type OwnersRounds = List<(Edit, Change?)> where it.size <= 8

// `early` comes before the proposal, and `late` after the side that's `first` has approved.
fn expect_split_as_approved(early: [Edit], late: [Round], side: Side, first: Side) {
  with_server(() => {
    s = story()
    for change in early { s.try_edit(s.ann, change) }
    expect s.propose().status() == 204
    var approved = s.settle_and_approve(side, first)

    // Once a leaver has changed a record, no fingerprint that anyone has seen ever comes back.
    var seen = Set.of([s.ann.fingerprint()]), outdated = Set<Text>()
    for (editor, to_record, to_other) in late {
      by_leaver = s.is_changed_by_leaver(s.desk_of(editor), to_record)
      if by_leaver { outdated.add_all(seen) }
      s.check_approval(edit approved, side, first, by_leaver)
      s.check_fingerprint(edit seen, outdated)
      if to_other is some(change) {
        s.try_change(change)
        s.check_approval(edit approved, side, first)
        s.check_fingerprint(edit seen, outdated)
      }
    }

    (before, everyone) = (s.ann.records(), s.ann.member_ids())
    expect excerpts_in(s.ann.get("/split")) == openings(before)
    outcome = s.speaker(if first == :studio { :collective } else { :studio }).approve()
    studio = s.bo.in_studio(outcome)
    expect studio.member_ids() == approved.terms.members
    expect s.ann.member_ids() == everyone.difference(approved.terms.members)

    (ours, theirs) = (s.ann.ids(), studio.ids())
    expect studio.records() == narrowed(approved.affected, approved.theirs)
    expect ours.intersection(Set.of(approved.affected.map(record => record.id))) == approved.ours
    expect studio.records() == narrowed(before, theirs)
    expect s.ann.records() == narrowed(before, ours)
    for record in before {
      expect ours.has(record.id) or theirs.has(record.id)
      if record.is_copyable == some(false) { expect ours.has(record.id) != theirs.has(record.id) }
    }

    for id, placement in approved.placements {
      expect ours.has(id) == (placement != :studio) and theirs.has(id) == (placement != :collective)
    }

    path = "/reports/{outcome.text_at("report")}"
    for desk in [s.ann, studio] {
      expect excerpts_in(desk.get(path)) == openings(desk.records())
    }

    report = s.ann.get(path)
    expect placed_in(report) == approved.placements
    expect sent_to(report, :collective) == ours.difference(theirs)
    expect sent_to(report, :studio) == theirs.difference(ours)
    expect sent_to(report, :both) == ours.intersection(theirs)
    expect list_at<Cut>(report, "cuts")
      == lost_references(before, s.ann.records(), :collective)
        + lost_references(before, studio.records(), :studio)
  })
}

// ## Tests

test "whatever is edited, each side gets what it approved, and the report is true" (
  early: Edits,
  late: OwnersRounds,
  side: Side,
  first: Side,
) {
  set_time_limit(10m)
  rounds = late.map(((to_record, to_other)) => (Editor.owner, to_record, to_other))
  expect_split_as_approved(early, rounds, side, first)
}

test "whoever edits, no approval of an earlier plan counts once a leaver has changed a record" (
  late: Rounds,
  side: Side,
  first: Side,
) {
  set_time_limit(10m)
  expect_split_as_approved([], late, side, first)
}

type Placings = List<(Edit, Slot, Placement?)> where it.size <= 8

// Few of the changes in `Rounds` are placements, so in this test they all are.
test "whatever is placed, each side gets what it approved, and the report is true" (
  placings: Placings,
  side: Side,
  first: Side,
) {
  set_time_limit(10m)
  late = placings.map(
    ((change, slot, placement)) => (Editor.owner, change, some(Change.place(slot, placement)))
  )
  expect_split_as_approved([], late, side, first)
}

test "every kind of change is judged rightly, whichever side has approved" {
  changes: List<Change> = [
    :invite,
    :repeat_terms,
    :assign(0, :studio),
    :assign(0, :collective),
    :join,
    :set_dees_role(:member),
    :set_dees_role(:admin),
    :switch_owner,
    :set_dees_role(:member),
    :switch_owner,
    :toggle_cy,
    :toggle_cy,
    :remove_cy,
    :rename_studio,
    :reopen,
    :switch_lead,
    :switch_owner,
    :toggle_zenith,
    :place(3, :collective),
    :place(3, :collective),
    :place(3, :both),
    :place(9, :collective),
    :place(2, :collective),
    :place(3, none),
    :place(3, none),
  ]

  // Each record is reworded in turn.
  late =
    List.filled_by(changes.size, nth => (Editor.owner, Edit.reword(nth % 10), some(changes[nth])))
  expect_split_as_approved([], late, :studio, each(Side.all))
}

// A plain run draws few edits, so this tries each kind. They're on records that only the collective
// keeps, where it matters most who made them: Zenith is in slot 1, Spare in 3 and Catalog in 7.
test "every kind of edit is judged by who made it, whichever side has approved" {
  set_time_limit(5m)
  edits: List<Edit> = [
    :add(:file, 1),
    :add(:license, 1),
    :add(:comment, 3),
    :reword(3),
    :move(10, 7),
    :move(10, 7),  // It's there already.
    :use(10, 3),
    :delete(3),  // It's in use.
    :drop_uses(10),
    :set_copyable(11, true),
    :delete(3),
  ]

  editor = each(Editor.all)
  expect_split_as_approved([], edits.map(change => (editor, change, none)), :studio, each(Side.all))
}
