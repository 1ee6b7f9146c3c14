// The routes for a workspace's records: its clients, projects, files, templates, licenses and
// comments. Any member may use them, but only the owner changes whether a license can be copied.
import error
import format
import json { Json }
import sql { Row }
import server/db { Page, Tx }
import server/http { Created }
import server/owned
import server/row
import server/verbs { Verbs }
import ./access { Member, Usage, Workspace }
import ./approvals
import ./kinds { Kind }
import ./names { Name }

pub fn add_routes(edit router: http.Router<Text>) {
  router.change("POST /workspaces/:workspace/records", add_record)
  router.query("GET /workspaces/:workspace/records", list_records)
  router.query("GET /workspaces/:workspace/records/:id", show_record)
  router.change("PATCH /workspaces/:workspace/records/:id", edit_record)
  router.change("DELETE /workspaces/:workspace/records/:id", delete_record)
}

// A split is planned in memory, so a workspace's size has a limit.
const max_records = 20_000
const max_uses = 100_000

type Body = Text where it.size <= 20_000
type AssetIds = List<Int> where it.size <= 1000

// ## Reading

data Record is Json, Row {
  id: Int,
  kind: Kind,
  name: Name?,
  body: Body,
  parent: Int?,
  assets: AssetIds,
  is_copyable: Bool?,
  author: Text,
  version: Int,
}

fn records(workspace: Workspace) -> sql.Rows<Record> {
  """
    select id, kind, name, body, parent, is_copyable, author, version,
      array(select asset from {workspace.usages()} where record_id = record.id order by asset) as assets
    from {workspace.records()}
    """
}

data Filter is http.Query { kind: Kind? = none, parent: Int? = none }

fn list_records(
  member: Member,
  edit tx: Tx,
  filter: Filter,
  paging: owned.Wanted<100>,
) -> Page<Record> {
  var rows = records(member.workspace)
  if filter.kind is some(kind) { rows = rows.where("kind = {kind}") }
  if filter.parent is some(parent) { rows = rows.where("parent = {parent}") }
  tx.page<Record>(rows, "id", paging.page())
}

fn show_record(member: Member, edit tx: Tx, id: Int) -> Record {
  error.found(tx.find<Record>(records(member.workspace), id))
}

// ## Writing

// What a member may set.
data Fields is Json {
  name: Name? = none,
  body: Body = "",
  parent: Int? = none,
  assets: AssetIds = [],
  is_copyable: Bool? = none,
}

data NewRecord is Json { kind: Kind, fields: format.Flat<Fields> }
data Saved is Json, Row { id: Int, version: Int }

// For a handler's claim: it has counted the change if that member is leaving, and then dropped the
// stale approvals.
spec fn ends_as_an_edit(member: Member) -> Bool {
  access.Member.count_edit_if_leaving(member) returned _
    and approvals.ends_by_dropping_stale(member.workspace)
}

fn add_record(member: Member, edit tx: Tx, new: NewRecord) -> Created<Saved> {
  claim if succeeds { ends_as_an_edit(member) }

  (workspace, fields) = (member.workspace, new.fields.value)
  check_fields(new.kind, fields)
  check_references(edit tx, workspace, new.kind, fields)
  if row.required(tx.one<Int>("select count(*) from {workspace.records()}")) >= max_records {
    fail error.conflict("a workspace has at most {max_records} records", code: "quota")
  }

  // The author is kept as a name, since they may end up in another workspace than their record.
  author = row.required(
    tx.one<Text>("select name from {workspace.people()} person where id = {member.id}")
  )
  id = workspace.new_record_id(edit tx)
  saved = row.required(tx.execute_one<Saved>("""
    insert into {workspace.editable_records()} (id, kind, name, body, parent, is_copyable, author)
    values ({id}, {new.kind}, {fields.name}, {fields.body}, {fields.parent}, {fields.is_copyable}, {author})
    returning id, version
    """))

  add_uses(edit tx, workspace, saved.id, fields.assets)
  member.count_edit_if_leaving(edit tx)
  approvals.drop_stale(edit tx, workspace)
  Created(saved)
}

fn Record.fields(self) -> Fields {
  Fields { name: @name, body: @body, parent: @parent, assets: @assets, is_copyable: @is_copyable }
}

fn edit_record(member: Member, edit tx: Tx, id: Int, patch: http.Patch<Fields>) -> Saved {
  claim if succeeds { db.Db.write never called or ends_as_an_edit(member) }

  // Nothing is written unless the caller is the owner, or leaves `is_copyable` as it's stored.
  claim before db.Db.write {
    access.Member.as_owner(member) returned _ or any db.Tx.find<Record> returned some(stored) {
      any http.Patch<Fields>.applied_to returned sent { sent.is_copyable == stored.is_copyable }
    }
  }

  workspace = member.workspace
  record = error.found(tx.find<Record>(records(workspace), id))
  if record.kind == :comment {
    fail error.conflict("a comment can be deleted, but not edited")
  }

  var fields = patch.applied_to(record.fields())
  fields.assets.sort()
  if fields == record.fields() { return Saved { id, version: record.version } }

  check_fields(record.kind, fields)
  if fields.is_copyable != record.is_copyable { _ = member.as_owner(edit tx) }
  error.check(not fields.assets.has(id), "a record can't use itself")
  check_references(edit tx, workspace, record.kind, fields)
  if fields.assets != record.assets {
    tx.execute("delete from {workspace.editable_usages()} where record_id = {id}")
    add_uses(edit tx, workspace, id, fields.assets)
  }

  saved = row.required(tx.execute_one<Saved>("""
    update {workspace.editable_records()}
    set name = {fields.name}, body = {fields.body}, parent = {fields.parent},
      is_copyable = {fields.is_copyable}, version = version + 1
    where id = {id} returning id, version
    """))

  member.count_edit_if_leaving(edit tx)
  approvals.drop_stale(edit tx, workspace)
  saved
}

// Its comments go with it. Anything else that refers to it has to be changed first.
fn delete_record(member: Member, edit tx: Tx, id: Int) {
  claim if succeeds { ends_as_an_edit(member) }

  workspace = member.workspace
  dependent = tx.one<Int>("""
    select id from {workspace.records()} where parent = {id} and kind <> 'comment'
    union all select record_id from {workspace.usages()} where asset = {id}
    limit 1
    """)
  if dependent is some(other) {
    fail error.conflict("record {other} still refers to it", code: "in_use")
  }

  tx.execute("delete from {workspace.editable_usages()} where record_id = {id}")
  tx.must_change("delete from {workspace.editable_records()} where id = {id} or parent = {id}")
  member.count_edit_if_leaving(edit tx)
  approvals.drop_stale(edit tx, workspace)
}

fn check_fields(kind: Kind, fields: Fields) {
  if kind == :comment {
    error.check(fields.name is none, "a comment has no name")
    error.check(fields.parent is not none, "a comment needs a parent")
    error.check(not fields.body.is_blank(), "a comment needs a body")
  } else {
    error.check(fields.name is not none, "a {kind} needs a name")
  }

  // It has no default, since a wrong guess would duplicate something that mustn't be.
  error.check(
    (fields.is_copyable is not none) == (kind == :license),
    "a license needs is_copyable, and nothing else may have it",
  )
}

// Another workspace's record gets the same answer as one that doesn't exist.
fn check_references(edit tx: Tx, workspace: Workspace, kind: Kind, fields: Fields) {
  if fields.parent is some(id) {
    parent = tx.one<Kind>("select kind from {workspace.records()} where id = {id}")
      else fail error.bad_request("the parent isn't in this workspace")
    error.check(kinds.can_be_in(kind, parent), "a {kind} can't be in a {parent}")
  }

  found = tx.all<Kind>("select kind from {workspace.records()} where id = any({fields.assets})")
  error.check(
    found.size == fields.assets.size,
    "an asset isn't in this workspace, or is listed twice",
  )
  for used in found {
    error.check(kinds.can_use(kind, used), "a {kind} can't use a {used}")
  }
}

fn add_uses(edit tx: Tx, workspace: Workspace, record_id: Int, assets: [Int]) {
  if assets.is_empty() { return }
  _ = tx.insert_all(workspace.editable_usages(), assets.map(asset => Usage { record_id, asset }))
  if row.required(tx.one<Int>("select count(*) from {workspace.usages()}")) > max_uses {
    fail error.conflict("a workspace has at most {max_uses} uses of assets", code: "quota")
  }
}
