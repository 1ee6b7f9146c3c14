// Carries out an agreed plan. It all happens in the caller's transaction, so either both workspaces
// result or nothing changes.
import server/db { Tx }
import ./access { Usage, Workspace }
import ./approvals { Approval }
import ./excerpts
import ./plans { Plan }
import ./reports

// Returns the studio's new workspace. The collective keeps the one that it has.
pub fn carry_out(edit tx: Tx, collective: Workspace, plan: Plan, given: [Approval]) -> Workspace {
  // Nothing is left to settle, and two people have approved this plan: the studio's lead, and the
  // owner, who stays.
  proved require plan.outline.blockers.is_empty()
  proved require any ours in given {
    any theirs in given {
      ours.fingerprint == plan.fingerprint
        and theirs.fingerprint == plan.fingerprint
        and theirs.approver == plan.outline.lead
        and ours.approver == plan.outline.owner
        and ours.approver != theirs.approver
        and plan.outline.members.all(
          seat => seat.id != ours.approver or seat.goes_to == :collective
        )
    }
  }

  // Both sides number on from here, so neither gives a new record an id that's in the report.
  last_record_id = collective.last_record_id(edit tx)
  studio =
    access.found_workspace(edit tx, plan.outline.studio_name, plan.outline.lead, last_record_id)
  copy_studio_share(edit tx, collective, studio, plan)
  found = excerpts.load(edit tx, collective)  // It still has every comment.
  remove_moved(edit tx, collective, plan)
  reports.file(edit tx, collective, :collective, plan, given, found)
  reports.file(edit tx, studio, :studio, plan, given, found)

  leavers = plan.outline.members.filter(seat => seat.goes_to == :studio).map(seat => seat.id)
  access.finish_split(edit tx, collective, studio, leavers)
  studio
}

// The records' contents go from row to row, and never through the server's memory.
fn copy_studio_share(edit tx: Tx, collective: Workspace, studio: Workspace, plan: Plan) {
  ids = plan.studio.keys()
  parents = plan.studio.map((_, item) => item.parent)
  tx.execute("""
    insert into {studio.editable_records()} (id, kind, name, body, parent, is_copyable, author, version)
    select record.id, kind, name, body, share.parent, is_copyable, author, version
    from unnest({ids}::bigint[], {parents}::bigint[]) as share (id, parent)
      join {collective.records()} on record.id = share.id
    """)

  var usages = List<Usage>()
  for record_id, item in plan.studio {
    for asset in item.assets { usages.push(Usage { record_id, asset }) }
  }

  _ = tx.insert_all(studio.editable_usages(), usages)
}

fn remove_moved(edit tx: Tx, collective: Workspace, plan: Plan) {
  moved = plan.studio.keys().filter(id => not plan.collective.has(id))
  orphans = plan.outline.cuts
    .filter(cut => cut.side == :collective and cut.relation == :parent)
    .map(cut => cut.record)

  tx.execute("delete from {collective.editable_usages()} where record_id = any({moved})")
  tx.execute("delete from {collective.editable_usages()} where asset = any({moved})")
  tx.execute("update {collective.editable_records()} set parent = null where id = any({orphans})")
  tx.execute("delete from {collective.editable_records()} where id = any({moved})")
}
