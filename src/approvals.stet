// Each side's approval of the open split. One is for a single plan, known by its fingerprint.
import json { Json }
import sql { Row }
import uuid { Uuid }
import server/db { Tx }
import ./access { Workspace }
import ./division { Side }
import ./plans { Plan }
import ./proposals

pub data Approval is Json, Row {
  side: Side,
  approver: Uuid,
  fingerprint: Text,
  approved_at: Moment,
}

pub fn is_agreed(plan: Plan, given: [Approval]) -> Bool {
  plan.outline.blockers.is_empty()
    and has_approved(plan, given, :collective)
    and has_approved(plan, given, :studio)
}

fn has_approved(plan: Plan, given: [Approval], side: Side) -> Bool {
  given.any(approval => {
    approval.fingerprint == plan.fingerprint
      and plan.outline.speaks_for(approval.approver) == some(side)
  })
}

pub fn load(edit tx: Tx, workspace: Workspace) -> List<Approval> {
  tx.all<Approval>("select * from {workspace.approvals()} order by side")
}

pub fn give(edit tx: Tx, workspace: Workspace, side: Side, approver: Uuid, fingerprint: Str) {
  tx.execute("""
    insert into {workspace.editable_approvals()} (side, approver, fingerprint)
    values ({side}, {approver}, {fingerprint})
    on conflict (workspace_id, side) do update set approver = excluded.approver,
      fingerprint = excluded.fingerprint, approved_at = now()
    """)
}

pub fn withdraw(edit tx: Tx, workspace: Workspace, side: Side) {
  tx.must_change("delete from {workspace.editable_approvals()} where side = {side}")
}

// For a handler's claim: it has called `drop_stale` on that workspace, and written nothing since.
pub spec fn ends_by_dropping_stale(workspace: Workspace) -> Bool {
  drop_stale(workspace: workspace) returned _
    and after drop_stale returned _ { db.Db.write never called }
}

// Each handler that can change an open plan ends with this, and main.stet lists them. An approval
// of another plan wouldn't count anyway, but without this it would count again once the change was
// undone.
pub fn drop_stale(edit tx: Tx, workspace: Workspace) {
  if load(edit tx, workspace).is_empty() { return }
  plan = proposals.current_plan(edit tx, workspace) else panic("an approval has a proposal")
  tx.execute("delete from {workspace.editable_approvals()} where fingerprint <> {plan.fingerprint}")
}
