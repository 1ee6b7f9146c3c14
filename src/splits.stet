// The routes for a workspace's open split. It has at most one at a time.
import error
import json { Json }
import sql { Row }
import uuid { Uuid }
import server/db { Tx }
import server/http
import server/verbs { Verbs }
import ./access { Admin, Member, Workspace }
import ./approvals
import ./division { Placement, Side }
import ./excerpts
import ./kinds { Kind }
import ./plans { Plan, Terms }
import ./proposals
import ./separation
import ./views { PlanView }

pub fn add_routes(edit router: http.Router<Text>) {
  router.change("PUT /workspaces/:workspace/split", propose)
  router.query("GET /workspaces/:workspace/split", show_plan)
  router.change("DELETE /workspaces/:workspace/split", call_off)
  router.change("PUT /workspaces/:workspace/split/licenses/:id", assign)
  router.change("POST /workspaces/:workspace/split/placements", place)
  router.change("DELETE /workspaces/:workspace/split/approval", withdraw)

  // The last approval may have to copy hundreds of megabytes. The largest report is about 65 MB,
  // and filing it takes over 200 MB of memory (test/largest_contests.py), which is too near the
  // default.
  router.with(http.Options { time_limit: 5m, memory: 512 << 20 }, slow => {
    slow.change("POST /workspaces/:workspace/split/approval", approve)
  })
}

fn open_plan(edit tx: Tx, workspace: Workspace) -> Plan {
  proposals.current_plan(edit tx, workspace) else fail error.not_found("no split is open")
}

// Opens a split, or changes the terms of the one that's open.
fn propose(admin: Admin, edit tx: Tx, terms: Terms) {
  claim if succeeds { approvals.ends_by_dropping_stale(admin.workspace) }

  error.check(not terms.clients.is_empty(), "select at least one client")
  error.check(terms.members.has(terms.lead), "the lead has to be one of the members who leave")
  tx.execute("""
    insert into {admin.editable_proposal()} (studio_name, clients, members, lead)
    values ({terms.studio_name}, {terms.clients}::bigint[], {terms.members}::uuid[], {terms.lead})
    on conflict (workspace_id) do update set studio_name = excluded.studio_name,
      clients = excluded.clients, members = excluded.members, lead = excluded.lead
    """)

  // A failure here rolls the proposal back.
  for blocker in open_plan(edit tx, admin.workspace).outline.blockers {
    match blocker {
      :missing_client(client) => fail error.bad_request("{client.id} isn't a client here")
      :missing_member(_) => fail error.bad_request("someone who's to leave isn't a member here")
      :owner_leaves => fail error.bad_request("the owner has to stay")
      :unassigned_license(_) | :unfit_placement(_) => {}
    }
  }

  approvals.drop_stale(edit tx, admin.workspace)
}

fn show_plan(member: Member, edit tx: Tx) -> PlanView {
  plan = open_plan(edit tx, member.workspace)
  found = excerpts.load(edit tx, member.workspace)
  views.of_plan(plan, approvals.load(edit tx, member.workspace), found)
}

fn call_off(admin: Admin, edit tx: Tx) { tx.must_change("delete from {admin.editable_proposal()}") }

fn side_of(member: Member, plan: Plan) -> Side {
  plan.outline.speaks_for(member.id)
    else fail error.forbidden("only the studio's lead or the workspace's owner may do that")
}

data Assigning is Json { side: Side }

// Either side may assign a license to either, since both have to approve the result.
fn assign(member: Member, edit tx: Tx, id: Int, assigning: Assigning) {
  claim if succeeds { approvals.ends_by_dropping_stale(member.workspace) }

  plan = open_plan(edit tx, member.workspace)
  _ = side_of(member, plan)
  if not plan.outline.contested.any(contest => contest.id == id) {
    fail error.not_found("that isn't a contested license")
  }

  tx.execute("""
    insert into {member.workspace.editable_assignments()} (license, side) values ({id}, {assigning.side})
    on conflict (workspace_id, license) do update set side = excluded.side
    """)
  approvals.drop_stale(edit tx, member.workspace)
}

table Destination | placement: Placement? {
  collective      | :collective
  studio          | :studio
  both            | :both
  default         | none
}

type RecordIds = List<Int> where 1 <= it.size <= 1000
data Placing is Json { records: RecordIds, goes_to: Destination }
data Placeable is Row { id: Int, kind: Kind, is_copyable: Bool? }

// Either side may place a record anywhere, since both have to approve the result.
fn place(member: Member, edit tx: Tx, body: http.Later<Placing>) {
  claim if succeeds { approvals.ends_by_dropping_stale(member.workspace) }

  workspace = member.workspace
  _ = side_of(member, open_plan(edit tx, workspace))
  placing = body.read()
  check_placing(edit tx, workspace, placing)

  if placing.goes_to.placement is some(placement) {
    tx.execute("""
      insert into {workspace.editable_placements()} (record_id, goes_to)
      select id, {placement} from unnest({placing.records}::bigint[]) as id
      on conflict (workspace_id, record_id) do update set goes_to = excluded.goes_to
      """)
  } else {
    tx.execute(
      "delete from {workspace.editable_placements()} where record_id = any({placing.records})"
    )
  }

  approvals.drop_stale(edit tx, workspace)
}

// Another workspace's record gets the same answer as one that doesn't exist.
fn check_placing(edit tx: Tx, workspace: Workspace, placing: Placing) {
  found = tx.all<Placeable>(
    "select id, kind, is_copyable from {workspace.records()} where id = any({placing.records})"
  )
  error.check(
    found.size == placing.records.size,
    "a record isn't in this workspace, or is listed twice",
  )
  for record in found {
    error.check(record.kind != :client, "{record.id} is a client, so the terms say where it goes")
    error.check(
      placing.goes_to != :both or record.is_copyable != some(false),
      "license {record.id} can't be copied, so it can't go to both",
    )
  }
}

// The fingerprint says which plan the caller read, so nobody approves an edit that they haven't
// seen.
data Consent is Json { fingerprint: Text }

type State = awaiting_other_side | complete
data Outcome is Json { state: State, studio: Uuid? = none, report: Uuid? = none }

// The second side's approval carries the split out.
fn approve(member: Member, edit tx: Tx, consent: Consent) -> Outcome {
  plan = open_plan(edit tx, member.workspace)
  side = side_of(member, plan)
  if consent.fingerprint != plan.fingerprint {
    fail error.conflict("the plan has changed, so read it again", code: "plan_changed")
  }

  if not plan.outline.blockers.is_empty() {
    fail error.conflict("the plan has blockers to settle first", code: "blocked")
  }

  approvals.give(edit tx, member.workspace, side, member.id, plan.fingerprint)
  given = approvals.load(edit tx, member.workspace)
  if not approvals.is_agreed(plan, given) { return Outcome { state: :awaiting_other_side } }

  studio = separation.carry_out(edit tx, member.workspace, plan, given)
  Outcome { state: :complete, studio: studio.id(), report: plan.outline.id }
}

fn withdraw(member: Member, edit tx: Tx) {
  side = side_of(member, open_plan(edit tx, member.workspace))
  approvals.withdraw(edit tx, member.workspace, side)
}
