// Workspaces, and who belongs to them.
import error
import format
import json { Json }
import sql { Row }
import uuid { Uuid }
import server/db { Page, Tx }
import server/http { Created, SignedIn }
import server/owned
import server/verbs { Verbs }
import ./access { Admin, Member, Role }
import ./approvals
import ./names { Name }
import ./roster { Person }

pub fn add_routes(edit router: http.Router<Text>) {
  router.change("POST /workspaces", add_workspace)
  router.query("GET /workspaces", list_workspaces)
  router.query("GET /workspaces/:workspace/members", list_members)
  router.change("PUT /workspaces/:workspace/members/:id", set_role)
  router.change("DELETE /workspaces/:workspace/members/:id", remove_member)
  router.change("PUT /workspaces/:workspace/owner", hand_over)
}

const max_workspaces = 100

// Refuses a caller who may not belong to one more workspace.
pub fn check_can_join(caller: SignedIn<Text>, edit tx: Tx) {
  if caller.role == access.operator_rank {
    fail error.forbidden("the operator can't belong to a workspace")
  }

  tx.lock(caller.owner())
  if tx.all<Uuid>("select id from {access.workspaces_of(caller)}").size >= max_workspaces {
    fail error.conflict("you're in {max_workspaces} workspaces already", code: "quota")
  }
}

data NewWorkspace is Json { name: Name }
data Added is Json { id: Uuid }

fn add_workspace(caller: SignedIn<Text>, edit tx: Tx, new: NewWorkspace) -> Created<Added> {
  check_can_join(caller, edit tx)
  founded = access.found_workspace(edit tx, new.name, access.account_id(caller), last_record_id: 0)
  Created(Added { id: founded.id() })
}

data Summary is Json, Row { id: Uuid, name: Text }

fn list_workspaces(
  caller: SignedIn<Text>,
  edit tx: Tx,
  paging: owned.Wanted<100>,
) -> Page<Summary> {
  tx.page<Summary>(access.workspaces_of(caller), "name, id", paging.page())
}

data Listed is Json { person: format.Flat<Person>, is_owner: Bool }
data Roster is Json { items: List<Listed> }

fn list_members(member: Member, edit tx: Tx) -> Roster {
  owner = member.workspace.owner(edit tx)
  items = roster.load(edit tx, member.workspace).map(person => {
    Listed { is_owner: person.id == owner, person: format.Flat { value: person } }
  })

  Roster { items }
}

data NewRole is Json { role: Role }

// A rule in the database refuses to demote the owner, or to remove them.
fn set_role(admin: Admin, edit tx: Tx, id: Uuid, new: NewRole) {
  claim if succeeds { approvals.ends_by_dropping_stale(admin.workspace) }

  tx.must_change(
    "update {admin.editable_memberships()} set role = {new.role} where account_id = {id}"
  )
  if new.role != :admin {
    tx.execute("delete from {admin.editable_invitations()} where inviter = {id}")
  }

  approvals.drop_stale(edit tx, admin.workspace)
}

fn remove_member(admin: Admin, edit tx: Tx, id: Uuid) {
  claim if succeeds { approvals.ends_by_dropping_stale(admin.workspace) }

  tx.must_change("delete from {admin.editable_memberships()} where account_id = {id}")
  approvals.drop_stale(edit tx, admin.workspace)
}

data NewOwner is Json { account: Uuid }

// The former owner stays an administrator.
fn hand_over(member: Member, edit tx: Tx, body: http.Later<NewOwner>) {
  claim if succeeds { approvals.ends_by_dropping_stale(member.workspace) }

  owner = member.as_owner(edit tx)
  account = body.read().account
  people = roster.load(edit tx, member.workspace)
  error.check(
    people.any(person => person.id == account and person.role == :admin),
    "the new owner has to be an administrator here",
  )

  owner.hand_over(edit tx, account)
  approvals.drop_stale(edit tx, member.workspace)
}
