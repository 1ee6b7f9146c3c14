// Nobody joins a workspace without agreeing to. An administrator invites an account, and tells that
// person the invitation's id, which only they can accept.
import error
import json { Json }
import sql { Row }
import uuid { Uuid }
import server/db { Page, Tx }
import server/http { SignedIn }
import server/owned
import server/row
import server/verbs { Verbs }
import ./access { Admin, Role }
import ./approvals
import ./roster
import ./workspaces

pub fn add_routes(edit router: http.Router<Text>) {
  router.change("POST /workspaces/:workspace/invitations", invite)
  router.query("GET /workspaces/:workspace/invitations", list_invitations)
  router.change("DELETE /workspaces/:workspace/invitations/:id", withdraw)
  router.change("POST /invitations/:id/acceptance", accept)
}

const max_invitations = 1000
const max_members = 1000

data NewInvitation is Json { account: Uuid, role: Role = :member }
data Invitation is Json, Row { id: Uuid, account: Uuid, role: Role }

// It replaces any earlier one to that account, and doesn't reveal whether there is such an account.
fn invite(admin: Admin, edit tx: Tx, new: NewInvitation) -> http.Created<Invitation> {
  if roster.load(edit tx, admin.workspace).any(person => person.id == new.account) {
    fail error.conflict("they're a member already")
  }

  tx.execute("delete from {admin.editable_invitations()} where account = {new.account}")
  if row.required(tx.one<Int>("select count(*) from {admin.invitations()}")) >= max_invitations {
    fail error.conflict("a workspace has at most {max_invitations} open invitations", code: "quota")
  }

  http.Created(row.required(tx.execute_one<Invitation>("""
    insert into {admin.editable_invitations()} (account, role, inviter)
    values ({new.account}, {new.role}, {admin.id}) returning id, account, role
    """)))
}

fn list_invitations(admin: Admin, edit tx: Tx, paging: owned.Wanted<100>) -> Page<Invitation> {
  tx.page<Invitation>(admin.invitations(), "id", paging.page())
}

fn withdraw(admin: Admin, edit tx: Tx, id: Uuid) {
  tx.must_change("delete from {admin.editable_invitations()} where id = {id}")
}

data Joined is Json { workspace: Uuid }

fn accept(caller: SignedIn<Text>, edit tx: Tx, id: Uuid) -> Joined {
  claim if succeeds {
    any access.join returned some(joined) { approvals.ends_by_dropping_stale(joined) }
  }

  // The workspace is locked before the caller is, or their joining another would wait too.
  invitation = access.lock_invitation(edit tx, id)
  workspaces.check_can_join(caller, edit tx)
  workspace = error.found(access.join(edit tx, caller, error.found(invitation)))

  // A failure here rolls the membership back.
  if roster.load(edit tx, workspace).size > max_members {
    fail error.conflict("a workspace has at most {max_members} members", code: "quota")
  }

  approvals.drop_stale(edit tx, workspace)
  Joined { workspace: workspace.id() }
}
