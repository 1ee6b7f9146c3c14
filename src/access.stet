// Who is calling, and which rows they may reach. A statement takes each table from one of these
// functions, and the library adds the condition that keeps it to one workspace or account, so a
// handler can't forget it.
//
// The library's `owned` and `caller.owner()` are about whose rows those are, and have nothing to do
// with a workspace's owner.

import error
import json { Json }
import keys
import sql { Row }
import uuid { Uuid }
import server/auth
import server/db { Tx }
import server/http { SignedIn, Staff }
import server/owned
import server/row
import server/tables
import server/verbs

// ## Accounts

// The operator is the library's staff. Their own token has no rights in a workspace, but they're
// trusted, since they can issue anyone's.
pub const operator_rank = 1

data TokenHolder is Row { id: Uuid }

// The operator's token is a setting. Every other is stored, as its hash.
pub fn sign_in(request: http.SignInRequest, operator_token: keys.Key) -> auth.SignIn<Text> {
  proof = auth.verify_key("OPERATOR_TOKEN", request.bearer(), operator_token) catch e {
    return auth.key_unavailable(e)
  }

  if proof is not none {
    return auth.by_proof_lookup(proof, _ => :found("{uuid.nil}", operator_rank))
  }

  auth.by_hash(request.bearer(), hash => {
    holder = Accounts.whole().find_by_token<TokenHolder>("token_hash", hash) else return :unknown
    :found("{holder.id}", 0)
  })
}

pub type Accounts {}

Accounts is tables.OfMember {
  name = "account"
  member_column = "id"
}

pub fn all_accounts(operator: Staff<Text>) -> sql.Writable<Accounts, sql.Everyone> {
  Accounts.whole().for_staff(operator)
}

pub fn account_id(caller: SignedIn<Text>) -> Uuid {
  uuid.parse(caller.id) else panic("sign_in gives only UUIDs")
}

// ## Workspaces

pub type WorkspaceKind {}
pub WorkspaceKind is auth.TenantKind { name = "workspace" }

// Access to one workspace's rows. It comes from a membership, or from founding the workspace.
pub type Workspace { tenant: owned.TenantOf<WorkspaceKind> }

pub fn Workspace.id(self) -> Uuid {
  uuid.parse(@tenant.id) else panic("a workspace's id is a UUID")
}

pub type Workspaces {}

Workspaces is tables.OfTenant {
  Tenant = WorkspaceKind
  name = "workspace"
  tenant_column = "id"
}

pub fn workspaces_of(caller: SignedIn<Text>) -> sql.Rows<Workspaces> {
  Workspaces.readable_in(Memberships.tenants_of(caller.owner()))
}

// Creates a workspace whose only member is its owner. Its new records are numbered from after
// `last_record_id`.
pub fn found_workspace(edit tx: Tx, name: Str, owner: Uuid, last_record_id: Int) -> Workspace {
  tenant = Workspaces.add_tenant(
    edit tx,
    "name = {name}, owner = {owner}, last_record_id = {last_record_id}",
  )
  tx.execute(
    "insert into {Memberships.writable(tenant)} (account_id, role) values ({owner}, 'admin')"
  )
  Workspace { tenant }
}

// The owner's account. A rule in the database keeps them an administrator.
pub fn Workspace.owner(self, edit tx: Tx) -> Uuid {
  row.required(tx.one<Uuid>("select owner from {Workspaces.readable(@tenant)}"))
}

// ## Members

pub type Role = member | admin
pub Role is Json
pub Role is Row

data Membership is Row { role: Role }
pub type Memberships {}

Memberships is tables.OfTenant {
  Tenant = WorkspaceKind
  name = "membership"
  tenant_column = "workspace_id"
}

Memberships is tables.Admits {
  Row = Membership
  member_column = "account_id"
}

pub fn Workspace.memberships(self) -> sql.Rows<Memberships> { Memberships.readable(@tenant) }

pub data AccountName is Row { id: Uuid, name: Text }

pub fn Workspace.people(self) -> sql.Rows<AccountName> {
  Accounts.readable_of_members(Memberships.members_of(@tenant))
}

// This only says whose turn a request waits for (see turns.stet), and admits nobody.
pub fn is_member(edit tx: Tx, account: Uuid, workspace: Uuid) -> Bool {
  tenant = owned.owner_by_row_in(edit tx, Workspaces.whole(), "id", workspace) else return false
  tx.one<Role>("select role from {Memberships.readable(tenant)} where account_id = {account}")
    is not none
}

data InWorkspace { workspace: Uuid }

// A caller who belongs to the workspace in the path. Anyone else gets 404. Admitting one for a
// change locks the workspace, so its changes take turns, and what one reads stays true until it
// commits.
pub check Member {
  pub readonly workspace: Workspace,
  pub readonly id: Uuid,
  pub readonly role: Role,
}

fn admit_member(caller: SignedIn<Text>, given: InWorkspace, edit tx: Tx) -> Member {
  (tenant, membership) = Memberships.admit_in(edit tx, caller.owner(), "{given.workspace}")
  Member { workspace: Workspace { tenant }, id: account_id(caller), role: membership.role }
}

pub Member is verbs.Caller<Text> {
  checks = ["member"]
  fn admit(take by: SignedIn<Text>, given: InWorkspace, edit tx: Tx) -> Member {
    admit_member(by, given, edit tx)
  }
}

// A member who administers the workspace.
pub check Admin { pub readonly workspace: Workspace, pub readonly id: Uuid }

pub Admin is verbs.Caller<Text> {
  checks = ["member", "admin"]
  fn admit(take by: SignedIn<Text>, given: InWorkspace, edit tx: Tx) -> Admin {
    member = admit_member(by, given, edit tx)
    if member.role != :admin { fail error.forbidden("only an administrator may do that") }
    Admin { workspace: member.workspace, id: member.id }
  }
}

pub fn Admin.editable_memberships(self) -> sql.Writable<Memberships> {
  Memberships.writable(@workspace.tenant)
}

// The member who owns the workspace. Nobody else can hand it over, or change whether a license
// can be copied.
pub check Owner { workspace: Workspace }

// A handler asks for this, and doesn't take it as its caller, so that a former owner who repeats a
// handover is still sent the first reply.
pub fn Member.as_owner(self, edit tx: Tx) -> Owner {
  claim if succeeds {
    any Workspace.owner(asked) returned owner { asked == @workspace and owner == @id }
  }

  if @workspace.owner(edit tx) != @id { fail error.forbidden("only the owner may do that") }
  Owner { workspace: @workspace }
}

pub fn Owner.hand_over(self, edit tx: Tx, account: Uuid) {
  tx.must_change("update {Workspaces.writable(@workspace.tenant)} set owner = {account}")
}

// ## Invitations

pub type Invitations {}

Invitations is tables.OfTenant {
  Tenant = WorkspaceKind
  name = "invitation"
  tenant_column = "workspace_id"
}

pub fn Admin.invitations(self) -> sql.Rows<Invitations> { Invitations.readable(@workspace.tenant) }

pub fn Admin.editable_invitations(self) -> sql.Writable<Invitations> {
  Invitations.writable(@workspace.tenant)
}

// Finds the workspace that an invitation is to, whoever it's for. That admits nobody, so only this
// file sees it.
fn inviting_workspace(edit tx: Tx, invitation: Uuid) -> Workspace? {
  Workspace { tenant: try owned.owner_by_row_in(edit tx, Invitations.whole(), "id", invitation) }
}

// This only says whose turn an acceptance waits for (see turns.stet), and locks nothing.
pub fn inviting_workspace_id(edit tx: Tx, invitation: Uuid) -> Uuid? {
  (try inviting_workspace(edit tx, invitation)).id()
}

// An invitation whose workspace this transaction has locked. It may be someone else's, or have
// ended during the wait.
pub type LockedInvitation { id: Uuid, workspace: Workspace }

// Waits for the other changes to an invitation's workspace. It's none if there's no such
// invitation.
pub fn lock_invitation(edit tx: Tx, id: Uuid) -> LockedInvitation? {
  workspace = try inviting_workspace(edit tx, id)
  tx.lock(workspace.tenant)
  LockedInvitation { id, workspace }
}

// Uses up an invitation, and makes the caller a member. It's none unless the invitation is theirs.
pub fn join(edit tx: Tx, caller: SignedIn<Text>, invitation: LockedInvitation) -> Workspace? {
  (tenant, account) = (invitation.workspace.tenant, account_id(caller))
  role = try tx.execute_one<Role>("""
    delete from {Invitations.writable(tenant)} where id = {invitation.id} and account = {account}
    returning role
    """)

  tx.execute(
    "insert into {Memberships.writable(tenant)} (account_id, role) values ({account}, {role})"
  )
  invitation.workspace
}

// ## Records

pub type Records {}

Records is tables.OfTenant {
  Tenant = WorkspaceKind
  name = "record"
  tenant_column = "workspace_id"
  fixed = ["id", "kind", "author"]
}

// One record's use of an asset.
pub data Usage is Row { record_id: Int, asset: Int }

pub type Usages {}

Usages is tables.OfTenant {
  Tenant = WorkspaceKind
  name = "usage"
  tenant_column = "workspace_id"
}

pub fn Workspace.records(self) -> sql.Rows<Records> { Records.readable(@tenant) }
pub fn Workspace.editable_records(self) -> sql.Writable<Records> { Records.writable(@tenant) }
pub fn Workspace.usages(self) -> sql.Rows<Usages> { Usages.readable(@tenant) }
pub fn Workspace.editable_usages(self) -> sql.Writable<Usages> { Usages.writable(@tenant) }

pub fn Workspace.last_record_id(self, edit tx: Tx) -> Int {
  row.required(tx.one<Int>("select last_record_id from {Workspaces.readable(@tenant)}"))
}

// An id is never given twice, or a new record could pass for a deleted one that a split names.
pub fn Workspace.new_record_id(self, edit tx: Tx) -> Int {
  row.required(tx.execute_one<Int>("""
    update {Workspaces.writable(@tenant)} set last_record_id = last_record_id + 1
    returning last_record_id
    """))
}

// ## Splits

pub type Proposals {}

Proposals is tables.OfTenant {
  Tenant = WorkspaceKind
  name = "proposal"
  tenant_column = "workspace_id"
}

pub type Assignments {}

Assignments is tables.OfTenant {
  Tenant = WorkspaceKind
  name = "assignment"
  tenant_column = "workspace_id"
  outlives = ["side"]  // It doesn't belong to that side's approval.
}

pub fn Workspace.proposal(self) -> sql.Rows<Proposals> { Proposals.readable(@tenant) }
pub fn Workspace.assignments(self) -> sql.Rows<Assignments> { Assignments.readable(@tenant) }

pub fn Admin.editable_proposal(self) -> sql.Writable<Proposals> {
  Proposals.writable(@workspace.tenant)
}

// Each route that adds, edits or deletes a record calls this. The split itself doesn't, since it
// closes the proposal. If the open split names this member as leaving, its count goes up. The
// fingerprint covers that, so no earlier one ever comes back.
pub fn Member.count_edit_if_leaving(self, edit tx: Tx) {
  tx.execute("""
    update {Proposals.writable(@workspace.tenant)} set leaver_edits = coalesce(leaver_edits, 0) + 1
    where {@id} = any(members)
    """)
}

pub fn Workspace.editable_assignments(self) -> sql.Writable<Assignments> {
  Assignments.writable(@tenant)
}

pub type Placements {}

Placements is tables.OfTenant {
  Tenant = WorkspaceKind
  name = "placement"
  tenant_column = "workspace_id"
}

pub fn Workspace.placements(self) -> sql.Rows<Placements> { Placements.readable(@tenant) }

pub fn Workspace.editable_placements(self) -> sql.Writable<Placements> {
  Placements.writable(@tenant)
}

pub type Approvals {}

Approvals is tables.OfTenant {
  Tenant = WorkspaceKind
  name = "approval"
  tenant_column = "workspace_id"
}

pub fn Workspace.approvals(self) -> sql.Rows<Approvals> { Approvals.readable(@tenant) }
pub fn Workspace.editable_approvals(self) -> sql.Writable<Approvals> { Approvals.writable(@tenant) }

// Closes the proposal, and moves the leavers' memberships. The lead is in the studio already.
// Both sides' approval allows this, whatever the caller's role, so package.stet limits its use.
pub fn finish_split(edit tx: Tx, collective: Workspace, studio: Workspace, leavers: [Uuid]) {
  tx.must_change("delete from {Proposals.writable(collective.tenant)}")
  tx.execute("""
    insert into {Memberships.writable(studio.tenant)} (account_id, role)
    select leaver, 'member' from unnest({leavers}::uuid[]) as leaver
    on conflict (workspace_id, account_id) do nothing
    """)
  tx.execute(
    "delete from {Memberships.writable(collective.tenant)} where account_id = any({leavers})"
  )
}

// ## Reports

pub type Reports {}

Reports is tables.OfTenant {
  Tenant = WorkspaceKind
  name = "report"
  tenant_column = "workspace_id"
  outlives = ["side"]  // It doesn't belong to that side's approval.
  fixed = ["document"]
}

pub fn Workspace.reports(self) -> sql.Rows<Reports> { Reports.readable(@tenant) }
pub fn Workspace.editable_reports(self) -> sql.Writable<Reports> { Reports.writable(@tenant) }
