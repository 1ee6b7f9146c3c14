// A workspace service that can divide a design collective into two independent tenants. Any number
// of copies can share the database. NOTES.md has the rules that must always hold, and README.md
// says what checks each of them.

import cores
import keys
import settings
import system
import server/config
import server/db { Db }
import server/http
import ./access
import ./accounts
import ./approvals
import ./database
import ./excerpts
import ./invitations
import ./records
import ./reports
import ./separation
import ./splits
import ./turns
import ./workspaces

// Only these handlers write to the database, so a new one has to be put in one of these groups.
claim never uses Db.write except [
  // These can change a plan, so each claims `approvals.ends_by_dropping_stale`.
  invitations.accept,
  records.add_record,
  records.delete_record,
  records.edit_record,
  splits.assign,
  splits.place,
  splits.propose,
  workspaces.hand_over,
  workspaces.remove_member,
  workspaces.set_role,

  // These write nothing that an open plan is made from, or else they close the split.
  accounts.add_account,
  accounts.replace_token,
  invitations.invite,
  invitations.withdraw,
  splits.approve,
  splits.call_off,
  splits.withdraw,
  workspaces.add_workspace,
]

// No change is saved without ending stale approvals, unless its handler is named here. The
// library calls `Tx.record` between a handler and its commit, so this covers a new route too.
claim before db.Tx.record inside db.change {
  approvals.drop_stale returned _
    or accounts.add_account returned _
    or accounts.replace_token returned _
    or invitations.invite returned _
    or invitations.withdraw returned _
    or splits.approve returned _
    or splits.call_off returned _
    or splits.withdraw returned _
    or workspaces.add_workspace returned _
    or records.edit_record returned _  // It claims to end them whenever it writes.
}

// No change to a record is saved without being counted if it's a leaver's, unless it's the split.
claim before db.Tx.record inside db.change {
  access.Workspace.editable_records never called
    or access.Member.count_edit_if_leaving returned _
    or splits.approve returned _
    or records.edit_record returned _  // It claims to count whenever it writes.
}

// These say which of them can write what a plan is made from, so that one which can change a plan
// can't be put in the second group by mistake.
claim never uses access.Admin.editable_proposal except [splits.propose, splits.call_off]

claim never uses access.Member.count_edit_if_leaving except [
  records.add_record,
  records.delete_record,
  records.edit_record,
]

claim never uses access.Workspace.editable_assignments except [splits.assign]
claim never uses access.Workspace.editable_placements except [splits.place]
claim never uses access.join except [invitations.accept]
claim never uses access.Owner.hand_over except [workspaces.hand_over]

claim never uses access.Admin.editable_memberships except [
  workspaces.remove_member,
  workspaces.set_role,
]

claim never uses access.Workspace.editable_records except [
  records.add_record,
  records.delete_record,
  records.edit_record,
  separation.carry_out,
]

// A change to what a record uses has to raise its version too, which the database can't check.
claim never uses access.Workspace.editable_usages except [
  records.add_record,
  records.delete_record,
  records.edit_record,
  separation.carry_out,
]

// Excerpts are only read to be shown, and never to make a plan or to judge an approval.
claim never uses excerpts.load except [splits.show_plan, separation.carry_out]

fn add_routes(edit router: http.Router<Text>) {
  accounts.add_routes(edit router)
  workspaces.add_routes(edit router)
  invitations.add_routes(edit router)
  records.add_routes(edit router)
  splits.add_routes(edit router)
  reports.add_routes(edit router)
  router.health("/healthz", () => true)
}

// The most bytes that any request's body may have.
const max_body = 256 << 10

// HOSTS lists the names that the server answers to, and DATABASE_URL names the database.
fn main() {
  system.private_file_modes()
  host = settings.host("HOST") else "127.0.0.1"
  port = settings.port("PORT") else 8080
  operator_token =
    Keys.get("OPERATOR_TOKEN") else fail config.invalid("OPERATOR_TOKEN", "it isn't set")
  if not keys.has_min_size(operator_token, 16) {
    fail config.invalid("OPERATOR_TOKEN", "it's under 16 bytes, so it could be guessed")
  }

  // Planning the largest split takes about as long as the default CPU limit, and any edit may do
  // it.
  http_config = http.Config { max_body, cpu: 5s, staff_role: access.operator_rank }

  // Check the settings first, since a migration can't be undone.
  http_config.validate(host)

  // Read committed is enough, since every change locks its workspace first (see access.Member).
  var opened = db.open_from_settings(db.all_read_committed())
  opened.migrate<database.Migrations>()

  cores.each(config.core_count(port), _ => {
    with Db = opened {
      http.serve(
        host,
        port,
        http_config,
        request => access.sign_in(request, operator_token),
        http.json_errors,
        add_routes,
        order: turns.InTurn { max_body },
      )
    }
  })
}
