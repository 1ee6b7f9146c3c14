// What an older build left in the database still works once this one has migrated it.
import keys
import sql
import server/db { Schema }
import server/scenarios
import server/test_db
import /src/database
import /src/main { fake_keys, with_database }
import ./helpers/desks { Desk, excerpts_in, named, sign_in_again }

with scenarios
with Keys, keys.KeyChecks = fake_keys()

// The builds that an upgrade may start from. Migrations are only ever added at the end, so each
// build had the first so many of today's. A row's comment names the first that it lacked.
table OldBuild        | migrations: Size {
  before_counters     | 10  // stop_record_sequence
  with_key_statistics | 14  // The drop of edit_raises_version, for no_statistics_on_record_keys
  before_owners       | 18  // add_workspace_owner
  before_placements   | 22  // create_placement
  before_excerpts     | 23  // add_leaver_edits, since excerpts needed none
  before_leaver_edits | 23  // add_leaver_edits
  with_leaver_edits   | 24  // None, so far.
}

// Starts today's server on a database where that build has left those rows.
fn upgrade_from(build: OldBuild, rows: [Sql], scene: fn()) {
  with_database(database.Migrations.steps[..build.migrations], rows, scene)
}

// Signs in as the account that `query` gives first, at the workspace that it gives second.
fn sign_in_as(query: Sql) -> Desk {
  [some(id), some(workspace)] =
    test_db.rows(query)[0] else panic("that isn't an account and a workspace")
  sign_in_again(id, workspace)
}

// ## Records

// Ann's workspace has had three records, and has deleted the last.
const rows_before_counters: Sql = """
  insert into account (name) values ('ann');
  with added as (insert into workspace (name) values ('Old') returning id)
  insert into membership select added.id, account.id, 'admin' from added, account;
  insert into record (workspace_id, kind, name, body, author)
  select id, 'client', 'Acme', '', 'ann' from workspace, generate_series(1, 3);
  delete from record where id = 3
  """

test "a workspace from before the counters numbers on from the shared sequence" {
  upgrade_from(:before_counters, [rows_before_counters], () => {
    ann = sign_in_as("select account_id, workspace_id from membership")
    _ = ann.add(:client, "Zenith")
    expect ann.ids() == Set.of([1, 2, 4])
  })
}

// A thousand records that use each other, which Postgres has analyzed.
const analyzed_rows: Sql = """
  insert into account (name) values ('ann');
  with added as (insert into workspace (name, last_record_id) values ('Old', 1000) returning id)
  insert into membership select added.id, account.id, 'admin' from added, account;
  insert into record (workspace_id, id, kind, name, body, author)
  select id, n, 'template', 'Deck', '', 'ann' from workspace, generate_series(1, 1000) as n;
  insert into usage select workspace_id, id, id - 1 from record where id > 1;
  analyze record, usage
  """

test "an upgrade drops the statistics that Postgres had on records' keys, and keeps the rows" {
  upgrade_from(:with_key_statistics, [analyzed_rows], () => {
    expect test_db.rows("""
      select attname from pg_stats where tablename in ('record', 'usage')
        and attname in ('workspace_id', 'id', 'parent', 'record_id', 'asset')
      """)
      .is_empty()
    expect test_db.rows("select attname from pg_stats where attname = 'is_copyable'").size == 1
    expect test_db.rows("select asset from usage").size == 999
  })
}

// ## Owners

// Accounts 1 to 4 are in each workspace, and all but the first administer it. Their ids sort by
// number, and their names the other way. Each workspace is named for those who are leaving it.
const rows_before_owners: Sql = """
  insert into account (id, name)
  select (n || '0000000-0000-4000-8000-000000000000')::uuid, 'person ' || 5 - n
  from generate_series(4, 1, -1) as n;
  with added as (
    insert into workspace (name, last_record_id)
    values ('', 1), ('1', 1), ('2', 1), ('23', 1), ('234', 1), ('3', 1) returning id)
  insert into membership
  select added.id, account.id, case name when 'person 4' then 'member' else 'admin' end
  from added, account;
  insert into record (workspace_id, id, kind, name, body, author)
  select id, 1, 'client', 'Acme', '', 'ann' from workspace;
  insert into proposal (workspace_id, studio_name, clients, members, lead)
  select workspace.id, 'Studio', array[1], array_agg(account.id), (array_agg(account.id))[1]
  from workspace join account on strpos(workspace.name, left(account.id::text, 1)) > 0
  group by workspace.id;
  insert into approval (workspace_id, side, approver, fingerprint)
  select workspace_id, 'studio', lead, 'approved' from proposal;
  insert into report (workspace_id, id, side, studio_name, document)
  select id, id, 'collective', 'Gone', json_build_object('studio_name', 'Gone') from workspace
  """

test "an upgrade gives each workspace to its first administrator by id, passing over leavers" {
  upgrade_from(:before_owners, [rows_before_owners], () => {
    owners = test_db.rows("select name || ':' || left(owner::text, 1) from workspace order by name")
    expect owners.map(row => row[0] else "") == [":2", "1:2", "2:3", "23:4", "234:2", "3:2"]
  })
}

test "an upgrade ends the approvals that stand, and leaves open splits and old reports" {
  upgrade_from(:before_owners, [rows_before_owners], () => {
    for (leavers, blockers) in [("2", "[]"), ("234", `[{"reason":"owner_leaves"}]`)] {
      owner = sign_in_as("select owner, id from workspace where name = {leavers}")
      expect owner.approval_count() == 0 and owner.get("/split").json_at("blockers") == blockers
      expect owner.get("/reports/{owner.workspace}").body == `{"studio_name" : "Gone"}`
    }
  })
}

// ## Open splits

// Ann owns the workspace, and Bo is to leave with Acme. Both clients use Deck. Each id that a
// fingerprint covers is fixed.
const open_split: Sql = """
  insert into account (id, name) values
    ('10000000-0000-4000-8000-000000000000', 'ann'), ('20000000-0000-4000-8000-000000000000', 'bo');
  with added as (
    insert into workspace (name, last_record_id, owner)
    select 'Old', 5, id from account where name = 'ann' returning id)
  insert into membership select added.id, account.id, 'admin' from added, account;
  insert into record (workspace_id, id, kind, name, body, author)
  select workspace.id, n, kind, title, 'old', 'ann' from workspace, (values
    (1, 'client', 'Acme'), (2, 'client', 'Zenith'), (3, 'template', 'Deck')) as old (n, kind, title);
  insert into usage select id, record_id, 3 from workspace, generate_series(1, 2) as record_id;
  insert into proposal (workspace_id, id, studio_name, clients, members, lead)
  select workspace.id, '30000000-0000-4000-8000-000000000000', 'Studio', array[1], array[account.id], account.id
  from workspace, account where account.name = 'bo'
  """

// Deck uses record 4, a font that's contested and is assigned to the studio.
const assigned_font: Sql = """
  insert into record (workspace_id, id, kind, name, body, is_copyable, author)
  select id, 4, 'license', 'Font', 'old', false, 'ann' from workspace;
  insert into usage select id, 3, 4 from workspace;
  insert into assignment select id, 4, 'studio' from workspace
  """

fn comment_on_deck(id: Int) -> Sql {
  """
    insert into record (workspace_id, id, kind, body, parent, author)
    select id, {id}, 'comment', 'Check the margins', 3, 'ann' from workspace
    """
}

fn approved_by_bo(fingerprint: Str) -> Sql {
  """
    insert into approval (workspace_id, side, approver, fingerprint)
    select workspace_id, 'studio', lead, {fingerprint} from proposal
    """
}

// What the last build without placements gave as the fingerprint of the plan in this test.
const fingerprint_before_placements: Str =
  "42dc63bd3669e2707ae4cf54787f56bc8aedcb960b7e79f2193b3f8c12d7e14d"

test "a split from before placements keeps its fingerprint and its approval" {
  rows = [
    open_split,
    assigned_font,
    comment_on_deck(5),
    approved_by_bo(fingerprint_before_placements),
  ]
  upgrade_from(:before_placements, rows, () => {
    ann = sign_in_as("select owner, id from workspace")
    expect ann.fingerprint() == fingerprint_before_placements
    expect ann.patch(2, named("Zenith Ltd")).status() == 200 and ann.approval_count() == 1
    expect ann.approve().text_at("state") == "complete"
  })
}

// What the last build without excerpts gave as the fingerprint of `open_split`, with comment 4 on
// Deck.
const fingerprint_before_excerpts: Str =
  "48df09f9aa8886ab427f887b5bcd4299ab7e50ae084504484485c5458cd9b915"

// An earlier split left this. Its id is the workspace's.
const old_report: Sql = """
  insert into report (workspace_id, id, side, studio_name, document)
  select id, id, 'collective', 'Gone', '\{"records":[\{"id":4,"kind":"comment","goes_to":"both"}]}' from workspace
  """

test "a split from before excerpts keeps its fingerprint and its approval, and a report its text" {
  rows = [open_split, comment_on_deck(4), approved_by_bo(fingerprint_before_excerpts), old_report]
  upgrade_from(:before_excerpts, rows, () => {
    ann = sign_in_as("select owner, id from workspace")
    expect ann.fingerprint() == fingerprint_before_excerpts
    expect ann.entry(4).excerpt == "Check the margins"
    expect ann.patch(2, named("Zenith Ltd")).status() == 200 and ann.approval_count() == 1
    report = ann.get("/reports/{ann.approve().text_at("report")}")
    expect excerpts_in(report) == Map.of_pairs([(4, "Check the margins")])
    expect ann.get("/reports/{ann.workspace}").body
      == `{"records":[{"id":4,"kind":"comment","goes_to":"both"}]}`
  })
}

// Bo has edited Zenith while the split was open, and the approval that stands is Ann's.
const leavers_old_edit: Sql = """
  update record set body = 'by Bo', version = 2 where id = 2;
  update approval set side = 'collective', approver = (select owner from workspace)
  """

test "a leaver's edit from before the upgrade doesn't count, but the next one does" {
  rows = [
    open_split,
    comment_on_deck(4),
    approved_by_bo(fingerprint_before_excerpts),
    leavers_old_edit,
  ]
  upgrade_from(:before_leaver_edits, rows, () => {
    bo = sign_in_as("select lead, workspace_id from proposal")
    expect bo.fingerprint() == fingerprint_before_excerpts
    expect bo.get("/split").text_at("approvals.0.side") == "collective"
    expect bo.patch(2, `{"body":"by Bo again"}`).status() == 200 and bo.approval_count() == 0
  })
}

// The comment is placed with the collective, and Bo has changed records twice.
const placement_and_leavers_edits: Sql = """
  insert into placement select id, 5, 'collective' from workspace;
  update proposal set leaver_edits = 2
  """

// What that build showed for this test's rows, with line breaks added.
const plan_with_leaver_edits: [u8] = embed "plan_with_leaver_edits.json"

test "a split with a placement and a leaver's edits keeps its fingerprint, and is shown as it was" {
  rows = [open_split, assigned_font, comment_on_deck(5), placement_and_leavers_edits]
  upgrade_from(:with_leaver_edits, rows, () => {
    ann = sign_in_as("select owner, id from workspace")
    expect ann.get("/split").body == plan_with_leaver_edits.utf8_lossy().replace("\n", "")
  })
}
