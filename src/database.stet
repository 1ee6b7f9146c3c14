// The tables. Every statement in the program is checked against them.
import server/db
import server/db_rules
import server/idempotency_sql

pub type Migrations {}

// At startup the server runs any of these that it hasn't run before. To change a table, add a step
// at the end, and never edit one that has run.
pub Migrations is db.Schema {
  steps = [
    db.app_id("7a4e2c182804e9fe"),
    idempotency_sql.create_table,
    db.step(
      "create_account",
      """
        create table account (
          id uuid primary key default gen_random_uuid(),
          name text not null,
          token_hash bytea unique)
        """,
    ),
    db.step(
      "create_workspace",
      """
        create table workspace (
          id uuid primary key default gen_random_uuid(),
          name text not null);
        create table membership (
          workspace_id uuid not null references workspace,
          account_id uuid not null references account,
          role text not null check (role in ('member', 'admin')),
          primary key (workspace_id, account_id));
        create index membership_by_account on membership (account_id)
        """,
    ),
    db_rules.always(
      "workspace_has_admin",
      "workspace",
      "exists (select 1 from membership where workspace_id = workspace.id and role = 'admin')",
      message: "a workspace has to keep an administrator",
    ),
    // Each reference's key includes the workspace, so no record can refer to another workspace's.
    // A record keeps its id in a split, and a copy has its original's.
    db.step(
      "create_record",
      """
        create table record (
          workspace_id uuid not null references workspace,
          id bigserial,
          kind text not null,
          name text,
          body text not null,
          parent bigint,
          is_copyable boolean,
          author text not null,
          version bigint not null default 1,
          primary key (workspace_id, id),
          foreign key (workspace_id, parent) references record (workspace_id, id),
          check ((kind = 'license') = (is_copyable is not null)));
        create index record_by_parent on record (workspace_id, parent);
        create table usage (
          workspace_id uuid not null references workspace,
          record_id bigint not null,
          asset bigint not null,
          primary key (workspace_id, record_id, asset),
          foreign key (workspace_id, record_id) references record (workspace_id, id),
          foreign key (workspace_id, asset) references record (workspace_id, id));
        create index usage_by_asset on usage (workspace_id, asset)
        """,
    ),
    // A proposal's clients and members have no foreign keys, since they may go while it's open.
    // Its plan is then blocked.
    db.step(
      "create_proposal",
      """
        create table proposal (
          workspace_id uuid primary key references workspace,
          id uuid not null default gen_random_uuid(),
          studio_name text not null,
          clients bigint[] not null,
          members uuid[] not null,
          lead uuid not null);
        create table assignment (
          workspace_id uuid not null references proposal on delete cascade,
          license bigint not null,
          side text not null check (side in ('collective', 'studio')),
          primary key (workspace_id, license),
          foreign key (workspace_id, license) references record (workspace_id, id) on delete cascade)
        """,
    ),
    db.step(
      "create_approval",
      """
        create table approval (
          workspace_id uuid not null references proposal on delete cascade,
          side text not null check (side in ('collective', 'studio')),
          approver uuid not null,
          fingerprint text not null,
          approved_at timestamptz not null default now(),
          primary key (workspace_id, side))
        """,
    ),
    db.step(
      "create_report",
      """
        create table report (
          workspace_id uuid not null references workspace,
          id uuid not null,
          side text not null check (side in ('collective', 'studio')),
          studio_name text not null,
          completed_at timestamptz not null default now(),
          document text not null,
          primary key (workspace_id, id))
        """,
    ),
    // An invitation ends with the membership of whoever sent it.
    db.step(
      "create_invitation",
      """
        create table invitation (
          workspace_id uuid not null references workspace,
          id uuid primary key default gen_random_uuid(),
          account uuid not null,
          role text not null check (role in ('member', 'admin')),
          inviter uuid not null,
          unique (workspace_id, account),
          foreign key (workspace_id, inviter) references membership on delete cascade)
        """,
    ),
    // Each workspace numbers its own records, since the gaps in a shared sequence count everyone
    // else's. Neither column has a default, so a build that's still using the sequence fails, and
    // doesn't take an id that the counter would give again.
    db.step("stop_record_sequence", "alter table record alter id drop default").block_rollback(),
    db.step(
      "add_record_counter",
      """
        alter table workspace add last_record_id bigint not null default 0;
        alter table workspace alter last_record_id drop default;
        update workspace set last_record_id = (select last_value from record_id_seq)
        """,
    ),
    db.step("drop_record_sequence", "drop sequence record_id_seq"),
    // A fingerprint knows a record's contents only by its version. Carrying out a split alters
    // records without raising theirs, but it has closed the proposal by the time that it commits.
    db_rules.on_update(
      "edit_raises_version",
      "record",
      "new.version > old.version or not exists (select 1 from proposal where workspace_id = new.workspace_id)",
    ),
    // Postgres is to keep no statistics on the keys of these two tables. Those make it take a
    // workspace that it hasn't seen, such as a new studio, for a single row. Any index that starts
    // with the workspace then seems as good as the right one, so each lookup, even a foreign key's,
    // may read the whole workspace. Giving a column the type that it has drops its old statistics,
    // and rewrites nothing, but can't be done under a rule.
    db_rules.drop("edit_raises_version"),
    db.step(
      "no_statistics_on_record_keys",
      """
        alter table record
          alter workspace_id set statistics 0, alter workspace_id type uuid,
          alter id set statistics 0, alter id type bigint,
          alter parent set statistics 0, alter parent type bigint
        """,
    ),
    db_rules.on_update(
      "update_raises_version",
      "record",
      "new.version > old.version or not exists (select 1 from proposal where workspace_id = new.workspace_id)",
    ),
    db.step(
      "no_statistics_on_usage_keys",
      """
        alter table usage
          alter workspace_id set statistics 0, alter workspace_id type uuid,
          alter record_id set statistics 0, alter record_id type bigint,
          alter asset set statistics 0, alter asset type bigint
        """,
    ),
    // Nothing records who created an existing workspace, so its owner is the first administrator by
    // id, passing over leavers unless all are. An older build would let others speak for the owner.
    // The column has no default, so one that's still serving can't found a studio.
    db.step(
      "add_workspace_owner",
      """
        alter table workspace add owner uuid not null default '00000000-0000-0000-0000-000000000000';
        alter table workspace alter owner drop default;
        update workspace set owner = (
          select account_id from membership left join proposal using (workspace_id)
          where workspace_id = workspace.id and role = 'admin'
          order by coalesce(account_id = any(proposal.members), false), account_id limit 1)
        """,
    ).block_rollback(),
    db_rules.always(
      "owner_is_admin",
      "workspace",
      """
        exists (
          select 1 from membership
          where workspace_id = workspace.id and account_id = workspace.owner and role = 'admin')
        """,
      message: "a workspace's owner can't be demoted or removed",
    ),
    db_rules.drop("workspace_has_admin"),  // The rule above implies it.
    db.step("end_approvals_without_owner", "delete from approval"),
    // An older build would ignore these, and give a side what was placed with the other.
    db.step(
      "create_placement",
      """
        create table placement (
          workspace_id uuid not null references proposal on delete cascade,
          record_id bigint not null,
          goes_to text not null check (goes_to in ('collective', 'studio', 'both')),
          primary key (workspace_id, record_id),
          foreign key (workspace_id, record_id) references record (workspace_id, id) on delete cascade)
        """,
    ).block_rollback(),
    // An older build would ignore this, and take an approval from before a leaver's edit.
    db.step("add_leaver_edits", "alter table proposal add leaver_edits bigint").block_rollback(),
  ]
}
