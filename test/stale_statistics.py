#!/usr/bin/env python3
"""A workspace's work grows only with its own size, whatever Postgres last saw in the tables.

Postgres plans each statement, and each check of a foreign key, by statistics that may be from before
the workspace was filled. For each thing that it may have seen, this uses a large workspace, splits
it, and does the same with the studio. It counts the pages that were read, which doesn't depend on
how fast the machine is.
"""
import time

from harness import Collective, approve, call, place, propose, running_server, sql

RECORDS = 20_000
ROWS = 6 * RECORDS  # With the uses of assets.
MAX_PAGES_PER_ROW = 150  # It takes about 110, mostly to check foreign keys.

# How many other workspaces Postgres has seen, and how many records each had. With none, it has seen
# just the collective, and so only the studio is new to it.
SEEN = [(0, 0), (1, 1000), (3000, 3), (10_000, 1)]


def add_others(count, size):
    """Each has a client with files in it, and each record uses the next."""
    sql(f"""
        begin;
        with admin as (insert into account (name) values ('Zed') returning id),
          others as (
            insert into workspace (name, owner, last_record_id)
            select 'Other', admin.id, {size} from admin, generate_series(1, {count}) returning id)
        insert into membership select others.id, admin.id, 'admin' from others, admin;

        insert into record (workspace_id, id, kind, name, body, parent, author)
        select workspace.id, n, case n when 1 then 'client' else 'file' end, 'Theirs', '',
          case when n > 1 then 1 end, 'Zed'
        from workspace, generate_series(1, {size}) as n;
        insert into usage
        select id, n, n + 1 from workspace, generate_series(1, {size} - 1) as n;
        commit;
        """)


def fill(workspace):
    """Client 1 has 100 projects. The rest are files in those, and each uses the five before it."""
    sql(f"""
        insert into record (workspace_id, id, kind, name, body, parent, author)
        select '{workspace}', id,
          case when id = 1 then 'client' when id <= 101 then 'project' else 'file' end, 'Ours', '',
          case when id > 101 then 2 + id % 100 when id > 1 then 1 end, 'Ann'
        from generate_series(1, {RECORDS}) as id;
        update workspace set last_record_id = {RECORDS} where id = '{workspace}';

        insert into usage
        select '{workspace}', id, id - back
        from generate_series(107, {RECORDS}) as id, generate_series(1, 5) as back;
        """)


def use_and_split(admin, workspace, leavers):
    """Calls each route for records, with an approval standing. Returns the studio."""
    base = f"/workspaces/{workspace}"
    lead_id, lead = leavers[0]
    for query in ["", "&kind=file", "&parent=2"]:
        assert len(call(admin, "GET", f"{base}/records?limit=100{query}")["items"]) == 100
    propose(admin, base, [account for account, _ in leavers], lead_id)

    approve(lead, base)
    last = call(admin, "GET", f"{base}/split")["records"][-1]["id"]
    call(admin, "DELETE", f"{base}/records/{last}", status=204)
    approve(lead, base)
    file = {"kind": "file", "name": "New", "parent": 2, "assets": [200]}
    added = call(admin, "POST", f"{base}/records", file, 201)["id"]
    approve(lead, base)
    call(admin, "PATCH", f"{base}/records/{added}", {"assets": [300]})
    assert call(admin, "GET", f"{base}/records/{added}")["assets"] == [300]

    approve(lead, base)
    place(admin, base, range(102, 5102), "studio")
    place(admin, base, range(102, 1102), "default")

    approve(lead, base)
    return approve(admin, base)["studio"]


def pages_read():
    """A connection's count is only sure to be in once it has closed, so stop the server first."""
    others = """
        select pid from pg_stat_activity
        where datname = current_database() and backend_type = 'client backend' and pid <> pg_backend_pid()
        """
    while sql(others):
        time.sleep(0.05)
    [total] = sql("""
        select sum(heap_blks_read + heap_blks_hit + idx_blks_read + idx_blks_hit)
        from pg_statio_user_tables
        """)
    return int(total)


def pages_to_split_twice(others, size):
    sql("drop schema public cascade; create schema public")
    with running_server():
        sql("alter table record set (autovacuum_enabled = off)")
        sql("alter table usage set (autovacuum_enabled = off)")
        sql("alter table placement set (autovacuum_enabled = off); analyze placement")
        if others:
            add_others(others, size)
            sql("analyze record, usage")

        c = Collective()
        cy = c.add_member("Cy")
        fill(c.workspace)
        if not others:
            sql("analyze record, usage")

        studio = use_and_split(c.ann, c.workspace, [(c.bo_id, c.bo), cy])
        use_and_split(c.bo, studio, [cy])
    return pages_read()


assert not sql("select 1 from pg_tables where schemaname = 'public'"), "this wipes its database"
for others, size in SEEN:
    pages = pages_to_split_twice(others, size)
    print(f"Having seen {others} others of {size} records, it read {pages // ROWS} pages for each row")
    assert pages <= MAX_PAGES_PER_ROW * ROWS
