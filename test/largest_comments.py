#!/usr/bin/env python3
"""Plans and splits the largest workspace, where all but three records are the longest comments.

Their texts come to 400 MB, which is more than a request may hold in memory.
"""
from harness import Collective, approve, call, place, running_server, sql

COMMENTS = range(4, 20_001)
MOVED, KEPT = COMMENTS[:1000], COMMENTS[-1000:]  # The rest are copied with the template.

# Each text is its id, and then one of these: the widest character, or the longest in JSON.
FILLERS = ["\N{ARTIST PALETTE}", "\x01"]


def fill(workspace):
    """Clients 1 and 2 use template 3. Postgres can't compress every tenth comment."""
    sql(f"""
        insert into record (workspace_id, id, kind, name, body, author) values
          ('{workspace}', 1, 'client', 'Acme', '', 'Ann'),
          ('{workspace}', 2, 'client', 'Zenith', '', 'Ann'),
          ('{workspace}', 3, 'template', 'Deck', 'Twelve slides', 'Ann');
        insert into usage values ('{workspace}', 1, 3), ('{workspace}', 2, 3);

        insert into record (workspace_id, id, kind, body, parent, author)
        select '{workspace}', id, 'comment', lpad(id::text, 8, '0') || case
            when id % 10 = 0 then repeat('{FILLERS[0]}', 78) || noise
            when id % 2 = 0 then repeat('{FILLERS[0]}', 4998)
            else repeat('{FILLERS[1]}', 19992) end,
          3, 'Ann'
        from generate_series(4, 20000) as id,
          (select string_agg(md5(n::text), '') as noise from generate_series(1, 615) as n) as hashes;
        update workspace set last_record_id = 20000 where id = '{workspace}';
        """)
    assert sql("select distinct octet_length(body) from record where kind = 'comment'") == ["20000"]


def expect_excerpts(reply, comments):
    assert len(reply["records"]) == 20_000
    found = {record["id"]: record["excerpt"] for record in reply["records"] if "excerpt" in record}
    assert found == {id: f"{id:08}" + FILLERS[id % 2] * 72 for id in comments}


def main():
    c = Collective()
    fill(c.workspace)
    c.open_split()
    place(c.bo, c.base, MOVED, "studio")
    place(c.ann, c.base, KEPT, "collective")
    expect_excerpts(call(c.bo, "GET", f"{c.base}/split"), COMMENTS)

    approve(c.bo, c.base)
    call(c.ann, "PATCH", f"{c.base}/records/2", {"name": "Zenith Ltd"})
    outcome = approve(c.ann, c.base)
    assert outcome["state"] == "complete"

    studio, report = f"/workspaces/{outcome['studio']}", f"reports/{outcome['report']}"
    expect_excerpts(call(c.ann, "GET", f"{c.base}/{report}"), set(COMMENTS) - set(MOVED))
    expect_excerpts(call(c.bo, "GET", f"{studio}/{report}"), set(COMMENTS) - set(KEPT))
    assert len(call(c.bo, "GET", f"{studio}/records/{MOVED[0]}")["body"].encode()) == 20_000


with running_server():
    main()
