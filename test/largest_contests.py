#!/usr/bin/env python3
"""Plans and splits workspaces that are nearly all contested licenses with the longest names.

A plan names such a license twice, so these have the largest plans and reports.
"""
from harness import add_person, approve, call, running_server, sql

PALETTES = "\N{ARTIST PALETTE}" * 200
LICENSES = 19_898


def fill(workspace):
    """Clients 1 and 2 have 50 projects each, and each project uses 1000 of the licenses."""
    sql(f"""
        insert into record (workspace_id, id, kind, name, body, parent, is_copyable, author)
        select '{workspace}', id,
          case when id < 3 then 'client' when id < 103 then 'project' else 'license' end,
          case when id = 1 then 'Acme' when id = 2 then 'Zenith' when id < 103 then 'Project'
            else '{PALETTES}' end,
          '', case when id between 3 and 102 then 1 + (id - 3) / 50 end,
          case when id >= 103 then false end, 'Ann'
        from generate_series(1, 20000) as id;
        update workspace set last_record_id = 20000 where id = '{workspace}';

        insert into usage
        select '{workspace}', id, 103 + ((id - 3) % 50 * 1000 + nth) % {LICENSES}
        from generate_series(3, 102) as id, generate_series(0, 999) as nth;
        """)


def assign(workspace, side):
    """`side` is SQL about a license's id. A request for each would take an hour."""
    sql(f"""
        insert into assignment (workspace_id, license, side)
        select workspace_id, id, {side} from record
        where workspace_id = '{workspace}' and kind = 'license'
        """)


def count_records(workspace):
    return int(sql(f"select count(*) from record where workspace_id = '{workspace}'")[0])


def split(ann, bo, workspace, plan):
    """Expects each side's report to repeat the plan. Returns how many records each side has."""
    base = f"/workspaces/{workspace}"
    consent = {"fingerprint": plan["fingerprint"]}
    assert call(bo, "POST", f"{base}/split/approval", consent)["state"] == "awaiting_other_side"
    outcome = call(ann, "POST", f"{base}/split/approval", consent)
    assert outcome["state"] == "complete"

    for token, side in [(ann, workspace), (bo, outcome["studio"])]:
        report = call(token, "GET", f"/workspaces/{side}/reports/{outcome['report']}")
        for part in ["members", "records", "contested", "cuts"]:
            assert report[part] == plan[part], part
    return count_records(outcome["studio"]), count_records(workspace)


def split_projects(side):
    (_, ann), (bo_id, bo) = add_person("Ann"), add_person("Bo")
    workspace = call(ann, "POST", "/workspaces", {"name": "Collective"}, 201)["id"]
    base = f"/workspaces/{workspace}"
    sql(f"insert into membership values ('{workspace}', '{bo_id}', 'member')")
    fill(workspace)

    terms = {"studio_name": "Studio", "clients": [1], "members": [bo_id], "lead": bo_id}
    call(ann, "PUT", f"{base}/split", terms, 204)
    assign(workspace, side)
    plan = call(bo, "GET", f"{base}/split")
    assert [len(plan[part]) for part in ["blockers", "contested", "cuts"]] == [0, LICENSES, 50_000]
    return split(ann, bo, workspace, plan)


with running_server():
    assert split_projects("'collective'") == (51, 19_949)
    assert split_projects("case id % 2 when 0 then 'studio' else 'collective' end") == (10_000, 10_000)
