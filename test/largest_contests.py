#!/usr/bin/env python3
"""Plans and splits workspaces that are nearly all contested licenses with the longest names.

A plan names such a license twice, so these have the largest plans and reports. The last ones have
about as much of each part of a plan as the limits allow, so any other workspace needs less memory.
"""
from harness import add_person, approve, call, place, running_server, sql

PALETTES = "\N{ARTIST PALETTE}" * 200
ESCAPES = "\x01" * 200  # The longest name in JSON, where each character takes six bytes.
LICENSES = 19_898
BASE = 9 * 10**18  # Ids and versions from here on have the most digits.

ALTERNATE = "case id % 2 when 0 then 'studio' else 'collective' end"


def fill_with_projects(workspace):
    """Clients 1 and 2 have 50 projects each, and each project uses 1000 of the licenses."""
    sql(f"""
        insert into record (workspace_id, id, kind, name, body, parent, is_copyable, author)
        select '{workspace}', id,
          case when id < 3 then 'client' when id < 103 then 'project' else 'license' end,
          case when id = 1 then 'Acme' when id = 2 then 'Zenith' when id < 103 then 'Project'
            else '{PALETTES}' end,
          '', case when id between 3 and 102 then 1 + (id - 3) / 50 end,
          case when id >= 103 then false end, 'Ann'
        from generate_series(1, 20000) as id;
        update workspace set last_record_id = 20000 where id = '{workspace}';

        insert into usage
        select '{workspace}', id, 103 + ((id - 3) % 50 * 1000 + nth) % {LICENSES}
        from generate_series(3, 102) as id, generate_series(0, 999) as nth;
        """)


def fill_with_templates(workspace):
    """Both clients use 100 templates, so one side or the other loses each use of a license."""
    sql(f"""
        with people as (
          insert into account (name) select '{ESCAPES}' from generate_series(1, 998) returning id)
        insert into membership select '{workspace}', id, 'member' from people;

        insert into record (workspace_id, id, kind, name, body, is_copyable, author, version)
        select '{workspace}', {BASE} + n,
          case when n < 3 then 'client' when n < 103 then 'template' else 'license' end,
          '{ESCAPES}', '', case when n >= 103 then false end, 'Ann', {BASE}
        from generate_series(1, 20000) as n;
        update workspace set last_record_id = {BASE} + 20000 where id = '{workspace}';

        insert into usage
        select '{workspace}'::uuid, {BASE} + client, {BASE} + n
        from generate_series(1, 2) as client, generate_series(3, 102) as n
        union all select '{workspace}', {BASE} + n, {BASE} + 103 + (n * 998 + nth) % {LICENSES}
        from generate_series(3, 102) as n, generate_series(0, 997) as nth;
        """)


def assign(workspace, side):
    """`side` is SQL about a license's id. A request for each would take an hour."""
    sql(f"""
        insert into assignment (workspace_id, license, side)
        select workspace_id, id, {side} from record
        where workspace_id = '{workspace}' and kind = 'license'
        """)


def count_records(workspace):
    return int(sql(f"select count(*) from record where workspace_id = '{workspace}'")[0])


def split(ann, bo, workspace, plan):
    """Expects each side's report to repeat the plan. Returns how many records each side has."""
    base = f"/workspaces/{workspace}"
    consent = {"fingerprint": plan["fingerprint"]}
    assert call(bo, "POST", f"{base}/split/approval", consent)["state"] == "awaiting_other_side"
    outcome = call(ann, "POST", f"{base}/split/approval", consent)
    assert outcome["state"] == "complete"

    for token, side in [(ann, workspace), (bo, outcome["studio"])]:
        report = call(token, "GET", f"/workspaces/{side}/reports/{outcome['report']}")
        for part in ["members", "records", "contested", "cuts"]:
            assert report[part] == plan[part], part
    return count_records(outcome["studio"]), count_records(workspace)


def split_projects(side):
    (_, ann), (bo_id, bo) = add_person("Ann"), add_person("Bo")
    workspace = call(ann, "POST", "/workspaces", {"name": "Collective"}, 201)["id"]
    base = f"/workspaces/{workspace}"
    sql(f"insert into membership values ('{workspace}', '{bo_id}', 'member')")
    fill_with_projects(workspace)

    terms = {"studio_name": "Studio", "clients": [1], "members": [bo_id], "lead": bo_id}
    call(ann, "PUT", f"{base}/split", terms, 204)
    assign(workspace, side)
    plan = call(bo, "GET", f"{base}/split")
    assert [len(plan[part]) for part in ["blockers", "contested", "cuts"]] == [0, LICENSES, 50_000]
    return split(ann, bo, workspace, plan)


def split_templates(side):
    (_, ann), (bo_id, bo) = add_person(ESCAPES), add_person(ESCAPES)
    workspace = call(ann, "POST", "/workspaces", {"name": ESCAPES}, 201)["id"]
    base = f"/workspaces/{workspace}"
    sql(f"insert into membership values ('{workspace}', '{bo_id}', 'member')")
    fill_with_templates(workspace)

    terms = {"studio_name": ESCAPES, "clients": [BASE + 1], "members": [bo_id], "lead": bo_id}
    call(ann, "PUT", f"{base}/split", terms, 204)
    assert len(call(bo, "GET", f"{base}/split")["blockers"]) == LICENSES
    assign(workspace, side)

    # While an approval stands, a change plans the split again, and these two plan it twice.
    approve(bo, base)
    call(ann, "PUT", f"{base}/split", terms, 204)
    place(ann, base, range(BASE + 3, BASE + 103), "both")
    approve(ann, base)
    call(bo, "PATCH", f"{base}/records/{BASE + 2}", {"body": "Goodbye"})

    plan = call(bo, "GET", f"{base}/split")
    assert [len(plan[part]) for part in ["approvals", "contested", "cuts"]] == [0, LICENSES, 99_800]
    return split(ann, bo, workspace, plan)


with running_server():
    assert split_projects("'collective'") == (51, 19_949)
    assert split_projects(ALTERNATE) == (10_000, 10_000)
    assert split_templates("'collective'") == (101, 19_999)
    assert split_templates("'studio'") == (19_999, 101)
    assert split_templates(ALTERNATE) == (10_050, 10_050)
