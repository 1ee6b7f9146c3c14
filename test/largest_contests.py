#!/usr/bin/env python3
"""Plans and splits workspaces that are nearly all contested licenses with the longest names.

A plan names such a license twice, so these have the largest plans and reports. The last ones have
about as much of each part of a plan as the limits allow, so any other workspace needs less memory.
"""
from harness import LONGEST_NAME, Collective, approve, call, place, running_server, sql

LONGEST_IN_JSON = "\x01" * 200  # A name whose characters each take six bytes there.
LICENSES = 19_898
BASE = 9 * 10**18  # Ids and versions from here on have the most digits.

ALTERNATE = "case id % 2 when 0 then 'studio' else 'collective' end"


def fill_with_projects(workspace):
    """Clients 1 and 2 have 50 projects each, and each project uses 1000 of the licenses."""
    sql(f"""
        insert into record (workspace_id, id, kind, name, body, parent, is_copyable, author)
        select '{workspace}', id,
          case when id < 3 then 'client' when id < 103 then 'project' else 'license' end,
          case when id = 1 then 'Acme' when id = 2 then 'Zenith' when id < 103 then 'Project'
            else '{LONGEST_NAME}' end,
          '', case when id between 3 and 102 then 1 + (id - 3) / 50 end,
          case when id >= 103 then false end, 'Ann'
        from generate_series(1, 20000) as id;
        update workspace set last_record_id = 20000 where id = '{workspace}';

        insert into usage
        select '{workspace}', id, 103 + ((id - 3) % 50 * 1000 + nth) % {LICENSES}
        from generate_series(3, 102) as id, generate_series(0, 999) as nth;
        """)


def fill_with_templates(workspace):
    """Both clients use 100 templates, so one side or the other loses each use of a license."""
    sql(f"""
        with people as (
          insert into account (name) select '{LONGEST_IN_JSON}' from generate_series(1, 998) returning id)
        insert into membership select '{workspace}', id, 'member' from people;

        insert into record (workspace_id, id, kind, name, body, is_copyable, author, version)
        select '{workspace}', {BASE} + n,
          case when n < 3 then 'client' when n < 103 then 'template' else 'license' end,
          '{LONGEST_IN_JSON}', '', case when n >= 103 then false end, 'Ann', {BASE}
        from generate_series(1, 20000) as n;
        update workspace set last_record_id = {BASE} + 20000 where id = '{workspace}';

        insert into usage
        select '{workspace}'::uuid, {BASE} + client, {BASE} + n
        from generate_series(1, 2) as client, generate_series(3, 102) as n
        union all select '{workspace}', {BASE} + n, {BASE} + 103 + (n * 998 + nth) % {LICENSES}
        from generate_series(3, 102) as n, generate_series(0, 997) as nth;
        """)


def assign(workspace, side):
    """`side` is SQL about a license's id. A request for each would take an hour."""
    sql(f"""
        insert into assignment (workspace_id, license, side)
        select workspace_id, id, {side} from record
        where workspace_id = '{workspace}' and kind = 'license'
        """)


def count_records(workspace):
    return int(sql(f"select count(*) from record where workspace_id = '{workspace}'")[0])


def filled_and_proposed(fill, name=None, client=1):
    c = Collective(name)
    fill(c.workspace)
    c.open_split(client)
    return c


def split(c, cuts):
    """Expects a plan that's ready, with that many cuts, and each side's report to repeat it.

    Returns how many records each side has.
    """
    plan = call(c.bo, "GET", f"{c.base}/split")
    sizes = [len(plan[part]) for part in ["approvals", "blockers", "contested", "cuts"]]
    assert sizes == [0, 0, LICENSES, cuts], sizes

    approving = "POST", f"{c.base}/split/approval", {"fingerprint": plan["fingerprint"]}
    assert call(c.bo, *approving)["state"] == "awaiting_other_side"
    outcome = call(c.ann, *approving)
    assert outcome["state"] == "complete"

    for token, side in [(c.ann, c.workspace), (c.bo, outcome["studio"])]:
        report = call(token, "GET", f"/workspaces/{side}/reports/{outcome['report']}")
        for part in ["members", "records", "contested", "cuts"]:
            assert report[part] == plan[part], part
    return count_records(outcome["studio"]), count_records(c.workspace)


def split_projects(side):
    c = filled_and_proposed(fill_with_projects)
    assign(c.workspace, side)
    return split(c, cuts=50_000)


def split_templates(side):
    c = filled_and_proposed(fill_with_templates, LONGEST_IN_JSON, client=BASE + 1)
    assert len(call(c.bo, "GET", f"{c.base}/split")["blockers"]) == LICENSES
    assign(c.workspace, side)

    # While an approval stands, a change plans the split again, and these two plan it twice.
    approve(c.bo, c.base)
    c.open_split(BASE + 1)
    place(c.ann, c.base, range(BASE + 3, BASE + 103), "both")
    approve(c.ann, c.base)
    call(c.bo, "PATCH", f"{c.base}/records/{BASE + 2}", {"body": "Goodbye"})
    return split(c, cuts=99_800)


with running_server():
    assert split_projects("'collective'") == (51, 19_949)
    assert split_projects(ALTERNATE) == (10_000, 10_000)
    assert split_templates("'collective'") == (101, 19_999)
    assert split_templates("'studio'") == (19_999, 101)
    assert split_templates(ALTERNATE) == (10_050, 10_050)
