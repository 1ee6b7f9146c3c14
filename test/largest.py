#!/usr/bin/env python3
"""Fills a workspace to every limit, and then uses each route on it, ending with a split.

The bulk of the rows go in by psql, since a request for each would take minutes.
"""
import uuid

from harness import (
    LONGEST_NAME,
    add_person,
    add_workspace,
    approve,
    call,
    place,
    propose,
    running_server,
    sql,
)

BODY = "x" * 20_000


def expect_quota(token, method, path, body=None):
    assert call(token, method, path, body, 409)["code"] == "quota"


# Client 1 leaves, and client 2 stays. Each has 40 projects, which all use the same 1000 licenses.
# The rest are files in project 3, each of which uses the next, and the first 1083 use a license too.
PROJECTS = range(3, 83)
LICENSES = range(83, 1083)
FILES = range(1083, 20_001)
MOVED, COPIED, KEPT = FILES[:-6000], FILES[-6000:-3000], FILES[-3000:]  # Every file is placed.


def fill(workspace):
    sql(f"""
        with people as (
          insert into account (name) select '{LONGEST_NAME}' from generate_series(1, 998) returning id)
        insert into membership select '{workspace}', id, 'member' from people;

        insert into record (workspace_id, id, kind, name, body, parent, is_copyable, author)
        select '{workspace}', id, kind, '{LONGEST_NAME}', repeat('x', 20000),
          case kind when 'project' then 2 - id % 2 when 'file' then 3 end,
          case kind when 'license' then false end, '{LONGEST_NAME}'
        from (
          select id, case when id < 3 then 'client' when id < 83 then 'project'
            when id < 1083 then 'license' else 'file' end as kind
          from generate_series(1, 20000) as id) as numbered;
        update workspace set last_record_id = 20000 where id = '{workspace}';

        insert into usage (workspace_id, record_id, asset)
        select '{workspace}'::uuid, project, license
        from generate_series(3, 82) as project, generate_series(83, 1082) as license
        union all select '{workspace}', id, id + 1 from generate_series(1083, 19999) as id
        union all select '{workspace}', id, 83 from generate_series(1083, 2165) as id;
        """)


def try_people(ann, bo_id, bo, workspace):
    """Makes Bo the thousandth member, and tries the quotas on members and workspaces."""
    base = f"/workspaces/{workspace}"
    cy_id, cy = add_person(LONGEST_NAME)
    for_bo, for_cy = (
        call(ann, "POST", f"{base}/invitations", {"account": account}, 201)["id"]
        for account in (bo_id, cy_id)
    )
    call(bo, "POST", f"/invitations/{for_bo}/acceptance")
    expect_quota(cy, "POST", f"/invitations/{for_cy}/acceptance")
    assert len(call(ann, "GET", f"{base}/members")["items"]) == 1000

    sql("""
        insert into invitation (workspace_id, account, role, inviter)
        select workspace_id, gen_random_uuid(), role, inviter from invitation, generate_series(1, 999)
        """)
    expect_quota(ann, "POST", f"{base}/invitations", {"account": str(uuid.uuid4())})
    assert len(call(ann, "GET", f"{base}/invitations?limit=100")["items"]) == 100
    call(ann, "DELETE", f"{base}/invitations/{for_cy}", status=204)

    for _ in range(100):
        add_workspace(cy, LONGEST_NAME)
    expect_quota(cy, "POST", "/workspaces", {"name": LONGEST_NAME})
    assert len(call(cy, "GET", "/workspaces?limit=100")["items"]) == 100


def try_terms(ann, lead, workspace):
    """Everyone but Ann leaves, and every other license is assigned to the studio."""
    base = f"/workspaces/{workspace}"
    people = call(ann, "GET", f"{base}/members")["items"]
    leavers = [person["id"] for person in people if person["role"] == "member"]
    propose(ann, base, leavers, lead, studio_name=LONGEST_NAME)
    call(ann, "DELETE", f"{base}/split", status=204)
    propose(ann, base, leavers, lead, studio_name=LONGEST_NAME)
    assert len(call(ann, "GET", f"{base}/split")["blockers"]) == len(LICENSES)

    sql(f"""
        insert into assignment (workspace_id, license, side)
        select '{workspace}', id, case id % 2 when 0 then 'studio' else 'collective' end
        from generate_series(84, 1082) as id
        """)
    call(ann, "PUT", f"{base}/split/licenses/83", {"side": "collective"}, 204)
    return leavers


def try_placements(ann, bo, base):
    too_many = {"records": list(FILES[:1001]), "goes_to": "studio"}
    call(bo, "POST", f"{base}/split/placements", too_many, 400)
    place(bo, base, MOVED, "studio")
    place(bo, base, COPIED, "both")
    approve(bo, base)
    place(ann, base, KEPT, "collective")

    place(ann, base, LICENSES, "collective")
    assert call(ann, "GET", f"{base}/split")["contested"] == []
    approve(bo, base)
    place(ann, base, LICENSES, "default")
    assert len(call(ann, "GET", f"{base}/split")["contested"]) == len(LICENSES)


def try_edits(ann, bo, base, leaver):
    """An edit costs the most while there's an approval, since the split is planned again."""
    fields = {"name": LONGEST_NAME, "body": BODY, "parent": 2, "assets": list(LICENSES)}
    largest = {"kind": "project", **fields}
    expect_quota(ann, "POST", f"{base}/records", largest)
    expect_quota(ann, "PATCH", f"{base}/records/2", {"assets": [83]})
    assert len(call(ann, "GET", f"{base}/records?limit=100")["items"]) == 100
    assert len(call(ann, "GET", f"{base}/records/4")["assets"]) == 1000

    approve(bo, base)
    call(ann, "PATCH", f"{base}/records/2", {"body": "y" * 20_000})
    call(bo, "DELETE", f"{base}/split/approval", status=204)
    approve(bo, base)
    call(ann, "DELETE", f"{base}/records/4", status=204)
    approve(bo, base)
    call(ann, "POST", f"{base}/records", largest, 201)
    approve(bo, base)
    call(ann, "PUT", f"{base}/members/{leaver}", {"role": "admin"}, 204)
    approve(bo, base)
    call(ann, "DELETE", f"{base}/members/{leaver}", status=204)


def try_owner(ann_id, ann, bo_id, bo, base):
    """Uses what only the owner may, with an approval standing."""
    call(ann, "PUT", f"{base}/members/{bo_id}", {"role": "admin"}, 204)
    approve(bo, base)
    call(bo, "PATCH", f"{base}/records/83", {"is_copyable": True}, 403)
    call(ann, "PATCH", f"{base}/records/83", {"is_copyable": True})
    call(ann, "PATCH", f"{base}/records/83", {"is_copyable": False})
    approve(bo, base)
    call(ann, "DELETE", f"{base}/members/{ann_id}", status=409)
    call(ann, "PUT", f"{base}/owner", {"account": bo_id}, 204)
    call(bo, "PUT", f"{base}/owner", {"account": ann_id}, 204)
    assert call(ann, "GET", f"{base}/split")["approvals"] == []


def main():
    (ann_id, ann), (bo_id, bo) = add_person(LONGEST_NAME), add_person(LONGEST_NAME)
    workspace = add_workspace(ann, LONGEST_NAME)
    base = f"/workspaces/{workspace}"
    fill(workspace)
    try_people(ann, bo_id, bo, workspace)
    leavers = try_terms(ann, bo_id, workspace)
    gone = next(leaver for leaver in leavers if leaver != bo_id)
    try_placements(ann, bo, base)
    try_owner(ann_id, ann, bo_id, bo, base)
    try_edits(ann, bo, base, gone)

    leavers.remove(gone)
    propose(ann, base, leavers, bo_id, studio_name=LONGEST_NAME)
    approve(bo, base)
    sql("analyze record, usage")  # As Postgres does by itself, within a minute of filling a table.
    outcome = approve(ann, base)
    studio = f"/workspaces/{outcome['studio']}"
    assert len(call(bo, "GET", f"{studio}/members")["items"]) == 998
    assert len(call(bo, "GET", f"{studio}/reports")["items"]) == 1

    report = call(bo, "GET", f"{studio}/reports/{outcome['report']}")
    assert len(report["records"]) == 20_000
    # The collective's files lose their project, and the studio's last loses the next.
    lost_by_placing = len(COPIED) + len(KEPT) + 1
    assert len(report["cuts"]) == len(PROJECTS) * 500 + 1083 + lost_by_placing
    assert sum("placed" in record for record in report["records"]) == len(FILES)
    counts = sql("select count(*) from record group by workspace_id order by 1")
    assert counts == [str(1 + 40 + 500 + len(COPIED) + len(own)) for own in (KEPT, MOVED)], counts

    # The studio can be used at once, though Postgres has yet to learn that it's there.
    assert len(call(bo, "GET", f"{studio}/records?limit=100")["items"]) == 100
    heir = next(leaver for leaver in leavers if leaver != bo_id)
    propose(bo, studio, [heir], heir, studio_name=LONGEST_NAME)


with running_server():
    main()
