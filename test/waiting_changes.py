#!/usr/bin/env python3
"""Edits that wait for a long split don't hold up someone in another workspace."""
import time
from concurrent.futures import ThreadPoolExecutor

from harness import add_person, approve, call, running_server, send, sql

ZENITH = 2
EDITS = 40


def fill(workspace):
    """Client 1 has 19,998 files, each with 20,000 bytes that Postgres can't compress."""
    sql(f"""
        insert into record (workspace_id, id, kind, name, body, author) values
          ('{workspace}', 1, 'client', 'Acme', '', 'Ann'),
          ('{workspace}', {ZENITH}, 'client', 'Zenith', '', 'Ann');
        insert into record (workspace_id, id, kind, name, body, parent, author)
        select '{workspace}', id, 'file', 'File', md5(id::text) || noise, 1, 'Ann'
        from generate_series(3, 20000) as id,
          (select string_agg(md5(random()::text), '') as noise from generate_series(1, 624)) as hashes;
        update workspace set last_record_id = 20000 where id = '{workspace}';
        """)


def expect_within_a_second(*request, **expected):
    began = time.monotonic()
    call(*request, **expected)
    assert time.monotonic() - began < 1


def main():
    (_, ann), (bo_id, bo), (_, eve) = (add_person(name) for name in ["Ann", "Bo", "Eve"])
    workspace = call(ann, "POST", "/workspaces", {"name": "Collective"}, 201)["id"]
    base = f"/workspaces/{workspace}"
    unrelated = "/workspaces/" + call(eve, "POST", "/workspaces", {"name": "Eve's"}, 201)["id"]
    sql(f"insert into membership values ('{workspace}', '{bo_id}', 'member')")
    fill(workspace)

    terms = {"studio_name": "Studio", "clients": [1], "members": [bo_id], "lead": bo_id}
    call(ann, "PUT", f"{base}/split", terms, 204)
    approve(bo, base)
    consent = {"fingerprint": call(ann, "GET", f"{base}/split")["fingerprint"]}

    with ThreadPoolExecutor(1 + EDITS) as pool:
        split = pool.submit(call, ann, "POST", f"{base}/split/approval", consent)
        time.sleep(0.5)
        edits = [
            pool.submit(send, ann, "PATCH", f"{base}/records/{ZENITH}", {"body": f"Edit {nth}"})
            for nth in range(EDITS)
        ]
        time.sleep(0.5)
        expect_within_a_second(eve, "GET", f"{unrelated}/members")
        client = {"kind": "client", "name": "New"}
        expect_within_a_second(eve, "POST", f"{unrelated}/records", client, status=201)

    assert split.result()["state"] == "complete"
    statuses = [edit.result()[0] for edit in edits]
    assert set(statuses) <= {200, 429, 503}, statuses
    assert call(ann, "GET", f"{base}/records/{ZENITH}")["version"] == 1 + statuses.count(200)


with running_server():
    main()
