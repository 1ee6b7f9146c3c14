#!/usr/bin/env python3
"""Edits that wait for a long split don't hold up someone in another workspace."""
import time
from concurrent.futures import ThreadPoolExecutor

from harness import (
    Collective,
    add_person,
    add_workspace,
    approval,
    approve,
    call,
    running_server,
    send,
    sql,
)

ZENITH = 2
EDITS = 40


def fill(workspace):
    """Client 1 has 19,998 files, each with 20,000 bytes that Postgres can't compress."""
    sql(f"""
        insert into record (workspace_id, id, kind, name, body, author) values
          ('{workspace}', 1, 'client', 'Acme', '', 'Ann'),
          ('{workspace}', {ZENITH}, 'client', 'Zenith', '', 'Ann');
        insert into record (workspace_id, id, kind, name, body, parent, author)
        select '{workspace}', id, 'file', 'File', md5(id::text) || noise, 1, 'Ann'
        from generate_series(3, 20000) as id,
          (select string_agg(md5(random()::text), '') as noise from generate_series(1, 624)) as hashes;
        update workspace set last_record_id = 20000 where id = '{workspace}';
        """)


def expect_within_a_second(*request, **expected):
    began = time.monotonic()
    call(*request, **expected)
    assert time.monotonic() - began < 1


def main():
    c = Collective()
    _, eve = add_person("Eve")
    unrelated = "/workspaces/" + add_workspace(eve, "Eve's")
    fill(c.workspace)
    c.open_split()
    approve(c.bo, c.base)
    last_approval = approval(c.ann, c.base)
    zenith = f"{c.base}/records/{ZENITH}"

    with ThreadPoolExecutor(1 + EDITS) as pool:
        split = pool.submit(call, *last_approval)
        time.sleep(0.5)
        edits = [
            pool.submit(send, c.ann, "PATCH", zenith, {"body": f"Edit {nth}"})
            for nth in range(EDITS)
        ]
        time.sleep(0.5)
        expect_within_a_second(eve, "GET", f"{unrelated}/members")
        client = {"kind": "client", "name": "New"}
        expect_within_a_second(eve, "POST", f"{unrelated}/records", client, status=201)

    assert split.result()["state"] == "complete"
    statuses = [edit.result()[0] for edit in edits]
    assert set(statuses) <= {200, 429, 503}, statuses
    assert call(c.ann, "GET", zenith)["version"] == 1 + statuses.count(200)


with running_server():
    main()
