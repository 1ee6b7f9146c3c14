#!/usr/bin/env python3
"""Races changes to one workspace through two servers.

A server sends a workspace's changes to the database one at a time, so it takes two for them to meet
at the workspace's lock.
"""
import json
import socket
import time
from concurrent.futures import ThreadPoolExecutor

from harness import Collective, approval, approve, call, port_of, running_server, send

ACME, ZENITH = 1, 2


def at_once(*requests):
    """Sends them to each server in turn, and returns each one's status and text."""
    with ThreadPoolExecutor(len(requests)) as pool:
        sent = [pool.submit(send, *each, server=nth % 2) for nth, each in enumerate(requests)]
    return [reply.result() for reply in sent]


def open_split():
    """Bo is to leave with Acme. Returns Ann's token, his, and the workspace's path."""
    c = Collective()
    for name in ["Acme", "Zenith"]:
        call(c.ann, "POST", f"{c.base}/records", {"kind": "client", "name": name}, 201)
    c.open_split(ACME)
    return c.ann, c.bo, c.base


def edit(token, base, text):
    return token, "PATCH", f"{base}/records/{ZENITH}", {"body": text}


def simultaneous_edits_all_succeed():
    _, bo, base = open_split()
    replies = at_once(*(edit(bo, base, f"Edit {nth}") for nth in range(40)))
    assert [status for status, _ in replies] == [200] * 40
    assert sorted(json.loads(text)["version"] for _, text in replies) == list(range(2, 42))


def simultaneous_approvals_split_once():
    ann, bo, base = open_split()
    replies = at_once(*[approval(ann, base), approval(bo, base)] * 2)
    assert sum(b"complete" in text for _, text in replies) == 1, replies
    assert all(status in (200, 404) for status, _ in replies), replies


def a_leavers_edit_stops_the_split_or_comes_too_late():
    ann, bo, base = open_split()
    approve(ann, base)
    statuses = [status for status, _ in at_once(approval(bo, base), edit(bo, base, "Gone"))]
    text = call(ann, "GET", f"{base}/records/{ZENITH}")["body"]
    assert (statuses, text) in [([200, 404], ""), ([409, 200], "Gone")], (statuses, text)


def a_slow_sender_holds_up_no_other_change():
    ann, bo, base = open_split()
    with socket.create_connection(("127.0.0.1", port_of(0))) as stalled:
        stalled.sendall(
            f"PATCH {base}/records/{ZENITH} HTTP/1.1\r\nhost: 127.0.0.1\r\n"
            f"authorization: Bearer {bo}\r\ncontent-type: application/json\r\n"
            "content-length: 100\r\n\r\n{".encode()
        )
        time.sleep(0.2)
        call(*edit(ann, base, "Meanwhile"))  # It would get 503 if it had to wait for that.


with running_server(0), running_server(1):
    simultaneous_edits_all_succeed()
    a_slow_sender_holds_up_no_other_change()
    for _ in range(20):
        simultaneous_approvals_split_once()
        a_leavers_edit_stops_the_split_or_comes_too_late()
