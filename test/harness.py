"""What the scripts share: running the built program, calling it, and setting up a workspace."""
import contextlib
import json
import os
import subprocess
import time
import urllib.error
import urllib.request

OPERATOR = "the-operator's-token-for-this-test"
LONGEST_NAME = "\N{ARTIST PALETTE}" * 200  # In UTF-8, where each of these takes four bytes.


def port_of(server):
    return int(os.environ["PORT"]) + server


def send(token, method, path, body=None, server=0):
    """Returns the reply's status and its text."""
    request = urllib.request.Request(
        f"http://127.0.0.1:{port_of(server)}{path}",
        method=method,
        data=None if body is None else json.dumps(body).encode(),
        headers={"authorization": f"Bearer {token}", "content-type": "application/json"},
    )
    began = time.monotonic()
    try:
        reply = urllib.request.urlopen(request, timeout=120)
    except urllib.error.HTTPError as refusal:
        reply = refusal
    text = reply.read()
    print(f"{time.monotonic() - began:6.2f} s {len(text):9} bytes  {reply.status} {method} {path}")
    return reply.status, text


def call(token, method, path, body=None, status=200):
    found, text = send(token, method, path, body)
    assert found == status, text[:500]
    return json.loads(text) if text else None


def sql(statement):
    command = ["psql", "-qAt", "-v", "ON_ERROR_STOP=1", os.environ["DATABASE_URL"]]
    done = subprocess.run(command, input=statement.encode(), stdout=subprocess.PIPE, check=True)
    return done.stdout.decode().split()


def add_person(name):
    account = call(OPERATOR, "POST", "/accounts", {"name": name}, 201)["id"]
    return account, call(OPERATOR, "POST", f"/accounts/{account}/token", status=201)["token"]


def add_workspace(token, name):
    return call(token, "POST", "/workspaces", {"name": name}, 201)["id"]


def propose(token, base, leavers, lead, client=1, studio_name="Studio"):
    terms = {"studio_name": studio_name, "clients": [client], "members": leavers, "lead": lead}
    call(token, "PUT", f"{base}/split", terms, 204)


def approval(token, base):
    """Reads the plan, and returns the request that would approve it."""
    consent = {"fingerprint": call(token, "GET", f"{base}/split")["fingerprint"]}
    return token, "POST", f"{base}/split/approval", consent


def approve(token, base):
    return call(*approval(token, base))


def place(token, base, records, goes_to):
    """Sends as many at a time as a request may have."""
    for start in range(0, len(records), 1000):
        body = {"records": list(records[start : start + 1000]), "goes_to": goes_to}
        call(token, "POST", f"{base}/split/placements", body, 204)


class Collective:
    """A new workspace with no records. Ann owns it, and Bo is a member.

    `ann` and `bo` are their tokens, and `base` is its path. If `name` is given, it's the name of
    both of them, the workspace and the studio.
    """

    def __init__(self, name=None):
        _, self.ann = add_person(name or "Ann")
        self.workspace = add_workspace(self.ann, name or "Collective")
        self.base = f"/workspaces/{self.workspace}"
        self.bo_id, self.bo = self.add_member(name or "Bo")
        self.studio_name = name or "Studio"

    def add_member(self, name):
        """Returns their account's id, and their token."""
        account, token = add_person(name)
        sql(f"insert into membership values ('{self.workspace}', '{account}', 'member')")
        return account, token

    def open_split(self, client=1):
        """Bo is to leave with that client, as the lead."""
        propose(self.ann, self.base, [self.bo_id], self.bo_id, client, self.studio_name)


def wait_until_ready(process, server):
    for _ in range(300):
        assert process.poll() is None, "the server stopped"
        try:
            return urllib.request.urlopen(f"http://127.0.0.1:{port_of(server)}/healthz")
        except OSError:
            time.sleep(0.1)
    raise TimeoutError("the server didn't start")


@contextlib.contextmanager
def running_server(server=0):
    """Servers with different numbers share the database."""
    settings = {"OPERATOR_TOKEN": OPERATOR, "PORT": str(port_of(server))}
    process = subprocess.Popen([os.environ["PROGRAM"]], env={**os.environ, **settings})
    try:
        wait_until_ready(process, server)
        yield
    finally:
        process.terminate()
        process.wait()
