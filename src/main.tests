// These tests run the real server beside an empty database, on a simulated network and clock.
import json
import keys { FakeKeys }
import tasks
import server/db { Schema }
import server/scenarios { Reply, TestClient, anonymous, as_user }
import server/test_db
import ./kinds { Kind }

with scenarios

const operator_token: Str = "the operator's token for tests"

// The test database accepts any client, so its password is empty.
with Keys, KeyChecks =
  FakeKeys.with_keys([("DATABASE_URL", "".bytes), ("OPERATOR_TOKEN", operator_token.bytes)])

fn with_server(scene: fn()) { test_db.run(main, database.Migrations.steps, scene) }

// ## Accounts

data Person { id: Text, client: TestClient }

fn with_token(name: Str, token: Str) -> TestClient {
  as_user(name).with_header("authorization", "Bearer {token}")
}

fn operator() -> TestClient { with_token("operator", operator_token) }
fn named(name: Str) -> Text { json.object().put("name", name).finish() }

fn add_person(name: Str) -> Person {
  id = operator().post("/accounts", named(name)).text_at("id")
  token = operator().post("/accounts/{id}/token", "").text_at("token")
  Person { id, client: with_token(name, token) }
}

test "only the operator hands out accounts and tokens, and a new token ends the last one" {
  with_server(() => {
    ann = add_person("ann")
    expect anonymous().post("/accounts", named("bo")).status() == 401
    expect ann.client.post("/accounts", named("bo")).status() == 403
    expect ann.client.post("/accounts/{ann.id}/token", "").status() == 403
    expect operator().post("/accounts", named(" ")).status() == 400
    expect operator().post("/accounts/{ann.id}/token", "").status() == 201
    expect ann.client.post("/accounts", named("bo")).status() == 401
  })
}

// ## Workspaces

// One person's view of one workspace. Paths are relative to it.
data Desk { person: Person, workspace: Text }

fn Desk.call(self, method: Str, path: Str, body: Str = "") -> Reply {
  @person.client.call(method, "/workspaces/{@workspace}{path}", body)
}

fn Desk.get(self, path: Str) -> Reply { @call("GET", path) }

fn Desk.set_role(self, person: Person, role: Str) -> Reply {
  @call("PUT", "/members/{person.id}", json.object().put("role", role).finish())
}

fn Desk.add_member(self, name: Str, role: Str = "member") -> Desk {
  person = add_person(name)
  expect @set_role(person, role).status() == 204
  Desk { person, workspace: @workspace }
}

fn found_workspace(founder: Str) -> Desk {
  person = add_person(founder)
  workspace = person.client.post("/workspaces", named("{founder}'s collective")).text_at("id")
  Desk { person, workspace }
}

test "only an administrator changes who belongs to a workspace" {
  with_server(() => {
    ann = found_workspace("ann")
    bo = ann.add_member("bo")
    expect bo.person.client.get("/workspaces").text_at("items.0.name") == "ann's collective"
    expect bo.get("/members").text_at("items.0.role") == "admin"
    expect bo.get("/members").text_at("items.1.name") == "bo"
    expect bo.set_role(bo.person, "admin").status() == 403
    expect bo.call("DELETE", "/members/{ann.person.id}").status() == 403
    expect ann.call("PUT", "/members/{ann.workspace}", `{"role":"member"}`).status() == 404

    expect ann.call("DELETE", "/members/{bo.person.id}").status() == 204
    expect bo.get("/members").status() == 404
    expect bo.person.client.get("/workspaces").int_at("items.size") == 0
  })
}

test "the operator has no way into a workspace" {
  with_server(() => {
    expect operator().get("/workspaces/{found_workspace("ann").workspace}/members").status() == 404
    expect operator().post("/workspaces", named("mine")).status() == 403
  })
}

test "a workspace keeps an administrator, even if two step down at once" {
  with_server(() => {
    ann = found_workspace("ann")
    expect ann.call("DELETE", "/members/{ann.person.id}").status() == 409
    admins = [ann, ann.add_member("bo", "admin")]
    statuses = tasks.map_index(2, i => admins[i].set_role(admins[i].person, "member").status())
    expect statuses.sorted() == [204, 409]
  })
}

// ## Records

fn Desk.post_record(self, body: Str) -> Reply { @call("POST", "/records", body) }

fn Desk.add(self, kind: Kind, name: Str, parent: Int? = none, assets: [Int] = []) -> Int {
  body = json.object().put("kind", kind).put("name", name).put("body", "all about {name}")
  @post_record(body.put("parent", parent).put("assets", assets).finish()).int_at("id")
}

fn Desk.add_license(self, name: Str, is_copyable: Bool) -> Int {
  body = json.object().put("kind", "license").put("name", name).put("is_copyable", is_copyable)
  @post_record(body.finish()).int_at("id")
}

fn Desk.comment(self, parent: Int, text: Str) -> Int {
  body = json.object().put("kind", "comment").put("parent", parent).put("body", text)
  @post_record(body.finish()).int_at("id")
}

test "members add records that refer to each other, and find them again" {
  with_server(() => {
    ann = found_workspace("ann")
    (client, font) = (ann.add(:client, "Acme"), ann.add_license("Font", false))
    project = ann.add(:project, "Rebrand", client, [font])
    comment = ann.add_member("bo").comment(project, "Bolder?")

    shown = ann.get("/records/{project}")
    expect shown.text_at("name") == "Rebrand" and shown.text_at("body") == "all about Rebrand"
    expect shown.int_at("parent") == client and shown.json_at("assets") == "[{font}]"
    expect ann.get("/records/{comment}").text_at("author") == "bo"
    expect ann.get("/records").int_at("items.size") == 4
    expect ann.get("/records?kind=license").json_at("items.0.is_copyable") == "false"
    expect ann.get("/records?parent={project}").int_at("items.0.id") == comment
  })
}

test "a record is refused if it's malformed, or refers to what it may not" {
  with_server(() => {
    (ann, zed) = (found_workspace("ann"), found_workspace("zed"))
    (client, deck) = (ann.add(:client, "Acme"), ann.add(:template, "Deck"))
    comment = ann.comment(deck, "Nice")
    (their_client, their_deck) = (zed.add(:client, "Zenith"), zed.add(:template, "Theirs"))
    for fields in [
      `"kind":"client"`,
      `"kind":"license","name":"x"`,
      `"kind":"file","name":"x","is_copyable":true`,
      `"kind":"comment","body":"on nothing"`,
      `"kind":"comment","parent":` + "{deck}",
      `"kind":"comment","body":"x","parent":` + "{comment}",
      `"kind":"project","name":"x","parent":` + "{deck}",
      `"kind":"project","name":"x","parent":` + "{their_client}",
      `"kind":"project","name":"x","assets":` + "[{their_deck}]",
      `"kind":"project","name":"x","assets":` + "[{client}]",
      `"kind":"project","name":"x","assets":` + "[{deck},{deck}]",
      `"kind":"license","name":"x","is_copyable":true,"assets":` + "[{deck}]",
    ] {
      expect ann.post_record("\{{fields}}").status() == 400
    }

    expect ann.get("/records").int_at("items.size") == 3
    expect ann.get("/records/{their_client}").status() == 404
  })
}

fn Desk.patch(self, id: Int, body: Str) -> Reply { @call("PATCH", "/records/{id}", body) }
fn Desk.delete(self, id: Int) -> Reply { @call("DELETE", "/records/{id}") }

fn Desk.set_assets(self, id: Int, assets: [Int]) -> Reply {
  @patch(id, json.object().put("assets", assets).finish())
}

test "an edit changes only the fields that it names, under the same rules as a new record" {
  with_server(() => {
    ann = found_workspace("ann")
    (client, deck, grid) =
      (ann.add(:client, "Acme"), ann.add(:template, "Deck"), ann.add(:template, "Grid"))
    project = ann.add(:project, "Rebrand", client, [deck])

    expect ann.set_assets(project, [grid, deck]).int_at("version") == 2
    expect ann.set_assets(project, [grid, deck]).int_at("version") == 2
    expect ann.patch(project, `{"name":"Relaunch","parent":null}`).int_at("version") == 3
    shown = ann.get("/records/{project}")
    expect shown.text_at("name") == "Relaunch" and shown.text_at("body") == "all about Rebrand"
    expect shown.json_at("assets") == "[{deck},{grid}]" and not shown.contains("parent")

    expect ann.set_assets(deck, [deck]).status() == 400
    expect ann.set_assets(deck, [client]).status() == 400
    expect ann.patch(deck, `{"name":null}`).status() == 400
    expect ann.patch(deck, `{"kind":"client"}`).status() == 400
    expect ann.patch(ann.comment(deck, "Nice"), `{"body":"Awful"}`).status() == 409
  })
}

test "a record is deleted with its comments, once nothing else refers to it" {
  with_server(() => {
    ann = found_workspace("ann")
    (client, deck) = (ann.add(:client, "Acme"), ann.add(:template, "Deck"))
    project = ann.add(:project, "Rebrand", client, [deck])
    _ = ann.comment(project, "Bolder?")

    expect ann.delete(client).status() == 409 and ann.delete(deck).status() == 409
    for id in [project, client, deck] { expect ann.delete(id).status() == 204 }
    expect ann.delete(deck).status() == 404
    expect ann.get("/records").int_at("items.size") == 0
  })
}
