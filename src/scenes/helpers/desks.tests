// The people in a scene, and a helper for each request that they make or reply that they read.
import json { Json }
import server/scenarios { Reply, TestClient, as_user }
import server/test_db
import /src/access { Role }
import /src/division { Place, Placements, Side }
import /src/kinds { Kind }
import /src/main { operator_token }
import /src/plans { Blocker, Contest }
import /src/roster
import /src/shares { Cut }
import /src/views { EntryView }

// ## Accounts

pub data Person { id: Text, client: TestClient }

fn with_token(name: Str, token: Str) -> TestClient {
  as_user(name).with_header("authorization", "Bearer {token}")
}

pub fn operator() -> TestClient { with_token("operator", operator_token) }

pub fn named(name: Str) -> Text { json.object().put("name", name).finish() }

pub fn add_person(name: Str) -> Person {
  id = operator().post("/accounts", named(name)).text_at("id")
  token = operator().post("/accounts/{id}/token", "").text_at("token")
  Person { id, client: with_token(name, token) }
}

// ## Desks

// One person's view of one workspace. Paths are relative to it.
pub data Desk { person: Person, workspace: Text }

pub fn Desk.call(self, method: Str, path: Str, body: Str = "") -> Reply {
  @person.client.call(method, "/workspaces/{@workspace}{path}", body)
}

pub fn Desk.get(self, path: Str) -> Reply { @call("GET", path) }

pub fn found_workspace(founder: Str) -> Desk {
  person = add_person(founder)
  workspace = person.client.post("/workspaces", named("{founder}'s collective")).text_at("id")
  Desk { person, workspace }
}

pub fn sign_in_again(id: Str, workspace: Str) -> Desk {
  client = with_token("ann", operator().post("/accounts/{id}/token", "").text_at("token"))
  Desk { person: Person { id, client }, workspace }
}

// The same person in the studio that `outcome` names.
pub fn Desk.in_studio(self, outcome: Reply) -> Desk {
  Desk { person: @person, workspace: outcome.text_at("studio") }
}

// The same person, sending that `Idempotency-Key` with each request.
pub fn Desk.with_idempotency_key(self, key: Str) -> Desk {
  client = @person.client.with_header("idempotency-key", key)
  Desk { ..self, person: Person { ..@person, client } }
}

pub fn list_at<T: Json + Owned>(reply: Reply, path: Str) -> List<T> {
  json.decode<List<T>>(reply.json_at(path)) catch _ { panic("not the list that was expected") }
}

pub fn workspace_count() -> Int { test_db.rows("select id from workspace").size }

// ## Members

pub fn Desk.invite(self, person: Person, role: Str = "member") -> Reply {
  @call("POST", "/invitations", json.object().put("account", person.id).put("role", role).finish())
}

pub fn Person.accept(self, invitation: Reply) -> Reply {
  @client.post("/invitations/{invitation.text_at("id")}/acceptance", "")
}

pub fn Desk.add_member(self, name: Str, role: Str = "member") -> Desk {
  person = add_person(name)
  expect person.accept(@invite(person, role)).text_at("workspace") == @workspace
  Desk { person, workspace: @workspace }
}

pub fn Desk.set_role(self, person: Person, role: Str) -> Reply {
  @call("PUT", "/members/{person.id}", json.object().put("role", role).finish())
}

pub fn Desk.hand_over(self, person: Person) -> Reply {
  @call("PUT", "/owner", json.object().put("account", person.id).finish())
}

pub data Listed is Json { id: Text, role: Role, is_owner: Bool }

// Expects there to be exactly one, who is an administrator.
pub fn Desk.owner(self) -> Text {
  owners = list_at<Listed>(@get("/members"), "items").filter(member => member.is_owner)
  expect owners.size == 1 and owners[0].role == :admin
  owners[0].id
}

pub fn Desk.member_ids(self) -> Set<Text> {
  Set.of(list_at<roster.Person>(@get("/members"), "items").map(person => "{person.id}"))
}

// ## Records

pub fn Desk.post_record(self, body: Str) -> Reply { @call("POST", "/records", body) }

pub fn Desk.add(self, kind: Kind, name: Str, parent: Int? = none, assets: [Int] = []) -> Int {
  body = json.object().put("kind", kind).put("name", name).put("body", "all about {name}")
  @post_record(body.put("parent", parent).put("assets", assets).finish()).int_at("id")
}

// Adds a record whose id is above `id`, so that a workspace which ends there has none with that id.
pub fn Desk.add_above(self, id: Int, kind: Kind) -> Int {
  loop {
    added = @add(kind, "Theirs")
    if added > id { return added }
  }
}

pub fn Desk.add_license(self, name: Str, is_copyable: Bool) -> Int {
  body = json.object().put("kind", "license").put("name", name).put("is_copyable", is_copyable)
  @post_record(body.finish()).int_at("id")
}

pub fn Desk.post_comment(self, parent: Int, text: Str) -> Reply {
  @post_record(
    json.object().put("kind", "comment").put("parent", parent).put("body", text).finish()
  )
}

pub fn Desk.comment(self, parent: Int, text: Str) -> Int {
  @post_comment(parent, text).int_at("id")
}

pub fn Desk.patch(self, id: Int, body: Str) -> Reply { @call("PATCH", "/records/{id}", body) }

pub fn Desk.delete(self, id: Int) -> Reply { @call("DELETE", "/records/{id}") }

pub fn Desk.set_assets(self, id: Int, assets: [Int]) -> Reply {
  @patch(id, json.object().put("assets", assets).finish())
}

// All of a record but its version, so that two can be compared by what they hold.
pub data Record is Json {
  id: Int,
  kind: Kind,
  name: Text? = none,
  body: Text,
  author: Text,
  is_copyable: Bool? = none,
  parent: Int? = none,
  assets: List<Int>,
}

pub fn Desk.records(self) -> List<Record> { list_at<Record>(@get("/records"), "items") }

// Whether the workspace lists that record, with just that parent and those assets.
pub fn Desk.has_record(self, id: Int, parent: Int?, assets: [Int]) -> Bool {
  @records().any(record => record.id == id and record.parent == parent and record.assets == assets)
}

pub fn Desk.ids(self) -> Set<Int> { Set.of(@records().map(record => record.id)) }

// ## Changing a split

pub fn Desk.propose(self, clients: [Int], leavers: [Desk], name: Str = "Bo & Co") -> Reply {
  body = json.object()
    .put("studio_name", name)
    .put("clients", clients)
    .put("members", leavers.map(desk => desk.person.id))
    .put("lead", leavers[0].person.id)
  @call("PUT", "/split", body.finish())
}

pub fn Desk.assign(self, license: Int, side: Side) -> Reply {
  @call("PUT", "/split/licenses/{license}", json.object().put("side", side).finish())
}

pub fn Desk.place(self, records: [Int], goes_to: Str) -> Reply {
  body = json.object().put("records", records).put("goes_to", goes_to)
  @call("POST", "/split/placements", body.finish())
}

pub fn Desk.approve_plan(self, fingerprint: Str) -> Reply {
  @call("POST", "/split/approval", json.object().put("fingerprint", fingerprint).finish())
}

pub fn Desk.approve(self) -> Reply { @approve_plan(@fingerprint()) }

pub fn Desk.expect_outdated(self, fingerprint: Str) {
  reply = @approve_plan(fingerprint)
  expect reply.status() == 409 and reply.text_at("code") == "plan_changed"
}

// ## Reading a plan or a report

// The records that a plan or a report sends to `place`.
pub fn sent_to(reply: Reply, place: Place) -> Set<Int> {
  entries = list_at<EntryView>(reply, "records")
  Set.of(entries.filter(entry => entry.goes_to == place).map(entry => entry.id))
}

// The records that a plan or a report gives as `placed`, and where.
pub fn placed_in(reply: Reply) -> Placements {
  var placements = Placements()
  for entry in list_at<EntryView>(reply, "records") {
    if entry.placed is some(placement) { placements[entry.id] = placement }
  }

  placements
}

// The excerpts in a plan or a report, by their records' ids.
pub fn excerpts_in(reply: Reply) -> Map<Int, Text> {
  var found = Map<Int, Text>()
  for entry in list_at<EntryView>(reply, "records") {
    if entry.excerpt is some(excerpt) { found[entry.id] = excerpt }
  }

  found
}

pub fn Desk.fingerprint(self) -> Text { @get("/split").text_at("fingerprint") }

pub fn Desk.approval_count(self) -> Int { @get("/split").int_at("approvals.size") }

pub fn Desk.entry(self, id: Int) -> EntryView {
  entries = list_at<EntryView>(@get("/split"), "records")
  entries.first_where(entry => entry.id == id) else panic("it isn't in the plan")
}

pub fn Desk.goes_to(self, ids: [Int], place: Place) -> Bool {
  sent_to(@get("/split"), place).has_all(Set.of(ids))
}

pub fn Desk.placements(self) -> Placements { placed_in(@get("/split")) }

pub fn Desk.contested(self) -> List<Int> {
  list_at<Contest>(@get("/split"), "contested").map(contest => contest.id)
}

pub fn Desk.blockers(self) -> List<Blocker> { list_at<Blocker>(@get("/split"), "blockers") }

pub fn Desk.cuts(self) -> List<Cut> { list_at<Cut>(@get("/split"), "cuts") }
