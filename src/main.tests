// These tests run the real server beside an empty database, on a simulated network and clock.
import json
import keys { FakeKeys }
import server/db { Schema }
import server/scenarios { TestClient, anonymous, as_user }
import server/test_db

with scenarios

const operator_token: Str = "the operator's token for tests"

// The test database accepts any client, so its password is empty.
with Keys, KeyChecks =
  FakeKeys.with_keys([("DATABASE_URL", "".bytes), ("OPERATOR_TOKEN", operator_token.bytes)])

fn with_server(scene: fn()) { test_db.run(main, database.Migrations.steps, scene) }

// ## Accounts

data Person { id: Text, client: TestClient }

fn with_token(name: Str, token: Str) -> TestClient {
  as_user(name).with_header("authorization", "Bearer {token}")
}

fn operator() -> TestClient { with_token("operator", operator_token) }
fn named(name: Str) -> Text { json.object().put("name", name).finish() }

fn add_person(name: Str) -> Person {
  id = operator().post("/accounts", named(name)).text_at("id")
  token = operator().post("/accounts/{id}/token", "").text_at("token")
  Person { id, client: with_token(name, token) }
}

test "only the operator hands out accounts and tokens, and a new token ends the last one" {
  with_server(() => {
    ann = add_person("ann")
    expect anonymous().post("/accounts", named("bo")).status() == 401
    expect ann.client.post("/accounts", named("bo")).status() == 403
    expect ann.client.post("/accounts/{ann.id}/token", "").status() == 403
    expect operator().post("/accounts", named(" ")).status() == 400
    expect operator().post("/accounts/{ann.id}/token", "").status() == 201
    expect ann.client.post("/accounts", named("bo")).status() == 401
  })
}
