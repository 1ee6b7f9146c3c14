// The operator hands out accounts and tokens, and is trusted.
import keys
import server/scenarios { anonymous }
import /src/main { fake_keys, with_server }
import ./helpers/desks { add_person, found_workspace, named, operator, sign_in_again }
import ./helpers/stories { story }

with scenarios
with Keys, keys.KeyChecks = fake_keys()

test "only the operator hands out accounts and tokens, and a new token ends the last one" {
  with_server(() => {
    ann = add_person("ann")
    expect anonymous().post("/accounts", named("bo")).status() == 401
    expect ann.client.post("/accounts", named("bo")).status() == 403
    expect ann.client.post("/accounts/{ann.id}/token", "").status() == 403
    expect operator().post("/accounts", named(" ")).status() == 400
    expect operator().post("/accounts/{ann.id}/token", "").status() == 201
    expect ann.client.post("/accounts", named("bo")).status() == 401
  })
}

test "the operator's own token is no way into a workspace" {
  with_server(() => {
    expect operator().get("/workspaces/{found_workspace("ann").workspace}/members").status() == 404
    expect operator().post("/workspaces", named("mine")).status() == 403
  })
}

test "the operator can't accept an invitation, and isn't told whether there is one" {
  with_server(() => {
    ann = found_workspace("ann")
    for id in [ann.invite(add_person("bo")).text_at("id"), ann.workspace] {
      expect operator().post("/invitations/{id}/acceptance", "").status() == 403
    }
  })
}

test "the operator can act as anyone by replacing their token, which ends their own" {
  with_server(() => {
    s = story()
    s.approve_for_studio()
    expect operator().get("/workspaces/{s.ann.workspace}/split").status() == 404
    as_ann = sign_in_again(s.ann.person.id, s.ann.workspace)
    expect s.ann.get("/split").status() == 401
    expect as_ann.approve().text_at("state") == "complete"
  })
}
