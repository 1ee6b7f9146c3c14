// Who belongs to a workspace, and how they're invited.
import keys
import tasks
import server/scenarios
import /src/main { fake_keys, with_server }
import ./helpers/desks { add_person, found_workspace }

with scenarios
with Keys, keys.KeyChecks = fake_keys()

test "only an administrator changes who belongs to a workspace" {
  with_server(() => {
    ann = found_workspace("ann")
    bo = ann.add_member("bo")
    expect bo.person.client.get("/workspaces").text_at("items.0.name") == "ann's collective"
    expect bo.get("/members").text_at("items.0.role") == "admin"
    expect bo.get("/members").text_at("items.1.name") == "bo"
    expect bo.set_role(bo.person, "admin").status() == 403
    expect bo.call("DELETE", "/members/{ann.person.id}").status() == 403
    expect bo.invite(add_person("cy")).status() == 403 and bo.get("/invitations").status() == 403
    expect ann.call("PUT", "/members/{ann.workspace}", `{"role":"member"}`).status() == 404

    expect ann.call("DELETE", "/members/{bo.person.id}").status() == 204
    expect bo.get("/members").status() == 404
    expect bo.person.client.get("/workspaces").int_at("items.size") == 0
  })
}

test "nobody joins a workspace until they accept their own invitation, which works once" {
  with_server(() => {
    (ann, bo) = (found_workspace("ann"), add_person("bo"))
    expect ann.set_role(bo, "member").status() == 404
    invitation = ann.invite(bo)
    expect ann.get("/invitations").text_at("items.0.account") == bo.id
    expect add_person("cy").accept(invitation).status() == 404
    expect ann.get("/members").int_at("items.size") == 1

    expect tasks.map_index(2, _ => bo.accept(invitation).status()).sorted() == [200, 404]
    expect ann.invite(bo).status() == 409
    expect ann.call("DELETE", "/members/{bo.id}").status() == 204
    expect bo.accept(invitation).status() == 404
  })
}

test "an invitation ends if it's withdrawn or replaced, or its sender stops administering" {
  with_server(() => {
    (ann, zed) = (found_workspace("ann"), add_person("zed"))
    (bo, cy) = (ann.add_member("bo", "admin"), ann.add_member("cy", "admin"))
    replaced = ann.invite(zed, "admin")
    withdrawn = ann.invite(zed)
    expect ann.call("DELETE", "/invitations/{withdrawn.text_at("id")}").status() == 204
    expect zed.accept(replaced).status() == 404 and zed.accept(withdrawn).status() == 404

    from_bo = bo.invite(zed)
    _ = ann.set_role(bo.person, "member")
    expect zed.accept(from_bo).status() == 404

    from_cy = cy.invite(zed)
    _ = ann.call("DELETE", "/members/{cy.person.id}")
    expect zed.accept(from_cy).status() == 404
  })
}
