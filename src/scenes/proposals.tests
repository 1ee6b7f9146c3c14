// Proposing a split, reading its plan, and assigning its contested licenses.
import json
import keys
import server/scenarios
import /src/division { Side }
import /src/main { fake_keys, with_server }
import /src/shares { Cut }
import ./helpers/desks { found_workspace, sent_to }
import ./helpers/stories { collective, story }

with scenarios
with Keys, keys.KeyChecks = fake_keys()

test "a proposal shows every member what would move, stay, be copied and need settling" {
  with_server(() => {
    s = story()
    expect s.dee.get("/split").status() == 404
    expect s.propose().status() == 204

    plan = s.dee.get("/split")
    expect sent_to(plan, :studio) == Set.of([s.acme, s.rebrand, s.logo, s.remark, s.photo])
    expect sent_to(plan, :collective) == Set.of([s.zenith, s.catalog, s.spare])
    expect sent_to(plan, :both) == Set.of([s.deck])
    expect sent_to(plan, :undecided) == Set.of([s.font])
    expect plan.json_at("contested.0.used_by") == "[{s.catalog},{s.logo}]"
    expect plan.text_at("blockers.0.reason") == "unassigned_license"
    expect plan.int_at("blockers.0.id") == s.font
    expect plan.text_at("members.1.goes_to") == "studio"
  })
}

test "only an administrator proposes or calls off a split, and on terms that fit" {
  with_server(() => {
    (s, zed) = (story(), found_workspace("zed"))
    expect s.bo.propose([s.acme], [s.bo]).status() == 403
    expect s.ann.propose([], [s.bo]).status() == 400
    expect s.ann.propose([s.deck], [s.bo]).status() == 400
    expect s.ann.propose([zed.add_above(s.remark, :client)], [s.bo]).status() == 400
    expect s.ann.propose([s.acme], [s.bo, zed]).status() == 400
    expect s.ann.propose([s.acme], [s.bo, s.ann]).status() == 400
    staying_lead = json.object()
      .put("studio_name", "x")
      .put("clients", [s.acme])
      .put("members", [s.bo.person.id])
      .put("lead", s.dee.person.id)
    expect s.ann.call("PUT", "/split", staying_lead.finish()).status() == 400
    expect s.ann.get("/split").status() == 404

    expect s.propose().status() == 204 and s.ann.assign(s.font, :studio).status() == 204
    expect s.bo.call("DELETE", "/split").status() == 403
    expect s.ann.call("DELETE", "/split").status() == 204 and s.ann.get("/split").status() == 404
    expect s.propose().status() == 204 and s.ann.get("/split").int_at("blockers.size") == 1
  })
}

test "those who speak for a side assign a contested license, and no other" {
  with_server(() => {
    s = story()
    _ = s.propose()
    expect s.cy.assign(s.font, :studio).status() == 403
    expect s.dee.assign(s.font, :collective).status() == 403
    expect s.ann.assign(s.photo, :collective).status() == 404

    for (desk, side, loser) in [(s.bo, Side.studio, s.catalog), (s.ann, Side.collective, s.logo)] {
      expect desk.assign(s.font, side).status() == 204
      plan = desk.get("/split")
      expect plan.int_at("blockers.size") == 0
        and plan.text_at("contested.0.assigned_to") == side.name
      expect plan.int_at("cuts.size") == 1 and plan.int_at("cuts.0.record") == loser
    }
  })
}

test "deleting a client who's to leave blocks the split until its terms are changed" {
  with_server(() => {
    c = collective()
    c.open_split()
    expect c.bo.approve().text_at("state") == "awaiting_other_side"
    expect c.ann.delete(c.acme).status() == 204 and c.ann.approval_count() == 0
    expect c.ann.get("/split").json_at("blockers") == `[{"reason":"missing_client","id":1}]`
    refusal = c.ann.approve()
    expect refusal.status() == 409 and refusal.text_at("code") == "blocked"

    expect c.ann.propose([c.zenith], [c.bo]).status() == 204 and c.ann.blockers() == []
  })
}

test "an assignment outlasts a change of terms, even if a different client now leaves" {
  with_server(() => {
    c = collective()
    font = c.ann.add_license("Font", false)
    for client in [c.acme, c.zenith] { expect c.ann.set_assets(client, [font]).status() == 200 }
    c.open_split()
    expect c.ann.assign(font, :studio).status() == 204
    expect c.bo.approve().text_at("state") == "awaiting_other_side"

    expect c.ann.propose([c.zenith], [c.bo]).status() == 204
    expect c.ann.approval_count() == 0 and c.ann.blockers() == []
    expect c.ann.goes_to([font], :studio)
    expect c.ann.cuts()
      == [Cut { side: :collective, record: c.acme, relation: :asset, target: font }]
  })
}
