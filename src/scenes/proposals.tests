// Proposing a split, reading its plan, and assigning its contested licenses.
import json
import keys
import server/scenarios
import /src/division { Side }
import /src/main { fake_keys, with_server }
import ./helpers/desks { found_workspace, sent_to }
import ./helpers/stories { story }

with scenarios
with Keys, keys.KeyChecks = fake_keys()

test "a proposal shows every member what would move, stay, be copied and need settling" {
  with_server(() => {
    s = story()
    expect s.dee.get("/split").status() == 404
    expect s.propose().status() == 204

    plan = s.dee.get("/split")
    expect sent_to(plan, :studio) == Set.of([s.acme, s.rebrand, s.logo, s.remark, s.photo])
    expect sent_to(plan, :collective) == Set.of([s.zenith, s.catalog, s.spare])
    expect sent_to(plan, :both) == Set.of([s.deck])
    expect sent_to(plan, :undecided) == Set.of([s.font])
    expect plan.json_at("contested.0.used_by") == "[{s.catalog},{s.logo}]"
    expect plan.text_at("blockers.0.reason") == "unassigned_license"
    expect plan.int_at("blockers.0.id") == s.font
    expect plan.text_at("members.1.goes_to") == "studio"
  })
}

test "only an administrator proposes or calls off a split, and on terms that fit" {
  with_server(() => {
    (s, zed) = (story(), found_workspace("zed"))
    expect s.bo.propose([s.acme], [s.bo]).status() == 403
    expect s.ann.propose([], [s.bo]).status() == 400
    expect s.ann.propose([s.deck], [s.bo]).status() == 400
    expect s.ann.propose([zed.add_above(s.remark, :client)], [s.bo]).status() == 400
    expect s.ann.propose([s.acme], [s.bo, zed]).status() == 400
    expect s.ann.propose([s.acme], [s.bo, s.ann]).status() == 400
    staying_lead = json.object()
      .put("studio_name", "x")
      .put("clients", [s.acme])
      .put("members", [s.bo.person.id])
      .put("lead", s.dee.person.id)
    expect s.ann.call("PUT", "/split", staying_lead.finish()).status() == 400
    expect s.ann.get("/split").status() == 404

    expect s.propose().status() == 204 and s.ann.assign(s.font, :studio).status() == 204
    expect s.bo.call("DELETE", "/split").status() == 403
    expect s.ann.call("DELETE", "/split").status() == 204 and s.ann.get("/split").status() == 404
    expect s.propose().status() == 204 and s.ann.get("/split").int_at("blockers.size") == 1
  })
}

test "those who speak for a side assign a contested license, and no other" {
  with_server(() => {
    s = story()
    _ = s.propose()
    expect s.cy.assign(s.font, :studio).status() == 403
    expect s.dee.assign(s.font, :collective).status() == 403
    expect s.ann.assign(s.photo, :collective).status() == 404

    for (desk, side, loser) in [(s.bo, Side.studio, s.catalog), (s.ann, Side.collective, s.logo)] {
      expect desk.assign(s.font, side).status() == 204
      plan = desk.get("/split")
      expect plan.int_at("blockers.size") == 0
        and plan.text_at("contested.0.assigned_to") == side.name
      expect plan.int_at("cuts.size") == 1 and plan.int_at("cuts.0.record") == loser
    }
  })
}
