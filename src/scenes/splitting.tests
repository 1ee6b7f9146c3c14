// What each side has once the second approval has carried the split out.
import keys
import server/scenarios
import /src/main { fake_keys, with_server }
import ./helpers/desks { add_person, named }
import ./helpers/stories { collective, story }

with scenarios
with Keys, keys.KeyChecks = fake_keys()

test "the second approval makes two workspaces, each with its own records and members" {
  with_server(() => {
    s = story()
    s.approve_for_studio()
    logo = s.ann.get("/records/{s.logo}").body
    outcome = s.ann.approve()
    expect outcome.text_at("state") == "complete"

    studio = s.bo.in_studio(outcome)
    expect studio.ids() == Set.of([s.acme, s.rebrand, s.logo, s.remark, s.deck, s.font, s.photo])
    expect s.ann.ids() == Set.of([s.zenith, s.catalog, s.deck, s.spare])
    expect studio.get("/records/{s.logo}").body == logo
    expect s.ann.get("/records/{s.catalog}").json_at("assets") == "[{s.deck}]"

    expect studio.get("/members").int_at("items.size") == 2
    expect studio.get("/members").text_at("items.0.role") == "admin"
    expect studio.get("/members").text_at("items.1.role") == "member"
    expect studio.owner() == s.bo.person.id and s.ann.owner() == s.ann.person.id
    expect s.cy.person.client.get("/workspaces").text_at("items.0.name") == "Bo & Co"
    for desk in [s.bo, s.cy, s.ann.in_studio(outcome), s.dee.in_studio(outcome)] {
      expect desk.get("/records").status() == 404
    }

    expect s.ann.get("/split").status() == 404 and studio.get("/split").status() == 404
  })
}

test "the lead may approve last, and afterward the two workspaces are independent" {
  with_server(() => {
    s = story()
    _ = s.propose()
    _ = s.bo.assign(s.font, :collective)
    expect s.ann.approve().text_at("state") == "awaiting_other_side"
    studio = s.bo.in_studio(s.bo.approve())
    expect s.ann.ids().has(s.font) and not studio.ids().has(s.font)

    expect studio.patch(s.deck, named("Our deck")).status() == 200
    expect s.ann.get("/records/{s.deck}").text_at("name") == "Deck"
    expect studio.set_assets(s.logo, [s.font]).status() == 400
    expect s.ann.set_assets(s.catalog, [s.photo]).status() == 400
    expect s.ann.set_assets(s.catalog, []).status() == 200 and s.ann.delete(s.deck).status() == 204
    expect studio.get("/records/{s.rebrand}").json_at("assets") == "[{s.deck},{s.photo}]"

    // The remark was the last record before the split.
    for desk in [s.ann, studio] { expect desk.add(:client, "New") == s.remark + 1 }
  })
}

test "a file that the other side uses is copied out of its project" {
  with_server(() => {
    s = story()
    map = s.ann.add(:file, "Map", s.catalog)
    _ = s.ann.set_assets(s.acme, [map])
    _ = s.ann.set_assets(s.zenith, [s.logo])
    s.approve_for_studio()
    studio = s.bo.in_studio(s.ann.approve())

    expect s.ann.has_record(s.logo, parent: none, assets: [])
    expect s.ann.has_record(s.remark, parent: s.logo, assets: [])
    expect s.ann.has_record(map, parent: s.catalog, assets: [])
    expect studio.has_record(s.logo, parent: s.rebrand, assets: [s.font])
    expect studio.has_record(map, parent: none, assets: [])
  })
}

test "a studio can split in its turn" {
  with_server(() => {
    s = story()
    s.approve_for_studio()
    first = s.ann.approve()
    (bo, cy) = (s.bo.in_studio(first), s.cy.in_studio(first))
    expect bo.propose([s.acme], [cy], "Cy alone").status() == 204
    _ = cy.approve()
    second = bo.approve()

    expect bo.ids().is_empty() and bo.get("/reports").int_at("items.size") == 2
    expect cy.in_studio(second).ids().size == 7
    expect cy.in_studio(second).get("/reports").int_at("items.size") == 1
  })
}

test "a lead who repeats the last approval has left, and finds just the studio" {
  with_server(() => {
    c = collective()
    c.open_split()
    fingerprint = c.ann.fingerprint()
    expect c.ann.approve().text_at("state") == "awaiting_other_side"
    retrying = c.bo.with_idempotency_key("approve")
    outcome = retrying.approve_plan(fingerprint)
    expect outcome.text_at("state") == "complete"

    repeated = retrying.approve_plan(fingerprint)
    expect repeated.status() == 409 and repeated.text_at("code") == "already_done"
    expect c.bo.approve_plan(fingerprint).status() == 404
    listed = c.bo.person.client.get("/workspaces")
    expect listed.int_at("items.size") == 1
      and listed.text_at("items.0.id") == outcome.text_at("studio")
  })
}

test "a leaver's open invitation ends with the split, but their name stays on what they wrote" {
  with_server(() => {
    (c, eve) = (collective(), add_person("Eve"))
    expect c.ann.set_role(c.bo.person, "admin").status() == 204
    invitation = c.bo.invite(eve)
    memo = c.bo.add(:file, "Memo", c.zenith)
    c.open_split()
    expect c.bo.approve().text_at("state") == "awaiting_other_side"
    expect c.ann.approve().text_at("state") == "complete"

    expect eve.accept(invitation).status() == 404
    expect c.ann.get("/records/{memo}").text_at("author") == "Bo"
  })
}
