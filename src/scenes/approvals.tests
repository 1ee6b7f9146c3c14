// Who approves a plan, and which edits end an approval. leavers.tests has a leaver's edits.
import error
import keys
import server/db
import server/scenarios { Reply }
import server/test_db
import /src/division { Side }
import /src/main { fake_keys, with_server }
import /src/views { EntryView }
import ./helpers/desks { add_person, named }
import ./helpers/stories { Story, story }

with scenarios
with Keys, keys.KeyChecks = fake_keys()

test "a side approves through whoever speaks for it, once nothing is contested" {
  with_server(() => {
    s = story()
    _ = s.propose()
    unsettled = s.bo.fingerprint()
    expect s.bo.approve().text_at("code") == "blocked"
    _ = s.ann.assign(s.font, :collective)
    expect s.bo.approve_plan(unsettled).text_at("code") == "plan_changed"

    // Being an administrator doesn't let a leaver speak for either side.
    _ = s.ann.set_role(s.cy.person, "admin")
    expect s.cy.approve().status() == 403 and s.dee.approve().status() == 403

    for _ in 0..2 {
      expect s.bo.approve().text_at("state") == "awaiting_other_side"
    }

    expect s.dee.approval_count() == 1
    expect s.dee.get("/split").text_at("approvals.0.side") == "studio"
    expect s.ann.call("DELETE", "/split/approval").status() == 404
    expect s.bo.call("DELETE", "/split/approval").status() == 204 and s.dee.approval_count() == 0
  })
}

// Expects the edit to end the studio's approval, and to make the plan that was read out of date.
fn Story.expect_relevant(self, side: Side = :studio, change: fn() -> Reply) {
  @approve_for_studio(side)
  seen = @ann.fingerprint()
  expect change().status() < 300
  expect @ann.approval_count() == 0
  expect @ann.approve_plan(seen).text_at("code") == "plan_changed"
}

test "an edit to a record that the split affects requires fresh approval" {
  with_server(() => {
    s = story()
    reworded = `{"body":"reworded"}`
    s.expect_relevant(change: () => s.dee.patch(s.logo, reworded))       // It moves.
    s.expect_relevant(change: () => s.dee.patch(s.deck, reworded))       // It's copied.
    s.expect_relevant(change: () => s.dee.patch(s.catalog, reworded))    // It loses the font.
    s.expect_relevant(:collective, () => s.dee.patch(s.font, reworded))  // It's contested.
    s.expect_relevant(:collective, () => s.dee.post_comment(s.font, "It has expired"))
    s.expect_relevant(:collective, () => s.dee.set_assets(s.spare, [s.font]))
    s.expect_relevant(change: () => s.dee.post_comment(s.rebrand, "One more thing"))
    s.expect_relevant(change: () => s.dee.delete(s.remark))
    s.expect_relevant(change: () => s.dee.patch(s.catalog, "\{\"parent\":{s.acme}}"))
    s.expect_relevant(change: () => s.ann.patch(s.photo, `{"is_copyable":true}`))
    s.expect_relevant(change: () => s.dee.set_assets(s.zenith, [s.photo]))
  })
}

test "a new use of a contested license requires fresh approval, even by a record that isn't affected" {
  with_server(() => {
    s = story()
    s.approve_for_studio(:collective)
    poster = s.ann.add(:file, "Poster", s.zenith, [s.font])
    expect s.ann.entry(poster) is EntryView { goes_to: :collective, is_affected: false, .. }
    expect s.ann.get("/split").json_at("contested.0.used_by") == "[{s.catalog},{s.logo},{poster}]"
    expect s.ann.approval_count() == 0
  })
}

test "a change to the terms, an assignment or the members requires fresh approval" {
  with_server(() => {
    s = story()
    s.expect_relevant(change: () => s.propose("Another name"))
    s.expect_relevant(change: () => s.ann.propose([s.acme, s.zenith], [s.bo, s.cy]))
    s.expect_relevant(change: () => s.ann.propose([s.acme], [s.bo]))
    s.expect_relevant(change: () => s.ann.propose([s.acme], [s.cy, s.bo]))
    s.expect_relevant(change: () => s.ann.assign(s.font, :collective))
    s.expect_relevant(change: () => s.ann.set_role(s.dee.person, "admin"))
    eve = add_person("eve")
    s.expect_relevant(change: () => eve.accept(s.ann.invite(eve)))
    s.expect_relevant(change: () => s.ann.call("DELETE", "/members/{s.cy.person.id}"))
  })
}

test "undoing an edit doesn't bring an approval back" {
  with_server(() => {
    s = story()
    s.approve_for_studio()
    approved = s.ann.fingerprint()
    _ = s.dee.delete(s.dee.comment(s.logo, "Never mind"))
    expect s.ann.fingerprint() == approved and s.ann.approval_count() == 0
  })
}

test "a handover ends either side's approval, and handing back doesn't restore it" {
  with_server(() => {
    s = story()
    _ = s.ann.set_role(s.dee.person, "admin")
    expect s.propose().status() == 204 and s.ann.assign(s.font, :studio).status() == 204
    expect [s.ann, s.bo][each(0, 1)].approve().text_at("state") == "awaiting_other_side"
    approved = s.ann.fingerprint()
    expect s.ann.hand_over(s.ann.person).status() == 204 and s.ann.approval_count() == 1
    expect s.ann.hand_over(s.dee.person).status() == 204 and s.ann.approval_count() == 0
    expect s.dee.approve_plan(approved).text_at("code") == "plan_changed"
    expect s.dee.hand_over(s.ann.person).status() == 204
    expect s.ann.fingerprint() == approved and s.ann.approval_count() == 0
  })
}

test "while a split is open, the database refuses an edit that keeps the record's version" {
  with_server(() => {
    s = story()
    s.approve_for_studio()
    with db.Pool = db.new_pool(), db.Db = test_db.of_scene() {
      expect db.execute(
        "update record set body = 'unapproved' where id = {s.logo}"
      ) fails error.Error { status: 500, .. }
      expect s.bo.get("/records/{s.logo}").text_at("body") == "all about Logo"
      expect db.execute("update record set body = 'new', version = 2 where id = {s.logo}") succeeds
    }

    // The old approval is still there, since no route made that edit, but it doesn't count.
    expect s.ann.approval_count() == 1
    expect s.ann.approve().text_at("state") == "awaiting_other_side"
  })
}

test "the collective's own work, or an edit that changes nothing, leaves an approval alone" {
  with_server(() => {
    s = story()
    s.approve_for_studio()
    project = s.dee.add(:project, "Annual report", s.zenith, [s.deck, s.spare])
    _ = s.dee.comment(project, "Due in May")
    for reply in [
      s.dee.patch(s.zenith, named("Zenith Ltd")),
      s.dee.delete(project),
      s.dee.patch(s.logo, named("Logo")),
      s.propose(),
      s.ann.assign(s.font, :studio),
    ] {
      expect reply.status() < 300
    }

    expect s.ann.approval_count() == 1
  })
}

test "after a relevant edit, it takes both approvals again" {
  with_server(() => {
    s = story()
    s.approve_for_studio()
    _ = s.ann.assign(s.font, :collective)
    expect s.ann.approve().text_at("state") == "awaiting_other_side"
    expect s.bo.approve().text_at("state") == "complete"
  })
}
