// A workspace has one owner, who alone hands it over and speaks for the collective.
import keys
import tasks
import server/scenarios { Reply, wait }
import /src/access { Role }
import /src/main { fake_keys, with_server }
import ./helpers/desks { Desk, Listed, found_workspace, list_at, sent_to, workspace_count }
import ./helpers/stories { story }

with scenarios
with Keys, keys.KeyChecks = fake_keys()

// ## Being the owner

test "a workspace's creator owns it, and nobody can demote or remove them" {
  with_server(() => {
    ann = found_workspace("ann")
    for desk in [ann, ann.add_member("bo", "admin")] {
      expect desk.set_role(ann.person, "member").status() == 409
      expect desk.call("DELETE", "/members/{ann.person.id}").status() == 409
      expect desk.set_role(ann.person, "admin").status() == 204
      expect desk.owner() == ann.person.id
    }
  })
}

test "if the owner and another administrator step down at once, only the owner is refused" {
  with_server(() => {
    ann = found_workspace("ann")
    expect ann.call("DELETE", "/members/{ann.person.id}").status() == 409
    admins = [ann, ann.add_member("bo", "admin")]
    statuses = tasks.map_index(2, i => admins[i].set_role(admins[i].person, "member").status())
    expect statuses == [409, 204]
  })
}

test "only the owner hands a workspace over, and only to one of its administrators" {
  with_server(() => {
    (ann, zed) = (found_workspace("ann"), found_workspace("zed"))
    (bo, cy) = (ann.add_member("bo", "admin"), ann.add_member("cy"))
    for desk in [bo, cy] {
      expect desk.hand_over(bo.person).status() == 403
      expect desk.call("PUT", "/owner", `{}`).status() == 403
    }

    expect Desk { ..zed, workspace: ann.workspace }.hand_over(bo.person).status() == 404
    expect ann.hand_over(cy.person).status() == 400 and ann.hand_over(zed.person).status() == 400
    expect ann.call("PUT", "/owner", `{}`).status() == 400
    expect ann.hand_over(ann.person).status() == 204 and cy.owner() == ann.person.id

    retrying = ann.with_idempotency_key("hand over")
    for _ in 0..2 { expect retrying.hand_over(bo.person).status() == 204 }

    expect cy.owner() == bo.person.id and zed.owner() == zed.person.id
    expect cy.get("/members").text_at("items.0.role") == "admin"
    expect ann.hand_over(ann.person).status() == 403
    expect ann.set_role(bo.person, "member").status() == 409
    expect bo.call("DELETE", "/members/{ann.person.id}").status() == 204
  })
}

test "a workspace has one owner, even if two handovers race with an heir's demotion" {
  with_server(() => {
    ann = found_workspace("ann")
    (bo, cy) = (ann.add_member("bo", "admin"), ann.add_member("cy", "admin"))
    first = each(0..3)
    statuses = simulate(only: [], () => tasks.map_index(3, i => {
      if i != first { wait(1ms) }
      reply = match i {
        0 => ann.hand_over(bo.person)
        1 => ann.hand_over(cy.person)
        else => cy.set_role(bo.person, "member")
      }

      reply.status()
    }))

    expect statuses is [204, 403, 409] | [400 | 403, 204, 204]
    expect ann.owner() == if statuses[0] == 204 { bo.person.id } else { cy.person.id }
  })
}

// ## Speaking for the collective

test "only the owner changes whether a license can be copied, so a leaver can't end its contest" {
  with_server(() => {
    s = story()
    _ = s.ann.set_role(s.bo.person, "admin")
    expect s.propose().status() == 204
    before = s.ann.get("/records/{s.font}").body
    for desk in [s.cy, s.bo] {
      expect desk.patch(s.font, `{"name":"Free font","is_copyable":true}`).status() == 403
    }

    expect s.ann.get("/records/{s.font}").body == before
    expect s.ann.get("/split").int_at("blockers.0.id") == s.font
    expect s.cy.patch(s.font, `{"body":"ours","is_copyable":false}`).int_at("version") == 2
    expect s.ann.patch(s.font, `{"is_copyable":true}`).int_at("version") == 3
    expect sent_to(s.ann.get("/split"), :both).has(s.font)

    // It's the same the other way, and with no split open.
    expect s.ann.call("DELETE", "/split").status() == 204
    expect s.bo.patch(s.font, `{"is_copyable":false}`).status() == 403
    expect s.cy.patch(s.cy.add_license("Icons", true), `{"is_copyable":false}`).status() == 403
    expect s.ann.hand_over(s.bo.person).status() == 204
    expect s.ann.patch(s.font, `{"is_copyable":false}`).status() == 403
    expect s.bo.patch(s.font, `{"is_copyable":false}`).status() == 200
  })
}

test "an owner who's named as leaving blocks the split, even if they aren't the lead" {
  with_server(() => {
    s = story()
    _ = s.ann.set_role(s.cy.person, "admin")
    s.approve_for_studio()
    expect s.ann.hand_over(s.cy.person).status() == 204
    expect s.ann.get("/split").json_at("blockers") == `[{"reason":"owner_leaves"}]`
    for desk in [s.bo, s.cy] { expect desk.approve().text_at("code") == "blocked" }
    expect s.ann.approve().status() == 403 and s.propose().status() == 400

    expect s.ann.propose([s.acme], [s.bo]).status() == 204
    _ = s.cy.approve()
    expect s.bo.approve().text_at("state") == "complete"
  })
}

test "another administrator who stays may propose or call off, but speaks for neither side" {
  with_server(() => {
    s = story()
    _ = s.ann.set_role(s.dee.person, "admin")
    expect s.dee.propose([s.acme], [s.bo]).status() == 204
    expect s.dee.get("/split").text_at("owner") == s.ann.person.id
    expect s.dee.assign(s.font, :collective).status() == 403
    _ = s.ann.assign(s.font, :collective)
    expect s.ann.approve().text_at("state") == "awaiting_other_side"
    expect s.dee.approve().status() == 403
    expect s.dee.call("DELETE", "/split/approval").status() == 403 and s.ann.approval_count() == 1
    expect s.dee.call("DELETE", "/split").status() == 204
  })
}

type Ploy = go_ahead | demote_ann | remove_ann | name_ann_as_leaving

test "a leaver and his friend can't take every client without the founder" {
  with_server(() => {
    ann = found_workspace("ann")
    clients = [ann.add(:client, "Acme"), ann.add(:client, "Zenith")]
    bo = ann.add_member("bo", "admin")
    eve = bo.add_member("eve", "admin")
    expect bo.propose(clients, [bo]).status() == 204
    match each(Ploy.all) {
      :go_ahead => {}
      :demote_ann => expect bo.set_role(ann.person, "member").status() == 409
      :remove_ann => expect bo.call("DELETE", "/members/{ann.person.id}").status() == 409
      :name_ann_as_leaving => expect bo.propose(clients, [bo, ann]).status() == 400
    }

    expect bo.approve().text_at("state") == "awaiting_other_side"
    expect eve.approve().status() == 403
    expect ann.ids() == Set.of(clients)
  })
}

test "one workspace goes through a contest, handovers and a split, with its owner deciding" {
  with_server(() => {
    ann = found_workspace("ann")
    (bo, cy) = (ann.add_member("bo", "admin"), ann.add_member("cy"))
    (dee, eve) = (ann.add_member("dee", "admin"), ann.add_member("eve", "admin"))
    font = ann.add_license("Font", false)
    (acme, zenith) =
      (ann.add(:client, "Acme", assets: [font]), ann.add(:client, "Zenith", assets: [font]))

    // Nobody can unseat Ann.
    expect cy.owner() == ann.person.id
    for desk in [bo, ann] {
      expect desk.set_role(ann.person, "member").status() == 409
      expect desk.call("DELETE", "/members/{ann.person.id}").status() == 409
    }

    expect bo.hand_over(eve.person).status() == 403 and ann.hand_over(cy.person).status() == 400
    expect bo.propose([acme], [bo, ann]).status() == 400

    // Nobody else speaks for the collective.
    expect bo.propose([acme, zenith], [bo, cy]).status() == 204
    expect bo.approve().text_at("state") == "awaiting_other_side"
    expect bo.get("/split").text_at("owner") == ann.person.id
    expect eve.approve().status() == 403 and dee.approve().status() == 403
    expect ann.ids() == Set.of([font, acme, zenith])

    // Only she says whether the font can be copied.
    expect bo.propose([acme], [bo, cy]).status() == 204
    before = ann.get("/records/{font}").body
    for desk in [cy, bo] {
      expect desk.patch(font, `{"name":"Free font","is_copyable":true}`).status() == 403
    }

    expect ann.get("/records/{font}").body == before
    expect ann.get("/split").int_at("blockers.0.id") == font
    expect cy.patch(font, `{"body":"One seat","is_copyable":false}`).status() == 200
    expect ann.patch(font, `{"is_copyable":true}`).status() == 200
    expect sent_to(ann.get("/split"), :both) == Set.of([font])
    expect ann.patch(font, `{"is_copyable":false}`).status() == 200
    expect dee.assign(font, :studio).status() == 403 and bo.assign(font, :studio).status() == 204

    // An owner who leaves blocks the split.
    expect ann.hand_over(bo.person).status() == 204
    expect ann.get("/split").json_at("blockers") == `[{"reason":"owner_leaves"}]`
    expect bo.approve().status() == 409
    expect bo.hand_over(ann.person).status() == 204
      and ann.get("/split").json_at("blockers") == "[]"

    // Undoing a handover doesn't bring an approval back.
    expect bo.approve().status() == 200
    expect ann.hand_over(ann.person).status() == 204 and ann.approval_count() == 1
    expect ann.hand_over(dee.person).status() == 204 and dee.hand_over(ann.person).status() == 204
    expect ann.approval_count() == 0

    // The new owner approves the split.
    expect ann.hand_over(dee.person).status() == 204 and ann.approve().status() == 403
    expect dee.approve().text_at("state") == "awaiting_other_side"
    outcome = bo.approve()
    expect outcome.text_at("state") == "complete"
    studio = bo.in_studio(outcome)
    expect list_at<Listed>(dee.get("/members"), "items") == [
      Listed { id: ann.person.id, role: :admin, is_owner: false },
      Listed { id: dee.person.id, role: :admin, is_owner: true },
      Listed { id: eve.person.id, role: :admin, is_owner: false },
    ]
    expect list_at<Listed>(studio.get("/members"), "items") == [
      Listed { id: bo.person.id, role: :admin, is_owner: true },
      Listed { id: cy.person.id, role: :member, is_owner: false },
    ]
    for desk in [dee, studio] {
      expect desk.get("/reports/{outcome.text_at("report")}").text_at("owner") == dee.person.id
    }

    // Bo has no more say in the collective.
    expect bo.propose([zenith], [eve]).status() == 404 and dee.get("/split").status() == 404
    expect bo.hand_over(eve.person).status() == 404
  })
}

// ## Any moves

// One of four people, by their position. Ann is the first.
type Who = Int where 0 <= it < 4

type Move =
  | set_role(Who, Role)
  | remove(Who)
  | bring_in(Who)
  | hand_over(Who)
  | propose(lead: Who, follower: Who)
  | call_off
  | approve

type Moves = List<(Who, Move)> where it.size <= 12

// The server may refuse it. `fingerprint` is that of the open plan.
fn Desk.try_move(self, move: Move, desks: [Desk], client: Int, fingerprint: Str) -> Reply {
  match move {
    :set_role(whom, role) => @set_role(desks[whom].person, role.name)
    :remove(whom) => @call("DELETE", "/members/{desks[whom].person.id}")
    :bring_in(whom) => {
      invitation = @invite(desks[whom].person, "admin")
      if invitation.status() == 201 { desks[whom].person.accept(invitation) } else { invitation }
    }
    :hand_over(whom) => @hand_over(desks[whom].person)
    :propose(lead, follower) => @propose([client], Set.of([lead, follower]).map(who => desks[who]))
    :call_off => @call("DELETE", "/split")
    :approve => @approve_plan(fingerprint)
  }
}

// What the test knows of a workspace, from the moves alone.
data Game { desks: List<Desk>, client: Int, owner: Who = 0, approved: Set<Text> = Set() }

// Does nothing once the workspace has been split.
fn Game.play(edit self, who: Who, move: Move) {
  if workspace_count() > 1 { return }
  plan = @desks[@owner].get("/split")
  fingerprint = if plan.status() == 200 { plan.text_at("fingerprint") } else { "" }
  status = @desks[who].try_move(move, @desks, @client, fingerprint).status()
  expect status < 500

  if who == @owner and status < 300 {
    if move is :approve { @approved.add(fingerprint) }
    if move is :hand_over(heir) and heir != who {
      @owner = heir
      @approved = Set()
    }
  }

  expect @desks[@owner].owner() == @desks[@owner].person.id
  if workspace_count() > 1 { expect @approved.has(fingerprint) }
}

test "whatever anyone does, only the owner names an heir, or lets a plan be carried out" (
  moves: Moves,
) {
  set_time_limit(5m)
  with_server(() => {
    ann = found_workspace("ann")
    (bo, cy, dee) =
      (ann.add_member("bo", "admin"), ann.add_member("cy"), ann.add_member("dee", "admin"))
    var game = Game { desks: [ann, bo, cy, dee], client: ann.add(:client, "Acme") }
    expect bo.propose([game.client], [bo]).status() == 204
    for (who, move) in moves { game.play(who, move) }

    // In the end, everyone approves what's open, and then does so again for terms that fit.
    for who in reverse 0..4 { game.play(who, :approve) }
    lead = (game.owner + 1) % 4
    game.play(game.owner, :bring_in(lead))
    game.play(game.owner, :propose(lead, lead))
    for who in reverse 0..4 { game.play(who, :approve) }
    expect workspace_count() == 2
  })
}
