// Nobody sees or changes a workspace that they don't belong to.
import error
import keys
import server/access_test { Customer }
import server/db
import server/scenarios { Reply }
import server/test_db
import server/two_worlds
import /src/division { Side }
import /src/main { fake_keys, with_server }
import ./helpers/desks { Desk, add_person, found_workspace, named }
import ./helpers/stories { Collective, collective, story }

with scenarios
with Keys, keys.KeyChecks = fake_keys()

test "the database refuses a reference to the other workspace" {
  with_server(() => {
    s = story()
    s.approve_for_studio()
    _ = s.ann.approve()
    with db.Pool = db.new_pool(), db.Db = test_db.of_scene() {
      expect db.execute(
        "update record set parent = {s.acme} where id = {s.catalog}"
      ) fails error.Error { cause: :foreign_key(_), .. }
      expect db.execute(
        "update usage set asset = {s.font} where record_id = {s.catalog}"
      ) fails error.Error { cause: :foreign_key(_), .. }
    }
  })
}

// Works on most kinds of row, including a copy that has the same id on the other side.
fn Desk.keep_busy(self, copied: Int, newcomer: Str) -> Reply {
  (client, colleague) = (@add(:client, "New client"), @add_member(newcomer))
  expect @patch(copied, named("Our own deck")).status() == 200
  expect @delete(@comment(copied, "Never mind")).status() == 204
  expect @call("DELETE", "/members/{@add_member("visitor of {newcomer}").person.id}").status()
    == 204
  expect @invite(add_person("guest")).status() == 201
  expect @propose([client], [colleague], "Next studio").status() == 204
  expect @place([copied], "both").status() == 204
  expect colleague.approve().text_at("state") == "awaiting_other_side"
  @post_comment(copied, "It's ours now")
}

// The same scene is played with that work and without it, and every route has to give the other
// side the same replies in both.
test "after a split, neither side can tell what the other does" {
  set_time_limit(10m)
  busy_side = each(Side.all)
  two_worlds.run(with_server, worlds => {
    c = collective()
    deck = c.share_deck()
    c.open_split()
    _ = c.bo.approve()
    studio = c.bo.in_studio(c.ann.approve())
    (busy, outsider) = if busy_side == :studio { (studio, c.ann) } else { (c.ann, studio) }

    _ = worlds.secretly(
      owner: busy.person.client,
      outsiders: [outsider.person.client],
      () => busy.keep_busy(deck, "cy"),
    )

    // They use the same names, in case one would be refused as taken.
    _ = outsider.keep_busy(deck, "dee")
  })
}

// Each workspace has a finished split behind it, and another that's open.
fn set_up_customer(name: Str) -> Customer {
  s = story(" of {name}")
  gone = s.ann.add_member("ex of {name}")
  _ = s.ann.propose([s.ann.add(:client, "Former client of {name}")], [gone])
  _ = gone.approve()
  report = s.ann.approve().text_at("report")
  _ = s.ann.get("/reports/{report}")
  _ = s.ann.patch(s.spare, named("Spare of {name}"))
  expect s.ann.patch(s.photo, `{"is_copyable":true}`).status() == 200
  expect s.ann.propose([s.acme, s.zenith], [s.bo, s.cy]).status() == 204
  expect s.ann.place([s.deck], "both").status() == 204
  s.approve_for_studio()

  eve = s.ann.add_member("eve of {name}", "admin").person.client
  spare = s.ann.add_member("spare of {name}", "admin")
  expect s.ann.set_role(s.cy.person, "admin").status() == 204
  visitor = s.ann.add_member("visitor of {name}")
  expect s.ann.call("DELETE", "/members/{visitor.person.id}").status() == 204
  _ = s.ann.invite(add_person("guest of {name}"))
  _ = s.ann.approve()
  (ann, dee, workspace) = (s.ann.person.client, s.dee.person.client, s.ann.workspace)
  removal = "/workspaces/{workspace}/members/{spare.person.id}"
  Customer {
    people: [ann, eve, dee],
    refused: [
      (dee, "POST PUT DELETE /workspaces/:workspace/split/*"),
      (dee, "/workspaces/:workspace/invitations/*"),
      (eve, "/workspaces/:workspace/split/approval"),
      (eve, "/workspaces/:workspace/split/licenses/:id"),
      (eve, "/workspaces/:workspace/split/placements"),
      (eve, "/workspaces/:workspace/owner"),
    ],
    never_changes: [
      ([dee], "select * from membership where workspace_id = {workspace}::uuid"),
      ([dee], "select * from invitation"),
      ([dee], "select * from proposal"),
      ([ann, eve, dee], "select * from report"),
      ([eve, dee], "select owner from workspace where id = {workspace}::uuid"),

      // They may delete a license, so this finds any that's there and isn't as the owner left it.
      (
        [eve, dee],
        """
          select id from record where workspace_id = {workspace}::uuid and id in ({s.font}, {s.photo})
            and is_copyable <> (id = {s.photo})
          """,
      ),
    ],
    leavers: [(spare.person.client, ann.new_request("DELETE", removal, ""))],
  }
}

// This finds each route by itself, and fails if one workspace can see or change another's data.
test "each route keeps workspaces apart" {
  set_time_limit(10m)
  access_test.run(with_server, set_up_customer, read_rows: test_db.rows, except: [
    :untested("/accounts/*"),  // Only the operator can call these.
    :untested("POST /invitations/:id/acceptance"),  // `set_up_newcomer` is for this one.
    :shared_input("POST /workspaces/:workspace/invitations", "account"),  // Anyone can be invited.
  ])
}

// The first terms in `set_up_customer` are carried out, so the access test can't send them again as
// someone else. These stay open.
fn set_up_proposer(name: Str) -> Customer {
  Collective { ann, bo, acme, zenith } = collective(" of {name}")
  (dee, spare) = (ann.add_member("dee of {name}"), ann.add_member("spare of {name}", "admin"))
  expect ann.propose([acme, zenith], [bo], "Studio of {name}").status() == 204
  expect ann.propose([acme], [bo], "Atelier of {name}").status() == 204

  removal = "/workspaces/{ann.workspace}/members/{spare.person.id}"
  Customer {
    people: [ann.person.client, dee.person.client],
    refused: [(dee.person.client, "PUT DELETE /workspaces/:workspace/split")],
    never_changes: [([dee.person.client], "select * from proposal")],
    leavers: [(spare.person.client, ann.person.client.new_request("DELETE", removal, ""))],
  }
}

test "proposing a split keeps workspaces apart" {
  set_time_limit(5m)
  access_test.run(with_server, set_up_proposer, read_rows: test_db.rows, except: [
    // `set_up_customer` is for these.
    :untested("/* except /workspaces /workspaces/:workspace/split"),
  ])
}

// The access test doesn't try someone who has left one workspace for another.
test "an administrator of another workspace can't propose, change or call off this one's split" {
  with_server(() => {
    s = story()
    s.approve_for_studio()
    expect s.ann.approve().text_at("state") == "complete"
    outsider = [s.bo, Desk { ..found_workspace("zed"), workspace: s.ann.workspace }][each(0, 1)]
    expect outsider.propose([s.zenith], [s.dee]).status() == 404
    expect s.ann.get("/split").status() == 404

    expect s.ann.propose([s.zenith], [s.dee]).status() == 204
    plan = s.ann.get("/split").body
    expect outsider.propose([s.zenith], [s.dee], "Another name").status() == 404
    expect outsider.call("DELETE", "/split").status() == 404
    expect s.ann.get("/split").body == plan
  })
}

// Everyone who accepts an invitation has to be one of the `people`. The story's lead can't be,
// since their approval would split the workspace while the other routes were being tried.
fn set_up_newcomer(name: Str) -> Customer {
  founder = found_workspace(name)
  Customer { people: [founder.person.client, founder.add_member("guest of {name}").person.client] }
}

test "accepting an invitation keeps workspaces apart" {
  set_time_limit(5m)
  access_test.run(with_server, set_up_newcomer, [
    :untested("/accounts/*"),
    :untested("/workspaces/:workspace/*"),  // `set_up_customer` is for these.
  ])
}
