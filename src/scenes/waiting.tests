// A workspace's changes take turns, and those that wait for a split hold up nobody else.
import keys
import tasks
import server/db
import server/owned
import server/scenarios { Reply, wait }
import server/test_db
import /src/access
import /src/main { fake_keys, with_server }
import ./helpers/desks { Desk, add_person, found_workspace, named }
import ./helpers/stories { Story, story }

with scenarios
with Keys, keys.KeyChecks = fake_keys()

// More than the server has connections to the database.
const crowd = 20

type Splitter = this_server | another_server

// Runs `meanwhile` during a split that takes that long. On this server, the last approval is held
// up as it files a report. For one on another, the test itself holds the workspace's lock.
fn Story.during_split(self, splitter: Splitter, length: Duration, meanwhile: concurrent fn()) {
  @approve_for_studio()
  fingerprint = @ann.fingerprint()
  _ = tasks.all(
    () => with db.Pool = db.new_pool(), db.Db = test_db.of_scene() {
      db.transaction_no_retry(tx => {
        if splitter == :another_server {
          tx.lock(owned.any_tenant<access.WorkspaceKind>(@ann.workspace))
        }

        // A transaction that stays idle is ended.
        for _ in 0..length.seconds() {
          _ = tx.execute_and_count("lock table report")
          wait(1s)
        }
      }) catch _ {
        panic("the test lost its lock")
      }
    },
    () => if splitter == :this_server {
      wait(1s)
      expect @ann.approve_plan(fingerprint).text_at("state") == "complete"
    },
    () => {
      wait(2s)
      meanwhile()
    },
  )
}

// There's one for each kind of caller, and each way that a request names its workspace.
type Waiter = edit_record | edit_in_capitals | invite | approve | accept | accept_anothers

fn promptly(status: Int, request: fn() -> Reply) {
  began = Clock.monotonic()
  expect request().status() == status
  expect Clock.monotonic() - began < 1s
}

test "whichever changes wait for a split, on whichever server, nobody else is held up" {
  set_time_limit(5m)
  (waiter, splitter) = (each(Waiter.all), each(Splitter.all))
  with_server(() => {
    (s, eve) = (story(), found_workspace("eve"))
    guests = List.filled_by(crowd, nth => add_person("guest {nth}"))
    (invitations, to_eves) = (guests.map(guest => s.ann.invite(guest)), eve.invite(guests[0]))
    shouting = Desk { ..s.dee, workspace: s.dee.workspace.upper_ascii() }

    s.during_split(splitter, 10s, () => {
      _ = tasks.all(
        () => tasks.map_index(crowd, nth => {
          wait(1ms * nth)
          (reply, status) = match waiter {
            :edit_record => (s.dee.patch(s.zenith, named("Zenith {nth}")), 200)
            :edit_in_capitals => (shouting.patch(s.zenith, named("Zenith {nth}")), 200)
            :invite => (s.ann.invite(guests[nth]), 201)
            :approve =>
              (s.ann.approve_plan("stale"), if splitter == :this_server { 404 } else { 409 })
            :accept => (guests[nth].accept(invitations[nth]), 200)
            :accept_anothers => (eve.person.accept(invitations[nth]), 404)
          }

          expect reply.status() == status
        }),
        () => {
          wait(1s)
          promptly(200, () => eve.get("/members"))
          promptly(201, () => eve.post_record(`{"kind":"client","name":"New"}`))
          promptly(201, () => eve.person.client.post("/workspaces", named("Another")))
          promptly(200, () => guests[0].accept(to_eves))

          // Nor does a reader of that workspace wait, or a stranger to it.
          promptly(200, () => s.dee.get("/split"))
          promptly(404, () => Desk { ..eve, workspace: s.ann.workspace }.delete(s.spare))
        },
      )
    })
  })
}

test "a change that a split keeps waiting for too long gets 503, and changes nothing" {
  splitter = each(Splitter.all)
  with_server(() => {
    s = story()
    s.during_split(splitter, 45s, () => {
      statuses = tasks.map_index(3, nth => s.dee.patch(s.zenith, named("Zenith {nth}")).status())
      expect statuses == [503, 503, 503]
    })

    expect s.dee.get("/records/{s.zenith}").int_at("version") == 1
  })
}

test "at other times, simultaneous edits all succeed" {
  with_server(() => {
    s = story()
    s.approve_for_studio()
    edits = tasks.map_index(2 * crowd, nth => s.dee.patch(s.zenith, named("Zenith {nth}")))
    expect edits.map(reply => reply.int_at("version")).sorted()
      == List.filled_by(2 * crowd, nth => nth + 2)
  })
}
