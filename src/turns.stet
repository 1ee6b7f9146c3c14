// A workspace's changes take turns, by a lock in the database (see access.Member). One that waits
// for that holds a connection, and a few waiting for a split would leave none for anyone else. So
// they first wait here, where they hold nothing, and only one at a time goes on to the database.
import error
import uuid { Uuid }
import server/db
import server/http
import server/slots
import ./access

// Every request comes here, so this also covers a route that's added later. `max_body` is the
// server's limit on a request's body.
pub data InTurn { max_body: Size }

pub InTurn is http.Order<Text> {
  fn answer(self, edit arrived: http.Arrived<Text>, steps: http.OrderSteps<Text>) -> http.Response {
    arrived.require_path()
    route = arrived.require_route()
    change = change_in(edit arrived, route)

    // A change's body is read first, so that a slow sender doesn't use up the workspace's turn. If
    // that fails, `run` refuses the request, in its usual order.
    if change is not none {
      arrived.read_body(steps, @max_body) catch _ {}
    }

    respond_in_turn(change, () => arrived.run(steps, route))
  }
}

// Calls `respond` once, when it's the request's turn. Only a change has to wait for one.
fn respond_in_turn(
  found: Change?,
  respond: fn() -> http.Response fails error.Error,
) -> http.Response {
  change = found else return respond()

  // The workspace is usually free. Trying it without waiting saves the query for who's a stranger.
  if change.take_turn(0s, respond) is some(reply) { return reply }

  // A stranger is refused without waiting, which would tell them that the workspace is busy.
  if change.is_from_stranger() { return respond() }
  change.take_turn(forever, respond)
    else fail error.with_retry_after(error.unavailable("the workspace is busy"), 1s)
}

data Change { workspace: Uuid, caller: Uuid, is_by_invitation: Bool = false }

// It's none unless someone who's signed in is writing to a workspace, or accepting an invitation.
fn change_in(edit arrived: http.Arrived<Text>, route: http.Match) -> Change? {
  if not route.writes { return none }
  caller = try uuid.parse(try arrived.caller())
  (name, value) = try arrived.values(route).first()
  id = try uuid.parse(value)
  if name == "workspace" { return Change { workspace: id, caller } }
  if not arrived.pattern(route).starts_with("/invitations/") { return none }

  workspace = try db.snapshot(tx => access.inviting_workspace_id(edit tx, id))
  Change { workspace, caller, is_by_invitation: true }
}

fn Change.is_from_stranger(self) -> Bool {
  not @is_by_invitation and not db.snapshot(tx => access.is_member(edit tx, @caller, @workspace))
}

// It's none if the turn doesn't come within `patience`, or within the request's own time limit.
fn Change.take_turn(
  self,
  patience: Duration,
  respond: fn() -> http.Response fails error.Error,
) -> http.Response? {
  slots.run_when_free("{@workspace}", () => 1, patience, respond)
}
