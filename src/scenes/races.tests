// A split happens once, and whole or not at all, whatever races with it or fails during it.
import keys
import tasks
import server/scenarios { wait }
import /src/main { fake_keys, with_server }
import ./helpers/desks { workspace_count }
import ./helpers/stories { story }

with scenarios
with Keys, keys.KeyChecks = fake_keys()

test "when both sides approve at once, and twice, there's one split" {
  with_server(() => {
    s = story()
    _ = s.propose()
    _ = s.ann.assign(s.font, :studio)
    (desks, fingerprint) = ([s.ann, s.bo, s.ann, s.bo], s.ann.fingerprint())
    replies = simulate(only: [], () => tasks.map_index(4, i => desks[i].approve_plan(fingerprint)))
    expect replies.count(reply => reply.contains("complete")) == 1
    expect workspace_count() == 2
  })
}

test "an edit that races the last approval either stops the split, or comes too late" {
  with_server(() => {
    s = story()
    s.approve_for_studio()
    (fingerprint, lead_time) = (s.ann.fingerprint(), each(-1ms, 0ms, 1ms))
    replies = simulate(only: [], () => tasks.map_index(2, i => {
      if i == 0 {
        wait(max(lead_time, 0ms))
        s.ann.approve_plan(fingerprint)
      } else {
        wait(max(-lead_time, 0ms))
        s.dee.set_assets(s.spare, [s.photo])
      }
    }))

    statuses = replies.map(reply => reply.status())
    expect (statuses, workspace_count()) is ([200, 400], 2) | ([409, 200], 1)
  })
}

test "a placement that races the last approval either stops the split, or comes too late" {
  with_server(() => {
    s = story()
    s.approve_for_studio()
    (fingerprint, first) = (s.ann.fingerprint(), each(0, 1))
    replies = simulate(only: [], () => tasks.map_index(2, i => {
      if i != first { wait(1ms) }
      if i == 0 { s.ann.approve_plan(fingerprint) } else { s.ann.place([s.logo], "collective") }
    }))

    statuses = replies.map(reply => reply.status())
    expect (statuses, workspace_count()) is ([200, 404], 2) | ([409, 204], 1)
    expect s.ann.ids().has(s.logo) == (statuses[1] == 204)
  })
}

test "when both sides place the same records at once, one request wins whole" {
  with_server(() => {
    s = story()
    _ = s.propose()
    statuses = simulate(only: [], () => tasks.map_index(3, i => {
      reply = match i {
        0 => s.ann.place([s.deck, s.logo], "collective")
        1 => s.bo.place([s.logo, s.deck], "studio")
        else => s.dee.delete(s.remark)
      }

      reply.status()
    }))

    placements = s.ann.placements()
    expect statuses == [204, 204, 204] and placements[s.deck] == placements[s.logo]
  })
}

test "whatever fails during the split, it happens whole or not at all, and a retry finishes it" {
  set_time_limit(5m)
  with_server(() => {
    s = story()
    s.approve_for_studio()
    (before, fingerprint) = (s.ann.get("/records").body, s.ann.fingerprint())
    ann = s.ann.with_idempotency_key("approve")

    _ = simulate(() => ann.approve_plan(fingerprint))
    if workspace_count() == 1 {
      expect s.bo.get("/records").body == before and s.bo.approval_count() == 1
    }

    studio = s.bo.in_studio(ann.approve_plan(fingerprint))
    expect workspace_count() == 2
    expect studio.ids().size == 7 and s.ann.ids().size == 4
    expect studio.get("/reports").int_at("items.size") == 1
  })
}
