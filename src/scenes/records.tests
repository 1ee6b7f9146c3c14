// Adding, reading, editing and deleting a workspace's records.
import json
import keys
import tasks
import server/scenarios { Reply }
import server/scenarios
import /src/main { fake_keys, with_server }
import ./helpers/desks { Desk, Record, found_workspace, list_at, named }
import ./helpers/stories { collective }

with scenarios
with Keys, keys.KeyChecks = fake_keys()

test "members add records that refer to each other, and find them again" {
  with_server(() => {
    ann = found_workspace("ann")
    (client, font) = (ann.add(:client, "Acme"), ann.add_license("Font", false))
    project = ann.add(:project, "Rebrand", client, [font])
    comment = ann.add_member("bo").comment(project, "Bolder?")

    shown = ann.get("/records/{project}")
    expect shown.text_at("name") == "Rebrand" and shown.text_at("body") == "all about Rebrand"
    expect shown.int_at("parent") == client and shown.json_at("assets") == "[{font}]"
    expect ann.get("/records/{comment}").text_at("author") == "bo"
    expect ann.get("/records").int_at("items.size") == 4
    expect ann.get("/records?kind=license").json_at("items.0.is_copyable") == "false"
    expect ann.get("/records?parent={project}").int_at("items.0.id") == comment
  })
}

test "a record is refused if it's malformed, or refers to what it may not" {
  with_server(() => {
    (ann, zed) = (found_workspace("ann"), found_workspace("zed"))
    (client, deck) = (ann.add(:client, "Acme"), ann.add(:template, "Deck"))
    comment = ann.comment(deck, "Nice")
    (their_client, their_deck) =
      (zed.add_above(comment, :client), zed.add_above(comment, :template))
    for fields in [
      `"kind":"client"`,
      `"kind":"license","name":"x"`,
      `"kind":"file","name":"x","is_copyable":true`,
      `"kind":"comment","body":"on nothing"`,
      `"kind":"comment","parent":` + "{deck}",
      `"kind":"comment","body":"x","parent":` + "{comment}",
      `"kind":"project","name":"x","parent":` + "{deck}",
      `"kind":"project","name":"x","parent":` + "{their_client}",
      `"kind":"project","name":"x","assets":` + "[{their_deck}]",
      `"kind":"project","name":"x","assets":` + "[{client}]",
      `"kind":"project","name":"x","assets":` + "[{deck},{deck}]",
      `"kind":"license","name":"x","is_copyable":true,"assets":` + "[{deck}]",
    ] {
      expect ann.post_record("\{{fields}}").status() == 400
    }

    expect ann.get("/records").int_at("items.size") == 3
    expect ann.get("/records/{their_client}").status() == 404
  })
}

test "an edit changes only the fields that it names, under the same rules as a new record" {
  with_server(() => {
    ann = found_workspace("ann")
    (client, deck, grid) =
      (ann.add(:client, "Acme"), ann.add(:template, "Deck"), ann.add(:template, "Grid"))
    project = ann.add(:project, "Rebrand", client, [deck])

    expect ann.set_assets(project, [grid, deck]).int_at("version") == 2
    expect ann.set_assets(project, [grid, deck]).int_at("version") == 2
    expect ann.patch(project, `{"name":"Relaunch","parent":null}`).int_at("version") == 3
    shown = ann.get("/records/{project}")
    expect shown.text_at("name") == "Relaunch" and shown.text_at("body") == "all about Rebrand"
    expect shown.json_at("assets") == "[{deck},{grid}]" and not shown.contains("parent")

    expect ann.set_assets(deck, [deck]).status() == 400
    expect ann.set_assets(deck, [client]).status() == 400
    expect ann.patch(deck, `{"name":null}`).status() == 400
    expect ann.patch(deck, `{"kind":"client"}`).status() == 400
    expect ann.patch(ann.comment(deck, "Nice"), `{"body":"Awful"}`).status() == 409
  })
}

test "a record is deleted with its comments, once nothing else refers to it" {
  with_server(() => {
    ann = found_workspace("ann")
    (client, deck) = (ann.add(:client, "Acme"), ann.add(:template, "Deck"))
    project = ann.add(:project, "Rebrand", client, [deck])
    _ = ann.comment(project, "Bolder?")

    expect ann.delete(client).status() == 409 and ann.delete(deck).status() == 409
    for id in [project, client, deck] { expect ann.delete(id).status() == 204 }
    expect ann.delete(deck).status() == 404
    expect ann.get("/records").int_at("items.size") == 0
  })
}

test "each workspace numbers its own records, and never gives an id twice" {
  with_server(() => {
    (ann, zed) = (found_workspace("ann"), found_workspace("zed"))
    expect tasks.map_index(3, _ => ann.add(:client, "Acme")).sorted() == [1, 2, 3]
    expect zed.add(:client, "Zenith") == 1
    expect ann.delete(3).status() == 204 and ann.add(:client, "Acme") == 4
  })
}

test "a null for whether a license can be copied is refused, whoever sends it" {
  with_server(() => {
    c = collective()
    font = c.ann.add_license("Font", false)
    for desk in [c.ann, c.bo] {
      expect desk.patch(font, `{"is_copyable":null}`).status() == 400
    }

    expect c.ann.get("/records/{font}").int_at("version") == 1
  })
}

fn Desk.post_file(self, name: Str, text: Str) -> Reply {
  @post_record(json.object().put("kind", "file").put("name", name).put("body", text).finish())
}

test "a name's limit counts characters, and a text's counts bytes" {
  with_server(() => {
    ann = collective().ann
    expect ann.post_file("é".repeat(200), "").status() == 201
    expect ann.post_file("é".repeat(201), "").status() == 400
    expect ann.post_file("Essay", "é".repeat(10_000)).status() == 201
    expect ann.post_file("Essay", "é".repeat(10_000) + "a").status() == 400
  })
}

test "a body that's too large gets 413, unless the record's id is malformed" {
  with_server(() => {
    c = collective()
    largest = named("Acme Inc").pad_end(256 << 10)
    expect c.ann.patch(c.acme, largest).status() == 200
    expect c.ann.patch(c.acme, largest + " ").status() == 413
    expect c.ann.call("PATCH", "/records/acme", largest + " ").status() == 404
  })
}

test "records are listed in pages, and the last has no next" {
  with_server(() => {
    ann = collective().ann
    for nth in 0..148 { _ = ann.add(:template, "Template {nth}") }

    first = ann.get("/records?limit=100")
    last = ann.get("/records?limit=100&after={first.text_at("next").percent_encode()}")
    expect list_at<Record>(first, "items").map(record => record.id)
      == List.filled_by(100, nth => nth + 1)
    expect list_at<Record>(last, "items").map(record => record.id)
      == List.filled_by(50, nth => nth + 101)
    expect not last.body.contains(`"next"`)
  })
}
