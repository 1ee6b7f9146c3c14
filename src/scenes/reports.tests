// Each side's report of where everything went.
import keys
import server/scenarios
import /src/main { fake_keys, with_server }
import /src/views { EntryView }
import ./helpers/desks { excerpts_in, list_at, named, sent_to }
import ./helpers/stories { story }

with scenarios
with Keys, keys.KeyChecks = fake_keys()

test "each side keeps a report of where everything went, and the two differ only in excerpts" {
  with_server(() => {
    s = story()
    s.approve_for_studio()
    expect s.ann.get("/reports").int_at("items.size") == 0
    outcome = s.ann.approve()
    (studio, path) = (s.cy.in_studio(outcome), "/reports/{outcome.text_at("report")}")

    report = s.dee.get(path)
    expect sent_to(report, :studio) == studio.ids().difference(s.ann.ids())
    expect sent_to(report, :collective) == s.ann.ids().difference(studio.ids())
    expect sent_to(report, :both) == Set.of([s.deck])
    expect report.text_at("contested.0.assigned_to") == "studio"
    expect report.int_at("cuts.0.record") == s.catalog and report.int_at("cuts.0.target") == s.font
    expect report.text_at("owner") == s.ann.person.id
    expect report.text_at("approvals.0.approver") == s.ann.person.id
    expect report.text_at("approvals.1.approver") == s.bo.person.id
    expect not report.contains("all about")

    _ = studio.patch(s.acme, named("Acme Inc"))

    // Only the studio got the remark, so only its report quotes that.
    expect excerpts_in(studio.get(path)) == Map.of_pairs([(s.remark, "Bolder?")])
    expect studio.get(path).body.replace(`"excerpt":"Bolder?",`, "") == report.body
    expect studio.get("/reports").text_at("items.0.side") == "studio"
    expect s.dee.get("/reports").text_at("items.0.side") == "collective"
  })
}

test "a report quotes no comment that only the other side got, whether or not it was placed" {
  with_server(() => {
    s = story()
    shared = s.ann.comment(s.deck, "For everyone")
    (ours, theirs) = (s.ann.comment(s.deck, "Kept: placed"), s.bo.comment(s.deck, "Moved: placed"))
    our_comments = [
      ours,
      s.ann.comment(s.logo, "Kept: on a placed file"),
      s.ann.comment(s.zenith, "Kept: on our client"),
    ]
    their_comments = [
      theirs,
      s.bo.comment(s.catalog, "Moved: on a placed project"),
      s.bo.comment(s.acme, "Moved: on their client"),
    ]
    expect s.propose().status() == 204 and s.ann.delete(s.remark).status() == 204
    expect s.ann.place([ours, s.logo], "collective").status() == 204
    expect s.bo.place([theirs, s.catalog], "studio").status() == 204
    expect s.ann.place([s.deck], "both").status() == 204
    expect excerpts_in(s.cy.get("/split")).size == 7
    s.approve_for_studio()
    outcome = s.ann.approve()

    for (desk, got, secret) in [
      (s.ann, our_comments, "Moved"),
      (s.bo.in_studio(outcome), their_comments, "Kept"),
    ] {
      report =
        desk.add_member("new to {desk.workspace}").get("/reports/{outcome.text_at("report")}")
      expect not report.contains(secret)
      expect Set.of(excerpts_in(report).keys()) == Set.of(got).union(Set.of([shared]))
      expect list_at<EntryView>(report, "records").count(entry => entry.kind == :comment) == 7
    }
  })
}
