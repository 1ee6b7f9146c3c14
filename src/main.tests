// These tests run the real server beside an empty database, on a simulated network and clock.
import keys { FakeKeys }
import sql
import tasks
import server/db { Schema }
import server/scenarios { Reply, TestClient, anonymous, as_user, wait }
import server/test_db
import ./plans { Blocker, Contest, Entry, OfRecord, Seat }
import ./scenes/helpers/desks {
  Desk, Listed, Person, Record, add_person, excerpts_in, found_workspace, list_at, named, operator,
  placed_in, sent_to, sign_in_again, workspace_count,
}
import ./scenes/helpers/stories { Collective, Story, collective, story }

with scenarios

pub const operator_token: Str = "the operator's token for tests"

// The test database accepts any client, so its password is empty.
pub fn fake_keys() -> FakeKeys {
  FakeKeys.with_keys([("DATABASE_URL", "".bytes), ("OPERATOR_TOKEN", operator_token.bytes)])
}

with Keys, KeyChecks = fake_keys()

pub fn with_server(scene: fn()) { with_database(database.Migrations.steps, [], scene) }

// The database has had just those migrations, and has those rows. The server runs the rest.
pub fn with_database(migrations: [db.Step], rows: [Sql], scene: fn()) {
  test_db.run(main, migrations, inserts: rows, scene)
}

// ## Reports

test "both sides keep the same report of where everything went, whatever changes later" {
  with_server(() => {
    s = story()
    s.approve_for_studio()
    expect s.ann.get("/reports").int_at("items.size") == 0
    outcome = s.ann.approve()
    (studio, path) = (s.cy.in_studio(outcome), "/reports/{outcome.text_at("report")}")

    report = s.dee.get(path)
    expect sent_to(report, :studio) == studio.ids().difference(s.ann.ids())
    expect sent_to(report, :collective) == s.ann.ids().difference(studio.ids())
    expect sent_to(report, :both) == Set.of([s.deck])
    expect report.text_at("contested.0.assigned_to") == "studio"
    expect report.int_at("cuts.0.record") == s.catalog and report.int_at("cuts.0.target") == s.font
    expect report.text_at("owner") == s.ann.person.id
    expect report.text_at("approvals.0.approver") == s.ann.person.id
    expect report.text_at("approvals.1.approver") == s.bo.person.id
    expect not report.contains("all about")

    _ = studio.patch(s.acme, named("Acme Inc"))

    // Only the studio got the remark, so only its report quotes that.
    expect excerpts_in(studio.get(path)) == Map.of_pairs([(s.remark, "Bolder?")])
    expect studio.get(path).body.replace(`"excerpt":"Bolder?",`, "") == report.body
    expect studio.get("/reports").text_at("items.0.side") == "studio"
    expect s.dee.get("/reports").text_at("items.0.side") == "collective"
  })
}

// ## Excerpts

// Acme and Zenith both use Deck, and Bo is to leave with Acme. `expected` has the excerpt of each
// comment on Deck.
data Review { ann: Desk, bo: Desk, deck: Int, zenith: Int, expected: Map<Int, Text> = Map() }

fn review() -> Review {
  c = collective()
  deck = c.share_deck()
  c.open_split()
  Review { ann: c.ann, bo: c.bo, deck, zenith: c.zenith }
}

// Comments on Deck, and expects the plan to have that excerpt, the earlier ones and no others.
fn Review.comment(edit self, author: Desk, text: Str, excerpt: Str) -> Int {
  id = author.comment(@deck, text)
  @expected[id] = excerpt
  expect excerpts_in(author.get("/split")) == @expected
  id
}

fn Review.only_a_comment_has_one(edit self) {
  entry = @ann.entry(@comment(@ann, "Use the wide logo.", "Use the wide logo."))
  expect entry.goes_to == :both and entry.name is none
  expect @ann.get("/split").body.count(`"excerpt"`) == 1
}

fn Review.a_long_comment_is_cut(edit self) {
  _ = @comment(@bo, "a".repeat(80), "a".repeat(80))
  _ = @comment(@bo, "b".repeat(80) + "c", "b".repeat(80))
  longest = @bo.get("/records/{@comment(@bo, "d".repeat(20_000), "d".repeat(80))}")
  expect longest.text_at("body") == "d".repeat(20_000) and not longest.contains("excerpt")
  expect not @bo.get("/records").contains("excerpt")
}

fn Review.code_points_are_kept_as_written(edit self) {
  _ = @comment(@ann, "é".repeat(100), "é".repeat(80))
  _ = @comment(@ann, "e".repeat(79) + "🎨z", "e".repeat(79) + "🎨")
  _ = @comment(@ann, "  Two\nlines ", "  Two\nlines ")
}

fn Review.the_same_edits_end_an_approval(edit self) {
  expect @bo.approve().text_at("state") == "awaiting_other_side"
  fingerprint = @ann.fingerprint()
  call = @ann.entry(@ann.comment(@zenith, "Call on Monday"))
  expect call.goes_to == :collective and call.excerpt == "Call on Monday" and not call.is_affected
  expect @ann.fingerprint() == fingerprint and @ann.approval_count() == 1
  expect @ann.delete(call.id).status() == 204 and @ann.approval_count() == 1
  _ = @comment(@ann, "Final", "Final")
  expect @ann.approval_count() == 0
}

fn Review.both_reports_keep_them(self) {
  expect @bo.approve().text_at("state") == "awaiting_other_side"
  outcome = @ann.approve()
  expect outcome.text_at("state") == "complete" and @expected.size == 8
  path = "/reports/{outcome.text_at("report")}"
  report = @ann.get(path)
  expect excerpts_in(report) == @expected
    and sent_to(report, :both).has_all(Set.of(@expected.keys()))
  expect @bo.in_studio(outcome).get(path).body == report.body

  expect @ann.delete(@expected.keys()[0]).status() == 204
  expect @ann.get(path).body == report.body and report.contains("Use the wide logo.")
}

test "one workspace's comments each show how they begin" {
  with_server(() => {
    var workspace = review()
    workspace.only_a_comment_has_one()
    workspace.a_long_comment_is_cut()
    workspace.code_points_are_kept_as_written()
    workspace.the_same_edits_end_an_approval()
    workspace.both_reports_keep_them()
  })
}

test "a report quotes no comment that only the other side got, whether or not it was placed" {
  with_server(() => {
    s = story()
    shared = s.ann.comment(s.deck, "For everyone")
    (ours, theirs) = (s.ann.comment(s.deck, "Kept: placed"), s.bo.comment(s.deck, "Moved: placed"))
    our_comments = [
      ours,
      s.ann.comment(s.logo, "Kept: on a placed file"),
      s.ann.comment(s.zenith, "Kept: on our client"),
    ]
    their_comments = [
      theirs,
      s.bo.comment(s.catalog, "Moved: on a placed project"),
      s.bo.comment(s.acme, "Moved: on their client"),
    ]
    expect s.propose().status() == 204 and s.ann.delete(s.remark).status() == 204
    expect s.ann.place([ours, s.logo], "collective").status() == 204
    expect s.bo.place([theirs, s.catalog], "studio").status() == 204
    expect s.ann.place([s.deck], "both").status() == 204
    expect excerpts_in(s.cy.get("/split")).size == 7
    s.approve_for_studio()
    outcome = s.ann.approve()

    for (desk, got, secret) in [
      (s.ann, our_comments, "Moved"),
      (s.bo.in_studio(outcome), their_comments, "Kept"),
    ] {
      report =
        desk.add_member("new to {desk.workspace}").get("/reports/{outcome.text_at("report")}")
      expect not report.contains(secret)
      expect Set.of(excerpts_in(report).keys()) == Set.of(got).union(Set.of([shared]))
      expect list_at<Entry>(report, "records").count(entry => entry.kind == :comment) == 7
    }
  })
}

type Phrase = Text where it.size <= 40
type Repeats = Int where 1 <= it <= 500

// Postgres compresses a long text, and then only unpacks its start.
test "an excerpt is the first 80 code points of any comment" (phrase: Phrase, repeats: Repeats) {
  with_server(() => {
    (workspace, text) = (review(), phrase.repeat(repeats))
    if text.is_blank() or text.has(0) {
      expect workspace.ann.post_comment(workspace.deck, text).status() == 400
    } else {
      id = workspace.ann.comment(workspace.deck, text)
      expect workspace.bo.entry(id).excerpt == text.first_chars(80)
    }
  })
}

test "an excerpt may end inside what looks like one character, and escapes count as one" {
  with_server(() => {
    var workspace = review()
    for unit in ["e\u{301}", "\r\n", "\\\"", "\u{1}\t", "🇫🇷"] {
      _ = workspace.comment(
        workspace.ann,
        "x" + unit.repeat(2000),
        "x" + unit.repeat(39) + unit.first_chars(1),
      )
    }
  })
}

// ## A leaver's edits

// Ann owns the workspace, and Dee stays with her. Bo and Cy are to leave with Acme, and Bo leads.
data Parting {
  ann: Desk,
  bo: Desk,
  cy: Desk,
  dee: Desk,
  zenith: Int,
  brief: Int,  // A file of Zenith's.
  deck: Int,   // A template that nobody uses.
}

fn parting() -> Parting {
  Collective { ann, bo, acme, zenith } = collective()
  (cy, dee) = (ann.add_member("Cy"), ann.add_member("Dee"))
  brief = ann.add(:file, "Brief", zenith)
  deck = ann.post_record(`{"kind":"template","name":"Deck","body":"Twelve slides"}`).int_at("id")
  expect ann.propose([acme], [bo, cy]).status() == 204
  Parting { ann, bo, cy, dee, zenith, brief, deck }
}

fn Parting.a_deletion_ends_the_owners_approval(self) {
  approved = @ann.fingerprint()
  expect @ann.approve().text_at("state") == "awaiting_other_side"
  expect @bo.delete(@brief).status() == 204
  expect @ann.approval_count() == 0 and @ann.fingerprint() != approved
  @bo.expect_outdated(approved)
  expect @bo.approve().text_at("state") == "awaiting_other_side"
}

fn Parting.undoing_brings_nothing_back(self) {
  first = @ann.fingerprint()
  expect @cy.patch(@deck, `{"body":"gone"}`).status() == 200
  expect @cy.patch(@deck, `{"body":"Twelve slides"}`).status() == 200
  expect @ann.approval_count() == 0
  expect @ann.entry(@deck) is Entry { goes_to: :collective, is_affected: false, .. }
  @ann.expect_outdated(first)

  // No approval stands now, and the plan shows nothing of this but its fingerprint.
  (second, plan) = (@ann.fingerprint(), @ann.get("/split").body)
  expect @cy.delete(@cy.comment(@zenith, "Never mind")).status() == 204
  @ann.expect_outdated(second)
  expect @ann.get("/split").body == plan.replace(second, @ann.fingerprint())
}

fn Parting.only_a_leavers_real_change_counts(self) {
  retrying = @cy.with_idempotency_key("memo")
  memo = retrying.add(:file, "Memo", @zenith)
  approved = @ann.fingerprint()
  expect @ann.approve().text_at("state") == "awaiting_other_side"

  expect retrying.add(:file, "Memo", @zenith) == memo
  expect @cy.patch(@deck, `{"body":"Twelve slides"}`).status() == 200
  expect @cy.delete(@zenith).status() == 409 and @cy.delete(@brief).status() == 404
  expect @dee.patch(@deck, `{"body":"Ten slides"}`).status() == 200
  _ = @ann.add(:file, "Notes", @zenith)
  expect @ann.fingerprint() == approved and @ann.approval_count() == 1
  expect @bo.approve().text_at("state") == "complete"
}

test "a leaver can't change what stays, and then finish the split on an old approval" {
  with_server(() => {
    workspace = parting()
    workspace.a_deletion_ends_the_owners_approval()
    workspace.undoing_brings_nothing_back()
    workspace.only_a_leavers_real_change_counts()
  })
}

test "the terms at the time say who's a leaver, even if that's the owner" {
  with_server(() => {
    s = story()
    expect s.ann.set_role(s.cy.person, "admin").status() == 204
    s.approve_for_studio()
    approved = s.ann.fingerprint()

    // Cy edits while he's to stay.
    expect s.ann.propose([s.acme], [s.bo]).status() == 204
    expect s.cy.patch(s.spare, named("Cy's")).status() == 200
    expect s.propose().status() == 204 and s.ann.fingerprint() == approved

    // He edits as an owner who's to leave, and new terms don't undo that.
    expect s.ann.hand_over(s.cy.person).status() == 204
    expect s.cy.patch(s.spare, named("Spare")).status() == 200
    expect s.cy.hand_over(s.ann.person).status() == 204
    expect s.ann.propose([s.acme], [s.bo]).status() == 204 and s.propose().status() == 204
    s.ann.expect_outdated(approved)
  })
}
