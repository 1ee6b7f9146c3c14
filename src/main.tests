// These tests run the real server beside an empty database, on a simulated network and clock.
import keys { FakeKeys }
import sql
import tasks
import server/db { Schema }
import server/scenarios { Reply, TestClient, anonymous, as_user, wait }
import server/test_db
import ./division { Place, Placement, Placements, Side }
import ./plans { Blocker, Contest, Entry, OfRecord, Seat }
import ./shares { Cut }
import ./scenes/helpers/desks {
  Desk, Listed, Person, Record, add_person, excerpts_in, found_workspace, list_at, named, operator,
  placed_in, sent_to, sign_in_again, workspace_count,
}
import ./scenes/helpers/stories { Collective, Story, collective, story }

with scenarios

pub const operator_token: Str = "the operator's token for tests"

// The test database accepts any client, so its password is empty.
pub fn fake_keys() -> FakeKeys {
  FakeKeys.with_keys([("DATABASE_URL", "".bytes), ("OPERATOR_TOKEN", operator_token.bytes)])
}

with Keys, KeyChecks = fake_keys()

pub fn with_server(scene: fn()) { with_database(database.Migrations.steps, [], scene) }

// The database has had just those migrations, and has those rows. The server runs the rest.
pub fn with_database(migrations: [db.Step], rows: [Sql], scene: fn()) {
  test_db.run(main, migrations, inserts: rows, scene)
}

// ## Placing

test "only the owner and the lead place records, and only while a split is open" {
  with_server(() => {
    s = story()
    stranger = Desk { ..found_workspace("zed"), workspace: s.ann.workspace }
    for desk in [s.ann, s.bo, s.dee] {
      expect desk.place([s.deck], "studio").status() == 404 and desk.place([], "?").status() == 404
    }

    for desk in [s.cy, s.dee] { expect s.ann.set_role(desk.person, "admin").status() == 204 }
    expect s.propose().status() == 204
    for (desk, status) in [(s.cy, 403), (s.dee, 403), (stranger, 404)] {
      expect desk.place([s.deck], "studio").status() == status
      expect desk.place([], "?").status() == status
    }

    expect s.ann.placements().is_empty()
    for desk in [s.ann, s.bo] {
      for place in [Placement(:collective), :studio, :both] {
        expect desk.place([s.deck, s.logo], "{place}").status() == 204
        expect s.dee.placements() == Map.of([s.deck, s.logo], id => (id, place))
      }

      expect desk.place([s.deck, s.logo], "default").status() == 204
      expect s.dee.placements().is_empty()
    }
  })
}

test "a request that's refused changes no placement, and ends no approval" {
  with_server(() => {
    (s, zed) = (story(), found_workspace("zed"))
    theirs = zed.add_above(s.remark, :template)
    expect s.propose().status() == 204 and s.ann.place([s.deck], "collective").status() == 204
    s.approve_for_studio()
    before = s.ann.get("/split").body

    for goes_to in ["collective", "studio", "both", "default"] {
      for other in [s.acme, s.zenith, s.deck, theirs, -1] {
        expect s.ann.place([s.deck, other], goes_to).status() == 400
      }

      expect s.ann.place([], goes_to).status() == 400
    }

    expect s.ann.place([s.deck, s.font], "both").status() == 400
    expect s.ann.place([s.deck], "undecided").status() == 400
    expect s.ann.call("POST", "/split/placements", "\{\"records\":[{s.deck}]}").status() == 400
    expect s.ann.get("/split").body == before
  })
}

test "a placement outlasts new terms and a new owner, but not its record or its split" {
  with_server(() => {
    s = story()
    expect s.propose().status() == 204
    expect s.bo.place([s.spare, s.logo, s.remark], "both").status() == 204
    expect s.ann.propose([s.zenith], [s.cy]).status() == 204
    expect s.ann.set_role(s.dee.person, "admin").status() == 204
    expect s.ann.hand_over(s.dee.person).status() == 204
    expect s.ann.placements().size == 3
    for desk in [s.ann, s.bo] { expect desk.place([s.spare], "default").status() == 403 }

    // The remark is deleted with the logo.
    expect s.ann.delete(s.logo).status() == 204 and s.ann.placements().keys() == [s.spare]
    expect s.ann.call("DELETE", "/split").status() == 204 and s.propose().status() == 204
    expect s.ann.placements().is_empty()
  })
}

test "what's placed with one side never reaches the other, even as a comment on a copy" {
  with_server(() => {
    s = story()
    (ours, theirs) = (s.ann.comment(s.deck, "Our secret"), s.bo.comment(s.deck, "Their secret"))
    expect s.propose().status() == 204
    expect s.ann.place([ours, s.logo], "collective").status() == 204
    expect s.bo.place([theirs, s.catalog], "studio").status() == 204
    expect s.ann.place([s.deck], "both").status() == 204
    s.approve_for_studio()
    studio = s.bo.in_studio(s.ann.approve())

    expect s.ann.ids() == Set.of([s.zenith, s.spare, s.deck, ours, s.logo, s.remark])
    expect studio.ids() == Set.of([s.acme, s.rebrand, s.deck, theirs, s.catalog, s.font, s.photo])
    expect s.ann.has_record(s.logo, parent: none, assets: [])
    expect studio.has_record(s.catalog, parent: none, assets: [s.deck, s.font])
    expect test_db.rows("select record_id from placement").is_empty()
  })
}

// Ann owns the workspace, and Dee administers it with her. Bo is to leave with Acme.
data Agency {
  ann: Desk,
  bo: Desk,
  dee: Desk,
  font: Int,
  photo: Int,
  serif: Int,
  icons: Int,  // This is the only license that can be copied.
  deck: Int,
  quote: Int,
  contract: Int,
  invoice: Int,
  zenith: Int,
  launch: Int,
  research: Int,
  budget: Int,
  acme: Int,
  rebrand: Int,
  moodboard: Int,
  portfolio: Int,
  sketch: Int,
}

fn agency() -> Agency {
  Collective { ann, bo, acme, zenith } = collective()
  dee = ann.add_member("Dee", "admin")
  (font, photo) = (ann.add_license("Font", false), ann.add_license("Photo", false))
  (serif, icons) = (ann.add_license("Serif", false), ann.add_license("Icons", true))
  deck = ann.add(:template, "Deck", assets: [font, icons])
  quote = ann.comment(deck, "Quote")
  contract = ann.add(:template, "Contract", assets: [serif])
  invoice = ann.add(:template, "Invoice")
  launch = ann.add(:project, "Launch", zenith, [deck])
  research = ann.add(:file, "Research", launch, [photo])
  budget = ann.comment(research, "Budget")
  expect ann.set_assets(acme, [invoice]).status() == 200
  rebrand = ann.add(:project, "Rebrand", acme, [deck])
  moodboard = ann.add(:file, "Moodboard", rebrand, [research])
  portfolio = ann.add(:project, "Portfolio")
  sketch = ann.add(:file, "Sketch", portfolio)
  expect ann.propose([acme], [bo]).status() == 204
  Agency {
    ann,
    bo,
    dee,
    font,
    photo,
    serif,
    icons,
    deck,
    quote,
    contract,
    invoice,
    zenith,
    launch,
    research,
    budget,
    acme,
    rebrand,
    moodboard,
    portfolio,
    sketch,
  }
}

fn unassigned(id: Int) -> Blocker { :unassigned_license(OfRecord { id }) }
fn unfit(id: Int) -> Blocker { :unfit_placement(OfRecord { id }) }

fn asset_cut(side: Side, record: Int, target: Int) -> Cut {
  Cut { side, record, relation: :asset, target }
}

fn Agency.refusals_change_nothing(self) {
  expect @ann.goes_to([@research, @budget, @quote], :both) and @ann.goes_to([@invoice], :studio)
  expect @ann.contested() == [@font, @photo]
  before = @ann.fingerprint()
  stranger = Desk { ..found_workspace("zed"), workspace: @ann.workspace }
  expect @dee.place([@research], "collective").status() == 403
  expect stranger.place([@research], "collective").status() == 404
  expect @ann.place([@research, @zenith], "collective").status() == 400
  expect @ann.place([@icons, @font], "both").status() == 400
  expect @ann.place([], "collective").status() == 400
  expect @ann.fingerprint() == before and not @ann.get("/split").contains("placed")
}

fn Agency.the_collective_keeps_its_secrets(self) {
  expect @ann.place([@research, @quote], "collective").status() == 204
  expect @ann.goes_to([@research, @quote, @budget, @photo], :collective)
  expect @ann.goes_to([@deck], :both) and @ann.contested() == [@font]
  expect list_at<Cut>(@ann.get("/split"), "cuts") == [asset_cut(:studio, @moodboard, @research)]
  for id in [@research, @quote] {
    expect @ann.entry(id) is Entry { placed: some(:collective), is_affected: true, .. }
  }

  for id in [@budget, @photo] {
    expect @ann.entry(id) is Entry { placed: none, is_affected: false, .. }
  }
}

fn Agency.the_studio_takes_more(self) {
  expect @bo.place([@portfolio], "studio").status() == 204
  expect @bo.place([@invoice, @contract], "both").status() == 204
  expect @ann.goes_to([@sketch], :studio) and @ann.contested() == [@font, @serif]
  expect @ann.blockers() == [unassigned(@font), unassigned(@serif)]
}

fn Agency.a_placement_overrides_an_assignment(self) {
  expect @bo.assign(@font, :studio).status() == 204
  expect @ann.place([@font, @serif], "collective").status() == 204
  expect @ann.goes_to([@font, @serif], :collective)
  expect @ann.contested() == [] and @ann.blockers() == []
  expect @ann.assign(@font, :collective).status() == 404
  expect @ann.place([@font], "default").status() == 204
  expect @ann.contested() == [@font] and @ann.goes_to([@font], :studio) and @ann.blockers() == []
}

fn Agency.unfit_placements_block(self) {
  expect @ann.place([@icons], "both").status() == 204
  expect @ann.patch(@icons, `{"is_copyable":false}`).status() == 200
  expect @ann.goes_to([@icons], :undecided)
  expect @ann.blockers() == [unfit(@icons), unassigned(@icons)]
  expect @ann.patch(@icons, `{"is_copyable":true}`).status() == 200 and @ann.blockers() == []

  expect @bo.place([@deck], "studio").status() == 204
  expect @ann.entry(@quote) is Entry { goes_to: :studio, placed: some(:collective), .. }
  expect @ann.get("/split").json_at("blockers")
    == `[{"reason":"unfit_placement","id":` + "{@quote}}]"
  expect @bo.approve().status() == 409
  expect @bo.place([@deck], "default").status() == 204 and @ann.blockers() == []
}

fn Agency.placements_are_relevant(self) {
  expect @bo.approve().status() == 200
  expect @ann.place([@research], "collective").status() == 204
  expect @ann.place([@sketch], "default").status() == 204
  expect @ann.patch(@launch, `{"body":"In May"}`).status() == 200 and @ann.approval_count() == 1

  expect @ann.goes_to([@launch], :collective)
  expect @ann.place([@launch], "collective").status() == 204 and @ann.approval_count() == 0
  expect @ann.place([@launch], "default").status() == 204 and @ann.approval_count() == 0
  expect @bo.approve().status() == 200 and @ann.approval_count() == 1
  expect @dee.patch(@research, `{"body":"Revised"}`).status() == 200 and @ann.approval_count() == 0
}

fn Agency.the_split_follows_them(self) {
  expect @ann.approve().text_at("state") == "awaiting_other_side"
  outcome = @bo.approve()
  expect outcome.text_at("state") == "complete"
  (studio, copied) = (@bo.in_studio(outcome), [@icons, @deck, @invoice, @contract])
  expect studio.ids()
    == Set.of(copied[..] + [@font, @acme, @rebrand, @moodboard, @portfolio, @sketch])
  expect @ann.ids()
    == Set.of(copied[..] + [@photo, @serif, @quote, @zenith, @launch, @research, @budget])

  for desk in [@ann, studio] {
    report = desk.get("/reports/{outcome.text_at("report")}")
    expect list_at<Cut>(report, "cuts") == [
      asset_cut(:collective, @deck, @font),
      asset_cut(:studio, @contract, @serif),
      asset_cut(:studio, @moodboard, @research),
    ]
    placed: List<(Int, Placement)> = [
      (@research, :collective),
      (@quote, :collective),
      (@serif, :collective),
      (@portfolio, :studio),
      (@icons, :both),
      (@invoice, :both),
      (@contract, :both),
    ]
    expect placed_in(report) == Map.of_pairs(placed)
  }
}

fn Agency.the_next_split_starts_afresh(self) {
  expect @ann.place([@contract], "both").status() == 404
  expect @ann.propose([@zenith], [@dee]).status() == 204 and @ann.placements().is_empty()
  expect @ann.place([@contract], "both").status() == 204
  expect @ann.propose([@zenith], [@dee], "Dee & Co").status() == 204
  expect @ann.entry(@contract).placed == :both
  expect @ann.call("DELETE", "/split").status() == 204
  expect @ann.propose([@zenith], [@dee]).status() == 204 and @ann.placements().is_empty()
}

test "one workspace goes through every kind of placement, and is split by them" {
  with_server(() => {
    workspace = agency()
    workspace.refusals_change_nothing()
    workspace.the_collective_keeps_its_secrets()
    workspace.the_studio_takes_more()
    workspace.a_placement_overrides_an_assignment()
    workspace.unfit_placements_block()
    workspace.placements_are_relevant()
    workspace.the_split_follows_them()
    workspace.the_next_split_starts_afresh()
  })
}

// ## Reports

test "both sides keep the same report of where everything went, whatever changes later" {
  with_server(() => {
    s = story()
    s.approve_for_studio()
    expect s.ann.get("/reports").int_at("items.size") == 0
    outcome = s.ann.approve()
    (studio, path) = (s.cy.in_studio(outcome), "/reports/{outcome.text_at("report")}")

    report = s.dee.get(path)
    expect sent_to(report, :studio) == studio.ids().difference(s.ann.ids())
    expect sent_to(report, :collective) == s.ann.ids().difference(studio.ids())
    expect sent_to(report, :both) == Set.of([s.deck])
    expect report.text_at("contested.0.assigned_to") == "studio"
    expect report.int_at("cuts.0.record") == s.catalog and report.int_at("cuts.0.target") == s.font
    expect report.text_at("owner") == s.ann.person.id
    expect report.text_at("approvals.0.approver") == s.ann.person.id
    expect report.text_at("approvals.1.approver") == s.bo.person.id
    expect not report.contains("all about")

    _ = studio.patch(s.acme, named("Acme Inc"))

    // Only the studio got the remark, so only its report quotes that.
    expect excerpts_in(studio.get(path)) == Map.of_pairs([(s.remark, "Bolder?")])
    expect studio.get(path).body.replace(`"excerpt":"Bolder?",`, "") == report.body
    expect studio.get("/reports").text_at("items.0.side") == "studio"
    expect s.dee.get("/reports").text_at("items.0.side") == "collective"
  })
}

// ## Excerpts

// Acme and Zenith both use Deck, and Bo is to leave with Acme. `expected` has the excerpt of each
// comment on Deck.
data Review { ann: Desk, bo: Desk, deck: Int, zenith: Int, expected: Map<Int, Text> = Map() }

fn review() -> Review {
  c = collective()
  deck = c.share_deck()
  c.open_split()
  Review { ann: c.ann, bo: c.bo, deck, zenith: c.zenith }
}

// Comments on Deck, and expects the plan to have that excerpt, the earlier ones and no others.
fn Review.comment(edit self, author: Desk, text: Str, excerpt: Str) -> Int {
  id = author.comment(@deck, text)
  @expected[id] = excerpt
  expect excerpts_in(author.get("/split")) == @expected
  id
}

fn Review.only_a_comment_has_one(edit self) {
  entry = @ann.entry(@comment(@ann, "Use the wide logo.", "Use the wide logo."))
  expect entry.goes_to == :both and entry.name is none
  expect @ann.get("/split").body.count(`"excerpt"`) == 1
}

fn Review.a_long_comment_is_cut(edit self) {
  _ = @comment(@bo, "a".repeat(80), "a".repeat(80))
  _ = @comment(@bo, "b".repeat(80) + "c", "b".repeat(80))
  longest = @bo.get("/records/{@comment(@bo, "d".repeat(20_000), "d".repeat(80))}")
  expect longest.text_at("body") == "d".repeat(20_000) and not longest.contains("excerpt")
  expect not @bo.get("/records").contains("excerpt")
}

fn Review.code_points_are_kept_as_written(edit self) {
  _ = @comment(@ann, "é".repeat(100), "é".repeat(80))
  _ = @comment(@ann, "e".repeat(79) + "🎨z", "e".repeat(79) + "🎨")
  _ = @comment(@ann, "  Two\nlines ", "  Two\nlines ")
}

fn Review.the_same_edits_end_an_approval(edit self) {
  expect @bo.approve().text_at("state") == "awaiting_other_side"
  fingerprint = @ann.fingerprint()
  call = @ann.entry(@ann.comment(@zenith, "Call on Monday"))
  expect call.goes_to == :collective and call.excerpt == "Call on Monday" and not call.is_affected
  expect @ann.fingerprint() == fingerprint and @ann.approval_count() == 1
  expect @ann.delete(call.id).status() == 204 and @ann.approval_count() == 1
  _ = @comment(@ann, "Final", "Final")
  expect @ann.approval_count() == 0
}

fn Review.both_reports_keep_them(self) {
  expect @bo.approve().text_at("state") == "awaiting_other_side"
  outcome = @ann.approve()
  expect outcome.text_at("state") == "complete" and @expected.size == 8
  path = "/reports/{outcome.text_at("report")}"
  report = @ann.get(path)
  expect excerpts_in(report) == @expected
    and sent_to(report, :both).has_all(Set.of(@expected.keys()))
  expect @bo.in_studio(outcome).get(path).body == report.body

  expect @ann.delete(@expected.keys()[0]).status() == 204
  expect @ann.get(path).body == report.body and report.contains("Use the wide logo.")
}

test "one workspace's comments each show how they begin" {
  with_server(() => {
    var workspace = review()
    workspace.only_a_comment_has_one()
    workspace.a_long_comment_is_cut()
    workspace.code_points_are_kept_as_written()
    workspace.the_same_edits_end_an_approval()
    workspace.both_reports_keep_them()
  })
}

test "a report quotes no comment that only the other side got, whether or not it was placed" {
  with_server(() => {
    s = story()
    shared = s.ann.comment(s.deck, "For everyone")
    (ours, theirs) = (s.ann.comment(s.deck, "Kept: placed"), s.bo.comment(s.deck, "Moved: placed"))
    our_comments = [
      ours,
      s.ann.comment(s.logo, "Kept: on a placed file"),
      s.ann.comment(s.zenith, "Kept: on our client"),
    ]
    their_comments = [
      theirs,
      s.bo.comment(s.catalog, "Moved: on a placed project"),
      s.bo.comment(s.acme, "Moved: on their client"),
    ]
    expect s.propose().status() == 204 and s.ann.delete(s.remark).status() == 204
    expect s.ann.place([ours, s.logo], "collective").status() == 204
    expect s.bo.place([theirs, s.catalog], "studio").status() == 204
    expect s.ann.place([s.deck], "both").status() == 204
    expect excerpts_in(s.cy.get("/split")).size == 7
    s.approve_for_studio()
    outcome = s.ann.approve()

    for (desk, got, secret) in [
      (s.ann, our_comments, "Moved"),
      (s.bo.in_studio(outcome), their_comments, "Kept"),
    ] {
      report =
        desk.add_member("new to {desk.workspace}").get("/reports/{outcome.text_at("report")}")
      expect not report.contains(secret)
      expect Set.of(excerpts_in(report).keys()) == Set.of(got).union(Set.of([shared]))
      expect list_at<Entry>(report, "records").count(entry => entry.kind == :comment) == 7
    }
  })
}

type Phrase = Text where it.size <= 40
type Repeats = Int where 1 <= it <= 500

// Postgres compresses a long text, and then only unpacks its start.
test "an excerpt is the first 80 code points of any comment" (phrase: Phrase, repeats: Repeats) {
  with_server(() => {
    (workspace, text) = (review(), phrase.repeat(repeats))
    if text.is_blank() or text.has(0) {
      expect workspace.ann.post_comment(workspace.deck, text).status() == 400
    } else {
      id = workspace.ann.comment(workspace.deck, text)
      expect workspace.bo.entry(id).excerpt == text.first_chars(80)
    }
  })
}

test "an excerpt may end inside what looks like one character, and escapes count as one" {
  with_server(() => {
    var workspace = review()
    for unit in ["e\u{301}", "\r\n", "\\\"", "\u{1}\t", "🇫🇷"] {
      _ = workspace.comment(
        workspace.ann,
        "x" + unit.repeat(2000),
        "x" + unit.repeat(39) + unit.first_chars(1),
      )
    }
  })
}

// ## A leaver's edits

// Ann owns the workspace, and Dee stays with her. Bo and Cy are to leave with Acme, and Bo leads.
data Parting {
  ann: Desk,
  bo: Desk,
  cy: Desk,
  dee: Desk,
  zenith: Int,
  brief: Int,  // A file of Zenith's.
  deck: Int,   // A template that nobody uses.
}

fn parting() -> Parting {
  Collective { ann, bo, acme, zenith } = collective()
  (cy, dee) = (ann.add_member("Cy"), ann.add_member("Dee"))
  brief = ann.add(:file, "Brief", zenith)
  deck = ann.post_record(`{"kind":"template","name":"Deck","body":"Twelve slides"}`).int_at("id")
  expect ann.propose([acme], [bo, cy]).status() == 204
  Parting { ann, bo, cy, dee, zenith, brief, deck }
}

fn Parting.a_deletion_ends_the_owners_approval(self) {
  approved = @ann.fingerprint()
  expect @ann.approve().text_at("state") == "awaiting_other_side"
  expect @bo.delete(@brief).status() == 204
  expect @ann.approval_count() == 0 and @ann.fingerprint() != approved
  @bo.expect_outdated(approved)
  expect @bo.approve().text_at("state") == "awaiting_other_side"
}

fn Parting.undoing_brings_nothing_back(self) {
  first = @ann.fingerprint()
  expect @cy.patch(@deck, `{"body":"gone"}`).status() == 200
  expect @cy.patch(@deck, `{"body":"Twelve slides"}`).status() == 200
  expect @ann.approval_count() == 0
  expect @ann.entry(@deck) is Entry { goes_to: :collective, is_affected: false, .. }
  @ann.expect_outdated(first)

  // No approval stands now, and the plan shows nothing of this but its fingerprint.
  (second, plan) = (@ann.fingerprint(), @ann.get("/split").body)
  expect @cy.delete(@cy.comment(@zenith, "Never mind")).status() == 204
  @ann.expect_outdated(second)
  expect @ann.get("/split").body == plan.replace(second, @ann.fingerprint())
}

fn Parting.only_a_leavers_real_change_counts(self) {
  retrying = @cy.with_idempotency_key("memo")
  memo = retrying.add(:file, "Memo", @zenith)
  approved = @ann.fingerprint()
  expect @ann.approve().text_at("state") == "awaiting_other_side"

  expect retrying.add(:file, "Memo", @zenith) == memo
  expect @cy.patch(@deck, `{"body":"Twelve slides"}`).status() == 200
  expect @cy.delete(@zenith).status() == 409 and @cy.delete(@brief).status() == 404
  expect @dee.patch(@deck, `{"body":"Ten slides"}`).status() == 200
  _ = @ann.add(:file, "Notes", @zenith)
  expect @ann.fingerprint() == approved and @ann.approval_count() == 1
  expect @bo.approve().text_at("state") == "complete"
}

test "a leaver can't change what stays, and then finish the split on an old approval" {
  with_server(() => {
    workspace = parting()
    workspace.a_deletion_ends_the_owners_approval()
    workspace.undoing_brings_nothing_back()
    workspace.only_a_leavers_real_change_counts()
  })
}

test "the terms at the time say who's a leaver, even if that's the owner" {
  with_server(() => {
    s = story()
    expect s.ann.set_role(s.cy.person, "admin").status() == 204
    s.approve_for_studio()
    approved = s.ann.fingerprint()

    // Cy edits while he's to stay.
    expect s.ann.propose([s.acme], [s.bo]).status() == 204
    expect s.cy.patch(s.spare, named("Cy's")).status() == 200
    expect s.propose().status() == 204 and s.ann.fingerprint() == approved

    // He edits as an owner who's to leave, and new terms don't undo that.
    expect s.ann.hand_over(s.cy.person).status() == 204
    expect s.cy.patch(s.spare, named("Spare")).status() == 200
    expect s.cy.hand_over(s.ann.person).status() == 204
    expect s.ann.propose([s.acme], [s.bo]).status() == 204 and s.propose().status() == 204
    s.ann.expect_outdated(approved)
  })
}
