// Either side may overrule where a record goes, by placing it.
import keys
import server/scenarios
import server/test_db
import /src/division { Placement, Side }
import /src/main { fake_keys, with_server }
import /src/plans { Blocker, OfRecord }
import /src/shares { Cut }
import /src/views { EntryView }
import ./helpers/desks { Desk, found_workspace, list_at, placed_in }
import ./helpers/stories { Collective, collective, story }

with scenarios
with Keys, keys.KeyChecks = fake_keys()

test "only the owner and the lead place records, and only while a split is open" {
  with_server(() => {
    s = story()
    stranger = Desk { ..found_workspace("zed"), workspace: s.ann.workspace }
    for desk in [s.ann, s.bo, s.dee] {
      expect desk.place([s.deck], "studio").status() == 404 and desk.place([], "?").status() == 404
    }

    for desk in [s.cy, s.dee] { expect s.ann.set_role(desk.person, "admin").status() == 204 }
    expect s.propose().status() == 204
    for (desk, status) in [(s.cy, 403), (s.dee, 403), (stranger, 404)] {
      expect desk.place([s.deck], "studio").status() == status
      expect desk.place([], "?").status() == status
    }

    expect s.ann.placements().is_empty()
    for desk in [s.ann, s.bo] {
      for place in [Placement(:collective), :studio, :both] {
        expect desk.place([s.deck, s.logo], "{place}").status() == 204
        expect s.dee.placements() == Map.of([s.deck, s.logo], id => (id, place))
      }

      expect desk.place([s.deck, s.logo], "default").status() == 204
      expect s.dee.placements().is_empty()
    }
  })
}

test "a request that's refused changes no placement, and ends no approval" {
  with_server(() => {
    (s, zed) = (story(), found_workspace("zed"))
    theirs = zed.add_above(s.remark, :template)
    expect s.propose().status() == 204 and s.ann.place([s.deck], "collective").status() == 204
    s.approve_for_studio()
    before = s.ann.get("/split").body

    for goes_to in ["collective", "studio", "both", "default"] {
      for other in [s.acme, s.zenith, s.deck, theirs, -1] {
        expect s.ann.place([s.deck, other], goes_to).status() == 400
      }

      expect s.ann.place([], goes_to).status() == 400
    }

    expect s.ann.place([s.deck, s.font], "both").status() == 400
    expect s.ann.place([s.deck], "undecided").status() == 400
    expect s.ann.call("POST", "/split/placements", "\{\"records\":[{s.deck}]}").status() == 400
    expect s.ann.get("/split").body == before
  })
}

test "a placement outlasts new terms and a new owner, but not its record or its split" {
  with_server(() => {
    s = story()
    expect s.propose().status() == 204
    expect s.bo.place([s.spare, s.logo, s.remark], "both").status() == 204
    expect s.ann.propose([s.zenith], [s.cy]).status() == 204
    expect s.ann.set_role(s.dee.person, "admin").status() == 204
    expect s.ann.hand_over(s.dee.person).status() == 204
    expect s.ann.placements().size == 3
    for desk in [s.ann, s.bo] { expect desk.place([s.spare], "default").status() == 403 }

    // The remark is deleted with the logo.
    expect s.ann.delete(s.logo).status() == 204 and s.ann.placements().keys() == [s.spare]
    expect s.ann.call("DELETE", "/split").status() == 204 and s.propose().status() == 204
    expect s.ann.placements().is_empty()
  })
}

test "what's placed with one side never reaches the other, even as a comment on a copy" {
  with_server(() => {
    s = story()
    (ours, theirs) = (s.ann.comment(s.deck, "Our secret"), s.bo.comment(s.deck, "Their secret"))
    expect s.propose().status() == 204
    expect s.ann.place([ours, s.logo], "collective").status() == 204
    expect s.bo.place([theirs, s.catalog], "studio").status() == 204
    expect s.ann.place([s.deck], "both").status() == 204
    s.approve_for_studio()
    studio = s.bo.in_studio(s.ann.approve())

    expect s.ann.ids() == Set.of([s.zenith, s.spare, s.deck, ours, s.logo, s.remark])
    expect studio.ids() == Set.of([s.acme, s.rebrand, s.deck, theirs, s.catalog, s.font, s.photo])
    expect s.ann.has_record(s.logo, parent: none, assets: [])
    expect studio.has_record(s.catalog, parent: none, assets: [s.deck, s.font])
    expect test_db.rows("select record_id from placement").is_empty()
  })
}

test "placing a project doesn't place a file in it that the other side uses" {
  with_server(() => {
    c = collective()
    project = c.ann.add(:project, "Private", c.zenith)
    notes = c.ann.add(:file, "Notes", project)
    expect c.ann.set_assets(c.acme, [notes]).status() == 200
    c.open_split()
    expect c.ann.place([project], "collective").status() == 204

    expect c.ann.goes_to([project], :collective) and c.ann.goes_to([notes], :both)
    expect c.ann.cuts()
      == [Cut { side: :studio, record: notes, relation: :parent, target: project }]
  })
}

// ## One workspace, from its first placement to its split

// Ann owns the workspace, and Dee administers it with her. Bo is to leave with Acme.
data Agency {
  ann: Desk,
  bo: Desk,
  dee: Desk,
  font: Int,
  photo: Int,
  serif: Int,
  icons: Int,  // This is the only license that can be copied.
  deck: Int,
  quote: Int,
  contract: Int,
  invoice: Int,
  zenith: Int,
  launch: Int,
  research: Int,
  budget: Int,
  acme: Int,
  rebrand: Int,
  moodboard: Int,
  portfolio: Int,
  sketch: Int,
}

fn agency() -> Agency {
  Collective { ann, bo, acme, zenith } = collective()
  dee = ann.add_member("Dee", "admin")
  (font, photo) = (ann.add_license("Font", false), ann.add_license("Photo", false))
  (serif, icons) = (ann.add_license("Serif", false), ann.add_license("Icons", true))
  deck = ann.add(:template, "Deck", assets: [font, icons])
  quote = ann.comment(deck, "Quote")
  contract = ann.add(:template, "Contract", assets: [serif])
  invoice = ann.add(:template, "Invoice")
  launch = ann.add(:project, "Launch", zenith, [deck])
  research = ann.add(:file, "Research", launch, [photo])
  budget = ann.comment(research, "Budget")
  expect ann.set_assets(acme, [invoice]).status() == 200
  rebrand = ann.add(:project, "Rebrand", acme, [deck])
  moodboard = ann.add(:file, "Moodboard", rebrand, [research])
  portfolio = ann.add(:project, "Portfolio")
  sketch = ann.add(:file, "Sketch", portfolio)
  expect ann.propose([acme], [bo]).status() == 204
  Agency {
    ann,
    bo,
    dee,
    font,
    photo,
    serif,
    icons,
    deck,
    quote,
    contract,
    invoice,
    zenith,
    launch,
    research,
    budget,
    acme,
    rebrand,
    moodboard,
    portfolio,
    sketch,
  }
}

fn unassigned(id: Int) -> Blocker { :unassigned_license(OfRecord { id }) }
fn unfit(id: Int) -> Blocker { :unfit_placement(OfRecord { id }) }

fn asset_cut(side: Side, record: Int, target: Int) -> Cut {
  Cut { side, record, relation: :asset, target }
}

fn Agency.refusals_change_nothing(self) {
  expect @ann.goes_to([@research, @budget, @quote], :both) and @ann.goes_to([@invoice], :studio)
  expect @ann.contested() == [@font, @photo]
  before = @ann.fingerprint()
  stranger = Desk { ..found_workspace("zed"), workspace: @ann.workspace }
  expect @dee.place([@research], "collective").status() == 403
  expect stranger.place([@research], "collective").status() == 404
  expect @ann.place([@research, @zenith], "collective").status() == 400
  expect @ann.place([@icons, @font], "both").status() == 400
  expect @ann.place([], "collective").status() == 400
  expect @ann.fingerprint() == before and not @ann.get("/split").contains("placed")
}

fn Agency.the_collective_keeps_its_secrets(self) {
  expect @ann.place([@research, @quote], "collective").status() == 204
  expect @ann.goes_to([@research, @quote, @budget, @photo], :collective)
  expect @ann.goes_to([@deck], :both) and @ann.contested() == [@font]
  expect @ann.cuts() == [asset_cut(:studio, @moodboard, @research)]
  for id in [@research, @quote] {
    expect @ann.entry(id) is EntryView { placed: some(:collective), is_affected: true, .. }
  }

  for id in [@budget, @photo] {
    expect @ann.entry(id) is EntryView { placed: none, is_affected: false, .. }
  }
}

fn Agency.the_studio_takes_more(self) {
  expect @bo.place([@portfolio], "studio").status() == 204
  expect @bo.place([@invoice, @contract], "both").status() == 204
  expect @ann.goes_to([@sketch], :studio) and @ann.contested() == [@font, @serif]
  expect @ann.blockers() == [unassigned(@font), unassigned(@serif)]
}

fn Agency.a_placement_overrides_an_assignment(self) {
  expect @bo.assign(@font, :studio).status() == 204
  expect @ann.place([@font, @serif], "collective").status() == 204
  expect @ann.goes_to([@font, @serif], :collective)
  expect @ann.contested() == [] and @ann.blockers() == []
  expect @ann.assign(@font, :collective).status() == 404
  expect @ann.place([@font], "default").status() == 204
  expect @ann.contested() == [@font] and @ann.goes_to([@font], :studio) and @ann.blockers() == []
}

fn Agency.unfit_placements_block(self) {
  expect @ann.place([@icons], "both").status() == 204
  expect @ann.patch(@icons, `{"is_copyable":false}`).status() == 200
  expect @ann.goes_to([@icons], :undecided)
  expect @ann.blockers() == [unfit(@icons), unassigned(@icons)]
  expect @ann.patch(@icons, `{"is_copyable":true}`).status() == 200 and @ann.blockers() == []

  expect @bo.place([@deck], "studio").status() == 204
  expect @ann.entry(@quote) is EntryView { goes_to: :studio, placed: some(:collective), .. }
  expect @ann.get("/split").json_at("blockers")
    == `[{"reason":"unfit_placement","id":` + "{@quote}}]"
  expect @bo.approve().status() == 409
  expect @bo.place([@deck], "default").status() == 204 and @ann.blockers() == []
}

fn Agency.placements_are_relevant(self) {
  expect @bo.approve().status() == 200
  expect @ann.place([@research], "collective").status() == 204
  expect @ann.place([@sketch], "default").status() == 204
  expect @ann.patch(@launch, `{"body":"In May"}`).status() == 200 and @ann.approval_count() == 1

  expect @ann.goes_to([@launch], :collective)
  expect @ann.place([@launch], "collective").status() == 204 and @ann.approval_count() == 0
  expect @ann.place([@launch], "default").status() == 204 and @ann.approval_count() == 0
  expect @bo.approve().status() == 200 and @ann.approval_count() == 1
  expect @dee.patch(@research, `{"body":"Revised"}`).status() == 200 and @ann.approval_count() == 0
}

fn Agency.the_split_follows_them(self) {
  expect @ann.approve().text_at("state") == "awaiting_other_side"
  outcome = @bo.approve()
  expect outcome.text_at("state") == "complete"
  (studio, copied) = (@bo.in_studio(outcome), [@icons, @deck, @invoice, @contract])
  expect studio.ids()
    == Set.of(copied[..] + [@font, @acme, @rebrand, @moodboard, @portfolio, @sketch])
  expect @ann.ids()
    == Set.of(copied[..] + [@photo, @serif, @quote, @zenith, @launch, @research, @budget])

  for desk in [@ann, studio] {
    report = desk.get("/reports/{outcome.text_at("report")}")
    expect list_at<Cut>(report, "cuts") == [
      asset_cut(:collective, @deck, @font),
      asset_cut(:studio, @contract, @serif),
      asset_cut(:studio, @moodboard, @research),
    ]
    placed: List<(Int, Placement)> = [
      (@research, :collective),
      (@quote, :collective),
      (@serif, :collective),
      (@portfolio, :studio),
      (@icons, :both),
      (@invoice, :both),
      (@contract, :both),
    ]
    expect placed_in(report) == Map.of_pairs(placed)
  }
}

fn Agency.the_next_split_starts_afresh(self) {
  expect @ann.place([@contract], "both").status() == 404
  expect @ann.propose([@zenith], [@dee]).status() == 204 and @ann.placements().is_empty()
  expect @ann.place([@contract], "both").status() == 204
  expect @ann.propose([@zenith], [@dee], "Dee & Co").status() == 204
  expect @ann.entry(@contract).placed == :both
  expect @ann.call("DELETE", "/split").status() == 204
  expect @ann.propose([@zenith], [@dee]).status() == 204 and @ann.placements().is_empty()
}

test "one workspace goes through every kind of placement, and is split by them" {
  with_server(() => {
    workspace = agency()
    workspace.refusals_change_nothing()
    workspace.the_collective_keeps_its_secrets()
    workspace.the_studio_takes_more()
    workspace.a_placement_overrides_an_assignment()
    workspace.unfit_placements_block()
    workspace.placements_are_relevant()
    workspace.the_split_follows_them()
    workspace.the_next_split_starts_afresh()
  })
}
