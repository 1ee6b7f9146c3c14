// The workspaces that scenes begin with.
import server/scenarios { Reply }
import /src/division { Side }
import ./desks { Desk, found_workspace }

// Ann owns the workspace, and Bo is a member. Its first two records are the clients Acme and
// Zenith.
pub data Collective { ann: Desk, bo: Desk, acme: Int, zenith: Int }

// `suffix` goes after each name, for a scene that has to tell two of these apart.
pub fn collective(suffix: Str = "") -> Collective {
  ann = found_workspace("Ann{suffix}")
  bo = ann.add_member("Bo{suffix}")
  (acme, zenith) = (ann.add(:client, "Acme{suffix}"), ann.add(:client, "Zenith{suffix}"))
  Collective { ann, bo, acme, zenith }
}

// Bo is to leave with Acme, as the lead.
pub fn Collective.open_split(self) { expect @ann.propose([@acme], [@bo]).status() == 204 }

// Adds the template Deck, and has both clients use it.
pub fn Collective.share_deck(self) -> Int {
  deck = @ann.add(:template, "Deck")
  for client in [@acme, @zenith] { expect @ann.set_assets(client, [deck]).status() == 200 }
  deck
}

// A collective with some of everything. Dee stays with Ann. Bo and Cy leave with Acme, and Bo
// leads.
pub data Story {
  ann: Desk,
  bo: Desk,
  cy: Desk,
  dee: Desk,
  acme: Int,
  rebrand: Int,  // Acme's project. It uses the deck and the photo.
  logo: Int,     // A file in it, which uses the font.
  remark: Int,   // A comment on the logo.
  zenith: Int,
  catalog: Int,  // Zenith's project. It uses the deck and the font.
  deck: Int,
  spare: Int,  // A template that nobody uses.
  font: Int,   // Neither license can be copied.
  photo: Int,
}

pub fn story(suffix: Str = "") -> Story {
  Collective { ann, bo, acme, zenith } = collective(suffix)
  (cy, dee) = (ann.add_member("Cy{suffix}"), ann.add_member("Dee{suffix}"))
  (deck, spare) = (ann.add(:template, "Deck"), ann.add(:template, "Spare"))
  (font, photo) = (ann.add_license("Font", false), ann.add_license("Photo", false))
  rebrand = bo.add(:project, "Rebrand", acme, [deck, photo])
  catalog = ann.add(:project, "Catalog", zenith, [deck, font])
  logo = bo.add(:file, "Logo", rebrand, [font])
  remark = dee.comment(logo, "Bolder?")
  Story { ann, bo, cy, dee, acme, rebrand, logo, remark, zenith, catalog, deck, spare, font, photo }
}

pub fn Story.propose(self, name: Str = "Bo & Co") -> Reply {
  @ann.propose([@acme], [@bo, @cy], name)
}

// Proposes the split, gives the font to `side`, and has the studio approve.
pub fn Story.approve_for_studio(self, side: Side = :studio) {
  expect @propose().status() == 204 and @ann.assign(@font, side).status() == 204
  expect @bo.approve().text_at("state") == "awaiting_other_side" and @ann.approval_count() == 1
}
