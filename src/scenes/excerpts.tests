// A plan and a report show how each comment begins.
import keys
import server/scenarios
import /src/main { fake_keys, with_server }
import ./helpers/desks { Desk, excerpts_in, sent_to }
import ./helpers/stories { collective }

with scenarios
with Keys, keys.KeyChecks = fake_keys()

// Acme and Zenith both use Deck, and Bo is to leave with Acme. `expected` has the excerpt of each
// comment on Deck.
data Review { ann: Desk, bo: Desk, deck: Int, zenith: Int, expected: Map<Int, Text> = Map() }

fn review() -> Review {
  c = collective()
  deck = c.share_deck()
  c.open_split()
  Review { ann: c.ann, bo: c.bo, deck, zenith: c.zenith }
}

// Comments on Deck, and expects the plan to have that excerpt, the earlier ones and no others.
fn Review.comment(edit self, author: Desk, text: Str, excerpt: Str) -> Int {
  id = author.comment(@deck, text)
  @expected[id] = excerpt
  expect excerpts_in(author.get("/split")) == @expected
  id
}

fn Review.only_a_comment_has_one(edit self) {
  entry = @ann.entry(@comment(@ann, "Use the wide logo.", "Use the wide logo."))
  expect entry.goes_to == :both and entry.name is none
  expect @ann.get("/split").body.count(`"excerpt"`) == 1
}

fn Review.a_long_comment_is_cut(edit self) {
  _ = @comment(@bo, "a".repeat(80), "a".repeat(80))
  _ = @comment(@bo, "b".repeat(80) + "c", "b".repeat(80))
  longest = @bo.get("/records/{@comment(@bo, "d".repeat(20_000), "d".repeat(80))}")
  expect longest.text_at("body") == "d".repeat(20_000) and not longest.contains("excerpt")
  expect not @bo.get("/records").contains("excerpt")
}

fn Review.code_points_are_kept_as_written(edit self) {
  _ = @comment(@ann, "é".repeat(100), "é".repeat(80))
  _ = @comment(@ann, "e".repeat(79) + "🎨z", "e".repeat(79) + "🎨")
  _ = @comment(@ann, "  Two\nlines ", "  Two\nlines ")
}

fn Review.the_same_edits_end_an_approval(edit self) {
  expect @bo.approve().text_at("state") == "awaiting_other_side"
  fingerprint = @ann.fingerprint()
  call = @ann.entry(@ann.comment(@zenith, "Call on Monday"))
  expect call.goes_to == :collective and call.excerpt == "Call on Monday" and not call.is_affected
  expect @ann.fingerprint() == fingerprint and @ann.approval_count() == 1
  expect @ann.delete(call.id).status() == 204 and @ann.approval_count() == 1
  _ = @comment(@ann, "Final", "Final")
  expect @ann.approval_count() == 0
}

fn Review.both_reports_keep_them(self) {
  expect @bo.approve().text_at("state") == "awaiting_other_side"
  outcome = @ann.approve()
  expect outcome.text_at("state") == "complete" and @expected.size == 8
  path = "/reports/{outcome.text_at("report")}"
  report = @ann.get(path)
  expect excerpts_in(report) == @expected
    and sent_to(report, :both).has_all(Set.of(@expected.keys()))
  expect @bo.in_studio(outcome).get(path).body == report.body

  expect @ann.delete(@expected.keys()[0]).status() == 204
  expect @ann.get(path).body == report.body and report.contains("Use the wide logo.")
}

test "one workspace's comments each show how they begin" {
  with_server(() => {
    var workspace = review()
    workspace.only_a_comment_has_one()
    workspace.a_long_comment_is_cut()
    workspace.code_points_are_kept_as_written()
    workspace.the_same_edits_end_an_approval()
    workspace.both_reports_keep_them()
  })
}

type Phrase = Text where it.size <= 40
type Repeats = Int where 1 <= it <= 500

// Postgres compresses a long text, and then only unpacks its start.
test "an excerpt is the first 80 code points of any comment" (phrase: Phrase, repeats: Repeats) {
  with_server(() => {
    (workspace, text) = (review(), phrase.repeat(repeats))
    if text.is_blank() or text.has(0) {
      expect workspace.ann.post_comment(workspace.deck, text).status() == 400
    } else {
      id = workspace.ann.comment(workspace.deck, text)
      expect workspace.bo.entry(id).excerpt == text.first_chars(80)
    }
  })
}

test "an excerpt may end inside what looks like one character, and escapes count as one" {
  with_server(() => {
    var workspace = review()
    for unit in ["e\u{301}", "\r\n", "\\\"", "\u{1}\t", "🇫🇷"] {
      _ = workspace.comment(
        workspace.ann,
        "x" + unit.repeat(2000),
        "x" + unit.repeat(39) + unit.first_chars(1),
      )
    }
  })
}
