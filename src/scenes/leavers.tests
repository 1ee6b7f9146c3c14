// Any change that a leaver makes to a record ends both sides' approvals.
import keys
import server/scenarios
import /src/main { fake_keys, with_server }
import /src/views { EntryView }
import ./helpers/desks { Desk, named }
import ./helpers/stories { Collective, collective, story }

with scenarios
with Keys, keys.KeyChecks = fake_keys()

// Ann owns the workspace, and Dee stays with her. Bo and Cy are to leave with Acme, and Bo leads.
data Parting {
  ann: Desk,
  bo: Desk,
  cy: Desk,
  dee: Desk,
  zenith: Int,
  brief: Int,  // A file of Zenith's.
  deck: Int,   // A template that nobody uses.
}

fn parting() -> Parting {
  Collective { ann, bo, acme, zenith } = collective()
  (cy, dee) = (ann.add_member("Cy"), ann.add_member("Dee"))
  brief = ann.add(:file, "Brief", zenith)
  deck = ann.post_record(`{"kind":"template","name":"Deck","body":"Twelve slides"}`).int_at("id")
  expect ann.propose([acme], [bo, cy]).status() == 204
  Parting { ann, bo, cy, dee, zenith, brief, deck }
}

fn Parting.a_deletion_ends_the_owners_approval(self) {
  approved = @ann.fingerprint()
  expect @ann.approve().text_at("state") == "awaiting_other_side"
  expect @bo.delete(@brief).status() == 204
  expect @ann.approval_count() == 0 and @ann.fingerprint() != approved
  @bo.expect_outdated(approved)
  expect @bo.approve().text_at("state") == "awaiting_other_side"
}

fn Parting.undoing_brings_nothing_back(self) {
  first = @ann.fingerprint()
  expect @cy.patch(@deck, `{"body":"gone"}`).status() == 200
  expect @cy.patch(@deck, `{"body":"Twelve slides"}`).status() == 200
  expect @ann.approval_count() == 0
  expect @ann.entry(@deck) is EntryView { goes_to: :collective, is_affected: false, .. }
  @ann.expect_outdated(first)

  // No approval stands now, and the plan shows nothing of this but its fingerprint.
  (second, plan) = (@ann.fingerprint(), @ann.get("/split").body)
  expect @cy.delete(@cy.comment(@zenith, "Never mind")).status() == 204
  @ann.expect_outdated(second)
  expect @ann.get("/split").body == plan.replace(second, @ann.fingerprint())
}

fn Parting.only_a_leavers_real_change_counts(self) {
  retrying = @cy.with_idempotency_key("memo")
  memo = retrying.add(:file, "Memo", @zenith)
  approved = @ann.fingerprint()
  expect @ann.approve().text_at("state") == "awaiting_other_side"

  expect retrying.add(:file, "Memo", @zenith) == memo
  expect @cy.patch(@deck, `{"body":"Twelve slides"}`).status() == 200
  expect @cy.delete(@zenith).status() == 409 and @cy.delete(@brief).status() == 404
  expect @dee.patch(@deck, `{"body":"Ten slides"}`).status() == 200
  _ = @ann.add(:file, "Notes", @zenith)
  expect @ann.fingerprint() == approved and @ann.approval_count() == 1
  expect @bo.approve().text_at("state") == "complete"
}

test "a leaver can't change what stays, and then finish the split on an old approval" {
  with_server(() => {
    workspace = parting()
    workspace.a_deletion_ends_the_owners_approval()
    workspace.undoing_brings_nothing_back()
    workspace.only_a_leavers_real_change_counts()
  })
}

test "the terms at the time say who's a leaver, even if that's the owner" {
  with_server(() => {
    s = story()
    expect s.ann.set_role(s.cy.person, "admin").status() == 204
    s.approve_for_studio()
    approved = s.ann.fingerprint()

    // Cy edits while he's to stay.
    expect s.ann.propose([s.acme], [s.bo]).status() == 204
    expect s.cy.patch(s.spare, named("Cy's")).status() == 200
    expect s.propose().status() == 204 and s.ann.fingerprint() == approved

    // He edits as an owner who's to leave, and new terms don't undo that.
    expect s.ann.hand_over(s.cy.person).status() == 204
    expect s.cy.patch(s.spare, named("Spare")).status() == 200
    expect s.cy.hand_over(s.ann.person).status() == 204
    expect s.ann.propose([s.acme], [s.bo]).status() == 204 and s.propose().status() == 204
    s.ann.expect_outdated(approved)
  })
}
