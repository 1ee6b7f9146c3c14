# Notes

## Open questions
- **May a member swap a license for a copyable look-alike?** They may, since anyone can add a license, change what a record uses and delete what's unused. That ends a contest without changing any license's `is_copyable`. The new license is in the plan, which the workspace's owner still has to approve. The alternative is to let only that owner add a copyable license while a split is open.

## Rules that must always hold
1. After the split, none of my records refers to anything in the other workspace.
2. A license that can't be copied ends up on exactly one side.
3. If both sides use such a license, nothing is split until it has been assigned.
4. Nothing is split until both sides have approved the very plan that's carried out. After a relevant edit, my approval no longer counts.
5. Nothing is lost. Each side keeps all that its clients' work uses, apart from a license that was assigned to the other, and the report says where everything went.
6. The studio takes only the selected clients, and what their work contains or uses. What only that work uses is moved, and not copied or contested.
7. Nobody sees or changes a workspace that they don't belong to, including the one that they've left, or can count its records.
8. No workspace is split without its owner's approval of that very plan.
9. A workspace always has exactly one owner, and only the owner can change who that is.
10. Only the owner changes whether a license can be copied.

## Other rules
- An invitation works once, and only for the account that it names. It ends if its sender leaves or stops being an administrator.
- A workspace's creator is its owner, who is always an administrator. Demoting or removing the owner gets 409, even if the owner asks.
- The owner may hand over to any of the workspace's administrators, and stays one. Naming anyone else gets 400, and naming oneself changes nothing. Another member gets 403, whatever they send.
- Someone who isn't in a workspace gets 404 for all of it, and so does the operator.
- A record keeps its author as a name, and not as a reference to a member.
- Any member may add, edit or delete any record. A comment can be deleted, but not edited.
- An edit that changes a license's `is_copyable`, either way, gets 403 unless it's the owner's. A refused edit changes no field. Anyone may send the value that it has. A null gets 400, whoever sends it.
- Deleting a record deletes its comments. It's refused while anything else is in the record or uses it.
- A workspace has one open split at a time. It needs at least one client, a lead who leaves and an owner who stays. Any administrator may propose it or call it off.
- A client or a member that's named in the open split can still be removed. The split is then blocked until its terms are changed.
- The owner alone speaks for the collective, and the lead for the studio: to assign, to approve and to withdraw. Anyone else gets 403.
- Terms that name the owner as leaving get 400. Handing over to a leaver works, but blocks the split with `owner_leaves`. That owner still speaks for the collective, or for the studio if they're its lead, so their approval gets 409 and not 403.
- Whoever speaks for either side may assign a contested license, to either side.
- A record that neither side's clients use stays with the collective, and counts as the collective's use of its own assets.
- A blocked plan can't be approved. Undoing a relevant edit doesn't bring an approval back.
- The collective keeps its workspace, and the studio gets a new one. The lead is its owner, and the other leavers are members, whatever they were before.
- A comment goes wherever the record that it's on goes, so it's copied with a shared file or template.
- Each workspace numbers its own records, and never gives an id twice.
- A record keeps its id in a split, and a copy has the same id as its original. Both sides number on from the collective's last id, so a later id means different records on the two sides.
- The lead has left once the split is complete, so if theirs was the last approval, repeating it gets 404, or 409 `already_done` under the same `Idempotency-Key`. `GET /workspaces` then shows the studio.
- A workspace holds at most 20,000 records, 100,000 uses of assets, 1000 members and 1000 open invitations. Someone who is in 100 workspaces can't create or join another.
- A name has at most 200 characters, a record's text at most 20,000 bytes, and a record uses at most 1000 assets.

### Decided
These were open questions, and stand as built.
- The proposal names one leaver as the studio's lead. The other leavers aren't asked.
- An assignment outlasts a change of terms, even if quite different clients now leave, so the license isn't a blocker again. It only counts while the license is contested.
- Only a license that's marked as not copyable can't be duplicated. Files and templates are always shareable, even a file in the project of a client on the other side.
- The side that loses a license keeps its work, and loses the reference to the license. The plan and the report list each such reference.
- The relevant edits are those to the proposal, to an assignment, to the workspace's members, their roles or its owner, and to any record that the split would move, copy, alter or have to settle. Other work on the collective's own records isn't relevant.
- Both sides get the whole report. So each keeps the names (but not the contents) of what the other got, including its clients, and shows them to anyone who joins later.
- A plain member can't leave by themselves, since only an administrator removes anyone. A workspace can't be deleted.
- No caller's rate is limited. While an approval stands, each edit plans the split again, so a burst of hundreds in the largest workspace gets 503s and delays other workspaces by a second or two.
- A file holds no uploaded bytes. Like every record, it has a name and a text.
