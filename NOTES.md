# Notes

## Rules that must always hold
1. After the split, none of my records refers to anything in the other workspace.
2. A license that can't be copied ends up on exactly one side.
3. If both sides need such a license, nothing is split until it has been assigned. Placing it with one side settles it too, since the other then doesn't need it.
4. Nothing is split until both sides have approved the very plan that's carried out. After a relevant edit, my approval no longer counts.
5. Nothing is lost. Each side keeps all that its records contain or use, apart from a license that was assigned to the other and whatever was placed with the other alone. The report says where everything went.
6. The studio takes only the selected clients, what's placed with it or with `both`, and what those contain or use, short of anything that's placed with the collective alone. What only the studio needs is moved, and not copied or contested.
7. Nobody sees or changes a workspace that they don't belong to, including the one that they've left, or can count its records.
8. No workspace is split without its owner's approval of that very plan.
9. A workspace always has exactly one owner, and only the owner can change who that is.
10. Only the owner changes whether a license can be copied.
11. A split puts every placed record exactly where it was placed. What's placed with one side never reaches the other.
12. Both sides have approved the very placements that are carried out.
13. An excerpt is always the very start of that comment's own text.
14. Excerpts change neither where a record goes nor which edits end an approval.
15. Once a leaver changes any record, no approval of an earlier plan counts.
16. Every workspace within the limits can be planned, can be split once both sides approve, and can have its reports read.
17. Changes that wait for one workspace's split don't hold up another workspace.

Rules 1, 2 and 4 hold whatever is placed.

## Other rules
- An invitation works once, and only for the account that it names. It ends if its sender leaves or stops being an administrator.
- A workspace's creator is its owner, who is always an administrator. Demoting or removing the owner gets 409, even if the owner asks.
- The owner may hand over to any of the workspace's administrators, and stays one. Naming anyone else gets 400, and naming oneself changes nothing. Another member gets 403, whatever they send.
- Someone who isn't in a workspace gets 404 for all of it, and so does the operator's own token.
- The operator is trusted. Lost tokens need replacing, so they can issue a new one for anyone, and then act as that person, even to approve a split. The only sign is that the person's own token stops working. The rules above take whoever holds an account's token to be that person.
- A record keeps its author as a name, and not as a reference to a member.
- Any member may add, edit or delete any record. A comment can be deleted, but not edited.
- An edit that changes a license's `is_copyable`, either way, gets 403 unless it's the owner's. A refused edit changes no field. Anyone may send the value that it has. A null gets 400, whoever sends it.
- Deleting a record deletes its comments. It's refused while anything else is in the record or uses it.
- A workspace has one open split at a time. It needs at least one client, a lead who leaves and an owner who stays. Any administrator may propose it or call it off.
- A client or a member that's named in the open split can still be removed. The split is then blocked until its terms are changed.
- The owner alone speaks for the collective, and the lead for the studio: to place, to assign, to approve and to withdraw. Anyone else gets 403.
- Terms that name the owner as leaving get 400. Handing over to a leaver works, but blocks the split with `owner_leaves`. That owner still speaks for the collective, or for the studio if they're its lead, so their approval gets 409 and not 403.
- Whoever speaks for either side may assign a contested license, to either side.
- A record that the studio doesn't need stays with the collective, and counts as the collective's use of its own assets.
- A blocked plan can't be approved. Undoing a relevant edit doesn't bring an approval back.
- The collective keeps its workspace, and the studio gets a new one. The lead is its owner, and the other leavers are members, whatever they were before.
- A comment goes wherever the record that it's on goes, unless it's placed itself. So it's copied with a shared file or template.
- Each workspace numbers its own records, and never gives an id twice.
- A record keeps its id in a split, and a copy has the same id as its original. Both sides number on from the collective's last id, so a later id means different records on the two sides.
- The lead has left once the split is complete, so if theirs was the last approval, repeating it gets 404, or 409 `already_done` under the same `Idempotency-Key`. `GET /workspaces` then shows the studio.
- A workspace holds at most 20,000 records, 100,000 uses of assets, 1000 members and 1000 open invitations. Someone who is in 100 workspaces can't create or join another.
- A name has at most 200 characters, a record's text at most 20,000 bytes, and a record uses at most 1000 assets.

### A leaver's edits
- While a split is open, it's a relevant edit whenever someone whom the terms then name as leaving adds, changes or deletes any record. That includes an owner who's named.
- It ends both sides' approvals, and changes the fingerprint even if no approval stands. Neither undoing it nor changing the terms brings back an approval or an earlier fingerprint.
- It doesn't make the record affected, or change where anything goes.
- A refused request, an edit that changes nothing and a repeat under the same `Idempotency-Key` don't count.

### Placements
- Whoever speaks for either side may place any record but a client, with either side or with `both`. Sending `default` removes a placement.
- A request to place gets 404 if no split is open, and otherwise 403 if it's anyone else's, whatever it holds. It gets 400, and changes nothing, if it names a client (even with `default`), an unknown or repeated id, or `both` for a license that can't be copied.
- A placement outlasts a change of terms, of lead or of owner. It ends when its record is deleted, or the split is called off or completed.
- A side needs what's placed with it or with `both`, and all that those contain or use. That can make a license contested.
- A side never needs what's placed with the other alone, and doesn't follow it to what it contains or uses. It still gets any of those that it needs some other way, so a file in a placed project is copied if the other side uses it.
- A license that's placed with one side isn't contested, so it can't be assigned. An earlier assignment is kept, and counts again if the placement is removed.
- Placing a comment moves nothing else.
- A placement is unfit if it sends a comment to a side that doesn't get the record that it's on, or if it's `both` for a license that has since become uncopyable. An `undecided` record is on neither side. An unfit placement is kept, and blocks the split with `unfit_placement`. Meanwhile its record goes where it would if unplaced.
- Adding, changing or removing a placement is a relevant edit, even if nothing goes elsewhere. A placed record is always affected, so editing or deleting it is relevant too.

### Excerpts
- A comment's `excerpt` is the first 80 Unicode code points of its text, or all of it if that's no longer, just as it was written. No other kind of record has one, and the routes for records show none.
- The plan has every comment's excerpt, wherever it's placed, since any member can still read them all.
- A side's report has the excerpts of the comments that went to that side or to `both`, and no others. They're fixed when the split is completed. A report from before excerpts has none.

### Decided
These were open questions, and stand as built.
- The proposal names one leaver as the studio's lead. The other leavers aren't asked.
- An assignment outlasts a change of terms, even if quite different clients now leave, so the license isn't a blocker again. It only counts while the license is contested.
- Only a license that's marked as not copyable can't be duplicated. Files and templates are shareable unless they're placed with one side, even a file in the project of a client on the other side.
- The side that loses a license keeps its work, and loses the reference to the license. The plan and the report list each such reference.
- The relevant edits are those to the proposal, to an assignment or a placement, to the workspace's members, their roles or its owner, and to any record that's placed, or that the split would move, copy, alter or have to settle. A leaver's edit of any record is relevant. So is a change to a contest's `used_by`, even by a record that stays and isn't affected, since who uses a license bears on who should get it. Other work on the collective's own records, by those who stay, isn't relevant.
- Both sides get the whole report, apart from the excerpts of comments that they didn't get. So each keeps the names (but not the contents) of what the other got, including its clients, and shows them to anyone who joins later.
- A side's report quotes only the comments that it got.
- Placing a project doesn't place what's in it, so the other side still gets any of that which it needs.
- Placing hides nothing before the split, and no name after it. It keeps a record's contents from the other side once that's done, but its name is in both sides' reports.
- The upgrades to owners and to placements stay as README.md describes them.
- A plain member can't leave by themselves, since only an administrator removes anyone. A workspace can't be deleted.
- No caller's rate is limited. While an approval stands, each edit plans the split again, so a burst of hundreds in the largest workspace gets 503s.
- A member may swap a license for a copyable look-alike, since anyone can add a license, change what a record uses and delete what's unused. That ends a contest without changing any license's `is_copyable`. The new license is in the plan, which the owner still has to approve.
- A file holds no uploaded bytes. Like every record, it has a name and a text.
