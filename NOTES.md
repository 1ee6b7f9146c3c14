# Notes

## Rules that must always hold
Rules 1, 2 and 4 hold whatever is placed. Whoever holds an account's token counts as that person.

1. After the split, none of my records refers to anything in the other workspace.
2. A license that can't be copied ends up on exactly one side.
3. If both sides need such a license, nothing is split until it has been assigned. Placing it with one side settles it too, since the other then doesn't need it.
4. Nothing is split until the workspace's owner and the studio's lead have both approved the very plan that's carried out, including its placements. A relevant edit ends their approvals, and undoing it doesn't bring them back.
5. Once a leaver changes any record, no approval of an earlier plan counts, and no earlier fingerprint comes back, even if the change is undone or the terms are changed.
6. Nothing is lost. Each side keeps all that its records contain or use, apart from a license that was assigned to the other and whatever was placed with the other alone. The report says where everything went.
7. The studio takes only the selected clients, what's placed with it or with `both`, and what those contain or use, short of anything that's placed with the collective alone. What only the studio needs is moved, and not copied or contested.
8. A split puts every placed record exactly where it was placed. What's placed with one side never reaches the other.
9. Nobody sees or changes a workspace that they don't belong to, including the one that they've left, or can count its records.
10. A workspace always has exactly one owner. Only the owner can change who that is, or whether a license can be copied.
11. An excerpt is always the very start of that comment's own text. It changes neither where a record goes nor which edits end an approval.
12. Every workspace within the limits can be planned, can be split once both sides approve, and can have its reports read.
13. Changes that wait for one workspace's split don't hold up another workspace.

## Other rules

### Which edits are relevant
- These are, while a split is open:
  - A change to the terms, an assignment, a placement, the members, their roles or the owner, even if no record then goes elsewhere.
  - Adding, changing or deleting an affected record, which is one that's placed, or that the split would move, copy, alter or have to settle.
  - A change to a contest's `used_by`, even by a record that isn't affected, since who uses a license bears on who should get it.
  - A leaver's adding, changing or deleting any record, even if that leaver is the owner. It doesn't make the record affected.
- Nothing else is, including a refused request, an edit that changes nothing and a repeat under the same `Idempotency-Key`.

### People
- Someone who isn't in a workspace gets 404 for all of it. A member gets 403 for what only an administrator, the owner or the lead may do.
- An invitation works once, and only for the account that it names. It ends if its sender leaves or stops being an administrator.
- A plain member can't leave by themselves, and a workspace can't be deleted.
- Demoting or removing the owner gets 409, even if the owner asks.
- An owner who hands over stays an administrator. Naming anyone but an administrator gets 400, and naming oneself changes nothing. Another member gets 403, whatever they send.

### Records
- A file has a name and a text, and holds no uploaded bytes. A record keeps its author as a name, and not as a reference to a member.
- Any member may edit or delete anyone's record. A comment can be deleted, but not edited.
- An edit that changes a license's `is_copyable`, either way, gets 403 unless it's the owner's. A refused edit changes no field. Anyone may send the value that it has. A null gets 400, whoever sends it.
- A member may still end a contest by swapping the license for a copyable look-alike. The new license is in the plan, which the owner has to approve.
- Deleting a record deletes its comments. It's refused while anything else is in the record or uses it.
- Each workspace numbers its own records, and never gives an id twice. A request with a malformed id gets 404, even if its body is too large.

### Terms and licenses
- A workspace has one open split at a time. Its terms get 400 unless they have at least one client, a lead who leaves and an owner who stays. The other leavers aren't asked.
- A client or a member that the terms name can still be removed. The split is then blocked until its terms are changed.
- Handing over to a leaver works, but blocks the split with `owner_leaves`. That owner still speaks for the collective, or for the studio if they're its lead, so their approval gets 409, as any approval of a blocked plan does.
- Only a license that's marked as not copyable can't be duplicated. A file or a template that both sides need is copied, even out of the project of a client on the other side.
- The owner or the lead may assign a contested license to either side. The other side keeps its work, and loses its references to the license.
- An assignment outlasts a change of terms, even if quite different clients now leave. It only counts while the license is contested.

### Placements
- A request to place gets 404 if no split is open, and otherwise 403 unless it's the owner's or the lead's, whatever it holds. It gets 400, and changes nothing, if it names a client (even with `default`), an unknown or repeated id, or `both` for a license that can't be copied.
- A placement outlasts a change of terms, of lead or of owner. It ends when its record is deleted, or the split is called off or completed.
- Placing a record doesn't place what it contains or uses. The other side still gets any of those that it needs some other way, so a file in a placed project is copied if the other side uses it.
- A license that's placed with one side isn't contested, so it can't be assigned. An earlier assignment is kept, and counts again if the placement is removed.
- An unfit placement is kept, and meanwhile its record goes where it would if unplaced. An `undecided` record is on neither side, so any placement of a comment on it is unfit.
- Placing hides nothing before the split. Any member can still read every record, and the plan has every comment's excerpt.

### After a split
- The collective keeps its workspace, and the studio gets a new one. The leavers other than the lead are plain members there, whatever they were before.
- A record keeps its id, and a copy has the same id as its original. Both sides number on from the collective's last id, so a later id means different records on the two sides.
- The lead has left, so if theirs was the last approval, repeating it gets 404, or 409 `already_done` under the same `Idempotency-Key`. `GET /workspaces` then shows the studio.
- A report never changes. Each side's has the names of what the other got, including its clients, and shows them to anyone who joins later.

### Limits
- A workspace holds at most 20,000 records, 100,000 uses of assets, 1000 members and 1000 open invitations. Someone who is in 100 workspaces can't create or join another.
- A name has at most 200 characters, a record's text at most 20,000 bytes, and a record uses at most 1000 assets.
- No caller's rate is limited. While an approval stands, each edit plans the split again, so a burst of hundreds in the largest workspace gets 503s.
