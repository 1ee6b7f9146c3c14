# Reviews

## 2027-01-09, of 5a4f0a5
One bug, at the far edge of the limits.

### Bug: a workspace that's within every limit can't be split
**Input.** Ann owns the workspace, and Bo is a member.
1. Add 19,898 licenses with `is_copyable` false, each named with 200 of "🎨" (U+1F3A8).
2. Add the clients Acme and Zenith, with 50 projects in each. A client's project `i` uses the 1000 licenses from number `1000 * i` on, counting from 0 and wrapping around. That makes 20,000 records and 100,000 uses.
3. Propose that Bo leaves with Acme, and assign every license to `collective`. (I sent one assignment by HTTP, and inserted the rest by psql. All else went by HTTP.)
4. Bo approves, and then Ann.

**Right answer.** `complete`, with two workspaces and their reports. The plan has no blockers, both sides approved it, and the workspace is within the limits in NOTES.md. README.md says that the largest workspace can be split.

**What it did.** The plan (39 MB) and Bo's approval get 200. Ann's gets 500, "this needs more than a request's memory limit of 268435456 bytes: it may have been done, so check before you try again". So does each retry, even after a restart. Nothing is lost or half done.

**Nearby.** It also fails with every other license assigned to the studio, even with under 40,000 uses. It works with all of them assigned to the studio, or placed instead of assigned. It also works with names of 200 three-byte characters, or with 15,000 contested licenses that alternate between the sides. So few real workspaces would meet it.

### For the owner to decide
NOTES.md allows each of these, and I saw each happen.
- **A leaver can damage what stays after the owner has approved, and still complete the split.** Ann approved. Bo deleted a file of Zenith's and overwrote a template that only the collective keeps. Her approval stood, and his completed the split. The report doesn't mention the file. Should a leaver's edit, or any deletion, end an approval?
- **Placing a project with the collective doesn't protect what's in it.** Bo made Acme use a file in such a project, and the studio got the file and its comment. The plan shows that, and Ann approved afterward, but nothing blocks it.
- **Placing hides nothing before the split, and no name after it.** Bo could read a file that was placed with the collective, and the studio's report keeps its name, "Layoffs at Zenith".
- **A license that can't be copied can reach both sides as a look-alike** (already decided). Bo added a copyable one with the same name and text, switched both clients to it and deleted the original. The report has no trace of the original.
- **An assignment outlasts new terms** (already decided). The font stayed assigned to the studio, with no blocker, when a different client was to leave.

### What else I tried, and found right
- 300 random workspaces over HTTP, with edits, placements, assignments and new terms, against a model that I wrote. I compared each plan, whether the approval stood, and then both sides' records and reports.
- Odd text in names and excerpts (NUL, lone surrogates, combining marks, control characters), bad ids and patches, paging by odd names, repeated idempotency keys, and calls from a stranger and from someone who had left.
- 400 races of the last approval with a second one and with nine kinds of change. Reading the plan while comments come and go. Killing the server at four moments of a large split, and retrying.
- 20,000 records as clients, files, comments or licenses, statistics taken from nearly empty tables, and 300 edits at once under an approval. No split took over 3 s.

I didn't try the upgrades, or a database that isn't UTF8, since the development database's user can't create one.

## 2027-01-09, of 1014d71
No new bug. I looked where the review above didn't. The code hasn't changed since, so its bug and its questions are still open.

### For the owner to decide
I saw each of these happen.
- **The upgrade to owners can cost a founder their workspace,** as README.md allows. Ann created one under c31656f, and made Bo an administrator. No split was open, and his id sorted first, so he became the owner and removed her. Should the operator be able to name the owners?
- **The operator can act as anyone.** They issued a new token for Ann, and completed a split with it. Ann's own token then got 401. NOTES.md says that the operator gets 404 for all of a workspace, but that's only with their own token. Should README.md say that the operator is trusted, as it does of the owner?
- **A large split can stall every other workspace until it ends.** One moved 19,998 files of 20,000 bytes, in 7 to 11 s. With 14 or 16 edits to that workspace waiting for it, a stranger's read of their own members took 6 to 9 s. With 10, it was instant. Nothing failed. NOTES.md only allows for "a second or two", after a burst of hundreds.
- **Some of the collective's own work ends an approval, though NOTES.md says that it isn't relevant.** Acme and Zenith both used a font that was assigned to the collective, and Bo approved. Ann added a file to Zenith that uses the font. The file isn't affected, but it joined the contest's `used_by`, and his approval ended. That errs on the safe side, and the tests' model agrees, so NOTES.md may just need to say so.
- **A build from before placements ignores them if it's left running,** as README.md warns. A comment was placed with the collective through the new build. Both sides then read and approved the plan through 296cb4d, and the studio got the comment.

### What else I tried, and found right
- Upgrades from five real builds (04a4c7a, 2fb7af1, c31656f, 296cb4d and 88878b6), with three new servers starting at once. Each had open splits, approvals, reports, an invitation and a used idempotency key. Only 88878b6 starts again afterward, as README.md says. Also an upgrade of 20,000 workspaces, and a dump and restore under an approval.
- Two servers on one database, with 16 callers making 380,000 random requests, including joins, removals, handovers and 474 splits. There was no 500, deadlock or stale approval, and each studio's report had the members, cuts and affected records that were approved.
- Losing the database connection, or hanging up, partway through a large split, and then retrying on the other server.
- Twelve large splits at once, and one among 40 readers of its plan. A large split on connections that had done up to 50 small ones, and beside 30 other full workspaces. Deleting a template with nearly 20,000 placed comments.
- Unknown and repeated JSON fields, odd patches and queries, another list's `after`, reordered terms, one idempotency key in two workspaces, a stalled request body, a leaver's open invitation, paging through 105 reports, and README.md's example.

I didn't try a connection pooler, or a database that isn't UTF8, which README.md rules out.
