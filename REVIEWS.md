# Reviews

## 2027-01-09, of 5a4f0a5
One bug, at the far edge of the limits.

### Bug: a workspace that's within every limit can't be split
**Input.** Ann owns the workspace, and Bo is a member.
1. Add 19,898 licenses with `is_copyable` false, each named with 200 of "🎨" (U+1F3A8).
2. Add the clients Acme and Zenith, with 50 projects in each. A client's project `i` uses the 1000 licenses from number `1000 * i` on, counting from 0 and wrapping around. That makes 20,000 records and 100,000 uses.
3. Propose that Bo leaves with Acme, and assign every license to `collective`. (I sent one assignment by HTTP, and inserted the rest by psql. All else went by HTTP.)
4. Bo approves, and then Ann.

**Right answer.** `complete`, with two workspaces and their reports. The plan has no blockers, both sides approved it, and the workspace is within the limits in NOTES.md. README.md says that the largest workspace can be split.

**What it did.** The plan (39 MB) and Bo's approval get 200. Ann's gets 500, "this needs more than a request's memory limit of 268435456 bytes: it may have been done, so check before you try again". So does each retry, even after a restart. Nothing is lost or half done.

**Nearby.** It also fails with every other license assigned to the studio, even with under 40,000 uses. It works with all of them assigned to the studio, or placed instead of assigned. It also works with names of 200 three-byte characters, or with 15,000 contested licenses that alternate between the sides. So few real workspaces would meet it.

### For the owner to decide
NOTES.md allows each of these, and I saw each happen.
- **A leaver can damage what stays after the owner has approved, and still complete the split.** Ann approved. Bo deleted a file of Zenith's and overwrote a template that only the collective keeps. Her approval stood, and his completed the split. The report doesn't mention the file. Should a leaver's edit, or any deletion, end an approval?
- **Placing a project with the collective doesn't protect what's in it.** Bo made Acme use a file in such a project, and the studio got the file and its comment. The plan shows that, and Ann approved afterward, but nothing blocks it.
- **Placing hides nothing before the split, and no name after it.** Bo could read a file that was placed with the collective, and the studio's report keeps its name, "Layoffs at Zenith".
- **A license that can't be copied can reach both sides as a look-alike** (already decided). Bo added a copyable one with the same name and text, switched both clients to it and deleted the original. The report has no trace of the original.
- **An assignment outlasts new terms** (already decided). The font stayed assigned to the studio, with no blocker, when a different client was to leave.

### What else I tried, and found right
- 300 random workspaces over HTTP, with edits, placements, assignments and new terms, against a model that I wrote. I compared each plan, whether the approval stood, and then both sides' records and reports.
- Odd text in names and excerpts (NUL, lone surrogates, combining marks, control characters), bad ids and patches, paging by odd names, repeated idempotency keys, and calls from a stranger and from someone who had left.
- 400 races of the last approval with a second one and with nine kinds of change. Reading the plan while comments come and go. Killing the server at four moments of a large split, and retrying.
- 20,000 records as clients, files, comments or licenses, statistics taken from nearly empty tables, and 300 edits at once under an approval. No split took over 3 s.

I didn't try the upgrades, or a database that isn't UTF8, since the development database's user can't create one.
