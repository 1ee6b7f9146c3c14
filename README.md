# Spinning Off a Studio
This is an HTTP service, on Postgres, for a design collective whose members are leaving to start their own studio. It keeps the collective's clients, projects, files, templates, licenses and comments in a workspace, and it can divide that workspace into two independent ones.

A split has four steps:
1. An administrator proposes its *terms*, which name the clients and the members who leave. One of those members is the *lead*, who speaks for the studio. The workspace's *owner* speaks for the collective.
2. The service shows a *plan*. It moves what only those clients use, and copies what both sides use. A license that both sides need, and that can't be copied, is *contested*.
3. The lead or the owner *assigns* each contested license to one side. Either may also overrule the plan for any record but a client, by *placing* it with one side or with both.
4. Each of them approves the plan by sending its *fingerprint*, which changes at any relevant edit. At the second approval, the studio gets its own workspace, and each side gets a report of where everything went.

## Running a split
You need Stet, Postgres, curl and Python 3. These commands build the server, start it, and wait until it listens.
```sh
stet build
export OPERATOR_TOKEN=$(od -An -N16 -tx1 /dev/urandom | tr -d ' ')
kit/bin/with-database tmp/main &
server=$!
curl -sf --retry 60 --retry-delay 1 --retry-connrefused -o /dev/null http://127.0.0.1:8080/healthz
```
In this example, the operator gives Ann and Bo their accounts. Bo then leaves with the client Acme, and gets the font that both clients use. The last call prints the report.
```sh
call() { curl -sS -w '\n' -H "authorization: Bearer $1" -X "$2" "http://127.0.0.1:8080$3" ${4:+--json "$4"}; }
field() { python3 -c "import json, sys; print(json.load(sys.stdin)['$1'])"; }

ann_id=$(call $OPERATOR_TOKEN POST /accounts '{"name":"Ann"}' | field id)
bo_id=$(call $OPERATOR_TOKEN POST /accounts '{"name":"Bo"}' | field id)
ann=$(call $OPERATOR_TOKEN POST /accounts/$ann_id/token | field token)
bo=$(call $OPERATOR_TOKEN POST /accounts/$bo_id/token | field token)

w=/workspaces/$(call $ann POST /workspaces '{"name":"The Collective"}' | field id)
invitation=$(call $ann POST $w/invitations '{"account":"'$bo_id'"}' | field id)
call $bo POST /invitations/$invitation/acceptance

font=$(call $ann POST $w/records '{"kind":"license","name":"Font","is_copyable":false}' | field id)
acme=$(call $bo POST $w/records '{"kind":"client","name":"Acme","assets":['$font']}' | field id)
call $ann POST $w/records '{"kind":"client","name":"Zenith","assets":['$font']}'

call $ann PUT $w/split '{"studio_name":"Bo & Co","clients":['$acme'],"members":["'$bo_id'"],"lead":"'$bo_id'"}'
call $ann PUT $w/split/licenses/$font '{"side":"studio"}'
consent='{"fingerprint":"'$(call $bo GET $w/split | field fingerprint)'"}'
call $bo POST $w/split/approval $consent
report=$(call $ann POST $w/split/approval $consent | field report)
call $ann GET $w/reports/$report
```
When you've finished, stop the server with `kill $server`.

The server uses a development database, unless DATABASE_URL names another, whose encoding has to be UTF8. It creates its tables, and listens on HOST and PORT, which default to 127.0.0.1 and 8080. A request may use 256 MiB of memory, and an approval 512 MiB.

## Routes
Each route takes a bearer token. In this table, `…` stands for `/workspaces/:workspace`.

| Route | Who | Body, or what it does |
|-|-|-|
| `POST /accounts` | Operator | `name` |
| `POST /accounts/:id/token` | Operator | Returns a new token, and ends the last one |
| `POST`, `GET /workspaces` | Any account | `name` |
| `POST`, `GET …/invitations`, `DELETE …/invitations/:id` | Administrator | `account`, `role` |
| `POST /invitations/:id/acceptance` | The invited account | Joins the workspace |
| `GET …/members` | Member | Each one's `role`, and whether it `is_owner` |
| `PUT`, `DELETE …/members/:id` | Administrator | `role`: `member` or `admin`. The owner can't be demoted or removed |
| `PUT …/owner` | Owner | `account`: the administrator who takes over |
| `POST`, `GET …/records` | Member | `kind`, `name`, `body`, `parent`, `assets`, `is_copyable`. The list can be filtered by `kind` and `parent` |
| `GET`, `PATCH`, `DELETE …/records/:id` | Member | Any of those but `kind`. Only the owner may change `is_copyable` |
| `PUT`, `DELETE …/split` | Administrator | `studio_name`, `clients`, `members`, `lead` |
| `GET …/split` | Member | The plan: its `owner`, where each record `goes_to` and any that's `placed`, each comment's `excerpt`, the `contested` licenses, the references that it `cuts`, its `blockers`, its `fingerprint` and its `approvals` |
| `PUT …/split/licenses/:id` | The lead or the owner | `side`: `collective` or `studio` |
| `POST …/split/placements` | The same | `records`: 1 to 1000 ids. `goes_to`: `collective`, `studio`, `both`, or `default`, which removes their placements |
| `POST`, `DELETE …/split/approval` | The same | The `fingerprint` of the plan that they read. The second side's approval carries it out |
| `GET …/reports`, `…/reports/:id` | Member | |

Lists other than the members come in pages of up to 100: pass one's `next` as `after`. A write with an `Idempotency-Key` header can safely be sent again, except a request for a token, which ends the last one each time. A repeat gets the first reply, so read the plan to see whether an approval still stands.

### Records
A record is a `client`, `project`, `file`, `template`, `license` or `comment`. A project's `parent` may be a client, a file's a client or a project, and a comment's anything but a comment. Clients, projects, files and templates list the files, templates and licenses that they use as `assets`. A license has to say whether it `is_copyable`.

### Placements
A placed record goes exactly where it's placed, and a side that doesn't get it loses its references to it. A comment follows its record unless it's placed itself. The split is blocked with `unfit_placement` while a comment is placed with a side that doesn't get its record, or a license that's placed with `both` can no longer be copied. Both sides' reports still name every record, wherever it's placed.

### Excerpts
A comment has no name, so the plan gives its `excerpt`: the first 80 Unicode code points of its text, just as written. The routes for records show no excerpts. **A side's report only has the excerpts of the comments that it got,** whether moved, kept or copied. It lists the other side's comments without one, since their contents aren't its to keep.

### Waiting for a split
A workspace's changes take turns, so **one that arrives while it's being split waits,** and is then judged against the workspace as the split left it. If its turn hasn't come in 30 seconds (5 minutes for an approval), it gets 503 and changes nothing.

Reads and other workspaces don't wait for that turn, since each server lets only one of a workspace's changes at a time wait in the database. But **each running split holds one of its server's connections to the database, so enough splits at once make everyone else on that server wait.** A server has 14 connections for such work, unless you set SQL_POOL to another total than its default of 16.

## Who is trusted
Each workspace has one owner, who is an administrator, and who alone speaks for the collective. That's its creator, or a studio's lead, until they hand it over. **The owner is trusted,** so one who means to leave chooses who speaks for the collective.

**The operator is trusted too.** Their own token gets 404 for all of a workspace, but lost tokens need replacing, so they can issue a new one for anyone. They can then act as that person, even to complete a split. The only sign of this is that the person's own token stops working.

Any change that a leaver makes to a record while the split is open ends both sides' approvals. That only makes the owner approve afresh: **nothing is restored, and the plan doesn't list what was deleted.** A leaver is whoever the terms name at the time of the change, so an administrator who takes themselves off the terms edits as one who stays. Changing the terms ends the approvals that stand, but changing them back restores the fingerprint. **Those who stay are trusted with the collective's own records,** which they can change or delete without ending an approval.

## Upgrading
Stop every server that runs an older build, and then start this one, which migrates the database. Old reports stay as they are, and an open split keeps its fingerprint and its approvals unless the old build had no owners.

The rest depends on what the old build lacked. Each of these applies to the builds below it too, and none of them will start again once this one has migrated.
- **It didn't count leavers' edits.** Their earlier edits don't count. If it's left running, a leaver's edit through it leaves an approval standing.
- **It had no excerpts.** An open split shows them at once. A report that the old build filed has none.
- **It had no placements.** If it's left running, it plans a split without them.
- **It had no owners.** The approvals that stand are ended, and old reports have no `owner`. Nothing records who created a workspace, so its owner becomes the administrator whose account id sorts first, passing over those named as leaving unless all are. If the old build is left running, it can't add a workspace or carry out a split.
- **Its workspaces shared one sequence of record ids.** Each workspace numbers on from there. If the old build is left running, it can't add records.

## What's proved
The proofs start from the rows that were loaded, and stop at the plan. They don't see what a SQL statement does, so loading a workspace and saving its split are only tested.

The rules speak of what each side *needs*:
- The leavers need their clients, and what's placed with the studio or with `both`.
- The collective needs each record that the leavers don't, and what's placed with it or with `both`.
- A side also needs all that those records contain or use, however indirectly. That stops at any record that's placed with the other side alone.
- Placing a comment changes nobody's needs, and nor does an unfit placement.

These hold for every plan that's made:
- Neither side's records refer to anything that it doesn't get.
- The studio gets the selected clients and no others, and nothing that the leavers don't need.
- What only the leavers need is moved, and not copied.
- A side that gets a record gets all that's in it, apart from what's placed with the other alone. No side gets a comment without the record that it's on.
- The contested licenses are just those that both sides need and that can't be copied.
- The plan lists every record, at its current version, and says truly which side gets it and where it's placed. It lists every member, and sends just the named ones to the studio.
- Each of its `cuts` is a reference that that side loses.
- It's blocked just when a contested license is unassigned, a placement is unfit, a named client or member has gone, or the owner is named as leaving.

These hold for a plan with no blockers, which is the only kind that can be carried out:
- No record is lost, and a license that can't be copied is on exactly one side.
- Each placed record is on just the side or sides that it was placed with.
- A side gets all that its records use, apart from a license that can't be copied and was assigned to the other, and what was placed with the other alone.
- Every reference that a side loses is in its `cuts`.

These are about approvals:
- A plan is only carried out with two approvals of its fingerprint: one from the lead that it names, and one from the owner that it names, who is another person and isn't sent to the studio. That each stored approval is from the person who sent it, and for the plan that they read, is only tested.
- A record is *affected* just if it goes anywhere but to the collective alone, is placed, loses a reference, or is a contested license or a comment on one. The fingerprint leaves all other records out, so a member who stays can change one without ending an approval, as long as the rest of the plan stays the same.
- Unless SHA-256 collides, two plans have the same fingerprint just if they agree on the proposal's id, the studio's name, the owner, the lead, the members, the contests, the cuts, the blockers, the count of leavers' edits, and each affected record's id, kind, name, version, destination and placement. Two such plans have the same placements, and move and copy the same records, at the same versions.
- Each change to a record, apart from the split itself, runs the step that counts it if it's a leaver's. That the step counts just the leavers' edits, and that the count never goes down, is only tested.
- Each change to a workspace's records, members, roles, owner, terms, assignments or placements ends with the step that removes its outdated approvals, unless it completes the split or calls it off. That the step removes the right ones is only tested.

These are about excerpts:
- A plan is made and fingerprinted without them. Only showing a plan and carrying one out call the function that reads them.
- Adding an excerpt changes nothing else that the plan says about a record. A comment gets the one that was loaded for it, and no other kind of record gets any.
- The list of records that's made for a side's report is the plan's, with excerpts for just the comments that go to that side or to `both`.

These are about the owner, meaning whoever the database names as the owner during the request:
- Only the owner is given the right to hand the workspace over.
- An edit that asks to change a license's `is_copyable` writes nothing unless it's the owner's.

These guard a route that's added later:
- If it writes, the compiler refuses it until it's listed in src/main.stet. It has to be listed again to write records, members, the owner, the terms, assignments or placements. There's no such list for accounts, though a plan has their names.
- If it's added with `router.change`, it has to run the step that removes outdated approvals, unless src/main.stet exempts it. If it changes a record, it has to run the step that counts a leaver's edit too. That it does so in the right order, and for the right caller and workspace, takes a claim of its own.

## What's checked at run time
- The database refuses a reference from one workspace's record to another's, and a workspace whose one owner isn't among its administrators.
- While a split is open, it refuses an update of a record that doesn't raise its version. That doesn't cover the record's `assets`, which are rows of their own.
- Each time a plan is made, its records' references are checked to be of the kinds above, and each placed record to be there and not a client.

## What's only tested
No proof covers the following, so tests are all that check it.
- The SQL loads the workspace faithfully and saves just what was planned, including the members, the owner and the placements. The plan's reply and the report both repeat the plan.
- A loaded excerpt is the first 80 code points of that comment's text, since SQL cuts it. The plan's reply has the excerpts, and each workspace gets the report for its own side. Generated texts and edits try these.
- A change to a record's `assets` raises its version. A stale approval is really deleted, and any other is kept. Generated changes to the records, members, owner, terms, assignments and placements try this, with either side approving first.
- A leaver's edit ends an approval, and no earlier fingerprint comes back, while a refused, empty or repeated edit changes neither. Generated edits by those who leave and those who stay try all but the repeat.
- No cut is listed twice. A contest says truly who uses the license and whom it's assigned to, and a blocked plan gives the right reasons.
- The right requests to place are refused, a refused one changes nothing, and a placement ends when it should.
- A record with an unfit placement goes where it would if unplaced. The whole division is compared with a slow model.
- Roles are enforced, and nobody sees or changes a workspace that they don't belong to. Three access tests between them try every route but the operator's two, which have a plain test. The main one can't fully try `PUT …/split`, since its first terms only work once, so that route has its own. None tries someone who has left one workspace for another, which only plain tests do.
- No other route lets anyone but the owner change the owner or a license's `is_copyable`, and only the lead and the owner place, assign, approve or withdraw. Generated moves by four members also try to unseat the owner, or to split without them.
- The upgrade to owners picks the right owner, ends approvals and keeps reports. The later upgrades keep a fingerprint and its approval.
- After a split, no reply tells one side what the other does, even by a record's id. How long a reply takes isn't compared.
- A workspace never gives a record's id twice, even across the upgrade from the shared sequence.
- A split happens once, and whole or not at all, despite crashes, and races on one server or across two.
- Changes that wait for one split, on the same server or another, hold up nobody else for a second, and change nothing if they time out. Twenty at once are tried for each kind of caller, and forty edits during a split of 400 MB.
- The quotas hold, and the largest workspace can be split. It's tried with nearly 19,000 placements, with 19,997 comments of the greatest length, and with 19,898 contested licenses of the longest names and nearly 100,000 cuts. That last has about the largest plan and reports that the limits allow.
- A large workspace, or a studio just split from one, stays quick when Postgres's statistics are out of date. Four such cases are tried.

## Checking it yourself
`stet prove` proves the claims, and `stet test --scripts` runs the tests. NOTES.md lists the rules that must always hold, and AGENTS.md says where the code, the claims and the tests are.
