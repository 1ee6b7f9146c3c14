// The report of where everything went. Each side keeps its own copy, which never changes. The two
// differ only in which comments have an excerpt.
import error
import json { Json }
import sql { Row }
import uuid { Uuid }
import server/db { Page, Tx }
import server/http
import server/owned
import server/verbs { Verbs }
import ./access { Member, Workspace }
import ./approvals { Approval }
import ./division { Side }
import ./excerpts { Excerpts }
import ./plans { Contest, Entry, Plan, Seat }
import ./shares { Cut }
import ./views { EntryView }

pub fn add_routes(edit router: http.Router<Text>) {
  router.query("GET /workspaces/:workspace/reports", list_reports)
  router.query("GET /workspaces/:workspace/reports/:id", show_report)
}

data Report is Json {
  id: Uuid,
  studio_name: Text,
  owner: Uuid,  // The collective's, at the time.
  approvals: List<Approval>,
  members: List<Seat>,
  records: List<EntryView>,
  contested: List<Contest>,
  cuts: List<Cut>,
}

// It's kept as the text that's sent, so later versions of the program needn't be able to read it.
pub fn file(
  edit tx: Tx,
  workspace: Workspace,
  side: Side,
  plan: Plan,
  given: [Approval],
  found: Excerpts,
) {
  outline = plan.outline
  document = json.encode(Report {
    id: outline.id,
    studio_name: outline.studio_name,
    owner: outline.owner,
    approvals: given,
    members: outline.members,
    records: records_for(side, outline.records, found),
    contested: outline.contested,
    cuts: outline.cuts,
  })

  // This is sent at once, and not queued, so that only one side's report is in memory at a time.
  _ = tx.execute_and_count("""
    insert into {workspace.editable_reports()} (id, side, studio_name, document)
    values ({outline.id}, {side}, {outline.studio_name}, {document})
    """)
}

// An excerpt is a comment's contents, so a side's report only has those of the comments that it
// got.
fn records_for(side: Side, entries: [Entry], found: Excerpts) -> List<EntryView> {
  // It lists every record as the plan does, and each comment that the side got has its own excerpt.
  claim result.size == entries.size and every at, entry in result {
    entry.repeats(entries[at])
      and (entry.excerpt is not none) == (entry.kind == :comment and entry.goes_to.includes(side))
      and (entry.excerpt is none or entry.excerpt == found.get(entry.id))
  }

  // Neither side gets a word of what went to the other alone.
  claim every entry in result {
    if (side, entry.goes_to) is (:studio, :collective) | (:collective, :studio) {
      entry.excerpt is none
    }
  }

  entries.map(entry => if entry.goes_to.includes(side) {
    views.with_excerpt(entry, found)
  } else {
    views.without_excerpt(entry)
  })
}

// `side` is the one that this workspace was, in that split.
data Summary is Json, Row { id: Uuid, side: Side, studio_name: Text, completed_at: Moment }

fn list_reports(member: Member, edit tx: Tx, paging: owned.Wanted<100>) -> Page<Summary> {
  tx.page<Summary>(member.workspace.reports(), "completed_at, id", paging.page())
}

fn show_report(member: Member, edit tx: Tx, id: Uuid) -> http.Response {
  document = tx.one<Text>("select document from {member.workspace.reports()} where id = {id}")
  http.json(200, error.found(document))
}
