// The report of where everything went. Each side keeps its own copy, which never changes.
import error
import json { Json }
import sql { Row }
import uuid { Uuid }
import server/db { Page, Tx }
import server/http
import server/owned
import server/verbs { Verbs }
import ./access { Member, Workspace }
import ./approvals { Approval }
import ./division { Side }
import ./plans { Contest, Entry, Outline, Seat }
import ./shares { Cut }

pub fn add_routes(edit router: http.Router<Text>) {
  router.query("GET /workspaces/:workspace/reports", list_reports)
  router.query("GET /workspaces/:workspace/reports/:id", show_report)
}

data Report is Json {
  id: Uuid,
  studio_name: Text,
  owner: Uuid,  // The collective's, at the time.
  approvals: List<Approval>,
  members: List<Seat>,
  records: List<Entry>,
  contested: List<Contest>,
  cuts: List<Cut>,
}

// It's kept as the text that's sent, so later versions of the program needn't be able to read it.
pub fn file(
  edit tx: Tx,
  collective: Workspace,
  studio: Workspace,
  outline: Outline,
  given: [Approval],
) {
  document = json.encode(Report {
    id: outline.id,
    studio_name: outline.studio_name,
    owner: outline.owner,
    approvals: given,
    members: outline.members,
    records: outline.records,
    contested: outline.contested,
    cuts: outline.cuts,
  })

  save(edit tx, collective, :collective, outline, document)
  save(edit tx, studio, :studio, outline, document)
}

fn save(edit tx: Tx, workspace: Workspace, side: Side, outline: Outline, document: Str) {
  tx.execute("""
    insert into {workspace.editable_reports()} (id, side, studio_name, document)
    values ({outline.id}, {side}, {outline.studio_name}, {document})
    """)
}

// `side` is the one that this workspace was, in that split.
data Summary is Json, Row { id: Uuid, side: Side, studio_name: Text, completed_at: Moment }

fn list_reports(member: Member, edit tx: Tx, paging: owned.Wanted<100>) -> Page<Summary> {
  tx.page<Summary>(member.workspace.reports(), "completed_at, id", paging.page())
}

fn show_report(member: Member, edit tx: Tx, id: Uuid) -> http.Response {
  document = tx.one<Text>("select document from {member.workspace.reports()} where id = {id}")
  http.json(200, error.found(document))
}
