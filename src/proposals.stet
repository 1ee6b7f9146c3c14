// Reads a workspace's open proposal, and plans it against the workspace as it is now.
import sql { Row }
import uuid { Uuid }
import server/db { Tx }
import ./access { Workspace }
import ./catalog { Catalog, Item }
import ./division { Placement, Side }
import ./plans { Plan, Proposal, Terms }
import ./roster

// It's none if no split is open.
pub fn current_plan(edit tx: Tx, workspace: Workspace) -> Plan? {
  proposal = try load(edit tx, workspace)
  items = load_catalog(edit tx, workspace)
  plans.make(proposal, items, roster.load(edit tx, workspace), workspace.owner(edit tx))
}

data Stored is Row { id: Uuid, terms: Terms, leaver_edits: Int? }
data Assigned is Row { license: Int, side: Side }
data Placed is Row { record_id: Int, goes_to: Placement }

fn load(edit tx: Tx, workspace: Workspace) -> Proposal? {
  stored = try tx.one<Stored>("select * from {workspace.proposal()}")
  assigned = tx.all<Assigned>("select license, side from {workspace.assignments()}")
  placed = tx.all<Placed>("select record_id, goes_to from {workspace.placements()}")
  Proposal {
    id: stored.id,
    terms: stored.terms,
    assignments: Map.of(assigned, each => (each.license, each.side)),
    placements: Map.of(placed, each => (each.record_id, each.goes_to)),
    leaver_edits: stored.leaver_edits,
  }
}

data Numbered is Row { id: Int, item: Item }
data Uses is Row { record_id: Int, assets: List<Int> }

// The order is fixed, so that the same records always give the same plan. Each table is read once,
// with no join, since Postgres can only guess how large a workspace is (see database.stet).
fn load_catalog(edit tx: Tx, workspace: Workspace) -> Catalog {
  rows = tx.all<Numbered>("""
    select id, kind, name, version, parent, is_copyable, array[]::bigint[] as assets
    from {workspace.records()} order by id
    """)
  uses = tx.all<Uses>("""
    select record_id, array_agg(asset order by asset) as assets
    from {workspace.usages()} group by record_id
    """)

  var items = Map.of(rows, row => (row.id, row.item))
  for used in uses { items[used.record_id].assets = used.assets }
  items
}
