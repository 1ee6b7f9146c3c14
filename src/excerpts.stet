// How each comment begins. A plan is made without these, and they're added only to show it, so they
// can't change it or its fingerprint, and an edit doesn't wait for them to be read.
import sql { Row }
import server/db { Tx }
import ./access { Workspace }

const max_chars = 80

// Each comment's excerpt, by its id.
pub type Excerpts = Map<Int, Text>

data Opening is Row { id: Int, excerpt: Text }

// Postgres does the cutting, by code points, since the whole texts may not fit in memory.
pub fn load(edit tx: Tx, workspace: Workspace) -> Excerpts {
  rows = tx.all<Opening>("""
    select id, left(body, {max_chars}::int) as excerpt from {workspace.records()} where kind = 'comment'
    """)
  Map.of(rows, row => (row.id, row.excerpt))
}
