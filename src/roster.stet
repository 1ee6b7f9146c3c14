// The people in a workspace.
import json { Json }
import sql { Row }
import uuid { Uuid }
import server/db { Tx }
import ./access { Role, Workspace }

pub data Person is Json, Row { id: Uuid, name: Text, role: Role }

// Everyone, in a fixed order.
pub fn load(edit tx: Tx, workspace: Workspace) -> List<Person> {
  tx.all<Person>("""
    select person.id, person.name, membership.role
    from {workspace.memberships()} join {workspace.people()} person on person.id = account_id
    order by person.name, person.id
    """)
}
