// The kinds of record, and how they may refer to each other. A record can be *in* one other, which
// is its parent, and can *use* any number of assets.
import json { Json }
import sql { Row }

pub type Kind = client | project | file | template | license | comment
pub Kind is Json
pub Kind is Row

// Nothing is in a record of its own kind, so parents never form a loop. Uses may.
pub table can_be_in(kind: Kind, parent: Kind) -> Bool {
  :project | :client             => true
  :file    | :client or :project => true
  :comment | :comment            => false
  :comment | _                   => true
  _        | _                   => false
}

pub table can_use(kind: Kind, used: Kind) -> Bool {
  :license or :comment | _                              => false
  _                    | :file or :template or :license => true
  _                    | _                              => false
}
