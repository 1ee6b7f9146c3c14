// A workspace's records, as a split sees them: what each is, and what it refers to.
import ./kinds { Kind }

pub data Item {
  kind: Kind,
  name: Text? = none,
  version: Int = 1,
  parent: Int? = none,
  assets: List<Int> = [],
  is_copyable: Bool? = none,
}

// Each record, by its id.
pub type Catalog = Map<Int, Item>

// Whether it's a license that can't be copied.
pub fn Item.is_exclusive(self) -> Bool { @kind == :license and @is_copyable != some(true) }
