// A workspace's records, as a split sees them: what each is, and what it refers to.
import sql { Row }
import ./kinds { Kind }

pub data Item is Row {
  kind: Kind,
  name: Text? = none,
  version: Int = 1,
  parent: Int? = none,
  assets: List<Int> = [],
  is_copyable: Bool? = none,
}

// Each record, by its id.
pub type Catalog = Map<Int, Item>

// Whether it's a license that can't be copied.
pub fn Item.is_exclusive(self) -> Bool { @kind == :license and @is_copyable != some(true) }

// Whether each reference is to a record that's there, and of a kind that's allowed.
pub fn is_well_formed(items: Catalog) -> Bool {
  every _, item in items {
    has_valid_parent(items, item) and has_valid_assets(items, item)
  }
}

fn has_valid_parent(items: Catalog, item: Item) -> Bool {
  id = item.parent else return true
  items.get(id) is some(parent) and kinds.can_be_in(item.kind, parent.kind)
}

fn has_valid_assets(items: Catalog, item: Item) -> Bool {
  item.assets.all(id => items.get(id) is some(used) and kinds.can_use(item.kind, used.kind))
}

pub fn is_client(items: Catalog, id: Int) -> Bool { items.get(id)?.kind == some(:client) }
