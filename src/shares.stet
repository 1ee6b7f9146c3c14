// What each side's workspace holds after a division, and which references it loses.
import json { Json }
import ./catalog { Catalog, Item }
import ./division { Division, Side }

// Whether no record refers to anything outside the catalog.
pub spec fn is_self_contained(items: Catalog) -> Bool {
  every _, item in items {
    (if item.parent is some(parent) { items.has(parent) })
      and (every asset in item.assets { items.has(asset) })
  }
}

// The records that end up on `side`, without their references to those that don't.
pub fn share_of(items: Catalog, divided: Division, side: Side) -> Catalog {
  claim every id: Int {
    result.has(id) == (items.has(id) and divided.is_on(id, side))
  }

  claim is_self_contained(result)

  // No other reference is lost, and none is made up.
  claim every id, item in result {
    every other: Int {
      item.assets.has(other) == (items[id].assets.has(other) and result.has(other))
        and (item.parent == some(other)) == (items[id].parent == some(other) and result.has(other))
    }
  }

  kept = Set.of(items.keys().filter(id => divided.is_on(id, side)))
  var share = Catalog()
  for id in kept {
    invariant every done, item in share { kept.has(done) and is_trimmed(item, items[done], kept) }

    share[id] = trimmed(items[id], kept)
  }

  share
}

spec fn is_trimmed(after: Item, before: Item, kept: Set<Int>) -> Bool {
  every other: Int {
    after.assets.has(other) == (before.assets.has(other) and kept.has(other))
      and (after.parent == some(other)) == (before.parent == some(other) and kept.has(other))
  }
}

fn trimmed(item: Item, kept: Set<Int>) -> Item {
  claim is_trimmed(result, item, kept)

  Item {
    ..item,
    parent: if item.parent is some(id) and kept.has(id) { id } else { none },
    assets: item.assets.filter(id => kept.has(id)),
  }
}

pub type Relation = parent | asset

// On `side`, `record` no longer refers to `target`.
pub data Cut { side: Side, record: Int, relation: Relation, target: Int }
pub Cut is Json

pub spec fn refers(items: Catalog, record: Int, relation: Relation, target: Int) -> Bool {
  items.get(record) is some(item) and match relation {
    :parent => item.parent == some(target)
    :asset => item.assets.has(target)
  }
}

// Whether `share` has the cut's record, but not the target that it referred to.
pub spec fn is_cut_off(cut: Cut, items: Catalog, share: Catalog) -> Bool {
  share.has(cut.record)
    and not share.has(cut.target)
    and refers(items, cut.record, cut.relation, cut.target)
}

// The references that `share` has lost, of those in `items`.
pub fn cuts(items: Catalog, share: Catalog, side: Side) -> List<Cut> {
  claim every cut in result { cut.side == side and is_cut_off(cut, items, share) }
  claim every cut: Cut {
    if cut.side == side and is_cut_off(cut, items, share) { result.has(cut) }
  }

  var found = List<Cut>()
  for record, _ in share {
    invariant every cut: Cut {
      if cut.side == side and is_cut_off(cut, items, share) and not _rest.has(cut.record) {
        found.has(cut)
      }
    }

    before = items[record]
    if before.parent is some(target) and not share.has(target) {
      found.push(Cut { side, record, relation: :parent, target })
    }

    for at, target in before.assets {
      invariant every cut in found { cut.side == side and is_cut_off(cut, items, share) }
      invariant every done in before.assets[..at] {
        share.has(done) or found.has(Cut { side, record, relation: :asset, target: done })
      }

      if not share.has(target) { found.push(Cut { side, record, relation: :asset, target }) }
    }
  }

  found
}
