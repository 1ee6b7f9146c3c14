// Client 1 leaves. Client 2 stays, and uses a file of client 1's, which uses a license.
fn borrowed_file() -> Catalog {
  Map.of_pairs([
    (1, Item { kind: :client }),
    (2, Item { kind: :client, assets: [3] }),
    (3, Item { kind: :file, parent: 1, assets: [4] }),
    (4, Item { kind: :license, is_copyable: false }),
  ])
}

test "a side loses only its references to what the other side alone gets" {
  items = borrowed_file()
  divided = division.divide(items, [1], Map.of_pairs([(4, Side.collective)]), Map())

  collective = share_of(items, divided, :collective)
  expect collective.keys() == [2, 3, 4]
  expect collective[3] == Item { kind: :file, assets: [4] }
  expect cuts(items, collective, :collective)
    == [Cut { side: :collective, record: 3, relation: :parent, target: 1 }]

  studio = share_of(items, divided, :studio)
  expect studio.keys() == [1, 3]
  expect studio[3] == Item { kind: :file, parent: 1 }
  expect cuts(items, studio, :studio)
    == [Cut { side: :studio, record: 3, relation: :asset, target: 4 }]
}
