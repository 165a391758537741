fn bundle(node: Node, paths: Int) -> Bundle {
  Bundle { node, paths, dropped_ones: 2, parent: Address { weight: 0, index: 0 } }
}

test "paths to the same node share a bundle, however much the table grows" {
  var layer = Layer()
  expect layer.find(0) is none
  for paths in 1..=2 {
    for node in 0..1000 { layer.add(bundle(u64(node), paths), 0) }
  }

  for node in 0..1000 {
    expect layer.find(u64(node)) == node
    expect layer.bundles[node] == Bundle { ..bundle(u64(node), 3), dropped_ones: 4 }
  }

  expect layer.find(1000) is none
}

test "paths that arrive after their bundle was extended get a new one" {
  var layer = Layer()
  layer.add(bundle(7, 1), 0)
  layer.add(bundle(7, 10), 1)
  layer.add(bundle(7, 100), 1)
  expect layer.bundles.map(each => each.paths) == [1, 110]
}

test "a count that's too large fails, and doesn't wrap" {
  var layer = Layer()
  layer.add(bundle(7, Int.max_value()), 0)
  expect layer.add(bundle(7, 1), 0) fails TooManyPaths {}
}
