import ./code { Code, bits_text }

// Returns one message for each bundle that has come back with this weight, and its number of paths.
fn finished(notation: Str, weight: Int) -> List<(Text, Int)> {
  var walk = Walk(Graph(Code.parse(notation))), found = List<(Text, Int)>()
  for _ in 0..weight { walk.advance() }
  walk.advance()
  for index, bundle in walk.layers[weight].bundles {
    if state_of(bundle.node) != 0 { continue }
    trail = walk.trail(Link { weight: u32(weight), index: u32(index) })
    found.push((bits_text(walk.graph.delayed(trail.bits, trail.start_column)), bundle.paths))
  }

  found
}

test "the textbook code's detours double with each weight" {
  expect finished("7,5", 4).is_empty()
  expect finished("7,5", 5) == [("100", 1)]
  expect finished("7,5", 9).sum(each => each.1) == 16
}

test "a detour can start at any column" {
  expect finished("1,1/11,10", 2) == [("1", 1)]
  expect finished("1,1/11,10", 1) == [("01", 1)]
}
