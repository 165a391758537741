import random
import ./code { Code, bits_text }
import ./model

// Returns one message for each bundle that has come back with this weight, and its number of paths.
fn finished(notation: Str, weight: Int) -> List<(Text, Int)> {
  var walk = Walk(Graph(Code.parse(notation))), found = List<(Text, Int)>()
  for _ in 0..weight { _ = walk.advance() }
  _ = walk.advance()
  for index, bundle in walk.layers[weight].bundles {
    if state_of(bundle.node) != 0 { continue }
    trail = walk.trail(Address { weight: u32(weight), index: u32(index) })
    found.push((bits_text(walk.graph.delayed(trail.bits, trail.start_column)), bundle.paths))
  }

  found
}

test "the textbook code's detours double with each weight" {
  expect finished("7,5", 4).is_empty()
  expect finished("7,5", 5) == [("100", 1)]
  expect finished("7,5", 9).sum(each => each.1) == 16
}

test "a detour can start at any column" {
  expect finished("1,1/11,10", 2) == [("1", 1)]
  expect finished("1,1/11,10", 1) == [("01", 1)]
}

// The limit has to stop even the endless silent loop of a catastrophic code.
test "a walk knows its size, and stops within one step of its limit" (seed: u32) {
  var rng = random.new(seed)
  var walk = Walk(Graph(model.random_thin_code(edit rng, 1 + rng.below(32))))
  max_size = walk.size + rng.below(200)
  for _ in 0..8 {
    has_advanced = walk.advance(max_size)
    expect walk.size == walk.layers.sum(layer => layer.bundles.size) <= max_size + 2
    if not has_advanced { break }
  }
}

test "a walk that stops short can carry on or be rewound, and ends up the same" (seed: u32) {
  var rng = random.new(seed)
  code = model.random_code(edit rng, 5)
  if model.is_catastrophic(code) { return }
  var plain = Walk(Graph(code)), halting = Walk(Graph(code))
  for _ in 0..5 {
    if not halting.advance(halting.size + rng.below(8)) {
      if rng.below(2) == 0 {
        halting.rewind()
        expect halting.layers == plain.layers
      }

      while not halting.advance(halting.size + rng.below(8)) {}
    }

    _ = plain.advance()
    expect halting == plain
  }
}
