// The paths that have the same weight, grouped by the node that they've reached.
import ./graph { Node }

// A count has outgrown an Int.
pub data TooManyPaths {}

pub inline fn plus(a: Int, b: Int) -> Int { a.checked_add(b) else fail TooManyPaths {} }
pub inline fn times(a: Int, b: Int) -> Int { a.checked_mul(b) else fail TooManyPaths {} }

// Where a bundle is kept: the weight of its layer, and its index there.
pub data Link { weight: u32, index: u32 }

// Paths that end at one node. `dropped_ones` adds up the message 1s that have left their windows,
// and `parent` is where the first of them came from.
pub data Bundle { node: Node, paths: Int, dropped_ones: Int, parent: Link }

const first_slot_count = 64

pub type Layer {
  pub readonly bundles: List<Bundle> = [],

  // A hash table with open addressing, which is at most half full. A slot is 0 if it's empty, and
  // otherwise 1 more than the index of a node's latest bundle.
  slots: List<u32> = [],
}

pub fn Layer.new() -> Layer { Layer {} }

// Adds the paths to their node's bundle. The first `extended` bundles have already been extended,
// so paths that arrive after theirs get a new bundle, to be extended in its turn.
pub inline fn Layer.add(edit self, bundle: Bundle, extended: Int) {
  if 2 * @bundles.size >= @slots.size { @grow() }
  slot = @slot_for(bundle.node)
  index = Int(@slots[slot]) - 1
  if index >= extended {
    edit existing = @bundles[index]
    existing.paths = plus(existing.paths, bundle.paths)
    existing.dropped_ones = plus(existing.dropped_ones, bundle.dropped_ones)
  } else {
    @bundles.push(bundle)
    @slots[slot] = u32.of(@bundles.size) else fail TooManyPaths {}
  }
}

// Returns the index of the node's latest bundle.
pub inline fn Layer.find(self, node: Node) -> Int? {
  if @slots.is_empty() { return none }
  found = @slots[@slot_for(node)]
  if found == 0 { none } else { Int(found) - 1 }
}

// Returns the slot that has the node, or else the empty one where it belongs.
inline fn Layer.slot_for(self, node: Node) -> Int {
  mask = @slots.size - 1
  var slot = Int((node *% 0x9e37_79b9_7f4a_7c15) >> mask.leading_zeros())
  while @slots[slot] != 0 and @bundles[@slots[slot] - 1].node != node { slot = (slot + 1) & mask }
  slot
}

fn Layer.grow(edit self) {
  @slots = List.filled(max(first_slot_count, 2 * @slots.size), u32(0))
  for index in 0..@bundles.size {
    slot = @slot_for(@bundles[index].node)
    @slots[slot] = u32(index + 1)
  }
}
