// The paths that have the same weight, grouped by the node that they've reached.
part proofs/layer

import ./graph { Node }

// A count has outgrown an Int.
pub data TooManyPaths {}

pub inline fn plus(a: Int, b: Int) -> Int { a.checked_add(b) else fail TooManyPaths {} }
pub inline fn times(a: Int, b: Int) -> Int { a.checked_mul(b) else fail TooManyPaths {} }

// Where a bundle is kept: the weight of its layer, and its index there.
pub data Address { weight: u32, index: u32 }

// Paths that end at one node. `dropped_ones` adds up the message 1s that have left their windows,
// and `parent` is where the first of them came from.
pub data Bundle { node: Node, paths: Int, dropped_ones: Int, parent: Address }

const first_slot_count = 64

pub type Layer {
  pub readonly bundles: List<Bundle> = [],

  // A hash table with open addressing, which is at most half full. A slot is 0 if it's empty, and
  // otherwise 1 more than the index of a node's latest bundle.
  slots: List<u32> = [],
}
  claim if @slots.is_empty() {
    @bundles.is_empty()
  } else {
    is_table_of(@slots, @bundles, @bundles.size)
  }

pub fn Layer.new() -> Layer { Layer {} }

// The index of the node's latest bundle.
pub spec fn latest(bundles: [Bundle], node: Node) -> Int? {
  bundles.find_last_where(each => each.node == node)
}

// Tests that `after` is `before` with the bundle added, as `Layer.add` describes.
pub spec fn is_added(before: [Bundle], bundle: Bundle, extended: Int, after: [Bundle]) -> Bool {
  index = latest(before, bundle.node) else -1
  if index < max(extended, 0) { return after == before + [bundle] }
  after.size == before.size
    and after == before.with_item_at(index, after[index])
    and after[index].node == bundle.node
    and after[index].paths == before[index].paths + bundle.paths
    and after[index].dropped_ones == before[index].dropped_ones + bundle.dropped_ones
}

// Adds the paths to their node's bundle. The first `extended` bundles have already been extended,
// so paths that arrive after theirs get a new bundle, to be extended in its turn.
pub inline fn Layer.add(edit self, bundle: Bundle, extended: Int) {
  claim if succeeds { is_added(old @bundles, bundle, extended, @bundles) }

  if 2 * @bundles.size >= @slots.size { @grow() }
  spec slots = @slots
  slot = slot_for(@slots, @bundles, bundle.node)
  proof slot_has_latest(@slots, @bundles, bundle.node, slot)
  index = Int(@slots[slot]) - 1
  if index >= extended {
    edit existing = @bundles[index]
    paths = plus(existing.paths, bundle.paths)
    existing.dropped_ones = plus(existing.dropped_ones, bundle.dropped_ones)
    existing.paths = paths
    proof same_nodes_keep_table(@slots, old @bundles, @bundles)
  } else {
    @slots[slot] = u32.of(@bundles.size + 1) else fail TooManyPaths {}
    @bundles.push(bundle)
    proof {
      same_nodes_keep_table(slots, old @bundles, @bundles)
      filing_keeps_table(slots, @bundles, @bundles.size - 1, slot, @slots)
    }
  }
}

// Returns the index of the node's latest bundle.
pub inline fn Layer.find(self, node: Node) -> Int? {
  claim result == latest(@bundles, node)

  if @slots.is_empty() { return none }
  slot = slot_for(@slots, @bundles, node)
  proof slot_has_latest(@slots, @bundles, node, slot)
  found = @slots[slot]
  if found == 0 { none } else { Int(found) - 1 }
}

// Returns the slot that has the node, or else the empty one where it belongs.
inline fn slot_for(slots: [u32], bundles: [Bundle], node: Node) -> Int {
  proved require is_power_of_two(slots.size)
  claim is_slot_for(slots, bundles, node, result)

  mask = slots.size - 1
  var slot = home_slot(node, mask)
  while slots[slot] != 0 and bundles[slots[slot] - 1].node != node {
    // Other nodes have every slot so far, so this one can't be among them.
    invariant 0 <= slot < slots.size and is_taken_up_to(slots, bundles, node, slot)

    prove (slot + 1) & mask == if slot == mask { 0 } else { slot + 1 }
    slot = (slot + 1) & mask
  }

  slot
}

inline fn home_slot(node: Node, mask: Int) -> Int {
  require mask > 0
  claim never panics

  Int((node *% 0x9e37_79b9_7f4a_7c15) >> mask.leading_zeros())
}

fn Layer.grow(edit self) {
  claim @bundles == old @bundles and not @slots.is_empty()

  @slots = List.filled(max(first_slot_count, 2 * @slots.size), u32(0))
  prove is_power_of_two(@slots.size)
  for index in 0..@bundles.size {
    invariant is_table_of(@slots, @bundles, index)

    slot = slot_for(@slots, @bundles, @bundles[index].node)
    @slots[slot] = u32(index + 1)
  }
}
