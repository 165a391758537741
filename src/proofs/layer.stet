// The hash table always leads to a node's latest bundle.
part of layer

spec fn is_power_of_two(size: Int) -> Bool { 2 <= size <= 1 << 56 and size & (size - 1) == 0 }

// The node that a slot leads to, or none if it's empty.
spec fn node_at(slots: [u32], bundles: [Bundle], slot: Int) -> Node? {
  if 0 <= slot < slots.size and 1 <= slots[slot] <= bundles.size {
    bundles[slots[slot] - 1].node
  } else {
    none
  }
}

// Tests that other nodes have every slot from this node's home up to `end`, which may wrap around.
spec fn is_taken_up_to(slots: [u32], bundles: [Bundle], node: Node, end: Int) -> Bool {
  if not is_power_of_two(slots.size) { return false }
  home = home_slot(node, slots.size - 1)
  every slot in 0..slots.size {
    is_passed = if home <= end { home <= slot < end } else { slot >= home or slot < end }
    if is_passed {
      node_at(slots, bundles, slot) is some(other) and other != node
    }
  }
}

spec fn is_slot_for(slots: [u32], bundles: [Bundle], node: Node, slot: Int) -> Bool {
  0 <= slot < slots.size
    and is_taken_up_to(slots, bundles, node, slot)
    and (slots[slot] == 0 or node_at(slots, bundles, slot) == node)
}

// Tests that the slots lead to the first `filed` bundles, or to later ones for the same nodes.
spec fn is_table_of(slots: [u32], bundles: [Bundle], filed: Int) -> Bool {
  is_power_of_two(slots.size)
    and 0 <= filed <= bundles.size
    and (every slot in 0..slots.size { slots[slot] <= filed })
    and (every slot in 0..slots.size {
      if node_at(slots, bundles, slot) is some(node) { is_taken_up_to(slots, bundles, node, slot) }
    })
    and every index in 0..filed { is_filed(slots, bundles, index) }
}

spec fn is_filed(slots: [u32], bundles: [Bundle], index: Int) -> Bool {
  0 <= index < bundles.size and any slot in 0..slots.size {
    slots[slot] > index and node_at(slots, bundles, slot) == bundles[index].node
  }
}

proof fn slot_has_latest(slots: [u32], bundles: [Bundle], node: Node, slot: Int) {
  require is_table_of(slots, bundles, bundles.size), is_slot_for(slots, bundles, node, slot)
  claim (latest(bundles, node) else -1) == Int(slots[slot]) - 1
}

proof fn same_nodes_keep_table(slots: [u32], before: [Bundle], after: [Bundle]) {
  require is_table_of(slots, before, before.size), before.size <= after.size
  require every index in 0..before.size { after[index].node == before[index].node }
  claim is_table_of(slots, after, before.size)
  claim every slot in 0..slots.size { node_at(slots, after, slot) == node_at(slots, before, slot) }
}

proof fn filing_keeps_table(slots: [u32], bundles: [Bundle], index: Int, slot: Int, after: [u32]) {
  require is_table_of(slots, bundles, index), index < bundles.size
  require is_slot_for(slots, bundles, bundles[index].node, slot)
  require after.size == slots.size, after[slot] == index + 1
  require every other in 0..slots.size { other == slot or after[other] == slots[other] }
  claim is_table_of(after, bundles, index + 1)

  prove every other in 0..slots.size {
    other == slot or node_at(after, bundles, other) == node_at(slots, bundles, other)
  }

  // So a search for any node still gets as far as its slot.
  prove every other in 0..slots.size {
    if node_at(after, bundles, other) is some(node) {
      is_taken_up_to(slots, bundles, node, other) and is_taken_up_to(after, bundles, node, other)
    }
  }
}
