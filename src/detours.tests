import random
import ./model

// A small room makes small codes costly.
test "giving up keeps to the room, and changes no count before it" (seed: u32) {
  var rng = random.new(seed)
  code = model.random_code(edit rng, 6)
  if model.is_catastrophic(code) { return }
  expected = model.detours_by_weight(code, 8)
  room = rng.below(200)
  var detours = Detours(Graph(code), room)
  start_size = detours.forward.size + detours.backward.size
  for weight in 1..=8 {
    found = detours.next_count_unless_costly()
    size = detours.forward.size + detours.backward.size
    expect size <= max(room + 2, start_size)
    count = found else {
      expect size > room
      return
    }

    expect (count.weight, (count.paths, count.wrong_bits)) == (weight, expected[weight])
  }
}
