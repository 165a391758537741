// Rules out most of a search's codes without walking their graphs.
//
// One message that sends too few 1s is enough to show that a code can't win, and neighboring codes
// tend to be weak on the same messages. So the screen keeps those that have recently done it, and
// tries them first. It encodes a whole message at once, as a carry-less product with each tap.
import ./code { Window }
import ./detours { Count }
import ./family { Family, PackedSchedule }

// A message whose last 1 is bit 0, and the column at which that 1 leaves the window. So time runs
// from the top bit down, as it does in a product.
data Probe { message: u64, last_column: Int }

// Trying more would cost about as much as the walk that they're meant to save.
const max_probes = 256

pub type Screen {
  family: Family,

  // The most recently useful is first. None is repeated, so that none is counted twice.
  probes: List<Probe>,

  // masks[last_column * outputs + output] has the bits of a product that are sent.
  masks: List<u64>,
}

pub fn Screen.new(take family: Family) -> Screen {
  masks = List.filled(family.rate.message * family.outputs, u64(0))
  Screen { family, probes: [], masks }
}

pub fn Screen.use_schedule(edit self, schedule: PackedSchedule) {
  period = @family.rate.message
  for output in 0..@family.outputs {
    // Shift in 64 columns to fill the word, and then each column once more.
    var mask: u64 = 0, column = 0
    for _ in 0..64 + period {
      mask = (mask <<% 1) | u64(Int(@family.sends(schedule, output, column)))
      @masks[column * @family.outputs + output] = mask
      column = if column + 1 == period { 0 } else { column + 1 }
    }
  }
}

// Returns true only if the code with these taps has a message that's lighter than the champion's
// closest paths, or has more messages of that weight than the champion does.
pub inline fn Screen.rules_out(edit self, taps: [u32], to_match: Count) -> Bool {
  var ties = 0
  for index in 0..@probes.size {
    weight = @weight(@probes[index], taps)
    if weight > to_match.weight { continue }

    // If the code has nothing lighter, each of these is one detour, and no two are the same.
    ties += 1
    if weight < to_match.weight or ties > to_match.paths {
      @move_to_front(index)
      return true
    }
  }

  false
}

// Keeps a message, unless its product wouldn't fit in a word. The message has to start at the
// schedule's first column, and end with just the zeros that clear the window.
pub fn Screen.learn(edit self, message: [Bool], window: Window) {
  first = message.find(true) else panic("a detour starts with a 1")
  if message.size - first > 64 { return }
  var packed: u64 = 0
  for bit in message[first..message.size - (window - 1)] { packed = (packed << 1) | u64(Int(bit)) }
  probe = Probe { message: packed, last_column: (message.size - 1) % @family.rate.message }
  if @probes.has(probe) { return }
  @probes.truncate(max_probes - 1)
  @probes.insert(0, probe)
}

inline fn Screen.weight(self, probe: Probe, taps: [u32]) -> Int {
  var weight = 0
  for output, tap in taps {
    sent = carryless_product(probe.message, tap) & @masks[probe.last_column * taps.size + output]
    weight += sent.count_ones()
  }

  weight
}

inline fn Screen.move_to_front(edit self, index: Int) {
  for at in reverse 0..index { @probes.swap(at, at + 1) }
}

inline fn carryless_product(message: u64, tap: u32) -> u64 {
  var product: u64 = 0, rest = message
  while rest != 0 {
    product ^= u64(tap) << rest.trailing_zeros()
    rest &= rest - 1
  }

  product
}
