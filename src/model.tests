// A slow, plain model of the spec, and codes to try it on. It reads a code's fields, and calls none
// of the code that it checks.
import random
import ./code { Code }

// The message bits that the encoder remembers, newest first, and the column that it uses next.
data Place { remembered: List<Bool>, column: Int }

fn at_rest(code: Code, column: Int) -> Place {
  Place { remembered: List.filled(code.window - 1, false), column }
}

// Returns where a message bit leads, and how many 1s are sent on the way.
fn step(code: Code, from: Place, bit: Bool) -> (Place, Int) {
  var window: List<Bool> = [bit], weight = 0
  window.extend(from.remembered)
  for output, tap in code.taps {
    var ones = 0
    for age, digit in tap.to_radix(2, code.window).bytes {
      if digit == '1' and window[age] { ones += 1 }
    }

    if code.schedule[output][from.column] { weight += ones % 2 }
  }

  _ = window.pop()
  (Place { remembered: window, column: (from.column + 1) % code.schedule[0].size }, weight)
}

// Returns the places that `start` leads to by steps that weigh at most `max_weight` each.
fn reachable(code: Code, start: Place, max_weight: Int) -> Set<Place> {
  var seen = Set.of([start]), waiting: List<Place> = [start]
  while waiting.pop() is some(place) {
    for bit in [false, true] {
      (next, weight) = step(code, place, bit)
      if weight <= max_weight and not seen.has(next) {
        seen.add(next)
        waiting.push(next)
      }
    }
  }

  seen
}

// Tests for a loop that takes in a 1 and sends none.
pub fn is_catastrophic(code: Code) -> Bool {
  reachable(code, at_rest(code, 0), code.taps.size).any(place => {
    (next, weight) = step(code, place, true)
    weight == 0 and reachable(code, next, 0).has(place)
  })
}

// Returns the number of detours of each weight up to `max_weight`, and the 1s in their messages. It
// extends all paths by one message bit at a time, so the code mustn't be catastrophic.
pub fn detours_by_weight(code: Code, max_weight: Int) -> List<(Int, Int)> {
  var totals = List.filled(max_weight + 1, (0, 0)), open = Map<(Place, Int), (Int, Int)>()
  for column in 0..code.schedule[0].size { open[(at_rest(code, column), 0)] = (1, 0) }
  var bits: List<Bool> = [true]
  while open.size > 0 {
    var longer = Map<(Place, Int), (Int, Int)>()
    for (place, weight), (paths, ones) in open {
      for bit in bits {
        (next, added) = step(code, place, bit)
        if weight + added > max_weight { continue }
        edit total = if next.remembered.has(true) {
          longer.get_or_insert((next, weight + added), (0, 0))
        } else {
          totals[weight + added]
        }

        total = (total.0 + paths, total.1 + ones + if bit { paths } else { 0 })
      }
    }

    open = longer
    bits = [false, true]
  }

  totals
}

// Returns the distance of a code that isn't catastrophic, and its number of closest paths.
pub fn closest(code: Code) -> (Int, Int) {
  totals = detours_by_weight(code, code.taps.size * code.window)
  distance = totals.find_where(total => total.0 > 0) else panic("a lone 1 is a detour")
  (distance, totals[distance].0)
}

// Returns the bound on the bit error rate, at an Eb/N0 in hundredths of a dB.
pub fn bound(code: Code, level: Int) -> F64 {
  var distance = 1
  while detours_by_weight(code, distance)[distance].0 == 0 { distance += 1 }
  sent = code.schedule.sum(row => row.count(is_sent => is_sent))
  y = F64(code.schedule[0].size) / F64(sent) * 10.0.pow(F64(level) / 100.0 / 10.0)
  dy = F64(distance) * y
  gaussian_tail((2.0 * dy).sqrt()) * dy.exp() * errors_per_bit(code, y)
}

fn gaussian_tail(x: F64) -> F64 { (x / 2.0.sqrt()).erfc() / 2.0 }

// Returns the endless sum of errors(w) × e^(-wy), per message bit. It removes the places one at a
// time, and joins each path into one to each path out of it.
pub fn errors_per_bit(code: Code, y: F64) -> F64 {
  places = reachable(code, at_rest(code, 0), code.taps.size)
    .keys()
    .filter(place => place.remembered.has(true))
  rest = places.size
  var between = List.filled(rest + 1, List.filled(rest + 1, Worth {}))
  columns = List.filled_by(code.schedule[0].size, column => at_rest(code, column))
  for index, place in places + columns {
    for bit in [false, true] {
      if index >= rest and not bit { continue }
      (next, weight) = step(code, place, bit)
      paths = (-F64(weight) * y).exp()
      between[min(index, rest)][places.find(next) else rest].add(Worth {
        paths,
        errors: if bit { paths } else { 0.0 },
      })
    }
  }

  for gone in 0..rest {
    once = between[gone][gone]
    if once.paths >= 1.0 { return F64.infinity() }
    loops = Worth {
      paths: 1.0 / (1.0 - once.paths),
      errors: once.errors / (1.0 - once.paths).powi(2),
    }

    for from in gone + 1..=rest {
      into = between[from][gone].then(loops)
      for to in gone + 1..=rest { between[from][to].add(into.then(between[gone][to])) }
    }
  }

  between[rest][rest].errors / F64(columns.size)
}

// The total of e^(-wy) over a set of paths, counting each once, and once for each 1 in its message.
data Worth { paths: F64 = 0.0, errors: F64 = 0.0 }

fn Worth.add(edit self, other: Worth) {
  @paths += other.paths
  @errors += other.errors
}

fn Worth.then(self, next: Worth) -> Worth {
  Worth { paths: @paths * next.paths, errors: @errors * next.paths + @paths * next.errors }
}

// Returns a code with up to three outputs and four columns, which omits about a third of its bits.
pub fn random_code(edit rng: random.Rng, longest_window: Int) -> Code {
  window = 1 + rng.below(longest_window)
  period = 1 + rng.below(4)
  taps = List.filled_by(1 + rng.below(3), _ => u32(1 + rng.below((1 << window) - 1)))
  var schedule = taps.map(_ => List.filled_by(period, _ => rng.below(3) > 0))
  schedule[0][rng.below(period)] = true
  Code(taps, schedule) catch e { panic("{e.message}") }
}

// Returns a code with just this window, two or three outputs and up to 16 columns. Its rate is near
// 1, where a schedule is likeliest to make it catastrophic.
pub fn random_thin_code(edit rng: random.Rng, window: Int) -> Code {
  period = 1 + rng.below(16)
  var taps = List.filled_by(2 + rng.below(2), _ => u32(1 + rng.below((1 << window) - 1)))
  taps[0] |= 1
  taps[1] |= u32(1 << (window - 1))
  var places = List.filled_by(taps.size * period, place => place)
  rng.shuffle(edit places)
  sent = places.first_items(period + rng.below(4))
  schedule = List.filled_by(taps.size, row => {
    List.filled_by(period, column => sent.has(row * period + column))
  })

  Code(taps, schedule) catch e { panic("{e.message}") }
}

// Returns the code with time running backward, in both its taps and its schedule.
pub fn mirrored(code: Code) -> Code {
  taps = code.taps.map(tap => tap.reverse_bits() >> (32 - code.window))
  Code(taps, code.schedule.map(row => row.reversed())) catch e { panic("{e.message}") }
}

// Returns the code with its schedule turned, so that it starts at this column.
pub fn turned(code: Code, column: Int) -> Code {
  schedule = code.schedule.map(row => row[column..] + row[..column])
  Code(code.taps, schedule) catch e { panic("{e.message}") }
}
