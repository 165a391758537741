// Lists the codes that a search has to try.
//
// Reordering a code's outputs, rotating its schedule or running it backward in time changes none of
// its counts, so most codes that differ only in those ways are left out.
import ./code { Code, Rate, Window }
import ./graph { mirrored }

pub type Taps = given(List<u32>) | any_of(outputs: Int, window: Window)

// The codes with these taps, and any schedule that has `rate.message` columns and sends `rate.sent`
// bits. So 2/4 has more schedules than 1/2.
pub type Family { pub readonly taps: Taps, pub readonly rate: Rate, pub readonly outputs: Int }

// A schedule in one word, which has a column's bits side by side and the first column at the
// bottom.
pub type PackedSchedule = u64

pub table Mistake | message: Str {
  bad_rate        | "a rate is message bits over sent bits, as in 3/4, and is at most 1"
  too_few_outputs | "there are too few outputs to send that many bits"
  too_large       | "a search's schedules can have at most 64 places, which is outputs times columns"
}

pub fn Family.new(take taps: Taps, rate: Rate) -> Family {
  outputs = match taps {
    :given(patterns) => patterns.size
    :any_of(count, _) => count
  }

  if not (1 <= rate.message <= rate.sent) { fail Mistake.bad_rate }
  if outputs < fewest_outputs(rate) { fail Mistake.too_few_outputs }
  if outputs > 64 / rate.message { fail Mistake.too_large }
  Family { taps, rate, outputs }
}

// Reads a rate such as 3/4, and doesn't reduce it.
pub fn parse_rate(text: Str) -> Rate {
  (top, some(bottom)) = text.cut('/') else fail Mistake.bad_rate
  message = top.to_int() else fail Mistake.bad_rate
  sent = bottom.to_int() else fail Mistake.bad_rate
  if not (1 <= message <= sent) { fail Mistake.bad_rate }
  Rate { message, sent }
}

pub fn fewest_outputs(rate: Rate) -> Int { rate.sent.ceil_div(rate.message) }

// Codes that differ only in their last tap, which goes from its value in `taps` down to `lowest`.
pub data Run { taps: List<u32>, lowest: u32, schedule: PackedSchedule }

pub fn Family.each_run<E>(self, visit: fn(Run) fails E) {
  match @taps {
    :given(taps) =>
      @each_schedule(schedule => { visit(Run { taps, lowest: taps[taps.size - 1], schedule }) })
    :any_of(outputs, window) => each_start(outputs, window, taps => {
      @each_schedule(schedule => visit(Run { taps, lowest: 1, schedule }))
    })
  }
}

// Calls `visit` with the taps of each code in the run.
pub inline fn Family.each_member<E>(self, run: Run, visit: fn([u32]) fails E) {
  :any_of(_, window) = @taps else return visit(run.taps)
  var taps = copy run.taps
  last = taps.size - 1
  for tap in reverse run.lowest..=run.taps[last] {
    taps[last] = tap
    if is_listed(taps, window) { visit(taps) }
  }
}

// The taps have to use both ends of the window. Of a code and its mirror image, the one that has
// the greatest tap is listed. The first tap is the greatest.
inline fn is_listed(taps: [u32], window: Window) -> Bool {
  taps[0].bit_width() == window
    and taps.any(tap => tap & 1 == 1)
    and taps.all(tap => mirrored(tap, window) <= taps[0])
}

// Counts down through the lists of taps that never rise, giving those that start a run.
fn each_start<E>(outputs: Int, window: Window, visit: fn([u32]) fails E) {
  var taps = List.filled(outputs, u32((1 << window) - 1))
  while taps[0].bit_width() == window {
    visit(taps)
    lowered = taps[..outputs - 1].find_last_where(tap => tap > 1) else return
    tap = taps[lowered] - 1
    taps[lowered..].fill(tap)
  }
}

// Counts up through the words that have the right number of 1s.
fn Family.each_schedule<E>(self, visit: fn(PackedSchedule) fails E) {
  places = @outputs * @rate.message
  var schedule = low_ones(@rate.sent)
  last = schedule << (places - @rate.sent)
  loop {
    if @is_least_rotation(schedule) { visit(schedule) }
    if schedule == last { return }

    // Move the top 1 of the lowest block up a place, and the rest of that block to the bottom.
    skipped = schedule.trailing_zeros()
    carried = schedule + (u64(1) << skipped)
    schedule = carried | (((schedule ^ carried) >> 2) >> skipped)
  }
}

fn Family.is_least_rotation(self, schedule: PackedSchedule) -> Bool {
  places = @outputs * @rate.message
  for shift in @outputs..places by @outputs {
    rotated = (schedule >> shift) | ((schedule & low_ones(shift)) << (places - shift))
    if rotated < schedule { return false }
  }

  true
}

fn low_ones(count: Int) -> u64 {
  require 1 <= count <= 64

  u64.max_value() >> (64 - count)
}

pub inline fn Family.sends(self, schedule: PackedSchedule, output: Int, column: Int) -> Bool {
  (schedule >> (column * @outputs + output)) & 1 == 1
}

pub fn Family.code(self, taps: [u32], schedule: PackedSchedule) -> Code {
  rows = List.filled_by(@outputs, output => {
    List.filled_by(@rate.message, column => @sends(schedule, output, column))
  })

  Code(taps, rows) catch _ { panic("a family has only valid codes") }
}
