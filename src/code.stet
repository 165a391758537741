// A convolutional code, its notation, and its encoder.
//
// The encoder is the definition that the rest of the program is checked against, so it works a bit
// at a time and shares nothing with the packed state graph.

pub const max_window = 32

// The number of message bits that an encoder looks at, including the newest.
pub type Window = Int where 1 <= it <= max_window

// The output bits to send, with a row for each tap pattern and a column for each message bit. The
// columns repeat.
pub type Schedule = List<List<Bool>>

pub type Code {
  // Each pattern picks the bits of the window whose parity is one output. The window's top bit is
  // the newest.
  pub readonly taps: List<u32>,
  pub readonly schedule: Schedule,
  pub readonly window: Window,
} where schedule.size >= 1 and schedule[0].size >= 1
  claim @schedule.size == @taps.size
  claim every row in @schedule { row.size == @schedule[0].size }
  claim every tap in @taps { u64(tap) >> @window == 0 }

// A code sends `sent` bits for every `message` bits.
pub data Rate { message: Int, sent: Int }

pub Rate is Shown {
  fn text(self) -> Text { "{@message}/{@sent}" }
}

pub table Mistake | message: Str {
  not_octal       | "taps are octal numbers with commas between them, as in 171,133"
  too_long        | "a tap pattern can have at most 32 bits"
  no_taps         | "a tap pattern of 0 taps nothing"
  not_binary      | "a schedule is rows of 0s and 1s with commas between them, as in 110,101"
  wrong_row_count | "a schedule needs one row for each tap pattern"
  uneven_rows     | "a schedule's rows must all be the same length"
  sends_nothing   | "the schedule omits every bit"
}

pub fn Code.new(taps: [u32], take schedule: Schedule) -> Code {
  if taps.is_empty() or taps.has(0) { fail Mistake.no_taps }
  if schedule.size != taps.size { fail Mistake.wrong_row_count }
  if schedule.any(row => row.size != schedule[0].size) { fail Mistake.uneven_rows }
  if not schedule.any(row => row.has(true)) { fail Mistake.sends_nothing }

  // Some tables pad their patterns on the right, as in 554,744 for 133,171. A decoder needn't
  // remember bits that nothing taps, so they aren't part of the window.
  var tapped: u32 = 0
  for done, tap in taps {
    invariant every earlier in taps[..done] { earlier & tapped == earlier }

    tapped |= tap
  }

  padding = tapped.trailing_zeros()
  Code { taps: taps.map(tap => tap >> padding), schedule, window: tapped.bit_width() - padding }
}

// Reads TAPS or TAPS/SCHEDULE, as in 171,133/110,101.
pub fn Code.parse(text: Str) -> Code {
  (tap_text, schedule_text) = text.cut('/')
  taps = parse_taps(tap_text)
  some(rows) = schedule_text else return Code(taps, taps.map(_ => [true]))
  Code(taps, rows.split(',').map(row => parse_bits(row) else fail Mistake.not_binary))
}

// The patterns only have to fit once their padding is gone. A table that pads them to whole octal
// digits writes a window of 31 or 32 bits in 33.
fn parse_taps(text: Str) -> List<u32> {
  padded = text.split(',').map(digits => parse_tap(digits))
  padding = padded.map(tap => tap.trailing_zeros()).min() else panic("a split has a part")
  padded.map(tap => u32.of(tap >> padding) else fail Mistake.too_long)
}

fn parse_tap(digits: Str) -> Int {
  if digits.is_empty() or not digits.bytes.all(c => c is '0'..='7') { fail Mistake.not_octal }
  number = digits.parse_digits(8) else fail Mistake.too_long
  if number == 0 { fail Mistake.no_taps }
  number
}

// Writes the code as `parse` reads it.
pub fn Code.notation(self) -> Text {
  taps = taps_text(@taps)
  if @schedule.all(row => row == [true]) { return taps }
  "{taps}/{@schedule.map(row => bits_text(row)).join(",")}"
}

pub fn taps_text(taps: [u32]) -> Text { taps.map(tap => tap.to_radix(8)).join(",") }

// The number of message bits after which the schedule repeats.
pub fn Code.period(self) -> Int { @schedule[0].size }

// Returns the same code, with its schedule halved for as long as that's one schedule written twice.
pub fn Code.undoubled(self) -> Code {
  decreases @period()

  half = @period() / 2
  if @schedule.any(row => row[..half] != row[half..]) { return self }
  Code {
    taps: copy @taps,
    schedule: @schedule.map(row => copy row[..half]),
    window: @window,
  }.undoubled()
}

pub proof fn doubling_is_undone(once: Code, twice: Code) {
  require twice.taps == once.taps and twice.window == once.window
  require every output, row in once.schedule { twice.schedule[output] == row + row }
  claim twice.undoubled() == once.undoubled()
}

// Returns the rate in lowest terms.
pub fn Code.rate(self) -> Rate {
  claim result.message >= 1
  claim result.sent * @period()
    == result.message * @schedule.sum(row => row.count(is_sent => is_sent))
  claim every factor: Int {
    factor <= 1 or result.message % factor != 0 or result.sent % factor != 0
  }

  sent = @schedule.sum(row => row.count(is_sent => is_sent))
  common = sent.gcd(@period())
  prove every factor: Int {
    factor <= 1 or (@period() / common) % factor != 0 or (sent / common) % factor != 0
  } by {
    gcd_leaves_no_factor(sent, @period(), factor)
  }

  Rate { message: @period() / common, sent: sent / common }
}

proof fn gcd_leaves_no_factor(a: Int, b: Int, factor: Int) {
  require 0 <= a <= Int.max_value(), 1 <= b <= Int.max_value()
  claim factor <= 1 or (b / a.gcd(b)) % factor != 0 or (a / a.gcd(b)) % factor != 0

  common = a.gcd(b)
  if factor > 1 and (b / common) % factor == 0 and (a / common) % factor == 0 {
    larger = common * factor
    prove a % larger == 0 and b % larger == 0
  }
}

// The number of states that a Viterbi decoder has to track.
pub fn Code.states(self) -> Int { 1 << (@window - 1) }

// Returns the bits that are sent for a message, starting from a window of zeros and the schedule's
// first column. It adds no zeros to clear the window at the end.
pub fn Code.encode(self, message: [Bool]) -> List<Bool> {
  claim result.count(bit => bit) == @ones_sent(message)

  var sent = List<Bool>()
  for time in 0..message.size {
    invariant sent.count(bit => bit) == @ones_sent(message[..time])

    spec so_far = message[..time + 1]
    for output, tap in @taps {
      invariant sent.count(bit => bit) == @ones_sent(message[..time]) + @last_ones(so_far, output)

      if not @schedule[output][time % @period()] { continue }
      var parity = false
      for age in 0..min(@window, time + 1) {
        invariant parity == @last_parity(so_far, tap, age)

        is_tapped = (tap >> (@window - 1 - age)) & 1 == 1
        if is_tapped and message[time - age] { parity = not parity }
      }

      sent.push(parity)
    }
  }

  sent
}

// The number of 1s that `encode` sends. The claims about distances and catastrophe use this, since
// it's defined for a message of any length.
pub spec fn Code.ones_sent(self, message: [Bool]) -> Int {
  claim result >= 0

  if message.is_empty() { return 0 }
  @ones_sent(message[..message.size - 1]) + @last_ones(message, @taps.size)
}

// The number of 1s that the first few outputs send for the message's last bit.
pub spec fn Code.last_ones(self, message: [Bool], outputs: Int) -> Int {
  claim result >= 0

  if message.is_empty() or not (1 <= outputs <= @taps.size) { return 0 }
  is_sent = @schedule[outputs - 1][(message.size - 1) % @period()]
  is_one = @last_parity(message, @taps[outputs - 1], min(@window, message.size))
  @last_ones(message, outputs - 1) + Int(is_sent and is_one)
}

// The parity of those that are tapped among the message's last few bits.
pub spec fn Code.last_parity(self, message: [Bool], tap: u32, bits: Int) -> Bool {
  if not (1 <= bits <= min(@window, message.size)) { return false }
  is_tapped = (tap >> (@window - bits)) & 1 == 1
  @last_parity(message, tap, bits - 1) != (is_tapped and message[message.size - bits])
}

// Returns none unless the text is one or more 0s and 1s.
pub fn parse_bits(text: Str) -> List<Bool>? {
  if text.is_empty() or not text.bytes.all(c => c is '0' | '1') { return none }
  text.bytes.map(c => c == '1')
}

pub fn bits_text(bits: [Bool]) -> Text {
  claim result.size == bits.size
  claim every index, bit in bits {
    result[index] == if bit { '1' } else { '0' }
  }

  bits.map(bit => if bit { "1" } else { "0" }).join("")
}
