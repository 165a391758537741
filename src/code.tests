import random
import ./model

fn encoded(notation: Str, message: Str) -> Text {
  bits_text(Code.parse(notation).encode(parse_bits(message) else panic("the message isn't bits")))
}

test "the textbook code sends the textbook bits" {
  expect encoded("7,5", "101100") == "111000010111"
}

test "a lone 1 spells out the taps, top bit first" {
  expect encoded("171", "1000000") == "1111001"
  expect encoded("171,133", "1000000") == "11101111000111"
  expect encoded("1,7", "100") == "010111"
}

test "a schedule omits the bits under its 0s, and repeats" {
  expect encoded("7,5/110,101", "101100") == "11100101"
  expect encoded("7,5/01,01", "101100") == "100111"
}

// The proofs compare a message with all zeros. This is why that stands for any two messages.
test "two messages differ in the bits that their difference sends" (
  seed: u32,
  pairs: List<(Bool, Bool)>,
) {
  var rng = random.new(seed)
  code = model.random_code(edit rng, max_window)
  first = code.encode(pairs.map(pair => pair.0))
  second = code.encode(pairs.map(pair => pair.1))
  expect code.encode(pairs.map(pair => pair.0 != pair.1))
    == List.filled_by(first.size, at => first[at] != second[at])
}

test "padding on the right isn't part of the window" {
  expect Code.parse("554,744") == Code.parse("133,171")
  expect Code.parse("554,744").states() == 64
  expect Code.parse("1,1").states() == 1
  expect Code.parse("37777777777,1").states() == 1 << 31
}

test "the longest window can be padded to whole octal digits" {
  expect Code.parse("74550123242,71060474216") == Code.parse("36264051521,34430236107")
}

test "a rate is in lowest terms" {
  expect Code.parse("7,7,5").rate() == Rate { message: 1, sent: 3 }
  expect Code.parse("7,5/110,101").rate() == Rate { message: 3, sent: 4 }
  expect Code.parse("7,5/1111,1010").rate() == Rate { message: 2, sent: 3 }
}

test "a code is written as it's read" {
  notation = each("1", "171,133", "7,5/11,11", "7,7,5/1,1,0", "171,133/110,101")
  expect Code.parse(notation).notation() == notation
}

test "any code is read as it's written, and with its taps padded to as many as 63 bits" (
  seed: u32,
) {
  var rng = random.new(seed)
  for window in 1..=max_window {
    code = model.random_thin_code(edit rng, window)
    expect Code.parse(code.notation()) == code
    schedule = code.schedule.map(row => bits_text(row)).join(",")
    padding = rng.below(64 - window)
    taps = code.taps.map(tap => (Int(tap) << padding).to_radix(8)).join(",")
    expect Code.parse("{taps}/{schedule}") == code
  }
}

test "each mistake is named" {
  expect Code.parse(each("", "7,", "7,8", "+7,5", "7, 5", "/1")) fails :not_octal
  expect Code.parse(each("40000000000,1", "7777777777777777777777777")) fails :too_long
  expect Code.parse(each("7,0", "0", "0,0")) fails :no_taps
  expect Code.parse(each("7,5/", "7,5/1,", "7,5/12,11", "7,5/1,1/1")) fails :not_binary
  expect Code.parse("7,5/11") fails :wrong_row_count
  expect Code.parse("7,5/11,1") fails :uneven_rows
  expect Code.parse("7,5/00,00") fails :sends_nothing
}

test "a schedule that's written twice is halved, and no other is" {
  expect Code.parse(each("7,5/110,101", "7,5/110110,101101")).undoubled()
    == Code.parse("7,5/110,101")
  expect Code.parse("7,5/1111,1111").undoubled() == Code.parse("7,5")
  code = Code.parse(each("7,5", "7,5/1111,1011", "7,5/101,101"))
  expect code.undoubled() == code
}
