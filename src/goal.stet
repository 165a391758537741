// Reads what a budget is for.
import ./bound { Decibels }

// `typed` is the target bit error rate as it was written.
pub data Goal { typed: Text, target: F64, ebn0: Decibels? }

pub table Mistake | message: Str {
  bad_ber         | "--ber takes a bit error rate from 1e-15 to 0.01, written like 0.00001 or 2.5e-7"
  bad_ebn0        | "--ebn0 takes a number of dB from 0 to 60, with two decimals at most"
  no_ber          | "--ebn0 requires --ber"
}

// Returns none if no budget was asked for.
pub fn parse(ber: Text?, ebn0: Text?) -> Goal? {
  if ber is none and ebn0 is not none { fail Mistake.no_ber }
  typed = try ber
  Goal {
    typed,
    target: parse_target(typed) else fail Mistake.bad_ber,
    ebn0: ebn0.map(text => parse_level(text) else fail Mistake.bad_ebn0),
  }
}

// The range is tested on the digits, since a number just outside it can round to a float inside.
fn parse_target(text: Str) -> F64? {
  lower = text.lower_ascii()
  (mantissa, exponent) = lower.cut('e')
  (digits, decimals) = try without_point(mantissa)
  figures = digits[try digits.bytes.find_where(c => c != '0')..]
  power = i128(try (exponent else "0").to_int()) + figures.size - 1 - decimals
  if not (-15 <= power < -2 or (power == -2 and figures.trim_chars("0") == "1")) { return none }
  text.to_float()
}

fn parse_level(text: Str) -> Decibels? {
  (_, decimals) = try without_point(text)
  level = try Decibels.read(text)
  if decimals <= 2 and level <= 60 { level } else { none }
}

// Returns the digits of a number such as 2.5, and how many of them are after the point.
fn without_point(text: Str) -> (Text, Int)? {
  (whole, fraction) = text.cut('.')
  digits = "{whole}{fraction else ""}"
  if digits.is_empty() or not digits.bytes.all(c => c.is_digit()) { return none }
  (digits, digits.size - whole.size)
}

test "a target can be written in either way, up to the ends of its range" {
  expect parse_target(each("0.01", "1e-2", "0.0100", "10e-3", ".01", "0.0001e+2")) == 0.01
  expect parse_target(each("1e-15", "0.000000000000001", "1.0E-015")) == 1e-15
  expect parse_target("2.5e-7") == 2.5e-7 and parse_target("0.00999") == 0.00999
}

test "a target that's out of range or isn't a number is refused" {
  expect parse_target(each("0", "0e-5", "1", "0.011", "0.02", "0.1", "9.9e-16", "1e5")) is none
  expect parse_target(each("0.010000000000000000001", "9.99999999999999999999e-16")) is none
  expect parse_target(each("", ".", "e-5", "1e", "1e-", "1e-5e-5", "1e-5.0", "0.0.01")) is none
  expect parse_target(each("-1e-5", "+1e-5", " 1e-5", "nan", "inf", "0,001", "1%")) is none
  expect parse_target(each("1e-9223372036854775808", "10e9223372036854775807")) is none
}

test "a level is from 0 to 60, with two decimals at most" {
  expect parse_level(each("0", "0.00")) == 0 and parse_level(each("60", "60.00")) == 60
  expect parse_level(each("5.2", "5.20", "05.2")) == 5.2 and parse_level("4.19") == 4.19
  expect parse_level(each("60.01", "-0.01", "4.125", "5.200", "99999999999999999999")) is none
  expect parse_level(each("", ".", "1e1", "4,5", "4.5dB", "nan")) is none
}
