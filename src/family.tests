import random
import ./code { bits_text }
import ./model

fn members(take taps: Taps, rate: Str) -> List<Text> {
  family = Family(taps, parse_rate(rate))
  var found = List<Text>()
  family.each_run(run => {
    family.each_member(run, member => found.push(family.code(member, run.schedule).notation()))
  })

  found
}

test "taps fill the window, and aren't reordered or mirrored" {
  expect members(:any_of(2, 1), "1/2") == ["1,1"]
  expect members(:any_of(1, 3), "1/1") == ["7", "5"]
  expect members(:any_of(3, 2), "1/3").join(" ")
    == "3,3,3 3,3,2 3,3,1 3,2,2 3,2,1 3,1,1 2,2,1 2,1,1"

  // 4,3 is left out, as the mirror image of 6,1.
  expect members(:any_of(2, 3), "1/2").join(" ")
    == "7,7 7,6 7,5 7,4 7,3 7,2 7,1 6,5 6,3 6,1 5,5 5,4 5,2 5,1 4,1"
}

test "each schedule is listed in one of its rotations" {
  expect members(:given([5, 7]), "2/3") == ["5,7/11,10", "5,7/10,11"]

  // There are 8 choose 5, and 4 rotations of each.
  expect members(:given([5, 7]), "4/5").size == 56 / 4
}

test "a schedule can fill its word" {
  expect members(:given([5, 7]), "32/64").size == 1
  expect members(:given([5, 7]), "32/63").size == 2
}

test "an impossible family is refused" {
  expect parse_rate(each("", "1", "1/", "a/2", "0/2", "-1/2", "3/2", "1/2/3")) fails :bad_rate
  expect members(:given([5, 7]), "2/5") fails :too_few_outputs
  expect members(:any_of(each(0, -1), 3), "1/1") fails :too_few_outputs
  expect members(:given([5, 7]), "33/34") fails :too_large
  expect members(:any_of(Int.max_value(), 3), "2/3") fails :too_large
}

// Each output's taps and schedule as text, in sorted order, so that their own order doesn't matter.
fn spelling(code: Code) -> List<Text> {
  outputs = List.filled_by(code.taps.size, output => {
    code.taps[output].to_radix(2, code.window) + bits_text(code.schedule[output])
  })

  outputs.sorted()
}

fn every_turn(code: Code) -> List<Code> {
  List.filled_by(code.period(), column => model.turned(code, column))
}

// Returns a random code that fills the window and sends just this many bits.
fn any_member(edit rng: random.Rng, outputs: Int, window: Int, rate: Rate) -> Code {
  var taps = List.filled_by(outputs, _ => u32(1 + rng.below((1 << window) - 1)))
  taps[rng.below(outputs)] |= 1
  taps[rng.below(outputs)] |= u32(1 << (window - 1))
  var places = List.filled_by(outputs * rate.message, place => place < rate.sent)
  rng.shuffle(edit places)
  Code(taps, places.chunks(rate.message).map(row => copy row)) catch e { panic("{e.message}") }
}

test "any code in a family is listed, or is a listed one reordered, rotated or mirrored" {
  (outputs, window, rate) = each(
    (2, 7, "1/2"),
    (2, 6, "2/3"),
    (2, 5, "3/4"),
    (2, 4, "4/6"),
    (2, 3, "6/7"),
    (3, 5, "1/3"),
    (3, 3, "3/7"),
    (4, 3, "2/7"),
  )

  family = Family(:any_of(outputs, window), parse_rate(rate))
  listed = Set.of(members(family.taps, rate).map(member => spelling(Code.parse(member))))
  var rng = random.new(1)
  for _ in 0..1000 {
    code = any_member(edit rng, outputs, window, family.rate)
    expect every_turn(code).any(turned => {
      listed.has(spelling(turned)) or listed.has(spelling(model.mirrored(turned)))
    })
  }
}

test "every schedule for given taps is a rotation of just one that's listed" {
  (outputs, rate) = each((2, "6/7"), (2, "6/8"), (2, "7/8"), (3, "4/6"), (5, "3/12"))
  family =
    Family(:given([1, 2, 3, 5, 7].map(tap => u32(tap)).first_items(outputs)), parse_rate(rate))
  var rotations = List<List<Text>>()
  for member in members(family.taps, rate) {
    rotations.extend(Set.of(every_turn(Code.parse(member)).map(turned => spelling(turned))).keys())
  }

  var all = 0
  for bits in 0..1 << (outputs * family.rate.message) {
    if bits.count_ones() == family.rate.sent { all += 1 }
  }

  expect rotations.size == all and Set.of(rotations).size == all
}
