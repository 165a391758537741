fn members(take taps: Taps, rate: Str) -> List<Text> {
  family = Family(taps, parse_rate(rate))
  var found = List<Text>()
  family.each_run(run => {
    family.each_member(run, member => found.push(family.code(member, run.schedule).notation()))
  })

  found
}

test "taps fill the window, and aren't reordered or mirrored" {
  expect members(:any_of(2, 1), "1/2") == ["1,1"]
  expect members(:any_of(1, 3), "1/1") == ["7", "5"]
  expect members(:any_of(3, 2), "1/3").join(" ")
    == "3,3,3 3,3,2 3,3,1 3,2,2 3,2,1 3,1,1 2,2,1 2,1,1"

  // 4,3 is left out, as the mirror image of 6,1.
  expect members(:any_of(2, 3), "1/2").join(" ")
    == "7,7 7,6 7,5 7,4 7,3 7,2 7,1 6,5 6,3 6,1 5,5 5,4 5,2 5,1 4,1"
}

test "each schedule is listed in one of its rotations" {
  expect members(:given([5, 7]), "2/3") == ["5,7/11,10", "5,7/10,11"]

  // There are 8 choose 5, and 4 rotations of each.
  expect members(:given([5, 7]), "4/5").size == 56 / 4
}

test "a schedule can fill its word" {
  expect members(:given([5, 7]), "32/64").size == 1
  expect members(:given([5, 7]), "32/63").size == 2
}

test "an impossible family is refused" {
  expect parse_rate(each("", "1", "1/", "a/2", "0/2", "-1/2", "3/2", "1/2/3")) fails :bad_rate
  expect members(:given([5, 7]), "2/5") fails :too_few_outputs
  expect members(:any_of(each(0, -1), 3), "1/1") fails :too_few_outputs
  expect members(:given([5, 7]), "33/34") fails :too_large
  expect members(:any_of(Int.max_value(), 3), "2/3") fails :too_large
}
