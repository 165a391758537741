fn score(distance: Int, paths: Int, period: Int, states: Int, wrong_bits: Int) -> Score {
  Score { closest: Count { weight: distance, paths, wrong_bits }, period, states }
}

test "each tie goes to the next rule, whatever the later ones say" {
  best_first = [
    score(6, 9, 1, 64, 99),
    score(5, 1, 1, 64, 99),
    score(5, 3, 2, 64, 99),
    score(5, 2, 1, 4, 99),
    score(5, 4, 2, 8, 5),
    score(5, 2, 1, 8, 3),
  ]

  for i, a in best_first {
    for j, b in best_first { expect a.beats(b) == (i < j) }
  }
}

test "huge counts are compared exactly" {
  most = Int.max_value()
  expect score(5, most - 1, 7, 4, most).beats(score(5, most, 7, 4, most))
}
