import random
import ./model

fn ranked(notations: Str) -> List<Standings> {
  rank(notations.words().map(name => Candidate { name, code: Code.parse(name) }), 1)
}

fn order(notations: Str) -> Text { ranked(notations)[0].ranked.map(each => each.name).join(" ") }

test "distance comes first, and then fewer closest paths" {
  expect order("7,5 171,133 15,17") == "171,133 15,17 7,5"

  // Fewer paths count for more than the smaller decoder of 561,753.
  closest = ranked("561,753 1167,1545")[0].ranked.map(each => each.profile.closest)
  expect closest.map(count => (count.weight, count.paths)) == [(12, 2), (12, 11)]
}

test "writing a schedule out twice doesn't change a code's place" {
  expect order("7,5/11,11 7,5") == "7,5/11,11 7,5"
  expect order("7,5 7,5/11,11") == "7,5 7,5/11,11"
}

test "each rate has its own standings" {
  standings = ranked("7,7,5 6,5 7,5/11,10 7,7,5/11,10,01")
  expect standings.map(each => ("{each.rate}", each.ranked.size, each.rejected.size))
    == [("1/3", 1, 0), ("1/2", 1, 1), ("2/3", 1, 0)]
  expect rank([], 1).is_empty()
}

test "a code isn't the best for its size if one that's no larger beats it" {
  [standings] = ranked("171,133 23,35 100,101 7,5 7,4") else panic("they have one rate")
  expect List.filled_by(5, place => standings.is_best_for_its_size(place))
    == [true, true, true, false, false]
}

test "every candidate is ranked or rejected, and only the catastrophic are rejected" (seed: u32) {
  var rng = random.new(seed)
  candidates =
    List.filled_by(8, i => Candidate { name: "{i}", code: model.random_code(edit rng, 4) })
  var names = List<Text>()
  for standings in rank(candidates, 1) {
    for each in standings.ranked {
      expect not model.is_catastrophic(each.profile.code)
      expect each.profile.code.rate() == standings.rate
      expect candidates.has(Candidate { name: each.name, code: each.profile.code })
      names.push(each.name)
    }

    for each in standings.rejected {
      expect model.is_catastrophic(each.code)
      names.push(each.name)
    }
  }

  expect names.sorted() == candidates.map(each => each.name)
}

fn groups(notations: Str) -> List<Text> {
  ranked(notations)[0].alike_groups().map(group => group.map(each => each.name).join(" "))
}

test "codes that are alike are gathered in the order of their ranks" {
  expect groups("5,7 133,171 6,5 7,5 171,133 5,7") == ["133,171 171,133", "5,7 7,5 5,7"]
  expect groups("6,5 6,5").is_empty()
}

test "one difference keeps two codes apart" {
  expect groups("10,3 10,1").size == 2           // weight
  expect groups("57,55 57,31").size == 2         // paths
  expect groups("21,7 27,7").size == 2           // errors
  expect groups("4,1 10,1").size == 2            // states
  expect groups("7,1 7,5,3/11,10,01").size == 2  // columns
}
