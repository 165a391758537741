import random
import ./model
import ./ranking { Candidate, rank }

fn budgets_of(codes: [Code], weights: Int, goal: Goal) -> List<Budget> {
  candidates =
    List.filled_by(codes.size, index => Candidate { name: "{index}", code: codes[index] })
  rank(candidates, weights).map(standings => Budget(standings, goal))
}

fn random_goal(edit rng: random.Rng) -> Goal {
  target = 10.0.pow(-2.0 - 13.0 * rng.float())
  Goal { typed: "{target}", target, ebn0: Decibels.units(rng.below(1500)) }
}

test "a code is enough just if the model's whole sum meets the target" (seed: u32) {
  var rng = random.new(seed)
  goal = random_goal(edit rng)
  level = (goal.ebn0 else panic("it has one")).units
  entries = by_needs(budgets_of(List.filled_by(4, _ => model.random_code(edit rng, 3)), 1, goal))
  expect entries.map(entry => entry.name).sorted() == ["0", "1", "2", "3"]
  for entry in entries {
    if model.is_catastrophic(entry.code) {
      expect entry.outlook is :catastrophic and not entry.is_enough()
    } else if entry.is_enough() {
      expect model.bound(entry.code, level) <= goal.target
    } else {
      expect model.bound(entry.code, level) > goal.target * 0.999_999
    }
  }
}

test "a code's figures are the same to the last bit, with any weights, rivals or doubled schedule" (
  seed: u32,
) {
  var rng = random.new(seed)
  goal = random_goal(edit rng)
  code = model.random_code(edit rng, 4)
  twice = Code(code.taps, code.schedule.map(row => row + row))
  alone = budgets_of([code], 1, goal)[0].entries[0].outlook
  entries = by_needs(budgets_of([code, twice, model.random_code(edit rng, 4)], 3, goal))
  expect entries.filter(entry => entry.name != "2").map(entry => entry.outlook) == [alone, alone]
}
