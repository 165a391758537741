// Writes the budget as text.
import unicode { Align }
import ./bound { max_useful }
import ./budget { Budget, Entry, by_needs }
import ./goal { Goal }
import ./report

pub fn text(budgets: [Budget], goal: Goal) -> Text {
  if goal.ebn0 is none { return summary(budgets, goal) }
  "{summary(budgets, goal)}\n{budgets.map(budget => closing_line(budget)).join("")}"
}

fn closing_line(budget: Budget) -> Text {
  smallest =
    budget.smallest_enough() else return "At rate {budget.rate}, none is shown to be enough\n"
  "At rate {budget.rate}, the smallest that is enough is {report.title(smallest.name, smallest.code)}\n"
}

fn summary(budgets: [Budget], goal: Goal) -> Text {
  var title = "Budget for a bit error rate of {goal.typed}"
  var headings: List<Text> = ["code", "rate", "states", "needs"]
  if goal.ebn0 is some(level) {
    title.add(" at {level} dB")
    headings.append(["margin", "bound"])
  }

  rows = [headings] + by_needs(budgets).map(entry => row(entry, goal))
  alignments = [Align.left] + List.filled(headings.size - 1, Align.right)
  "{title}\n\n{unicode.format_table(rows, alignments)}"
}

fn row(entry: Entry, goal: Goal) -> List<Text> {
  claim result.size >= 4 and result[0] == entry.name
  claim (result.size == 7 and result[6] == "enough") == entry.is_enough()
  claim if entry.outlook is :bounded(figures) {
    result[3] == "{figures.needs} dB"
      and if figures.performance is some(performance) {
        result.size >= 6
          and result[4] == "{performance.margin} dB"
          and result[5] == bound_text(performance.bound)
      }
  } else {
    every cell in result[3..result.size - 1] { cell == "-" }
  }

  claim if entry.outlook is :catastrophic { result[result.size - 1] == "rejected: catastrophic" }

  var cells: List<Text> = [entry.name, "{entry.code.rate()}", "{entry.code.states()}"]
  dashes: List<Text> = if goal.ebn0 is none { ["-"] } else { ["-", "-", "-"] }
  match entry.outlook {
    :bounded(figures) => {
      cells.push("{figures.needs} dB")
      if figures.performance is some(performance) {
        cells.append(["{performance.margin} dB", bound_text(performance.bound)])
      }

      if entry.is_enough() { cells.push("enough") }
    }
    :too_large => cells.append(dashes + ["too large to bound"])
    :catastrophic => cells.append(dashes + ["rejected: catastrophic"])
  }

  cells
}

fn bound_text(bound: F64) -> Text {
  if not (bound <= max_useful) { return "-" }
  if bound < 1e-30 { return "<1e-30" }
  (tenths, power) = rounded_up(bound)
  "{tenths / 10}.{tenths % 10}e{power}"
}

// Returns the two figures of a number from 1e-30 up, and the power of ten that the first stands
// for.
fn rounded_up(bound: F64) -> (Int, Int) {
  claim 10 <= result.0 <= 99 and not (F64.from_decimal(result.0, result.1 - 1) < bound)

  var power = -30
  while F64.from_decimal(99, power - 1) < bound { power += 1 }
  var tenths = 10
  while F64.from_decimal(tenths, power - 1) < bound { tenths += 1 }
  (tenths, power)
}

test bound_text {
  9.61e-6        => "9.7e-6"
  9.7e-6         => "9.7e-6"
  9.700_001e-6   => "9.8e-6"
  9.91e-6        => "1.0e-5"
  1.001e-5       => "1.1e-5"
  0.5            => "5.0e-1"
  0.500_001      => "-"
  F64.infinity() => "-"
  1e-30          => "1.0e-30"
  9.99e-31       => "<1e-30"
}
