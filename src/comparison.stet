// All that `rank` and `search` find out about their candidates: the standings, and any budget.
import ./budget { Budget }
import ./budget_report
import ./goal { Goal }
import ./measure { WeightCount }
import ./ranking { Candidate, Standings }
import ./report

pub type Comparison {
  pub readonly standings: List<Standings>,
  pub readonly goal: Goal?,

  // There's one for each of the standings, or none at all without a goal.
  budgets: List<Budget>,
}
  claim if @goal is some(asked) {
    identical(@budgets, @standings.map(each => Budget(each, asked)))
  }

pub fn Comparison.new(all: [Candidate], weights: WeightCount?, goal: Goal?) -> Comparison {
  claim if succeeds {
    identical(result.goal, goal) and any ranking.rank(given, counted) returned standings {
      given == all and counted == weights and result.standings == standings
    }
  }

  standings = ranking.rank(all, weights)
  budgets = if goal is some(asked) { standings.map(each => Budget(each, asked)) } else { [] }
  Comparison { standings, goal, budgets }
}

// Writes the report, and then any budget.
pub fn Comparison.text(self, is_brief: Bool) -> Text {
  claim if @goal is some(asked) {
    budgets = @standings.map(each => Budget(each, asked))
    result == "{report.text(@standings, is_brief)}\n{budget_report.text(budgets, asked)}"
  } else {
    result == report.text(@standings, is_brief)
  }

  var text = report.text(@standings, is_brief)
  if @goal is some(asked) { text.add("\n{budget_report.text(@budgets, asked)}") }
  text
}

// Tests whether the link's Eb/N0 was given, so that the budget says which codes are enough.
pub fn Comparison.says_what_is_enough(self) -> Bool { @goal?.ebn0 is not none }

// Tests whether some code is recommended, or with the link's Eb/N0, whether some code is enough.
pub fn Comparison.has_usable_code(self) -> Bool {
  claim result
    == if @goal is some(asked) and asked.ebn0 is not none {
      @standings.map(each => Budget(each, asked)).any(each => each.smallest_enough() is not none)
    } else {
      @standings.any(each => each.ranked.size > 0)
    }

  if @says_what_is_enough() {
    @budgets.any(each => each.entries.any(entry => entry.is_enough()))
  } else {
    @standings.any(each => not each.ranked.is_empty())
  }
}
