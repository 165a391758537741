// Writes the budget as text.
import unicode { Align }
import ./budget { Budget, Entry, by_needs }
import ./goal { Goal }

pub fn text(budgets: [Budget], goal: Goal) -> Text {
  headings: List<Text> = ["code", "rate", "states", "needs"]
  rows = [headings] + by_needs(budgets).map(entry => row(entry))
  alignments = [Align.left] + List.filled(headings.size - 1, Align.right)
  "Budget for a bit error rate of {goal.typed}\n\n{unicode.format_table(rows, alignments)}"
}

fn row(entry: Entry) -> List<Text> {
  var cells: List<Text> = [entry.name, "{entry.code.rate()}", "{entry.code.states()}"]
  match entry.outlook {
    :bounded(figures) => cells.push("{figures.needs} dB")
    :too_large => cells.append(["-", "too large to bound"])
    :catastrophic => cells.append(["-", "rejected: catastrophic"])
  }

  cells
}
