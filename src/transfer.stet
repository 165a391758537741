// Adds up errors(w) × e^(-wy) over every weight w, without end, and never comes out too low.
//
// Give each step the factor e^(-y × its weight), and each path the product of its steps' factors.
// The total for all the paths from a node back to the zero state is then the least solution of
//
//     value(node) = source(node) + Σ factor(step) × value(the node that the step leads to)
//
// So any values that this equation doesn't raise are at least the true ones, however they were
// found. `estimate` looks for such values, and `confirm` lets no others through.
import ./code { Code }
import ./graph { Edge, Graph, column_of, pack, state_of }

// `to` is the index of a node.
data Step { to: u32, weight: u32 }

// The two steps out of a node, for a message bit of 0 and of 1.
data Fork { zero: Step, one: Step }

// A code's whole state graph. Node 0 is the zero state in any column, where a detour ends, and node
// i + 1 has forks[i]. The last column comes first, so that one sweep covers a whole period.
pub type Transfer { departures: List<Step>, forks: List<Fork>, heaviest: Int }

// The code mustn't be catastrophic, or a silent loop could keep its series from ever settling.
pub fn Transfer.new(code: Code) -> Transfer {
  graph = Graph(code)
  departures =
    List.filled_by(code.period(), column => { Step(code, graph.edge(pack(0, column), true)) })

  var forks = List<Fork>()
  for column in reverse 0..code.period() {
    for state in 1..code.states() {
      node = pack(u32(state), column)
      forks.push(Fork {
        zero: Step(code, graph.edge(node, false)),
        one: Step(code, graph.edge(node, true)),
      })
    }
  }

  Transfer { departures, forks, heaviest: code.taps.size }
}

fn Step.new(code: Code, edge: Edge) -> Step {
  state = Int(state_of(edge.to))
  later_columns = code.period() - 1 - column_of(edge.to)
  to = if state == 0 { 0 } else { later_columns * (code.states() - 1) + state }
  Step { to: u32(to), weight: u32(edge.weight) }
}

// These two outweigh all that a node's arithmetic can lose, to rounding and to underflow.
const round_up = 1.0 + 8.0 * F64.epsilon()
const least_value = 1e-150

// An estimate aims this much too high in each sweep, so that it can be confirmed before it's exact.
const slack = 1e-12

// Returns the sum per message bit. It's infinite if the sum is, and may be if that's over
// `ceiling`.
pub fn Transfer.errors_per_bit(self, y: F64, ceiling: F64) -> F64 {
  factors = List.filled_by(@heaviest + 1, weight => (-F64(weight) * y).exp() + least_value)
  equation = Equation { transfer: self, factors, ceiling }

  // A path counts once where it ends.
  var source = List.filled(@forks.size + 1, least_value)
  source[0] = 1.0
  paths = equation.solve(source) else return F64.infinity()

  // Its errors are counted at each step that takes in a 1, and the first is its departure.
  source[0] = least_value
  for index, fork in @forks { source[index + 1] += equation.along(fork.one, paths) }
  later_errors = equation.solve(source) else return F64.infinity()
  equation.per_bit(paths) + equation.per_bit(later_errors)
}

// The equation at one level of noise. `factors` has one for each weight.
type Equation { transfer: read Transfer, factors: List<F64>, ceiling: F64 }

// Returns none if the detours are worth more than the ceiling.
fn Equation.solve(self, source: [F64]) -> List<F64>? {
  claim if result is some(values) { @is_closed(source, values) }

  @confirm(source, try @estimate(source))
}

// Raises the values until the equation doesn't. A good estimate needs no raising.
fn Equation.confirm(self, source: [F64], take values: List<F64>) -> List<F64>? {
  claim if result is some(confirmed) { @is_closed(source, confirmed) }

  while @per_bit(values) <= @ceiling {
    swept = @swept(source, values)
    if every node, value in swept { value <= values[node] } { return values }
    for node, value in swept { values[node] = max(values[node], value * (1.0 + slack)) }
  }

  none
}

// Tests that a sweep raises none of the values.
fn Equation.is_closed(self, source: [F64], values: [F64]) -> Bool {
  swept = @swept(source, values)
  every node in 0..values.size { swept[node] <= values[node] }
}

// Adds up a series in which each term is a sweep of the one before. Just short of the noise at
// which it becomes infinite, that would take millions of terms. But they soon shrink by the same
// ratio at every node, and from there on it's a geometric series.
fn Equation.estimate(self, source: [F64]) -> List<F64>? {
  zeros = List.filled(source.size, 0.0)
  var sum = copy zeros, term = @next_term(source, zeros)
  loop {
    next = @next_term(zeros, term)

    // No later term shrinks faster than this, so the rest of the series is at least term / loss.
    ratio = least_ratio(term, next)
    loss = 1.0 - ratio
    if not (loss > 0.0 and @per_bit(sum) + @per_bit(term) / loss <= @ceiling) { return none }

    is_settled = every node in 0..sum.size {
      next[node] - ratio * term[node] <= slack / 2.0 * (sum[node] * loss + term[node])
    }

    if is_settled {
      return List.filled_by(sum.size, node => sum[node] + term[node] / loss)
    }

    for node, value in term { sum[node] += value }
    term = next
  }
}

fn Equation.next_term(self, source: [F64], term: [F64]) -> List<F64> {
  var next = @swept(source, term)
  for edit value in next { value *= 1.0 + slack }
  next
}

// Leaves out the nodes whose terms are too small to have all of their digits.
fn least_ratio(term: [F64], next: [F64]) -> F64 {
  var least = F64.infinity()
  for node, value in term {
    if value >= F64.smallest_normal() and next[node] < least * value { least = next[node] / value }
  }

  if least.is_finite() { least } else { 0.0 }
}

// Applies the equation to each node in turn, using the new values of those before it.
fn Equation.swept(self, source: [F64], start: [F64]) -> List<F64> {
  claim result.size == start.size

  var values = copy start
  values[0] = source[0]
  for index, fork in @transfer.forks {
    onward = @along(fork.zero, values) + @along(fork.one, values)
    values[index + 1] = (source[index + 1] + onward) * round_up
  }

  values
}

// What the detours that start at one message bit are worth, on average.
fn Equation.per_bit(self, values: [F64]) -> F64 {
  @transfer.departures.sum(step => @along(step, values)) / F64(@transfer.departures.size)
}

inline fn Equation.along(self, step: Step, values: [F64]) -> F64 {
  @factors[step.weight] * values[step.to]
}
