// Works out each code's link budget.
import parallel
import ./bound { Bound, Decibels }
import ./code { Code, Rate }
import ./goal { Goal }
import ./ranking { Standings }
import ./silence { is_safe }

// A bound has to visit every state in every column.
const max_nodes = 262_144

pub data Figures { needs: Decibels, performance: Performance? }

// How a code does at the link's Eb/N0, if that was given.
pub data Performance { margin: Decibels, bound: F64 }

pub type Outlook = bounded(Figures) | too_large | catastrophic

pub type Entry { pub readonly name: Text, pub readonly code: Code, pub readonly outlook: Outlook }
  // So a catastrophic code has no figures, and no other is marked as one.
  claim (@outlook is :catastrophic) == not is_safe(@code)

// The codes of one rate, in the report's order.
pub data Budget { rate: Rate, entries: List<Entry> }

pub fn Budget.new(standings: Standings, goal: Goal) -> Budget {
  claim result.rate == standings.rate
  claim result.entries.size == standings.ranked.size + standings.rejected.size

  // Nothing but a code and its distance goes into its figures.
  claim every place, each in standings.ranked {
    entry = result.entries[place]
    entry.name == each.name
      and entry.code == each.profile.code
      and identical(entry.outlook, outlook(each.profile.code, each.profile.closest.weight, goal))
  }

  claim every index, each in standings.rejected {
    entry = result.entries[standings.ranked.size + index]
    entry.name == each.name and entry.code == each.code and entry.outlook is :catastrophic
  }

  ranked = parallel.map(standings.ranked, each => {
    Entry {
      name: each.name,
      code: each.profile.code,
      outlook: outlook(each.profile.code, each.profile.closest.weight, goal),
    }
  })

  rejected = standings.rejected.map(each => {
    Entry { name: each.name, code: each.code, outlook: :catastrophic }
  })

  Budget { rate: standings.rate, entries: ranked + rejected }
}

fn outlook(code: Code, distance: Int, goal: Goal) -> Outlook {
  claim result is not :catastrophic
  claim (result is :too_large) == (code.states() * code.period() > 262_144)
  claim if result is :bounded(figures) { figures.are_of(Bound(code.undoubled(), distance), goal) }

  if code.period() > max_nodes / code.states() { return :too_large }

  // A doubled schedule has the same true bound, but its sum would be rounded differently.
  bound = Bound(code.undoubled(), distance)
  needs = bound.needs(goal.target)
  performance =
    goal.ebn0.map(level => Performance { margin: level - needs, bound: bound.at(level) })
  :bounded(Figures { needs, performance })
}

spec fn Figures.are_of(self, bound: Bound, goal: Goal) -> Bool {
  @needs == bound.needs(goal.target)
    and bound.at(@needs) <= goal.target
    and if goal.ebn0 is some(level) {
      @performance is some(performance)
        and performance.margin == level - @needs
        and identical(performance.bound, bound.at(level))
    } else {
      @performance is none
    }
}

pub fn Entry.is_enough(self) -> Bool {
  claim if result { is_safe(@code) }

  @outlook is :bounded(figures)
    and figures.performance is some(performance)
    and performance.margin >= 0
}

// A code is called enough just if the link's level is at least one at which its bound meets the
// target.
pub proof fn enough_meets_the_target(entry: Entry, bound: Bound, goal: Goal) {
  require entry.outlook is :bounded(figures) and figures.are_of(bound, goal)
  claim if entry.outlook is :bounded(figures) {
    bound.at(figures.needs) <= goal.target
      and entry.is_enough() == (goal.ebn0 is some(level) and level >= figures.needs)
  }
}

// Of codes with the same number of states, it returns the higher ranked.
pub fn Budget.smallest_enough(self) -> Entry? {
  claim (result is none) == every entry in @entries { not entry.is_enough() }
  claim if result is some(chosen) {
    chosen.is_enough() and any entry in @entries { identical(entry, chosen) }
  }

  claim if result is some(chosen) {
    every entry in @entries {
      if entry.is_enough() { chosen.code.states() <= entry.code.states() }
    }
  }

  @entries.filter(entry => entry.is_enough()).min_by(entry => entry.code.states())
}

// Returns the codes of every rate in the table's order. Those that tie keep the report's.
pub fn by_needs(budgets: [Budget]) -> List<Entry> {
  claim is_permutation(result, budgets.flat_map(budget => budget.entries))
  claim every i in 0..result.size {
    every j in 0..i { result[j].outlook.may_precede(result[i].outlook) }
  }

  budgets.flat_map(budget => budget.entries).sorted_by(entry => entry.outlook.sort_key())
}

spec fn Outlook.may_precede(self, later: Outlook) -> Bool {
  match later {
    :bounded(theirs) => self is :bounded(own) and own.needs <= theirs.needs
    :too_large => self is not :catastrophic
    :catastrophic => true
  }
}

fn Outlook.sort_key(self) -> (Int, Int) {
  match self {
    :bounded(figures) => (0, figures.needs.units)
    :too_large => (1, 0)
    :catastrophic => (2, 0)
  }
}
