// Works out each code's link budget.
import parallel
import ./bound { Bound, Decibels }
import ./code { Code, Rate }
import ./goal { Goal }
import ./ranking { Standings }

// A bound has to visit every state in every column.
const max_nodes = 262_144

pub data Figures { needs: Decibels, link: Link? }

// How a code does at the link's Eb/N0, if that was given.
pub data Link { margin: Decibels, bound: F64 }

pub type Outlook = bounded(Figures) | too_large | catastrophic
pub data Entry { name: Text, code: Code, outlook: Outlook }

// The codes of one rate, in the report's order.
pub data Budget { rate: Rate, entries: List<Entry> }

pub fn Budget.new(standings: Standings, goal: Goal) -> Budget {
  ranked = parallel.map(standings.ranked, each => {
    Entry {
      name: each.name,
      code: each.profile.code,
      outlook: outlook(each.profile.code, each.profile.closest.weight, goal),
    }
  })

  rejected = standings.rejected.map(each => {
    Entry { name: each.name, code: each.code, outlook: :catastrophic }
  })

  Budget { rate: standings.rate, entries: ranked + rejected }
}

fn outlook(code: Code, distance: Int, goal: Goal) -> Outlook {
  if code.period() > max_nodes / code.states() { return :too_large }

  // A doubled schedule has the same true bound, but its sum would be rounded differently.
  bound = Bound(code.undoubled(), distance)
  needs = bound.needs(goal.target)
  link = goal.ebn0.map(level => Link { margin: level - needs, bound: bound.at(level) })
  :bounded(Figures { needs, link })
}

pub fn Entry.is_enough(self) -> Bool {
  @outlook is :bounded(figures) and figures.link is some(link) and link.margin >= 0
}

// Of codes with the same number of states, it returns the higher ranked.
pub fn Budget.smallest_enough(self) -> Entry? {
  @entries.filter(entry => entry.is_enough()).min_by(entry => entry.code.states())
}

// Returns the codes of every rate in the table's order. Those that tie keep the report's.
pub fn by_needs(budgets: [Budget]) -> List<Entry> {
  budgets.flat_map(budget => budget.entries).sorted_by(entry => entry.outlook.sort_key())
}

fn Outlook.sort_key(self) -> (Int, Int) {
  match self {
    :bounded(figures) => (0, figures.needs.units)
    :too_large => (1, 0)
    :catastrophic => (2, 0)
  }
}
