// Finds the best code in a family.
import ./code { Code }
import ./detours { Detours }
import ./family { Family }
import ./graph { Graph }
import ./runaway
import ./score { Score }

pub data Champion { code: Code, score: Score }

// Returns none if every code is catastrophic. Of codes that tie, it returns the first that's
// listed.
pub fn best(family: Family) -> Champion? {
  var champion: Champion? = none
  family.each_run(run => family.each_member(run, taps => {
    code = family.code(taps, run.schedule)
    graph = Graph(code)
    if runaway.find(graph, 0) is not none { return }
    var detours = Detours(graph)
    score = Score(code, detours.next_nonzero_count())
    if champion is some(held) and not score.beats(held.score) { return }
    champion = Champion { code, score }
  }))

  champion
}
