// Finds the best code in a family, on all cores.
//
// The family is handed out in rounds. Each worker takes a slice of the round and looks for codes
// that beat the champion, and the best of their finds is the champion for the next round.
import ./code { Code }
import ./detours { Detours }
import ./family { Family, Run }
import ./graph { Graph }
import ./runaway
import ./score { Score }
import ./screen { Screen }

pub data Champion { code: Code, score: Score }

const worker_count = 16
const max_runs_per_round = 4096

type Worker { screen: Screen, champion: Champion? = none }

// Returns none if every code is catastrophic. Of codes that tie, it returns the first that's
// listed.
pub fn best(family: Family) -> Champion? {
  var workers = List.filled(worker_count, Worker { screen: Screen(family) })
  var champion: Champion? = none, round = List<Run>()

  // The first rounds are short, since there's little to screen by until a good code turns up.
  var round_size = 1
  family.each_run(run => {
    round.push(run)
    if round.size == round_size {
      play_round(family, round, edit workers, edit champion)
      round.clear()
      round_size = min(2 * round_size, max_runs_per_round)
    }
  })

  play_round(family, round, edit workers, edit champion)
  champion
}

fn play_round(family: Family, round: [Run], edit workers: [Worker], edit champion: Champion?) {
  workers.parallel_each((index, edit worker) => {
    worker.champion = champion
    start = round.size * index / worker_count
    end = round.size * (index + 1) / worker_count
    for run in round[start..end] { worker.try_run(family, run) }
  })

  for worker in workers {
    if worker.champion is some(found) { challenge(edit champion, found) }
  }
}

fn challenge(edit champion: Champion?, challenger: Champion) {
  if champion is some(held) and not challenger.score.beats(held.score) { return }
  champion = challenger
}

simd fn Worker.try_run(edit self, family: Family, run: Run) {
  @screen.use_schedule(run.schedule)
  family.each_member(run, taps => {
    if @champion is some(held) and @screen.rules_out(taps, held.score.closest) { return }
    @try_code(family.code(taps, run.schedule))
  })
}

fn Worker.try_code(edit self, code: Code) {
  graph = Graph(code)
  if runaway.find(graph, 0) is not none { return }

  var detours = Detours(graph)
  challenge(edit @champion, Champion { code, score: Score(code, detours.next_nonzero_count()) })
  @screen.learn(detours.lightest_message() else panic("a detour has been counted"), code.window)
}
