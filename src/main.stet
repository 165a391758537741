// convrank: measures and ranks convolutional codes. This module has all of the input and output.
import cli
import io
import system
import ./candidates { BadCandidate }
import ./code { Window, bits_text, parse_bits }
import ./comparison { Comparison }
import ./family { Family }
import ./goal
import ./layer { TooManyPaths }
import ./measure { WeightCount }
import ./ranking { Candidate }
import ./search
import ./search_report

// Measures and ranks convolutional codes. A code is its taps in octal, as in 171,133, and may end
// with a schedule that has a 0 for each omitted bit, as in 171,133/110,101.
type Command =
  | rank(codes: List<Text>, RankOptions)  // compare codes, each written as CODE or NAME=CODE
  | search(SearchOptions)                 // find the best taps and schedule for a rate
  | encode(code: Text, bits: Text)        // print the bits that a code sends for a message

data RankOptions {
  files: List<cli.FileOrDash>,  // read more codes from this file, one on each line
  weights: WeightCount?,  // count N weights from the distance up (by default 5, or fewer if costly)
  ber: Text?,  // add the Eb/N0 that each code needs for this bit error rate, such as 1e-5
  ebn0: Text?,  // with --ber, add each code's margin and bound at this Eb/N0
  is_brief: Bool,  // let codes with the same rate, states, columns and counts share one case
}

data SearchOptions {
  rate: Text = "1/2",  // message bits over sent bits, such as 3/4
  window: Window?,  // find the best code for each window of up to K bits
  outputs: Int?,  // with --window, use N tap patterns (the fewest that the rate allows by default)
  taps: List<Text>,  // keep these taps, and find only a schedule
  weights: WeightCount?,  // count N weights from the distance up (by default 5, or fewer if costly)
  ber: Text?,  // add the Eb/N0 that each code needs for this bit error rate, such as 1e-5
  ebn0: Text?,  // with --ber, add each code's margin and bound at this Eb/N0
}

Command is cli.Cli

RankOptions is cli.Cli {
  files as "-f --file FILE",
  weights as "-w --weights N",
  ber as "--ber P",
  ebn0 as "--ebn0 DB",
  is_brief as "--brief"
}

SearchOptions is cli.Cli {
  rate as "-r --rate RATE",
  window as "-k --window K",
  outputs as "-n --outputs N",
  taps as "-t --taps TAPS",
  weights as "-w --weights N",
  ber as "--ber P",
  ebn0 as "--ebn0 DB"
}

// The command can't do what it was asked to.
type Refusal { message: Text }

type Outcome { output: Text, exit_code: u8 = 0 }

fn run(command: Command) -> Outcome {
  match command {
    :rank(codes, options) => run_rank(codes, options)
    :search(options) => run_search(options)
    :encode(notation, bits) => run_encode(notation, bits)
  }
}

fn run_rank(codes: [Text], options: RankOptions) -> Outcome {
  claim if succeeds {
    any Comparison.new(_, counted, _) returned comparison {
      counted == options.weights
        and result.output == comparison.text(options.is_brief)
        and (result.exit_code == 0) == comparison.has_usable_code()
    }
  }

  wanted = goal.parse(options.ber, options.ebn0)
  var all = codes.map(text => candidates.parse(text))
  for file in options.files { all.append(read_candidates(file)) }
  if all.is_empty() { fail Refusal { message: "there are no codes to rank" } }
  comparison = Comparison(all, options.weights, wanted)
  Outcome { output: comparison.text(options.is_brief), exit_code: exit_code(comparison) }
}

fn read_candidates(file: cli.FileOrDash) -> List<Candidate> {
  source: Text = if file.file() is none { "" } else { "{file.text()}: " }
  var all = List<Candidate>(), number = 0
  io.reader_or_stdin(file.path()).each_line(bytes => {
    // A carriage return ends a line too, or a comment would hide the codes after it.
    for line in bytes.split('\r') {
      number += 1
      text = line.utf8() else fail Refusal { message: "{source}line {number} isn't UTF-8" }
      found = candidates.parse_line(text) catch e {
        fail Refusal { message: "{source}line {number}: {e}" }
      }

      if found is some(candidate) { all.push(candidate) }
    }
  })

  all
}

fn run_search(options: SearchOptions) -> Outcome {
  claim if succeeds {
    any search_each(_) returned found {
      any Comparison.new(given, counted, _) returned comparison {
        given == found.winners
          and counted == options.weights
          and result.output == search_report.text(found.catastrophic_taps, comparison)
          and (result.exit_code == 0) == comparison.has_usable_code()
      }
    }
  }

  wanted = goal.parse(options.ber, options.ebn0)
  found = search_each(families(options))
  comparison = Comparison(found.winners, options.weights, wanted)
  output = search_report.text(found.catastrophic_taps, comparison)
  Outcome { output, exit_code: exit_code(comparison) }
}

// The best code of each family, and each --taps whose family has only catastrophic codes.
data Findings { winners: List<Candidate> = [], catastrophic_taps: List<List<u32>> = [] }

fn search_each(all: [Family]) -> Findings {
  var found = Findings {}
  for each in all {
    champion = search.best(each) else {
      if each.taps is :given(taps) { found.catastrophic_taps.push(taps) }
      continue
    }

    winner = Candidate { name: champion.code.notation(), code: champion.code }

    // Each window takes several times as long as the last, so show someone who's waiting how far
    // it has got.
    if Terminal.is_terminal(:error) { io.print_error("window {winner.code.window}: {winner.name}") }

    found.winners.push(winner)
  }

  found
}

fn families(options: SearchOptions) -> List<Family> {
  rate = family.parse_rate(options.rate)
  if options.taps.is_empty() {
    longest = options.window else fail Refusal { message: "a search needs --window or --taps" }
    outputs = options.outputs else family.fewest_outputs(rate)
    return List.filled_by(longest, shorter => Family(:any_of(outputs, shorter + 1), rate))
  }

  if options.window is not none or options.outputs is not none {
    fail Refusal { message: "--taps can't go with --window or --outputs" }
  }

  options.taps.map(taps => {
    if taps.has('/') { fail Refusal { message: "--taps takes no schedule" } }
    Family(:given(candidates.parse(taps).code.taps), rate)
  })
}

fn exit_code(comparison: Comparison) -> u8 {
  if comparison.has_usable_code() { 0 } else { 1 }
}

fn run_encode(notation: Str, bits: Str) -> Outcome {
  code = candidates.parse(notation).code
  message = parse_bits(bits) else fail Refusal { message: "a message is written in 0s and 1s" }
  Outcome { output: "{bits_text(code.encode(message))}\n" }
}

fn main() -> u8 {
  command = cli.read<Command>("convrank") catch e { return cli.report(e) }
  outcome = run(command) catch failure {
    message: Text = match failure {
      Refusal(refusal) => refusal.message
      BadCandidate(bad) => "{bad}"
      family.Mistake(mistake) => mistake.message
      goal.Mistake(mistake) => mistake.message
      io.Error(error) => "{error}"
      TooManyPaths(_) => "there are too many paths to count exactly, so ask for fewer --weights"
    }

    return io.report(2, "convrank: {system.unquoted_line(message)}")
  }

  io.with_stdout(add => add(outcome.output)) catch e {
    return io.report(3, "convrank: the output is incomplete: {e}")
  }

  outcome.exit_code
}
