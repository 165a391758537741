// convrank: measures and ranks convolutional codes. This module has all of the input and output.
import cli
import io
import system
import ./candidates { BadCandidate }
import ./code { Code, bits_text, parse_bits }
import ./layer { TooManyPaths }
import ./measure { WeightCount }
import ./ranking { Candidate }
import ./report

// Measures and ranks convolutional codes. A code is its taps in octal, as in 171,133, and may end
// with a schedule that has a 0 for each omitted bit, as in 171,133/110,101.
type Command =
  | rank(codes: List<Text>, RankOptions)  // compare codes, each written as CODE or NAME=CODE
  | encode(code: Text, bits: Text)        // print the bits that a code sends for a message

data RankOptions {
  file: cli.FileOrDash?,     // read more codes from this file, one on each line
  weights: WeightCount = 5,  // count the paths of N weights, starting with the distance
}

Command is cli.Cli
RankOptions is cli.Cli { file as "-f --file FILE", weights as "-w --weights N" }

// The command can't do what it was asked to.
type Refusal { message: Text }

type Outcome { output: Text, exit_code: u8 = 0 }

fn run(command: Command) -> Outcome {
  match command {
    :rank(codes, options) => rank(codes, options)
    :encode(notation, bits) => encode(notation, bits)
  }
}

fn rank(codes: [Text], options: RankOptions) -> Outcome {
  var all = codes.map(text => candidates.parse(text))
  if options.file is some(file) { all.append(read_candidates(file.path())) }
  if all.is_empty() { fail Refusal { message: "there are no codes to rank" } }
  compare(all, options.weights)
}

fn read_candidates(path: Path?) -> List<Candidate> {
  var all = List<Candidate>(), number = 0
  io.reader_or_stdin(path).each_line(line => {
    number += 1
    text = line.utf8() else fail Refusal { message: "line {number} isn't UTF-8" }
    found = candidates.parse_line(text) catch e { fail Refusal { message: "line {number}: {e}" } }
    if found is some(candidate) { all.push(candidate) }
  })

  all
}

fn compare(all: [Candidate], weights: WeightCount) -> Outcome {
  standings = ranking.rank(all, weights)
  is_any_sound = standings.any(each => not each.ranked.is_empty())
  Outcome { output: report.text(standings), exit_code: if is_any_sound { 0 } else { 1 } }
}

fn encode(notation: Str, bits: Str) -> Outcome {
  code = candidates.parse(notation).code
  message = parse_bits(bits) else fail Refusal { message: "a message is written in 0s and 1s" }
  Outcome { output: "{bits_text(code.encode(message))}\n" }
}

fn main() -> u8 {
  command = cli.read<Command>("convrank") catch e { return cli.report(e) }
  outcome = run(command) catch failure {
    message: Text = match failure {
      Refusal(refusal) => refusal.message
      BadCandidate(bad) => "{bad}"
      io.Error(error) => "{error}"
      TooManyPaths(_) => "there are too many paths to count exactly, so ask for fewer --weights"
    }

    return io.report(2, "convrank: {system.unquoted_line(message)}")
  }

  io.with_stdout(add => add(outcome.output)) catch e {
    return io.report(3, "convrank: the output is incomplete: {e}")
  }

  outcome.exit_code
}
