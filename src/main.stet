// convrank: measures and ranks convolutional codes. This module has all of the input and output.
import cli
import io
import system
import ./code { Code, bits_text, parse_bits }

// Measures and ranks convolutional codes. A code is its taps in octal, as in 171,133, and may end
// with a schedule that has a 0 for each omitted bit, as in 171,133/110,101.
type Command =
  | encode(code: Text, bits: Text)  // print the bits that a code sends for a message

Command is cli.Cli

// The command can't do what it was asked to.
type Refusal { message: Text }

fn run(command: Command) -> Text {
  match command {
    :encode(notation, bits) => encode(notation, bits)
  }
}

fn encode(notation: Str, bits: Str) -> Text {
  code = Code.parse(notation) catch e { fail Refusal { message: "{notation}: {e.message}" } }
  message = parse_bits(bits) else fail Refusal { message: "a message is written in 0s and 1s" }
  "{bits_text(code.encode(message))}\n"
}

fn main() -> u8 {
  command = cli.read<Command>("convrank") catch e { return cli.report(e) }
  output = run(command) catch refusal {
    return io.report(2, "convrank: {system.unquoted_line(refusal.message)}")
  }

  io.with_stdout(add => add(output)) catch e {
    return io.report(3, "convrank: the output is incomplete: {e}")
  }

  0
}
