// What `search` prints, with and without a budget.
import random
import server/scenarios { CommandResult, run_command }
import /src/code { Code }
import /src/main { budget_of, refused, with_tool }
import /src/model
import ./printed { cases_in }

const search_caveat =
  "Only the codes listed have a budget, and another in the family may need less\n"

// Returns the codes that have a distance in a search's report.
fn winners_in(report: Str) -> List<Text> {
  cases_in(report).filter(case => case.distance() is not none).map(case => case.title)
}

// Tries every schedule for two taps that sends three bits in two columns.
fn has_safe_schedule(taps: Str) -> Bool {
  ["11,10", "11,01", "10,11", "01,11"].any(rows => {
    not model.is_catastrophic(Code.parse("{taps}/{rows}") catch e { panic("{e.message}") })
  })
}

test "search ranks the best code of each size" with scenarios {
  with_tool(() => {
    expect run_command("search --window 4") == run_command("rank 1,1 3,2 7,5 17,15")
    expect run_command("search --rate 2/3 --taps 171,133 -w 1")
      == run_command("rank 171,133/10,11 -w 1")
    expect run_command("search --rate 2/4 --outputs 3 --window 3").stdout.contains("use 7,")
    expect run_command("search --taps 6,5")
      == CommandResult { exit_code: 1, stdout: "Every code in that family is catastrophic.\n" }
  })
}

test "a search doesn't reduce its rate, and may leave an output unsent" with scenarios {
  expected = """
    Rate 1/2: use 7,7,5/11,00,11

    rank  code            states  distance  paths/bit  errors/bit    gain
       1  7,7,5/11,00,11       4         5       1.00        1.00  4.0 dB  recommended
       2  3,3,2/11,00,11       2         3       1.00        1.00  1.8 dB  best for its size
       3  1,1,1/11,11,00       1         2       1.00        1.00  0.0 dB  best for its size

    7,7,5/11,00,11: distance 5, counts per 2 message bits
      weight  5
      paths   2
      errors  2
      input   0100
      sends   00111011

    3,3,2/11,00,11: distance 3, counts per 2 message bits
      weight  3
      paths   2
      errors  2
      input   10
      sends   1110

    1,1,1/11,11,00: distance 2, counts per 2 message bits
      weight  2
      paths   2
      errors  2
      input   01
      sends   0011

    """
  with_tool(() => {
    expect run_command("search --rate 2/4 --outputs 3 --window 3 --weights 1")
      == CommandResult { stdout: expected }
  })
}

test "a second --taps doesn't replace the first" with scenarios {
  with_tool(() => {
    expect run_command("search -t 171,133 -t 7,5") == run_command("rank 171,133 7,5")
    ranked = run_command("rank 171,133/10,11 7,5/11,10").stdout
    expect run_command("search -r 2/3 -t 171,133 -t 7,5 -t 6,5")
      == CommandResult { stdout: "Every code with the taps 6,5 is catastrophic.\n\n{ranked}" }
  })
}

test "a search begins with the taps that have no safe code, as a report would write them"
    with scenarios {
  expected = """
    Every code with the taps 6,5 is catastrophic.
    Every code with the taps 3,3 is catastrophic.

    Rate 2/3: use 171,133/10,11

    rank  code           states  distance  paths/bit  errors/bit    gain
       1  171,133/10,11      64         6       0.50        1.50  6.0 dB  recommended

    171,133/10,11: distance 6, counts per 2 message bits
      weight  6   7    8     9    10
      paths   1  16   48   158   642
      errors  3  70  285  1276  6160
      input   0111000000
      sends   001010100100101

    """
  with_tool(() => {
    expect run_command("search --rate 2/3 --taps 60,50 --taps 171,133 --taps 3,3")
      == CommandResult { stdout: expected }
  })
}

test "a window that has no safe code gets no line" with scenarios {
  with_tool(() => {
    expect run_command("search --rate 1/1 --window 3") == run_command("rank 1")
  })
}

test "no --taps is lost: each gets a ranked code or is said to be catastrophic" (seed: u32)
    with scenarios {
  var rng = random.new(seed)
  given = List.filled_by(1 + rng.below(6), _ => {
    "{(1 + rng.below(15)).to_radix(8)},{(1 + rng.below(15)).to_radix(8)}"
  })

  written = given.map(taps => Code.parse(taps).notation())
  safe = written.filter(taps => has_safe_schedule(taps))
  dropped = written.filter(taps => not safe.has(taps))
  with_tool(() => {
    outcome = run_command("search -r 2/3 -t {given.join(" -t ")}")
    if safe.is_empty() {
      expect outcome
        == CommandResult { exit_code: 1, stdout: "Every code in that family is catastrophic.\n" }
      return
    }

    rest = run_command("search -r 2/3 -t {safe.join(" -t ")}").stdout
    expect winners_in(rest).map(code => Text(code.cut('/').0)).sorted() == safe.sorted()
    lines = dropped.map(taps => "Every code with the taps {taps} is catastrophic.\n").join("")
    expect outcome == CommandResult { stdout: if lines == "" { rest } else { "{lines}\n{rest}" } }
  })
}

test "search refuses a family that makes no sense" with scenarios {
  with_tool(() => {
    expect run_command("search") == refused("a search needs --window or --taps")
    expect run_command("search -t 7,5 -k 3")
      == refused("--taps can't go with --window or --outputs")
    expect run_command("search -t 7,5/1,1") == refused("--taps takes no schedule")
    expect run_command("search -t 7,5 -r 1/3")
      == refused("there are too few outputs to send that many bits")
    expect run_command("search -k 0").exit_code == 2
    expect run_command("search -k 33").exit_code == 2
  })
}

test "a search's winners get a budget too" with scenarios {
  expected = """
    Budget for a bit error rate of 2.5e-7 at 6.14 dB

    code   rate  states     needs    margin   bound
    35,23   1/2      16   6.14 dB   0.00 dB  2.5e-7  enough
    17,15   1/2       8   6.60 dB  -0.46 dB  1.2e-6
    7,5     1/2       4   7.15 dB  -1.01 dB  5.3e-6
    3,2     1/2       2   9.27 dB  -3.13 dB  3.0e-4
    1,1     1/2       1  11.02 dB  -4.88 dB  2.1e-3

    At rate 1/2, the smallest that is enough is 35,23
    Only the codes listed have a budget, and another in the family may need less

    """
  with_tool(() => {
    expect budget_of("search --window 5", "--ber 2.5e-7 --ebn0 6.14") == (expected, 0)
  })
}

test "a search whose winners aren't enough doesn't speak for the rest of its family"
    with scenarios {
  expected = """
    Budget for a bit error rate of 1e-5 at 4.60 dB

    code   rate  states    needs    margin   bound
    75,53   1/2      32  4.66 dB  -0.06 dB  1.3e-5
    35,23   1/2      16  5.04 dB  -0.44 dB  3.8e-5
    17,15   1/2       8  5.44 dB  -0.84 dB  1.1e-4
    7,5     1/2       4  5.91 dB  -1.31 dB  2.7e-4
    3,2     1/2       2  7.88 dB  -3.28 dB  2.9e-3
    1,1     1/2       1  9.59 dB  -4.99 dB  8.2e-3

    At rate 1/2, none is shown to be enough
    Only the codes listed have a budget, and another in the family may need less

    """
  with_tool(() => {
    expect budget_of("search --window 6", "--ber 1e-5 --ebn0 4.6") == (expected, 1)

    // This code is in that family.
    expect budget_of("rank 77,45", "--ber 1e-5 --ebn0 4.6").0.ends_with("is enough is 77,45\n")
  })
}

test "without --ebn0, a search's budget ends with its table" with scenarios {
  expected = """
    Budget for a bit error rate of 1e-5

    code  rate  states    needs
    7,5    1/2       4  5.91 dB
    3,2    1/2       2  7.88 dB
    1,1    1/2       1  9.59 dB

    """
  with_tool(() => {
    expect budget_of("search --window 3", "--ber 1e-5") == (expected, 0)
  })
}

test "a search with catastrophic taps still has its budget, unless it finds nothing"
    with scenarios {
  expected = """
    Every code with the taps 6,5 is catastrophic.

    Rate 1/2: use 171,133

    rank  code     states  distance  paths/bit  errors/bit    gain
       1  171,133      64        10      11.00       36.00  7.0 dB  recommended

    171,133: distance 10
      weight  10  11   12  13    14
      paths   11   0   38   0   193
      errors  36   0  211   0  1404
      input   11000000
      sends   1101010011011011

    Budget for a bit error rate of 1e-5 at 4.60 dB

    code     rate  states    needs   margin   bound
    171,133   1/2      64  4.20 dB  0.40 dB  2.2e-6  enough

    At rate 1/2, the smallest that is enough is 171,133
    Only the codes listed have a budget, and another in the family may need less

    """
  with_tool(() => {
    expect run_command("search --taps 171,133 --taps 6,5 --ber 1e-5 --ebn0 4.6")
      == CommandResult { stdout: expected }
    expect run_command("search --taps 6,5 --taps 3,3 --ber 1e-5 --ebn0 4.6")
      == CommandResult { exit_code: 1, stdout: "Every code in that family is catastrophic.\n" }
  })
}

test "whenever a search says what's enough, it says that the rest of its family wasn't tried" (
  seed: u32,
) with scenarios {
  var rng = random.new(seed)
  rate = ["1/2", "2/3", "2/4", "3/4"][rng.below(4)]
  kind = each("--window {1 + rng.below(3)}", "--taps {["7,5", "15,17", "7,5,3"][rng.below(3)]}")
  budget = each("", "--ber 1e-5", "--ber 1e-5 --ebn0 {rng.below(12)}")
  with_tool(() => {
    searched = run_command("search --rate {rate} {kind} {budget}")
    ranked = run_command("rank {winners_in(searched.stdout).join(" ")} {budget}")
    ending = if ranked.stdout.contains("\nAt rate ") { search_caveat } else { "" }
    expect searched == CommandResult { ..ranked, stdout: "{ranked.stdout}{ending}" }
  })
}
