// How `rank` reads its candidates, and what it reports of them.
import random
import server/scenarios { CommandResult, run_command, write_file }
import /src/code { bits_text, parse_bits }
import /src/main { refused, with_tool }
import /src/model
import ./names { file_of, index_of, name_of, named, title_of }
import ./printed { advice_in, case_of }

test "rank prints a table for each rate, and each code's weakest case" with scenarios {
  expected = """
    Rate 1/2: use 15,17

    rank  code   states  distance  paths/bit  errors/bit    gain
       1  15,17       8         6       1.00        2.00  4.8 dB  recommended
       2  small       4         5       1.00        1.00  4.0 dB  best for its size
       3  7,4         4         4       2.00        3.00  3.0 dB
       -  6,5         4         -          -           -       -  rejected: catastrophic

    15,17: distance 6
      weight  6  7
      paths   1  3
      errors  2  7
      input   11000
      sends   1100101011

    small (7,5): distance 5
      weight  5  6
      paths   1  2
      errors  1  4
      input   100
      sends   111011

    7,4: distance 4
      weight  4  5
      paths   2  0
      errors  3  0
      input   100
      sends   111010

    6,5: catastrophic, since endless 1s in the input can change just 3 sent bits
      input   111111111111111111111111111...
      sends   110100000000000000000000000000000000000000000000000000...

    Rate 3/4: use 133,171/110,101

    rank  code             states  distance  paths/bit  errors/bit    gain
       1  133,171/110,101      64         5       2.67       14.00  5.7 dB  recommended

    133,171/110,101: distance 5, counts per 3 message bits
      weight   5    6
      paths    8   31
      errors  42  201
      input   01100111000000
      sends   0010100000000001011

    """
  with_tool(() => {
    expect run_command("rank -w 2 6,5 7,4 133,171/110,101 15,17 -f codes")
      == CommandResult { stdout: expected }
  })
}

test "with only catastrophic codes, nothing is recommended and the exit code is 1" with scenarios {
  with_tool(() => {
    outcome = run_command("rank -f -", input: "6,5\n3,3")
    expect outcome.exit_code == 1
    expect outcome.stdout.starts_with("Rate 1/2: no code can be recommended\n")
    expect outcome.stdout.count("recommended") == 1
  })
}

test "the advice says which code it means, when a catastrophic one has the same name"
    with scenarios {
  with_tool(() => {
    expect run_command("rank ours=6,5 ours=7,5").stdout.starts_with("Rate 1/2: use ours (7,5)\n")
    expect run_command("rank 6,5 6,5=7,5").stdout.starts_with("Rate 1/2: use 6,5 (7,5)\n")
  })
}

test "the printed advice and examples agree with the model" (seed: u32) with scenarios {
  var rng = random.new(seed)
  codes = List.filled_by(8, _ => model.random_code(edit rng, 3))
  with_tool(() => {
    outcome = run_command("rank -w 1 -f -", input: file_of(codes))
    expect outcome.exit_code == if codes.all(code => model.is_catastrophic(code)) { 1 } else { 0 }
    for index, code in codes {
      title = title_of(index, code)
      case = case_of(outcome.stdout, title)
      expect case.title == title
      expect case.sends == bits_text(code.encode(parse_bits(case.input) else panic("it's bits")))
      ones = case.sends.count("1")
      if model.is_catastrophic(code) {
        expect case.verdict.starts_with(
          "catastrophic, since endless 1s in the input can change just {ones} sent"
        )
        expect not outcome.stdout.contains("use {name_of(index)}")
        continue
      }

      (distance, paths) = model.closest(code)
      expect case.distance() == distance and ones == distance

      advised = codes[index_of(advice_in(outcome.stdout, "{code.rate()}"))]
      (best_distance, best_paths) = model.closest(advised)
      expect advised.rate() == code.rate()
      expect (-best_distance, best_paths * code.period()) <= (-distance, paths * advised.period())
    }
  })
}

test "codes from arguments, standard input and a file are ranked together" with scenarios {
  expected = """
    Rate 1/2: use padded (133,171)

    rank  code    states  distance  paths/bit  errors/bit    gain
       1  padded      64        10      11.00       36.00  7.0 dB  recommended
       2  gsm         16         7       2.00        4.00  5.4 dB  best for its size
       3  7,5          4         5       1.00        1.00  4.0 dB  best for its size

    padded (133,171): distance 10
      weight  10  11
      paths   11   0
      errors  36   0
      input   11000000
      sends   1110100011100111

    gsm (23,33): distance 7
      weight  7   8
      paths   2   4
      errors  4  12
      input   1110000
      sends   11101010000011

    7,5: distance 5
      weight  5  6
      paths   1  2
      errors  1  4
      input   100
      sends   111011

    Rate 1/1: no code can be recommended

    rank  code   states  distance  paths/bit  errors/bit  gain
       -  lossy       1         -          -           -     -  rejected: catastrophic

    lossy (1,1/10,10): catastrophic, since endless 1s in the input can change just 0 sent bits
      input   01010101010101010101010101...
      sends   00000000000000000000000000...

    """
  input = "# From an old table\r\n\r\npadded = 554,744  # 133,171\rgsm=23,33\r\n"
  with_tool(() => {
    write_file("more.txt", "lossy=1,1/10,10\n")
    expect run_command("rank --weights 2 --file - --file more.txt 7,5", input: input)
      == CommandResult { stdout: expected }
  })
}

test "a second --file doesn't replace the first" with scenarios {
  with_tool(() => {
    write_file("better", "171,133\n")
    expect run_command("rank -f better -f codes") == run_command("rank 171,133 small=7,5")
  })
}

test "a comment ends at a carriage return" with scenarios {
  with_tool(() => {
    expect run_command("rank -f -", input: "7,5 # old\r171,133\r")
      == run_command("rank 7,5 171,133")
  })
}

test "every candidate is ranked, however they're spread over arguments and files" (seed: u32)
    with scenarios {
  var rng = random.new(seed)
  groups = List.filled_by(1 + rng.below(5), group => {
    List.filled_by(rng.below(4), index => named(10 * group + index, model.random_code(edit rng, 3)))
  })

  ending = each("\n", "\r\n", "\r")
  separators: List<Text> = [ending, " # a comment{ending}", "{ending}{ending}# 7,5{ending}"]
  files = groups[1..].map(group => group.join(separators[rng.below(separators.size)]))
  piped = rng.below(files.size + 1)
  with_tool(() => {
    var arguments = copy groups[0], input = ""
    for index, text in files {
      if index == piped {
        input = text
        arguments.push("-f -")
      } else {
        write_file("file{index}", text)
        arguments.push("-f file{index}")
      }
    }

    expect run_command("rank {arguments.join(" ")}", input: input)
      == run_command("rank {groups.flat_map(group => group).join(" ")}")
  })
}

test "rank refuses bad input, and prints no partial report" with scenarios {
  with_tool(() => {
    expect run_command("rank") == refused("there are no codes to rank")
    expect run_command("rank 7,5 7,5/11")
      == refused("7,5/11: a schedule needs one row for each tap pattern")
    expect run_command("rank -f -", input: "7,5\n\n7,0")
      == refused("line 3: 7,0: a tap pattern of 0 taps nothing")
    write_file("codes.txt", "voyager=171,133\n\nuneven=7,5/11,1\n")
    expect run_command("rank 7,5 --file codes.txt") == refused(
      "codes.txt: line 3: uneven=7,5/11,1: a schedule's rows must all be the same length"
    )
    write_file("binary", [u8(0xff)])
    expect run_command("rank -f codes -f binary") == refused("binary: line 1 isn't UTF-8")
    expect run_command("rank -f missing") == refused("\"missing\": no such file or folder")
    expect run_command("rank -w 0 7,5") == refused("--weights: must be at least 1 (see --help)")
    expect run_command("rank -w 100 7,5")
      == refused("there are too many paths to count exactly, so ask for fewer --weights")
  })
}
