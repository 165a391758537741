// What `rank --brief` prints.
import random
import server/scenarios { CommandResult, run_command, write_file }
import /src/code { Code, parse_bits }
import /src/main { refused, with_tool }
import /src/model
import ./names { file_of, index_of, title_of }
import ./printed { case_of, paragraphs_of, read_case }

fn ones_sent_for(code: Code, input: Str) -> Int {
  code.encode(parse_bits(input) else panic("an input is bits")).count(bit => bit)
}

// A case that later codes can share, and its place among the paragraphs.
data SharedCase { place: Int, input: Text }

// Works out what --brief should print from the text of a run without it, whose codes are named by
// their indexes.
fn brief_by_model(full: Str, codes: [Code]) -> Text {
  var paragraphs = List<Text>(), shared_cases = Map<Text, SharedCase>()
  for paragraph in paragraphs_of(full) {
    if read_case(paragraph) is some(case) and case.distance() is some(distance) {
      code = codes[index_of(case.title)]
      in_common = "{code.rate()} {code.states()} {code.period()} {case.counts.join("\n")}"
      if shared_cases.get(in_common) is some(first) {
        paragraphs[first.place].add("\n  also    {case.title}")
        if ones_sent_for(code, first.input) != distance {
          paragraphs[first.place].add("\n    input {case.input}")
        }

        continue
      }

      shared_cases[in_common] = SharedCase { place: paragraphs.size, input: case.input }
    }

    paragraphs.push(paragraph)
  }

  "{paragraphs.join("\n\n")}\n"
}

// Turning a schedule or mirroring a code keeps its counts, but moves its closest paths.
fn alike_variant(code: Code, edit rng: random.Rng) -> Code {
  turned = model.turned(code, rng.below(code.period()))
  if rng.below(2) == 0 { turned } else { model.mirrored(turned) }
}

test "with --brief, codes that are alike share the case of the highest ranked" with scenarios {
  expected = """
    Rate 1/2: use is95 (753,561)

    rank  code     states  distance  paths/bit  errors/bit    gain
       1  is95        256        12      11.00       33.00  7.8 dB  recommended
       2  voyager      64        10      11.00       36.00  7.0 dB  best for its size
       3  wifi         64        10      11.00       36.00  7.0 dB
       4  dvb-s        64        10      11.00       36.00  7.0 dB
       5  gsm          16         7       2.00        4.00  5.4 dB  best for its size

    is95 (753,561): distance 12
      weight  12  13   14  15    16
      paths   11   0   50   0   286
      errors  33   0  281   0  2179
      input   1100000000
      sends   11010100101110100111

    voyager (171,133): distance 10
      weight  10  11   12  13    14
      paths   11   0   38   0   193
      errors  36   0  211   0  1404
      input   11000000
      sends   1101010011011011
      also    wifi (133,171)
      also    dvb-s (171,133)

    gsm (23,33): distance 7
      weight  7   8   9  10   11
      paths   2   4   6  15   37
      errors  4  12  26  74  205
      input   1110000
      sends   11101010000011

    """
  with_tool(() => {
    write_file(
      "proposals.txt",
      """
        # Proposals, merged
        voyager=171,133
        gsm=23,33
        wifi=133,171
        dvb-s=171,133
        is95=753,561

        """,
    )
    expect run_command("rank --brief --file proposals.txt") == CommandResult { stdout: expected }
  })
}

test "codes that share a case needn't be next to each other in the table" with scenarios {
  expected = """
    Rate 1/2: use a (13,5)

    rank  code  states  distance  paths/bit  errors/bit    gain
       1  a          8         5       1.00        1.00  4.0 dB  recommended
       2  b          8         5       1.00        1.00  4.0 dB
       3  c          8         5       1.00        1.00  4.0 dB

    a (13,5): distance 5
      weight  5  6   7   8   9
      paths   1  2   5   8  13
      errors  1  6  19  34  71
      input   1000
      sends   10011011
      also    c (5,13)

    b (13,11): distance 5
      weight  5  6  7   8   9
      paths   1  1  2   6  13
      errors  1  2  6  20  55
      input   1000
      sends   11001011

    """
  with_tool(() => {
    expect run_command("rank --brief a=13,5 b=13,11 c=5,13") == CommandResult { stdout: expected }
  })
}

test "--brief compares only the weights that are counted" with scenarios {
  expected = """
    Rate 1/2: use a (13,5)

    rank  code  states  distance  paths/bit  errors/bit    gain
       1  a          8         5       1.00        1.00  4.0 dB  recommended
       2  b          8         5       1.00        1.00  4.0 dB
       3  c          8         5       1.00        1.00  4.0 dB

    a (13,5): distance 5
      weight  5
      paths   1
      errors  1
      input   1000
      sends   10011011
      also    b (13,11)
      also    c (5,13)

    """
  with_tool(() => {
    expect run_command("rank --brief --weights 1 a=13,5 b=13,11 c=5,13")
      == CommandResult { stdout: expected }
  })
}

test "--brief keeps rates and schedules' lengths apart, and names a code each time that it's given"
    with scenarios {
  expected = """
    Rate 3/4: use dvb (171,133/101,110)

    rank  code  states  distance  paths/bit  errors/bit    gain
       1  dvb       64         5       2.67       14.00  5.7 dB  recommended
       2  wifi      64         5       2.67       14.00  5.7 dB

    dvb (171,133/101,110): distance 5, counts per 3 message bits
      weight   5    6     7      8      9
      paths    8   31   160    892   4512
      errors  42  201  1492  10469  62935
      input   01100111000000
      sends   0010010000000001101
      also    wifi (133,171/110,101)

    Rate 1/2: use 7,5

    rank  code       states  distance  paths/bit  errors/bit    gain
       1  7,5             4         5       1.00        1.00  4.0 dB  recommended
       2  7,5/11,11       4         5       1.00        1.00  4.0 dB
       3  7,5             4         5       1.00        1.00  4.0 dB

    7,5: distance 5
      weight  5  6   7   8   9
      paths   1  2   4   8  16
      errors  1  4  12  32  80
      input   100
      sends   111011
      also    7,5

    7,5/11,11: distance 5, counts per 2 message bits
      weight  5  6   7   8    9
      paths   2  4   8  16   32
      errors  2  8  24  64  160
      input   0100
      sends   00111011

    """
  with_tool(() => {
    expect run_command("rank --brief dvb=171,133/101,110 7,5 7,5/11,11 wifi=133,171/110,101 7,5")
      == CommandResult { stdout: expected }
  })
}

test "with --brief, a code that the case's input doesn't fit has its own" with scenarios {
  expected = """
    Rate 1/2: use 773,545

    rank  code     states  distance  paths/bit  errors/bit    gain
       1  773,545     256        12       9.00       38.00  7.8 dB  recommended
       2  677,515     256        12       9.00       38.00  7.8 dB

    773,545: distance 12
      weight  12   13   14   15    16
      paths    9   18   29   75   174
      errors  38  106  238  581  1494
      input   101110111100000000
      sends   111000100000000000000001011110000111
      also    677,515
        input 10100000000

    """
  with_tool(() => {
    expect run_command("rank --brief 773,545 677,515") == CommandResult { stdout: expected }
  })
}

test "each code that shares a case is tried on the case's input, and not on the one above it"
    with scenarios {
  expected = """
    Rate 3/4: use a (171,133/101,110)

    rank  code  states  distance  paths/bit  errors/bit    gain
       1  a         64         5       2.67       14.00  5.7 dB  recommended
       2  b         64         5       2.67       14.00  5.7 dB
       3  c         64         5       2.67       14.00  5.7 dB
       4  d         64         5       2.67       14.00  5.7 dB

    a (171,133/101,110): distance 5, counts per 3 message bits
      weight   5    6     7      8      9
      paths    8   31   160    892   4512
      errors  42  201  1492  10469  62935
      input   01100111000000
      sends   0010010000000001101
      also    b (171,133/011,101)
        input 1100111000000
      also    c (133,171/110,101)
      also    d (171,133/011,101)
        input 1100111000000

    """
  codes = "a=171,133/101,110 b=171,133/011,101 c=133,171/110,101 d=171,133/011,101"
  with_tool(() => {
    expect run_command("rank --brief {codes}") == CommandResult { stdout: expected }
  })
}

test "with --brief, a rejected code keeps its own case" with scenarios {
  expected = """
    Rate 1/2: no code can be recommended

    rank  code  states  distance  paths/bit  errors/bit  gain
       -  x          4         -          -           -     -  rejected: catastrophic
       -  y          4         -          -           -     -  rejected: catastrophic

    x (6,5): catastrophic, since endless 1s in the input can change just 3 sent bits
      input   111111111111111111111111111...
      sends   110100000000000000000000000000000000000000000000000000...

    y (6,5): catastrophic, since endless 1s in the input can change just 3 sent bits
      input   111111111111111111111111111...
      sends   110100000000000000000000000000000000000000000000000000...

    """
  with_tool(() => {
    expect run_command("rank --brief x=6,5 y=6,5")
      == CommandResult { exit_code: 1, stdout: expected }
  })
}

test "with --brief, every code still has its row in the budget" with scenarios {
  expected = """
    Rate 1/2: use voyager (171,133)

    rank  code     states  distance  paths/bit  errors/bit    gain
       1  voyager      64        10      11.00       36.00  7.0 dB  recommended
       2  117,155      64        10      11.00       36.00  7.0 dB
       3  7,5           4         5       1.00        1.00  4.0 dB  best for its size

    voyager (171,133): distance 10
      weight  10  11   12  13    14
      paths   11   0   38   0   193
      errors  36   0  211   0  1404
      input   11000000
      sends   1101010011011011
      also    117,155

    7,5: distance 5
      weight  5  6   7   8   9
      paths   1  2   4   8  16
      errors  1  4  12  32  80
      input   100
      sends   111011

    Budget for a bit error rate of 1e-5 at 5.20 dB

    code     rate  states    needs    margin   bound
    voyager   1/2      64  4.20 dB   1.00 dB  2.1e-7  enough
    117,155   1/2      64  4.20 dB   1.00 dB  2.1e-7  enough
    7,5       1/2       4  5.91 dB  -0.71 dB  6.2e-5

    At rate 1/2, the smallest that is enough is voyager (171,133)

    """
  with_tool(() => {
    expect run_command("rank --ber 1e-5 --ebn0 5.2 voyager=171,133 7,5 117,155 --brief")
      == CommandResult { stdout: expected }
  })
}

test "without --brief, codes that are alike keep their own cases" with scenarios {
  expected = """
    Rate 1/2: use old (7,5)

    rank  code  states  distance  paths/bit  errors/bit    gain
       1  old        4         5       1.00        1.00  4.0 dB  recommended
       2  new        4         5       1.00        1.00  4.0 dB

    old (7,5): distance 5
      weight  5  6   7   8   9
      paths   1  2   4   8  16
      errors  1  4  12  32  80
      input   100
      sends   111011

    new (5,7): distance 5
      weight  5  6   7   8   9
      paths   1  2   4   8  16
      errors  1  4  12  32  80
      input   100
      sends   110111

    """
  with_tool(() => {
    expect run_command("rank old=7,5 new=5,7") == CommandResult { stdout: expected }
  })
}

test "--brief is only for rank, and takes no value" with scenarios {
  with_tool(() => {
    expect run_command("rank --help").stdout.contains("--brief")
    expect run_command("rank --brief --brief 7,5 5,7") == run_command("rank --brief 7,5 5,7")
    expect run_command("rank --brief=yes 7,5")
      == refused("--brief doesn't take a value (see --help)")
    expect run_command("search -k 3 --brief") == refused("unknown option --brief (see --help)")
  })
}

test "--brief folds the cases that are alike, and changes nothing else" (seed: u32) with scenarios {
  var rng = random.new(seed)
  pool = List.filled_by(12, _ => model.random_code(edit rng, 3))
  codes = List.filled_by(16, _ => pool[rng.below(pool.size)])
  input = file_of(codes)
  options = ["", "-w 1", "-w 2 --ber 1e-5", "-w 1 --ber 1e-5 --ebn0 6"][rng.below(4)]
  with_tool(() => {
    full = run_command("rank -f - {options}", input: input)
    expect full.stderr == ""
    expect run_command("rank --brief -f - {options}", input: input)
      == CommandResult { exit_code: full.exit_code, stdout: brief_by_model(full.stdout, codes) }
  })
}

test "with --brief, every distance can be checked from what's printed" (seed: u32) with scenarios {
  var rng = random.new(seed)
  pool = List.filled_by(4, _ => model.random_code(edit rng, 4))
  codes = List.filled_by(16, index => alike_variant(pool[index % pool.size], edit rng))
  input = file_of(codes)
  with_tool(() => {
    brief = run_command("rank --brief -w 1 -f -", input: input).stdout
    expect brief == brief_by_model(run_command("rank -w 1 -f -", input: input).stdout, codes)
    for index, code in codes {
      if model.is_catastrophic(code) { continue }
      title = title_of(index, code)
      expect ones_sent_for(code, case_of(brief, title).input_for(title)) == model.closest(code).0
    }
  })
}
