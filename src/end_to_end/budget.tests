// What `--ber` and `--ebn0` add to a report. The budget of a search is in search.tests.
import server/scenarios { run_command, write_file }
import /src/main { budget_of, refused, with_tool }

test "--ber adds what each code needs, least first, whatever its rate" with scenarios {
  expected = """
    Budget for a bit error rate of 1e-5

    code             rate  states    needs
    voyager           1/2      64  4.20 dB
    171,133/101,110   3/4      64  5.16 dB
    163,135/111,100   3/4      64  5.20 dB
    7,5               1/2       4  5.91 dB
    6,5               1/2       4        -  rejected: catastrophic

    """
  with_tool(() => {
    expect budget_of("rank voyager=171,133 7,5 6,5 163,135/111,100 171,133/101,110", "--ber 1e-5")
      == (expected, 0)
  })
}

test "the size limit counts columns as they're written, and ties keep the report's order"
    with scenarios {
  expected = """
    Budget for a bit error rate of 1E-5

    code  rate  states    needs
    b      1/2       1  9.59 dB
    a      1/1       1  9.59 dB
    over   1/2  262144        -  too large to bound
    bad    1/2  524288        -  rejected: catastrophic
    lost   2/1       1        -  rejected: catastrophic

    """
  codes = "bad=2000001,2000001 lost=1/10 a=1 over=1000001,1000003/11,11 b=1,1"
  with_tool(() => {
    expect budget_of("rank -w 1 {codes}", "--ber 2 --ber 1E-5") == (expected, 0)
  })
}

test "a budget doesn't change what happens when every code is catastrophic" with scenarios {
  with_tool(() => {
    expect budget_of("rank 6,5", "--ber 0.01").1 == 1
    expect run_command("search --taps 6,5 --ber 0.01") == run_command("search --taps 6,5")
  })
}

test "--ebn0 adds each code's margin and bound, and marks those that are enough" with scenarios {
  expected = """
    Budget for a bit error rate of 1e-5 at 5.20 dB

    code             rate  states    needs    margin   bound
    163,135/111,100   3/4      64  5.20 dB   0.00 dB  9.7e-6  enough
    7,5               1/2       4  5.91 dB  -0.71 dB  6.2e-5
    6,5               1/2       4        -         -       -  rejected: catastrophic

    """
  with_tool(() => {
    expect budget_of("rank 6,5 7,5 163,135/111,100", "--ber 1e-5 --ebn0 5.2").0
      .starts_with(expected)
  })
}

test "each rate has a closing line, in the report's order" with scenarios {
  expected = """
    Budget for a bit error rate of 1e-5 at 5.20 dB

    code     rate  states    needs    margin   bound
    is95      1/2     256  3.61 dB   1.59 dB  6.9e-9  enough
    voyager   1/2      64  4.20 dB   1.00 dB  2.1e-7  enough
    23,35     1/2      16  5.04 dB   0.16 dB  6.0e-6  enough
    dvb34     3/4      64  5.16 dB   0.04 dB  8.5e-6  enough
    wide      3/4      64  5.20 dB   0.00 dB  9.7e-6  enough
    7,5       1/2       4  5.91 dB  -0.71 dB  6.2e-5
    dvb78     7/8      64  6.07 dB  -0.87 dB  2.6e-4
    bad       1/2       4        -         -       -  rejected: catastrophic

    At rate 7/8, none is shown to be enough
    At rate 1/2, the smallest that is enough is 23,35
    At rate 3/4, the smallest that is enough is wide (163,135/111,100)

    """
  with_tool(() => {
    write_file(
      "codes.txt",
      """
        dvb78=171,133/1000101,1111010
        is95=753,561
        voyager=171,133
        23,35
        7,5
        wide=163,135/111,100
        dvb34=171,133/101,110
        bad=6,5
        """,
    )
    expect budget_of("rank --file codes.txt", "--ber 1e-5 --ebn0 5.2") == (expected, 0)
  })
}

test "of the smallest codes that are enough, the higher ranked is named, though it needs more"
    with scenarios {
  expected = """
    Budget for a bit error rate of 0.00001 at 4.19 dB

    code     rate  states    needs    margin   bound
    753,561   1/2     256  3.61 dB   0.58 dB  7.7e-7  enough
    773,545   1/2     256  3.71 dB   0.48 dB  1.3e-6  enough
    voyager   1/2      64  4.20 dB  -0.01 dB  1.1e-5

    At rate 1/2, the smallest that is enough is 773,545

    """
  with_tool(() => {
    expect budget_of(
      "rank --weights 1 voyager=171,133 753,561 773,545",
      "--ebn0 9 --ber 0.00001 --ebn0 4.19",
    ) == (expected, 0)
  })
}

test "a tiny bound isn't spelled out, and a large code gets none" with scenarios {
  expected = """
    Budget for a bit error rate of 1e-15 at 14.00 dB

    code     rate  states     needs    margin    bound
    voyager   1/2      64   8.46 dB   5.54 dB   <1e-30  enough
    twice     1/2       4  11.01 dB   2.99 dB  1.9e-29  enough
    7,5       1/2       4  11.01 dB   2.99 dB  1.9e-29  enough
    plain     1/1       1  14.99 dB  -0.99 dB  6.9e-13
    long      1/2  524288         -         -        -  too large to bound
    6,5       1/2       4         -         -        -  rejected: catastrophic

    At rate 1/2, the smallest that is enough is twice (7,5/11,11)
    At rate 1/1, none is shown to be enough

    """
  with_tool(() => {
    codes = "rank --weights 2 6,5 long=2000001,2000003 twice=7,5/11,11 7,5 plain=1 voyager=171,133"
    expect budget_of(codes, "--ber 1e-15 --ebn0 14") == (expected, 0)
  })
}

test "if no code is enough, the exit code is 1" with scenarios {
  expected = """
    Budget for a bit error rate of 0.01 at 1.85 dB

    code     rate  states    needs    margin  bound
    voyager   1/2      64  2.68 dB  -0.83 dB      -
    7,5       1/2       4  3.06 dB  -1.21 dB      -

    At rate 1/2, none is shown to be enough

    """
  with_tool(() => {
    expect budget_of("rank voyager=171,133 7,5", "--ber 0.01 --ebn0 1.85") == (expected, 1)
  })
}

test "a bad --ber is refused, even by a search that would find nothing" with scenarios {
  with_tool(() => {
    expect run_command("{each("rank 7,5", "search --taps 6,5")} --ber {each("0.02", "-1e-5", "x")}")
      == refused("--ber takes a bit error rate from 1e-15 to 0.01, written like 0.00001 or 2.5e-7")
  })
}

test "a bad --ebn0 is refused, and so is one with no --ber" with scenarios {
  command = each("rank 171,133", "search --window 3", "search --taps 6,5")
  with_tool(() => {
    expect run_command("{command} --ebn0 4.5") == refused("--ebn0 requires --ber")
    for level in ["4.125", "-1", "60.01"] {
      expect run_command("{command} --ber 1e-5 --ebn0 {level}")
        == refused("--ebn0 takes a number of dB from 0 to 60, with two decimals at most")
    }
  })
}
