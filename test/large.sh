#!/bin/sh
# Runs the built program, $PROGRAM, on the longest windows, a long search and a long list.
# Unlike the tests, it uses several cores.
set -eu
. "$(dirname "$0")/helpers.sh"

# Feeds the report's first example back through the encoder, and counts the 1s.
expect_example() {
  input=$(awk '$1 == "input" { print $2; exit }' out)
  ones=$("$PROGRAM" encode "$1" "$input" | tr -cd 1 | wc -c)
  [ "$ones" -eq "$2" ] || { echo "$1: $input sends $ones 1s, and not $2"; exit 1; }
}

test "$("$PROGRAM" encode 171,133 1000000)" = 11101111000111

# Galileo's code has a published distance of 35.
"$PROGRAM" rank 46321,51271,63667,70535 > out
expect_line '46321,51271,63667,70535: distance 35'
expect_example 46321,51271,63667,70535 35

# Layland and Lushbaugh's code has the longest window allowed, and a published distance of 28.
"$PROGRAM" rank 36264051521,34430236107 > out
expect_line '36264051521,34430236107: distance 28'
expect_example 36264051521,34430236107 28

# Five weights of this one wouldn't fit in memory, so the default has to stop sooner.
code=36264051521,34430236107/111111010000011,100000101111100
"$PROGRAM" rank $code > out
expect_line "$code: distance 8, counts per 15 message bits"
expect_example $code 8

# The published optimum for a window of 14 has distance 16, with one closest path.
"$PROGRAM" search --window 14 > out
expect_line ' 1 37505,22327 8192 16 1.00 2.00 9.0 dB recommended'

# In a long list, the first small code is still marked as the best for its size.
long_list > codes
"$PROGRAM" rank --weights 1 --file codes > out
expect_line 'Rate 1/2: use b0 (15,17)'
expect_line ' 50001 a0 4 5 1.00 1.00 4.0 dB best for its size'

# With --brief, that list has two cases, and every other code has a line in one of them.
"$PROGRAM" rank --brief --weights 1 --file codes > out
test "$(grep -c ': distance' out)" -eq 2
test "$(grep -c '^  also' out)" -eq 99998
expect_line ' also a49999 (7,5)'
