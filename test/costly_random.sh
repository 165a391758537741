#!/bin/sh
# Runs the built program, $PROGRAM, on random codes of the same kinds as those in costly.sh.
set -eu
. "$(dirname "$0")/helpers.sh"

# Prints this many random tap patterns with a window of 30, which a seed repeats with any awk.
random_taps() {
  awk -v count="$1" -v state="$2" '
    function below(end) { state = state * 48271 % 2147483647; return int(state / 7) % end }

    BEGIN {
      while (count--) {
        printf "%d", 4 + below(4)
        for (i = 0; i < 8; i++) printf "%d", below(8)
        printf "%d%s", 1 + 2 * below(4), count ? "," : ""
      }
    }'
}

# Checks that the default gives a report, and that it's just what asking for its weights gives.
expect_default_report() {
  rank "$1"
  mv out default
  rank --weights "$(awk '$1 == "weight" { print NF - 1 }' default)" "$1"
  diff default out || { echo "$1: the default changed the report"; exit 1; }
}

# Prints a code with this schedule and random taps. About half of them are catastrophic, so it
# takes the first that isn't.
random_code() {
  for seed in 1 2 3 4 5 6 7 8 9 10; do
    code=$(random_taps "$1" $seed)/$2
    "$PROGRAM" rank --weights 1 "$code" > /dev/null && break
  done

  echo "$code"
}

# These send all of their bits in one column, and nothing in the rest.
for columns in 6 8 10 12; do
  row=1$(repeat 0 $((columns - 1)))
  expect_default_report "$(random_code $((columns + 1)) "$(repeat $row, $columns)$row")"
done

# A systematic code can be costly in either direction, by where its lone tap is in the window.
for lone_tap in 1 20 100000000 4000000000; do
  columns=$((7 + ${#lone_tap}))
  rows=$(repeat 1 $columns),1$(repeat 0 $((columns - 1)))
  expect_default_report "$lone_tap,$(random_taps 1 $columns)/$rows"
done
