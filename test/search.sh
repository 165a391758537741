#!/bin/sh
# Compares the built program's search, on several cores, with ranking every code in the family.
# The ranking is proved, and shares none of the search's symmetries or shortcuts.
set -eu

# Prints every code that has this many outputs and columns, and sends this many bits. Its taps are
# either those given, or any that fit in the window.
every_code() {
  awk -v outputs="$1" -v columns="$2" -v sent="$3" -v window="$4" -v given="$5" '
    function add_schedules(text, place, left) {
      if (left < 0 || left > outputs * columns - place) return
      if (place == outputs * columns) { schedules[count++] = text; return }
      if (place > 0 && place % columns == 0) text = text ","
      add_schedules(text "0", place + 1, left)
      add_schedules(text "1", place + 1, left - 1)
    }

    function print_codes(taps, left,    i) {
      if (left == 0) for (i = 0; i < count; i++) print taps "/" schedules[i]
      else for (i = 1; i < 2 ^ window; i++)
        print_codes(taps (taps == "" ? "" : ",") sprintf("%o", i), left - 1)
    }

    BEGIN { count = 0; add_schedules("", 0, sent); print_codes(given, given == "" ? outputs : 0) }'
}

# Prints the distance, paths and errors of a report's best code for each decoder size.
best_of_each_size() {
  awk '$8 == "dB" && !seen[$3]++ { print $3, $4, $5, $6 }' | sort -n
}

# Takes the outputs, columns, sent bits, window and given taps, and then the search's own options.
compare() {
  every_code "$1" "$2" "$3" "$4" "$5" > codes
  rate="$2/$3"
  shift 5
  "$PROGRAM" rank --weights 1 --file codes > ranked
  STET_CORES=4 "$PROGRAM" search --weights 1 --rate "$rate" "$@" > searched
  best_of_each_size < ranked > expected
  best_of_each_size < searched > found
  [ -s expected ] && diff expected found || { echo "rate $rate, $*: a code was missed"; exit 1; }

  STET_CORES=1 "$PROGRAM" search --weights 1 --rate "$rate" "$@" > alone
  diff searched alone || { echo "rate $rate, $*: one core gave another answer"; exit 1; }
}

compare_windows() { compare "$1" "$2" "$3" "$4" "" --outputs "$1" --window "$4"; }
compare_schedules() { compare "$1" "$2" "$3" 0 "$4" --taps "$4"; }

compare_windows 2 1 2 9
compare_windows 2 2 3 8
compare_windows 2 3 4 7
compare_windows 2 4 5 6
compare_windows 2 4 6 5
compare_windows 2 5 6 5
compare_windows 2 7 8 3
compare_windows 3 1 3 6
compare_windows 3 2 5 5
compare_windows 3 3 7 4
compare_windows 4 1 4 4

# The first has enough schedules to fill the search's largest round.
compare_schedules 2 10 11 171,133
compare_schedules 2 8 10 561,753
compare_schedules 2 6 7 46321,51271
compare_schedules 3 5 8 171,133,165
