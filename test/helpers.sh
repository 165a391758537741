# What the scripts share. Each one reads this with `.`, and it isn't a test itself.

# Checks that the file `out` has this line, whatever its columns' widths.
expect_line() {
  tr -s ' ' < out | grep -qxF -- "$1" && return
  echo "expected '$1' in a report that begins:"
  head -n 40 out
  echo "and ends:"
  tail -n 20 out
  exit 1
}

# Writes a report to the file `out`, with its columns' widths removed. The limit is on the
# processor's time, so a busy machine doesn't fail the test.
rank() {
  (ulimit -t 10; exec "$PROGRAM" rank "$@") > wide || { echo "no report in 10 s: $*"; exit 1; }
  tr -s ' ' < wide > out
}

repeat() { awk -v text="$1" -v count="$2" 'BEGIN { while (count--) printf "%s", text }'; }

# Prints 100,000 candidates, in which many large codes rank above many small ones.
long_list() { awk 'BEGIN { for (i = 0; i < 50000; i++) print "a" i "=7,5\nb" i "=15,17" }'; }
