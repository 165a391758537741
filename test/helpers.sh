# What the scripts share. Each one reads this with `.`, and it isn't a test itself.

# Checks that the file `out` has this line, whatever its columns' widths.
expect_line() {
  tr -s ' ' < out | grep -qxF -- "$1" && return
  echo "expected '$1' in a report that begins:"
  head -n 40 out
  echo "and ends:"
  tail -n 20 out
  exit 1
}

repeat() { awk -v text="$1" -v count="$2" 'BEGIN { while (count--) printf "%s", text }'; }

# Prints 100,000 candidates, in which many large codes rank above many small ones.
long_list() { awk 'BEGIN { for (i = 0; i < 50000; i++) print "a" i "=7,5\nb" i "=15,17" }'; }
