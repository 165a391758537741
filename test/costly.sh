#!/bin/sh
# Runs the built program, $PROGRAM, on codes whose distance is cheap to find, though a careless walk
# would use up the memory. A walk's time goes with its memory, at a few seconds for each gigabyte.
set -eu
. "$(dirname "$0")/helpers.sh"

# Checks that the report's counts begin with these weights, paths and errors.
expect_counts() {
  for row in "weight $1" "paths $2" "errors $3"; do
    grep -qE "^ $row( |\$)" out || { echo "expected '$row' in:"; cat out; exit 1; }
  done
}

taps=12264661167,13141041441,16352476261,12622764527,15454073503,15620747611,13253423637
taps=$taps,16270166103,11215631117,12206667603
rank "$taps/$(repeat 100000000, 9)100000000"
expect_counts '6 7' '1 10' '37 342'

# The default stops at four weights here, since the fifth looks costly before it's begun.
code=51202215,66575563/1111111,1000000
rank $code
diff - wide <<END
Rate 7/8: use $code

rank  code                                states  distance  paths/bit  errors/bit    gain
   1  51202215,66575563/1111111,1000000  8388608         8       0.43        7.71  8.5 dB  recommended

$code: distance 8, counts per 7 message bits
  weight   8     9     10      11
  paths    3    81    959   10826
  errors  54  2413  32647  431329
  input   000010101111110100001100101011011110011000000000001100010011100000000000000000000000
  sends   000001000000000000000000000000000001000000000000000100000000000000000000000000101100000000000011
END

# It stops at two here. The third looks cheap, but outgrows the room.
code="4234553,6234553/1$(repeat 0 23)$(repeat 1 24),$(repeat 1 24)$(repeat 0 24)"
rank "gappy=$code"
diff - wide <<END
Rate 48/49: use gappy ($code)

rank  code    states  distance  paths/bit  errors/bit    gain
   1  gappy  1048576         4       0.31       21.65  5.9 dB  recommended

gappy ($code): distance 4, counts per 48 message bits
  weight     4       5
  paths     15    1137
  errors  1039  137699
  input   000000000001111010111011100000000000000000000
  sends   0000000000001000000100000000010000000000000001
END

# A weight that's asked for is counted, though the default takes it to be costly.
code=36264051521,34430236107/110,101
rank $code
grep -qx ' weight [0-9]* [0-9]* [0-9]*' out
rank --weights 4 $code
grep -qx ' weight [0-9]* [0-9]* [0-9]* [0-9]*' out

# These are systematic: they send each message bit as it is, and a parity now and then.
for weights in --weights=1 ''; do
  rank $weights 171,133 20000000000,36264051521/1111111,1000000
  expect_counts 10 11 36
  expect_counts 2 4 6

  rank $weights 20000000000,36264051521/111111111111111,100000000000000
  expect_counts 1 3 3
done

rank --weights 1 long=20000000000,27472637775/1111111,1000000
diff - wide <<END
Rate 7/8: use long (20000000000,27472637775/1111111,1000000)

rank  code      states  distance  paths/bit  errors/bit    gain
   1  long  2147483648         2       0.14        0.29  2.4 dB  recommended

long (20000000000,27472637775/1111111,1000000): distance 2, counts per 7 message bits
  weight  2
  paths   1
  errors  2
  input   00000010010000000000000000000000000000000
  sends   00000001000100000000000000000000000000000000000
END
