#!/bin/sh
# Runs the built program, $PROGRAM, on the largest codes that get a bound.
set -eu
. "$(dirname "$0")/helpers.sh"

# The longest window, within 0.02 dB of where its sum is infinite. These figures were confirmed by
# adding up its paths one length at a time.
"$PROGRAM" rank --ber 0.01 --ebn0 3 long=1167671,1545713 > out
expect_line 'long 1/2 262144 2.47 dB 0.53 dB 2.2e-7 enough'

# The longest schedules. They omit nothing, so the figures are those of the plain codes.
cat > codes <<END
voyager=171,133/$(repeat 1 4095),$(repeat 1 4095)
small=7,5/$(repeat 1 65535),$(repeat 1 65535)
at=1/$(repeat 1 262144)
over=1/$(repeat 1 262145)
END
"$PROGRAM" rank --ber 1e-5 --ebn0 5.2 --file codes > out
expect_line 'voyager 1/2 64 4.20 dB 1.00 dB 2.1e-7 enough'
expect_line 'small 1/2 4 5.91 dB -0.71 dB 6.2e-5'
expect_line 'at 1/1 1 9.59 dB -4.39 dB 5.1e-3'
expect_line 'over 1/1 1 - - - too large to bound'

# A long list, on all cores.
long_list > codes
"$PROGRAM" rank --weights 1 --ber 2.5e-7 --ebn0 7.15 --file codes > out
expect_line 'At rate 1/2, the smallest that is enough is a0 (7,5)'
