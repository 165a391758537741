# Notes

## Open questions
None.

## Rules that must always hold
1. Every reported distance, an `also` code's too, comes with an input that produces exactly that many differing bits.
2. No input produces fewer differing bits than the reported distance, and the counts of paths are exact.
3. A code that can turn finitely many channel errors into endless decoding errors is never recommended, and no other code is rejected.
4. A greater distance always ranks higher, and ties in distance go to the code with fewer closest paths.
5. A search never misses a code in its family that's better than the one it reports.
6. The budget never flatters a code: no needs or bound is below the true one, and a code is called enough only if its whole, endless sum meets the target.
7. A catastrophic code never gets a needs or a bound, and is never called enough.
8. A code's needs and bound don't depend on `--weights`, on the other candidates, or on writing its schedule out twice within the size limit.
9. `--brief` changes only the cases. The advice, the tables, the budget and the exit code are the same with it as without it.
10. `--brief` loses no candidate: each heads a case or has an `also` line, once for each time that it was given.
11. Codes whose counts differ never share a case.
12. No `--taps` is lost: each gets a ranked code or is said to be catastrophic.
13. Saving time or memory never changes a distance or a count.

## Other rules that a user would notice
- Each rate has its own ranking and its own recommendation, since a code that sends more bits would nearly always win.
- "Fewer closest paths" means fewer per message bit, so writing a schedule out twice doesn't make a code look worse.
- A code takes one message bit at a time and has no feedback. Higher rates come from a schedule.
- The default gives up a weight by the number of paths that it has to keep, and not by the clock, so every machine counts the same weights.
- There's no limit on the memory for a distance or for `--weights N`, or on a schedule's length. A run that uses up the machine's memory reports no candidate, and a long schedule can overflow the five weights that are counted by default, which refuses the run.
- A pattern that's never sent still counts toward the window, so 7,5,10000/1,1,0 has 4096 states.
- Shorter tap patterns are padded with zeros on the left. Zeros that all of them have on the right aren't part of the window, so 554,744 is 133,171. With those zeros, a pattern can have up to 63 bits.
- A pattern of 0, or a schedule that sends nothing at all, is refused. A row or a column of 0s is allowed.
- A schedule that loses a message bit altogether counts as catastrophic, as does any rate above 1.
- A catastrophic code has no distance. Its example is the start of an endless input that sends only a few 1s.
- An example starts at the schedule's first column, so it may begin with 0s. It ends with the 0s that clear the window.
- The table rounds its counts per bit to two places, so a schedule of over 200 columns can show 0.00. The ranking and the cases use the exact counts.
- Codes are alike only if their rows are the same in full. If the default counts fewer weights for one code than for another, they keep separate cases, even where the weights that both have agree.
- Being alike goes by the schedule as it's written, so 7,5/11,11 doesn't share a case with 7,5.
- One bad candidate, or a count above 2^63 - 1, refuses the whole run, with no partial report.
- A name can't be blank or have control characters. Names needn't be different, so the advice gives the code as well as its name.
- The codes on the command line come first, and then each file's in turn. A line can end with LF, CR LF or CR.
- If `--rate`, `--window`, `--outputs`, `--weights`, `--ber` or `--ebn0` is repeated, the last one counts.
- A search's `--rate` isn't reduced, so 2/4 tries schedules of two columns. Its schedules can have at most 64 places (outputs times columns), and it refuses a rate above 1.
- A search reports one code for each window, or each `--taps`, that has a sound one. A `--taps` that has none gets its line each time that it's given, and a window gets no line. Of codes that tie, it always picks the same one, on any number of cores. It shows its progress if standard error is a terminal.
- `--ber` is from 1e-15 to 0.01. `--ebn0` is from 0 to 60 with two decimals at most, and requires `--ber`. Any other value refuses the run by that option's name, before any code is measured.
- The budget's size limit, 262,144 states times columns, goes by the schedule as it's written. A catastrophic code of any size is marked as rejected.
- Budget rows that tie keep the report's order, and of codes that are enough and have the same states, the closing line names the higher ranked.
- Where the true bound is within one part in a million of the target, or of a step in rounding, the budget may give the more cautious answer.
- The budget changes nothing in the report above it. A search that finds nothing has no budget.
