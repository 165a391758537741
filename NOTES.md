# Notes

## Open questions
None.

## Rules that must always hold
1. Every reported distance, an `also` code's too, comes with an input that produces exactly that many differing bits.
2. No input produces fewer differing bits than the reported distance, and the counts of paths are exact, whatever is done to save time or memory.
3. A code that can turn finitely many channel errors into endless decoding errors is never recommended, never gets a needs or a bound, and is never called enough. No other code is rejected.
4. A greater distance always ranks higher, and ties in distance go to the code with fewer closest paths per message bit.
5. A search never misses a code in its family that's better than the one it reports, and each `--taps` gets a ranked code or is said to be catastrophic.
6. The budget never flatters a code: no needs or bound is below the true one, and a code is called enough only if its whole, endless sum meets the target.
7. A code's needs and bound don't depend on `--weights`, on the other candidates, or on writing its schedule out twice within the size limit.
8. `--brief` changes only the cases, and not the advice, the tables, the budget or the exit code. Each candidate heads a case or has an `also` line, once for each time that it was given, and codes whose counts differ never share a case.

## Other rules that a user would notice
### Codes and options
- A code takes one message bit at a time and has no feedback. Higher rates come from a schedule, which can have any length.
- Shorter tap patterns are padded with zeros on the left. Zeros that all of them have on the right aren't part of the window, so 554,744 is 133,171. With those zeros, a pattern can have up to 63 bits.
- A pattern that's never sent still counts toward the window, so 7,5,10000/1,1,0 has 4096 states.
- A pattern of 0, or a schedule that sends nothing at all, is refused. A row or a column of 0s is allowed.
- A name can't be blank or have control characters. Names needn't be different, so the advice gives the code as well as its name.
- The codes on the command line come first, and then each file's in turn. A line can end with LF, CR LF or CR.
- If `--rate`, `--window`, `--outputs`, `--weights`, `--ber` or `--ebn0` is repeated, the last one counts.
- There's never a partial report. One bad candidate refuses the whole run, and so does a count above 2^63 - 1, which a long schedule can reach even by default. A run that uses up the memory reports no candidate.

### The report
- A schedule that loses a message bit altogether counts as catastrophic, as does any rate above 1.
- A distance's example starts at the schedule's first column, so it may begin with 0s. It ends with the 0s that clear the window.
- Whether a weight is costly goes by the number of paths to keep, and not by the clock, so every machine counts the same weights.
- The table rounds its counts per bit to two places, so a schedule of over 200 columns can show 0.00. The ranking and the cases use the exact counts.
- Being alike goes by the whole rows, and by the schedule as it's written. So two codes keep separate cases if the default counts fewer weights for one, and 7,5/11,11 doesn't share a case with 7,5.

### A search
- `--rate` isn't reduced, so 2/4 tries schedules of two columns. A schedule can have at most 64 places (outputs times columns), and a rate above 1 is refused.
- A `--taps` that has only catastrophic codes gets its line each time that it's given. A window that has only those gets no line.
- Of codes that tie, a search always picks the same one, on any number of cores.
- It shows its progress if standard error is a terminal.

### The budget
- `--ebn0` can have two decimals at most. A bad `--ber` or `--ebn0`, or `--ebn0` alone, refuses the run by that option's name, before any code is measured.
- The size limit goes by the schedule as it's written. A catastrophic code of any size is marked as rejected.
- Rows that tie keep the report's order, and of codes that are enough and have the same states, the closing line names the higher ranked.
- Where the true bound is within one part in a million of the target, or of a step in rounding, the budget may give the more cautious answer.
