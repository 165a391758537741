# Notes

## Open questions
SPEC.md is a brief, so these are our readings of it.
- **Are codes of different rates ranked together?** No. A code that sends more bits would nearly always win, so each rate has its own ranking and its own recommendation.
- **What does "fewer closest paths" mean when schedules differ in length?** Fewer per message bit. A detour can start at any column of a schedule, so the count is divided by the number of columns. Otherwise, writing a schedule out twice would make the same code look worse.
- **Which codes are meant?** Those that take one message bit at a time and have no feedback. Higher rates come from a schedule.
- **How long can a window be?** Up to 32 bits, so that a state and its place in the schedule pack into one word. That's a decoder of two billion states.
- **Should a run have a limit on its memory?** It has none, since any limit would refuse codes that a larger machine can measure. So the codes under "Size and speed" in README.md can use up the machine's memory, and then no candidate is reported. The alternative is an option that sets a limit, and refuses the code that passes it by name.
- **Do schedules of thousands of columns matter?** We assume not. They're accepted, but can take memory by the square of their length, and the five weights that are counted by default can overflow, which refuses the run. The alternatives are to limit the length, or to have the walk take silent steps in order and the default stop before an overflow.
- **Does a pattern that's never sent count toward the window?** Yes, so 7,5,10000/1,1,0 is shown with 4096 states, though 4 would do. That can't change its distance or its closest paths. The alternative is to drop such a pattern.

## Rules that must always hold
1. Every reported distance comes with an input that produces exactly that many differing bits.
2. No input produces fewer differing bits than the reported distance, and the counts of paths are exact.
3. A code that can turn finitely many channel errors into endless decoding errors is never recommended, and no other code is rejected.
4. A greater distance always ranks higher, and ties in distance go to the code with fewer closest paths.
5. A search never misses a code in its family that's better than the one it reports.

## Other rules that a user would notice
- Shorter tap patterns are padded with zeros on the left. Zeros that all of them have on the right aren't part of the window, so 554,744 is 133,171. With those zeros, a pattern can have up to 63 bits.
- A pattern of 0, or a schedule that sends nothing at all, is refused. A row or a column of 0s is allowed.
- A schedule that loses a message bit altogether counts as catastrophic, as does any rate above 1.
- A catastrophic code has no distance. Its example is the start of an endless input that sends only a few 1s.
- An example starts at the schedule's first column, so it may begin with 0s. It ends with the 0s that clear the window.
- The table rounds its counts per bit to two places, so a schedule of over 200 columns can show 0.00. The ranking and the cases use the exact counts.
- One bad candidate, or a count above 2^63 - 1, refuses the whole run, with no partial report.
- A name can't be blank or have control characters. Names needn't be different, so the advice gives the code as well as its name.
- The codes on the command line come first, and then each file's in turn. A line can end with LF, CR LF or CR.
- If `--rate`, `--window`, `--outputs` or `--weights` is repeated, the last one counts.
- A search's `--rate` isn't reduced, so 2/4 tries schedules of two columns. Its schedules can have at most 64 places (outputs times columns), and it refuses a rate above 1.
- A search reports one code for each window, or each `--taps`, that has a sound one. Of codes that tie, it always picks the same one, on any number of cores. It shows its progress if standard error is a terminal.
