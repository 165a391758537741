# Notes

## Open questions
SPEC.md is a brief, so these are our readings of it.
- **Are codes of different rates ranked together?** No. A code that sends more bits would nearly always win, so each rate has its own ranking and its own recommendation.
- **What does "fewer closest paths" mean when schedules differ in length?** Fewer per message bit. A detour can start at any column of a schedule, so the count is divided by the number of columns. Otherwise, writing a schedule out twice would make the same code look worse.
- **Which codes are meant?** Those that take one message bit at a time and have no feedback. Higher rates come from a schedule.
- **How long can a window be?** Up to 32 bits, so that a state and its place in the schedule pack into one word. That's a decoder of two billion states.

## Rules that must always hold
1. Every reported distance comes with an input that produces exactly that many differing bits.
2. No input produces fewer differing bits than the reported distance, and the counts of paths are exact.
3. A code that can turn finitely many channel errors into endless decoding errors is never recommended, and no other code is rejected.
4. A greater distance always ranks higher, and ties in distance go to the code with fewer closest paths.
5. A search never misses a code in its family that's better than the one it reports.
