# Reviews

## 2027-01-09, after `--brief`
One bug, in time and memory. No wrong answer was found.

### Bug: a long systematic code at a high rate takes over 16 GB, and gets no report
    convrank rank --weights 1 171,133 20000000000,36264051521/1111111,1000000

The second code is an ordinary systematic one of rate 7/8, with a window of 32. It sends every message bit, and one parity bit in seven.

**The right answer** is a report within seconds, which gives that code distance 2, with 4 paths and 6 errors per 7 message bits. A plain search in Python finds those in 0.12 s and 14 MB. README.md says that a window of 32 takes about 2 s and 600 MB even at rate 15/16. It warns that the distance alone can use up the memory only with a very long schedule, or one that sends nothing for many columns in a row. This one has seven columns, and sends in all of them.

**The program** had printed nothing, for either code, when it was stopped at 16 GB after 51 s. With the default weights, codes like it were stopped at 4 GB too. Here are others, each run alone with `--weights 1`. Where the program finished, its counts were right.

| Code | Window | Rate | Distance, paths, errors | The program |
|-|-|-|-|-|
| 20000000000,36264051521/111111111111111,100000000000000 | 32 | 15/16 | 1, 3, 3 | stopped at 8 GB after 25 s |
| 1000000000,1713302461/1111111,1000000 | 28 | 7/8 | 2, 4, 6 | 14 s, 4.9 GB |
| 200000000,362640515/1111111,1000000 | 26 | 7/8 | 2, 8, 13 | 4 s, 1.6 GB |
| 36264051521,34430236107/1111111,1000000, which isn't systematic | 32 | 7/8 | 10, 3, 60 (not checked) | 0.2 s, 70 MB |

### For the owner to decide
Each of these follows the tickets or the notes, but could hurt a user.
1. **A search's budget can say that nothing is enough when a code in its family is.** `search --window 6 --ber 1e-5 --ebn0 4.6` says "none is shown to be enough" and exits with 1, since its winner 75,53 needs 4.66 dB. But 77,45 has the same 32 states and needs 4.58 dB. Only the winners get a budget, and the output doesn't say so. The widest gap seen was 0.14 dB.
2. **A candidate can be left out with no warning.** In a file, `#1=171,133` is a comment, and so is a code that follows a comment and a Unicode line separator (U+2028). `search --taps 171,133 --taps 6,5` never mentions 6,5, which is catastrophic.
3. **The default weights can refuse a run that fewer would answer.** 7,5 with 1,000 columns, whose first row is all 1s and whose second has one 1, overflows a count. No other candidate is reported, and the message doesn't say which code it was.
4. **With few weights, `--brief` joins codes that aren't equally good.** With `--weights 1`, 1,73,61 and 47,24,61 share a case, though their needs at 1e-5 are 0.26 dB apart.

### What was tried
- 35,000 random codes with windows of up to 6 bits, 20 outputs and 13 columns, against a model written for this review: catastrophe, four weights and what each example sends. For 21,000 of them, needs, bound and exit code too. All agreed.
- Searches of 20 families, against ranking all 100,000 of their codes, and `--brief` on 6,000 random codes, against folding the full report. All agreed.
- The budget's time on 900 codes at or near its size limit, among them sparse, interleaved and nearly catastrophic ones (8 s at worst), and on 30,000 smaller ones.
- Time and memory on 1,900 codes with windows of up to 32 bits, which found the bug, and a list of 300,000 codes.
- Repeated, misleading and non-Latin names, byte-order marks, links, pipes, a file cut short, a report as input, a full or closed output, the last weight that fits in a count, and the ends of a search's options.
