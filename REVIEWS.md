# Reviews

## 2027-01-09, after `--brief`
One bug, in time and memory. No wrong answer was found.

### Bug: a long systematic code at a high rate takes over 16 GB, and gets no report
    convrank rank --weights 1 171,133 20000000000,36264051521/1111111,1000000

The second code is an ordinary systematic one of rate 7/8, with a window of 32. It sends every message bit, and one parity bit in seven.

**The right answer** is a report within seconds, which gives that code distance 2, with 4 paths and 6 errors per 7 message bits. A plain search in Python finds those in 0.12 s and 14 MB. README.md says that a window of 32 takes about 2 s and 600 MB even at rate 15/16. It warns that the distance alone can use up the memory only with a very long schedule, or one that sends nothing for many columns in a row. This one has seven columns, and sends in all of them.

**The program** had printed nothing, for either code, when it was stopped at 16 GB after 51 s. With the default weights, codes like it were stopped at 4 GB too. Here are others, each run alone with `--weights 1`. Where the program finished, its counts were right.

| Code | Window | Rate | Distance, paths, errors | The program |
|-|-|-|-|-|
| 20000000000,36264051521/111111111111111,100000000000000 | 32 | 15/16 | 1, 3, 3 | stopped at 8 GB after 25 s |
| 1000000000,1713302461/1111111,1000000 | 28 | 7/8 | 2, 4, 6 | 14 s, 4.9 GB |
| 200000000,362640515/1111111,1000000 | 26 | 7/8 | 2, 8, 13 | 4 s, 1.6 GB |
| 36264051521,34430236107/1111111,1000000, which isn't systematic | 32 | 7/8 | 10, 3, 60 (not checked) | 0.2 s, 70 MB |

### For the owner to decide
Each of these follows the tickets or the notes, but could hurt a user.
1. **A search's budget can say that nothing is enough when a code in its family is.** `search --window 6 --ber 1e-5 --ebn0 4.6` says "none is shown to be enough" and exits with 1, since its winner 75,53 needs 4.66 dB. But 77,45 has the same 32 states and needs 4.58 dB. Only the winners get a budget, and the output doesn't say so. The widest gap seen was 0.14 dB.
2. **A candidate can be left out with no warning.** In a file, `#1=171,133` is a comment, and so is a code that follows a comment and a Unicode line separator (U+2028). `search --taps 171,133 --taps 6,5` never mentions 6,5, which is catastrophic.
3. **The default weights can refuse a run that fewer would answer.** 7,5 with 1,000 columns, whose first row is all 1s and whose second has one 1, overflows a count. No other candidate is reported, and the message doesn't say which code it was.
4. **With few weights, `--brief` joins codes that aren't equally good.** With `--weights 1`, 1,73,61 and 47,24,61 share a case, though their needs at 1e-5 are 0.26 dB apart.

### What was tried
- 35,000 random codes with windows of up to 6 bits, 20 outputs and 13 columns, against a model written for this review: catastrophe, four weights and what each example sends. For 21,000 of them, needs, bound and exit code too. All agreed.
- Searches of 20 families, against ranking all 100,000 of their codes, and `--brief` on 6,000 random codes, against folding the full report. All agreed.
- The budget's time on 900 codes at or near its size limit, among them sparse, interleaved and nearly catastrophic ones (8 s at worst), and on 30,000 smaller ones.
- Time and memory on 1,900 codes with windows of up to 32 bits, which found the bug, and a list of 300,000 codes.
- Repeated, misleading and non-Latin names, byte-order marks, links, pipes, a file cut short, a report as input, a full or closed output, the last weight that fits in a count, and the ends of a search's options.

## 2027-01-09, a second look
One new bug, in time and memory. No wrong answer was found. The code hasn't changed, so the bug above is still open.

### Bug: the default weights take over 16 GB for a code whose distance takes 0.2 s, and there's no report
    taps=12264661167,13141041441,16352476261,12622764527,15454073503,15620747611,13253423637,16270166103,11215631117,12206667603
    r=100000000
    convrank rank 171,133 $taps/$r,$r,$r,$r,$r,$r,$r,$r,$r,$r

The second code has rate 9/10 and a window of 31. It sends ten parities after every nine message bits, which is how a code that takes several bits at a time is written in this notation.

**The right answer** is a report within seconds, with fewer than five weights for that code. README.md and the help say that by default the report counts five weights, "or fewer where the next would be costly", and README.md gives about 2 s and 600 MB for a window of 32 at rate 15/16. Its warnings don't apply, since they're about `--weights N`, very long schedules and the distance alone. Here the distance is cheap: with `--weights 1` the same command gives distance 6, with 1 path and 37 errors, in 0.2 s and 91 MB. `--weights 2` takes 0.5 s and 200 MB. That's also how it differs from the bug above, which `--weights 1` doesn't avoid.

**The program** had printed nothing, for either code, when it was stopped at 16 GB after 56 s. Other codes of this shape, with random taps, do the same:

| Rate | Window | With `--weights 1` | By default |
|-|-|-|-|
| 11/12 | 32 | 0.2 s, 110 MB | stopped at 16 GB after 49 s |
| 12/13 | 29 | 0.2 s, 52 MB | 47 s, 14.6 GB |
| 8/9 | 30 | 0.1 s, 59 MB | 28 s, 7.9 GB |
| 6/7 | 31 | 0.1 s, 65 MB | 17 s, 4.8 GB |

Over 40 such codes passed 4.5 GB, some with windows as short as 24. A milder case has only two taps, a window of 21 and 48 columns: 4234553,6234553, with a first row of one 1, 23 0s and 24 1s, and a second of 24 1s and 24 0s. It takes 13 s and 2.6 GB by default, and 0.07 s with `--weights 1`.

### For the owner to decide
Neither breaks a written rule, but each could hurt a user.
1. **A search that could never finish is accepted without a word.** `search --taps 171,133 --rate 15/16` takes 4 s, 16/17 takes 16 s and 17/18 takes 56 s. At that pace 31/32, which is within the limit of 64 places, would take about 200 years. It prints nothing meanwhile, and README.md gives times only for searches at rate 1/2.
2. **The order of the arguments can make the worse code the recommended one.** `rank 1,73,61 47,24,61` recommends the first, and swapping them recommends the other. They tie at their distance, and the table doesn't say that the order decided it. But the first has more paths at the next weight, and needs 5.19 dB at 1e-5, against 4.93 dB.

### What was tried
The models were written for this review, and share nothing with the program.
- Searches of 423 families, against trying all 23 million of their codes: 400 with `--taps` and windows of up to 13 bits, and 23 with `--window`, up to 11 bits, 12 outputs or 10 columns. All agreed.
- 7,200 random codes with windows of up to 19 bits and up to 2,000 columns, against a model: catastrophe, counts, gain, exit code, and needs and bounds for targets from 1e-15 to 0.01. All agreed, though for 71 the model's sum was too slow to settle every figure.
- 6,500 catastrophic examples with windows of up to 32 bits. Each sends what the report says, and 4,100 were shown to go on forever. The rest were too long to follow. `encode` agreed on the 600 that it was given.
- Time and memory with the default weights on 10,600 codes with up to 16 outputs and 128 columns, which found the bug. Also orthogonal codes with up to 4,096 outputs, and searches at high and low rates and up to a window of 18.
- Odd spellings of options and numbers, the help, line numbers in errors, UTF-16 and Latin-1 files, a closed input, 200,000 codes with only CRs between them, and a search's progress on a terminal.
