# Reviews

## 2027-01-07, of e169260
**No bug found.**

### What I tried
- 23,000 made-up quakes against a search of every point that I wrote afresh, with roads, ties, bad clocks, time zones and ranges of speeds. Every value in each report was right, and each `--brief` line matched its report byte for byte.
- About 150 odd files and options: other spellings of times and numbers, each limit, a BOM, CRLF, stray quotes, control characters in names, a leap second, and the years 1, 1969 and 9999. Each was read rightly or refused.
- A file cut at every byte, doubled, reached through a link or sent slowly; the program piped into itself; a full disk; and 40 runs adding to one log at once.
- 500,000 rows (23 s), `--check` on 100,000 rows, and about 80 awkward layouts and grids for speed.
- 9,000 quakes 100 to 300 km from the middle of four or five schools, with exact times and the default options. Each that was misplaced by over 30 km had a warning.

### For the owner to decide
These all follow README.md and NOTES.md, but could hurt a user. `schools` is the function in test/large.sh.

1. **Four schools and one bad clock can give a wrong place with a good score and no warning.** This quake is at east -17, north 7, depth 10, and A's clock is 5 s late. The program says east 3.5, north 18.5, depth 2.5, which is 25 km off, with a score of 36 ms. Four times leave nothing over to check a fit with. Should the output say so?

        school,east_km,north_km,arrival
        A,-33,7,2027-01-06T10:15:38.144Z
        B,-8,33,2027-01-06T10:15:34.879Z
        C,9,2,2027-01-06T10:15:34.716Z
        D,35,-17,2027-01-06T10:15:39.689Z

2. **The `--brief` line doesn't say which speed it assumed.** examples/slow_waves.csv is 12 km deep, but with the default speed the line says 6.5 km, with no warning. The ticket asks for this, but someone who only gets the message can't tell.
3. **A coarse step can hide a distant location that fits better.** These exact times are for east -13, north -5, depth 10. With `--step 5`, the program says east -14, north -8, depth 25, with a score of 140 ms and no distant location. The true place is 15 km from there, between the grid's points.

        school,east_km,north_km,arrival
        A,-39,-8,2027-01-06T10:15:34.669Z
        B,32,20,2027-01-06T10:15:38.740Z
        C,-9,-28,2027-01-06T10:15:34.232Z
        D,-30,38,2027-01-06T10:15:37.884Z

4. **Stations that are close together can take minutes, with nothing shown meanwhile.** README.md warns of this, but its longest time is 75 s. Is that acceptable, or should such a run warn or be refused?
   - 30 stations in one building (`schools 30 0.05 40`) with `--speed 5:7` took 346 s. The old C search gets the same score in 33 s, over the same 21 speeds.
   - 200 schools in two small towns (`schools 200 2 80 800`) took 156 s with `--step 0.1`, and 7 s with the default step.

## 2027-01-07, of 4c1ae50
**Two bugs found.** This review looked where the one above didn't. `schools` is the function in test/large.sh.

### Bugs, worst first
1. **A file with two tremors in it takes minutes, even with the default options and schools that are far apart.** Schools get such a file by adding an aftershock's rows to the same sheet. This repeats each row ten minutes later:

        twice() { cat "$1"; tail -n +2 "$1" | sed 's/T10:1/T10:2/'; }
        schools 50 100 80 > fifty.csv
        twice fifty.csv | quake --brief

   | Input | The program | The old C search, by itself |
   |-|-|-|
   | `twice fifty.csv` | 413 s | 30 s |
   | `twice examples/tremor.csv` | 18 s | 2 s |
   | The same, with `--speed 5:7` | 338 s | 37 s |

   - **The right answer** is the same line, or a refusal, in seconds. The old search gets the same score from every point in a tenth of the time, and fifty.csv alone takes 0.1 s. README.md only says that the program can be slower than the old search for stations within a few hundred metres, and these are across 100 km.
   - **The program** showed nothing meanwhile, and then gave the right score, marked DOUBTFUL. The rows needn't be copies: an aftershock three minutes later and 10 km away took 350 s.
2. **A time with a space among its digits is read as another time, with no warning.** A logger that pads its milliseconds with spaces writes 34.022 as `34. 22`.

        sed 's/34.022Z/34. 22Z/' examples/tremor.csv | quake

   - **The right answer** is exit code 2, since that isn't a date and time, or else the report for 34.022: east 12.5, north -7.5, depth 9. `34.  2Z` is refused.
   - **The program** read it as 34.220, and gave east 11.5, north -7, depth 7, with exit code 0. Birchwood High's error is still +14 ms, so the table doesn't point to that row. It also accepts `T1 0:15:36.896Z` and `34.022 0100Z`.

### What I tried
- 600 made-up networks, timed, with pooling mistakes: two tremors, doubled rows, clocks an hour out, times to the second or minute, and mistyped or swapped coordinates. Some had much wider or deeper grids. None panicked, though I stopped 50 at 12 s. Most of those had two tremors, and the rest had a much larger grid.
- 20,000 files with one or two characters changed. I read the 5,228 that were accepted with Python too, and only times with a space in them differed.
- 2,000 quakes that were too deep or far for the grid, or were given in degrees, miles or whole seconds. All but 16 had a warning or were within 15 km.
- Signals and a 35 s pause during `--check`, and killing the C process. Nothing was left running, and no wrong line was printed.
- Running it through a link, from the PATH, without quake.foreign, with no environment, and with each standard stream closed. Also spreadsheet exports, zone names, and names in other scripts.

### For the owner to decide
These follow README.md and NOTES.md, but could hurt a user.

1. **Ditto marks in a column of notes drop schools, with no warning.** CSV takes everything from one `"` to the next as a single cell, and other columns are ignored. This gives a report from four of the seven schools, without Glen Road and its bad clock. Should a cell that runs over several lines be refused?

        sed '1s/$/,note/; 2s/$/,felt/; 3,$s/$/,"/' examples/tremor.csv | quake

2. **A quake below the grid can land one step inside it, and so have no warning.** This one is at east 21, north 16, depth 55, with clocks good to about 20 ms. The program says east 15, north 12, depth 39.5, with a score of 438 ms, though the point below it, on the boundary, scores 440 ms. `--depth 0:100` finds it, with 80 ms. That was one of 400 deep quakes. Should a fit be doubtful when the boundary fits almost as well?

        school,east_km,north_km,arrival
        A,5,23,2027-01-06T10:15:39.636Z
        B,-33,-1,2027-01-06T10:15:43.134Z
        C,22,-7,2027-01-06T10:15:39.945Z
        D,22,-6,2027-01-06T10:15:39.856Z
        E,-19,28,2027-01-06T10:15:41.494Z
        F,-4,13,2027-01-06T10:15:40.067Z
        G,-6,-29,2027-01-06T10:15:42.673Z
