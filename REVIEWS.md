# Reviews

## 2027-01-07, of e169260
**No bug found.**

### What I tried
- 23,000 made-up quakes against a search of every point that I wrote afresh, with roads, ties, bad clocks, time zones and ranges of speeds. Every value in each report was right, and each `--brief` line matched its report byte for byte.
- About 150 odd files and options: other spellings of times and numbers, each limit, a BOM, CRLF, stray quotes, control characters in names, a leap second, and the years 1, 1969 and 9999. Each was read rightly or refused.
- A file cut at every byte, doubled, reached through a link or sent slowly; the program piped into itself; a full disk; and 40 runs adding to one log at once.
- 500,000 rows (23 s), `--check` on 100,000 rows, and about 80 awkward layouts and grids for speed.
- 9,000 quakes 100 to 300 km from the middle of four or five schools, with exact times and the default options. Each that was misplaced by over 30 km had a warning.

### For the owner to decide
These all follow README.md and NOTES.md, but could hurt a user. `schools` is the function in test/large.sh.

1. **Four schools and one bad clock can give a wrong place with a good score and no warning.** This quake is at east -17, north 7, depth 10, and A's clock is 5 s late. The program says east 3.5, north 18.5, depth 2.5, which is 25 km off, with a score of 36 ms. Four times leave nothing over to check a fit with. Should the output say so?

        school,east_km,north_km,arrival
        A,-33,7,2027-01-06T10:15:38.144Z
        B,-8,33,2027-01-06T10:15:34.879Z
        C,9,2,2027-01-06T10:15:34.716Z
        D,35,-17,2027-01-06T10:15:39.689Z

2. **The `--brief` line doesn't say which speed it assumed.** examples/slow_waves.csv is 12 km deep, but with the default speed the line says 6.5 km, with no warning. The ticket asks for this, but someone who only gets the message can't tell.
3. **A coarse step can hide a distant location that fits better.** These exact times are for east -13, north -5, depth 10. With `--step 5`, the program says east -14, north -8, depth 25, with a score of 140 ms and no distant location. The true place is 15 km from there, between the grid's points.

        school,east_km,north_km,arrival
        A,-39,-8,2027-01-06T10:15:34.669Z
        B,32,20,2027-01-06T10:15:38.740Z
        C,-9,-28,2027-01-06T10:15:34.232Z
        D,-30,38,2027-01-06T10:15:37.884Z

4. **Stations that are close together can take minutes, with nothing shown meanwhile.** README.md warns of this, but its longest time is 75 s. Is that acceptable, or should such a run warn or be refused?
   - 30 stations in one building (`schools 30 0.05 40`) with `--speed 5:7` took 346 s. The old C search gets the same score in 33 s, over the same 21 speeds.
   - 200 schools in two small towns (`schools 200 2 80 800`) took 156 s with `--step 0.1`, and 7 s with the default step.
