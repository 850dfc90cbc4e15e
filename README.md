# Locating a School Quake

`quake` locates an earthquake from the times at which it reached four or more schools. It finds the same best score as the schools' old C module, which tries every point of an underground grid. But it halves the ground into blocks, bounds the error that's possible in each, and discards those that can't win. The points that are left are scored by the old module's travel-time predictor.

## Running it
Build it with `stet release -o out/quake`, which needs a C compiler. Keep out/quake.foreign beside the program.

The input is CSV, from a file or standard input. Places are in kilometres on any flat map that the schools share, and each time has `Z` or an offset such as `+01:00`.

    $ head -n 3 examples/tremor.csv
    school,east_km,north_km,arrival
    Ashford Primary,0,0,2027-01-06T10:15:32.868Z
    Birchwood High,31.2,4.5,2027-01-06T10:15:34.022Z

    $ out/quake examples/tremor.csv
    Location  east 12.5 km, north -7.5 km
    Depth     9 km
    Began     2027-01-06T10:15:30.013Z
    Score     437 ms of timing error in all
    Grid      east -72 to 82 km, north -84 to 78 km, depth 0 to 40 km, every 0.5 km

    No distant point of the grid fits almost as well.

    School           Timing error
    Ashford Primary          0 ms
    Birchwood High         +14 ms
    Cedar Lane              -2 ms
    Dale Academy            -7 ms
    Elm Street             -29 ms
    Fernhill               +25 ms
    Glen Road             +360 ms

A positive error means that the tremor came later than predicted, so Glen Road should check its clock. The score is the sum of the errors, ignoring their signs. A best fit on any face of the grid is marked `DOUBTFUL`, as it is with `--east -20:5`.

| Option | Default | Meaning |
|-|-|-|
| `--speed KM/S` | 6 | The wave's speed |
| `--east LOW:HIGH`, `--north LOW:HIGH` | 50 km past the schools | Where to search, in km |
| `--depth LOW:HIGH` | 0:40 | The depths to search, in km |
| `--step KM` | 0.5 | The distance between the grid's points |
| `--distant KM` | 10 | How far away another location has to be to be reported |
| `--margin MS` | 50 | How much worse it may fit, for each school |
| `--check` | | Also run the old search, and compare the scores |

It exits with 0 for a location, even a doubtful one, 1 for too few stations, 2 for bad input or options, 3 if the output was lost, and 4 if `--check` finds a different score.

The example's 8 million points take about 5 ms, where the old search takes 0.6 s. Blocks that tie to within a few milliseconds can't be discarded. So if all the schools are within a few hundred metres, it can be slower than the old search, and a step of 10 m or less can be very slow.

## What's proved
For any stations, grid and options, when the search returns:
- The location is a point of the grid, and no other point has a lower score, whenever the quake began.
- Each station's error is the true one for that location and start time, and the score is their sum.
- The fit is doubtful just when it's on the boundary, and the report then says so. A fit that isn't doubtful scores less than every point on the boundary.
- A distant location is found just when one fits within the margin, and it's the best of those.

It's also proved that stations are refused as too few just when they're in fewer than four places, and that only stations that were accepted can be searched.

**Checked on every call:** each travel time from C is the distance over the speed, rounded down. The proofs rest on that check, and the C code runs in a sandbox. Overflow is also checked as the program runs.

**Only tested:** that the old C search finds the least score too, and so agrees with this one; that the search ends, and how quickly; the formulas for distance and for which points a grid has, which the claims share with the code; reading the file and the options; choosing the grid; and the rest of the report's text. The tests compare both searches with a plain model on made-up quakes.

## The code
- legacy/ is the old C module, and src/old_module.stet calls it.
- src/search.stet has the search and its claims, src/bound.stet bounds a block, and src/fit.stet scores a point.
- NOTES.md has the open questions about the spec.
