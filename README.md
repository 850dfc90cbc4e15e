# Locating a School Quake

`quake` locates an earthquake from the times at which it reached four or more schools, and with five it can find the wave's speed too. It finds the same best score as the schools' old C module, which tries every point of an underground grid. But it halves the ground into blocks, bounds the error that's possible in each, and discards those that can't win. The points that are left are scored by the old module's travel-time predictor.

## Running it
Build it with `stet release -o out/quake`, which needs a C compiler. Keep out/quake.foreign beside the program.

The input is CSV, from a file or standard input. Places are in kilometres on any flat map that the schools share, and each time has `Z` or an offset such as `+01:00`.

    $ head -n 3 examples/tremor.csv
    school,east_km,north_km,arrival
    Ashford Primary,0,0,2027-01-06T10:15:32.868Z
    Birchwood High,31.2,4.5,2027-01-06T10:15:34.022Z

    $ out/quake examples/tremor.csv
    Location  east 12.5 km, north -7.5 km
    Depth     9 km
    Began     2027-01-06T10:15:30.013Z
    Score     437 ms of timing error in all
    Grid      east -72 to 82 km, north -84 to 78 km, depth 0 to 40 km, every 0.5 km

    No distant point of the grid fits almost as well.

    School           Timing error
    Ashford Primary          0 ms
    Birchwood High         +14 ms
    Cedar Lane              -2 ms
    Dale Academy            -7 ms
    Elm Street             -29 ms
    Fernhill               +25 ms
    Glen Road             +360 ms

A positive error means that the tremor came later than predicted, so Glen Road should check its clock. The score is the sum of the errors, ignoring their signs. A best fit on any face of the grid is marked `DOUBTFUL`, as it is with `--east -20:5`.

If distant points fit almost as well, the report names the best of them, and then the farthest, which says how far off the location may be. Five schools along a road can't tell one side of it from the other:

    A location 10.965 km away fits almost as well, with a score of 131 ms:
    east 25.5 km, north 7.5 km, depth 31.5 km
    The farthest that fits almost as well is 61.302 km away, with a score of 356 ms:
    east 23.5 km, north -37.5 km, depth 0 km

If none is farther than the first, it says `No farther point of the grid fits almost as well.` Only the grid is searched, so if the farthest is at its side or bottom, a larger grid may have a farther one.

### Cautions
Two more warnings can follow any `DOUBTFUL` lines, or stand in their place:

    CAUTION: only 4 places, so one wrong clock can move the best fit and leave its score low.
    CAUTION: a side or the bottom of the grid fits almost as well, so the quake may lie outside it.

The first is given when the schools are in exactly the fewest different places allowed, which is 4, or 5 with a range of speeds. Another school somewhere else gives the fit something to be checked against.

The second is given when the best fit isn't on the boundary, but a point on one of the four sides or the bottom fits almost as well, near or distant, at any speed. Try a wider or deeper grid. A point of the surface counts only where it's also on a side.

### Files that are refused
These mistakes in a pooled file get an error and exit code 2, and no location:
- **Two rows at the same place whose arrivals are more than 10 seconds apart,** whatever their names. The file may hold two tremors or a wrong clock, and the error names two such schools.
- **A cell that runs over more than one line,** in any column or the header. A ditto mark (`"`) starts one, and would swallow the rows below it. The error gives the line where the cell starts.
- **A space within a time of day,** as in `10:15:34. 22Z`. Spaces around it are fine, as in `2027-01-06 11:15:34.022 +01:00`.

### What it can't notice
- Two tremors within 10 seconds of each other, or felt at different places, aren't noticed. They give a meaningless location, and may be slow.
- A wrong clock can mislead with more places too, and then there's no caution about it.
- Stations in one building can take many minutes. They get no warning, and nor does a coarse `--step`, which can miss a better fit between its points.

### Finding the speed
A wrong speed can mislead without warning. The quake in examples/slow_waves.csv is 12 km deep, with waves of 5.3 km/s, and the default speed puts it at 6.5 km. If you don't know the speed, give a range. That needs schools in five different places.

    $ out/quake examples/slow_waves.csv --speed 5:7 | head -n 9
    Location  east 12 km, north -8 km
    Depth     14 km
    Began     2027-01-06T10:15:29.597Z
    Score     54 ms of timing error in all
    Grid      east -72 to 92 km, north -84 to 78 km, depth 0 to 40 km, every 0.5 km
    Speed     5.1 km/s, the best of 5 to 7 km/s, every 0.1 km/s

    No distant point of the grid fits almost as well.
    The slowest speed that fits almost as well is 5 km/s, and the fastest is 5.9 km/s.

**Depth and speed trade off:** a deeper quake with slower waves gives much the same arrivals, as it does here. So schools that know their speed should give just that one.

A best speed that's the first or last of the range is marked `DOUBTFUL`, as it is with `--speed 5.5:7`. A distant location may fit at quite a different speed, so its line ends with its own.

### One line, for a message or a log
`--brief` prints one line in place of the report. It has the time when the quake began, the best fit and the number of schools, which counts every row.

    $ out/quake examples/tremor.csv --brief
    2027-01-06T10:15:30.013Z: east 12.5 km, north -7.5 km, depth 9 km, score 437 ms from 7 schools

A range adds the best speed, and in brackets the slowest and fastest that fit almost as well. `--check` adds `, checked` if the old search agrees.

    $ out/quake examples/slow_waves.csv --brief --speed 5:7 --check
    2027-01-06T10:15:29.597Z: east 12 km, north -8 km, depth 14 km, speed 5.1 km/s (5 to 5.9), score 54 ms from 8 schools, checked

If the report would have a doubt, a caution or a distant location, the line ends with those too, in that order and each after a semicolon. A doubt or a caution is given up to its comma.

    $ out/quake examples/tremor.csv --brief --east -20:5
    2027-01-06T10:15:29.881Z: east 5 km, north -10 km, depth 14 km, score 4155 ms from 7 schools; DOUBTFUL: the best fit is on the boundary of the grid; a location 10.012 km away fits almost as well (east 5 km, north -9.5 km, depth 4 km, score 4282 ms); the farthest is 14.08 km away (east 5 km, north -11.5 km, depth 0 km, score 4375 ms)

### Options
| Option | Default | Meaning |
|-|-|-|
| `--speed KM/S`, `--speed LOW:HIGH` | 6 | The wave's speed, or the range to find it in |
| `--speed-step KM/S` | 0.1 | The step between a range's speeds, of which there may be 200 |
| `--east LOW:HIGH`, `--north LOW:HIGH` | 50 km past the schools | Where to search, in km |
| `--depth LOW:HIGH` | 0:40 | The depths to search, in km |
| `--step KM` | 0.5 | The distance between the grid's points |
| `--distant KM` | 10 | How far away another location has to be to be reported |
| `--margin MS` | 50 | How much worse it may fit, for each school |
| `--check` | | Also run the old search at each speed, and compare its lowest score |
| `--brief` | | Print one line in place of the report |

It exits with 0 for a location, even a doubtful one, 1 for too few stations, 2 for bad input or options, 3 if the output couldn't be written, and 4 if `--check` finds a different score.

### How long it takes
These times are with the default grid and margin, and are for the whole report. `--brief` makes the same searches.

| Stations | Points | One speed | `--speed 5:7` |
|-|-|-|-|
| examples/tremor.csv | 8 million | 7 ms, where the old search takes 0.8 s | 17 ms, where it takes 18 s |
| Five schools along a road | 5 million | 14 ms | 60 ms |
| 200 schools across 800 km | 260 million | 17 ms | 0.1 s |
| 200 schools along an 800 km road | 30 million | 25 ms | 0.25 s |
| 200 schools in just two towns, 1,100 km apart | 270 million | 4 s | 3 s |
| Five classrooms within 15 m | 3 million | 3.5 s, where the old search takes 0.3 s | 75 s |

With 200 speeds, the schools across 800 km take up to 2 s, and the two towns about 20 s.

The score is always exact, and blocks that tie to within a few milliseconds can't be discarded. So if all the stations are within a few hundred metres, it can be slower than the old search. A fine step can then be very slow. That starts at about 100 m for such stations, and at 10 m for schools across a town. Clocks that are seconds out make more ties too: with those, the two towns take about 10 s, or a minute with `--speed 5:7`.

## What's proved
These hold for any input and options, in a run that finishes. They're about the grid's points and the chosen speeds, on flat ground. A place between those points or outside the grid may fit better without your being told, and a wrong speed or clock can put the best fit far from the real quake.

**What's searched**
- The stations are the rows of the file that was named, or of standard input: all of them, in order, each with its own name, place and time. The proof starts from the rows that the CSV library returns.
- No file is searched in which a cell runs over more than one line, by the CSV library's definition of a cell. That check refuses no other valid CSV.
- No file is searched in which one place has arrivals more than 10 seconds apart, in whole milliseconds. Once its rows are read, that refusal comes before any other, and the schools that it finds are those of two such rows.
- Other rows that can be read are accepted, unless their arrivals are more than a day apart or they're in fewer than four places, or five with a range of speeds. When rows are refused, no report or line is printed, and the exit code isn't 0.
- The grid has every step from LOW that doesn't pass HIGH, and no other point. Without `--east` or `--north`, LOW and HIGH are the nearest whole kilometres that are 50 km past all the schools, or else the map's edge.
- The speeds are every step from their LOW that doesn't pass their HIGH, and no other. The search also uses the `--distant` and `--margin` that were chosen. The proof starts from the options once they've been parsed.

**What's found**
- The best fit is a point of the grid at one of the speeds. No other point, speed or start time gives a lower score.
- Each station's error is its arrival time less the time predicted from that location, speed and start time. The score is the sum of those errors, ignoring signs.
- The fit is doubtful if it's on the boundary, and only then. Otherwise it scores less than every point on the boundary, at every speed.
- Its speed is doubtful if it's the first or last of a range, and only then. A fit with neither doubt also scores less than every point at those two speeds.
- It has the caution about places if there are exactly four different ones, or five with a range, and only then.
- It has the caution about a side or the bottom if it isn't on the boundary and a point of one of those fits almost as well at any of the speeds, and only then.
- Ties go to the boundary, then to the first or last speed, and then to the slower speed.
- If any distant point fits almost as well, at any of the speeds, the best such point is named. Otherwise none is. "Almost as well" means a score that's worse by at most `--margin` for each school.
- If a point that fits almost as well is farther from the best fit than that one, the farthest such point is named too. Of those that are equally far, it has the lowest score.
- Each of those two is a point of the grid, and fits almost as well. Its score is its lowest at any of the speeds, and its speed is the slowest that gives that score.
- The slowest and fastest speeds that are named each have a point that fits almost as well. No slower or faster speed of the range has one.

**What's printed**
- The report has the location, score and grid as they were found, with no coordinate rounded. It has a DOUBTFUL line for each doubt and then a CAUTION line for each caution, and none without one. If a distant location was found, it has its place, distance and score, and then the same for the farthest, or a line to say that none is farther.
- With a range, it also has the best speed, the range, each distant location's speed, and the slowest and fastest. With one speed, it has none of those.
- The start time is in the years 0 to 9999, so it can be written as a date.
- Each school has one row in the table, with its own name and its own error. The proof stops where libraries line up those rows, and write the start time as a date.
- The `--brief` line has the start time, location and score as they were found, written as the report writes them, and the number of rows. With a range, it also has the best, slowest and fastest speeds. It has the same doubts, cautions and distant locations as the report, and its only line break is at its end.
- The output is that report, or with `--brief` that line, and nothing else.
- With `--check`, nothing is printed unless the old search ran at each speed, with the same stations and grid, and its lowest score was the same. The output says that it was checked in that case, and in no other. The proof stops where the stations and grid are handed to C.

**Checked on every call:** each travel time that this search gets from C is the distance over the speed, rounded down. The proofs rest on that check, and the C code runs in a sandbox. Overflow is also checked as the program runs, and is proved not to happen in a block's bound.

**Only tested:**
- That the old C search finds the least score too, and so agrees with this one.
- That a run finishes without a panic, how much ground it discards, and how quickly.
- That the travel times come from the old predictor.
- That runs with and without `--brief` choose the same point when several tie. Both are proved to call the search with what was asked for.
- Turning CSV into rows and the command line into options, including their limits and defaults.
- That a stray space never gets a time misread, which is tried at every position in eight spellings of a time.
- Which line is given for a cell that runs over several.
- The table's layout, the date's text, the wording of errors, and which exit code each has.

The tests send made-up files and options through the whole command, and compare every byte of its report with a plain model's, its score with the old search's, and its `--brief` line with one that's copied out of the report. Those have up to 60 schools, 2,000 points and six speeds, anywhere on the map. The scripts in test/ compare the built program with the old search on 80 quakes of up to 100 schools and 250,000 points, 20 of them with a range of speeds, and on a few with millions of points. slow/many_rows.sh, which is run by hand, gives it 10 million rows.

## The code
- legacy/ is the old C module, and src/old_module.stet calls it.
- src/search.stet has the search and its claims, src/bound.stet bounds a block, and src/fit.stet scores a point.
- src/geometry.stet says what the claims mean by a distance and a grid's points, and src/wording.stet what a report or a line has to say. The code has its own versions, which are proved to agree, so a change to the report's words goes in both.
- src/model.tests and src/requests.tests have the plain model and the made-up quakes.
- NOTES.md has the rules that the spec doesn't give.
