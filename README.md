# Locating a School Quake

Schools with classroom seismometers can pool the times at which a tremor reached them. From those times, `quake` works out where the earthquake was, how deep it was and when it began. It also shows how far off each school's time is, and warns you when the answer can't be trusted. It needs schools in four different places, and with five it can find the wave's speed too.

It replaces the search in the schools' old C module, which tries every point of an underground grid. It finds the same best score, usually in far less time, because it skips the ground that can't win.

## Locating a quake
Build the program with `stet release -o out/quake`, which needs a C compiler and takes a few minutes. If you move it, keep out/quake.foreign beside it.

Give it a CSV file, by name or on standard input, with a row for each school. Places are in kilometres on any flat map that the schools share. Times should use the 24-hour clock, and end with `Z` or an offset such as `+01:00`.

    $ head -n 3 examples/tremor.csv
    school,east_km,north_km,arrival
    Ashford Primary,0,0,2027-01-06T10:15:32.868Z
    Birchwood High,31.2,4.5,2027-01-06T10:15:34.022Z

    $ out/quake examples/tremor.csv
    Location  east 12.5 km, north -7.5 km
    Depth     9 km
    Began     2027-01-06T10:15:30.013Z
    Score     437 ms of timing error in all
    Grid      east -72 to 82 km, north -84 to 78 km, depth 0 to 40 km, every 0.5 km

    No distant point of the grid fits almost as well.

    School           Timing error
    Ashford Primary          0 ms
    Birchwood High         +14 ms
    Cedar Lane              -2 ms
    Dale Academy            -7 ms
    Elm Street             -29 ms
    Fernhill               +25 ms
    Glen Road             +360 ms

The program predicts each arrival from the distance and the wave's speed, and a school's timing error is how much later the tremor really came. Glen Road's is large, so it should check its clock. The score is the sum of the errors, ignoring their signs. The location that's shown, or the best fit, is the point of the grid with the lowest score.

### Options
| Option | Default | Meaning |
|-|-|-|
| `--speed KM/S`, `--speed LOW:HIGH` | 6 | The wave's speed, or the range to find it in |
| `--speed-step KM/S` | 0.1 | The step between a range's speeds, of which there may be 200 |
| `--east LOW:HIGH`, `--north LOW:HIGH` | 50 km past the schools | Where to search, in km |
| `--depth LOW:HIGH` | 0:40 | The depths to search, in km |
| `--step KM` | 0.5 | The distance between the grid's points |
| `--distant KM` | 10 | How far away another location has to be to be reported |
| `--margin MS` | 50 | How much worse it may fit, for each school |
| `--check` | | Also run the old search at each speed, and compare its lowest score |
| `--brief` | | Print one line in place of the report |

The grid's points and a range's speeds start at LOW, and take every step that doesn't pass HIGH. By default, the grid ends at the nearest whole kilometres that are 50 km past all the schools, or else at the map's edge.

The program exits with 0 for a location, even a doubtful one, 1 for too few stations, 2 for bad input or options, and 3 if the output couldn't be written. If `--check` finds a different score, it prints no location and exits with 4.

### Finding the speed
A wrong speed can mislead without warning. The quake in examples/slow_waves.csv is 12 km deep, with waves of 5.3 km/s, and the default speed puts it at 6.5 km. If you don't know the speed, give a range. That needs schools in five different places.

    $ out/quake examples/slow_waves.csv --speed 5:7 | head -n 9
    Location  east 12 km, north -8 km
    Depth     14 km
    Began     2027-01-06T10:15:29.597Z
    Score     54 ms of timing error in all
    Grid      east -72 to 92 km, north -84 to 78 km, depth 0 to 40 km, every 0.5 km
    Speed     5.1 km/s, the best of 5 to 7 km/s, every 0.1 km/s

    No distant point of the grid fits almost as well.
    The slowest speed that fits almost as well is 5 km/s, and the fastest is 5.9 km/s.

**Depth and speed trade off:** a deeper quake with slower waves gives much the same arrivals, as it does here. So schools that know their speed should give just that one.

With a range, the best fit is the point and speed with the lowest score. The report also gives the slowest and fastest speeds at which any point fits almost as well. With just one speed, it says nothing of speed.

### One line, for a message or a log
`--brief` prints one line in place of the report. It has the time when the quake began, the best fit and the number of schools, which counts every row.

    $ out/quake examples/tremor.csv --brief
    2027-01-06T10:15:30.013Z: east 12.5 km, north -7.5 km, depth 9 km, score 437 ms from 7 schools

A range adds the best speed, and in brackets the slowest and fastest that fit almost as well. `--check` adds `, checked` if the old search agrees.

    $ out/quake examples/slow_waves.csv --brief --speed 5:7 --check
    2027-01-06T10:15:29.597Z: east 12 km, north -8 km, depth 14 km, speed 5.1 km/s (5 to 5.9), score 54 ms from 8 schools, checked

If the report would have a doubt, a caution or a distant location, the line ends with those too, in that order and each after a semicolon. A doubt or a caution is given up to its comma.

    $ out/quake examples/tremor.csv --brief --east -20:5
    2027-01-06T10:15:29.881Z: east 5 km, north -10 km, depth 14 km, score 4155 ms from 7 schools; DOUBTFUL: the best fit is on the boundary of the grid; a location 10.012 km away fits almost as well (east 5 km, north -9.5 km, depth 4 km, score 4282 ms); the farthest is 14.08 km away (east 5 km, north -11.5 km, depth 0 km, score 4375 ms)

## When to distrust a location
A point **fits almost as well** if its score is worse than the best by at most `--margin` for each school.

### Doubts
A best fit on the grid's boundary is marked `DOUBTFUL`, since the quake may lie outside the grid. The boundary is all six faces, including the surface. You can see this in the example with `--east -20:5`. A best speed that's the first or last of a range is marked `DOUBTFUL` too, as it is with `--speed 5.5:7`.

When fits tie, one on the boundary is chosen, then one at the first or last speed, and then the slower one. So a tie can't make a doubtful answer look sure.

### Cautions
Two more warnings can follow any `DOUBTFUL` lines, or stand in their place:

    CAUTION: only 4 places, so one wrong clock can move the best fit and leave its score low.
    CAUTION: a side or the bottom of the grid fits almost as well, so the quake may lie outside it.

The first is given when the schools are in exactly the fewest different places allowed, which is 4, or 5 with a range of speeds. Another school somewhere else gives the fit something to be checked against.

The second is given when the best fit isn't on the boundary, but a point on one of the four sides or the bottom fits almost as well, near or distant, at any speed. Try a wider or deeper grid. A point of the surface counts only where it's also on a side.

### Distant locations
A point is distant if it's at least `--distant` from the best fit. If distant points fit almost as well, the report names the best of them, and then the farthest, which says how far off the location may be. For example, five schools along a road can't tell one side of it from the other:

    A location 10.965 km away fits almost as well, with a score of 131 ms:
    east 25.5 km, north 7.5 km, depth 31.5 km
    The farthest that fits almost as well is 61.302 km away, with a score of 356 ms:
    east 23.5 km, north -37.5 km, depth 0 km

If none is farther than the first, the report says `No farther point of the grid fits almost as well.` Of points that are equally far, it names the one with the lowest score. With a range of speeds, each location is shown with its lowest score, and the slowest speed that gives that score.

## Files that are refused
A file with schools in fewer than four different places, or five with a range of speeds, gets exit code 1 and no location. These mistakes get an error and exit code 2:
- **Two rows at the same place have arrivals more than 10 seconds apart,** whatever their names. The file may hold two tremors or a wrong clock, and the error names two such schools. This is checked before the day's gap and the number of places.
- **Two arrivals are more than a day apart,** so one has the wrong date.
- **A cell runs over more than one line,** in any column or the header. A ditto mark (`"`) starts such a cell, which would swallow the rows below it. The error gives the line where the cell starts.
- **A time of day has a space within it,** as in `10:15:34. 22Z`. Spaces around it are fine, as in `2027-01-06 11:15:34.022 +01:00`.
- **A time has AM or PM after its offset,** as in `+0100 PM`, however that's spaced.

## Limits
- Text after an offset such as `+0100` is taken for a zone's name and ignored. That suits `+0100 CET`, but `02:15:34 +0100 p.m.` is read as morning. Times should use the 24-hour clock.
- The ground is taken to be flat, with every school at depth 0.
- Only the grid's points and the chosen speeds are searched. A place between those points or outside the grid may fit better without your being told, so a coarse `--step` gets no warning. If the farthest location is at a side or the bottom, a larger grid may have a farther one.
- A wrong speed or clock can put the best fit far from the real quake. With more than the fewest places, there's no caution about a wrong clock. With one speed, neither the report nor the line says which was assumed.
- Two tremors within 10 seconds of each other, or felt at different places, aren't noticed. They give a meaningless location, and may be slow.
- Stations in one building can take many minutes, and get no warning.

### How long it takes
These times are with the default grid and margin, and are for the whole report. `--brief` makes the same searches.

| Stations | Points | One speed | `--speed 5:7` |
|-|-|-|-|
| examples/tremor.csv | 8 million | 7 ms, where the old search takes 0.8 s | 17 ms, where it takes 18 s |
| Five schools along a road | 5 million | 14 ms | 60 ms |
| 200 schools across 800 km | 260 million | 17 ms | 0.1 s |
| 200 schools along an 800 km road | 30 million | 25 ms | 0.25 s |
| 200 schools in just two towns, 1,100 km apart | 270 million | 4 s | 3 s |
| Five classrooms within 15 m | 3 million | 3.5 s, where the old search takes 0.3 s | 75 s |

With 200 speeds, the schools across 800 km take up to 2 s, and the two towns about 20 s.

The score is always exact, and blocks that tie to within a few milliseconds can't be discarded. So if all the stations are within a few hundred metres, it can be slower than the old search. A fine step can then be very slow. That starts at about 100 m for such stations, and at 10 m for schools across a town. Clocks that are seconds out make more ties too: with those, the two towns take about 10 s, or a minute with `--speed 5:7`.

## What's proved and what's only tested
In short, it's proved that the program finds the best fit on the grid that you asked for, gives each warning just when it should, and prints what it found. It's only tested that the program reads your file and options rightly, that it finishes, and that the old search agrees with it.

### Proved
These hold for any input and options, in a run that finishes. They're about the grid's points and the chosen speeds, so the limits above still apply.

- **It searches what you asked for.** The stations are all of the file's rows, in order, and the grid, speeds, distance and margin follow your options. The proof starts from the rows and options that the libraries have parsed.
- **It refuses the right files.** It never searches a file with a cell over several lines, too few places, or arrivals that are too far apart at one place or overall. It accepts any other rows that can be read. A refusal prints no location, and its exit code isn't 0.
- **Nothing fits better.** No other point, speed or start time has a lower score than the best fit, and ties are broken as described above. Each school's error is the true one for that fit, and the score is their sum.
- **The warnings are right.** Each doubt and caution is given just when its rule above says so. A fit with no doubt scores less than every point on the boundary, and less than every point at the first or last speed of a range.
- **No distant location is hidden.** If any fit almost as well, the best and the farthest are named as described above, and otherwise none is. The slowest and fastest speeds that are named do fit almost as well, and none outside them does.
- **It prints what it found, and nothing else.** No coordinate is rounded, and each school has its own error. The `--brief` line is a single line, with the report's values, its distant locations, and each of its warnings up to the comma. The proof stops where libraries line up the table and write the date.
- **`--check` means what it says.** The output says that it was checked only if the old search ran at each speed, with the same stations and grid, and had the same lowest score. The proof stops where those are handed to C.

### Checked on every call
Each travel time that the search gets from C is checked to be the distance over the speed, rounded down to a millisecond. The proofs rest on that check, and the C code runs in a sandbox. Overflow is also checked as the program runs, and is proved not to happen in a block's bound.

### Only tested
- The CSV is turned into the right rows, and the command line into the right options, with their limits and defaults.
- A stray space never gets a time misread, which is tried at every position in eight spellings of a time. AM or PM after an offset is refused.
- The travel times come from the old predictor, and the old search finds the least score too, so it agrees with this one.
- A run finishes without a panic, and an ordinary one discards most of the ground and is quick.
- Runs with and without `--brief` choose the same point when several tie.
- The table's layout and the date's text are right, and so are each error's words, line number and exit code.

The tests send made-up files and options through the whole command, and compare every byte of its report with a plain model's, its score with the old search's, and its `--brief` line with one that's copied out of the report. Those have up to 60 schools, 2,000 points and six speeds, anywhere on the map. The scripts in test/ compare the built program with the old search on 80 quakes of up to 100 schools and 250,000 points, 20 of them with a range of speeds, and on a few with millions of points. slow/many_rows.sh, which is run by hand, gives it 10 million rows.

## The code
The search halves the grid into blocks, bounds the score that's possible in each, and discards those that can't win. The points that are left are scored with the old module's travel times.

- src/main.stet is the command, and src/area.stet chooses its grid.
- src/csv_rows.stet reads the rows, and src/readings.stet makes the stations from them. On the way, they're checked by src/csv_cells.stet, src/time_spelling.stet and src/arrivals.stet.
- src/search.stet has the search and its claims, src/bound.stet bounds a block, and src/fit.stet scores a point. src/report.stet writes the result.
- legacy/ is the old C module, and src/old_module.stet calls it.
- src/geometry.stet says what the claims mean by a distance and a grid's points, and src/wording.stet what a report or a line has to say. The code has its own versions, which are proved to agree.
- src/model.tests is the plain model, and src/expected.tests puts its findings into words. src/made_up.tests and src/requests.tests make the quakes that src/main.tests tries them on. src/command/ has worked cases of the whole command, by subject.
- NOTES.md has the rules that must always hold, and the details that aren't given here.

The spec functions and the model are separate copies of the code's rules on purpose, so that one slip can't change both. A change to the report's words goes in src/report.stet, src/wording.stet and src/expected.tests. To check a change, run `stet prove --thorough` and then `stet test --thorough --scripts`.
