# Notes

## Rules that must always hold
1. The stations that are searched are my file's rows, and the grid and the speeds are the ones that I asked for. A stray space never gets a time read as another.
2. I get a refusal and no location if there are too few stations, if a quoted cell swallowed a row, or if one place has arrivals more than 10 seconds apart.
3. The best score is the lowest that the old search finds on the same grid at any of those speeds. No ground is thrown away that could have fitted better.
4. The location is a point of the grid. The timing errors are those of the point and speed shown, and the score is their sum.
5. A best fit on the grid's boundary is marked as doubtful, even if a point inside ties with it. A fit that isn't marked DOUBTFUL scores less than every point on the boundary at every speed, and less than every point at the first or last speed of a range.
6. I get each CAUTION exactly when its rule says so.
7. If a distant location fits almost as well, at any speed, I'm told, and no point that fits almost as well is farther from the best fit than the farthest that I'm told of. Each one that I'm told of is a point of the grid, really is distant, really does fit almost as well, and has its own distance and score.
8. No speed that fits almost as well lies outside the slowest and fastest that I'm told of, and both of those really do fit.
9. The report shows all of this as it was found, with each error beside the right school. The `--brief` line has the same time, place, depth, speeds, score, doubts and cautions as the report for the same input and options.

## Other rules
### The file
- Every row needs an arrival time. Other columns are ignored, including a school's height, but two with the same name are refused.
- An empty line is skipped, and so is a full row of empty cells below the header. A line of only spaces is refused.
- A lone CR in a cell counts as a line break. A cell over several lines is refused before any row is read. A quote that's never closed has an error of its own, with the line where it opens.
- A school's name has at most 500 characters, and may be empty. A control character in it is shown as U+FFFD, so a name can't add a line to the report.
- Two rows are at the same place if their coordinates are equal, and otherwise at different places, however close. Rows may share a name or a place, and each counts in the score.

### Numbers and times
- Lengths are exact to the metre, and within 10,000 km of the map's origin. A number with more than three decimal places is refused.
- A speed is from 0.1 to 20 km/s, and `--speed-step` is from 0.001 to 20 km/s even when it isn't used.
- Any part of an arrival time that's finer than a millisecond is dropped before times are compared. Leap seconds aren't counted, so 23:59:60 is read as the second after it.
- An arrival outside the years 1 to 9999 in UTC is refused, so that the start time can always be written as a date.
- A space between a time's fraction and its zone is allowed, so `34.02 Z` is 34.020.

### The answer
- A range is two or more speeds. `--speed LOW:HIGH` with room for just one counts as one speed.
- The grid's boundary is at the last step that doesn't pass HIGH. So if an axis has only one or two points, as with a fixed depth, or a range has only two speeds, every fit is doubtful.
- If points still tie after the rules in README.md, any of them may be shown. The DOUBTFUL lines are about the fit that's shown, so a tie between the boundary and an end of the range may show only the boundary's.
- With an even number of stations, several start times can give the best score. The latest is shown.
- For the CAUTION about a side or the bottom, the grid's top is treated as the surface even if it's below ground. A fit whose speed alone is doubtful can get that CAUTION.
- The distance to another location is a straight line, which includes depth, so it may lie directly below the best fit. Distances are compared exactly, and shown rounded down to a metre, so the farthest may show the same distance as the location above it.
- A distant location on the grid's boundary doesn't make the best fit doubtful.
- The `--brief` line gives a range's slowest and fastest speeds even when they're the same. Its warnings come after any `, checked`. Where the report says that there's no distant or farther point, the line says nothing.
