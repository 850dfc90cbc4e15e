# Notes

## Open questions about the spec
- **The old C module wasn't supplied.** It's written here, in legacy/, from the spec's description. If the schools have the original, its rounding and its score may differ from the choices below.
- **What is the error score?** Taken to be the sum of the schools' timing errors in whole milliseconds, ignoring their signs, at the start time that makes that sum least. One bad classroom clock sways this less than a sum of squares.
- **How few stations are too few?** Fewer than four different places, since there are four unknowns: east, north, depth and the start time.
- **Is the surface part of the grid's boundary?** Yes. The spec says "always", so all six faces count, even at depth 0.
- **What are "distant" and "almost as well"?** By default, at least 10 km away, and at most 50 ms worse for each school.
- **Does "any distant location" mean one, or all of them?** Only the one that fits best is reported, and that can hide a much farther one. With five schools along a road, the report names a location 10 km away, though one 75 km away, across the road, is within the margin too. A larger `--distant` shows it. The alternative is to list one from each separate area, or to add the farthest.
- **How fast does it have to be when the stations are close together?** The spec gives no time. The score has to be exact, so points that nearly tie are all tried, which can be slower than the old search (README.md has figures). The alternatives are to count classrooms in one building as one place, and so refuse them, or to accept a score that's a few milliseconds from the best.

## Rules that must always hold
1. The best score is the one that the old search finds on the same grid. No ground is thrown away that could have fitted better.
2. The location is a point of the grid, and the score shown is the sum of the timing errors shown for it.
3. With too few stations, I get a refusal and no location.
4. A best fit on the grid's boundary is marked as doubtful, even if a point inside ties with it.
5. If a distant location fits almost as well, I'm told. One that I'm told about really is distant, and really does fit almost as well.
6. The stations that are searched are my file's rows, and the grid is the one that I asked for.
7. The report shows the score, any distant location and each school's error as they were found, beside the right names.

## Other rules
- The ground is flat, and every school is at depth 0. A school's height isn't used.
- Lengths are exact to the metre, and within 10,000 km of the map's origin. A number with more than three decimal places is refused. The speed is from 0.1 to 20 km/s.
- Any part of an arrival time that's finer than a millisecond is dropped, and a predicted travel time is rounded down to a millisecond.
- Arrivals that are more than a day apart are refused, since they can't be the same tremor.
- Every row needs an arrival time. Other columns are ignored, but two with the same name are refused. An empty line is skipped, and so is a full row of empty cells below the header. A line of only spaces is refused.
- Leap seconds aren't counted, so 23:59:60 is read as the second after it.
- Two rows may share a name or a place. Both count in the score, but one place counts once toward the four.
- The grid starts at LOW, and ends at the last step that doesn't pass HIGH. That last point is its boundary. If an axis has only one or two points, as with a fixed depth, every fit is doubtful.
- The distance to another location is a straight line, which includes depth. So it may lie directly below the best fit.
- With an even number of stations, several start times can give the best score. The latest is shown.
- An arrival outside the years 1 to 9999 in UTC is refused, so that the start time can always be written as a date.
- A school's name has at most 500 characters, and may be empty.
- A control character in a school's name is shown as U+FFFD, so a name can't add a line to the report.
- If `--check` finds a different score, no report is printed.
