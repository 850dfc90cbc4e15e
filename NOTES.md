# Notes

## Rules that must always hold
1. The best score is the lowest that the old search finds on the same grid at any of the speeds that I asked for. No ground is thrown away that could have fitted better.
2. The location is a point of the grid. The timing errors shown are those of the point and speed shown, and the score shown is their sum.
3. With too few stations, I get a refusal and no location.
4. A best fit on the grid's boundary is marked as doubtful, even if a point inside ties with it. A report or a `--brief` line that doesn't say DOUBTFUL scores less than every point on the boundary at every speed, and less than every point at the first or last speed of a range.
5. If a distant location fits almost as well, at any speed, I'm told. One that I'm told about really is distant, and really does fit almost as well.
6. The stations that are searched are my file's rows, and the grid and the speeds are the ones that I asked for.
7. The report shows the score, any distant location, any speeds and each school's error as they were found, beside the right names.
8. When I'm told of a distant location, no point of the grid that fits almost as well, at any speed, is farther from the best fit than the farthest one that I'm told of.
9. That one is a point of the grid, it really does fit almost as well, and the distance and score shown are its own.
10. No speed that fits almost as well lies outside the slowest and fastest that I'm told of, and both of those really do fit.
11. The `--brief` line's time, place, depth, speeds and score are the ones that the full report gives for the same input and options.
12. Without `--brief`, the report is exactly what it was before there was such an option, apart from its CAUTION lines.
13. I never get a location from a file in which a row was swallowed by a quoted cell, or one place has arrivals more than 10 seconds apart.
14. I get each CAUTION exactly when its rule says so, in both the report and the `--brief` line.
15. A stray space never gets a time read as another.

## Other rules
- legacy/ is the schools' old module.
- The score is the sum of the schools' timing errors in whole milliseconds, ignoring their signs, at the start time that makes that sum least. It stays exact when stations are close together, even though that's slower.
- Four different places are needed, or five with a range of speeds. Stations count as different places however close they are.
- With exactly that many different places, there's a CAUTION, however many rows there are and whether or not the fit is doubtful.
- The speeds are LOW and every step from it that doesn't pass HIGH, and there may be at most 200. A range is two or more of them. With just one, however it's written, the report says nothing of speed, though `--speed-step` still has to be from 0.001 to 20 km/s.
- The best fit is the point and speed with the lowest score. Ties go to a point on the boundary, then to the first or last speed, then to the slower speed, and then to any. The DOUBTFUL lines are about that fit, so a tie between the boundary and an end of the range may show only the boundary's.
- A best fit at the first or last speed that was tried is doubtful. So with just two speeds, every fit is.
- A distant point's score is its lowest at any speed. It's shown with the slowest speed that gives that score, even if the last speed does too.
- A speed fits almost as well if any point of the grid, near or distant, fits almost as well at that speed.
- All six faces of the grid are its boundary, including the surface.
- A point is distant if it's at least `--distant` from the best fit. It fits almost as well if its score is worse by at most `--margin` for each school, so a score exactly at the margin counts. The defaults are 10 km and 50 ms.
- The CAUTION about a side or the bottom uses that same margin, but not `--distant`. The grid's top counts only where it's on a side, even if it's below the surface. A fit on any face, including the top, is DOUBTFUL and doesn't get this CAUTION, but one whose speed alone is doubtful can.
- Of the distant points that fit almost as well, the report names the one that fits best, and then the one that's farthest from the best fit. If none is farther than the first, one line says so in place of the second. If there are no such points, nothing is said of a farthest.
- Of points that are equally far, the farthest is the one with the lowest score. If that ties too, any may be shown.
- The farthest point may be on the grid's boundary. That doesn't make the best fit doubtful.
- The ground is flat, and every school is at depth 0. A school's height isn't used.
- Lengths are exact to the metre, and within 10,000 km of the map's origin. A number with more than three decimal places is refused. The speed is from 0.1 to 20 km/s.
- Any part of an arrival time that's finer than a millisecond is dropped, and a predicted travel time is rounded down to a millisecond.
- Arrivals that are more than a day apart are refused, since they can't be the same tremor.
- Two rows are at the same place if their coordinates are equal, whatever their names. Their arrivals may be exactly 10 seconds apart, once any part of a millisecond is dropped. If they're further apart, that refusal comes before those for a day's gap and for too few stations.
- Every row needs an arrival time. Other columns are ignored, but two with the same name are refused. An empty line is skipped, and so is a full row of empty cells below the header. A line of only spaces is refused.
- A cell runs over more than one line if it holds an LF or a CR, even a lone CR. That's refused before any row is read. A quote that's never closed has an error of its own, with the line where it opens.
- A space within the time of day, or its fraction, makes a bad time. One between the fraction and the zone doesn't, so `34.02 Z` is 34.020. A zone's name after an offset, as in `+0100 CET`, is ignored, but AM or PM there is refused however it's spaced.
- Leap seconds aren't counted, so 23:59:60 is read as the second after it.
- Two rows may share a name or a place. Both count in the score, but one place counts once toward the four or five.
- The grid starts at LOW, and ends at the last step that doesn't pass HIGH. That last point is its boundary. If an axis has only one or two points, as with a fixed depth, every fit is doubtful.
- The distance to another location is a straight line, which includes depth. So it may lie directly below the best fit. Distances are compared exactly, and shown rounded down to a metre, so the farthest may show the same distance as the location above it.
- With an even number of stations, several start times can give the best score. The latest is shown.
- An arrival outside the years 1 to 9999 in UTC is refused, so that the start time can always be written as a date.
- A school's name has at most 500 characters, and may be empty.
- A control character in a school's name is shown as U+FFFD, so a name can't add a line to the report.
- `--check` compares the lowest of the old search's scores at all the speeds. If that's different, no report or line is printed.
- The `--brief` line counts every row as a school, even if two share a name or a place. With a range, it gives the slowest and fastest speeds even when they're the same.
- Its warnings come last, after any `, checked`, and each follows a semicolon. They're the report's, in the report's order: the boundary, the speed, the fewest places, a side or the bottom, the best distant location and then the farthest. Where the report says that there's no distant or farther point, the line says nothing.
