# Notes

## Open questions about the spec
- **The old C module wasn't supplied.** It's written here, in legacy/, from the spec's description. If the schools have the original, its rounding and its score may differ from the choices below.
- **What is the error score?** Taken to be the sum of the schools' timing errors in whole milliseconds, ignoring their signs, at the start time that makes that sum least. One bad classroom clock sways this less than a sum of squares.
- **How few stations are too few?** Fewer than four different places, since there are four unknowns: east, north, depth and the start time.
- **Is the surface part of the grid's boundary?** Yes. The spec says "always", so all six faces count, even at depth 0.
- **What are "distant" and "almost as well"?** By default, at least 10 km away, and at most 50 ms worse for each school. Of all such locations, only the one that fits best is reported.

## Rules that must always hold
1. The best score is the one that the old search finds on the same grid. No ground is thrown away that could have fitted better.
2. The location is a point of the grid, and the score shown is the sum of the timing errors shown for it.
3. With too few stations, I get a refusal and no location.
4. A best fit on the grid's boundary is marked as doubtful, even if a point inside ties with it.
5. If a distant location fits almost as well, I'm told. One that I'm told about really is distant, and really does fit almost as well.
