// The cautions, for quakes that would otherwise be misplaced with no warning.
import server/scenarios
import ../main { expect_report, with_tool }
import ./samples { around_late_clock, felt_again, late_clock }

test "four places get a caution, since they can't show up a bad clock" with scenarios {
  with_tool(() => {
    expect_report(around_late_clock, late_clock, """
      Location  east 3.5 km, north 18.5 km
      Depth     2.5 km
      Began     2027-01-06T10:15:31.768Z
      Score     36 ms of timing error in all
      Grid      east -25 to 15 km, north 0 to 35 km, depth 0 to 20 km, every 0.5 km

      CAUTION: only 4 places, so one wrong clock can move the best fit and leave its score low.

      No distant point of the grid fits almost as well.

      School  Timing error
      A             -15 ms
      B              -1 ms
      C             +20 ms
      D               0 ms

      """)
  })
}

// The quake is 55 km deep, and the point below the best fit scores only 2 ms worse.
test "a quake below the grid gets a caution, though its best fit is inside" with scenarios {
  input = """
    school,east_km,north_km,arrival
    A,5,23,2027-01-06T10:15:39.636Z
    B,-33,-1,2027-01-06T10:15:43.134Z
    C,22,-7,2027-01-06T10:15:39.945Z
    D,22,-6,2027-01-06T10:15:39.856Z
    E,-19,28,2027-01-06T10:15:41.494Z
    F,-4,13,2027-01-06T10:15:40.067Z
    G,-6,-29,2027-01-06T10:15:42.673Z
    """
  with_tool(() => {
    expect_report("--east 5:30 --north 0:25", input, """
      Location  east 15 km, north 12 km
      Depth     39.5 km
      Began     2027-01-06T10:15:32.550Z
      Score     438 ms of timing error in all
      Grid      east 5 to 30 km, north 0 to 25 km, depth 0 to 40 km, every 0.5 km

      CAUTION: a side or the bottom of the grid fits almost as well, so the quake may lie outside it.

      No distant point of the grid fits almost as well.

      School  Timing error
      A             +52 ms
      B               0 ms
      C              -2 ms
      D             -22 ms
      E            -142 ms
      F            +210 ms
      G             +10 ms

      """)
  })
}

test "a side gets a caution when it's within the margin, and not just past it" with scenarios {
  (margin, caution) = each(
    (
      148,
      "CAUTION: a side or the bottom of the grid fits almost as well, so the quake may lie outside it.\n\n",
    ),
    (147, ""),
  )
  input = felt_again(["32.482", "33.892", "36.770", "35.654", "34.240", "31.079"])
  with_tool(() => {
    expect_report(
      "--east -10:14 --north -20:20 --depth 0:30 --step 2 --margin {margin}",
      input,
      """
        Location  east 12 km, north -8 km
        Depth     4 km
        Began     2027-01-06T10:15:29.996Z
        Score     64 ms of timing error in all
        Grid      east -10 to 14 km, north -20 to 20 km, depth 0 to 30 km, every 2 km

        {caution}No distant point of the grid fits almost as well.

        School           Timing error
        Ashford Primary         -8 ms
        Birchwood High         +20 ms
        Cedar Lane             -12 ms
        Dale Academy             0 ms
        Elm Street              -9 ms
        Fernhill               +15 ms

        """,
    )
  })
}
