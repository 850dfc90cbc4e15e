// What the report says when there's a range of speeds.
import server/scenarios
import ../main { expect_report, with_tool }
import ./samples { coarse, first_schools, slow_waves }

test "a range finds the wave's speed as well as the place" with scenarios {
  with_tool(() => {
    expect_report("--speed 5:7 {coarse}", slow_waves, """
      Location  east 12 km, north -8 km
      Depth     14 km
      Began     2027-01-06T10:15:29.597Z
      Score     54 ms of timing error in all
      Grid      east -10 to 30 km, north -20 to 20 km, depth 0 to 30 km, every 2 km
      Speed     5.1 km/s, the best of 5 to 7 km/s, every 0.1 km/s

      No distant point of the grid fits almost as well.
      The slowest speed that fits almost as well is 5 km/s, and the fastest is 5.8 km/s.

      School           Timing error
      Ashford Primary        +13 ms
      Birchwood High          -2 ms
      Cedar Lane              -1 ms
      Dale Academy             0 ms
      Elm Street              +1 ms
      Fernhill                +6 ms
      Glen Road                0 ms
      Holly Park             -31 ms

      """)
  })
}

test "each distant location has its own speed" with scenarios {
  with_tool(() => {
    input = first_schools(slow_waves, 5)
    expect_report("--speed 4.5:6.6 --speed-step 0.25 {coarse} --check", input, """
      Location  east 12 km, north -8 km
      Depth     12 km
      Began     2027-01-06T10:15:29.941Z
      Score     63 ms of timing error in all
      Grid      east -10 to 30 km, north -20 to 20 km, depth 0 to 30 km, every 2 km
      Speed     5.25 km/s, the best of 4.5 to 6.5 km/s, every 0.25 km/s

      CAUTION: only 5 places, so one wrong clock can move the best fit and leave its score low.

      A location 10 km away fits almost as well, with a score of 147 ms:
      east 12 km, north -8 km, depth 22 km, speed 4.5 km/s
      The farthest that fits almost as well is 12 km away, with a score of 246 ms:
      east 12 km, north -8 km, depth 0 km, speed 5.75 km/s
      The slowest speed that fits almost as well is 4.5 km/s, and the fastest is 6 km/s.

      School           Timing error
      Ashford Primary        +37 ms
      Birchwood High          -8 ms
      Cedar Lane               0 ms
      Dale Academy           +10 ms
      Elm Street              -8 ms

      The old search, which tried every point, has the same best score.

      """)
  })
}

test "a best speed at an end of the range is doubtful" with scenarios {
  with_tool(() => {
    expect_report("--speed 4:5.05 --speed-step 0.2 {coarse}", slow_waves, """
      Location  east 12 km, north -8 km
      Depth     14 km
      Began     2027-01-06T10:15:29.481Z
      Score     199 ms of timing error in all
      Grid      east -10 to 30 km, north -20 to 20 km, depth 0 to 30 km, every 2 km
      Speed     5 km/s, the best of 4 to 5 km/s, every 0.2 km/s

      DOUBTFUL: the best speed is at an end of the range, so the true one may lie outside it.

      A location 10 km away fits almost as well, with a score of 546 ms:
      east 12 km, north -8 km, depth 24 km, speed 4.2 km/s
      No farther point of the grid fits almost as well.
      The slowest speed that fits almost as well is 4.2 km/s, and the fastest is 5 km/s.

      School           Timing error
      Ashford Primary        +51 ms
      Birchwood High          +9 ms
      Cedar Lane             -35 ms
      Dale Academy           -48 ms
      Elm Street               0 ms
      Fernhill               -18 ms
      Glen Road              -13 ms
      Holly Park             +25 ms

      """)
  })
}

test "a fit on the boundary doesn't make its speed doubtful" with scenarios {
  with_tool(() => {
    expect_report("--speed 4:7 --east -10:10 --north -20:20 --depth 0:30 --step 2", slow_waves, """
      Location  east 10 km, north -8 km
      Depth     10 km
      Began     2027-01-06T10:15:30.249Z
      Score     1609 ms of timing error in all
      Grid      east -10 to 10 km, north -20 to 20 km, depth 0 to 30 km, every 2 km
      Speed     5.4 km/s, the best of 4 to 7 km/s, every 0.1 km/s

      DOUBTFUL: the best fit is on the boundary of the grid, so the quake may lie outside it.

      A location 10 km away fits almost as well, with a score of 1636 ms:
      east 10 km, north -8 km, depth 0 km, speed 6.2 km/s
      The farthest that fits almost as well is 20 km away, with a score of 1933 ms:
      east 10 km, north -8 km, depth 30 km, speed 4 km/s
      The slowest speed that fits almost as well is 4 km/s, and the fastest is 6.9 km/s.

      School           Timing error
      Ashford Primary       +294 ms
      Birchwood High        -309 ms
      Cedar Lane             -30 ms
      Dale Academy          +326 ms
      Elm Street               0 ms
      Fernhill              -331 ms
      Glen Road             +305 ms
      Holly Park             -14 ms

      """)
  })
}

test "if every speed ties, the slowest is shown with both doubts" with scenarios {
  ring = """
    school,east_km,north_km,arrival
    Ashford Primary,25,0,2027-01-06T10:15:35.000Z
    Birchwood High,7,24,2027-01-06T10:15:35.000Z
    Cedar Lane,-20,15,2027-01-06T10:15:35.000Z
    Dale Academy,-15,-20,2027-01-06T10:15:35.000Z
    Elm Street,15,-20,2027-01-06T10:15:35.000Z
    """
  with_tool(() => {
    expect_report("--speed 5:7 --east -10:10 --north -10:10 --depth 10:10 --step 2", ring, """
      Location  east 0 km, north 0 km
      Depth     10 km
      Began     2027-01-06T10:15:29.615Z
      Score     0 ms of timing error in all
      Grid      east -10 to 10 km, north -10 to 10 km, depth 10 to 10 km, every 2 km
      Speed     5 km/s, the best of 5 to 7 km/s, every 0.1 km/s

      DOUBTFUL: the best fit is on the boundary of the grid, so the quake may lie outside it.
      DOUBTFUL: the best speed is at an end of the range, so the true one may lie outside it.
      CAUTION: only 5 places, so one wrong clock can move the best fit and leave its score low.

      No distant point of the grid fits almost as well.
      The slowest speed that fits almost as well is 5 km/s, and the fastest is 7 km/s.

      School           Timing error
      Ashford Primary          0 ms
      Birchwood High           0 ms
      Cedar Lane               0 ms
      Dale Academy             0 ms
      Elm Street               0 ms

      """)
  })
}

test "a range with just one speed says nothing of speed, and needs four places" with scenarios {
  with_tool(() => {
    expect_report("--speed 5.3:5.35 {coarse}", first_schools(slow_waves, 4), """
      Location  east 12 km, north -8 km
      Depth     12 km
      Began     2027-01-06T10:15:30.012Z
      Score     49 ms of timing error in all
      Grid      east -10 to 30 km, north -20 to 20 km, depth 0 to 30 km, every 2 km

      CAUTION: only 4 places, so one wrong clock can move the best fit and leave its score low.

      No distant point of the grid fits almost as well.

      School           Timing error
      Ashford Primary          0 ms
      Birchwood High         -32 ms
      Cedar Lane              -4 ms
      Dale Academy           +13 ms

      """)
  })
}
