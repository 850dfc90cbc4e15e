// What the report says of distant locations that fit almost as well.
import server/scenarios { run_command }
import ../main { expect_report, with_tool }
import ./samples { at_surface, coarse, county }

// 10 km further down, the first school would be 63 ms ahead of the others and not 200 ms.
test "a rival is shown just when it's distant enough and within the margin" with scenarios {
  with_tool(() => {
    column = "exact.csv --speed 5 --east 0:0 --north 0:0"
    expect run_command("{column} --margin 28").stdout.contains(
      "A location 10 km away fits almost as well, with a score of 137 ms:\neast 0 km, north 0 km, depth 14 km"
    )
    expect run_command("{column} --margin 27").stdout.contains("No distant point")
    expect run_command("{column} --margin 28 --distant 12").stdout.contains("No distant point")
  })
}

test "schools along a road are told that the quake may be on its other side" with scenarios {
  road = """
    school,east_km,north_km,arrival
    Ashford,0,0,2027-01-06T10:15:37.007Z
    Birchwood,14,0.4,2027-01-06T10:15:35.836Z
    Cedar Lane,31,-0.3,2027-01-06T10:15:35.641Z
    Dale,44,0.2,2027-01-06T10:15:36.445Z
    Elm Street,60,-0.1,2027-01-06T10:15:38.043Z
    """
  with_tool(() => {
    expect_report("", road, """
      Location  east 25.5 km, north 17.5 km
      Depth     27 km
      Began     2027-01-06T10:15:30.175Z
      Score     112 ms of timing error in all
      Grid      east -50 to 110 km, north -51 to 51 km, depth 0 to 40 km, every 0.5 km

      A location 10.965 km away fits almost as well, with a score of 131 ms:
      east 25.5 km, north 7.5 km, depth 31.5 km
      The farthest that fits almost as well is 61.302 km away, with a score of 356 ms:
      east 23.5 km, north -37.5 km, depth 0 km

      School      Timing error
      Ashford           -10 ms
      Birchwood          +1 ms
      Cedar Lane         -1 ms
      Dale             +100 ms
      Elm Street          0 ms

      """)
  })
}

test "with no rival, nothing is said of a farthest point" with scenarios {
  with_tool(() => {
    input = county(["32.793", "34.958", "32.986", "35.646", "36.633"])
    expect_report(coarse, input, """
      Location  east 8 km, north -12 km
      Depth     8 km
      Began     2027-01-06T10:15:30.015Z
      Score     122 ms of timing error in all
      Grid      east -10 to 30 km, north -20 to 20 km, depth 0 to 30 km, every 2 km

      No distant point of the grid fits almost as well.

      School      Timing error
      Ashford           +30 ms
      Birchwood         +15 ms
      Cedar Lane        -10 ms
      Dale              -67 ms
      Elm Street          0 ms

      """)
  })
}

test "a rival that's also the farthest isn't named twice" with scenarios {
  with_tool(() => {
    input = county(["32.710", "34.471", "36.763", "33.987", "33.525"])
    expect_report(coarse, input, """
      Location  east 6 km, north 12 km
      Depth     10 km
      Began     2027-01-06T10:15:29.922Z
      Score     376 ms of timing error in all
      Grid      east -10 to 30 km, north -20 to 20 km, depth 0 to 30 km, every 2 km

      A location 10.392 km away fits almost as well, with a score of 610 ms:
      east 8 km, north 10 km, depth 0 km
      No farther point of the grid fits almost as well.

      School      Timing error
      Ashford             0 ms
      Birchwood        -139 ms
      Cedar Lane        -38 ms
      Dale             +189 ms
      Elm Street        +10 ms

      """)
  })
}

test "the farthest may score exactly the margin, and no more" with scenarios {
  (margin, km_away, score, depth) = each((100, "12.328", 774, 22), (99, "10.392", 734, 20))
  with_tool(() => {
    input = county(["32.582", "35.547", "33.249", "35.222", "36.881"])
    expect_report("{coarse} --margin {margin}", input, """
      Location  east 4 km, north -12 km
      Depth     10 km
      Began     2027-01-06T10:15:29.959Z
      Score     274 ms of timing error in all
      Grid      east -10 to 30 km, north -20 to 20 km, depth 0 to 30 km, every 2 km

      A location 10 km away fits almost as well, with a score of 691 ms:
      east 4 km, north -12 km, depth 0 km
      The farthest that fits almost as well is {km_away} km away, with a score of {score} ms:
      east 2 km, north -14 km, depth {depth} km

      School      Timing error
      Ashford           -64 ms
      Birchwood         +30 ms
      Cedar Lane        +76 ms
      Dale             -104 ms
      Elm Street          0 ms

      """)
  })
}

test "a farthest point on the boundary doesn't make the fit doubtful" with scenarios {
  with_tool(() => {
    input = county(["32.613", "33.610", "35.037", "35.207", "34.668"])
    expect_report("{coarse} --margin 150", input, """
      Location  east 12 km, north 0 km
      Depth     10 km
      Began     2027-01-06T10:15:30.009Z
      Score     135 ms of timing error in all
      Grid      east -10 to 30 km, north -20 to 20 km, depth 0 to 30 km, every 2 km

      A location 10 km away fits almost as well, with a score of 360 ms:
      east 12 km, north 0 km, depth 0 km
      The farthest that fits almost as well is 10.198 km away, with a score of 789 ms:
      east 14 km, north 0 km, depth 0 km

      School      Timing error
      Ashford            +1 ms
      Birchwood         -84 ms
      Cedar Lane        +28 ms
      Dale                0 ms
      Elm Street        -22 ms

      """)
  })
}

test "the farthest is shown with a doubt, --distant and --check" with scenarios {
  with_tool(() => {
    expect_report("{coarse} --distant 5 --check", at_surface, """
      Location  east 18 km, north 2 km
      Depth     0 km
      Began     2027-01-06T10:15:30.147Z
      Score     271 ms of timing error in all
      Grid      east -10 to 30 km, north -20 to 20 km, depth 0 to 30 km, every 2 km

      DOUBTFUL: the best fit is on the boundary of the grid, so the quake may lie outside it.

      A location 6 km away fits almost as well, with a score of 326 ms:
      east 18 km, north 2 km, depth 6 km
      The farthest that fits almost as well is 14.142 km away, with a score of 511 ms:
      east 20 km, north 2 km, depth 14 km

      School      Timing error
      Ashford           +70 ms
      Birchwood         -85 ms
      Cedar Lane       -112 ms
      Dale                0 ms
      Elm Street         +4 ms

      The old search, which tried every point, has the same best score.

      """)
  })
}
