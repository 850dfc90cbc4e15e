// The line that --brief prints in place of the report.
import server/scenarios { run_command }
import ../main { expect_failure, expect_report, fake_old_scores, with_tool }
import ./samples {
  around_late_clock, at_surface, coarse, exact, felt_again, first_schools, late_clock,
  seven_schools, slow_waves,
}

test "--brief prints one line in place of the report, as the help shows" with scenarios {
  line =
    "2027-01-06T10:15:30.013Z: east 12.5 km, north -7.5 km, depth 9 km, score 437 ms from 7 schools"
  with_tool(() => {
    scenarios.write_file("tremor.csv", seven_schools)
    arguments = "tremor.csv --brief --east 0:25 --north -20:5 --depth 0:25 --step 0.5"
    expect_report(arguments, "", "{line}\n")
    expect run_command("--help").stdout.contains(line)
  })
}

test "the line gives speeds just when there's a range of them" with scenarios {
  with_tool(() => {
    expect_report(
      "--brief --speed 5:7 {coarse}",
      slow_waves,
      "2027-01-06T10:15:29.597Z: east 12 km, north -8 km, depth 14 km, speed 5.1 km/s (5 to 5.8), score 54 ms from 8 schools\n",
    )
    expect_report(
      "--brief --speed 5.3:5.35 {coarse}",
      slow_waves,
      "2027-01-06T10:15:30.008Z: east 12 km, north -8 km, depth 12 km, score 102 ms from 8 schools\n",
    )
    expect_report(
      "--brief --speed 4.5:6.6 --speed-step 0.25 --margin 0 {coarse} --check",
      slow_waves,
      "2027-01-06T10:15:29.943Z: east 12 km, north -8 km, depth 12 km, speed 5.25 km/s (5.25 to 5.25), score 126 ms from 8 schools, checked\n",
    )
  })
}

test "the line counts two schools in one place as two" with scenarios {
  input = """
    school,east_km,north_km,arrival
    Ashford Primary,0,0,2027-01-06T10:15:00.764Z
    Ashford Annexe,0,0,2027-01-06T10:15:00.776Z
    Birchwood High,-14,9,2027-01-06T10:15:01.765Z
    Cedar Lane,8,11,2027-01-06T10:15:02.164Z
    Dale Academy,-9,-12,2027-01-06T10:15:02.222Z
    Elm Street,12,-7,2027-01-06T10:15:02.723Z
    """
  with_tool(() => {
    expect_report(
      "--brief --east -12.875:6 --north -9:12 --depth 0.5:24 --step 1.125 --check",
      input,
      "2027-01-06T10:14:59.500Z: east -3.875 km, north 2.25 km, depth 6.125 km, score 24 ms from 6 schools, checked\n",
    )
  })
}

test "the line's caution counts places, and not schools" with scenarios {
  with_tool(() => {
    expect_report(
      "--brief {around_late_clock}",
      "{late_clock}\nAnnex,35,-17,2027-01-06T10:15:39.689Z",
      "2027-01-06T10:15:31.768Z: east 3.5 km, north 18.5 km, depth 2.5 km, score 36 ms from 5 schools"
        + "; CAUTION: only 4 places\n",
    )
  })
}

test "--brief still warns of a doubt and of distant locations" with scenarios {
  with_tool(() => {
    expect_report(
      "--brief {coarse} --distant 5 --check",
      at_surface,
      "2027-01-06T10:15:30.147Z: east 18 km, north 2 km, depth 0 km, score 271 ms from 5 schools, checked"
        + "; DOUBTFUL: the best fit is on the boundary of the grid"
        + "; a location 6 km away fits almost as well (east 18 km, north 2 km, depth 6 km, score 326 ms)"
        + "; the farthest is 14.142 km away (east 20 km, north 2 km, depth 14 km, score 511 ms)\n",
    )
  })
}

test "--brief gives both cautions, between the doubts and the distant locations" with scenarios {
  input = """
    school,east_km,north_km,arrival
    Ashford Primary,0,0,2027-01-06T10:15:33.542Z
    Birchwood High,31.2,4.5,2027-01-06T10:15:34.874Z
    Cedar Lane,-6.8,27.9,2027-01-06T10:15:37.983Z
    Dale Academy,-21.4,-12.6,2027-01-06T10:15:36.752Z
    Elm Street,9.7,-33.1,2027-01-06T10:15:35.260Z
    Ashford Annex,0,0,2027-01-06T10:15:33.550Z
    """
  with_tool(() => {
    expect_report(
      "--brief --speed 5.3:6 --east -10:30 --north -20:20 --depth 0:14 --step 2",
      input,
      "2027-01-06T10:15:30.003Z: east 12 km, north -8 km, depth 12 km, speed 5.3 km/s (5.3 to 6), score 35 ms from 6 schools"
        + "; DOUBTFUL: the best speed is at an end of the range"
        + "; CAUTION: only 5 places"
        + "; CAUTION: a side or the bottom of the grid fits almost as well"
        + "; a location 10 km away fits almost as well (east 12 km, north -8 km, depth 2 km, speed 6 km/s, score 264 ms)"
        + "; the farthest is 12 km away (east 12 km, north -8 km, depth 0 km, speed 6 km/s, score 266 ms)\n",
    )
  })
}

test "--brief gives both doubts, after the check and before a caution" with scenarios {
  with_tool(() => {
    expect_report(
      "--brief --speed 5.6:6 --speed-step 0.2 --east -10:10 --north -20:20 --depth 0:30 --step 2 --check",
      felt_again(["33.534", "34.878", "37.960", "36.757", "35.277"]),
      "2027-01-06T10:15:30.633Z: east 10 km, north -8 km, depth 10 km, speed 5.6 km/s (5.6 to 6), score 890 ms from 5 schools, checked"
        + "; DOUBTFUL: the best fit is on the boundary of the grid"
        + "; DOUBTFUL: the best speed is at an end of the range"
        + "; CAUTION: only 5 places"
        + "; a location 10 km away fits almost as well (east 10 km, north -8 km, depth 0 km, speed 6 km/s, score 997 ms)\n",
    )
  })
}

test "a refusal, an error or a failed check prints no line" with scenarios {
  three = first_schools(seven_schools, 3)
  with_tool(() => {
    expect_failure("--brief", three, 1, "too few stations: 3 of the 4 different places needed")
    expect_failure(
      "--brief",
      "{first_schools(seven_schools, 4)}\nElm Street,9.7,-33.1,soon\n",
      2,
      "arrival: must be a date and time, such as 2026-01-02T03:04:05Z, on line 6",
    )

    fake_old_scores([7])
    expect_failure("--brief --speed 5 --check", exact, 4, "the old search scores 7 ms, not 0 ms")
  })
}
