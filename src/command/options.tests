// The options that choose the grid, and the limits of all the options.
import server/scenarios { run_command }
import ../main { expect_failure, with_tool }
import ./samples { exact, header }

test "the options choose the grid, and a fit on its boundary is doubtful" with scenarios {
  with_tool(() => {
    out = run_command("exact.csv --speed 5 --east -2:2.5 --north -3:1 --depth 1:4 --step 1").stdout
    expect out.contains("east -2 to 2 km, north -3 to 1 km, depth 1 to 4 km, every 1 km")
    expect out.contains("Depth     4 km") and out.contains("DOUBTFUL")
  })
}

test "an axis that isn't chosen follows the schools in its own direction" with scenarios {
  with_tool(() => {
    input = "{exact}\nF,10.2,-20.5,2027-01-06T00:00:04Z"
    expect run_command("--step 1 --east 0:1", input: input).stdout
      .contains("east 0 to 1 km, north -71 to 53 km")
    expect run_command("--step 1 --north 0:1", input: input).stdout
      .contains("east -53 to 61 km, north 0 to 1 km")
  })
}

test "an option is accepted at its limit, and refused just past it" with scenarios {
  with_tool(() => {
    for (option, limit, past) in [
      ("--speed", "0.1", "0.099"),
      ("--speed", "20", "20.001"),
      ("--speed", "6.001", "6.0001"),
      ("--speed", "0.1:1", "0.099:1"),
      ("--speed", "19:20", "19:20.001"),
      ("--speed", "6:6", "6:5.999"),
      ("--speed", "6:6.001", "6:6.0001"),
      ("--speed-step", "0.001", "0"),
      ("--speed-step", "20", "20.001"),
      ("--east", "-10000:-10000", "-10000.001:-10000"),
      ("--north", "10000:10000", "10000:10000.001"),
      ("--depth", "0:0", "-0.001:0"),
      ("--depth", "10000:10000", "10000:10000.001"),
      ("--step", "0.001", "0.0005"),
      ("--step", "10000", "10000.001"),
      ("--distant", "0.001", "0"),
      ("--distant", "10000", "10000.001"),
      ("--margin", "0", "-1"),
      ("--margin", "86400000", "86400001"),
    ] {
      one_point = "exact.csv --east 0:0 --north 0:0 --depth 4:4"
      expect run_command("{one_point} {option} {limit}").exit_code == 0
      refused = run_command("{one_point} {option} {past}")
      expect refused.exit_code == 2 and refused.stdout == ""
      expect refused.stderr.starts_with("quake: {option}")
    }
  })
}

test "a bad option is explained" with scenarios {
  with_tool(() => {
    expect_failure("--depth -1:4", exact, 2, "--depth: can't start above the ground (see --help)")
    expect_failure("--speed 0", exact, 2, "--speed: must be from 0.1 to 20 km/s (see --help)")
    expect_failure(
      "--step 0",
      exact,
      2,
      "--step: must be above 0, and at most 10000 km (see --help)",
    )
  })
}

test "a range has at most 200 speeds, and a bad one is explained" with scenarios {
  with_tool(() => {
    one_point = "exact.csv --east 0:0 --north 0:0 --depth 4:4"
    expect run_command("{one_point} --speed 0.1:20").stdout
      .contains("Speed     5 km/s, the best of 0.1 to 20 km/s, every 0.1 km/s")
    expect run_command("{one_point} --speed 5:6.999 --speed-step 0.01").stdout
      .contains("Speed     5 km/s, the best of 5 to 6.99 km/s, every 0.01 km/s")

    too_many = "--speed and --speed-step must give at most 200 speeds (see --help)"
    expect_failure("--speed 5:7 --speed-step 0.01", header, 2, too_many)
    expect_failure("--speed 7:5", exact, 2, "--speed: HIGH can't be below LOW (see --help)")
    misfit = "--speed has to be a number with at most 3 decimal places, or two as LOW:HIGH"
    for speed in ["5:", ":7", "5:6:7", "fast"] {
      expect_failure("--speed {speed}", exact, 2, "{misfit} (see --help)")
    }
  })
}
