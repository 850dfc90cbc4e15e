// These tests run the real main on a simulated machine.
import server/scenarios { CommandResult, run_command }
import ./requests

const example: [u8] = embed "../examples/tremor.csv"
const header = "school,east_km,north_km,arrival\n"

// A quake 4 km below the first school, whose waves go 5 km to each of the others.
const exact = """
  school,east_km,north_km,arrival
  A,0,0,2027-01-06T00:00:00.800Z
  B,3,0,2027-01-06T00:00:01Z
  C,-3,0,2027-01-06T00:00:01Z
  D,0,3,2027-01-06T00:00:01Z
  E,0,-3,2027-01-06T00:00:01Z
  """

fn with_tool(scene: fn()) {
  scenarios.run(main, autostart: false, files: [("exact.csv", exact)], scene)
}

fn expect_failure(arguments: Str, input: Str, exit_code: u8, message: Str) {
  expect run_command(arguments, input: input)
    == CommandResult { exit_code, stderr: "quake: {message}\n" }
}

test "a quake worked out by hand is found" with scenarios {
  with_tool(() => {
    expect run_command("exact.csv --speed 5 --margin 10") == CommandResult {
      stdout: """
        Location  east 0 km, north 0 km
        Depth     4 km
        Began     2027-01-06T00:00:00.000Z
        Score     0 ms of timing error in all
        Grid      east -53 to 53 km, north -53 to 53 km, depth 0 to 40 km, every 0.5 km

        No distant point of the grid fits almost as well.

        School  Timing error
        A               0 ms
        B               0 ms
        C               0 ms
        D               0 ms
        E               0 ms

        """,
    }
  })
}

test "the report is the model's, and the score is the old search's" (seed: u64, is_file: Bool)
    with scenarios {
  asked = requests.generate(seed)
  with_tool(() => {
    scenarios.write_file("asked.csv", asked.csv)
    ran = if is_file {
      run_command("asked.csv {asked.arguments}", input: exact)
    } else {
      run_command(asked.arguments, input: asked.csv)
    }

    places = Set.of(asked.stations.map(station => station.place)).size
    if places < 4 {
      refusal = "quake: too few stations: {places} of the 4 different places needed\n"
      expect ran == CommandResult { exit_code: 1, stderr: refusal }
    } else {
      expect ran == CommandResult { stdout: asked.expected_report(ran.stdout) }

      // Unlike --check, this gives the old search stations and a grid that the command didn't make.
      old_score = OldModule.search(asked.stations, asked.speed, asked.grid).score
      expect ran.stdout.contains("\nScore     {old_score} ms")
    }
  })
}

test "the options choose the grid, and a fit on its boundary is doubtful" with scenarios {
  with_tool(() => {
    out = run_command("exact.csv --speed 5 --east -2:2.5 --north -3:1 --depth 1:4 --step 1").stdout
    expect out.contains("east -2 to 2 km, north -3 to 1 km, depth 1 to 4 km, every 1 km")
    expect out.contains("Depth     4 km") and out.contains("DOUBTFUL")
  })
}

test "an axis that isn't chosen follows the schools in its own direction" with scenarios {
  with_tool(() => {
    input = "{exact}\nF,10.2,-20.5,2027-01-06T00:00:04Z"
    expect run_command("--step 1 --east 0:1", input: input).stdout
      .contains("east 0 to 1 km, north -71 to 53 km")
    expect run_command("--step 1 --north 0:1", input: input).stdout
      .contains("east -53 to 61 km, north 0 to 1 km")
  })
}

// 10 km further down, the first school would be 63 ms ahead of the others and not 200 ms.
test "a rival is shown just when it's distant enough and within the margin" with scenarios {
  with_tool(() => {
    column = "exact.csv --speed 5 --east 0:0 --north 0:0"
    expect run_command("{column} --margin 28").stdout.contains(
      "A location 10 km away fits almost as well, with a score of 137 ms:\neast 0 km, north 0 km, depth 14 km"
    )
    expect run_command("{column} --margin 27").stdout.contains("No distant point")
    expect run_command("{column} --margin 28 --distant 12").stdout.contains("No distant point")
  })
}

test "the old search only runs for --check, which reports whether it agrees" with scenarios {
  with_tool(() => {
    plain = run_command("exact.csv --speed 5 --step 2").stdout
    expect OldModule.search never called
    expect run_command("exact.csv --speed 5 --step 2 --check").stdout
      == "{plain}\nThe old search, which tried every point, has the same best score.\n"

    point = ground.Point { east: 0, north: 0, depth: 0 }
    OldModule.search.answer_next(old_module.OldFit { point, score: 7 })
    expect_failure("exact.csv --speed 5 --check", "", 4, "the old search scores 7 ms, not 0 ms")
  })
}

test "too few stations get a refusal and no location" with scenarios {
  with_tool(() => {
    three = exact.lines().first_items(4).join("\n")
    refusal = "too few stations: 3 of the 4 different places needed"
    expect_failure("", three, 1, refusal)
    expect_failure("", "{three}\nNext door,0,0,2027-01-06T00:00:01Z", 1, refusal)
    expect_failure("", header, 1, "too few stations: 0 of the 4 different places needed")
  })
}

test "bad input is explained" with scenarios {
  with_tool(() => {
    expect_failure("nope", "", 2, `"nope": no such file or folder`)
    scenarios.write_file("latin1.csv", concat([
      exact,
      "\n",
      [0xc9],
      "cole,9,9,2027-01-06T00:00:01Z",
    ]))
    expect_failure("latin1.csv", "", 2, "the input isn't UTF-8")
    expect_failure("", "", 2, "school: there's no column with this name, on line 1")
    expect_failure(
      "",
      "{header}A,10001,0,2027-01-06T00:00:01Z",
      2,
      "east_km: must be from -10000 to 10000 km, on line 2",
    )
    expect_failure(
      "",
      "{exact}\nF,9,9,2028-01-06T00:00:01Z",
      2,
      "the arrival at F is more than a day after the one at A",
    )
    expect_failure("--depth -1:4", exact, 2, "--depth: can't start above the ground (see --help)")
    expect_failure("--speed 0", exact, 2, "--speed: must be from 0.1 to 20 km/s (see --help)")
    expect_failure(
      "--step 0",
      exact,
      2,
      "--step: must be above 0, and at most 10000 km (see --help)",
    )
  })
}

test "a quake whose start can't be written as a date is refused" with scenarios {
  input = each(
    exact.replace("2027-01-06", "0000-01-01"),
    exact.replace("2027-01-06T00", "9999-12-31T23").replace("Z", "-08:00"),
  )
  with_tool(() => {
    message = "arrival: must be in the years 1 to 9999 in UTC, on line 2"
    expect_failure("--speed 1 --east 0:0 --north 0:0 --depth 4:4", input, 2, message)
  })
}

test "one enormous name is refused, since every row would be padded to its width" with scenarios {
  with_tool(() => {
    input = "{exact}\n{"x".repeat(50_000)},9,9,2027-01-06T00:00:01Z"
    expect_failure("--step 5", input, 2, "school: must be at most 500 characters, on line 7")
  })
}

type Repeats = Int where 0 <= it <= 5000

test "the output stays in proportion to the input" (letter: Char, repeats: Repeats) with scenarios {
  name = "{letter}".replace(`"`, `""`).repeat(repeats)
  input = "{exact}\n\"{name}\"{",9,9,2027-01-06T00:00Z\n".repeat(100)}"
  with_tool(() => {
    ran = run_command("--step 200", input: input)
    expect ran.stdout.size + ran.stderr.size <= 50 * input.size
    if repeats <= 500 { expect ran.exit_code == 0 }
  })
}

test "an option is accepted at its limit, and refused just past it" with scenarios {
  with_tool(() => {
    for (option, limit, past) in [
      ("--speed", "0.1", "0.099"),
      ("--speed", "20", "20.001"),
      ("--speed", "6.001", "6.0001"),
      ("--east", "-10000:-10000", "-10000.001:-10000"),
      ("--north", "10000:10000", "10000:10000.001"),
      ("--depth", "0:0", "-0.001:0"),
      ("--depth", "10000:10000", "10000:10000.001"),
      ("--step", "0.001", "0.0005"),
      ("--step", "10000", "10000.001"),
      ("--distant", "0.001", "0"),
      ("--distant", "10000", "10000.001"),
      ("--margin", "0", "-1"),
      ("--margin", "86400000", "86400001"),
    ] {
      one_point = "exact.csv --east 0:0 --north 0:0 --depth 4:4"
      expect run_command("{one_point} {option} {limit}").exit_code == 0
      refused = run_command("{one_point} {option} {past}")
      expect refused.exit_code == 2 and refused.stdout == ""
      expect refused.stderr.starts_with("quake: {option}")
    }
  })
}

test "damaged input gets a report or a message" (position: u16, new_byte: u8?) with scenarios {
  var input = copy example
  index = Int(position) % input.size
  if new_byte is some(byte) { input[index] = byte } else { input.truncate(index) }
  with_tool(() => {
    scenarios.write_file("damaged.csv", input)
    ran = run_command("damaged.csv --step 5")
    expect ran.exit_code <= 2
    expect (ran.exit_code == 0) == ran.stdout.starts_with("Location")
    expect (ran.exit_code == 0) == ran.stderr.is_empty()
  })
}
