// These tests run the real main on a simulated machine, and compare it with the model. The
// worked cases are in command/, by subject, and use the helpers here.
import server/scenarios { CommandResult, run_command }
import ./command/samples { exact }
import ./expected
import ./model
import ./requests

pub fn with_tool(scene: fn()) {
  scenarios.run(main, autostart: false, files: [("exact.csv", exact)], scene)
}

pub fn expect_report(arguments: Str, input: Str, stdout: Str) {
  expect run_command(arguments, input: input) == CommandResult { stdout }
}

pub fn expect_failure(arguments: Str, input: Str, exit_code: u8, message: Str) {
  expect run_command(arguments, input: input)
    == CommandResult { exit_code, stderr: "quake: {message}\n" }
}

// The old search's next calls give these scores, whatever they're asked.
pub fn fake_old_scores(scores: [Int]) {
  point = ground.Point { east: 0, north: 0, depth: 0 }
  for score in scores {
    OldModule.search.answer_next(old_module.OldFit { point, score })
  }
}

test "a quake worked out by hand is found" with scenarios {
  with_tool(() => {
    expect run_command("exact.csv --speed 5 --margin 10") == CommandResult {
      stdout: """
        Location  east 0 km, north 0 km
        Depth     4 km
        Began     2027-01-06T00:00:00.000Z
        Score     0 ms of timing error in all
        Grid      east -53 to 53 km, north -53 to 53 km, depth 0 to 40 km, every 0.5 km

        No distant point of the grid fits almost as well.

        School  Timing error
        A               0 ms
        B               0 ms
        C               0 ms
        D               0 ms
        E               0 ms

        """,
    }
  })
}

test "the report is the model's, and the score is the old search's" (seed: u64, is_file: Bool)
    with scenarios {
  is_range = each(false, true)
  asked = requests.generate(seed, is_range)
  with_tool(() => {
    scenarios.write_file("asked.csv", asked.csv)
    ran = if is_file {
      run_command("asked.csv {asked.arguments}", input: exact)
    } else {
      run_command(asked.arguments, input: asked.csv)
    }

    places = model.place_count(asked.stations)
    needed = if is_range { 5 } else { 4 }
    errors = expected.shared_place_errors(asked)
    if not errors.is_empty() {
      expect ran.exit_code == 2 and ran.stdout == "" and errors.has(ran.stderr)
    } else if places < needed {
      refusal = "quake: too few stations: {places} of the {needed} different places needed\n"
      expect ran == CommandResult { exit_code: 1, stderr: refusal }
    } else {
      expect ran == CommandResult { stdout: expected.report(asked, ran.stdout) }

      // Unlike --check, this gives the old search stations and a grid that the command didn't make.
      old_scores = model.each_speed(asked.speeds)
        .map(speed => OldModule.search(asked.stations, speed, asked.grid).score)
      expect ran.stdout.contains("\nScore     {old_scores.sorted()[0]} ms")
    }
  })
}

test "--brief says what the full report does, or fails as it does" (seed: u64) with scenarios {
  asked = requests.generate(seed, each(false, true))
  with_tool(() => {
    full = run_command(asked.arguments, input: asked.csv)
    ran = run_command("--brief {asked.arguments}", input: asked.csv)
    if full.exit_code == 0 {
      expect ran == CommandResult { stdout: expected.line_from(full.stdout) }
    } else {
      expect ran == full
    }
  })
}
