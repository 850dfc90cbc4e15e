// Files that get an error and no location, and some that come close.
import server/scenarios { run_command }
import ../expected { two_tremors_message }
import ../main { expect_failure, expect_report, with_tool }
import ./samples {
  coarse, exact, felt_again, first_schools, header, seven_schools, slow_waves, with_notes,
}

const six_schools: Text = felt_again(["32.321", "34.668", "34.925", "35.697", "36.514", "33.569"])
const bad_time = "arrival: must be a date and time, such as 2026-01-02T03:04:05Z, on line 3"

test "too few stations get a refusal and no location" with scenarios {
  with_tool(() => {
    three = first_schools(exact, 3)
    refusal = "too few stations: 3 of the 4 different places needed"
    expect_failure("", three, 1, refusal)
    expect_failure("", "{three}\nNext door,0,0,2027-01-06T00:00:01Z", 1, refusal)
    expect_failure("", header, 1, "too few stations: 0 of the 4 different places needed")
  })
}

test "a range is refused with fewer than five places" with scenarios {
  with_tool(() => {
    input = "{first_schools(slow_waves, 4)}\nAshford Annexe,0,0,2027-01-06T10:15:33.551Z\n"
    expect_failure("--speed 5:7", input, 1, "too few stations: 4 of the 5 different places needed")
    expect_failure("--speed 5:7", header, 1, "too few stations: 0 of the 5 different places needed")
  })
}

test "bad input is explained" with scenarios {
  with_tool(() => {
    expect_failure("nope", "", 2, `"nope": no such file or folder`)
    scenarios.write_file("latin1.csv", concat([
      exact,
      "\n",
      [0xc9],
      "cole,9,9,2027-01-06T00:00:01Z",
    ]))
    expect_failure("latin1.csv", "", 2, "the input isn't UTF-8")
    expect_failure("", "", 2, "school: there's no column with this name, on line 1")
    expect_failure(
      "",
      "{header}A,10001,0,2027-01-06T00:00:01Z",
      2,
      "east_km: must be from -10000 to 10000 km, on line 2",
    )
    expect_failure(
      "",
      "{exact}\nF,9,9,2028-01-06T00:00:01Z",
      2,
      "the arrival at F is more than a day after the one at A",
    )
  })
}

test "a quake whose start can't be written as a date is refused" with scenarios {
  input = each(
    exact.replace("2027-01-06", "0000-01-01"),
    exact.replace("2027-01-06T00", "9999-12-31T23").replace("Z", "-08:00"),
  )
  with_tool(() => {
    message = "arrival: must be in the years 1 to 9999 in UTC, on line 2"
    expect_failure("--speed 1 --east 0:0 --north 0:0 --depth 4:4", input, 2, message)
  })
}

test "a space among a time's digits is refused as other bad times are" with scenarios {
  input = seven_schools.replace("34.022Z", each("34. 22Z", "34.022 0100Z", "soon"))
  with_tool(() => expect_failure("", input, 2, bad_time))
}

test "PM is refused, even where a zone's name would be ignored" with scenarios {
  input = six_schools.replace("T10:15:34.668Z", " 02:15:34.022 +0100  PM")
  with_tool(() => expect_failure("", input, 2, bad_time))
}

test "one enormous name is refused, since every row would be padded to its width" with scenarios {
  with_tool(() => {
    input = "{exact}\n{"x".repeat(50_000)},9,9,2027-01-06T00:00:01Z"
    expect_failure("--step 5", input, 2, "school: must be at most 500 characters, on line 7")
  })
}

type Repeats = Int where 0 <= it <= 5000

test "the output stays in proportion to the input" (letter: Char, repeats: Repeats) with scenarios {
  name = "{letter}".replace(`"`, `""`).repeat(repeats)
  input = "{exact}\n\"{name}\"{",9,9,2027-01-06T00:00Z\n".repeat(100)}"
  with_tool(() => {
    ran = run_command("--step 200", input: input)
    expect ran.stdout.size + ran.stderr.size <= 50 * input.size
    if name.has('\n') or name.has('\r') {
      expect ran.exit_code == 2 and ran.stderr.contains("more than one line, on line 7")
    } else if repeats <= 500 {
      expect ran.exit_code == 0
    }
  })
}

test "ditto marks in a column of notes are refused" with scenarios {
  input = with_notes(seven_schools, ["felt", `"`, `"`, `"`, `"`, `"`, `"`])
  message = "a quote (\") opens a cell that runs over more than one line, on line 3"
  with_tool(() => expect_failure(each("", "--brief"), input, 2, message))
}

test "a lone CR in a note is refused as a line break" with scenarios {
  input = with_notes(six_schools, ["", "", "\"felt\rstrongly\"", "", "", ""])
  message = "a quote (\") opens a cell that runs over more than one line, on line 4"
  with_tool(() => expect_failure("", input, 2, message))
}

test "a row that's days late has a wrong date, or at a shared place another tremor" with scenarios {
  with_tool(() => {
    input = six_schools.replace("06T10:15:33.569Z", "08T10:15:33.569Z")
    message = "the arrival at Fernhill is more than a day after the one at Ashford Primary"
    expect_failure("", input, 2, message)

    with_annex = "{six_schools}Ashford Annex,0,0,2027-01-08T10:15:32.000Z\n"
    expect_failure("", with_annex, 2, two_tremors_message("Ashford Primary", "Ashford Annex"))
  })
}

test "a file with an aftershock's rows added is refused" with scenarios {
  aftershock = seven_schools.trim_prefix(header).replace("T10:15", "T10:25")
  with_tool(() => {
    message = two_tremors_message("Ashford Primary", "Ashford Primary")
    expect_failure(each(coarse, ""), seven_schools + aftershock, 2, message)
  })
}

test "any two rows at a place are compared, and before the places are counted" with scenarios {
  elsewhere = seven_schools.lines()[2..4]
  input = """
    school,east_km,north_km,arrival
    Hall,0,0,2027-01-06T10:15:38.000Z
    {elsewhere[0]}
    Lab,0.000,0,2027-01-06T10:15:42.869Z
    {elsewhere[1]}
    Library,0,0.0,2027-01-06T10:15:32.868Z
    """
  with_tool(() => expect_failure("--brief", input, 2, two_tremors_message("Library", "Lab")))
}

test "exactly 10 seconds at one place is accepted, and so is a lone wrong clock" with scenarios {
  rows = "{seven_schools}Ashford Annex,0,0,2027-01-06T10:15:42.868Z"
    .replace("T10:15:34.022Z", " 11:15:34.022 +01:00")  // This is the same time as before.
    .replace("T10:15:34.476Z", "T11:15:34.476Z")        // This is an hour late.
  input = with_notes(rows, [`"felt, ""strongly"""`, "", "", "", "", "", "", ""])
  with_tool(() => {
    expect_report(coarse, input, """
      Location  east 12 km, north -8 km
      Depth     8 km
      Began     2027-01-06T10:15:30.138Z
      Score     3610624 ms of timing error in all
      Grid      east -10 to 30 km, north -20 to 20 km, depth 0 to 30 km, every 2 km

      No distant point of the grid fits almost as well.

      School           Timing error
      Ashford Primary        -18 ms
      Birchwood High        -160 ms
      Cedar Lane            -126 ms
      Dale Academy             0 ms
      Elm Street             -15 ms
      Fernhill               +29 ms
      Glen Road         +3600294 ms
      Ashford Annex        +9982 ms

      """)
  })
}

test "damaged input gets a report or a message" (position: u16, new_byte: u8?) with scenarios {
  var input = copy seven_schools.bytes
  index = Int(position) % input.size
  if new_byte is some(byte) { input[index] = byte } else { input.truncate(index) }
  with_tool(() => {
    scenarios.write_file("damaged.csv", input)
    ran = run_command("damaged.csv --step 5")
    expect ran.exit_code <= 2
    expect (ran.exit_code == 0) == ran.stdout.starts_with("Location")
    expect (ran.exit_code == 0) == ran.stderr.is_empty()
  })
}
