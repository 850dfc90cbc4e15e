// How --check compares the best score with the old search's.
import server/scenarios { run_command }
import ../main { expect_failure, fake_old_scores, with_tool }
import ../old_module { OldModule }

test "the old search only runs for --check, which reports whether it agrees" with scenarios {
  with_tool(() => {
    plain = run_command("exact.csv --speed 5 --step 2").stdout
    expect OldModule.search never called
    expect run_command("exact.csv --speed 5 --step 2 --check").stdout
      == "{plain}\nThe old search, which tried every point, has the same best score.\n"

    fake_old_scores([7])
    expect_failure("exact.csv --speed 5 --check", "", 4, "the old search scores 7 ms, not 0 ms")
  })
}

test "--check compares the lowest of the old search's scores at every speed" with scenarios {
  with_tool(() => {
    arguments = "exact.csv --speed 4.9:5.15 --east 0:0 --north 0:0 --check"
    expect run_command(arguments).stdout.ends_with("has the same best score.\n")
    expect OldModule.search.calls.map(call => Int(call.args.speed)) == [4900, 5000, 5100]

    fake_old_scores([9, 7, 8])
    expect_failure(arguments, "", 4, "the old search scores 7 ms, not 0 ms")
  })
}
