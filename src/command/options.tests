// The command's options, and where it reads from.
import server/scenarios { CommandResult, run_command, write_file }
import ../main { flood, flood_output, from_flood, noon, refusal, with_tool }

test "the example is graded, from a file or from standard input" with scenarios {
  with_tool(() => {
    expect run_command("flood {noon}") == CommandResult { stdout: flood_output }
    expect run_command(noon, input: "\u{feff}{flood}") == CommandResult { stdout: flood_output }
    expect run_command(noon, input: "").stdout.ends_with("There are no reports.\n")
  })
}

test "a community's criteria change the verdicts" with scenarios {
  with_tool(() => {
    expect run_command("flood {noon} --criteria strict").stdout.contains("open: LIKELY")
  })
}

test "without --at, it goes by the clock" with scenarios {
  with_tool(() => {
    stdout = run_command("", input: flood.replace("2027", "1927")).stdout
    expect stdout.count("STALE") == 6
  })
}

test "the most extreme criteria and times still get an answer" with scenarios {
  with_tool(() => {
    most = Int.max_value()
    write_file(
      "huge",
      each(
        "\{\"fresh_hours\": \{\"road\": {most}}, \"same_feature_meters\": {most}}",
        "\{\"witnesses_to_confirm\": {most}, \"weight_to_confirm\": 65535}",
      ),
    )

    input = each(
      flood,
      flood.replace("2027-01-07T15:00:00Z", "0000-01-01T00:00:00Z"),
      flood.replace("2027-01-08", "9999-12-31"),
    )
    format = each("", " --json", " --brief")
    result = run_command("--criteria huge --at 9999-12-31T23:59:59Z{format}", input: input)
    expect result.exit_code == 0 and result.stdout.contains("Coast Road")
  })
}

test "--brief is in the help, refuses the same input, and can't go with --json" with scenarios {
  with_tool(() => {
    expect run_command("--help").stdout.contains("--brief ")
    expect run_command("{noon} --brief", input: flood + flood)
      == refusal(1, "two reports have the id c1")

    // The options are refused before any input is.
    result = run_command("{noon} --brief --json", input: each(from_flood("c2 c3"), "not JSON"))
    expect result.exit_code == 2 and result.stdout == ""
    expect result.stderr.contains("--brief can't be used with --json")
  })
}

test "an option that's given twice is refused by name, so that no file is ignored" with scenarios {
  (option, first, second) = each(
    ("--findings", " retractions", " people"),
    ("--findings", "=people", " people"),
    ("--criteria", " strict", " local"),
    ("--at", " 2027-01-08T12:00:00Z", "=2027-01-08T13:00:00Z"),
    ("--json", "", ""),
    ("--brief", "", ""),
  )

  with_tool(() => {
    write_file("retractions", `{"retract": "m1", "reason": "The photo is from 2019"}`)
    write_file("people", `{"source": "Ben", "also": ["Benjamin"]}`)
    write_file("local", `{"same_feature_meters": 50}`)
    expect run_command("{option}{first} flood {option}{second}")
      == refusal(2, "{option} was given twice (see --help)")
  })
}

test "a file that's given twice, or is named like an option, isn't a repeated option"
    with scenarios {
  with_tool(() => {
    write_file("empty", "")
    write_file("--brief", flood)
    expect run_command("empty --findings empty").exit_code == 0
    expect run_command("{noon} --brief -- --brief") == run_command("{noon} --brief flood")
  })
}

test "a second file of reports is refused too" with scenarios {
  with_tool(() => {
    expect run_command("flood flood {noon}")
      == refusal(2, "too many arguments for [FILE]: expected at most 1 (see --help)")
  })
}
