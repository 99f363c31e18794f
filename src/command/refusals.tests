// Input that stops the run, and what the mapper is told.
import server/scenarios { run_command, write_file }
import ../main { entry, flood, found, noon, refusal, with_tool }

test "what can't be graded is refused, with no verdicts" with scenarios {
  with_tool(() => {
    write_file("lax", `{"witnesses_to_confirm": 1}`)
    write_file("latin1", [u8(0xe9)])
    expect run_command(noon, input: flood + flood) == refusal(1, "two reports have the id c1")
    expect run_command("flood --at 2027-01-08T11:49:00Z")
      == refusal(1, "report f2 was observed after the time of the assessment")
    expect run_command(noon, input: flood.replace("18.5021", "98"))
      == refusal(1, `line 10: "place.latitude": must be from -90 to 90`)
    expect run_command("flood --criteria lax") == refusal(
      1,
      `criteria: "witnesses_to_confirm": must be at least 2, since one witness isn't corroboration`,
    )
    expect run_command("latin1") == refusal(1, "latin1 isn't UTF-8")
    expect run_command("missing") == refusal(2, `"missing": no such file or folder`)
    expect run_command("flood --at noon").exit_code == 2
  })
}

test "an id is refused if it's repeated or blank without what's stray" with scenarios {
  first = entry("m1", "Ana", "B", "open", "08T08:00")
  (id, repeats, message) = each(
    ("m1 ", "[]", "two reports have the id m1"),
    (` \u200b`, "[]", `line 2: "id": can't be blank`),
    ("m2", `["m1", "\ufeff"]`, `line 2: "repeats[1]": can't be blank`),
  )

  second = entry(id, "Ben", "C", "open", "08T08:30", repeats: repeats)
  with_tool(() => {
    expect run_command(noon, input: first + second) == refusal(1, message)
  })
}

test "a name of only invisible characters is refused, as an empty one is" with scenarios {
  blank = each("", `\u200b`, `\u200b \u2060`)
  (line, field) = each(
    (entry("m2", blank, "A", "open", "08T11:00"), "source"),
    (entry("m2", "Cy", "A", "destroyed", "08T11:00", blank), "place.name"),
  )

  with_tool(() => {
    expect run_command(noon, input: entry("m1", "Ana", "B", "open", "08T09:00") + line)
      == refusal(1, "line 2: \"{field}\": can't be blank")
  })
}

test "a misspelled field is blamed on its own line alone" with scenarios {
  good = entry("m1", "Ana", "B", "open", "08T09:00") + entry("m2", "Ben", "C", "open", "08T09:00")
  third = entry("m3", "Cy", "A", "open", "08T10:00")
  with_tool(() => {
    expect run_command(noon, input: good + third.replace("rating", "ratng"))
      == refusal(1, "line 3: ratng isn't allowed here. Did you mean rating?")
    expect run_command(noon, input: good + third.replace("name", "nmae"))
      == refusal(1, `line 3: "place": nmae isn't allowed here. Did you mean name?`)

    write_file("findings", "\n" + found("Mill Bridge").replace("name", "nmae"))
    expect run_command("flood --findings findings")
      == refusal(1, `findings: line 2: "place": nmae isn't allowed here. Did you mean name?`)

    // Criteria are one JSON text, so there the JSON reader's count of lines is right.
    write_file("criteria", "\{\n\"weigths\": \{}}")
    expect run_command("flood --criteria criteria")
      == refusal(1, "criteria: line 2: weigths isn't allowed here. Did you mean weights?")
  })
}

test "findings that can't be used are refused, with no verdicts" with scenarios {
  with_tool(() => {
    write_file("blank", "\n" + `{"source": "Ana", "also": [" "]}`)
    write_file(
      "twice",
      `{"source": "Ana", "also": []}` + "\n" + `{"source": "Ben", "also": ["ana"]}`,
    )
    write_file("latin1", [u8(0xe9)])
    command = "flood {noon} --findings"
    expect run_command("{command} blank")
      == refusal(1, `findings: line 2: "also[0]": can't be blank`)
    expect run_command("{command} twice")
      == refusal(1, "findings: two findings about people have the name ana")
    expect run_command("{command} latin1") == refusal(1, "findings: latin1 isn't UTF-8")
    expect run_command("{command} missing") == refusal(2, `"missing": no such file or folder`)
  })
}

test "a mistyped retraction is refused, and so is a bad report even if it's fallen" with scenarios {
  input = entry("m1", "Di", "B", "destroyed", "08T09:00")
  with_tool(() => {
    write_file("typo", `{"retract": "M1", "reason": "The photo is from 2019"}`)
    write_file("right", `{"retract": "m1", "reason": "The photo is from 2019"}`)
    expect run_command("{noon} --findings typo", input: input)
      == refusal(1, "findings: M1 is retracted, but no report has or cites it")
    expect run_command("{noon} --findings right", input: input + input)
      == refusal(1, "two reports have the id m1")
    expect run_command("{noon} --findings right", input: input.replace("08T09", "09T09"))
      == refusal(1, "report m1 was observed after the time of the assessment")
  })
}

test "a blank line among the findings is counted in a mistake's line number" with scenarios {
  misspelled = found("Mill Bridge").replace("name", "nmae")
  with_tool(() => {
    write_file("findings", `{"source": "Ana", "also": ["Anna"]}` + "\n\n{misspelled}\n")
    input = entry("a", "Ana", "B", "open", "08T08:00")
    expect run_command("{noon} --findings findings", input: input)
      == refusal(1, `findings: line 3: "place": nmae isn't allowed here. Did you mean name?`)
  })
}
