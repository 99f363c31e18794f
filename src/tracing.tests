import ./helpers { hour, repost, seen }

// The origins of the last report, each with its hour.
fn origins_of_last(reports: [Report]) -> Set<(Origin, Int)> {
  traces = trace_origins(reports)
  Set.of(traces.roots_of[reports.size - 1].map(at => {
    (traces.roots[at].origin, (traces.roots[at].observed_at - hour(0)) / 1h)
  }))
}

fn traces_only_to(reports: [Report], origin: Origin, at: Int) -> Bool {
  origins_of_last(reports) == Set.of([(origin, at)])
}

test "a chain of reposts leads to its witness, and keeps the witness's time" {
  chain = [seen("ana", 3), repost("b", 1, "ana"), repost("c", 9, "b")]
  expect traces_only_to(chain, :person("ana"), 3)
}

test "a message that nobody entered is as old as the first report that traces to it" {
  reports = [repost("a", 5, "url"), repost("b", 2, "a"), repost("c", 9, "url")]
  expect traces_only_to(reports, :link("url"), 2)
}

test "a circle is one origin" {
  circle = [repost("a", 5, "b"), repost("b", 2, "c"), repost("c", 9, "a"), repost("d", 9, "c")]
  expect traces_only_to(circle, :circle("b"), 2)
  expect traces_only_to([repost("a", 5, "a")], :circle("a"), 5)
}

test "a circle that leads to a witness adds no origin of its own" {
  reports = [seen("ana", 1), repost("a", 5, "b ana"), repost("b", 2, "a")]
  expect traces_only_to(reports, :person("ana"), 1)
}

test "a roundup traces to each thing that it repeats" {
  reports = [seen("ana", 1), seen("ben", 2), repost("c", 5, "ana ben ben url")]
  expect origins_of_last(reports)
    == Set.of([(Origin.person("ana"), 1), (Origin.person("ben"), 2), (Origin.link("url"), 5)])
}
