import ./helpers { hour, repost, seen }
import ./sightings { history_of }
import ./standing { update }
import ./tracing { trace_origins }

// Each piece of evidence as a line, for reports that are all about one feature.
fn lines(reports: [Report]) -> List<Text> {
  members = List<Size>.filled_by(reports.size, at => at)
  var all = gather(members, reports, trace_origins(reports), Criteria {})
  update(edit all, history_of(members, reports), hour(0), Criteria {})
  all.map(evidence => {
    Evidence { condition, source, rating, observed_at, standing: state, reports: ids } = evidence
    kind = match source {
      :witness(name) => "witness {name}"
      :link(link) => "link {link}"
      :circle(id) => "circle {id}"
      :altered(name) => "altered {name}"
    }

    "{condition}, {kind}, {rating}, {(observed_at - hour(0)) / 1h}h, {state}: {ids.join(" ")}"
  })
}

fn as_ana(report: Report) -> Report { Report { ..report, source: " ANA" } }

test "a repost changes neither a witness's time nor their rating" {
  expect lines([repost("b", 9, "ana", rating: :a), seen("ana", 3, rating: :e), repost("c", 1, "b")])
    == ["blocked, witness ana, e, 3h, current: ana b c"]
}

test "someone who looks twice is one witness, as of their latest look" {
  expect lines([seen("ana", 3), as_ana(seen("2", 5, rating: :c)), as_ana(seen("3", 4))])
    == ["blocked, witness ana, c, 5h, current: ana 2 3"]
}

test "hearsay has its earliest time, and the best rating of those who passed it on" {
  expect lines([
    repost("a", 5, "b", rating: :e),
    repost("b", 2, "a", rating: :f),
    repost("c", 9, "a"),
  ]) == ["blocked, circle b, b, 2h, current: a b c"]
}

test "a roundup neither merges two witnesses nor adds a source" {
  expect lines([seen("ana", 2), seen("ben", 1), repost("c", 5, "ana url ben")])
    == ["blocked, witness ana, b, 2h, current: ana", "blocked, witness ben, b, 1h, current: ben c"]

  expect lines([repost("a", 1, "old"), repost("b", 5, "new old")])
    == ["blocked, link old, b, 1h, current: a b"]
}

test "a retelling that changes the claim isn't backed by its witness, and is no fresher" {
  reports = [
    seen("ana", 2, :damaged),
    repost("b", 5, "ana", :destroyed),
    repost("c", 6, "b", :destroyed),
  ]
  expect lines(reports)
    == ["damaged, witness ana, b, 2h, current: ana", "destroyed, altered ana, b, 2h, current: b c"]
}

test "a report that cites a witness who disagrees is traced to its other link" {
  expect lines([seen("ana", 2, :open), repost("b", 5, "ana url")])[1]
    == "blocked, link url, b, 5h, current: b"
}

test "a witness withdraws a claim by seeing the opposite later" {
  expect lines([seen("ana", 2), as_ana(seen("2", 3, :open))])[0].contains("withdrawn")
  expect lines([seen("ana", 2), as_ana(seen("2", 2, :open))])[0].contains("current")
  expect lines([seen("ana", 2), as_ana(seen("2", 3, :destroyed))])[0].contains("current")
  expect lines([seen("ana", 2), as_ana(repost("2", 3, "url", :open))])[0].contains("current")
}
