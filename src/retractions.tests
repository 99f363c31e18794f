import ./helpers { repost, seen }

// The ids that are kept, and then those under each retraction. `ids` are separated by spaces.
fn sifted(reports: [Report], ids: Str) -> Text {
  result = sift(reports, ids.words().map(id => Retraction { id: "{id}", reason: "false" }))
  lists = result.retracted.map(it => "{it.id}: {it.reports.map(report => report.id).join(" ")}")
  ([result.kept.map(at => reports[at].id).join(" ")] + lists).join(" | ")
}

test "reposts fall with what they lead to, but what a retracted repost repeats doesn't" {
  chain = [seen("a", 1), repost("b", 2, "a"), repost("c", 3, "b"), repost("d", 4, "a")]
  expect sifted(chain, "") == "a b c d"
  expect sifted(chain, "a") == " | a: a b c d"
  expect sifted(chain, "b") == "a d | b: b c"
}

test "a roundup falls whole, and a circle falls with any of its members" {
  expect sifted([seen("a", 1), repost("b", 2, "a url"), repost("c", 3, "b")], "url")
    == "a | url: b c"
  expect sifted([repost("a", 1, "b"), repost("b", 2, "c"), repost("c", 3, "a")], "b")
    == " | b: a b c"
}

test "a report is under its own retraction, or else the first that it leads to, even past another" {
  chain = [seen("a", 1), repost("b", 2, "a"), repost("c", 3, "b")]
  expect sifted(chain, "a b") == " | a: a c | b: b"
  expect sifted([repost("a", 1, "y x")], "x y") == " | x: a | y: "
}

test "an id that no report has or cites is refused" {
  expect sifted([repost("a", 1, "url")], "a b url") fails UnknownId { id: "b" }
  expect sifted([], "a") fails UnknownId { id: "a" }
}
