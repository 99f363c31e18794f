import random
import ./confidence { assess }
import ./helpers { Case, for_random_findings, hour, random_criteria, scattered_reports }
import ./reports { name_key }

// Checks that the line is about this evidence, and says whether it still counts.
fn expect_line(line: Str, label: Str, piece: Evidence) {
  standing = if piece.standing is :current { "" } else { ", {piece.standing.name}" }
  expect line.starts_with("    {label}")
  expect line.ends_with("{Timestamp.of(piece.observed_at)}{standing} [{piece.reports.join(", ")}]")
  expect line.contains("seen by ") == (piece.source is :witness(_))
  expect line.contains("{piece.rating.name.upper_ascii()}), ")
}

// Checks the lines of one claim, and removes them from the end of the list.
fn expect_claim(edit lines: List<Str>, judged: Claim) {
  heading = next_line(edit lines)
  expect heading.starts_with("  {judged.condition.name}: {judged.verdict.name.upper_ascii()}")
  expect heading.contains(", {judged.supporting.size} source")
  expect heading.contains("; {judged.support.witnesses} witness")
  expect heading.ends_with(", weight {judged.support.weight})")

  is_seen = judged.supporting.any(it => it.source is :witness(_) and it.standing is :current)
  expect heading.contains("on hearsay alone") == (judged.verdict is :likely and not is_seen)

  for piece in judged.supporting { expect_line(next_line(edit lines), "for  ", piece) }
  for piece in judged.contradicting {
    expect_line(next_line(edit lines), "against  {piece.condition.name}: ", piece)
  }

  for near in judged.nearby {
    where_it_is = "{near.place.name else "Unnamed"}, {near.meters} m away"
    expect_line(
      next_line(edit lines),
      "nearby   {where_it_is}, {near.evidence.condition.name}: ",
      near.evidence,
    )
  }

  expect next_line(edit lines).starts_with("    next ")
}

fn next_line(edit lines: List<Str>) -> Text { lines.pop() else panic("the text goes on") }

test "the text has each verdict, with all of its evidence beside it and nothing else" {
  var rng = random.new(6)
  for _ in 0..500 {
    assessment = assess(scattered_reports(edit rng), random_criteria(edit rng), hour(16))
    printed = text(assessment)
    var lines = printed.lines()[1..].filter(line => not line.is_empty()).reversed()
    for feature in assessment.features {
      expect next_line(edit lines)
        .starts_with("{feature.place.name else "Unnamed"} ({feature.place.kind.name} at ")
      for judged in feature.claims { expect_claim(edit lines, judged) }
    }

    expect lines.is_empty()
  }
}

// Cuts the full printout down as a dispatcher would, going only by its words.
fn cut_by_hand(printout: Str) -> Text {
  (graded, retractions) = printout.cut_text("\nRetracted ")
  var out = "", heading = ""
  for at, line in graded.lines() {
    if at == 0 {
      out.add("{line}\n")
    } else if not line.starts_with(" ") {
      heading = line
      if at == 1 { out.add("\n") }
    } else if not line.starts_with("    ") {
      [condition, verdict, ..] = line.words().list() else panic("it gives a verdict")
      count = line.cut_last(';').1?.words().first() else panic("it counts its witnesses")
      witnesses = if count == "1" { "1 witness" } else { "{count} witnesses" }
      support = if line.contains("on hearsay alone") { "on hearsay alone" } else { witnesses }
      out.add("{heading}: {condition.trim_suffix(":")}, {verdict.trim_suffix(",")}, {support}\n")
    }
  }

  if retractions is some(listed) { out + "\nRetracted {listed}" } else { out }
}

test "the short list has every claim of the full printout, with the same verdict" {
  for_random_findings((Case { assessment, criteria, .. }, edit _) => {
    short = brief(assessment, criteria).lines().map(line => "{line.cut(';').0}\n").join("")
    expect short == cut_by_hand(text(assessment))
  })
}

// What a driver has to hear against a claim, worked out slowly from the words of NOTES.md.
fn doubts_to_hear(judged: Claim, criteria: Criteria) -> List<Text> {
  here = judged.contradicting.filter(piece => piece.standing is :current)
  var weaker = Map<Text, Int>()
  for piece in here + judged.nearby.map(near => near.evidence) {
    weight = Int(criteria.weight_of(piece.rating))
    if piece.source is :witness(name) and weight < criteria.credible_weight {
      weaker[name_key(name)] = max(weight, weaker.get(name_key(name)) else 0)
    }
  }

  add_up = weaker.values().sum() >= criteria.credible_weight
  credible = here.filter(piece => {
    weight = criteria.weight_of(piece.rating)
    match piece.source {
      :witness(_) => weight >= criteria.credible_weight or (add_up and weight > 0)
      :link(_) | :circle(_) => weight >= criteria.credible_weight
      :altered(_) => false
    }
  })

  own = credible.map(piece => {
    alike = credible.filter(it => it.condition == piece.condition)
    "against: {piece.condition} ({in_words(alike)})"
  })

  own + judged.nearby.map(near => {
    condition = near.evidence.condition
    alike =
      judged.nearby.filter(it => it.place == near.place and it.evidence.condition == condition)
    where_it_is = "{near.place.name else "Unnamed"}, {near.meters} m away"
    "nearby: {condition} at {where_it_is} ({in_words(alike.map(it => it.evidence))})"
  })
}

fn in_words(pieces: [Evidence]) -> Text {
  count = pieces.count(piece => piece.source is :witness(_))
  var words = List<Text>()
  if count > 0 {
    words.push(if count == 1 { "1 witness" } else { "{count} witnesses" })
  }

  if count < pieces.size { words.push("hearsay") }
  words.join(" and ")
}

test "a short line has every credible, current contradiction, and nothing else is added to it" {
  for_random_findings((Case { assessment, criteria, .. }, edit _) => {
    printed = brief(assessment, criteria)
    for at, judged in assessment.features.flat_map(feature => feature.claims) {
      heard = printed.lines()[2 + at].split_text("; ").map(words => "{words}")
      expect Set.of(heard[1..]) == Set.of(doubts_to_hear(judged, criteria))
    }
  })
}
