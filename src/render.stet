// Writes an assessment for people to read.
import printf
import time { Timestamp }
import unicode
import ./checks { Check, Shortfall }
import ./confidence { Assessment }
import ./criteria { Criteria }
import ./doubts { credible_against }
import ./evidence { Evidence, Source }
import ./reports { Condition, Place, is_unseen }
import ./retractions { Retracted }
import ./verdicts { Claim }

pub fn text(assessment: Assessment) -> Text {
  var out = opening(assessment)
  for feature in assessment.features {
    out.add("\n{heading_of(feature.place)}\n")
    for judged in feature.claims { add_claim(edit out, judged) }
  }

  for retracted in assessment.retracted { add_retracted(edit out, retracted) }
  out
}

// A short list to read out, with one line for each claim. `criteria` are those of the assessment.
pub fn brief(assessment: Assessment, criteria: Criteria) -> Text {
  var out = opening(assessment)
  if not assessment.features.is_empty() { out.add("\n") }
  for feature in assessment.features {
    heading = heading_of(feature.place)
    for judged in feature.claims {
      out.add("{heading}: {summary(judged)}")
      add_doubts(edit out, judged, criteria)
      out.add("\n")
    }
  }

  for retracted in assessment.retracted { add_retracted(edit out, retracted) }
  out
}

// How both printouts begin.
fn opening(assessment: Assessment) -> Text {
  as_of = "As of {when(assessment.as_of)}\n"
  is_empty = assessment.features.is_empty() and assessment.retracted.is_empty()
  if is_empty { as_of + "\nThere are no reports.\n" } else { as_of }
}

fn summary(judged: Claim) -> Text {
  witnesses = judged.support.witnesses.with_noun("witness", "witnesses")
  support = if judged.is_on_hearsay_alone() { "on hearsay alone" } else { witnesses }
  "{judged.condition}, {judged.verdict.name.upper_ascii()}, {support}"
}

// However short the list is, credible contradictions are always shown beside the verdict.
fn add_doubts(edit out: Text, judged: Claim, criteria: Criteria) {
  for (condition, sources) in count_sources(credible_against(judged, criteria)) {
    out.add("; against: {condition} ({sources})")
  }

  for neighbor in judged.nearby.chunks_by(near => near.place) {
    location = "{name_of(neighbor[0].place)}, {neighbor[0].meters} m away"
    for (condition, sources) in count_sources(neighbor.map(near => near.evidence)) {
      out.add("; nearby: {condition} at {location} ({sources})")
    }
  }
}

// Says what's behind each condition that one feature's evidence claims, without naming anyone.
fn count_sources(all: [Evidence]) -> List<(Condition, Text)> {
  Condition.all.filter_map(condition => {
    count = all.count(piece => piece.condition == condition and piece.is_witness())
    has_hearsay = all.any(piece => piece.condition == condition and not piece.is_witness())
    if count == 0 {
      return if has_hearsay { (condition, "hearsay") } else { none }
    }

    witnesses = count.with_noun("witness", "witnesses")
    (condition, if has_hearsay { "{witnesses} and hearsay" } else { witnesses })
  })
}

fn add_retracted(edit out: Text, retracted: Retracted) {
  out.add("\nRetracted {safe(retracted.id)}: {safe(retracted.reason)}\n")
  for report in retracted.reports {
    out.add("  {report.condition} at {name_of(report.place)}, ")
    out.add("from {safe(report.source)} [{safe(report.id)}]\n")
  }
}

fn add_claim(edit out: Text, judged: Claim) {
  reports = judged.supporting.sum(piece => piece.reports.size).with_noun("report", "reports")
  sources = judged.supporting.size.with_noun("source", "sources")
  witnesses = judged.support.witnesses.with_noun("witness counts", "witnesses count")
  out.add("  {judged.condition}: {judged.verdict.name.upper_ascii()}")
  if judged.is_on_hearsay_alone() { out.add(", on hearsay alone") }
  out.add(" ({reports}, {sources}; {witnesses}, weight {judged.support.weight})\n")

  for piece in judged.supporting { out.add("    for      {describe(piece)}\n") }
  for piece in judged.contradicting {
    out.add("    against  {piece.condition}: {describe(piece)}\n")
  }

  for near in judged.nearby {
    out.add("    nearby   {name_of(near.place)}, {near.meters} m away, ")
    out.add("{near.evidence.condition}: {describe(near.evidence)}\n")
  }

  out.add("    next     {advice(judged.next_check)}\n")
}

fn describe(piece: Evidence) -> Text {
  source = match piece.source {
    :witness(name) => "seen by {safe(name)}"
    :link(link) => "hearsay from {safe(link)}"
    :circle(id) => "hearsay from a circle through {safe(id)}"
    :altered(name) => "altered from what {safe(name)} saw"
  }

  standing = if piece.standing is :current { "" } else { ", {piece.standing}" }
  ids = safe(piece.reports.join(", "))
  relay = if piece.is_witness() { "" } else { "passed on by " }
  "{source} ({relay}{piece.rating.name.upper_ascii()}), {when(piece.observed_at)}{standing} [{ids}]"
}

fn advice(check: Check) -> Text {
  match check {
    :recheck(recheck) => "Look again before {when(recheck.before)}."
    :corroborate(search) => "Find {wanted(search.needs)}."
    :trace(trace) => "{lead(trace.source)}, and find {wanted(trace.needs)}."
    :settle(settle) => "Find {wanted(settle.needs)}, who saw it after {when(settle.seen_after)}."
    :revisit(search) => "Send {wanted(search.needs)}, to look again."
    :check_contradiction => "Check the claims against it, which are still current."
  }
}

fn lead(source: Source) -> Text {
  match source {
    :link(link) => "Trace {safe(link)} to whoever saw it"
    :circle(id) => "Ask the source of {safe(id)} who saw it"
    :witness(name) | :altered(name) => "Ask {safe(name)} what they saw"
  }
}

fn wanted(needs: Shortfall) -> Text {
  witnesses = needs.witnesses.with_noun("more witness", "more witnesses")
  "{witnesses}, with a total weight of at least {needs.weight}"
}

fn heading_of(place: Place) -> Text {
  "{name_of(place)} ({place.kind} at {place.latitude}, {place.longitude})"
}

// A name begins its line, so spaces before it would indent it like a verdict.
fn name_of(place: Place) -> Text {
  name = place.name else "Unnamed"
  safe(unicode.trim_where(name, is_unseen))
}

fn when(moment: Moment) -> Text { Timestamp.of(moment).text() }

// Reports quote strangers, whose line breaks or terminal codes could forge or erase a verdict.
fn safe(untrusted: Str) -> Text { printf.replace_control_chars(untrusted) }
