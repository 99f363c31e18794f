// What the search for fallen reports has found at each step.
part of retractions

spec fn has_link(citers: Citers, from: Text, to: Text) -> Bool {
  citers.get(to) is some(ids) and ids.has(from)
}

// It has all the links of the first `count` reports.
spec fn has_links_of(count: Int, citers: Citers, reports: [Report]) -> Bool {
  every at, report in reports {
    if at < count {
      every link in report.repeats { has_link(citers, report.id, link) }
    }
  }
}

spec fn has_only_links(citers: Citers, reports: [Report]) -> Bool {
  every link, ids in citers {
    ids.size > 0 and every id in ids {
      any report in reports {
        report.id == id and any cited in report.repeats { cited == link }
      }
    }
  }
}

// Whether the search from this retraction, or from an earlier one, has found the id.
spec fn is_found_by(at: Int, id: Text, first: Map<Text, Size>) -> Bool {
  first.get(id) is some(found) and found <= at
}

spec fn all_lead_there(
  first: Map<Text, Size>,
  retractions: [Retraction],
  reports: [Report],
) -> Bool {
  every id, at in first {
    at < retractions.size and leads_to(id, retractions[at].id, reports)
  }
}

// Whatever cites something that's been found is found too, or the current search will get to it.
spec fn has_spread(
  first: Map<Text, Size>,
  pending: [Text],
  current: Int,
  reports: [Report],
) -> Bool {
  every report in reports {
    every link in report.repeats {
      if first.get(link) is some(at) {
        is_found_by(at, report.id, first) or (at == current and pending.has(report.id))
      }
    }
  }
}

proof fn citers_lead_there(link: Text, to: Text, citers: Citers, reports: [Report]) {
  require has_only_links(citers, reports), leads_to(link, to, reports)

  claim if citers.get(link) is some(ids) {
    every id in ids { leads_to(id, to, reports) }
  }

  prove every at, report in reports {
    if (any cited in report.repeats { cited == link }) { leads_to(report.id, to, reports) }
  } by {
    leads_in_one_step(at, link, reports)
  }
}

proof fn cited_if_mentioned(id: Text, citers: Citers, reports: [Report]) {
  require has_only_links(citers, reports), has_links_of(reports.size, citers, reports)

  claim is_mentioned(id, reports) == (citers.has(id) or any report in reports { report.id == id })
}

proof fn mentioned_if_led_to(from: Report, to: Text, reports: [Report]) {
  require leads_to(from.id, to, reports), any same in reports { identical(same, from) }

  claim is_mentioned(to, reports)

  follows_links(id => is_mentioned(id, reports), from.id, to, reports)
}
