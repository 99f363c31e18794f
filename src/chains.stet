// What it means for one report to lead to another. Only claims use this, and none of it runs.
import ./reports { Report }

// Whether following links from one id can arrive at the other, in any number of steps or none.
pub spec fn leads_to(from: Text, to: Text, reports: [Report]) -> Bool {
  any steps: Steps { leads_within(steps.count, from, to, reports) }
}

pub spec data Steps { count: Int }

pub spec fn leads_within(steps: Int, from: Text, to: Text, reports: [Report]) -> Bool {
  decreases max(steps, 0)

  from == to
    or (steps > 0 and any report in reports {
      report.id == from
        and any link in report.repeats { leads_within(steps - 1, link, to, reports) }
    })
}

pub spec fn have_unique_ids(reports: [Report]) -> Bool {
  every one in 0..reports.size, other in 0..reports.size {
    if reports[one].id == reports[other].id { one == other }
  }
}

pub proof fn leads_to_itself(id: Text, reports: [Report]) { claim leads_to(id, id, reports) }

proof fn leads_in_steps(steps: Steps, from: Text, to: Text, reports: [Report]) {
  require leads_within(steps.count, from, to, reports)
  claim leads_to(from, to, reports)
}

proof fn leads_through(at: Int, link: Text, to: Text, reports: [Report]) {
  require 0 <= at < reports.size and reports[at].repeats.has(link)

  claim if leads_to(link, to, reports) { leads_to(reports[at].id, to, reports) }

  prove every steps: Steps {
    if leads_within(steps.count, link, to, reports) { leads_to(reports[at].id, to, reports) }
  } by {
    leads_in_steps(Steps { count: max(steps.count, 0) + 1 }, reports[at].id, to, reports)
  }
}

pub proof fn leads_in_one_step(at: Int, link: Text, reports: [Report]) {
  require 0 <= at < reports.size and reports[at].repeats.has(link)

  claim leads_to(reports[at].id, link, reports)

  leads_through(at, link, link, reports)
}

// What's true of an id, and of all that a report cites whenever it's true of that report, is true
// of all that the id leads to.
pub proof fn follows_links(holds: fn(Text) -> Bool, from: Text, to: Text, reports: [Report]) {
  require every report in reports {
    if holds(report.id) {
      every link in report.repeats { holds(link) }
    }
  }

  claim if holds(from) and leads_to(from, to, reports) { holds(to) }

  prove every steps: Steps {
    if holds(from) and leads_within(steps.count, from, to, reports) { holds(to) }
  } by {
    follows_steps(steps.count, holds, from, to, reports)
  }
}

proof fn follows_steps(
  steps: Int,
  holds: fn(Text) -> Bool,
  from: Text,
  to: Text,
  reports: [Report],
) {
  require every report in reports {
    if holds(report.id) {
      every link in report.repeats { holds(link) }
    }
  }

  decreases max(steps, 0)

  claim if holds(from) and leads_within(steps, from, to, reports) { holds(to) }

  if steps > 0 {
    prove every link: Text {
      if holds(link) and leads_within(steps - 1, link, to, reports) { holds(to) }
    } by {
      follows_steps(steps - 1, holds, link, to, reports)
    }
  }
}

pub proof fn leads_onward(from: Text, via: Text, to: Text, reports: [Report]) {
  claim if leads_to(from, via, reports) and leads_to(via, to, reports) {
    leads_to(from, to, reports)
  }

  prove every at, report in reports {
    every link in report.repeats {
      if leads_to(link, to, reports) { leads_to(report.id, to, reports) }
    }
  } by {
    leads_through(at, link, to, reports)
  }

  follows_links(id => not leads_to(id, to, reports), from, via, reports)
}

pub spec fn are_same_reports(one: [Report], other: [Report]) -> Bool {
  (every report in one {
    any same in other { identical(report, same) }
  })
    and every report in other {
      any same in one { identical(report, same) }
    }
}

pub proof fn leads_in_any_order(one: [Report], other: [Report]) {
  require are_same_reports(one, other)

  claim every from: Text, to: Text { leads_to(from, to, one) == leads_to(from, to, other) }

  prove every steps: Steps, from: Text, to: Text {
    leads_within(steps.count, from, to, one) == leads_within(steps.count, from, to, other)
  } by {
    steps_in_any_order(steps.count, from, to, one, other)
  }
}

proof fn steps_in_any_order(steps: Int, from: Text, to: Text, one: [Report], other: [Report]) {
  require are_same_reports(one, other)
  decreases max(steps, 0)

  claim leads_within(steps, from, to, one) == leads_within(steps, from, to, other)

  if steps > 0 {
    prove every link: Text {
      leads_within(steps - 1, link, to, one) == leads_within(steps - 1, link, to, other)
    } by {
      steps_in_any_order(steps - 1, link, to, one, other)
    }
  }
}
