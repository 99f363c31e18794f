// Follows the links between reports back to where they began.
import graph { Graph }
import ./circles { find_circles }
import ./reports { Report, name_key }

// Somewhere that following links comes to an end.
pub type Origin =
  | person(Text)  // someone who reported firsthand, however often, by the key of their name
  | link(Text)    // a message that nobody has entered
  | circle(Text)  // reports that cite only each other, by the id of the earliest

pub data Root {
  origin: Origin,
  firsthand: Size?,  // its position among the reports, if it's a firsthand one
  // A firsthand report gives its own time. Any other origin is at least as old as everything that
  // traces to it, so it gets the earliest of those times.
  observed_at: Moment,
}

pub data Traces {
  roots: List<Root>,
  // For each report, the positions in `roots` of all that it traces to. There's at least one.
  roots_of: List<Frozen<List<Size>>>,
}

// No two reports may have the same id.
pub fn trace_origins(reports: [Report]) -> Traces {
  (links, unentered) = link_graph(reports)
  circles = find_circles(links)

  // A component comes after all that it links to, so their roots are known by then.
  var roots = List<Root>(), reached = List<Frozen<List<Size>>>()
  for component in 0..circles.count {
    members = circles.members(component)
    var cited = Set<Size>()
    for member in members {
      for target in links.successors(member) {
        if circles.labels[target] != component { cited.add(circles.labels[target]) }
      }
    }

    if cited.is_empty() {
      reached.push(Frozen.of([roots.size]))
      roots.push(root_at(members, reports, unentered))
    } else {
      reached.push(union_of(cited.keys(), reached))
    }
  }

  roots_of = List.filled_by(reports.size, at => reached[circles.labels[at]])
  for at, report in reports {
    for position in roots_of[at] {
      edit root = roots[position]
      if root.firsthand is none { root.observed_at = min(root.observed_at, report.observed_at) }
    }
  }

  Traces { roots, roots_of }
}

// The graph has a node for each report, and then one for each link that names no report. The list
// has the roots of those links.
fn link_graph(reports: [Report]) -> (Graph, List<Root>) {
  var nodes = Map<Text, Int>()
  for at, report in reports { nodes[report.id] = at }

  var links = Graph.new(), unentered = List<Root>()
  for report in reports {
    for link in report.repeats {
      next = reports.size + unentered.size
      node = nodes.get_or_insert(link, next)
      links.add(node)
      if node == next {
        unentered.push(Root {
          origin: :link(link),
          firsthand: none,
          observed_at: report.observed_at,
        })
      }
    }

    links.end_node()
  }

  for _ in unentered { links.end_node() }
  (links, unentered)
}

// The root for a component that cites nothing outside itself.
fn root_at(members: [u32], reports: [Report], unentered: [Root]) -> Root {
  if members[0] >= reports.size { return unentered[Int(members[0]) - reports.size] }

  first = members.min_by(at => (reports[at].observed_at, reports[at].id[..]))
    else panic("a component has a member")

  report = reports[first]
  if report.is_firsthand() {
    origin = Origin.person(name_key(report.source))
    Root { origin, firsthand: first, observed_at: report.observed_at }
  } else {
    Root { origin: :circle(report.id), firsthand: none, observed_at: report.observed_at }
  }
}

// A plain repost shares its list with what it repeats, so that a long chain takes little memory.
fn union_of(cited: [Size], reached: [Frozen<List<Size>>]) -> Frozen<List<Size>> {
  if cited is [only] { return reached[only] }

  var union = Set<Size>()
  for component in cited { union.extend(reached[component]) }
  Frozen.of(union.keys())
}
