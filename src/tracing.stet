// Follows the links between reports back to where they began.
import graph { Components, Graph }
import ./chains {
  are_same_reports, follows_links, have_unique_ids, leads_in_any_order, leads_in_one_step,
  leads_onward, leads_to, leads_to_itself,
}
import ./circles { are_circles, find_circles, is_closed, is_in_order }
import ./reports { Report, key_of, name_key }

part proofs/tracing

// Somewhere that following links comes to an end.
pub type Origin =
  | person(Text)  // someone who reported firsthand, however often, by the key of their name
  | link(Text)    // a message that nobody has entered
  | circle(Text)  // reports that cite only each other, by the id of the earliest

pub data Root {
  origin: Origin,
  firsthand: Size?,  // its position among the reports, if it's a firsthand one
  // A firsthand report gives its own time. Any other origin is at least as old as everything that
  // traces to it, so it gets the earliest of those times.
  observed_at: Moment,
}

pub data Traces {
  roots: List<Root>,
  // For each report, the positions in `roots` of all that it traces to. There's at least one.
  roots_of: List<Frozen<List<Size>>>,
}

pub fn trace_origins(reports: [Report]) -> Traces {
  proved require have_unique_ids(reports)

  // Each report has an origin, and gets exactly those of the roots that its links lead to.
  claim are_traced(result, reports)

  // No link or circle is fresher than any report that leads to it.
  claim are_earliest(result.roots, reports)

  Traces { roots: undated, roots_of } = take find_roots(reports)
  var roots = undated
  spec found = roots
  for at, report in reports {
    invariant every done in 0..at {
      every position in roots_of[done] { is_no_later(roots[position], reports[done]) }
    }

    for position in roots_of[at] {
      invariant are_redated(roots, found, reports)

      edit root = roots[position]
      if root.firsthand is none { root.observed_at = min(root.observed_at, report.observed_at) }
    }
  }

  Traces { roots, roots_of }
}

// A link's root has the time of any one report that cites it, for now.
fn find_roots(reports: [Report]) -> Traces {
  proved require have_unique_ids(reports)

  claim are_traced(result, reports)

  (links, unentered) = link_graph(reports)
  circles = find_circles(links)
  spec names = node_names(reports, unentered)

  // A component comes after all that it links to, so their roots are known by then.
  var roots = List<Root>(), reached = List<Frozen<List<Size>>>()
  spec var homes = List<Int>()
  for component in 0..circles.count {
    invariant reached.size == component
    invariant every root in roots { is_origin(root, reports) and is_dated(root, reports) }
    invariant every list in reached {
      list.size > 0 and every position in list { position < roots.size }
    }

    invariant are_homes(homes, roots, reached, circles, names, reports)
    invariant only_reach_origins(reached, roots, circles, names, reports)
    invariant reach_what_they_cite(reached, circles, links)

    members = circles.members(component)
    cited = cited_by(component, circles, links)
    if cited.is_empty() {
      first = earliest_of(members, reports)
      proof closed_circle(first, circles, links, names, reports)
      prove every member in members { leads_to(names[member], names[first], reports) } by {
        circle_leads(member, first, circles, links, names, reports)
      }

      reached.push(Frozen.of([roots.size]))
      roots.push(root_at(first, reports, unentered))
      spec homes = homes + [first]
    } else {
      proof inherits_origins(component, cited, reached, roots, circles, links, names, reports)
      reached.push(union_of(cited, reached))
    }
  }

  prove every node in 0..reports.size, position in 0..roots.size {
    if leads_to(names[node], id_of(roots[position], reports), reports) {
      reached[circles.labels[node]].has(position)
    }
  } by {
    spec lacks = circles.labels.map(label => not reached[label].has(position))
    stays_inside(lacks, node, id_of(roots[position], reports), links, names, reports)
    prove not lacks[homes[position]]
  }

  Traces { roots, roots_of: List.filled_by(reports.size, at => reached[circles.labels[at]]) }
}

// The graph has a node for each report, and then one for each link that names no report. The list
// has the roots of those links.
fn link_graph(reports: [Report]) -> (Graph, List<Root>) {
  proved require have_unique_ids(reports)

  claim mirrors(result.0, node_names(reports, result.1), reports)
  claim every root in result.1 {
    root.origin is :link(_) and is_origin(root, reports) and is_dated(root, reports)
  }

  var nodes = Map<Text, Int>()
  for at, report in reports {
    invariant every i in 0..at { nodes.get(reports[i].id) == i }
    invariant every id, node in nodes { 0 <= node < at and reports[node].id == id }

    nodes[report.id] = at
  }

  var links = Graph.new(), unentered = List<Root>()
  for at, report in reports {
    invariant are_numbered(nodes, reports, unentered)
    invariant has_links_of(at, links, nodes, reports) and links.first_edge(at) == links.targets.size

    for count, link in report.repeats {
      invariant are_numbered(nodes, reports, unentered)
      invariant has_links_of(at, links, nodes, reports)
      invariant links.targets.size == links.first_edge(at) + count
      invariant every k in 0..count {
        nodes.get(report.repeats[k]) == Int(links.targets[links.first_edge(at) + k])
      }

      next = reports.size + unentered.size
      node = nodes.get_or_insert(link, next)
      links.add(node)
      if node == next {
        proof leads_in_one_step(at, link, reports)
        unentered.push(Root {
          origin: :link(link),
          firsthand: none,
          observed_at: report.observed_at,
        })
      }
    }

    links.end_node()
  }

  spec entered = links
  for at, _ in unentered {
    invariant links.node_count == reports.size + at and links.targets == entered.targets
    invariant every node in 0..=reports.size { links.first_edge(node) == entered.first_edge(node) }
    invariant every node in reports.size..=links.node_count {
      links.first_edge(node) == links.targets.size
    }

    links.end_node()
  }

  (links, unentered)
}

// The other components that this one's members link to.
fn cited_by(component: Size, circles: Components, links: Graph) -> List<Size> {
  require component < circles.count
  proved require is_in_order(circles, links)

  claim every member in circles.members(component) {
    every target in links.successors(member) {
      circles.labels[target] == component or result.has(circles.labels[target])
    }
  }

  claim every label in result {
    label != component and any member in circles.members(component) {
      any target in links.successors(member) { circles.labels[target] == label }
    }
  }

  var cited = Set<Size>()
  for member in circles.members(component) {
    for target in links.successors(member) {
      if circles.labels[target] != component { cited.add(circles.labels[target]) }
    }
  }

  cited.keys()
}

// A link that names no report is alone in its component.
fn earliest_of(members: [u32], reports: [Report]) -> Size {
  claim any member in members { member == result }
  claim every member in members {
    if result < reports.size {
      member < reports.size and is_no_older(reports[member], reports[result])
    }
  }

  if members[0] >= reports.size { return members[0] }

  members.min_by(at => (reports[at].observed_at, reports[at].id[..]))
    else panic("a component has a member")
}

// The root for a component that cites nothing outside itself.
fn root_at(first: Size, reports: [Report], unentered: [Root]) -> Root {
  proved require every root in unentered {
    root.origin is :link(_) and is_origin(root, reports) and is_dated(root, reports)
  }

  proved require if first < reports.size { heads_circle(reports[first], reports) }

  claim is_origin(result, reports) and is_dated(result, reports)
  claim node_names(reports, unentered).get(first) == id_of(result, reports)

  if first >= reports.size { return unentered[first - reports.size] }

  report = reports[first]
  proof leads_to_itself(report.id, reports)
  if report.is_firsthand() {
    origin = Origin.person(name_key(report.source))
    Root { origin, firsthand: first, observed_at: report.observed_at }
  } else {
    Root { origin: :circle(report.id), firsthand: none, observed_at: report.observed_at }
  }
}

// A plain repost shares its list with what it repeats, so that a long chain takes little memory.
fn union_of(cited: [Size], reached: [Frozen<List<Size>>]) -> Frozen<List<Size>> {
  claim every component in cited {
    every position in reached[component] { result.has(position) }
  }

  claim if every component in cited { reached[component].size > 0 } {
    cited.size == 0 or result.size > 0
  }

  claim every position in result {
    any component in cited { reached[component].has(position) }
  }

  if cited is [only] { return reached[only] }

  var union = Set<Size>()
  for component in cited { union.extend(reached[component]) }
  Frozen.of(union.keys())
}

// Whether `id` stands for this origin.
pub spec fn begins(origin: Origin, id: Text, reports: [Report]) -> Bool {
  match origin {
    :person(key) => any report in reports {
      report.id == id and report.repeats.size == 0 and key_of(report.source) == key
    }
    :link(link) => link == id and every report in reports { report.id != id }
    :circle(earliest) => earliest == id and any report in reports {
      report.id == id and report.repeats.size > 0 and heads_circle(report, reports)
    }
  }
}

// All that it leads to leads back to it, and it's the earliest of those reports, or else the first
// by id.
pub spec fn heads_circle(first: Report, reports: [Report]) -> Bool {
  every next: Text {
    if leads_to(first.id, next, reports) {
      leads_to(next, first.id, reports) and every other in reports {
        if other.id == next { is_no_older(other, first) }
      }
    }
  }
}

// Ids break a tie.
pub spec fn is_no_older(one: Report, other: Report) -> Bool {
  (one.observed_at, one.id[..]) >= (other.observed_at, other.id[..])
}

// The id of the report or the link that the root stands for.
pub spec fn id_of(root: Root, reports: [Report]) -> Text {
  :person(name) | :link(name) | :circle(name) = root.origin
  if root.firsthand is some(at) and at < reports.size { reports[at].id } else { name }
}

// A person's root is one of their firsthand reports, and has its time.
pub spec fn is_origin(root: Root, reports: [Report]) -> Bool {
  if root.origin is :person(key) {
    root.firsthand is some(at)
      and at < reports.size
      and reports[at].repeats.size == 0
      and key_of(reports[at].source) == key
      and reports[at].observed_at == root.observed_at
  } else {
    root.firsthand is none and begins(root.origin, id_of(root, reports), reports)
  }
}

// Whether the origin has the time of a report that leads to it.
pub spec fn is_dated(root: Root, reports: [Report]) -> Bool {
  any report in reports {
    report.observed_at == root.observed_at and leads_to(report.id, id_of(root, reports), reports)
  }
}

pub spec fn are_traced(traces: Traces, reports: [Report]) -> Bool {
  traces.roots_of.size == reports.size
    and (every root in traces.roots { is_origin(root, reports) and is_dated(root, reports) })
    and every at, report in reports {
      traces.roots_of[at].size > 0
        and (every position in traces.roots_of[at] { position < traces.roots.size })
        and every position, root in traces.roots {
          traces.roots_of[at].has(position) == leads_to(report.id, id_of(root, reports), reports)
        }
    }
}

pub spec fn are_earliest(roots: [Root], reports: [Report]) -> Bool {
  every root in roots, report in reports {
    if root.firsthand is none and leads_to(report.id, id_of(root, reports), reports) {
      root.observed_at <= report.observed_at
    }
  }
}
