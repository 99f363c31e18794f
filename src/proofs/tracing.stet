// Invariants and lemmas that relate the graph, and its circles, to the links between reports.
part of tracing

spec fn node_names(reports: [Report], unentered: [Root]) -> [Text] {
  claim result.size == reports.size + unentered.size
  claim every at, report in reports { result[at] == report.id }
  claim every at in reports.size..result.size {
    result[at] == id_of(unentered[at - reports.size], reports)
  }

  reports.map(report => Text(report.id)) + unentered.map(root => id_of(root, reports))
}

// The graph has a node for each name, and an edge for each link.
spec fn mirrors(links: Graph, names: [Text], reports: [Report]) -> Bool {
  links.node_count == names.size
    and reports.size <= names.size
    and (every one in 0..names.size, other in 0..names.size {
      if names[one] == names[other] { one == other }
    })
    and (every node in reports.size..names.size { links.successors(node).size == 0 })
    and every node, report in reports {
      names[node] == report.id
        and links.successors(node).size == report.repeats.size
        and every at, target in links.successors(node) {
          target < names.size and names[target] == report.repeats[at]
        }
    }
}

// No chain of links leaves a set of nodes that no edge leaves.
proof fn stays_inside(
  is_inside: [Bool],
  from: Int,
  to: Text,
  links: Graph,
  names: [Text],
  reports: [Report],
) {
  require mirrors(links, names, reports), is_closed(is_inside, links), 0 <= from < names.size

  claim if is_inside[from] and leads_to(names[from], to, reports) {
    is_named_inside(to, is_inside, names)
  }

  follows_links(id => is_named_inside(id, is_inside, names), names[from], to, reports)
}

spec fn is_named_inside(id: Text, is_inside: [Bool], names: [Text]) -> Bool {
  any node, name in names { name == id and is_inside.get(node) == true }
}

proof fn edge_leads(from: Int, to: Int, links: Graph, names: [Text], reports: [Report]) {
  require mirrors(links, names, reports), 0 <= from < names.size
  require any target in links.successors(from) { target == to }

  claim 0 <= to < names.size and leads_to(names[from], names[to], reports)

  leads_in_one_step(from, names[to], reports)
}

proof fn circle_leads(
  from: Int,
  to: Int,
  circles: Components,
  links: Graph,
  names: [Text],
  reports: [Report],
) {
  require mirrors(links, names, reports), are_circles(circles, links)
  require 0 <= from < names.size, 0 <= to < names.size, circles.labels[from] == circles.labels[to]

  claim leads_to(names[from], names[to], reports)

  spec is_inside = names.map(name => leads_to(names[from], name, reports))
  prove every node in 0..names.size {
    every target in links.successors(node) {
      if is_inside[node] and target < names.size { is_inside[target] }
    }
  } by {
    edge_leads(node, target, links, names, reports)
    leads_onward(names[from], names[node], names[target], reports)
  }
}

// A member of a circle leads wherever any of its members' links do.
proof fn leads_out(
  from: Int,
  member: Int,
  cited: Int,
  to: Text,
  circles: Components,
  links: Graph,
  names: [Text],
  reports: [Report],
) {
  require mirrors(links, names, reports), are_circles(circles, links)
  require 0 <= from < names.size,
    0 <= member < names.size,
    circles.labels[from] == circles.labels[member]
  require any target in links.successors(member) { target == cited }

  claim 0 <= cited < names.size
    and if leads_to(names[cited], to, reports) { leads_to(names[from], to, reports) }

  circle_leads(from, member, circles, links, names, reports)
  edge_leads(member, cited, links, names, reports)
  leads_onward(names[member], names[cited], to, reports)
}

// A component's members lead to all the origins of the components that any of them cites.
proof fn inherits_origins(
  component: Size,
  cited: [Size],
  reached: [Frozen<List<Size>>],
  roots: [Root],
  circles: Components,
  links: Graph,
  names: [Text],
  reports: [Report],
) {
  require mirrors(links, names, reports), are_circles(circles, links)
  require component < circles.count,
    reached.size == component,
    only_reach_origins(reached, roots, circles, names, reports)
  require every label in cited {
    label != component and any member in circles.members(component) {
      any target in links.successors(member) { circles.labels[target] == label }
    }
  }

  spec members = circles.members(component)
  claim every member in members, label in cited {
    label < component and every position in reached[label] {
      position < roots.size and leads_to(names[member], id_of(roots[position], reports), reports)
    }
  } by {
    prove every other in members {
      every target in links.successors(other) {
        every position in reached[label] {
          if circles.labels[target] == label {
            position < roots.size
              and leads_to(names[member], id_of(roots[position], reports), reports)
          }
        }
      }
    } by {
      spec origin = id_of(roots[position], reports)
      leads_out(member, other, target, origin, circles, links, names, reports)
    }
  }
}

// The earliest member of a component that no link leaves.
proof fn closed_circle(
  first: Int,
  circles: Components,
  links: Graph,
  names: [Text],
  reports: [Report],
) {
  require mirrors(links, names, reports), are_circles(circles, links), 0 <= first < names.size
  require every member in circles.members(circles.labels[first]) {
    (every target in links.successors(member) { circles.labels[target] == circles.labels[first] })
      and if first < reports.size {
        member < reports.size and is_no_older(reports[member], reports[first])
      }
  }

  claim if first < reports.size { heads_circle(reports[first], reports) }

  spec is_inside = circles.labels.map(label => label == circles.labels[first])
  prove every next: Text {
    if leads_to(names[first], next, reports) { is_named_inside(next, is_inside, names) }
  } by {
    stays_inside(is_inside, first, next, links, names, reports)
  }

  prove every node in 0..names.size {
    if is_inside[node] { leads_to(names[node], names[first], reports) }
  } by {
    circle_leads(node, first, circles, links, names, reports)
  }
}

spec fn are_numbered(nodes: Map<Text, Int>, reports: [Report], unentered: [Root]) -> Bool {
  (every at, report in reports { nodes.get(report.id) == at })
    and (every at, root in unentered {
      root.origin is :link(link)
        and nodes.get(link) == reports.size + at
        and root.firsthand is none
        and is_dated(root, reports)
    })
    and every id, node in nodes {
      0 <= node < reports.size + unentered.size
        and if node < reports.size {
          reports[node].id == id
        } else {
          unentered[node - reports.size].origin == :link(id)
        }
    }
}

// The graph has the nodes of the first `count` reports.
spec fn has_links_of(count: Int, links: Graph, nodes: Map<Text, Int>, reports: [Report]) -> Bool {
  links.node_count == count and count <= reports.size and every node in 0..count {
    links.first_edge(node + 1) == links.first_edge(node) + reports[node].repeats.size
      and links.first_edge(node + 1) <= links.first_edge(count)
      and every at, link in reports[node].repeats {
        nodes.get(link) == Int(links.targets[links.first_edge(node) + at])
      }
  }
}

spec fn is_no_later(root: Root, report: Report) -> Bool {
  root.firsthand is not none or root.observed_at <= report.observed_at
}

// Only the times of links and circles have changed.
spec fn are_redated(roots: [Root], found: [Root], reports: [Report]) -> Bool {
  roots.size == found.size and every at, root in roots {
    root.origin == found[at].origin
      and root.firsthand == found[at].firsthand
      and (root.firsthand is none or root.observed_at == found[at].observed_at)
      and is_dated(root, reports)
  }
}

// Each root was made for the node that `homes` gives, and that node reaches it.
spec fn are_homes(
  homes: [Int],
  roots: [Root],
  reached: [Frozen<List<Size>>],
  circles: Components,
  names: [Text],
  reports: [Report],
) -> Bool {
  homes.size == roots.size and circles.labels.size == names.size and every position, node in homes {
    0 <= node < names.size
      and names[node] == id_of(roots[position], reports)
      and circles.labels[node] < reached.size
      and reached[circles.labels[node]].has(position)
  }
}

spec fn only_reach_origins(
  reached: [Frozen<List<Size>>],
  roots: [Root],
  circles: Components,
  names: [Text],
  reports: [Report],
) -> Bool {
  circles.labels.size == names.size and every node, label in circles.labels {
    if label < reached.size {
      every position in reached[label] {
        position < roots.size and leads_to(names[node], id_of(roots[position], reports), reports)
      }
    }
  }
}

spec fn reach_what_they_cite(
  reached: [Frozen<List<Size>>],
  circles: Components,
  links: Graph,
) -> Bool {
  is_in_order(circles, links) and every node, label in circles.labels {
    if label < reached.size {
      every target in links.successors(node) {
        every position in reached[circles.labels[target]] { reached[label].has(position) }
      }
    }
  }
}

// Two origins that lead to the same place are one origin.
pub proof fn origins_never_meet(
  one: Origin,
  from: Text,
  other: Origin,
  other_from: Text,
  to: Text,
  reports: [Report],
) {
  require have_unique_ids(reports), begins(one, from, reports), begins(other, other_from, reports)
  require leads_to(from, to, reports), leads_to(other_from, to, reports)

  claim one == other

  leads_onward(from, to, other_from, reports)
}

pub proof fn begins_in_any_order(origin: Origin, one: [Report], other: [Report]) {
  require are_same_reports(one, other)

  claim every id: Text { begins(origin, id, one) == begins(origin, id, other) }

  leads_in_any_order(one, other)
}
