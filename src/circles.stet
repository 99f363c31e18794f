// Finds the circles in a graph of links. The graph library's search isn't proved, so its answer is
// checked on every call, and the check is proved.
import graph { Components, Graph }

pub fn find_circles(links: Graph) -> Components {
  claim are_circles(result, links)

  circles = links.strongly_connected_components()
  if not check_circles(circles, links) { panic("the graph library finds the circles") }
  circles
}

// Each node is listed under its label, no link leads to a higher label, and nodes that have the
// same label lead to each other. A node that's in no circle has a label of its own.
pub spec fn are_circles(circles: Components, links: Graph) -> Bool {
  circles.labels.size == links.node_count
    and is_listed(circles)
    and is_in_order(circles, links)
    and every one, label in circles.labels {
      every other in 0..circles.labels.size {
        if circles.labels[other] == label { reaches(one, other, links) }
      }
    }
}

pub spec fn is_listed(circles: Components) -> Bool {
  (every node, label in circles.labels {
    any member in circles.members(label) { member == node }
  })
    and every label in 0..circles.count {
      every member in circles.members(label) { circles.labels[member] == label }
    }
}

pub spec fn is_in_order(circles: Components, links: Graph) -> Bool {
  circles.labels.size == links.node_count and every node in 0..links.node_count {
    every target in links.successors(node) {
      target < links.node_count and circles.labels[target] <= circles.labels[node]
    }
  }
}

// Links lead from one node to another if they can't be parted by a set that no link leaves.
pub spec fn reaches(from: Int, to: Int, links: Graph) -> Bool {
  every is_inside: List<Bool> {
    if is_closed(is_inside, links) and is_inside.get(from) == true { is_inside.get(to) == true }
  }
}

// Whether no link leaves this set of nodes.
pub spec fn is_closed(is_inside: [Bool], links: Graph) -> Bool {
  is_inside.size == links.node_count and every node in 0..links.node_count {
    every target in links.successors(node) {
      if is_inside[node] and target < links.node_count { is_inside[target] }
    }
  }
}

fn check_circles(circles: Components, links: Graph) -> Bool {
  claim if result { are_circles(circles, links) }

  if circles.labels.size != links.node_count { return false }

  labels = circles.labels
  in_order = every node in 0..links.node_count {
    links.successors(node).all(target => labels[target] <= labels[node])
  }

  // The first member that the search entered stands for its circle.
  heads = List.filled_by(
    circles.count,
    label => Int(circles.members(label).last() else panic("a circle has a member")),
  )
  in_order and heads_lead_to_all(heads, circles, links) and all_lead_to_heads(heads, labels, links)
}

// A circle's members are listed in the reverse of the order that the search entered them, so each
// is cited by a later one.
fn heads_lead_to_all(heads: [Int], circles: Components, links: Graph) -> Bool {
  require heads.size == circles.count, circles.labels.size == links.node_count

  claim if result { is_listed(circles) }
  claim if result {
    every node, label in circles.labels { reaches(heads[label], node, links) }
  }

  labels = circles.labels
  var is_reached = List.filled(labels.size, false), is_seen = List.filled(labels.size, false)
  for label in 0..circles.count {
    invariant every done in 0..label {
      every member in circles.members(done) { labels[member] == done }
    }

    invariant are_reached(is_reached, is_seen, heads, circles, links)

    members = circles.members(label)
    for member in reverse members {
      if labels[member] != label { return false }
      if member != heads[label] and not is_reached[member] { return false }
      is_seen[member] = true
      for target in links.successors(member) {
        if labels[target] == label { is_reached[target] = true }
      }
    }
  }

  is_seen.all(it => it)
}

spec fn are_reached(
  is_reached: [Bool],
  is_seen: [Bool],
  heads: [Int],
  circles: Components,
  links: Graph,
) -> Bool {
  is_reached.size == circles.labels.size
    and is_seen.size == circles.labels.size
    and heads.size == circles.count
    and every node, label in circles.labels {
      (if is_reached[node] or is_seen[node] { reaches(heads[label], node, links) })
        and if is_seen[node] {
          any member in circles.members(label) { member == node }
        }
    }
}

fn all_lead_to_heads(heads: [Int], labels: [u32], links: Graph) -> Bool {
  require labels.size == links.node_count
  proved require every label in labels { label < heads.size }

  claim if result {
    every node, label in labels { reaches(node, heads[label], links) }
  }

  // A search backward from the heads suggests an order, in which each node cites an earlier one.
  var is_found = List.filled(labels.size, false)

  // allow(slow-guard): it looks at each head once.
  order =
    links.reversed().mark_reached(edit is_found, heads, (from, to) => labels[from] == labels[to])

  var leads_back = List.filled(labels.size, false)
  for node in order {
    invariant every other, label in labels {
      if leads_back[other] { reaches(other, heads[label], links) }
    }

    leads_back[node] = node == heads[labels[node]]
      or links.successors(node).any(target => labels[target] == labels[node] and leads_back[target])
  }

  leads_back.all(it => it)
}
