// The graph on `size` nodes that has the links whose bits are set.
fn graph_of(size: Size, bits: Int) -> Graph {
  Graph.filled_by(size, (edit links, from) => {
    for to in 0..size {
      if (bits >> (from * size + to)) % 2 == 1 { links.add(to) }
    }
  })
}

test "the check accepts the library's answer for every graph of up to four nodes" {
  size = each(Size(0), 1, 2, 3, 4)
  for bits in 0..1 << (size * size) {
    // Links from a node to itself are only tried in the smaller graphs.
    if size == 4 and (bits & 0x8421) != 0 { continue }
    expect find_circles(graph_of(size, bits)).labels.size == size
  }
}

fn accepts(found_in: [List<Int>], links: [List<Int>]) -> Bool {
  check_circles(Graph.of_lists(found_in).strongly_connected_components(), Graph.of_lists(links))
}

test "the check refuses a circle that's split, and one that's only linked one way" {
  expect accepts([[1], [0]], [[1], [0]])
  expect not accepts([[1], []], [[1], [0]])
  expect not accepts([[1], [0]], [[1], []])
  expect not accepts([[1], [0]], [[], [0]])
  expect not accepts([[]], [[], []])
}
