// Paths that cross can leave some flow going round a loop of edges that take no time. It changes no
// count, but nobody could act on those departures, so they're taken out.

import ./network { Network }

pub fn remove_instant_loops(network: Network, edit timetable: List<List<Int>>) {
  for edit row in timetable { remove_from_row(network, edit row) }
}

// Walks depth first along the instant edges that are in use, and drains each loop that it closes.
fn remove_from_row(network: Network, edit row: List<Int>) {
  var untried = Map<Size, List<Size>>()
  for edge, link in network.edges {
    if link.transit == 0 and row[edge] > 0 { untried.get_or_insert(link.from, []).push(edge) }
  }

  // `left_at` has the position in `trail` at which the walk left each node that's on it.
  var trail = List<Size>(), left_at = Map<Size, Size>()
  for root in untried.keys() {
    var node = root
    loop {
      if left_at.get(node) is some(start) {
        circuit = trail.split_off(start)
        amount = circuit.map(edge => row[edge]).min() else panic("a loop has an edge")
        for edge in circuit {
          from = network.edges[edge].from
          _ = left_at.swap_remove(from)
          row[edge] -= amount
          if row[edge] > 0 { untried[from].push(edge) }
        }
      } else if untried.get_or_insert(node, []).pop() is some(edge) {
        left_at[node] = trail.size
        trail.push(edge)
        node = network.edges[edge].to
      } else {
        dead_end = trail.pop() else break
        node = network.edges[dead_end].from
        _ = left_at.swap_remove(node)
      }
    }
  }
}
