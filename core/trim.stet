// The search leaves a copy behind its cut even if no held unit could get there. Nothing crosses
// from such a copy, but a waiting limit of 0 there would still look as if it were in the way.

import ./cut {
  Cut, has_capacity, is_past, room_at, room_at_nodes, room_on, room_on_edges, room_until,
  waits_are_limited,
}
import ./links { Links, can_be_used, is_usable }
import ./network { Network }

part trim_proof

// Leaves behind the cut only those copies that a supply has a route to without crossing it. The
// last row goes on forever, and stays as it is.
pub fn trimmed(network: Network, cut: Cut) -> Cut {
  proved require cut.fits(network)
  claim never panics
  claim terminates
  claim is_trim_of(network, cut, result)

  links = Links.new(network)
  var rows = List<List<Bool>>()
  for tick in 0..cut.last_tick() {
    invariant rows.size == tick and every row in rows { row.size == network.nodes.size }
    invariant every done in 0..tick { is_trimmed_at(network, cut, rows, done) }

    var row = row_on_arrival(network, cut, rows)
    follow_instant_edges(network, links, cut.rows[tick], edit row)
    rows.push(row)
  }

  rows.push(cut.rows[cut.last_tick()])
  Cut { rows }
}

// The row that follows `earlier`, as the units that start, wait or arrive in its tick leave it.
fn row_on_arrival(network: Network, cut: Cut, earlier: [List<Bool>]) -> List<Bool> {
  proved require cut.fits(network), earlier.size < cut.rows.size
  proved require every row in earlier { row.size == network.nodes.size }
  claim never panics
  claim has_arrivals(network, cut, earlier, earlier.size, result)

  tick = earlier.size
  untrimmed = cut.rows[tick]
  var row = List.filled_by(network.nodes.size, node => {
    is_reached = if tick == 0 {
      network.nodes[node].supply > 0
    } else {
      not earlier[tick - 1][node]
    }

    untrimmed[node] or not is_reached
  })

  for link in network.edges {
    if 0 < link.transit <= tick
        and not earlier[tick - link.transit][link.from]
        and can_be_used(network, link) {
      row[link.to] = untrimmed[link.to]
    }
  }

  row
}

// Moves behind the cut each copy that units can go on to within the tick, without crossing it.
fn follow_instant_edges(network: Network, links: Links, untrimmed: [Bool], edit row: List<Bool>) {
  proved require links.is_true_of(network), untrimmed.size == network.nodes.size
  proved require includes(row, untrimmed)
  claim never panics
  claim terminates
  claim includes(old row, row) and includes(row, untrimmed)
  claim every edge in 0..network.edges.size { is_followed(network, untrimmed, row, edge) }

  var pending = List<Size>()
  for node in 0..row.size {
    invariant every each in pending { each < row.size and not row[each] }
    invariant every done in 0..node { row[done] or pending.has(done) }

    if not row[node] { pending.push(node) }
  }

  while pending.pop() is some(node) {
    invariant includes(old row, row) and includes(row, untrimmed)
    invariant every each in pending { each < row.size and not row[each] }
    invariant every edge, link in network.edges {
      is_followed(network, untrimmed, row, edge) or pending.has(link.from)
    }

    decreases pending.size + row.count(each => each)

    spec work = pending.size + row.count(each => each)
    for at, edge in links.outgoing[node] {
      invariant includes(old row, row) and includes(row, untrimmed)
      invariant every each in pending { each < row.size and not row[each] }
      invariant pending.size + row.count(each => each) == work
      invariant every done in 0..at {
        is_followed(network, untrimmed, row, links.outgoing[node][done])
      }

      invariant not row[node]
      invariant every other, link in network.edges {
        is_followed(network, untrimmed, row, other) or pending.has(link.from) or link.from == node
      }

      link = network.edges[edge]
      if link.transit == 0 and row[link.to] and not untrimmed[link.to] {
        row[link.to] = false
        pending.push(link.to)
      }
    }
  }
}
