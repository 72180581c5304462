// The proof that trimming a cut adds nothing to what crosses it.

part of trim

pub spec fn is_trim_of(network: Network, cut: Cut, trim: Cut) -> Bool {
  trim.fits(network)
    and trim.rows.size == cut.rows.size
    and trim.rows[cut.rows.size - 1] == cut.rows[cut.rows.size - 1]
    and every tick in 0..cut.rows.size - 1 { is_trimmed_at(network, cut, trim.rows, tick) }
}

// All that was past the cut still is, and a move from behind it ends on the side that it used to.
spec fn is_trimmed_at(network: Network, cut: Cut, rows: [List<Bool>], tick: Int) -> Bool {
  0 <= tick < rows.size
    and has_arrivals(network, cut, rows, tick, rows[tick])
    and every edge in 0..network.edges.size {
      is_followed(network, cut.rows[tick], rows[tick], edge)
    }
}

// That's so of the supplies, and of the moves from earlier ticks.
spec fn has_arrivals(
  network: Network,
  cut: Cut,
  earlier: [List<Bool>],
  tick: Int,
  row: [Bool],
) -> Bool {
  0 <= tick < cut.rows.size
    and includes(row, cut.rows[tick])
    and (every node, place in network.nodes {
      if (tick == 0 and place.supply > 0) or is_behind(earlier, tick - 1, node) {
        row.get(node) == cut.rows[tick].get(node)
      }
    })
    and every edge, link in network.edges {
      if is_usable(network, edge)
          and link.transit > 0
          and is_behind(earlier, tick - link.transit, link.from) {
        row.get(link.to) == cut.rows[tick].get(link.to)
      }
    }
}

// It's so of this edge, if that takes no time.
spec fn is_followed(network: Network, untrimmed: [Bool], row: [Bool], edge: Int) -> Bool {
  link = network.edges.get(edge) else return true
  if is_usable(network, edge) and link.transit == 0 and row.get(link.from) == false {
    row.get(link.to) == untrimmed.get(link.to)
  }
}

spec fn is_behind(rows: [List<Bool>], tick: Int, node: Int) -> Bool {
  0 <= tick < rows.size and rows[tick].get(node) == false
}

// Each copy that's past the cut in `other` is past it in `row`.
spec fn includes(row: [Bool], other: [Bool]) -> Bool {
  row.size == other.size and every node in 0..row.size { row[node] or not other[node] }
}

pub spec fn room_of(network: Network, cut: Cut) -> Int {
  room_until(network, cut, cut.rows.size - 1)
}

pub proof fn trim_allows_no_more(network: Network, cut: Cut, trim: Cut, horizon: Int, most: Int) {
  require cut.allows(network, horizon, most), is_trim_of(network, cut, trim)
  claim trim.allows(network, horizon, room_of(network, trim)) and room_of(network, trim) <= most

  prove every tick in 0..cut.rows.size { waits_are_limited(network, trim, tick) }

  no_more_room_in(network, cut, trim, cut.rows.size - 1)
  no_more_room_until(network, cut, trim, cut.rows.size - 1)
}

proof fn no_more_room_until(network: Network, cut: Cut, trim: Cut, tick: Int) {
  require cut.fits(network), is_trim_of(network, cut, trim), tick < cut.rows.size
  decreases tick + 1
  claim room_until(network, trim, tick) <= room_until(network, cut, tick)

  if tick >= 0 {
    no_more_room_until(network, cut, trim, tick - 1)
    no_more_room_in(network, cut, trim, tick)
  }
}

proof fn no_more_room_in(network: Network, cut: Cut, trim: Cut, tick: Int) {
  require cut.fits(network), is_trim_of(network, cut, trim), 0 <= tick < cut.rows.size
  claim room_on_edges(network, trim, tick) <= room_on_edges(network, cut, tick)
  claim room_at_nodes(network, trim, tick) <= room_at_nodes(network, cut, tick)

  prove every edge in 0..network.edges.size {
    room_on(network, trim, tick, edge) <= room_on(network, cut, tick, edge)
  }

  prove every node in 0..network.nodes.size {
    room_at(network, trim, tick, node) <= room_at(network, cut, tick, node)
  }
}
