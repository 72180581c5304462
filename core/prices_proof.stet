// The proof that prices which suit a timetable show it to be the cheapest.

part of prices

// The two parts of a cost are added up in the same way.
type Measure = travel | crossings

spec fn Prices.fits(self, network: Network, last: Int) -> Bool {
  @rows.size == last + 1 and every row in @rows { row.size == network.nodes.size + 1 }
}

// Everything is free after the last row.
spec fn Prices.entry(self, measure: Measure, tick: Int, column: Int) -> Int {
  if not (0 <= tick < @rows.size and 0 <= column < @rows[tick].size) { return 0 }
  if measure is :travel { @rows[tick][column].travel } else { @rows[tick][column].crossings }
}

spec fn Prices.price(self, network: Network, measure: Measure, tick: Int, node: Int) -> Int {
  @entry(measure, tick, if is_exit(network, node) { network.nodes.size } else { node })
}

// The price where and when a departure arrives.
spec fn Prices.price_after(self, network: Network, measure: Measure, tick: Int, edge: Int) -> Int {
  link = network.edges.get(edge) else return 0
  @price(network, measure, tick + link.transit, link.to)
}

spec fn cost_of(network: Network, measure: Measure, edge: Int) -> Int {
  if measure is :travel { transit_of(network, edge) } else { 1 }
}

spec fn Prices.surcharge_on(self, network: Network, measure: Measure, tick: Int, edge: Int) -> Int {
  link = network.edges.get(edge) else return 0
  cost_of(network, measure, edge)
    + @price_after(network, measure, tick, edge)
    - @price(network, measure, tick, link.from)
}

spec fn Prices.surcharge_at(self, network: Network, measure: Measure, tick: Int, node: Int) -> Int {
  @price(network, measure, tick + 1, node) - @price(network, measure, tick, node)
}

// What the check finds.

spec fn is_not_negative(travel: Int, crossings: Int) -> Bool {
  travel > 0 or (travel == 0 and crossings >= 0)
}

spec fn is_best(units: Int, most: Int, travel: Int, crossings: Int) -> Bool {
  (units == 0 or is_not_negative(-travel, -crossings))
    and (units == most or is_not_negative(travel, crossings))
}

spec fn Prices.suits_edge(
  self,
  network: Network,
  timetable: [List<Int>],
  tick: Int,
  edge: Int,
) -> Bool {
  link = network.edges.get(edge) else return true
  link.capacity == 0
    or is_exit(network, link.from)
    or tick + link.transit >= @rows.size
    or is_best(
      sent(timetable, tick, edge),
      link.capacity,
      @surcharge_on(network, :travel, tick, edge),
      @surcharge_on(network, :crossings, tick, edge),
    )
}

spec fn Prices.suits_node(
  self,
  network: Network,
  timetable: [List<Int>],
  tick: Int,
  node: Int,
) -> Bool {
  place = network.nodes.get(node) else return true
  place.is_exit
    or tick + 1 >= @rows.size
    or is_best(
      waiting_at(network, timetable, tick, node),
      place.waiting_limit else network.total_supply,
      @surcharge_at(network, :travel, tick, node),
      @surcharge_at(network, :crossings, tick, node),
    )
}

spec fn Prices.suits_edges(self, network: Network, timetable: [List<Int>], tick: Int) -> Bool {
  every edge in 0..network.edges.size { @suits_edge(network, timetable, tick, edge) }
}

spec fn Prices.suits_nodes(self, network: Network, timetable: [List<Int>], tick: Int) -> Bool {
  every node in 0..network.nodes.size { @suits_node(network, timetable, tick, node) }
}

spec fn Prices.suits(self, network: Network, timetable: [List<Int>], tick: Int) -> Bool {
  @suits_edges(network, timetable, tick) and @suits_nodes(network, timetable, tick)
}

// A timetable's accounts in one measure. What it has spent, plus what its units are worth where
// they are, grows in each tick by just the surcharges that it pays.
spec data Ledger { network: Network, prices: Prices, measure: Measure, timetable: List<List<Int>> }

spec fn Ledger.spent(self, tick: Int) -> Int {
  if @measure is :travel {
    rules.travel(@network, @timetable, tick)
  } else {
    rules.crossings(@network, @timetable, tick)
  }
}

spec fn Ledger.spent_on(self, tick: Int, edge: Int) -> Int {
  sent(@timetable, tick, edge) * cost_of(@network, @measure, edge)
}

spec fn Ledger.worth_at(self, tick: Int, node: Int) -> Int {
  units_at(@network, @timetable, tick, node) * @prices.price(@network, @measure, tick + 1, node)
}

// A unit that's traveling counts as being where it will arrive.
spec fn Ledger.worth_sent(self, tick: Int, edge: Int) -> Int {
  sent(@timetable, tick, edge) * @prices.price_after(@network, @measure, tick, edge)
}

spec fn Ledger.worth_on(self, tick: Int, edge: Int) -> Int {
  range_list(tick + 1 - transit_of(@network, edge), tick + 1).sum(start => @worth_sent(start, edge))
}

spec fn Ledger.balance(self, tick: Int) -> Int {
  @spent(tick)
    + range_list(0, @network.nodes.size).sum(node => @worth_at(tick, node))
    + range_list(0, @network.edges.size).sum(edge => @worth_on(tick, edge))
}

spec fn Ledger.paid_on(self, tick: Int, edge: Int) -> Int {
  sent(@timetable, tick, edge) * @prices.surcharge_on(@network, @measure, tick, edge)
}

spec fn Ledger.paid_at(self, tick: Int, node: Int) -> Int {
  waiting_at(@network, @timetable, tick, node)
    * @prices.surcharge_at(@network, @measure, tick, node)
}

spec fn Ledger.paid_on_edges(self, tick: Int) -> Int {
  range_list(0, @network.edges.size).sum(edge => @paid_on(tick, edge))
}

spec fn Ledger.paid_at_nodes(self, tick: Int) -> Int {
  range_list(0, @network.nodes.size).sum(node => @paid_at(tick, node))
}

spec fn Ledger.rise_outside(self, tick: Int) -> Int {
  @prices.entry(@measure, tick + 1, @network.nodes.size)
    - @prices.entry(@measure, tick, @network.nodes.size)
}

spec fn Ledger.paid_outside(self, tick: Int, node: Int) -> Int {
  @rise_outside(tick) * rules.delivered_at(@network, @timetable, tick, node)
}

// The worth of what an edge brings to a node in a tick, less what it takes away.
spec fn Ledger.gained(self, tick: Int, node: Int, edge: Int) -> Int {
  @prices.price(@network, @measure, tick, node) * gain(@network, @timetable, tick, node, edge)
}

spec fn Ledger.gained_at(self, tick: Int, node: Int) -> Int {
  range_list(0, @network.edges.size).sum(edge => @gained(tick, node, edge))
}

spec fn Ledger.gained_from(self, tick: Int, edge: Int) -> Int {
  range_list(0, @network.nodes.size).sum(node => @gained(tick, node, edge))
}

proof fn Ledger.grows_by_surcharges(self, tick: Int) {
  require tick >= 0
  claim @balance(tick)
    == @balance(tick - 1)
      + @paid_on_edges(tick)
      + @paid_at_nodes(tick)
      + @rise_outside(tick) * total_delivered(@network, @timetable, tick)

  nodes = range_list(0, @network.nodes.size)
  edges = range_list(0, @network.edges.size)
  prove @spent(tick) == @spent(tick - 1) + edges.sum(edge => @spent_on(tick, edge))
  prove nodes.sum(node => @worth_at(tick, node))
      == nodes.sum(node => @worth_at(tick - 1, node))
        + nodes.sum(node => @gained_at(tick, node))
        + @paid_at_nodes(tick)
        + nodes.sum(node => @paid_outside(tick, node)) by {
    prove every node in nodes {
      @worth_at(tick, node)
        == @worth_at(tick - 1, node)
          + @gained_at(tick, node)
          + @paid_at(tick, node)
          + @paid_outside(tick, node)
    } by {
      @node_advances(tick, node)
    }
  }

  prove edges.sum(edge => @worth_on(tick, edge))
      == edges.sum(edge => @worth_on(tick - 1, edge))
        - edges.sum(edge => @gained_from(tick, edge))
        - edges.sum(edge => @spent_on(tick, edge))
        + @paid_on_edges(tick) by {
    prove every edge in edges {
      @worth_on(tick, edge)
        == @worth_on(tick - 1, edge)
          - @gained_from(tick, edge)
          - @spent_on(tick, edge)
          + @paid_on(tick, edge)
    } by {
      @edge_advances(tick, edge)
    }
  }

  sum_scaled(
    nodes,
    @rise_outside(tick),
    node => rules.delivered_at(@network, @timetable, tick, node),
    node => @paid_outside(tick, node),
  )

  // What the nodes gain, the edges lose.
  sum_by_rows_or_columns(
    nodes,
    edges,
    (node, edge) => @gained(tick, node, edge),
    node => @gained_at(tick, node),
    edge => @gained_from(tick, edge),
  )
}

proof fn Ledger.node_advances(self, tick: Int, node: Int) {
  require tick >= 0, 0 <= node < @network.nodes.size
  claim @worth_at(tick, node)
    == @worth_at(tick - 1, node)
      + @gained_at(tick, node)
      + @paid_at(tick, node)
      + @paid_outside(tick, node)

  sum_scaled(
    range_list(0, @network.edges.size),
    @prices.price(@network, @measure, tick, node),
    edge => gain(@network, @timetable, tick, node, edge),
    edge => @gained(tick, node, edge),
  )
}

proof fn Ledger.edge_advances(self, tick: Int, edge: Int) {
  require 0 <= edge < @network.edges.size
  claim @worth_on(tick, edge)
    == @worth_on(tick - 1, edge)
      - @gained_from(tick, edge)
      - @spent_on(tick, edge)
      + @paid_on(tick, edge)

  @gains_at_ends(tick, edge, @network.nodes.size)
}

// An edge only changes the nodes at its two ends.
proof fn Ledger.gains_at_ends(self, tick: Int, edge: Int, count: Int) {
  require 0 <= edge < @network.edges.size, count >= 0
  decreases count

  spec link = @network.edges[edge]
  spec leaving = sent(@timetable, tick, edge) * @prices.price(@network, @measure, tick, link.from)
  claim range_list(0, count).sum(node => @gained(tick, node, edge))
    == (if link.to < count { @worth_sent(tick - link.transit, edge) } else { 0 })
      - (if link.from < count { leaving } else { 0 })

  if count > 0 { @gains_at_ends(tick, edge, count - 1) }
}

proof fn Ledger.starts_with_supplies(self) {
  claim @balance(-1) == range_list(0, @network.nodes.size).sum(node => @worth_at(-1, node))

  prove every edge in 0..@network.edges.size { @worth_on(-1, edge) == 0 }
}

proof fn Ledger.ends_with_cost(self, last: Int) {
  require @prices.rows.size == last + 1
  claim @balance(last) == @spent(last)

  prove every edge in 0..@network.edges.size { @worth_on(last, edge) == 0 }
  prove every node in 0..@network.nodes.size { @worth_at(last, node) == 0 }
}

// A timetable that the prices suit, and a rival that finishes with the same curve.
spec data Contest {
  network: Network,
  prices: Prices,
  ours: List<List<Int>>,
  theirs: List<List<Int>>,
}

spec fn Contest.is_fair(self) -> Bool {
  last = @prices.rows.size - 1
  rules.finishes_by(@network, @ours, last)
    and rules.finishes_by(@network, @theirs, last)
    and rules.has_same_curve(@network, @ours, @theirs, last)
    and every tick in 0..=last { @prices.suits(@network, @ours, tick) }
}

spec fn Contest.our(self, measure: Measure) -> Ledger {
  Ledger { network: @network, prices: @prices, measure, timetable: @ours }
}

spec fn Contest.their(self, measure: Measure) -> Ledger {
  Ledger { network: @network, prices: @prices, measure, timetable: @theirs }
}

// How much more the rival pays.
spec fn Contest.lead_on(self, measure: Measure, tick: Int, edge: Int) -> Int {
  @their(measure).paid_on(tick, edge) - @our(measure).paid_on(tick, edge)
}

spec fn Contest.lead_at(self, measure: Measure, tick: Int, node: Int) -> Int {
  @their(measure).paid_at(tick, node) - @our(measure).paid_at(tick, node)
}

spec fn Contest.lead(self, measure: Measure, tick: Int) -> Int {
  @their(measure).balance(tick) - @our(measure).balance(tick)
}

proof fn Prices.beats_all(self, network: Network, timetable: [List<Int>]) {
  spec last = @rows.size - 1

  require last >= 0, rules.finishes_by(network, timetable, last)
  require every tick in 0..=last { @suits(network, timetable, tick) }

  claim rules.is_cheapest(network, timetable, last)

  prove every other: List<List<Int>> {
    if rules.is_legal(network, other, last)
        and rules.has_same_curve(network, timetable, other, last) {
      is_not_negative(
        rules.travel(network, other, last) - rules.travel(network, timetable, last),
        rules.crossings(network, other, last) - rules.crossings(network, timetable, last),
      )
    }
  } by {
    contest = Contest { network, prices: self, ours: timetable, theirs: other }
    contest.never_trails(last)
    contest.our(:travel).ends_with_cost(last)
    contest.our(:crossings).ends_with_cost(last)
    contest.their(:travel).ends_with_cost(last)
    contest.their(:crossings).ends_with_cost(last)
  }
}

proof fn Contest.never_trails(self, tick: Int) {
  require @is_fair(), -1 <= tick < @prices.rows.size
  decreases tick + 1
  claim is_not_negative(@lead(:travel, tick), @lead(:crossings, tick))

  if tick < 0 {
    @starts_level(:travel)
    @starts_level(:crossings)
  } else {
    @never_trails(tick - 1)
    @lead_grows(:travel, tick)
    @lead_grows(:crossings, tick)
    @leads_on_edges(tick, @network.edges.size)
    @leads_at_nodes(tick, @network.nodes.size)
  }
}

proof fn Contest.starts_level(self, measure: Measure) {
  claim @lead(measure, -1) == 0

  // Both start with the same supplies, at the same prices.
  @our(measure).starts_with_supplies()
  @their(measure).starts_with_supplies()
  prove every node in 0..@network.nodes.size {
    @our(measure).worth_at(-1, node) == @their(measure).worth_at(-1, node)
  }
}

proof fn Contest.lead_grows(self, measure: Measure, tick: Int) {
  require tick >= 0,
    total_delivered(@network, @ours, tick) == total_delivered(@network, @theirs, tick)
  claim @lead(measure, tick)
    == @lead(measure, tick - 1)
      + range_list(0, @network.edges.size).sum(edge => @lead_on(measure, tick, edge))
      + range_list(0, @network.nodes.size).sum(node => @lead_at(measure, tick, node))

  @our(measure).grows_by_surcharges(tick)
  @their(measure).grows_by_surcharges(tick)
  prove range_list(0, @network.edges.size).sum(edge => @lead_on(measure, tick, edge))
    == @their(measure).paid_on_edges(tick) - @our(measure).paid_on_edges(tick)
  prove range_list(0, @network.nodes.size).sum(node => @lead_at(measure, tick, node))
    == @their(measure).paid_at_nodes(tick) - @our(measure).paid_at_nodes(tick)
}

proof fn Contest.leads_on_edges(self, tick: Int, count: Int) {
  require @is_fair(), 0 <= tick < @prices.rows.size, 0 <= count <= @network.edges.size
  decreases count
  claim is_not_negative(
    range_list(0, count).sum(edge => @lead_on(:travel, tick, edge)),
    range_list(0, count).sum(edge => @lead_on(:crossings, tick, edge)),
  )

  if count > 0 {
    @leads_on_edges(tick, count - 1)
    @leads_on_edge(tick, count - 1)
  }
}

proof fn Contest.leads_on_edge(self, tick: Int, edge: Int) {
  require @is_fair(), 0 <= tick < @prices.rows.size, 0 <= edge < @network.edges.size
  claim is_not_negative(@lead_on(:travel, tick, edge), @lead_on(:crossings, tick, edge))

  link = @network.edges[edge]
  if tick + link.transit >= @prices.rows.size {
    // The check skips these departures, since neither timetable can make them and still finish.
    nothing_arrives_late(@network, @ours, @prices.rows.size - 1, tick, edge)
    nothing_arrives_late(@network, @theirs, @prices.rows.size - 1, tick, edge)
  } else if link.capacity > 0 and not is_exit(@network, link.from) {
    best_use_pays_least(
      sent(@ours, tick, edge),
      sent(@theirs, tick, edge),
      link.capacity,
      @prices.surcharge_on(@network, :travel, tick, edge),
      @prices.surcharge_on(@network, :crossings, tick, edge),
    )
  }
}

proof fn Contest.leads_at_nodes(self, tick: Int, count: Int) {
  require @is_fair(), 0 <= tick < @prices.rows.size, 0 <= count <= @network.nodes.size
  decreases count
  claim is_not_negative(
    range_list(0, count).sum(node => @lead_at(:travel, tick, node)),
    range_list(0, count).sum(node => @lead_at(:crossings, tick, node)),
  )

  if count > 0 {
    @leads_at_nodes(tick, count - 1)
    @leads_at_node(tick, count - 1)
  }
}

proof fn Contest.leads_at_node(self, tick: Int, node: Int) {
  require @is_fair(), 0 <= tick < @prices.rows.size, 0 <= node < @network.nodes.size
  claim is_not_negative(@lead_at(:travel, tick, node), @lead_at(:crossings, tick, node))

  place = @network.nodes[node]
  if tick == @prices.rows.size - 1 {
    nothing_is_left(@network, @ours, tick)
    nothing_is_left(@network, @theirs, tick)
  } else if not place.is_exit {
    counts_are_within_supply(@network, @theirs, tick)
    best_use_pays_least(
      waiting_at(@network, @ours, tick, node),
      waiting_at(@network, @theirs, tick, node),
      place.waiting_limit else @network.total_supply,
      @prices.surcharge_at(@network, :travel, tick, node),
      @prices.surcharge_at(@network, :crossings, tick, node),
    )
  }
}

proof fn best_use_pays_least(units: Int, other: Int, most: Int, travel: Int, crossings: Int) {
  require is_best(units, most, travel, crossings), 0 <= other <= most
  claim is_not_negative(other * travel - units * travel, other * crossings - units * crossings)
}

proof fn nothing_is_left(network: Network, timetable: [List<Int>], last: Int) {
  require rules.finishes_by(network, timetable, last), last >= 0
  claim every node in 0..network.nodes.size { waiting_at(network, timetable, last, node) == 0 }
  claim rules.total_traveling(network, timetable, last) == 0

  units_add_up(network, timetable, last)
  counts_are_within_supply(network, timetable, last)
}

proof fn nothing_arrives_late(
  network: Network,
  timetable: [List<Int>],
  last: Int,
  tick: Int,
  edge: Int,
) {
  require rules.finishes_by(network, timetable, last), 0 <= edge < network.edges.size
  require 0 <= tick <= last < tick + network.edges[edge].transit
  claim sent(timetable, tick, edge) == 0

  nothing_is_left(network, timetable, last)
  prove every each in 0..network.edges.size { rules.units_on(network, timetable, last, each) >= 0 }
  term_is_within_sum(
    network.edges.size,
    edge,
    each => rules.units_on(network, timetable, last, each),
  )
  first = last + 1 - network.edges[edge].transit
  prove range_list(first, tick).sum(start => sent(timetable, start, edge)) >= 0
}

// The price falls along each edge that's in use, so no loop of them can close within a tick.
proof fn Prices.rules_out_loops(self, network: Network, timetable: [List<Int>], tick: Int) {
  require 0 <= tick < timetable.size, tick < @rows.size
  require rules.keeps_capacities(network, timetable, tick), @suits_edges(network, timetable, tick)
  claim rules.has_no_instant_loop(network, timetable[tick])

  prove every circuit: List<Size> {
    not rules.is_instant_loop(network, timetable[tick], circuit)
  } by {
    if rules.is_instant_loop(network, timetable[tick], circuit) {
      edge = circuit[@lowest(network, tick, circuit, circuit.size)]
      prove @suits_edge(network, timetable, tick, edge) and sent(timetable, tick, edge) > 0
      prove not @is_no_dearer(network, tick, network.edges[edge].from, network.edges[edge].to)
    }
  }
}

spec fn Prices.is_no_dearer(self, network: Network, tick: Int, node: Int, other: Int) -> Bool {
  is_not_negative(
    @price(network, :travel, tick, other) - @price(network, :travel, tick, node),
    @price(network, :crossings, tick, other) - @price(network, :crossings, tick, node),
  )
}

// The position, among the first `count` edges, of one that starts at the lowest price.
spec fn Prices.lowest(self, network: Network, tick: Int, edges: [Size], count: Int) -> Int {
  require 0 < count <= edges.size, every edge in edges { edge < network.edges.size }
  decreases count
  claim 0 <= result < count and every at in 0..count {
    @is_no_dearer(network, tick, network.edges[edges[result]].from, network.edges[edges[at]].from)
  }

  if count == 1 { return 0 }
  best = @lowest(network, tick, edges, count - 1)
  is_best_yet = @is_no_dearer(
    network,
    tick,
    network.edges[edges[best]].from,
    network.edges[edges[count - 1]].from,
  )
  if is_best_yet { best } else { count - 1 }
}
