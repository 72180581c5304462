// The network that a caller describes. Each number is checked as it's added, so the rest of the
// package can rely on the claims below.

pub data Node { supply: Int, waiting_limit: Int?, is_exit: Bool, priority: Int = 0 }

// Up to `capacity` units can set out in each tick, and they arrive `transit` ticks later.
pub data Edge { from: Size, to: Size, transit: Int, capacity: Int }

// Nodes and edges are each numbered from 0, in the order that they were added.
pub type Network {
  pub readonly nodes: List<Node>,
  pub readonly edges: List<Edge>,
  pub readonly total_supply: Int,
}
  claim every node in @nodes {
    node.supply >= 0 and if node.is_exit { node.supply == 0 }
  }
  claim every node in @nodes {
    if node.waiting_limit is some(limit) { limit >= 0 and not node.is_exit }
  }
  claim every edge in @edges { edge.from < @nodes.size and edge.to < @nodes.size }
  claim every edge in @edges { edge.transit >= 0 and edge.capacity >= 0 }
  claim @total_supply == @nodes.sum(node => node.supply)

// Each case that has a number holds the one that was refused.
pub type InvalidInput =
  | negative_supply(Int)
  | negative_waiting_limit(Int)
  | negative_priority(Int)
  | negative_transit(Int)
  | negative_capacity(Int)
  | negative_horizon_limit(Int)
  | unknown_node(Int)
  | total_supply_too_large

InvalidInput is Shown {
  fn text(self) -> Text {
    match self {
      :negative_supply(n) => "a supply can't be negative, but this one is {n}"
      :negative_waiting_limit(n) => "a waiting limit can't be negative, but this one is {n}"
      :negative_priority(n) => "a priority can't be negative, but this one is {n}"
      :negative_transit(n) => "a transit time can't be negative, but this one is {n}"
      :negative_capacity(n) => "a capacity can't be negative, but this one is {n}"
      :negative_horizon_limit(n) => "the horizon limit can't be negative, but it is {n}"
      :unknown_node(n) => "the network has no node {n}"
      :total_supply_too_large => "the supplies add up to more than an Int can hold"
    }
  }
}

pub fn Network.new() -> Network {
  claim result.nodes.is_empty() and result.edges.is_empty()

  Network { nodes: [], edges: [], total_supply: 0 }
}

// Adds a node that has `supply` units at tick 0, and returns its number. At most `waiting_limit`
// units may stay there from one tick to the next, counting its own supply. None means no limit.
// So a room of 100 with a limit of 20 never empties unless 80 can leave at tick 0.
//
// The supply keeps its `priority` for the whole trip. In directions, of the units that get to a
// node in the same tick, those of higher priority leave first, and of those that leave in the same
// tick, they get the shorter ways out. They don't pass any that got there sooner, and a shorter way
// may have a longer queue, so priority doesn't promise who is out first.
pub fn Network.add_node(
  edit self,
  supply: Int = 0,
  waiting_limit: Int? = none,
  priority: Int = 0,
) -> Size fails InvalidInput {
  claim fails
    == (supply < 0
      or (waiting_limit is some(n) and n < 0)
      or priority < 0
      or old @total_supply + supply > Int.max_value())
  claim if fails { identical(self, old self) }
  claim if succeeds {
    result == old @nodes.size
      and @nodes == old @nodes + [Node { supply, waiting_limit, is_exit: false, priority }]
  }

  claim @edges == old @edges

  if supply < 0 { fail :negative_supply(supply) }
  if waiting_limit is some(limit) and limit < 0 { fail :negative_waiting_limit(limit) }
  if priority < 0 { fail :negative_priority(priority) }
  @total_supply = @total_supply.checked_add(supply) else fail :total_supply_too_large
  @nodes.push(Node { supply, waiting_limit, is_exit: false, priority })
  @nodes.size - 1
}

// Adds a node at which any number of units can be delivered, and returns its number.
pub fn Network.add_exit(edit self) -> Size {
  claim result == old @nodes.size and @edges == old @edges
  claim @nodes == old @nodes + [Node { supply: 0, waiting_limit: none, is_exit: true }]

  @nodes.push(Node { supply: 0, waiting_limit: none, is_exit: true })
  @nodes.size - 1
}

// Adds a one-way edge, and returns its number. `transit` may be 0.
pub fn Network.add_edge(edit self, from: Int, to: Int, transit: Int, capacity: Int) -> Size
    fails InvalidInput {
  claim succeeds
    == (0 <= from < @nodes.size and 0 <= to < @nodes.size and transit >= 0 and capacity >= 0)
  claim if fails { identical(self, old self) }
  claim if succeeds {
    result == old @edges.size and @edges == old @edges + [Edge { from, to, transit, capacity }]
  }

  claim @nodes == old @nodes

  if not 0 <= from < @nodes.size { fail :unknown_node(from) }
  if not 0 <= to < @nodes.size { fail :unknown_node(to) }
  if transit < 0 { fail :negative_transit(transit) }
  if capacity < 0 { fail :negative_capacity(capacity) }
  @edges.push(Edge { from, to, transit, capacity })
  @edges.size - 1
}
