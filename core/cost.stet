// What it costs to move one unit along some edges: its travel is their total transit, and it makes
// a crossing for each. Costs are compared by travel, and then by crossings.

pub data Cost<Travel: Number = Int> { travel: Travel = 0, crossings: Int = 0 }

Cost is Ordered

pub fn Cost.plus(self, other: Cost<Travel>) -> Cost<Travel> {
  Cost { travel: @travel + other.travel, crossings: @crossings + other.crossings }
}

pub fn Cost.minus(self, other: Cost<Travel>) -> Cost<Travel> {
  Cost { travel: @travel - other.travel, crossings: @crossings - other.crossings }
}
