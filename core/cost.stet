// What it costs to move one unit. Costs are compared by travel, and then by crossings.

pub data Cost { travel: Int = 0, crossings: Int = 0 }

Cost is Ordered

pub fn Cost.plus(self, other: Cost) -> Cost {
  Cost { travel: @travel + other.travel, crossings: @crossings + other.crossings }
}

pub fn Cost.minus(self, other: Cost) -> Cost {
  Cost { travel: @travel - other.travel, crossings: @crossings - other.crossings }
}
