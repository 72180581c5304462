// Gathers the groups that follow the same edges, whenever they do so.

import ./groups { Group }

// `units` go along these edges. The first sets out at `first_departure`, and the last is out at
// `last_out`.
pub data Route { start: Size, edges: List<Size>, units: Int, first_departure: Int, last_out: Int }

pub fn routes_of(groups: [Group]) -> List<Route> {
  var by_edges = Map<List<Size>, Route>()
  for group in groups {
    edges = group.steps.map(step => step.edge)
    departure = group.steps[0].tick
    if edit by_edges.get(edges) is some(route) {
      route.units += group.units
      route.first_departure = min(route.first_departure, departure)
      route.last_out = max(route.last_out, group.out_at)
    } else {
      by_edges[edges] = Route {
        start: group.start,
        edges,
        units: group.units,
        first_departure: departure,
        last_out: group.out_at,
      }
    }
  }

  var routes = by_edges.values()
  routes.sort_by(route => (route.start, -route.units, route.edges[..]))
  routes
}
