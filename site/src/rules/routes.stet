// The ambulance's way through the district.
import ./district
import ./geometry { Point }
import ./spots { Spot }

const map_units_a_minute = 90.0

pub data Route { points: List<Point>, length: F64 }

pub fn Route.minutes(self) -> Int { (@length / map_units_a_minute).ceil().to_int_clamped(1, 99) }

pub fn from_station(to: Spot) -> Route { shortest(district.station, to.point(), driveways(to)) }

pub fn between(from: Spot, to: Spot) -> Route {
  var extra = driveways(from) + driveways(to)
  if (from, to) is (:door(a), :door(b)) and a.block == b.block {
    extra.push((a.point(), b.point()))
  }

  shortest(from.point(), to.point(), extra)
}

// A door joins the roads at both ends of its block, and a corner is on them already.
fn driveways(spot: Spot) -> List<(Point, Point)> {
  :door(address) = spot else return []
  [(address.block.start, address.point()), (address.point(), address.block.end)]
}

// Dijkstra's search. The district is small enough for a plain list to serve as its queue.
fn shortest(start: Point, goal: Point, extra: [(Point, Point)]) -> Route {
  blocks = district.streets.flat_map(street => street.blocks.map(block => (block.start, block.end)))
  roads = blocks + district.country_roads + extra.list()
  var queue: List<Route> = [Route { points: [start], length: 0.0 }], visited = Set<Point>()
  while queue.find_min_by(route => route.length) is some(nearest) {
    route = queue.swap_remove(nearest)
    here = route.points[route.points.size - 1]
    if here == goal { return route }
    if visited.has(here) { continue }

    visited.add(here)
    for (a, b) in roads {
      next = if a == here { b } else if b == here { a } else { continue }
      queue.push(Route {
        points: route.points + [next],
        length: route.length + here.distance_to(next),
      })
    }
  }

  panic("every spot is joined to the station")
}
