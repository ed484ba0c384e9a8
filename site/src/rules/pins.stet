// Finds room on the map for each pin's head, which has its letter.
import math
import ./geometry { Point, map_height, map_width, point_near }

pub const head_radius = 14

// The middles of two heads are at least this far apart, which leaves room for their outlines.
const spacing = 2 * head_radius + 3

pub data Pin { tip: Point, head: Point }

// Something that's written or drawn on the map: all that's within `radius` of a line.
pub data Sign { start: Point, end: Point, radius: F64, is_street_name: Bool = false }

pub fn Sign.is_under(self, head: Point) -> Bool {
  head.distance_to_line(@start, @end) < @radius + F64(head_radius)
}

// The first pins get the best of the room.
pub fn lay_out(tips: [Point], signs: [Sign]) -> List<Pin> {
  claim result.size == tips.size
  claim every at, pin in result { pin.tip == tips[at] }

  // Every head is whole on the map.
  claim every pin in result {
    0 <= pin.head.x - head_radius
      and pin.head.x + head_radius <= map_width
      and 0 <= pin.head.y - head_radius
      and pin.head.y + head_radius <= map_height
  }

  // No two touch, since their middles are more than a head's width apart.
  spec head_width = 2 * head_radius
  claim every later in 0..result.size {
    every earlier in 0..later {
      result[later].head.squared_distance_to(result[earlier].head) > head_width * head_width
    }
  }

  to_avoid = signs.list() + tips.map(tip => Sign { start: tip, end: tip, radius: 4.0 })
  var pins = List<Pin>()
  for tip in tips { pins.push(Pin { tip, head: find_room(tip, pins, to_avoid) }) }

  pins
}

// A head is put within this many rings of its tip, unless they're full.
const near_rings = 5

fn find_room(tip: Point, earlier: [Pin], signs: [Sign]) -> Point {
  claim is_free(result, earlier)

  var heads = List<Point>(), rings = 0
  loop {
    invariant heads.all(head => is_free(head, earlier))

    heads.append(ring_around(tip, rings).filter(head => is_free(head, earlier)))
    rings += 1
    if rings < near_rings { continue }

    reach = F64((2 + rings) * head_radius)
    nearby = signs.filter(sign => tip.distance_to_line(sign.start, sign.end) < sign.radius + reach)
    if heads.min_by(head => cost(Pin { tip, head }, earlier, nearby)) is some(best) { return best }
  }
}

// It starts at the top, so that a head stands above its tip if that's as good.
fn ring_around(tip: Point, ring: Int) -> List<Point> {
  reach = F64((2 + ring) * head_radius)
  List.filled_by(16, step => {
    angle = F64(step - 4) * math.pi / 8.0
    point_near(F64(tip.x) + reach * angle.cos(), F64(tip.y) + reach * angle.sin())
  })
}

fn is_free(head: Point, earlier: [Pin]) -> Bool {
  head_radius <= head.x <= map_width - head_radius
    and head_radius <= head.y <= map_height - head_radius
    and earlier.all(pin => head.squared_distance_to(pin.head) >= spacing * spacing)
}

// Hiding a street's name is worst. After that, each other fault counts as so much more stem.
fn cost(pin: Pin, earlier: [Pin], signs: [Sign]) -> (Int, F64) {
  hidden = signs.filter(sign => sign.is_under(pin.head))
  tangled = earlier.count(other => hides_stem(pin, other) or hides_stem(other, pin))
  length = pin.tip.distance_to(pin.head)
  (
    hidden.count(sign => sign.is_street_name),
    length + 30.0 * F64(hidden.size) + 45.0 * F64(tangled),
  )
}

fn hides_stem(pin: Pin, other: Pin) -> Bool {
  pin.head.distance_to_line(other.tip, other.head) < F64(head_radius + 3)
}
