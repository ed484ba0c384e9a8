// Where a caller can be: at a door, or at a corner, which has no house number.
import ./addresses { Address, Street }
import ./geometry { Point }
import ./names { Kind, Name }
import ./towns { Town }

// A point where two streets of a town really meet. Others may reach it too.
pub type Corner {
  pub readonly street: Street,
  pub readonly cross: Street,
  pub readonly point: Point,
}
  claim @street.reaches(@point) and @cross.crosses(@street, @point)

pub spec fn Corner.is_namesake_of(self, other: Corner) -> Bool {
  @street.town != other.street.town
    and (@street.name, @street.kind) == (other.street.name, other.street.kind)
    and (@cross.name, @cross.kind) == (other.cross.name, other.cross.kind)
}

fn Corner.label(self) -> Text { "{@street.label()} and {@cross.label()}" }

pub fn corners_of(street: Street, cross: Street) -> List<Corner> {
  claim every corner in result { corner.street == street and corner.cross == cross }
  claim every point: Point {
    if street.reaches(point) and cross.crosses(street, point) {
      result.any(corner => corner.point == point)
    }
  }

  var found = List<Corner>()
  ends = street.blocks.map(block => block.start) + street.blocks.map(block => block.end)

  for at, point in ends {
    invariant every seen in ends[..at] {
      if cross.crosses(street, seen) { found.any(corner => corner.point == seen) }
    }

    if cross.crosses(street, point) and found.all(corner => corner.point != point) {
      found.push(Corner { street, cross, point })
    }
  }

  found
}

pub type Spot = door(Address) | corner(Corner)

pub fn Spot.town(self) -> Town {
  match self {
    :door(address) => address.town()
    :corner(corner) => corner.street.town
  }
}

pub fn Spot.point(self) -> Point {
  match self {
    :door(address) => address.point()
    :corner(corner) => corner.point
  }
}

// A corner is the same one, whichever two of its streets it's named by.
pub fn Spot.is_same(self, other: Spot) -> Bool {
  match (self, other) {
    (:door(a), :door(b)) => a == b
    (:corner(a), :corner(b)) => a.street.town == b.street.town and a.point == b.point
    else => false
  }
}

pub spec fn Spot.is_corner_at(self, town: Town, point: Point) -> Bool {
  self is :corner(corner) and corner.street.town == town and corner.point == point
}

// What tells a spot from all others, to someone who stands there.
pub spec fn Spot.identity(self) -> (Town, (Name, Kind, Int)?, Point?) {
  match self {
    :door(address) =>
      (@town(), (address.street.name, address.street.kind, Int(address.number)), none)
    :corner(corner) => (@town(), none, corner.point)
  }
}

pub fn Spot.noun(self) -> Str {
  if self is :door(_) { "door" } else { "corner" }
}

pub fn Spot.label(self) -> Text {
  match self {
    :door(address) => address.label()
    :corner(corner) => "Corner of {corner.label()}"
  }
}

pub fn Spot.full_label(self) -> Text { "{@label()}, {@town().label}" }

// These two are for the middle of a sentence.
pub fn Spot.phrase(self) -> Text {
  match self {
    :door(address) => address.label()
    :corner(corner) => "the corner of {corner.label()}"
  }
}

pub fn Spot.full_phrase(self) -> Text { "{@phrase()}, {@town().label}" }
