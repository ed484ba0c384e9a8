// The made-up district of Wendmouth.
import ./geometry { Point }
import ./names { Kind, Name }
import ./addresses { Address, Block, HouseNumber, Street }
import ./spots { Corner }
import ./towns { Landmark, Town }

// A plan lists a street's corners in order, with each block's house numbers between them.
pub const streets: List<Street> = [
  street(:aldermoor, :birch, :street, "b0 1-16 b1 17-34 b2 35-56 b3 57-74 b4"),
  street(:aldermoor, :park, :road, "c0 1-18 c1 19-42 c2 43-64 c3"),
  street(:aldermoor, :church, :street, "d0 1-20 d1 21-38 d2 45-60 d3 61-92 d4", "the Parade"),
  street(:aldermoor, :vine, :lane, "f0 1-12 e1 13-32 e2 33-54 e3 55-70 e4"),
  street(:aldermoor, :elm, :avenue, "a1 1-18 b1 19-44 c1"),
  street(:aldermoor, :hill, :road, "c1 1-24 d1 25-52 e1 53-80 f1"),
  street(:aldermoor, :bell, :street, "a2 1-20 b2 21-48 c2 49-76 d2 101-124 e2 125-150 f2"),
  street(:aldermoor, :mill, :lane, "a4 1-16 b3 17-42 c3", "Floury Bottom"),
  street(:aldermoor, :ferry, :road, "c3 1-22 d3 23-50 e3 51-72 f3"),

  street(:brackwell, :perch, :street, "b0 15-28 b1 29-46 b2 47-68 b3 69-90 b4"),
  street(:brackwell, :lark, :road, "c0 1-14 c1 15-36 c2 37-62 c3 63-80 c4"),
  street(:brackwell, :pine, :lane, "d0 1-18 d1 19-40 d2 41-60 d3"),
  street(:brackwell, :beech, :road, "e0 1-20 e1 21-44 e2 45-66 e3 67-94 f4", "the Long Drag"),
  street(:brackwell, :gill, :road, "a1 1-16 b1 17-38 c1"),
  street(:brackwell, :well, :street, "c1 1-26 d1 27-54 e1 55-78 f1"),
  street(:brackwell, :cherry, :lane, "b2 1-24 c2 25-52 d2 53-74 e2 75-96 f2"),
  street(:brackwell, :manor, :road, "a3 1-18 b3 19-42 c3 43-70 d3 101-142 e3", "Nobs Row"),
  street(:brackwell, :stable, :way, "d3 1-30 e4"),

  street(:corrowick, :ridge, :road, "a0 1-18 b1 19-42 b2 43-66 b3 67-84 b4", "the Ramparts"),
  street(:corrowick, :clark, :road, "c0 1-16 c1 17-40 c2 41-64 c3 65-82 c4"),
  street(:corrowick, :church, :street, "d1 1-24 d2 25-48 d3 49-72 d4"),
  street(:corrowick, :peach, :road, "e0 1-18 e1 19-46 e2 47-70 e3"),
  street(:corrowick, :fell, :street, "b1 1-22 c1 23-50 d1 51-74 e1 75-92 f1"),
  street(:corrowick, :ferry, :road, "a2 1-18 b2 19-44 c2 45-68 d2 69-90 e2 113-140 f2"),
  street(:corrowick, :tanner, :road, "a3 1-20 b3 21-46 c3 47-72 d3", "Stinky Alley"),
  street(:corrowick, :cable, :way, "d3 1-28 e3 29-56 f4"),

  street(:dunmarsh, :birch, :street, "b0 17-30 b1 31-50 b2 51-70 b3"),
  street(:dunmarsh, :bridge, :road, "c0 1-20 c1 21-44 c2 45-62 c3 63-80 c4"),
  street(:dunmarsh, :vine, :lane, "d0 1-16 d1 17-42 d2 43-60 d3"),
  street(:dunmarsh, :beach, :road, "e0 1-18 e1 19-48 e2 49-72 e3 73-90 e4", "the Prom"),
  street(:dunmarsh, :mill, :road, "a1 1-18 b1 19-40 c1"),
  street(:dunmarsh, :bell, :street, "c1 1-28 d1 29-56 e1 57-76 f1"),
  street(:dunmarsh, :berry, :lane, "a2 1-20 b2 21-46 c2 47-70 d2"),
  street(:dunmarsh, :lime, :lane, "d2 1-26 e2 27-52 f2"),
  street(:dunmarsh, :helm, :avenue, "a4 1-20 b3 21-48 c3"),
  street(:dunmarsh, :quay, :street, "c3 1-24 d3 25-50 e3 101-130 f3", "the Ropewalk"),
]

// The build works this out, so that a proof can rely on it.
const has_no_repeats: Bool = are_named_apart(streets)

fn are_named_apart(all: [Street]) -> Bool {
  claim if result { all.all_distinct(street => street.identity()) }

  for at, street in all {
    if all[..at].any(other => other.town == street.town and other.is_named_like(street)) {
      return false
    }
  }

  true
}

// No town has two streets of one name, so an address and its town mean one door.
pub proof fn streets_are_distinct() {
  claim streets.all_distinct(street => street.identity())

  prove has_no_repeats
}

const has_no_second_meetings: Bool = meet_once_at_most(streets)

fn meet_once_at_most(all: [Street]) -> Bool {
  all.all(street => all.all(cross => spots.corners_of(street, cross).size <= 1))
}

// No two streets meet twice, so one of a corner's two always tells it from the rest of its town's.
pub proof fn streets_meet_once(corner: Corner, point: Point) {
  require streets.has(corner.street) and streets.has(corner.cross)

  claim if corner.street.reaches(point) and corner.cross.reaches(point) { point == corner.point }

  prove has_no_second_meetings
}

fn street(town: Town, name: Name, kind: Kind, plan: Str, nickname: Str = "") -> Street {
  words = plan.words().list()
  var blocks = List<Block>()
  for at in 1..words.size by 2 {
    (low, high) = words[at].cut('-')
    blocks.push(Block {
      low: house_number(low),
      high: house_number(high else ""),
      start: town.corner(words[at - 1]),
      end: town.corner(words[at + 1]),
    })
  }

  Street { town, name, kind, nickname: if nickname.is_empty() { none } else { nickname }, blocks }
}

fn house_number(digits: Str) -> HouseNumber {
  digits.to_int() else panic("a street's plan has a block that isn't like 1-20")
}

// The names of the streets that meet `street` at one of its corners, such as "Mill Lane".
pub fn corner_label(street: Street, corner: Point) -> Text {
  others = streets.filter(other => other.crosses(street, corner))
  if others.is_empty() {
    "the street’s end"
  } else {
    others.map(other => other.label()).join(" / ")
  }
}

// As in "between Mill Road and Berry Lane".
pub fn block_ends(address: Address) -> Text {
  ends = [address.block.start, address.block.end].map(end => corner_label(address.street, end))
  "between {ends.join(" and ")}"
}

// The streets at the ends of the door's block, in the order of its numbers.
pub fn cross_streets(address: Address) -> List<Street> {
  [address.block.start, address.block.end].flat_map(corner => {
    streets.filter(other => other.crosses(address.street, corner))
  })
}

// The landmarks that someone at this point could call the nearest, with the truly nearest first.
pub fn nearest_landmarks(town: Town, point: Point) -> List<Landmark> {
  // No two towns share one, so it can stand in for the town when a caller doesn't know that.
  // A farther one counts if it's at most 1.1 times as far, which is 1.21 times when squared.
  claim every landmark in Landmark.all {
    is_near_enough = every other in Landmark.all {
      if other.town == town {
        100 * landmark.squared_distance_to(point) <= 121 * other.squared_distance_to(point)
      }
    }

    result.has(landmark) == (landmark.town == town and is_near_enough)
  }

  local = Landmark.all.filter(landmark => landmark.town == town)
  near_enough = local.filter(landmark => {
    local.all(
      other => 100 * landmark.squared_distance_to(point) <= 121 * other.squared_distance_to(point)
    )
  })

  near_enough.sorted_by(landmark => landmark.squared_distance_to(point))
}

pub const station = Point { x: 430, y: 398 }
const crossroads = Point { x: 572, y: 386 }

// The roads between the towns, which have no names or houses.
pub const country_roads: List<(Point, Point)> = [
  (station, Town.aldermoor.corner("e4")),
  (station, Town.corrowick.corner("e0")),
  (station, crossroads),
  (crossroads, Town.brackwell.corner("b4")),
  (crossroads, Town.dunmarsh.corner("b0")),
  (Town.aldermoor.corner("f1"), Town.brackwell.corner("a1")),
  (Town.corrowick.corner("f2"), Town.dunmarsh.corner("a2")),
]
