// The search's proofs hold for any streets. These tests check that the district's own make sense.
import ./helpers { address_in, street_in }

test "no town has two streets of one name" {
  for street in streets {
    expect streets.count(other => other.town == street.town and other.name == street.name) == 1
  }
}

test "each street's blocks join up, and no number is on two of them" {
  for street in streets {
    for at in 1..street.blocks.size {
      expect street.blocks[at - 1].end == street.blocks[at].start
      expect street.blocks[at - 1].high < street.blocks[at].low
    }
  }
}

test "every block ends at a cross street, so every door can be found" {
  for street in streets {
    for block in street.blocks {
      expect streets.any(
        other => other.crosses(street, block.start) or other.crosses(street, block.end)
      )
    }
  }
}

test "every landmark stands where streets of its town meet" {
  for landmark in Landmark.all {
    expect streets.count(
      street => street.town == landmark.town and street.reaches(landmark.corner())
    ) >= 2
  }
}

test "a number in a gap or past the end has no address" {
  church = street_in(:aldermoor, :church)
  expect [38, 39, 44, 45, 92, 93].map(number => church.address(number) is not none)
    == [true, false, false, true, true, false]
}

test "a block's corners are named by the streets that meet it" {
  address = address_in(:aldermoor, 10, :park)
  expect corner_label(address.street, address.block.start) == "the street’s end"
  expect corner_label(address.street, address.block.end) == "Elm Avenue / Hill Road"
}

fn landmarks_of(address: Address) -> List<Landmark> {
  nearest_landmarks(address.town(), address.point())
}

expect landmarks_of(address_in(:aldermoor, 14, :church)) == [:clock]
expect landmarks_of(address_in(:aldermoor, 40, :birch)) == [:maltings]
expect landmarks_of(address_in(:corrowick, 40, :clark)) == [:depot, :keep]

test "a door has its town's nearer landmark, and the other too if that's at most 1.1 times as far" {
  for street in streets {
    for number in 1..=999 {
      address = street.address(number) else continue
      away = Landmark.all.map(it => it.corner().distance_to(address.point()))
      local = Landmark.all.filter(it => it.town == street.town).sorted_by(it => away[Int(it)])
      [nearer, farther] = local else panic("each town has two")
      is_midway = away[Int(farther)] <= 1.1 * away[Int(nearer)]
      expect landmarks_of(address) == local[..if is_midway { 2 } else { 1 }]
    }
  }
}

// The proofs tell doors and answers apart by their values, but a trainee only has their labels.
test "no two towns, names, endings or landmarks read the same" {
  expect Set.of(Town.all.map(town => Text(town.label))).size == Town.all.size
  expect Set.of(Name.all.map(name => Text(name.label))).size == Name.all.size
  expect Set.of(Kind.all.map(kind => Text(kind.label))).size == Kind.all.size
  expect Set.of(Landmark.all.map(landmark => Text(landmark.label))).size == Landmark.all.size
}

// Whether `other` has an end on each side of the line that `block` lies along.
fn straddles(block: Block, other: Block) -> Bool {
  (a, b) = (block.start, block.end)
  sides = [other.start, other.end].map(p => (b.x - a.x) * (p.y - a.y) - (b.y - a.y) * (p.x - a.x))
  sides[0] * sides[1] < 0
}

test "streets only cross at corners, so the map shows no junction that the finder can't find" {
  blocks = streets.flat_map(street => street.blocks)
  for block in blocks {
    expect blocks.all(other => not (straddles(block, other) and straddles(other, block)))
  }
}
