// The district as a directory, with a row for each block.
import fields
import ./addresses { Block, Street }
import ./district
import ./towns { Landmark }

pub data Listing {
  street: Text,
  town: Text,
  first: Int,
  last: Int,
  between: Text,
  local_names: Text,
}

pub Listing is fields.Fields

pub fn Listing.id(self) -> Text { "{@first} {@street}, {@town}" }

pub const all: List<Listing> =
  district.streets.flat_map(street => street.blocks.map(block => listing(street, block)))

fn listing(street: Street, block: Block) -> Listing {
  ends = [block.start, block.end].map(corner => district.corner_label(street, corner))
  var local_names = List<Text>()
  if street.nickname is some(nickname) { local_names.push(nickname) }
  for landmark in Landmark.all {
    if block.ends_at(landmark.corner()) { local_names.push("by {landmark.label}") }
  }

  Listing {
    street: street.label(),
    town: street.town.label,
    first: block.low,
    last: block.high,
    between: ends.join(" and "),
    local_names: local_names.join(", "),
  }
}
