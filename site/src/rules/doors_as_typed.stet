// A door as typed has just the number and the street that were typed, whatever it's near.
import ./addresses { Address, HouseNumber, Street }
import ./spellings

pub fn find(number: HouseNumber, typed_street: Str, streets: [Street]) -> List<Address> {
  claim every door in result {
    streets.has(door.street)
      and door.number == number
      and spellings.spells(typed_street, door.street)
  }

  claim every street in streets {
    if spellings.spells(typed_street, street) and street.address(number) is some(door) {
      result.has(door)
    }
  }

  spellings.streets_spelled_by(typed_street, streets).filter_map(street => street.address(number))
}
