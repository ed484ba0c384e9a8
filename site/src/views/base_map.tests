import ../rules/inquiry { inquire }
import ../rules/typing { Typed }

fn hides_no_name(tips: [Point]) -> Bool {
  names = signs.filter(sign => sign.is_street_name)
  pins.lay_out(tips, signs).all(pin => names.all(name => not name.is_under(pin.head)))
}

test "no pin's head is on a street's name, in the calls that have the most cards" {
  (number, street) =
    (each("15", "16", "50", "65"), each("Hell", "Perch", "Ell", "Bill", "Peach", "Merry", "Bark"))
  cards = inquire(Typed { number, street, cross: none }, []).candidates
  expect hides_no_name(cards.map(card => card.place.spot.point()))
}

test "no pin's head is on a street's name, with a pin on every corner at once" {
  corners = Set.of(district.streets.flat_map(street => street.corners()))
  expect hides_no_name(corners.keys())
}
