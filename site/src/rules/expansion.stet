// Lists what each part of a call was expanded to, and which of those readings led anywhere.
import ./inquiry { Inquiry }
import ./places { Place }
import ./readings { StreetReading }

pub table Part | label: Str     | hint: Str                                      | complaint: Str {
  number       | "House number" | "In digits or words."                          | "Try a number from 1 to 999, such as 40 or forty."
  street       | "Street"       | "Spell it as it sounded. Nicknames work too."  | "No street or nickname here sounds like that."
  cross        | "Near"         | "A cross street, or a landmark on the corner." | "No street or landmark here sounds like that."
}

// A reading is `untried` until every part that the caller knows has been typed.
pub type Fate = untried | meets | dead_end

pub data Alike { key label: Text, fate: Fate }

// Streets of one name in several towns are one reading here. They're told apart as places.
pub fn alikes(inquiry: Inquiry, part: Part) -> List<Alike> {
  labels = match part {
    :number => inquiry.house_numbers.map(reading => "{reading.number}")
    :street => inquiry.streets.map(reading => reading.spoken())
    :cross => inquiry.crosses.map(reading => reading.spoken())
  }

  var listed = List<Alike>()
  for label in Set.of(labels) {
    listed.push(Alike { label, fate: fate_of(label, part, inquiry) })
  }

  listed
}

fn fate_of(label: Str, part: Part, inquiry: Inquiry) -> Fate {
  if not inquiry.typed.is_complete() { return :untried }
  is_used = inquiry.candidates.any(candidate => match part {
    :number => candidate.number_word?.shown == label
    :street => inquiry.streets.any(
      street => street.spoken() == label and is_on(candidate.place, street, inquiry.crosses)
    )
    :cross => inquiry.crosses.any(
      cross => cross.spoken() == label and is_near(candidate.place, cross, inquiry.streets)
    )
  })

  if is_used { :meets } else { :dead_end }
}

// A reading may lead to a place whose card gives a likelier one.
fn is_near(place: Place, cross: StreetReading, streets: [StreetReading]) -> Bool {
  match place.spot {
    :door(address) => places.meeting(address, cross) is not none
    :corner(_) => streets.any(street => is_where(place, street, cross))
  }
}

fn is_on(place: Place, street: StreetReading, crosses: [StreetReading]) -> Bool {
  match place.spot {
    :door(_) => place.street == street
    :corner(_) => crosses.any(cross => is_where(place, street, cross))
  }
}

fn is_where(place: Place, street: StreetReading, cross: StreetReading) -> Bool {
  places.at_corners(street, cross).any(other => other.spot.is_same(place.spot))
}

// How many ways there are to pick one reading of each part that was given.
pub fn combinations(inquiry: Inquiry) -> Int {
  numbers = if inquiry.typed.number is none { 1 } else { alikes(inquiry, :number).size }
  crosses = if inquiry.typed.cross is none { 1 } else { alikes(inquiry, :cross).size }
  numbers * alikes(inquiry, :street).size * crosses
}
