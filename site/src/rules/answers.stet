// What a caller can be asked about, and which spots each answer leaves possible.
import ./addresses { HouseNumber, Street }
import ./district
import ./geometry { Point }
import ./names { Kind, Name }
import ./numbers
import ./spots { Spot }
import ./towns { Landmark, Town }

pub table Topic | label: Str {
  town          | "Town"
  street        | "Street"
  number        | "Number"
  landmark      | "Landmark"
}

pub type Fact = town(Town) | street(Name, Kind) | number(HouseNumber) | landmark(Landmark)

pub fn street_fact(street: Street) -> Fact { :street(street.name, street.kind) }

fn streets_at(town: Town, point: Point, streets: [Street]) -> List<Fact> {
  claim every fact in result {
    streets.any(
      street => street_fact(street) == fact and street.town == town and street.reaches(point)
    )
  }

  claim every street in streets {
    if street.town == town and street.reaches(point) { result.has(street_fact(street)) }
  }

  streets.filter_map(street => {
    if street.town == town and street.reaches(point) { street_fact(street) } else { none }
  })
}

// All that someone standing here could truly say.
pub fn facts_about(spot: Spot, topic: Topic) -> List<Fact> {
  match (topic, spot) {
    (:town, _) => [:town(spot.town())]
    (:street, :door(address)) => [street_fact(address.street)]
    (:street, :corner(corner)) => streets_at(spot.town(), corner.point, district.streets)
    (:number, :door(address)) => [:number(address.number)]
    (:number, :corner(_)) => []
    (:landmark, _) =>
      district.nearest_landmarks(spot.town(), spot.point()).map(it => Fact.landmark(it))
  }
}

pub fn Fact.label(self) -> Text {
  match self {
    :town(town) => town.label
    :street(name, kind) => "{name.label} {kind.label}"
    :number(number) => "{number}"
    :landmark(landmark) => landmark.label
  }
}

// The fact in words that would survive a bad line.
pub fn Fact.spoken(self) -> Text {
  match self {
    :street(name, _) => "{@label()}, {name.hint}"
    :number(number) => numbers.digit_by_digit(number)
    else => @label()
  }
}

// `none_of` holds what was on offer at the time, so it means the same whatever is taken back later.
pub type Reply = said(Fact) | none_of(List<Fact>) | cant_say

pub data Answer { topic: Topic, reply: Reply }

// A refusal leaves its topic open, since the spots that it spares may still differ on that. So does
// naming one street at a corner, which has others.
pub fn Answer.closes(self, topic: Topic, spot: Spot) -> Bool {
  claim if spot is :corner(_) and topic == :street {
    result == (@topic == topic and @reply == :cant_say)
  } else {
    result == (@topic == topic and @reply is :said(_) | :cant_say)
  }

  @topic == topic and match @reply {
    :said(_) => not (topic == :street and spot is :corner(_))
    :none_of(_) => false
    :cant_say => true
  }
}

pub fn Answer.rules_out(self, spot: Spot) -> Bool {
  // A caller is never ruled out by telling the truth, or by not knowing.
  claim if @reply == :cant_say { not result }
  claim if @reply is :said(fact) and facts_about(spot, @topic).has(fact) { not result }

  // A refusal rules out just the spots that have any true answer among those it names.
  claim if @reply is :none_of(refused) {
    result == any fact in refused { facts_about(spot, @topic).has(fact) }
  }

  // Any other answer rules out just the spots that disagree with it.
  claim match (@topic, @reply, spot) {
    (:town, :said(:town(town)), _) => result == (spot.town() != town)
    (:street, :said(:street(name, kind)), :door(address)) =>
      result == (address.street.name != name or address.street.kind != kind)
    (:street, :said(:street(name, kind)), :corner(corner)) => result
      == not any street in district.streets {
        street.name == name
          and street.kind == kind
          and street.town == spot.town()
          and street.reaches(corner.point)
      }
    (:number, :said(:number(number)), :door(address)) => result == (address.number != number)
    (:number, _, :corner(_)) => not result
    (:landmark, :said(:landmark(landmark)), _) =>
      result == not district.nearest_landmarks(spot.town(), spot.point()).has(landmark)
    else => true
  }

  if @topic == :number and spot is :corner(_) { return false }
  truths = facts_about(spot, @topic)
  match @reply {
    :said(fact) => not truths.has(fact)
    :none_of(refused) => refused.any(fact => truths.has(fact))
    :cant_say => false
  }
}

pub fn is_possible(spot: Spot, answers: [Answer]) -> Bool {
  answers.all(answer => not answer.rules_out(spot))
}
