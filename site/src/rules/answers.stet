// What a caller can be asked about, and which doors each answer leaves possible.
import ./addresses { Address, HouseNumber }
import ./district
import ./names { Kind, Name }
import ./numbers
import ./towns { Landmark, Town }

pub table Topic | label: Str {
  town          | "Town"
  street        | "Street"
  number        | "Number"
  landmark      | "Landmark"
}

pub type Fact = town(Town) | street(Name, Kind) | number(HouseNumber) | landmark(Landmark)

// What someone standing at this door would say.
pub fn fact_about(address: Address, topic: Topic) -> Fact {
  match topic {
    :town => :town(address.town())
    :street => :street(address.street.name, address.street.kind)
    :number => :number(address.number)
    :landmark => :landmark(district.nearest_landmark(address))
  }
}

pub fn Fact.label(self) -> Text {
  match self {
    :town(town) => town.label
    :street(name, kind) => "{name.label} {kind.label}"
    :number(number) => "{number}"
    :landmark(landmark) => landmark.label
  }
}

// The fact in words that would survive a bad line.
pub fn Fact.spoken(self) -> Text {
  match self {
    :street(name, _) => "{@label()}, {name.hint}"
    :number(number) => numbers.digit_by_digit(number)
    else => @label()
  }
}

// `fact` is none if the caller couldn't say.
pub data Answer { key topic: Topic, fact: Fact? }

pub fn Answer.rules_out(self, address: Address) -> Bool {
  // A caller is never ruled out by telling the truth, or by not knowing.
  claim if @fact is none or @fact == some(fact_about(address, @topic)) { not result }

  // Any other answer rules out just the doors that disagree with it.
  claim match (@topic, @fact) {
    (:town, some(:town(town))) => result == (address.street.town != town)
    (:street, some(:street(name, kind))) =>
      result == (address.street.name != name or address.street.kind != kind)
    (:number, some(:number(number))) => result == (address.number != number)
    (:landmark, some(:landmark(landmark))) =>
      result == (district.nearest_landmark(address) != landmark)
    else => true
  }

  @fact is some(fact) and fact != fact_about(address, @topic)
}

pub fn is_possible(address: Address, heard: [Answer]) -> Bool {
  heard.all(answer => not answer.rules_out(address))
}
