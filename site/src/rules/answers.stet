// What a caller can be asked about, and which doors each answer leaves possible.
import ./addresses { Address, HouseNumber }
import ./district
import ./names { Kind, Name }
import ./numbers
import ./towns { Landmark, Town }

pub table Topic | label: Str {
  town          | "Town"
  street        | "Street"
  number        | "Number"
  landmark      | "Landmark"
}

pub type Fact = town(Town) | street(Name, Kind) | number(HouseNumber) | landmark(Landmark)

// All that someone standing at this door could truly say.
pub fn facts_about(address: Address, topic: Topic) -> List<Fact> {
  match topic {
    :town => [:town(address.town())]
    :street => [:street(address.street.name, address.street.kind)]
    :number => [:number(address.number)]
    :landmark =>
      district.nearest_landmarks(address.town(), address.door()).map(it => Fact.landmark(it))
  }
}

pub fn Fact.label(self) -> Text {
  match self {
    :town(town) => town.label
    :street(name, kind) => "{name.label} {kind.label}"
    :number(number) => "{number}"
    :landmark(landmark) => landmark.label
  }
}

// The fact in words that would survive a bad line.
pub fn Fact.spoken(self) -> Text {
  match self {
    :street(name, _) => "{@label()}, {name.hint}"
    :number(number) => numbers.digit_by_digit(number)
    else => @label()
  }
}

// `none_of` holds what was on offer at the time, so it means the same whatever is taken back later.
pub type Reply = said(Fact) | none_of(List<Fact>) | cant_say

pub data Answer { topic: Topic, reply: Reply }

// A refusal leaves its topic open, since the doors that it spares may still differ on that.
pub fn Answer.closes(self, topic: Topic) -> Bool {
  claim result == (@topic == topic and @reply is :said(_) | :cant_say)

  @topic == topic and @reply is not :none_of(_)
}

pub fn Answer.rules_out(self, address: Address) -> Bool {
  // A caller is never ruled out by telling the truth, or by not knowing.
  claim if @reply == :cant_say { not result }
  claim if @reply is :said(fact) and facts_about(address, @topic).has(fact) { not result }

  // A refusal rules out just the doors that have any true answer among those it names.
  claim if @reply is :none_of(refused) {
    result == any fact in refused { facts_about(address, @topic).has(fact) }
  }

  // Any other answer rules out just the doors that disagree with it.
  claim match (@topic, @reply) {
    (:town, :said(:town(town))) => result == (address.street.town != town)
    (:street, :said(:street(name, kind))) =>
      result == (address.street.name != name or address.street.kind != kind)
    (:number, :said(:number(number))) => result == (address.number != number)
    (:landmark, :said(:landmark(landmark))) =>
      result == not district.nearest_landmarks(address.town(), address.door()).has(landmark)
    else => true
  }

  truths = facts_about(address, @topic)
  match @reply {
    :said(fact) => not truths.has(fact)
    :none_of(refused) => refused.any(fact => truths.has(fact))
    :cant_say => false
  }
}

pub fn is_possible(address: Address, heard: [Answer]) -> Bool {
  heard.all(answer => not answer.rules_out(address))
}
