// Makes up practice calls: a real door or corner, heard badly.
import random { Rng }
import ./addresses { Address, HouseNumber, Street }
import ./answers { Answer, Topic, facts_about }
import ./district
import ./inquiry { Inquiry, inquire }
import ./names { Name }
import ./numbers
import ./questions
import ./sounds
import ./spots { Spot }
import ./towns { Landmark }
import ./typing { Typed }

// `line` is what the caller seems to say. A visitor doesn't know which town this is. `cross` is
// none if the caller gives no cross street.
pub data Call {
  number: Int,
  trouble: Text,
  spot: Spot,
  cross: Street?,
  line: Typed,
  is_visitor: Bool,
}

const troubles: List<Text> = [
  "My dad’s fallen on the stairs",
  "A cyclist’s come off his bike",
  "My neighbor can’t catch her breath",
  "The baby’s coming early",
  "Someone’s fainted on the doorstep",
  "He’s come off a ladder",
  "She’s been stung and she’s swelling up",
]

// What a passer-by would ring about.
const street_troubles: List<Text> = [
  "There’s been a crash",
  "A cyclist’s come off his bike",
  "A woman’s collapsed at the bus stop",
]

// Words that name no street here, but that a bad line could make of one that does.
const stray_words: List<Text> = [
  "Bark", "Banner", "Dark", "Fine", "Fridge", "Key", "Line", "Maple", "Merry", "Perry", "Pill",
  "Reach", "Search", "Shell", "Table", "Till",
]

const most_candidates = 6

// The same number always gives the same call. Calls are made up at random until one is fair.
pub fn numbered(number: Int) -> Call {
  // Typing the line as it sounds puts the caller's door or corner on a card.
  claim inquire(result.line, []).candidates.any(candidate => candidate.place.spot == result.spot)

  // A caller gives no number just when they're at a corner, and has a cross street only if they
  // give one.
  claim (result.line.number is none) == (result.spot is :corner(_))
  claim (result.line.cross is none) == (result.cross is none)

  var rng = random.new(number)
  loop {
    call = make_up(number, edit rng)
    if is_fair(call) { return call }
  }
}

// The line leads to the caller's own card, among a few others that aren't all on its street.
fn is_fair(call: Call) -> Bool {
  cards = inquire(call.line, []).candidates
  own = cards.first_where(card => card.place.spot == call.spot) else return false
  cards.size <= most_candidates
    and cards.any(
      other => other.place.street.street != own.place.street.street
        or not other.namesakes.is_empty()
    )
}

fn make_up(number: Int, edit rng: Rng) -> Call {
  street = pick(district.streets, edit rng)
  block = pick(street.blocks, edit rng)
  door = street.address(block.low + rng.below(block.high - block.low + 1))
    else panic("it's on the block")
  cross = pick(
    district.streets.filter(
      other => other.crosses(street, block.start) or other.crosses(street, block.end)
    ),
    edit rng,
  )
  line = Typed {
    number: numbers.in_words(garble_number(door.number, edit rng)),
    street: garble_street(street, edit rng),
    cross: garble_cross(door, cross, edit rng),
  }

  whole = Call {
    number,
    trouble: pick(troubles, edit rng),
    spot: :door(door),
    cross,
    line,
    is_visitor: rng.chance(0.3),
  }

  // This goes by the call's number, since chance would favor whichever kind is more often fair.
  match number.floor_mod(6) {
    2 => Call { ..whole, cross: none, line: line.with_cross_unknown(true) }
    5 => Call {
      ..whole,
      trouble: pick(street_troubles, edit rng),
      spot: :corner(pick(spots.corners_of(street, cross), edit rng)),
      line: line.with_number_unknown(true),
    }
    else => whole
  }
}

fn garble_number(real: HouseNumber, edit rng: Rng) -> HouseNumber {
  if rng.chance(0.3) { return real }

  var alikes = List<HouseNumber>()
  for heard in 1..=999 {
    if numbers.slip(heard, real) is not none { alikes.push(heard) }
  }

  pick(alikes, edit rng)
}

fn garble_street(street: Street, edit rng: Rng) -> Text {
  if street.nickname is some(nickname) and rng.chance(0.5) { return nickname }
  "{garble_name(street.name, edit rng)} {street.kind.label}"
}

fn garble_cross(door: Address, cross: Street, edit rng: Rng) -> Text {
  landmark =
    Landmark.all.first_where(it => door.block.ends_at(it.corner()) and cross.reaches(it.corner()))
  if landmark is some(sight) and rng.chance(0.4) { return sight.label }
  garble_name(cross.name, edit rng)
}

fn garble_name(name: Name, edit rng: Rng) -> Text {
  words = Name.all.map(other => Text(other.label)) + stray_words
  pick(words.filter(word => sounds.confusion(word, name.label) is not none), edit rng)
}

fn pick<T: Copy>(options: [T], edit rng: Rng) -> T {
  rng.choice(options) else panic("there's nothing to pick")
}

pub fn Call.opening(self) -> Text {
  place = if @line.number is some(number) {
    "at {number} {@line.street}"
  } else {
    "on {@line.street}"
  }

  near = if @line.cross is some(cross) { ", near {cross}" } else { "" }
  apology = if @apology() is some(words) { " {words}" } else { "" }
  "{@trouble}. We’re {place}{near}.{apology}"
}

// How the caller says that a part is missing.
pub fn Call.apology(self) -> Text? {
  if @line.number is none { return "I don’t know the house number." }
  if @line.cross is none { "I don’t know the cross street." } else { none }
}

// Where the caller really is.
pub fn Call.truth(self) -> Text {
  :door(address) = @spot else return @spot.full_label()
  bearings = if @cross is some(cross) {
    "near {cross.label()}"
  } else {
    district.block_ends(address)
  }

  "{address.label()} {bearings}, {address.town().label}"
}

// `inquiry` is what the trainee has on her screen as she asks.
pub fn Call.answer(self, topic: Topic, inquiry: Inquiry) -> Answer {
  spec offered = questions.choices(topic, inquiry.in_play())

  // The caller never misleads the trainee.
  claim not result.rules_out(@spot)

  // They answer what was asked, with something that's on offer if they can.
  claim result.topic == topic
  claim result.reply is not :none_of(_)
  claim if result.reply is :said(fact) {
    facts_about(@spot, topic).has(fact)
      and (offered.has(fact) or facts_about(@spot, topic).all(truth => not offered.has(truth)))
  }

  // Only a visitor can't name the town, and only a corner's caller can't give a number.
  claim (result.reply == :cant_say)
    == ((@is_visitor and topic == :town) or (@spot is :corner(_) and topic == :number))

  if (@is_visitor and topic == :town) or (@spot is :corner(_) and topic == :number) {
    return Answer { topic, reply: :cant_say }
  }

  // If none is on offer, a street that they haven't named yet is more use than one that they have.
  choices = questions.choices(topic, inquiry.in_play())
  best = facts_about(@spot, topic).min_by(fact => {
    (not choices.has(fact), inquiry.answers.has(Answer { topic, reply: :said(fact) }))
  })

  Answer { topic, reply: :said(best else panic("every spot has a town, a street and a landmark")) }
}
