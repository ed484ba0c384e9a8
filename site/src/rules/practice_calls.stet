// Makes up practice calls: a real door, heard badly.
import random { Rng }
import ./addresses { Address, HouseNumber, Street }
import ./answers { Answer, Topic, facts_about }
import ./district
import ./inquiry { Typed, inquire }
import ./names { Name }
import ./numbers
import ./sounds
import ./spots { Spot }
import ./towns { Landmark }

// `line` is what the caller seems to say. A visitor doesn't know which town this is.
pub data Call {
  number: Int,
  trouble: Text,
  spot: Spot,
  cross: Street,
  line: Typed,
  is_visitor: Bool,
}

const troubles: List<Text> = [
  "My dad’s fallen on the stairs",
  "A cyclist’s come off his bike",
  "My neighbor can’t catch her breath",
  "The baby’s coming early",
  "Someone’s fainted on the doorstep",
  "He’s come off a ladder",
  "She’s been stung and she’s swelling up",
]

// Words that name no street here, but that a bad line could make of one that does.
const stray_words: List<Text> = [
  "Bark", "Banner", "Dark", "Fine", "Fridge", "Key", "Line", "Maple", "Merry", "Perry", "Pill",
  "Reach", "Search", "Shell", "Table", "Till",
]

const most_candidates = 6

// The same number always gives the same call. Calls are made up at random until one is fair.
pub fn numbered(number: Int) -> Call {
  // Typing the line as it sounds puts the caller's door on a card.
  claim inquire(result.line, []).candidates.any(candidate => candidate.place.spot == result.spot)

  var rng = random.new(number)
  loop {
    call = make_up(number, edit rng)
    if is_fair(call) { return call }
  }
}

// The line leads to the caller's own card, among a few others that aren't all on its street.
fn is_fair(call: Call) -> Bool {
  cards = inquire(call.line, []).candidates
  own = cards.first_where(card => card.place.spot == call.spot) else return false
  cards.size <= most_candidates
    and cards.any(
      other => other.place.street.street != own.place.street.street
        or not other.namesakes.is_empty()
    )
}

fn make_up(number: Int, edit rng: Rng) -> Call {
  street = pick(district.streets, edit rng)
  block = pick(street.blocks, edit rng)
  door = street.address(block.low + rng.below(block.high - block.low + 1))
    else panic("it's on the block")
  cross = pick(
    district.streets.filter(
      other => other.crosses(street, block.start) or other.crosses(street, block.end)
    ),
    edit rng,
  )
  line = Typed {
    number: numbers.in_words(garble_number(door.number, edit rng)),
    street: garble_street(street, edit rng),
    cross: garble_cross(door, cross, edit rng),
  }

  Call {
    number,
    trouble: pick(troubles, edit rng),
    spot: :door(door),
    cross,
    line,
    is_visitor: rng.chance(0.3),
  }
}

fn garble_number(real: HouseNumber, edit rng: Rng) -> HouseNumber {
  if rng.chance(0.3) { return real }

  var alikes = List<HouseNumber>()
  for heard in 1..=999 {
    if numbers.slip(heard, real) is not none { alikes.push(heard) }
  }

  pick(alikes, edit rng)
}

fn garble_street(street: Street, edit rng: Rng) -> Text {
  if street.nickname is some(nickname) and rng.chance(0.5) { return nickname }
  "{garble_name(street.name, edit rng)} {street.kind.label}"
}

fn garble_cross(door: Address, cross: Street, edit rng: Rng) -> Text {
  landmark =
    Landmark.all.first_where(it => door.block.ends_at(it.corner()) and cross.reaches(it.corner()))
  if landmark is some(sight) and rng.chance(0.4) { return sight.label }
  garble_name(cross.name, edit rng)
}

fn garble_name(name: Name, edit rng: Rng) -> Text {
  words = Name.all.map(other => Text(other.label)) + stray_words
  pick(words.filter(word => sounds.confusion(word, name.label) is not none), edit rng)
}

fn pick<T: Copy>(options: [T], edit rng: Rng) -> T {
  rng.choice(options) else panic("there's nothing to pick")
}

pub fn Call.opening(self) -> Text {
  "{@trouble}. We’re at {@line.number else ""} {@line.street}, near {@line.cross else ""}."
}

pub fn Call.answer(self, topic: Topic) -> Answer {
  // The caller never misleads the trainee.
  claim not result.rules_out(@spot)

  // They answer what was asked, and only a visitor can't name the town.
  claim result.topic == topic
  claim (result.reply == :cant_say) == (@is_visitor and topic == :town)
  claim result.reply is not :none_of(_)

  Answer {
    topic,
    reply: if @is_visitor and topic == :town {
      :cant_say
    } else {
      :said(facts_about(@spot, topic)[0])
    },
  }
}
