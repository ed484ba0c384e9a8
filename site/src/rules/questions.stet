// Chooses the question that best tells the remaining doors apart.
import ./addresses { Address }
import ./answers { Answer, Fact, Topic, facts_about }

// Whether a caller at one of the two could give an answer that rules out the other.
pub fn separates(topic: Topic, a: Address, b: Address) -> Bool {
  (of_a, of_b) = (facts_about(a, topic), facts_about(b, topic))
  of_a.any(fact => not of_b.has(fact)) or of_b.any(fact => not of_a.has(fact))
}

// The topics that no answer has closed, and on which the doors don't all agree.
pub fn worth_asking(doors: [Address], heard: [Answer]) -> List<Topic> {
  Topic.all.filter(topic => {
    heard.all(answer => not answer.closes(topic))
      and doors.any(door => separates(topic, doors[0], door))
  })
}

// `doors` has the likeliest first.
pub fn suggest(doors: [Address], heard: [Answer]) -> Topic? {
  // Nobody is asked what they've answered or can't say, or a question whose answer can't matter.
  claim if result is some(topic) {
    heard.all(answer => not answer.closes(topic))
      and doors.any(door => separates(topic, doors[0], door))
  }

  // If any new question would separate the two leading doors, the suggested one does.
  claim every topic in Topic.all {
    is_new = heard.all(answer => not answer.closes(topic))
    if is_new and doors.size >= 2 and separates(topic, doors[0], doors[1]) {
      result is some(chosen) and separates(chosen, doors[0], doors[1])
    }
  }

  if doors.size < 2 { return none }
  useful = worth_asking(doors, heard)
  decisive = useful.filter(topic => separates(topic, doors[0], doors[1]))
  if decisive.is_empty() { sharpest(useful, doors) } else { sharpest(decisive, doors) }
}

// A landmark is the last resort, since a frightened caller is a poor judge of distance.
fn sharpest(topics: [Topic], doors: [Address]) -> Topic? {
  topics.min_by(topic => (topic == :landmark, pairs_left_together(topic, doors)))
}

fn pairs_left_together(topic: Topic, doors: [Address]) -> Int {
  doors.sum(a => doors.count(b => not separates(topic, a, b)))
}

// The answers that the doors would give, each once, in the doors' order.
pub fn choices(topic: Topic, doors: [Address]) -> List<Fact> {
  claim every door in doors { facts_about(door, topic).all(fact => result.has(fact)) }
  claim every fact in result { doors.any(door => facts_about(door, topic).has(fact)) }

  var facts = List<Fact>()
  for fact in doors.flat_map(door => facts_about(door, topic)) {
    if not facts.has(fact) { facts.push(fact) }
  }

  facts
}

// The caller's answer is none of those choices.
pub fn none_of_these(topic: Topic, doors: [Address]) -> Answer {
  claim result.topic == topic and result.reply is :none_of(_)

  // It rules out any door that had a true answer on offer, among these doors or not, and no other.
  claim every door: Address {
    result.rules_out(door) == choices(topic, doors).any(fact => facts_about(door, topic).has(fact))
  }

  Answer { topic, reply: :none_of(choices(topic, doors)) }
}

pub fn prompt(topic: Topic, doors: [Address]) -> Text {
  spoken = choices(topic, doors).map(fact => fact.spoken())
  match topic {
    :town => "Which town are you in: {either(spoken)}?"
    :street => "Is that {spoken.join(", or ")}?"
    :number => "Say the number a digit at a time. Is it {either(spoken)}?"
    :landmark => "Which are you nearest to: {either(spoken)}?"
  }
}

pub fn any_of(facts: [Fact]) -> Text { either(facts.map(fact => fact.label())) }

// As in "a, b or c".
pub fn either(options: [Text]) -> Text {
  if options.size < 2 { return options.join("") }
  "{options[..options.size - 1].join(", ")} or {options[options.size - 1]}"
}
