// Chooses the question that best tells the remaining spots apart.
import ./answers { Answer, Fact, Topic, facts_about, street_fact }
import ./spots { Spot }

// The answers that a spot could put on offer. Of a corner's streets, those are the two in its name.
pub fn offers(spot: Spot, topic: Topic) -> List<Fact> {
  if topic == :street and spot is :corner(corner) {
    return [street_fact(corner.street), street_fact(corner.cross)]
  }

  facts_about(spot, topic)
}

// Whether one of the two offers an answer that isn't true of the other.
pub fn separates(topic: Topic, a: Spot, b: Spot) -> Bool {
  tells_from(topic, a, b) or tells_from(topic, b, a)
}

fn tells_from(topic: Topic, spot: Spot, other: Spot) -> Bool {
  truths = facts_about(other, topic)
  offers(spot, topic).any(fact => not truths.has(fact))
}

// No answer has closed the topic, and the spots don't all agree on it.
pub fn is_worth_asking(topic: Topic, in_play: [Spot], answers: [Answer]) -> Bool {
  in_play.any(spot => {
    answers.all(answer => not answer.closes(topic, spot))
      and in_play.any(other => separates(topic, spot, other))
  })
}

pub fn worth_asking(in_play: [Spot], answers: [Answer]) -> List<Topic> {
  Topic.all.filter(topic => is_worth_asking(topic, in_play, answers))
}

// `in_play` has the likeliest first.
pub fn suggest(in_play: [Spot], answers: [Answer]) -> Topic? {
  // Nobody is asked what they've answered or can't say, or a question whose answer can't matter.
  claim if result is some(topic) { is_worth_asking(topic, in_play, answers) }

  // If any such question would separate the two leading spots, the suggested one does.
  claim every topic in Topic.all {
    if in_play is [first, second, ..]
        and is_worth_asking(topic, in_play, answers)
        and separates(topic, first, second) {
      result is some(chosen) and separates(chosen, first, second)
    }
  }

  if in_play.size < 2 { return none }
  useful = worth_asking(in_play, answers)
  decisive = useful.filter(topic => separates(topic, in_play[0], in_play[1]))
  if decisive.is_empty() { sharpest(useful, in_play) } else { sharpest(decisive, in_play) }
}

// A landmark is the last resort, since a frightened caller is a poor judge of distance.
fn sharpest(topics: [Topic], in_play: [Spot]) -> Topic? {
  topics.min_by(topic => (topic == :landmark, pairs_left_together(topic, in_play)))
}

fn pairs_left_together(topic: Topic, in_play: [Spot]) -> Int {
  in_play.sum(a => in_play.count(b => not separates(topic, a, b)))
}

// The answers that the spots offer, each once, in the spots' order.
pub fn choices(topic: Topic, in_play: [Spot]) -> List<Fact> {
  // A street that reaches every corner is left out, since naming it would rule out none.
  claim every fact: Fact {
    reaches_all = topic == :street
      and in_play.all(spot => spot is :corner(_) and facts_about(spot, topic).has(fact))
    result.has(fact) == (in_play.any(spot => offers(spot, topic).has(fact)) and not reaches_all)
  }

  offered = in_play.flat_map(spot => offers(spot, topic))
  var facts = List<Fact>()
  for at, fact in offered {
    invariant every seen: Fact { facts.has(seen) == offered[..at].has(seen) }

    if not facts.has(fact) { facts.push(fact) }
  }

  if topic != :street { return facts }
  facts.filter(
    fact => not in_play.all(spot => spot is :corner(_) and facts_about(spot, topic).has(fact))
  )
}

// The caller's answer is none of those choices.
pub fn none_of_these(topic: Topic, in_play: [Spot]) -> Answer {
  claim result.topic == topic and result.reply is :none_of(_)

  // It rules out any spot that had a true answer on offer, in play or not, and no other.
  claim every spot: Spot {
    result.rules_out(spot)
      == choices(topic, in_play).any(fact => facts_about(spot, topic).has(fact))
  }

  Answer { topic, reply: :none_of(choices(topic, in_play)) }
}

pub fn prompt(topic: Topic, in_play: [Spot]) -> Text {
  spoken = choices(topic, in_play).map(fact => fact.spoken())
  match topic {
    :town => "Which town are you in: {either(spoken)}?"
    :street if in_play is [:corner(_), ..] =>
      "Which street is at your corner: {spoken.join(", or ")}?"
    :street => "Is that {spoken.join(", or ")}?"
    :number => "Say the number a digit at a time. Is it {either(spoken)}?"
    :landmark => "Which are you nearest to: {either(spoken)}?"
  }
}

pub fn any_of(facts: [Fact]) -> Text { either(facts.map(fact => fact.label())) }

// As in "a, b or c".
pub fn either(options: [Text]) -> Text {
  if options.size < 2 { return options.join("") }
  "{options[..options.size - 1].join(", ")} or {options[options.size - 1]}"
}
