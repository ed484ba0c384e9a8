// What to do next: ask a question, read back the one place that's left, or start again.
import icons { Icon }
import ../rules/addresses { Address }
import ../rules/answers { Topic }
import ../rules/district
import ../rules/inquiry { Inquiry, inquire }
import ../rules/numbers
import ../rules/places { Place }
import ../rules/questions
import ../rules/spots { Spot }
import ../rules/stages { stage_of }
import ../rules/typing { Typed }

// `ask` draws the controls for putting a question to the caller, and `offer` any for the cross
// streets of a door that's named apart.
pub view NextStep(inquiry: Inquiry, ask: view(Topic), offer: view(Address), on.swap) {
  <section
    class="panel"
    aria-label="Next step"
    aria-live="polite"
    tabindex="-1"
    class.settled={inquiry.settled is not none}
  >
    match stage_of(inquiry) {
      :listening => {
        <h2 class="eyebrow">"Listening"</h2>
        <p class="say">"Type {parts_needed(inquiry.typed)}, just as they sounded."</p>
      }
      :cross_street_again => {
        <h2 class="eyebrow">"Ask for the cross street again"</h2>
        for door in inquiry.named_apart_in_play() key door.full_label() {
          <p class="say">"{door.full_label()}: “Is that near {corners_on_offer(door)}?”"</p>
          offer(door)
        }
        <NamesakesLeft inquiry={inquiry}/>
        if inquiry.candidates.is_empty() { <Swap inquiry={inquiry} on.swap={on.swap()}/> }
      }
      :no_such_place => {
        <h2 class="eyebrow">"No such place"</h2>
        <p class="say">"No reading {what_fails(inquiry.typed)}. Ask the caller to say it again."</p>
        <Swap inquiry={inquiry} on.swap={on.swap()}/>
      }
      :settled(place) => <ReadBack place={place}/>
      :no_place_left => {
        <h2 class="eyebrow">"No place is left"</h2>
        <p class="say">
          "The caller’s answers rule out every place. Check what you typed against them."
        </p>
        <NamesakesLeft inquiry={inquiry}/>
      }
      :undecided => {
        <h2 class="eyebrow">"Still undecided"</h2>
        <p class="say">
          "No question is left that tells these places apart, and the finder won’t guess."
        </p>
      }
      :asking => {
        // A question that the trainee picked only stands until the words or the answers change.
        <Question inquiry={inquiry} key={(inquiry.typed, inquiry.answers.size, inquiry.topics())}>
          view ask(topic) { ask(topic) }
        </Question>
      }
    }
  </section>
}

fn parts_needed(typed: Typed) -> Str {
  if typed.number is none { return "a street and a cross street" }
  if typed.cross is none { return "a number and a street" }
  "a number, a street and a cross street"
}

fn what_fails(typed: Typed) -> Str {
  if typed.number is none { return "has a corner where those two streets meet" }
  if typed.cross is none { return "puts that number on that street" }
  "puts that number on a block where those two streets meet"
}

view Question(inquiry: Inquiry, ask: view(Topic)) {
  var preferred: Topic? = none
  topics = inquiry.topics()
  topic = @preferred else topics.first() else return

  <header>
    <h2 class="eyebrow"><Icon name={icons.message_circle_question_mark}/>"Ask the caller"</h2>
    if topics.size > 1 {
      <div class="segmented" role="group" aria-label="What to ask about">
        for other in topics {
          <button
            class="small"
            aria-label="Ask about the {other.name}"
            aria-pressed={other == topic}
            on.click={@preferred = other}
          >
            {other.label}
          </button>
        }
      </div>
    }
  </header>
  <p class="say">"“{questions.prompt(topic, inquiry.in_play())}”"</p>
  if inquiry.still_open() is [only] {
    <p class="muted">"One place fits, but {lingering_doubt(only.place.spot, inquiry)}."</p>
  }
  ask(topic)
}

// Why the last open place isn't settled yet.
fn lingering_doubt(spot: Spot, inquiry: Inquiry) -> Text {
  if not inquiry.namesakes_in_play(spot).is_empty() {
    return "{spot.phrase()} is in another town too"
  }

  "{questions.either(inquiry.in_play_without_card().map(other => other.full_phrase()))} isn’t ruled out"
}

view ReadBack(place: Place) {
  <h2 class="eyebrow"><Icon name={icons.circle_check}/>"One place is left. Read it back"</h2>
  <p class="say">"“That’s {spoken(place)}. Is that right?”"</p>
}

fn spoken(place: Place) -> Text {
  town = place.spot.town().label
  :door(address) = place.spot else return "{place.spot.phrase()}, in {town}"
  door = "{numbers.digit_by_digit(address.number)} {address.street.label()}, in {town}"
  if place.near is some(near) {
    "{door}, near {near.cross.street.label()}"
  } else {
    "{door}, {district.block_ends(address)}. No cross street was given"
  }
}

fn corners_on_offer(door: Address) -> Text {
  questions.either(district.cross_streets(door).map(street => street.label()))
}

view NamesakesLeft(inquiry: Inquiry) {
  parts = if inquiry.typed.cross is none { "street" } else { "street and cross street" }

  for spot in inquiry.namesakes_without_card() key spot.full_label() {
    <p class="muted">"{spot.full_label()} fits the answers. Ask for the {parts} again."</p>
  }
}

view Swap(inquiry: Inquiry, on.swap) {
  other_way = inquire(inquiry.typed.swapped(), []).candidates.size

  if other_way > 0 {
    <p class="muted">
      "With the streets the other way round, it could be {other_way.with_noun("place", "places")}."
    </p>
    <div>
      <button on.click={on.swap()}><Icon name={icons.arrow_left_right}/>"Swap the streets"</button>
    </div>
  }
}
