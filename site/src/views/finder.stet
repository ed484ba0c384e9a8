// The screen for looking up any address, where the trainee notes the caller's answers herself.
import icons { Icon }
import ../rules/addresses { Address }
import ../rules/answers { Answer, Topic }
import ../rules/district
import ../rules/folding { Lookup }
import ../rules/inquiry { inquire }
import ../rules/questions
import ../rules/typing { Typed }
import ./district_map { DistrictMap }
import ./fields { Fields }
import ./next_step { NextStep }
import ./place_list { PlaceList }

const examples: List<Typed> = [
  Typed { number: "forty", street: "Birch Street", cross: "Mill" },
  Typed { number: "thirty", street: "Bark Road", cross: "Merry" },
  Typed { number: "22", street: "the Parade", cross: "the Clock" },
  Typed { number: "nineteen", street: "Beach", cross: "Bell" },
  Typed { number: "forty", street: "Birch Street", cross: none },
  Typed { number: none, street: "Bridge Road", cross: "Fell" },
]

var lookup = Lookup(examples[0])
var answers: List<Answer> = []

// This stays the same when the list is opened or folded, so the inquiry isn't worked out again.
live typed = @lookup.typed
live inquiry = inquire(@typed, @answers)

// New words may be a new caller, and the last one's answers mustn't choose that one's town.
fn retype(words: Typed) {
  @lookup = Lookup(words)
  @answers = []
}

// This is the same caller, so the answers stand.
fn correct_cross_street(label: Str) { @lookup = Lookup(Typed { ..@typed, cross: label }) }

fn clear() {
  retype(Typed {})
  Window.focus("heard-number")
}

fn try_example(example: Typed) {
  retype(example)
  Window.scroll_into_view("heard-number")
}

// A topic can be asked about again after a refusal, which then stands beside the new answer.
fn note(answer: Answer) { @answers.push(answer) }

fn forget(answer: Answer) { @answers.retain(other => other != answer) }

pub view Finder() {
  <div class="desk">
    <div class="leads">
      <section class="panel intake" aria-label="What you heard">
        <header>
          <h2>"What did the caller seem to say?"</h2>
          <button class="ghost small" on.click={clear()}><Icon name={icons.eraser}/>"Clear"</button>
        </header>
        <Fields inquiry={@inquiry} on.type={retype(value)}/>
      </section>
      <NextStep inquiry={@inquiry} on.swap={retype(@typed.swapped())}>
        view ask(topic) { <Replies topic={topic}/> }
        view offer(door) { <CrossStreets door={door}/> }
      </NextStep>
      <Noted/>
      <PlaceList inquiry={@inquiry} extent={@lookup.extent} on.toggle={@lookup.toggle()}/>
    </div>
    <div class="beside">
      <DistrictMap inquiry={@inquiry} extent={@lookup.extent}/>
      <Examples/>
    </div>
  </div>
}

view Examples() {
  <div class="examples">
    <p>"Try"</p>
    for at, example in examples key at {
      <button class="link" on.click={try_example(example)}>{example.label()}</button>
    }
  </div>
}

view Replies(topic: Topic) {
  <div class="replies" role="group" aria-label="The caller’s answer">
    for fact in questions.choices(topic, @inquiry.in_play()) key fact.label() {
      <button on.click={note(Answer { topic, reply: :said(fact) })}>{fact.label()}</button>
    }
    <button class="ghost" on.click={note(questions.none_of_these(topic, @inquiry.in_play()))}>
      "None of these"
    </button>
    <button class="ghost" on.click={note(Answer { topic, reply: :cant_say })}>"Can’t say"</button>
  </div>
}

view CrossStreets(door: Address) {
  <div class="replies" role="group" aria-label="Cross streets of {door.full_label()}">
    for street in district.cross_streets(door) key street.label() {
      <button on.click={correct_cross_street(street.label())}>{street.label()}</button>
    }
  </div>
}

view Noted() {
  if @answers.is_empty() { return }

  <ul class="noted" aria-label="Answers so far">
    for answer in @answers key (answer.topic, label_of(answer)) {
      is_shared = @answers.count(other => other.topic == answer.topic) > 1
      which = if is_shared { ": {label_of(answer)}" } else { "" }
      <li>
        <span>"{answer.topic.label}: " <b>{label_of(answer)}</b></span>
        <button
          class="ghost icon small"
          aria-label="Take back the {answer.topic.name}{which}"
          on.click={forget(answer)}
        >
          <Icon name={icons.x}/>
        </button>
      </li>
    }
  </ul>
}

fn label_of(answer: Answer) -> Text {
  match answer.reply {
    :said(fact) => fact.label()
    :none_of(refused) => "not {questions.any_of(refused)}"
    :cant_say => "can’t say"
  }
}
