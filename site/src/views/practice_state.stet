// The practice call that's on the line, and what the trainee has done with it.
import storage
import widgets/dialog
import ../rules/answers { Answer, Topic }
import ../rules/folding { Lookup }
import ../rules/inquiry { Inquiry, inquire }
import ../rules/practice_calls
import ../rules/questions
import ../rules/scoring { Outcome, Record }
import ../rules/spots { Spot }
import ../rules/typing { Typed }
import ./earpiece

pub data Exchange { question: Text, answer: Answer }
pub data Dispatch { spot: Spot, outcome: Outcome, is_counted: Bool }

live saved = storage.slot("record", Record {})
pub live record = @saved.value

// A reload brings back the call that was unfinished, so a hard one can't be dodged.
pub var call = practice_calls.numbered(@record.next_call())
pub var exchanges: List<Exchange> = []
pub var dispatch: Dispatch? = none
var lookup = Lookup(Typed {})
pub live extent = @lookup.extent

// This stays the same when the list is opened or folded, so the inquiry isn't worked out again.
live typed = @lookup.typed
pub live inquiry = inquire(@typed, @exchanges.map(exchange => exchange.answer))

// The caller is still the same, so correcting a field keeps the answers.
pub fn retype(words: Typed) {
  if @dispatch is not none { return }
  @lookup = Lookup(words)
}

pub fn toggle_list() { @lookup.toggle() }

pub fn ask(topic: Topic) {
  if not @inquiry.topics().has(topic) { return }
  question = questions.prompt(topic, @inquiry.in_play())
  @exchanges.push(Exchange { question, answer: @call.answer(topic, @inquiry) })
}

pub action send(spot: Spot) {
  skip if running

  // The send is judged by the inquiry as it stood before any wait for the dialog.
  inquiry_at_click = @inquiry
  other_towns =
    inquiry_at_click.namesakes_in_play(spot).map(namesake => Text(namesake.town().label))
  if not other_towns.is_empty() {
    is_sure = await dialog.confirm(
      "{spot.label()} is in {other_towns.join(" and ")} too",
      detail: "Nothing that the caller has said rules that out.",
      accept: "Send to {spot.town().label} anyway",
      decline: "Keep asking",
    )
    if not is_sure { return }
  }

  send_crew(spot, inquiry_at_click)
}

fn send_crew(spot: Spot, inquiry_at_click: Inquiry) {
  if @dispatch is not none { return }
  outcome = scoring.judge(spot, @call, inquiry_at_click)
  number = @call.number
  is_counted = @saved.change(it => it.count(number, outcome))
  @dispatch = Dispatch { spot, outcome, is_counted }
}

// Another tab may have counted the call while this one showed some other screen.
pub fn catch_up() {
  is_untouched = @typed == Typed {} and @exchanges.is_empty()
  if is_untouched and @call.number != @record.next_call() {
    @call = practice_calls.numbered(@record.next_call())
  }
}

pub fn take_next_call() {
  earpiece.hush()
  @call = practice_calls.numbered(@record.next_call())
  @lookup = Lookup(Typed {})
  @exchanges = []
  @dispatch = none
  Window.focus("heard-number")
}
