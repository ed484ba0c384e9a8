// The possible places, each with its departures from what was typed.
import icons { Icon }
import ../rules/addresses { Address }
import ../rules/answers { Answer, is_possible }
import ../rules/candidates { Candidate }
import ../rules/district
import ../rules/expansion
import ../rules/folding { Extent, Toggle }
import ../rules/inquiry { Inquiry }
import ../rules/places { Place }
import ../rules/questions
import ../rules/readings { StreetReading }
import ../rules/spots { Spot }
import ../rules/wording { Word }
import ./spotlight

// `controls` draws any buttons that each card should have.
pub view PlaceList(inquiry: Inquiry, extent: Extent, controls: view(Spot), on.toggle) {
  live cards = folding.fold(inquiry, extent)

  <NamedApart inquiry={inquiry}/>
  if inquiry.candidates.is_empty() { return }

  <section aria-label="Possible places">
    <header>
      <h2>{inquiry.still_open().size.with_noun("possible place", "possible places")}</h2>
      <p>
        "from {expansion.combinations(inquiry).with_noun("reading", "readings")} · "
        <mark>"yellow"</mark>" differs from what you typed"
      </p>
    </header>
    <ol>
      for candidate in @cards.in_view {
        <PlaceCard inquiry={inquiry} candidate={candidate}>
          controls(candidate.place.spot)
        </PlaceCard>
      }
    </ol>
    if @cards.toggle is some(toggle) { <FoldButton toggle={toggle} on.toggle={on.toggle()}/> }
    <RuledOut inquiry={inquiry}/>
  </section>
}

// It's one button whichever way it reads, so it keeps the focus.
view FoldButton(toggle: Toggle, on.toggle) {
  fn press() {
    // Folding pulls the button up the page, which can leave it above the window.
    if toggle == :show_fewer { Window.scroll_into_view("fold") }
    on.toggle()
  }

  <button id="fold" class="fold" aria-expanded={toggle == :show_fewer} on.click={press()}>
    match toggle {
      :show_more(count) => <Icon name={icons.chevron_down}/>"Show {count} more"
      :show_fewer => <Icon name={icons.chevron_up}/>"Show fewer"
    }
  </button>
}

// A door as typed that the cross street doesn't fit has no letter and no controls.
view NamedApart(inquiry: Inquiry) {
  doors = inquiry.named_apart()

  if doors.is_empty() { return }

  <ul class="apart" aria-label="As typed, but not near the cross street">
    for door in doors key door.full_label() { <DoorAsTyped inquiry={inquiry} door={door}/> }
  </ul>
}

view DoorAsTyped(inquiry: Inquiry, door: Address) {
  spot = Spot.door(door)

  <li
    class.resolved={not is_possible(spot, inquiry.answers)}
    class.lit={spotlight.spot == spot}
    on.pointerenter={spotlight.shine_on(spot)}
    on.pointerleave={spotlight.turn_off()}
  >
    <span class="query" aria-hidden="true">"?"</span>
    <div>
      <strong>{door.full_label()}</strong>
      <p>"A real door, as typed, {district.block_ends(door)}. The cross street doesn’t fit it."</p>
      if inquiry.answers.first_where(answer => answer.rules_out(spot)) is some(answer) {
        <Grounds answer={answer}/>
      }
    </div>
  </li>
}

view Grounds(answer: Answer) {
  match answer.reply {
    :said(fact) => <small>"The caller said {fact.label()}."</small>
    :none_of(refused) => <small>"The caller said it isn’t {questions.any_of(refused)}."</small>
    :cant_say => {}
  }
}

// A place that an answer sets aside stays in view, with the answer that did it. So does its
// namesake, if that's still possible and has no card of its own.
view RuledOut(inquiry: Inquiry) {
  <ul class="ruled-out" aria-label="Ruled out">
    for candidate in inquiry.candidates {
      answer = candidate.ruled_out_by else continue
      <li>
        <span class="letter">{candidate.letter}</span>
        <s>{candidate.place.spot.full_label()}</s>
        <Grounds answer={answer}/>
        for other in candidate.namesakes
            if inquiry.in_play_without_card().has(other)
            key other.town() {
          <Namesake inquiry={inquiry} other={other}/>
        }
      </li>
    }
  </ul>
}

view PlaceCard(inquiry: Inquiry, candidate: Candidate, children: view()) {
  place = candidate.place

  <li
    class="place panel"
    class.lit={spotlight.spot == place.spot}
    on.pointerenter={spotlight.shine_on(place.spot)}
    on.pointerleave={spotlight.turn_off()}
  >
    <span class="letter">{candidate.letter}</span>
    <div class="details">
      <div class="heading">
        <p class="address">
          if candidate.number_word is some(word) { <Marked word={word}/> } else { "Corner of" }
          <Words words={place.street.words}/>
          " "
          if place.spot is :corner(_) and place.near is some(near) {
            "and" <Words words={near.cross.words}/>
          } else if place.near is some(near) {
            <span class="cross">"near" <Words words={near.cross.words}/></span>
          } else if place.spot is :door(address) {
            <span class="cross">{district.block_ends(address)}</span>
          }
        </p>
        <div class="aside">
          <strong class="town">{place.spot.town().label}</strong>children()
        </div>
      </div>
      <BlockStrip place={place}/>
      if reasons(place) is [_, ..] { <p class="reasons">{reasons(place).join(" ")}</p> }
      for other in candidate.namesakes key other.town() {
        <Namesake inquiry={inquiry} other={other}/>
      }
    </div>
  </li>
}

view Words(words: [Word]) {
  for at, word in words key at {
    " "
    <Marked word={word}/>
  }
}

// What was typed is struck out above what replaced it, as a proofreader would do.
view Marked(word: Word) {
  match word.mark {
    :as_typed => <span class="word">{word.shown}</span>
    :filled_in => <mark class="word filled-in">{word.shown}</mark>
    :changed => <span class="change">
      <del>{word.typed}</del><mark class="word">{word.shown}</mark>
    </span>
  }
}

// Why the place was offered, where the highlighting alone doesn't say.
fn reasons(place: Place) -> List<Text> {
  slip = place.number?.slip else :exact
  number: Text? = if slip == :exact { none } else { "{slip.reason}." }
  cross: Text? = if place.near is some(near) {
    local_name(near.cross)
  } else {
    "No cross street was given."
  }

  [number, local_name(place.street), cross].filter_map(reason => reason)
}

fn local_name(reading: StreetReading) -> Text? {
  match reading.basis {
    :name => none
    :nickname(nickname) => "Locals call {reading.street.label()} “{nickname}”."
    :landmark(landmark) => "Locals call that corner “{landmark.label}”."
  }
}

// The door's block from end to end, with the matched corner in bold.
view BlockStrip(place: Place) {
  :door(address) = place.spot else return
  block = address.block

  <div class="strip">
    <span class="corner" class.matched={place.near?.corner == block.start}>
      {district.corner_label(address.street, block.start)}
    </span>
    <span class="range">
      <span>{block.low}</span>
      <span class="track">
        <span class="sr-only">" to "</span>
        <i style.left="{(address.share_of_block() * 100.0).round()}%"></i>
      </span>
      <span>{block.high}</span>
    </span>
    <span class="corner" class.matched={place.near?.corner == block.end}>
      {district.corner_label(address.street, block.end)}
    </span>
  </div>
}

view Namesake(inquiry: Inquiry, other: Spot) {
  where_listed = if inquiry.letter_of(other) is some(letter) {
    "listed as {letter}"
  } else {
    "though the rest of the call doesn’t fit it"
  }

  is_open = is_possible(other, inquiry.answers)

  <p class="namesake" class.resolved={not is_open}>
    <Icon name={icons.signpost}/>
    "Same {if other is :door(_) { "address" } else { "corner" }} in {other.town().label}, {if is_open { where_listed } else { "ruled out by the caller" }}."
  </p>
}
