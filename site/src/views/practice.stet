// The screen for taking a practice call.
import icons { Icon }
import ../rules/inquiry { inquire }
import ../rules/typing { Typed }
import ./debrief { Debrief, Journey }
import ./district_map { DistrictMap }
import ./earpiece
import ./fields { Fields }
import ./next_step { NextStep }
import ./place_list { PlaceList }
import ./practice_state

pub view Practice() {
  task catch_up { practice_state.catch_up() }

  inquiry = practice_state.inquiry

  <div class="desk">
    <div class="leads">
      <section class="panel intake" aria-label="What you heard">
        <Line/>
        <fieldset disabled={practice_state.dispatch is not none}>
          <Fields inquiry={inquiry} on.type={practice_state.retype(value)}/>
        </fieldset>
      </section>
      if practice_state.dispatch is some(dispatch) {
        <Debrief
          call={practice_state.call}
          dispatch={dispatch}
          on.next={practice_state.take_next_call()}
        />
        <Transcript/>
      } else {
        <NextStep inquiry={inquiry} on.swap={practice_state.retype(inquiry.typed.swapped())}>
          view ask(topic) {
            <div>
              <button class="primary" on.click={practice_state.ask(topic)}>"Ask this"</button>
            </div>
          }
        </NextStep>
        <Transcript/>
        <PlaceList
          inquiry={inquiry}
          extent={practice_state.extent}
          on.toggle={practice_state.toggle_list()}
        >
          view controls(spot) {
            <button
              class="small"
              class.primary={inquiry.settled is not none}
              aria-label="Send to {spot.full_phrase()}"
              on.click={practice_state.send(spot)}
            >
              <Icon name={icons.ambulance}/>"Send"
            </button>
          }
        </PlaceList>
      }
    </div>
    <div class="beside">
      if practice_state.dispatch is some(dispatch) {
        // The inquiry is cleared away, to leave the map to the ambulance.
        <DistrictMap inquiry={inquire(Typed {}, [])} extent={:short}>
          <Journey sent={dispatch.spot} caller={practice_state.call.spot}/>
        </DistrictMap>
      } else {
        <DistrictMap inquiry={inquiry} extent={practice_state.extent}/>
      }
    </div>
  </div>
}

view Line() {
  var is_mute = false

  task warm_up { earpiece.load_voices() }

  call = practice_state.call
  record = practice_state.record

  <div class="line">
    <h2 class="eyebrow"><Icon name={icons.phone_incoming}/>"Call {call.number} · a bad line"</h2>
    <button class="small listen" on.click={@is_mute = not earpiece.play(call.opening())}>
      <Icon name={icons.volume_2}/>"Listen"
    </button>
    <dl>
      <div><dt>"Confirmed"</dt><dd>"{record.confirmed} of {record.calls}"</dd></div>
      <div><dt>"In a row"</dt><dd>{record.streak}</dd></div>
    </dl>
    <p class="caller">
      "“{call.trouble} "<Crackle/>
      if call.line.number is some(number) {
        " we’re at "<b>{number}</b>" "<Crackle/>" "
      } else {
        " we’re on "
      }
      <b>{call.line.street}</b>
      if call.line.cross is some(cross) { " "<Crackle/>" near "<b>{cross}</b> }
      if call.apology() is some(apology) { " "<Crackle/>" "<b>{apology}</b> }
      "”"
    </p>
    if @is_mute {
      <small role="status">"This browser has no voice to read the call with."</small>
    }
  </div>
}

view Crackle() {
  <svg class="crackle" viewBox="0 0 36 16" role="img" aria-label="static">
    <path d="M2 7v2M6 3v10M10 6v4M14 1v14M18 5v6M22 2v12M26 7v2M30 4v8M34 7v2"/>
  </svg>
}

view Transcript() {
  if practice_state.exchanges.is_empty() { return }

  <ol class="transcript" aria-label="The call so far" aria-live="polite">
    for at, exchange in practice_state.exchanges key at {
      <li>
        <p class="asked">{exchange.question}</p>
        <p class="answered">
          if exchange.answer.reply is :said(fact) {
            "“{fact.spoken()}.”"
          } else if exchange.answer.topic == :number {
            "“I can’t see a number, we’re on a corner.”"
          } else {
            "“I don’t know, I’m only visiting.”"
          }
        </p>
      </li>
    }
  </ol>
}
