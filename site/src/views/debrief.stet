// What came of sending the ambulance.
import icons { Icon }
import ../rules/geometry { outline }
import ../rules/practice_calls { Call }
import ../rules/routes
import ../rules/spots { Spot }
import ./practice_state { Dispatch }

pub view Debrief(call: Call, dispatch: Dispatch, on.next) {
  <section class="panel outcome-{dispatch.outcome.name}" aria-label="Debrief">
    <div role="status">
      <h2>{dispatch.outcome.title(dispatch.spot)}</h2>
      <p class="account">{account(dispatch, call.spot)}</p>
      if not dispatch.is_counted {
        <p class="not-counted">
          "This send wasn’t counted. Each call counts once, the first time that it’s sent."
        </p>
      }
    </div>
    <dl>
      <dt>"It sounded like"</dt>
      <dd>{call.line.label()}</dd>
      <dt>"The caller was at"</dt>
      <dd class="truth">{call.truth()}</dd>
    </dl>
    <div>
      <button class="primary" autofocus on.click={on.next()}>
        <Icon name={icons.phone_incoming}/>"Take the next call"
      </button>
    </div>
  </section>
}

fn account(dispatch: Dispatch, caller: Spot) -> Text {
  drive = routes.from_station(dispatch.spot).minutes().with_noun("minute", "minutes")
  match dispatch.outcome {
    :confirmed => "The crew arrived in {drive}. You ruled out every other place first."
    :lucky => "The crew arrived in {drive}, but the call still fitted another {caller.noun()}. Type it as it sounds, and ask until one is left."
    :wrong_place | :wrong_town => {
      detour = routes.between(dispatch.spot, caller).minutes().with_noun("minute", "minutes")
      "The crew took {drive} to reach {dispatch.spot.full_phrase()}, and needed another {detour} to find the caller."
    }
  }
}

// The ambulance's way, drawn on the map.
pub view Journey(sent: Spot, caller: Spot) {
  <polyline class="drive" pathLength="1" points={outline(routes.from_station(sent).points)}/>
  if not sent.is_same(caller) {
    <polyline
      class="drive detour"
      pathLength="1"
      points={outline(routes.between(sent, caller).points)}
    />
    <Flag spot={sent} kind="missed" text="Sent here" is_above={sent.point().y <= caller.point().y}/>
  }
  <Flag spot={caller} kind="found" text="Caller" is_above={sent.point().y > caller.point().y}/>
}

// The two flags point away from each other, since the spots may be neighbors.
view Flag(spot: Spot, kind: Literal, text: Str, is_above: Bool) {
  <g class={kind} transform="translate({spot.point().x} {spot.point().y})">
    <circle r="9"/>
    <g transform="translate(0 {if is_above { -27 } else { 27 }})">
      <rect x="-46" y="-13" width="92" height="26" rx="13"/>
      <text>{text}</text>
    </g>
  </g>
}
