// The three fields, each with the readings that it expands to.
import ../rules/expansion { Alike, Part }
import ../rules/inquiry { Inquiry }
import ../rules/typing { Typed }

pub view Fields(inquiry: Inquiry, on.type: Typed) {
  typed = inquiry.typed

  <div class="fields">
    <Field
      inquiry={inquiry}
      part={:number}
      text={typed.number}
      on.type={on.type(Typed { ..typed, number: value })}
    />
    <Field
      inquiry={inquiry}
      part={:street}
      text={typed.street}
      on.type={on.type(Typed { ..typed, street: value })}
    />
    <Field
      inquiry={inquiry}
      part={:cross}
      text={typed.cross}
      on.type={on.type(Typed { ..typed, cross: value })}
    />
    // These come last, so that Tab still goes from one field straight to the next.
    <Switch
      what="house number"
      is_on={typed.number is none}
      on.switch={on.type(typed.with_number_unknown(value))}
    />
    <Switch
      what="cross street"
      is_on={typed.cross is none}
      on.switch={on.type(typed.with_cross_unknown(value))}
    />
  </div>
}

// `text` is none if the caller doesn't know this part.
view Field(inquiry: Inquiry, part: Part, text: Text?, on.type: Text) {
  live alikes = expansion.alikes(inquiry, part)
  live is_stuck = @alikes.is_empty() and text?.is_blank() == false

  <div class="field" style.--position="{Int(part) + 1}">
    <label>
      <span class="eyebrow">{part.label}</span>
      <input
        id="heard-{part.name}"
        value={text else ""}
        disabled={text is none}
        on.input={on.type(value)}
        on.keydown.enter={move_on_from(part)}
        maxlength="60"
        autocomplete="off"
        spellcheck="false"
        aria-describedby="alikes-{part.name}"
      />
    </label>
    <div id="alikes-{part.name}" class="alikes">
      if @alikes.is_empty() {
        <p class.stuck={@is_stuck}>
          if @is_stuck { {part.complaint} } else if text is not none { {part.hint} }
        </p>
      } else {
        <ul aria-label="{part.label} could be">
          for alike in @alikes { <Chip alike={alike}/> }
        </ul>
      }
    </div>
  </div>
}

view Switch(what: Str, is_on: Bool, on.switch: Bool) {
  <label class="unknown">
    <input
      type="checkbox"
      role="switch"
      aria-label="Doesn’t know the {what}"
      checked={is_on}
      on.change={on.switch(checked)}
    />
    "Doesn’t know"
  </label>
}

fn move_on_from(part: Part) {
  if Part.all.get(Int(part) + 1) is some(next) { Window.focus("heard-{next.name}") }
}

view Chip(alike: Alike) {
  <li class.meets={alike.fate == :meets} class.dead-end={alike.fate == :dead_end}>
    {alike.label}
    if alike.fate == :dead_end { <span class="sr-only">" (meets nothing)"</span> }
  </li>
}
