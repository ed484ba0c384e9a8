// The three fields, each with the readings that it expands to.
import ../rules/inquiry { Inquiry, Typed }
import ../rules/expansion { Alike, Part }

pub view Fields(search: Inquiry, on.type: Typed) {
  typed = search.typed

  <div class="fields">
    <Field
      search={search}
      part={:number}
      text={typed.number}
      on.type={on.type(Typed { ..typed, number: value })}
    />
    <Field
      search={search}
      part={:street}
      text={typed.street}
      on.type={on.type(Typed { ..typed, street: value })}
    />
    <Field
      search={search}
      part={:cross}
      text={typed.cross}
      on.type={on.type(Typed { ..typed, cross: value })}
    />
  </div>
}

view Field(search: Inquiry, part: Part, text: Str, on.type: Text) {
  live alikes = expansion.alikes(search, part)
  live is_stuck = @alikes.is_empty() and not text.is_blank()

  <div class="field">
    <label>
      <span class="eyebrow">{part.label}</span>
      <input
        id="heard-{part.name}"
        value={text}
        on.input={on.type(value)}
        on.keydown.enter={move_on_from(part)}
        maxlength="60"
        autocomplete="off"
        spellcheck="false"
        aria-describedby="alikes-{part.name}"
      />
    </label>
    <div id="alikes-{part.name}" class="alikes">
      if @alikes.is_empty() {
        <p class.stuck={@is_stuck}>
          if @is_stuck { {part.complaint} } else { {part.hint} }
        </p>
      } else {
        <ul aria-label="{part.label} could be">
          for alike in @alikes { <Chip alike={alike}/> }
        </ul>
      }
    </div>
  </div>
}

fn move_on_from(part: Part) {
  if Part.all.get(Int(part) + 1) is some(next) { Window.focus("heard-{next.name}") }
}

view Chip(alike: Alike) {
  <li class.meets={alike.fate == :meets} class.dead-end={alike.fate == :dead_end}>
    {alike.label}
    if alike.fate == :dead_end { <span class="sr-only">" (meets nothing)"</span> }
  </li>
}
