// The map, with the streets that were read, and a pin on each place.
import extra/zoomable { Zoomable }
import extra/zoomable/zoom { Zoom }
import ../rules/answers
import ../rules/geometry { Point, outline }
import ../rules/inquiry { Candidate, Inquiry, Typed }
import ../rules/readings { StreetReading }
import ../rules/spots { Spot }
import ./base_map
import ./spotlight

// Its children are drawn over the streets, and under the pins.
pub view DistrictMap(search: Inquiry, children: view()) {
  var framing = Zoom.new()

  <figure class="map">
    <Zoomable label="Map of Wendmouth" zoom={edit @framing} most={4.0}>
      <svg
        viewBox="0 0 1000 800"
        role="img"
        aria-label="Four towns, with a pin on each possible place"
      >
        <base_map.Scenery/>
        <Traced streets={search.crosses} kind="cross-reading"/>
        <Traced streets={search.streets} kind="street-reading"/>
        for candidate in search.still_open() {
          :door(address) = candidate.place.spot else continue
          <polyline class="block" points={outline([address.block.start, address.block.end])}/>
        }
        <base_map.Labels shows_numbers={@framing.scale > 1.4}/>
        children()
        for door in search.unlisted_namesakes() key door.full_label() {
          <g class="pin twin"><Pin door={door} letter="="/></g>
        }
        for address in search.named_apart() key address.full_label() {
          door = Spot.door(address)
          <g
            class="pin as-typed"
            class.ruled-out={not answers.is_possible(door, search.heard)}
            class.lit={spotlight.spot == door}
            on.pointerenter={spotlight.shine_on(door)}
            on.pointerleave={spotlight.turn_off()}
          >
            <Pin door={door} letter="?" neighbors={neighbors_of(door, search.candidates)}/>
          </g>
        }
        for at, candidate in reverse search.candidates {
          <CandidatePin candidate={candidate} earlier={search.candidates[..at]}/>
        }
      </svg>
    </Zoomable>
    if not (search.streets.is_empty() and search.crosses.is_empty()) {
      <Legend typed={search.typed}/>
    }
  </figure>
}

view Legend(typed: Typed) {
  <figcaption>
    <span><i class="street-reading"></i>"Possible street"</span>
    if typed.cross is not none {
      <span><i class="cross-reading"></i>"Possible cross street"</span>
    }
    if typed.number is none {
      <span><i class="twin"></i>"Same corner elsewhere"</span>
    } else {
      <span><i class="block"></i>"The door’s block"</span>
      <span><i class="twin"></i>"Same address elsewhere"</span>
    }
    if typed.number is not none and typed.cross is not none {
      <span><i class="as-typed"></i>"As typed, but not near"</span>
    }
  </figcaption>
}

view Traced(streets: [StreetReading], kind: Literal) {
  for at, reading in streets key at {
    <polyline class={kind} points={outline(reading.street.corners())}/>
  }
}

view CandidatePin(candidate: Candidate, earlier: [Candidate]) {
  door = candidate.place.spot

  <g
    class="pin"
    class.ruled-out={candidate.ruled_out_by is not none}
    class.lit={spotlight.spot == door}
    on.pointerenter={spotlight.shine_on(door)}
    on.pointerleave={spotlight.turn_off()}
  >
    <Pin door={door} letter={candidate.letter} neighbors={neighbors_of(door, earlier)}/>
  </g>
}

fn neighbors_of(door: Spot, others: [Candidate]) -> Int {
  others.count(other => other.place.spot.point().distance_to(door.point()) < 30.0)
}

// A pin leans away from its street, so as not to hide the street's name. It turns by one of these
// angles too, according to how many close `neighbors` came before it.
const fanned = [0, 180, 60, 240, 300, 120]

view Pin(door: Spot, letter: Str, neighbors: Int = 0) {
  at = door.point()

  is_north_south =
    door is :door(address) and address.block.start.writing_angle(address.block.end).abs() > 45.0
  lean = (if is_north_south { 70 } else { 0 }) + fanned[neighbors % fanned.size]

  <g class="spot" transform="translate({at.x} {at.y})">
    <title>{door.full_label()}</title>
    <g class="head">
      <path
        transform="rotate({lean})"
        d="M0 0 C-4 -11 -14 -16 -14 -28 A14 14 0 1 1 14 -28 C14 -16 4 -11 0 0 Z"
      />
      <text transform="rotate({lean}) translate(0 -28) rotate({-lean})">{letter}</text>
    </g>
  </g>
}
