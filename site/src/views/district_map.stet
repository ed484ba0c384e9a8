// The map, with the streets that were read, and a pin on each place that isn't folded away.
import extra/zoomable { Zoomable }
import extra/zoomable/zoom { Zoom }
import ../rules/answers { is_possible }
import ../rules/folding { Extent }
import ../rules/geometry { map_height, map_width, outline }
import ../rules/inquiry { Inquiry }
import ../rules/pins { Pin }
import ../rules/readings { StreetReading }
import ../rules/spots { Spot }
import ../rules/typing { Typed }
import ./base_map
import ./spotlight

// Its children are drawn over the streets, and under the pins.
pub view DistrictMap(inquiry: Inquiry, extent: Extent, children: view()) {
  var framing = Zoom.new()
  live cards = folding.fold(inquiry, extent)

  // A folded card's pin keeps its room, so that no other pin moves when it comes into view.
  live marked = markers(inquiry)
  live tips = @marked.map(it => it.spot.point())
  live laid_out = pins.lay_out(@tips, base_map.signs)

  <figure class="map">
    <Zoomable label="Map of Wendmouth" zoom={edit @framing} most={4.0}>
      <svg
        viewBox="0 0 {map_width} {map_height}"
        role="img"
        aria-label="Four towns, with a pin on each place that’s in view in the list"
      >
        <base_map.Scenery/>
        <Traced streets={inquiry.crosses} kind="cross-reading"/>
        <Traced streets={inquiry.streets} kind="street-reading"/>
        for candidate in @cards.in_view {
          :door(address) = candidate.place.spot else continue
          <polyline class="block" points={outline([address.block.start, address.block.end])}/>
        }
        <base_map.Labels shows_numbers={@framing.scale > 1.4}>
          // The stems go under all the heads, so that none crosses a letter.
          for at, it in @marked if not @cards.hides(it.spot) key it.spot.full_label() {
            <Stem marker={it} pin={@laid_out[at]}/>
          }
        </base_map.Labels>
        children()
        for at, it in reverse @marked if not @cards.hides(it.spot) key it.spot.full_label() {
          <Head marker={it} pin={@laid_out[at]}/>
        }
      </svg>
    </Zoomable>
    if not (inquiry.streets.is_empty() and inquiry.crosses.is_empty()) {
      <Legend typed={inquiry.typed}/>
    }
  </figure>
}

view Legend(typed: Typed) {
  <figcaption>
    <span><i class="street-reading"></i>"Possible street"</span>
    if typed.cross is not none {
      <span><i class="cross-reading"></i>"Possible cross street"</span>
    }
    if typed.number is none {
      <span><i class="namesake-mark"></i>"Same corner elsewhere"</span>
    } else {
      <span><i class="block"></i>"The door’s block"</span>
      <span><i class="namesake-mark"></i>"Same address elsewhere"</span>
    }
    if typed.number is not none and typed.cross is not none {
      <span><i class="as-typed"></i>"As typed, but not near"</span>
    }
  </figcaption>
}

view Traced(streets: [StreetReading], kind: Literal) {
  for at, reading in streets key at {
    <polyline class={kind} points={outline(reading.street.corners())}/>
  }
}

table Role | class: Literal {
  card     | "listed"
  as_typed | "as-typed"
  namesake | "namesake-mark"
}

data Marker { spot: Spot, letter: Text, role: Role, is_ruled_out: Bool }

// The namesakes come last, since they're the only ones that an answer takes off the map.
fn markers(inquiry: Inquiry) -> List<Marker> {
  inquiry.candidates.map(card => marker(inquiry, card.place.spot, card.letter, :card))
    + inquiry.named_apart().map(door => marker(inquiry, :door(door), "?", :as_typed))
    + inquiry.namesakes_without_card().map(spot => marker(inquiry, spot, "=", :namesake))
}

fn marker(inquiry: Inquiry, spot: Spot, letter: Str, role: Role) -> Marker {
  Marker { spot, letter, role, is_ruled_out: not is_possible(spot, inquiry.answers) }
}

view Stem(marker: Marker, pin: Pin) {
  <g class="stem {marker.role.class}" class.ruled-out={marker.is_ruled_out}>
    <polyline points={outline([pin.tip, pin.head])}/>
    <circle class="tip" r="3" transform="translate({pin.tip.x} {pin.tip.y})"/>
  </g>
}

view Head(marker: Marker, pin: Pin) {
  <g
    class="pin {marker.role.class}"
    class.ruled-out={marker.is_ruled_out}
    class.lit={spotlight.spot == marker.spot}
    transform="translate({pin.head.x} {pin.head.y})"
    on.pointerenter={spotlight.shine_on(marker.spot)}
    on.pointerleave={spotlight.turn_off()}
  >
    <title>{marker.spot.full_label()}</title>
    <g class="head">
      <circle r={pins.head_radius}/>
      <text class.long={marker.letter.size > 1}>{marker.letter}</text>
    </g>
  </g>
}
