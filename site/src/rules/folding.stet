// Which cards of a long list are in view. It only reads an Inquiry, so it can't change a question,
// a reply or a verdict.
import ./inquiry { Candidate, Inquiry }
import ./spots { Spot }

const short_size = 5

// How much of the list the trainee has asked to see.
pub type Extent = short | whole

pub fn Extent.toggled(self) -> Extent {
  if self == :short { :whole } else { :short }
}

// The button under the last card.
pub type Toggle = show_more(count: Int) | show_fewer

pub data Folding { in_view: List<Candidate>, folded: List<Candidate>, toggle: Toggle? }

pub fn Folding.hides(self, spot: Spot) -> Bool { @folded.any(card => card.place.spot == spot) }

pub fn fold(search: Inquiry, extent: Extent) -> Folding {
  spec open = search.still_open()

  // The open cards keep their order, and a short list has the first five.
  claim result.in_view + result.folded == open
  claim result.in_view.size == if extent == :short { min(open.size, 5) } else { open.size }

  // There's a button just when there's something to fold, and it gives the number folded.
  claim match result.toggle {
    none => open.size <= 5
    some(:show_more(count)) => open.size > 5 and extent == :short and count == result.folded.size
    some(:show_fewer) => open.size > 5 and extent == :whole
  }

  cards = search.still_open()
  if cards.size <= short_size { return Folding { in_view: cards, folded: [], toggle: none } }

  match extent {
    :short => Folding {
      in_view: cards[..short_size],
      folded: cards[short_size..],
      toggle: Toggle.show_more(cards.size - short_size),
    }
    :whole => Folding { in_view: cards, folded: [], toggle: Toggle.show_fewer }
  }
}
