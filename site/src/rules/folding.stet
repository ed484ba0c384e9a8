// Which cards of a long list are in view. It only reads an Inquiry, so it can't change a question,
// a reply or a verdict.
import ./candidates { Candidate }
import ./inquiry { Inquiry }
import ./spots { Spot }
import ./typing { Typed }

const fewest_in_view = 5

// How much of the list the trainee has asked to see.
pub type Extent = short | whole

pub fn Extent.toggled(self) -> Extent {
  if self == :short { :whole } else { :short }
}

// What's in a screen's fields, and how much of its list is asked for. The fields can only be
// changed by starting a new one, so no screen can forget to start the list short again.
pub type Lookup { pub readonly typed: Typed, pub readonly extent: Extent }

pub fn Lookup.new(typed: Typed) -> Lookup { Lookup { typed, extent: :short } }

pub fn Lookup.toggle(edit self) { @extent = @extent.toggled() }

// The button under the last card.
pub type Toggle = show_more(count: Int) | show_fewer

pub data Folding { in_view: List<Candidate>, folded: List<Candidate>, toggle: Toggle? }

pub fn Folding.hides(self, spot: Spot) -> Bool { @folded.any(card => card.place.spot == spot) }

pub fn fold(inquiry: Inquiry, extent: Extent) -> Folding {
  spec open = inquiry.still_open()
  spec size = short_size(open)

  // The open cards keep their order, and a short list has the first of them.
  claim result.in_view + result.folded == open
  claim result.in_view.size == if extent == :short { size } else { open.size }

  // There's a button just when there's something to fold, and it gives the number folded.
  claim match result.toggle {
    none => open.size == size
    some(:show_more(count)) => open.size > size and extent == :short and count == result.folded.size
    some(:show_fewer) => open.size > size and extent == :whole
  }

  cards = inquiry.still_open()
  kept = short_size(cards)
  if kept == cards.size { return Folding { in_view: cards, folded: [], toggle: none } }

  match extent {
    :short => Folding {
      in_view: cards[..kept],
      folded: cards[kept..],
      toggle: Toggle.show_more(cards.size - kept),
    }
    :whole => Folding { in_view: cards, folded: [], toggle: Toggle.show_fewer }
  }
}

// A short list has five cards, and runs on just until it parts no card from its namesake's.
fn short_size(cards: [Candidate]) -> Int {
  claim min(cards.size, 5) <= result <= cards.size
  claim not parts_namesakes(cards, result)
  claim every size in 5..result { parts_namesakes(cards, size) }

  var size = min(cards.size, fewest_in_view)
  while parts_namesakes(cards, size) { size += 1 }

  size
}

// Whether any of the first `size` cards has its address or corner on a later one.
fn parts_namesakes(cards: [Candidate], size: Int) -> Bool {
  cards[..size].any(shown => {
    cards[size..].any(folded => shown.namesakes.any(other => other.is_same(folded.place.spot)))
  })
}
