// What's in the three fields, and their "Doesn't know" switches.
import ./addresses { HouseNumber }
import ./numbers

// The three parts of a call, exactly as they were typed. A part that the caller doesn't know is
// none, where one that's merely blank is still to come.
pub data Typed { number: Text? = "", street: Text = "", cross: Text? = "" }
  where number is not none or cross is not none

pub fn Typed.house_number(self) -> HouseNumber? { numbers.parse(try @number) }

pub fn Typed.is_complete(self) -> Bool {
  (@number is none or @house_number() is not none)
    and not @street.is_blank()
    and @cross?.is_blank() != true
}

// These two flip a "Doesn't know" switch. Turning one on turns the other off.
pub fn Typed.with_number_unknown(self, is_unknown: Bool) -> Typed {
  Typed { ..self, number: if is_unknown { none } else { "" }, cross: @cross else "" }
}

pub fn Typed.with_cross_unknown(self, is_unknown: Bool) -> Typed {
  Typed { ..self, number: @number else "", cross: if is_unknown { none } else { "" } }
}

// There's nothing to swap with a cross street that isn't known.
pub fn Typed.swapped(self) -> Typed {
  cross = @cross else return self
  Typed { ..self, street: cross, cross: @street }
}

pub fn Typed.label(self) -> Text {
  street = if @cross is some(cross) {
    "{@street} near {cross}"
  } else {
    "{@street}, no cross street"
  }

  if @number is some(number) { "{number} {street}" } else { "{street}, no number" }
}
