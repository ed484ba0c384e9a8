// The doubt that each way of getting a street wrong adds to a reading. An exact match has none. A
// house number's doubts are on the same scale, in numbers.stet.
import ./cleaning { bare }
import ./slips
import ./sounds

// A name that's spelled another way is a little more doubtful than one that's spelled as on its
// sign.
pub const same_sound = 1
pub const wrong_ending = 2
pub const slip = 3

// The doubt in taking what was typed for this name, or none if they aren't alike. A name that
// sounds like it is as doubtful as their sounds are far apart.
pub fn between(typed: Str, real: Str) -> Int? {
  (letters, name) = (bare(typed), bare(real))
  if letters.is_empty() { return none }
  if letters == name { return 0 }
  if sounds.confusion(letters, name) is some(apart) { return max(apart, same_sound) }
  if slips.is_forgiven(letters, name) { slip } else { none }
}
