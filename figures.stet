// Writes amounts of plants in decimal. Nothing here rounds, since a near miss that was rounded up
// would look as if it reached the minimum.

import ./planner { Plants }

pub type Places = Int where 0 <= it <= 6

// Whether the text is exactly this many millionths, written with any number of places.
pub spec fn shows(text: [u8], millionths: Int) -> Bool {
  any places in 0..=6 {
    millionths % pow10(6 - places) == 0
      and text == fixed_point_text(millionths / pow10(6 - places), places)
  }
}

// This many millionths, with commas between the thousands and no zeros at the end of a fraction.
pub spec fn in_full(millionths: Int) -> [u8] {
  decimal_with_commas(millionths / 1_000_000) + trimmed_fraction(millionths % 1_000_000, 6)
}

spec fn trimmed_fraction(digits: Int, places: Int) -> [u8] {
  if places <= 0 { return [] }
  if digits % 10 == 0 { return trimmed_fraction(digits / 10, places - 1) }
  ['.'] + zero_padded(digits, places)
}

// Whether so many decimal places are enough for the amount.
pub fn fits(amount: Plants, places: Places) -> Bool { amount.units % last_place(places) == 0 }

pub fn with_places(amount: Plants, places: Places) -> Text {
  proved require amount >= 0 and fits(amount, places)

  claim shows(result, amount.units)

  "{amount.units / 1_000_000}{fraction(amount, places)}"
}

// Writes an amount for a sentence, as in 1,200.5.
pub fn shortest(amount: Plants) -> Text {
  proved require amount >= 0

  claim result == in_full(amount.units)

  "{(amount.units / 1_000_000).with_commas()}{fraction(amount, fewest_places(amount))}"
}

fn fewest_places(amount: Plants) -> Places {
  for places in 0..6 {
    if fits(amount, places) { return places }
  }

  6
}

// Returns the point and the digits after it, or nothing if there are no places.
fn fraction(amount: Plants, places: Places) -> Text {
  if places == 0 { return "" }
  ".{(amount.units % 1_000_000 / last_place(places)).zero_pad(places)}"
}

// The millionths that a 1 in the last of so many places stands for.
table last_place(places: Places) -> Int {
  0 => 1_000_000
  1 => 100_000
  2 => 10_000
  3 => 1000
  4 => 100
  5 => 10
  6 => 1
}
