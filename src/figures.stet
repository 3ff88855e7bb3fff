// Writes amounts of plants in decimal. Nothing here rounds, since a near miss that was rounded up
// would look as if it reached the minimum.

import ./planner { Plants }

pub type Places = Int where 0 <= it <= 6

// Whether the text is exactly this many millionths, written with any number of places.
pub spec fn shows(text: [u8], millionths: Int) -> Bool {
  any places in 0..=6 {
    millionths % pow10(6 - places) == 0
      and text == fixed_point_text(millionths / pow10(6 - places), places)
  }
}

// Whether so many decimal places are enough for the amount.
pub fn fits(amount: Plants, places: Places) -> Bool { amount.units % last_place(places) == 0 }

pub fn with_places(amount: Plants, places: Places) -> Text {
  proved require amount >= 0 and fits(amount, places)

  claim shows(result, amount.units)

  "{amount.units / 1_000_000}{fraction(amount, places)}"
}

// Returns the point and the digits after it, or nothing if there are no places.
fn fraction(amount: Plants, places: Places) -> Text {
  if places == 0 { return "" }
  ".{(amount.units % 1_000_000 / last_place(places)).zero_pad(places)}"
}

// The millionths that a 1 in the last of so many places stands for.
table last_place(places: Places) -> Int {
  0 => 1_000_000
  1 => 100_000
  2 => 10_000
  3 => 1000
  4 => 100
  5 => 10
  6 => 1
}
