// Writes a plan out for a curator to read.

import unicode
import ./planner { Plan, Plants, Portion }

// Returns a table with a row for each line, and then says whether the minimum was reached.
pub fn render(plan: Plan) -> Text { "{table_of(plan.draw().portions)}\n{verdict(plan)}\n" }

fn table_of(portions: [Portion]) -> Text {
  // Expected plants are multiples of the rates, so these places show every figure exactly.
  places = portions.map(portion => places_in(portion.line.rate)).max() else 0
  var rows: List<List<Text>> = [
    ["Line", "Stock", "Reserve", "Germination", "Draw", "Left", "Expected plants", "Note"],
  ]

  for portion in portions {
    line = portion.line
    rows.push([
      line.name,
      "{line.stock}",
      "{line.reserve}",
      with_places(line.rate, places),
      "{portion.seeds}",
      "{line.stock - portion.seeds}",
      with_places(portion.plants, places),
      note(portion),
    ])
  }

  unicode.format_table(rows, [:left, :right, :right, :right, :right, :right, :right, :left])
}

// Says why a line can't give more, if it can't.
fn note(portion: Portion) -> Str {
  line = portion.line
  if line.rate == 0 { return "can't sprout" }
  if line.stock < line.reserve { return "already below reserve" }
  if line.stock - portion.seeds == line.reserve { return "no more to spare" }
  ""
}

fn verdict(plan: Plan) -> Text {
  wanted = plan.draw().minimum.with_commas()
  plants = plan.draw().plants
  noun = if plants == 1 { "plant" } else { "plants" }
  expected = "{shortest(plants).with_commas()} {noun}"
  seeds = plan.draw().portions.sum(portion => portion.seeds).with_noun("seed", "seeds")
  match plan {
    :reached(_) => "The minimum of {wanted} is reached: draw {seeds}, and expect {expected}."
    :out_of_reach(_) => "The minimum of {wanted} is OUT OF REACH.\n"
      + "The most that can be expected is {expected}, by drawing {seeds}."
  }
}

fn shortest(amount: Plants) -> Text { amount.text().without_trailing_zeros() }

fn places_in(amount: Plants) -> Int {
  text = shortest(amount)
  (_, fraction) = text.cut('.')
  fraction?.size else 0
}

fn with_places(amount: Plants, places: Int) -> Text {
  text = amount.text()
  text.first_bytes(text.size - (Plants.places - places)).trim_suffix(".")
}
