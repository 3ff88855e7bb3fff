// Writes a plan out for a curator to read.

pub module

import unicode
import ./figures { Places }
import ./planner { Draw, Plan, Portion }

// Returns a table with a row for each line, and then says whether the minimum was reached.
pub fn render(plan: Plan) -> Text {
  claim never panics
  claim result == table_of(plan.draw()) + "\n" + verdict_on(plan.draw()) + "\n"

  "{table_of(plan.draw())}\n{verdict(plan)}\n"
}

// The most characters that the column of names is widened for. Every row is padded to that column's
// width, so without a limit, one very long name would make them all as long.
const max_aligned_name = 60

fn table_of(draw: Draw) -> Text {
  // A row with a longer name is laid out by itself, and an empty row keeps its place.
  var rows = rows_of(draw), long_rows = Map<Int, Text>()
  for at, edit row in rows {
    if row.first() is some(name) and name.char_count() > max_aligned_name {
      long_rows[at] = lay_out([row])
      row.clear()
    }
  }

  aligned = lay_out(rows)
  if long_rows.is_empty() { return aligned }

  var text = ""
  for at, printed in aligned.lines() {
    if long_rows.get(at) is some(long_row) { text.add(long_row) } else { text.add("{printed}\n") }
  }

  text
}

fn lay_out(rows: [List<Text>]) -> Text {
  unicode.format_table(rows, [:left, :right, :right, :right, :right, :right, :right, :left])
}

// Returns the cells of the table, with the headings first.
fn rows_of(draw: Draw) -> List<List<Text>> {
  claim result.size == draw.portions.size + 1
  claim every at, portion in draw.portions { shows_portion(result[at + 1], portion) }

  // A curator who goes by the printed figures alone never takes a seed from a reserve.
  claim every at in 1..result.size { leaves_reserve(result[at]) }

  places = places_for(draw.portions)
  var rows: List<List<Text>> = [
    ["Line", "Stock", "Reserve", "Germination", "Draw", "Left", "Expected plants", "Note"],
  ]

  for at, portion in draw.portions {
    invariant rows.size == at + 1

    rows.push(row_of(portion, places))
  }

  rows
}

// Whether these cells give a portion's figures exactly, and a note that's true of it.
spec fn shows_portion(cells: [Text], portion: Portion) -> Bool {
  line = portion.line
  cells.size == 8
    and cells[0] == line.name
    and parsed_int(cells[1]) == line.stock
    and parsed_int(cells[2]) == line.reserve
    and figures.shows(cells[3], line.rate.units)
    and parsed_int(cells[4]) == portion.seeds
    and parsed_int(cells[5]) == line.stock - portion.seeds
    and figures.shows(cells[6], portion.plants.units)
    and is_true_note(cells[7], portion)
}

// Whether a row's Draw and Left add up to its Stock, and Left covers the Reserve if any is drawn.
spec fn leaves_reserve(cells: [Text]) -> Bool {
  cells.size == 8
    and parsed_int(cells[1]) is some(stock)
    and parsed_int(cells[2]) is some(reserve)
    and parsed_int(cells[4]) is some(drawn)
    and parsed_int(cells[5]) is some(left)
    and drawn + left == stock
    and (drawn == 0 or left >= reserve)
}

// There's a note just when the line can't give another seed that may sprout, and its reason holds.
spec fn is_true_note(text: Str, portion: Portion) -> Bool {
  line = portion.line
  if planner.has_more(portion) { return text == "" }
  if line.rate == 0 { return text == "can't sprout" }
  (text == "already below reserve" and line.stock < line.reserve)
    or (text == "no more to spare" and line.stock - portion.seeds == line.reserve)
}

fn row_of(portion: Portion, places: Places) -> List<Text> {
  proved require portion.plants.units == portion.line.rate.units * portion.seeds
  proved require portion.seeds == 0 or portion.line.stock - portion.seeds >= portion.line.reserve
  proved require figures.fits(portion.line.rate, places)

  claim shows_portion(result, portion)

  line = portion.line
  [
    line.name,
    "{line.stock}",
    "{line.reserve}",
    figures.with_places(line.rate, places),
    "{portion.seeds}",
    "{line.stock - portion.seeds}",
    figures.with_places(portion.plants, places),
    note(portion),
  ]
}

// Returns the fewest places that show every rate exactly. Expected plants are multiples of the
// rates, so they need no more.
fn places_for(portions: [Portion]) -> Places {
  claim every portion in portions { figures.fits(portion.line.rate, result) }

  for places in 0..6 {
    if portions.all(portion => figures.fits(portion.line.rate, places)) { return places }
  }

  6
}

// Says why a line can't give more, if it can't.
fn note(portion: Portion) -> Str {
  line = portion.line
  if line.rate == 0 { return "can't sprout" }
  if line.stock < line.reserve { return "already below reserve" }
  if line.stock - portion.seeds == line.reserve { return "no more to spare" }
  ""
}

// The verdict that follows from a draw's rows and its minimum. It takes neither the plan's case
// nor its total on trust.
spec fn verdict_on(draw: Draw) -> [u8] {
  seeds = draw.portions.sum(portion => portion.seeds)
  millionths = draw.portions.sum(portion => portion.line.rate.units * portion.seeds)
  drawing = decimal_with_commas(seeds) + if seeds == 1 { " seed" } else { " seeds" }
  expected = figures.in_full(millionths)
    + if millionths == 1_000_000 { " plant" } else { " plants" }
  opening = "The minimum of " + decimal_with_commas(draw.minimum)
  if millionths >= draw.minimum * 1_000_000 {
    opening + " is reached: draw " + drawing + ", and expect " + expected + "."
  } else {
    opening
      + " is OUT OF REACH.\nThe most that can be expected is "
      + expected
      + ", by drawing "
      + drawing
      + "."
  }
}

fn verdict(plan: Plan) -> Text {
  claim result == verdict_on(plan.draw())

  wanted = plan.draw().minimum.with_commas()
  plants = plan.draw().plants
  noun = if plants == 1 { "plant" } else { "plants" }
  expected = "{figures.shortest(plants)} {noun}"
  seeds = plan.draw().portions.sum(portion => portion.seeds).with_noun("seed", "seeds")
  match plan {
    :reached(_) => "The minimum of {wanted} is reached: draw {seeds}, and expect {expected}."
    :out_of_reach(_) => "The minimum of {wanted} is OUT OF REACH.\n"
      + "The most that can be expected is {expected}, by drawing {seeds}."
  }
}
