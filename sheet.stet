// Reads a curator's lines from CSV text, whose header names the columns line, stock, germination
// and reserve. They may come in any order and any case, and other columns are ignored.

pub module

import csv
import unicode
import ./names
import ./planner { Line, Plants, Rate, Seeds }

pub type Column = line | stock | germination | reserve

// `row` is the number that a spreadsheet shows beside the row.
pub type Problem =
  | missing_column(Column)
  | bad_cell(row: Int, column: Column, cell: Text)
  | repeated_name(row: Int, first_row: Int, name: Text)

Problem is Shown {
  fn text(self) -> Text {
    match self {
      :missing_column(column) => "the header has no column called \"{column.name}\""
      :bad_cell(row, column, cell) =>
        "row {row}: {column.name} should be {expected_in(column)}, but is \"{cell}\""
      :repeated_name(row, first_row, name) =>
        "row {row}: line \"{name}\" is already listed in row {first_row}"
    }
  }
}

table expected_in(column: Column) -> Str {
  :line              => "a name"
  :stock or :reserve => "a whole number of seeds, 0 or more"
  :germination       => "a fraction from 0 to 1 with up to 6 decimal places, or a percentage with %"
}

// Returns the lines in the order listed, or fails with a `Problem` or a `csv.ParseError`.
pub fn parse(text: Str) -> List<Line> fails Problem | csv.ParseError {
  claim never panics
  claim if succeeds { planner.lists_each_once(result) }

  // csv.named_reader would refuse an empty row that's short, or two other columns of one name.
  var reader = csv.reader(text, ',')
  if not next_filled_row(edit reader) { fail Problem.missing_column(:line) }
  header = parse_header(reader)

  var lines = List<Line>(), rows_by_key = Map<Text, Int>()
  while next_filled_row(edit reader) {
    invariant every earlier in lines { rows_by_key.has(names.key(earlier.name)) }

    line = parse_row(reader, header)

    // If a line were listed twice, its spare seeds could be drawn twice, out of its reserve.
    key = names.key(line.name)
    if rows_by_key.get(key) is some(first_row) {
      fail Problem.repeated_name(reader.row_number, first_row, line.name)
    }

    rows_by_key[key] = reader.row_number
    lines.push(line)
  }

  lines
}

// Moves on to the next row that isn't empty, or returns false if there's none. Spreadsheets export
// an empty row as a run of commas.
fn next_filled_row(edit reader: csv.Reader) -> Bool {
  while reader.next() {
    if reader.row.any(cell => not unicode.trim(cell).is_empty()) { return true }
  }

  false
}

// How many cells a row has, and which of them holds each Column.
type Header { width: Size, line: Size, stock: Size, germination: Size, reserve: Size }
  where line < width and stock < width and germination < width and reserve < width

fn parse_header(reader: csv.Reader) -> Header {
  headings = reader.row.map(cell => unicode.trim(cell).lower_ascii())
  if Column.all.any(column => headings.count(heading => heading == column.name) > 1) {
    fail csv.ParseError { line: reader.line, kind: :duplicate_column }
  }

  Header {
    width: headings.size,
    line: position_of(:line, headings),
    stock: position_of(:stock, headings),
    germination: position_of(:germination, headings),
    reserve: position_of(:reserve, headings),
  }
}

fn position_of(column: Column, headings: [Text]) -> Size {
  headings.find_where(heading => heading == column.name) else fail Problem.missing_column(column)
}

fn parse_row(reader: csv.Reader, header: Header) -> Line {
  // A stray comma would shift the cells after it into the wrong columns.
  if reader.row.size != header.width {
    fail csv.ParseError { line: reader.line, kind: :wrong_cell_count }
  }

  Line {
    name: parse_cell(reader, :line, header.line, parse_name),
    stock: parse_cell(reader, :stock, header.stock, parse_seeds),
    rate: parse_cell(reader, :germination, header.germination, parse_rate),
    reserve: parse_cell(reader, :reserve, header.reserve, parse_seeds),
  }
}

fn parse_cell<T: Owned>(reader: csv.Reader, column: Column, at: Size, parser: fn(Str) -> T?) -> T {
  cell = unicode.trim(reader.row[at])
  parser(cell) else fail Problem.bad_cell(reader.row_number, column, cell)
}

fn parse_name(cell: Str) -> Text? {
  if names.key(cell).is_empty() { none } else { cell }
}

fn parse_seeds(cell: Str) -> Seeds? {
  claim if result is some(seeds) { parsed_int(cell) == seeds }
  claim if cell.to_int() is some(number) and number >= 0 { result is not none }

  Seeds.of(try cell.to_int())
}

// With two places fewer than a Rate, it counts in the same units.
type Percentage = Decimal(4)

fn parse_rate(cell: Str) -> Rate? {
  // A rate is exactly the number that's written, and any that's in range is accepted.
  claim if cell.strip_suffix("%") is some(number) {
    if Percentage.read(unicode.trim(number)) is some(written) and 0 <= written <= 100 {
      result is some(rate) and rate.units * 100 * 10_000 == written.units * 1_000_000
    } else {
      result is none
    }
  } else if Plants.read(cell) is some(written) and 0 <= written <= 1 {
    result == written
  } else {
    result is none
  }

  if cell.strip_suffix("%") is some(number) {
    percentage = try Percentage.read(unicode.trim(number))
    return Rate.of(Plants.units(percentage.units))
  }

  Rate.of(try Plants.read(cell))
}
