import random

const header = "line,stock,germination,reserve\n"

fn refusal(text: Str) -> Text {
  _ = parse(text) catch e { return "{e}" }
  "accepted"
}

test "reads a spreadsheet's export, with its own column order, extra columns and empty rows" {
  text = "\u{feff}Reserve, Line ,Site,Germination,Stock\r\n"
    + "50,\"Ridge, north\",upper,85%,400\r\n,,,,\r\n\r\n 0 , B ,, .5 , 7 \r\n"
  expect parse(text) == [
    Line { name: "Ridge, north", stock: 400, rate: 0.85, reserve: 50 },
    Line { name: "B", stock: 7, rate: 0.5, reserve: 0 },
  ]
}

expect parse(header).is_empty()

test "any line reads back as it was written" (stock: Seeds, rate: Rate, reserve: Seeds) {
  written = each("{rate}", "{Percentage.units(rate.units)}%")
  expect parse("{header}A,{stock},{written},{reserve}")
    == [Line { name: "A", stock, rate, reserve }]
}

test "a count that isn't a whole number of seeds is refused, even if it's blank" {
  cell = each("", "-1", "2.5", "many", "9223372036854775808")
  expect parse("{header}A,{cell},1,0") fails Problem.bad_cell(2, :stock, _)
  expect parse("{header}A,9,1,{cell}") fails Problem.bad_cell(2, :reserve, _)
}

test "a rate that's out of range, or would have to be rounded, is refused" {
  cell = each("", "%", "85", "1.000001", "-0.1", "101%", "0.0000001", "0.00001%", "NaN")
  expect parse("{header}A,9,{cell},0") fails Problem.bad_cell(2, :germination, _)
}

test "a line that's listed twice is refused" {
  expect refusal("{header}A,9,1,5\n\nB,9,1,5\n A ,9,1,5")
    == `row 5: line "A" is already listed in row 2`
}

test "a refusal says where the mistake is" {
  expect refusal("") == `the header has no column called "line"`
  expect refusal("line,stock,germination\n") == `the header has no column called "reserve"`
  expect refusal("{header},9,1,0") == `row 2: line should be a name, but is ""`
  expect refusal("{header}A,9,1,0\nB,x,1,0")
    == `row 3: stock should be a whole number of seeds, 0 or more, but is "x"`
}

test "a repeated column, or a row that a stray comma has shifted, is refused" {
  expect parse("line,stock,germination,reserve,Stock\n") fails csv.ParseError {
    kind: :duplicate_column,
    ..,
  }

  expect parse("{header}A,1,000,0.5,10") fails csv.ParseError { line: 2, kind: :wrong_cell_count }
}

test "damaged text is read or refused, and never panics" (position: u16, byte: u8?) {
  var bytes = concat([header, "\"A, b\",400,85%,50\r\nB,7,0.5,0\n"])
  at = Int(position) % bytes.size
  if byte is some(other) { bytes[at] = other } else { bytes.truncate(at) }
  _ = refusal(bytes.utf8_lossy())
}

test "an empty row is skipped, wherever it is and however many cells it has" {
  empty = each("  ", ",", ",,,", ", ,,,,", "\u{a0},\t")
  expect parse("{empty}\n{header}{empty}\nA,9,1,5\n{empty}")
    == [Line { name: "A", stock: 9, rate: 1, reserve: 5 }]
}

test "other columns are ignored, even if two of them have the same name" {
  expect parse("Note,line,stock,germination,reserve,note\nx,A,9,1,5,y")
    == [Line { name: "A", stock: 9, rate: 1, reserve: 5 }]
}

test "a row with too few cells is refused, even if it lacks only an ignored one" {
  expect parse("line,stock,germination,reserve,site\nA,9,1,5") fails csv.ParseError {
    line: 2,
    kind: :wrong_cell_count,
  }
}

test "case and spaces within a name tell lines apart, and spaces around it don't" {
  expect parse("{header}A1,9,1,5\na1,9,1,5\nA 1,9,1,5").map(line => line.name)
    == ["A1", "a1", "A 1"]
  expect parse("{header}A1,9,1,5\n\"\u{a0}A1\t\",0,0,0") fails Problem.repeated_name(3, 2, "A1")
}

// A row of a generated sheet. With so few names, a line is often listed twice.
type Name = Int where 0 <= it <= 11
type Style = plain | padded | quoted
type Row = entry(Name, Seeds, Rate, Seeds, Style) | empty
type Rows = List<Row> where it.size <= 8

// Writes cells that are given as line, stock, germination, reserve and one other, in this order.
fn row_text(cells: List<Text>, order: [Int], style: Style) -> Text {
  written: List<Text> = order.map(at => match style {
    :plain => cells[at]
    :padded => " {cells[at]}\t"
    :quoted => "\"{cells[at]}\""
  })

  "{written.join(",")}\n"
}

test "any sheet gives just its lines, in order, or is refused at its first repeated name" (
  rows: Rows,
  seed: u64,
  header_style: Style,
) {
  var order: List<Int> = [0, 1, 2, 3, 4], rng = random.new(seed)
  rng.shuffle(edit order)
  var text = row_text(["Line", "STOCK", "germination", "Reserve", "Site"], order, header_style)
  var listed = List<(Int, Line)>(), repeat: Problem? = none
  for at, row in rows {
    :entry(number, stock, rate, reserve, style) = row else {
      text.add(",,,,\n")
      continue
    }

    name = "L{number}"
    text.add(row_text([name, "{stock}", "{rate}", "{reserve}", "7"], order, style))
    if repeat is none and listed.first_where(((_, line)) => line.name == name) is some(first) {
      repeat = :repeated_name(at + 2, first.0, name)
    }

    listed.push((at + 2, Line { name, stock, rate, reserve }))
  }

  if repeat is some(problem) {
    expect refusal(text) == "{problem}"
  } else {
    expect parse(text) == listed.map(((_, line)) => line)
  }
}

test "a rate may end in zeros or have an exponent, as spreadsheets write them" {
  cell = each("0.00005000", "5E-05", "0.005000%")
  expect parse("{header}A,9,{cell},0")[0].rate == 0.00005
}

test "a name with nothing to see is refused, as a blank one is" {
  name = each("\u{200b}", "\u{200e}", "\u{feff} \u{ad}")
  expect parse("{header}{name},9,1,5") fails Problem.bad_cell(2, :line, _)
}

test "a row with just one cell filled in isn't taken for an empty one" {
  row = each("x,,,,", ",A,,,", ",,9,,", ",,,1,", ",,,,5")
  expect parse("site,{header}{row}") fails Problem.bad_cell(2, _, _)
}
