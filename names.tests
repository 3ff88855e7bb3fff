// Tests which names count as one line, through each way that lines come in.

import unicode
import ./planner { Line, RepeatedLine }
import ./sheet

// A curator can tell each of these from all the others.
const plain_names: List<Text> = ["A1", "a1", "A 1", "1 A", "A-1", "e 1", "\u{e9} 1", "\u{d55c} 1"]

type Pick = Int where 0 <= it <= 7
type Mark = zero_width | left_to_right | embedding | byte_order | soft_hyphen | control
type Disguise = split_accents | no_break_spaces | doubled_spaces | padded | marked(Mark, u8)
type Disguises = List<Disguise> where it.size <= 3
type Listing = List<(Pick, Disguises)> where it.size <= 5

table char_of(mark: Mark) -> Char {
  :zero_width    => '\u{200b}'
  :left_to_right => '\u{200e}'
  :embedding     => '\u{202a}'
  :byte_order    => '\u{feff}'
  :soft_hyphen   => '\u{ad}'
  :control       => '\u{1}'
}

// Returns another way to store the name, which a person would take for the same one.
fn disguised(name: Str, disguise: Disguise) -> Text {
  match disguise {
    :split_accents => unicode.nfd(name)
    :no_break_spaces => name.replace(" ", "\u{a0}")
    :doubled_spaces => name.replace(" ", "  ")
    :padded => " {name} "
    :marked(mark, position) => {
      var chars = name.char_list()
      chars.insert(Int(position) % (chars.size + 1), char_of(mark))
      chars.map(c => "{c}").join("")
    }
  }
}

fn line_called(name: Str) -> Line { Line { name, stock: 10, rate: 1, reserve: 5 } }

test "lines are refused just when one is listed twice, however its name is stored" (
  listing: Listing,
) {
  var lines = List<Line>(), text = "line,stock,germination,reserve\n", picks = Set<Int>()
  for (pick, disguises) in listing {
    var name = copy plain_names[pick]
    for disguise in disguises { name = disguised(name, disguise) }
    lines.push(line_called(name))
    text.add("{name},10,1,5\n")
    _ = picks.add(pick)
  }

  if picks.size < listing.size {
    expect planner.plan(lines, 1) fails RepeatedLine { .. }
    expect sheet.parse(text) fails sheet.Problem.repeated_name(_, _, _)
  } else {
    expect planner.plan(lines, 1).draw().portions.map(portion => portion.line) == lines
    expect sheet.parse(text) == lines.map(line => line_called(unicode.trim(line.name)))
  }
}

// A table leaves some characters out, and replaces others. So this tries every one.
test "a name is the same line as whatever a table prints for it" {
  for code in 0..=0x10ffff {
    c = Char.of(u32(code)) else continue
    name = "a{c}b"
    printed = unicode.format_table([[name]], []).trim_end()
    if printed != name {
      expect planner.plan([line_called(name), line_called(printed)], 1) fails RepeatedLine { .. }
    }
  }
}

test "long names that differ only at one end are different lines" {
  stem = "accession ".repeat(100)
  lines = [line_called("1{stem}1"), line_called("1{stem}2"), line_called("2{stem}1")]
  expect planner.plan(lines, 15) is :reached(_)
}
