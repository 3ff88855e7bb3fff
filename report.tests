import ./planner { Line, Plants }

fn report_for(lines: [Line], minimum: planner.Minimum) -> Text {
  render(planner.plan(lines, minimum))
}

test "each line has a row, which says why if it can't give more" {
  lines = [
    Line { name: "good", stock: 400, rate: 0.9, reserve: 50 },
    Line { name: "short", stock: 60, rate: 0.25, reserve: 50 },
    Line { name: "dead", stock: 90, rate: 0, reserve: 50 },
    Line { name: "low", stock: 20, rate: 1, reserve: 50 },
  ]

  expect report_for(lines, 20) == """
    Line   Stock  Reserve  Germination  Draw  Left  Expected plants  Note
    good     400       50         0.90    20   380            18.00
    short     60       50         0.25    10    50             2.50  no more to spare
    dead      90       50         0.00     0    90             0.00  can't sprout
    low       20       50         1.00     0    20             0.00  already below reserve

    The minimum of 20 is reached: draw 30 seeds, and expect 20.5 plants.

    """
}

test "a near miss is out of reach, and isn't rounded up to the minimum" {
  expect report_for([Line { name: "A", stock: 3, rate: 0.333333, reserve: 0 }], 1) == """
    Line  Stock  Reserve  Germination  Draw  Left  Expected plants  Note
    A         3        0     0.333333     3     0         0.999999  no more to spare

    The minimum of 1 is OUT OF REACH.
    The most that can be expected is 0.999999 plants, by drawing 3 seeds.

    """
}

test "whole rates are shown with no point, and a name can't break the table" {
  expect report_for([Line { name: "a\nb", stock: 5000, rate: 1, reserve: 0 }], 1000) == """
    Line  Stock  Reserve  Germination  Draw  Left  Expected plants  Note
    a\u{fffd}b    5000        0            1  1000  4000             1000

    The minimum of 1,000 is reached: draw 1,000 seeds, and expect 1,000 plants.

    """
}

test "the table's figures are exactly the plan's" (
  rows: List<(planner.Seeds, planner.Rate, planner.Seeds)>,
  minimum: planner.Minimum,
) {
  var lines = List<Line>()
  for at, (stock, rate, reserve) in rows {
    lines.push(Line { name: "L{at}", stock, rate, reserve })
  }

  plan = planner.plan(lines, minimum)
  report = render(plan)
  printed = report.lines()
  for at, portion in plan.draw().portions {
    cells = printed[at + 1].words().list()
    expect Plants.read(cells[3]) == portion.line.rate
    expect cells[4].to_int() == portion.seeds
    expect Plants.read(cells[6]) == portion.plants
  }
}

// The checks below read a report as a curator would, and share no code with `render`.

// Checks a row against its line, and returns the seeds that it says to draw.
fn check_row(row: Str, line: Line) -> Int {
  cells = row.words().list()
  expect cells[0] == line.name
  expect cells[1] == "{line.stock}"
  expect cells[2] == "{line.reserve}"
  expect Plants.read(cells[3]) == line.rate

  drawn = cells[4].to_int() else panic("Draw isn't a number")
  left = cells[5].to_int() else panic("Left isn't a number")
  expect drawn >= 0 and drawn + left == line.stock
  expect left >= min(line.reserve, line.stock)
  expect Plants.read(cells[6]) == line.rate * drawn

  remark = cells[7..].join(" ")
  if line.rate == 0 {
    expect remark == "can't sprout" and drawn == 0
  } else if left > line.reserve {
    expect remark == ""
  } else {
    expect remark == if left == line.reserve { "no more to spare" } else { "already below reserve" }
  }

  drawn
}

// Checks every row, and that the verdict follows from the rows and the minimum.
fn check_report(rows: [(planner.Seeds, planner.Rate, planner.Seeds)], minimum: planner.Minimum) {
  var lines = List<Line>()
  for at, (stock, rate, reserve) in rows {
    lines.push(Line { name: "L{at}", stock, rate, reserve })
  }

  report = report_for(lines, minimum)
  printed = report.lines()
  var seeds = 0, plants: Plants = 0
  for at, line in lines {
    drawn = check_row(printed[at + 1], line)
    seeds += drawn
    plants += line.rate * drawn
  }

  wanted = minimum.with_commas()
  drawing = "{seeds.with_commas()} seed{if seeds == 1 { "" } else { "s" }}"
  figure = plants.text().without_trailing_zeros().with_commas()
  expected = "{figure} plant{if figure == "1" { "" } else { "s" }}"
  ending = printed[lines.size + 1..].join("\n")
  if plants >= Plants(minimum) {
    expect ending == "\nThe minimum of {wanted} is reached: draw {drawing}, and expect {expected}."
  } else {
    expect ending
      == "\nThe minimum of {wanted} is OUT OF REACH.\n"
        + "The most that can be expected is {expected}, by drawing {drawing}."

    // If it's out of reach, every row says why its line can't give more.
    expect printed[1..lines.size + 1].all(row => row.words().count() > 7)
  }
}

test "the rows, notes and verdict agree, for any lines" (
  rows: List<(planner.Seeds, planner.Rate, planner.Seeds)>,
  minimum: planner.Minimum,
) {
  check_report(rows, minimum)
}

test "the rows, notes and verdict agree, for every pair of lines that are near their reserves" {
  rates: List<planner.Rate> = [0, 0.000001, 0.25, 0.5, 0.999999, 1]
  var rows = List<(planner.Seeds, planner.Rate, planner.Seeds)>()
  for rate in rates {
    for stock in 1..=4 { rows.push((stock, rate, 2)) }
  }

  for first in rows {
    for second in rows {
      for minimum in 0..=3 { check_report([first, second], minimum) }
    }
  }
}

test "the totals are exact for the largest minimum, in the most seeds that it can take" {
  most = Int.max_value()
  check_report([(most, 0.000001, 0), (most, 0.000001, 1)], planner.max_minimum)
  check_report([(most, 0.999999, 0), (most, 0.000001, most - 1)], planner.max_minimum)
}

type NameLength = Int where 0 <= it <= 400
type NameLengths = List<NameLength> where it.size <= 6

test "whatever the other names are, a row has its own name and figures, and little padding" (
  lengths: NameLengths,
  minimum: planner.Minimum,
) {
  letter = each("x", "\u{754c}")
  var lines = List<Line>()
  for at, length in lengths {
    lines.push(Line { name: "{at}{letter.repeat(length)}", stock: 9 + at, rate: 0.5, reserve: 2 })
  }

  report = report_for(lines, minimum)
  printed = report.lines()
  expect printed[0].size <= 200 and printed[lines.size + 1] == ""
  for at, line in lines {
    _ = check_row(printed[at + 1], line)
    expect printed[at + 1].size <= line.name.size + 200
  }
}

test "a row with a very long name stands apart, and the others stay lined up" {
  long = "x".repeat(61)
  lines = [
    Line { name: "A", stock: 9, rate: 1, reserve: 5 },
    Line { name: "{long}\n", stock: 9, rate: 1, reserve: 8 },
    Line { name: "B", stock: 9, rate: 1, reserve: 5 },
  ]

  expect report_for(lines, 5) == """
    Line  Stock  Reserve  Germination  Draw  Left  Expected plants  Note
    A         9        5            1     2     7                2
    {long}\u{fffd}  9  8  1  1  8  1  no more to spare
    B         9        5            1     2     7                2

    The minimum of 5 is reached: draw 5 seeds, and expect 5 plants.

    """
}
