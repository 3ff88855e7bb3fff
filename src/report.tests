import ./planner { Line }

fn report_for(lines: [Line], minimum: planner.Minimum) -> Text {
  render(planner.plan(lines, minimum))
}

test "each line has a row, which says why if it can't give more" {
  lines = [
    Line { name: "good", stock: 400, rate: 0.9, reserve: 50 },
    Line { name: "short", stock: 60, rate: 0.25, reserve: 50 },
    Line { name: "dead", stock: 90, rate: 0, reserve: 50 },
    Line { name: "low", stock: 20, rate: 1, reserve: 50 },
  ]

  expect report_for(lines, 20) == """
    Line   Stock  Reserve  Germination  Draw  Left  Expected plants  Note
    good     400       50         0.90    20   380            18.00
    short     60       50         0.25    10    50             2.50  no more to spare
    dead      90       50         0.00     0    90             0.00  can't sprout
    low       20       50         1.00     0    20             0.00  already below reserve

    The minimum of 20 is reached: draw 30 seeds, and expect 20.5 plants.

    """
}

test "a near miss is out of reach, and isn't rounded up to the minimum" {
  expect report_for([Line { name: "A", stock: 3, rate: 0.333333, reserve: 0 }], 1) == """
    Line  Stock  Reserve  Germination  Draw  Left  Expected plants  Note
    A         3        0     0.333333     3     0         0.999999  no more to spare

    The minimum of 1 is OUT OF REACH.
    The most that can be expected is 0.999999 plants, by drawing 3 seeds.

    """
}

test "whole rates are shown with no point, and a name can't break the table" {
  expect report_for([Line { name: "a\nb", stock: 5000, rate: 1, reserve: 0 }], 1000) == """
    Line  Stock  Reserve  Germination  Draw  Left  Expected plants  Note
    a\u{fffd}b    5000        0            1  1000  4000             1000

    The minimum of 1,000 is reached: draw 1,000 seeds, and expect 1,000 plants.

    """
}

test "the table's figures are exactly the plan's" (
  rows: List<(planner.Seeds, planner.Rate, planner.Seeds)>,
  minimum: planner.Minimum,
) {
  var lines = List<Line>()
  for at, (stock, rate, reserve) in rows {
    lines.push(Line { name: "L{at}", stock, rate, reserve })
  }

  plan = planner.plan(lines, minimum)
  report = render(plan)
  printed = report.lines()
  for at, portion in plan.draw().portions {
    cells = printed[at + 1].words().list()
    expect Plants.read(cells[3]) == portion.line.rate
    expect cells[4].to_int() == portion.seeds
    expect Plants.read(cells[6]) == portion.plants
  }
}
