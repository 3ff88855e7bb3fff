fn line_of(stock: Seeds, rate: Rate, reserve: Seeds = 0) -> Line {
  Line { name: "", stock, rate, reserve }
}

// Gives each line a name of its own, and plans the draw.
fn plan_of(lines: [Line], minimum: Minimum) -> Plan {
  plan(List.filled_by(lines.size, at => Line { ..lines[at], name: "L{at}" }), minimum)
}

fn Plan.seeds(self) -> List<Int> { @draw().portions.map(portion => Int(portion.seeds)) }

test "poor sprouters get more seeds, for the same expected plants" {
  result = plan_of([line_of(500, 1), line_of(500, 0.5), line_of(500, 0.25)], 60)
  expect result is :reached(_)
  expect result.seeds() == [20, 40, 80]
  expect result.draw().portions.all(portion => portion.plants == 20)
  expect result.draw().plants == 60
}

test "when one line runs short, the others share the difference" {
  expect plan_of([line_of(500, 1), line_of(30, 0.5, 10), line_of(500, 0.25)], 60).seeds()
    == [25, 20, 100]
}

test "lines that can't sprout, or have nothing above their reserve, are left alone" {
  lines = [line_of(500, 0), line_of(10, 1, 10), line_of(5, 1, 10), line_of(500, 0.5)]
  expect plan_of(lines, 10).seeds() == [0, 0, 0, 20]
}

test "a tie goes to the line that's listed first" {
  expect plan_of([line_of(9, 1), line_of(99, 1), line_of(50, 1)], 4).seeds() == [2, 1, 1]

  // The second seed at 0.2 and the first at 0.6 both fall due at a level of 0.3.
  expect plan_of([line_of(9, 0.2), line_of(9, 0.6), line_of(1, 0.3)], 1).seeds() == [2, 1, 1]
  expect plan_of([line_of(9, 0.6), line_of(9, 0.2), line_of(1, 0.3)], 1).seeds() == [1, 1, 1]
}

test "a minimum that takes every spare seed is reached, and one more is out of reach" {
  lines = [line_of(40, 0.1, 10), line_of(12, 0.7, 2), line_of(99, 0)]
  expect plan_of(lines, 10) is :reached(_)
  expect plan_of(lines, 11) is :out_of_reach(_)
  expect plan_of(lines, 11).seeds() == [30, 10, 0]
  expect plan_of(lines, 11).draw().plants == 10
}

test "a minimum of zero draws nothing, and no lines give no plants" {
  expect plan_of([line_of(9, 0.000001), line_of(9, 1)], 0).seeds() == [0, 0]
  expect plan_of([], 0) == :reached(Draw { minimum: 0, portions: [], plants: 0 })
  expect plan_of([], 1) == :out_of_reach(Draw { minimum: 1, portions: [], plants: 0 })
}

test "the largest numbers don't overflow" {
  most = Int.max_value()
  expect plan_of([line_of(most, 0.000001)], max_minimum).seeds() == [1_000_000 * max_minimum]
  expect plan_of(List.filled(100, line_of(most, 1)), max_minimum).seeds()
    == List.filled(100, max_minimum / 100)
}

// A slow model, which shares no code with the planner. It draws one seed at a time, from the line
// whose expected plants would be lowest halfway through that seed.
fn one_at_a_time(lines: [Line], minimum: Int) -> (List<Int>, Bool) {
  var seeds = List.filled(lines.size, 0), plants: Plants = 0
  while plants < Plants(minimum) {
    var open = List<Int>()
    for at, line in lines {
      if line.rate > 0 and line.stock - seeds[at] > line.reserve { open.push(at) }
    }

    next = open.min_by(at => (lines[at].rate * (2 * seeds[at] + 1), at)) else return (seeds, false)
    seeds[next] += 1
    plants += lines[next].rate
  }

  (seeds, true)
}

fn expect_same_as_model(lines: [Line], minimum: Minimum) {
  result = plan_of(lines, minimum)
  expect (result.seeds(), result is :reached(_)) == one_at_a_time(lines, minimum)
}

type Few = Int where 0 <= it <= 60
type Tenths = Int where 0 <= it <= 10

test "matches the model with any rates" (rows: List<(Few, Rate, Few)>, minimum: Few) {
  expect_same_as_model(rows.map(((stock, rate, reserve)) => line_of(stock, rate, reserve)), minimum)
}

test "matches the model with rates that often tie" (rows: List<(Few, Tenths)>, minimum: Few) {
  lines = rows.map(((stock, tenths)) => line_of(stock, Plants.units(tenths * 100_000), 3))
  expect_same_as_model(lines, minimum)
}

test "a plan keeps the minimum that it was made for" {
  minimum = each(0, 9, 10)
  expect plan_of([line_of(9, 1)], minimum).draw().minimum == minimum
}

test "a line that's listed twice is refused, since both entries would draw its spare seeds" {
  ridge = Line { name: "ridge", stock: 9, rate: 1, reserve: 5 }
  creek = Line { ..ridge, name: "creek" }
  expect plan([ridge, creek, ridge], 12) fails RepeatedLine { name: "ridge" }
  expect plan([ridge, Line { ..ridge, stock: 0, rate: 0 }], 0) fails RepeatedLine { name: "ridge" }
  expect plan([ridge, Line { ..ridge, name: "Ridge" }], 8).seeds() == [4, 4]
}

expect "{RepeatedLine { name: "ridge" }}" == `line "ridge" is listed more than once`

// NOTES.md asks the owner about these two.
test "a draw with fewer plants may be more even, and the planner doesn't look for it" {
  // 7, 3 and 1 seeds would give 1.4, 1.8 and 1 plants, where these give 1.6, 1.8 and 1.
  expect plan_of([line_of(99, 0.2), line_of(99, 0.6), line_of(99, 1)], 4).seeds() == [8, 3, 1]

  // 3, 1 and 1 seeds would give 1.5, 0.8 and 0.8 plants, where these give 1, 1.6 and 0.8.
  expect plan_of([line_of(99, 0.5), line_of(99, 0.8), line_of(99, 0.8)], 3).seeds() == [2, 2, 1]
}
