// The lemmas behind the planner's claims. Plants are counted in millionths, and levels in halves
// of a millionth.

part of planner

// The seeds that a line has given by a level.
spec fn due(line: Line, level: Int) -> Int {
  rate = line.rate.units
  if rate == 0 {
    0
  } else {
    min((level + rate) / (2 * rate), max(line.stock - line.reserve, 0))
  }
}

spec fn total_at(lines: [Line], level: Int) -> Int {
  lines.sum(line => line.rate.units * due(line, level))
}

proof fn one_seed_per_level(line: Line, level: Int) {
  require level >= 0
  claim 0 <= due(line, level) <= due(line, level + 1) <= due(line, level) + 1
}

proof fn level_zero_is_empty(lines: [Line]) { claim total_at(lines, 0) == 0 }

proof fn no_level_gives_more(lines: [Line], level: Int) {
  require level >= 0
  claim 0 <= total_at(lines, level) <= most_millionths(lines)
}

// Lines that are still short, half a plant above what's wanted, have all run out.
proof fn short_at_the_top(lines: [Line], level: Int, wanted: Int) {
  require level >= 0
  claim if level >= 2 * wanted + 1_000_000 and total_at(lines, level) < wanted {
    total_at(lines, level) == most_millionths(lines)
  }
}
