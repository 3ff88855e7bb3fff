// The lemmas behind the planner's claims. Plants are counted in millionths, and levels in halves
// of a millionth.

part of planner

// The seeds that a line has given by a level.
spec fn due(line: Line, level: Int) -> Int {
  rate = line.rate.units
  if rate == 0 {
    0
  } else {
    min((level + rate) / (2 * rate), max(line.stock - line.reserve, 0))
  }
}

spec fn total_at(lines: [Line], level: Int) -> Int {
  lines.sum(line => line.rate.units * due(line, level))
}

proof fn one_seed_per_level(line: Line, level: Int) {
  require level >= 0
  claim 0 <= due(line, level) <= due(line, level + 1) <= due(line, level) + 1
}

proof fn no_level_gives_more(lines: [Line], level: Int) {
  require level >= 0
  claim 0 <= total_at(lines, level) <= most_millionths(lines)
}

// Lines that are still short, half a plant above what's wanted, have all run out.
proof fn short_at_the_top(lines: [Line], level: Int, wanted: Int) {
  require level >= 0
  claim if level >= 2 * wanted + 1_000_000 and total_at(lines, level) < wanted {
    total_at(lines, level) == most_millionths(lines)
  }
}

// The seeds that are due by a level are just those whose turn has come.
proof fn due_in_turn(line: Line, level: Int) {
  require level >= 0

  spec seeds = due(line, level)

  claim seeds == 0 or (2 * seeds - 1) * line.rate.units <= level
  claim if line.rate > 0 and line.stock - seeds > line.reserve {
    (2 * seeds + 1) * line.rate.units > level
  }
}

// Neither one seed fewer nor one more would bring the portion nearer to the level.
spec fn is_nearest(portion: Portion, level: Int) -> Bool {
  (portion.seeds == 0 or last_turn(portion) <= level)
    and (not has_more(portion) or next_turn(portion) >= level)
}

// The level is a Lagrange multiplier. The nearest portion has the lowest `plants² - level * plants`
// that its line allows, so their sum is the lowest too.
proof fn nearest_is_most_even(lines: [Line], nearest: [Portion], other: [Portion], level: Int) {
  require is_possible(nearest, lines), is_possible(other, lines)
  require every portion in nearest { is_nearest(portion, level) }

  claim unevenness(other) - unevenness(nearest)
    >= level
      * (other.sum(portion => portion.plants.units) - nearest.sum(portion => portion.plants.units))

  if lines.size > 0 {
    last = lines.size - 1
    nearest_is_most_even(lines[..last], nearest[..last], other[..last], level)
    nearest_costs_least(lines[last].rate.units, nearest[last].seeds, other[last].seeds, level)
  }
}

proof fn nearest_costs_least(rate: Int, seeds: Int, other: Int, level: Int) {
  require rate >= 0
  require if rate > 0 and other < seeds { (2 * seeds - 1) * rate <= level }
  require if rate > 0 and other > seeds { (2 * seeds + 1) * rate >= level }

  claim (rate * other) * (rate * other) - (rate * seeds) * (rate * seeds)
    >= level * (rate * other - rate * seeds)

  // The difference between the two sides is this product, whose factors have the same sign.
  spec change = rate * (other - seeds)
  spec margin = rate * (other + seeds) - level
  prove if change > 0 { margin >= 0 }  // An added seed's turn is at or above the level.
  prove if change < 0 { margin <= 0 }  // A removed seed's turn is at or below it.
}

proof fn only_portion_of_its_name(portions: [Portion], at: Int) {
  require 0 <= at < portions.size
  require every other_at, other in portions {
    other_at == at or not is_called(other.line, portions[at].line.name)
  }

  spec name = portions[at].line.name

  claim seeds_under(name, portions) == portions[at].seeds
}
