// Plans how many seeds to draw from each maternal line. Start with `plan`.
//
// Think of a common level of expected plants that rises from zero. Each line sows the whole number
// of seeds that comes nearest to that level, or all that it can spare if that's fewer. The level
// stops rising when the lines together reach the minimum. All arithmetic is exact.

pub module

part proofs/planner

import ./names

pub type Seeds = Int where it >= 0

// A number of expected plants, to a millionth of a plant.
pub type Plants = Decimal(6)

// A germination rate, which is the plants that are expected from one seed.
pub type Rate = Plants where 0 <= it <= 1

// This keeps every amount within 64 bits when it's counted in halves of a millionth of a plant.
pub const max_minimum = 1_000_000_000_000

pub type Minimum = Int where 0 <= it <= max_minimum

// The seed of one mother plant. Its name, as a person reads it, tells it from the others.
pub data Line { name: Text, stock: Seeds, rate: Rate, reserve: Seeds }

// What's drawn from one line, and the plants that are expected from it.
pub data Portion { line: Line, seeds: Seeds, plants: Plants }

// There's a portion for every line, in the order given. `plants` is their total, and `minimum` is
// what was asked for. Only this module can make or change a draw, so a report can rely on it.
pub type Draw {
  pub readonly minimum: Minimum,
  pub readonly portions: List<Portion>,
  pub readonly plants: Plants,
}
  // Its figures add up.
  claim @plants.units == @portions.sum(portion => portion.plants.units)
  claim every portion in @portions {
    portion.plants.units == portion.line.rate.units * portion.seeds
  }

  // No seed comes out of a reserve, or from a line that can't sprout.
  claim every portion in @portions {
    portion.seeds == 0
      or (portion.line.stock - portion.seeds >= portion.line.reserve and portion.line.rate > 0)
  }

// If the minimum is out of reach, the draw is the one that expects the most plants.
pub type Plan = reached(FullDraw) | out_of_reach(ShortDraw)

// These keep a draw from being passed off as the other case of a Plan.
pub type FullDraw = Draw where it.plants >= Plants(it.minimum)
pub type ShortDraw = Draw where it.plants < Plants(it.minimum)

pub fn Plan.draw(self) -> read Draw {
  match self {
    :reached(draw) => draw
    :out_of_reach(draw) => draw
  }
}

// Returns the seeds above the reserve, or 0 if the line can't sprout.
pub fn Line.usable_seeds(self) -> Seeds {
  if @rate == 0 { 0 } else { max(@stock - @reserve, 0) }
}

// Two entries in a list of lines have this name, or ones that read the same.
pub data RepeatedLine { name: Text }

RepeatedLine is Shown {
  fn text(self) -> Text { "line \"{@name}\" is listed more than once" }
}

// Returns a draw that reaches `minimum` expected plants if the stocks allow, and is the most even
// of all that expect as many plants as it does. Where lines tie for a seed, the one that's listed
// first gives it. Fails with `RepeatedLine` if a line is listed twice, since its spare seeds could
// then be drawn twice, out of its reserve.
pub fn plan(lines: [Line], minimum: Minimum) -> Plan fails RepeatedLine {
  claim never panics
  claim terminates

  claim succeeds == lists_each_once(lines)

  spec portions_drawn = result.draw().portions
  spec expected = result.draw().plants.units

  // The draw is about the lines and the minimum that were given. Draw has more claims.
  claim if succeeds {
    result.draw().minimum == minimum
      and portions_drawn.size == lines.size
      and every at, portion in portions_drawn { portion.line == lines[at] }
  }

  // A curator who takes all that the draw lists under a line's name leaves its reserve whole.
  claim if succeeds {
    every line in lines {
      seeds_under(line.name, portions_drawn) <= max(line.stock - line.reserve, 0)
    }
  }

  // The minimum is reached whenever it can be, and is passed by less than one plant.
  claim if succeeds {
    (result is :reached(_)) == (most_millionths(lines) >= minimum * 1_000_000)
  }

  claim if succeeds {
    if result is :reached(_) {
      minimum * 1_000_000 <= expected < (minimum + 1) * 1_000_000
    } else {
      expected == most_millionths(lines)
    }
  }

  // No other draw that keeps the reserves and expects as many plants is more even.
  claim if succeeds {
    every other: List<Portion> {
      if is_possible(other, lines) and other.sum(portion => portion.plants.units) >= expected {
        unevenness(other) >= unevenness(portions_drawn)
      }
    }
  }

  // Seeds are drawn in turn, which settles ties.
  claim if succeeds {
    every at, portion in portions_drawn {
      every other_at, other in portions_drawn {
        if portion.seeds > 0 and has_more(other) {
          last_turn(portion) < next_turn(other)
            or (last_turn(portion) == next_turn(other) and at < other_at)
        }
      }
    }
  }

  // No seed is drawn once the minimum is reached: without the last one, the draw would fall short.
  claim if succeeds and result is :reached(_) {
    if minimum == 0 {
      expected == 0
    } else {
      any at, portion in portions_drawn {
        gives_last_seed(portions_drawn, at)
          and expected - portion.line.rate.units < minimum * 1_000_000
      }
    }
  }

  // A poorer sprouter never gets fewer seeds than a better one, unless it has run out.
  claim if succeeds {
    every poorer in portions_drawn {
      every better in portions_drawn {
        if poorer.line.rate < better.line.rate and has_more(poorer) { poorer.seeds >= better.seeds }
      }
    }
  }

  refuse_repeats(lines)

  wanted = Plants(minimum)
  level = last_level_short_of(lines, minimum)
  var plants = Plants.units(Int(millionths_at(lines, level))), portions = List<Portion>()

  spec var last = -1  // The last line to take a tied seed, if any has.

  // The lines whose next seed falls due at the next level are tied. They take it in turn, for as
  // long as plants are missing.
  for at, line in lines {
    invariant portions.size == at
    invariant plants < wanted + 1  // The last seed was added while plants were missing.
    invariant plants.units
      == portions.sum(portion => portion.plants.units) + total_at(lines[at..], level)
    invariant plants >= wanted
      or portions.sum(portion => portion.plants.units) == total_at(lines[..at], level + 1)
    invariant is_possible(portions, lines[..at])
    invariant every portion in portions { is_nearest(portion, level + 1) }
    invariant every portion in portions {
      if has_more(portion) and next_turn(portion) == level + 1 { plants >= wanted }
    }

    // Once a tied line has been passed over, no later one takes a seed at this level.
    invariant every first, earlier in portions {
      every second, later in portions {
        if first < second and has_more(earlier) and next_turn(earlier) == level + 1 {
          later.seeds == 0 or last_turn(later) <= level
        }
      }
    }

    invariant if last < 0 {
      plants.units == total_at(lines, level)
    } else {
      gives_last_seed(portions, last)
        and last_turn(portions[last]) == level + 1
        and plants.units - portions[last].line.rate.units < wanted.units
    }

    proof one_seed_per_level(line, level)  // So one more seed is all that a line can be due.
    proof due_in_turn(line, level)  // This ties `seeds_at` to the turns that the claims speak of.
    var seeds = seeds_at(line, level)
    if plants < wanted and seeds_at(line, level + 1) > seeds {
      seeds += 1
      plants += line.rate
      spec last = at
    }

    portions.push(Portion { line, seeds, plants: line.rate * seeds })
  }

  proof no_level_gives_more(lines, level + 1)
  proof short_at_the_top(lines, level + 1, wanted.units)
  prove every other: List<Portion> {
    if is_possible(other, lines) and other.sum(portion => portion.plants.units) >= plants.units {
      unevenness(other) >= unevenness(portions)
    }
  } by {
    nearest_is_most_even(lines, portions, other, level + 1)
  }

  prove every at, line in lines { seeds_under(line.name, portions) == portions[at].seeds } by {
    only_portion_of_its_name(portions, at)
  }

  draw = Draw { minimum, portions, plants }
  if plants >= wanted { :reached(draw) } else { :out_of_reach(draw) }
}

fn refuse_repeats(lines: [Line]) {
  claim succeeds == lists_each_once(lines)
  claim if fails RepeatedLine { name } { lines.count(line => is_called(line, name)) >= 2 }

  var keys = Set<Text>()
  keys.reserve(lines.size)
  for at, line in lines {
    invariant every earlier in lines[..at] { keys.has(names.key(earlier.name)) }
    invariant every key in keys {
      any earlier in lines[..at] { names.key(earlier.name) == key }
    }

    if not keys.add(names.key(line.name)) { fail RepeatedLine { name: line.name } }
  }
}

// Whether the line has this name, or one that reads the same.
pub spec fn is_called(line: Line, name: Str) -> Bool { names.key(line.name) == names.key(name) }

// Whether no two of the lines have names that read the same.
pub spec fn lists_each_once(lines: [Line]) -> Bool {
  every at, line in lines {
    every other_at, other in lines { at == other_at or not is_called(line, other.name) }
  }
}

// All the seeds that these portions take from the line with this name.
pub spec fn seeds_under(name: Str, portions: [Portion]) -> Int {
  portions.sum(portion => if is_called(portion.line, name) { portion.seeds } else { 0 })
}

// The plants that could be expected from every seed above the reserves, in millionths.
pub spec fn most_millionths(lines: [Line]) -> Int {
  lines.sum(line => line.rate.units * max(line.stock - line.reserve, 0))
}

// The measure of evenness, where lower is more even. For a given total, it rises and falls with
// the variance of expected plants among the lines.
pub spec fn unevenness(portions: [Portion]) -> Int {
  portions.sum(portion => portion.plants.units * portion.plants.units)
}

// Whether these portions could be drawn from the lines without touching a reserve.
pub spec fn is_possible(portions: [Portion], lines: [Line]) -> Bool {
  portions.size == lines.size and every at, portion in portions {
    portion.line == lines[at]
      and portion.plants.units == portion.line.rate.units * portion.seeds
      and (portion.seeds == 0 or portion.line.stock - portion.seeds >= portion.line.reserve)
  }
}

// Whether the line could give another seed that may sprout.
pub spec fn has_more(portion: Portion) -> Bool {
  portion.line.rate > 0 and portion.line.stock - portion.seeds > portion.line.reserve
}

// A seed's turn is the level that's halfway between its line's expected plants without and with it.
pub spec fn last_turn(portion: Portion) -> Int { (2 * portion.seeds - 1) * portion.line.rate.units }
pub spec fn next_turn(portion: Portion) -> Int { (2 * portion.seeds + 1) * portion.line.rate.units }

// Whether this portion has the seed whose turn comes last of all that are drawn.
pub spec fn gives_last_seed(portions: [Portion], at: Int) -> Bool {
  0 <= at < portions.size and portions[at].seeds > 0 and every other_at, other in portions {
    other.seeds == 0
      or last_turn(other) < last_turn(portions[at])
      or (last_turn(other) == last_turn(portions[at]) and other_at <= at)
  }
}

// Expected plants per line, in halves of a millionth, so that half of any rate is a whole number.
type Level = Int where 0 <= it <= 2_000_000 * (max_minimum + 1)

// Returns the number of seeds whose expected plants are nearest to the level, with halves rounded
// up, or all of the line's usable seeds if that's fewer.
fn seeds_at(line: Line, level: Level) -> Seeds {
  claim result == due(line, level)

  rate = line.rate.units
  if rate == 0 { return 0 }
  min((level + rate) / (2 * rate), line.usable_seeds())
}

// Returns the plants that all the lines expect at a level, in millionths.
fn millionths_at(lines: [Line], level: Level) -> i128 {
  claim result == total_at(lines, level)

  var total: i128 = 0
  for at, line in lines {
    invariant 0 <= total <= at * Int.max_value()

    total += line.rate.units * seeds_at(line, level)
  }

  total
}

// Bisects for the highest level at which the lines fall short of the minimum, or returns 0 if the
// minimum is 0. It looks no further than half a plant above the minimum. By then any line that
// still had seeds would be enough alone, so if they're still short, they've all run out.
fn last_level_short_of(lines: [Line], minimum: Minimum) -> Level {
  spec top = 2_000_000 * minimum + 1_000_000

  claim result <= top
  claim if minimum == 0 {
    result == 0 and total_at(lines, 0) == 0
  } else {
    total_at(lines, result) < minimum * 1_000_000
  }

  claim result == top or total_at(lines, result + 1) >= minimum * 1_000_000

  wanted = Plants(minimum).units
  var low = 0, high = 2 * wanted + 1_000_000
  while low < high {
    invariant low == 0 or total_at(lines, low) < wanted           // The lines fall short at `low`,
    invariant high == top or total_at(lines, high + 1) >= wanted  // and don't above `high`.
    decreases high - low

    middle = high - (high - low) / 2
    if millionths_at(lines, middle) < wanted { low = middle } else { high = middle - 1 }
  }

  low
}
