// Calls the planner as a library.

import planner { Line }

fn main() {
  lines = [
    Line { name: "ridge", stock: 400, rate: 0.9, reserve: 50 },
    Line { name: "creek", stock: 400, rate: 0.45, reserve: 50 },
  ]

  match planner.plan(lines, 90) {
    :reached(draw) => for portion in draw.portions {
      Console.print("{portion.line.name}: {portion.seeds} seeds")
    }
    :out_of_reach(draw) => Console.print("at most {draw.plants} plants can be expected")
  }
}
