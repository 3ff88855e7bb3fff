# Seed sample draw planner

Plans how many seeds to draw from each maternal line when a seed collection is regenerated. It
reaches a minimum number of expected plants, spreads them as evenly as stocks allow, and never
draws a line below its reserve. It's a Stet library, with a small command that drives it.

## The command

    stet build src/seed-draw/main.stet -o tmp/seed-draw
    tmp/seed-draw --minimum 150 examples/lines.csv

```text
Line      Stock  Reserve  Germination  Draw  Left  Expected plants  Note
ridge-1     400       50         0.90    49   351            44.10
ridge-2     400       50         0.45    98   302            44.10
creek-1      80       50         0.60    30    50            18.00  no more to spare
creek-2     300       50         0.00     0   300             0.00  can't sprout
meadow-1    500      100         0.75    59   441            44.25

The minimum of 150 is reached: draw 236 seeds, and expect 150.45 plants.
```

With `--minimum 1000`, the table draws every spare seed that can sprout, and the report ends:

```text
The minimum of 1,000 is OUT OF REACH.
The most that can be expected is 790.5 plants, by drawing 1,130 seeds.
```

The minimum is a whole number from 0 to a trillion. The sheet is UTF-8 CSV, and is read from
standard input if no file is named. Its header names these columns, in any order and any case.
Other columns are ignored.

| Column | What it holds |
|-|-|
| `line` | A name that no other row has, even with other spacing or invisible characters |
| `stock` | The seeds in storage, as a whole number |
| `germination` | A fraction from 0 to 1 with up to 6 decimal places, such as `0.75`, or a percentage with up to 4, such as `75%` |
| `reserve` | The seeds to leave in storage, as a whole number |

The exit code is 0 if the minimum is reached, 1 if it's out of reach, 2 for a mistake in the command
line or the sheet, and 3 if the plan couldn't be printed. `--help` also exits with 0.

## The library

Add it to your own project with `stet add DIR bank/planner`, where DIR is this folder and `bank` is
any scope that you choose. Then import `bank/planner`, and if you need them, `bank/planner/sheet` and
`bank/planner/report`. None of them does any input or output.
[examples/demo.stet](examples/demo.stet) is a whole program that calls [the planner](planner.stet):

```stet
lines = [
  Line { name: "ridge", stock: 400, rate: 0.9, reserve: 50 },
  Line { name: "creek", stock: 400, rate: 0.45, reserve: 50 },
]

match planner.plan(lines, 90) {
  :reached(draw) => for portion in draw.portions {
    Console.print("{portion.line.name}: {portion.seeds} seeds")
  }
  :out_of_reach(draw) => Console.print("at most {draw.plants} plants can be expected")
}
```

That prints `ridge: 50 seeds` and `creek: 100 seeds`. `sheet.parse` reads lines from CSV text, and
`report.render(plan)` writes the command's report, for the minimum that the plan was made for.
`plan` fails with `RepeatedLine` if two lines have names that read the same.

## How the draw is chosen

- **Evenness** is measured by the sum of the squares of each line's expected plants, and lower is
  more even. For a given total, that's the same as the lowest variance among the lines.
- **The method.** Picture a common level of expected plants that rises from zero. Each line sows the
  whole number of seeds that comes nearest to it, or all that it can spare. So seed number k of a
  line has its turn at (k − ½) × its rate. Seeds are drawn in turn until the minimum is reached.
- **Ties.** If two seeds have the same turn, the line that's listed first gives its seed first.

Seeds are whole, so the total may be a little over the minimum. Another draw might land closer to
it, and be more even or take fewer seeds, and the planner doesn't look for one. Expected plants are
an average, and a real sowing may give fewer, so put any safety margin into the minimum.

## What's proved, and what's tested

**The plan.** These are proved of `planner.plan`, for all lines and every minimum:
- It refuses a list if two of its lines have the same name, and accepts every other list.
- No seed comes out of a reserve, even if you add up all that's listed under one name. None comes
  from a line that can't sprout.
- Each line's expected plants are its seeds times its rate, and the total is their sum.
- If the stocks can give the minimum, the draw reaches it, and passes it by less than one plant. No
  seed is drawn after the one that reaches it.
- If they can't, the plan says so, and its draw expects the most plants that the stocks allow.
- No other draw that keeps the reserves, and expects at least as many plants as this one, is more
  even.
- Seeds are drawn in turn, with ties broken as above.
- A poorer sprouter never gets fewer seeds than a better one, unless it has run out or can't sprout.
- It always finishes, and never overflows or panics.

Which names count as the same is only tested, and no check can tell that two names which read
differently mean one line. The tests also compare the planner with a model that draws one seed at a
time.

**The report.** These are proved, for every plan:
- Each line has a row of cells that give its figures exactly, with nothing rounded. Draw and Left
  add up to Stock, and Left is at least Reserve wherever a seed is drawn.
- A row has a note just when its line can't give another seed that may sprout, and the note is true.
- The verdict gives the plan's own minimum, and the exact totals of the rows' seeds and plants. It
  says "reached" just when those plants come to the minimum.
- Writing the report never panics.

Laying the cells out as a table under their headings is only tested, by reading back the reports of
generated lines. Only the planner can make or change a `Draw`. If a caller relabels one, as by
putting a short draw in `:reached`, a check at run time panics.

**The sheet.** It's proved that `sheet.parse` never gives two lines the same name and never panics,
and that a cell's count or rate is the number that the standard library reads there, with nothing
rounded. The rest is only tested: that a good sheet is accepted with all its rows, that each cell
comes from the right column, that spaces are dropped, and what a refusal says.

**The command.** It's proved to plan the lines that `sheet.parse` gave it, for the minimum that was
asked for. Unless it's asked for `--help`, it exits with 0 or 1 only after printing that plan's whole
report, and 0 means that the minimum is reached. Reading the file, and which mistakes exit with 2 or
3, are only tested. The tests run the command on generated sheets, and the built program on 200,000
lines.
