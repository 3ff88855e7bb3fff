// These tests run the real main on a simulated machine.
import server/scenarios { CommandResult, run_command }

const lines_csv = "line,stock,germination,reserve\nA,30,1,10\nB,30,0.5,10\n"

fn with_tool(scene: fn()) {
  scenarios.run(main, autostart: false, files: [("lines.csv", lines_csv)], scene)
}

fn refused(message: Str) -> CommandResult {
  CommandResult { exit_code: 2, stderr: "seed-draw: {message}\n" }
}

test "plans from a file or from standard input" with scenarios {
  stdout = """
    Line  Stock  Reserve  Germination  Draw  Left  Expected plants  Note
    A        30       10          1.0    14    16             14.0
    B        30       10          0.5    20    10             10.0  no more to spare

    The minimum of 24 is reached: draw 34 seeds, and expect 24 plants.

    """
  with_tool(() => {
    expect run_command("--minimum 24 lines.csv") == CommandResult { stdout }
    expect run_command("-m 24", input: lines_csv) == CommandResult { stdout }
    expect run_command("-m 24 -", input: lines_csv) == CommandResult { stdout }
  })
}

test "exits with 1 if the minimum is out of reach" with scenarios {
  stdout = """
    Line  Stock  Reserve  Germination  Draw  Left  Expected plants  Note
    A        30       10          1.0    20    10             20.0  no more to spare
    B        30       10          0.5    20    10             10.0  no more to spare

    The minimum of 31 is OUT OF REACH.
    The most that can be expected is 30 plants, by drawing 40 seeds.

    """
  with_tool(() => {
    expect run_command("-m 31 lines.csv") == CommandResult { exit_code: 1, stdout }
  })
}

test "a mistake exits with 2, and prints no plan" with scenarios {
  with_tool(() => {
    expect run_command("lines.csv") == refused("--minimum is needed (see --help)")
    expect run_command("-m -1 lines.csv")
      == refused("--minimum must be 0 to 1000000000000 (see --help)")
    expect run_command("-m 1 absent.csv") == refused(`"absent.csv": no such file or folder`)
    expect run_command("-m 1", input: "{lines_csv}A,30,1,10\n")
      == refused(`row 4: line "A" is already listed in row 2`)
    expect run_command("-m 1", input: "{lines_csv}C,30\n")
      == refused("a row has a different number of cells than the header, on line 4")
  })
}

test "a sheet that isn't UTF-8 is refused" with scenarios {
  with_tool(() => {
    scenarios.write_file("latin.csv", concat([lines_csv, "caf", [0xe9], ",9,1,5\n"]))
    expect run_command("-m 1 latin.csv") == refused("the sheet isn't UTF-8 text")
  })
}

type Few = Int where 0 <= it <= 30
type Percent = Int where 0 <= it <= 100
type Rows = List<(Few, Percent, Few)> where it.size <= 5

test "for any sheet, the exit code and the printed draw follow from its stocks" (
  rows: Rows,
  minimum: Few,
) with scenarios {
  var input = "reserve,germination,line,stock\n", most_hundredths = 0
  for at, (stock, percent, reserve) in rows {
    input.add("{reserve},{percent}%,L{at},{stock}\n")
    most_hundredths += percent * max(stock - reserve, 0)
  }

  with_tool(() => {
    result = run_command("-m {minimum}", input: input)
    printed = result.stdout.lines()
    var hundredths = 0
    for at, (stock, percent, reserve) in rows {
      cells = printed[at + 1].words().list()
      drawn = cells[4].to_int() else panic("Draw isn't a number")
      expect cells[0] == "L{at}" and cells[5] == "{stock - drawn}"
      expect drawn == 0 or (stock - drawn >= reserve and percent > 0)
      hundredths += percent * drawn
    }

    verdict = printed[rows.size + 2]
    if most_hundredths >= minimum * 100 {
      expect result.exit_code == 0 and hundredths / 100 == minimum
      expect verdict.starts_with("The minimum of {minimum} is reached")
    } else {
      expect result.exit_code == 1 and hundredths == most_hundredths
      expect verdict == "The minimum of {minimum} is OUT OF REACH."
    }
  })
}

test "a line is refused if it's listed again under a name that prints the same" with scenarios {
  (first, again) = each(("A", "A\u{200e}"), ("caf\u{e9}", "cafe\u{301}"), ("A 1", "A\u{a0}1"))
  input = "line,stock,germination,reserve\n{first},10,1,5\n{again},10,1,5\n"
  with_tool(() => {
    result = run_command("-m 10", input: input)
    expect result.exit_code == 2 and result.stdout == ""
    expect result.stderr.ends_with("is already listed in row 2\n")
  })
}

test "--help exits with 0, and plans nothing" with scenarios {
  with_tool(() => {
    result = run_command("--help -m 31 lines.csv")
    expect result.exit_code == 0 and result.stdout.starts_with("usage: seed-draw")
    expect not result.stdout.contains("The minimum of")
  })
}
