#!/bin/sh
# Uses the library as another project would.
set -eu

library=$(cd "$(dirname "$0")/.." && pwd)
scratch=$(mktemp -d)
trap 'rm -rf "$scratch"' EXIT
cd "$scratch"

stet new user tool empty > /dev/null
cd user
stet add "$library" bank/planner

# It can call each module that the README offers.
cat > src/main.stet <<'END'
import bank/planner { Line }
import bank/planner/report
import bank/planner/sheet

fn main() {
  var lines = sheet.parse("line,stock,germination,reserve\nridge,400,90%,50\n")
  lines.push(Line { name: "creek", stock: 400, rate: 0.45, reserve: 50 })
  Console.print(report.render(planner.plan(lines, 90)).trim_end())
}
END
stet run src/main.stet > printed
diff - printed <<'END'
Line   Stock  Reserve  Germination  Draw  Left  Expected plants  Note
ridge    400       50         0.90    50   350            45.00
creek    400       50         0.45   100   300            45.00

The minimum of 90 is reached: draw 150 seeds, and expect 90 plants.
END
