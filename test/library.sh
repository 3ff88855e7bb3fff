#!/bin/sh
# Uses the library as another project would.
set -eu

library=$(cd "$(dirname "$0")/.." && pwd)
scratch=$(mktemp -d)
trap 'rm -rf "$scratch"' EXIT
cd "$scratch"

stet new user tool empty > /dev/null
cd user
stet add "$library" bank/planner
