#!/bin/sh
# Adds the library to a new project, as a user would, and runs programs that import it.
set -eu

library=$(cd "$(dirname "$0")/.." && pwd)
scratch=$(mktemp -d)
trap 'rm -rf "$scratch"' EXIT

stet new "$scratch/user" tool empty
cd "$scratch/user"
stet add "$library" fx/ladder
cp "$library/examples/desk.json" src/

# Runs one of the examples as the new project's main. There the library's name has its scope.
run_example() {
  sed 's|^import ladder|import fx/ladder|' "$library/examples/$1" > src/main.stet
  stet run src/main.stet > printed
}

run_example three_months.stet
diff - printed <<'END'
SPOT settles on 2027-03-31, 0 days from spot
3M settles on 2027-06-30, 91 days from spot
END
