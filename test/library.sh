#!/bin/sh
# Adds the library to a new project, as the README says to, and calls it from there. It runs in an
# empty folder.
set -eu
project=$(cd "$(dirname "$0")/.." && pwd)

stet new caller tool empty
cd caller
stet add "$project" village/exit_refunds
cp "$project/examples/village.json" src/
cat > src/main.stet <<'END'
import json
import village/exit_refunds { Plan, Village }

const example: [u8] = embed "village.json"

fn main() {
  plan = Plan.of(json.decode_strict<Village>(example))
  miss = plan.first_missed() else return
  Console.print("{miss.contract} will be {miss.shortfall} short on {miss.deadline}")
}
END

stet run src/main.stet > out
echo 'D4 will be 135000.00 short on 2027-09-30' | diff - out
