#!/bin/sh
# Adds the library to a project of its own, and calls it from there as a user would.
set -eu

library=$(cd "$(dirname "$0")/.." && pwd)
scratch=$(mktemp -d)
trap 'rm -rf "$scratch"' EXIT
cd "$scratch"

stet new docket tool empty > /dev/null
cd docket
stet add "$library" clerk/court_fees
cp "$library/examples/schedule.json" "$library/examples/lawsuit.json" src/

cat > src/main.stet <<'END'
import json
import clerk/court_fees { Lawsuit, NameError, Schedule }
import clerk/court_fees/explanation

const schedule_json: Str = embed "schedule.json"
const lawsuit_json: Str = embed "lawsuit.json"

fn main() {
  schedule = json.decode_strict<Schedule>(schedule_json)
  lawsuit = json.decode_strict<Lawsuit>(lawsuit_json)
  Console.print(explanation.explain(lawsuit, schedule).trim_end())
  Console.print(json.pretty(json.encode(court_fees.assess(lawsuit, schedule))))

  _ = court_fees.assess(Lawsuit { ..lawsuit, defendants: [] }, schedule) catch NameError(error) {
    Console.print("{error}")
  }
}
END

stet run > printed
{
  cat "$library/examples/output.txt" "$library/examples/output.json"
  echo 'the lawsuit has no party named "Corbel Ltd"'
} | diff - printed
