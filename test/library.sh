#!/bin/sh
# Adds the library to another project, as README.md says to, and calls it from there. It runs in an
# empty folder.
set -eu

library=$(cd "$(dirname "$0")/.." && pwd)
stet new caller tool empty
cd caller
stet add "$library" civic/records
cp "$library/sample/rules.json" "$library/sample/history.json" src/

cat > src/main.stet <<'END'
import time { Date }
import civic/records

const rules: [u8] = embed "rules.json"
const history: [u8] = embed "history.json"

fn main() {
  today = Date.parse("2026-04-08") else panic("it's a date")
  book = records.read_rules(rules)
  Console.print(records.write_report(records.assess(book, records.read_history(history), today)))

  // A request can be built as a value, and a mistake in one can be caught.
  request = records.Request { id: "R", agency: "Water", sent: today, items: [records.Item { id: "a" }] }
  _ = records.assess(book, [request], today) catch records.Mistake(mistake) {
    Console.print("{mistake}")
    return
  }
}
END

stet run src/main.stet > printed
{
  cat "$library/sample/report.txt"
  printf '\nrequest "R": no jurisdiction lists the agency "Water"\n'
} | diff - printed
