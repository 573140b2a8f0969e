#!/bin/sh
# Checks that AGENTS.md, the guide for the next programmer, leads to each part of the project.
set -eu

cd "$(dirname "$0")/.."
fail() { echo "AGENTS.md $1"; exit 1; }

[ "$(head -n 1 AGENTS.md)" = "# Working here" ] || fail 'lacks the heading "Working here"'
map=$(sed '1d;/^$/,$d' AGENTS.md)

# The first paragraph names the file or folder $1, and $2 is found there.
leads_to() {
  echo "$map" | grep -qwF "$1" || fail "doesn't name $1 in its first paragraph"
  grep -qrF "$2" "$1" || fail "names $1, which doesn't have '$2'"
}

leads_to records.stet 'pub module'
leads_to src/main.stet 'fn main('
leads_to src/standing.stet 'fn assess('
leads_to src/track.stet 'fn Track.record('
leads_to src/track_demands.stet 'fn Track.demand('
leads_to src/track_decisions.stet 'fn Track.decide('
leads_to src/track_appeals.stet 'fn Track.file('
leads_to src/standing_rules.stet 'spec fn'
leads_to src/proofs/ 'Lemmas'
leads_to src/examples/ 'test "'
leads_to src/standing.tests 'test "'
leads_to test/ 'PROGRAM'

# One rule, which fees a waiver spares: in words, for the prover, in code and in examples.
leads_to README.md 'A waiver leaves'
leads_to NOTES.md 'A waiver ends'
leads_to src/track_rules.stet 'fn spares_earlier_fees('
leads_to src/track_terms.stet 'fn keeps_earlier_fees('
leads_to src/fee_ledger.stet 'fn FeeLedger.spares('
leads_to src/examples/fees.tests 'waiver'

advice='`stet doc first tool` prints the guide to the language and to tools, in pieces. If your context has been summarized, read `stet doc BRIEF.rust BRIEF.prelude` again before you write more.

From the start, write a claim for each rule that your users rely on, and keep it true as the code changes.

The limits in package.stet list the hosts, files and programs that your code may use.'
[ "$(sed '1,/^$/d' AGENTS.md)" = "$advice" ] || fail "doesn't end with its three paragraphs of advice"
