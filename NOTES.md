# Notes

## Open questions
- **From which day is an appeal against silence counted?** The spec doesn't say. It's counted from
  the deadline that was missed, and not from the day after, since a last day that's shown too early
  does less harm than one that's shown too late.
- **Does the rule on late extensions cover other late letters?** It's taken to. A question, a fee
  demand or a transfer that comes after the deadline leaves the right of appeal as it was.

## What must always hold
1. Every item that I asked for is in the report once, with one status.
2. An answer to one item never stops the clock on another, or changes anything else about it.
3. An extension that's announced after its deadline has passed never takes away a right of appeal.
4. Nor does a question, a fee demand, a transfer or a first batch of records.
5. I'm never told that I have longer to appeal than the jurisdiction gives me.
6. Records that have arrived stay on the list, whatever happens later.
