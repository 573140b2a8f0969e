# Reviews

## 2027-01-09, after agreed extensions
**No bug found.**

Tried, through the built command and a project that calls the library:
- About 35 histories by hand, where extensions meet closed days, pauses, questions, grants, orders,
  transfers and appeals, and at the gaps that README.md and NOTES.md name.
- 150,000 random histories of extensions, pauses and transfers, under 1,000 sets of periods and
  holidays, against a separate count of the limit and the agreed day. Each was run again without
  each of its extensions. None passed the limit without agreement, and the only surprise is 1 below.
- 30,000 random histories of most kinds of event, on three days: no panic and no stuck clock.
- Misspelled, null and repeated fields, impossible dates, control characters, a byte order mark, a
  link, a pipe, a full disk, and files that were empty, cut short, doubled or swapped.
- The years 1 and 9999, and 5,000 to 6,000 events on one item, which took about a second at most.

### For the owner to decide
Each follows a written rule, but could hurt a volunteer. Unless it says otherwise, each has one item
sent to Alder Police on 2026-03-02, under sample/rules.json, and its days are in 2026.

1. **Agreeing to a day that the agency has already announced doesn't protect it.** Set the answer's
   `extend_by` to `"10 days"`. Extended 03-04 (so to 03-26), agreed 03-05 to 03-26, fee demanded
   03-09 and paid 03-13: it's due by 03-30. Without the letter of 03-04, it's due by 04-01. The
   agreement is ignored as adding no time, with a remark, so the pause is cut back to the limit.
   Over the whole history, an extension has made the due date earlier, which rule 12 may be meant to
   forbid. I saw it only where `within` and `extend_by` are in different units.
2. **An agreed day can be dropped with no remark,** and an appeal is then offered weeks before the
   day that both sides expect. Agreed 03-10 to 06-30, and granted 03-12: it's refused by silence
   after 04-01. Clarification asked 03-05, and then on 03-10 both agreed to 04-30 and, listed next,
   clarified: it's refused by silence after 03-24.
3. **An agreement that's a day late, or is on an ordered day, is ignored** (NOTES.md's open
   questions). Agreed 03-17 to 04-30: the report urges an appeal by 04-15. State Roads stays overdue
   in such a case, though there's no right of appeal to protect. On an ordered day, the remark says
   that the letter "adds no time that the rules allow", and doesn't mention the order.
4. **The newer of two alike appeals can't be extended.** Refused 03-04, appealed 03-05, partly
   released 03-09, appealed 03-10, and two `appeal_extended` of 03-11, each agreed to 04-30. Both go
   to the older appeal, and the newer is refused by silence after 03-24.
5. **A day that's agreed on a weekend can swallow a pause.** Agreed 03-10 to Saturday 04-04, it's
   due by Monday 04-06, and still is after a fee that's demanded 03-11 and paid 03-12. Agreed to
   that Monday, the same pause gives 04-07. A second letter that moves the Saturday to the Monday
   gets no remark, though the due date stays the same.
6. **A partial grant can leave nothing to appeal.** Granted in part 03-04, and produced 05-01: the
   right lapsed on 04-06, before anyone saw what was withheld.
7. **A decision drops an unpaid fee.** A fee and then `partly_released`, both on 03-04: the fee is
   no longer shown as owed, and there's no remark.
8. **A question with no `reply_within` is never in the list of what you owe.** One of 03-04 still
   has the clock stopped on 12-02, and shows only in the item's own lines.
9. **Nothing warns that the holidays have run out.** Sent 2027-12-20, it's refused by silence after
   2028-01-03, counted with no holidays, since the sample lists only those of 2026.
10. **A day of 9999-12-31, for "no end", gets the whole file refused** once a pause moves it. The
    message names the request.
