# Reviews
The owner has since decided cases 2, 3 and 11 to 14, and NOTES.md has their rules. The other cases
stay as they are, except that the agreed day in 15 is now dropped with a remark.

## 2027-01-09, after agreed extensions
**No bug found.**

Tried, through the built command and a project that calls the library:
- About 35 histories by hand, where extensions meet closed days, pauses, questions, grants, orders,
  transfers and appeals, and at the gaps that README.md and NOTES.md name.
- 150,000 random histories of extensions, pauses and transfers, under 1,000 sets of periods and
  holidays, against a separate count of the limit and the agreed day. Each was run again without
  each of its extensions. None passed the limit without agreement, and the only surprise is 1 below.
- 30,000 random histories of most kinds of event, on three days: no panic and no stuck clock.
- Misspelled, null and repeated fields, impossible dates, control characters, a byte order mark, a
  link, a pipe, a full disk, and files that were empty, cut short, doubled or swapped.
- The years 1 and 9999, and 5,000 to 6,000 events on one item, which took about a second at most.

### For the owner to decide
Each follows a written rule, but could hurt a volunteer. Unless it says otherwise, each has one item
sent to Alder Police on 2026-03-02, under sample/rules.json, and its days are in 2026.

1. **Agreeing to a day that the agency has already announced doesn't protect it.** Set the answer's
   `extend_by` to `"10 days"`. Extended 03-04 (so to 03-26), agreed 03-05 to 03-26, fee demanded
   03-09 and paid 03-13: it's due by 03-30. Without the letter of 03-04, it's due by 04-01. The
   agreement is ignored as adding no time, with a remark, so the pause is cut back to the limit.
   Over the whole history, an extension has made the due date earlier, which rule 12 may be meant to
   forbid. I saw it only where `within` and `extend_by` are in different units.
2. **An agreed day can be dropped with no remark,** and an appeal is then offered weeks before the
   day that both sides expect. Agreed 03-10 to 06-30, and granted 03-12: it's refused by silence
   after 04-01. Clarification asked 03-05, and then on 03-10 both agreed to 04-30 and, listed next,
   clarified: it's refused by silence after 03-24.
3. **An agreement that's a day late, or is on an ordered day, is ignored** (NOTES.md's open
   questions). Agreed 03-17 to 04-30: the report urges an appeal by 04-15. State Roads stays overdue
   in such a case, though there's no right of appeal to protect. On an ordered day, the remark says
   that the letter "adds no time that the rules allow", and doesn't mention the order.
4. **The newer of two alike appeals can't be extended.** Refused 03-04, appealed 03-05, partly
   released 03-09, appealed 03-10, and two `appeal_extended` of 03-11, each agreed to 04-30. Both go
   to the older appeal, and the newer is refused by silence after 03-24.
5. **A day that's agreed on a weekend can swallow a pause.** Agreed 03-10 to Saturday 04-04, it's
   due by Monday 04-06, and still is after a fee that's demanded 03-11 and paid 03-12. Agreed to
   that Monday, the same pause gives 04-07. A second letter that moves the Saturday to the Monday
   gets no remark, though the due date stays the same.
6. **A partial grant can leave nothing to appeal.** Granted in part 03-04, and produced 05-01: the
   right lapsed on 04-06, before anyone saw what was withheld.
7. **A decision drops an unpaid fee.** A fee and then `partly_released`, both on 03-04: the fee is
   no longer shown as owed, and there's no remark.
8. **A question with no `reply_within` is never in the list of what you owe.** One of 03-04 still
   has the clock stopped on 12-02, and shows only in the item's own lines.
9. **Nothing warns that the holidays have run out.** Sent 2027-12-20, it's refused by silence after
   2028-01-03, counted with no holidays, since the sample lists only those of 2026.
10. **A day of 9999-12-31, for "no end", gets the whole file refused** once a pause moves it. The
    message names the request.

## 2027-01-09, a second look: appeals, fees, the report and the command
**No bug found.**

Tried, where the review above didn't look:
- About 35 histories by hand, mostly of appeals, fees and grants that meet transfers and rulings.
- 20,000 random histories of 16 events, under 100 sets of rules with other weekends and with bodies
  that two jurisdictions share. Each appeal was drawn mostly from the rights then shown. An ignored
  event changed nothing, a demand never touched an appeal's clock, and a withdrawn item stayed so.
  Shuffling the days, adding another item's events, or asking for an earlier day changed no answer.
  The printed report's lists, due dates and rights agreed with the JSON.
- Today's date under 14 settings of `TZ`, odd options and periods, a field from another kind of
  event, and text that looks like a line of the report.
- Rules and events built as values in another project, and written to JSON and read back.
- 20,000 requests, with 10,000 holidays or 20,000 jurisdictions, in 0.3 seconds. One very wide
  request is slow: with 20 letters that each name every item, 1,000 items took 0.5 seconds, 4,000
  took 7, and 10,000 took 51. I didn't count that, as no volunteer's request is so wide.

### For the owner to decide
These go on from the list above, on the same terms, worst first.

11. **An item can be refused by silence with nothing to appeal.** Transferred late, on 03-18, to
    Alder Parks, and on 03-20 `released` with `agency` Alder Police, for its own part. That ends the
    only right, which was against the Police. Parks still has the item and has never answered, but
    there's no right against it, and an appeal of 03-23 is ignored. If the silence was appealed on
    03-19, that appeal ends too, and the Clerk's order of 03-25 is ignored.
12. **Waiving one fee ends the appeal over another, with no remark.** $500 demanded 03-03, paid
    03-04 and appealed 03-05. Then $5 demanded 03-09 and waived 03-10. The appeal over the $500 is
    gone, and a dismissal of 03-12 is ignored, so the right to go to the Ombudsman isn't shown.
13. **A second `granted` without `in_part` can end an appeal over what was withheld,** with no
    remark. Granted in part 03-04, appealed 03-05, granted 03-09 and produced 03-10: it's released,
    with no appeal and no right. So it is if the first letter was `partly_released`.
14. **A right that lapsed long ago makes a later appeal ambiguous.** A fee demanded 03-03 and paid
    03-04, refused 05-04, appealed 05-05 with no `about`, and dismissed 05-12. Both are ignored, with
    remarks, though only one right was open. On 07-01 there's no warning that the right to go to the
    Ombudsman lapses on 07-13, as there is with `about`.
15. **A second win can put off an ordered day,** with no remark. Refused 03-04, appealed 03-05, and
    partly allowed 03-06 with an order for 03-25. Taken to the Ombudsman 03-09, and allowed 03-24
    with no `until`: it's due by 04-08. A win also drops an agreed day, as in 2. Silence appealed
    03-17, granted 03-18, agreed 03-20 to 06-30, and allowed 03-25: the records are due by 04-14.
16. **A real order is ignored if the program saw no right behind the appeal.** Sent to State Roads,
    appealed to the Records Board 04-10 while overdue, and allowed 04-20 with an order for 05-01.
    Both are ignored, with remarks, and the ordered day isn't shown.
17. **The limit on extensions runs from a closed day, and not from the due date that's shown.**
    Granted 03-09, the records are due by Monday 03-30, rolled from Sunday. An extension of 03-25 to
    04-09, which is 10 days from that Monday, is cut back to 04-08, and on 04-09 an appeal is offered.
18. **The report can say what didn't happen.** After a late transfer on 03-18, "Alder Parks had to
    answer by 2026-03-16", before it had the item. Transferred 03-04, and `released` 03-05 with
    `agency` Alder Police and no `records`: "all of the records" arrived, while Parks has yet to answer.
19. **Records are chased during an agreed extension.** Granted 03-10 and promised by 03-20, and
    agreed 03-18 to 05-15: on 04-01 it's under "Records to chase", unless `promised` is recorded too.
