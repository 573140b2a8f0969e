# Notes

## What must always hold
1. Every item that I asked for is in the report once, with one status.
2. An answer to one item never stops the clock on another, or changes anything else about it.
3. A right of appeal is never taken away by an extension that's announced after its deadline, or by
   a question, a fee demand, a transfer, a batch of records, a grant or a promise.
4. I'm never told that I have longer to appeal than the jurisdiction gives me.
5. Records that have arrived stay on the list, whatever happens later.
6. Nothing that an agency sends moves an ordered day or stops its clock, short of deciding, closing
   a grant with `produced`, passing the item to another jurisdiction, or passing it on after missing
   that day.
7. A ruling that counts, and isn't a full win, always shows me my right to the next level, if there
   is one.
8. A grant never shows an item as released. While it's open, the item has a clock.
9. No extension makes a due date earlier, and one that I didn't agree to never takes it past the
   jurisdiction's limit.
10. An agreed day never gives way to an earlier due date without a remark.
11. While an agency is still on a missed deadline that it took over, no other agency of its
    jurisdiction can take away my right or appeal over that silence.
12. Nothing that an agency sends, short of `released`, ends my right or appeal over what it withheld
    in part.

## Other rules
Periods and extensions
- A period doesn't count its first day, and its last day is still in time. A month from the 31st
  ends on the last day of a shorter month.
- An extension without agreement is cut back to the limit. That's counted from the day on which the
  time would end with its pauses, but with no extension and no roll off a closed day. So such an
  extension adds nothing to an agreed day that's past the limit.
- An extension is ignored if the body has no deadline, and a late one is ignored even where silence
  isn't refusal. One of an ordered day is said to add no time that the rules allow.
- The day in an extension that comes during a pause allows for the pause so far. Only the rest of
  the pause is added to it, unless the pause alone would have given a later day.
- An agreed day is never cut back to the limit, even after a pause, and stays through a
  transfer that keeps the clock. A decision ends it with no remark.
- An event that drops an agreed day gets its remark if the new due date, even an ordered one, is
  before that day as rolled and moved. Time that was added later without agreement doesn't count,
  and a stopped clock is compared as if it ran on from the event. No later clock is compared with a
  day that has been ended or dropped.

Questions and fees
- A stopped clock can't be missed. It waits for both a question and a fee, and then runs with the
  time that it had left, or from the start. The time left is counted in working days only if the
  time to answer is.
- A question or a fee that comes after the deadline, or on an ordered clock, is owed but doesn't
  stop the clock. It gets a remark if it otherwise would have.
- A second question or fee demand replaces the first. A decision or a transfer ends both.
- Missing your own day to reply or pay changes nothing. Record `closed` if the agency closes it.
- A waiver ends the rights and appeals over that agency's fees, even paid ones, apart from the
  earlier fees that README.md describes. An appeal is over each fee whose right it used up, even a
  lapsed one. A payment that's ignored doesn't make a fee paid, and a waiver that ends nothing is
  ignored.
- A full win over a fee cancels it, and any demand that only replaced it while it was unpaid. Any
  other fee that was demanded after the appeal was first filed stays owed. After a partial win, the
  fee is still owed.

Transfers
- A transfer after a decision starts a new clock. One that hands on a missed deadline gives no
  second right: the silence is appealed as the first agency's.
- Up to and including an ordered day, another agency of the jurisdiction takes over that day, on the
  same terms. The transfer gets a remark if it would otherwise have restarted the clock.
- A fee demand, a waiver, a partial grant or a decision from an agency that doesn't have the item
  counts for appeals against that agency, and for nothing else. Such a fee isn't listed as owed. Its
  other letters are ignored, apart from the records that they bring.

Decisions
- Neither a full release nor a batch can be appealed. Record a release that looks incomplete as
  `partly_released`, and make a batch that has its own time to appeal an item of its own.
- An agency's decision ends the rights and appeals over its own silence, at every level, unless
  another agency of its jurisdiction has the item and is on a missed deadline that it took over.
  Then it ends none over any silence, and no chance of a ruling on one. So a former agency's refusal
  can leave two rights open, and an appeal then needs `about`.
- A full release also ends those over that agency's earlier decisions and, if it has the item, those
  over any agency's silence.
- An appeal over silence that a decision short of a full release has ended isn't shown, but a ruling
  on it counts, once, if no pending appeal fits. The right against the decision stays. The ruling
  sets a deadline only if it orders a day, though a win at a higher level gives the usual time. A
  full release that would have ended the appeal ends this chance, as does withdrawing the item.
  Other letters about an ended appeal are ignored.

Grants
- A grant starts the clock to produce, in place of the clock to answer, and missing it is the
  agency's silence. The old clock stays if there's no `produce`, if its day was ordered, or if a
  grant was already open. After a decision, a grant reopens the item, with the time to produce, or
  else the time to answer.
- A grant replaces any open one, along with its promised day. It ends no appeal, even over silence.
- A grant ends an open question, and a clock that stays keeps the time that it had left. An unpaid
  fee stays owed, and stops the new clock if it had stopped the old.
- `produced` closes a full grant as `released` would, and a partial one as `partly_released` would,
  except that it gives no new right, and ends none over the decisions of an agency that has ever
  granted the item in part or partly released it. That's so even if the agency didn't have the item
  then, or has fully released it since.
- With no open grant, `promised` and `produced` are ignored.
- A grant is ended by a decision, the item's withdrawal, or a transfer that doesn't keep the clock.
  A partial one is also ended by a ruling over a decision that sets a deadline. Other rulings leave
  it open, and the agency's usual time is then its time to produce, if it has one.
- Missing an ordered day is a refusal as `produce` says if the ruling left a grant open, and as
  `answer` says if the grant came after the order.

Appeals and rulings
- The time to appeal silence counts from the deadline that was missed, and not from the day after.
- An appeal follows the rules of the agency that it's against, even after a transfer.
- An appeal uses up every right against the same agency, over the same subject and at the same
  level, such as those against two of its refusals, and no other. Withdrawing it doesn't bring them
  back.
- An appeal that's filed late is followed, with a remark. One with no right behind it is ignored.
- An appeal that's taken higher because of silence is no longer pending at the lower level, and the
  lower body's ruling on it is ignored, with a remark.
- A full or partial win over silence or a decision gives the agency its usual time again, even in
  place of an ordered day. Any ruling that orders an answer by a day, even a dismissal or one on a
  fee, gives it that day instead. Its earlier question or fee is still owed, but doesn't stop the
  new clock.
- Where the item has moved on, such a ruling over a silence or a decision depends on who has it:
  - An agency of the same jurisdiction that took over a missed deadline, and has had no new one
    since, keeps the item and gets the new day. Missing that is its own silence.
  - Any other agency that's still working on the item keeps its own clock.
  - From an agency that has decided, the item comes back, and its demands end.
- A ruling on a fee never brings the item back, or sets another agency's clock.

The report
- A pending appeal decides the status. Otherwise a missed deadline comes first, then a fee, then a
  question, and then an open grant. A fee that follows a decision leaves the status as decided.
  Every clock, demand and right is listed whatever the status is.
- "Records to chase" is in the items' order. "Replies and fees that you owe" is listed earliest
  first, and then in the items' order, and leaves out any that has no day to reply by.
- The list of silences has each clock that's now refused by silence, and each earlier silence that
  can still be appealed. It says that records were due only of an open grant's clock, and otherwise
  that an answer was.
- A withdrawn item stays withdrawn, and has no rights, appeals or demands.
- An event that's said to be ignored changes nothing, though records that came with it are listed.
- An event after the report's day isn't counted, and gets a remark.
- An unknown field, item or agency, a repeated id, an event before its request, an order for an
  answer before its ruling, a day promised before its letter, an agreed extension with no `until`,
  or a deadline after the year 9999 makes the whole file be refused.
