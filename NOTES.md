# Notes

## What must always hold
1. Every item that I asked for is in the report once, with one status.
2. An answer to one item never stops the clock on another, or changes anything else about it.
3. An extension that's announced after its deadline has passed never takes away a right of appeal.
4. Nor does a question, a fee demand, a transfer or a first batch of records.
5. I'm never told that I have longer to appeal than the jurisdiction gives me.
6. Records that have arrived stay on the list, whatever happens later.
7. Nothing that an agency sends makes an ordered day later or stops its clock, short of deciding,
   passing the item to another jurisdiction, or passing it on after missing that day.
8. A ruling that counts, and isn't a full win, always shows me my right to the next level, if there
   is one.
9. A grant never shows an item as released. While it's open, the item has a clock.
10. No grant or promise takes away a right of appeal, or moves an ordered day.
11. An extension that I didn't agree to never takes a due date past the jurisdiction's limit.
12. No extension, agreed or not, makes a due date earlier.
13. While an agency is still on a missed deadline that it took over, no other agency of its
    jurisdiction can take away my right or appeal over that silence.
14. Nothing that an agency sends, short of `released`, ends my right or appeal over what it withheld
    in part.
15. An agreed day never gives way to an earlier due date without a remark.

## Other rules
Clocks
- A period doesn't count its first day, and its last day is still in time. A month from the 31st
  ends on the last day of a shorter month.
- An extension past the jurisdiction's limit is cut back to it, unless it was agreed. The limit is
  counted from the day on which the time would end with its pauses, but with no extension, agreed
  or not. So one without agreement adds nothing to an agreed day that's past the limit.
- An agreed day rolls off a closed day, and a pause moves it, as with any due date. It's never cut
  back to the limit. It stays through a transfer that keeps the clock, and a new or restarted clock
  drops it.
- The event that drops an agreed day gets a remark if it leaves an earlier due date, even an ordered
  one. It's compared with the agreed day as rolled and moved, and not with any time that a later
  extension added without agreement. A stopped clock is compared as if it ran on from that event.
- A decision ends an agreed day with no remark. Once it's ended or dropped, no later clock is
  compared with it.
- An extension, agreed or not, is ignored if it adds no time, or if the body has no deadline.
- An agreed extension doesn't move an ordered day. It's ignored as adding no time that the rules
  allow.
- One that's dated after the deadline is ignored like any late extension, even where silence isn't
  refusal.
- The day in an extension that comes during a pause allows for the pause so far. Only the rest of
  the pause is added to it, unless the pause alone would have given a later day.
- A stopped clock can't be missed. It waits for both a question and a fee, and then runs with the
  time that it had left, or from the start. The time left is counted in working days only if the
  time to answer is.
- Like an extension, a question, a fee demand or a transfer that comes after the deadline leaves the
  right of appeal as it was.
- A second question or fee demand replaces the first. A decision or a transfer ends both.
- Missing your own day to reply or pay changes nothing. Record `closed` if the agency closes it.
- A transfer after a decision starts a new clock. One that hands on a missed deadline gives no
  second right: the silence is appealed as the first agency's.
- Up to and including an ordered day, a question or a fee leaves the clock running, though it's
  still owed. Another agency of the jurisdiction that's sent the item takes over that day, on the
  same terms. Such a letter gets a remark if it would otherwise have stopped or restarted the clock.

Rights
- The time to appeal silence counts from the deadline that was missed, and not from the day after.
- Each fee demand, and each decision but a full release, can be appealed from its own date.
- Neither a full release nor a batch can be appealed. Record a release that looks incomplete as
  `partly_released`, and make a batch that has its own time to appeal an item of its own.
- Paying a fee keeps the right to appeal it. A waiver ends the rights and appeals over that agency's
  fees, even once they're paid, but leaves any that's over a fee that was paid before that agency's
  latest demand. An appeal is over each fee whose right it used up, even a lapsed one.
- A payment that's ignored doesn't make a fee paid. A waiver that ends nothing is ignored.
- An agency's decision ends the rights and appeals over its own silence. A full release also ends
  those over its earlier decisions and, if it has the item, those over any agency's silence.
- A decision also ends the right to take an earlier ruling on that agency's silence higher. Rule 8
  is about the ruling itself.
- But while the agency that has the item is on a missed deadline that it took over, a decision from
  another of its jurisdiction ends no right or appeal over any silence, and no chance of a ruling on
  one. It otherwise counts as usual.
- An appeal over silence that a decision short of a full release has ended isn't shown, but a ruling
  on it counts, once, if no pending appeal fits. It sets a deadline only if it orders a day, and the
  right against the decision stays. A full release that would have ended the appeal ends this
  chance, as does withdrawing the item. Other letters about an ended appeal are ignored.
- If such a ruling is taken higher and won, the agency gets its usual time, even with no order.
- A fee demand, a waiver or a decision from an agency that doesn't have the item counts for appeals
  against that agency, and for nothing else. Such a fee isn't listed as owed.
- An appeal follows the rules of the agency that it's against, even after a transfer.
- An appeal uses up every right against the same agency, over the same subject and at the same
  level, such as those against two of its refusals, and no other.
- An appeal that's filed late is followed, with a remark. One with no right behind it is ignored.
- An appeal that fits a right that's open on its date is never made ambiguous by lapsed rights.
- An appeal that's taken higher because of silence is no longer pending at the lower level, and the
  lower body's ruling on it is ignored, with a remark.
- Of two appeals with the same body, agency and subject, a letter means the older.
- Withdrawing an appeal doesn't bring back the right that it used.
- A ruling that isn't a full win can be taken to the next level, if there is one.
- A full or partial win over silence or a decision gives the agency its usual time again. Any ruling
  that orders an answer by a day, even a dismissal or one on a fee, gives it that day instead, which
  it can't extend. Its earlier question or fee is still owed, but doesn't stop the new clock.
- If the agency that has the item took over a missed deadline, and has had no new one since, a
  ruling over the silence or a decision of another in its jurisdiction sets its clock, as if the
  appeal had been against it. It keeps the item, and missing the new day is its own silence.
- If any other agency is still working on the item, that one's clock stands. If it has decided, the
  item comes back and its demands end, as in a transfer, even if it had taken over a missed
  deadline. A ruling on a fee never brings it back.
- A full win over a fee cancels it, and any demand that only replaced it while it was unpaid. Any
  other fee that was demanded after the appeal was first filed stays owed. After a partial win, the
  fee is still owed.

Grants
- A grant starts the clock to produce, in place of the clock to answer. The old clock stays if
  there's no `produce`, if its day was ordered, or if a grant was already open. After a decision, a
  grant reopens the item, with the time to produce, or else the time to answer.
- A grant replaces any open one, along with its promised day. A promised day moves no deadline.
- A grant ends an open question, and a clock that stays keeps the time that it had left. An unpaid
  fee stays owed, and stops the new clock if it had stopped the old.
- Later extensions, questions, fees and batches work on that clock as on any, and missing it is the
  agency's silence.
- A grant ends no right or appeal, even over silence. A partial one can be appealed as a decision,
  from its own date.
- `produced` closes a full grant as `released` would, and a partial one as `partly_released` would,
  but with no new right. So it counts as deciding, in rule 7 and in the rules above.
- But once an agency has granted the item in part or partly released it, its `produced` never ends a
  right or an appeal over any of its decisions. That's so even if it didn't have the item then, or
  has fully released it since. A full grant is still closed as released.
- With no open grant, `promised` and `produced` are ignored. From an agency that doesn't have the
  item, so is `granted`, except that a partial grant counts for appeals against that agency.
- A decision or the item's withdrawal ends the grant. A transfer that keeps the clock keeps the
  grant, and any other ends it.
- A ruling over a decision ends a partial grant if it sets a deadline. Other rulings leave the grant
  open, and the agency's usual time is then its time to produce, if it has one.
- Missing an ordered day is a refusal as `produce` says if the ruling left a grant open, and as
  `answer` says if the grant came after the order.

Status
- A pending appeal decides the status. Otherwise a missed deadline comes first, then a fee, and then
  a question. A fee that follows a decision leaves the status as decided. Every clock, demand and
  right is listed whatever the status is.
- An item with an open grant is granted, or partly granted, where it would be awaiting an answer.
- "Records to chase" has each open grant whose due or promised day has passed, unless its clock is
  stopped, in the items' order.
- "Replies and fees that you owe" has each question or fee whose day is within the warning days or
  has passed, earliest first and then in the items' order. One with no day to reply by isn't in it.
- The report's list of silences has each clock that's now refused by silence, and each earlier
  silence that can still be appealed. It says that records were due only of an open grant's clock,
  and otherwise that an answer was.
- A withdrawn item stays withdrawn, and has no rights, appeals or demands.
- An event that's said to be ignored changes nothing, though records that came with it are listed.
- An event after the report's day isn't counted, and gets a remark.
- An unknown field, item or agency, a repeated id, an event before its request, an order for an
  answer before its ruling, a day promised before its letter, an agreed extension with no `until`,
  or a deadline after the year 9999 makes the whole file be refused.
