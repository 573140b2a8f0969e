// What the report says of an event that a volunteer should check: that it was ignored, that it had
// only part of its usual effect, or that it was followed, but came late or dropped an agreed day.
// Such an event isn't an error, since agencies do send letters that don't fit, and one of those
// mustn't hide every other deadline.

pub table Remark     | message: Str {
  not_yet            | "not counted, since it's after the day of this report"
  after_withdrawal   | "ignored, since the item had been withdrawn"
  no_clock           | "ignored, since no clock was running"
  late_extension     | "ignored, since the deadline had already passed"
  no_more_time       | "ignored, since it adds no time that the rules allow"
  extension_cut      | "cut back to the most time that the rules allow"
  late_demand        | "didn't stop the clock, since the deadline had already passed"
  day_was_ordered    | "didn't stop or restart the clock, since an appeal body had ordered the day"
  not_demanded       | "ignored, since the agency wasn't waiting for that"
  no_grant           | "ignored, since no grant was open"
  other_agency       | "ignored, since another agency had the item"
  only_for_appeals   | "counted only for appeals against that agency, since another had the item"
  already_there      | "ignored, since that agency already had the item"
  no_right           | "ignored, since there was nothing to appeal to that body"
  late_appeal        | "followed, though the time to file had run out"
  no_appeal          | "ignored, since no such appeal was pending"
  moved_on           | "set no new deadline, since another agency has the item"
  ambiguous          | "ignored, since it could mean several appeals: give its \"about\" or \"agency\""
  agreed_day_dropped | "followed, but the agreed day was dropped: record the agreement again if it still holds"
}
