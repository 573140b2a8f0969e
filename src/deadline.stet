// The clock on one decision that an agency or an appeal body owes.
import time { Date }
import ./appeal { Challenge, Grievance }
import ./calendar { Calendar, PastCalendar }
import ./remark { Remark }
import ./rulebook { Terms }

pub type Deadline {
  pub readonly due: Date,  // the last day on which a decision is on time
  pub readonly terms: Terms,
  pub readonly stopped_since: Date? = none,  // `due` isn't moved until the clock runs again.
  pub readonly is_taken_over_late: Bool = false,  // It was missed before the item was passed on.
  is_silence_taken: Bool = false,  // Missing a deadline gives just one right of appeal.
  basis: Basis,
}
  // The clock on an ordered day is never stopped.
  claim @basis is :counted(_) or @stopped_since is none

  // A clock that has an agreed day is never due before it.
  claim if @basis is :counted(ends) and ends.agreed is some(agreed) {
    agreed <= ends.current <= @due
  }

// Where a due date comes from. An appeal body's order can't be extended or paused, so it needs no
// other date.
type Basis = counted(Ends) | ordered

// The days on which the time runs out. They aren't rolled off closed days, or a pause would count
// the roll as time that's owed.
data Ends {
  current: Date,         // The due date is this one, rolled.
  unextended: Date,      // The limit on extensions runs from here.
  agreed: Date? = none,  // The requester agreed to wait this long, whatever the limit.
}

pub type ClockState = running | stopped | overdue | refused_by_silence

pub fn Deadline.new(calendar: Calendar, terms: Terms, start: Date) -> Deadline {
  claim if succeeds {
    calendar.is_last_day(start, terms.within, result.due)
      and result.terms == terms
      and result.stopped_since is none
      and not result.is_silence_taken
  }

  end = calendar.add(start, terms.within)
  Deadline {
    due: calendar.roll(end),
    terms,
    basis: :counted(Ends { current: end, unextended: end }),
  }
}

// Returns a deadline that an appeal body has ordered, which the agency can't extend or stop.
pub fn Deadline.ordered(terms: Terms, due: Date) -> Deadline {
  Deadline { due, terms, basis: :ordered }
}

pub fn Deadline.is_ordered(self) -> Bool { @basis is :ordered }

pub fn Deadline.agreed_end(self) -> Date? {
  if @basis is :counted(ends) { ends.agreed } else { none }
}

spec fn Deadline.unextended_end(self) -> Date? {
  if @basis is :counted(ends) { ends.unextended } else { none }
}

pub spec fn Deadline.is_rolled_on(self, calendar: Calendar) -> Bool {
  @basis is :counted(ends) and calendar.rolls_to(ends.current, @due)
}

// The due date is rolled off closed days as this calendar says, unless it was ordered.
pub spec fn Deadline.follows(self, calendar: Calendar) -> Bool {
  @is_ordered() or @is_rolled_on(calendar)
}

// A running clock still runs, to a day that's no earlier than it was `before`.
pub spec fn Deadline.is_no_earlier(self, before: Deadline) -> Bool {
  if before.stopped_since is none { @stopped_since is none and @due >= before.due }
}

// A running clock is as it was `before`, or ends within the limit that it had then. That end may
// be rolled off a closed day, as the limit itself would be.
pub spec fn Deadline.is_within_limit(self, before: Deadline, calendar: Calendar) -> Bool {
  if before.stopped_since is none and self != before {
    before.unextended_end() is some(end)
      and before.terms.extend_by is some(period)
      and @is_rolled_on(calendar)
      and @basis is :counted(ends)
      and any last: Date {
        calendar.runs_out(end, period, last) and ends.current <= last
      }
  }
}

// Whether a running clock that isn't missed on `day`, and wasn't ordered, could go on to `until`.
pub spec fn Deadline.can_be_put_off(self, day: Date, until: Date) -> Bool {
  @stopped_since is none and not @is_ordered() and day <= @due < until
}

// The day that was agreed, unless it has been missed by `day`.
pub spec fn Deadline.agreed_ahead(self, day: Date) -> Date? {
  if @is_missed(day) { none } else { @agreed_end() }
}

pub spec fn Deadline.runs_to(self, calendar: Calendar, end: Date) -> Bool {
  @stopped_since is none and calendar.rolls_to(end, @due)
}

pub fn Deadline.is_missed(self, day: Date) -> Bool { @stopped_since is none and day > @due }

pub fn Deadline.state(self, day: Date) -> ClockState {
  if @stopped_since is not none { return :stopped }
  if not @is_missed(day) { return :running }
  if @terms.silence_is_refusal { :refused_by_silence } else { :overdue }
}

// Returns the grievance that silence gives by `day`, unless it has been taken.
pub fn Deadline.silence(self, challenge: Challenge, day: Date) -> Grievance? {
  // It's there from the day after the deadline, and its time is counted from the deadline itself.
  claim (result is not none)
    == (@terms.silence_is_refusal
      and @stopped_since is none
      and day > @due
      and not @is_silence_taken)
  claim if result is some(grievance) {
    grievance.challenge == challenge
      and grievance.date == @due
      and grievance.ground is :silence | :no_ruling
  }

  if @is_silence_taken or @state(day) != :refused_by_silence { return none }
  Grievance {
    challenge,
    ground: if challenge.level == 0 { :silence } else { :no_ruling },
    date: @due,
  }
}

// Hands over that grievance, so that it can outlast the clock or be appealed.
pub fn Deadline.take_silence(edit self, challenge: Challenge, day: Date) -> Grievance? {
  grievance = try @silence(challenge, day)
  @is_silence_taken = true
  grievance
}

// Applies an extension that was announced on `day`, as far as the rules allow it, or in full if the
// requester agreed to it. Even then, it can't undo a missed deadline or move an ordered day.
pub fn Deadline.extend(
  edit self,
  calendar: Calendar,
  day: Date,
  until: Date?,
  is_agreed: Bool = false,
) -> Remark? {
  // This covers an appeal body's extension as well as an agency's.
  claim if (old @stopped_since) is none and day > old @due {
    succeeds and result == :late_extension and identical(self, old self)
  }

  // One that's ignored leaves no trace, even on a stopped clock, whose date isn't shown.
  claim if succeeds and result is some(:late_extension | :no_more_time) {
    identical(self, old self)
  }

  // None makes the due date earlier, and only an agreed one takes it past the limit.
  claim if succeeds and (old self).follows(calendar) { @is_no_earlier(old self) }
  claim if succeeds and not is_agreed { @is_within_limit(old self, calendar) }

  // An agreed day becomes the due date, with no remark. No extension moves the limit.
  claim if succeeds
      and is_agreed
      and (old self).follows(calendar)
      and until is some(agreed)
      and (old self).can_be_put_off(day, agreed) {
    result is none and @runs_to(calendar, agreed)
  }

  claim if (old @stopped_since) is none {
    @unextended_end() == (old self).unextended_end() and @terms == old @terms
  }

  if @is_missed(day) { return :late_extension }
  :counted(before) = @basis else return :no_more_time

  // The letter's day allows for any pause so far, so it's compared with what that pause has given.
  ends = @ends_on(before, calendar, day)
  limit = ends.limit(calendar, @terms)
  so_far = if @stopped_since is none { ends.current } else { ends.on_resuming(limit, day) }
  _ = calendar.roll(so_far)  // Like `resume`, this fails if the pause has run past the calendar.

  latest = limit else so_far
  wanted = until else latest
  agreed = if is_agreed { until } else { none }
  allowed = agreed else min(wanted, latest)
  if allowed <= so_far { return :no_more_time }

  // A pause may have moved the old end past the limit, which only cuts it when the clock resumes.
  current = max(allowed, ends.current)
  self = Deadline {
    ..self,
    due: calendar.roll(current),
    // Only the rest of the pause is still to be added.
    stopped_since: @stopped_since.map(_ => day),
    basis: :counted(Ends { ..ends, current, agreed: agreed else ends.agreed }),
  }

  proof calendar.rolls_in_order(before.current, old @due, current, @due)
  if wanted > @due { :extension_cut } else { none }
}

// Stops the clock, or else returns why it can't be stopped.
pub fn Deadline.stop(edit self, day: Date) -> Remark? {
  if @is_missed(day) { return :late_demand }
  if @is_ordered() { return :day_was_ordered }
  @stopped_since = @stopped_since else day
  none
}

// Runs a stopped clock again with the time that it had left.
pub fn Deadline.resume(edit self, calendar: Calendar, day: Date) {
  if @stopped_since is none { return }
  :counted(before) = @basis else return
  ends = @ends_on(before, calendar, day)
  current = ends.on_resuming(ends.limit(calendar, @terms), day)
  self = Deadline {
    ..self,
    due: calendar.roll(current),
    stopped_since: none,
    basis: :counted(Ends { ..ends, current }),
  }
}

// Moves one of the clock's days by as long as the clock has been stopped on `day`, if it is.
fn Deadline.add_pause(self, end: Date, calendar: Calendar, day: Date) -> Date {
  since = @stopped_since else return end
  calendar.postpone(end, @terms.within.unit, since, day)
}

// The same, for all of them.
fn Deadline.ends_on(self, ends: Ends, calendar: Calendar, day: Date) -> Ends {
  Ends {
    current: @add_pause(ends.current, calendar, day),
    unextended: @add_pause(ends.unextended, calendar, day),
    agreed: ends.agreed.map(agreed => @add_pause(agreed, calendar, day)),
  }
}

// Returns how far extensions can go without agreement, or none if they aren't allowed.
fn Ends.limit(self, calendar: Calendar, terms: Terms) -> Date? {
  calendar.add(@unextended, try terms.extend_by)
}

// Returns the end of a clock that runs again on `day`. If the limit is in another unit, the pause
// may have moved the end past it, so it's cut back, though never to before `day` or an agreed day.
fn Ends.on_resuming(self, limit: Date?, day: Date) -> Date {
  earliest = max(day, @agreed else day)
  max(earliest, min(@current, limit else @current))
}

// Whether this clock is a new one since `day`, and is due before the day that was agreed on the
// clock `before`, whose calendar is given. One that's stopped counts as running on from `day`.
pub fn Deadline.drops_agreed_day(self, before: Deadline, calendar: Calendar, day: Date) -> Bool {
  agreed = before.agreed_end() else return false
  if @agreed_end() is not none or before.is_missed(day) { return false }

  // An agreed day that's moved past the end of the calendar is later than any due date. It has been
  // dropped, so it's no reason to refuse the history.
  agreed_due = calendar.roll(before.add_pause(agreed, calendar, day)) catch PastCalendar(_) {
    return true
  }

  @due < agreed_due
}

// Passes the clock to an agency that the item is sent to on `day`.
pub fn Deadline.hand_on(edit self, calendar: Calendar, day: Date) {
  @is_taken_over_late = @is_missed(day)
  @resume(calendar, day)
}

// Runs a stopped clock again from the beginning.
pub fn Deadline.restart(edit self, calendar: Calendar, day: Date) {
  if @stopped_since is not none { self = Deadline.new(calendar, @terms, day) }
}
