// Steps toward the claims of `Track.record`, and then lemmas about replaying an item's events.
part of track

// Each clock stays on its calendar, and an agreed day gets no earlier. With `may_drop`, a new clock
// may have dropped that day.
spec fn keeps_clocks(
  before: Track,
  book: Rulebook,
  after: Track,
  day: Date,
  may_drop: Bool,
) -> Bool {
  stays_on_calendars(before, book, after) and carries_agreed_day(before, after, day, may_drop)
}

// No order and no right is lost either.
spec fn only_stalls(
  before: Track,
  book: Rulebook,
  after: Track,
  day: Date,
  may_drop: Bool,
) -> Bool {
  keeps_clocks(before, book, after, day, may_drop)
    and keeps_order(before, after)
    and keeps_grievances(before, after, day)
}

// No right is added. The only rights and silent appeals that are gone are those of `challenge`.
spec fn uses_only(before: Track, after: Track, challenge: Challenge, day: Date) -> Bool {
  (every grievance in after.saved_grievances { before.has_grievance(grievance, day) })
    and (every grievance: Grievance {
      if before.has_grievance(grievance, day) {
        after.has_grievance(grievance, day) or grievance.challenge == challenge
      }
    })
    and every appeal in before.appeals {
      after.appeals.has(appeal)
        or (appeal.silence(day) is some(silence) and silence.challenge == challenge)
    }
}

pub proof fn Track.replay_joins(self, book: Rulebook, first: [Event], rest: [Event], on: Date) {
  claim identical(
    @replayed(book, first + rest, on),
    @replayed(book, first, on)?.replayed(book, rest, on),
  )

  if rest.size > 0 { @replay_joins(book, first, rest[..rest.size - 1], on) }
}

// Once all of the events have come, the day makes no difference.
pub proof fn Track.replay_waits(self, book: Rulebook, events: [Event], day: Date, later: Date) {
  require day <= later and every event in events { event.date <= day }
  claim identical(@replayed(book, events, later), @replayed(book, events, day))
}

// So the claims of `Track.record` that rest on this hold at every step of any history.
pub proof fn Track.replay_follows_calendars(self, book: Rulebook, events: [Event], on: Date) {
  claim if @follows_calendars(book) and @replayed(book, events, on) is some(now) {
    now.follows_calendars(book)
  }

  if events.size > 0 {
    @replay_follows_calendars(book, events[..events.size - 1], on)
  }
}

// An event that changes nothing when its turn comes can be left out.
pub proof fn Track.replay_skips(
  self,
  book: Rulebook,
  ahead: [Event],
  event: Event,
  behind: [Event],
  on: Date,
) {
  require every other in ahead { other.date <= event.date }
  claim if @replayed(book, ahead, event.date) is some(then)
      and identical(then.stepped(book, event) else then, then)
      and @replayed(book, ahead + [event] + behind, on) is some(now) {
    @replayed(book, ahead + behind, on) is some(was) and identical(was, now)
  }

  @replay_joins(book, ahead + [event], behind, on)
  if event.date <= on { @replay_waits(book, ahead, event.date, on) }
}

// Stalling letters that come from `day` on keep every grievance that there was on that day.
pub proof fn Track.replay_keeps_grievances(
  self,
  book: Rulebook,
  events: [Event],
  day: Date,
  on: Date,
) {
  require day <= on and every event in events {
    event.date >= day and (event.date > on or is_stalling(event))
  }

  require order.is_by_date(events)
  claim if @replayed(book, events, on) is some(now) {
    every grievance: Grievance {
      if @has_grievance(grievance, day) { now.has_grievance(grievance, on) }
    }
  }

  @replay_keeps_from(book, events, day, on)
}

// The same, as of the last letter that has come, so that it can be shown a letter at a time.
proof fn Track.replay_keeps_from(self, book: Rulebook, events: [Event], day: Date, on: Date) {
  require day <= on and every event in events {
    event.date >= day and (event.date > on or is_stalling(event))
  }

  require order.is_by_date(events)
  claim if @replayed(book, events, on) is some(now) {
    every grievance: Grievance {
      if @has_grievance(grievance, day) {
        now.has_grievance(grievance, min(events.last()?.date else day, on))
      }
    }
  }

  if events.last() is some(last) {
    fewer = events[..events.size - 1]
    @replay_keeps_from(book, fewer, day, on)
    if @replayed(book, fewer, on) is some(before) {
      before.all_grievances_last(min(fewer.last()?.date else day, on), min(last.date, on))
    }
  }
}

// Only a time limit ends a right of appeal when nothing happens.
proof fn Track.all_grievances_last(self, day: Date, later: Date) {
  require day <= later
  claim every grievance: Grievance {
    if @has_grievance(grievance, day) { @has_grievance(grievance, later) }
  }
}

pub proof fn Track.replay_lists_batches(self, book: Rulebook, events: [Event], on: Date) {
  claim if @replayed(book, events, on) is some(now) { lists_batches(now.arrivals, events, on) }

  if events.last() is some(last) { @replay_lists_batches(book, events[..events.size - 1], on) }
}

pub proof fn replay_dates_grievances(
  book: Rulebook,
  agency: Str,
  sent: Date,
  events: [Event],
  on: Date,
) {
  claim if Track.started(book, agency, sent) is some(start)
      and start.replayed(book, events, on) is some(now) {
    every grievance: Grievance {
      if now.has_grievance(grievance, on) {
        is_dated_by(grievance.ground, grievance.date, events, on)
      }
    }
  }

  if Track.started(book, agency, sent) is some(start) { start.replay_dates_saved(book, events, on) }
}

proof fn Track.replay_dates_saved(self, book: Rulebook, events: [Event], on: Date) {
  claim if @saved_grievances.is_empty() and @replayed(book, events, on) is some(now) {
    every grievance in now.saved_grievances {
      is_dated_by(grievance.ground, grievance.date, events, on)
    }
  }

  if events.last() is some(last) {
    fewer = events[..events.size - 1]
    @replay_dates_saved(book, fewer, on)
    if @replayed(book, fewer, on) is some(before) { before.step_dates_saved(book, last) }
  }
}

proof fn Track.step_dates_saved(self, book: Rulebook, event: Event) {
  claim if @stepped(book, event) is some(next) {
    every grievance in next.saved_grievances {
      @saved_grievances.has(grievance)
        or grievance.ground is :silence | :no_ruling
        or (grievance.date == event.date and ground_of(event) == grievance.ground)
    }
  }
}
