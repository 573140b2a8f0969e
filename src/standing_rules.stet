// The rules for a whole history. First come those that compare standings, each as a proof. Then
// come the terms in which they and the claims of `assess` are stated. None of this runs.
part of standing

// An event that doesn't name an item changes nothing about it, wherever it's put in the history.
pub proof fn items_are_independent(
  book: Rulebook,
  before: Request,
  after: Request,
  at: Size,
  event: Event,
  item: Item,
  on: Date,
) {
  require after.agency == before.agency and after.sent == before.sent
  require at <= before.events.size
  require identical(after.events, before.events[..at] + [event] + before.events[at..])
  require not event.items.has(item.id)

  claim if assess_item(book, before, item, on) returns was {
    if assess_item(book, after, item, on) returns now { now == was }
  }
}

// An extension that comes after its deadline changes nothing in an item's standing but the remarks.
// That holds for a report on any day, wherever it's listed, and whatever happens after it.
// - `before` and `after` are the requests without it and with it, at `at` in one request's events.
// - `so_far` is that request with just the events that count ahead of it, and says that it's late.
pub proof fn late_extensions_change_nothing(
  book: Rulebook,
  before: [Request],
  after: [Request],
  so_far: Request,
  index: Size,
  place: Size,
  at: Size,
  event: Event,
  on: Date,
  warning_days: Size,
) {
  require index < before.size and index < after.size
  require place < before[index].items.size and at <= before[index].events.size

  spec first = before[index].events[..at]
  spec rest = before[index].events[at..]

  require is_edited(after[index], before[index], first + [event] + rest)
  require is_edited(so_far, before[index], order.ahead(first, rest, event.date))

  claim if assess(book, [so_far], event.date, warning_days) returns then
      and is_late_extension(event, then.requests[0].items[place])
      and assess(book, before, on, warning_days) returns was
      and assess(book, after, on, warning_days) returns now {
    differs_only_in_remarks(was.requests[index].items[place], now.requests[index].items[place])
  }

  item_ignores_late_extension(
    book,
    before[index],
    after[index],
    so_far,
    before[index].items[place],
    first,
    rest,
    event,
    on,
  )
}

// While an item gets nothing but stalling letters, each of its rights stays listed, with the same
// last day. `so_far` is the request with just the events that count ahead of place `at` on `day`.
pub proof fn stalling_keeps_rights(
  book: Rulebook,
  requests: [Request],
  so_far: Request,
  index: Size,
  place: Size,
  at: Size,
  day: Date,
  on: Date,
  warning_days: Size,
) {
  require index < requests.size and day <= on

  spec request = requests[index]

  require place < request.items.size and at <= request.events.size

  spec first = request.events[..at]
  spec rest = request.events[at..]

  require is_edited(so_far, request, order.ahead(first, rest, day))
  require only_stalls(naming(order.behind(first, rest, day), request.items[place]), on)

  claim if assess(book, [so_far], day, warning_days) returns then
      and assess(book, requests, on, warning_days) returns now {
    keeps_rights(then.requests[0].items[place], now.requests[index].items[place])
  }

  item_keeps_rights(book, request, so_far, request.items[place], first, rest, day, on)
}

// Each batch of records that has come is listed, whatever has happened since. And the time to
// appeal a fee, a decision or a ruling runs from the day of such a letter about that very item.
pub proof fn standings_follow_the_letters(
  book: Rulebook,
  requests: [Request],
  index: Size,
  place: Size,
  on: Date,
  warning_days: Size,
) {
  require index < requests.size and place < requests[index].items.size

  spec letters = naming(requests[index].events, requests[index].items[place])

  claim if assess(book, requests, on, warning_days) returns now {
    lists_batches(now.requests[index].items[place].arrivals, letters, on)
  }

  claim if assess(book, requests, on, warning_days) returns now {
    dates_rights(now.requests[index].items[place], letters, on)
  }

  item_follows_the_letters(book, requests[index], requests[index].items[place], on)
}

spec fn dates_rights(item: ItemStanding, letters: [Event], on: Date) -> Bool {
  every right: Right {
    if lists(item, right) { is_dated_by(right.ground, right.date, letters, on) }
  }
}

spec fn only_stalls(events: [Event], on: Date) -> Bool {
  every event in events { event.date > on or is_stalling(event) }
}

spec fn keeps_rights(then: ItemStanding, now: ItemStanding) -> Bool {
  every right: Right {
    if lists(then, right) { lists(now, right) }
  }
}

// It's an extension, and each deadline in the item's standing that it could mean has passed.
spec fn is_late_extension(event: Event, item: ItemStanding) -> Bool {
  match event.act.value {
    :extended(_) => has_passed(item.answer, event.date)
    :appeal_extended(extension) => every appeal in item.appeals {
      if appeal.body == extension.body
          and (extension.about else appeal.about) == appeal.about
          and (event.agency is none or event.agency == appeal.agency) {
        has_passed(appeal.answer, event.date)
      }
    }
    else => false
  }
}

// Once a decision has been made, or where none is due, there's no deadline left to extend.
spec fn has_passed(answer: Wait?, day: Date) -> Bool {
  if answer is some(wait) { wait.due is some(due) and due < day } else { true }
}

spec fn differs_only_in_remarks(was: ItemStanding, now: ItemStanding) -> Bool {
  ItemStanding { ..now, remarks: was.remarks } == was
}

// It's the same request as `other`, but with these events.
spec fn is_edited(request: Request, other: Request, events: [Event]) -> Bool {
  request.agency == other.agency
    and request.sent == other.sent
    and identical(request.items, other.items)
    and identical(request.events, events)
}

spec fn lists_items(standing: RequestStanding, request: Request) -> Bool {
  standing.id == request.id
    and standing.items.size == request.items.size
    and every index, item in request.items { standing.items[index].id == item.id }
}

// Each right has the jurisdiction's last day, and is open through that day and no later.
spec fn has_legal_limits(item: ItemStanding, book: Rulebook, on: Date) -> Bool {
  (every right in item.rights {
    right.has_legal_limit(book) and on <= (right.last_day else on)
  })
    and every right in item.lapsed_rights {
      right.has_legal_limit(book) and right.last_day is some(last) and last < on
    }
}

spec fn follows_grant(item: ItemStanding) -> Bool {
  if item.grant is not none {
    item.answer is not none and item.status is not :released | :partly_released
  }
}

// The warnings are of just the open rights that lapse in time, each with the days that it has left.
spec fn warns_of_urgent(
  warnings: [Warning],
  requests: [RequestStanding],
  on: Date,
  warning_days: Size,
) -> Bool {
  (every request in requests {
    every item in request.items {
      every right in item.rights {
        if right.last_day is some(last) and last.day_number() - on.day_number() <= warning_days {
          any warning in warnings { warning.is_of(request, item) and warning.right == right }
        }
      }
    }
  })
    and every warning in warnings {
      warning.right.last_day is some(last)
        and warning.days_left == last.day_number() - on.day_number()
        and warning.days_left <= warning_days
        and any request in requests {
          any item in request.items {
            warning.is_of(request, item) and item.rights.has(warning.right)
          }
        }
    }
}

spec fn Warning.is_of(self, request: RequestStanding, item: ItemStanding) -> Bool {
  @request == request.id and @item == item.id
}

// The list has just the items whose granted records are late.
spec fn chases_late(chases: [Chase], requests: [RequestStanding], on: Date) -> Bool {
  every chase: Chase {
    chases.has(chase) == any request in requests {
      any item in request.items {
        chase == Chase { request: request.id, item: item.id } and has_late_records(item, on)
      }
    }
  }
}

spec fn has_late_records(item: ItemStanding, on: Date) -> Bool {
  item.grant is some(grant)
    and item.answer is some(Wait { due: some(due), .. })
    and min(due, grant.promised else due) < on
}

// The list has just the demands whose day is near or past, each with the days that it has left.
spec fn lists_owed(all: [Owed], requests: [RequestStanding], on: Date, warning_days: Size) -> Bool {
  (every request in requests {
    every item in request.items {
      every demand in item.demands {
        if demand.reply_by is some(day) and day.day_number() - on.day_number() <= warning_days {
          any one in all { one.is_of(request, item) and one.demand == demand }
        }
      }
    }
  })
    and every one in all {
      one.demand.reply_by is some(day)
        and one.days_left == day.day_number() - on.day_number()
        and one.days_left <= warning_days
        and any request in requests {
          any item in request.items { one.is_of(request, item) and item.demands.has(one.demand) }
        }
    }
}

spec fn Owed.is_of(self, request: RequestStanding, item: ItemStanding) -> Bool {
  @request == request.id and @item == item.id
}

// The track that an item's own events have left by a day.
spec fn track_on(book: Rulebook, request: Request, item: Item, on: Date) -> Track? {
  track_after(book, request.agency, request.sent, naming(request.events, item), on)
}

spec fn track_after(book: Rulebook, agency: Str, sent: Date, events: [Event], on: Date) -> Track? {
  start = try Track.started(book, agency, sent)
  start.replayed(book, order.in_order(events), on)
}

spec fn naming(events: [Event], item: Item) -> [Event] {
  events.filter(event => event.items.has(item.id))
}

// There is such a track, and apart from its remarks, the standing comes from nothing else.
spec fn is_standing_of(
  shown: ItemStanding,
  book: Rulebook,
  sent: Date,
  item: Item,
  track: Track?,
  on: Date,
) -> Bool fails PastCalendar {
  track is some(last)
    and shows_track(shown, book, item, last, on)
    and differs_only_in_remarks(describe(book, last, sent, item, on), shown)
}

// What's proved of an item's standing, given its track. This carries the rules of track_rules.stet
// over to what a user sees.
spec fn shows_track(
  shown: ItemStanding,
  book: Rulebook,
  item: Item,
  track: Track,
  on: Date,
) -> Bool {
  shown.id == item.id
    and has_legal_limits(shown, book, on)
    and follows_grant(shown)
    and shows_clocks(shown, track)
    and shows_rights(shown, book, track, on)
    and shown.arrivals == track.arrivals
    and shown.grant == track.grant
}

// The standing has the track's pending appeals, and the due date of each clock that isn't stopped.
spec fn shows_clocks(item: ItemStanding, track: Track) -> Bool {
  shows_clock(item.answer, if track.stage is :open(deadline) { deadline } else { none })
    and item.appeals.size == track.appeals.size
    and every index, appeal in track.appeals {
      shown = item.appeals[index]
      shown.body == appeal.body
        and shown.agency == appeal.challenge.agency
        and shown.about == appeal.challenge.about
        and shows_clock(shown.answer, appeal.deadline)
    }
}

spec fn shows_clock(answer: Wait?, clock: Deadline?) -> Bool {
  deadline = clock else return answer is none
  answer is some(wait)
    and if deadline.stopped_since is none { wait.due == deadline.due } else { wait.due is none }
}

// The standing lists the right that each of the track's grievances gives, and no other.
spec fn shows_rights(item: ItemStanding, book: Rulebook, track: Track, on: Date) -> Bool {
  every right: Right {
    lists(item, right) == any grievance: Grievance {
      track.has_grievance(grievance, on) and right_of(grievance, book) == right
    }
  }
}

spec fn lists(item: ItemStanding, right: Right) -> Bool {
  item.rights.has(right) or item.lapsed_rights.has(right)
}
