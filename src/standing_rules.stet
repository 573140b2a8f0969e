// Rules that compare the standings that `assess` returns for whole histories.
part of standing

// An extension that comes after its deadline changes nothing in an item's standing but the remarks.
// That holds for a report on any day, wherever it's listed, and whatever happens after it.
// - `before` and `after` are the requests without it and with it, at `at` in one request's events.
// - `so_far` is that request with just the events that count ahead of it, and says that it's late.
pub proof fn late_extensions_change_nothing(
  book: Rulebook,
  before: [Request],
  after: [Request],
  so_far: Request,
  index: Size,
  place: Size,
  at: Size,
  event: Event,
  on: Date,
  warning_days: Size,
) {
  require index < before.size and index < after.size
  require place < before[index].items.size and at <= before[index].events.size

  spec first = before[index].events[..at]
  spec rest = before[index].events[at..]

  require is_edited(after[index], before[index], first + [event] + rest)
  require is_edited(so_far, before[index], order.ahead(first, rest, event.date))

  claim if assess(book, [so_far], event.date, warning_days) returns then
      and is_late_extension(event, then.requests[0].items[place])
      and assess(book, before, on, warning_days) returns was
      and assess(book, after, on, warning_days) returns now {
    differs_only_in_remarks(was.requests[index].items[place], now.requests[index].items[place])
  }

  item_ignores_late_extension(
    book,
    before[index],
    after[index],
    so_far,
    before[index].items[place],
    first,
    rest,
    event,
    on,
  )
}

// While an item gets nothing but stalling letters, each of its rights stays listed, with the same
// last day. `so_far` is the request with just the events that count ahead of place `at` on `day`.
pub proof fn stalling_keeps_rights(
  book: Rulebook,
  requests: [Request],
  so_far: Request,
  index: Size,
  place: Size,
  at: Size,
  day: Date,
  on: Date,
  warning_days: Size,
) {
  require index < requests.size and day <= on

  spec request = requests[index]

  require place < request.items.size and at <= request.events.size

  spec first = request.events[..at]
  spec rest = request.events[at..]

  require is_edited(so_far, request, order.ahead(first, rest, day))
  require only_stalls(naming(order.behind(first, rest, day), request.items[place]), on)

  claim if assess(book, [so_far], day, warning_days) returns then
      and assess(book, requests, on, warning_days) returns now {
    keeps_rights(then.requests[0].items[place], now.requests[index].items[place])
  }

  item_keeps_rights(book, request, so_far, request.items[place], first, rest, day, on)
}

// Each batch of records that has come is listed, whatever has happened since. And the time to
// appeal a fee, a decision or a ruling runs from the day of such a letter about that very item.
pub proof fn standings_follow_the_letters(
  book: Rulebook,
  requests: [Request],
  index: Size,
  place: Size,
  on: Date,
  warning_days: Size,
) {
  require index < requests.size and place < requests[index].items.size

  spec letters = naming(requests[index].events, requests[index].items[place])

  claim if assess(book, requests, on, warning_days) returns now {
    lists_batches(now.requests[index].items[place].arrivals, letters, on)
  }

  claim if assess(book, requests, on, warning_days) returns now {
    dates_rights(now.requests[index].items[place], letters, on)
  }

  item_follows_the_letters(book, requests[index], requests[index].items[place], on)
}

spec fn dates_rights(item: ItemStanding, letters: [Event], on: Date) -> Bool {
  every right: Right {
    if lists(item, right) { is_dated_by(right.ground, right.date, letters, on) }
  }
}

spec fn only_stalls(events: [Event], on: Date) -> Bool {
  every event in events { event.date > on or is_stalling(event) }
}

spec fn keeps_rights(then: ItemStanding, now: ItemStanding) -> Bool {
  every right: Right {
    if lists(then, right) { lists(now, right) }
  }
}

// It's an extension, and each deadline in the item's standing that it could mean has passed.
spec fn is_late_extension(event: Event, item: ItemStanding) -> Bool {
  match event.act.value {
    :extended(_) => has_passed(item.answer, event.date)
    :appeal_extended(extension) => every appeal in item.appeals {
      if appeal.body == extension.body
          and (extension.about else appeal.about) == appeal.about
          and (event.agency is none or event.agency == appeal.agency) {
        has_passed(appeal.answer, event.date)
      }
    }
    else => false
  }
}

// Once a decision has been made, or where none is due, there's no deadline left to extend.
spec fn has_passed(answer: Wait?, day: Date) -> Bool {
  if answer is some(wait) { wait.due is some(due) and due < day } else { true }
}

spec fn differs_only_in_remarks(was: ItemStanding, now: ItemStanding) -> Bool {
  ItemStanding { ..now, remarks: was.remarks } == was
}

// It's the same request as `other`, but with these events.
spec fn is_edited(request: Request, other: Request, events: [Event]) -> Bool {
  request.agency == other.agency
    and request.sent == other.sent
    and identical(request.items, other.items)
    and identical(request.events, events)
}
