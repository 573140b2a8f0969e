// Lemmas that carry the claims about one event over to a whole history.
part of standing

proof fn item_ignores_late_extension(
  book: Rulebook,
  before: Request,
  after: Request,
  so_far: Request,
  item: Item,
  first: [Event],
  rest: [Event],
  event: Event,
  on: Date,
) {
  require identical(before.events, first + rest)
  require is_edited(after, before, first + [event] + rest)
  require is_edited(so_far, before, order.ahead(first, rest, event.date))

  claim if assess_item(book, so_far, item, event.date) returns then
      and is_late_extension(event, then)
      and assess_item(book, before, item, on) returns was
      and assess_item(book, after, item, on) returns now {
    differs_only_in_remarks(was, now)
  }

  track_ignores_idle_event(book, before, after, so_far, item, first, rest, event, on)
  if track_on(book, so_far, item, event.date) is some(track)
      and assess_item(book, so_far, item, event.date) returns then {
    late_step_changes_nothing(book, track, then, event)
  }
}

// An event that changes nothing when its turn comes changes nothing later either.
proof fn track_ignores_idle_event(
  book: Rulebook,
  before: Request,
  after: Request,
  so_far: Request,
  item: Item,
  first: [Event],
  rest: [Event],
  event: Event,
  on: Date,
) {
  require identical(before.events, first + rest)
  require is_edited(after, before, first + [event] + rest)
  require is_edited(so_far, before, order.ahead(first, rest, event.date))

  claim if track_on(book, so_far, item, event.date) is some(then)
      and identical(then.stepped(book, event) else then, then)
      and track_on(book, after, item, on) is some(now) {
    track_on(book, before, item, on) is some(was) and identical(was, now)
  }

  own_first = naming(first, item)
  own_rest = naming(rest, item)
  ahead = order.in_order(order.ahead(own_first, own_rest, event.date))
  behind = order.in_order(order.behind(own_first, own_rest, event.date))
  naming_splits(first, rest, item, event.date)
  order.splits_at(own_first, own_rest, event.date)
  order.takes_its_place(own_first, event, own_rest)
  order.keeps_events(order.ahead(own_first, own_rest, event.date))
  prove identical(naming(before.events, item), own_first + own_rest)
  prove identical(
    naming(after.events, item),
    if event.items.has(item.id) { own_first + [event] + own_rest } else { own_first + own_rest },
  )
  prove identical(order.in_order(naming(so_far.events, item)), ahead)
  prove identical(order.in_order(naming(before.events, item)), ahead + behind)
  prove identical(
    order.in_order(naming(after.events, item)),
    if event.items.has(item.id) { ahead + [event] + behind } else { ahead + behind },
  )
  prove every other in ahead { other.date <= event.date }
  if Track.started(book, before.agency, before.sent) is some(start) {
    start.replay_skips(book, ahead, event, behind, on)
  }
}

proof fn late_step_changes_nothing(book: Rulebook, track: Track, item: ItemStanding, event: Event) {
  claim if shows_clocks(item, track) and is_late_extension(event, item) {
    identical(track.stepped(book, event) else track, track)
  }
}

proof fn item_keeps_rights(
  book: Rulebook,
  request: Request,
  so_far: Request,
  item: Item,
  first: [Event],
  rest: [Event],
  day: Date,
  on: Date,
) {
  require day <= on and identical(request.events, first + rest)
  require is_edited(so_far, request, order.ahead(first, rest, day))
  require only_stalls(naming(order.behind(first, rest, day), item), on)

  claim if assess_item(book, so_far, item, day) returns then
      and assess_item(book, request, item, on) returns now {
    keeps_rights(then, now)
  }

  track_keeps_grievances(book, request, so_far, item, first, rest, day, on)
}

proof fn track_keeps_grievances(
  book: Rulebook,
  request: Request,
  so_far: Request,
  item: Item,
  first: [Event],
  rest: [Event],
  day: Date,
  on: Date,
) {
  require day <= on and identical(request.events, first + rest)
  require is_edited(so_far, request, order.ahead(first, rest, day))
  require only_stalls(naming(order.behind(first, rest, day), item), on)

  claim if track_on(book, so_far, item, day) is some(then)
      and track_on(book, request, item, on) is some(now) {
    every grievance: Grievance {
      if then.has_grievance(grievance, day) { now.has_grievance(grievance, on) }
    }
  }

  early = naming(order.ahead(first, rest, day), item)
  late = naming(order.behind(first, rest, day), item)
  naming_splits(first, rest, item, day)
  order.splits_at(naming(first, item), naming(rest, item), day)
  order.keeps_events(early)
  order.keeps_events(late)
  order.in_order_is_sorted(late)
  prove identical(naming(request.events, item), naming(first, item) + naming(rest, item))
  if Track.started(book, request.agency, request.sent) is some(start) {
    start.replay_joins(book, order.in_order(early), order.in_order(late), on)
    start.replay_waits(book, order.in_order(early), day, on)
    if start.replayed(book, order.in_order(early), day) is some(then) {
      then.replay_keeps_grievances(book, order.in_order(late), day, on)
    }
  }
}

proof fn item_follows_the_letters(book: Rulebook, request: Request, item: Item, on: Date) {
  spec letters = naming(request.events, item)
  claim if assess_item(book, request, item, on) returns now {
    lists_batches(now.arrivals, letters, on)
  }

  claim if assess_item(book, request, item, on) returns now { dates_rights(now, letters, on) }

  order.keeps_events(letters)
  replay_dates_grievances(book, request.agency, request.sent, order.in_order(letters), on)
  if Track.started(book, request.agency, request.sent) is some(start) {
    start.replay_lists_batches(book, order.in_order(letters), on)
  }
}

proof fn naming_splits(first: [Event], rest: [Event], item: Item, date: Date) {
  claim identical(
    naming(order.ahead(first, rest, date), item),
    order.ahead(naming(first, item), naming(rest, item), date),
  )

  claim identical(
    naming(order.behind(first, rest, date), item),
    order.behind(naming(first, item), naming(rest, item), date),
  )
}
