// Lemmas about the order in which events count.
part of order

// Where each event of `in_order` was listed.
spec fn sources(events: [Event]) -> [Int] {
  claim result.size == events.size

  last = events.last() else return []
  rest = sources(events[..events.size - 1])
  place = place_for(in_order(events[..events.size - 1]), last.date)
  rest[..place] + [events.size - 1] + rest[place..]
}

pub proof fn in_order_is_sorted(events: [Event]) {
  claim is_by_date(in_order(events))

  if events.size > 0 { in_order_is_sorted(events[..events.size - 1]) }
}

proof fn sources_are_right(events: [Event]) {
  claim every i in 0..events.size {
    0 <= sources(events)[i] < events.size
      and identical(in_order(events)[i], events[sources(events)[i]])
  }

  if events.size > 0 { sources_are_right(events[..events.size - 1]) }
}

proof fn sources_keep_ties(events: [Event]) {
  claim every j in 0..events.size {
    every i in 0..j {
      sources(events)[i] != sources(events)[j]
        and (sources(events)[i] < sources(events)[j]
          or in_order(events)[i].date < in_order(events)[j].date)
    }
  }

  if events.size > 0 {
    sources_keep_ties(events[..events.size - 1])
    sources_are_right(events[..events.size - 1])
  }
}

proof fn in_order_is_stable(events: [Event]) {
  claim in_order(events).sorted((a, b) => a.date < b.date)
  claim keeps_ties(in_order(events), events, (a, b) => a.date < b.date)

  in_order_is_sorted(events)
  sources_are_right(events)
  sources_keep_ties(events)
  keeps_ties_by_indexes(in_order(events), events, sources(events), (a, b) => a.date < b.date)
}

pub proof fn keeps_events(events: [Event]) {
  claim every event in in_order(events) {
    any listed in events { identical(listed, event) }
  }

  claim every listed in events {
    any event in in_order(events) { identical(listed, event) }
  }
}

proof fn inserts_on_one_side(early: [Event], late: [Event], event: Event) {
  claim if every other in early { other.date <= event.date } {
    identical(inserted(early + late, event), early + inserted(late, event))
  }

  claim if every other in late { other.date > event.date } {
    identical(inserted(early + late, event), inserted(early, event) + late)
  }
}

proof fn in_order_grows(events: [Event], event: Event) {
  claim identical(in_order(events + [event]), inserted(in_order(events), event))
}

// An event joins whichever side of a split its date allows.
proof fn split_grows(
  whole: [Event],
  early: [Event],
  middle: [Event],
  late: [Event],
  date: Date,
  event: Event,
) {
  require identical(in_order(whole), in_order(early) + middle + in_order(late))
  require every other in early { other.date <= date }
  require every other in middle { other.date == date }
  require every other in late { other.date >= date }

  claim if event.date >= date {
    identical(in_order(whole + [event]), in_order(early) + middle + in_order(late + [event]))
  }

  claim if event.date < date
      or (event.date == date and middle.size == 0 and every other in late { other.date > date }) {
    identical(in_order(whole + [event]), in_order(early + [event]) + middle + in_order(late))
  }

  keeps_events(early)
  keeps_events(late)
  inserts_on_one_side(in_order(early) + middle, in_order(late), event)
  inserts_on_one_side(in_order(early), middle + in_order(late), event)
}

// The order falls into two at any place on any day.
pub proof fn splits_at(first: [Event], rest: [Event], date: Date) {
  decreases first.size + rest.size
  claim identical(
    in_order(first + rest),
    in_order(ahead(first, rest, date)) + in_order(behind(first, rest, date)),
  )

  if rest.last() is some(last) {
    fewer = rest[..rest.size - 1]
    splits_at(first, fewer, date)
    split_grows(
      first + fewer,
      ahead(first, fewer, date),
      [],
      behind(first, fewer, date),
      date,
      last,
    )
    sides_grow(first, fewer, date, last)
    prove identical(first + rest, first + fewer + [last])
  } else if first.last() is some(last) {
    fewer = first[..first.size - 1]
    splits_at(fewer, rest, date)
    split_grows(fewer + rest, ahead(fewer, rest, date), [], behind(fewer, rest, date), date, last)
    prove identical(first, fewer + [last])
  }
}

proof fn sides_grow(first: [Event], rest: [Event], date: Date, event: Event) {
  claim identical(
    ahead(first, rest + [event], date),
    if event.date < date { ahead(first, rest, date) + [event] } else { ahead(first, rest, date) },
  )
  claim identical(
    behind(first, rest + [event], date),
    if event.date < date { behind(first, rest, date) } else { behind(first, rest, date) + [event] },
  )
}

// An event that's added at that place goes between the two, and moves no other.
pub proof fn takes_its_place(first: [Event], event: Event, rest: [Event]) {
  claim identical(
    in_order(first + [event] + rest),
    in_order(ahead(first, rest, event.date)) + [event] + in_order(behind(first, rest, event.date)),
  )

  date = event.date
  if rest.last() is some(last) {
    fewer = rest[..rest.size - 1]
    takes_its_place(first, event, fewer)
    split_grows(
      first + [event] + fewer,
      ahead(first, fewer, date),
      [event],
      behind(first, fewer, date),
      date,
      last,
    )
    sides_grow(first, fewer, date, last)
    prove identical(rest, fewer + [last])
    prove identical(first + [event] + rest, first + [event] + fewer + [last])
  } else {
    splits_at(first, rest, date)
    keeps_events(ahead(first, rest, date))
    keeps_events(behind(first, rest, date))
    in_order_grows(first, event)
    inserts_on_one_side(
      in_order(ahead(first, rest, date)),
      in_order(behind(first, rest, date)),
      event,
    )
  }
}
