// The order in which events count: by date, and those of one day as they were listed.
part proofs/order

import time { Date }
import ./history { Event }

pub fn sort(events: [Event]) -> List<Event> {
  claim identical(result, in_order(events))

  sorted = events.sorted_by(event => event.date)
  proof in_order_is_stable(events)
  proof stable_sorts_agree(sorted, in_order(events), events, (a, b) => a.date < b.date)
  sorted
}

// Takes the events as they're listed, and puts each behind all those that are no later than it.
pub spec fn in_order(events: [Event]) -> [Event] {
  claim result.size == events.size

  last = events.last() else return []
  inserted(in_order(events[..events.size - 1]), last)
}

spec fn inserted(events: [Event], event: Event) -> [Event] {
  place = place_for(events, event.date)
  events[..place] + [event] + events[place..]
}

// The place ahead of the run of later events that a list ends with.
spec fn place_for(events: [Event], date: Date) -> Int {
  claim 0 <= result <= events.size
  claim result == 0 or events[result - 1].date <= date
  claim every index in result..events.size { events[index].date > date }

  if events.last() is some(last) and last.date > date {
    place_for(events[..events.size - 1], date)
  } else {
    events.size
  }
}

// Of the events in `first + rest`, those that count ahead of one on `date` that's listed between.
pub spec fn ahead(first: [Event], rest: [Event], date: Date) -> [Event] {
  first.filter(event => event.date <= date) + rest.filter(event => event.date < date)
}

// The others, which count behind it.
pub spec fn behind(first: [Event], rest: [Event], date: Date) -> [Event] {
  first.filter(event => event.date > date) + rest.filter(event => event.date >= date)
}

pub spec fn is_by_date(events: [Event]) -> Bool {
  every j in 0..events.size {
    every i in 0..j { events[i].date <= events[j].date }
  }
}
