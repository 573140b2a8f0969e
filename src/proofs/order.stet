// Lemmas about the order in which events count.
part of order

// Where each event of `in_order` was listed.
spec fn sources(events: [Event]) -> [Int] {
  claim result.size == events.size

  last = events.last() else return []
  rest = sources(events[..events.size - 1])
  place = place_for(in_order(events[..events.size - 1]), last.date)
  rest[..place] + [events.size - 1] + rest[place..]
}

proof fn in_order_is_sorted(events: [Event]) {
  claim every j in 0..events.size {
    every i in 0..j { in_order(events)[i].date <= in_order(events)[j].date }
  }

  if events.size > 0 { in_order_is_sorted(events[..events.size - 1]) }
}

proof fn sources_are_right(events: [Event]) {
  claim every i in 0..events.size {
    0 <= sources(events)[i] < events.size
      and identical(in_order(events)[i], events[sources(events)[i]])
  }

  if events.size > 0 { sources_are_right(events[..events.size - 1]) }
}

proof fn sources_keep_ties(events: [Event]) {
  claim every j in 0..events.size {
    every i in 0..j {
      sources(events)[i] != sources(events)[j]
        and (sources(events)[i] < sources(events)[j]
          or in_order(events)[i].date < in_order(events)[j].date)
    }
  }

  if events.size > 0 {
    sources_keep_ties(events[..events.size - 1])
    sources_are_right(events[..events.size - 1])
  }
}

proof fn in_order_is_stable(events: [Event]) {
  claim in_order(events).sorted((a, b) => a.date < b.date)
  claim keeps_ties(in_order(events), events, (a, b) => a.date < b.date)

  in_order_is_sorted(events)
  sources_are_right(events)
  sources_keep_ties(events)
  keeps_ties_by_indexes(in_order(events), events, sources(events), (a, b) => a.date < b.date)
}
