// Says what a whole history does to an item, for claims about its standing. None of this runs.
part of track

// The track after the events that have come by `on`, in the order given. It's none if one failed.
pub spec fn Track.replayed(self, book: Rulebook, events: [Event], on: Date) -> Track? {
  last = events.last() else return self
  before = try @replayed(book, events[..events.size - 1], on)
  if last.date > on { before } else { before.stepped(book, last) }
}

// These two are `new` and `record` in a form that a claim can call. They're none if the call fails.
pub fn Track.started(book: Rulebook, agency: Str, sent: Date) -> Track? {
  Track.new(book, agency, sent) catch _ { return none }
}

pub fn Track.stepped(self, book: Rulebook, event: Event) -> Track? {
  var next = copy self
  _ = next.record(book, event) catch _ { return none }
  next
}

pub spec fn lists_batches(arrivals: [Arrival], events: [Event], on: Date) -> Bool {
  every event in events {
    if event.date <= on and event.act.value is :delivered(delivery) | :produced(delivery) {
      arrivals.has(Arrival { date: event.date, records: delivery.records })
    }
  }
}

// Unless the ground is silence, one of the events is a letter of that kind and date that has come.
pub spec fn is_dated_by(ground: Ground, date: Date, events: [Event], on: Date) -> Bool {
  ground is :silence | :no_ruling or any event in events {
    event.date == date and date <= on and ground_of(event) == ground
  }
}

spec fn ground_of(event: Event) -> Ground? {
  match event.act.value {
    :fee_demanded(_) => :fee
    :granted(Granted { in_part: true, .. }) | :decided(_) => :decision
    :ruled(_) => :ruling
    else => none
  }
}
