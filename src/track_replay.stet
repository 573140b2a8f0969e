// Says what a whole history does to an item, for claims about its standing. None of this runs.
part of track

// The track after the events that have come by `on`, in the order given. It's none if one failed.
pub spec fn Track.replayed(self, book: Rulebook, events: [Event], on: Date) -> Track? {
  last = events.last() else return self
  before = try @replayed(book, events[..events.size - 1], on)
  if last.date > on { before } else { before.stepped(book, last) }
}

// These two are `new` and `apply` in a form that a claim can call. They're none if the call fails.
pub fn Track.started(book: Rulebook, agency: Str, sent: Date) -> Track? {
  Track.new(book, agency, sent) catch _ { return none }
}

pub fn Track.stepped(self, book: Rulebook, event: Event) -> Track? {
  var next = copy self
  _ = next.apply(book, event) catch _ { return none }
  next
}
