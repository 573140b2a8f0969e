// Lemmas about replaying an item's events.
part of track

pub proof fn Track.replay_joins(self, book: Rulebook, first: [Event], rest: [Event], on: Date) {
  claim identical(
    @replayed(book, first + rest, on),
    @replayed(book, first, on)?.replayed(book, rest, on),
  )

  if rest.size > 0 { @replay_joins(book, first, rest[..rest.size - 1], on) }
}

// Once all of the events have come, the day makes no difference.
pub proof fn Track.replay_waits(self, book: Rulebook, events: [Event], day: Date, later: Date) {
  require day <= later and every event in events { event.date <= day }
  claim identical(@replayed(book, events, later), @replayed(book, events, day))
}

// An event that changes nothing when its turn comes can be left out.
pub proof fn Track.replay_skips(
  self,
  book: Rulebook,
  ahead: [Event],
  event: Event,
  behind: [Event],
  on: Date,
) {
  require every other in ahead { other.date <= event.date }
  claim if @replayed(book, ahead, event.date) is some(then)
      and identical(then.stepped(book, event) else then, then)
      and @replayed(book, ahead + [event] + behind, on) is some(now) {
    @replayed(book, ahead + behind, on) is some(was) and identical(was, now)
  }

  @replay_joins(book, ahead, behind, on)
  @replay_joins(book, ahead + [event], behind, on)
  if event.date <= on { @replay_waits(book, ahead, event.date, on) }
  prove identical((ahead + [event])[..ahead.size], ahead)
}
