// Tries one clock with generated periods, pauses and extensions. The examples are in examples/.
import ./calendar { Period, Unit }
import ./helpers { after, date }

type Few = Int where 1 <= it <= 12

// The clock runs for some days, and is then stopped for some. An extension may come before that.
data Pause { is_after_extension: Bool, asks_for: Few?, running: Few, stopped: Few }

test "however a clock was paused, extensions can add just what the rules allow" (
  answer: (Few, Unit),
  more: (Few, Unit),
  pauses: List<Pause>,
) {
  calendar = Calendar { holidays: Set.of([date("2026-02-16"), date("2026-03-03")]) }
  limit = Period { count: more.0, unit: more.1 }
  terms = Terms { within: Period { count: answer.0, unit: answer.1 }, extend_by: limit }
  var day = date("2026-01-26")
  var plain = Deadline.new(calendar, terms, day), clock = Deadline.new(calendar, terms, day)
  for pause in pauses {
    if pause.is_after_extension {
      _ = clock.extend(calendar, day, pause.asks_for.map(days => after(clock.due, days)))
    }

    // A clock with no time left is due on the day that it runs again, which model.tests covers.
    stop = after(day, pause.running)
    if stop >= plain.due { break }
    expect plain.stop(stop) is none and clock.stop(stop) is none
    day = after(stop, pause.stopped)
    plain.resume(calendar, day)
    clock.resume(calendar, day)
    expect clock.due >= plain.due
  }

  _ = clock.extend(calendar, day, none)
  expect clock.due == calendar.last_day(plain.due, limit)
}

type Many = Int where 1 <= it <= 40
type Gap = Int where 0 <= it <= 4
type Letter = asks_for(Many?) | agrees_to(Many) | stops | resumes

test "past the limit, a clock has just the time that was agreed, however it was paused" (
  answer: (Few, Unit),
  more: (Few, Unit),
  letters: List<(Gap, Letter)>,
) {
  calendar = Calendar { holidays: Set.of([date("2026-02-16"), date("2026-03-03")]) }
  limit = Period { count: more.0, unit: more.1 }
  terms = Terms { within: Period { count: answer.0, unit: answer.1 }, extend_by: limit }
  var day = date("2026-01-26")

  // `plain` is never extended, and `agreed` gets each agreed day as a new time to answer.
  var plain = Deadline.new(calendar, terms, day), clock = copy plain, agreed = copy plain
  for (gap, letter) in letters {
    if plain.stopped_since is none and after(day, gap) >= plain.due { break }
    day = after(day, gap)
    match letter {
      :asks_for(days) => _ = clock.extend(calendar, day, days.map(count => after(plain.due, count)))
      :agrees_to(days) => {
        until = after(max(day, plain.due), days)
        if clock.extend(calendar, day, until, is_agreed: true) is none {
          agreed = Deadline {
            due: until,
            terms: Terms { ..terms, extend_by: none },
            basis: :counted(Ends { current: until, unextended: until }),
            stopped_since: plain.stopped_since.map(_ => day),
          }
        }
      }
      :stops =>
        expect plain.stop(day) is none and clock.stop(day) is none and agreed.stop(day) is none
      :resumes => {
        plain.resume(calendar, day)
        clock.resume(calendar, day)
        agreed.resume(calendar, day)
      }
    }

    if plain.stopped_since is none {
      latest = max(agreed.due, calendar.last_day(plain.due, limit))
      expect agreed.due <= clock.due <= latest
      if letter == :asks_for(none) { expect clock.due == latest }
    }
  }
}
