import ./calendar { Period, Unit }
import ./helpers { after, date }
import ./stories { city, decided, described, due, event, extended, fee, paid, remarks, state }

test "an extension moves the deadline, even if it comes on the last day" {
  item = city.item_on("03-14", [extended(each("03-02", "03-12"), "03-14")])
  expect due(item) == "03-14" and item.status == :awaiting_answer
  expect item.rights.is_empty() and item.remarks.is_empty()
}

test "an extension of one item doesn't extend another" {
  expect city.items_on("03-14", [extended("03-05", "03-14")]).map(due) == ["03-14", "03-12"]
}

test "an extension after the deadline leaves the right of appeal" {
  item = city.item_on("03-14", [extended("03-13", "03-17")])
  expect due(item) == "03-12" and item.status == :refused_by_silence
  expect described(item.rights) == ["Clerk: silence of Police, by 2026-04-11"]
  expect remarks(item) == [:late_extension]
}

test "a second extension is late once the first has run out" {
  first = extended("03-05", "03-14")
  expect due(city.item_on("03-16", [first, extended("03-14", "03-16")])) == "03-16"
  expect due(city.item_on("03-16", [first, extended("03-15", "03-16")])) == "03-14"
}

test "extensions stop at the jurisdiction's limit" {
  expect due(city.item_on("03-10", [event("03-05", "extended")])) == "03-17"

  item = city.item_on("03-10", [extended("03-05", "06-01"), extended("03-06", "07-01")])
  expect due(item) == "03-17"
  expect remarks(item) == [:extension_cut, :no_more_time]
}

test "an extension can't shorten the time, or add any where none is allowed" {
  item = city.item_on("03-10", [extended("03-05", "03-08")])
  expect due(item) == "03-12" and remarks(item) == [:no_more_time]
  expect remarks(state.item_on("03-10", [extended("03-05", "03-11")])) == [:no_more_time]
}

test "an extension doesn't reopen a decision" {
  item = city.item_on("03-10", [decided("03-04", "refused"), extended("03-05", "03-15")])
  expect item.status == :refused and remarks(item) == [:no_clock]
}

test "with a pause, an extension still adds no more than the rules allow" {
  place =
    city.changed(`"10 days", "extend_by": "5 days"`, `"10 working days", "extend_by": "3 days"`)
  paused: List<Text> = [fee("03-03"), paid("03-05")]
  expect due(place.item_on("03-06", paused)) == "03-18"

  item = place.item_on("03-22", paused + [event(each("03-02", "03-04", "03-06"), "extended")])
  expect due(item) == "03-21"
  expect described(item.rights).has("Clerk: silence of Police, by 2026-04-20")
}

type Few = Int where 1 <= it <= 12

// The clock runs for some days, and is then stopped for some. An extension may come before that.
data Pause { is_after_extension: Bool, asks_for: Few?, running: Few, stopped: Few }

test "however a clock was paused, extensions can add just what the rules allow" (
  answer: (Few, Unit),
  more: (Few, Unit),
  pauses: List<Pause>,
) {
  calendar = Calendar { holidays: Set.of([date("2026-02-16"), date("2026-03-03")]) }
  limit = Period { count: more.0, unit: more.1 }
  terms = Terms { within: Period { count: answer.0, unit: answer.1 }, extend_by: limit }
  var day = date("2026-01-26")
  var plain = Deadline.new(calendar, terms, day), clock = Deadline.new(calendar, terms, day)
  for pause in pauses {
    if pause.is_after_extension {
      _ = clock.extend(calendar, day, pause.asks_for.map(days => after(clock.due, days)))
    }

    // A clock with no time left is due on the day that it runs again, which model.tests covers.
    stop = after(day, pause.running)
    if stop >= plain.due { break }
    expect plain.stop(stop) is none and clock.stop(stop) is none
    day = after(stop, pause.stopped)
    plain.resume(calendar, day)
    clock.resume(calendar, day)
    expect clock.due >= plain.due
  }

  _ = clock.extend(calendar, day, none)
  expect clock.due == calendar.last_day(plain.due, limit)
}

type Many = Int where 1 <= it <= 40
type Gap = Int where 0 <= it <= 4
type Letter = asks_for(Many?) | agrees_to(Many) | stops | resumes

test "past the limit, a clock has just the time that was agreed, however it was paused" (
  answer: (Few, Unit),
  more: (Few, Unit),
  letters: List<(Gap, Letter)>,
) {
  calendar = Calendar { holidays: Set.of([date("2026-02-16"), date("2026-03-03")]) }
  limit = Period { count: more.0, unit: more.1 }
  terms = Terms { within: Period { count: answer.0, unit: answer.1 }, extend_by: limit }
  var day = date("2026-01-26")

  // `plain` is never extended, and `agreed` gets each agreed day as a new time to answer.
  var plain = Deadline.new(calendar, terms, day), clock = copy plain, agreed = copy plain
  for (gap, letter) in letters {
    if plain.stopped_since is none and after(day, gap) >= plain.due { break }
    day = after(day, gap)
    match letter {
      :asks_for(days) => _ = clock.extend(calendar, day, days.map(count => after(plain.due, count)))
      :agrees_to(days) => {
        until = after(max(day, plain.due), days)
        if clock.extend(calendar, day, until, is_agreed: true) is none {
          agreed = Deadline {
            due: until,
            terms: Terms { ..terms, extend_by: none },
            end: until,
            unextended_end: until,
            stopped_since: plain.stopped_since.map(_ => day),
          }
        }
      }
      :stops =>
        expect plain.stop(day) is none and clock.stop(day) is none and agreed.stop(day) is none
      :resumes => {
        plain.resume(calendar, day)
        clock.resume(calendar, day)
        agreed.resume(calendar, day)
      }
    }

    if plain.stopped_since is none {
      latest = max(agreed.due, calendar.last_day(plain.due, limit))
      expect agreed.due <= clock.due <= latest
      if letter == :asks_for(none) { expect clock.due == latest }
    }
  }
}

test "an extension that's ignored during a pause doesn't move the deadline" {
  place = city.changed(`"extend_by": "5 days"`, `"extend_by": "5 working days"`)
  story: List<Text> = [event("03-02", "extended"), fee("03-03"), paid("03-07")]
  expect due(place.item_on("03-07", story)) == "03-23"

  item = place.item_on("03-07", story + [event("03-05", "extended")])
  expect remarks(item) == [:no_more_time] and due(item) == "03-23"
}
