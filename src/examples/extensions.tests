// Extensions that the requester didn't agree to, an agency's or an appeal body's.
import ../stories {
  city, city_appeal, clarified, decided, described, due, event, extended, fee, paid, question,
  remarks, state,
}

test "an extension moves the deadline, even if it comes on the last day" {
  item = city.item_on("03-14", [extended(each("03-02", "03-12"), "03-14")])
  expect due(item) == "03-14" and item.status == :awaiting_answer
  expect item.rights.is_empty() and item.remarks.is_empty()
}

test "an extension of one item doesn't extend another" {
  expect city.items_on("03-14", [extended("03-05", "03-14")]).map(due) == ["03-14", "03-12"]
}

test "an extension after the deadline leaves the right of appeal" {
  item = city.item_on("03-14", [extended("03-13", "03-17")])
  expect due(item) == "03-12" and item.status == :refused_by_silence
  expect described(item.rights) == ["Clerk: silence of Police, by 2026-04-11"]
  expect remarks(item) == [:late_extension]
}

test "a second extension is late once the first has run out" {
  first = extended("03-05", "03-14")
  expect due(city.item_on("03-16", [first, extended("03-14", "03-16")])) == "03-16"
  expect due(city.item_on("03-16", [first, extended("03-15", "03-16")])) == "03-14"
}

test "extensions stop at the jurisdiction's limit" {
  expect due(city.item_on("03-10", [event("03-05", "extended")])) == "03-17"

  item = city.item_on("03-10", [extended("03-05", "06-01"), extended("03-06", "07-01")])
  expect due(item) == "03-17"
  expect remarks(item) == [:extension_cut, :no_more_time]
}

test "an extension can't shorten the time, or add any where none is allowed" {
  item = city.item_on("03-10", [extended("03-05", "03-08")])
  expect due(item) == "03-12" and remarks(item) == [:no_more_time]
  expect remarks(state.item_on("03-10", [extended("03-05", "03-11")])) == [:no_more_time]
}

test "an extension doesn't reopen a decision" {
  item = city.item_on("03-10", [decided("03-04", "refused"), extended("03-05", "03-15")])
  expect item.status == :refused and remarks(item) == [:no_clock]
}

test "an appeal body's extension only counts if it's in time" {
  expect city.item_on(
    "03-30",
    city_appeal + [event("03-20", "appeal_extended", `"body": "Clerk"`)],
  ).status == :on_appeal

  late = city.item_on("03-22", city_appeal + [event("03-21", "appeal_extended", `"body": "Clerk"`)])
  expect described(late.rights) == ["Ombudsman: decision of Police, at any time"]
  expect remarks(late) == [:late_extension]
}

test "with a pause, an extension still adds no more than the rules allow" {
  place =
    city.changed(`"10 days", "extend_by": "5 days"`, `"10 working days", "extend_by": "3 days"`)
  paused: List<Text> = [fee("03-03"), paid("03-05")]
  expect due(place.item_on("03-06", paused)) == "03-18"

  item = place.item_on("03-22", paused + [event(each("03-02", "03-04", "03-06"), "extended")])
  expect due(item) == "03-21"
  expect described(item.rights).has("Clerk: silence of Police, by 2026-04-20")
}

test "a pause isn't counted twice by an extension that comes during it" {
  expect due(city.item_on("03-10", [fee("03-04"), extended("03-08", "03-20"), paid("03-10")]))
    == "03-22"
}

test "an extension that ends on the same weekend still counts after a pause" {
  place = state.changed(`"5 working days"`, `"5 days", "extend_by": "1 day"`)
  story: List<Text> = [event("03-03", "extended"), question("03-03"), clarified("03-06")]
  expect due(place.item_on("03-06", story)) == "03-11"
}

test "an extension that's ignored during a pause doesn't move the deadline" {
  place = city.changed(`"extend_by": "5 days"`, `"extend_by": "5 working days"`)
  story: List<Text> = [event("03-02", "extended"), fee("03-03"), paid("03-07")]
  expect due(place.item_on("03-07", story)) == "03-23"

  item = place.item_on("03-07", story + [event("03-05", "extended")])
  expect remarks(item) == [:no_more_time] and due(item) == "03-23"
}
