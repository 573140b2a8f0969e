// When a right of appeal opens and lapses, and when it's warned of.
import ../stories { appealed, city, decided, described, event, fee, ruled, state }

test "silence can be appealed from the day after the deadline, through the last day to file" {
  right: List<Text> = ["Clerk: silence of Police, by 2026-04-11"]
  expect city.item_on("03-12", []).rights.is_empty()
  expect described(city.item_on(each("03-13", "04-11"), []).rights) == right

  too_late = city.item_on("04-12", [])
  expect too_late.status == :refused_by_silence
  expect too_late.rights.is_empty()
  expect described(too_late.lapsed_rights) == right
}

test "silence that isn't a refusal can't be appealed" {
  expect state.item_on("03-20", []).rights.is_empty()
}

test "silence may have its own time limit" {
  place = city.changed(`"Clerk",`, `"Clerk", "file_after_silence": "no limit",`)
  expect described(place.item_on("12-31", []).rights) == ["Clerk: silence of Police, at any time"]
  expect described(place.item_on("03-20", [decided("03-20", "refused")]).rights)
    == ["Clerk: decision of Police, by 2026-04-19"]
}

test "the last day to file is on the jurisdiction's calendar" {
  // Twenty days after March 2 is a Sunday.
  expect described(state.item_on("03-05", [decided("03-02", "refused")]).rights)
    == ["Court: decision of Roads, by 2026-03-23"]
}

test "the time limit for silence isn't given to a fee, or to a ruling on silence" {
  place = city.changed(`"Clerk",`, `"Clerk", "file_after_silence": "no limit",`)
  expect described(place.item_on("03-05", [fee("03-05")]).rights)
    == ["Clerk: fee of Police, by 2026-04-04"]
  expect described(
    city.item_on("03-20", [appealed("03-13", "Clerk"), ruled("03-15", "Clerk", "dismissed")]).rights
  ) == ["Ombudsman: silence of Police, by 2026-05-15"]
}

fn warnings_on(day: Str) -> List<Text> {
  // The refusal of b can be appealed until April 4, and the silence on a until April 11.
  refusal = event("03-05", "decided", `"outcome": "refused"`, `"b"`)
  city.standing_on(day, [refusal]).lapsing.map(warning => "{warning.item} {warning.days_left}")
}

test "a right is warned of from 14 days before its last day, soonest first" {
  expect warnings_on("03-20").is_empty()
  expect warnings_on("03-21") == ["b 14"]
  expect warnings_on("04-04") == ["b 0", "a 7"]
  expect warnings_on("04-05") == ["a 6"]
}
