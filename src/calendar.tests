import ./helpers { date, period }

fn last_day(calendar: Calendar, start: Str, length: Str) -> Text {
  "{calendar.last_day(date(start), period(length))}"
}

test "working days skip weekends and holidays" {
  plain = Calendar {}
  expect last_day(plain, "2026-03-02", "20 working days") == "2026-03-30"
  expect last_day(plain, "2026-03-06", "1 working day") == "2026-03-09"
  expect last_day(plain, "2026-03-07", "1 working day") == "2026-03-09"

  easter = Calendar { holidays: Set.of([date("2026-04-03"), date("2026-04-06")]) }
  expect last_day(easter, "2026-04-02", "1 working day") == "2026-04-07"

  other_weekend = Calendar { weekend: [:friday, :saturday] }
  expect last_day(other_weekend, "2026-03-05", "1 working day") == "2026-03-08"
}

test "other periods count every day, and a short month ends one early" {
  plain = Calendar {}
  expect last_day(plain, "2026-03-02", "5 days") == "2026-03-07"
  expect last_day(plain, "2026-03-02", "4 weeks") == "2026-03-30"
  expect last_day(plain, "2026-01-31", "1 month") == "2026-02-28"
  expect last_day(plain, "2028-02-29", "6 years") == "2034-02-28"
}

test "a period rolls off closed days only where the jurisdiction says so" {
  rolling = Calendar { holidays: Set.of([date("2026-03-09")]), rolls_forward: true }
  expect last_day(rolling, "2026-03-02", "4 days") == "2026-03-06"
  expect last_day(rolling, "2026-03-02", "5 days") == "2026-03-10"
}

test "a period can't end after the last date" {
  length = each("2 working days", "2 days", "1 week", "1 month", "3652424 years")
  expect last_day(Calendar {}, "9999-12-30", length) fails PastCalendar {}
}

test "a period reads back from its text" (length: Period) {
  expect Period.read("{length}") == length
}

test "a period needs a count and a unit" {
  expect Period.read(each("", "20", "days", "0 days", "-1 days", "2 fortnights")) is none
}

test "a week needs a working day" {
  expect json.decode_strict<Calendar>(
    `{"weekend": ["monday", "tuesday", "wednesday", "thursday", "friday", "saturday", "sunday"]}`
  ) fails json.Error { path: "weekend", .. }
}
