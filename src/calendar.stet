// Counts legal periods, such as "20 working days", on a jurisdiction's calendar.
import json { Json }
import time { Date }

// The upper limit is the number of days from the first Date to the last.
pub type Count = Int where 1 <= it <= 3_652_424

pub table Unit | singular: Str {
  working_days | "working day"
  days         | "day"
  weeks        | "week"
  months       | "month"
  years        | "year"
}

// A length of time, which is written as in "20 working days" or "1 month".
pub data Period { count: Count, unit: Unit }

pub Period is Shown, FromText {
  misfit = `must be like "20 working days", "30 days", "4 weeks", "2 months" or "6 years"`

  fn text(self) -> Text {
    "{@count} {@unit.singular}{if @count == 1 { "" } else { "s" }}"
  }

  fn read(text: Str) -> Period? {
    (digits, rest) = text.cut(' ')
    name = (try rest).trim_suffix("s")
    count = try Count.of(try digits.parse_digits(10))
    Period { count, unit: try Unit.all.first_where(unit => unit.singular == name) }
  }
}

pub type Weekday = monday | tuesday | wednesday | thursday | friday | saturday | sunday

pub type Weekend = List<Weekday>
  where Weekday.all.any(day => not it.has(day)), "must leave a working day"

pub data Calendar {
  weekend: Weekend = [:saturday, :sunday],
  holidays: Set<Date> = Set(),
  rolls_forward: Bool = false,  // A period that ends on a closed day runs to the next working day.
}

pub Calendar is Json

// A period would end after 9999-12-31, which is the last Date.
pub data PastCalendar {}

pub fn Calendar.is_working(self, day: Date) -> Bool {
  claim result == not (@holidays.has(day) or @weekend.any(off => Int(off) + 1 == day.weekday()))

  not @weekend.has(Weekday.all[day.weekday() - 1]) and not @holidays.has(day)
}

// Returns the last day of a period. The day `start` itself isn't counted.
internal fn Calendar.last_day(self, start: Date, period: Period) -> Date {
  claim if succeeds { @is_last_day(start, period, result) }

  @roll(@add(start, period))
}

// What the last day of a period is, said without the code that works it out.
pub spec fn Calendar.is_last_day(self, start: Date, period: Period, last: Date) -> Bool {
  any end: Date { @runs_out(start, period, end) and @rolls_to(end, last) }
}

pub spec fn Calendar.runs_out(self, start: Date, period: Period, end: Date) -> Bool {
  days = end.day_number() - start.day_number()
  months = (end.year - start.year) * 12 + end.month - start.month
  is_same_day = end.day == min(start.day, time.month_length(end.year, end.month))
  match period.unit {
    :working_days =>
      @is_working(end) and @working_days(start.day_number(), end.day_number()) == period.count
    :days => days == period.count
    :weeks => days == 7 * period.count
    :months => months == period.count and is_same_day
    :years => months == 12 * period.count and is_same_day
  }
}

// `last` is `end` itself, or where the jurisdiction rolls a closed day, the next working day.
pub spec fn Calendar.rolls_to(self, end: Date, last: Date) -> Bool {
  if not @rolls_forward or @is_working(end) { return last == end }
  @is_working(last) and @working_days(end.day_number(), last.day_number()) == 1
}

// A later end is never rolled to an earlier day.
pub proof fn Calendar.rolls_in_order(
  self,
  end: Date,
  last: Date,
  later_end: Date,
  later_last: Date,
) {
  claim if end <= later_end and @rolls_to(end, last) and @rolls_to(later_end, later_last) {
    last <= later_last
  }

  // Otherwise the first roll would have passed over a working day.
  @counts_add_up(end.day_number(), later_last.day_number(), last.day_number())
}

// Returns the day on which a period runs out, even if that's a closed day.
internal fn Calendar.add(self, start: Date, period: Period) -> Date {
  claim if succeeds { @runs_out(start, period, result) }

  end = match period.unit {
    :working_days => return @add_working_days(start, period.count)
    :days => start.plus_days(period.count)
    :weeks => start.plus_days(period.count * 7)
    :months => start.plus_months(period.count)
    :years => start.plus_months(period.count * 12)
  }

  end else fail PastCalendar {}
}

// Moves the end of a period off a closed day, if the jurisdiction does that.
internal fn Calendar.roll(self, end: Date) -> Date {
  claim if succeeds { @rolls_to(end, result) }

  if @rolls_forward and not @is_working(end) { @add_working_days(end, 1) } else { end }
}

// Moves the end of a period back by the days after `from` and through `to`, during which its clock
// was stopped. A period of working days only gets the working days back.
internal fn Calendar.postpone(self, end: Date, unit: Unit, from: Date, to: Date) -> Date {
  if unit == :working_days {
    @add_working_days(end, from.through(to).count(day => day != from and @is_working(day)))
  } else {
    end.plus_days(time.days_between(from, to)) else fail PastCalendar {}
  }
}

fn Calendar.add_working_days(self, start: Date, count: Size) -> Date {
  // The result is the first day by which that many working days have passed.
  claim if succeeds {
    start <= result
      and @working_days(start.day_number(), result.day_number()) == count
      and if count == 0 { result == start } else { @is_working(result) }
  }

  var day = start, left = count
  while left > 0 {
    invariant start <= day and @working_days(start.day_number(), day.day_number()) == count - left

    day = day.plus_days(1) else fail PastCalendar {}
    if @is_working(day) { left -= 1 }
  }

  day
}

// Counts the working days after one day and through another.
spec fn Calendar.working_days(self, after: time.DayNumber, through: time.DayNumber) -> Int {
  claim result >= 0
  decreases max(through - after, 0)

  if through <= after { return 0 }
  @working_days(after, through - 1) + if @is_working(Date.from_day_number(through)) { 1 } else { 0 }
}

proof fn Calendar.counts_add_up(
  self,
  first: time.DayNumber,
  middle: time.DayNumber,
  last: time.DayNumber,
) {
  claim if first <= middle <= last {
    @working_days(first, last) == @working_days(first, middle) + @working_days(middle, last)
  }
}
