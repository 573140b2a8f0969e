import time { Date }
import ./calendar { Period }

pub fn date(text: Str) -> Date { Date.parse(text) else panic("not a date") }
pub fn period(text: Str) -> Period { Period.read(text) else panic("not a period") }
pub fn after(day: Date, days: Int) -> Date { day.plus_days(days) else panic("it's near 2026") }
