// The clock on one decision that an agency or an appeal body owes.
import time { Date }
import ./calendar { Calendar }
import ./remark { Remark }
import ./rulebook { Terms }

pub type Deadline {
  pub readonly due: Date,  // the last day on which a decision is on time
  pub readonly terms: Terms,
  latest: Date,  // how far extensions can go, before any roll off a closed day
}

pub type ClockState = running | overdue | refused_by_silence

pub fn Deadline.new(calendar: Calendar, terms: Terms, start: Date) -> Deadline {
  end = calendar.add(start, terms.within)
  latest = if terms.extend_by is some(period) { calendar.add(end, period) } else { end }
  Deadline { due: calendar.roll(end), terms, latest }
}

pub fn Deadline.is_missed(self, day: Date) -> Bool { day > @due }

pub fn Deadline.state(self, day: Date) -> ClockState {
  if not @is_missed(day) { return :running }
  if @terms.silence_is_refusal { :refused_by_silence } else { :overdue }
}

// Applies an extension that was announced on `day`, as far as the rules allow it.
pub fn Deadline.extend(edit self, calendar: Calendar, day: Date, until: Date?) -> Remark? {
  if @is_missed(day) { return :late_extension }

  wanted = until else @latest
  due = calendar.roll(min(wanted, @latest))
  if due <= @due { return :no_more_time }

  @due = due
  if wanted > due { :extension_cut } else { none }
}
