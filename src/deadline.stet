// The clock on one decision that an agency or an appeal body owes.
import time { Date }
import ./calendar { Calendar }
import ./rulebook { Terms }

pub type Deadline {
  pub readonly due: Date,  // the last day on which a decision is on time
  pub readonly terms: Terms,
}

pub type ClockState = running | overdue | refused_by_silence

pub fn Deadline.new(calendar: Calendar, terms: Terms, start: Date) -> Deadline {
  Deadline { due: calendar.last_day(start, terms.within), terms }
}

pub fn Deadline.is_missed(self, day: Date) -> Bool { day > @due }

pub fn Deadline.state(self, day: Date) -> ClockState {
  if not @is_missed(day) { return :running }
  if @terms.silence_is_refusal { :refused_by_silence } else { :overdue }
}
