// Follows one item through its events. A Track knows nothing of the request's other items.
import time { Date }
import ./appeal { Challenge, Grievance }
import ./deadline { Deadline }
import ./history { Act, Decision, Outcome }
import ./remark { Remark }
import ./rulebook { Rulebook }

pub type Track {
  pub readonly agency: Text,  // the agency that has the item
  pub readonly stage: Stage,
  pub readonly arrivals: List<Arrival> = [],
  // These outlast the clocks. Silence on a clock that's still here is added by `grievances`.
  kept: List<Grievance> = [],
}

// How far the agency has got with the item.
pub type Stage = open(Deadline) | decided(Outcome) | withdrawn

pub data Arrival { date: Date, records: Text }

pub fn Track.new(book: Rulebook, agency: Str, sent: Date) -> Track {
  rules = book.of(agency)
  Track { agency, stage: :open(Deadline.new(rules.calendar, rules.answer, sent)) }
}

// Returns all that could be appealed on a day, including what it's now too late to appeal.
pub fn Track.grievances(self, day: Date) -> List<Grievance> {
  var all = copy @kept
  if @agency_silence(day) is some(silence) { all.push(silence) }
  all
}

fn Track.agency_silence(self, day: Date) -> Grievance? {
  :open(deadline) = @stage else return none
  if deadline.state(day) != :refused_by_silence { return none }
  Grievance {
    challenge: Challenge { agency: @agency, about: :silence },
    ground: :silence,
    date: deadline.due,
  }
}

// Applies what happened on a day. Returns a remark if it didn't have its usual effect.
pub fn Track.apply(edit self, book: Rulebook, day: Date, act: Act) -> Remark? {
  // Records that came are in hand, whatever becomes of the letter that came with them.
  if records_in(act) is some(records) { @arrivals.push(Arrival { date: day, records }) }
  if @stage is :withdrawn and act is not :delivered(_) { return :after_withdrawal }

  match act {
    :extended(extension) => return @extend(book, day, extension.until)
    :delivered(_) => {}
    :decided(decision) => @decide(day, decision.outcome)
    :withdrawn => @withdraw()
  }

  none
}

fn Track.extend(edit self, book: Rulebook, day: Date, until: Date?) -> Remark? {
  if edit @stage is :open(deadline) {
    return deadline.extend(book.of(@agency).calendar, day, until)
  }

  :no_clock
}

fn Track.decide(edit self, day: Date, outcome: Outcome) {
  @stage = :decided(outcome)
  if outcome == :released {
    @kept.clear()
  } else {
    challenge = Challenge { agency: @agency, about: :decision }
    @kept.push(Grievance { challenge, ground: :decision, date: day })
  }
}

fn Track.withdraw(edit self) {
  @stage = :withdrawn
  @kept.clear()
}

fn records_in(act: Act) -> Text? {
  match act {
    :delivered(delivery) => delivery.records
    :decided(Decision { records: some(records), .. }) => records
    :decided(Decision { outcome: :released, .. }) => "all of the records"
    :decided(Decision { outcome: :partly_released, .. }) => "part of the records"
    else => none
  }
}
