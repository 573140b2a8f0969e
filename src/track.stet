// Follows one item through its events. A Track knows nothing of the request's other items.
//
// What users rely on is claimed on `Track.record`. The claims on its helpers, here and in the
// parts, are only steps toward those. The prover can't search every kind of event at once, so a
// helper repeats a rule where that search would be too long. Add such a claim only if a proof needs
// it.
part track_appeals
part track_decisions
part track_demands
part track_replay
part track_rules
part track_terms
part proofs/track

import time { Date }
import ./appeal { Challenge, Grievance, Ground, Subject, right_of }
import ./deadline { Deadline }
import ./fee_ledger { Charge, FeeLedger, FeeNumber }
import ./history {
  Act, AppealExtension, AppealName, Decision, Event, Extension, Granted, Outcome, Ruled,
  RulingOutcome,
}
import ./order
import ./remark { Remark }
import ./rulebook { Effect, Rulebook }

pub type Track {
  pub readonly agency: Text,  // the agency that has the item
  pub readonly stage: Stage,
  pub readonly grant: Grant? = none,
  pub readonly demands: List<Demand> = [],  // at most one of each kind
  pub readonly appeals: List<Appeal> = [],
  pub readonly rulings: List<Ruling> = [],
  pub readonly arrivals: List<Arrival> = [],
  // What could be appealed. `grievances` adds any silence on a clock that's still here.
  saved_grievances: List<Grievance> = [],
  // Appeals over silence that a decision has ended. No ruling is awaited, but one would count.
  overtaken: List<Appeal> = [],
  withholders: List<Text> = [],  // the agencies that have ever granted or released only a part
  fees: FeeLedger = FeeLedger(),
}
  // While a grant is open, the item has a clock, so it isn't decided.
  claim @grant is none or @stage is :open(_)

// How far the agency has got with the item.
pub type Stage = open(Deadline) | decided(Outcome) | withdrawn

pub data Arrival { date: Date, records: Text }

pub fn Track.new(book: Rulebook, agency: Str, sent: Date) -> Track {
  claim if succeeds { result.follows_calendars(book) }

  rules = book.of(agency)
  Track { agency, stage: :open(Deadline.new(rules.calendar, rules.answer, sent)) }
}

// Returns all that could be appealed on a day, including what it's now too late to appeal.
pub fn Track.grievances(self, day: Date) -> List<Grievance> {
  claim every grievance: Grievance { result.has(grievance) == @has_grievance(grievance, day) }

  var all = copy @saved_grievances
  if @stage is :open(deadline) and deadline.silence(about_silence(@agency), day) is some(silence) {
    all.push(silence)
  }

  all + @appeals.filter_map(appeal => appeal.silence(day))
}

fn about_silence(agency: Str) -> Challenge { Challenge { agency, about: :silence } }

// Moves any grievance about the agency's silence off its clock, before the clock changes.
fn Track.save_silence(edit self, day: Date) {
  if edit @stage is :open(deadline)
      and deadline.take_silence(about_silence(@agency), day) is some(silence) {
    @saved_grievances.push(silence)
  }
}

// Applies an event. Returns a remark if it didn't have its usual effect, or if it dropped an agreed
// day for an earlier one.
//
// This is the only way to change a track, so the rules for one event are claimed here. Each is
// stated in track_rules.stet, under the same heading.
pub fn Track.record(edit self, book: Rulebook, event: Event) -> Remark? {
  // Extensions
  claim if is_late_agency_extension(old self, event) {
    succeeds and result is not none and identical(self, old self)
  }

  claim ignores_late_extension(old self, event, self)
  claim if succeeds { ignores_empty_extension(old self, event, self, result) }
  claim if succeeds { extends_within_bounds(old self, book, event, self) }
  claim if succeeds { stays_on_calendars(old self, book, self) }

  // Agreed days
  claim if succeeds { honors_agreement(old self, book, event, self, result) }
  claim if succeeds { remembers_agreement(old self, event, self) }
  claim if succeeds { reports_dropped_agreement(old self, event, self, result) }

  // Rights of appeal, and what ends them
  claim if succeeds { gives_just_its_right(old self, event, self, result) }
  claim if succeeds { stalling_ends_no_right(old self, event, self) }
  claim if succeeds { ends_only_what_it_is_about(old self, event, self) }
  claim if succeeds { spares_handed_on_silence(old self, book, event, self) }
  claim if succeeds { spares_what_was_withheld(old self, event, self) }
  claim if succeeds { spares_earlier_fees(old self, event, self) }
  claim remembers_what_is_spared(old self, self)

  // Appeals
  claim if succeeds { follows_clear_appeal(old self, book, event, self, result) }
  claim if succeeds {
    times_appeal_by_its_agency(old self, book, event, self, result)
  }

  // Rulings and ordered days
  claim if succeeds { lists_ruling(old self, event, self, result) }
  claim if succeeds { keeps_chance_of_ruling(old self, event, self) }
  claim if succeeds { sets_ordered_day(event, self, result) }
  claim if succeeds { holds_to_ordered_day(old self, book, event, self) }

  // Other agencies
  claim if succeeds { binds_late_successor(old self, book, event, self, result) }
  claim leaves_holder_alone(old self, event, self)

  // Grants and records
  claim if succeeds { opens_grant(old self, event, self) }
  claim takes_no_promise_for_records(old self, event, self)
  claim keeps_arrivals(old self, event, self)

  before = @stage
  calendar = book.of(@agency).calendar
  if @apply(book, event) is some(remark) { return remark }

  // Many events can start a clock, and a ruling can start two, so only the outcome is compared.
  if before is :open(was)
      and @stage is :open(now)
      and now.drops_agreed_day(was, calendar, event.date) {
    :agreed_day_dropped
  } else {
    none
  }
}

// Makes an event's changes. Returns a remark if it didn't have its usual effect.
fn Track.apply(edit self, book: Rulebook, event: Event) -> Remark? {
  // These are the rules of `record` that are too hard to prove there.
  claim if succeeds { result != :agreed_day_dropped }
  claim if succeeds { stays_on_calendars(old self, book, self) }
  claim if succeeds { honors_agreement(old self, book, event, self, result) }
  claim if succeeds { remembers_agreement(old self, event, self) }
  claim if succeeds { gives_just_its_right(old self, event, self, result) }
  claim if succeeds { ends_only_what_it_is_about(old self, event, self) }
  claim if succeeds { spares_what_was_withheld(old self, event, self) }
  claim if succeeds { spares_earlier_fees(old self, event, self) }
  claim if succeeds { keeps_chance_of_ruling(old self, event, self) }
  claim leaves_holder_alone(old self, event, self)

  day = event.date
  act = event.act.value

  // Records that came are in hand, whatever becomes of the letter that came with them.
  if records_in(act) is some(records) { @arrivals.push(Arrival { date: day, records }) }
  if act is :delivered(_) { return none }
  if @stage is :withdrawn { return :after_withdrawal }
  if event.agency is some(agency) and agency != @agency and not act.is_on_appeal() {
    return @hear_other_agency(book, agency, day, act)
  }

  match act {
    :extended(extension) => return @extend(book, day, extension.until, extension.agreed)
    :clarification_asked(asked) => return @ask(book, day, asked.question)
    :clarified => return @settle(book, day, :clarification)
    :fee_demanded(fee) => return @charge(book, day, fee.amount)
    :fee_paid => return @pay(book, day)
    :fee_waived => return @waive(book, day)
    :transferred(transfer) => return @transfer(book, day, transfer.to)
    :delivered(_) => {}
    :granted(granted) => @open_grant(book, day, granted)
    :promised(promise) => return @note_promise(promise.until)
    :produced(_) => return @close_grant(book)
    :decided(decision) => @decide(book, @agency, day, decision.outcome)
    :appealed(name) => return @file(book, day, which_of(event, name.body, name.about))
    :appeal_extended(extension) => {
      return @extend_appeal(
        book,
        day,
        which_of(event, extension.body, extension.about),
        extension.until,
        extension.agreed,
      )
    }
    :appeal_withdrawn(name) => return @drop_appeal(which_of(event, name.body, name.about))
    :ruled(ruled) => return @rule(book, event, ruled)
    :withdrawn => @withdraw()
  }

  none
}

// A letter from an agency that doesn't have the item only bears on appeals against that agency.
fn Track.hear_other_agency(edit self, book: Rulebook, agency: Str, day: Date, act: Act) -> Remark {
  match act {
    :fee_demanded(_) => @note_fee(agency, day, :former_agency)
    :fee_waived => if not @end_challenges(:fee, agency) { return :other_agency }
    :granted(Granted { in_part: true, .. }) => @withhold_part(agency, day)
    :decided(decision) => @decide(book, agency, day, decision.outcome)
    else => return :other_agency
  }

  :only_for_appeals
}

// Whether the item is on a missed deadline that was taken over, in that agency's jurisdiction.
fn Track.is_late_successor_of(self, book: Rulebook, agency: Str) -> Bool {
  @stage is :open(deadline)
    and deadline.is_taken_over_late
    and book.share_jurisdiction(agency, @agency)
}

fn Track.extend(edit self, book: Rulebook, day: Date, until: Date?, is_agreed: Bool) -> Remark? {
  claim if succeeds { only_stalls(old self, book, self, day, may_drop: false) }
  claim if succeeds and (old self).follows_calendars(book) { keeps_time(old self, self) }
  claim if succeeds and not is_agreed { keeps_limits(old self, book, self) }

  if edit @stage is :open(deadline) {
    return deadline.extend(book.of(@agency).calendar, day, until, is_agreed)
  }

  :no_clock
}

fn Track.transfer(edit self, book: Rulebook, day: Date, to: Str) -> Remark? {
  // Another agency of the jurisdiction takes over an ordered day that's still ahead.
  claim if succeeds and is_timely_handover(old self, book, day, to) { keeps_order(old self, self) }
  claim if succeeds { keeps_clocks(old self, book, self, day, may_drop: true) }
  claim if succeeds { keeps_grievances(old self, self, day) }
  claim every grievance in @saved_grievances { (old self).has_grievance(grievance, day) }

  if to == @agency { return :already_there }

  @save_silence(day)
  rules = book.of(to)
  is_local = book.share_jurisdiction(@agency, to)
  is_under_order = @stage is :open(clock) and clock.is_ordered() and not clock.is_missed(day)
  keeps_clock = is_local and (is_under_order or not rules.transfer_restarts_clock)
  if keeps_clock and edit @stage is :open(deadline) {
    deadline.hand_on(rules.calendar, day)
  } else {
    @stage = :open(Deadline.new(rules.calendar, rules.answer, day))
    @grant = none
  }

  @agency = to
  @demands.clear()
  if keeps_clock and rules.transfer_restarts_clock { :day_was_ordered } else { none }
}

// Ends the rights and appeals over a subject, against one agency or else against any. It leaves
// those over a fee that the ledger spares. Returns true if it ended any.
fn Track.end_challenges(edit self, about: Subject, agency: Str?) -> Bool {
  count = @saved_grievances.size + @appeals.size
  @saved_grievances.retain(
    saved => not saved.challenge.is_over(about, agency) or @fees.spares(saved.fees)
  )
  @appeals.retain(
    appeal => not appeal.challenge.is_over(about, agency) or @fees.spares(appeal.fees)
  )
  @saved_grievances.size + @appeals.size < count
}

fn Track.withdraw(edit self) {
  @grant = none
  @stage = :withdrawn
  @demands.clear()
  @saved_grievances.clear()
  @appeals.clear()
  @overtaken.clear()
}

fn records_in(act: Act) -> Text? {
  match act {
    :delivered(delivery) | :produced(delivery) => delivery.records
    :decided(Decision { records: some(records), .. }) => records
    :decided(Decision { outcome: :released, .. }) => "all of the records"
    :decided(Decision { outcome: :partly_released, .. }) => "part of the records"
    else => none
  }
}
