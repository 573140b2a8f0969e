// Follows one item through its events. A Track knows nothing of the request's other items.
part track_appeals, track_decisions, track_demands, track_replay, track_rules, proofs/track

import time { Date }
import ./appeal { Challenge, Grievance, Ground, Subject, right_of }
import ./deadline { Deadline }
import ./fee_ledger { Charge, FeeLedger, FeeNumber }
import ./history {
  Act, AppealExtension, AppealName, Decision, Event, Extension, Granted, Outcome, Ruled,
  RulingOutcome,
}
import ./order
import ./remark { Remark }
import ./rulebook { Effect, Rulebook }

pub type Track {
  pub readonly agency: Text,  // the agency that has the item
  pub readonly stage: Stage,
  pub readonly grant: Grant? = none,
  pub readonly demands: List<Demand> = [],  // at most one of each kind
  pub readonly appeals: List<Appeal> = [],
  pub readonly rulings: List<Ruling> = [],
  pub readonly arrivals: List<Arrival> = [],
  // What could be appealed, apart from silence on a clock that's still here, which `grievances`
  // adds.
  saved_grievances: List<Grievance> = [],
  // Appeals over silence that a decision has ended. No ruling is awaited, but one would count.
  overtaken: List<Appeal> = [],
  withholders: List<Text> = [],  // the agencies that have ever granted or released only a part
  fees: FeeLedger = FeeLedger(),
}
  // While a grant is open, the item has a clock, so it isn't decided.
  claim @grant is none or @stage is :open(_)

// How far the agency has got with the item.
pub type Stage = open(Deadline) | decided(Outcome) | withdrawn

pub data Arrival { date: Date, records: Text }

pub fn Track.new(book: Rulebook, agency: Str, sent: Date) -> Track {
  claim if succeeds { result.follows_calendars(book) }

  rules = book.of(agency)
  Track { agency, stage: :open(Deadline.new(rules.calendar, rules.answer, sent)) }
}

// Returns all that could be appealed on a day, including what it's now too late to appeal.
pub fn Track.grievances(self, day: Date) -> List<Grievance> {
  claim every grievance: Grievance { result.has(grievance) == @has_grievance(grievance, day) }

  var all = copy @saved_grievances
  if @stage is :open(deadline) and deadline.silence(about_silence(@agency), day) is some(silence) {
    all.push(silence)
  }

  all + @appeals.filter_map(appeal => appeal.silence(day))
}

pub spec fn Track.has_grievance(self, grievance: Grievance, day: Date) -> Bool {
  @saved_grievances.has(grievance)
    or (@stage is :open(deadline) and deadline.silence(about_silence(@agency), day) == grievance)
    or any appeal in @appeals { appeal.silence(day) == grievance }
}

// All that could be appealed on `day` in `before` can still be, on the same terms, in `after`.
spec fn keeps_grievances(before: Track, after: Track, day: Date) -> Bool {
  every grievance: Grievance {
    if before.has_grievance(grievance, day) { after.has_grievance(grievance, day) }
  }
}

// Only a time limit ends a right of appeal when nothing happens.
pub proof fn grievances_last(track: Track, grievance: Grievance, day: Date, later: Date) {
  require day <= later
  claim if track.has_grievance(grievance, day) { track.has_grievance(grievance, later) }
}

fn about_silence(agency: Str) -> Challenge { Challenge { agency, about: :silence } }

// Moves any grievance about the agency's silence off its clock, before the clock changes.
fn Track.save_silence(edit self, day: Date) {
  if edit @stage is :open(deadline)
      and deadline.take_silence(about_silence(@agency), day) is some(silence) {
    @saved_grievances.push(silence)
  }
}

// Applies an event. Returns a remark if it didn't have its usual effect, or if it dropped an agreed
// day for an earlier one.
pub fn Track.record(edit self, book: Rulebook, event: Event) -> Remark? {
  // An agreed day never gives way to an earlier due date without a remark.
  claim if succeeds and result is none { keeps_agreed_day(old self, self, event.date) }

  // It's the only remark that's added to those of `apply`, and only such a day gets it.
  claim if succeeds and Track.apply returned none and result is not none {
    result == :agreed_day_dropped
      and may_start_clock(event)
      and (old @stage) is :open(deadline)
      and deadline.agreed_ahead(event.date) is not none
  }

  before = @stage
  calendar = book.of(@agency).calendar
  if @apply(book, event) is some(remark) { return remark }

  // Many events can start a clock, and a ruling can start two, so only the outcome is compared.
  if before is :open(was)
      and @stage is :open(now)
      and now.drops_agreed_day(was, calendar, event.date) {
    :agreed_day_dropped
  } else {
    none
  }
}

// Makes an event's changes. Returns a remark if it didn't have its usual effect.
fn Track.apply(edit self, book: Rulebook, event: Event) -> Remark? {
  // An extension after the deadline changes nothing at all.
  claim if event.act.value is :extended(_)
      and (old @stage) is :open(deadline)
      and deadline.stopped_since is none
      and event.date > deadline.due {
    succeeds and result is not none and identical(self, old self)
  }

  // Nor does an appeal body's, or one where there's no deadline to extend.
  claim if is_too_late(old self, event) { identical(self, old self) }

  // Nor does one that's said to add no time.
  claim if succeeds
      and event.act.value is :extended(_) | :appeal_extended(_)
      and result == :no_more_time {
    identical(self, old self)
  }

  // No extension makes a due date earlier. That rests on the next claim, and on that of `new`.
  claim if succeeds
      and event.act.value is :extended(_) | :appeal_extended(_)
      and (old self).follows_calendars(book) {
    keeps_time(old self, self)
  }

  claim if succeeds and (old self).follows_calendars(book) { @follows_calendars(book) }

  // One that wasn't agreed takes no due date past the limit.
  claim if succeeds
      and event.act.value is :extended(Extension { agreed: false, .. })
        | :appeal_extended(AppealExtension { agreed: false, .. }) {
    keeps_limits(old self, book, self)
  }

  // One that was agreed sets its day, if it's in time and the due date wasn't ordered.
  claim if succeeds and (old self).follows_calendars(book) {
    honors_agreement(old self, book, event, self, result)
  }

  // An agreed day gets no earlier, and only a new clock drops it, which is for `record` to say.
  claim if succeeds {
    carries_agreed_day(old self, self, event.date, may_start_clock(event))
  }

  // Nothing short of an answer, a waiver or the requester's own choice ends a right of appeal.
  claim if succeeds and is_stalling(event) { keeps_grievances(old self, self, event.date) }

  // Any other event ends only the rights and the appeals that it's about.
  claim if succeeds {
    every grievance: Grievance {
      if (old self).has_grievance(grievance, event.date) {
        @has_grievance(grievance, event.date) or ends_right(old self, event, self, grievance)
      }
    }
  }

  claim if succeeds {
    every appeal in old @appeals {
      @appeals.has(appeal) or changes_appeal(old self, event, self, appeal)
    }
  }

  // While an agency is on a missed deadline that it took over, nothing that another of its
  // jurisdiction sends takes away a right or an appeal over silence.
  claim if succeeds and is_from_peer_of_successor(old self, book, event) {
    keeps_silences(old self, self, event.date)
  }

  // Once an agency has withheld a part, nothing that any agency sends, short of a full release,
  // takes away a right or an appeal over its decisions.
  claim if succeeds and (old @stage) is not :withdrawn and withholds_part(event) {
    @withholders.has(event.agency else old @agency)
  }

  claim every agency in old @withholders { @withholders.has(agency) }
  claim if succeeds and is_short_of_release(event) { keeps_withheld(old self, self, event.date) }

  // No agency's letter ever takes away a right or an appeal over a fee that was paid before another
  // was demanded.
  claim every fee in old @fees.spared { @fees.spared.has(fee) }
  claim if succeeds and is_agency_letter(event) { keeps_earlier_fees(old self, self, event.date) }

  // A right is only added for the letter itself, and is dated and addressed as that letter is.
  claim if succeeds {
    every grievance in @saved_grievances {
      (old self).has_grievance(grievance, event.date) or opens_right(old self, event, grievance)
    }
  }

  // Each fee demand or partial grant, and each decision or ruling short of a full win, does give
  // its right.
  claim if succeeds and is_appealable(old self, event, result) {
    any grievance in @saved_grievances { opens_right(old self, event, grievance) }
  }

  // A ruling counts unless it names no appeal or several, and then it's listed.
  claim if succeeds and event.act.value is :ruled(ruled) {
    has_true_remark(old self, event, ruled, result)
  }

  claim if succeeds
      and event.act.value is :ruled(ruled)
      and (old @stage) is not :withdrawn
      and result is not some(:no_appeal | :ambiguous) {
    @rulings.size == (old @rulings).size + 1
      and @rulings.last() is some(ruling)
      and ruling.date == event.date
      and ruling.outcome == ruled.outcome
  }

  // An appeal that a decision short of a full release ends can still be ruled on, until there's a
  // ruling, a full release or a withdrawal of the item.
  claim if succeeds and outcome_of(old self, event) is some(outcome) and outcome != :released {
    every appeal in old @appeals { @appeals.has(appeal) or @overtaken.has(appeal) }
  }

  claim if succeeds {
    every appeal in old @overtaken {
      @overtaken.has(appeal) or ends_chance(old self, event, appeal)
    }
  }

  // A ruling on one agency's fee does nothing to what another agency is owed, or to its clock.
  claim if event.act.value is :ruled(ruled)
      and (every appeal: Appeal {
        if (old self).could_mean(event, ruled, appeal) {
          appeal.challenge.about == :fee and appeal.challenge.agency != old @agency
        }
      }) {
    keeps_holder(old self, self)
  }

  // A letter from an agency that doesn't have the item does nothing to the one that has.
  claim if event.agency is some(sender)
      and sender != old @agency
      and event.act.value is not :appealed(_) | :ruled(_) {
    keeps_holder(old self, self)
  }

  // A day that a ruling orders is the agency's due date, or else there's a remark to say why not.
  claim if succeeds and event.act.value is :ruled(Ruled { until: some(ordered), .. }) {
    result is not none or @is_ordered_by(ordered)
  }

  // It stays the due date, and its clock keeps running, whatever the agency does to put it off.
  claim if succeeds and not may_end_order(old self, book, event) { keeps_order(old self, self) }

  // A win or an order sets the clock of an agency that took over a missed deadline, and keeps the
  // item with it. It does nothing to any other agency that's working on the item.
  claim if succeeds
      and event.act.value is :ruled(ruled)
      and binds_successor(old self, book, event, ruled)
      and result is not some(:no_appeal | :ambiguous) {
    result is none and @agency == old @agency and @has_new_deadline(book, event.date, ruled.until)
  }

  claim if event.act.value is :ruled(ruled) and is_bystander(old self, event, ruled) {
    keeps_holder(old self, self)
  }

  // A grant from the agency that has the item is opened, so the item has a clock.
  claim if succeeds
      and event.act.value is :granted(granted)
      and (old @stage) is not :withdrawn
      and (event.agency is none or event.agency == old @agency) {
    @grant == Grant { date: event.date, in_part: granted.in_part, promised: granted.until }
  }

  // A promise moves no deadline, and neither it nor a grant makes anything arrive.
  claim if event.act.value is :promised(_) { @stage == old @stage }
  claim if event.act.value is :granted(_) | :promised(_) { @arrivals == old @arrivals }

  // What has arrived stays on the list, and each delivery joins it.
  claim @arrivals.first_items((old @arrivals).size) == old @arrivals
  claim if event.act.value is :delivered(delivery) | :produced(delivery) {
    @arrivals == old @arrivals + [Arrival { date: event.date, records: delivery.records }]
  }

  day = event.date
  act = event.act.value

  // Records that came are in hand, whatever becomes of the letter that came with them.
  if records_in(act) is some(records) { @arrivals.push(Arrival { date: day, records }) }
  if act is :delivered(_) { return none }
  if @stage is :withdrawn { return :after_withdrawal }
  if event.agency is some(agency) and agency != @agency and not act.is_on_appeal() {
    return @hear_other_agency(book, agency, day, act)
  }

  match act {
    :extended(extension) => return @extend(book, day, extension.until, extension.agreed)
    :clarification_asked(asked) => return @ask(book, day, asked.question)
    :clarified => return @settle(book, day, :clarification)
    :fee_demanded(fee) => return @charge(book, day, fee.amount)
    :fee_paid => return @pay(book, day)
    :fee_waived => return @waive(book, day)
    :transferred(transfer) => return @transfer(book, day, transfer.to)
    :delivered(_) => {}
    :granted(granted) => @open_grant(book, day, granted)
    :promised(promise) => return @note_promise(promise.until)
    :produced(_) => return @close_grant(book)
    :decided(decision) => @decide(book, @agency, day, decision.outcome)
    :appealed(name) => return @file(book, day, which_of(event, name.body, name.about))
    :appeal_extended(extension) => {
      return @extend_appeal(
        book,
        day,
        which_of(event, extension.body, extension.about),
        extension.until,
        extension.agreed,
      )
    }
    :appeal_withdrawn(name) => return @drop_appeal(which_of(event, name.body, name.about))
    :ruled(ruled) => return @rule(book, event, ruled)
    :withdrawn => @withdraw()
  }

  none
}

// A letter from an agency that doesn't have the item only bears on appeals against that agency.
fn Track.hear_other_agency(edit self, book: Rulebook, agency: Str, day: Date, act: Act) -> Remark {
  claim if succeeds and (old self).follows_calendars(book) { @follows_calendars(book) }

  match act {
    :fee_demanded(_) => @note_fee(agency, day, :former_agency)
    :fee_waived => if not @end_challenges(:fee, agency) { return :other_agency }
    :granted(Granted { in_part: true, .. }) => @withhold_part(agency, day)
    :decided(decision) => @decide(book, agency, day, decision.outcome)
    else => return :other_agency
  }

  :only_for_appeals
}

// Whether the item is on a missed deadline that was taken over, in that agency's jurisdiction.
fn Track.is_late_successor_of(self, book: Rulebook, agency: Str) -> Bool {
  @stage is :open(deadline)
    and deadline.is_taken_over_late
    and book.share_jurisdiction(agency, @agency)
}

fn Track.extend(edit self, book: Rulebook, day: Date, until: Date?, is_agreed: Bool) -> Remark? {
  claim if succeeds { keeps_order(old self, self) }
  claim if succeeds and (old self).follows_calendars(book) { @follows_calendars(book) }
  claim if succeeds { carries_agreed_day(old self, self, day, may_drop: false) }
  claim if succeeds { keeps_grievances(old self, self, day) }
  claim if succeeds and (old self).follows_calendars(book) { keeps_time(old self, self) }
  claim if succeeds and not is_agreed { keeps_limits(old self, book, self) }

  if edit @stage is :open(deadline) {
    return deadline.extend(book.of(@agency).calendar, day, until, is_agreed)
  }

  :no_clock
}

fn Track.transfer(edit self, book: Rulebook, day: Date, to: Str) -> Remark? {
  // Another agency of the jurisdiction takes over an ordered day that's still ahead.
  claim if succeeds and is_timely_handover(old self, book, day, to) { keeps_order(old self, self) }
  claim if succeeds and (old self).follows_calendars(book) { @follows_calendars(book) }
  claim if succeeds { carries_agreed_day(old self, self, day, may_drop: true) }
  claim if succeeds { keeps_grievances(old self, self, day) }
  claim every grievance in @saved_grievances { (old self).has_grievance(grievance, day) }

  if to == @agency { return :already_there }

  @save_silence(day)
  rules = book.of(to)
  is_local = book.share_jurisdiction(@agency, to)
  is_under_order = @stage is :open(clock) and clock.is_ordered() and not clock.is_missed(day)
  keeps_clock = is_local and (is_under_order or not rules.transfer_restarts_clock)
  if keeps_clock and edit @stage is :open(deadline) {
    deadline.hand_on(rules.calendar, day)
  } else {
    @stage = :open(Deadline.new(rules.calendar, rules.answer, day))
    @grant = none
  }

  @agency = to
  @demands.clear()
  if keeps_clock and rules.transfer_restarts_clock { :day_was_ordered } else { none }
}

// Ends the rights and appeals over a subject, against one agency or else against any. It leaves
// those over a fee that the ledger spares. Returns true if it ended any.
fn Track.end_challenges(edit self, about: Subject, agency: Str?) -> Bool {
  count = @saved_grievances.size + @appeals.size
  @saved_grievances.retain(
    saved => not saved.challenge.is_over(about, agency) or @fees.spares(saved.fees)
  )
  @appeals.retain(
    appeal => not appeal.challenge.is_over(about, agency) or @fees.spares(appeal.fees)
  )
  @saved_grievances.size + @appeals.size < count
}

fn Track.withdraw(edit self) {
  @grant = none
  @stage = :withdrawn
  @demands.clear()
  @saved_grievances.clear()
  @appeals.clear()
  @overtaken.clear()
}

fn records_in(act: Act) -> Text? {
  match act {
    :delivered(delivery) | :produced(delivery) => delivery.records
    :decided(Decision { records: some(records), .. }) => records
    :decided(Decision { outcome: :released, .. }) => "all of the records"
    :decided(Decision { outcome: :partly_released, .. }) => "part of the records"
    else => none
  }
}
