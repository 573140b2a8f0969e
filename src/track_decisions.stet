// Follows an agency's decisions and grants. All that a decision ends is in `conclude`.
part of track

// Records that have been granted, and haven't all come.
pub data Grant { date: Date, in_part: Bool, promised: Date? }

// The agency needn't be the one that has the item.
fn Track.decide(edit self, book: Rulebook, agency: Str, day: Date, outcome: Outcome) {
  @conclude(book, agency, outcome, :by_decision)
  match outcome {
    :released => {}
    :partly_released => @withhold_part(agency, day)
    :refused | :not_held | :closed => @open_decision_right(agency, day)
  }
}

// This gives no new right, since a partial grant gave one from its own date.
fn Track.close_grant(edit self, book: Rulebook) -> Remark? {
  grant = @grant else return :no_grant
  @conclude(book, @agency, if grant.in_part { :partly_released } else { :released }, :by_production)
  none
}

// How an agency finished: with `decided`, or with the `produced` that closes a grant.
type Conclusion = by_decision | by_production

// Ends all that an agency's decision ends.
fn Track.conclude(edit self, book: Rulebook, agency: Str, outcome: Outcome, how: Conclusion) {
  has_item = agency == @agency
  is_release = outcome == :released

  // The rights and appeals over its silence end, unless the agency that took that deadline over is
  // still silent. Only the item's full release makes up for every agency's silence.
  if has_item or not @is_late_successor_of(book, agency) {
    silent: Str? = if has_item and is_release { none } else { agency }

    // Short of a full release, a body may still rule on such an appeal.
    if is_release {
      @overtaken.retain(appeal => not appeal.challenge.is_against(silent))
    } else {
      @overtaken.append(@appeals.filter(appeal => appeal.challenge.is_over(:silence, silent)))
    }

    _ = @end_challenges(:silence, silent)
  }

  // A full release makes up for its earlier decisions. But a history can't show whether the records
  // that were produced include what it had withheld.
  if is_release and (how == :by_decision or not @withholders.has(agency)) {
    _ = @end_challenges(:decision, agency)
  }

  if has_item {
    @grant = none
    @stage = :decided(outcome)
    @demands.clear()
  }
}

// Notes that an agency has granted or released only a part, which can be appealed as a decision.
fn Track.withhold_part(edit self, agency: Str, day: Date) {
  @withholders.push_unique(agency)
  @open_decision_right(agency, day)
}

fn Track.open_decision_right(edit self, agency: Str, day: Date) {
  challenge = Challenge { agency, about: :decision }
  @saved_grievances.push(Grievance { challenge, ground: :decision, date: day })
}

// A grant isn't a decision: the agency stays on a clock, and no right or appeal ends.
fn Track.open_grant(edit self, book: Rulebook, day: Date, granted: Granted) {
  claim if succeeds { only_stalls(old self, book, self, day, may_drop: true) }

  rules = book.of(@agency)
  @demands.retain(demand => demand.kind != :clarification)
  is_stopped_by_fee = @demands.any(demand => demand.effect != :runs_on)
  keeps_clock =
    @stage is :open(clock) and (rules.produce is none or clock.is_ordered() or @grant is not none)
  if not keeps_clock {
    @save_silence(day)
    @stage = :open(Deadline.new(rules.calendar, rules.time_to_produce(), day))
  }

  if edit @stage is :open(deadline) {
    if is_stopped_by_fee { _ = deadline.stop(day) } else { deadline.resume(rules.calendar, day) }
  }

  @grant = Grant { date: day, in_part: granted.in_part, promised: granted.until }
  if granted.in_part { @withhold_part(@agency, day) }
}

fn Track.note_promise(edit self, until: Date) -> Remark? {
  grant = @grant else return :no_grant
  @grant = Grant { ..grant, promised: until }
  none
}
