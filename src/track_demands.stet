// Follows the questions and the fees that an agency is waiting for.
part of track

// Something that the agency is waiting for the requester to do.
pub data Demand {
  kind: DemandKind,
  date: Date,
  detail: Text,  // the question or the amount
  reply_by: Date?,
  effect: Effect,  // what this one did to the clock, which is nothing if it couldn't stop it
}

pub type DemandKind = clarification | fee

fn Track.ask(edit self, book: Rulebook, day: Date, question: Str) -> Remark? {
  if @stage is not :open(_) { return :no_clock }
  @demand(book, day, :clarification, question)
}

// A fee can be demanded even after a decision, and paying it doesn't give up the right to appeal
// it.
fn Track.charge(edit self, book: Rulebook, day: Date, amount: Str) -> Remark? {
  is_owed = @demands.any(demand => demand.kind == :fee)
  @note_fee(@agency, day, if is_owed { :revision } else { :new_fee })
  @demand(book, day, :fee, amount)
}

// Enters a fee demand in the ledger, and opens the right to appeal it.
fn Track.note_fee(edit self, agency: Str, day: Date, charge: Charge) {
  fees = @fees.note_demand(agency, charge)
  challenge = Challenge { agency, about: :fee }
  @saved_grievances.push(Grievance { challenge, ground: :fee, date: day, fees })
}

fn Track.pay(edit self, book: Rulebook, day: Date) -> Remark? {
  remark = @settle(book, day, :fee)
  if remark is none { @fees.note_payment(@agency) }
  remark
}

// A waiver counts even if the fee is no longer owed, as long as there's something left to contest.
fn Track.waive(edit self, book: Rulebook, day: Date) -> Remark? {
  claim if succeeds { keeps_clocks(old self, book, self, day, may_drop: true) }

  was_contestable = @end_challenges(:fee, copy @agency)
  remark = @settle(book, day, :fee)
  if was_contestable { none } else { remark }
}

// Records a demand in place of any earlier one of its kind, and stops the clock if it may.
fn Track.demand(edit self, book: Rulebook, day: Date, kind: DemandKind, detail: Str) -> Remark? {
  claim if succeeds { only_stalls(old self, book, self, day, may_drop: false) }

  rules = book.of(@agency)
  rule = if kind == :fee { rules.fee } else { rules.clarification }
  var effect: Effect = :runs_on, remark: Remark? = none
  if rule.clock != :runs_on and edit @stage is :open(deadline) {
    remark = deadline.stop(day)
    if remark is none { effect = rule.clock }
  }

  reply_by = rule.reply_within.map(period => rules.calendar.last_day(day, period))
  @demands.retain(demand => demand.kind != kind)
  @demands.push(Demand { kind, date: day, detail, reply_by, effect })
  remark
}

// Ends a demand. The clock runs again only if no other demand is stopping it.
fn Track.settle(edit self, book: Rulebook, day: Date, kind: DemandKind) -> Remark? {
  claim if succeeds { only_stalls(old self, book, self, day, may_drop: true) }

  index = @demands.find_where(demand => demand.kind == kind) else return :not_demanded
  settled = @demands.remove(index)
  if edit @stage is :open(deadline) {
    match settled.effect {
      :runs_on => {}
      :pauses => deadline.resume(book.of(@agency).calendar, day)
      :restarts => deadline.restart(book.of(@agency).calendar, day)
    }

    if @demands.any(demand => demand.effect != :runs_on) { _ = deadline.stop(day) }
  }

  none
}
