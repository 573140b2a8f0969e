// The terms in which track_rules.stet states its rules. None of this runs.
part of track

pub spec fn Track.has_grievance(self, grievance: Grievance, day: Date) -> Bool {
  @saved_grievances.has(grievance)
    or (@stage is :open(deadline) and deadline.silence(about_silence(@agency), day) == grievance)
    or any appeal in @appeals { appeal.silence(day) == grievance }
}

// All that could be appealed on `day` in `before` can still be, on the same terms, in `after`.
spec fn keeps_grievances(before: Track, after: Track, day: Date) -> Bool {
  every grievance: Grievance {
    if before.has_grievance(grievance, day) { after.has_grievance(grievance, day) }
  }
}

// Whether an event is an extension that has no deadline ahead of it.
spec fn is_too_late(before: Track, event: Event) -> Bool {
  match event.act.value {
    :extended(_) => if before.stage is :open(deadline) {
      deadline.is_missed(event.date)
    } else {
      true
    }
    :appeal_extended(AppealExtension { body, about, .. }) => every appeal in before.appeals {
      if appeal.is_named(event, body, about) and appeal.deadline is some(deadline) {
        deadline.is_missed(event.date)
      }
    }
    else => false
  }
}

// Each clock is on the calendar of the agency that has the item, or that its appeal is against.
spec fn Track.follows_calendars(self, book: Rulebook) -> Bool {
  every rules in book.jurisdictions {
    (if rules.binds(@agency) and @stage is :open(deadline) { deadline.follows(rules.calendar) })
      and every appeal in @appeals {
        if rules.binds(appeal.challenge.agency) and appeal.deadline is some(deadline) {
          deadline.follows(rules.calendar)
        }
      }
  }
}

// Each clock that was running, the agency's or an appeal body's, is due no earlier than it was.
spec fn keeps_time(before: Track, after: Track) -> Bool {
  (if before.stage is :open(was) { after.stage is :open(now) and now.is_no_earlier(was) })
    and after.appeals.size == before.appeals.size
    and every index, appeal in before.appeals {
      if appeal.deadline is some(was) {
        after.appeals[index].deadline is some(now) and now.is_no_earlier(was)
      }
    }
}

// Each of those is as it was, or is within its limit on its own jurisdiction's calendar.
spec fn keeps_limits(before: Track, book: Rulebook, after: Track) -> Bool {
  after.appeals.size == before.appeals.size and every rules in book.jurisdictions {
    (if rules.binds(before.agency) and before.stage is :open(was) {
      after.stage is :open(now) and now.is_within_limit(was, rules.calendar)
    })
      and every index, appeal in before.appeals {
        if rules.binds(appeal.challenge.agency) and appeal.deadline is some(was) {
          after.appeals[index].deadline is some(now) and now.is_within_limit(was, rules.calendar)
        }
      }
  }
}

// If the agency had agreed on a day and is still on a clock, that's due no earlier.
spec fn keeps_agreed_day(before: Track, after: Track, day: Date) -> Bool {
  if before.stage is :open(was)
      and was.agreed_ahead(day) is some(agreed)
      and (was.stopped_since else day) <= day
      and after.stage is :open(now) {
    now.due >= agreed
  }
}

// If the agency is still on a clock, its agreed day is no earlier, or else was dropped.
spec fn carries_agreed_day(before: Track, after: Track, day: Date, may_drop: Bool) -> Bool {
  if before.stage is :open(was) and was.agreed_end() is some(agreed) and after.stage is :open(now) {
    still = now.agreed_end() else return may_drop
    if (was.stopped_since else day) <= day { still >= agreed }
  }
}

// Whether an event had its usual effect, even if that dropped an agreed day.
spec fn is_followed(remark: Remark?) -> Bool { remark is none | some(:agreed_day_dropped) }

spec fn may_start_clock(event: Event) -> Bool {
  event.act.value is :clarified
    | :fee_paid
    | :fee_waived
    | :transferred(_)
    | :granted(_)
    | :ruled(_)
}

// Whether an event is neither an answer, nor a waiver, nor the requester's own choice to move on.
pub spec fn is_stalling(event: Event) -> Bool {
  event.act.value is :extended(_)
    | :appeal_extended(_)
    | :clarification_asked(_)
    | :clarified
    | :fee_demanded(_)
    | :fee_paid
    | :transferred(_)
    | :delivered(_)
    | :granted(_)
    | :promised(_)
}

// Whether an event, which turned `before` into `after`, may end a right of appeal.
spec fn ends_right(before: Track, event: Event, after: Track, grievance: Grievance) -> Bool {
  match event.act.value {
    // The right was used, and the appeal that used it is now pending.
    :appealed(_) => after.has_just_filed(event, grievance.challenge)

    // The right was against the body's silence on the appeal that has now ended.
    :appeal_withdrawn(AppealName { body, about })
      | :ruled(Ruled { body, about, .. }) => any appeal in before.appeals {
        appeal.is_named(event, body, about) and appeal.silence(event.date) == grievance
      }
    else => makes_moot(before, event, grievance.challenge)
  }
}

// Whether such an event may end a pending appeal, or move its deadline.
spec fn changes_appeal(before: Track, event: Event, after: Track, appeal: Appeal) -> Bool {
  match event.act.value {
    // This very appeal was taken higher, because of the body's silence.
    :appealed(_) =>
      appeal.silence(event.date) is some(silence) and after.has_just_filed(event, silence.challenge)
    :appeal_extended(AppealExtension { body, about, .. }) => appeal.is_named(event, body, about)
      and any still in after.appeals {
        still.challenge == appeal.challenge and still.filed == appeal.filed
      }
    :appeal_withdrawn(AppealName { body, about }) | :ruled(Ruled { body, about, .. }) =>
      appeal.is_named(event, body, about)
    else => makes_moot(before, event, appeal.challenge)
  }
}

// The decision that an event is, or counts as by closing a grant.
spec fn outcome_of(before: Track, event: Event) -> Outcome? {
  match event.act.value {
    :decided(decision) => decision.outcome
    :produced(_)
      if event.agency is none or event.agency == before.agency => if (try before.grant).in_part {
        :partly_released
      } else {
        :released
      }
    else => none
  }
}

// Whether an event leaves nothing to complain of.
spec fn makes_moot(before: Track, event: Event, challenge: Challenge) -> Bool {
  is_from_holder = event.agency is none or event.agency == before.agency
  is_against_sender = challenge.agency == (event.agency else before.agency)
  match event.act.value {
    :withdrawn => is_from_holder
    :fee_waived => is_against_sender and challenge.about == :fee
    else => match outcome_of(before, event) {
      some(:released) => (is_against_sender and challenge.about != :fee)
        or (is_from_holder and challenge.about == :silence)
      some(_) => is_against_sender and challenge.about == :silence
      none => false
    }
  }
}

// Whether the agency that has the item is on a missed deadline that it took over, and an event is a
// letter from another of its jurisdiction.
spec fn is_from_peer_of_successor(before: Track, book: Rulebook, event: Event) -> Bool {
  before.stage is :open(deadline)
    and deadline.is_taken_over_late
    and event.agency is some(sender)
    and sender != before.agency
    and book.are_peers(sender, before.agency)
    and is_agency_letter(event)
}

// Whether an event is neither a step in an appeal, nor the item's withdrawal.
spec fn is_agency_letter(event: Event) -> Bool {
  event.act.value is not :appealed(_)
    | :appeal_extended(_)
    | :appeal_withdrawn(_)
    | :ruled(_)
    | :withdrawn
}

// Each right and appeal over silence is still there, and so is each chance of a ruling on one.
spec fn keeps_silences(before: Track, after: Track, day: Date) -> Bool {
  (every grievance: Grievance {
    if grievance.challenge.about == :silence and before.has_grievance(grievance, day) {
      after.has_grievance(grievance, day)
    }
  })
    and (every appeal in before.appeals {
      if appeal.challenge.about == :silence { after.appeals.has(appeal) }
    })
    and every appeal in before.overtaken { after.overtaken.has(appeal) }
}

spec fn withholds_part(event: Event) -> Bool {
  event.act.value is :granted(Granted { in_part: true, .. })
    | :decided(Decision { outcome: :partly_released, .. })
}

spec fn is_short_of_release(event: Event) -> Bool {
  is_agency_letter(event) and event.act.value is not :decided(Decision { outcome: :released, .. })
}

// Each right and appeal over the decisions of an agency that has withheld a part is still there.
spec fn keeps_withheld(before: Track, after: Track, day: Date) -> Bool {
  (every grievance: Grievance {
    if before.is_over_withheld(grievance.challenge) and before.has_grievance(grievance, day) {
      after.has_grievance(grievance, day)
    }
  })
    and every appeal in before.appeals {
      if before.is_over_withheld(appeal.challenge) { after.appeals.has(appeal) }
    }
}

spec fn Track.is_over_withheld(self, challenge: Challenge) -> Bool {
  challenge.about == :decision and @withholders.has(challenge.agency)
}

// Each right and appeal over a fee that was paid before its agency's latest demand is still there.
spec fn keeps_earlier_fees(before: Track, after: Track, day: Date) -> Bool {
  (every grievance: Grievance {
    if before.is_over_earlier_fee(grievance.challenge, grievance.fees)
        and before.has_grievance(grievance, day) {
      after.has_grievance(grievance, day)
    }
  })
    and every appeal in before.appeals {
      if before.is_over_earlier_fee(appeal.challenge, appeal.fees) { after.appeals.has(appeal) }
    }
}

spec fn Track.is_over_earlier_fee(self, challenge: Challenge, fees: [Int]) -> Bool {
  challenge.about == :fee and any fee in fees { @fees.spared.has(fee) }
}

// Whether an event has to give a right of appeal. A ruling needn't if it couldn't be placed.
spec fn is_appealable(before: Track, event: Event, remark: Remark?) -> Bool {
  before.stage is not :withdrawn and match event.act.value {
    :fee_demanded(_) => true
    :granted(granted) => granted.in_part
    :decided(decision) => decision.outcome != :released
    :ruled(ruled) => ruled.outcome != :allowed and remark is not some(:no_appeal | :ambiguous)
    else => false
  }
}

// Whether a grievance is the one that an event gives.
spec fn opens_right(before: Track, event: Event, grievance: Grievance) -> Bool {
  challenge = grievance.challenge
  grievance.date == event.date and match event.act.value {
    :fee_demanded(_) => grievance.ground == :fee
      and challenge == Challenge { agency: event.agency else before.agency, about: :fee }
    :granted(granted) => granted.in_part
      and grievance.ground == :decision
      and challenge == Challenge { agency: event.agency else before.agency, about: :decision }
    :decided(decision) => decision.outcome != :released
      and grievance.ground == :decision
      and challenge == Challenge { agency: event.agency else before.agency, about: :decision }
    :ruled(ruled) => ruled.outcome != :allowed
      and grievance.ground == :ruling
      and any appeal: Appeal {
        before.could_mean(event, ruled, appeal)
          and challenge.agency == appeal.challenge.agency
          and challenge.about == appeal.challenge.about
          and challenge.level == appeal.challenge.level + 1
      }
    else => false
  }
}

spec fn Track.awaits(self, event: Event, ruled: Ruled) -> Bool {
  any appeal in @appeals { appeal.is_named(event, ruled.body, ruled.about) }
}

// Whether a ruling could mean an appeal. It means an ended one only if no pending one fits.
spec fn Track.could_mean(self, event: Event, ruled: Ruled, appeal: Appeal) -> Bool {
  appeal.is_named(event, ruled.body, ruled.about)
    and (@appeals.has(appeal) or (@overtaken.has(appeal) and not @awaits(event, ruled)))
}

// A ruling that's said to fit no appeal, or several, really does.
spec fn has_true_remark(before: Track, event: Event, ruled: Ruled, remark: Remark?) -> Bool {
  match remark {
    some(:no_appeal) => every appeal: Appeal { not before.could_mean(event, ruled, appeal) }
    some(:ambiguous) => any one: Appeal {
      before.could_mean(event, ruled, one) and any other: Appeal {
        before.could_mean(event, ruled, other) and one.challenge != other.challenge
      }
    }
    else => true
  }
}

// Whether an event may end the chance of a ruling on an appeal that a decision has ended.
spec fn ends_chance(before: Track, event: Event, appeal: Appeal) -> Bool {
  is_from_holder = event.agency is none or event.agency == before.agency
  match event.act.value {
    :ruled(ruled) => before.could_mean(event, ruled, appeal)
    :withdrawn => is_from_holder
    else => outcome_of(before, event) == :released
      and (is_from_holder or event.agency == appeal.challenge.agency)
  }
}

spec fn Track.is_ordered_by(self, day: Date) -> Bool {
  @stage is :open(deadline)
    and deadline.is_ordered()
    and deadline.due == day
    and deadline.stopped_since is none
}

// If an appeal body had ordered a day, that's still the due date, and its clock is running.
spec fn keeps_order(before: Track, after: Track) -> Bool {
  if before.stage is :open(deadline) and deadline.is_ordered() { after.is_ordered_by(deadline.due) }
}

// Whether an event may take the item off a day that an appeal body has ordered.
spec fn may_end_order(before: Track, book: Rulebook, event: Event) -> Bool {
  match event.act.value {
    :ruled(_) | :withdrawn => true
    :transferred(transfer) => not is_timely_handover(before, book, event.date, transfer.to)
    else => outcome_of(before, event) is not none
  }
}

// Whether a transfer is within the jurisdiction, and no later than the due date.
spec fn is_timely_handover(before: Track, book: Rulebook, day: Date, to: Str) -> Bool {
  before.stage is :open(deadline) and day <= deadline.due and book.are_peers(before.agency, to)
}

// Whether a ruling calls for an answer from an agency that took over a missed deadline.
spec fn binds_successor(before: Track, book: Rulebook, event: Event, ruled: Ruled) -> Bool {
  before.stage is :open(deadline)
    and deadline.is_taken_over_late
    and (ruled.until is not none or (ruled.outcome != :dismissed and before.awaits(event, ruled)))
    and every appeal: Appeal {
      if before.could_mean(event, ruled, appeal) {
        appeal.challenge.about != :fee and book.are_peers(appeal.challenge.agency, before.agency)
      }
    }
}

// Whether a ruling can only be on a fee of an agency that doesn't have the item.
spec fn is_over_others_fee(before: Track, event: Event, ruled: Ruled) -> Bool {
  every appeal: Appeal {
    if before.could_mean(event, ruled, appeal) {
      appeal.challenge.about == :fee and appeal.challenge.agency != before.agency
    }
  }
}

// Whether the agency that has the item is on a clock of its own, and a ruling is about another.
spec fn is_bystander(before: Track, event: Event, ruled: Ruled) -> Bool {
  before.stage is :open(deadline) and not deadline.is_taken_over_late and every appeal: Appeal {
    if before.could_mean(event, ruled, appeal) { appeal.challenge.agency != before.agency }
  }
}

// The agency has a running clock of its own, to the ordered day or else for its usual time. While a
// grant is open, that's its time to produce, if it has one.
spec fn Track.has_new_deadline(self, book: Rulebook, day: Date, ordered: Date?) -> Bool {
  @stage is :open(deadline)
    and deadline.stopped_since is none
    and not deadline.is_taken_over_late
    and if ordered is some(due) {
      deadline.due == due
    } else {
      any rules in book.jurisdictions {
        terms = if @grant is not none and rules.produce is some(produce) {
          produce
        } else {
          rules.answer
        }

        rules.binds(@agency) and rules.calendar.is_last_day(day, terms.within, deadline.due)
      }
    }
}

// The same agency has the item, with the same clock or decision, grant and demands.
spec fn keeps_holder(before: Track, after: Track) -> Bool {
  after.agency == before.agency
    and after.stage == before.stage
    and after.grant == before.grant
    and after.demands == before.demands
}

spec fn Track.has_just_filed(self, event: Event, challenge: Challenge) -> Bool {
  event.act.value is :appealed(name)
    and @appeals.last() is some(appeal)
    and appeal.is_named(event, name.body, name.about)
    and appeal.challenge == challenge
    and appeal.filed == event.date
}

spec fn Appeal.is_named(self, event: Event, body: Str, about: Subject?) -> Bool {
  @body == body
    and (about else @challenge.about) == @challenge.about
    and (event.agency is none or event.agency == @challenge.agency)
}

spec fn Which.fits_open_right(self, book: Rulebook, grievance: Grievance, day: Date) -> Bool {
  right_of(grievance, book) is some(right)
    and @fits(grievance.challenge, right.body)
    and day <= (right.last_day else day)
}

// Whether a grievance gives an open right that fits, and every other such has the same challenge.
spec fn Track.is_only_open_fit(
  self,
  book: Rulebook,
  which: Which,
  grievance: Grievance,
  day: Date,
) -> Bool {
  @has_grievance(grievance, day)
    and which.fits_open_right(book, grievance, day)
    and every other: Grievance {
      if @has_grievance(other, day) and which.fits_open_right(book, other, day) {
        other.challenge == grievance.challenge
      }
    }
}

spec fn Appeal.has_usual_deadline(self, book: Rulebook) -> Bool {
  any rules in book.jurisdictions {
    rules.binds(@challenge.agency)
      and rules.appeals.get(@challenge.level) is some(level)
      and @deadline?.terms == level.answer
      and if @deadline is some(deadline) {
        rules.calendar.is_last_day(@filed, deadline.terms.within, deadline.due)
      }
  }
}

// A new day to rule by is on the calendar of the agency that the appeal is against.
spec fn extends_on_own_calendar(before: Track, book: Rulebook, after: Track) -> Bool {
  every appeal in after.appeals {
    before.appeals.has(appeal)
      or (appeal.deadline is some(deadline)
        and deadline.is_rolled_on(book.of(appeal.challenge.agency).calendar))
  }
}
