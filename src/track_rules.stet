// The rules for one event, which `Track.record` claims. Each compares the track `before` the event
// with the one `after` it, and some look at the `remark` that the event got. Their terms are in
// track_terms.stet.
//
// They're written from NOTES.md and README.md. They look like the code, but don't share its helpers
// for picking what to end, or one slip would change both.
part of track

// Extensions

// An agency's extension after the deadline can't fail, gets a remark and changes nothing. This is
// just the condition, since only `record`'s own claim can say that the call succeeds.
spec fn is_late_agency_extension(before: Track, event: Event) -> Bool {
  event.act.value is :extended(_)
    and before.stage is :open(deadline)
    and deadline.stopped_since is none
    and event.date > deadline.due
}

// An appeal body's late extension changes nothing either, and nor does one with no deadline to
// extend.
spec fn ignores_late_extension(before: Track, event: Event, after: Track) -> Bool {
  if is_too_late(before, event) { identical(after, before) }
}

// Nor does one that's said to add no time.
spec fn ignores_empty_extension(
  before: Track,
  event: Event,
  after: Track,
  remark: Remark?,
) -> Bool {
  if event.act.value is :extended(_) | :appeal_extended(_) and remark == :no_more_time {
    identical(after, before)
  }
}

// No extension makes a due date earlier, and one that wasn't agreed takes none past the limit.
spec fn extends_within_bounds(before: Track, book: Rulebook, event: Event, after: Track) -> Bool {
  (if event.act.value is :extended(_) | :appeal_extended(_) and before.follows_calendars(book) {
    keeps_time(before, after)
  })
    and if event.act.value is :extended(Extension { agreed: false, .. })
        | :appeal_extended(AppealExtension { agreed: false, .. }) {
          keeps_limits(before, book, after)
        }
}

// `extends_within_bounds` and `honors_agreement` suppose that each clock is on its own
// jurisdiction's calendar. That's so of a new track, and every event keeps it so.
spec fn stays_on_calendars(before: Track, book: Rulebook, after: Track) -> Bool {
  if before.follows_calendars(book) { after.follows_calendars(book) }
}

// Agreed days

// An agreed day is the new due date of the agency that has the item, or of the one appeal that's
// named, if that clock could be put off to it.
spec fn honors_agreement(
  before: Track,
  book: Rulebook,
  event: Event,
  after: Track,
  remark: Remark?,
) -> Bool {
  not before.follows_calendars(book) or every rules in book.jurisdictions {
    match event.act.value {
      :extended(Extension { agreed: true, until: some(until) }) => if rules.binds(before.agency)
          and (event.agency is none or event.agency == before.agency)
          and before.stage is :open(was)
          and was.can_be_put_off(event.date, until) {
        remark is none and after.stage is :open(now) and now.runs_to(rules.calendar, until)
      }
      :appeal_extended(AppealExtension {
        agreed: true,
        until: some(until),
        body,
        about,
      }) => every index, appeal in before.appeals {
        if before.stage is not :withdrawn
            and (every place, other in before.appeals {
              other.is_named(event, body, about) == (place == index)
            })
            and rules.binds(appeal.challenge.agency)
            and appeal.deadline is some(was)
            and was.can_be_put_off(event.date, until) {
          remark is none
            and after.appeals.get(index)?.deadline is some(now)
            and now.runs_to(rules.calendar, until)
        }
      }
      else => true
    }
  }
}

// An agreed day gets no earlier, and only an event that can start a clock drops it.
spec fn remembers_agreement(before: Track, event: Event, after: Track) -> Bool {
  carries_agreed_day(before, after, event.date, may_start_clock(event))
}

// An agreed day never gives way to an earlier due date without a remark. Only an event on a clock
// that has such a day ahead is said to drop it.
spec fn reports_dropped_agreement(
  before: Track,
  event: Event,
  after: Track,
  remark: Remark?,
) -> Bool {
  match remark {
    none => keeps_agreed_day(before, after, event.date)
    some(:agreed_day_dropped) => may_start_clock(event)
      and before.stage is :open(deadline)
      and deadline.agreed_ahead(event.date) is not none
    else => true
  }
}

// Rights of appeal, and what ends them

// Each fee demand or partial grant, and each decision or ruling short of a full win, gives its
// right. No other right is added, and each is dated and addressed as its letter is.
spec fn gives_just_its_right(before: Track, event: Event, after: Track, remark: Remark?) -> Bool {
  (if is_appealable(before, event, remark) {
    any grievance in after.saved_grievances { opens_right(before, event, grievance) }
  })
    and every grievance in after.saved_grievances {
      before.has_grievance(grievance, event.date) or opens_right(before, event, grievance)
    }
}

// Nothing short of an answer, a waiver or the requester's own choice ends a right of appeal.
spec fn stalling_ends_no_right(before: Track, event: Event, after: Track) -> Bool {
  if is_stalling(event) { keeps_grievances(before, after, event.date) }
}

// Any other event ends only the rights and the appeals that it's about.
spec fn ends_only_what_it_is_about(before: Track, event: Event, after: Track) -> Bool {
  (every grievance: Grievance {
    if before.has_grievance(grievance, event.date) {
      after.has_grievance(grievance, event.date) or ends_right(before, event, after, grievance)
    }
  })
    and every appeal in before.appeals {
      after.appeals.has(appeal) or changes_appeal(before, event, after, appeal)
    }
}

// While an agency is on a missed deadline that it took over, nothing that another of its
// jurisdiction sends takes away a right or an appeal over silence.
spec fn spares_handed_on_silence(
  before: Track,
  book: Rulebook,
  event: Event,
  after: Track,
) -> Bool {
  if is_from_peer_of_successor(before, book, event) { keeps_silences(before, after, event.date) }
}

// Once an agency has withheld a part, nothing that any agency sends, short of a full release, takes
// away a right or an appeal over its decisions.
spec fn spares_what_was_withheld(before: Track, event: Event, after: Track) -> Bool {
  (if before.stage is not :withdrawn and withholds_part(event) {
    after.withholders.has(event.agency else before.agency)
  }) and if is_short_of_release(event) { keeps_withheld(before, after, event.date) }
}

// No agency's letter takes away a right or an appeal over a fee that was paid before another was
// demanded.
spec fn spares_earlier_fees(before: Track, event: Event, after: Track) -> Bool {
  if is_agency_letter(event) { keeps_earlier_fees(before, after, event.date) }
}

// So those two rules go on holding, whatever comes between.
spec fn remembers_what_is_spared(before: Track, after: Track) -> Bool {
  (every agency in before.withholders { after.withholders.has(agency) })
    and every fee in before.fees.spared { after.fees.spared.has(fee) }
}

// Appeals

// An appeal that fits an open right is followed with no remark, unless it fits another that's open.
spec fn follows_clear_appeal(
  before: Track,
  book: Rulebook,
  event: Event,
  after: Track,
  remark: Remark?,
) -> Bool {
  if event.act.value is :appealed(name) and before.stage is not :withdrawn {
    which = Which { body: name.body, about: name.about, agency: event.agency }
    every grievance: Grievance {
      if before.is_only_open_fit(book, which, grievance, event.date) {
        remark is none and after.appeals.last()?.challenge == grievance.challenge
      }
    }
  }
}

// A body has the time that's set by the jurisdiction of the agency that the appeal is against, and
// its extensions are on that calendar.
spec fn times_appeal_by_its_agency(
  before: Track,
  book: Rulebook,
  event: Event,
  after: Track,
  remark: Remark?,
) -> Bool {
  match event.act.value {
    :appealed(_) => if before.stage is not :withdrawn
        and remark is not some(:no_right | :ambiguous) {
      after.appeals.last() is some(appeal) and appeal.has_usual_deadline(book)
    }
    :appeal_extended(_) => extends_on_own_calendar(before, book, after)
    else => true
  }
}

// Rulings and ordered days

// A ruling counts unless it names no appeal or several, and then it's listed.
spec fn lists_ruling(before: Track, event: Event, after: Track, remark: Remark?) -> Bool {
  if event.act.value is :ruled(ruled) {
    has_true_remark(before, event, ruled, remark)
      and if before.stage is not :withdrawn and remark is not some(:no_appeal | :ambiguous) {
        after.rulings.size == before.rulings.size + 1
          and after.rulings.last() is some(ruling)
          and ruling.date == event.date
          and ruling.outcome == ruled.outcome
      }
  }
}

// An appeal that a decision short of a full release ends can still be ruled on, until there's a
// ruling, a full release or a withdrawal of the item.
spec fn keeps_chance_of_ruling(before: Track, event: Event, after: Track) -> Bool {
  (if outcome_of(before, event) is some(outcome) and outcome != :released {
    every appeal in before.appeals { after.appeals.has(appeal) or after.overtaken.has(appeal) }
  })
    and every appeal in before.overtaken {
      after.overtaken.has(appeal) or ends_chance(before, event, appeal)
    }
}

// A day that a ruling orders is the agency's due date, or else there's a remark to say why not.
spec fn sets_ordered_day(event: Event, after: Track, remark: Remark?) -> Bool {
  if event.act.value is :ruled(Ruled { until: some(ordered), .. }) and is_followed(remark) {
    after.is_ordered_by(ordered)
  }
}

// It stays the due date, and its clock keeps running, whatever the agency does to put it off.
spec fn holds_to_ordered_day(before: Track, book: Rulebook, event: Event, after: Track) -> Bool {
  if not may_end_order(before, book, event) { keeps_order(before, after) }
}

// Other agencies

// A win or an order sets the clock of an agency that took over a missed deadline, and keeps the
// item with it. It gets no remark, since a missed deadline has no agreed day ahead to drop.
spec fn binds_late_successor(
  before: Track,
  book: Rulebook,
  event: Event,
  after: Track,
  remark: Remark?,
) -> Bool {
  if event.act.value is :ruled(ruled)
      and binds_successor(before, book, event, ruled)
      and remark is not some(:no_appeal | :ambiguous) {
    is_followed(remark)
      and after.agency == before.agency
      and after.has_new_deadline(book, event.date, ruled.until)
  }
}

// Nothing happens to the agency that has the item from a ruling on another's fee, from any ruling
// against another while it has a clock of its own, or from another's letter.
spec fn leaves_holder_alone(before: Track, event: Event, after: Track) -> Bool {
  is_about_another = match event.act.value {
    :ruled(ruled) => is_over_others_fee(before, event, ruled) or is_bystander(before, event, ruled)
    :appealed(_) => false
    else => event.agency is some(sender) and sender != before.agency
  }

  if is_about_another { keeps_holder(before, after) }
}

// Grants and records

// A grant from the agency that has the item is opened, so the item has a clock.
spec fn opens_grant(before: Track, event: Event, after: Track) -> Bool {
  if event.act.value is :granted(granted)
      and before.stage is not :withdrawn
      and (event.agency is none or event.agency == before.agency) {
    after.grant == Grant { date: event.date, in_part: granted.in_part, promised: granted.until }
  }
}

// A promise moves no deadline, and neither it nor a grant makes anything arrive.
spec fn takes_no_promise_for_records(before: Track, event: Event, after: Track) -> Bool {
  (if event.act.value is :promised(_) { after.stage == before.stage })
    and if event.act.value is :granted(_) | :promised(_) { after.arrivals == before.arrivals }
}

// What has arrived stays on the list, and each delivery joins it.
spec fn keeps_arrivals(before: Track, event: Event, after: Track) -> Bool {
  after.arrivals.first_items(before.arrivals.size) == before.arrivals
    and if event.act.value is :delivered(delivery) | :produced(delivery) {
      after.arrivals == before.arrivals + [Arrival { date: event.date, records: delivery.records }]
    }
}
