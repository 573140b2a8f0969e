// Takes an item up through the levels of appeal.
part of track

// An appeal that's waiting for a ruling.
pub data Appeal {
  challenge: Challenge,
  body: Text,
  filed: Date,
  deadline: Deadline?,    // none if the body has no time limit
  fees: List<FeeNumber>,  // the item's fees that it's over
} where challenge.level < 1 << 56  // It's an index into a list, so there is room for one more.

pub data Ruling { date: Date, body: Text, agency: Text, about: Subject, outcome: RulingOutcome }

// Returns the grievance that the body's silence gives by `day`.
fn Appeal.silence(self, day: Date) -> Grievance? {
  grievance = try (try @deadline).silence(@challenge.next_level(), day)
  Grievance { ..grievance, fees: @fees }
}

// How an event picks out a right or an appeal. What it leaves out may be anything.
data Which { body: Text, about: Subject?, agency: Text? }

fn which_of(event: Event, body: Str, about: Subject?) -> Which {
  Which { body, about, agency: event.agency }
}

fn Which.fits(self, challenge: Challenge, body: Str) -> Bool {
  body == @body
    and (@about is none or @about == challenge.about)
    and (@agency is none or @agency == challenge.agency)
}

// If several rights fit, none is used, since a wrong guess would hide one that's about to lapse.
// Lapsed rights are only looked at if no open one fits.
fn Track.file(edit self, book: Rulebook, day: Date, which: Which) -> Remark? {
  claim if succeeds { keeps_order(old self, self) }
  claim if succeeds { keeps_clocks(old self, book, self, day, may_drop: false) }
  claim if succeeds and result is not some(:no_right | :ambiguous) {
    @appeals.last() is some(appeal) and appeal.has_usual_deadline(book)
  }

  claim if succeeds {
    if result is some(:no_right | :ambiguous) {
      identical(self, old self)
    } else {
      @appeals.last() is some(appeal)
        and appeal.filed == day
        and which.fits(appeal.challenge, appeal.body)
        and uses_only(old self, self, appeal.challenge, day)
    }
  }

  claim if succeeds {
    every grievance: Grievance {
      if (old self).is_only_open_fit(book, which, grievance, day) {
        result is none and @appeals.last()?.challenge == grievance.challenge
      }
    }
  }

  var open = List<Challenge>(), lapsed = List<Challenge>()
  grievances = @grievances(day)
  for at, grievance in grievances {
    invariant every challenge in lapsed { which.fits(challenge, which.body) }
    invariant every challenge in open {
      which.fits(challenge, which.body) and any seen in grievances {
        seen.challenge == challenge and which.fits_open_right(book, seen, day)
      }
    }

    invariant every seen in grievances[..at] {
      if which.fits_open_right(book, seen, day) { open.has(seen.challenge) }
    }

    invariant open.size < 2 or open[0] != open[1]

    if grievance.right(book) is some(right) and which.fits(grievance.challenge, right.body) {
      if right.has_lapsed(day) {
        lapsed.push_unique(grievance.challenge)
      } else {
        open.push_unique(grievance.challenge)
      }
    }
  }

  is_late = open.is_empty()
  challenges = if is_late { lapsed } else { open }
  [challenge] = challenges else return if challenges.is_empty() { :no_right } else { :ambiguous }

  used = grievances.filter(grievance => grievance.challenge == challenge)
  fees = used.flat_map(grievance => grievance.fees)

  // This uses up the right. An appeal that's taken higher for silence leaves the lower body.
  @save_silence(day)
  @saved_grievances.retain(saved => saved.challenge != challenge)
  @appeals.retain(appeal => appeal.silence(day)?.challenge != challenge)

  prove stays_on_calendars(old self, book, self)
  prove uses_only(old self, self, challenge, day)

  rules = book.of(challenge.agency)
  deadline =
    rules.appeals[challenge.level].answer.map(terms => Deadline.new(rules.calendar, terms, day))
  @appeals.push(Appeal { challenge, body: which.body, filed: day, deadline, fees })
  if is_late { :late_appeal } else { none }
}

type Found = at(Size) | unclear(Remark)

// Finds the appeal that an event means. Of two that are alike, it's the older.
fn find_appeal(appeals: [Appeal], which: Which) -> Found {
  claim match result {
    :at(index) => index < appeals.size and which.fits(appeals[index].challenge, appeals[index].body)
    :unclear(:no_appeal) => every appeal in appeals {
      not which.fits(appeal.challenge, appeal.body)
    }
    :unclear(remark) => remark == :ambiguous and any one in appeals {
      which.fits(one.challenge, one.body) and any other in appeals {
        which.fits(other.challenge, other.body) and one.challenge != other.challenge
      }
    }
  }

  index = appeals.find_where(appeal => which.fits(appeal.challenge, appeal.body))
    else return :unclear(:no_appeal)
  challenge = appeals[index].challenge
  if appeals.any(
    other => which.fits(other.challenge, other.body) and other.challenge != challenge
  ) {
    return :unclear(:ambiguous)
  }

  :at(index)
}

fn Track.extend_appeal(
  edit self,
  book: Rulebook,
  day: Date,
  which: Which,
  until: Date?,
  is_agreed: Bool,
) -> Remark? {
  claim if succeeds and result == :no_more_time { identical(self, old self) }
  claim if succeeds { only_stalls(old self, book, self, day, may_drop: false) }
  claim if succeeds and (old self).follows_calendars(book) { keeps_time(old self, self) }
  claim if succeeds and not is_agreed { keeps_limits(old self, book, self) }
  claim if succeeds { extends_on_own_calendar(old self, book, self) }

  index = match find_appeal(@appeals, which) {
    :at(index) => index
    :unclear(remark) => return remark
  }

  edit appeal = @appeals[index]
  calendar = book.of(appeal.challenge.agency).calendar
  if edit appeal.deadline is some(deadline) {
    return deadline.extend(calendar, day, until, is_agreed)
  }

  :no_clock
}

fn Track.drop_appeal(edit self, which: Which) -> Remark? {
  claim every appeal in @appeals { (old @appeals).has(appeal) }

  index = match find_appeal(@appeals, which) {
    :at(index) => index
    :unclear(remark) => return remark
  }

  _ = @appeals.remove(index)
  none
}

fn Track.rule(edit self, book: Rulebook, event: Event, ruled: Ruled) -> Remark? {
  proved require event.act.value == :ruled(ruled) and @stage is not :withdrawn

  claim if succeeds {
    keeps_clocks(old self, book, self, event.date, may_drop: true)
  }

  claim if succeeds { has_true_remark(old self, event, ruled, result) }
  claim if succeeds { gives_just_its_right(old self, event, self, result) }
  claim if succeeds { binds_late_successor(old self, book, event, self, result) }

  day = event.date
  which = which_of(event, ruled.body, ruled.about)
  is_pending = @appeals.any(appeal => which.fits(appeal.challenge, appeal.body))
  edit appeals = if is_pending { @appeals } else { @overtaken }
  index = match find_appeal(appeals, which) {
    :at(index) => index
    :unclear(remark) => return remark
  }

  Appeal { challenge, fees, .. } = appeals.remove(index)
  @rulings.push(Ruling {
    date: day,
    body: ruled.body,
    agency: challenge.agency,
    about: challenge.about,
    outcome: ruled.outcome,
  })

  if ruled.outcome != :allowed {
    @saved_grievances.push(Grievance {
      challenge: challenge.next_level(),
      ground: :ruling,
      date: day,
      fees,
    })
  }

  is_order = ruled.until is not none
  if challenge.about == :fee {
    if challenge.agency != @agency {
      return if is_order { :moved_on } else { none }
    }

    // A fee that's only reduced is still owed. One that's struck out may have been paid already,
    // and another demanded since.
    if ruled.outcome == :allowed and fees.has(@fees.latest) { _ = @settle(book, day, :fee) }
  }

  // If a decision overtook the appeal, the agency has answered, so only an order asks for more.
  needs_answer =
    is_order or (is_pending and challenge.about != :fee and ruled.outcome != :dismissed)
  if needs_answer { @send_back(book, day, challenge, ruled.until) } else { none }
}

// Returns the item to an agency for a new answer, or for the records that it has granted. Winning
// an appeal doesn't make records arrive.
fn Track.send_back(
  edit self,
  book: Rulebook,
  day: Date,
  challenge: Challenge,
  until: Date?,
) -> Remark? {
  // A deadline that was missed meanwhile can still be appealed.
  claim if succeeds { keeps_grievances(old self, self, day) }
  claim every grievance in @saved_grievances { (old self).has_grievance(grievance, day) }
  claim every grievance in old @saved_grievances { @saved_grievances.has(grievance) }
  claim @appeals == old @appeals and @overtaken == old @overtaken
  claim if succeeds and result is some(remark) { remark == :moved_on }
  claim if succeeds and result is none and until is some(ordered) { @is_ordered_by(ordered) }
  claim if succeeds and result is none { @has_new_deadline(book, day, until) }
  claim if succeeds { keeps_clocks(old self, book, self, day, may_drop: true) }

  // An agency that's working on the item keeps it, and keeps any clock of its own.
  claim if (old @stage) is :open(deadline) {
    @agency == old @agency
      and if deadline.is_taken_over_late {
        if succeeds and book.are_peers(challenge.agency, @agency) { result is none }
      } else {
        challenge.agency == @agency or identical(self, old self)
      }
  }

  agency = challenge.agency
  if agency != @agency {
    if @stage is :open(_) {
      // An agency that took over a missed deadline has no time of its own, so it gets the new one.
      if not @is_late_successor_of(book, agency) { return :moved_on }
    } else {
      @agency = agency
      @demands.clear()
    }
  }

  @save_silence(day)
  for edit demand in @demands { demand.effect = :runs_on }

  // What a partial grant withheld has to be decided again.
  if challenge.about == :decision and @grant is some(Grant { in_part: true, .. }) { @grant = none }

  rules = book.of(@agency)
  terms = if @grant is none { rules.answer } else { rules.time_to_produce() }
  @stage = :open(
    if until is some(due) {
      Deadline.ordered(terms, due)
    } else {
      Deadline.new(rules.calendar, terms, day)
    }
  )

  none
}
