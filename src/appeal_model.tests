// Compares appeals with a model that's written from NOTES.md, in two jurisdictions whose rules and
// calendars differ. The model notes each right on the day that it arises. Nothing here stops a
// clock, which model.tests covers. Days are numbered from Monday, 2026-03-02.
import format
import random { Rng }
import time { Date }
import ./appeal { Ground, Subject }
import ./calendar { Calendar, Period }
import ./helpers { date }
import ./history {
  Act, AppealExtension, AppealName, Decision, Delivery, Event, Fee, Granted, Item, Outcome, Promise,
  Request, Ruled, RulingOutcome, Transfer,
}
import ./remark { Remark }
import ./rulebook { Jurisdiction, Level, Rulebook, Terms, Window }
import ./standing { ItemStanding, Status }
import ./track { Grant }

type Few = Int where 1 <= it <= 6
data Duty { days: Few, days_to_extend: Few, silence_is_refusal: Bool }
type AfterSilence = usual | days(Few) | no_limit
data Body { days_to_file: Few, after_silence: AfterSilence, duty: Duty? }

data Law {
  weekend: Int,  // the first of its two days
  counts_working_days: Bool,
  rolls_forward: Bool,
  transfer_restarts_clock: Bool,
  duty: Duty,
  duty_to_produce: Duty?,
  bodies: List<Body>,
}

// A and B are in the first jurisdiction, and C is in the second. Both use these names for levels.
const agencies: List<Text> = ["A", "B", "C"]
const body_names: List<Text> = ["Clerk", "Board", "Court"]

fn jurisdiction_of(agency: Str) -> Int {
  if agency == "C" { 1 } else { 0 }
}

fn date_of(day: Int) -> Date { date("2026-03-02").plus_days(day) else panic("it's in 2026") }

fn Law.is_working(self, day: Int) -> Bool { not (@weekend <= day % 7 <= @weekend + 1) }

fn Law.count_from(self, start: Int, days: Int) -> Int {
  var day = start, left = days
  while left > 0 {
    day += 1
    if @is_working(day) or not @counts_working_days { left -= 1 }
  }

  day
}

fn Law.rolled(self, end: Int) -> Int {
  if @rolls_forward and not @is_working(end) { @rolled(end + 1) } else { end }
}

data Timer { due: Int, end: Int, latest: Int, silence_is_refusal: Bool, is_ordered: Bool = false }

fn Law.timer(self, duty: Duty, start: Int) -> Timer {
  end = @count_from(start, duty.days)
  latest = @count_from(end, duty.days_to_extend)
  Timer { due: @rolled(end), end, latest, silence_is_refusal: duty.silence_is_refusal }
}

data Complaint { agency: Text, about: Subject, level: Int = 0 }

// `fees` has the id of each fee that an appeal or a right is over.
data Pending { id: Int, complaint: Complaint, timer: Timer?, fees: List<Int> }

// `silent_on` is the id of the pending appeal whose body's silence gave this right.
data Cause {
  complaint: Complaint,
  ground: Ground,
  since: Int,
  silent_on: Int? = none,
  fees: List<Int> = [],
}

// What an event says of the right or the appeal that it means.
data Mention { level: Int, about: Subject?, agency: Text? }

fn Mention.means(self, complaint: Complaint) -> Bool {
  @level == complaint.level
    and (@about else complaint.about) == complaint.about
    and (@agency else complaint.agency) == complaint.agency
}

type FeeEntry = demanded_by(Text) | paid(Int)

data Model {
  laws: List<Law>,
  today: Int = 0,
  agency: Text = "A",
  timer: Timer? = none,
  took_over_missed: Bool = false,
  outcome: Outcome? = none,
  grant: Grant? = none,
  withheld_by: Set<Text> = Set(),
  owed_fee: Int? = none,
  fee_log: List<FeeEntry> = [],
  causes: List<Cause> = [],
  appeals: List<Pending> = [],
  ended: List<Pending> = [],  // the appeals over silence that a body may still rule on
  rulings: List<Text> = [],
  next_id: Int = 0,
}

fn Model.law(self, agency: Str) -> read Law { @laws[jurisdiction_of(agency)] }

fn Model.start_timer(edit self) {
  law = @law(@agency)
  duty = if @grant is not none and law.duty_to_produce is some(its) { its } else { law.duty }
  @timer = law.timer(duty, @today)
  @took_over_missed = false
  @outcome = none
}

// The right isn't there if the jurisdiction has no such level.
fn Model.give(edit self, cause: Cause) {
  if cause.complaint.level < @law(cause.complaint.agency).bodies.size { @causes.push(cause) }
}

fn Model.next_day(edit self) {
  if @timer is some(timer) and timer.due == @today and timer.silence_is_refusal {
    @give(Cause {
      complaint: Complaint { agency: @agency, about: :silence },
      ground: :silence,
      since: @today,
    })
  }

  for appeal in copy @appeals {
    if appeal.timer is some(timer) and timer.due == @today and timer.silence_is_refusal {
      complaint = Complaint { ..appeal.complaint, level: appeal.complaint.level + 1 }
      @give(Cause {
        complaint,
        ground: :no_ruling,
        since: @today,
        silent_on: appeal.id,
        fees: appeal.fees,
      })
    }
  }

  @today += 1
}

fn Model.last_day(self, cause: Cause) -> Int? {
  law = @law(cause.complaint.agency)
  body = law.bodies[cause.complaint.level]
  limit: AfterSilence = if cause.ground is :silence | :no_ruling {
    body.after_silence
  } else {
    :usual
  }

  match limit {
    :usual => law.rolled(law.count_from(cause.since, body.days_to_file))
    :days(days) => law.rolled(law.count_from(cause.since, days))
    :no_limit => none
  }
}

fn Model.is_open(self, cause: Cause) -> Bool { @today <= (@last_day(cause) else @today) }

fn Model.end_all(edit self, agency: Str, about: Subject) {
  @causes.retain(cause => cause.complaint.agency != agency or cause.complaint.about != about)
  @appeals.retain(appeal => appeal.complaint.agency != agency or appeal.complaint.about != about)
}

fn Model.end_appeal(edit self, id: Int) {
  @appeals.retain(appeal => appeal.id != id)
  @causes.retain(cause => cause.silent_on != id)
}

// A demand only revises a fee that's still owed.
fn Model.charge(edit self, agency: Str) {
  var fee = @next_id
  @next_id += 1
  @fee_log.push(:demanded_by(agency))
  if agency == @agency {
    fee = @owed_fee else fee
    @owed_fee = fee
  }

  @give(Cause {
    complaint: Complaint { agency, about: :fee },
    ground: :fee,
    since: @today,
    fees: [fee],
  })
}

fn Model.waive(edit self, agency: Str) {
  if agency == @agency { @owed_fee = none }
  latest = @fee_log.find_last_where(entry => entry == :demanded_by(agency)) else return
  earlier = @fee_log[..latest]
  @causes.retain(cause => outlasts_waiver(cause.complaint, cause.fees, agency, earlier))
  @appeals.retain(appeal => outlasts_waiver(appeal.complaint, appeal.fees, agency, earlier))
}

fn outlasts_waiver(complaint: Complaint, fees: [Int], agency: Str, earlier: [FeeEntry]) -> Bool {
  complaint.agency != agency or complaint.about != :fee or fees.any(fee => earlier.has(:paid(fee)))
}

fn Model.transfer(edit self, to: Str) -> Remark? {
  if to == @agency { return :already_there }
  is_abroad = jurisdiction_of(to) != jurisdiction_of(@agency)
  @agency = to
  @owed_fee = none
  restarts = @law(to).transfer_restarts_clock
  if not is_abroad and @timer is some(timer) and timer.is_ordered and @today <= timer.due {
    return if restarts { :day_was_ordered } else { none }
  }

  @took_over_missed = @timer is some(timer) and timer.due < @today
  if is_abroad or @timer is none or restarts {
    @grant = none
    @start_timer()
  }

  none
}

fn Model.give_over_decision(edit self, agency: Str) {
  @give(Cause {
    complaint: Complaint { agency, about: :decision },
    ground: :decision,
    since: @today,
  })
}

fn Model.hear_grant(edit self, agency: Str, in_part: Bool, until: Int?) -> Remark? {
  if in_part {
    @give_over_decision(agency)
    @withheld_by.add(agency)
  }

  if agency != @agency {
    return if in_part { :only_for_appeals } else { :other_agency }
  }

  was_open = @grant is not none
  @grant = Grant { date: date_of(@today), in_part, promised: until.map(date_of) }
  if @timer is some(timer) {
    if was_open or timer.is_ordered or @law(agency).duty_to_produce is none { return none }
  }

  @start_timer()
  none
}

fn Model.promise(edit self, agency: Str, until: Int) -> Remark? {
  if agency != @agency { return :other_agency }
  if edit @grant is some(grant) { grant.promised = date_of(until) } else { return :no_grant }
  none
}

fn Model.produce(edit self, agency: Str) -> Remark? {
  if agency != @agency { return :other_agency }
  grant = @grant else return :no_grant
  @decide(agency, if grant.in_part { :partly_released } else { :released })
  if @outcome == :released and not @withheld_by.has(agency) { @end_all(agency, :decision) }
  none
}

fn Model.decide(edit self, agency: Str, outcome: Outcome) {
  is_still_silent = @timer is not none and @took_over_missed
  if is_still_silent and agency != @agency and jurisdiction_of(agency) == jurisdiction_of(@agency) {
    return
  }

  for appeal in copy @appeals {
    if appeal.complaint.agency == agency and appeal.complaint.about == :silence {
      @ended.push(appeal)
    }
  }

  if agency == @agency {
    @timer = none
    @outcome = outcome
    @grant = none
    @owed_fee = none
    if outcome == :released {
      for other in agencies { @end_all(other, :silence) }
      @ended.clear()
    }
  }

  @end_all(agency, :silence)
  if outcome == :released { @ended.retain(appeal => appeal.complaint.agency != agency) }
}

fn Model.file(edit self, mention: Mention) -> Remark? {
  var meant = @causes.filter(cause => mention.means(cause.complaint))
  if meant.any(cause => @is_open(cause)) { meant.retain(cause => @is_open(cause)) }
  complaint = meant.first()?.complaint else return :no_right
  if meant.any(cause => cause.complaint != complaint) { return :ambiguous }

  used = @causes.filter(cause => cause.complaint == complaint)
  @causes.retain(cause => cause.complaint != complaint)
  for id in used.filter_map(cause => cause.silent_on) { @end_appeal(id) }

  law = @law(complaint.agency)
  timer = law.bodies[complaint.level].duty.map(duty => law.timer(duty, @today))
  @appeals.push(Pending {
    id: @next_id,
    complaint,
    timer,
    fees: used.flat_map(cause => cause.fees),
  })

  @next_id += 1
  if used.any(cause => @is_open(cause)) { none } else { :late_appeal }
}

// Returns the place of the appeal that's meant, if that's clear.
fn Model.find(self, mention: Mention) -> Int? {
  meant = @appeals.filter(appeal => mention.means(appeal.complaint))
  oldest = try meant.first()
  if meant.all(appeal => appeal.complaint == oldest.complaint) {
    @appeals.find(oldest)
  } else {
    none
  }
}

fn Model.extend(edit self, mention: Mention, until: Int?, agreed: Bool) {
  index = @find(mention) else return
  timer = @appeals[index].timer else return
  if @today > timer.due { return }
  wanted = until else timer.latest
  end = max(timer.end, if agreed { wanted } else { min(wanted, timer.latest) })
  due = @law(@appeals[index].complaint.agency).rolled(end)
  @appeals[index].timer = Timer { ..timer, end, due }
}

fn Model.rule(edit self, mention: Mention, outcome: RulingOutcome, until: Int?) -> Remark? {
  is_pending = @appeals.any(appeal => mention.means(appeal.complaint))
  meant = (if is_pending { @appeals } else { @ended }).filter(each => mention.means(each.complaint))
  appeal = meant.min_by(each => each.id) else return :no_appeal
  complaint = appeal.complaint
  if meant.any(other => other.complaint != complaint) { return :ambiguous }

  @end_appeal(appeal.id)
  @ended.retain(other => other.id != appeal.id)
  @rulings.push(complaint.line(@today))
  if outcome != :allowed {
    @give(Cause {
      complaint: Complaint { ..complaint, level: complaint.level + 1 },
      ground: :ruling,
      since: @today,
      fees: appeal.fees,
    })
  }

  is_holder = complaint.agency == @agency
  is_over_fee = complaint.about == :fee
  if outcome == :allowed and @owed_fee is some(fee) and appeal.fees.has(fee) { @owed_fee = none }

  must_answer = until is not none or (is_pending and not is_over_fee and outcome != :dismissed)
  if not must_answer { return none }
  if not is_holder {
    if is_over_fee { return :moved_on }
    if @timer is none {
      @owed_fee = none
      @agency = complaint.agency
    } else if not @took_over_missed
        or jurisdiction_of(complaint.agency) != jurisdiction_of(@agency) {
      return :moved_on
    }
  }

  if complaint.about == :decision and @grant?.in_part == true { @grant = none }
  @start_timer()
  if until is some(due) and edit @timer is some(timer) {
    timer.due = due
    timer.is_ordered = true
  }

  none
}

fn Model.status(self) -> Status {
  missed = @appeals.filter_map(appeal => appeal.timer).filter(timer => timer.due < @today)
  if missed.any(timer => timer.silence_is_refusal) { return :appeal_refused_by_silence }
  if not missed.is_empty() { return :appeal_overdue }
  if not @appeals.is_empty() { return :on_appeal }
  timer = @timer else return Status.from_name(@outcome?.name else "") else panic("it was decided")
  if timer.due < @today {
    return if timer.silence_is_refusal { :refused_by_silence } else { :overdue }
  }

  if @owed_fee is not none { return :fee_due }
  grant = @grant else return :awaiting_answer
  if grant.in_part { :partly_granted } else { :granted }
}

fn line(body: Str, agency: Str, about: Subject, day: Date?) -> Text {
  "{body}: {about} of {agency}, {if day is some(last) { "by {last}" } else { "at any time" }}"
}

fn Complaint.line(self, day: Int?) -> Text {
  line(body_names[@level], @agency, @about, day.map(date_of))
}

fn expect_agreement(item: ItemStanding, model: Model) {
  expect item.agency == model.agency
  expect item.status == model.status()
  expect item.answer?.due == model.timer.map(timer => date_of(timer.due))
  expect item.grant == model.grant
  expect item.demands.size == if model.owed_fee is none { 0 } else { 1 }
  expect item.appeals.map(
    appeal => line(appeal.body, appeal.agency, appeal.about, appeal.answer?.due)
  ) == model.appeals.map(appeal => appeal.complaint.line(appeal.timer?.due))

  expect item.rulings.map(each => line(each.body, each.agency, each.about, each.date))
    == model.rulings

  for is_open in [true, false] {
    rights = if is_open { item.rights } else { item.lapsed_rights }
    causes = model.causes.filter(cause => model.is_open(cause) == is_open)
    expect rights
        .map(
          right => "{right.ground} {line(right.body, right.agency, right.about, right.last_day)}"
        )
        .sorted()
      == causes
        .map(cause => "{cause.ground} {cause.complaint.line(model.last_day(cause))}")
        .sorted()
  }
}

fn Law.period(self, count: Few) -> Period {
  Period { count, unit: if @counts_working_days { :working_days } else { :days } }
}

fn Law.terms(self, duty: Duty) -> Terms {
  Terms {
    within: @period(duty.days),
    extend_by: @period(duty.days_to_extend),
    silence_is_refusal: duty.silence_is_refusal,
  }
}

fn Law.level(self, index: Int) -> Level {
  body = @bodies[index]
  file_after_silence: Window? = match body.after_silence {
    :usual => none
    :days(days) => :within(@period(days))
    :no_limit => :no_limit
  }

  Level {
    body: body_names[index],
    file_within: :within(@period(body.days_to_file)),
    file_after_silence,
    answer: body.duty.map(duty => @terms(duty)),
  }
}

fn Law.jurisdiction(self, listed: [Text]) -> Jurisdiction {
  weekend = copy calendar.Weekday.all[@weekend..@weekend + 2]
  Jurisdiction {
    name: listed.join(" and "),
    agencies: listed.map(name => name),
    calendar: Calendar { weekend, rolls_forward: @rolls_forward },
    answer: @terms(@duty),
    produce: @duty_to_produce.map(duty => @terms(duty)),
    transfer_restarts_clock: @transfer_restarts_clock,
    appeals: List.filled_by(@bodies.size, index => @level(index)),
  }
}

fn one_in(edit rng: Rng, count: Int) -> Bool { rng.below(count) == 0 }
fn few(edit rng: Rng) -> Few { 1 + rng.below(6) }

fn draw_duty(edit rng: Rng) -> Duty {
  Duty {
    days: few(edit rng),
    days_to_extend: few(edit rng),
    silence_is_refusal: not one_in(edit rng, 4),
  }
}

fn draw_law(edit rng: Rng) -> Law {
  bodies = List.filled_by(1 + rng.below(3), _ => Body {
    days_to_file: few(edit rng),
    after_silence: [AfterSilence.usual, :days(few(edit rng)), :no_limit][rng.below(3)],
    duty: if one_in(edit rng, 5) { none } else { draw_duty(edit rng) },
  })

  Law {
    weekend: rng.below(6),
    counts_working_days: one_in(edit rng, 2),
    rolls_forward: one_in(edit rng, 2),
    transfer_restarts_clock: one_in(edit rng, 2),
    duty: draw_duty(edit rng),
    duty_to_produce: if one_in(edit rng, 3) { none } else { draw_duty(edit rng) },
    bodies,
  }
}

// Usually names one of the complaints, so that histories reach the higher levels.
fn draw_mention(edit rng: Rng, complaints: [Complaint]) -> Mention {
  if complaints.is_empty() or one_in(edit rng, 10) {
    return Mention { level: rng.below(3), about: none, agency: none }
  }

  complaint = complaints[rng.below(complaints.size)]
  Mention {
    level: complaint.level,
    about: if one_in(edit rng, 4) { none } else { complaint.about },
    agency: if one_in(edit rng, 4) { none } else { complaint.agency },
  }
}

type Step =
  | charge
  | pay
  | waive
  | transfer
  | grant
  | promise
  | produce
  | decide
  | file
  | extend
  | drop
  | rule

const steps: List<Step> = [
  :charge,
  :charge,
  :charge,
  :pay,
  :waive,
  :transfer,
  :transfer,
  :transfer,
  :grant,
  :grant,
  :grant,
  :promise,
  :produce,
  :decide,
  :decide,
  :file,
  :file,
  :file,
  :file,
  :file,
  :extend,
  :extend,
  :drop,
  :rule,
  :rule,
  :rule,
]

// Takes a step in the model. Returns its event, and the remark on a filing, a ruling, a transfer or
// a letter about a grant.
fn Model.take_step(edit self, edit rng: Rng) -> (Event, Remark?) {
  step = steps[rng.below(steps.size)]
  mention = draw_mention(
    edit rng,
    if step == :file {
      @causes.map(cause => cause.complaint)
    } else {
      (@appeals + @ended).map(appeal => appeal.complaint)
    },
  )

  name = AppealName { body: body_names[mention.level], about: mention.about }
  until: Int? = if one_in(edit rng, 2) { @today + rng.below(10) } else { none }
  named: Text? = if one_in(edit rng, 3) { agencies[rng.below(3)] } else { none }
  sender = copy (named else @agency)
  var remark: Remark? = none
  act: Act = match step {
    :charge => {
      @charge(sender)
      :fee_demanded(Fee { amount: "$1" })
    }
    :pay => {
      if @owed_fee is some(fee) { @fee_log.push(:paid(fee)) }
      @owed_fee = none
      :fee_paid
    }
    :waive => {
      @waive(sender)
      :fee_waived
    }
    :transfer => {
      remark = @transfer(agencies[rng.below(3)])
      :transferred(Transfer { to: @agency })
    }
    :grant => {
      in_part = one_in(edit rng, 2)
      remark = @hear_grant(sender, in_part, until)
      :granted(Granted { in_part, until: until.map(date_of) })
    }
    :promise => {
      remark = @promise(sender, until else @today)
      :promised(Promise { until: date_of(until else @today) })
    }
    :produce => {
      remark = @produce(sender)
      :produced(Delivery { records: "the rest" })
    }
    :decide => {
      outcome = Outcome.all[rng.below(Outcome.all.size)]
      @decide(sender, outcome)
      if outcome == :released { @end_all(sender, :decision) } else { @give_over_decision(sender) }
      if outcome == :partly_released { @withheld_by.add(sender) }
      :decided(Decision { outcome, records: none })
    }
    :file => {
      remark = @file(mention)
      :appealed(name)
    }
    :extend => {
      agreed = until is not none and one_in(edit rng, 2)
      @extend(mention, until, agreed)
      :appeal_extended(AppealExtension {
        body: name.body,
        about: name.about,
        until: until.map(date_of),
        agreed,
      })
    }
    :drop => {
      if @find(mention) is some(index) { @end_appeal(@appeals[index].id) }
      :appeal_withdrawn(name)
    }
    :rule => {
      outcome = RulingOutcome.all[rng.below(3)]
      remark = @rule(mention, outcome, until)
      :ruled(Ruled { body: name.body, about: name.about, outcome, until: until.map(date_of) })
    }
  }

  agency: Text? = match step {
    :file | :extend | :drop | :rule => mention.agency
    :charge | :waive | :grant | :promise | :produce | :decide => named
    :pay | :transfer => none
  }

  (Event { date: date_of(@today), items: Set.of(["a"]), act: format.Flat(act), agency }, remark)
}

// A seed gives long histories, where a generated list of steps would seldom get past one appeal.
test "rights, appeals and statuses agree with a model in two jurisdictions" (seed: u32) {
  var rng = random.new(seed)
  var model = Model { laws: [draw_law(edit rng), draw_law(edit rng)] }
  book = Rulebook.new([
    model.laws[0].jurisdiction(agencies[..2]),
    model.laws[1].jurisdiction(agencies[2..]),
  ])
  var request = Request { id: "R", agency: "A", sent: date_of(0), items: [Item { id: "a" }] }
  var remark_count = 0
  model.start_timer()
  for _ in 0..50 {
    for _ in 0..rng.below(4) { model.next_day() }
    (event, remark) = model.take_step(edit rng)
    request.events.push(event)

    item = standing.assess(book, [request], event.date).requests[0].items[0]
    expect_agreement(item, model)
    if event.act.value is :appealed(_)
        | :ruled(_)
        | :transferred(_)
        | :granted(_)
        | :promised(_)
        | :produced(_) {
      expect item.remarks.get(remark_count)?.remark == remark
    }

    remark_count = item.remarks.size
  }
}
