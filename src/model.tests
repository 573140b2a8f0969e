// Compares an agency's clock with a model that does no date arithmetic. It counts down one day at a
// time, as a clerk with a wall calendar would. Days are numbered from Monday, 2026-03-02.
import format
import time { Date }
import ./calendar { Calendar, Period }
import ./helpers { date }
import ./history {
  Act, Decision, Delivery, Event, Extension, Fee, Granted, Item, Promise, Question, Request,
  Transfer,
}
import ./rulebook { DemandRule, Effect, Jurisdiction, Level, Rulebook, Terms }
import ./standing

type Few = Int where 1 <= it <= 6
type Many = Int where 1 <= it <= 20
type Gap = Int where 0 <= it <= 3

data Law {
  counts_working_days: Bool,
  rolls_forward: Bool,
  days_to_answer: Few,
  days_to_extend: Few?,
  days_to_produce: Few?,
  days_to_extend_producing: Few?,
  days_to_appeal: Few,
  question: Effect,
  fee: Effect,
  transfer_restarts_clock: Bool,
}

type Step =
  | extend(Few?)
  | agree(Many)
  | ask
  | clarify
  | charge
  | pay
  | transfer
  | refuse
  | grant(Share)
  | promise(Gap)
  | produce

type Share = all | part

const holidays = [3, 7, 8, 18]

fn is_working(day: Int) -> Bool { day % 7 < 5 and not holidays.has(day) }
fn date_of(day: Int) -> Date { date("2026-03-02").plus_days(day) else panic("it's in 2026") }

fn Law.counts(self, day: Int) -> Bool { is_working(day) or not @counts_working_days }
fn Law.can_end_on(self, day: Int) -> Bool { is_working(day) or not @rolls_forward }

fn Law.count_from(self, start: Int, days: Int) -> Int {
  var day = start
  for _ in 0..days {
    day += 1
    while not @counts(day) { day += 1 }
  }

  day
}

data Model {
  law: Law,
  today: Int = 0,
  agency: Text = "A",
  left: Int = 0,
  left_if_extended: Int = 0,
  left_as_agreed: Int? = none,
  missed_on: Int? = none,
  dropped_on: List<Int> = [],  // the days on which an agreed day gave way to an earlier one
  is_decided: Bool = false,
  granted: Share? = none,
  withheld_by: Set<Text> = Set(),
  question: Effect = :runs_on,
  fee: Effect = :runs_on,
  // Each is what can be appealed, and the day from which the time to appeal runs.
  rights: List<(Text, Int)> = [],
}

fn Model.is_stopped(self) -> Bool { @question != :runs_on or @fee != :runs_on }
fn Model.is_in_time(self) -> Bool { not @is_decided and @missed_on is none }

fn Model.wind(edit self) {
  @left = @law.days_to_answer
  @left_if_extended = @left + (@law.days_to_extend else 0)
  if @granted is not none and @law.days_to_produce is some(days) {
    @left = days
    @left_if_extended = days + (@law.days_to_extend_producing else 0)
  }

  @left_as_agreed = none
  @missed_on = none
  @is_decided = false
}

fn Model.next_day(edit self) {
  is_running = @is_in_time() and not @is_stopped()
  if is_running and @left <= 0 and @law.can_end_on(@today) {
    @missed_on = @today
    @rights.push(("silence of {@agency}", @today))
  }

  @today += 1
  if is_running and @law.counts(@today) {
    @left -= 1
    @left_if_extended -= 1
    @left_as_agreed = @left_as_agreed.map(left => left - 1)
  }
}

// Takes a step, and returns the act that a volunteer would record for it.
fn Model.take_step(edit self, step: Step) -> Act {
  match step {
    :extend(days) => {
      if @is_in_time() {
        @left = max(@left, min(days else @left_if_extended, @left_if_extended))
      }

      :extended(Extension { until: days.map(count => date_of(@law.count_from(@today, count))) })
    }
    :agree(days) => {
      if @is_in_time() and days > @left {
        @left = days
        @left_as_agreed = days
      }

      :extended(Extension { until: date_of(@law.count_from(@today, days)), agreed: true })
    }
    :ask => {
      if @is_in_time() { @question = @law.question }
      :clarification_asked(Question {})
    }
    :charge => {
      if @is_in_time() { @fee = @law.fee }
      @rights.push(("fee of {@agency}", @today))
      :fee_demanded(Fee { amount: "$1" })
    }
    :clarify => {
      @release(replace(edit @question, :runs_on))
      :clarified
    }
    :pay => {
      @release(replace(edit @fee, :runs_on))
      :fee_paid
    }
    :transfer => {
      if @is_stopped() { @release(:pauses) }
      if @is_decided or @law.transfer_restarts_clock {
        @granted = none
        @wind()
      }

      @agency = if @agency == "A" { "B" } else { "A" }
      @question = :runs_on
      @fee = :runs_on
      :transferred(Transfer { to: @agency })
    }
    :refuse => {
      @decide()
      @rights.push(("decision of {@agency}", @today))
      :decided(Decision { outcome: :refused, records: none })
    }
    :grant(share) => {
      is_first = replace(edit @granted, share) is none
      if replace(edit @question, :runs_on) != :runs_on { @release(:pauses) }
      if @is_decided or (is_first and @law.days_to_produce is not none) { @wind() }
      if share == :part {
        @rights.push(("decision of {@agency}", @today))
        @withheld_by.add(@agency)
      }

      :granted(Granted { in_part: share == :part, until: none })
    }
    :promise(days) => :promised(Promise { until: date_of(@today + days) })
    :produce => {
      if @granted == :all {
        @rights.retain(right => not right.0.starts_with("silence"))
        if not @withheld_by.has(@agency) {
          @rights.retain(right => right.0 != "decision of {@agency}")
        }
      }

      if @granted is not none { @decide() }
      :produced(Delivery { records: "the rest" })
    }
  }
}

fn Model.decide(edit self) {
  @is_decided = true
  @granted = none
  @question = :runs_on
  @fee = :runs_on
  @rights.retain(right => right.0 != "silence of {@agency}")
}

fn Model.release(edit self, effect: Effect) {
  if effect == :restarts { @wind() }
  if effect == :pauses {
    @left = max(@left, 0)
    @left_if_extended = max(@left_if_extended, 0)
  }
}

// Finds the due date by waiting for it.
fn Model.due(self) -> Date? {
  if @is_decided or @is_stopped() { return none }
  var later = copy self
  while later.missed_on is none { later.next_day() }
  later.missed_on.map(date_of)
}

// The day on which a clock with so much time left would run out, if nothing stopped it.
fn Model.due_with(self, left: Int) -> Date {
  Model { ..self, left, question: :runs_on, fee: :runs_on }.due() else panic("it's running")
}

fn Model.has_dropped_agreed_day(self, before: Model) -> Bool {
  agreed = before.left_as_agreed else return false
  before.is_in_time() and @is_in_time() and @due_with(@left) < before.due_with(agreed)
}

fn Model.open_rights(self) -> List<Text> {
  var open = List<Text>()
  for (what, since) in @rights {
    var last = @law.count_from(since, @law.days_to_appeal)
    while not @law.can_end_on(last) { last += 1 }
    if @today <= last { open.push("{what} by {date_of(last)}") }
  }

  open.sorted()
}

fn Law.period(self, count: Few) -> Period {
  Period { count, unit: if @counts_working_days { :working_days } else { :days } }
}

fn Law.rulebook(self) -> Rulebook {
  level = Level {
    body: "Clerk",
    file_within: :within(@period(@days_to_appeal)),
    file_after_silence: none,
    answer: none,
  }

  Rulebook.new([
    Jurisdiction {
      name: "J",
      agencies: ["A", "B"],
      calendar: Calendar { holidays: Set.of(holidays.map(date_of)), rolls_forward: @rolls_forward },
      answer: Terms {
        within: @period(@days_to_answer),
        extend_by: @days_to_extend.map(count => @period(count)),
      },
      produce: @days_to_produce.map(days => Terms {
        within: @period(days),
        extend_by: @days_to_extend_producing.map(count => @period(count)),
      }),
      clarification: DemandRule { clock: @question, reply_within: none },
      fee: DemandRule { clock: @fee, reply_within: none },
      transfer_restarts_clock: @transfer_restarts_clock,
      appeals: [level],
    },
  ])
}

fn expect_agreement(book: Rulebook, request: Request, model: Model) {
  item = standing.assess(book, [request], date_of(model.today)).requests[0].items[0]
  expect item.agency == model.agency
  expect item.remarks.filter(said => said.remark == :agreed_day_dropped).map(said => said.date)
    == model.dropped_on.map(date_of)
  expect item.answer?.due == model.due()
  expect item.grant?.in_part == model.granted.map(share => share == :part)
  expect (item.status == :refused_by_silence)
    == (model.missed_on is not none and not model.is_decided)
  expect item.rights
      .map(right => "{right.about} of {right.agency} by {right.last_day else date_of(0)}")
      .sorted()
    == model.open_rights()
}

test "deadlines and rights agree with a daily countdown" (law: Law, steps: List<(Gap, Step)>) {
  book = law.rulebook()
  var request = Request { id: "R", agency: "A", sent: date_of(0), items: [Item { id: "a" }] }
  var model = Model { law }
  model.wind()
  for (gap, step) in steps {
    for _ in 0..gap {
      model.next_day()
      expect_agreement(book, request, model)
    }

    before = model
    act = format.Flat(model.take_step(step))
    if model.has_dropped_agreed_day(before) { model.dropped_on.push(model.today) }
    request.events.push(Event {
      date: date_of(model.today),
      items: Set.of(["a"]),
      act,
      agency: none,
    })

    expect_agreement(book, request, model)
  }
}
