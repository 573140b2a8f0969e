// Tries generated histories, with every kind of event, for the harms that NOTES.md rules out.
import format
import time { Date }
import ./appeal { Subject }
import ./helpers { after, date }
import ./history {
  Act, AppealExtension, AppealName, Decision, Delivery, Event, Extension, Fee, Granted, Item,
  Outcome, Promise, Question, Request, Ruled, RulingOutcome, Transfer,
}
import ./report
import ./rulebook { Rulebook }
import ./standing { ItemStanding, Standing }
import ./stories

type Gap = Int where 0 <= it <= 15
type LongGap = Int where 0 <= it <= 60
type Agency = police | parks | roads
type Body = clerk | ombudsman | court

type Step =
  | extend(Gap?)
  | agree(LongGap)
  | ask
  | clarify
  | charge
  | pay
  | waive
  | transfer(Agency)
  | deliver
  | grant(Bool, Gap?)  // whether it's in part, and the days until the promised one
  | promise(Gap)
  | produce
  | decide(Outcome)
  | appeal  // uses the first open right, so that histories reach the higher levels
  | appeal_to(Body, Subject?)
  | extend_appeal(Body)
  | agree_on_appeal(LongGap)  // with the body of the first pending appeal
  | drop_appeal(Body)
  | rule(RulingOutcome, Gap?)  // rules on the first pending appeal
  | withdraw

fn capitalized(name: Str) -> Text { name[..1].upper_ascii() + name[1..] }

fn act_for(step: Step, day: Date, item: ItemStanding) -> Act {
  match step {
    :extend(gap) => :extended(Extension { until: gap.map(days => after(day, days)) })
    :agree(gap) => :extended(Extension { until: after(day, gap), agreed: true })
    :ask => :clarification_asked(Question {})
    :clarify => :clarified
    :charge => :fee_demanded(Fee { amount: "$1" })
    :pay => :fee_paid
    :waive => :fee_waived
    :transfer(agency) => :transferred(Transfer { to: capitalized(agency.name) })
    :deliver => :delivered(Delivery { records: "a page" })
    :grant(in_part, gap) => :granted(Granted { in_part, until: gap.map(days => after(day, days)) })
    :promise(gap) => :promised(Promise { until: after(day, gap) })
    :produce => :produced(Delivery { records: "the rest" })
    :decide(outcome) => :decided(Decision { outcome, records: none })
    :appeal => :appealed(AppealName {
      body: item.rights.first()?.body else "Clerk",
      about: item.rights.first()?.about,
    })
    :appeal_to(body, about) => :appealed(AppealName { body: capitalized(body.name), about })
    :extend_appeal(body) =>
      :appeal_extended(AppealExtension { body: capitalized(body.name), about: none, until: none })
    :agree_on_appeal(gap) => :appeal_extended(AppealExtension {
      body: item.appeals.first()?.body else "Clerk",
      about: item.appeals.first()?.about,
      until: after(day, gap),
      agreed: true,
    })
    :drop_appeal(body) =>
      :appeal_withdrawn(AppealName { body: capitalized(body.name), about: none })
    :rule(outcome, gap) => :ruled(Ruled {
      body: item.appeals.first()?.body else "Clerk",
      about: item.appeals.first()?.about,
      outcome,
      until: gap.map(days => after(day, days)),
    })
    :withdraw => :withdrawn
  }
}

// A request for the items a and b, whose events are all about a.
data Story { book: Rulebook, request: Request, today: Date }

fn Story.new() -> Story {
  sent = date("2026-03-02")
  request = Request { id: "R", agency: "Police", sent, items: [Item { id: "a" }, Item { id: "b" }] }
  Story { book: rulebook.read(stories.rules), request, today: sent }
}

fn Story.standing(self) -> Standing { standing.assess(@book, [@request], @today) }
fn Story.item(self) -> ItemStanding { @standing().requests[0].items[0] }

fn Story.record(edit self, take act: Act, sender: Agency? = none) {
  @request.events.push(Event {
    date: @today,
    items: Set.of(["a"]),
    act: format.Flat(act),
    agency: sender.map(agency => capitalized(agency.name)),
  })
}

fn Story.take_step(edit self, gap: Gap, step: Step, sender: Agency? = none) {
  @today = after(@today, gap)
  @record(act_for(step, @today, @item()), sender)
}

// The rights, open or lapsed, and the pending appeals over one subject of one agency.
fn Story.complaints(self, about: Subject, agency: Str) -> List<Text> {
  item = @item()
  rights = (item.rights + item.lapsed_rights).filter(
    right => right.about == about and right.agency == agency
  )
  appeals = item.appeals.filter(appeal => appeal.about == about and appeal.agency == agency)
  stories.described(rights)
    + appeals.map(appeal => "{appeal.body}: {about} of {appeal.agency}, filed {appeal.filed}")
}

fn Step.is_on_appeal(self) -> Bool {
  self is :appeal
    | :appeal_to(_, _)
    | :extend_appeal(_)
    | :agree_on_appeal(_)
    | :drop_appeal(_)
    | :rule(_, _)
}

test "late extensions, wherever they come, change nothing but the remarks" (
  steps: List<(Gap, Step)>,
) {
  var plain = Story.new(), extended = Story.new()
  for (gap, step) in steps {
    plain.take_step(gap, step)
    extended.take_step(gap, step)
    item = plain.item()
    if item.answer?.state is some(:overdue | :refused_by_silence) {
      extended.record(:extended(Extension { until: after(plain.today, 5) }))
      extended.take_step(0, :agree(30))
    }

    if item.appeals is [appeal] and appeal.answer?.state is some(:overdue | :refused_by_silence) {
      extended.record(:appeal_extended(AppealExtension {
        body: appeal.body,
        about: none,
        until: none,
      }))

      extended.take_step(0, :agree_on_appeal(30))
    }

    expect ItemStanding { ..extended.item(), remarks: item.remarks } == item
  }
}

test "whatever happens to one item, the other stands as if nothing had" (steps: List<(Gap, Step)>) {
  var story = Story.new(), quiet = Story.new()
  for (gap, step) in steps { story.take_step(gap, step) }
  quiet.today = story.today
  expect story.standing().requests[0].items[1] == quiet.standing().requests[0].items[1]
}

test "stalling never takes away a right, or changes its last day" (steps: List<(Gap, Step)>) {
  var story = Story.new()
  for (gap, step) in steps {
    before = story.item()
    story.take_step(gap, step)
    now = story.item()
    if step is :extend(_)
        | :agree(_)
        | :extend_appeal(_)
        | :agree_on_appeal(_)
        | :ask
        | :clarify
        | :charge
        | :pay
        | :transfer(_)
        | :deliver
        | :grant(_, _)
        | :promise(_) {
      expect before.rights.all(right => now.rights.has(right) or now.lapsed_rights.has(right))
    }

    expect now.arrivals.first_items(before.arrivals.size) == before.arrivals
  }
}

test "no clock is stuck, and every right that's about to lapse is warned of" (
  steps: List<(Gap, Step)>,
) {
  var story = Story.new()
  for (gap, step) in steps {
    story.take_step(gap, step)
    item = story.item()
    if item.answer?.state == :stopped {
      expect item.demands.any(demand => demand.effect != :runs_on)
    }

    warned =
      story.standing().lapsing.filter(warning => warning.item == "a").map(warning => warning.right)
    urgent =
      item.rights.filter(right => right.last_day is some(last) and last <= after(story.today, 14))
    expect warned.size == urgent.size and urgent.all(right => warned.has(right))
  }
}

test "an event that's said to be ignored changes nothing but what has arrived" (
  steps: List<(Gap, Step)>,
) {
  var story = Story.new()
  for (gap, step) in steps {
    story.today = after(story.today, gap)
    before = story.item()
    story.take_step(0, step)
    now = story.item()
    if now.remarks.get(before.remarks.size) is some(said)
        and said.remark.message.starts_with("ignored") {
      expect ItemStanding { ..now, arrivals: before.arrivals, remarks: before.remarks } == before
    }
  }
}

test "the report's list of silences has each one that can be appealed" (steps: List<(Gap, Step)>) {
  var story = Story.new()
  for (gap, step) in steps {
    story.take_step(gap, step)
    lines = report.write(story.standing()).lines().map(line => copy line)
    item = story.item()
    for right in item.rights {
      if right.ground == :silence {
        is_on_records = item.grant is not none and item.answer?.due == right.date
        duty = if is_on_records { "send the records" } else { "answer" }
        expect lines.count(line => line == "  R/a: {right.agency} had to {duty} by {right.date}.")
          == 1
      } else if right.ground == :no_ruling {
        expect lines.any(
          line => line.starts_with("  R/a: ") and line.ends_with(" had to rule by {right.date}.")
        )
      }
    }
  }
}

test "a clock is stopped just while a demand stops it, and never runs again already missed" (
  steps: List<(Gap, Step)>,
) {
  var story = Story.new()
  for (gap, step) in steps {
    was_stopped = story.item().answer?.state == :stopped
    story.take_step(gap, step)
    item = story.item()
    expect (item.answer?.state == :stopped) == item.demands.any(demand => demand.effect != :runs_on)
    if was_stopped {
      expect item.answer?.state is not some(:overdue | :refused_by_silence)
    }
  }
}

test "once an item is withdrawn, nothing more is due or can be appealed" (
  first: List<(Gap, Step)>,
  rest: List<(Gap, Step)>,
) {
  var story = Story.new()
  for (gap, step) in first { story.take_step(gap, step) }
  story.take_step(0, :withdraw)
  for (gap, step) in rest { story.take_step(gap, step) }

  item = story.item()
  expect item.status == :withdrawn and item.answer is none and item.demands.is_empty()
  expect item.appeals.is_empty() and item.rights.is_empty() and item.lapsed_rights.is_empty()
}

test "an ordered day holds until the agency decides, or passes the item on abroad or too late" (
  gap: Gap,
  steps: List<(Gap, Step)>,
) {
  rules = stories.rules.replace(`"City",`, `"City", "transfer_restarts_clock": true,`)
  var story = Story { ..Story.new(), book: rulebook.read(rules) }
  for step in [Step.decide(:refused), :appeal, :rule(:allowed, gap)] { story.take_step(0, step) }

  ordered = after(story.today, gap)
  for (days, step) in steps {
    if step is :decide(_) | :rule(_, _) | :withdraw | :transfer(:roads) { continue }
    if step == :produce and story.item().grant is not none { continue }
    if step is :transfer(_) and after(story.today, days) > ordered { continue }
    story.take_step(days, step)
    expect story.item().answer?.due == ordered
  }
}

test "a win never leaves the item on a deadline that another agency missed" (
  first: List<(Gap, Step)>,
  rest: List<(Gap, Step)>,
  gap: Gap?,
) {
  // Police miss their deadline, and their silence is appealed. Other letters come on either side.
  var story = Story.new()
  story.today = after(story.today, 11)
  for (days, step) in first + [(0, Step.appeal)] + rest {
    if step is :grant(_, _) { continue }  // That would give an agency a deadline of its own.
    if step is :decide(_) | :rule(_, _) | :withdraw | :transfer(:roads) { continue }
    story.take_step(days, step)
  }

  story.take_step(0, :rule(:allowed, gap))
  item = story.item()
  if item.rulings is [ruling] and ruling.about == :silence {
    expect item.answer?.state == :running and item.answer?.due == after(story.today, gap else 10)
  }
}

test "an agency that passed on a missed deadline can't take away a right or an appeal over it" (
  steps: List<(Gap, Step)>,
) {
  var story = Story.new()
  story.take_step(11, :transfer(:parks))
  for (gap, step) in steps {
    story.today = after(story.today, gap)
    if story.item().answer?.due != date("2026-03-12") { break }  // Parks has a day of its own.
    before = story.complaints(:silence, "Police")
    if step.is_on_appeal() {
      story.take_step(0, step)
    } else {
      story.take_step(0, step, sender: :police)
      expect story.complaints(:silence, "Police") == before
    }
  }
}

test "nothing short of its full release ends a right or an appeal over what an agency withheld" (
  first: List<(Gap, Step)>,
  is_granted: Bool,
  withholder: Agency,
  rest: List<(Gap, Step, Agency?)>,
) {
  var story = Story.new()
  for (gap, step) in first { story.take_step(gap, step) }
  story.take_step(
    0,
    if is_granted { :grant(true, none) } else { :decide(:partly_released) },
    withholder,
  )

  // Whatever else happens, the item comes back to that agency, which sends all that it grants.
  name = capitalized(withholder.name)
  ending: List<(Gap, Step, Agency?)> = [
    (0, :transfer(withholder), none),
    (0, :grant(false, none), none),
    (0, :produce, none),
  ]
  for (gap, step, sender) in rest + ending {
    story.today = after(story.today, gap)
    is_own = if sender is none { story.item().agency == name } else { sender == withholder }
    before = story.complaints(:decision, name)
    story.take_step(0, step, sender)
    if step.is_on_appeal() or step == :withdraw or (is_own and step == :decide(:released)) {
      continue
    }

    now = story.complaints(:decision, name)
    expect before.all(complaint => now.has(complaint))
  }
}

test "once another fee is demanded, no letter ends a right or an appeal over one that was paid" (
  unpaid: List<(Gap, Step)>,
  paid: List<(Gap, Step)>,
  rest: List<(Gap, Step, Agency?)>,
) {
  // The first fee may be revised and appealed before it's paid, and the item may move on after.
  var story = Story.new()
  story.take_step(0, :charge)
  for (gap, step) in unpaid {
    if step is :rule(:allowed, _) { continue }  // That would cancel the fee.
    if step == :charge or step.is_on_appeal() { story.take_step(gap, step) }
  }

  story.take_step(0, :pay)
  for (gap, step) in paid {
    if step is not :charge | :waive { story.take_step(gap, step) }
  }

  before = story.complaints(:fee, "Police")
  story.take_step(0, :charge, sender: :police)
  for (gap, step, sender) in rest {
    if step != :withdraw and not step.is_on_appeal() { story.take_step(gap, step, sender) }
  }

  story.take_step(0, :waive, sender: :police)
  now = story.complaints(:fee, "Police")
  expect before.all(complaint => now.has(complaint))
}

test "an appeal that fits just one of the rights shown as open is followed, with no remark" (
  steps: List<(LongGap, Step, Agency?)>,
) {
  var story = Story.new()
  for (gap, step, sender) in steps {
    story.today = after(story.today, gap)
    story.take_step(0, step, sender)
    before = story.item()
    for right in before.rights {
      for about in [none, some(right.about)] {
        fitting = before.rights.filter(
          other => other.body == right.body and (about else other.about) == other.about
        )
        if fitting.any(other => other.agency != right.agency or other.about != right.about) {
          continue
        }

        var filed = copy story
        filed.record(:appealed(AppealName { body: right.body, about }))
        item = filed.item()
        expect item.remarks == before.remarks
        expect item.appeals.last() is some(appeal)
          and appeal.filed == story.today
          and appeal.body == right.body
          and appeal.agency == right.agency
          and appeal.about == right.about
      }
    }
  }
}

test "whatever the agencies send short of a full release, a lost appeal can be taken higher" (
  steps: List<(Gap, Step)>,
  is_partly_won: Bool,
  gap: Gap?,
) {
  var story = Story.new()
  story.take_step(11, :appeal)
  for (days, step) in steps {
    if step is :appeal | :appeal_to(_, _) | :drop_appeal(_) | :rule(_, _) | :withdraw { continue }
    if step == :produce and story.item().grant?.in_part == false { continue }
    if step != :decide(:released) { story.take_step(days, step) }
  }

  story.take_step(0, :rule(if is_partly_won { :partly_allowed } else { :dismissed }, gap))
  item = story.item()
  expect item.rulings.size == 1
  expect item.rights.any(right => right.body == "Ombudsman" and right.date == story.today)
}

test "a granted item is never shown as released, or left with nobody on a clock" (
  agency: Agency,
  steps: List<(Gap, Step)>,
) {
  var story = Story.new()
  story.request.agency = capitalized(agency.name)
  for (gap, step) in steps {
    before = story.item()
    story.take_step(gap, step)
    item = story.item()
    if step is :grant(_, _) and before.status != :withdrawn {
      expect item.grant?.date == story.today and item.arrivals == before.arrivals
    }

    if item.grant is not none {
      expect item.answer is not none and item.status is not :released | :partly_released
    }
  }
}

test "however often it grants or promises again, an agency ends up being chased" (
  first: List<(Gap, Step)>,
  letters: List<(Gap, Bool?, Gap)>,
) {
  var story = Story.new()
  for (gap, step) in first { story.take_step(gap, step) }
  story.take_step(0, :grant(false, none))
  due = story.item().answer?.due else return
  for (gap, in_part, days) in letters {
    story.take_step(
      gap,
      if in_part is some(is_partial) { :grant(is_partial, days) } else { :promise(days) },
    )
    expect story.item().answer?.due == due
  }

  story.today = max(story.today, after(due, 1))
  expect story.standing().to_chase.map(chase => chase.item) == ["a"]
}

// The agency's due date and then each appeal body's, once any question and fee have been dealt
// with.
fn Story.due_dates(self, gap: Gap) -> List<Date?> {
  var later = copy self
  later.take_step(gap, :pay)
  later.take_step(0, :clarify)
  item = later.item()
  List.filled(1, item.answer?.due) + item.appeals.map(appeal => appeal.answer?.due)
}

test "no extension makes a due date earlier, even one that a pause is hiding" (
  steps: List<(Gap, Step)>,
  wait: Gap,
) {
  rules = stories.rules.replace(`"extend_by": "5 days"`, `"extend_by": "5 working days"`)
  var story = Story { ..Story.new(), book: rulebook.read(rules) }
  for (gap, step) in steps {
    story.today = after(story.today, gap)
    before = story.due_dates(wait)
    story.take_step(0, step)
    if step is :extend(_) | :agree(_) | :extend_appeal(_) | :agree_on_appeal(_) {
      now = story.due_dates(wait)
      expect now.size == before.size
      for index, was in before {
        if was is some(due) {
          expect now[index] is some(day) and day >= due
        } else {
          expect now[index] is none
        }
      }
    }
  }
}

test "no due date is earlier than the day that was agreed, until there has been a remark" (
  first: List<(Gap, Step)>,
  days: LongGap,
  rest: List<(Gap, Step)>,
) {
  var story = Story.new()
  for (gap, step) in first { story.take_step(gap, step) }
  remarks = story.item().remarks
  story.take_step(0, :agree(days))
  if story.item().remarks != remarks { return }

  agreed = after(story.today, days)
  for (gap, step) in rest {
    before = story.item()
    story.take_step(gap, step)
    item = story.item()
    if item.answer is none or item.remarks.get(before.remarks.size)?.remark == :agreed_day_dropped {
      return
    }

    expect (item.answer?.due else agreed) >= agreed

    // These may have started a clock that ends no earlier, but on which nothing is agreed.
    is_abroad = (before.agency == "Roads") != (item.agency == "Roads")
    if is_abroad or step is :grant(_, _) | :clarify | :rule(_, _) { return }
  }
}
