// Works out where each requested item stands on a given day.
part standing_rules, proofs/standing

import json { Json }
import time { Date }
import ./appeal { Grievance, Right, Subject, right_of }
import ./calendar { PastCalendar }
import ./deadline { ClockState, Deadline }
import ./history { Event, Item, Mistake, Request }
import ./order
import ./remark { Remark }
import ./rulebook { Rulebook }
import ./track {
  Arrival, Demand, Grant, Ruling, Track, is_dated_by, is_stalling, lists_batches,
  replay_dates_grievances,
}

pub const default_warning_days = 14

pub data Standing {
  on: Date,
  warning_days: Size,
  lapsing: List<Warning>,  // the rights that lapse within that many days, soonest first
  to_chase: List<Chase> = [],  // the grants whose records are late, in the items' order
  owed: List<Owed> = [],  // the demands that are late or due within that many days, earliest first
  requests: List<RequestStanding>,
}

pub data Warning { request: Text, item: Text, days_left: Int, right: Right }
pub data Chase { request: Text, item: Text }
pub data Owed { request: Text, item: Text, days_left: Int, demand: Demand }  // negative if late
pub data RequestStanding { id: Text, title: Text, sent: Date, items: List<ItemStanding> }

pub data ItemStanding {
  id: Text,
  description: Text,
  status: Status,
  agency: Text,           // the agency that has the item now
  answer: Wait?,          // the clock on that agency, until it has decided
  grant: Grant?,          // if there is one, that clock is on the records
  demands: List<Demand>,  // what that agency is waiting for
  arrivals: List<Arrival>,
  appeals: List<PendingAppeal>,
  rulings: List<Ruling>,
  rights: List<Right>,  // what can be appealed now
  lapsed_rights: List<Right>,
  remarks: List<EventRemark>,
}

// A stopped clock has no due date.
pub data Wait { due: Date?, state: ClockState }
pub data PendingAppeal { body: Text, agency: Text, about: Subject, filed: Date, answer: Wait? }
pub data EventRemark { date: Date, event: Text, remark: Remark }

pub table Status            | label: Str {
  not_yet_sent              | "not yet sent"
  awaiting_answer           | "awaiting an answer"
  granted                   | "granted"
  partly_granted            | "partly granted"
  clarification_due         | "awaiting your clarification"
  fee_due                   | "awaiting your fee"
  overdue                   | "overdue"
  refused_by_silence        | "refused by silence"
  released                  | "released"
  partly_released           | "partly released"
  refused                   | "refused"
  not_held                  | "not held"
  closed                    | "closed by the agency"
  on_appeal                 | "on appeal"
  appeal_overdue            | "on appeal, and the ruling is overdue"
  appeal_refused_by_silence | "appeal refused by silence"
  withdrawn                 | "withdrawn"
}

pub Standing is Json

// Returns where every item stands at the end of the day `on`, in the order of the requests and
// their items. Fails with a Mistake.
pub fn assess(
  book: Rulebook,
  requests: [Request],
  on: Date,
  warning_days: Size = default_warning_days,
) -> Standing {
  // Every item of every request is there, in its own place.
  claim if succeeds { result.requests.size == requests.size }
  claim if succeeds {
    every index, request in requests { lists_items(result.requests[index], request) }
  }

  // Each is worked out by itself, so that `items_are_independent` and the rules in
  // standing_rules.stet apply to it.
  claim if succeeds {
    every index, request in requests {
      every place, item in request.items {
        result.requests[index].items[place] == assess_item(book, request, item, on)
      }
    }
  }

  // Nobody is told that they have longer to appeal than the jurisdiction gives, or less time.
  claim if succeeds {
    every request in result.requests {
      every item in request.items { has_legal_limits(item, book, on) }
    }
  }

  // An item that's waiting for granted records has a clock, and isn't shown as released.
  claim if succeeds {
    every request in result.requests {
      every item in request.items { follows_grant(item) }
    }
  }

  claim if succeeds {
    warns_of_urgent(result.lapsing, result.requests, on, warning_days)
  }

  claim if succeeds { chases_late(result.to_chase, result.requests, on) }
  claim if succeeds { lists_owed(result.owed, result.requests, on, warning_days) }

  history.check(requests, book)
  standings = requests.map(request => assess_request(book, request, on) catch PastCalendar(_) {
    fail Mistake { request: request.id, kind: :past_calendar }
  })

  Standing {
    on,
    warning_days,
    lapsing: lapsing(standings, on, warning_days),
    to_chase: to_chase(standings, on),
    owed: owed(standings, on, warning_days),
    requests: standings,
  }
}

spec fn lists_items(standing: RequestStanding, request: Request) -> Bool {
  standing.id == request.id
    and standing.items.size == request.items.size
    and every index, item in request.items { standing.items[index].id == item.id }
}

// Each right has the jurisdiction's last day, and is open through that day and no later.
spec fn has_legal_limits(item: ItemStanding, book: Rulebook, on: Date) -> Bool {
  (every right in item.rights {
    right.has_legal_limit(book) and on <= (right.last_day else on)
  })
    and every right in item.lapsed_rights {
      right.has_legal_limit(book) and right.last_day is some(last) and last < on
    }
}

spec fn follows_grant(item: ItemStanding) -> Bool {
  if item.grant is not none {
    item.answer is not none and item.status is not :released | :partly_released
  }
}

// The warnings are of just the open rights that lapse in time, each with the days that it has left.
spec fn warns_of_urgent(
  warnings: [Warning],
  requests: [RequestStanding],
  on: Date,
  warning_days: Size,
) -> Bool {
  (every request in requests {
    every item in request.items {
      every right in item.rights {
        if right.last_day is some(last) and last.day_number() - on.day_number() <= warning_days {
          any warning in warnings { warning.is_of(request, item) and warning.right == right }
        }
      }
    }
  })
    and every warning in warnings {
      warning.right.last_day is some(last)
        and warning.days_left == last.day_number() - on.day_number()
        and warning.days_left <= warning_days
        and any request in requests {
          any item in request.items {
            warning.is_of(request, item) and item.rights.has(warning.right)
          }
        }
    }
}

spec fn Warning.is_of(self, request: RequestStanding, item: ItemStanding) -> Bool {
  @request == request.id and @item == item.id
}

fn lapsing(requests: [RequestStanding], on: Date, warning_days: Size) -> List<Warning> {
  claim warns_of_urgent(result, requests, on, warning_days)

  var warnings = List<Warning>()
  for request in requests {
    for item in request.items {
      for right in item.rights {
        days_left = time.days_between(on, right.last_day else continue)
        if days_left <= warning_days {
          warnings.push(Warning { request: request.id, item: item.id, days_left, right })
        }
      }
    }
  }

  warnings.sorted_by(warning => warning.days_left)
}

// The list has just the items whose granted records are late.
spec fn chases_late(chases: [Chase], requests: [RequestStanding], on: Date) -> Bool {
  every chase: Chase {
    chases.has(chase) == any request in requests {
      any item in request.items {
        chase == Chase { request: request.id, item: item.id } and has_late_records(item, on)
      }
    }
  }
}

spec fn has_late_records(item: ItemStanding, on: Date) -> Bool {
  item.grant is some(grant)
    and item.answer is some(Wait { due: some(due), .. })
    and min(due, grant.promised else due) < on
}

fn to_chase(requests: [RequestStanding], on: Date) -> List<Chase> {
  claim chases_late(result, requests, on)

  var chases = List<Chase>()
  for request in requests {
    for item in request.items {
      if item.needs_chasing(on) { chases.push(Chase { request: request.id, item: item.id }) }
    }
  }

  chases
}

// While the clock is stopped, it's the agency that's waiting.
internal fn ItemStanding.needs_chasing(self, on: Date) -> Bool {
  grant = @grant else return false
  due = @answer?.due else return false
  due < on or (grant.promised is some(promised) and promised < on)
}

// The list has just the demands whose day is near or past, each with the days that it has left.
spec fn lists_owed(all: [Owed], requests: [RequestStanding], on: Date, warning_days: Size) -> Bool {
  (every request in requests {
    every item in request.items {
      every demand in item.demands {
        if demand.reply_by is some(day) and day.day_number() - on.day_number() <= warning_days {
          any one in all { one.is_of(request, item) and one.demand == demand }
        }
      }
    }
  })
    and every one in all {
      one.demand.reply_by is some(day)
        and one.days_left == day.day_number() - on.day_number()
        and one.days_left <= warning_days
        and any request in requests {
          any item in request.items { one.is_of(request, item) and item.demands.has(one.demand) }
        }
    }
}

spec fn Owed.is_of(self, request: RequestStanding, item: ItemStanding) -> Bool {
  @request == request.id and @item == item.id
}

fn owed(requests: [RequestStanding], on: Date, warning_days: Size) -> List<Owed> {
  claim lists_owed(result, requests, on, warning_days)

  var urgent = List<Owed>()
  for request in requests {
    for item in request.items {
      for demand in item.demands {
        days_left = time.days_between(on, demand.reply_by else continue)
        if days_left <= warning_days {
          urgent.push(Owed { request: request.id, item: item.id, days_left, demand })
        }
      }
    }
  }

  urgent.sorted_by(each => each.days_left)
}

fn assess_request(book: Rulebook, request: Request, on: Date) -> RequestStanding {
  claim if succeeds { lists_items(result, request) }
  claim if succeeds {
    every index, item in request.items {
      result.items[index] == assess_item(book, request, item, on)
    }
  }

  items = request.items.map(item => assess_item(book, request, item, on))
  RequestStanding { id: request.id, title: request.title, sent: request.sent, items }
}

fn assess_item(book: Rulebook, request: Request, item: Item, on: Date) -> ItemStanding {
  claim if succeeds { result.id == item.id and has_legal_limits(result, book, on) }
  claim if succeeds { follows_grant(result) }
  claim if succeeds {
    track_on(book, request, item, on) is some(last)
      and shows_clocks(result, last)
      and shows_rights(result, book, last, on)
      and result.arrivals == last.arrivals
      and differs_only_in_remarks(describe(book, last, request.sent, item, on), result)
  }

  own_events = request.events.filter(event => event.items.has(item.id))
  follow(book, request.agency, request.sent, item, own_events, on)
}

// The track that an item's own events have left by a day.
spec fn track_on(book: Rulebook, request: Request, item: Item, on: Date) -> Track? {
  start = try Track.started(book, request.agency, request.sent)
  start.replayed(book, order.in_order(naming(request.events, item)), on)
}

spec fn naming(events: [Event], item: Item) -> [Event] {
  events.filter(event => event.items.has(item.id))
}

// An event that doesn't name an item changes nothing about it, wherever it's put in the history.
pub proof fn items_are_independent(
  book: Rulebook,
  before: Request,
  after: Request,
  at: Size,
  event: Event,
  item: Item,
  on: Date,
) {
  require after.agency == before.agency and after.sent == before.sent
  require at <= before.events.size
  require identical(after.events, before.events[..at] + [event] + before.events[at..])
  require not event.items.has(item.id)

  claim if assess_item(book, before, item, on) returns was {
    if assess_item(book, after, item, on) returns now { now == was }
  }
}

// Replays one item's events by date. Those of one day keep the order in which they were listed.
fn follow(
  book: Rulebook,
  agency: Str,
  sent: Date,
  item: Item,
  events: [Event],
  on: Date,
) -> ItemStanding {
  claim if succeeds { result.id == item.id and has_legal_limits(result, book, on) }
  claim if succeeds { follows_grant(result) }
  claim if succeeds {
    Track.started(book, agency, sent) is some(first)
      and first.replayed(book, order.in_order(events), on) is some(last)
      and shows_clocks(result, last)
      and shows_rights(result, book, last, on)
      and result.arrivals == last.arrivals
      and differs_only_in_remarks(describe(book, last, sent, item, on), result)
  }

  var track = Track.new(book, agency, sent), remarks = List<EventRemark>()
  spec start = track
  sorted = order.sort(events)
  for at, event in sorted {
    invariant start.replayed(book, sorted[..at], on) is some(so_far) and identical(so_far, track)

    outcome: Remark? = if event.date > on { :not_yet } else { track.record(book, event) }
    if outcome is some(remark) {
      remarks.push(EventRemark { date: event.date, event: event.act.value.kind(), remark })
    }
  }

  ItemStanding { ..describe(book, track, sent, item, on), remarks }
}

// Returns the standing that a track gives, without any remarks.
fn describe(book: Rulebook, track: Track, sent: Date, item: Item, on: Date) -> ItemStanding {
  claim if succeeds { result.id == item.id and has_legal_limits(result, book, on) }
  claim if succeeds { follows_grant(result) }
  claim if succeeds {
    shows_clocks(result, track)
      and result.arrivals == track.arrivals
      and result.grant == track.grant
  }

  claim if succeeds { shows_rights(result, book, track, on) }

  (rights, lapsed_rights) = rights_on(book, track, on)
  ItemStanding {
    id: item.id,
    description: item.description,
    status: if on < sent { :not_yet_sent } else { status_of(track, on) },
    agency: track.agency,
    answer: if track.stage is :open(deadline) { wait_for(deadline, on) } else { none },
    grant: track.grant,
    demands: track.demands,
    arrivals: track.arrivals,
    appeals: track.appeals.map(appeal => PendingAppeal {
      body: appeal.body,
      agency: appeal.challenge.agency,
      about: appeal.challenge.about,
      filed: appeal.filed,
      answer: appeal.deadline.map(deadline => wait_for(deadline, on)),
    }),
    rulings: track.rulings,
    rights,
    lapsed_rights,
    remarks: [],
  }
}

// The standing has the track's pending appeals, and the due date of each clock that isn't stopped.
spec fn shows_clocks(item: ItemStanding, track: Track) -> Bool {
  shows_clock(item.answer, if track.stage is :open(deadline) { deadline } else { none })
    and item.appeals.size == track.appeals.size
    and every index, appeal in track.appeals {
      shown = item.appeals[index]
      shown.body == appeal.body
        and shown.agency == appeal.challenge.agency
        and shown.about == appeal.challenge.about
        and shows_clock(shown.answer, appeal.deadline)
    }
}

spec fn shows_clock(answer: Wait?, clock: Deadline?) -> Bool {
  deadline = clock else return answer is none
  answer is some(wait)
    and if deadline.stopped_since is none { wait.due == deadline.due } else { wait.due is none }
}

// The standing lists the right that each of the track's grievances gives, and no other.
spec fn shows_rights(item: ItemStanding, book: Rulebook, track: Track, on: Date) -> Bool {
  every right: Right {
    lists(item, right) == any grievance: Grievance {
      track.has_grievance(grievance, on) and right_of(grievance, book) == right
    }
  }
}

spec fn lists(item: ItemStanding, right: Right) -> Bool {
  item.rights.has(right) or item.lapsed_rights.has(right)
}

// Returns the rights that are open, and those that have lapsed.
fn rights_on(book: Rulebook, track: Track, on: Date) -> (List<Right>, List<Right>) {
  // A right is shown as open through its last day, and never after it.
  claim if succeeds {
    every grievance in track.grievances(on) {
      if grievance.right(book) is some(right) {
        if right.last_day is some(last) and last < on {
          result.1.has(right)
        } else {
          result.0.has(right)
        }
      }
    }
  }

  claim if succeeds {
    every right in result.0 {
      if right.last_day is some(last) { on <= last }
    }
  }

  claim if succeeds {
    every right in result.0 { right.has_legal_limit(book) }
  }

  claim if succeeds {
    every right in result.1 {
      right.has_legal_limit(book) and right.last_day is some(last) and last < on
    }
  }

  claim if succeeds {
    every right in result.0 + result.1 {
      any grievance: Grievance {
        track.has_grievance(grievance, on) and right_of(grievance, book) == right
      }
    }
  }

  rights = track.grievances(on).filter_map(grievance => grievance.right(book))
  prove every right in rights {
    any grievance in track.grievances(on) { right_of(grievance, book) == right }
  }

  (rights.filter(right => not right.has_lapsed(on)), rights.filter(right => right.has_lapsed(on)))
}

fn wait_for(deadline: Deadline, on: Date) -> Wait {
  state = deadline.state(on)
  Wait { due: if state == :stopped { none } else { deadline.due }, state }
}

fn status_of(track: Track, on: Date) -> Status {
  states = track.appeals.filter_map(appeal => appeal.deadline?.state(on))
  if states.has(:refused_by_silence) { return :appeal_refused_by_silence }
  if states.has(:overdue) { return :appeal_overdue }
  if not track.appeals.is_empty() { return :on_appeal }

  match track.stage {
    :open(deadline) => match deadline.state(on) {
      :running | :stopped if track.demands.any(demand => demand.kind == :fee) => :fee_due
      :running | :stopped if not track.demands.is_empty() => :clarification_due
      :running | :stopped if track.grant?.in_part == true => :partly_granted
      :running | :stopped if track.grant is not none => :granted
      :running | :stopped => :awaiting_answer
      :overdue => :overdue
      :refused_by_silence => :refused_by_silence
    }
    :decided(:released) => :released
    :decided(:partly_released) => :partly_released
    :decided(:refused) => :refused
    :decided(:not_held) => :not_held
    :decided(:closed) => :closed
    :withdrawn => :withdrawn
  }
}
