// Works out where each requested item stands on a given day.
part standing_rules, standing_types, proofs/standing

import json { Json }
import time { Date }
import ./appeal { Grievance, Right, Subject, right_of }
import ./calendar { PastCalendar }
import ./deadline { ClockState, Deadline }
import ./history { Event, Item, Mistake, Request }
import ./order
import ./remark { Remark }
import ./rulebook { Rulebook }
import ./track {
  Arrival, Demand, Grant, Ruling, Track, is_dated_by, is_stalling, lists_batches,
  replay_dates_grievances,
}

pub const default_warning_days = 14

// Returns where every item stands at the end of the day `on`, in the order of the requests and
// their items. Fails with a Mistake.
pub fn assess(
  book: Rulebook,
  requests: [Request],
  on: Date,
  warning_days: Size = default_warning_days,
) -> Standing {
  // Every item of every request is there, in its own place.
  claim if succeeds { result.requests.size == requests.size }
  claim if succeeds {
    every index, request in requests { lists_items(result.requests[index], request) }
  }

  // Each is worked out by itself, so that the rules in standing_rules.stet apply to it.
  claim if succeeds {
    every index, request in requests {
      every place, item in request.items {
        result.requests[index].items[place] == assess_item(book, request, item, on)
      }
    }
  }

  // Nobody is told that they have longer to appeal than the jurisdiction gives, or less time.
  claim if succeeds {
    every request in result.requests {
      every item in request.items { has_legal_limits(item, book, on) }
    }
  }

  // An item that's waiting for granted records has a clock, and isn't shown as released.
  claim if succeeds {
    every request in result.requests {
      every item in request.items { follows_grant(item) }
    }
  }

  claim if succeeds {
    warns_of_urgent(result.lapsing, result.requests, on, warning_days)
  }

  claim if succeeds { chases_late(result.to_chase, result.requests, on) }
  claim if succeeds { lists_owed(result.owed, result.requests, on, warning_days) }

  history.check(requests, book)
  standings = requests.map(request => assess_request(book, request, on) catch PastCalendar(_) {
    fail Mistake { request: request.id, kind: :past_calendar }
  })

  Standing {
    on,
    warning_days,
    lapsing: lapsing(standings, on, warning_days),
    to_chase: to_chase(standings, on),
    owed: owed(standings, on, warning_days),
    requests: standings,
  }
}

fn lapsing(requests: [RequestStanding], on: Date, warning_days: Size) -> List<Warning> {
  claim warns_of_urgent(result, requests, on, warning_days)

  var warnings = List<Warning>()
  for request in requests {
    for item in request.items {
      for right in item.rights {
        days_left = time.days_between(on, right.last_day else continue)
        if days_left <= warning_days {
          warnings.push(Warning { request: request.id, item: item.id, days_left, right })
        }
      }
    }
  }

  warnings.sorted_by(warning => warning.days_left)
}

fn to_chase(requests: [RequestStanding], on: Date) -> List<Chase> {
  claim chases_late(result, requests, on)

  var chases = List<Chase>()
  for request in requests {
    for item in request.items {
      if item.needs_chasing(on) { chases.push(Chase { request: request.id, item: item.id }) }
    }
  }

  chases
}

// While the clock is stopped, it's the agency that's waiting.
internal fn ItemStanding.needs_chasing(self, on: Date) -> Bool {
  grant = @grant else return false
  due = @answer?.due else return false
  due < on or (grant.promised is some(promised) and promised < on)
}

fn owed(requests: [RequestStanding], on: Date, warning_days: Size) -> List<Owed> {
  claim lists_owed(result, requests, on, warning_days)

  var urgent = List<Owed>()
  for request in requests {
    for item in request.items {
      for demand in item.demands {
        days_left = time.days_between(on, demand.reply_by else continue)
        if days_left <= warning_days {
          urgent.push(Owed { request: request.id, item: item.id, days_left, demand })
        }
      }
    }
  }

  urgent.sorted_by(each => each.days_left)
}

fn assess_request(book: Rulebook, request: Request, on: Date) -> RequestStanding {
  claim if succeeds { lists_items(result, request) }
  claim if succeeds {
    every index, item in request.items {
      result.items[index] == assess_item(book, request, item, on)
    }
  }

  items = request.items.map(item => assess_item(book, request, item, on))
  RequestStanding { id: request.id, title: request.title, sent: request.sent, items }
}

fn assess_item(book: Rulebook, request: Request, item: Item, on: Date) -> ItemStanding {
  claim if succeeds {
    is_standing_of(result, book, request.sent, item, track_on(book, request, item, on), on)
  }

  own_events = request.events.filter(event => event.items.has(item.id))
  follow(book, request.agency, request.sent, item, own_events, on)
}

// Replays one item's events by date. Those of one day keep the order in which they were listed.
fn follow(
  book: Rulebook,
  agency: Str,
  sent: Date,
  item: Item,
  events: [Event],
  on: Date,
) -> ItemStanding {
  claim if succeeds {
    is_standing_of(result, book, sent, item, track_after(book, agency, sent, events, on), on)
  }

  var track = Track.new(book, agency, sent), remarks = List<EventRemark>()
  spec start = track
  sorted = order.sort(events)
  for at, event in sorted {
    invariant start.replayed(book, sorted[..at], on) is some(so_far) and identical(so_far, track)

    outcome: Remark? = if event.date > on { :not_yet } else { track.record(book, event) }
    if outcome is some(remark) {
      remarks.push(EventRemark { date: event.date, event: event.act.value.kind(), remark })
    }
  }

  ItemStanding { ..describe(book, track, sent, item, on), remarks }
}

// Returns the standing that a track gives, without any remarks.
fn describe(book: Rulebook, track: Track, sent: Date, item: Item, on: Date) -> ItemStanding {
  claim if succeeds { shows_track(result, book, item, track, on) }

  (rights, lapsed_rights) = rights_on(book, track, on)
  ItemStanding {
    id: item.id,
    description: item.description,
    status: if on < sent { :not_yet_sent } else { status_of(track, on) },
    agency: track.agency,
    answer: if track.stage is :open(deadline) { wait_for(deadline, on) } else { none },
    grant: track.grant,
    demands: track.demands,
    arrivals: track.arrivals,
    appeals: track.appeals.map(appeal => PendingAppeal {
      body: appeal.body,
      agency: appeal.challenge.agency,
      about: appeal.challenge.about,
      filed: appeal.filed,
      answer: appeal.deadline.map(deadline => wait_for(deadline, on)),
    }),
    rulings: track.rulings,
    rights,
    lapsed_rights,
    remarks: [],
  }
}

// Returns the rights that are open, and those that have lapsed.
fn rights_on(book: Rulebook, track: Track, on: Date) -> (List<Right>, List<Right>) {
  // A right is shown as open through its last day, and never after it.
  claim if succeeds {
    every grievance in track.grievances(on) {
      if grievance.right(book) is some(right) {
        if right.last_day is some(last) and last < on {
          result.1.has(right)
        } else {
          result.0.has(right)
        }
      }
    }
  }

  claim if succeeds {
    every right in result.0 {
      if right.last_day is some(last) { on <= last }
    }
  }

  claim if succeeds {
    every right in result.0 { right.has_legal_limit(book) }
  }

  claim if succeeds {
    every right in result.1 {
      right.has_legal_limit(book) and right.last_day is some(last) and last < on
    }
  }

  claim if succeeds {
    every right in result.0 + result.1 {
      any grievance: Grievance {
        track.has_grievance(grievance, on) and right_of(grievance, book) == right
      }
    }
  }

  rights = track.grievances(on).filter_map(grievance => grievance.right(book))
  prove every right in rights {
    any grievance in track.grievances(on) { right_of(grievance, book) == right }
  }

  (rights.filter(right => not right.has_lapsed(on)), rights.filter(right => right.has_lapsed(on)))
}

fn wait_for(deadline: Deadline, on: Date) -> Wait {
  state = deadline.state(on)
  Wait { due: if state == :stopped { none } else { deadline.due }, state }
}

fn status_of(track: Track, on: Date) -> Status {
  states = track.appeals.filter_map(appeal => appeal.deadline?.state(on))
  if states.has(:refused_by_silence) { return :appeal_refused_by_silence }
  if states.has(:overdue) { return :appeal_overdue }
  if not track.appeals.is_empty() { return :on_appeal }

  match track.stage {
    :open(deadline) => match deadline.state(on) {
      :running | :stopped if track.demands.any(demand => demand.kind == :fee) => :fee_due
      :running | :stopped if not track.demands.is_empty() => :clarification_due
      :running | :stopped if track.grant?.in_part == true => :partly_granted
      :running | :stopped if track.grant is not none => :granted
      :running | :stopped => :awaiting_answer
      :overdue => :overdue
      :refused_by_silence => :refused_by_silence
    }
    :decided(:released) => :released
    :decided(:partly_released) => :partly_released
    :decided(:refused) => :refused
    :decided(:not_held) => :not_held
    :decided(:closed) => :closed
    :withdrawn => :withdrawn
  }
}
