// What was requested, and what has happened since, as the volunteers record it.
import format
import json { Json }
import time { Date }
import ./appeal { Subject }
import ./rulebook { Name, Rulebook }

pub data Request {
  id: Name,
  title: Text = "",
  agency: Name,
  sent: Date,  // The agency's time is counted from this day.
  items: Items,
  events: List<Event> = [],
}

pub type Items = List<Item> where not it.is_empty(), "must list an item"
pub data Item { id: Name, description: Text = "" }

// A letter, or something that the requester did. It has to name the items that it's about. If it
// could mean all of them by default, an answer to one would be taken for an answer to the rest.
pub data Event {
  date: Date,
  items: ItemIds,
  act: format.Flat<Act>,
  agency: Name?,    // the agency concerned, which is by default the one that has the item
  note: Text = "",  // for the volunteers' own use
}

pub type ItemIds = Set<Text> where not it.is_empty(), "must name an item"

pub type Act =
  | extended(Extension)
  | clarification_asked(Question)
  | clarified
  | fee_demanded(Fee)
  | fee_paid
  | fee_waived
  | transferred(Transfer)
  | delivered(Delivery)  // Some records came, ahead of a decision.
  | granted(Granted)     // The records are still to come.
  | promised(Promise)
  | produced(Delivery)  // The last of the granted records came.
  | decided(Decision)
  | appealed(AppealName)
  | appeal_extended(AppealExtension)
  | appeal_withdrawn(AppealName)
  | ruled(Ruled)
  | withdrawn

// With no date, an extension takes all the time that the jurisdiction allows. One that the
// requester has `agreed` to may take more, and has to give its date.
pub data Extension { until: Date?, agreed: Bool = false }

pub data Question { question: Text = "" }
pub data Fee { amount: Name }  // as the letter gives it, such as "$45.00"
pub data Transfer { to: Name }
pub data Delivery { records: Name }
pub data Granted { in_part: Bool = false, until: Date? }  // `until` is the day promised.
pub data Promise { until: Date }
pub data Decision { outcome: Outcome, records: Name? }
pub type Outcome = released | partly_released | refused | not_held | closed

// `about` is only needed if that body could hear more than one appeal on the item.
pub data AppealName { body: Name, about: Subject? }
pub data AppealExtension { body: Name, about: Subject?, until: Date?, agreed: Bool = false }

// `until` is the day by which the body orders the agency to answer, if it names one.
pub data Ruled { body: Name, about: Subject?, outcome: RulingOutcome, until: Date? }
pub type RulingOutcome = allowed | partly_allowed | dismissed

pub Act is Json { tag = :member("event") }
pub Request is Json

// Returns the name that a history file gives this kind of event.
pub fn Act.kind(self) -> Str {
  match self {
    :extended(_) => "extended"
    :clarification_asked(_) => "clarification_asked"
    :clarified => "clarified"
    :fee_demanded(_) => "fee_demanded"
    :fee_paid => "fee_paid"
    :fee_waived => "fee_waived"
    :transferred(_) => "transferred"
    :delivered(_) => "delivered"
    :granted(_) => "granted"
    :promised(_) => "promised"
    :produced(_) => "produced"
    :decided(_) => "decided"
    :appealed(_) => "appealed"
    :appeal_extended(_) => "appeal_extended"
    :appeal_withdrawn(_) => "appeal_withdrawn"
    :ruled(_) => "ruled"
    :withdrawn => "withdrawn"
  }
}

// An appeal stays with the agency that it's against, even after the item has moved on.
pub fn Act.is_on_appeal(self) -> Bool {
  self is :appealed(_) | :appeal_extended(_) | :appeal_withdrawn(_) | :ruled(_)
}

data HistoryFile is Json { requests: List<Request> }

// Reads a history file. An unknown field is refused, since it may be a misspelled one.
pub fn read(source: [u8]) -> List<Request> { json.decode_strict<HistoryFile>(source).requests }

// A mistake in the record of a request.
pub data Mistake { request: Text, kind: MistakeKind }

pub type MistakeKind =
  | repeated_request
  | repeated_item(Text)
  | unknown_item(Text)
  | unknown_agency(Text)
  | before_request(Date)
  | order_before_ruling(Date)
  | promise_before_letter(Date)
  | agreement_without_day(Date)
  | past_calendar

pub Mistake is Shown {
  fn text(self) -> Text {
    problem = match @kind {
      :repeated_request => "another request has the same id"
      :repeated_item(id) => "two items have the id \"{id}\""
      :unknown_item(id) => "an event names the item \"{id}\", which wasn't requested"
      :unknown_agency(name) => "no jurisdiction lists the agency \"{name}\""
      :before_request(date) => "an event is dated {date}, before the request was sent"
      :order_before_ruling(date) => "the ruling of {date} orders an answer by an earlier day"
      :promise_before_letter(date) => "the letter of {date} promises records by an earlier day"
      :agreement_without_day(date) => "the extension of {date} is agreed, but has no \"until\""
      :past_calendar => "a deadline falls after the year 9999"
    }

    "request \"{@request}\": {problem}"
  }
}

// Fails with the first mistake in the requests, if they have one.
pub fn check(requests: [Request], book: Rulebook) {
  var ids = Set<Text>()
  for request in requests {
    if ids.has(request.id) {
      fail Mistake { request: request.id, kind: :repeated_request }
    }

    ids.add(request.id)
    if request.mistake(book) is some(kind) { fail Mistake { request: request.id, kind } }
  }
}

fn Request.mistake(self, book: Rulebook) -> MistakeKind? {
  if not book.has(@agency) { return :unknown_agency(@agency) }

  var ids = Set<Text>()
  for item in @items {
    if ids.has(item.id) { return :repeated_item(item.id) }
    ids.add(item.id)
  }

  for event in @events {
    if event.date < @sent { return :before_request(event.date) }
    if event.agency is some(name) and not book.has(name) { return :unknown_agency(name) }
    if event.act.value is :transferred(Transfer { to }) and not book.has(to) {
      return :unknown_agency(to)
    }

    if event.act.value is :ruled(Ruled { until: some(until), .. }) and until < event.date {
      return :order_before_ruling(event.date)
    }

    if event.act.value is :granted(Granted { until: some(until), .. })
          | :promised(Promise { until })
        and until < event.date {
      return :promise_before_letter(event.date)
    }

    if event.act.value is :extended(Extension { agreed: true, until: none })
        | :appeal_extended(AppealExtension { agreed: true, until: none, .. }) {
      return :agreement_without_day(event.date)
    }

    for id in event.items {
      if not ids.has(id) { return :unknown_item(id) }
    }
  }

  none
}
