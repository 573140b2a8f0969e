// What `assess` returns. These types are public, and the JSON has their fields.
part of standing

pub data Standing {
  on: Date,
  warning_days: Size,
  lapsing: List<Warning>,  // the rights that lapse within that many days, soonest first
  to_chase: List<Chase> = [],  // the grants whose records are late, in the items' order
  owed: List<Owed> = [],  // the demands that are late or due within that many days, earliest first
  requests: List<RequestStanding>,
}

pub data Warning { request: Text, item: Text, days_left: Int, right: Right }
pub data Chase { request: Text, item: Text }
pub data Owed { request: Text, item: Text, days_left: Int, demand: Demand }  // negative if late
pub data RequestStanding { id: Text, title: Text, sent: Date, items: List<ItemStanding> }

pub data ItemStanding {
  id: Text,
  description: Text,
  status: Status,
  agency: Text,           // the agency that has the item now
  answer: Wait?,          // the clock on that agency, until it has decided
  grant: Grant?,          // if there is one, that clock is on the records
  demands: List<Demand>,  // what that agency is waiting for
  arrivals: List<Arrival>,
  appeals: List<PendingAppeal>,
  rulings: List<Ruling>,
  rights: List<Right>,  // what can be appealed now
  lapsed_rights: List<Right>,
  remarks: List<EventRemark>,
}

// A stopped clock has no due date.
pub data Wait { due: Date?, state: ClockState }
pub data PendingAppeal { body: Text, agency: Text, about: Subject, filed: Date, answer: Wait? }
pub data EventRemark { date: Date, event: Text, remark: Remark }

pub table Status            | label: Str {
  not_yet_sent              | "not yet sent"
  awaiting_answer           | "awaiting an answer"
  granted                   | "granted"
  partly_granted            | "partly granted"
  clarification_due         | "awaiting your clarification"
  fee_due                   | "awaiting your fee"
  overdue                   | "overdue"
  refused_by_silence        | "refused by silence"
  released                  | "released"
  partly_released           | "partly released"
  refused                   | "refused"
  not_held                  | "not held"
  closed                    | "closed by the agency"
  on_appeal                 | "on appeal"
  appeal_overdue            | "on appeal, and the ruling is overdue"
  appeal_refused_by_silence | "appeal refused by silence"
  withdrawn                 | "withdrawn"
}

pub Standing is Json
