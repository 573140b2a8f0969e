// Lets a test tell the story of one request in a few lines. Police and Parks are in the City, Roads
// is in the State, and nothing falls on a holiday unless a test says so.
import ./appeal { Right }
import ./helpers { date }
import ./history
import ./remark { Remark }
import ./rulebook
import ./standing { ItemStanding, Standing }

pub const rules = `
  {"jurisdictions": [
    {
      "name": "City",
      "agencies": ["Police", "Parks"],
      "answer": {"within": "10 days", "extend_by": "5 days"},
      "produce": {"within": "12 days", "extend_by": "3 days"},
      "clarification": {"clock": "restarts"},
      "fee": {"clock": "pauses", "reply_within": "2 weeks"},
      "appeals": [
        {"body": "Clerk", "file_within": "30 days", "answer": {"within": "10 days", "extend_by": "10 days"}},
        {"body": "Ombudsman", "file_within": "2 months", "file_after_silence": "no limit",
         "answer": {"within": "1 month", "silence_is_refusal": false}}
      ]
    },
    {
      "name": "State",
      "agencies": ["Roads"],
      "calendar": {"rolls_forward": true},
      "answer": {"within": "5 working days", "silence_is_refusal": false},
      "clarification": {"clock": "pauses"},
      "appeals": [{"body": "Court", "file_within": "20 days"}]
    }
  ]}
  `

// Returns an event in 2026, as in `event("03-04", "decided", `"outcome": "refused"`)`.
pub fn event(day: Str, kind: Str, fields: Str = "", items: Str = `"a"`) -> Text {
  rest = if fields.is_empty() { "" } else { ", {fields}" }
  "\{\"date\": \"2026-{day}\", \"items\": [{items}], \"event\": \"{kind}\"{rest}}"
}

pub fn decided(day: Str, outcome: Str) -> Text {
  event(day, "decided", "\"outcome\": \"{outcome}\"")
}

pub fn extended(day: Str, until: Str) -> Text {
  event(day, "extended", "\"until\": \"2026-{until}\"")
}

pub fn fee(day: Str) -> Text { event(day, "fee_demanded", `"amount": "$45"`) }
pub fn question(day: Str) -> Text { event(day, "clarification_asked") }

pub fn transferred(day: Str, to: Str) -> Text { event(day, "transferred", "\"to\": \"{to}\"") }

pub fn appealed(day: Str, body: Str) -> Text { event(day, "appealed", "\"body\": \"{body}\"") }

pub fn ruled(day: Str, body: Str, outcome: Str) -> Text {
  event(day, "ruled", "\"body\": \"{body}\", \"outcome\": \"{outcome}\"")
}

// Returns the standing of a request for the items a and b, which was sent on Monday, 2026-03-02.
pub fn standing_on(
  day: Str,
  events: [Text],
  agency: Str = "Police",
  rules_json: Str = rules,
) -> Standing {
  source = `
    {"requests": [{"id": "R", "agency": "AGENCY", "sent": "2026-03-02",
      "items": [{"id": "a"}, {"id": "b"}], "events": [EVENTS]}]}
    `
  requests = history.read(source.replace("AGENCY", agency).replace("EVENTS", events.join(", ")))
  standing.assess(rulebook.read(rules_json), requests, date("2026-{day}"))
}

pub fn items_on(
  day: Str,
  events: [Text],
  agency: Str = "Police",
  rules_json: Str = rules,
) -> List<ItemStanding> {
  standing_on(day, events, agency, rules_json).requests[0].items
}

// Returns the standing of the item a.
pub fn item_on(
  day: Str,
  events: [Text],
  agency: Str = "Police",
  rules_json: Str = rules,
) -> ItemStanding {
  items_on(day, events, agency, rules_json)[0]
}

// Describes each right, as in "Clerk: silence of Police, by 2026-04-11".
pub fn described(rights: [Right]) -> List<Text> {
  rights.map(right => {
    limit = if right.last_day is some(day) { "by {day}" } else { "at any time" }
    "{right.body}: {right.about} of {right.agency}, {limit}"
  })
}

// Returns the month and day on which the agency's answer is due.
pub fn due(item: ItemStanding) -> Text {
  wait = item.answer else return "no clock"
  day = wait.due else return "stopped"
  "{day}".trim_prefix("2026-")
}

pub fn remarks(item: ItemStanding) -> List<Remark> { item.remarks.map(each => each.remark) }
