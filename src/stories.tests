// Lets a test tell the story of one request in a few lines, as in
// `city.item_on("03-20", [fee("03-05"), paid("03-15")])`. The request is for the items a and b, and
// is sent on Monday, 2026-03-02. Every day is in that year, and an event is about a by default.
import ./appeal { Right }
import ./helpers { date }
import ./history
import ./remark { Remark }
import ./rulebook
import ./standing { ItemStanding, Standing }

// Police and Parks are in the City, and Roads is in the State. There are no holidays.
pub const rules = `
  {"jurisdictions": [
    {
      "name": "City",
      "agencies": ["Police", "Parks"],
      "answer": {"within": "10 days", "extend_by": "5 days"},
      "produce": {"within": "12 days", "extend_by": "3 days"},
      "clarification": {"clock": "restarts"},
      "fee": {"clock": "pauses", "reply_within": "2 weeks"},
      "appeals": [
        {"body": "Clerk", "file_within": "30 days", "answer": {"within": "10 days", "extend_by": "10 days"}},
        {"body": "Ombudsman", "file_within": "2 months", "file_after_silence": "no limit",
         "answer": {"within": "1 month", "silence_is_refusal": false}}
      ]
    },
    {
      "name": "State",
      "agencies": ["Roads"],
      "calendar": {"rolls_forward": true},
      "answer": {"within": "5 working days", "silence_is_refusal": false},
      "clarification": {"clock": "pauses"},
      "appeals": [{"body": "Court", "file_within": "20 days"}]
    }
  ]}
  `

const sample_rules: [u8] = embed "../sample/rules.json"

// The rules that a story is told under, and the agency that its request is sent to.
pub data Place { rules: Text, agency: Text }

// The answer is due by March 12, and can be put off to March 17.
pub const city = Place { rules, agency: "Police" }

// The answer is due by March 9, and silence isn't a refusal.
pub const state = Place { rules, agency: "Roads" }

// The answer is due by March 16, and can be put off to March 23. Granted records are due in 20
// days.
pub const alder = Place { rules: sample_rules.utf8_lossy(), agency: "Alder Police" }

pub fn Place.sent_to(self, agency: Str) -> Place { Place { ..self, agency } }

// Returns the place with some text of its rules replaced.
pub fn Place.changed(self, from: Str, to: Str) -> Place {
  expect @rules.contains(from)
  Place { ..self, rules: @rules.replace(from, to) }
}

pub fn Place.where_transfers_restart(self) -> Place {
  @changed(`"agencies"`, `"transfer_restarts_clock": true, "agencies"`)
}

pub fn Place.standing_on(self, day: Str, events: [Text]) -> Standing {
  source = `
    {"requests": [{"id": "R", "agency": "AGENCY", "sent": "2026-03-02",
      "items": [{"id": "a"}, {"id": "b"}], "events": [EVENTS]}]}
    `
  requests = history.read(source.replace("AGENCY", @agency).replace("EVENTS", events.join(", ")))
  standing.assess(rulebook.read(@rules), requests, date("2026-{day}"))
}

pub fn Place.items_on(self, day: Str, events: [Text]) -> List<ItemStanding> {
  @standing_on(day, events).requests[0].items
}

// Returns the standing of the item a.
pub fn Place.item_on(self, day: Str, events: [Text]) -> ItemStanding { @items_on(day, events)[0] }

// The same, but it also expects that no event got a remark.
pub fn Place.plain_item_on(self, day: Str, events: [Text]) -> ItemStanding {
  item = @item_on(day, events)
  expect item.remarks.is_empty()
  item
}

// Returns an event in 2026, as in `event("03-04", "decided", `"outcome": "refused"`)`.
pub fn event(day: Str, kind: Str, fields: Str = "", items: Str = `"a"`) -> Text {
  rest = if fields.is_empty() { "" } else { ", {fields}" }
  "\{\"date\": \"2026-{day}\", \"items\": [{items}], \"event\": \"{kind}\"{rest}}"
}

// Adds the agency that an event is from, or that its appeal is against.
pub fn naming(agency: Str, letter: Str) -> Text {
  "{letter.trim_suffix("}")}, \"agency\": \"{agency}\"}"
}

fn field(name: Str, value: Str) -> Text { "\"{name}\": \"{value}\"" }
fn until_field(day: Str) -> Text { field("until", "2026-{day}") }

pub fn extended(day: Str, until: Str) -> Text { event(day, "extended", until_field(until)) }

pub fn agreed(day: Str, until: Str) -> Text {
  event(day, "extended", "\"agreed\": true, {until_field(until)}")
}

pub fn question(day: Str) -> Text { event(day, "clarification_asked") }
pub fn clarified(day: Str) -> Text { event(day, "clarified") }

pub fn fee(day: Str, amount: Str = "$45") -> Text {
  event(day, "fee_demanded", field("amount", amount))
}

pub fn paid(day: Str) -> Text { event(day, "fee_paid") }
pub fn waived(day: Str) -> Text { event(day, "fee_waived") }
pub fn transferred(day: Str, to: Str) -> Text { event(day, "transferred", field("to", to)) }
pub fn granted(day: Str) -> Text { event(day, "granted") }
pub fn granted_until(day: Str, until: Str) -> Text { event(day, "granted", until_field(until)) }
pub fn granted_in_part(day: Str) -> Text { event(day, "granted", `"in_part": true`) }
pub fn promised(day: Str, until: Str) -> Text { event(day, "promised", until_field(until)) }
pub fn produced(day: Str) -> Text { event(day, "produced", field("records", "80 pages")) }
pub fn decided(day: Str, outcome: Str) -> Text { event(day, "decided", field("outcome", outcome)) }
pub fn appealed(day: Str, body: Str) -> Text { event(day, "appealed", field("body", body)) }

pub fn appealed_over(day: Str, body: Str, about: Str) -> Text {
  event(day, "appealed", "{field("body", body)}, {field("about", about)}")
}

pub fn agreed_with(day: Str, body: Str, until: Str) -> Text {
  event(day, "appeal_extended", "{field("body", body)}, \"agreed\": true, {until_field(until)}")
}

pub fn ruled(day: Str, body: Str, outcome: Str) -> Text {
  event(day, "ruled", "{field("body", body)}, {field("outcome", outcome)}")
}

// Returns a ruling that orders an answer by a day.
pub fn ordered(day: Str, body: Str, until: Str, outcome: Str = "allowed") -> Text {
  event(day, "ruled", "{field("body", body)}, {field("outcome", outcome)}, {until_field(until)}")
}

// A refusal that's appealed in the city, where the ruling is then due by March 20.
pub const city_appeal: List<Text> = [decided("03-05", "refused"), appealed("03-10", "Clerk")]

// A refusal that's appealed in Alder, where the ruling is then due by March 19.
pub const alder_appeal: List<Text> = [decided("03-04", "refused"), appealed("03-05", "City Clerk")]

// That appeal is won, with an order to answer by March 18.
pub const alder_order: List<Text> = alder_appeal + [ordered("03-10", "City Clerk", "03-18")]

// Describes each right, as in "Clerk: silence of Police, by 2026-04-11".
pub fn described(rights: [Right]) -> List<Text> {
  rights.map(right => {
    limit = if right.last_day is some(day) { "by {day}" } else { "at any time" }
    "{right.body}: {right.about} of {right.agency}, {limit}"
  })
}

// Returns the month and day on which the agency's answer is due.
pub fn due(item: ItemStanding) -> Text {
  wait = item.answer else return "no clock"
  day = wait.due else return "stopped"
  "{day}".trim_prefix("2026-")
}

pub fn remarks(item: ItemStanding) -> List<Remark> { item.remarks.map(each => each.remark) }
