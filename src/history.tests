import ./helpers { date }
import ./rulebook

const rules = `
  {"jurisdictions": [
    {"name": "City", "agencies": ["Police"], "answer": {"within": "10 days"}, "appeals": []}
  ]}
  `

const sample = `
  {"requests": [
    {"id": "R1", "agency": "Police", "sent": "2026-03-02", "items": [{"id": "a"}, {"id": "b"}],
     "events": [
       {"date": "2026-03-04", "items": ["a"], "event": "decided", "outcome": "refused"},
       {"date": "2026-03-05", "items": ["a", "b"], "event": "withdrawn", "note": "by phone"}
     ]},
    {"id": "R2", "agency": "Police", "sent": "2026-03-02", "items": [{"id": "a"}]}
  ]}
  `

fn mistake_after(before: Str, after: Str) -> MistakeKind? {
  check(read(sample.replace(before, after)), rulebook.read(rules)) catch Mistake(mistake) {
    return mistake.kind
  }

  none
}

test "a history is read with its items and events" {
  requests = read(sample)
  expect requests.map(request => request.items.size) == [2, 1]
  expect requests[0].events.map(event => event.act.value)
    == [:decided(Decision { outcome: :refused, records: none }), :withdrawn]
  check(requests, rulebook.read(rules))
}

test "an event has to name its items, and can't have a field of another kind of event" {
  expect read(sample.replace(`"items": ["a"], `, "")) fails json.Error { .. }
  expect read(sample.replace(`["a"]`, "[]")) fails json.Error { .. }
  expect read(sample.replace(`"note"`, `"outcome"`)) fails json.Error { .. }
  expect read(sample.replace(`"refused"`, `"refused", "record": "x"`)) fails json.Error { .. }
}

test "ids, agencies and dates have to fit together" {
  expect mistake_after("R2", "R1") == :repeated_request
  expect mistake_after(`{"id": "b"}`, `{"id": "a"}`) == :repeated_item("a")
  expect mistake_after(`["a"]`, `["c"]`) == :unknown_item("c")
  expect mistake_after("Police", "Parks") == :unknown_agency("Parks")
  expect mistake_after("2026-03-04", "2026-03-01") == :before_request(date("2026-03-01"))
  expect mistake_after("2026-03-04", "2026-03-02") is none
}

test "an event can only name an agency that the rules list" {
  expect mistake_after(`"note"`, `"agency"`) == :unknown_agency("by phone")
  expect mistake_after(`"withdrawn"`, `"transferred", "to": "Parks"`) == :unknown_agency("Parks")
}

test "a ruling can't order an answer in the past" {
  ruling = `"ruled", "body": "Clerk", "outcome": "allowed", "until": "2026-03-04"`
  expect mistake_after(`"withdrawn"`, ruling) == :order_before_ruling(date("2026-03-05"))
}

test "a letter can't promise records in the past" {
  letter = each(`"granted"`, `"promised"`) + `, "until": "2026-03-04"`
  expect mistake_after(`"withdrawn"`, letter) == :promise_before_letter(date("2026-03-05"))
  expect mistake_after(`"withdrawn"`, letter.replace("03-04", "03-05")) is none
}

test "a promise has to give its day, and `produced` its records" {
  expect read(sample.replace("withdrawn", each("promised", "produced"))) fails json.Error { .. }
}
