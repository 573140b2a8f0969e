import ./helpers { period }

const two_jurisdictions = `
  {"jurisdictions": [
    {"name": "City", "agencies": ["Police", "Parks"], "answer": {"within": "10 days"},
     "appeals": [{"body": "Clerk", "file_within": "30 days", "file_after_silence": "no limit"}]},
    {"name": "State", "agencies": ["Roads"], "answer": {"within": "20 working days"},
     "calendar": {"weekend": ["sunday"], "holidays": ["2026-12-25"], "rolls_forward": true},
     "appeals": []}
  ]}
  `

test "each agency is bound by the jurisdiction that lists it" {
  book = read(two_jurisdictions)
  expect book.of("Parks").answer.within == period("10 days")
  expect book.of("Roads").name == "State"
  expect book.of("Roads").calendar.weekend == [:sunday]
  expect not book.has("Water")
}

test "an agency can't be under two sets of rules" {
  expect read(two_jurisdictions.replace("Roads", "Parks")) fails RepeatedAgency { name: "Parks" }
}

test "a misspelled rule or period is refused" {
  expect read(two_jurisdictions.replace("rolls_forward", "roll")) fails json.Error { .. }
  expect read(two_jurisdictions.replace("10 days", "10 dais")) fails json.Error {
    path: "jurisdictions[0].answer.within",
    ..,
  }
}

test "a level of appeal has to say how long there is to file" {
  level = read(two_jurisdictions).of("Police").appeals[0]
  expect level.file_within == :within(period("30 days"))
  expect level.file_after_silence == :no_limit
  expect read(two_jurisdictions.replace(`"file_within": "30 days", `, "")) fails json.Error { .. }
}

test "two levels can't have the same name" {
  level = `{"body": "Court", "file_within": "no limit"}`
  expect read(two_jurisdictions.replace("[]", "[{level}, {level}]")) fails json.Error {
    path: "jurisdictions[1].appeals",
    ..,
  }
}
