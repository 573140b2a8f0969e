// What a question or a fee does to the clock, and when it's listed as owed. Appeals over fees are
// in fees.tests.
import ../helpers { date }
import ../stories {
  city, clarified, decided, described, due, event, fee, paid, question, remarks, state,
}

test "a fee stops the clock on its own item until it's paid" {
  items = city.items_on("03-20", [fee("03-05")])
  expect items.map(item => item.status) == [:fee_due, :refused_by_silence]
  expect items.map(due) == ["stopped", "03-12"]
  expect items[0].demands.map(demand => demand.reply_by) == [date("2026-03-19")]

  settled = city.item_on("03-20", [fee("03-05"), event("03-15", each("fee_paid", "fee_waived"))])
  expect due(settled) == "03-22"
    and settled.status == :awaiting_answer
    and settled.demands.is_empty()
}

test "a pause in working days gives back only working days" {
  expect due(state.item_on("03-10", [question("03-06"), clarified("03-10")])) == "03-11"
}

test "a pause doesn't count a roll off the weekend as time owed" {
  place = state.changed("5 working days", "5 days")
  expect due(place.item_on("03-06", [])) == "03-09"
  expect due(place.item_on("03-06", [question("03-03"), clarified("03-06")])) == "03-10"
  expect due(place.item_on("03-12", [question("03-09"), clarified("03-12")])) == "03-12"
}

test "a clarification restarts the clock where the rules say so" {
  expect city.item_on("03-20", [question("03-05")]).status == :clarification_due
  expect due(city.item_on("03-20", [question("03-05"), clarified("03-15")])) == "03-25"
}

test "where a fee doesn't stop the clock, the item goes overdue while it's owed" {
  expect state.item_on("03-09", [fee("03-05")]).status == :fee_due
  item = state.item_on("03-10", [fee("03-05")])
  expect item.status == :overdue and item.demands.size == 1
}

test "with a question and a fee, the clock waits for both" {
  both: List<Text> = [fee("03-04"), question("03-05")]
  expect due(city.item_on("04-30", both + [event("03-10", each("fee_paid", "clarified"))]))
    == "stopped"
  expect due(city.item_on("03-20", both + [clarified("03-10"), paid("03-15")])) == "03-25"
}

test "a revised fee replaces the first, and the pause runs from the first" {
  expect city.item_on("03-09", [fee("03-04"), fee("03-08")]).demands.size == 1
  expect due(city.item_on("03-10", [fee("03-04"), fee("03-08"), paid("03-10")])) == "03-18"
}

test "a question after the deadline leaves the right of appeal, even once it's answered" {
  item = city.item_on(each("03-13", "03-15"), [question("03-13"), clarified("03-13")])
  expect item.status == :refused_by_silence and remarks(item) == [:late_demand]
  expect described(item.rights) == ["Clerk: silence of Police, by 2026-04-11"]
}

test "a reply that nobody asked for doesn't move the clock" {
  item = city.item_on("03-13", [event("03-10", each("clarified", "fee_paid", "fee_waived"))])
  expect due(item) == "03-12" and remarks(item) == [:not_demanded]
}

test "a decision ends earlier demands, and only a fee can follow it" {
  item = city.item_on("03-20", [
    question("03-03"),
    decided("03-05", "released"),
    question("03-06"),
    fee("03-07"),
  ])
  expect item.status == :released and remarks(item) == [:no_clock]
  expect item.demands.map(demand => demand.kind) == [:fee]
}

// There are 2 weeks to pay a fee, and here 20 days to reply to a question.
fn owed_on(day: Str, events: [Text]) -> List<Text> {
  place = city.changed(`"restarts"`, `"restarts", "reply_within": "20 days"`)
  place.standing_on(day, events).owed.map(owed => "{owed.item} {owed.demand.kind} {owed.days_left}")
}

test "a reply is listed as owed from 14 days before its day, for as long as it's owed" {
  expect owed_on("03-08", [question("03-03")]).is_empty()
  expect owed_on("03-09", [question("03-03")]) == ["a clarification 14"]
  expect owed_on("05-02", [question("03-03")]) == ["a clarification -40"]
  expect owed_on("03-09", [question("03-03"), event("03-09", each("clarified", "granted"))])
    .is_empty()
}

test "what's owed is listed earliest first, and then in the items' order" {
  story = [
    event("03-03", "clarification_asked", "", `"b"`),
    event("03-04", "fee_demanded", `"amount": "$5"`, `"b"`),
    fee("03-09"),
  ]
  expect owed_on("03-20", story) == ["b fee -2", "a fee 3", "b clarification 3"]
}

test "a fee on a decided item is listed as owed, and a demand with no day isn't" {
  expect owed_on("03-06", [decided("03-04", "released"), fee("03-05")]) == ["a fee 13"]
  expect city.standing_on("12-31", [question("03-03")]).owed.is_empty()
}
