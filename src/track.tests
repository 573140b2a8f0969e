import ./helpers { date }
import ./stories {
  appealed, city, clarified, decided, described, due, event, fee, naming, paid, question, remarks,
  state, transferred, waived,
}

test "a fee stops the clock on its own item until it's paid" {
  items = city.items_on("03-20", [fee("03-05")])
  expect items.map(item => item.status) == [:fee_due, :refused_by_silence]
  expect items.map(due) == ["stopped", "03-12"]
  expect items[0].demands.map(demand => demand.reply_by) == [date("2026-03-19")]

  settled = city.item_on("03-20", [fee("03-05"), event("03-15", each("fee_paid", "fee_waived"))])
  expect due(settled) == "03-22"
    and settled.status == :awaiting_answer
    and settled.demands.is_empty()
}

test "a pause in working days gives back only working days" {
  expect due(state.item_on("03-10", [question("03-06"), clarified("03-10")])) == "03-11"
}

test "a pause doesn't count a roll off the weekend as time owed" {
  place = state.changed("5 working days", "5 days")
  expect due(place.item_on("03-06", [])) == "03-09"
  expect due(place.item_on("03-06", [question("03-03"), clarified("03-06")])) == "03-10"
  expect due(place.item_on("03-12", [question("03-09"), clarified("03-12")])) == "03-12"
}

test "a clarification restarts the clock where the rules say so" {
  expect city.item_on("03-20", [question("03-05")]).status == :clarification_due
  expect due(city.item_on("03-20", [question("03-05"), clarified("03-15")])) == "03-25"
}

test "where a fee doesn't stop the clock, the item goes overdue while it's owed" {
  expect state.item_on("03-09", [fee("03-05")]).status == :fee_due
  item = state.item_on("03-10", [fee("03-05")])
  expect item.status == :overdue and item.demands.size == 1
}

test "with a question and a fee, the clock waits for both" {
  both: List<Text> = [fee("03-04"), question("03-05")]
  expect due(city.item_on("04-30", both + [event("03-10", each("fee_paid", "clarified"))]))
    == "stopped"
  expect due(city.item_on("03-20", both + [clarified("03-10"), paid("03-15")])) == "03-25"
}

test "a revised fee replaces the first, and the pause runs from the first" {
  expect city.item_on("03-09", [fee("03-04"), fee("03-08")]).demands.size == 1
  expect due(city.item_on("03-10", [fee("03-04"), fee("03-08"), paid("03-10")])) == "03-18"
}

test "a question after the deadline leaves the right of appeal, even once it's answered" {
  item = city.item_on(each("03-13", "03-15"), [question("03-13"), clarified("03-13")])
  expect item.status == :refused_by_silence and remarks(item) == [:late_demand]
  expect described(item.rights) == ["Clerk: silence of Police, by 2026-04-11"]
}

test "a fee can be appealed after it's paid, but not after it's waived" {
  settled = city.item_on("03-20", [fee("03-05"), paid("03-06"), decided("03-10", "released")])
  expect described(settled.rights) == ["Clerk: fee of Police, by 2026-04-04"]
  expect city.item_on("03-07", [fee("03-05"), waived("03-06")]).rights.is_empty()
}

test "a waiver of a fee that's no longer owed ends the right, and isn't called ignored" {
  settled = each(paid("03-06"), decided("03-06", "released"))
  story: List<Text> = [fee("03-05"), settled, waived("03-08")]
  item = city.item_on("03-08", each(story, story + [appealed("03-07", "Clerk")]))
  expect item.rights.is_empty() and item.appeals.is_empty() and item.remarks.is_empty()
}

test "a reply that nobody asked for doesn't move the clock" {
  item = city.item_on("03-13", [event("03-10", each("clarified", "fee_paid", "fee_waived"))])
  expect due(item) == "03-12" and remarks(item) == [:not_demanded]
}

test "a decision ends earlier demands, and only a fee can follow it" {
  item = city.item_on("03-20", [
    question("03-03"),
    decided("03-05", "released"),
    question("03-06"),
    fee("03-07"),
  ])
  expect item.status == :released and remarks(item) == [:no_clock]
  expect item.demands.map(demand => demand.kind) == [:fee]
}

test "a transfer moves only its own item, and starts the other jurisdiction's clock" {
  items = city.items_on("03-13", [transferred("03-09", "Roads")])
  expect items.map(item => item.agency) == ["Roads", "Police"]
  expect items.map(due) == ["03-16", "03-12"]
}

test "within a jurisdiction, a transfer restarts the clock only if the rules say so" {
  item = city.item_on("03-13", [transferred("03-09", "Parks")])
  expect described(item.rights) == ["Clerk: silence of Parks, by 2026-04-11"]

  place = city.where_transfers_restart()
  expect due(place.item_on("03-13", [transferred("03-09", "Parks")])) == "03-19"

  to_itself = place.item_on("03-13", [transferred("03-09", "Police")])
  expect due(to_itself) == "03-12" and remarks(to_itself) == [:already_there]
}

test "a late transfer leaves the right to appeal the first agency's silence" {
  item = city.item_on("03-16", [transferred("03-13", each("Parks", "Roads"))])
  expect described(item.rights) == ["Clerk: silence of Police, by 2026-04-11"]
}

test "a transfer ends the first agency's demands" {
  item = city.item_on("03-10", [fee("03-04"), transferred("03-06", "Parks")])
  expect due(item) == "03-14" and item.demands.is_empty()
}

test "a referral after a decision starts a new clock, and the decision can still be appealed" {
  story: List<Text> = [decided("03-05", "partly_released"), transferred("03-06", "Parks")]
  expect due(city.item_on("03-10", story)) == "03-16"
  expect described(city.item_on("03-10", story + [decided("03-09", "released")]).rights)
    == ["Clerk: decision of Police, by 2026-04-04"]
}

test "an agency can't answer for an item that it has passed on" {
  letter = event("03-06", "decided", `"outcome": "released", "agency": "Police"`, `"a", "b"`)
  items = city.items_on("03-10", [transferred("03-05", "Roads"), letter])
  expect items.map(item => item.status) == [:awaiting_answer, :released]
  expect remarks(items[0]) == [:only_for_appeals] and items[0].arrivals.size == 1
}

test "its other letters are ignored, as is a waiver that leaves nothing to end" {
  kind = each("extended", "clarification_asked", "fee_paid", "fee_waived", "withdrawn")
  item = city.item_on("03-10", [
    transferred("03-05", "Parks"),
    event("03-06", kind, `"agency": "Police"`),
  ])
  expect item.status == :awaiting_answer and due(item) == "03-12"
  expect remarks(item) == [:other_agency]
}

test "the first agency's silence can be appealed until the second releases everything" {
  late = transferred("03-13", "Roads")
  expect described(city.item_on("03-17", [late, decided("03-17", "not_held")]).rights)
    == ["Clerk: silence of Police, by 2026-04-11", "Court: decision of Roads, by 2026-04-06"]
  expect city.item_on("03-17", [late, decided("03-17", "released")]).rights.is_empty()
}

test "one agency's waiver leaves the right and the appeal over another's fee" {
  second: List<Text> = [transferred("03-05", "Parks"), fee("03-06"), waived("03-07")]
  expect described(city.item_on("03-07", second + [fee("03-03")]).rights)
    == ["Clerk: fee of Police, by 2026-04-02"]
  expect city.item_on("03-07", second + [fee("03-03"), appealed("03-04", "Clerk")]).appeals
      .map(appeal => appeal.agency)
    == ["Police"]
}

test "a fee or a refusal can be appealed even if its agency has passed the item on" {
  item = city.item_on("03-09", [
    transferred("03-05", "Roads"),
    naming("Police", decided("03-05", "partly_released")),
    naming("Police", fee("03-06")),
  ])
  expect described(item.rights)
    == ["Clerk: decision of Police, by 2026-04-04", "Clerk: fee of Police, by 2026-04-05"]
  expect item.status == :awaiting_answer and due(item) == "03-12" and item.demands.is_empty()
}

test "a waiver from an agency that has passed the item on ends the appeal over its fee alone" {
  item = city.item_on("03-20", [
    fee("03-03"),
    appealed("03-04", "Clerk"),
    transferred("03-05", "Parks"),
    fee("03-06"),
    naming("Police", waived("03-07")),
  ])
  expect item.status == :fee_due and due(item) == "stopped"
  expect described(item.rights) == ["Clerk: fee of Parks, by 2026-04-05"]
}
