// Passing an item on, the letters of an agency that no longer has it, and rulings against that
// agency.
import ../helpers { date }
import ../stories {
  alder, appealed, appealed_over, city, city_appeal, decided, described, due, event, fee, naming,
  ordered, remarks, ruled, transferred,
}

test "a transfer moves only its own item, and starts the other jurisdiction's clock" {
  items = city.items_on("03-13", [transferred("03-09", "Roads")])
  expect items.map(item => item.agency) == ["Roads", "Police"]
  expect items.map(due) == ["03-16", "03-12"]
}

test "within a jurisdiction, a transfer restarts the clock only if the rules say so" {
  item = city.item_on("03-13", [transferred("03-09", "Parks")])
  expect described(item.rights) == ["Clerk: silence of Parks, by 2026-04-11"]

  place = city.where_transfers_restart()
  expect due(place.item_on("03-13", [transferred("03-09", "Parks")])) == "03-19"

  to_itself = place.item_on("03-13", [transferred("03-09", "Police")])
  expect due(to_itself) == "03-12" and remarks(to_itself) == [:already_there]
}

test "a late transfer leaves the right to appeal the first agency's silence" {
  item = city.item_on("03-16", [transferred("03-13", each("Parks", "Roads"))])
  expect described(item.rights) == ["Clerk: silence of Police, by 2026-04-11"]
}

test "a transfer ends the first agency's demands" {
  item = city.item_on("03-10", [fee("03-04"), transferred("03-06", "Parks")])
  expect due(item) == "03-14" and item.demands.is_empty()
}

test "a referral after a decision starts a new clock, and the decision can still be appealed" {
  story: List<Text> = [decided("03-05", "partly_released"), transferred("03-06", "Parks")]
  expect due(city.item_on("03-10", story)) == "03-16"
  expect described(city.item_on("03-10", story + [decided("03-09", "released")]).rights)
    == ["Clerk: decision of Police, by 2026-04-04"]
}

test "an agency can't answer for an item that it has passed on" {
  letter = event("03-06", "decided", `"outcome": "released", "agency": "Police"`, `"a", "b"`)
  items = city.items_on("03-10", [transferred("03-05", "Roads"), letter])
  expect items.map(item => item.status) == [:awaiting_answer, :released]
  expect remarks(items[0]) == [:only_for_appeals] and items[0].arrivals.size == 1
}

test "its other letters are ignored, as is a waiver that leaves nothing to end" {
  kind = each("extended", "clarification_asked", "fee_paid", "fee_waived", "withdrawn")
  item = city.item_on("03-10", [
    transferred("03-05", "Parks"),
    event("03-06", kind, `"agency": "Police"`),
  ])
  expect item.status == :awaiting_answer and due(item) == "03-12"
  expect remarks(item) == [:other_agency]
}

test "a fee or a refusal can be appealed even if its agency has passed the item on" {
  item = city.item_on("03-09", [
    transferred("03-05", "Roads"),
    naming("Police", decided("03-05", "partly_released")),
    naming("Police", fee("03-06")),
  ])
  expect described(item.rights)
    == ["Clerk: decision of Police, by 2026-04-04", "Clerk: fee of Police, by 2026-04-05"]
  expect item.status == :awaiting_answer and due(item) == "03-12" and item.demands.is_empty()
}

test "the first agency's silence can be appealed until the second releases everything" {
  late = transferred("03-13", "Roads")
  expect described(city.item_on("03-17", [late, decided("03-17", "not_held")]).rights)
    == ["Clerk: silence of Police, by 2026-04-11", "Court: decision of Roads, by 2026-04-06"]
  expect city.item_on("03-17", [late, decided("03-17", "released")]).rights.is_empty()
}

test "a decision on the first agency's own part leaves the right over the silence that it handed on" {
  late = transferred("03-18", "Alder Parks")
  silence: Text = "City Clerk: silence of Alder Police, by 2026-04-15"
  item = alder.item_on("03-21", [late, naming("Alder Police", decided("03-20", "released"))])
  expect item.status == :refused_by_silence and remarks(item) == [:only_for_appeals]
  expect described(item.rights) == [silence] and item.rights[0].date == date("2026-03-16")

  refused = alder.item_on("03-21", [late, naming("Alder Police", decided("03-20", "refused"))])
  expect refused.status == :refused_by_silence and remarks(refused) == [:only_for_appeals]
  expect described(refused.rights)
    == [silence, "City Clerk: decision of Alder Police, by 2026-04-20"]
}

test "it leaves the appeal over that silence too, so an order binds the agency that took over" {
  story: List<Text> = [
    transferred("03-18", "Alder Parks"),
    appealed("03-19", "City Clerk"),
    naming("Alder Police", decided("03-20", "released")),
  ]
  pending = alder.item_on("03-21", story)
  expect pending.status == :on_appeal and pending.appeals[0].answer?.due == date("2026-04-02")
  expect remarks(pending) == [:only_for_appeals]

  item = alder.item_on("03-26", story + [ordered("03-25", "City Clerk", "04-10")])
  expect item.agency == "Alder Parks" and item.status == :awaiting_answer
  expect due(item) == "04-10" and remarks(item) == [:only_for_appeals]
}

test "it ends that right if the item has a new deadline" {
  release = naming("Alder Police", decided("03-20", "released"))
  item = alder.item_on("03-21", [transferred("03-18", "State Roads"), release])
  expect item.rights.is_empty() and item.status == :awaiting_answer and due(item) == "04-17"
  expect remarks(item) == [:only_for_appeals]

  story = [transferred("03-18", "Alder Parks"), release]
  expect alder.where_transfers_restart().item_on("03-21", story).rights.is_empty()
}

test "a won appeal brings an item back from another agency only once that one has decided" {
  win = ruled("03-15", "Clerk", "allowed")
  busy = city.item_on("03-16", city_appeal + [transferred("03-11", "Roads"), win])
  expect busy.agency == "Roads" and due(busy) == "03-18" and remarks(busy) == [:moved_on]

  done = city.item_on(
    "03-16",
    city_appeal + [transferred("03-11", "Roads"), decided("03-12", "not_held"), win],
  )
  expect done.agency == "Police" and due(done) == "03-25"
}

// The police pass the item on too late, and their silence is appealed.
const late_transfer: List<Text> = [
  transferred("03-20", "Alder Parks"),
  appealed("03-23", "City Clerk"),
]

test "an order binds the agency that took over a missed deadline" {
  item = alder.item_on("04-13", late_transfer + [ordered("03-30", "City Clerk", "04-10")])
  expect item.agency == "Alder Parks" and item.status == :refused_by_silence
  expect due(item) == "04-10" and item.remarks.is_empty()
  expect described(item.rights) == ["City Clerk: silence of Alder Parks, by 2026-05-11"]
}

test "a win with no order gives that agency its usual time, and a dismissal gives it none" {
  item = alder.item_on("04-13", late_transfer + [ruled("03-30", "City Clerk", "allowed")])
  expect item.agency == "Alder Parks" and item.status == :awaiting_answer
  expect due(item) == "04-14" and item.remarks.is_empty()

  lost = alder.item_on("04-13", late_transfer + [ruled("03-30", "City Clerk", "dismissed")])
  expect due(lost) == "03-16" and lost.remarks.is_empty()
}

test "that agency's fee is still owed, but doesn't stop its new clock" {
  item =
    alder.item_on("04-01", late_transfer + [fee("03-25"), ordered("03-30", "City Clerk", "04-10")])
  expect item.status == :fee_due and due(item) == "04-10"
}

test "a win over a decision binds that agency too, but a ruling on a fee doesn't" {
  story: List<Text> = [transferred("03-20", "Alder Parks"), ordered("03-30", "City Clerk", "04-10")]
  refusal = naming("Alder Police", decided("03-21", "refused"))
  over_refusal = appealed_over("03-23", "City Clerk", "decision")
  item = alder.item_on("04-01", story + [refusal, over_refusal])
  expect item.agency == "Alder Parks" and due(item) == "04-10"

  appeal = appealed_over("03-23", "City Clerk", "fee")
  over_fee = alder.item_on("04-01", story + [fee("03-18"), appeal])
  expect due(over_fee) == "03-16" and remarks(over_fee) == [:late_demand, :moved_on]
}

test "an agency that has had a deadline of its own keeps it" {
  order = ordered("03-30", "City Clerk", "04-10")
  item = alder.where_transfers_restart().item_on("04-01", late_transfer + [order])
  expect item.agency == "Alder Parks" and due(item) == "04-06" and remarks(item) == [:moved_on]

  // Parks takes over in time here, and misses the deadline itself.
  missed = alder.item_on("04-01", [
    transferred("03-05", "Alder Parks"),
    naming("Alder Police", decided("03-06", "refused")),
    appealed_over("03-23", "City Clerk", "decision"),
    order,
  ])
  expect due(missed) == "03-16" and remarks(missed) == [:only_for_appeals, :moved_on]
}

test "once the agency that took over has decided, a win brings the item back" {
  item = alder.item_on(
    "04-01",
    late_transfer + [decided("03-25", "not_held"), ordered("03-30", "City Clerk", "04-10")],
  )
  expect item.agency == "Alder Police" and due(item) == "04-10" and item.remarks.is_empty()
}
