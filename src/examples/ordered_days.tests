// The day by which a ruling orders an answer, and what later letters can do to it. An order against
// an agency that has passed the item on is in transfers.tests.
import ../helpers { date }
import ../history
import ../standing { ItemStanding }
import ../stories {
  agreed, alder, alder_appeal, alder_order, appealed, city, city_appeal, clarified, described, due,
  event, fee, granted, granted_until, ordered, question, remarks, ruled, transferred,
}

test "a ruling on a fee, or a dismissal, can order an answer by a day" {
  outcome = each(history.RulingOutcome.all)
  order = ordered("03-10", "Clerk", "03-12", outcome.name)
  item = city.item_on("03-13", [fee("03-03"), appealed("03-04", "Clerk"), order])
  expect due(item) == "03-12" and item.remarks.is_empty()
  expect described(item.rights).has("Clerk: silence of Police, by 2026-04-11")
  expect item.demands.is_empty() == (outcome == :allowed)
}

test "an order with a ruling on one agency's fee doesn't move another's clock, and says so" {
  order = ordered("03-10", "Clerk", "03-11")
  item = city.item_on("03-10", [
    fee("03-03"),
    appealed("03-04", "Clerk"),
    transferred("03-05", "Roads"),
    order,
  ])
  expect due(item) == "03-12" and remarks(item) == [:moved_on]
}

test "the agency can't extend a date that was ordered" {
  order = ordered("03-15", "Clerk", "03-18")
  item = city.item_on("03-17", city_appeal + [order, event("03-16", "extended")])
  expect due(item) == "03-18" and remarks(item) == [:no_more_time]
}

test "an agreed extension doesn't move an ordered day" {
  item = alder.item_on(
    "03-13",
    alder_appeal + [ordered("03-10", "City Clerk", "03-20"), agreed("03-12", "04-30")],
  )
  expect due(item) == "03-20" and remarks(item) == [:no_more_time]
}

// Whether the only remark is on the letter of that day, and says that the day had been ordered.
fn is_held_to_order(item: ItemStanding, day: Str) -> Bool {
  item.remarks is [said]
    and said.date == date("2026-{day}")
    and said.remark.message.contains("an appeal body had ordered the day")
}

test "a question doesn't move an ordered day" {
  item = alder.item_on("04-08", alder_order + [question("03-16"), clarified("03-17")])
  expect item.status == :refused_by_silence and due(item) == "03-18"
  expect described(item.rights) == ["City Clerk: silence of Alder Police, by 2026-04-17"]
  expect is_held_to_order(item, "03-16")
}

test "a question that would restart the clock leaves a date that was ordered" {
  order = ordered("03-15", "Clerk", "03-18")
  expect due(city.item_on("03-17", city_appeal + [order, question("03-16"), clarified("03-17")]))
    == "03-18"
}

test "a question on the ordered day itself is still owed, and one after it is just late" {
  item = alder.item_on("03-18", alder_order + [question("03-18")])
  expect item.status == :clarification_due and due(item) == "03-18"
  expect is_held_to_order(item, "03-18")
  expect remarks(alder.item_on("03-19", alder_order + [question("03-19")])) == [:late_demand]
}

test "a fee doesn't stop an ordered clock, though it's owed and can be appealed" {
  story = alder_order + [fee("03-16")]
  early = alder.item_on("03-17", story)
  expect early.status == :fee_due and early.answer?.state == :running and due(early) == "03-18"

  item = alder.item_on("04-08", story)
  expect item.status == :refused_by_silence and is_held_to_order(item, "03-16")
  expect item.demands.map(demand => demand.reply_by) == [date("2026-04-15")]
  expect described(item.rights) == [
    "City Clerk: fee of Alder Police, by 2026-04-15",
    "City Clerk: silence of Alder Police, by 2026-04-17",
  ]
}

test "another agency of the jurisdiction takes over an ordered day, on the same terms" {
  day = each("03-17", "03-18")
  story = alder_order + [transferred(day, "Alder Parks")]
  item = alder.where_transfers_restart().item_on("04-08", story)
  expect item.agency == "Alder Parks" and due(item) == "03-18" and is_held_to_order(item, day)
  expect described(item.rights) == ["City Clerk: silence of Alder Parks, by 2026-04-17"]

  letter = each(question("03-18"), fee("03-18"), event("03-18", "extended"))
  expect due(alder.where_transfers_restart().item_on("04-08", story + [letter])) == "03-18"
}

test "a letter that wouldn't have touched the clock gets no remark about an order" {
  expect alder.item_on("04-08", alder_order + [transferred("03-17", "Alder Parks")]).remarks
    .is_empty()

  place = alder.changed(`"pauses"`, `"runs_on"`)
  expect place.item_on("04-08", alder_order + [fee("03-16")]).remarks.is_empty()
}

test "an order doesn't follow the item to another jurisdiction, or once it has been missed" {
  abroad = alder.where_transfers_restart()
    .item_on("04-08", alder_order + [transferred("03-17", "State Roads")])
  expect due(abroad) == "04-16" and abroad.remarks.is_empty()

  late = alder.where_transfers_restart()
    .item_on("04-08", alder_order + [transferred("03-19", "Alder Parks")])
  expect due(late) == "04-02" and late.remarks.is_empty()
  expect described(late.rights) == [
    "City Clerk: silence of Alder Police, by 2026-04-17",
    "City Clerk: silence of Alder Parks, by 2026-05-04",
  ]
}

test "a grant doesn't move an ordered day" {
  story = alder_order + [granted_until("03-16", "04-30")]
  item = alder.plain_item_on("03-17", story)
  expect item.status == :granted and due(item) == "03-18"

  late = alder.plain_item_on("04-08", story)
  expect late.status == :refused_by_silence
  expect described(late.rights) == ["City Clerk: silence of Alder Police, by 2026-04-17"]
}

test "a second win with no order gives the usual time, in place of an ordered day" {
  item = alder.plain_item_on(
    "03-26",
    alder_appeal + [
      ordered("03-06", "City Clerk", "03-25", "partly_allowed"),
      appealed("03-09", "Ombudsman"),
      ruled("03-24", "Ombudsman", "allowed"),
    ],
  )
  expect item.status == :awaiting_answer and due(item) == "04-08"
  expect item.rights.is_empty() and item.lapsed_rights.is_empty()
}

test "missing an ordered day is a refusal as `produce` says, if the grant came before the order" {
  place = alder.changed(`"20 days",`, `"20 days", "silence_is_refusal": false,`)
  story: List<Text> = [appealed("03-17", "City Clerk"), ordered("03-20", "City Clerk", "03-25")]
  expect place.plain_item_on("03-26", story + [granted("03-19")]).status == :overdue
  expect place.plain_item_on("03-26", story + [granted("03-21")]).status == :refused_by_silence
}
