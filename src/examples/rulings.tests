// Which appeal a ruling means, and what it does. See also ordered_days.tests, and for what a win
// does to a fee, a grant or an item that has moved on, the file on that subject.
import ../appeal { Subject }
import ../helpers { date }
import ../report
import ../standing { ItemStanding }
import ../stories {
  alder, appealed, city, city_appeal, clarified, decided, described, due, event, fee, naming,
  ordered, question, remarks, ruled, transferred,
}

test "a dismissal can be appealed until the levels run out" {
  dismissal = ruled("03-15", "Clerk", "dismissed")
  item = city.item_on("03-16", city_appeal + [dismissal])
  expect item.status == :refused
  expect described(item.rights) == ["Ombudsman: decision of Police, by 2026-05-15"]

  ended = city.item_on(
    "04-02",
    city_appeal
      + [dismissal, appealed("03-20", "Ombudsman"), ruled("04-01", "Ombudsman", "dismissed")],
  )
  expect ended.status == :refused and ended.rights.is_empty() and ended.rulings.size == 2
}

test "a late ruling replaces the right against the body's silence" {
  item = city.item_on("03-26", city_appeal + [ruled("03-25", "Clerk", "dismissed")])
  expect described(item.rights) == ["Ombudsman: decision of Police, by 2026-05-25"]
}

test "a won appeal puts the agency back on the clock" {
  story = city_appeal + [ruled("03-15", "Clerk", "allowed")]
  expect city.item_on("03-25", story).status == :awaiting_answer
  expect described(city.item_on("03-26", story).rights)
    == ["Clerk: silence of Police, by 2026-04-24"]
}

test "a partly won appeal does both" {
  item = city.item_on("03-16", city_appeal + [ruled("03-15", "Clerk", "partly_allowed")])
  expect due(item) == "03-25"
  expect described(item.rights) == ["Ombudsman: decision of Police, by 2026-05-15"]
}

test "a won appeal leaves the right against a deadline that was missed meanwhile" {
  // The item comes back to Police on March 12, whose answer is then due on March 22.
  item = city.item_on(
    "03-25",
    city_appeal + [
      transferred("03-11", "Roads"),
      transferred("03-12", "Police"),
      ruled("03-25", "Clerk", "allowed"),
    ],
  )
  expect due(item) == "04-04"
  expect described(item.rights) == ["Clerk: silence of Police, by 2026-04-21"]
}

test "a demand from before a won appeal doesn't stop the new clock" {
  item = city.item_on("03-26", [
    decided("03-03", "refused"),
    appealed("03-04", "Clerk"),
    transferred("03-05", "Parks"),
    transferred("03-06", "Police"),
    fee("03-07"),
    question("03-08"),
    ruled("03-15", "Clerk", "allowed"),
    clarified("03-16"),
  ])
  expect due(item) == "03-25" and item.status == :refused_by_silence
  expect item.demands.map(demand => demand.kind) == [:fee]
}

test "a lower body's ruling is ignored once that appeal has been taken higher" {
  story: List<Text> = [appealed("03-18", "City Clerk"), appealed("04-02", "Ombudsman")]
  late = ruled("04-08", "City Clerk", "dismissed")
  item = alder.item_on("04-08", each(story, story + [decided("04-06", "refused")]) + [late])
  expect item.rulings.is_empty() and remarks(item) == [:no_appeal]
}

test "of two alike appeals, a letter means the older" {
  item = alder.item_on("03-10", [
    decided("03-04", "refused"),
    appealed("03-05", "City Clerk"),
    decided("03-06", "partly_released"),
    appealed("03-09", "City Clerk"),
    ruled("03-10", "City Clerk", "dismissed"),
  ])
  expect item.appeals.map(appeal => appeal.filed) == [date("2026-03-09")]
    and item.remarks.is_empty()
}

// The silence of the police is appealed, and they then refuse.
const late_refusal: List<Text> = [appealed("03-18", "City Clerk"), decided("03-20", "refused")]

fn subjects_ruled_on(item: ItemStanding) -> List<Subject> { item.rulings.map(each => each.about) }

test "a ruling still counts after a late refusal, but only once" {
  story = late_refusal + [ruled("03-27", "City Clerk", "dismissed")]
  result = alder.standing_on("05-20", story)
  item = result.requests[0].items[0]
  expect item.status == :refused and item.rulings.size == 1 and item.remarks.is_empty()
  expect described(item.lapsed_rights) == ["City Clerk: decision of Alder Police, by 2026-04-20"]
  expect report.write(result).lines()[3]
    == "  R/a: 7 days left. Appeal to Ombudsman by 2026-05-27 against the ruling of 2026-03-27 on the silence of Alder Police."

  twice = alder.item_on("05-20", story + [ruled("03-30", "City Clerk", "dismissed")])
  expect remarks(twice) == [:no_appeal] and ItemStanding { ..twice, remarks: [] } == item
}

test "such a ruling sets a deadline only if it orders a day" {
  with_order = alder.item_on("04-08", late_refusal + [ordered("03-27", "City Clerk", "04-10")])
  expect with_order.status == :awaiting_answer and due(with_order) == "04-10"

  without = alder.item_on("04-08", late_refusal + [ruled("03-27", "City Clerk", "allowed")])
  expect without.status == :refused and due(without) == "no clock"

  for item in [with_order, without] {
    expect item.rulings.size == 1 and item.remarks.is_empty()
    expect described(item.rights) == ["City Clerk: decision of Alder Police, by 2026-04-20"]
  }
}

test "if such a ruling is taken higher and won, the agency gets its usual time with no order" {
  item = alder.plain_item_on(
    "04-22",
    late_refusal + [
      ruled("03-27", "City Clerk", "dismissed"),
      appealed("03-30", "Ombudsman"),
      ruled("04-20", "Ombudsman", "allowed"),
    ],
  )
  expect item.status == :awaiting_answer and due(item) == "05-04" and item.rights.is_empty()
  expect described(item.lapsed_rights) == ["City Clerk: decision of Alder Police, by 2026-04-20"]
}

test "another decision ends the right to take such a ruling higher" {
  story = late_refusal + [ruled("03-27", "City Clerk", "dismissed"), decided("03-30", "not_held")]
  item = alder.plain_item_on("03-31", story)
  expect item.status == :not_held and item.lapsed_rights.is_empty()
  expect described(item.rights) == [
    "City Clerk: decision of Alder Police, by 2026-04-20",
    "City Clerk: decision of Alder Police, by 2026-04-29",
  ]
}

test "a full release, or withdrawing the item, leaves nothing to rule on" {
  dismissal = ruled("03-27", "City Clerk", "dismissed")
  item = alder.item_on("04-08", late_refusal + [decided("03-24", "released"), dismissal])
  expect item.status == :released and item.rights.is_empty() and item.rulings.is_empty()
  expect remarks(item) == [:no_appeal]

  withdrawn = alder.item_on("04-08", late_refusal + [event("03-24", "withdrawn"), dismissal])
  expect withdrawn.rulings.is_empty() and remarks(withdrawn) == [:after_withdrawal]
}

test "another agency's full release ends that chance only if it has the item" {
  release = naming("Alder Parks", decided("03-24", "released"))
  story = late_refusal + [release, ruled("03-27", "City Clerk", "dismissed")]
  expect alder.item_on("04-08", story).rulings.size == 1
  expect alder.item_on("04-08", story + [transferred("03-23", "Alder Parks")]).rulings.is_empty()
}

test "no ruling is awaited after a late refusal, and other letters about the appeal are ignored" {
  letter = event("03-24", each("appeal_extended", "appeal_withdrawn"), `"body": "City Clerk"`)
  item = alder.item_on("04-08", late_refusal + [letter])
  expect item.status == :refused and item.appeals.is_empty() and remarks(item) == [:no_appeal]
  expect described(item.rights) == ["City Clerk: decision of Alder Police, by 2026-04-20"]

  ruling = ruled("04-07", "City Clerk", "dismissed")
  expect alder.item_on("04-08", late_refusal + [letter, ruling]).rulings.size == 1
}

test "a ruling means a pending appeal if one fits, and otherwise an ended one" {
  story = late_refusal + [appealed("03-23", "City Clerk")]
  dismissal = ruled("03-27", "City Clerk", "dismissed")
  expect subjects_ruled_on(alder.item_on("03-27", story + [dismissal, dismissal]))
    == [:decision, :silence]

  named =
    event("03-27", "ruled", `"body": "City Clerk", "outcome": "dismissed", "about": "silence"`)
  item = alder.item_on("03-27", story + [named])
  expect subjects_ruled_on(item) == [:silence] and item.status == :on_appeal
}

test "a ruling has to say which of two ended appeals it means" {
  story = late_refusal + [
    transferred("03-23", "Alder Parks"),
    naming("Alder Parks", appealed("04-08", "City Clerk")),
    decided("04-09", "refused"),
  ]
  unclear = alder.item_on("04-10", story + [ruled("04-10", "City Clerk", "dismissed")])
  expect unclear.rulings.is_empty() and remarks(unclear) == [:ambiguous]

  named = naming("Alder Police", ruled("04-10", "City Clerk", "dismissed"))
  expect described(alder.item_on("04-10", story + [named]).rights)
    .has("Ombudsman: silence of Alder Police, by 2026-06-10")
}
