// The rights and appeals over fees, and what a waiver or a win does to them.
import ../helpers { date }
import ../stories {
  alder, appealed, city, decided, described, due, fee, naming, paid, remarks, ruled, transferred,
  waived,
}

test "a fee can be appealed after it's paid, but not after it's waived" {
  settled = city.item_on("03-20", [fee("03-05"), paid("03-06"), decided("03-10", "released")])
  expect described(settled.rights) == ["Clerk: fee of Police, by 2026-04-04"]
  expect city.item_on("03-07", [fee("03-05"), waived("03-06")]).rights.is_empty()
}

test "a waiver of a fee that's no longer owed ends the right, and isn't called ignored" {
  settled = each(paid("03-06"), decided("03-06", "released"))
  story: List<Text> = [fee("03-05"), settled, waived("03-08")]
  item = city.item_on("03-08", each(story, story + [appealed("03-07", "Clerk")]))
  expect item.rights.is_empty() and item.appeals.is_empty() and item.remarks.is_empty()
}

test "one agency's waiver leaves the right and the appeal over another's fee" {
  second: List<Text> = [transferred("03-05", "Parks"), fee("03-06"), waived("03-07")]
  expect described(city.item_on("03-07", second + [fee("03-03")]).rights)
    == ["Clerk: fee of Police, by 2026-04-02"]
  expect city.item_on("03-07", second + [fee("03-03"), appealed("03-04", "Clerk")]).appeals
      .map(appeal => appeal.agency)
    == ["Police"]
}

test "a waiver from an agency that has passed the item on ends the appeal over its fee alone" {
  item = city.item_on("03-20", [
    fee("03-03"),
    appealed("03-04", "Clerk"),
    transferred("03-05", "Parks"),
    fee("03-06"),
    naming("Police", waived("03-07")),
  ])
  expect item.status == :fee_due and due(item) == "stopped"
  expect described(item.rights) == ["Clerk: fee of Parks, by 2026-04-05"]
}

const two_fees: List<Text> = [fee("03-03", "$500"), fee("03-09", "$5"), waived("03-10")]

test "waiving a later fee leaves the appeal over one that was paid, so a ruling on it counts" {
  story = two_fees + [paid("03-04"), appealed("03-05", "City Clerk")]
  item = alder.plain_item_on("03-11", story)
  expect item.status == :on_appeal and item.appeals[0].answer?.due == date("2026-03-19")
  expect due(item) == "03-18" and item.rights.is_empty()

  lost = alder.plain_item_on("03-13", story + [ruled("03-12", "City Clerk", "dismissed")])
  expect described(lost.rights) == ["Ombudsman: fee of Alder Police, by 2026-05-12"]
}

test "with no appeal, it leaves just the right against the fee that was paid" {
  item = alder.plain_item_on("03-11", two_fees + [paid("03-04")])
  expect described(item.rights) == ["City Clerk: fee of Alder Police, by 2026-04-02"]
  expect item.rights[0].date == date("2026-03-03")
}

test "it leaves an appeal that's over both fees" {
  item = alder.plain_item_on("03-11", two_fees + [paid("03-04"), appealed("03-09", "City Clerk")])
  expect item.status == :on_appeal and item.appeals[0].answer?.due == date("2026-03-23")
}

test "it ends the appeal over a fee that was never paid" {
  appeal = appealed("03-05", "City Clerk")
  item = alder.plain_item_on("03-11", two_fees + [appeal])
  expect item.appeals.is_empty() and item.rights.is_empty() and due(item) == "03-23"

  // A decision drops the first fee here, so the second isn't a revision of it.
  dropped = alder.plain_item_on("03-11", two_fees + [appeal, decided("03-06", "released")])
  expect dropped.appeals.is_empty() and dropped.rights.is_empty()
}

test "a fee may be paid after it's appealed, and a right to take it higher stays too" {
  story = two_fees + [appealed("03-04", "City Clerk"), paid("03-05")]
  expect alder.plain_item_on("03-11", story).status == :on_appeal

  lost = alder.plain_item_on("03-11", story + [ruled("03-06", "City Clerk", "dismissed")])
  expect described(lost.rights) == ["Ombudsman: fee of Alder Police, by 2026-05-06"]
}

test "a second waiver doesn't reach the earlier fee, and is ignored" {
  item = alder.item_on("03-11", two_fees + [paid("03-04"), waived("03-11")])
  expect item.rights.size == 1 and remarks(item) == [:not_demanded]
}

test "a payment that's ignored doesn't keep a fee from a later waiver" {
  item = alder.item_on("03-12", two_fees + [decided("03-04", "released"), paid("03-05")])
  expect item.status == :released and item.rights.is_empty() and item.lapsed_rights.is_empty()
  expect remarks(item) == [:not_demanded] and item.remarks[0].event == "fee_paid"
}

test "an appeal is over a paid fee whose lapsed right it used up, so a waiver leaves it" {
  item = alder.plain_item_on("04-09", [
    fee("03-03", "$500"),
    paid("03-04"),
    decided("03-05", "released"),
    fee("04-06", "$5"),
    appealed("04-07", "City Clerk"),
    waived("04-08"),
  ])
  expect item.status == :on_appeal and item.rights.is_empty() and item.lapsed_rights.is_empty()
  expect item.appeals is [appeal]
    and appeal.about == :fee
    and appeal.answer?.due == date("2026-04-21")
}

test "it's that agency's latest demand that counts, even once it has passed the item on" {
  story: List<Text> = [
    fee("03-03", "$500"),
    paid("03-04"),
    transferred("03-05", "Alder Parks"),
    naming("Alder Police", waived("03-10")),
  ]
  own = naming("Alder Police", fee("03-09", "$5"))
  expect described(alder.item_on("03-11", story + [own]).rights)
    == ["City Clerk: fee of Alder Police, by 2026-04-02"]
  expect described(alder.item_on("03-11", story + [fee("03-09", "$5")]).rights)
    == ["City Clerk: fee of Alder Parks, by 2026-04-08"]
}

test "a fee that's struck out lets the clock run, and one that's reduced doesn't" {
  story: List<Text> = [fee("03-04"), appealed("03-05", "Clerk")]
  expect due(city.item_on("03-10", story + [ruled("03-10", "Clerk", "allowed")])) == "03-18"
  expect city.item_on("03-10", story + [ruled("03-10", "Clerk", "partly_allowed")]).status
    == :fee_due
}

test "a win over one agency's fee leaves another's owed" {
  item = city.item_on("03-10", [
    fee("03-03"),
    appealed("03-04", "Clerk"),
    transferred("03-05", "Parks"),
    fee("03-06"),
    ruled("03-10", "Clerk", "allowed"),
  ])
  expect item.status == :fee_due and due(item) == "stopped"
  expect described(item.rights) == ["Clerk: fee of Parks, by 2026-04-05"]
}

test "a win over a fee that was paid leaves a later fee owed" {
  story: List<Text> = [fee("03-03"), appealed("03-04", "Clerk"), paid("03-04")]
  win: List<Text> = each(
    [ruled("03-10", "Clerk", "allowed")],
    [
      ruled("03-07", "Clerk", "dismissed"),
      appealed("03-08", "Ombudsman"),
      ruled("03-10", "Ombudsman", "allowed"),
    ],
  )
  item = city.item_on("03-25", story + [fee(each("03-04", "03-06"))] + win)
  expect item.status == :fee_due and due(item) == "stopped"
}

test "a win over a fee cancels a demand that only revised it" {
  item = city.item_on("03-10", [
    fee("03-03"),
    appealed("03-04", "Clerk"),
    fee("03-06"),
    ruled("03-10", "Clerk", "allowed"),
  ])
  expect item.demands.is_empty() and due(item) == "03-19"
}
