// Tries which rights and appeals a waiver ends, under sample/rules.json. Each story is of an item
// that was sent to Alder Police on 2026-03-02, and so was due by March 16.
import ./helpers { date }
import ./stories {
  alder, appealed, decided, described, due, fee, naming, paid, remarks, ruled, transferred, waived,
}

const two_fees: List<Text> = [fee("03-03", "$500"), fee("03-09", "$5"), waived("03-10")]

test "waiving a later fee leaves the appeal over one that was paid, so a ruling on it counts" {
  story = two_fees + [paid("03-04"), appealed("03-05", "City Clerk")]
  item = alder.plain_item_on("03-11", story)
  expect item.status == :on_appeal and item.appeals[0].answer?.due == date("2026-03-19")
  expect due(item) == "03-18" and item.rights.is_empty()

  lost = alder.plain_item_on("03-13", story + [ruled("03-12", "City Clerk", "dismissed")])
  expect described(lost.rights) == ["Ombudsman: fee of Alder Police, by 2026-05-12"]
}

test "with no appeal, it leaves just the right against the fee that was paid" {
  item = alder.plain_item_on("03-11", two_fees + [paid("03-04")])
  expect described(item.rights) == ["City Clerk: fee of Alder Police, by 2026-04-02"]
  expect item.rights[0].date == date("2026-03-03")
}

test "it leaves an appeal that's over both fees" {
  item = alder.plain_item_on("03-11", two_fees + [paid("03-04"), appealed("03-09", "City Clerk")])
  expect item.status == :on_appeal and item.appeals[0].answer?.due == date("2026-03-23")
}

test "it ends the appeal over a fee that was never paid" {
  appeal = appealed("03-05", "City Clerk")
  item = alder.plain_item_on("03-11", two_fees + [appeal])
  expect item.appeals.is_empty() and item.rights.is_empty() and due(item) == "03-23"

  // A decision drops the first fee here, so the second isn't a revision of it.
  dropped = alder.plain_item_on("03-11", two_fees + [appeal, decided("03-06", "released")])
  expect dropped.appeals.is_empty() and dropped.rights.is_empty()
}

test "a fee may be paid after it's appealed, and a right to take it higher stays too" {
  story = two_fees + [appealed("03-04", "City Clerk"), paid("03-05")]
  expect alder.plain_item_on("03-11", story).status == :on_appeal

  lost = alder.plain_item_on("03-11", story + [ruled("03-06", "City Clerk", "dismissed")])
  expect described(lost.rights) == ["Ombudsman: fee of Alder Police, by 2026-05-06"]
}

test "a second waiver doesn't reach the earlier fee, and is ignored" {
  item = alder.item_on("03-11", two_fees + [paid("03-04"), waived("03-11")])
  expect item.rights.size == 1 and remarks(item) == [:not_demanded]
}

test "it's that agency's latest demand that counts, even once it has passed the item on" {
  story: List<Text> = [
    fee("03-03", "$500"),
    paid("03-04"),
    transferred("03-05", "Alder Parks"),
    naming("Alder Police", waived("03-10")),
  ]
  own = naming("Alder Police", fee("03-09", "$5"))
  expect described(alder.item_on("03-11", story + [own]).rights)
    == ["City Clerk: fee of Alder Police, by 2026-04-02"]
  expect described(alder.item_on("03-11", story + [fee("03-09", "$5")]).rights)
    == ["City Clerk: fee of Alder Parks, by 2026-04-08"]
}
