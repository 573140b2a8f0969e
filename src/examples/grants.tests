// Grants, promises and the records that close a grant. Alder has 20 days to produce, and can
// add 10.
import ../helpers { date }
import ../standing { Chase, ItemStanding }
import ../stories {
  Place, alder, alder_order, appealed, appealed_over, clarified, decided, described, due, event,
  fee, granted, granted_in_part, granted_until, naming, ordered, paid, produced, promised, question,
  remarks, ruled, transferred,
}
import ../track { Arrival, Grant }

fn without_produce() -> Place {
  alder.changed(`"produce": {"within": "20 days", "extend_by": "10 days"},`, "")
}

fn pages_on(day: Str) -> Arrival { Arrival { date: date("2026-{day}"), records: "80 pages" } }

test "a grant starts the clock to produce, and missing it is silence" {
  story = [granted_until("03-10", "03-20")]
  item = alder.plain_item_on("03-20", story)
  expect item.status == :granted and due(item) == "03-30"
  expect item.grant
    == Grant { date: date("2026-03-10"), in_part: false, promised: date("2026-03-20") }
  expect item.arrivals.is_empty() and item.rights.is_empty()

  late = alder.plain_item_on("03-31", story)
  expect late.status == :refused_by_silence and late.grant == item.grant
  expect described(late.rights) == ["City Clerk: silence of Alder Police, by 2026-04-29"]
}

test "missing that clock is only overdue where `produce` says so" {
  place = alder.changed(`"20 days",`, `"20 days", "silence_is_refusal": false,`)
  item = place.plain_item_on("03-31", [granted("03-10")])
  expect item.status == :overdue and item.rights.is_empty()
}

test "a late grant leaves the right over silence, and only an extension buys more time" {
  story: List<Text> = [granted("03-20")]
  first = alder.plain_item_on("03-25", story)
  expect first.status == :granted and due(first) == "04-09"
  expect described(first.rights) == ["City Clerk: silence of Alder Police, by 2026-04-15"]

  expect due(alder.plain_item_on("03-30", story + [granted("03-27")])) == "04-09"

  longer = alder.plain_item_on("04-02", story + [granted("03-27"), event("04-01", "extended")])
  expect due(longer) == "04-20" and longer.rights == first.rights
}

test "a grant leaves an appeal over silence pending" {
  item = alder.plain_item_on("03-23", [appealed("03-18", "City Clerk"), granted_in_part("03-20")])
  expect item.status == :on_appeal and due(item) == "04-09"
}

test "a second grant replaces the first, and its promised day" {
  item = alder.plain_item_on("03-13", [granted_until("03-10", "03-20"), granted_in_part("03-12")])
  expect item.grant == Grant { date: date("2026-03-12"), in_part: true, promised: none }
}

test "a fee that had stopped the old clock stops the new one" {
  story: List<Text> = [fee("03-09"), granted_until("03-10", "03-20")]
  item = alder.plain_item_on("04-01", story)
  expect item.status == :fee_due and due(item) == "stopped"

  settled = alder.plain_item_on("03-20", story + [paid("03-20")])
  expect settled.status == :granted and due(settled) == "04-09"
}

test "that fee is listed as owed until it's paid" {
  story: List<Text> = [fee("03-09"), granted_until("03-10", "03-20")]
  expect alder.standing_on("04-01", story).owed is [owed]
    and owed.days_left == 7
    and owed.demand.reply_by == date("2026-04-08")
  expect alder.standing_on("04-10", story).owed.map(each => each.days_left) == [-2]
  expect alder.standing_on("03-20", story + [paid("03-20")]).owed.is_empty()
}

test "a fee that hadn't is still owed, but doesn't" {
  item = alder.item_on("03-23", [
    each(decided("03-04", "refused"), question("03-17")),
    fee("03-18"),
    granted("03-20"),
  ])
  expect item.status == :fee_due and due(item) == "04-09"
  expect item.demands.map(demand => demand.kind) == [:fee]
}

test "a later question restarts the time to produce, and a batch leaves it running" {
  story: List<Text> = [granted("03-10"), event("03-11", "delivered", `"records": "a page"`)]
  expect due(alder.plain_item_on("03-11", story)) == "03-30"
  expect alder.plain_item_on("03-12", story + [question("03-12")]).status == :clarification_due

  item = alder.plain_item_on("03-17", story + [question("03-12"), clarified("03-17")])
  expect item.status == :granted and due(item) == "04-06"
}

test "a partial grant can be appealed as a decision" {
  item = alder.plain_item_on("03-20", [granted_in_part("03-10")])
  expect item.status == :partly_granted and due(item) == "03-30"
  expect described(item.rights) == ["City Clerk: decision of Alder Police, by 2026-04-09"]
}

test "with no time to produce, a grant ends a question and the clock has the time that it had left" {
  item = without_produce().plain_item_on("03-11", [question("03-04"), granted("03-10")])
  expect item.status == :granted and due(item) == "03-20" and item.demands.is_empty()

  story: List<Text> = [question("03-04"), fee("03-05"), granted("03-10")]
  expect due(without_produce().plain_item_on("03-11", story)) == "stopped"
  expect due(without_produce().plain_item_on("03-12", story + [paid("03-12")])) == "03-24"
}

test "a grant reopens a decided item, with the time to produce or else to answer" {
  story = [decided("03-04", "refused"), granted("03-23")]
  item = without_produce().plain_item_on("03-25", story)
  expect item.status == :granted and due(item) == "04-07"
  expect described(item.rights) == ["City Clerk: decision of Alder Police, by 2026-04-06"]

  released = alder.plain_item_on("03-25", [decided("03-04", "released"), granted("03-23")])
  expect released.status == :granted and due(released) == "04-13"
}

test "a decision or a withdrawal ends a grant" {
  item = alder.plain_item_on("03-12", [
    granted("03-10"),
    each(decided("03-12", "refused"), event("03-12", "withdrawn")),
  ])
  expect item.grant is none and due(item) == "no clock"
}

test "a transfer keeps the grant just if it keeps the clock" {
  story = [granted("03-10"), transferred("03-12", "Alder Parks")]
  item = alder.plain_item_on("03-13", story)
  expect item.agency == "Alder Parks" and item.status == :granted and due(item) == "03-30"

  place = alder.where_transfers_restart()
  restarted = place.plain_item_on("03-13", story)
  expect restarted.status == :awaiting_answer and due(restarted) == "03-26"
}

test "a grant from an agency that has passed the item on counts only for appeals, if it's partial" {
  story: List<Text> = [granted("03-10"), transferred("03-12", "State Roads")]
  item = alder.item_on("03-16", story + [naming("Alder Police", granted_in_part("03-13"))])
  expect item.agency == "State Roads" and item.status == :awaiting_answer
  expect due(item) == "04-11" and item.grant is none and remarks(item) == [:only_for_appeals]
  expect described(item.rights) == ["City Clerk: decision of Alder Police, by 2026-04-13"]

  full = alder.item_on("03-16", story + [naming("Alder Police", granted("03-13"))])
  expect remarks(full) == [:other_agency]
  expect ItemStanding { ..full, remarks: [] } == alder.item_on("03-16", story)
}

test "a promise moves no deadline, and the records close a full grant as a release" {
  story: List<Text> = [granted_until("03-10", "03-20"), promised("03-24", "04-30")]
  item = alder.plain_item_on("03-25", story)
  expect item.status == :granted and due(item) == "03-30"
  expect item.grant
    == Grant { date: date("2026-03-10"), in_part: false, promised: date("2026-04-30") }

  late = alder.plain_item_on("04-08", story)
  expect late.status == :refused_by_silence
  expect described(late.rights) == ["City Clerk: silence of Alder Police, by 2026-04-29"]

  closed = alder.plain_item_on("04-09", story + [produced("04-09")])
  expect closed.status == :released and closed.arrivals == [pages_on("04-09")]
  expect closed.answer is none and closed.grant is none and closed.rights.is_empty()
}

test "the records close a partial grant as a partial release, with no new right" {
  item = alder.plain_item_on("04-01", [granted_in_part("03-10"), produced("03-27")])
  expect item.status == :partly_released and item.grant is none
  expect described(item.rights) == ["City Clerk: decision of Alder Police, by 2026-04-09"]
}

test "that ends an appeal over silence, though a ruling on it still counts" {
  story: List<Text> = [appealed("03-18", "City Clerk"), granted_in_part("03-20"), produced("03-23")]
  expect alder.plain_item_on("03-23", story).status == :partly_released
  expect alder.plain_item_on(
    "03-27",
    story + [ruled("03-27", "City Clerk", "dismissed")],
  ).rulings.size == 1
}

test "the right against a partial grant outlasts a full one, and its records" {
  story: List<Text> = [granted_in_part("03-10"), granted("03-12")]
  expect alder.plain_item_on("03-12", story).rights.size == 1
  expect alder.plain_item_on("03-13", story + [produced("03-13")]).rights.size == 1
}

// A full grant, whose records come the next day.
const full_grant: List<Text> = [granted("03-09"), produced("03-10")]

test "those records leave the right or the appeal over what was withheld in part" {
  first = each(granted_in_part("03-04"), decided("03-04", "partly_released"))
  item = alder.plain_item_on("03-11", full_grant + [first, appealed("03-05", "City Clerk")])
  expect item.status == :on_appeal and item.appeals[0].answer?.due == date("2026-03-19")

  unused = alder.plain_item_on("03-11", full_grant + [first])
  expect unused.status == :released and unused.rights[0].date == date("2026-03-04")
  expect described(unused.rights) == ["City Clerk: decision of Alder Police, by 2026-04-06"]
}

test "a full release ends that appeal, and the records alone end one over a refusal" {
  appeal = appealed("03-05", "City Clerk")
  story = full_grant + [granted_in_part("03-04"), appeal, decided("03-11", "released")]
  relented = alder.plain_item_on("03-12", story)
  once_refused = alder.plain_item_on("03-11", full_grant + [decided("03-04", "refused"), appeal])
  for item in [relented, once_refused] {
    expect item.status == :released and item.appeals.is_empty() and item.rights.is_empty()
  }
}

test "once a full release has ended the right over a part, the records still leave a later one" {
  story = [granted_in_part("03-04"), decided("03-05", "released"), decided("03-06", "refused")]
  item = alder.plain_item_on("03-11", full_grant + story)
  expect item.status == :released and item.lapsed_rights.is_empty()
  expect described(item.rights) == ["City Clerk: decision of Alder Police, by 2026-04-06"]
  expect item.rights[0].date == date("2026-03-06")
}

test "what counts is whether that same agency withheld a part, even while another had the item" {
  away = transferred("03-03", "Alder Parks")
  partial = naming("Alder Police", granted_in_part("03-04"))
  right: Text = "City Clerk: decision of Alder Police, by 2026-04-06"
  back = alder.item_on("03-11", full_grant + [away, partial, transferred("03-05", "Alder Police")])
  expect back.status == :released and described(back.rights) == [right]

  by_parks = alder.item_on("03-11", full_grant + [away, partial, decided("03-05", "refused")])
  expect by_parks.status == :released and described(by_parks.rights) == [right]
}

test "with no open grant, a promise and the last records are ignored, but the records are listed" {
  item = alder.item_on("03-12", [promised("03-10", "03-20"), produced("03-11")])
  expect item.status == :awaiting_answer and due(item) == "03-16" and item.grant is none
  expect remarks(item) == [:no_grant, :no_grant] and item.arrivals == [pages_on("03-11")]
}

test "so are they from an agency that has passed the grant on" {
  item = alder.item_on("03-16", [
    granted("03-10"),
    transferred("03-12", "Alder Parks"),
    naming("Alder Police", promised("03-13", "03-20")),
    naming("Alder Police", produced("03-14")),
  ])
  expect item.status == :granted and item.grant?.promised is none
  expect remarks(item) == [:other_agency, :other_agency] and item.arrivals == [pages_on("03-14")]
}

test "a win over a partial grant ends it, since a new answer is owed" {
  item = alder.item_on("03-25", [
    granted_in_part("03-10"),
    appealed("03-12", "City Clerk"),
    ruled("03-20", "City Clerk", "allowed"),
    produced("03-24"),
  ])
  expect item.status == :awaiting_answer and due(item) == "04-06" and item.grant is none
  expect item.arrivals == [pages_on("03-24")] and remarks(item) == [:no_grant]
}

test "so does an order, but not a ruling that sets no deadline" {
  story: List<Text> = [granted_in_part("03-10"), appealed("03-12", "City Clerk")]
  item =
    alder.plain_item_on("03-20", story + [ordered("03-20", "City Clerk", "03-25", "dismissed")])
  expect item.status == :awaiting_answer and due(item) == "03-25"

  lost = alder.plain_item_on("03-20", story + [ruled("03-20", "City Clerk", "dismissed")])
  expect lost.status == :partly_granted and due(lost) == "03-30"

  moved = alder.item_on(
    "03-20",
    story + [transferred("03-13", "Alder Parks"), ruled("03-20", "City Clerk", "allowed")],
  )
  expect moved.status == :partly_granted and due(moved) == "03-30" and remarks(moved) == [:moved_on]
}

test "a win over silence leaves the grant open, and gives the time to produce again" {
  story = [
    granted("03-10"),
    appealed("04-01", "City Clerk"),
    ruled("04-08", "City Clerk", "allowed"),
  ]
  item = alder.plain_item_on("04-09", story)
  expect item.status == :granted and due(item) == "04-28"
  expect due(without_produce().plain_item_on("04-09", story)) == "04-22"

  partial = alder.plain_item_on("04-09", [
    granted_in_part("03-10"),
    appealed_over("04-01", "City Clerk", "silence"),
    ruled("04-08", "City Clerk", "allowed"),
  ])
  expect partial.status == :partly_granted and due(partial) == "04-28"
}

test "a win over an earlier refusal leaves a full grant open" {
  item = alder.plain_item_on("03-20", [
    decided("03-04", "refused"),
    appealed("03-05", "City Clerk"),
    granted("03-10"),
    ruled("03-20", "City Clerk", "allowed"),
  ])
  expect item.status == :granted and due(item) == "04-09"
}

fn is_chased(day: Str, events: [Text]) -> Bool {
  to_chase = alder.standing_on(day, events).to_chase
  expect to_chase.is_empty() or to_chase == [Chase { request: "R", item: "a" }]
  not to_chase.is_empty()
}

test "records are to be chased once the promised day or the due day has passed" {
  story: List<Text> = [granted_until("03-10", "03-20")]
  expect not is_chased("03-20", story) and is_chased("03-21", story)

  put_off = story + [promised("03-24", "04-30")]
  expect not is_chased(each("03-25", "03-30"), put_off)
  expect is_chased(each("03-31", "04-08"), put_off)
  expect not is_chased("04-09", put_off + [produced("04-09")])
}

test "they're chased after an ordered day, and during an appeal, but not on a stopped clock" {
  expect is_chased("04-08", alder_order + [granted_until("03-16", "04-30")])
  expect is_chased("04-02", [granted("03-10"), appealed("04-01", "City Clerk")])
  expect not is_chased("04-01", [fee("03-09"), granted_until("03-10", "03-20")])
}
