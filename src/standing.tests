// An item's status, the order of its events, its batches and its withdrawal. The examples of the
// other rules are in examples/.
import ./helpers { date }
import ./stories { appealed, city, decided, event, fee, state, transferred }

test "silence counts as refusal from the day after the deadline" {
  expect city.item_on("03-01", []).status == :not_yet_sent
  expect city.item_on("03-02", []).status == :awaiting_answer
  expect city.item_on("03-12", []).answer == Wait { due: date("2026-03-12"), state: :running }
  expect city.item_on("03-12", []).status == :awaiting_answer
  expect city.item_on("03-13", []).status == :refused_by_silence
}

test "where silence isn't a refusal, a late item is only overdue" {
  expect state.item_on("03-09", []).status == :awaiting_answer
  expect state.item_on("03-10", []).status == :overdue
}

test "a first batch of records is listed, and doesn't stop the clock" {
  batch = event("03-05", "delivered", `"records": "40 pages"`)
  expect city.item_on("03-13", [batch]).status == :refused_by_silence
  expect city.item_on("03-20", [batch, decided("03-20", "released")]).arrivals == [
    Arrival { date: date("2026-03-05"), records: "40 pages" },
    Arrival { date: date("2026-03-20"), records: "all of the records" },
  ]
}

test "events count by date, and then in the order that they're listed" {
  expect city.item_on("04-01", [decided("03-09", "released"), decided("03-05", "refused")]).status
    == :released
  expect city.item_on("04-01", [decided("03-05", "released"), decided("03-05", "refused")]).status
    == :refused
}

test "an event after the day of the report is pointed out, and not counted" {
  item = city.item_on("03-13", [decided("03-14", "released")])
  expect item.status == :refused_by_silence
  expect item.arrivals.is_empty()
  expect item.remarks
    == [EventRemark { date: date("2026-03-14"), event: "decided", remark: :not_yet }]
}

test "a withdrawn item stays withdrawn, though what comes is still listed" {
  item = city.item_on("04-01", [event("03-04", "withdrawn"), decided("03-05", "partly_released")])
  expect item.status == :withdrawn
  expect item.arrivals.size == 1
  expect item.remarks.map(each => each.remark) == [:after_withdrawal]
}

test "a batch needs no remark, even from an earlier agency or after a withdrawal" {
  batch = event("03-05", "delivered", `"records": "40 pages", "agency": "Police"`)
  item =
    city.item_on("03-05", [each(event("03-04", "withdrawn"), transferred("03-04", "Roads")), batch])
  expect item.arrivals.size == 1 and item.remarks.is_empty()
}

test "a withdrawal ends an item's demands and appeals" {
  item =
    city.item_on("04-01", [fee("03-03"), appealed("03-04", "Clerk"), event("03-05", "withdrawn")])
  expect item.status == :withdrawn
  expect item.demands.is_empty() and item.appeals.is_empty() and item.rights.is_empty()
}
