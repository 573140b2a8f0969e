// Follows agreed extensions under sample/rules.json. Unless a story says otherwise, its item was
// sent to Alder Police on 2026-03-02, so it was due by March 16, and the limit is March 23.
import ./stories { agreed, alder, alder_appeal, due, ordered, remarks }

test "an agreed extension doesn't move an ordered day" {
  item = alder.item_on(
    "03-13",
    alder_appeal + [ordered("03-10", "City Clerk", "03-20"), agreed("03-12", "04-30")],
  )
  expect due(item) == "03-20" and remarks(item) == [:no_more_time]
}
