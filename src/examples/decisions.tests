// What a decision gives and ends. A decision by an agency that has passed the item on is in
// transfers.tests, and a ruling on an appeal that a decision has ended is in rulings.tests.
import ../history
import ../stories { appealed, city, city_appeal, decided, described, event, remarks }

test "an answer to one item leaves the clock running on the other" {
  outcome = each(history.Outcome.all)
  items = city.items_on("03-13", [decided("03-05", outcome.name)])
  expect items.map(item => item.status.name) == [outcome.name, "refused_by_silence"]
  expect items[0].answer is none
  expect items[1] == city.items_on("03-13", [])[1]
}

test "any decision short of a full release can be appealed, from its own date" {
  decision = decided("03-05", each("partly_released", "refused", "not_held", "closed"))
  expect described(city.item_on("03-05", [decision]).rights)
    == ["Clerk: decision of Police, by 2026-04-04"]
}

test "a second refusal doesn't hide the time limit on the first" {
  item = city.item_on("03-20", [decided("03-05", "refused"), decided("03-20", "partly_released")])
  expect described(item.rights)
    == ["Clerk: decision of Police, by 2026-04-04", "Clerk: decision of Police, by 2026-04-19"]
}

test "a full release or a withdrawal leaves nothing to appeal" {
  ending = each(decided("03-20", "released"), event("03-20", "withdrawn"))
  item = city.item_on("03-20", [decided("03-05", "refused"), ending])
  expect item.rights.is_empty() and item.lapsed_rights.is_empty()
}

test "a late decision ends an appeal against silence, and can itself be appealed" {
  item = city.item_on("03-16", [appealed("03-13", "Clerk"), decided("03-15", "refused")])
  expect item.status == :refused
  expect described(item.rights) == ["Clerk: decision of Police, by 2026-04-14"]
}

test "an appeal against a refusal lasts until a full release, or until it's withdrawn" {
  expect city.item_on("03-15", city_appeal + [decided("03-12", "partly_released")]).status
    == :on_appeal
  expect city.item_on("03-15", city_appeal + [decided("03-12", "released")]).status == :released
  expect city.item_on(
    "03-15",
    city_appeal + [event("03-12", "appeal_withdrawn", `"body": "Clerk"`)],
  ).status == :refused
  expect remarks(
    city.item_on("03-15", city_appeal + [event("03-12", "appeal_withdrawn", `"body": "Court"`)])
  ) == [:no_appeal]
}
