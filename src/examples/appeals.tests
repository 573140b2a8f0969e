// Filing an appeal: which right it uses, which calendar it's on, and taking it higher for silence.
import ../helpers { date }
import ../report
import ../stories {
  alder, alder_appeal, appealed, appealed_over, city, city_appeal, decided, described, due, event,
  fee, naming, paid, remarks, ruled, transferred,
}

test "an appeal uses the right on its own item alone" {
  items = city.items_on("03-15", [appealed("03-13", "Clerk")])
  expect items.map(item => item.status) == [:on_appeal, :refused_by_silence]
  expect items.map(item => item.rights.size) == [0, 1]
}

test "an appeal that's early or skips a level isn't followed" {
  item = city.item_on("03-13", [each(appealed("03-12", "Clerk"), appealed("03-13", "Ombudsman"))])
  expect item.status == :refused_by_silence and item.rights.size == 1
  expect remarks(item) == [:no_right]
}

test "a late appeal is followed, with a remark" {
  expect city.item_on("04-12", [appealed("04-11", "Clerk")]).remarks.is_empty()
  item = city.item_on("04-12", [appealed("04-12", "Clerk")])
  expect item.status == :on_appeal and remarks(item) == [:late_appeal]
}

test "an appeal has to say which of two rights it uses" {
  unclear = city.item_on("03-15", [fee("03-13"), appealed("03-14", "Clerk")])
  expect remarks(unclear) == [:late_demand, :ambiguous] and unclear.rights.size == 2

  clear = city.item_on("03-15", [fee("03-13"), appealed_over("03-14", "Clerk", "fee")])
  expect described(clear.rights) == ["Clerk: silence of Police, by 2026-04-11"]
}

// This fee can be appealed through April 2.
const paid_fee: List<Text> = [fee("03-03"), paid("03-04")]

test "a right that has lapsed doesn't make an appeal ambiguous, so the ruling counts" {
  story = paid_fee + [
    decided("05-04", "refused"),
    appealed("05-05", "City Clerk"),
    ruled("05-12", "City Clerk", "dismissed"),
  ]
  result = alder.standing_on("07-01", story)
  expect report.write(result).lines()[3]
    == "  R/a: 12 days left. Appeal to Ombudsman by 2026-07-13 against the ruling of 2026-05-12 on the decision of Alder Police."

  item = result.requests[0].items[0]
  expect item.remarks.is_empty()
  expect described(item.lapsed_rights) == ["City Clerk: fee of Alder Police, by 2026-04-02"]
}

test "an appeal that fits two rights is clear only while just one of them is open" {
  story = paid_fee + [decided("03-12", "refused")]
  for day in ["04-02", "04-14"] {
    unclear = alder.item_on(day, story + [appealed(day, "City Clerk")])
    expect unclear.appeals.is_empty() and remarks(unclear) == [:ambiguous]
  }

  item = alder.item_on("04-06", story + [appealed("04-06", "City Clerk")])
  expect item.appeals is [appeal]
    and appeal.about == :decision
    and appeal.answer?.due == date("2026-04-20")
  expect item.remarks.is_empty()
}

test "an appeal against one agency leaves the same right against another" {
  item = city.item_on("03-10", [
    decided("03-04", "refused"),
    transferred("03-05", "Parks"),
    decided("03-06", "refused"),
    naming("Parks", appealed("03-10", "Clerk")),
  ])
  expect described(item.rights) == ["Clerk: decision of Police, by 2026-04-03"]
}

test "an appeal at one level leaves the same right at another" {
  story = city_appeal + [ruled("03-15", "Clerk", "partly_allowed"), decided("03-16", "refused")]
  expect described(city.item_on("03-17", story + [appealed("03-17", "Clerk")]).rights)
    == ["Ombudsman: decision of Police, by 2026-05-15"]
  expect described(city.item_on("03-17", story + [appealed("03-17", "Ombudsman")]).rights)
    == ["Clerk: decision of Police, by 2026-04-15"]
}

test "one appeal covers both of an agency's refusals" {
  item = city.item_on("03-10", city_appeal + [decided("03-06", "partly_released")])
  expect item.rights.is_empty() and item.appeals.size == 1
}

test "withdrawing an appeal doesn't bring back the right that it used" {
  withdrawal = event("03-09", "appeal_withdrawn", `"body": "City Clerk"`)
  item = alder.item_on("03-11", alder_appeal + [withdrawal, appealed("03-10", "City Clerk")])
  expect item.status == :refused and item.appeals.is_empty()
  expect item.rights.is_empty() and item.lapsed_rights.is_empty()
  expect remarks(item) == [:no_right] and item.remarks[0].date == date("2026-03-10")
}

test "an appeal body's silence can be taken to the next level" {
  expect city.item_on("03-20", city_appeal).status == :on_appeal

  silent = city.item_on("03-21", city_appeal)
  expect silent.status == :appeal_refused_by_silence
  expect described(silent.rights) == ["Ombudsman: decision of Police, at any time"]

  higher = city.item_on("04-23", city_appeal + [appealed("03-22", "Ombudsman")])
  expect higher.status == :appeal_overdue and higher.rights.is_empty()
  expect higher.appeals.map(appeal => appeal.body) == ["Ombudsman"]
}

test "taking one appeal higher leaves another that the body is silent on" {
  item = city.item_on(
    "03-25",
    city_appeal
      + [fee("03-11"), appealed("03-12", "Clerk"), appealed_over("03-25", "Ombudsman", "fee")],
  )
  expect item.appeals.map(appeal => "{appeal.body}: {appeal.about}")
    == ["Clerk: decision", "Ombudsman: fee"]
  expect described(item.rights) == ["Ombudsman: decision of Police, at any time"]
}

test "an appeal against the first agency leaves the second one's clock running" {
  item = city.item_on("03-16", [
    transferred("03-13", "Roads"),
    naming("Police", appealed("03-14", "Clerk")),
  ])
  expect item.status == :on_appeal and due(item) == "03-20"
}

test "after a transfer, an appeal stays on the calendar of the agency that it's against" {
  // March 21 and 28 are Saturdays, and only the State would roll them forward.
  story: List<Text> = [
    decided("03-05", "refused"),
    transferred("03-06", "Roads"),
    appealed("03-11", "Clerk"),
  ]
  expect city.item_on("03-22", story).appeals[0].answer?.due == date("2026-03-21")

  extension = event("03-20", "appeal_extended", `"body": "Clerk", "until": "2026-03-28"`)
  expect city.item_on("03-22", story + [extension]).appeals[0].answer?.due == date("2026-03-28")
}
