// Extensions that the requester agreed to, and the events that move or drop an agreed day. What one
// does to an ordered day is in ordered_days.tests.
import ../helpers { date }
import ../history { Mistake }
import ../standing { ItemStanding }
import ../stories {
  agreed, agreed_with, alder, alder_appeal, appealed, city, clarified, decided, described, due,
  event, extended, fee, granted, ordered, paid, question, remarks, ruled, transferred, waived,
}

// Whether the only remark is on that kind of event, and says that an agreed day was dropped.
fn is_dropped_by(item: ItemStanding, kind: Str) -> Bool {
  item.remarks is [said] and said.event == kind and said.remark == :agreed_day_dropped
}

test "an agreed day is the due date, however far past the limit" {
  story = [agreed("03-10", "04-30")]
  item = alder.plain_item_on("04-30", story)
  expect item.status == :awaiting_answer and due(item) == "04-30"
  expect item.rights.is_empty() and item.lapsed_rights.is_empty()

  late = alder.plain_item_on("05-01", story)
  expect late.status == :refused_by_silence
  expect described(late.rights) == ["City Clerk: silence of Alder Police, by 2026-06-01"]
}

test "without agreement, the same day is cut back" {
  item = alder.item_on("03-11", [agreed("03-10", "04-30").replace("true", "false")])
  expect due(item) == "03-23" and remarks(item) == [:extension_cut]
}

test "an agreed extension has to give its day, even if it's after the report's" {
  expect alder.item_on(each("03-09", "03-11"), [
    event("03-10", "extended", `"agreed": true`),
  ]) fails Mistake { request: "R", kind: :agreement_without_day(date("2026-03-10")) }
}

test "an agreed day rolls off a closed day" {
  expect due(alder.plain_item_on("03-11", [agreed("03-10", "04-04")])) == "04-06"
}

test "an agreed day counts where the rules allow no extension" {
  story = [agreed("03-20", "05-02")]
  item = alder.sent_to("State Roads").plain_item_on("05-02", story)
  expect item.status == :awaiting_answer and due(item) == "05-02"
  expect alder.sent_to("State Roads").plain_item_on("05-03", story).status == :overdue
}

test "a pause moves an agreed day, and a restart drops it" {
  first = agreed("03-10", "04-30")
  expect due(alder.plain_item_on("04-09", [first, fee("04-01"), paid("04-08")])) == "05-06"

  item = alder.item_on("03-16", [first, question("03-12"), clarified("03-13")])
  expect due(item) == "03-27" and is_dropped_by(item, "clarified")
}

test "a day that's agreed during a pause is moved by just the rest of it" {
  story = [fee("03-04"), agreed("03-10", "04-27"), paid("03-12")]
  expect due(alder.plain_item_on("03-11", story[..2])) == "stopped"
  expect due(alder.plain_item_on("03-12", story)) == "04-29"
}

test "an extension that adds nothing to an agreed day is ignored" {
  story: List<Text> = [agreed("03-10", "04-30"), extended("04-20", "05-15")]
  first = alder.item_on("04-21", story)
  expect due(first) == "04-30" and remarks(first) == [:no_more_time]

  item = alder.item_on("04-29", story + [agreed("04-27", "05-15"), agreed("04-28", "05-08")])
  expect due(item) == "05-15" and remarks(item) == [:no_more_time, :no_more_time]
  expect item.remarks.map(said => said.date) == [date("2026-04-20"), date("2026-04-28")]
}

test "an agreed day leaves the limit where it was" {
  expect due(alder.plain_item_on("03-18", [agreed("03-10", "03-18"), event("03-17", "extended")]))
    == "03-23"
}

test "an agreed day puts off granted records, so there's nothing to chase" {
  story = [granted("03-10"), agreed("03-25", "05-15")]
  item = alder.plain_item_on("05-01", story)
  expect item.status == :granted and due(item) == "05-15"
  expect alder.standing_on("05-01", story).to_chase.is_empty()
}

test "a transfer keeps an agreed day just if it keeps the clock" {
  first = agreed("03-10", "04-30")
  expect due(alder.plain_item_on("03-13", [first, transferred("03-12", "Alder Parks")])) == "04-30"

  item = alder.item_on("03-13", [first, transferred("03-12", "State Roads")])
  expect due(item) == "04-11" and is_dropped_by(item, "transferred")
}

test "the clock to produce drops a day that was agreed for the answer" {
  story: List<Text> = [agreed("03-10", each("04-30", "06-30")), granted("03-12")]
  item = alder.item_on("03-13", story)
  expect due(item) == "04-01" and is_dropped_by(item, "granted")

  again = alder.item_on("03-13", story + [agreed("03-12", "06-30")])
  expect due(again) == "06-30" and again.remarks == item.remarks
}

test "there's no remark if the new due date is no earlier than the agreed day" {
  expect due(alder.plain_item_on("03-13", [agreed("03-10", "04-01"), granted("03-12")])) == "04-01"

  // Only time that wasn't agreed is lost here.
  story = [
    agreed("03-03", "03-17"),
    extended("03-03", "03-23"),
    question("03-04"),
    clarified("03-04"),
  ]
  expect due(alder.plain_item_on("03-05", story)) == "03-18"
}

test "a restart drops a day that was agreed while the clock was stopped" {
  item = alder.item_on("03-11", [question("03-05"), agreed("03-10", "04-30"), clarified("03-10")])
  expect due(item) == "03-24" and is_dropped_by(item, "clarified")
}

test "stopped clocks are compared as if they ran on from the day of the event" {
  // The fee has put the agreed day off by two working days, and stops the new clock too.
  expect due(alder.plain_item_on("03-13", [
    agreed("03-09", "03-30"),
    fee("03-10"),
    granted("03-12"),
  ])) == "stopped"

  item = alder.item_on("03-13", [agreed("03-09", "03-31"), fee("03-10"), granted("03-12")])
  expect due(item) == "stopped" and is_dropped_by(item, "granted")
}

test "an agreed day is compared once it has been rolled off closed days" {
  item = alder.item_on("03-06", [agreed("03-04", "04-04"), transferred("03-06", "State Roads")])
  expect due(item) == "04-05" and is_dropped_by(item, "transferred")
}

test "a win or an order that drops an agreed day says so" {
  story: List<Text> = [appealed("03-17", "City Clerk"), granted("03-18"), agreed("03-20", "06-30")]
  won = alder.item_on("03-25", story + [ruled("03-25", "City Clerk", "allowed")])
  expect due(won) == "04-14" and is_dropped_by(won, "ruled")

  order = ordered("03-25", "City Clerk", "06-29")
  item = alder.item_on("03-25", story + [order])
  expect due(item) == "06-29" and is_dropped_by(item, "ruled")
  expect due(alder.plain_item_on("03-25", story + [order.replace("06-29", "06-30")])) == "06-30"
}

test "so does whatever ends a fee that restarts the clock" {
  place = alder.changed(`"pauses"`, `"restarts"`)
  story: List<Text> = [agreed("03-03", "04-30"), fee("03-04"), appealed("03-05", "City Clerk")]
  (kind, last) = each(
    ("fee_paid", paid("03-10")),
    ("fee_waived", waived("03-10")),
    ("ruled", ruled("03-10", "City Clerk", "allowed")),
  )
  item = place.item_on("03-11", story + [last])
  expect due(item) == "03-24" and is_dropped_by(item, kind)
}

test "a decision drops no agreed day, and leaves none for a later clock to drop" {
  story = [agreed("03-10", "06-30"), decided("03-11", "refused"), granted("03-12")]
  expect due(alder.plain_item_on("03-13", story)) == "04-01"
}

test "a restart can drop an agreed day that a pause would have moved past the calendar" {
  first = event("03-10", "extended", `"agreed": true, "until": "9999-12-31"`)
  item = alder.item_on("03-13", [first, question("03-11"), clarified("03-13")])
  expect due(item) == "03-27" and is_dropped_by(item, "clarified")
}

test "an agreed extension after the deadline leaves the right of appeal" {
  item = alder.item_on("03-18", [agreed("03-17", "04-30")])
  expect item.status == :refused_by_silence and due(item) == "03-16"
  expect described(item.rights) == ["City Clerk: silence of Alder Police, by 2026-04-15"]
  expect remarks(item) == [:late_extension]
}

test "a pause that moves an agreed day past the calendar has the file refused" {
  first = event("03-10", "extended", `"agreed": true, "until": "9999-12-31"`)
  expect alder.item_on("03-11", [first]).answer?.due == date("9999-12-31")
  expect alder.item_on("03-13", [first, fee("03-11"), paid("03-12")]) fails Mistake {
    request: "R",
    kind: :past_calendar,
  }
}

test "so does one that has rolled it past the calendar by the day of another extension" {
  // The pause moves the agreed day to 9999-12-31, which is closed here.
  place = alder
    .changed(`"2026-05-25"`, `"9999-12-31"`)
    .changed(`"10 working days", "ex`, `"14 days", "ex`)
  first = event("03-10", "extended", `"agreed": true, "until": "9999-12-30"`)
  story: List<Text> = [first, fee("03-11")]
  expect due(place.plain_item_on("03-12", story)) == "stopped"
  expect place.item_on("03-12", story + [event("03-12", "extended")]) fails Mistake {
    request: "R",
    kind: :past_calendar,
  }
}

test "a day that's agreed with an appeal body is when its ruling is due" {
  story = alder_appeal + [agreed_with("03-10", "City Clerk", "04-20")]
  item = alder.plain_item_on("04-20", story)
  expect item.status == :on_appeal and item.appeals[0].answer?.due == date("2026-04-20")
  expect item.rights.is_empty()

  late = alder.plain_item_on("04-21", story)
  expect late.status == :appeal_refused_by_silence
  expect described(late.rights) == ["Ombudsman: decision of Alder Police, at any time"]
}

test "an appeal body's agreed extension has to give its day too" {
  letter = event("03-10", "appeal_extended", `"body": "City Clerk", "agreed": true`)
  expect alder.item_on("03-11", alder_appeal + [letter]) fails Mistake {
    request: "R",
    kind: :agreement_without_day(date("2026-03-10")),
  }
}

test "an appeal body's agreed extension is ignored if it's late or adds no time" {
  late = alder.item_on("03-21", alder_appeal + [agreed_with("03-20", "City Clerk", "04-20")])
  expect late.status == :appeal_refused_by_silence and remarks(late) == [:late_extension]
  expect described(late.rights) == ["Ombudsman: decision of Alder Police, at any time"]

  item = alder.item_on("03-11", alder_appeal + [agreed_with("03-10", "City Clerk", "03-18")])
  expect item.appeals[0].answer?.due == date("2026-03-19") and remarks(item) == [:no_more_time]
}

test "an agreed day puts no deadline on a body that has none" {
  higher: List<Text> = [appealed("03-20", "Ombudsman"), agreed_with("03-23", "Ombudsman", "04-20")]
  item = alder.item_on("04-21", alder_appeal + higher)
  expect item.status == :on_appeal and item.appeals[0].answer is none
  expect remarks(item) == [:no_clock]
}

// The time to answer ends on Thursday, March 12, and the limit is a week later. A pause that moves
// the first to a weekend leaves the limit on Friday, March 20.
fn in_mixed_units(day: Str, events: [Text]) -> ItemStanding {
  place = city.changed(`"extend_by": "5 days"`, `"extend_by": "5 working days"`)
  place.item_on(day, events)
}

test "a pause cuts back only the time that wasn't agreed" {
  rest: List<Text> = [event("03-03", "extended"), fee("03-04"), paid("03-07")]
  expect due(in_mixed_units("03-07", rest)) == "03-20"
  expect due(in_mixed_units("03-07", rest + [agreed("03-02", "03-14")])) == "03-20"
  expect due(in_mixed_units("03-07", rest + [agreed("03-02", "03-18")])) == "03-21"
}

test "a day that's agreed during a pause takes none of the time that the pause gives" {
  story: List<Text> = [event("03-02", "extended"), fee("03-03"), paid("03-07")]
  expect due(in_mixed_units("03-07", story)) == "03-23"
  expect due(in_mixed_units("03-07", story + [agreed("03-06", "03-21")])) == "03-23"
}
