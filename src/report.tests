import ./stories {
  alder, appealed, city, decided, event, fee, granted_until, question, ruled, transferred,
}

fn has_line(day: Str, events: [Text], line: Str) -> Bool {
  write(city.standing_on(day, events)).lines().any(each => each.trim() == line)
}

test "a quiet report says that nothing is urgent" {
  expect write(city.standing_on("03-05", [question("03-04")])) == """
    Standing on 2026-03-05

    Rights of appeal that lapse within 14 days
      None.

    Silence that counts as refusal
      None.

    R, sent 2026-03-02
      a [awaiting your clarification]
          With Police. The clock is stopped.
          Reply to the question of 2026-03-04.
      b [awaiting an answer]
          With Police. An answer is due by 2026-03-12.

    """
}

test "the last day stands out, and a lapsed right is still shown" {
  appeal = "to Clerk by 2026-04-11 against the silence of Police since 2026-03-12."
  expect has_line("04-11", [], "R/a: LAST DAY. Appeal {appeal}")
  expect has_line("04-12", [], "Lapsed: an appeal {appeal}")
}

test "silence still counts as refusal after a late transfer" {
  late = transferred("03-13", each("Roads", "Parks"))
  expect has_line("03-16", [late], "R/a: Police had to answer by 2026-03-12.")
}

test "a ruling is shown with the right that it gives" {
  story: List<Text> = [
    decided("03-05", "refused"),
    appealed("03-10", "Clerk"),
    ruled("03-15", "Clerk", "partly_allowed"),
  ]
  expect has_line(
    "03-16",
    story,
    "Clerk partly allowed the appeal over the decision of Police on 2026-03-15.",
  )
  expect has_line(
    "03-16",
    story,
    "Appeal to Ombudsman by 2026-05-15 against the ruling of 2026-03-15 on the decision of Police.",
  )
}

test "text from a letter can't add a line or control the terminal" {
  batch = event("03-04", "delivered", `"records": "a\nb\u001b[2J"`)
  expect has_line("03-05", [batch], "Arrived 2026-03-04: a\u{FFFD}b\u{FFFD}[2J")
}

test "what's owed is shown with the days left or late" {
  task = "Pay the fee of 2026-03-05 by 2026-03-19: $45"
  expect has_line("03-18", [fee("03-05")], "Replies and fees that you owe")
  expect has_line("03-18", [fee("03-05")], "R/a: 1 day left. {task}")
  expect has_line("03-19", [fee("03-05")], "R/a: LAST DAY. {task}")
  expect has_line("03-21", [fee("03-05")], "R/a: 2 days late. {task}")
}

test "the report shows each grant, and the records to chase in the items' order" {
  story = [event("03-09", "granted", `"in_part": true`, `"b"`), granted_until("03-20", "03-27")]
  expect write(alder.standing_on("03-31", story)) == """
    Standing on 2026-03-31

    Rights of appeal that lapse within 14 days
      R/b: 8 days left. Appeal to City Clerk by 2026-04-08 against the decision of Alder Police on 2026-03-09.

    Silence that counts as refusal
      R/a: Alder Police had to answer by 2026-03-16.
      R/b: Alder Police had to send the records by 2026-03-30.

    Records to chase
      R/a: With Alder Police. Records are due by 2026-04-09. Granted on 2026-03-20, and promised by 2026-03-27.
      R/b: With Alder Police. Records were due by 2026-03-30. Granted in part on 2026-03-09.

    R, sent 2026-03-02
      a [granted]
          With Alder Police. Records are due by 2026-04-09.
          Granted on 2026-03-20, and promised by 2026-03-27.
          Appeal to City Clerk by 2026-04-15 against the silence of Alder Police since 2026-03-16.
      b [refused by silence]
          With Alder Police. Records were due by 2026-03-30.
          Granted in part on 2026-03-09.
          Appeal to City Clerk by 2026-04-08 against the decision of Alder Police on 2026-03-09.
          Appeal to City Clerk by 2026-04-29 against the silence of Alder Police since 2026-03-30.

    """
  expect alder.standing_on("03-31", story).to_chase.map(chase => chase.item) == ["a", "b"]
}
