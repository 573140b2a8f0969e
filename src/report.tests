import ./stories { appealed, city, decided, event, fee, question, ruled, transferred }

fn has_line(day: Str, events: [Text], line: Str) -> Bool {
  write(city.standing_on(day, events)).lines().any(each => each.trim() == line)
}

test "a quiet report says that nothing is urgent" {
  expect write(city.standing_on("03-05", [question("03-04")])) == """
    Standing on 2026-03-05

    Rights of appeal that lapse within 14 days
      None.

    Silence that counts as refusal
      None.

    R, sent 2026-03-02
      a [awaiting your clarification]
          With Police. The clock is stopped.
          Reply to the question of 2026-03-04.
      b [awaiting an answer]
          With Police. An answer is due by 2026-03-12.

    """
}

test "the last day stands out, and a lapsed right is still shown" {
  appeal = "to Clerk by 2026-04-11 against the silence of Police since 2026-03-12."
  expect has_line("04-11", [], "R/a: LAST DAY. Appeal {appeal}")
  expect has_line("04-12", [], "Lapsed: an appeal {appeal}")
}

test "silence still counts as refusal after a late transfer" {
  late = transferred("03-13", each("Roads", "Parks"))
  expect has_line("03-16", [late], "R/a: Police had to answer by 2026-03-12.")
}

test "a ruling is shown with the right that it gives" {
  story: List<Text> = [
    decided("03-05", "refused"),
    appealed("03-10", "Clerk"),
    ruled("03-15", "Clerk", "partly_allowed"),
  ]
  expect has_line(
    "03-16",
    story,
    "Clerk partly allowed the appeal over the decision of Police on 2026-03-15.",
  )
  expect has_line(
    "03-16",
    story,
    "Appeal to Ombudsman by 2026-05-15 against the ruling of 2026-03-15 on the decision of Police.",
  )
}

test "text from a letter can't add a line or control the terminal" {
  batch = event("03-04", "delivered", `"records": "a\nb\u001b[2J"`)
  expect has_line("03-05", [batch], "Arrived 2026-03-04: a\u{FFFD}b\u{FFFD}[2J")
}

test "what's owed is shown with the days left or late" {
  task = "Pay the fee of 2026-03-05 by 2026-03-19: $45"
  expect has_line("03-18", [fee("03-05")], "Replies and fees that you owe")
  expect has_line("03-18", [fee("03-05")], "R/a: 1 day left. {task}")
  expect has_line("03-19", [fee("03-05")], "R/a: LAST DAY. {task}")
  expect has_line("03-21", [fee("03-05")], "R/a: 2 days late. {task}")
}
