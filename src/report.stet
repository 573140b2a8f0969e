// Writes a standing for people to read, with what's urgent at the top.
import printf
import time { Date }
import ./appeal { Right, Subject }
import ./standing { ItemStanding, Owed, RequestStanding, Standing, Wait, Warning }
import ./track { Demand, Grant }

pub fn write(standing: Standing) -> Text {
  var lines: List<Text> = ["Standing on {standing.on}"]
  add_section(
    edit lines,
    "Rights of appeal that lapse within {standing.warning_days.with_noun("day", "days")}",
    standing.lapsing.map(warning_line),
  )

  add_section(edit lines, "Silence that counts as refusal", about_items(standing, silence_lines))

  chases = about_items(standing, item => chase_lines(item, standing.on))
  if not chases.is_empty() { add_section(edit lines, "Records to chase", chases) }

  owed = standing.owed.map(owed_line)
  if not owed.is_empty() {
    add_section(edit lines, "Replies and fees that you owe", owed)
  }

  remarks = about_items(standing, remark_lines)
  if not remarks.is_empty() { add_section(edit lines, "Events to check", remarks) }

  for request in standing.requests {
    add_section(
      edit lines,
      "{titled(request.id, request.title)}, sent {request.sent}",
      request.items.flat_map(item_lines),
    )
  }

  // Much of this text is copied from other people's letters.
  lines.map(line => printf.replace_control_chars(line) + "\n").join("")
}

fn add_section(edit lines: List<Text>, heading: Str, body: [Text]) {
  lines.push("")
  lines.push(heading)
  if body.is_empty() { lines.push("  None.") }
  for line in body { lines.push("  {line}") }
}

// Gathers lines from all of the items, each led by the ids of its request and its item.
fn about_items(standing: Standing, lines_of: fn(ItemStanding) -> List<Text>) -> List<Text> {
  var lines = List<Text>()
  for request in standing.requests {
    for item in request.items {
      for line in lines_of(item) { lines.push("{request.id}/{item.id}: {line}") }
    }
  }

  lines
}

fn warning_line(warning: Warning) -> Text {
  "{warning.request}/{warning.item}: {time_left(warning.days_left)}. {open_right(warning.right)}"
}

fn owed_line(owed: Owed) -> Text {
  "{owed.request}/{owed.item}: {time_left(owed.days_left)}. {demand_line(owed.demand)}"
}

fn time_left(days: Int) -> Text {
  if days == 0 { return "LAST DAY" }
  "{days.abs().with_noun("day", "days")} {if days < 0 { "late" } else { "left" }}"
}

fn silence_lines(item: ItemStanding) -> List<Text> {
  // A right against silence can outlast its clock, as it does after a late transfer.
  var missed =
    item.rights.filter(right => right.ground == :silence).map(right => (right.agency, right.date))
  if item.answer is some(Wait { state: :refused_by_silence, due: some(due) }) {
    missed.push_unique((item.agency, due))
  }

  var lines = missed.map(((agency, due)) => {
    is_on_records = item.grant is not none and item.answer?.due == due
    "{agency} had to {if is_on_records { "send the records" } else { "answer" }} by {due}."
  })

  for appeal in item.appeals {
    if appeal.answer is some(Wait { state: :refused_by_silence, due: some(due) }) {
      lines.push("{appeal.body} had to rule by {due}.")
    }
  }

  lines
}

fn chase_lines(item: ItemStanding, on: Date) -> List<Text> {
  if item.needs_chasing(on) { [holder_lines(item).join(" ")] } else { [] }
}

fn remark_lines(item: ItemStanding) -> List<Text> {
  item.remarks.map(each => "\"{each.event}\" of {each.date}: {each.remark.message}.")
}

// Says who has the item, and what's due from them.
fn holder_lines(item: ItemStanding) -> List<Text> {
  holder = "With {item.agency}."
  wait = item.answer else return [holder]
  grant = item.grant else return ["{holder} {clock("An answer is", "An answer was", wait)}"]
  ["{holder} {clock("Records are", "Records were", wait)}", grant_line(grant)]
}

fn item_lines(item: ItemStanding) -> List<Text> {
  var details = holder_lines(item)
  for demand in item.demands { details.push(demand_line(demand)) }
  for arrival in item.arrivals { details.push("Arrived {arrival.date}: {arrival.records}") }
  for ruling in item.rulings {
    outcome = ruling.outcome.name.replace("_", " ")
    details.push(
      "{ruling.body} {outcome} the appeal over {subject(ruling.about, ruling.agency)} on {ruling.date}."
    )
  }

  for appeal in item.appeals {
    filed =
      "Appealed to {appeal.body} on {appeal.filed} over {subject(appeal.about, appeal.agency)}."
    details.push(
      if appeal.answer is some(wait) {
        "{filed} {clock("A ruling is", "A ruling was", wait)}"
      } else {
        filed
      }
    )
  }

  for right in item.rights { details.push(open_right(right)) }
  for right in item.lapsed_rights {
    details.push("Lapsed: an appeal to {right.body} {limit(right)} against {ground(right)}.")
  }

  ["{titled(item.id, item.description)} [{item.status.label}]"] + details.map(line => "    {line}")
}

fn titled(id: Str, title: Str) -> Text {
  if title.is_empty() { id } else { "{id}: {title}" }
}

fn clock(in_time: Str, missed: Str, wait: Wait) -> Text {
  due = wait.due else return "The clock is stopped."
  "{if wait.state == :running { in_time } else { missed }} due by {due}."
}

fn grant_line(grant: Grant) -> Text {
  promise = if grant.promised is some(day) { ", and promised by {day}" } else { "" }
  "Granted{if grant.in_part { " in part" } else { "" }} on {grant.date}{promise}."
}

fn demand_line(demand: Demand) -> Text {
  task = match demand.kind {
    :clarification => "Reply to the question"
    :fee => "Pay the fee"
  }

  by = if demand.reply_by is some(day) { " by {day}" } else { "" }
  "{task} of {demand.date}{by}{if demand.detail.is_empty() { "." } else { ": {demand.detail}" }}"
}

fn open_right(right: Right) -> Text {
  "Appeal to {right.body} {limit(right)} against {ground(right)}."
}

fn limit(right: Right) -> Text {
  if right.last_day is some(day) { "by {day}" } else { "at any time" }
}

fn subject(about: Subject, agency: Str) -> Text { "the {about} of {agency}" }

fn ground(right: Right) -> Text {
  about = subject(right.about, right.agency)
  match right.ground {
    :silence => "{about} since {right.date}"
    :fee | :decision => "{about} on {right.date}"
    :ruling => "the ruling of {right.date} on {about}"
    :no_ruling => "the lack of a ruling since {right.date} on {about}"
  }
}
