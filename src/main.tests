// These tests run the real main on a simulated machine.
import server/scenarios { CommandResult, run_command, write_file }
import ./stories

const requests = `
  {"requests": [{"id": "R", "agency": "Police", "sent": "2026-03-02", "items": [{"id": "a"}]}]}
  `

const sample_rules: [u8] = embed "../sample/rules.json"
const sample_history: [u8] = embed "../sample/history.json"
const sample_report: [u8] = embed "../sample/report.txt"

fn with_tool(scene: fn()) {
  scenarios.run(
    main,
    autostart: false,
    files: [("rules", stories.rules), ("history", requests)],
    scene,
  )
}

fn refusal(message: Str) -> CommandResult {
  CommandResult { exit_code: 2, stderr: "records-standing: {message}\n" }
}

test "the sample gives its report" with scenarios {
  with_tool(() => {
    write_file("rules", sample_rules)
    write_file("history", sample_history)
    expect run_command("rules history --on 2026-04-08")
      == CommandResult { stdout: sample_report.utf8_lossy() }
  })
}

test "the standing is printed as JSON" with scenarios {
  with_tool(() => {
    printed = json.parse(run_command("rules history --json --on 2026-03-13").stdout)
    item = printed.at("requests").item(0).at("items").item(0)
    expect item.at("status").text() == "refused_by_silence"
    expect item.at("answer").at("due").text() == "2026-03-12"
  })
}

test "JSON gives a grant, the records to chase and what's owed" with scenarios {
  with_tool(() => {
    write_file("rules", sample_rules)
    write_file("history", sample_history)
    printed = json.parse(run_command("rules history --json --on 2026-04-08 --within 46").stdout)
    item = printed.at("requests").item(0).at("items").item(4)
    expect item.at("status").text() == "granted"
    expect item.at("grant").at("date").text() == "2026-03-13"
    expect not item.at("grant").at("in_part").bool()
    expect item.at("grant").at("promised").text() == "2026-04-06"

    chase = printed.at("to_chase").item(0)
    expect chase.at("request").text() == "cameras" and chase.at("item").text() == "5"

    owed = printed.at("owed").item(0)
    expect owed.at("request").text() == "cameras" and owed.at("item").text() == "4"
    expect owed.at("days_left").int() == 46
    expect owed.at("demand").at("reply_by").text() == "2026-05-24"
  })
}

test "an agreed day that's dropped is in the report and in the JSON" with scenarios {
  with_tool(() => {
    agreed = stories.event("03-10", "extended", `"agreed": true, "until": "2026-06-30"`)
    events = "\"events\": [{agreed}, {stories.event("03-12", "granted")}], \"items\""
    write_file("history", requests.replace(`"items"`, events))
    expect run_command("rules history --on 2026-03-13").stdout.contains(
      `R/a: "granted" of 2026-03-12: followed, but the agreed day was dropped: record the agreement again if it still holds.`
    )

    printed = json.parse(run_command("rules history --json --on 2026-03-13").stdout)
    said = printed.at("requests").item(0).at("items").item(0).at("remarks").item(0)
    expect said.at("remark").text() == "agreed_day_dropped"
  })
}

test "--within sets how early a right is warned of" with scenarios {
  with_tool(() => {
    expect run_command("rules history --json --on 2026-03-13 --within 29").stdout
      .contains("days_left")
    expect not run_command("rules history --json --on 2026-03-13 --within 28").stdout
      .contains("days_left")
  })
}

test "bad input is refused with the file and the reason" with scenarios {
  with_tool(() => {
    expect run_command("rules x") == refusal(`"x": no such file or folder`)
    expect run_command("rules history --on 2026-02-30").exit_code == 2

    write_file("bad", stories.rules.replace("Roads", "Parks"))
    expect run_command("bad history") == refusal(`bad: the agency "Parks" is listed twice`)

    write_file("bad", requests.replace("2026-03-02", "March 2"))
    expect run_command("rules bad")
      == refusal(`bad: "requests[0].sent": must be a date, such as 2026-01-02`)

    write_file("bad", requests.replace("Police", "Water"))
    expect run_command("rules bad")
      == refusal(`bad: request "R": no jurisdiction lists the agency "Water"`)

    agreed = stories.event("03-10", "extended", `"agreed": true`)
    write_file("bad", requests.replace(`"items"`, "\"events\": [{agreed}], \"items\""))
    expect run_command("rules bad")
      == refusal(`bad: request "R": the extension of 2026-03-10 is agreed, but has no "until"`)

    write_file("bad", requests.replace("2026-03-02", "9999-12-30"))
    expect run_command("rules bad")
      == refusal(`bad: request "R": a deadline falls after the year 9999`)
  })
}
