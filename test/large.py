#!/usr/bin/env python3
# Runs far more than a group of volunteers would record through the built program, $PROGRAM. Each
# function marked @history builds one kind of large history, and says what's expected of it.
import collections
import datetime
import json
import os
import subprocess

RULES = {"jurisdictions": [{
    "name": "City",
    "agencies": ["Police"],
    "answer": {"within": "10 working days"},
    "produce": {"within": "20 days"},
    "fee": {"clock": "pauses", "reply_within": "30 days"},
    "appeals": [{"body": "Clerk", "file_within": "30 days"}],
}]}
REPORT_DAY = "2026-04-10"
LONG_AGO = datetime.date(2000, 1, 3)

histories = []


def history(function):
    histories.append(function)
    return function


def request(name, sent, item_count, events):
    items = [{"id": str(n)} for n in range(item_count)]
    return {"id": name, "agency": "Police", "sent": str(sent), "items": items, "events": events}


def event(day, kind, items=("0",), **fields):
    return {"date": str(day), "items": list(items), "event": kind, **fields}


def days(count):
    return [LONG_AGO + datetime.timedelta(n) for n in range(count)]


# Expects that many items with each status, and that many entries in each of the standing's lists.
# Returns the first item's standing.
def check(requests, statuses, lapsing=0, to_chase=0, owed=0):
    for name, contents in [("rules.json", RULES), ("history.json", {"requests": requests})]:
        with open(name, "w") as file:
            json.dump(contents, file)

    command = [os.environ["PROGRAM"], "rules.json", "history.json", "--on", REPORT_DAY]
    standing = json.loads(subprocess.check_output(command + ["--json"]))
    items = [item for each in standing["requests"] for item in each["items"]]
    found = collections.Counter(item["status"] for item in items)
    assert found == statuses, found
    sizes = [len(standing[name]) for name in ["lapsing", "to_chase", "owed"]]
    assert sizes == [lapsing, to_chase, owed], sizes

    # The only rights that are about to lapse are those of `half_released`.
    assert subprocess.check_output(command).count(b": 5 days left.") == lapsing
    return items[0]


# The same, for one item that was requested long ago.
def check_item(events, status, **list_sizes):
    return check([request("R", LONG_AGO, 1, events)], {status: 1}, **list_sizes)


# Every other item is released. The rest were due on March 16, and can be appealed through April 15.
def half_released(name, item_count):
    releases = [event("2026-03-05", "decided", [str(n)], outcome="released")
                for n in range(0, item_count, 2)]
    return request(name, "2026-03-02", item_count, releases)


@history
def many_requests():
    request_count, item_count = 5000, 10
    requests = [half_released(f"R{n}", item_count) for n in range(request_count)]
    half = request_count * item_count // 2
    check(requests, {"released": half, "refused_by_silence": half}, lapsing=half)


@history
def one_request_with_many_items():
    item_count = 4000
    half = item_count // 2
    check([half_released("R", item_count)], {"released": half, "refused_by_silence": half},
          lapsing=half)


# Each item is granted and late, and has a late fee, which didn't stop its clock.
@history
def many_late_grants():
    count = 4000
    every_item = [str(n) for n in range(count)]
    events = [event("2026-02-03", "granted", every_item),
              event("2026-03-02", "fee_demanded", every_item, amount="$1")]
    check([request("R", "2026-02-02", count, events)], {"refused_by_silence": count},
          to_chase=count, owed=count)


# Each day's fee is paid the next day, when another is demanded, so the clock never runs.
@history
def endless_fees():
    events = []
    for day in days(9000):
        events += [event(day, "fee_paid"), event(day, "fee_demanded", amount="$1")]

    check_item(events, "fee_due", owed=1)


# A grant is made again and put off each day, which never moves its deadline.
@history
def endless_grants():
    events = []
    for day in days(9000):
        events += [event(day, "granted", in_part=True), event(day, "promised", until="2030-01-01")]

    check_item(events, "refused_by_silence", to_chase=1)


# Another week is agreed each day, while that day's fee has the clock stopped.
@history
def endless_agreements():
    count = 9000
    agreed_days = [str(datetime.date(2000, 2, 1) + datetime.timedelta(weeks=n))
                   for n in range(count)]
    events = []
    for day, until in zip(days(count), agreed_days):
        if day != LONG_AGO:
            events.append(event(day, "fee_paid"))
        events += [event(day, "fee_demanded", amount="$1"),
                   event(day, "extended", agreed=True, until=until)]
    events.append(event(max(days(count)), "fee_paid"))

    item = check_item(events, "awaiting_answer")
    assert item["answer"]["due"] == max(agreed_days), item["answer"]
    assert item["remarks"] == [], item["remarks"][:3]


# Each day a fee is paid, and a second is waived, which leaves the right against the first.
@history
def endless_waivers():
    count = 4500
    events = []
    for day in days(count):
        events += [event(day, "fee_demanded", amount="$1"), event(day, "fee_paid"),
                   event(day, "fee_demanded", amount="$1"), event(day, "fee_waived")]

    item = check_item(events, "refused_by_silence")
    assert sum(right["about"] == "fee" for right in item["lapsed_rights"]) == count


# Each day an appeal reopens the item, and a grant then drops the day that's agreed for the answer.
@history
def endless_dropped_agreements():
    count = 3000
    events = []
    for day in days(count):
        events += [event(day, "decided", outcome="partly_released"),
                   event(day, "appealed", body="Clerk"),
                   event(day, "ruled", body="Clerk", outcome="partly_allowed"),
                   event(day, "extended", agreed=True, until="2030-01-01"),
                   event(day, "granted"),
                   event(day, "produced", records="the rest")]

    item = check_item(events, "released")
    assert [said["remark"] for said in item["remarks"]] == ["agreed_day_dropped"] * count


for run in histories:
    run()
