#!/usr/bin/env python3
# Runs far more than a group of volunteers would record through the built program, $PROGRAM: many
# requests, a request with many items, and an item with a very long history.
import collections
import datetime
import json
import os
import subprocess

rules = {"jurisdictions": [{
    "name": "City",
    "agencies": ["Police"],
    "answer": {"within": "10 working days"},
    "produce": {"within": "20 days"},
    "fee": {"clock": "pauses", "reply_within": "30 days"},
    "appeals": [{"body": "Clerk", "file_within": "30 days"}],
}]}


def request(name, item_count, events, sent="2026-03-02"):
    items = [{"id": str(n)} for n in range(item_count)]
    return {"id": name, "agency": "Police", "sent": sent, "items": items, "events": events}


def release_even_items(item_count):
    return [{"date": "2026-03-05", "items": [str(n)], "event": "decided", "outcome": "released"}
            for n in range(0, item_count, 2)]


# Each day's fee is paid the next day, when another is demanded, so the clock never runs.
fees = []
for n in range(9000):
    day = str(datetime.date(2000, 1, 3) + datetime.timedelta(n))
    fees.append({"date": day, "items": ["0"], "event": "fee_paid"})
    fees.append({"date": day, "items": ["0"], "event": "fee_demanded", "amount": "$1"})

# A grant is made again and put off each day, which never moves its deadline.
grants = []
for n in range(9000):
    day = str(datetime.date(2000, 1, 3) + datetime.timedelta(n))
    grants.append({"date": day, "items": ["0"], "event": "granted", "in_part": True})
    grants.append({"date": day, "items": ["0"], "event": "promised", "until": "2030-01-01"})

# Another week is agreed each day, while that day's fee has the clock stopped.
agreements = []
for n in range(9000):
    day = str(datetime.date(2000, 1, 3) + datetime.timedelta(n))
    until = str(datetime.date(2000, 2, 1) + datetime.timedelta(7 * n))
    if n > 0:
        agreements.append({"date": day, "items": ["0"], "event": "fee_paid"})
    agreements.append({"date": day, "items": ["0"], "event": "fee_demanded", "amount": "$1"})
    agreements.append(
        {"date": day, "items": ["0"], "event": "extended", "agreed": True, "until": until})
agreements.append({"date": day, "items": ["0"], "event": "fee_paid"})

# Each day a fee is paid, and a second is waived, which leaves the right against the first.
waivers = []
for n in range(4500):
    day = str(datetime.date(2000, 1, 3) + datetime.timedelta(n))
    for last in ["fee_paid", "fee_waived"]:
        waivers.append({"date": day, "items": ["0"], "event": "fee_demanded", "amount": "$1"})
        waivers.append({"date": day, "items": ["0"], "event": last})

# Each day an appeal reopens the item, and a grant then drops the day that's agreed for the answer.
drops = []
for n in range(3000):
    day = str(datetime.date(2000, 1, 3) + datetime.timedelta(n))
    for fields in [{"event": "decided", "outcome": "partly_released"},
                   {"event": "appealed", "body": "Clerk"},
                   {"event": "ruled", "body": "Clerk", "outcome": "partly_allowed"},
                   {"event": "extended", "agreed": True, "until": "2030-01-01"},
                   {"event": "granted"},
                   {"event": "produced", "records": "the rest"}]:
        drops.append({"date": day, "items": ["0"], **fields})

# Each item is granted and late, and has a late fee, which didn't stop its clock.
every_item = [str(n) for n in range(4000)]
late = [{"date": "2026-02-03", "items": every_item, "event": "granted"},
        {"date": "2026-03-02", "items": every_item, "event": "fee_demanded", "amount": "$1"}]

requests = [request(f"R{n}", 10, release_even_items(10)) for n in range(5000)]
requests.append(request("wide", 4000, release_even_items(4000)))
requests.append(request("long", 1, fees, sent="2000-01-03"))
requests.append(request("put off", 1, grants, sent="2000-01-03"))
requests.append(request("waived", 1, waivers, sent="2000-01-03"))
requests.append(request("dropped", 1, drops, sent="2000-01-03"))
requests.append(request("agreed", 1, agreements, sent="2000-01-03"))
requests.append(request("late", 4000, late, sent="2026-02-02"))

for name, contents in [("rules.json", rules), ("history.json", {"requests": requests})]:
    with open(name, "w") as file:
        json.dump(contents, file)

command = [os.environ["PROGRAM"], "rules.json", "history.json", "--on", "2026-04-10"]
standing = json.loads(subprocess.check_output(command + ["--json"]))
statuses = collections.Counter(
    item["status"] for each in standing["requests"] for item in each["items"])
assert statuses == {
    "released": 27001, "refused_by_silence": 31002, "fee_due": 1, "awaiting_answer": 1}, statuses
[agreed] = standing["requests"][-2]["items"]
assert agreed["answer"]["due"] == until and agreed["remarks"] == [], agreed["remarks"][:3]
[waived] = standing["requests"][-4]["items"]
assert sum(right["about"] == "fee" for right in waived["lapsed_rights"]) == 4500
[dropped] = standing["requests"][-3]["items"]
assert [said["remark"] for said in dropped["remarks"]] == ["agreed_day_dropped"] * 3000
assert len(standing["lapsing"]) == 27000
assert len(standing["to_chase"]) == 4001 and len(standing["owed"]) == 4001
assert subprocess.check_output(command).count(b": 5 days left.") == 27000
