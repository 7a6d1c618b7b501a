#!/usr/bin/env python3
# Runs the built program over real sockets on a busy day, whose answers are known because the day is
# made from them. Parts are counted here by encoding each text. An argument sets the day's size.
import collections
import datetime
import json
import os
import pathlib
import random
import subprocess
import sys

project = pathlib.Path(__file__).resolve().parent.parent
sys.dont_write_bytecode = True
sys.path.insert(0, str(project / "demo"))
from servers import run_with_servers

message_count = int(sys.argv[1]) if len(sys.argv) > 1 else 30_000
midnight = datetime.datetime.fromisoformat("2027-01-08T00:00:00+03:00")
rng = random.Random(1)


def count_parts(text):
    if set(text) <= set("a€"):
        data = text.replace("€", "\x1be").encode()
        single, per_part, unit, starts_pair = 160, 153, 1, lambda byte: byte == 0x1B
    else:
        data = text.encode("utf-16-be")
        single, per_part, unit, starts_pair = 140, 134, 2, lambda byte: 0xD8 <= byte <= 0xDB
    if len(data) <= single:
        return 1
    parts = at = 0
    while at < len(data):
        at += per_part
        if at < len(data) and starts_pair(data[at - unit]):
            at -= unit
        parts += 1
    return parts


def outcome(statuses):
    if statuses == {"DELIVRD"}:
        return "whole"
    if statuses == {"UNDELIV"}:
        return "failed"
    return "partial" if statuses >= {"DELIVRD", "UNDELIV"} else "unresolved"


messages, receipts = [], []
expected = collections.defaultdict(collections.Counter)
for i in range(message_count):
    # The first text is as long as a message can be.
    text = "a" * 153 * 255 if i == 0 else "".join(
        rng.choices("a" + rng.choice("a€ũ😀"), weights=[9, 1], k=rng.randrange(330)))
    at = midnight + datetime.timedelta(days=i / message_count)
    needed, extra = count_parts(text), int(rng.random() < 0.01)
    parts, statuses = [], set()
    for number in range(1, needed + 1):
        # Each identifier comes round again every ten minutes, and the carrier drops the seconds.
        carrier_id = f"{i % (message_count // 144)}-{number}"
        parts.append({"number": number, "carrier_id": carrier_id, "submitted_at": at.isoformat()})
        status = rng.choices(["DELIVRD", "UNDELIV", "ENROUTE"], weights=[8, 1, 1])[0]
        statuses.add(status)
        minute = at.replace(second=0, microsecond=0).isoformat()
        receipts += [{"id": carrier_id, "submitted_at": minute, "status": word}
                     for word in ("ACCEPTD", status)]

    customer = f"customer {rng.randrange(50)}"
    messages.append({
        "id": f"m{i}", "customer": customer, "accepted_at": at.isoformat(), "text": text,
        "price_per_part": 0.25, "billed_parts": needed + extra, "part_count": needed, "parts": parts,
    })
    expected[customer].update({
        "messages": 1, outcome(statuses): 1, "billed": 0.25 * (needed + extra),
        "overcharge": 0.25 * extra, "wording_cost": 0.25 * (needed - count_parts("a" * len(text))),
    })
rng.shuffle(receipts)

command = [os.environ["PROGRAM"], "2027-01-08", "--tables", project / "tables/gsm.json", "--json"]
run = run_with_servers(command, messages, receipts, stdout=subprocess.PIPE, check=True)
report = json.loads(run.stdout)

assert report["unknown_receipts"] == report["ambiguous_receipts"] == []
assert [customer["name"] for customer in report["customers"]] == sorted(expected)
for customer in report["customers"]:
    charges = customer["totals"].pop("charges")
    assert collections.Counter(**customer["totals"], **charges) == expected[customer["name"]], customer
