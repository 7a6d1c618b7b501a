#!/usr/bin/env python3
# Runs the built program over real sockets on a busy day, whose answers are known because the day is
# made from them. Parts are counted here by encoding each text. An argument sets the day's size.
import collections
import datetime
import json
import os
import pathlib
import random
import subprocess
import sys
import tempfile

project = pathlib.Path(__file__).resolve().parent.parent
sys.dont_write_bytecode = True
sys.path.insert(0, str(project / "demo"))
from servers import run_with_servers

message_count = int(sys.argv[1]) if len(sys.argv) > 1 else 30_000
midnight = datetime.datetime.fromisoformat("2027-01-08T00:00:00+03:00")
rng = random.Random(1)
replacements = {"ũ": "a", "…": "aaa", "€": "a"}


def count_parts(text):
    if set(text) <= set("a€"):
        data = text.replace("€", "\x1be").encode()
        single, per_part, unit, starts_pair = 160, 153, 1, lambda byte: byte == 0x1B
    else:
        data = text.encode("utf-16-be")
        single, per_part, unit, starts_pair = 140, 134, 2, lambda byte: 0xD8 <= byte <= 0xDB
    if len(data) <= single:
        return 1
    parts = at = 0
    while at < len(data):
        at += per_part
        if at < len(data) and starts_pair(data[at - unit]):
            at -= unit
        parts += 1
    return parts


def advice(text, needed):
    listed = sorted(set(text) & set(replacements))
    choices = [[], [character for character in listed if character != "€"], listed]
    counts = [count_parts(text.translate({ord(c): replacements[c] for c in characters}))
              for characters in choices]
    parts = min(counts)
    if parts == needed:
        return None
    return {"characters": choices[counts.index(parts)], "parts": parts, "saving": 0.25 * (needed - parts)}


def rows(shares):
    ordered = sorted(shares.items(), key=lambda share: (-sum(share[1]), share[0]))
    return [{"characters": list(characters), "messages": len(amounts), "amount": sum(amounts)}
            for characters, amounts in ordered]


def outcome(statuses):
    if statuses == {"DELIVRD"}:
        return "whole"
    if statuses == {"UNDELIV"}:
        return "failed"
    return "partial" if statuses >= {"DELIVRD", "UNDELIV"} else "unresolved"


messages, receipts = [], []
expected = collections.defaultdict(collections.Counter)
rewordings = []
saved, unreplaced = (collections.defaultdict(lambda: collections.defaultdict(list)) for _ in range(2))
for i in range(message_count):
    # The first two texts are as long as a message can be, in GSM and in Unicode.
    text = ["a" * 153 * 255, "ũ…" * (67 * 255 // 2)][i] if i < 2 else "".join(
        rng.choices(["a", rng.choice("a€ũ😀"), rng.choice("aaaa€…")], weights=[88, 10, 2],
                    k=rng.randrange(330)))
    at = midnight + datetime.timedelta(days=i / message_count)
    needed, extra = count_parts(text), int(rng.random() < 0.01)
    parts, statuses = [], set()
    for number in range(1, needed + 1):
        # Each identifier comes round again every ten minutes, and the carrier drops the seconds.
        carrier_id = f"{i % (message_count // 144)}-{number}"
        parts.append({"number": number, "carrier_id": carrier_id, "submitted_at": at.isoformat()})
        status = rng.choices(["DELIVRD", "UNDELIV", "ENROUTE"], weights=[8, 1, 1])[0]
        statuses.add(status)
        minute = at.replace(second=0, microsecond=0).isoformat()
        receipts += [{"id": carrier_id, "submitted_at": minute, "status": word}
                     for word in ("ACCEPTD", status)]

    customer = f"customer {rng.randrange(50)}"
    messages.append({
        "id": f"m{i}", "customer": customer, "accepted_at": at.isoformat(), "text": text,
        "price_per_part": 0.25, "billed_parts": needed + extra, "part_count": needed, "parts": parts,
    })
    wording_cost = 0.25 * (needed - count_parts("a" * len(text)))
    expected[customer].update({
        "messages": 1, outcome(statuses): 1, "billed": 0.25 * (needed + extra),
        "overcharge": 0.25 * extra, "wording_cost": wording_cost,
    })

    rewording = advice(text, needed)
    rewordings.append(rewording)
    if rewording:
        saved[customer][tuple(rewording["characters"])].append(rewording["saving"])
    left = wording_cost - (rewording["saving"] if rewording else 0)
    if left > 0 and "😀" in text:
        unreplaced[customer][("😀",)].append(left)
rng.shuffle(receipts)

command = [os.environ["PROGRAM"], "2027-01-08", "--tables", project / "tables/gsm.json", "--json"]
run = run_with_servers(command, messages, receipts, stdout=subprocess.PIPE, check=True)
report = json.loads(run.stdout)

with tempfile.NamedTemporaryFile("w") as file:
    json.dump([{"from": character, "to": to} for character, to in replacements.items()], file)
    file.flush()
    run = run_with_servers(command + ["--replacements", file.name], messages, receipts,
                           stdout=subprocess.PIPE, check=True)
advised = json.loads(run.stdout)

# With its advice taken out, the second report is the first.
assert [message.pop("rewording") for message in advised["messages"]] == rewordings
for customer in advised["customers"]:
    assert customer.pop("savings") == rows(saved[customer["name"]]), customer
    assert customer.pop("unreplaced") == rows(unreplaced[customer["name"]]), customer
assert advised == report

# One customer's report is their share of the first. Their name is the start of ten others.
name = "customer 1"
run = run_with_servers(command + ["--customer", name], messages, receipts,
                       stdout=subprocess.PIPE, check=True)
[row] = [customer for customer in report["customers"] if customer["name"] == name]
assert json.loads(run.stdout) == {
    "totals": row["totals"], "customers": [row],
    "messages": [message for message in report["messages"] if message["customer"] == name],
}

assert report["unknown_receipts"] == report["ambiguous_receipts"] == []
assert [customer["name"] for customer in report["customers"]] == sorted(expected)
for customer in report["customers"]:
    charges = customer["totals"].pop("charges")
    assert collections.Counter(**customer["totals"], **charges) == expected[customer["name"]], customer
