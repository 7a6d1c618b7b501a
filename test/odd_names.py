#!/usr/bin/env python3
# The runtime escapes an argument's byte FF as U+10FEFF, and escapes that code point too. This checks
# that the built program still takes each for what was typed.
import json
import os
import pathlib
import subprocess
import sys

project = pathlib.Path(__file__).resolve().parent.parent
sys.dont_write_bytecode = True
sys.path.insert(0, str(project / "demo"))
from servers import run_with_servers

day = json.loads((project / "demo/day.json").read_bytes())
day["messages"][0]["customer"] = "duka\U0010feff"
day["messages"][1]["customer"] = "duka\ufffd"

command = [os.environ["PROGRAM"], "2027-01-08", "--tables", project / "tables/gsm.json", "--json"]
for name, ids in [("duka\U0010feff".encode(), ["m1"]), (b"duka\xff", [])]:
    run = run_with_servers(command + ["--customer", name], day["messages"], day["receipts"],
                           stdout=subprocess.PIPE, check=True)
    assert [message["id"] for message in json.loads(run.stdout)["messages"]] == ids, name

run = run_with_servers(command + ["--customer", "duka\ufffd".encode()], day["messages"], day["receipts"],
                       capture_output=True)
assert (run.returncode, run.stdout) == (2, b"") and b"U+FFFD" in run.stderr, run
