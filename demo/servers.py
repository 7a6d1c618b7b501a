"""Stands in for the gateway and the carrier while it runs a command.

    python3 demo/servers.py PROGRAM ARGUMENTS...
"""
import datetime
import functools
import http.server
import json
import os
import pathlib
import subprocess
import sys
import threading
import urllib.parse

PAGE_SIZE = 2000


def moment(text):
    return datetime.datetime.fromisoformat(text.replace("Z", "+00:00"))


def times_of(item):
    if "parts" not in item:
        return [item["submitted_at"]]
    return [item["accepted_at"]] + [part["submitted_at"] for part in item["parts"]]


def run_with_servers(command, messages, receipts, **options):
    @functools.cache
    def select(path, start, end):
        start, end = moment(start), moment(end)
        items = {"/messages": messages, "/receipts": receipts}[path]
        return [item for item in items if any(start <= moment(at) < end for at in times_of(item))]

    class Handler(http.server.BaseHTTPRequestHandler):
        def do_GET(self):
            url = urllib.parse.urlsplit(self.path)
            query = dict(urllib.parse.parse_qsl(url.query))
            items = select(url.path, query["from"], query["to"])
            first = int(query.get("cursor", 0))
            end = first + PAGE_SIZE
            page = {"items": items[first:end], "next": str(end) if end < len(items) else None}
            body = json.dumps(page).encode()
            self.send_response(200)
            self.send_header("Content-Length", str(len(body)))
            self.end_headers()
            self.wfile.write(body)

        def log_message(self, *_):
            pass

    with http.server.ThreadingHTTPServer(("127.0.0.1", 0), Handler) as server:
        threading.Thread(target=server.serve_forever, daemon=True).start()
        url = f"http://127.0.0.1:{server.server_port}"
        settings = dict(GATEWAY_URL=url, GATEWAY_TOKEN="demo", CARRIER_URL=url, CARRIER_TOKEN="demo")
        try:
            return subprocess.run(command, env={**os.environ, **settings}, **options)
        finally:
            server.shutdown()


if __name__ == "__main__":
    day = json.loads(pathlib.Path(__file__).with_name("day.json").read_bytes())
    sys.exit(run_with_servers(sys.argv[1:], day["messages"], day["receipts"]).returncode)
