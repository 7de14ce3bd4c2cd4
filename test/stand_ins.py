"""Stand-ins for the old register and the new service, written from README.md."""
import csv
import http.server
import io
import json
import os
import subprocess
import threading
import time
import urllib.parse

PAGE_SIZE = 1000
TOKEN = "placeholder-token"


def label(place):
    return f"{place['section']}/{place['number']}"


class Servers(http.server.ThreadingHTTPServer):
    """Both start empty, at /old and /new on one port, and run until the `with` block ends."""

    def __init__(self, port=None):
        super().__init__(("127.0.0.1", port or int(os.environ["PORT"])), Handler)
        self.url = f"http://127.0.0.1:{self.server_port}"
        self.rows = []
        self.sections = []
        self.graves = {}  # by label, such as A/1
        self.untraced = {}  # by record
        self.saves = []  # a label for each time that a grave was saved
        self.revision = 0

    def __enter__(self):
        threading.Thread(target=self.serve_forever, daemon=True).start()
        return self

    def __exit__(self, *_):
        self.shutdown()
        self.server_close()

    def page(self, path, start):
        if path == "/new/sections":
            return {"revision": self.revision, "sections": self.sections}
        if path == "/old/burials":
            key, items, heading = "burials", self.rows, {"total": len(self.rows)}
        else:
            key = path.removeprefix("/new/")
            saved = {"graves": self.graves, "untraced": self.untraced}[key]
            items, heading = list(saved.values()), {"revision": self.revision}
        end = start + PAGE_SIZE
        return {**heading, key: items[start:end], "next": str(end) if end < len(items) else None}

    def apply(self, change):
        assert change["revision"] == self.revision
        self.sections.extend(change.get("sections", []))
        for grave in change.get("graves", []):
            self.graves[label(grave["place"])] = grave
            self.saves.append(label(grave["place"]))
        for entry in change.get("untraced", []):
            self.untraced[entry["record"]] = entry
        for record in change.get("traced", []):
            del self.untraced[record]
        for item in change.get("rooms", []):
            self.graves[label(item["place"])]["room"] = item["room"]
        self.revision += 1

    def convert(self, exit_code, *arguments, timeout=None):
        """Runs the built program, $PROGRAM, and returns the rows of any report that it prints."""
        started = time.monotonic()
        command = [os.environ["PROGRAM"], *arguments]
        env = {
            **os.environ,
            "REGISTER_URL": f"{self.url}/old",
            "SERVICE_URL": f"{self.url}/new",
            "SERVICE_TOKEN": TOKEN,
        }
        run = subprocess.run(command, env=env, capture_output=True, text=True, timeout=timeout)
        print(f"{time.monotonic() - started:.1f} s: {run.stderr}", end="")
        assert run.returncode == exit_code, run
        return list(csv.reader(io.StringIO(run.stdout)))[1:]


class Handler(http.server.BaseHTTPRequestHandler):
    protocol_version = "HTTP/1.1"
    wbufsize = -1  # One write for each response, or small ones wait for an acknowledgement.

    def do_GET(self):
        url = urllib.parse.urlparse(self.path)
        start = int(urllib.parse.parse_qs(url.query).get("after", ["0"])[0])
        self.reply(self.server.page(url.path, start))

    def do_POST(self):
        assert self.headers["Authorization"] == f"Bearer {TOKEN}"
        self.server.apply(json.loads(self.rfile.read(int(self.headers["Content-Length"]))))
        self.reply({"revision": self.server.revision})

    def reply(self, value):
        body = json.dumps(value).encode()
        self.send_response(200)
        self.send_header("Content-Length", str(len(body)))
        self.end_headers()
        self.wfile.write(body)

    def log_message(self, *_):
        pass
