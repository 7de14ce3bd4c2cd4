#!/usr/bin/env python3
# Runs the built program, $PROGRAM, over real sockets: first on README.md's example, and then on a
# large register. One server at $PORT stands in for both the register and the new service.
import csv
import http.server
import io
import json
import os
import random
import subprocess
import threading
import time
import urllib.parse

PAGE_SIZE = 1000
rows, sections, graves, untraced, saves = [], [], {}, {}, []
revision = 0


def label(place):
    return f"{place['section']}/{place['number']}"


class Servers(http.server.BaseHTTPRequestHandler):
    protocol_version = "HTTP/1.1"
    wbufsize = -1  # One write for each response, or small ones wait for an acknowledgement.

    def do_GET(self):
        url = urllib.parse.urlparse(self.path)
        start = int(urllib.parse.parse_qs(url.query).get("after", ["0"])[0])
        end = start + PAGE_SIZE
        if url.path == "/old/burials":
            cursor = str(end) if end < len(rows) else None
            self.reply({"total": len(rows), "burials": rows[start:end], "next": cursor})
        elif url.path == "/new/sections":
            self.reply({"revision": revision, "sections": sections})
        else:
            key = url.path.removeprefix("/new/")
            saved = {"graves": graves, "untraced": untraced}[key]
            cursor = str(end) if end < len(saved) else None
            self.reply({"revision": revision, key: list(saved.values())[start:end], "next": cursor})

    def do_POST(self):
        global revision
        change = json.loads(self.rfile.read(int(self.headers["Content-Length"])))
        assert self.headers["Authorization"] == "Bearer placeholder-token"
        assert change["revision"] == revision
        sections.extend(change.get("sections", []))
        for grave in change.get("graves", []):
            graves[label(grave["place"])] = grave
            saves.append(label(grave["place"]))
        for entry in change.get("untraced", []):
            untraced[entry["record"]] = entry
        for record in change.get("traced", []):
            del untraced[record]
        for item in change.get("rooms", []):
            graves[label(item["place"])]["room"] = item["room"]
        revision += 1
        self.reply({"revision": revision})

    def reply(self, value):
        body = json.dumps(value).encode()
        self.send_response(200)
        self.send_header("Content-Length", str(len(body)))
        self.end_headers()
        self.wfile.write(body)

    def log_message(self, *_):
        pass


server = http.server.ThreadingHTTPServer(("127.0.0.1", int(os.environ["PORT"])), Servers)
threading.Thread(target=server.serve_forever, daemon=True).start()
url = f"http://127.0.0.1:{server.server_port}"
settings = {
    "REGISTER_URL": f"{url}/old",
    "SERVICE_URL": f"{url}/new",
    "SERVICE_TOKEN": "placeholder-token",
}


def convert(exit_code, *arguments, timeout=None):
    """Returns the rows of the report, if it's printed."""
    started = time.monotonic()
    command = [os.environ["PROGRAM"], *arguments]
    env = {**os.environ, **settings}
    run = subprocess.run(command, env=env, capture_output=True, text=True, timeout=timeout)
    print(f"{time.monotonic() - started:.1f} s: {run.stderr}", end="")
    assert run.returncode == exit_code, run
    return list(csv.reader(io.StringIO(run.stdout)))[1:]


def test_example():
    rows[:] = [
        {"id": 1, "name": "Ann Lée", "location": "Sec. A, No. 12", "buried": 1890, "capacity": 3},
        {"id": 2, "name": "Bob Lée", "location": "a/012", "buried": "1890-05-02"},
        {"id": 3, "name": "Cy Orr", "location": "7, Old Ground", "buried": "1901-03"},
    ]
    named = ["--section", "A", "--section", "Old Ground"]
    detail = "Ann Lée or Bob Lée could be the deeper: add depths or fuller dates"
    assert convert(1, *named, "--dry-run") == [["A/12", "1; 2", "depth order unknown", detail]]
    convert(1, *named, "--report", "problems.csv")
    with open("problems.csv", encoding="utf-8-sig") as report:
        assert detail in report.read()
    assert saves == ["Old Ground/7"]

    rows[0]["depth"], rows[1]["depth"] = 3, 2
    assert convert(0) == []
    assert saves == ["Old Ground/7", "A/12"]
    unknown = {"born": "", "died": "", "exhumed": ""}
    assert graves["A/12"] == {
        "place": {"section": "A", "number": "12"},
        "room": {"places": 1, "withheld": False},
        "burials": [
            {"record": "1", "name": "Ann Lée", "buried": "1890", **unknown},
            {"record": "2", "name": "Bob Lée", "buried": "1890-05-02", **unknown},
        ],
        "former_burials": [],
    }, graves["A/12"]


def test_large_register():
    """100,000 burials in 25,000 graves, and an ossuary that 1,000 of them were moved to."""
    for collection in rows, sections, graves, untraced, saves:
        collection.clear()
    for i in range(100_000):
        rows.append({
            "id": i,
            "name": "Unknown" if i % 50 == 0 else f"Person {i}",
            "namesake": i % 50 == 0,
            "location": f"Section A, grave {i // 4 + 1}",
            "buried": 1850 + i % 4 * 20,
            "capacity": 5,
        })
    for i in range(1_000):
        moved = {"id": f"m{i}", "location": "B1", "buried": 1990, "depth": 1_000 - i, "capacity": None}
        rows.append({**rows[i * 100 + 3], **moved, "reburial_of": i * 100 + 3})

    assert convert(0, "-s", "A", "-s", "B") == []
    assert len(saves) == len(graves) == 25_001
    assert sum(len(grave["burials"]) for grave in graves.values()) == 100_000
    assert [burial["record"] for burial in graves["B/1"]["burials"]] == [f"m{i}" for i in range(1_000)]

    rows.append({"id": "lost", "name": "Di Roe", "location": "by the yew"})
    assert len(convert(1)) == 1
    assert all(grave["room"]["withheld"] for grave in graves.values())

    rows[-1]["location"] = "B2"
    assert convert(0) == []
    assert saves[25_001:] == ["B/2"]
    assert not any(grave["room"]["withheld"] for grave in graves.values())

    # The register is exported again with new ids, so that every grave is disputed.
    rows[:] = [{**row, "id": f"x{row['id']}"} for row in rows[:100_000]]
    assert len(convert(1)) == 25_002 + 100_000
    assert len(saves) == 25_002
    assert all(grave["room"]["withheld"] for grave in graves.values())


def test_many_findings():
    """100,000 burials, of which 10,000 are untraced, in 30,000 graves, of which half are probed."""
    for collection in rows, sections, graves, untraced, saves:
        collection.clear()
    for i in range(90_000):
        cells = {"location": f"A/{i // 3 + 1}", "buried": 1850 + i % 3 * 20, "capacity": 6}
        rows.append({"id": i, "name": f"Person {i}", **cells})
    for i in range(10_000):
        cells = {"location": ["", "Section A", f"grave {i}"][i % 3], "buried": month(2_400 + i % 1_200)}
        rows.append({"id": f"u{i}", "name": f"Lost {i}", **cells})
    with open("findings.csv", "w", encoding="utf-8-sig", newline="") as file:
        sheet = csv.writer(file)
        sheet.writerow(["finding", "subject", "date", "places"])
        sheet.writerows(["untraced", f"u{i}", "2026-03-01", ""] for i in range(10_000))
        sheet.writerows(["probed", f"A/{i + 1}", "2026-05-01", 1] for i in range(15_000))

    def shown():
        return sorted(it["room"]["places"] for it in graves.values() if not it["room"]["withheld"])

    convert(0, "-s", "A", "--findings", "findings.csv", "--report", "problems.csv")
    assert len(untraced) == 10_000 and shown() == [1] * 15_000
    unknown = {"born": "", "died": "", "exhumed": ""}
    assert untraced["u0"] == {"record": "u0", "name": "Lost 0", "buried": "1900-01", "location": "", **unknown}

    convert(2, "--findings", "findings.csv", "--report", "findings.csv")
    assert len(convert(1)) == 10_000 + 15_000
    assert len(untraced) == 10_000 and shown() == []

    for i in range(10_000):
        rows[90_000 + i]["location"] = f"A/{i + 1}"
    assert convert(0, "--findings", "findings.csv") == []
    assert not untraced and shown() == [1] * 15_000 + [3] * 15_000


def test_reused_graves():
    """Two common graves that 1,000 people each have left, 100 of them with no dates."""
    for collection in rows, sections, graves, untraced, saves:
        collection.clear()

    def bury(location, **cells):
        i = len(rows)
        row = {"id": i, "name": f"Person {i}", "location": location, "capacity": 2_000}
        rows.append({**row, **cells})

    for i in range(1_000):
        # In A/1, each stays for a year. In A/2, only an undated coffin leads from one to the next.
        bury("A1", buried=1000 + i, exhumed=1001 + i, removed_to="Leeds")
        dates = {"buried": 1000 + i, "exhumed": 1000 + i} if i % 10 else {}
        bury("A2", removed_to="Leeds", **dates)
    bury("A1", buried=2000)
    bury("A2", buried=2000)

    assert convert(0, "-s", "A") == []
    assert graves["A/1"]["room"]["places"] == 2_000 - 1_001
    assert graves["A/2"]["room"]["places"] == 2_000 - 201


def check_common_grave(stays, capacity, *options):
    """Has all of these leave one grave. Enough have no dates to hold its last coffin at the top."""
    for collection in rows, sections, graves, untraced, saves:
        collection.clear()
    for i, cells in enumerate([{**stay, "removed_to": "Leeds"} for stay in stays] + [{"buried": 2020}]):
        rows.append({"id": i, "name": f"Person {i}", "location": "A1", "capacity": capacity, **cells})

    assert convert(0, "-s", "A", *options, timeout=30) == []
    assert graves["A/1"]["room"]["places"] == 0


def month(number):
    return f"{1700 + number // 12}-{number % 12 + 1:02}"


def test_receiving_vault():
    """2,000 people have each stayed for under a month, and one in five has no dates."""
    stays = [{"buried": month(i), "exhumed": month(i)} if i % 5 else {} for i in range(2_000)]
    check_common_grave(stays, capacity=30)

    # With a probe in place of the capacity, one depth is all that limits the room.
    stays[1_501]["depth"] = 30
    with open("findings.csv", "w") as file:
        file.write("finding,subject,date,places\nprobed,A/1,2026-05-01,1000\n")
    check_common_grave(stays, None, "--findings", "findings.csv")


def test_vague_vaults():
    """Stays of any length, with each date known to the day, the month, the year or not at all."""
    for seed in range(3):
        rng = random.Random(seed)
        sizes = [0, 4, 7] + [10] * rng.randint(1, 9)
        longest = rng.randint(1, 30)
        stays = [
            {
                "buried": f"{month(i)}-01"[: rng.choice(sizes)],
                "exhumed": f"{month(i + rng.randrange(longest))}-09"[: rng.choice(sizes)],
            }
            for i in range(2_000)
        ]
        check_common_grave(stays, capacity=longest + 1)


if __name__ == "__main__":
    test_example()
    test_reused_graves()
    test_receiving_vault()
    test_vague_vaults()
    test_large_register()
    test_many_findings()
