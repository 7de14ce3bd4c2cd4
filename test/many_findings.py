#!/usr/bin/env python3
# 100,000 burials, of which 10,000 are untraced, in 30,000 graves, of which half are probed.
import csv

from stand_ins import Servers

with Servers() as servers:
    for i in range(90_000):
        cells = {"location": f"A/{i // 3 + 1}", "buried": 1850 + i % 3 * 20, "capacity": 6}
        servers.rows.append({"id": i, "name": f"Person {i}", **cells})
    for i in range(10_000):
        month = f"{1900 + i % 1_200 // 12}-{i % 12 + 1:02}"
        cells = {"location": ["", "Section A", f"grave {i}"][i % 3], "buried": month}
        servers.rows.append({"id": f"u{i}", "name": f"Lost {i}", **cells})
    with open("findings.csv", "w", encoding="utf-8-sig", newline="") as file:
        sheet = csv.writer(file)
        sheet.writerow(["finding", "subject", "date", "places"])
        sheet.writerows(["untraced", f"u{i}", "2026-03-01", ""] for i in range(10_000))
        sheet.writerows(["probed", f"A/{i + 1}", "2026-05-01", 1] for i in range(15_000))

    def shown():
        rooms = [grave["room"] for grave in servers.graves.values()]
        return sorted(room["places"] for room in rooms if not room["withheld"])

    servers.convert(0, "-s", "A", "--findings", "findings.csv", "--report", "problems.csv")
    assert len(servers.untraced) == 10_000 and shown() == [1] * 15_000
    unknown = {"born": "", "died": "", "exhumed": ""}
    entry = {"record": "u0", "name": "Lost 0", "buried": "1900-01", "location": "", **unknown}
    assert servers.untraced["u0"] == entry

    servers.convert(2, "--findings", "findings.csv", "--report", "findings.csv")
    assert len(servers.convert(1)) == 10_000 + 15_000
    assert len(servers.untraced) == 10_000 and shown() == []

    for i in range(10_000):
        servers.rows[90_000 + i]["location"] = f"A/{i + 1}"
    assert servers.convert(0, "--findings", "findings.csv") == []
    assert not servers.untraced and shown() == [1] * 15_000 + [3] * 15_000
