#!/usr/bin/env python3
# Converts a large register one section at a time.
import pathlib
import sys

sys.path.insert(0, str(pathlib.Path(__file__).resolve().parent.parent / "test"))
from stand_ins import Servers

with Servers() as servers:
    # 100,000 burials in 25,000 graves, in five sections.
    for i in range(100_000):
        location = f"{'ABCDE'[i // 20_000]}/{i // 4 + 1}"
        cells = {"location": location, "buried": 1850 + i % 4 * 20, "capacity": 5}
        servers.rows.append({"id": i, "name": f"Person {i}", **cells})

    # 1,000 of B's people were moved to an ossuary in C, and each of E's rows has a problem.
    for i in range(1_000):
        first = servers.rows[20_003 + i * 4]
        moved = {"location": "C/1", "buried": 1990, "depth": 1_000 - i, "capacity": None}
        servers.rows.append({**first, **moved, "id": f"m{i}", "reburial_of": first["id"]})
    for row in servers.rows[80_000:100_000]:
        row["depth"] = "deep"

    assert servers.convert(0, "--only", "A", *(f"--section={name}" for name in "ABCDE")) == []
    assert len(servers.saves) == 5_000 and all(label.startswith("A/") for label in servers.saves)

    report = servers.convert(1, "--only", "B")
    assert [row[2] for row in report] == ["waiting for another grave"] * 1_000
    assert len(servers.saves) == 9_000

    assert servers.convert(0, "--only", "B", "--only", "C") == []
    assert len(servers.saves) == 15_001

    assert len(servers.convert(1, "--only", "E")) == len(servers.convert(1)) == 20_000
    assert len(servers.saves) == len(servers.graves) == 20_001
    assert not any(grave["room"]["withheld"] for grave in servers.graves.values())
