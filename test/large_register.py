#!/usr/bin/env python3
# 100,000 burials in 25,000 graves, and an ossuary that 1,000 of them were moved to.
from stand_ins import Servers

with Servers() as servers:
    for i in range(100_000):
        servers.rows.append({
            "id": i,
            "name": "Unknown" if i % 50 == 0 else f"Person {i}",
            "namesake": i % 50 == 0,
            "location": f"Section A, grave {i // 4 + 1}",
            "buried": 1850 + i % 4 * 20,
            "capacity": 5,
        })
    for i in range(1_000):
        moved = {"location": "B1", "buried": 1990, "depth": 1_000 - i, "capacity": None}
        first = servers.rows[i * 100 + 3]
        servers.rows.append({**first, **moved, "id": f"m{i}", "reburial_of": first["id"]})

    assert servers.convert(0, "-s", "A", "-s", "B") == []
    assert len(servers.saves) == len(servers.graves) == 25_001
    assert sum(len(grave["burials"]) for grave in servers.graves.values()) == 100_000
    ossuary = servers.graves["B/1"]["burials"]
    assert [burial["record"] for burial in ossuary] == [f"m{i}" for i in range(1_000)]

    servers.rows.append({"id": "lost", "name": "Di Roe", "location": "by the yew"})
    assert len(servers.convert(1)) == 1
    assert all(grave["room"]["withheld"] for grave in servers.graves.values())

    servers.rows[-1]["location"] = "B2"
    assert servers.convert(0) == []
    assert servers.saves[25_001:] == ["B/2"]
    assert not any(grave["room"]["withheld"] for grave in servers.graves.values())

    # The register is exported again with new ids, so that every grave is disputed.
    servers.rows = [{**row, "id": f"x{row['id']}"} for row in servers.rows[:100_000]]
    assert len(servers.convert(1)) == 25_002 + 100_000
    assert len(servers.saves) == 25_002
    assert all(grave["room"]["withheld"] for grave in servers.graves.values())
