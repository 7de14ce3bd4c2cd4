#!/usr/bin/env python3
# Graves that thousands of people have left, where the search for gaps has the most to do.
import random

from stand_ins import Servers


def month(number):
    return f"{1700 + number // 12}-{number % 12 + 1:02}"


def test_reused_graves():
    """Two common graves that 1,000 people each have left, 100 of them with no dates."""
    with Servers() as servers:
        def bury(location, **cells):
            i = len(servers.rows)
            row = {"id": i, "name": f"Person {i}", "location": location, "capacity": 2_000}
            servers.rows.append({**row, **cells})

        for i in range(1_000):
            # In A/1, each stays for a year. In A/2, only an undated coffin joins one to the next.
            bury("A1", buried=1000 + i, exhumed=1001 + i, removed_to="Leeds")
            dates = {"buried": 1000 + i, "exhumed": 1000 + i} if i % 10 else {}
            bury("A2", removed_to="Leeds", **dates)
        bury("A1", buried=2000)
        bury("A2", buried=2000)

        assert servers.convert(0, "-s", "A") == []
        assert servers.graves["A/1"]["room"]["places"] == 2_000 - 1_001
        assert servers.graves["A/2"]["room"]["places"] == 2_000 - 201


def check_common_grave(stays, capacity, *options):
    """Has all of these leave one grave. Enough have no dates to hold its last coffin at the top."""
    burials = [{**stay, "removed_to": "Leeds"} for stay in stays] + [{"buried": 2020}]
    with Servers() as servers:
        for i, cells in enumerate(burials):
            row = {"id": i, "name": f"Person {i}", "location": "A1", "capacity": capacity}
            servers.rows.append({**row, **cells})

        assert servers.convert(0, "-s", "A", *options, timeout=30) == []
        assert servers.graves["A/1"]["room"]["places"] == 0


def test_receiving_vault():
    """2,000 people have each stayed for under a month, and one in five has no dates."""
    stays = [{"buried": month(i), "exhumed": month(i)} if i % 5 else {} for i in range(2_000)]
    check_common_grave(stays, capacity=30)

    # With a probe in place of the capacity, one depth is all that limits the room.
    stays[1_501]["depth"] = 30
    with open("findings.csv", "w") as file:
        file.write("finding,subject,date,places\nprobed,A/1,2026-05-01,1000\n")
    check_common_grave(stays, None, "--findings", "findings.csv")


def test_vague_vaults():
    """Stays of any length, with each date known to the day, the month, the year or not at all."""
    for seed in range(3):
        rng = random.Random(seed)
        sizes = [0, 4, 7] + [10] * rng.randint(1, 9)
        longest = rng.randint(1, 30)
        stays = [
            {
                "buried": f"{month(i)}-01"[: rng.choice(sizes)],
                "exhumed": f"{month(i + rng.randrange(longest))}-09"[: rng.choice(sizes)],
            }
            for i in range(2_000)
        ]
        check_common_grave(stays, capacity=longest + 1)


test_reused_graves()
test_receiving_vault()
test_vague_vaults()
