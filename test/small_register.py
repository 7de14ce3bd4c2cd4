#!/usr/bin/env python3
# Runs the built program over real sockets, on a small register with one grave to correct.
from stand_ins import Servers

with Servers() as servers:
    servers.rows = [
        {"id": 1, "name": "Ann Lée", "location": "Sec. A, No. 12", "buried": 1890, "capacity": 3},
        {"id": 2, "name": "Bob Lée", "location": "a/012", "buried": "1890-05-02"},
        {"id": 3, "name": "Cy Orr", "location": "7, Old Ground", "buried": "1901-03"},
    ]
    named = ["--section", "A", "--section", "Old Ground"]
    detail = "Ann Lée or Bob Lée could be the deeper: add depths or fuller dates"
    assert servers.convert(1, *named, "--dry-run") == [["A/12", "1; 2", "depth order unknown", detail]]
    servers.convert(1, *named, "--report", "problems.csv")
    with open("problems.csv", encoding="utf-8-sig") as report:
        assert detail in report.read()
    assert servers.saves == ["Old Ground/7"]

    servers.rows[0]["depth"], servers.rows[1]["depth"] = 3, 2
    assert servers.convert(0) == []
    assert servers.saves == ["Old Ground/7", "A/12"]
    unknown = {"born": "", "died": "", "exhumed": ""}
    assert servers.graves["A/12"] == {
        "place": {"section": "A", "number": "12"},
        "room": {"places": 1, "withheld": False},
        "burials": [
            {"record": "1", "name": "Ann Lée", "buried": "1890", **unknown},
            {"record": "2", "name": "Bob Lée", "buried": "1890-05-02", **unknown},
        ],
        "former_burials": [],
    }, servers.graves["A/12"]
