#!/usr/bin/env python3
# serve.py REGISTER.json PORT
#
# Runs stand-ins for both servers for an hour, for README.md's example. The register is read from
# the file at each call, so it can be edited meanwhile. The service prints each grave that it saves.
import json
import pathlib
import sys
import time

sys.path.insert(0, str(pathlib.Path(__file__).resolve().parent.parent / "test"))
from stand_ins import Servers, label

if len(sys.argv) != 3:
    sys.exit("usage: serve.py REGISTER.json PORT")
register, port = pathlib.Path(sys.argv[1]), int(sys.argv[2])


class ExampleServers(Servers):
    def page(self, path, start):
        self.rows = json.loads(register.read_bytes())
        return super().page(path, start)

    def apply(self, change):
        super().apply(change)
        for grave in change.get("graves", []):
            burials = ", ".join(f"{it['name']} ({it['buried']})" for it in grave["burials"])
            room = grave["room"]
            shown = "withheld" if room["withheld"] else room.get("places", "unknown")
            print(f"Saved {label(grave['place'])}: {burials}. Room: {shown}.", flush=True)


with ExampleServers(port) as servers:
    print(f"The register is at {servers.url}/old, and the service at /new.", flush=True)
    try:
        time.sleep(3600)
    except KeyboardInterrupt:
        pass
