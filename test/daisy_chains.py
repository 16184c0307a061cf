#!/usr/bin/env python3
"""Runs the built command on two long, overloaded daisy chains, which make for a very deep tree."""
import json
import os
import resource
import subprocess
from pathlib import Path

EXAMPLES = Path(__file__).resolve().parent.parent / "examples"
LINKS = 300

# It needs about 3, so this leaves room for a slow machine.
MAX_CPU_SECONDS = 20


def make_rig():
    rig = json.loads((EXAMPLES / "rig.json").read_text())
    rig["tables"]["fixture_types"]["LED cyc"].update(watts=60, power_factor=1)
    rig["cables"], rig["fixtures"] = rig["cables"][:1], []
    rig["show"]["cues"] = [{"name": "all on", "levels": {"1": 100}}]
    for outlet in (1, 4):
        source = f"distro/{outlet}"
        for number in range(LINKS):
            link = f"link {outlet}.{number}"
            rig["cables"].append({"name": link, "type": "twofer", "from": source, "length": 3})
            rig["fixtures"].append({"name": f"{link} LED", "type": "LED cyc", "from": link, "channel": "1"})
            source = link

    return rig


Path("chains.json").write_text(json.dumps(make_rig()))
run = subprocess.run([os.environ["PROGRAM"], "chains.json", EXAMPLES / "opera-house.json", "--json"],
                     stdout=subprocess.PIPE)
verdict = json.loads(run.stdout)
assert run.returncode == 1 and verdict["advice"]["moves"]

# Each fixture draws half an amp, and both chains are on phase A.
supply = verdict["overloads"][0]
assert (supply["part"], supply["phase"], supply["amps"]) == ("company switch", "A", LINKS), supply

seconds = resource.getrusage(resource.RUSAGE_CHILDREN).ru_utime
assert seconds < MAX_CPU_SECONDS, f"the verdict took {seconds:.0f} s"
print(f"two chains of {LINKS} fixtures took {seconds:.1f} s")
