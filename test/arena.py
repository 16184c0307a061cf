#!/usr/bin/env python3
"""Runs the built command on an arena-sized rig, and checks its verdict and trims with sums of its own."""
import json
import os
import random
import resource
import subprocess
import sys

BOXES = int(sys.argv[1]) if len(sys.argv) > 1 else 20
CUES = int(sys.argv[2]) if len(sys.argv) > 2 else 500
FULL_AMPS, IDLE_AMPS = 5, 0.5

# It needs about 1, so this leaves room for a slow machine.
MAX_TRIM_CPU_SECONDS = 10

# Of each box's 30 outlets, the first 25 have a twofer with two fixtures, and most are on phase A.
PHASES = "A" * 12 + "B" * 7 + "C" * 6 + "BBCCC"
USED = 25


def make_tables():
    return {
        "breaker_percent": 80,
        "max_drop_percent": 5,
        "connectors": {"cam": {"amps": 400, "phases": [3]}, "pin": {"amps": 20, "phases": [1]}},
        "deratings": {
            "none": {"ambient_c": [{"up_to": 30, "percent": 100}], "bundle": [{"up_to": 1, "percent": 100}]}
        },
        "cable_types": {
            "feeder": {"amps": 400, "ohms_per_1000": 0.06, "derating": "none", "plug": "cam", "socket": "cam"},
            "twofer": {"amps": 25, "ohms_per_1000": 2, "derating": "none", "plug": "pin", "socket": "pin",
                       "sockets": 2},
        },
        "fixture_types": {
            "led": {"plug": "pin", "watts": 600, "idle_watts": 60, "power_factor": 1,
                    "min_volts": 100, "max_volts": 240}
        },
    }


def make_rig():
    rng = random.Random(1)
    boxes, cables, fixtures = [], [], []
    for number in range(BOXES):
        box = f"pd{number}"
        cables.append({"name": f"{box} feed", "type": "feeder", "from": "main", "length": 100})
        outlets = [{"name": str(n), "phases": phase, "breaker": 20, "socket": "pin"}
                   for n, phase in enumerate(PHASES)]
        boxes.append({"name": box, "from": f"{box} feed", "plug": "cam", "amps": 200, "breaker": 120,
                      "outlets": outlets})
        for n in range(USED):
            run = f"{box} run {n}"
            cables.append({"name": run, "type": "twofer", "from": f"{box}/{n}",
                           "length": rng.randint(20, 110)})
            for name in (f"{run}a", f"{run}b"):
                fixtures.append({"name": name, "type": "led", "from": run, "channel": name})

    cues = [{"name": str(n), "levels": {f["channel"]: 100 for f in fixtures if rng.random() < 0.8}}
            for n in range(CUES)]
    return {"name": "Arena tour", "tables": make_tables(), "boxes": boxes, "cables": cables,
            "fixtures": fixtures, "show": {"tracking": False, "cues": cues}}


def judge(rig, *flags, amps_per_box=110):
    supply = {"name": "main", "volts_to_neutral": 120, "phases": "ABC", "breaker": amps_per_box * BOXES,
              "socket": "cam", "sockets": BOXES}
    venue = {"name": "Arena", "ambient_c": 25, "supplies": [supply]}
    for name, contents in (("rig.json", rig), ("venue.json", venue)):
        with open(name, "w") as file:
            json.dump(contents, file)

    run = subprocess.run([os.environ["PROGRAM"], "rig.json", "venue.json", "--json", *flags],
                         stdout=subprocess.PIPE)
    return run.returncode, json.loads(run.stdout)


def channels_on(rig, phase):
    runs = {cable["name"] for cable in rig["cables"]
            if cable["type"] == "twofer" and PHASES[int(cable["from"].split("/")[1])] == phase}
    return [f["channel"] for f in rig["fixtures"] if f["from"] in runs]


def worst_at_supply(rig, phase):
    channels = channels_on(rig, phase)
    totals = [(sum(FULL_AMPS if c in cue["levels"] else IDLE_AMPS for c in channels), cue["name"])
              for cue in rig["show"]["cues"]]
    return max(totals, key=lambda total: total[0])


def check_supply(rig, verdict):
    found = [(r["amps"], r["cue"]) for r in verdict["readings"] if r["part"] == "main"]
    assert found == [worst_at_supply(rig, phase) for phase in "ABC"], found


def make_moves(rig, verdict):
    moved = {plug["part"]: plug["to"] for move in verdict["advice"]["moves"] for plug in move["replugs"]}
    for cable in rig["cables"]:
        cable["from"] = moved.get(cable["name"], cable["from"])

    return moved


def cpu_seconds_for(run):
    before = resource.getrusage(resource.RUSAGE_CHILDREN).ru_utime
    result = run()
    return resource.getrusage(resource.RUSAGE_CHILDREN).ru_utime - before, result


def expected_trim(cue, channels_by_phase, limit):
    lit = {phase: sum(c in cue["levels"] for c in channels)
           for phase, channels in channels_by_phase.items()}

    def overloaded_at(percent):
        return [phase for phase, channels in channels_by_phase.items()
                if len(channels) * IDLE_AMPS + lit[phase] * (FULL_AMPS - IDLE_AMPS) * percent / 100 > limit]

    percent = max(percent for percent in range(1, 100) if not overloaded_at(percent))
    return {"cue": cue["name"], "percent": percent, "part": "main", "phase": overloaded_at(percent + 1)[0]}


def moves_cure_the_whole_show():
    rig = make_rig()
    code, before = judge(rig)
    assert code == 1 and before["advice"]["then_fits"]
    check_supply(rig, before)

    moved = make_moves(rig, before)
    code, after = judge(rig)
    assert code == 0 and after["fits"]
    check_supply(rig, after)
    print(f"{len(rig['fixtures'])} fixtures fit after moving {len(moved)} plugs")


def every_cue_is_trimmed_in_a_small_house():
    """The rig arrives as it was replugged for the arena."""
    rig = make_rig()
    make_moves(rig, judge(rig)[1])

    amps_per_box = 60
    plain_seconds, _ = cpu_seconds_for(lambda: judge(rig, amps_per_box=amps_per_box))
    seconds, (code, verdict) = cpu_seconds_for(lambda: judge(rig, "--trim", amps_per_box=amps_per_box))
    assert code == 1 and verdict["trimming"]["then_fits"]
    if "advice" in verdict:
        make_moves(rig, verdict)

    channels_by_phase = {phase: channels_on(rig, phase) for phase in "ABC"}
    limit = amps_per_box * BOXES * rig["tables"]["breaker_percent"] / 100
    assert verdict["trimming"]["cues"] == [expected_trim(cue, channels_by_phase, limit)
                                           for cue in rig["show"]["cues"]]

    extra = seconds - plain_seconds
    assert extra < MAX_TRIM_CPU_SECONDS, f"the trims took {extra:.0f} s more"
    print(f"trimming {CUES} cues took {extra:.1f} s more")


def moves_cure_one_act_and_worsen_no_other():
    rig = make_rig()
    act = rig["show"]["cues"][CUES // 3:CUES // 2]
    ends = {"from": act[0]["name"], "to": act[-1]["name"]}
    code, verdict = judge(rig, "--from", ends["from"], "--to", ends["to"])
    assert code == 1 and verdict["range"] == ends and verdict["advice"]["then_fits"]
    check_supply({**rig, "show": {"cues": act}}, verdict)

    before = {(r["part"], r["phase"]): r["amps"] for r in judge(rig)[1]["overloads"]}
    moved = make_moves(rig, verdict)
    assert all(r["amps"] <= before[r["part"], r["phase"]] for r in judge(rig)[1]["overloads"])
    print(f"{len(act)} cues fit after moving {len(moved)} plugs")


def some_runs_move_whole_and_others_are_split():
    """At each box, three runs are too much for their outlets, and two for their own cables."""
    rig = make_rig()
    cable_types = rig["tables"]["cable_types"]
    cable_types["thin"] = {**cable_types["twofer"], "amps": 8}
    weak = {f"{box['name']}/{n}" for box in rig["boxes"] for n in (0, 1, 2)}
    thin = {f"{box['name']} run {n}" for box in rig["boxes"] for n in (3, 4)}
    for box in rig["boxes"]:
        box["breaker"] = 200
        for outlet in box["outlets"][:3]:
            outlet["breaker"] = 10

    for cable in rig["cables"]:
        if cable["name"] in thin:
            cable["type"] = "thin"

    code, verdict = judge(rig, amps_per_box=200)
    assert code == 1 and verdict["advice"]["then_fits"]
    sources = [plug["from"] for move in verdict["advice"]["moves"] for plug in move["replugs"]]
    assert sorted(sources) == sorted(weak | thin), sources
    print(f"{len(weak)} runs move whole, and {len(thin)} are split")


if __name__ == "__main__":
    moves_cure_the_whole_show()
    every_cue_is_trimmed_in_a_small_house()
    moves_cure_one_act_and_worsen_no_other()
    some_runs_move_whole_and_others_are_split()
