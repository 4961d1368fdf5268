#!/usr/bin/env python3
# Runs the built program on ten hours of driving, recorded ten times a second, and checks the rules
# on the files that it writes. Then it runs the largest numbers that the inputs allow.
import csv
import json
import os
import random
import re
import subprocess
from decimal import Decimal
from pathlib import Path

EXAMPLE = Path(__file__).resolve().parent.parent / "examples" / "policy.json"
SLICE_MS = 100


def run(policy_path, *options):
    command = [os.environ["PROGRAM"], policy_path, "drive.csv", "--grants", "grants.csv", *options]
    return subprocess.run(command, check=True, capture_output=True, text=True).stdout


def write_drive(names, rows):
    with open("drive.csv", "w", newline="") as file:
        writer = csv.writer(file)
        writer.writerow(["time_ms", "charge_percent", "temperature_c"] + [f"{n}_w" for n in names])
        writer.writerows(rows)


def thousandths(number):
    return int(Decimal(number.replace(",", "")) * 1000)


def check_long_drive():
    policy = json.loads(EXAMPLE.read_text())
    loads = policy["loads"]
    most_w = {"steering": 1500, "cooling": 2000, "drive": 120_000, "heater": 5000}
    rng, count = random.Random(1), 360_000
    rows, demands = [], [0] * len(loads)
    for at in range(count):
        for i, load in enumerate(loads):
            if rng.random() < 0.02:
                demands[i] = rng.choice([0, rng.randrange(most_w[load["name"]])])
        rows.append([at * SLICE_MS, 100 - 100 * at / count, abs(at // 1000 % 180 - 90) - 30, *demands])
    write_drive([load["name"] for load in loads], rows)
    report = run(EXAMPLE)

    driver = [load["name"] for load in loads].index(policy["driver"])
    burst_mj = capacity_mj = policy["burst"]["capacity_j"] * 1000
    before, rested_at = [0] * len(loads), [0] * len(loads)
    stretches, was_short = [], False
    lines = Path("grants.csv").read_text().splitlines()[1:]
    assert len(lines) == count
    for (time_ms, _, _, *demands), line in zip(rows, lines):
        start_ms, sustained, peak, available, left_mj, *grants = map(int, line.split(","))
        assert start_ms == time_ms and sum(grants) <= available <= peak, line
        assert 0 <= left_mj <= burst_mj - (sum(grants) - sustained) * SLICE_MS, line
        gain_w = min(sustained - sum(grants), policy["burst"]["refill_w"])
        assert left_mj == min(burst_mj + gain_w * SLICE_MS, capacity_mj), line
        served = list(zip(loads, grants, demands))
        if any(load["class"] == "essential" and got < asked for load, got, asked in served):
            assert all(got == 0 for load, got, _ in served if load["class"] == "comfort"), line
        for i, load in enumerate(loads):
            assert grants[i] == 0 or time_ms >= rested_at[i], line
            if before[i] > 0 and grants[i] == 0:
                rested_at[i] = time_ms + load.get("min_rest_ms", 0)

        missed_mj = (demands[driver] - grants[driver]) * SLICE_MS
        if missed_mj > 0:
            start_ms, _, total_mj = stretches.pop() if was_short else (time_ms, 0, 0)
            stretches.append((start_ms, time_ms + SLICE_MS, total_mj + missed_mj))
        before, burst_mj, was_short = grants, left_mj, missed_mj > 0

    reported = [
        tuple(map(thousandths, heading))
        for heading in re.findall(r"^(\S+) s to (\S+) s: missed (\S+) J", report, re.MULTILINE)
    ]
    assert len(stretches) > 100 and reported == stretches

    # The causes printed under each heading add up to it.
    for paragraph, (_, _, missed_mj) in zip(report.split("\n\n")[1:], stretches):
        causes = re.findall(r"^ +(\S+) J  ", paragraph, re.MULTILINE)
        assert sum(map(thousandths, causes)) == missed_mj, paragraph


def check_largest_numbers():
    most = 10**9
    policy = {
        "battery": {
            "charge_percent": [0, 100],
            "temperature_c": [-273.15, 10**6],
            "sustained_w": [[0, 0], [0, 0]],
            "peak_w": [[most, most], [most, most]],
        },
        "burst": {"capacity_j": 10**15, "refill_w": most},
        "driver": "drive",
        "loads": [{"name": "drive", "class": "normal", "priority": 2**31 - 1}],
    }
    Path("policy.json").write_text(json.dumps(policy))
    rows = [[time_ms, 50, 500_000, most] for time_ms in range(0, 99 * most, most // 20)]
    write_drive(["drive"], rows + [[99 * most, 100, 10**6, most]])
    report = run("policy.json", "--slice-ms", str(most))
    assert f"missed {99 * 10**15:,} J of {99 * 10**15:,} J" in report, report

    # Only a last row can have the longest slice. This one spends the whole allowance.
    write_drive(["drive"], rows[:1])
    report = run("policy.json", "--slice-ms", str(most))
    assert f"drive  {10**15:,} J  {10**15:,} J" in report, report


check_long_drive()
check_largest_numbers()
