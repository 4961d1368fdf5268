#!/usr/bin/env python3
# Runs the built program on ten hours of driving, recorded ten times a second, and checks the rules
# on the files that it writes, with and without a reserve, a taper and step-up delays. Then it runs
# the largest numbers that the inputs allow.
import csv
import json
import os
import random
import re
import subprocess
from collections import Counter
from decimal import Decimal
from pathlib import Path

EXAMPLE = Path(__file__).resolve().parent.parent / "examples" / "policy.json"
TAPERED = EXAMPLE.with_name("tapered.json")
SLICE_MS = 100


def run(policy_path, *options):
    command = [os.environ["PROGRAM"], policy_path, "drive.csv", "--grants", "grants.csv", *options]
    return subprocess.run(command, check=True, capture_output=True, text=True).stdout


def write_drive(names, rows):
    with open("drive.csv", "w", newline="") as file:
        writer = csv.writer(file)
        writer.writerow(["time_ms", "charge_percent", "temperature_c"] + [f"{n}_w" for n in names])
        writer.writerows(rows)


def thousandths(number):
    return int(Decimal(number.replace(",", "")) * 1000)


def check_long_drive(policy_path, most_steering_w):
    policy = json.loads(policy_path.read_text())
    loads = policy["loads"]
    most_w = {"steering": most_steering_w, "cooling": 2000, "drive": 120_000, "heater": 5000}
    rng, count = random.Random(1), 360_000
    rows, demands = [], [0] * len(loads)
    for at in range(count):
        for i, load in enumerate(loads):
            if rng.random() < 0.02:
                demands[i] = rng.choice([0, rng.randrange(most_w[load["name"]])])
        rows.append([at * SLICE_MS, 100 - 100 * at / count, abs(at // 1000 % 180 - 90) - 30, *demands])
    write_drive([load["name"] for load in loads], rows)
    report = run(policy_path)

    driver = [load["name"] for load in loads].index(policy["driver"])
    burst_mj = capacity_mj = policy["burst"]["capacity_j"] * 1000
    before, rested_at = [0] * len(loads), [0] * len(loads)
    stretches, was_short = [], False
    lines = Path("grants.csv").read_text().splitlines()[1:]
    assert len(lines) == count
    for (time_ms, _, _, *demands), line in zip(rows, lines):
        start_ms, sustained, peak, available, left_mj, *grants = map(int, line.split(","))
        assert start_ms == time_ms and sum(grants) <= available <= peak, line
        assert 0 <= left_mj <= burst_mj - (sum(grants) - sustained) * SLICE_MS, line
        gain_w = min(sustained - sum(grants), policy["burst"]["refill_w"])
        assert left_mj == min(burst_mj + gain_w * SLICE_MS, capacity_mj), line
        served = list(zip(loads, grants, demands))
        if any(load["class"] == "essential" and got < asked for load, got, asked in served):
            assert all(got == 0 for load, got, _ in served if load["class"] == "comfort"), line
        for i, load in enumerate(loads):
            assert grants[i] == 0 or time_ms >= rested_at[i], line
            if before[i] > 0 and grants[i] == 0:
                rested_at[i] = time_ms + load.get("min_rest_ms", 0)

        missed_mj = (demands[driver] - grants[driver]) * SLICE_MS
        if missed_mj > 0:
            start_ms, _, total_mj = stretches.pop() if was_short else (time_ms, 0, 0)
            stretches.append((start_ms, time_ms + SLICE_MS, total_mj + missed_mj))
        before, burst_mj, was_short = grants, left_mj, missed_mj > 0

    reported = [
        tuple(map(thousandths, heading))
        for heading in re.findall(r"^(\S+) s to (\S+) s: missed (\S+) J", report, re.MULTILINE)
    ]
    assert len(stretches) > 100 and reported == stretches

    # The causes printed under each heading add up to it.
    for paragraph, (_, _, missed_mj) in zip(report.split("\n\n")[1:], stretches):
        causes = re.findall(r"^ +(\S+) J  ", paragraph, re.MULTILINE)
        assert sum(map(thousandths, causes)) == missed_mj, paragraph
    return rows, report, lines


# Plays the same drive again with --burst, and works its figures out from the grants file.
def check_burst(policy_path, rows, short_report, short_lines):
    policy = json.loads(policy_path.read_text())
    burst, loads = policy["burst"], policy["loads"]
    driver = [load["name"] for load in loads].index(policy["driver"])
    report = run(policy_path, "--burst")
    assert report.split("\n\n")[:-2] == short_report.split("\n\n")[:-1]

    reserve_mj = burst["reserve_j"] * 1000
    burst_mj = least_mj = burst["capacity_j"] * 1000
    paid_mj = driver_mj = drop_w = drop_ms = beyond_open = 0
    before_w = two_before_w = asked_before_w = 0
    lines = Path("grants.csv").read_text().splitlines()[1:]
    assert len(lines) == len(rows)
    for (time_ms, _, _, *demands), line, short_line in zip(rows, lines, short_lines):
        cells = line.split(",")
        assert cells[:4] + cells[5:] == short_line.split(","), line
        _, sustained, peak, _, open_w, left_mj, *grants = map(int, cells)
        extra_w = max(burst_mj - reserve_mj, 0) // max(burst["taper_ms"], SLICE_MS)
        assert open_w == min(sustained + extra_w, peak), line
        assert grants[driver] == demands[driver] or sum(grants) >= open_w, line
        if sum(grants) > open_w or left_mj < min(burst_mj, reserve_mj):
            beyond_open += 1
            for load, got, asked in zip(loads, grants, demands):
                assert got == 0 or (load["class"] == "essential" and asked > 0), line

        paid_mj += max(burst_mj - left_mj, 0)
        driver_mj += max(grants[driver] - sustained, 0) * SLICE_MS
        fall_w = min(before_w, demands[driver]) - grants[driver]
        fall_w = max(fall_w, min(two_before_w, asked_before_w, demands[driver]) - grants[driver])
        if fall_w > drop_w:
            drop_w, drop_ms = fall_w, time_ms
        two_before_w, asked_before_w = before_w, demands[driver]
        before_w, burst_mj, least_mj = grants[driver], left_mj, min(least_mj, left_mj)
    assert beyond_open > 100 and least_mj < reserve_mj

    totals, ending = report.split("\n\n")[-2:]
    spent_mj = [thousandths(row.split()[-2]) for row in totals.splitlines()[1:]]
    assert sum(spent_mj) == paid_mj and spent_mj[driver] == driver_mj, totals
    least, watts, at = re.fullmatch(
        r"The burst allowance was never below (\S+) J\.\n"
        r"The driver's sharpest drop was (\S+) W, at (\S+) s\.\n",
        ending,
    ).groups()
    assert thousandths(least) == least_mj, ending
    assert (watts, thousandths(at)) == (f"{drop_w:,}", drop_ms), ending


# Works out each load's delay from the grants file. Only an essential load moves up during one, and
# what it goes without isn't given to the loads behind it.
def check_delays(policy_path, rows):
    loads = json.loads(policy_path.read_text())["loads"]
    run(policy_path, "--burst")
    before, free_at = [0] * len(loads), [0] * len(loads)
    held, gave_way = Counter(), 0
    for (time_ms, _, _, *demands), line in zip(rows, Path("grants.csv").read_text().splitlines()[1:]):
        _, _, _, available, open_w, _, *grants = map(int, line.split(","))
        served = list(zip(loads, grants, demands))
        needed_w = sum(got for load, got, asked in served if load["class"] == "essential" and asked)
        for i, (load, got, asked) in enumerate(served):
            if time_ms < free_at[i] and got > before[i]:
                gave_way += 1
                assert load["class"] == "essential" and sum(grants) >= open_w, line
            elif time_ms < free_at[i] and asked > got == before[i]:
                held[load["name"]] += 1
                rise_w = load["steps_w"][-1] - got
                if load["class"] == "essential" and needed_w + rise_w <= available:
                    assert sum(grants) == needed_w or sum(grants) + rise_w <= open_w, line
            if got < before[i]:
                free_at[i] = time_ms + (load.get("step_up_delay_ms", 0) if got else 0)
        before = grants
    assert min(held["cooling"], held["heater"], gave_way) > 100, (held, gave_way)


def with_delays(policy_path):
    policy = json.loads(policy_path.read_text())
    for load in policy["loads"]:
        if "steps_w" in load:
            load["step_up_delay_ms"] = 20_050
    delayed = Path("delayed.json")
    delayed.write_text(json.dumps(policy))
    return delayed


def check_largest_numbers():
    most = 10**9
    policy = {
        "battery": {
            "charge_percent": [0, 100],
            "temperature_c": [-273.15, 10**6],
            "sustained_w": [[0, 0], [0, 0]],
            "peak_w": [[most, most], [most, most]],
        },
        "burst": {"capacity_j": 10**15, "refill_w": most},
        "driver": "drive",
        "loads": [{"name": "drive", "class": "normal", "priority": 2**31 - 1}],
    }
    Path("policy.json").write_text(json.dumps(policy))
    rows = [[time_ms, 50, 500_000, most] for time_ms in range(0, 99 * most, most // 20)]
    write_drive(["drive"], rows + [[99 * most, 100, 10**6, most]])
    report = run("policy.json", "--slice-ms", str(most))
    assert f"missed {99 * 10**15:,} J of {99 * 10**15:,} J" in report, report

    # Only a last row can have the longest slice. This one spends the whole allowance.
    write_drive(["drive"], rows[:1])
    report = run("policy.json", "--slice-ms", str(most))
    assert f"drive  {10**15:,} J  {10**15:,} J" in report, report

    # The longest taper spreads the allowance over that slice, and the largest reserve keeps it.
    for reserve_j, spent_j in [(0, 10**15), (10**15, 0)]:
        policy["burst"].update(reserve_j=reserve_j, taper_ms=most)
        Path("policy.json").write_text(json.dumps(policy))
        report = run("policy.json", "--slice-ms", str(most), "--burst")
        ending = f" {spent_j:,} J\n\nThe burst allowance was never below {reserve_j:,} J."
        assert ending in report, report


check_long_drive(EXAMPLE, 1500)

# Steering has to ask for far more than it really would, to reach into the reserve.
check_burst(TAPERED, *check_long_drive(TAPERED, 60_000))

delayed = with_delays(TAPERED)
check_delays(delayed, check_long_drive(delayed, 1500)[0])
check_largest_numbers()
