#!/usr/bin/env python3
# Runs the built program on ten hours of driving, recorded ten times a second, and checks the rules
# on the files that it writes, with and without a reserve, a taper and step-up delays. Then it runs
# the largest numbers that the inputs allow.
import csv
import gc
import json
import os
import random
import re
import subprocess
from collections import Counter, namedtuple
from decimal import Decimal
from operator import itemgetter
from pathlib import Path

EXAMPLES = Path(__file__).resolve().parent.parent / "examples"
SLICE_MS = 100
BATTERY_COLUMNS = ["sustained_w", "peak_w", "available_w", "burst_left_mj"]

# A row of the drive. Demands and grants are in the order of the policy's loads.
Row = namedtuple("Row", "time_ms charge temperature demands")

# A row of the grants file, with that slice's demands. Without --burst, open_w is None.
Slice = namedtuple("Slice", ["time_ms", "demands", "grants", "open_w", *BATTERY_COLUMNS])

# One run of the program on a long drive.
Played = namedtuple("Played", "policy report slices")


# Running the program


def read_policy(name):
    return json.loads((EXAMPLES / name).read_text())


def with_delays(policy):
    loads = [
        {**load, "step_up_delay_ms": 20_050} if "steps_w" in load else load
        for load in policy["loads"]
    ]
    return {**policy, "loads": loads}


def load_names(policy):
    return [load["name"] for load in policy["loads"]]


def driver_index(policy):
    return load_names(policy).index(policy["driver"])


# Returns a row for each slice.
def draw_drive(policy, most_steering_w):
    most_w = {"steering": most_steering_w, "cooling": 2000, "drive": 120_000, "heater": 5000}
    names = load_names(policy)
    rng, count = random.Random(1), 360_000
    rows, demands = [], [0] * len(names)
    for at in range(count):
        for i, name in enumerate(names):
            if rng.random() < 0.02:
                demands[i] = rng.choice([0, rng.randrange(most_w[name])])
        charge, temperature = 100 - 100 * at / count, abs(at // 1000 % 180 - 90) - 30
        rows.append(Row(at * SLICE_MS, charge, temperature, tuple(demands)))
    return rows


def write_drive(policy, rows):
    with open("drive.csv", "w", newline="") as file:
        writer = csv.writer(file)
        demand_columns = [f"{name}_w" for name in load_names(policy)]
        writer.writerow(["time_ms", "charge_percent", "temperature_c", *demand_columns])
        writer.writerows((row.time_ms, row.charge, row.temperature, *row.demands) for row in rows)


# Plays drive.csv. It returns the report, and leaves the grants in grants.csv.
def run(policy, *options):
    Path("policy.json").write_text(json.dumps(policy))
    command = [os.environ["PROGRAM"], "policy.json", "drive.csv", "--grants", "grants.csv"]
    return subprocess.run([*command, *options], check=True, capture_output=True, text=True).stdout


# Yields a Slice for each of the drive's rows. Columns are found by name.
def read_grants(policy, rows):
    header, *lines = Path("grants.csv").read_text().splitlines()
    assert len(lines) == len(rows)
    at = {name: position for position, name in enumerate(header.split(","))}
    get_battery = itemgetter(*(at[name] for name in BATTERY_COLUMNS))
    get_grants = itemgetter(*(at[f"{name}_grant_w"] for name in load_names(policy)))
    for row, line in zip(rows, lines):
        cells = list(map(int, line.split(",")))
        assert len(cells) == len(at) and cells[at["time_ms"]] == row.time_ms, line
        open_w = cells[at["open_w"]] if "open_w" in at else None
        yield Slice(row.time_ms, row.demands, get_grants(cells), open_w, *get_battery(cells))


# Plays drive.csv, which has these rows.
def play(policy, rows, *options):
    report = run(policy, *options)
    return Played(policy, report, list(read_grants(policy, rows)))


# Checking what it wrote


def thousandths(number):
    return int(Decimal(number.replace(",", "")) * 1000)


def is_protected(load, demand_w):
    return load["class"] == "essential" and demand_w > 0


def check_battery(played):
    burst = played.policy["burst"]
    before_mj = capacity_mj = burst["capacity_j"] * 1000
    for now in played.slices:
        assert sum(now.grants) <= now.available_w <= now.peak_w, now
        spare_w = now.sustained_w - sum(now.grants)
        assert 0 <= now.burst_left_mj <= before_mj + spare_w * SLICE_MS, now
        gain_w = min(spare_w, burst["refill_w"])
        assert now.burst_left_mj == min(before_mj + gain_w * SLICE_MS, capacity_mj), now
        before_mj = now.burst_left_mj


def check_comfort(played):
    classes = [load["class"] for load in played.policy["loads"]]
    essential = [i for i, each in enumerate(classes) if each == "essential"]
    comfort = [i for i, each in enumerate(classes) if each == "comfort"]
    for now in played.slices:
        if any(now.grants[i] < now.demands[i] for i in essential):
            assert all(now.grants[i] == 0 for i in comfort), now


def check_rests(played):
    for i, load in enumerate(played.policy["loads"]):
        before_w = rested_at_ms = 0
        for now in played.slices:
            assert now.grants[i] == 0 or now.time_ms >= rested_at_ms, now
            if before_w > 0 and now.grants[i] == 0:
                rested_at_ms = now.time_ms + load.get("min_rest_ms", 0)
            before_w = now.grants[i]


def check_stretches(played):
    driver = driver_index(played.policy)
    stretches, was_short = [], False
    for now in played.slices:
        missed_mj = (now.demands[driver] - now.grants[driver]) * SLICE_MS
        if missed_mj > 0:
            start_ms, _, total_mj = stretches.pop() if was_short else (now.time_ms, 0, 0)
            stretches.append((start_ms, now.time_ms + SLICE_MS, total_mj + missed_mj))
        was_short = missed_mj > 0

    headings = re.findall(r"^(\S+) s to (\S+) s: missed (\S+) J", played.report, re.MULTILINE)
    reported = [tuple(map(thousandths, heading)) for heading in headings]
    assert len(stretches) > 100 and reported == stretches

    # The causes printed under each heading add up to it.
    for paragraph, (_, _, missed_mj) in zip(played.report.split("\n\n")[1:], stretches):
        causes = re.findall(r"^ +(\S+) J  ", paragraph, re.MULTILINE)
        assert sum(map(thousandths, causes)) == missed_mj, paragraph


def check_main_rules(played):
    check_battery(played)
    check_comfort(played)
    check_rests(played)
    check_stretches(played)


def check_burst_only_adds(plain, with_burst):
    assert with_burst.report.split("\n\n")[:-2] == plain.report.split("\n\n")[:-1]
    for expected, now in zip(plain.slices, with_burst.slices):
        assert now._replace(open_w=None) == expected, now


def check_reserve(played):
    burst, driver = played.policy["burst"], driver_index(played.policy)
    reserve_mj, before_mj = burst["reserve_j"] * 1000, burst["capacity_j"] * 1000
    beyond_open = 0
    for now in played.slices:
        extra_w = max(before_mj - reserve_mj, 0) // max(burst["taper_ms"], SLICE_MS)
        assert now.open_w == min(now.sustained_w + extra_w, now.peak_w), now
        assert now.grants[driver] == now.demands[driver] or sum(now.grants) >= now.open_w, now
        if sum(now.grants) > now.open_w or now.burst_left_mj < min(before_mj, reserve_mj):
            beyond_open += 1
            for load, grant_w, demand_w in zip(played.policy["loads"], now.grants, now.demands):
                assert grant_w == 0 or is_protected(load, demand_w), now
        before_mj = now.burst_left_mj
    assert beyond_open > 100 and any(now.burst_left_mj < reserve_mj for now in played.slices)


def check_burst_spent(played):
    driver = driver_index(played.policy)
    before_mj = played.policy["burst"]["capacity_j"] * 1000
    paid_mj = driver_mj = 0
    for now in played.slices:
        paid_mj += max(before_mj - now.burst_left_mj, 0)
        driver_mj += max(now.grants[driver] - now.sustained_w, 0) * SLICE_MS
        before_mj = now.burst_left_mj

    totals = played.report.split("\n\n")[-2]
    spent_mj = [thousandths(row.split()[-2]) for row in totals.splitlines()[1:]]
    assert sum(spent_mj) == paid_mj and spent_mj[driver] == driver_mj, totals


# The report ends with the least allowance and the driver's sharpest drop.
def check_ending(played):
    driver = driver_index(played.policy)
    drop_w = drop_ms = before_w = two_before_w = demand_before_w = 0
    for now in played.slices:
        demand_w, grant_w = now.demands[driver], now.grants[driver]
        over_one_w = min(before_w, demand_w) - grant_w
        over_two_w = min(two_before_w, demand_before_w, demand_w) - grant_w
        if max(over_one_w, over_two_w) > drop_w:
            drop_w, drop_ms = max(over_one_w, over_two_w), now.time_ms
        two_before_w, before_w, demand_before_w = before_w, grant_w, demand_w

    ending = played.report.split("\n\n")[-1]
    least, watts, at = re.fullmatch(
        r"The burst allowance was never below (\S+) J\.\n"
        r"The driver's sharpest drop was (\S+) W, at (\S+) s\.\n",
        ending,
    ).groups()
    assert thousandths(least) == min(now.burst_left_mj for now in played.slices), ending
    assert (watts, thousandths(at)) == (f"{drop_w:,}", drop_ms), ending


# Works out each load's delay from its grants. Only an essential load moves up during one.
def check_delays(played):
    loads = played.policy["loads"]
    held, gave_way = Counter(), 0
    for i, load in enumerate(loads):
        before_w = free_at_ms = 0
        for now in played.slices:
            grant_w = now.grants[i]
            if now.time_ms < free_at_ms and grant_w > before_w:
                gave_way += 1
                assert load["class"] == "essential" and sum(now.grants) >= now.open_w, now
            elif now.time_ms < free_at_ms and now.demands[i] > grant_w == before_w:
                held[load["name"]] += 1
                if load["class"] == "essential":
                    check_step_is_not_taken(loads, now, load["steps_w"][-1] - grant_w)
            if grant_w < before_w:
                free_at_ms = now.time_ms + (load.get("step_up_delay_ms", 0) if grant_w else 0)
            before_w = grant_w
    assert min(held["cooling"], held["heater"], gave_way) > 100, (held, gave_way)


# What a held essential load goes without is given only to protected loads.
def check_step_is_not_taken(loads, now, step_w):
    protected_w = sum(
        grant_w
        for load, grant_w, demand_w in zip(loads, now.grants, now.demands)
        if is_protected(load, demand_w)
    )
    if protected_w + step_w <= now.available_w:
        assert sum(now.grants) == protected_w or sum(now.grants) + step_w <= now.open_w, now


# The tests


def test_example_policy():
    policy = read_policy("policy.json")
    rows = draw_drive(policy, most_steering_w=1500)
    write_drive(policy, rows)
    check_main_rules(play(policy, rows))


def test_reserve_and_taper():
    policy = read_policy("tapered.json")

    # Steering has to ask for far more than it really would, to reach into the reserve.
    rows = draw_drive(policy, most_steering_w=60_000)
    write_drive(policy, rows)
    plain, with_burst = play(policy, rows), play(policy, rows, "--burst")
    check_main_rules(plain)
    check_burst_only_adds(plain, with_burst)
    check_reserve(with_burst)
    check_burst_spent(with_burst)
    check_ending(with_burst)


def test_delays():
    policy = with_delays(read_policy("tapered.json"))
    rows = draw_drive(policy, most_steering_w=1500)
    write_drive(policy, rows)
    check_main_rules(play(policy, rows))
    check_delays(play(policy, rows, "--burst"))


def test_largest_numbers():
    most = 10**9
    policy = {
        "battery": {
            "charge_percent": [0, 100],
            "temperature_c": [-273.15, 10**6],
            "sustained_w": [[0, 0], [0, 0]],
            "peak_w": [[most, most], [most, most]],
        },
        "burst": {"capacity_j": 10**15, "refill_w": most},
        "driver": "drive",
        "loads": [{"name": "drive", "class": "normal", "priority": 2**31 - 1}],
    }
    rows = [Row(time_ms, 50, 500_000, [most]) for time_ms in range(0, 99 * most, most // 20)]
    write_drive(policy, rows + [Row(99 * most, 100, 10**6, [most])])
    report = run(policy, "--slice-ms", str(most))
    assert f"missed {99 * 10**15:,} J of {99 * 10**15:,} J" in report, report

    # Only a last row can have the longest slice. This one spends the whole allowance.
    write_drive(policy, rows[:1])
    report = run(policy, "--slice-ms", str(most))
    assert f"drive  {10**15:,} J  {10**15:,} J" in report, report

    # The longest taper spreads the allowance over that slice, and the largest reserve keeps it.
    for reserve_j, spent_j in [(0, 10**15), (10**15, 0)]:
        policy["burst"].update(reserve_j=reserve_j, taper_ms=most)
        report = run(policy, "--slice-ms", str(most), "--burst")
        ending = f" {spent_j:,} J\n\nThe burst allowance was never below {reserve_j:,} J."
        assert ending in report, report


gc.disable()  # Nothing here has a cycle, and searching all those slices for one takes seconds.
test_example_policy()
test_reserve_and_taper()
test_delays()
test_largest_numbers()
