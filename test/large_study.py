#!/usr/bin/env python3
# Runs the built program, $PROGRAM, over a real socket against the demo's service. It kills the
# first run partway, then changes the list, and then ignores a new column and an old one. To try
# another size, pass the numbers of buildings and of storms.
import csv
import os
import pathlib
import subprocess
import sys
import time

sys.dont_write_bytecode = True
sys.path.insert(0, str(pathlib.Path(__file__).resolve().parent.parent / "demo"))
import service

building_count, storm_count = map(int, sys.argv[1:] or [10_000, 200])
server = service.Service(int(os.environ["PORT"]), memory=40_000, seconds=0.05)
settings = {**os.environ, "FLOOD_URL": f"http://127.0.0.1:{server.server_port}", "FLOOD_TOKEN": "demo"}
study = ["buildings.csv", "storms.csv", "--dir", "work", "--model", "demo-1"]
run = [os.environ["PROGRAM"], "run", *study, "--budget", "1000000000", "--poll-every", "20ms"]

buildings = [
    {"id": f"b{n}", "basin": f"basin{n % 7}", "value": 50_000 + n * 37, "elevation_m": n % 5, "renewal": 2027}
    for n in range(building_count)
]
storms = [{"id": f"s{n}", "rain_mm": 20 + n * 13 % 230} for n in range(storm_count)]


def write(name, rows):
    with open(name, "w", newline="") as file:
        writer = csv.DictWriter(file, rows[0].keys())
        writer.writeheader()
        writer.writerows(rows)


def cents(name, column):
    with open(f"work/report/{name}") as file:
        return [int(row[column].replace(".", "")) for row in csv.DictReader(file)]


def expect_exit(code, command):
    began = time.monotonic()
    result = subprocess.run(command, env=settings, capture_output=True, text=True, timeout=500)
    assert result.returncode == code, result.stderr[-2000:]
    print(f"{command[1]} took {time.monotonic() - began:.1f} s:", *result.stdout.splitlines())


def expect_complete_report(*options):
    expect_exit(0, [*run, *options])
    expected = [sum(service.loss_cents(building, storm) for building in buildings) for storm in storms]
    assert cents("totals.csv", "loss") == expected
    assert sum(cents("spending.csv", "charged")) == server.billed_cents


write("buildings.csv", buildings)
write("storms.csv", storms)
expect_exit(1, [os.environ["PROGRAM"], "report", *study])
with open("work/report/gaps.csv") as gaps:
    assert sum(1 for _ in gaps) == 1 + building_count * storm_count

first = subprocess.Popen(run, env=settings, stdout=subprocess.DEVNULL, stderr=subprocess.DEVNULL)
deadline = time.monotonic() + 60
while server.pairs_computed == 0 and first.poll() is None and time.monotonic() < deadline:
    time.sleep(0.001)
first.kill()
first.wait()

expect_complete_report()
assert server.pairs_computed == building_count * storm_count

changed = buildings[::100]
for building in changed:
    building["value"] += 1
del buildings[1::100]
buildings.reverse()
write("buildings.csv", buildings)
expect_complete_report()
assert server.pairs_computed == (building_count + len(changed)) * storm_count

# The remarks have been sent with no job, so they're free.
for row in buildings + storms:
    row["remarks"] = "checked, twice"
write("buildings.csv", buildings)
write("storms.csv", storms)
expect_complete_report("--ignore-columns", "remarks")
assert server.pairs_computed == (building_count + len(changed)) * storm_count

# The renewals have been sent with every job, so ignoring them buys each building once more.
for _ in range(2):
    expect_complete_report("--ignore-columns", "renewal,remarks")
    assert server.pairs_computed == (building_count + len(changed) + len(buildings)) * storm_count
    for building in buildings:
        building["renewal"] += 1
    write("buildings.csv", buildings)
