#!/usr/bin/env python3
# Runs the built program, $PROGRAM, on 100,000 buildings in 3,000 basins and 500 storms. It checks
# every annual figure, and that --rates at most doubles the time and the memory of `report`.
import json
import os
import random
import subprocess

building_count, basin_count, storm_count = 100_000, 3_000, 500
periods = [10, 100, 250]
scale = 10**15

# The buildings share a few rows of losses, which makes the expected figures quick to work out.
draw = random.Random(1)
patterns = [[draw.choice([0, draw.getrandbits(30)]) for _ in range(storm_count)] for _ in range(7)]
rates = [draw.randrange(scale // 1000) for _ in range(storm_count)]
averages = [(sum(map(int.__mul__, row, rates)) + scale // 2) // scale for row in patterns]
pattern_of = [draw.randrange(len(patterns)) for _ in range(building_count)]
basins = [range(basin, building_count, basin_count) for basin in range(basin_count)]


def write(name, lines):
    with open(name, "w") as file:
        file.writelines(f"{line}\n" for line in lines)


def read(name):
    with open(name) as file:
        return file.read().splitlines()


def compact(value):
    return json.dumps(value, separators=(",", ":"))


def write_jobs():
    os.makedirs("work/jobs")
    rows = [compact(row) for row in patterns]
    storms = [compact({"id": f"s{n}"}) for n in range(storm_count)]
    for basin, members in enumerate(basins):
        buildings = [compact({"basin": f"r{basin}", "id": f"b{n}"}) for n in members]
        work = compact({"model": "m", "basin": f"r{basin}", "buildings": buildings, "storms": storms})
        state = '{"ended":[200,{"done":[%s]}]}' % ",".join(rows[pattern_of[n]] for n in members)
        job = f'{{"id":"job-{basin}","price":200,"work":{work},"state":{state}}}'
        write(f"work/jobs/{basin + 1:06}.json", [job])


def amount(cents):
    return f"{cents // 100}.{cents % 100:02}"


def period_loss(worst_first, years):
    rate_so_far = 0
    for total, rate in worst_first:
        rate_so_far += rate
        if rate_so_far >= (2 * scale + years) // (2 * years):
            return total
    return 0


def figures(members):
    """Returns the annual loss of these buildings, and then their loss for each period."""
    kinds = [pattern_of[n] for n in members]
    counts = [kinds.count(kind) for kind in range(len(patterns))]
    totals = [sum(map(int.__mul__, counts, losses)) for losses in zip(*patterns)]
    worst_first = sorted(zip(totals, rates), reverse=True)
    cents = [sum(averages[kind] for kind in kinds)] + [period_loss(worst_first, n) for n in periods]
    return [amount(figure) for figure in cents]


def report(*options):
    """Returns the processor time and the peak memory that it took."""
    study = ["buildings.csv", "storms.csv", "--dir", "work", "--model", "m"]
    with open("printed", "w") as printed:
        child = subprocess.Popen([os.environ["PROGRAM"], "report", *study, *options], stdout=printed)
    _, status, usage = os.wait4(child.pid, 0)
    assert status == 0
    return usage.ru_utime + usage.ru_stime, usage.ru_maxrss


write("buildings.csv", ["id,basin"] + [f"b{n},r{n % basin_count}" for n in range(building_count)])
write("storms.csv", ["id"] + [f"s{n}" for n in range(storm_count)])
write("rates.csv", ["id,rate"] + [f"s{n},{rate}E-15" for n, rate in enumerate(rates)])
write_jobs()

# Other scripts run beside this one, so the two take turns, and the best of each is compared.
plain, rated = zip(*[(report(), report("--rates", "rates.csv")) for _ in range(5)])
for name, without, with_rates in zip(["time", "memory"], zip(*plain), zip(*rated)):
    ratio = min(with_rates) / min(without)
    print(f"--rates takes {ratio:.2f} times the {name}")
    assert ratio <= 2

labels = ["Average annual"] + [f"{years}-year" for years in periods]
assert read("printed")[2:] == [
    f"{label} loss: {figure}." for label, figure in zip(labels, figures(range(building_count)))
]
assert read("work/report/annual_by_building.csv")[1:] == [
    f"r{n % basin_count},b{n},{amount(averages[kind])},0" for n, kind in enumerate(pattern_of)
]
assert read("work/report/annual_by_basin.csv")[1:] == [
    ",".join([f"r{basin}", annual_loss, "0", *period_losses])
    for basin, (annual_loss, *period_losses) in enumerate(map(figures, basins))
]
