#!/usr/bin/env python3
# Runs the built program, $PROGRAM, against a real socket that takes calls but never answers. It
# takes two and a half minutes, so the gate leaves it out. Run it in an empty folder.
import concurrent.futures
import os
import pathlib
import socket
import subprocess
import sys
import time

sys.dont_write_bytecode = True
sys.path.insert(0, str(pathlib.Path(__file__).resolve().parent.parent / "demo"))
import service

buildings = "".join(f"b{n},basin{n},1000,0\n" for n in range(200))
pathlib.Path("buildings.csv").write_text("id,basin,value,elevation_m\n" + buildings)
pathlib.Path("storms.csv").write_text("id,rain_mm\ns1,80\n")
healthy = service.Service(0, seconds=1000)
silent = socket.create_server(("127.0.0.1", 0), backlog=100)


def run(folder, port, limit):
    settings = {**os.environ, "FLOOD_URL": f"http://127.0.0.1:{port}", "FLOOD_TOKEN": "demo"}
    study = ["buildings.csv", "storms.csv", "--dir", folder, "--model", "demo-1"]
    command = [os.environ["PROGRAM"], "run", *study, "--budget", "1000", *limit]
    return subprocess.run(command, env=settings, capture_output=True, text=True, timeout=200)


def expect_timely_end(option, exit_code, open_jobs):
    folder = f"work{option}{open_jobs}"
    if open_jobs > 0:
        run(folder, healthy.server_port, ["--wait", "0s", "--max-jobs", str(open_jobs)])

    began = time.monotonic()
    result = run(folder, silent.getsockname()[1], [option, "10s"])
    seconds = time.monotonic() - began
    print(f"{option} 10s with {open_jobs} open jobs took {seconds:.0f} s")
    assert result.returncode == exit_code and seconds <= 160, result.stderr
    assert f"{open_jobs * 2.1:.2f} held for {open_jobs} open jobs" in result.stdout


cases = [(*limit, count) for limit in [("--wait", 1), ("--patience", 4)] for count in [0, 2, 8, 100]]
with concurrent.futures.ThreadPoolExecutor(len(cases)) as pool:
    list(pool.map(lambda case: expect_timely_end(*case), cases))
