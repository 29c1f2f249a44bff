#!/usr/bin/env python3
# Moves or deletes the work folder of the built program, $PROGRAM, while it's asking after a job.
# The folder is named in each of the ways that only a real system has.
import os
import pathlib
import shutil
import subprocess
import sys

sys.dont_write_bytecode = True
sys.path.insert(0, str(pathlib.Path(__file__).resolve().parent.parent / "demo"))
import service


class UpsettingService(service.Service):
    upset = None

    def answer(self, method, *call):
        if method == "GET" and self.upset:
            self.upset()
            self.upset = None
        return super().answer(method, *call)


server = UpsettingService(int(os.environ["PORT"]), seconds=0.05)
settings = {**os.environ, "FLOOD_URL": f"http://127.0.0.1:{server.server_port}", "FLOOD_TOKEN": "demo"}
pathlib.Path("buildings.csv").write_text("id,basin,value,elevation_m\nb1,Avon,1,0\nb2,Tyne,1,0\n")
pathlib.Path("storms.csv").write_text("id,rain_mm\ns1,10\n")
lists = [os.path.abspath("buildings.csv"), os.path.abspath("storms.csv")]
options = ["--model", "demo-1", "--budget", "4.20", "--max-jobs", "1", "--poll-every", "20ms"]
os.symlink("work", "link")


def run(name, cwd="."):
    command = [os.environ["PROGRAM"], "run", *lists, "--dir", name, *options]
    return subprocess.run(command, cwd=cwd, env=settings, capture_output=True, text=True, timeout=60)


for name, cwd in [("work", "."), (os.path.abspath("work"), "."), ("link", "."), (".", "work")]:
    for is_moved in [True, False]:
        os.mkdir("work")
        server.billed_cents = 0
        server.upset = lambda: os.rename("work", "moved") if is_moved else shutil.rmtree("work")
        result = run(name, cwd)
        assert result.returncode == 3 and "moved, deleted or replaced" in result.stderr, result
        assert server.billed_cents == 210 and not os.path.exists("work")
        if is_moved:
            assert run("moved").returncode == 0 and server.billed_cents == 420
            shutil.rmtree("moved")
